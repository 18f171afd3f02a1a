const distinct_names = "a new name can be told from everyone else's"

fn broken_by_taking(name: Str) -> Text? {
  var before = sample_state()
  before.names.put("zoe", "Zoë Lee")
  broken_in(before, noon_today(), "ann", db => db.names.put("ann", UserName.of(name) else never))
}

test "no mix of case, spacing and hidden characters makes a name new" {
  hidden = each("", "\u{1}", "\u{ad}", "\u{200b}", "\u{200d}", "\u{200f}", "\u{2067}", "\u{fe0f}")
  first = each("Zoë", "ZOË", "Zoe{hidden}\u{308}", "Ｚoë")
  gap = each("", " ", "  ", "\n", "\u{a0}", "\u{2800}", "\u{3000}", " {hidden} ")
  expect broken_by_taking("{hidden}{first}{gap}L{hidden}ee{gap}") == distinct_names
}

// Every character that Unicode calls a space, a control, a format or ignorable, and the others that
// are drawn as nothing.
fn unseen_characters() -> List<Char> {
  var unseen = "\u{2800}\u{303f}\u{fffc}\u{13441}\u{13442}\u{16fe4}\u{1d159}".chars.list()
  for code in 0..=0xe0fff {
    c = Char.of(code) else continue
    label = unicode.category(c).label
    if label is "Zs" | "Zl" | "Zp" | "Cc" | "Cf" or unicode.is_default_ignorable(c) {
      unseen.push(c)
    }
  }

  unseen
}

test "no space or hidden character makes a name new, wherever it stands, or is a name by itself" {
  set_time_limit(2m)
  var db = State {}
  db.names.put("zoe", "Zoë Lee")
  for c in unseen_characters() {
    for name in [
      "{c}",
      "{c}Zoë Lee",
      "Z{c}oë Lee",
      "Zoe{c}\u{308} Lee",
      "Zoë{c}Lee",
      "Zoë Lee{c}",
    ] {
      expect db.name_problem("ann", name) is not none
    }
  }
}

test "no name is new for having its spaces elsewhere" (pieces: List<UserName>) {
  var db = State {}
  db.names.put("zoe", UserName.of(pieces.join("")) else return)
  expect db.name_problem("ann", pieces.join(each(" ", "\u{200a}", "\u{fffc}"))) is not none
}

test "a name in any script is allowed if it looks different" {
  name =
    each("Zoe Lee", "Zoë-Lee", "Zoë Lee 2 ", "山田\u{3000}花子", "علی\u{200c}رضا", "👩\u{200d}🌾")
  expect broken_by_taking(name) is none
}
