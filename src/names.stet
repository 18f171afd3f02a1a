// Posts and removals are signed with a name, so a reader has to be able to tell any two apart.
part of state

// Returns what's wrong with this member's going by that name, or none if they may.
pub fn State.name_problem(self, user_id: Str, name: Str) -> error.Sentence? {
  claim (result is none)
    == (characters.are_drawable(name) and is_legible(name) and every other_id: Text {
      if other_id != user_id and @names.row(other_id) is some(other) {
        as_seen(other) != as_seen(name)
      }
    })

  if not characters.are_drawable(name) { return characters.too_many_parts }
  if not is_legible(name) { return "Enter a name without hidden characters." }
  wanted = as_seen(name)
  is_taken = @names.all().any(row => row.key() != user_id and as_seen(row.value()) == wanted)
  if is_taken { name_taken } else { none }
}

pub const name_taken: error.Sentence =
  "Another member goes by that name. Add an initial or a surname."

// These characters change the direction of text, so they could spell another name backward.
fn is_legible(name: Str) -> Bool {
  for c in name.chars {
    if c is '\u{202a}'..='\u{202e}' | '\u{2066}'..='\u{2069}' { return false }
  }

  not as_seen(name).is_empty()
}

// Leaves out case, spaces and whatever can't be seen. Letters that only look alike still differ.
fn as_seen(name: Str) -> Text {
  var visible = ""
  for c in unicode.nfkd(name).chars {
    is_unseen = c.is_space() or unicode.is_default_ignorable(c) or blanks.has(c)
    if unicode.is_printable(c) and not is_unseen { visible.push_char(c) }
  }

  unicode.name_key(visible)
}

// Unicode counts these as symbols, letters or marks, but they're drawn as a gap or as nothing.
const blanks: [Char] = [
  '\u{2800}',   // the Braille blank
  '\u{303f}',   // the ideographic half fill space
  '\u{fffc}',   // the object replacement character
  '\u{13441}',  // the full hieroglyphic blank
  '\u{13442}',  // the half hieroglyphic blank
  '\u{16fe4}',  // the Khitan filler
  '\u{1d159}',  // the null notehead
]
