import ../helpers/calendar { march }
import ../helpers/wordings { be_kind }

const drawable = "no new text has a character that's made of more than 32"

type TextPlace =
  | club
  | name
  | rule_title
  | rule_text
  | title
  | body
  | report
  | note
  | grounds
  | reason

test "no new text has a character that's made of more than 32" {
  (place, parts) = (each(TextPlace.all), each(32, 33))
  text = "a" + "\u{301}".repeat(parts - 1)
  var before = appealed_state()
  before.appeals.remove("4")
  writer = match place {
    :title | :body => "ann"
    :grounds => "mo"
    else => "owner"
  }

  broken = broken_in(before, noon_today(), writer, db => match place {
    :club => { db.club = Club { ..sample_club(), name: text } }
    :name => db.names.put(writer, text)
    :rule_title => db.revisions.put((2, march(18)), revision(Wording { ..be_kind, title: text }))
    :rule_text => db.revisions.put((2, march(18)), revision(Wording { ..be_kind, text }))
    :title => {
      edit_as_ann(edit db, 1)
      db.contents.put(("slugs", 1), Private(writer, Content { title: text, body: "Sorry." }))
    }
    :body => {
      edit_as_ann(edit db, 2)
      put_text(edit db, 2, writer, text)
    }
    :report => db.reports.put(("slugs", 1, writer), report_by(writer, text))
    :note => db.removals.put("2", Removal { ..removal_by(writer, 2), note: text })
    :grounds => db.appeals.put("4", appeal_by(writer, text))
    :reason => put_closing(edit db, 3, Closing {
      ..closing_by(writer, :upheld),
      reason: Private(writer, Reason(text)),
    })
  })

  expect broken == unless(parts == 32, drawable)
}
