// What a reader sees as one character can be made of many, such as a letter and its accents. A
// browser takes many seconds to draw one that's made of thousands.
//
// The saved types don't have this limit, since older text that's over it still has to load.
import calls
import error
import unicode

const most_parts = 32

pub fn are_drawable(text: Str) -> Bool {
  for seen in unicode.graphemes(text) {
    if seen.char_count() > most_parts { return false }
  }

  true
}

pub const too_many_parts: error.Sentence = "One character here is made of more than 32, as with a pile of accents or skin tones. That could freeze a reader's screen, so take some out."

pub fn check(text: Str, field: Str? = none) {
  if not are_drawable(text) { fail calls.invalid(too_many_parts.text(), field: field) }
}
