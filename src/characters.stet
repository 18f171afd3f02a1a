// What a reader sees as one character can be made of many, such as a letter and its accents. A
// browser takes many seconds to draw one that's made of thousands.
//
// The saved types don't have this limit, since older text that's over it still has to load.
import unicode

const most_parts = 32

pub fn are_drawable(text: Str) -> Bool {
  unicode.graphemes(text).all(seen => seen.char_count() <= most_parts)
}
