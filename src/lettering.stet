// Writes the drawing's lines that hold ids. An id that's beyond ASCII may run from right to left,
// and a viewer may take its letters from a font of any width.
import markup
import unicode
import ./view { px }

// This suits the 12 px font in style.html.
const character_width = 7.3

// Unicode's "first strong isolate", and the mark that ends it. An id can't hold either.
const id_start = "\u{2068}"
const id_end = "\u{2069}"

// Returns the id as it goes on the drawing, where it stays in one piece and moves no other words.
pub fn isolate(id: Str) -> Text {
  if id.is_ascii() { id } else { "{id_start}{id}{id_end}" }
}

// Monospace fonts have few letters from Devanagari on, and other fonts' are mostly wider.
fn is_likely_wider(c: Char) -> Bool { Int(c) >= 0x900 and unicode.char_width(c) == 1 }

// A letter that's likely wider gets half a column more, or a long id would squeeze a count too
// thin.
pub fn width_of(words: Str) -> F64 {
  wider = words.char_list().count(is_likely_wider)
  (F64(unicode.display_width(words)) + F64(wider) / 2.0) * character_width
}

// Returns a line that's `width_of(words)` wide. One with an isolated id is made to fit that.
pub fn line(words: Str, x: F64, y: F64 = 0.0, class: Str? = none) -> Html {
  is_fitted = words.contains(id_start)
  length: Text? = if is_fitted { px(width_of(words)) } else { none }
  adjust: Str? = if is_fitted { "spacingAndGlyphs" } else { none }
  "<text class='{class}' x='{px(x)}' y='{px(y)}' textLength='{length}' lengthAdjust='{adjust}'>{words}</text>"
}
