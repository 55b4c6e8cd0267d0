// The numbers and names that both input files use. Numbers are exact, so that two ends either meet
// or don't, and a radius that equals a cable's minimum is never lost to rounding.

pub type Mm = Decimal(3)
pub type SquareMm = Decimal(3)

// This is wide enough for a national grid, and narrow enough that a float holds each value exactly
// as a count of micrometres.
pub type Coordinate = Mm where -1_000_000_000_000 <= it <= 1_000_000_000_000

// A width or a radius.
pub type Length = Mm where 0 < it <= 1_000_000

// The top of this range keeps a sum of cross-sections from overflowing.
pub type Diameter = Mm where 0 < it <= 1000

pub type Area = SquareMm where 0 <= it <= 1_000_000_000_000

pub fn to_float(mm: Mm) -> F64 { F64(mm.units) / 1000.0 }

// An id goes to a terminal and into XML, so it can't hold what either would refuse or act on.
pub fn is_id(text: Str) -> Bool {
  not text.is_empty()
    and text.char_list().all(c => not c.is_unsafe_to_print() and c is not '\u{fffe}' | '\u{ffff}')
}

expect is_id("W-101/ä")
expect not is_id(each("", "a\nb", "\u{1b}[2J", "\u{ffff}"))

// A mark of direction could turn the words around an id, on a terminal or on the drawing.
expect not is_id(each("a\u{200f}", "a\u{202e}", "a\u{2068}", "a\u{2069}"))
