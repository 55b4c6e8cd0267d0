// An open route is a pattern of segment ids, in which a star stands for any segments, or none.
import ./trays { Layout }

pub const star = "*"

// Why no route can be given for a pattern.
pub type Problem = stray_star | unknown_segment(Text) | no_match

pub fn is_open(route: [Text]) -> Bool { route.has(star) }

fn is_stray_star(pattern: [Text], at: Size) -> Bool {
  pattern[at] == star and (at == 0 or at == pattern.size - 1 or pattern[at + 1] == star)
}

// Returns what's wrong with the pattern, if that can be told without a search.
pub fn check(layout: Layout, pattern: [Text]) -> Problem? {
  for at in 0..pattern.size {
    if is_stray_star(pattern, at) { return :stray_star }
  }

  :unknown_segment(try pattern.first_where(id => id != star and not layout.segments.has(id)))
}
