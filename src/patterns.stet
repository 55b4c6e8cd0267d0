// An open route is a pattern of segment ids, in which a star stands for any segments, or none.
import ./trays { Layout }

pub const star = "*"

// Why no route can be given for a pattern.
pub type Problem = stray_star | unknown_segment(Text) | no_match

pub fn is_open(route: [Text]) -> Bool { route.has(star) }

// Whether the route is one that the pattern asks for. The ids on each side of a star may be one
// pass through the same segment.
pub spec fn matches(pattern: [Text], route: [Text]) -> Bool {
  if pattern.size == 0 or route.size == 0 or route[0] != pattern[0] { return false }
  if pattern.size == 1 { return route.size == 1 }
  if pattern[1] != star { return matches(pattern[1..], route[1..]) }
  any skipped in 0..route.size { matches(pattern[2..], route[skipped..]) }
}

// Whether every star has an id on each side.
pub spec fn is_well_formed(pattern: [Text]) -> Bool {
  every at, word in pattern {
    if word == star {
      0 < at < pattern.size - 1 and pattern[at - 1] != star and pattern[at + 1] != star
    }
  }
}

// Returns what's wrong with the pattern, if that can be told without a search.
pub fn check(layout: Layout, pattern: [Text]) -> Problem? {
  claim (result is some(:stray_star)) == not is_well_formed(pattern)
  claim if result is some(:unknown_segment(id)) {
    pattern.has(id) and id != star and not layout.segments.has(id)
  }

  claim result is not some(:no_match)

  for at, word in pattern {
    if word == star and (at == 0 or at == pattern.size - 1 or pattern[at + 1] == star) {
      return :stray_star
    }
  }

  :unknown_segment(try pattern.first_where(id => id != star and not layout.segments.has(id)))
}
