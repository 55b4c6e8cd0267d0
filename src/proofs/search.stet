// The terms and lemmas that show that the search finds a shortest match. A walk is a route as the
// positions of its headings.
part of search

spec fn id_at(network: Network, position: Int) -> Text {
  if network.headings.get(position) is some(heading) { heading.id } else { "" }
}

spec fn length_at(network: Network, position: Int) -> Int {
  if network.headings.get(position) is some(heading) { heading.length } else { 0 }
}

spec fn ids_of(network: Network, walk: [Size]) -> [Text] {
  walk.map(position => id_at(network, position))
}

spec fn walk_length(network: Network, walk: [Size]) -> Int {
  walk.sum(position => length_at(network, position))
}

spec fn is_usable(network: Network, rules: Rules, position: Int) -> Bool {
  0 <= position < network.headings.size and not rules.full.has(id_at(network, position))
}

spec fn leads(network: Network, rules: Rules, from: Int, to: Int) -> Bool {
  network.ways_in.get(to) is some(ways)
    and any way in ways { way.from == from and rules.allow(way.joint) }
}

spec fn is_walk(network: Network, rules: Rules, walk: [Size]) -> Bool {
  walk.size > 0
    and (every position in walk { is_usable(network, rules, position) })
    and every step in 1..walk.size { leads(network, rules, walk[step - 1], walk[step]) }
}

spec fn is_match(network: Network, rules: Rules, pattern: [Text], walk: [Size]) -> Bool {
  is_walk(network, rules, walk) and patterns.matches(pattern, ids_of(network, walk))
}

// Whether each tail is a match, and no longer than it says.
spec fn are_sound(network: Network, rules: Rules, pattern: [Text], tails: [Tail]) -> Bool {
  every tail in tails {
    is_match(network, rules, pattern, tail.headings)
      and walk_length(network, tail.headings) <= tail.length
  }
}

spec fn has_tail(tails: [Tail], first: Int, length: Int) -> Bool {
  any tail in tails {
    tail.headings.size > 0 and tail.headings[0] == first and tail.length <= length
  }
}

// Whether each match has a tail that begins as it does, and is as short.
spec fn are_complete(network: Network, rules: Rules, pattern: [Text], tails: [Tail]) -> Bool {
  every walk: List<Size> {
    if is_match(network, rules, pattern, walk) {
      has_tail(tails, walk[0], walk_length(network, walk))
    }
  }
}

// Whether the list has a tail for this way into another, if that way can be taken from the id.
spec fn has_step(
  network: Network,
  rules: Rules,
  id: Text,
  longer: [Tail],
  tail: Tail,
  way: WayIn,
) -> Bool {
  not (id_at(network, way.from) == id and rules.allow(way.joint))
    or has_tail(longer, way.from, length_at(network, way.from) + tail.length)
}

spec fn has_steps(network: Network, rules: Rules, id: Text, longer: [Tail], tail: Tail) -> Bool {
  tail.headings.size > 0
    and network.ways_in.get(tail.headings[0]) is some(ways)
    and every way in ways { has_step(network, rules, id, longer, tail, way) }
}

proof fn step_is_complete(
  network: Network,
  rules: Rules,
  pattern: [Text],
  tails: [Tail],
  longer: [Tail],
  walk: List<Size>,
) {
  require pattern.size >= 2 and pattern[1] != star
  require are_complete(network, rules, pattern[1..], tails)
  require every tail in tails { has_steps(network, rules, pattern[0], longer, tail) }
  require is_match(network, rules, pattern, walk)
  claim has_tail(longer, walk[0], walk_length(network, walk))

  prove ids_of(network, walk)[1..] == ids_of(network, walk[1..])
  prove walk.size >= 2
}

// Whether the heading has a mark that's no longer than this.
spec fn reaches(marks: [Mark?], position: Int, length: Int) -> Bool {
  0 <= position < marks.size and marks[position] is some(mark) and mark.length <= length
}

// Whether the mark leads on as it says, by a way that's no longer than it says.
spec fn is_backed(
  network: Network,
  rules: Rules,
  tails: [Tail],
  marks: [Mark?],
  position: Int,
  mark: Mark,
) -> Bool {
  is_usable(network, rules, position) and match mark.onward {
    :tail(index) => index < tails.size
      and tails[index].headings.size > 0
      and tails[index].headings[0] == position
      and tails[index].length <= mark.length
    :heading(next) => leads(network, rules, position, next)
      and reaches(marks, next, mark.length - length_at(network, position))
  }
}

spec fn are_backed(network: Network, rules: Rules, tails: [Tail], marks: [Mark?]) -> Bool {
  every position in 0..marks.size {
    if marks[position] is some(mark) { is_backed(network, rules, tails, marks, position, mark) }
  }
}

spec fn are_seeded(tails: [Tail], marks: [Mark?]) -> Bool {
  every tail in tails {
    tail.headings.size > 0 and reaches(marks, tail.headings[0], tail.length)
  }
}

spec fn is_tried(network: Network, rules: Rules, marks: [Mark?], way: WayIn, length: Int) -> Bool {
  not (rules.allow(way.joint) and is_usable(network, rules, way.from))
    or reaches(marks, way.from, length_at(network, way.from) + length)
}

spec fn all_reach(marks: [Mark?], starts: [Size], length: Int) -> Bool {
  every start in starts { reaches(marks, start, length) }
}

// Whether nothing more is to be gained from a mark of this length on the heading.
spec fn is_settled(
  network: Network,
  rules: Rules,
  starts: [Size],
  marks: [Mark?],
  position: Int,
  length: Int,
) -> Bool {
  all_reach(marks, starts, length)
    or (network.ways_in.get(position) is some(ways)
      and every way in ways { is_tried(network, rules, marks, way, length) })
}

spec fn are_settled(network: Network, rules: Rules, starts: [Size], marks: [Mark?]) -> Bool {
  every position in 0..marks.size {
    if marks[position] is some(mark) {
      is_settled(network, rules, starts, marks, position, mark.length)
    }
  }
}

// Whether each mark is settled or still queued, apart from one that's being worked on.
spec fn Frontier.is_on_course(
  self,
  network: Network,
  rules: Rules,
  starts: [Size],
  current: (i128, Size)?,
) -> Bool {
  every position in 0..@marks.size {
    if @marks[position] is some(mark) {
      (current is some((length, at)) and length == mark.length and at == position)
        or is_queued(@queue.items(), position, mark.length)
        or is_settled(network, rules, starts, @marks, position, mark.length)
    }
  }
}

spec fn is_queued(queue: [(i128, Size)], position: Int, length: Int) -> Bool {
  any entry in queue { entry.0 == length and entry.1 == position }
}

// Whether the frontier is what an offer of the mark makes of an earlier one.
spec fn Frontier.took(self, earlier: Frontier, position: Size, mark: Mark) -> Bool {
  @marks.size == earlier.marks.size
    and position < @marks.size
    and reaches(@marks, position, mark.length)
    and (every other in 0..@marks.size {
      other == position or @marks[other] == earlier.marks[other]
    })
    and (@marks[position] == mark or @marks[position] == earlier.marks[position])
    and (every entry in earlier.queue.items() { is_queued(@queue.items(), entry.1, entry.0) })
    and if earlier.marks[position] is some(known) and known.length <= mark.length {
      @marks[position] is some(kept) and kept.length == known.length
    } else {
      @marks[position] == mark and is_queued(@queue.items(), position, mark.length)
    }
}

spec fn are_no_longer(marks: [Mark?], earlier: [Mark?]) -> Bool {
  every position in 0..earlier.size {
    if earlier[position] is some(mark) { reaches(marks, position, mark.length) }
  }
}

// Settled marks are as short as any walk that goes on from a marked heading, as far as they're
// needed.
proof fn marks_are_shortest(
  network: Network,
  rules: Rules,
  starts: [Size],
  marks: [Mark?],
  walk: [Size],
  skipped: Int,
) {
  require are_settled(network, rules, starts, marks)
    and is_walk(network, rules, walk)
    and 0 <= skipped < walk.size
  require reaches(marks, walk[skipped], walk_length(network, walk[skipped..]))
    or all_reach(marks, starts, walk_length(network, walk[skipped..]))
  decreases skipped
  claim reaches(marks, walk[0], walk_length(network, walk))
    or all_reach(marks, starts, walk_length(network, walk))

  if skipped > 0 {
    // The way in from the heading before has been tried, so the bound moves back by one step.
    prove leads(network, rules, walk[skipped - 1], walk[skipped])
      and is_usable(network, rules, walk[skipped - 1])
    marks_are_shortest(network, rules, starts, marks, walk, skipped - 1)
  }
}

proof fn star_is_complete(
  network: Network,
  rules: Rules,
  pattern: [Text],
  tails: [Tail],
  starts: [Size],
  marks: [Mark?],
  walk: List<Size>,
) {
  require pattern.size >= 3 and pattern[1] == star
  require are_complete(network, rules, pattern[2..], tails)
  require are_seeded(tails, marks) and are_settled(network, rules, starts, marks)
  require is_match(network, rules, pattern, walk) and starts.has(walk[0])
  claim reaches(marks, walk[0], walk_length(network, walk))

  prove every skipped in 0..walk.size {
    if patterns.matches(pattern[2..], ids_of(network, walk)[skipped..]) {
      reaches(marks, walk[0], walk_length(network, walk))
    }
  } by {
    marks_are_shortest(network, rules, starts, marks, walk, skipped)
  }
}

proof fn star_is_sound(
  network: Network,
  rules: Rules,
  pattern: [Text],
  before: [Size],
  rest: [Size],
) {
  require pattern.size >= 3 and pattern[1] == star and is_match(network, rules, pattern[2..], rest)
  require is_walk(network, rules, before + [rest[0]])
    and id_at(network, (before + rest)[0]) == pattern[0]
  claim is_match(network, rules, pattern, before + rest)

  prove ids_of(network, before + rest)[before.size..] == ids_of(network, rest)
}
