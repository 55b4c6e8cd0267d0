// Finds the shortest route that matches a pattern. It works back from the last id to the first, and
// keeps the best way on from each direction of a segment, since the shorter may not be reachable.
part proofs/search, proofs/walks

import ./joints { Joint }
import ./network as networks { Heading, Network, WayIn }
import ./patterns { star }
import ./routes
import ./trays { Layout, Point }
import ./units { Mm }

// What a route has to keep to. `full` holds the segments that it can't use. `ignores_bars` lets it
// through crotches and bare corners.
pub data Rules { full: Set<Text>, min_radius: Mm, ignores_bars: Bool = false }

pub fn Rules.allow(self, joint: Joint) -> Bool {
  match joint {
    :splice => true
    :fitting(radius) => radius >= @min_radius
    :bare_corner | :crotch => @ignores_bars
  }
}

// Whether a cable can get into this step's segment, without doubling back or breaking a rule.
pub spec fn Rules.allow_step(self, layout: Layout, route: [Text], step: Int) -> Bool {
  0 <= step < route.size
    and layout.segments.get(route[step]) is some(after)
    and not @full.has(route[step])
    and (step == 0
      or (layout.segments.get(route[step - 1]) is some(before)
        and any at in [before.from, before.to] {
          joints.joint_at(layout, before, at, after) is some(joint)
            and @allow(joint)
            and not routes.passes(layout, route, step - 1, at)
        }))
}

pub spec fn Rules.allow_route(self, layout: Layout, route: [Text]) -> Bool {
  route.size > 0 and every step in 0..route.size { @allow_step(layout, route, step) }
}

pub spec fn Rules.allow_match(self, layout: Layout, pattern: [Text], route: [Text]) -> Bool {
  @allow_route(layout, route) and patterns.matches(pattern, route)
}

// Whether this is a shortest match under the rules, if there's any at all.
pub spec fn Rules.has_none_shorter(
  self,
  layout: Layout,
  pattern: [Text],
  found: List<Text>?,
) -> Bool {
  every rival: List<Text> {
    if @allow_match(layout, pattern, rival) {
      found is some(route)
        and @allow_match(layout, pattern, route)
        and layout.route_length(route) <= layout.route_length(rival)
    }
  }
}

// The last part of a route, as the positions of its headings.
data Tail { headings: List<Size>, length: i128 }

fn headings_along(network: Network, id: Text) -> List<Size> {
  claim every position: Size {
    result.has(position) == (position < network.headings.size and id_at(network, position) == id)
  }

  var positions = List<Size>()
  for position, heading in network.headings {
    if heading.id == id { positions.push(position) }
  }

  positions
}

// Returns the tails for a pattern of one id.
fn last_tails(network: Network, rules: Rules, pattern: [Text]) -> List<Tail> {
  require pattern.size == 1
  claim are_sound(network, rules, pattern, result) and are_complete(network, rules, pattern, result)

  var tails = List<Tail>()
  if rules.full.has(pattern[0]) { return tails }
  for last in headings_along(network, pattern[0]) {
    tails.push(Tail { headings: [last], length: network.headings[last].length })
  }

  tails
}

// Returns the tails that go from the pattern's first id directly into those for the rest of it.
fn step_back(network: Network, rules: Rules, pattern: [Text], tails: [Tail]) -> List<Tail> {
  proved require pattern.size >= 2 and pattern[1] != star
  proved require are_sound(network, rules, pattern[1..], tails)
    and are_complete(network, rules, pattern[1..], tails)
  claim are_sound(network, rules, pattern, result) and are_complete(network, rules, pattern, result)

  id = pattern[0]
  if rules.full.has(id) { return [] }
  var longer = List<Tail>()
  for index, tail in tails {
    invariant every earlier in tails[..index] { has_steps(network, rules, id, longer, earlier) }

    ways = network.ways_in[tail.headings[0]]
    for done, way in ways {
      invariant every earlier in tails[..index] { has_steps(network, rules, id, longer, earlier) }
      invariant every tried in ways[..done] { has_step(network, rules, id, longer, tail, tried) }

      heading = network.headings[way.from]
      if heading.id == id and rules.allow(way.joint) {
        longer.push(Tail {
          headings: [way.from] + tail.headings,
          length: heading.length + tail.length,
        })
      }
    }
  }

  prove every walk: List<Size> {
    if is_match(network, rules, pattern, walk) {
      has_tail(longer, walk[0], walk_length(network, walk))
    }
  } by {
    step_is_complete(network, rules, pattern, tails, longer, walk)
  }

  longer
}

// The best way on that's known from a heading. `length` includes that heading's own.
data Mark { length: i128, onward: Onward }

// Each case holds a position: that of the tail that begins here, or of the next heading.
type Onward = tail(Size) | heading(Size)

// Headings are in the order of the tray file, so the earlier one settles a tie. A tail that begins
// here keeps one, since it was chosen by the same rule from all the ways on that match.
fn Mark.wins_tie(self, other: Mark) -> Bool {
  @onward is :heading(next) and other.onward is :heading(rival) and next < rival
}

// The state of Dijkstra's algorithm. `queue` has the marks whose ways in are still to be tried.
type Frontier { marks: List<Mark?>, queue: Heap<(i128, Size)> }

fn Frontier.offer(edit self, position: Size, mark: Mark) {
  claim @took(old self, position, mark)

  if @marks[position] is some(known) and known.length <= mark.length {
    if known.length == mark.length and mark.wins_tie(known) { @marks[position] = mark }
    return
  }

  @marks[position] = mark
  @queue.push((mark.length, position), (a, b) => a.0 < b.0)
}

// Offers a mark to each heading that leads into this one.
fn Frontier.spread(
  edit self,
  network: Network,
  rules: Rules,
  position: Size,
  length: i128,
  starts: ProofOnly<[Size]>,
  tails: ProofOnly<[Tail]>,
) {
  proved require reaches(@marks, position, length) and are_backed(network, rules, tails, @marks)
  proved require @is_on_course(network, rules, starts, (length, position))
  claim are_no_longer(@marks, old @marks) and are_backed(network, rules, tails, @marks)
  claim @is_on_course(network, rules, starts, none)

  ways = network.ways_in[position]
  for done, way in ways {
    invariant @is_on_course(network, rules, starts, (length, position))
    invariant every tried in ways[..done] { is_tried(network, rules, @marks, tried, length) }

    heading = network.headings[way.from]
    if rules.allow(way.joint) and not rules.full.has(heading.id) {
      mark = Mark { length: heading.length + length, onward: :heading(position) }
      @offer(way.from, mark)
    }
  }
}

// Marks each of `starts` with its shortest way to the end of the route, by any of the tails.
fn marks_toward(network: Network, rules: Rules, starts: [Size], tails: [Tail]) -> List<Mark?> {
  proved require every tail in tails { is_walk(network, rules, tail.headings) }
  claim are_backed(network, rules, tails, result)
    and are_seeded(tails, result)
    and are_settled(network, rules, starts, result)

  var frontier = Frontier { marks: List.filled(network.headings.size, none), queue: Heap() }
  for index, tail in tails {
    invariant are_backed(network, rules, tails, frontier.marks)
      and are_seeded(tails[..index], frontier.marks)

    mark = Mark { length: tail.length, onward: :tail(index) }
    frontier.offer(tail.headings[0], mark)
  }

  while not frontier.queue.is_empty() {
    invariant frontier.is_on_course(network, rules, starts, none)

    (length, position) = frontier.queue.pop((a, b) => a.0 < b.0) else panic("it isn't empty")
    if frontier.marks[position] is not some(mark) or mark.length != length { continue }

    // No way through here could better a start's, so the search stays near its two ids.
    if starts.all(start => frontier.marks[start] is some(known) and known.length <= length) {
      continue
    }

    frontier.spread(network, rules, position, length, proof_only(starts), proof_only(tails))
  }

  frontier.marks
}

// Returns the headings from a marked one to the end of the route.
fn follow(
  marks: [Mark?],
  tails: [Tail],
  start: Size,
  network: ProofOnly<Network>,
  rules: ProofOnly<Rules>,
  pattern: ProofOnly<[Text]>,
) -> List<Size> {
  proved require pattern.size >= 3 and pattern[1] == star and id_at(network, start) == pattern[0]
  proved require are_sound(network, rules, pattern[2..], tails)
    and are_backed(network, rules, tails, marks)
  proved require start < marks.size and marks[start] is not none
  claim is_match(network, rules, pattern, result) and result[0] == start
  claim marks[start] is some(first) and walk_length(network, result) <= first.length

  var headings = List<Size>(), position = start
  loop {
    invariant is_walk(network, rules, headings + [position]) and (headings + [position])[0] == start
    invariant marks[start] is some(first)
      and reaches(marks, position, first.length - walk_length(network, headings))

    mark = marks[position] else panic("a mark leads only to another")
    match mark.onward {
      :tail(index) => {
        proof star_is_sound(network, rules, pattern, headings, tails[index].headings)
        return headings + tails[index].headings
      }
      :heading(next) => {
        headings.push(position)
        position = next
      }
    }
  }
}

// Returns the tails that go from the pattern's first id, by way of its star, into those for the
// rest of it.
fn search_back(network: Network, rules: Rules, pattern: [Text], tails: [Tail]) -> List<Tail> {
  proved require pattern.size >= 3 and pattern[1] == star
  proved require are_sound(network, rules, pattern[2..], tails)
    and are_complete(network, rules, pattern[2..], tails)
  claim are_sound(network, rules, pattern, result) and are_complete(network, rules, pattern, result)

  starts = headings_along(network, pattern[0])
  marks = marks_toward(network, rules, starts, tails)
  var longer = List<Tail>()
  for done, start in starts {
    invariant every earlier in starts[..done] {
      if marks.get(earlier) is some(some(mark)) { has_tail(longer, earlier, mark.length) }
    }

    if marks[start] is some(mark) {
      longer.push(Tail {
        headings: follow(
          marks,
          tails,
          start,
          proof_only(network),
          proof_only(rules),
          proof_only(pattern),
        ),
        length: mark.length,
      })
    }
  }

  prove every walk: List<Size> {
    if is_match(network, rules, pattern, walk) {
      has_tail(longer, walk[0], walk_length(network, walk))
    }
  } by {
    star_is_complete(network, rules, pattern, tails, starts, marks, walk)
  }

  longer
}

fn tails_for(network: Network, rules: Rules, pattern: [Text]) -> List<Tail> {
  proved require pattern.size > 0 and patterns.is_well_formed(pattern)
  claim are_sound(network, rules, pattern, result) and are_complete(network, rules, pattern, result)

  var at = pattern.size - 1
  var tails = last_tails(network, rules, pattern[at..])
  while at > 0 {
    // The tails are the shortest matches for the part of the pattern that's done.
    invariant are_sound(network, rules, pattern[at..], tails)
      and are_complete(network, rules, pattern[at..], tails)

    if pattern[at - 1] == star {
      at -= 2
      tails = search_back(network, rules, pattern[at..], tails)
    } else {
      at -= 1
      tails = step_back(network, rules, pattern[at..], tails)
    }
  }

  tails
}

// Of routes that are equally long, it returns the one whose first differing segment comes earlier
// in the tray file.
pub fn shortest(
  network: Network,
  rules: Rules,
  pattern: [Text],
  layout: ProofOnly<Layout>,
) -> List<Text>? {
  proved require network.is_of(layout) and pattern.size > 0 and patterns.is_well_formed(pattern)
  claim if result is some(route) { rules.allow_match(layout, pattern, route) }
  claim rules.has_none_shorter(layout, pattern, result)

  tails = tails_for(network, rules, pattern)
  prove every rival: List<Text> {
    if rules.allow_match(layout, pattern, rival) {
      any tail in tails { tail.length <= layout.route_length(rival) }
    }
  } by {
    match_has_tail(layout, network, rules, pattern, tails, rival)
  }

  // Both tails begin with the same segment, so its direction is left out of a tie.
  best = try tails.min_by(tail => (tail.length, tail.headings[1..]))
  route = best.headings.map(position => network.headings[position].id)
  prove is_match(network, rules, pattern, best.headings) and route == ids_of(network, best.headings)
  proof walk_is_allowed(layout, network, rules, best.headings)
  route
}
