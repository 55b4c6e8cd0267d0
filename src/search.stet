// Finds the shortest route that matches a pattern. It works back from the last id to the first, and
// keeps the best way on from each direction of a segment, since the shorter may not be reachable.
import ./network { Joint, Network }
import ./patterns { star }
import ./units { Mm }

// What a route has to keep to. `full` holds the segments that it can't use.
pub data Rules { full: Set<Text>, min_radius: Mm, ignores_bars: Bool = false }

fn Rules.allow(self, joint: Joint) -> Bool {
  match joint {
    :splice => true
    :fitting(radius) => radius >= @min_radius
    :barred => @ignores_bars
  }
}

// The last part of a route, as the positions of its headings.
data Tail { headings: List<Size>, length: i128 }

fn headings_along(network: Network, id: Text) -> List<Size> {
  var positions = List<Size>()
  for position, heading in network.headings {
    if heading.id == id { positions.push(position) }
  }

  positions
}

// Returns the tails that are just this segment.
fn last_tails(network: Network, rules: Rules, id: Text) -> List<Tail> {
  if rules.full.has(id) { return [] }
  headings_along(network, id)
    .map(last => Tail { headings: [last], length: network.headings[last].length })
}

// Returns the tails that go from this segment directly into one of the given tails.
fn step_back(network: Network, rules: Rules, id: Text, tails: [Tail]) -> List<Tail> {
  if rules.full.has(id) { return [] }
  var longer = List<Tail>()
  for tail in tails {
    for way in network.ways_in[tail.headings[0]] {
      heading = network.headings[way.from]
      if heading.id == id and rules.allow(way.joint) {
        longer.push(Tail {
          headings: [way.from] + tail.headings,
          length: heading.length + tail.length,
        })
      }
    }
  }

  longer
}

// The best way on that's known from a heading. `length` includes that heading's own.
data Mark { length: i128, onward: Onward }

// Each case holds a position: that of the tail that begins here, or of the next heading.
type Onward = tail(Size) | heading(Size)

// Headings are in the order of the tray file, so the earlier one settles a tie. A tail that begins
// here keeps one, since it was chosen by the same rule from all the ways on that match.
fn Mark.wins_tie(self, other: Mark) -> Bool {
  @onward is :heading(next) and other.onward is :heading(rival) and next < rival
}

// The state of Dijkstra's algorithm. `queue` has the marks whose ways in are still to be tried.
type Frontier { marks: List<Mark?>, queue: Heap<(i128, Size)> }

fn Frontier.offer(edit self, position: Size, mark: Mark) {
  if @marks[position] is some(known) and known.length <= mark.length {
    if known.length == mark.length and mark.wins_tie(known) { @marks[position] = mark }
    return
  }

  @marks[position] = mark
  @queue.push((mark.length, position), (a, b) => a.0 < b.0)
}

// Marks each of `starts` with its shortest way to the end of the route, by any of the tails.
fn marks_toward(network: Network, rules: Rules, starts: [Size], tails: [Tail]) -> List<Mark?> {
  var frontier = Frontier { marks: List.filled(network.headings.size, none), queue: Heap() }
  for index, tail in tails {
    frontier.offer(tail.headings[0], Mark { length: tail.length, onward: :tail(index) })
  }

  while frontier.queue.pop((a, b) => a.0 < b.0) is some((length, position)) {
    if frontier.marks[position] is some(mark) and mark.length < length { continue }

    // No way through here could better a start's, so the search stays near its two ids.
    if starts.all(start => frontier.marks[start] is some(mark) and mark.length <= length) {
      continue
    }

    for way in network.ways_in[position] {
      heading = network.headings[way.from]
      if rules.allow(way.joint) and not rules.full.has(heading.id) {
        frontier.offer(way.from, Mark {
          length: heading.length + length,
          onward: :heading(position),
        })
      }
    }
  }

  frontier.marks
}

// Returns the headings from a marked one to the end of the route.
fn follow(marks: [Mark?], tails: [Tail], start: Size) -> List<Size> {
  var headings = List<Size>(), position = start
  loop {
    mark = marks[position] else panic("a mark leads only to another")
    match mark.onward {
      :tail(index) => return headings + tails[index].headings
      :heading(next) => {
        headings.push(position)
        position = next
      }
    }
  }
}

// Returns the tails that go from this segment through any others, or none, into a given tail.
fn search_back(network: Network, rules: Rules, id: Text, tails: [Tail]) -> List<Tail> {
  starts = headings_along(network, id)
  marks = marks_toward(network, rules, starts, tails)
  var longer = List<Tail>()
  for start in starts {
    if marks[start] is some(mark) {
      longer.push(Tail { headings: follow(marks, tails, start), length: mark.length })
    }
  }

  longer
}

// Of routes that are equally long, it returns the one whose first differing segment comes earlier
// in the tray file. The pattern has to have an id on each side of every star.
pub fn shortest(network: Network, rules: Rules, pattern: [Text]) -> List<Text>? {
  var tails = last_tails(network, rules, try pattern.last())
  for at in reverse 0..pattern.size - 1 {
    if pattern[at] == star { continue }
    if tails.is_empty() { return none }
    tails = if pattern[at + 1] == star {
      search_back(network, rules, pattern[at], tails)
    } else {
      step_back(network, rules, pattern[at], tails)
    }
  }

  // Both tails begin with the same segment, so its direction is left out of a tie.
  best = try tails.min_by(tail => (tail.length, tail.headings[1..]))
  best.headings.map(position => network.headings[position].id)
}
