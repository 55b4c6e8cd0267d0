// Decides which cables are drawn. They queue for room in order of priority, but an open route never
// takes room from a typed one. So the typed cables are judged first, and their room is kept.
part proofs/review

import ./cables { Cable }
import ./crotches { Wyes }
import ./fill { Loads, area_taken, load_of, runs }
import ./network as networks { Network }
import ./patterns
import ./priorities
import ./trays { Layout }
import ./verdicts { Outcome, answers, is_due, is_justified }

pub data Review { outcomes: List<Outcome>, loads: Loads }

pub fn Review.rejected_count(self) -> Int { @outcomes.count(each => each.verdict is not :drawn) }

spec fn drawn_count(outcomes: [Outcome], segment: Text) -> Int {
  outcomes.sum(each => if each.verdict is :drawn { runs(each.cable.route, segment) } else { 0 })
}

spec fn area_drawn(outcome: Outcome, segment: Text) -> Int {
  if outcome.verdict is :drawn {
    area_taken(outcome.cable, outcome.cable.route, segment)
  } else {
    0
  }
}

spec fn drawn_area(outcomes: [Outcome], segment: Text) -> Int {
  outcomes.sum(each => area_drawn(each, segment))
}

spec fn typed_area(outcomes: [Outcome], segment: Text) -> Int {
  outcomes.sum(each => if each.is_open { 0 } else { area_drawn(each, segment) })
}

spec fn open_area(outcomes: [Outcome], segment: Text) -> Int {
  outcomes.sum(each => if each.is_open { area_drawn(each, segment) } else { 0 })
}

// Whether the loads are those of the drawn cables.
spec fn loads_add_up(outcomes: [Outcome], loads: Loads) -> Bool {
  every id: Text {
    load_of(loads, id).count == drawn_count(outcomes, id)
      and load_of(loads, id).area.units == drawn_area(outcomes, id)
  }
}

// Whether each cable has one outcome, which is its own, and has a verdict that's justified.
spec fn are_right(layout: Layout, asked: [Cable], outcomes: [Outcome]) -> Bool {
  outcomes.size == asked.size and every index, outcome in outcomes {
    answers(outcome, asked[index]) and is_justified(layout, outcome.cable, outcome.verdict)
  }
}

// Whether each typed cable's overfill counts that cable and the typed ones before it, and no
// others.
spec fn typed_overfills_add_up(outcomes: [Outcome]) -> Bool {
  every index, each in outcomes {
    if not each.is_open and each.verdict is :overfills(full) {
      full.needed.units
        == typed_area(outcomes[..index], full.segment)
          + area_taken(each.cable, each.cable.route, full.segment)
    }
  }
}

// Whether an open cable got what it's due beside the earlier cables. If that's a route which needs
// room that's kept for later ones, it may get what it's due beside those too.
spec fn is_due_in_queue(
  layout: Layout,
  earlier: Loads,
  kept: Loads,
  asked: Cable,
  outcome: Outcome,
) -> Bool {
  opaque
  is_due(layout, earlier, asked, outcome)
    or (is_due(layout, kept, asked, outcome) and any wanted: Outcome {
      is_due(layout, earlier, asked, wanted)
        and wanted.verdict is :drawn
        and not fill.fits_beside(layout, kept, wanted.cable)
    })
}

// Whether the loads hold just the drawn cables among those ahead.
spec fn is_earlier(loads: Loads, ahead: [Outcome]) -> Bool {
  every id: Text { load_of(loads, id).area.units == drawn_area(ahead, id) }
}

// Whether the loads hold every typed cable that's drawn, and the open ones among those ahead.
spec fn is_kept(loads: Loads, outcomes: [Outcome], ahead: [Outcome]) -> Bool {
  every id: Text {
    load_of(loads, id).area.units == typed_area(outcomes, id) + open_area(ahead, id)
  }
}

spec fn are_loads_at(outcomes: [Outcome], place: Int, earlier: Loads, kept: Loads) -> Bool {
  0 <= place < outcomes.size
    and is_earlier(earlier, outcomes[..place])
    and is_kept(kept, outcomes, outcomes[..place])
}

// Whether the cables got room in this order, but for the room that's kept for typed ones.
spec fn got_room_in_order(layout: Layout, queue: [Cable], outcomes: [Outcome]) -> Bool {
  outcomes.size == queue.size
    and typed_overfills_add_up(outcomes)
    and every place, outcome in outcomes {
      if outcome.is_open {
        any earlier: Loads {
          any kept: Loads {
            are_loads_at(outcomes, place, earlier, kept)
              and is_due_in_queue(layout, earlier, kept, queue[place], outcome)
          }
        }
      }
    }
}

fn is_typed(cable: Cable) -> Bool { not patterns.is_open(cable.route) }

// `earlier` holds the cables that are ahead of this one, and `kept` also holds the typed ones
// behind it. Those only count if the cable would take room that they need.
fn judge_open_in_queue(
  layout: Layout,
  wyes: Wyes,
  network: Network,
  earlier: Loads,
  kept: Loads,
  asked: Cable,
) -> Outcome {
  proved require wyes.are_of(layout) and network.is_of(layout) and patterns.is_open(asked.route)
  claim answers(result, asked) and is_justified(layout, result.cable, result.verdict)
  claim is_due_in_queue(layout, earlier, kept, asked, result)
  claim if result.verdict is :drawn { fill.fits_beside(layout, kept, result.cable) }

  wanted = verdicts.judge_open(layout, wyes, network, earlier, asked)
  if wanted.verdict is :drawn and fill.first_overfill(layout, kept, wanted.cable) is not none {
    return verdicts.judge_open(layout, wyes, network, kept, asked)
  }

  wanted
}

// Judges each typed cable beside those ahead of it, as if there were no open ones.
fn judge_typed(layout: Layout, wyes: Wyes, take queue: List<Cable>) -> Review {
  proved require wyes.are_of(layout) and every cable in queue { is_typed(cable) }
  claim are_right(layout, old queue, result.outcomes) and typed_overfills_add_up(result.outcomes)
  claim fill.fits(layout, result.loads) and loads_add_up(result.outcomes, result.loads)

  var outcomes = List<Outcome>(), loads = Loads()
  for done, cable in take queue {
    invariant outcomes.size == done and fill.fits(layout, loads)
    invariant typed_overfills_add_up(outcomes)
    invariant loads_add_up(outcomes, loads)
    invariant every id: Text { drawn_area(outcomes, id) == typed_area(outcomes, id) }

    verdict = verdicts.judge(layout, wyes, loads, cable)
    if verdict is :drawn {
      spec before = loads
      fill.add_to(edit loads, cable)
      proof fill.still_fits(layout, before, loads, cable)
    }

    outcomes.push(Outcome { cable, verdict, is_open: false })
  }

  Review { outcomes, loads }
}

// Returns the outcomes in the order of the queue.
fn judge_queue(layout: Layout, queue: [Cable]) -> Review {
  claim got_room_in_order(layout, queue, result.outcomes)
  claim are_right(layout, queue, result.outcomes)
  claim fill.fits(layout, result.loads) and loads_add_up(result.outcomes, result.loads)

  wyes = crotches.wyes_of(layout)
  if queue.all(is_typed) { return judge_typed(layout, wyes, queue) }

  network = networks.of(layout, wyes)
  Review { outcomes: typed, loads: typed_loads } = judge_typed(layout, wyes, queue.filter(is_typed))
  var outcomes = List<Outcome>(), typed_done: Size = 0, earlier = Loads(), kept = typed_loads

  // For the proof alone, these record what `earlier` and `kept` were at each place in the queue.
  spec var earlier_at = List<Loads>()
  spec var kept_at = List<Loads>()
  for done, cable in queue {
    // The typed cables come up in the order that they were judged, so each gets its own outcome.
    invariant typed_done <= typed.size
      and queue[done..].filter(is_typed) == queue.filter(is_typed)[typed_done..]
    invariant are_right(layout, queue[..done], outcomes)

    // Putting open cables between the typed ones changes no figure that a typed one was told.
    invariant every id: Text {
      typed_area(outcomes, id) == typed_area(typed[..typed_done], id)
    }

    invariant typed_overfills_add_up(outcomes)

    // `earlier` holds the cables that are drawn so far. `kept` also holds the typed ones to come,
    // and always fits. The two end up the same, so no segment is overfilled.
    invariant loads_add_up(outcomes, earlier)
    invariant is_kept(kept, typed, outcomes) and fill.fits(layout, kept)

    // The records are right, and each open cable got what it was due beside those of its place.
    invariant earlier_at.size == done and kept_at.size == done
    invariant every place, loads in earlier_at { is_earlier(loads, outcomes[..place]) }
    invariant every place, loads in kept_at { is_kept(loads, typed, outcomes[..place]) }
    invariant every place, each in outcomes {
      if each.is_open {
        is_due_in_queue(layout, earlier_at[place], kept_at[place], queue[place], each)
      }
    }

    spec earlier_at += [earlier]
    spec kept_at += [kept]
    outcome = if is_typed(cable) {
      typed_done += 1
      typed[typed_done - 1]
    } else {
      judge_open_in_queue(layout, wyes, network, earlier, kept, cable)
    }

    if outcome.verdict is :drawn {
      fill.add_to(edit earlier, outcome.cable)
      if outcome.is_open {
        fill.add_to(edit kept, outcome.cable)
        proof fill.still_fits(layout, kept_at[done], kept, outcome.cable)
      }
    }

    outcomes.push(outcome)
  }

  prove every place, each in outcomes {
    if each.is_open {
      are_loads_at(outcomes, place, earlier_at[place], kept_at[place])
    }
  }

  Review { outcomes, loads: earlier }
}

pub fn run(layout: Layout, schedule: [Cable]) -> Review {
  // Every cable has one verdict, in the order of the schedule, and it's the right one.
  claim result.outcomes.size == schedule.size
  claim every index, outcome in result.outcomes {
    answers(outcome, schedule[index]) and is_justified(layout, outcome.cable, outcome.verdict)
  }

  // Room goes by priority, and no shorter match would have taken an open cable at its place.
  claim got_room_in_order(
    layout,
    priorities.order(schedule).map(position => schedule[position]),
    priorities.order(schedule).map(position => result.outcomes[position]),
  )

  // No segment is overfilled.
  claim every id, segment in layout.segments {
    drawn_area(result.outcomes, id) <= segment.rated_fill.units
  }

  // The figures on a segment's tag are those of the drawn cables.
  claim loads_add_up(result.outcomes, result.loads)

  order = priorities.order(schedule)
  Review { outcomes, loads } = judge_queue(layout, order.map(position => schedule[position]))

  var places: List<Size> = List.filled(schedule.size, 0)
  for place, position in order { places[position] = place }
  listed = places.map(place => outcomes[place])
  prove every place, position in order { identical(listed[position], outcomes[place]) }
  proof totals_ignore_order(order, listed, outcomes)
  Review { outcomes: listed, loads }
}
