// Decides which cables are drawn. They take turns in order of priority, but an open route never
// takes room from a typed one. So the typed cables are settled first, and their room is kept for
// them.
part proofs/review

import ./cables { Cable }
import ./crotches { Wyes }
import ./fill { Loads, area_taken, load_of, runs }
import ./network as networks { Network }
import ./patterns
import ./priorities
import ./trays { Layout }
import ./verdicts { Outcome, Verdict, answers, is_due, is_justified }

pub data Review { outcomes: List<Outcome>, loads: Loads }

pub fn Review.rejected_count(self) -> Int { @outcomes.count(each => each.verdict is not :drawn) }

spec fn drawn_count(outcomes: [Outcome], segment: Text) -> Int {
  outcomes.sum(each => if each.verdict is :drawn { runs(each.cable.route, segment) } else { 0 })
}

spec fn area_drawn(outcome: Outcome, segment: Text) -> Int {
  if outcome.verdict is :drawn {
    area_taken(outcome.cable, outcome.cable.route, segment)
  } else {
    0
  }
}

spec fn drawn_area(outcomes: [Outcome], segment: Text) -> Int {
  outcomes.sum(each => area_drawn(each, segment))
}

spec fn typed_area(outcomes: [Outcome], segment: Text) -> Int {
  outcomes.sum(each => if each.is_open { 0 } else { area_drawn(each, segment) })
}

spec fn open_area(outcomes: [Outcome], segment: Text) -> Int {
  outcomes.sum(each => if each.is_open { area_drawn(each, segment) } else { 0 })
}

// Whether each typed cable's overfill counts that cable and the typed ones before it, and no
// others.
spec fn typed_overfills_add_up(outcomes: [Outcome]) -> Bool {
  every index, each in outcomes {
    if not each.is_open and each.verdict is :overfills(full) {
      full.needed.units
        == typed_area(outcomes[..index], full.segment)
          + area_taken(each.cable, each.cable.route, full.segment)
    }
  }
}

// Whether an open cable got what it's due beside the earlier cables. If that's a route which needs
// room that's kept for later ones, it may get what it's due beside those too.
spec fn is_due_in_turn(
  layout: Layout,
  earlier: Loads,
  kept: Loads,
  asked: Cable,
  outcome: Outcome,
) -> Bool {
  opaque
  is_due(layout, earlier, asked, outcome)
    or (is_due(layout, kept, asked, outcome) and any wanted: Outcome {
      is_due(layout, earlier, asked, wanted)
        and wanted.verdict is :drawn
        and not fill.fits_beside(layout, kept, wanted.cable)
    })
}

// At a turn, `earlier` holds the cables drawn before it, and `kept` the later typed ones as well.
spec fn are_loads_at(outcomes: [Outcome], turn: Int, earlier: Loads, kept: Loads) -> Bool {
  0 <= turn < outcomes.size and every id: Text {
    load_of(earlier, id).area.units == drawn_area(outcomes[..turn], id)
      and load_of(kept, id).area.units == typed_area(outcomes, id) + open_area(outcomes[..turn], id)
  }
}

// Whether the cables got room in this order, but for the room that's kept for typed ones.
spec fn took_turns(layout: Layout, queue: [Cable], outcomes: [Outcome]) -> Bool {
  outcomes.size == queue.size
    and typed_overfills_add_up(outcomes)
    and every turn, outcome in outcomes {
      if outcome.is_open {
        any earlier: Loads {
          any kept: Loads {
            are_loads_at(outcomes, turn, earlier, kept)
              and is_due_in_turn(layout, earlier, kept, queue[turn], outcome)
          }
        }
      }
    }
}

// `earlier` holds the cables whose turns came before this one's, and `kept` also holds the typed
// ones that come later. Those only count if the cable would take room that they need.
fn take_open_turn(
  layout: Layout,
  wyes: Wyes,
  network: Network,
  earlier: Loads,
  kept: Loads,
  asked: Cable,
) -> Outcome {
  proved require wyes.are_of(layout) and network.is_of(layout) and patterns.is_open(asked.route)
  claim answers(result, asked) and is_justified(layout, result.cable, result.verdict)
  claim is_due_in_turn(layout, earlier, kept, asked, result)
  claim if result.verdict is :drawn { fill.fits_beside(layout, kept, result.cable) }

  wanted = verdicts.judge_open(layout, wyes, network, earlier, asked)
  if wanted.verdict is :drawn and fill.first_overfill(layout, kept, wanted.cable) is not none {
    return verdicts.judge_open(layout, wyes, network, kept, asked)
  }

  wanted
}

// Whether the loads are those of the drawn cables.
spec fn loads_add_up(outcomes: [Outcome], loads: Loads) -> Bool {
  every id: Text {
    load_of(loads, id).count == drawn_count(outcomes, id)
      and load_of(loads, id).area.units == drawn_area(outcomes, id)
  }
}

// Places the cables that have no star, and leaves the others unrouted.
fn place_typed(layout: Layout, wyes: Wyes, schedule: [Cable]) -> Review {
  proved require wyes.are_of(layout)
  claim result.outcomes.size == schedule.size
  claim every index, outcome in result.outcomes {
    outcome.cable == schedule[index]
      and outcome.is_open == patterns.is_open(outcome.cable.route)
      and if outcome.is_open {
        outcome.verdict is :unrouted(_)
      } else {
        is_justified(layout, outcome.cable, outcome.verdict) and outcome.verdict is not :unrouted(_)
      }
  }

  claim typed_overfills_add_up(result.outcomes)
    and fill.fits(layout, result.loads)
    and loads_add_up(result.outcomes, result.loads)

  var outcomes = List<Outcome>(), loads = Loads()
  for done, cable in schedule {
    invariant outcomes.size == done and fill.fits(layout, loads)
    invariant typed_overfills_add_up(outcomes)
    invariant loads_add_up(outcomes, loads)
    invariant every id: Text { drawn_area(outcomes, id) == typed_area(outcomes, id) }

    is_open = patterns.is_open(cable.route)
    verdict: Verdict = if is_open {
      :unrouted(:no_match)
    } else {
      verdicts.judge(layout, wyes, loads, cable)
    }

    if verdict is :drawn {
      spec before = loads
      fill.add_to(edit loads, cable)
      proof fill.still_fits(layout, before, loads, cable)
    }

    outcomes.push(Outcome { cable, verdict, is_open })
  }

  Review { outcomes, loads }
}

// The cables come in the order of their turns, and so do the outcomes.
fn place_all(layout: Layout, queue: [Cable]) -> Review {
  claim took_turns(layout, queue, result.outcomes)
  claim every index, outcome in result.outcomes {
    answers(outcome, queue[index]) and is_justified(layout, outcome.cable, outcome.verdict)
  }

  claim fill.fits(layout, result.loads) and loads_add_up(result.outcomes, result.loads)

  wyes = crotches.wyes_of(layout)
  Review { outcomes: typed, loads: typed_loads } = place_typed(layout, wyes, queue)
  if not typed.any(outcome => outcome.is_open) {
    return Review { outcomes: typed, loads: typed_loads }
  }

  network = networks.of(layout, wyes)
  var outcomes = List<Outcome>(), loads = typed_loads, earlier = Loads()
  spec var earlier_at = List<Loads>()
  spec var kept_at = List<Loads>()
  for done, outcome in typed {
    invariant earlier_at.size == done and kept_at.size == done
    invariant every index, each in outcomes {
      if each.is_open {
        is_due_in_turn(layout, earlier_at[index], kept_at[index], queue[index], each)
      }
    }

    invariant every index, held in earlier_at {
      every id: Text {
        load_of(held, id).area.units == drawn_area(outcomes[..index], id)
      }
    }

    invariant every index, held in kept_at {
      every id: Text {
        load_of(held, id).area.units == typed_area(typed, id) + open_area(outcomes[..index], id)
      }
    }

    invariant outcomes.size == done and fill.fits(layout, loads) and loads_add_up(outcomes, earlier)
    invariant every index, each in outcomes {
      answers(each, queue[index]) and is_justified(layout, each.cable, each.verdict)
    }

    invariant every id: Text {
      load_of(loads, id).count == drawn_count(outcomes, id) + drawn_count(typed[done..], id)
        and load_of(loads, id).area.units
          == drawn_area(outcomes, id) + drawn_area(typed[done..], id)
    }

    invariant every id: Text { typed_area(outcomes, id) == typed_area(typed[..done], id) }
    invariant every id: Text {
      load_of(loads, id).area.units == typed_area(typed, id) + open_area(outcomes, id)
    }

    invariant typed_overfills_add_up(outcomes)

    spec earlier_at += [earlier]
    spec kept_at += [loads]
    settled = if outcome.is_open {
      take_open_turn(layout, wyes, network, earlier, loads, outcome.cable)
    } else {
      outcome
    }

    if settled.verdict is :drawn {
      fill.add_to(edit earlier, settled.cable)
      if settled.is_open { fill.add_to(edit loads, settled.cable) }
    }

    outcomes.push(settled)
  }

  prove every index, each in outcomes {
    if each.is_open {
      are_loads_at(outcomes, index, earlier_at[index], kept_at[index])
    }
  }

  Review { outcomes, loads }
}

pub fn run(layout: Layout, schedule: [Cable]) -> Review {
  // Every cable has one verdict, in the order of the schedule, and it's the right one.
  claim result.outcomes.size == schedule.size
  claim every index, outcome in result.outcomes {
    answers(outcome, schedule[index]) and is_justified(layout, outcome.cable, outcome.verdict)
  }

  // Room goes by priority, and no shorter match would have taken an open cable in its turn.
  claim took_turns(
    layout,
    priorities.order(schedule).map(position => schedule[position]),
    priorities.order(schedule).map(position => result.outcomes[position]),
  )

  // No segment is overfilled.
  claim every id, segment in layout.segments {
    drawn_area(result.outcomes, id) <= segment.rated_fill.units
  }

  // The figures on a segment's tag are those of the drawn cables.
  claim loads_add_up(result.outcomes, result.loads)

  order = priorities.order(schedule)
  Review { outcomes, loads } = place_all(layout, order.map(position => schedule[position]))

  var turns: List<Size> = List.filled(schedule.size, 0)
  for turn, position in order { turns[position] = turn }
  listed = turns.map(turn => outcomes[turn])
  prove every turn, position in order { identical(listed[position], outcomes[turn]) }
  proof totals_ignore_order(order, listed, outcomes)
  Review { outcomes: listed, loads }
}
