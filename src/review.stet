// Decides which cables are drawn. They take turns in order of priority, but an open route never
// takes room from a typed one. So the typed cables are settled first, and their room is kept for
// them.
part proofs/review

import ./cables { Cable }
import ./crotches { Wyes }
import ./network as networks { Network }
import ./patterns { Problem }
import ./priorities
import ./routes { Blocked }
import ./search { Rules }
import ./trays { Layout }
import ./units { SquareMm }

pub type Verdict = drawn | no_route | blocked(Blocked) | overfills(Overfill) | unrouted(Problem)

// `needed` is what the segment would hold with this cable added.
pub data Overfill { segment: Text, needed: SquareMm }

// `is_open` means that the schedule's route had a star. Then `cable` has the route that was found
// for it, unless it's unrouted.
pub data Outcome { cable: Cable, verdict: Verdict, is_open: Bool }

// What a segment holds. A cable that loops through it twice counts twice.
pub data Load { count: Int = 0, area: SquareMm = 0 }

pub data Review { outcomes: List<Outcome>, loads: Map<Text, Load> }

pub fn Review.rejected_count(self) -> Int { @outcomes.count(each => each.verdict is not :drawn) }

pub fn load_of(loads: Map<Text, Load>, segment: Text) -> Load { loads.get(segment) else Load {} }

spec fn runs(route: [Text], segment: Text) -> Int { route.count(id => id == segment) }

// Areas in claims are counted in thousandths of a square millimetre.
spec fn area_taken(cable: Cable, route: [Text], segment: Text) -> Int {
  route.sum(id => if id == segment { cables.cross_section(cable.diameter).units } else { 0 })
}

spec fn drawn_count(outcomes: [Outcome], segment: Text) -> Int {
  outcomes.sum(each => if each.verdict is :drawn { runs(each.cable.route, segment) } else { 0 })
}

spec fn area_drawn(outcome: Outcome, segment: Text) -> Int {
  if outcome.verdict is :drawn {
    area_taken(outcome.cable, outcome.cable.route, segment)
  } else {
    0
  }
}

spec fn drawn_area(outcomes: [Outcome], segment: Text) -> Int {
  outcomes.sum(each => area_drawn(each, segment))
}

spec fn typed_area(outcomes: [Outcome], segment: Text) -> Int {
  outcomes.sum(each => if each.is_open { 0 } else { area_drawn(each, segment) })
}

spec fn open_area(outcomes: [Outcome], segment: Text) -> Int {
  outcomes.sum(each => if each.is_open { area_drawn(each, segment) } else { 0 })
}

spec fn has_clear_route(layout: Layout, cable: Cable) -> Bool {
  cable.route.size > 0
    and every step in 0..cable.route.size { routes.is_clear(layout, cable, step) }
}

// Whether the verdict is right about the cable's route, and any segment that it names is too full.
spec fn is_justified(layout: Layout, cable: Cable, verdict: Verdict) -> Bool {
  match verdict {
    :drawn => has_clear_route(layout, cable)
    :no_route => cable.route.size == 0
    :blocked(blocked) => routes.is_first_obstacle(layout, cable, blocked)
    :overfills(full) => has_clear_route(layout, cable)
      and layout.segments.get(full.segment) is some(segment)
      and full.needed > segment.rated_fill
      and cable.route.has(full.segment)
    :unrouted(:no_match) => patterns.check(layout, cable.route) is none
      and every route: List<Text> { not loosest().allow_match(layout, cable.route, route) }
    :unrouted(problem) => patterns.check(layout, cable.route) == problem
  }
}

// Whether this is the cable that was asked for, on a route that matches its pattern.
spec fn is_rerouted(cable: Cable, asked: Cable) -> Bool {
  cable == Cable { ..asked, route: cable.route } and patterns.matches(asked.route, cable.route)
}

// Whether the outcome is that of the cable that was asked for.
spec fn answers(outcome: Outcome, asked: Cable) -> Bool {
  outcome.is_open == patterns.is_open(asked.route)
    and if outcome.verdict is :unrouted(_) {
      outcome.is_open and outcome.cable == asked
    } else if outcome.is_open {
      is_rerouted(outcome.cable, asked)
    } else {
      outcome.cable == asked
    }
}

// Whether each typed cable's overfill counts that cable and the typed ones before it, and no
// others.
spec fn typed_overfills_add_up(outcomes: [Outcome]) -> Bool {
  every index, each in outcomes {
    if not each.is_open and each.verdict is :overfills(full) {
      full.needed.units
        == typed_area(outcomes[..index], full.segment)
          + area_taken(each.cable, each.cable.route, full.segment)
    }
  }
}

// Whether the cable could follow this match, and each of its segments has room for one pass.
spec fn is_candidate(layout: Layout, loads: Map<Text, Load>, asked: Cable, cable: Cable) -> Bool {
  is_rerouted(cable, asked)
    and has_clear_route(layout, cable)
    and every id in cable.route { has_room(layout, loads, id, cable) }
}

spec fn has_room(layout: Layout, loads: Map<Text, Load>, id: Text, cable: Cable) -> Bool {
  layout.segments.get(id) is some(segment)
    and load_of(loads, id).area.units + cables.cross_section(cable.diameter).units
      <= segment.rated_fill.units
}

// Whether the cable got a shortest candidate if it has any, and is drawn on it unless it overfills
// a segment by passing it again.
spec fn is_best(layout: Layout, loads: Map<Text, Load>, asked: Cable, outcome: Outcome) -> Bool {
  opaque
  every rival: Cable {
    if patterns.check(layout, asked.route) is none and is_candidate(layout, loads, asked, rival) {
      is_candidate(layout, loads, asked, outcome.cable)
        and layout.route_length(outcome.cable.route) <= layout.route_length(rival.route)
        and (outcome.verdict is :drawn
          or (outcome.verdict is :overfills(full) and runs(outcome.cable.route, full.segment) >= 2))
    }
  }
}

// Whether the segments of the cable's route have room for all its passes.
spec fn fits_beside(layout: Layout, loads: Map<Text, Load>, cable: Cable) -> Bool {
  every id in cable.route {
    layout.segments.get(id) is some(segment)
      and load_of(loads, id).area.units + area_taken(cable, cable.route, id)
        <= segment.rated_fill.units
  }
}

// Whether this is what an open cable should get, if the segments hold these loads.
spec fn is_due(layout: Layout, loads: Map<Text, Load>, asked: Cable, outcome: Outcome) -> Bool {
  answers(outcome, asked)
    and is_justified(layout, outcome.cable, outcome.verdict)
    and is_best(layout, loads, asked, outcome)
    and (if outcome.verdict is :drawn { fits_beside(layout, loads, outcome.cable) })
    and if outcome.verdict is :overfills(full) {
      full.needed.units
        == load_of(loads, full.segment).area.units
          + area_taken(outcome.cable, outcome.cable.route, full.segment)
    }
}

// Whether an open cable got what it's due beside the earlier cables. If that's a route which needs
// room that's kept for later ones, it may get what it's due beside those too.
spec fn is_due_in_turn(
  layout: Layout,
  earlier: Map<Text, Load>,
  kept: Map<Text, Load>,
  asked: Cable,
  outcome: Outcome,
) -> Bool {
  opaque
  is_due(layout, earlier, asked, outcome)
    or (is_due(layout, kept, asked, outcome) and any wanted: Outcome {
      is_due(layout, earlier, asked, wanted)
        and wanted.verdict is :drawn
        and not fits_beside(layout, kept, wanted.cable)
    })
}

// At a turn, `earlier` holds the cables drawn before it, and `kept` the later typed ones as well.
spec fn are_loads_at(
  outcomes: [Outcome],
  turn: Int,
  earlier: Map<Text, Load>,
  kept: Map<Text, Load>,
) -> Bool {
  0 <= turn < outcomes.size and every id: Text {
    load_of(earlier, id).area.units == drawn_area(outcomes[..turn], id)
      and load_of(kept, id).area.units == typed_area(outcomes, id) + open_area(outcomes[..turn], id)
  }
}

// Whether the cables got room in this order, but for the room that's kept for typed ones.
spec fn took_turns(layout: Layout, queue: [Cable], outcomes: [Outcome]) -> Bool {
  outcomes.size == queue.size
    and typed_overfills_add_up(outcomes)
    and every turn, outcome in outcomes {
      if outcome.is_open {
        any earlier: Map<Text, Load> {
          any kept: Map<Text, Load> {
            are_loads_at(outcomes, turn, earlier, kept)
              and is_due_in_turn(layout, earlier, kept, queue[turn], outcome)
          }
        }
      }
    }
}

// Adds the cable to each segment of its route.
fn add_to(edit loads: Map<Text, Load>, cable: Cable) {
  claim every id: Text {
    load_of(loads, id).count == load_of(old loads, id).count + runs(cable.route, id)
      and load_of(loads, id).area.units
        == load_of(old loads, id).area.units + area_taken(cable, cable.route, id)
  }

  area = cables.cross_section(cable.diameter)
  for id in cable.route { loads[id] = load_of(loads, id).plus(Load { count: 1, area }) }
}

fn Load.plus(self, more: Load) -> Load {
  Load { count: @count + more.count, area: @area + more.area }
}

spec fn fits(layout: Layout, loads: Map<Text, Load>) -> Bool {
  every id, segment in layout.segments { load_of(loads, id).area <= segment.rated_fill }
}

// Returns the first segment of a clear route that the cable would overfill.
fn first_overfill(layout: Layout, loads: Map<Text, Load>, cable: Cable) -> Overfill? {
  claim (result is none) == fits_beside(layout, loads, cable)
  claim if result is some(full) {
    cable.route.has(full.segment)
      and layout.segments.get(full.segment) is some(segment)
      and full.needed > segment.rated_fill
      and full.needed.units
        == load_of(loads, full.segment).area.units + area_taken(cable, cable.route, full.segment)
  }

  var demand = Map<Text, Load>()
  add_to(edit demand, cable)
  for id in cable.route {
    segment = layout.segments.get(id) else panic("a clear route has only known segments")
    needed = load_of(loads, id).area + load_of(demand, id).area
    if needed > segment.rated_fill { return Overfill { segment: id, needed } }
  }

  none
}

fn judge(layout: Layout, wyes: Wyes, loads: Map<Text, Load>, cable: Cable) -> Verdict {
  proved require wyes.are_of(layout)
  claim is_justified(layout, cable, result) and result is not :unrouted(_)
  claim if result is :drawn { fits_beside(layout, loads, cable) }
  claim if result is :overfills(full) {
    full.needed.units
      == load_of(loads, full.segment).area.units + area_taken(cable, cable.route, full.segment)
  }

  if cable.route.is_empty() { return :no_route }

  // A bend comes before fill, so that a tight fitting is named even if a segment is also full.
  if routes.first_obstacle(layout, wyes, cable) is some(blocked) { return :blocked(blocked) }
  if first_overfill(layout, loads, cable) is some(full) { return :overfills(full) }
  :drawn
}

// Returns the segments that have no room for the cable.
fn too_full(layout: Layout, loads: Map<Text, Load>, cable: Cable) -> Set<Text> {
  claim every id, _ in layout.segments { result.has(id) == not has_room(layout, loads, id, cable) }

  area = cables.cross_section(cable.diameter)
  var full = Set<Text>()
  for id, segment in layout.segments {
    if load_of(loads, id).area + area > segment.rated_fill { full.add(id) }
  }

  full
}

// Under these rules, a route only has to connect and not double back.
fn loosest() -> Rules {
  claim result.full.is_empty() and every joint: networks.Joint { result.allow(joint) }

  Rules { full: Set(), min_radius: 0, ignores_bars: true }
}

// Returns the shortest match under the rules. If there's none, it drops one rule after another, to
// show the designer what to change.
fn find_route(
  network: Network,
  rules: Rules,
  pattern: [Text],
  layout: ProofOnly<Layout>,
) -> List<Text>? {
  proved require network.is_of(layout) and pattern.size > 0 and patterns.is_well_formed(pattern)
  claim rules.has_none_shorter(layout, pattern, result)
  claim if result is some(route) {
    patterns.matches(pattern, route)
  } else {
    every route: List<Text> { not loosest().allow_match(layout, pattern, route) }
  }

  search.shortest(network, rules, pattern, layout)
    else search.shortest(
      network,
      Rules { full: Set(), min_radius: rules.min_radius },
      pattern,
      layout,
    )
    else search.shortest(network, Rules { full: Set(), min_radius: 0 }, pattern, layout)
    else search.shortest(network, loosest(), pattern, layout)
}

// Finds the cable a route, and then judges it as if that had been typed.
fn judge_open(
  layout: Layout,
  wyes: Wyes,
  network: Network,
  loads: Map<Text, Load>,
  asked: Cable,
) -> Outcome {
  proved require wyes.are_of(layout) and network.is_of(layout) and patterns.is_open(asked.route)
  claim is_due(layout, loads, asked, result)

  if patterns.check(layout, asked.route) is some(problem) {
    return Outcome { cable: asked, verdict: :unrouted(problem), is_open: true }
  }

  rules = Rules { full: too_full(layout, loads, asked), min_radius: asked.min_radius }
  prove every rival: Cable {
    is_candidate(layout, loads, asked, rival)
      == (is_rerouted(rival, asked) and rules.allow_route(layout, rival.route))
  } by {
    candidates_are_allowed(layout, loads, rules, asked, rival)
  }

  route = find_route(network, rules, asked.route, proof_only(layout))
    else return Outcome { cable: asked, verdict: :unrouted(:no_match), is_open: true }
  cable = Cable { ..asked, route }
  verdict = judge(layout, wyes, loads, cable)
  proof candidate_fits_once(layout, loads, asked, cable, verdict)
  Outcome { cable, verdict, is_open: true }
}

// `earlier` holds the cables whose turns came before this one's, and `kept` also holds the typed
// ones that come later. Those only count if the cable would take room that they need.
fn take_open_turn(
  layout: Layout,
  wyes: Wyes,
  network: Network,
  earlier: Map<Text, Load>,
  kept: Map<Text, Load>,
  asked: Cable,
) -> Outcome {
  proved require wyes.are_of(layout) and network.is_of(layout) and patterns.is_open(asked.route)
  claim answers(result, asked) and is_justified(layout, result.cable, result.verdict)
  claim is_due_in_turn(layout, earlier, kept, asked, result)
  claim if result.verdict is :drawn { fits_beside(layout, kept, result.cable) }

  wanted = judge_open(layout, wyes, network, earlier, asked)
  if wanted.verdict is :drawn and first_overfill(layout, kept, wanted.cable) is not none {
    return judge_open(layout, wyes, network, kept, asked)
  }

  wanted
}

// Whether the loads are those of the drawn cables.
spec fn loads_add_up(outcomes: [Outcome], loads: Map<Text, Load>) -> Bool {
  every id: Text {
    load_of(loads, id).count == drawn_count(outcomes, id)
      and load_of(loads, id).area.units == drawn_area(outcomes, id)
  }
}

// Places the cables that have no star, and leaves the others unrouted.
fn place_typed(layout: Layout, wyes: Wyes, schedule: [Cable]) -> Review {
  proved require wyes.are_of(layout)
  claim result.outcomes.size == schedule.size
  claim every index, outcome in result.outcomes {
    outcome.cable == schedule[index]
      and outcome.is_open == patterns.is_open(outcome.cable.route)
      and if outcome.is_open {
        outcome.verdict is :unrouted(_)
      } else {
        is_justified(layout, outcome.cable, outcome.verdict) and outcome.verdict is not :unrouted(_)
      }
  }

  claim typed_overfills_add_up(result.outcomes)
    and fits(layout, result.loads)
    and loads_add_up(result.outcomes, result.loads)

  var outcomes = List<Outcome>(), loads = Map<Text, Load>()
  for done, cable in schedule {
    invariant outcomes.size == done and fits(layout, loads)
    invariant typed_overfills_add_up(outcomes)
    invariant loads_add_up(outcomes, loads)
    invariant every id: Text { drawn_area(outcomes, id) == typed_area(outcomes, id) }

    is_open = patterns.is_open(cable.route)
    verdict: Verdict = if is_open {
      :unrouted(:no_match)
    } else {
      judge(layout, wyes, loads, cable)
    }

    if verdict is :drawn {
      spec before = loads
      add_to(edit loads, cable)
      proof still_fits(layout, before, loads, cable)
    }

    outcomes.push(Outcome { cable, verdict, is_open })
  }

  Review { outcomes, loads }
}

// The cables come in the order of their turns, and so do the outcomes.
fn place_all(layout: Layout, queue: [Cable]) -> Review {
  claim took_turns(layout, queue, result.outcomes)
  claim every index, outcome in result.outcomes {
    answers(outcome, queue[index]) and is_justified(layout, outcome.cable, outcome.verdict)
  }

  claim fits(layout, result.loads) and loads_add_up(result.outcomes, result.loads)

  wyes = crotches.wyes_of(layout)
  Review { outcomes: typed, loads: typed_loads } = place_typed(layout, wyes, queue)
  if not typed.any(outcome => outcome.is_open) {
    return Review { outcomes: typed, loads: typed_loads }
  }

  network = networks.of(layout, wyes)
  var outcomes = List<Outcome>(), loads = typed_loads, earlier = Map<Text, Load>()
  spec var earlier_at = List<Map<Text, Load>>()
  spec var kept_at = List<Map<Text, Load>>()
  for done, outcome in typed {
    invariant earlier_at.size == done and kept_at.size == done
    invariant every index, each in outcomes {
      if each.is_open {
        is_due_in_turn(layout, earlier_at[index], kept_at[index], queue[index], each)
      }
    }

    invariant every index, held in earlier_at {
      every id: Text {
        load_of(held, id).area.units == drawn_area(outcomes[..index], id)
      }
    }

    invariant every index, held in kept_at {
      every id: Text {
        load_of(held, id).area.units == typed_area(typed, id) + open_area(outcomes[..index], id)
      }
    }

    invariant outcomes.size == done and fits(layout, loads) and loads_add_up(outcomes, earlier)
    invariant every index, each in outcomes {
      answers(each, queue[index]) and is_justified(layout, each.cable, each.verdict)
    }

    invariant every id: Text {
      load_of(loads, id).count == drawn_count(outcomes, id) + drawn_count(typed[done..], id)
        and load_of(loads, id).area.units
          == drawn_area(outcomes, id) + drawn_area(typed[done..], id)
    }

    invariant every id: Text { typed_area(outcomes, id) == typed_area(typed[..done], id) }
    invariant every id: Text {
      load_of(loads, id).area.units == typed_area(typed, id) + open_area(outcomes, id)
    }

    invariant typed_overfills_add_up(outcomes)

    spec earlier_at += [earlier]
    spec kept_at += [loads]
    settled = if outcome.is_open {
      take_open_turn(layout, wyes, network, earlier, loads, outcome.cable)
    } else {
      outcome
    }

    if settled.verdict is :drawn {
      add_to(edit earlier, settled.cable)
      if settled.is_open { add_to(edit loads, settled.cable) }
    }

    outcomes.push(settled)
  }

  prove every index, each in outcomes {
    if each.is_open {
      are_loads_at(outcomes, index, earlier_at[index], kept_at[index])
    }
  }

  Review { outcomes, loads }
}

pub fn run(layout: Layout, schedule: [Cable]) -> Review {
  // Every cable has one verdict, in the order of the schedule, and it's the right one.
  claim result.outcomes.size == schedule.size
  claim every index, outcome in result.outcomes {
    answers(outcome, schedule[index]) and is_justified(layout, outcome.cable, outcome.verdict)
  }

  // Room goes by priority, and no shorter match would have taken an open cable in its turn.
  claim took_turns(
    layout,
    priorities.order(schedule).map(position => schedule[position]),
    priorities.order(schedule).map(position => result.outcomes[position]),
  )

  // No segment is overfilled.
  claim every id, segment in layout.segments {
    drawn_area(result.outcomes, id) <= segment.rated_fill.units
  }

  // The figures on a segment's tag are those of the drawn cables.
  claim loads_add_up(result.outcomes, result.loads)

  order = priorities.order(schedule)
  Review { outcomes, loads } = place_all(layout, order.map(position => schedule[position]))

  var turns: List<Size> = List.filled(schedule.size, 0)
  for turn, position in order { turns[position] = turn }
  listed = turns.map(turn => outcomes[turn])
  prove every turn, position in order { identical(listed[position], outcomes[turn]) }
  proof totals_ignore_order(order, listed, outcomes)
  Review { outcomes: listed, loads }
}
