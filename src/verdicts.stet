// Judges one cable, beside the loads that the segments already hold.
part proofs/verdicts

import ./cables { Cable }
import ./crotches { Wyes }
import ./fill { Loads, Overfill, runs }
import ./joints { Joint }
import ./network { Network }
import ./patterns { Problem }
import ./routes { Blocked }
import ./search { Rules }
import ./trays { Layout }

pub type Verdict = drawn | no_route | blocked(Blocked) | overfills(Overfill) | unrouted(Problem)

// `is_open` means that the schedule's route had a star. Then `cable` has the route that was found
// for it, unless it's unrouted.
pub data Outcome { cable: Cable, verdict: Verdict, is_open: Bool }

spec fn has_clear_route(layout: Layout, cable: Cable) -> Bool {
  cable.route.size > 0
    and every step in 0..cable.route.size { routes.is_clear(layout, cable, step) }
}

// Whether the verdict is right about the cable's route, and any segment that it names is too full.
pub spec fn is_justified(layout: Layout, cable: Cable, verdict: Verdict) -> Bool {
  match verdict {
    :drawn => has_clear_route(layout, cable)
    :no_route => cable.route.size == 0
    :blocked(blocked) => routes.is_first_obstacle(layout, cable, blocked)
    :overfills(full) => has_clear_route(layout, cable)
      and layout.segments.get(full.segment) is some(segment)
      and full.needed > segment.rated_fill
      and cable.route.has(full.segment)
    :unrouted(:no_match) => patterns.check(layout, cable.route) is none
      and every route: List<Text> { not loosest().allow_match(layout, cable.route, route) }
    :unrouted(problem) => patterns.check(layout, cable.route) == problem
  }
}

// Whether this is the cable that was asked for, on a route that matches its pattern.
spec fn is_rerouted(cable: Cable, asked: Cable) -> Bool {
  cable == Cable { ..asked, route: cable.route } and patterns.matches(asked.route, cable.route)
}

// Whether the outcome is that of the cable that was asked for.
pub spec fn answers(outcome: Outcome, asked: Cable) -> Bool {
  outcome.is_open == patterns.is_open(asked.route)
    and if outcome.verdict is :unrouted(_) {
      outcome.is_open and outcome.cable == asked
    } else if outcome.is_open {
      is_rerouted(outcome.cable, asked)
    } else {
      outcome.cable == asked
    }
}

// Whether the cable could follow this match, and each of its segments has room for one pass.
spec fn is_candidate(layout: Layout, loads: Loads, asked: Cable, cable: Cable) -> Bool {
  is_rerouted(cable, asked)
    and has_clear_route(layout, cable)
    and every id in cable.route { fill.has_room(layout, loads, id, cable) }
}

// Whether the cable got a shortest candidate if it has any, and is drawn on it unless it overfills
// a segment by passing it again.
spec fn is_best(layout: Layout, loads: Loads, asked: Cable, outcome: Outcome) -> Bool {
  opaque
  every rival: Cable {
    if patterns.check(layout, asked.route) is none and is_candidate(layout, loads, asked, rival) {
      is_candidate(layout, loads, asked, outcome.cable)
        and layout.route_length(outcome.cable.route) <= layout.route_length(rival.route)
        and (outcome.verdict is :drawn
          or (outcome.verdict is :overfills(full) and runs(outcome.cable.route, full.segment) >= 2))
    }
  }
}

// Whether this is what an open cable should get, if the segments hold these loads.
pub spec fn is_due(layout: Layout, loads: Loads, asked: Cable, outcome: Outcome) -> Bool {
  answers(outcome, asked)
    and is_justified(layout, outcome.cable, outcome.verdict)
    and is_best(layout, loads, asked, outcome)
    and (if outcome.verdict is :drawn { fill.fits_beside(layout, loads, outcome.cable) })
    and if outcome.verdict is :overfills(full) { full.adds_up(loads, outcome.cable) }
}

// Judges a cable on its route as it stands.
pub fn judge(layout: Layout, wyes: Wyes, loads: Loads, cable: Cable) -> Verdict {
  proved require wyes.are_of(layout)
  claim is_justified(layout, cable, result) and result is not :unrouted(_)
  claim if result is :drawn { fill.fits_beside(layout, loads, cable) }
  claim if result is :overfills(full) { full.adds_up(loads, cable) }

  if cable.route.is_empty() { return :no_route }

  // A bend comes before fill, so that a tight fitting is named even if a segment is also full.
  if routes.first_obstacle(layout, wyes, cable) is some(blocked) { return :blocked(blocked) }
  if fill.first_overfill(layout, loads, cable) is some(full) { return :overfills(full) }
  :drawn
}

// Under these rules, a route only has to connect and not double back.
fn loosest() -> Rules {
  claim result.full.is_empty() and every joint: Joint { result.allow(joint) }

  Rules { full: Set(), min_radius: 0, ignores_bars: true }
}

// Returns the shortest match under the rules. If there's none, it drops one rule after another, to
// show the designer what to change.
fn find_route(
  network: Network,
  rules: Rules,
  pattern: [Text],
  layout: ProofOnly<Layout>,
) -> List<Text>? {
  proved require network.is_of(layout) and pattern.size > 0 and patterns.is_well_formed(pattern)
  claim rules.has_none_shorter(layout, pattern, result)
  claim if result is some(route) {
    patterns.matches(pattern, route)
  } else {
    every route: List<Text> { not loosest().allow_match(layout, pattern, route) }
  }

  search.shortest(network, rules, pattern, layout)
    else search.shortest(
      network,
      Rules { full: Set(), min_radius: rules.min_radius },
      pattern,
      layout,
    )
    else search.shortest(network, Rules { full: Set(), min_radius: 0 }, pattern, layout)
    else search.shortest(network, loosest(), pattern, layout)
}

// Finds the cable a route, and then judges it as if that had been typed.
pub fn judge_open(
  layout: Layout,
  wyes: Wyes,
  network: Network,
  loads: Loads,
  asked: Cable,
) -> Outcome {
  proved require wyes.are_of(layout) and network.is_of(layout) and patterns.is_open(asked.route)
  claim is_due(layout, loads, asked, result)

  if patterns.check(layout, asked.route) is some(problem) {
    return Outcome { cable: asked, verdict: :unrouted(problem), is_open: true }
  }

  rules = Rules { full: fill.too_full(layout, loads, asked), min_radius: asked.min_radius }
  prove every rival: Cable {
    is_candidate(layout, loads, asked, rival)
      == (is_rerouted(rival, asked) and rules.allow_route(layout, rival.route))
  } by {
    candidates_are_allowed(layout, loads, rules, asked, rival)
  }

  route = find_route(network, rules, asked.route, proof_only(layout))
    else return Outcome { cable: asked, verdict: :unrouted(:no_match), is_open: true }
  cable = Cable { ..asked, route }
  verdict = judge(layout, wyes, loads, cable)
  proof candidate_fits_once(layout, loads, asked, cable, verdict)
  Outcome { cable, verdict, is_open: true }
}
