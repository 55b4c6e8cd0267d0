// The lemmas that show that the search's rules are those of a typed route.
part of verdicts

proof fn clear_steps_are_allowed(layout: Layout, rules: Rules, cable: Cable, step: Int) {
  require rules.min_radius == cable.min_radius and not rules.ignores_bars
  require 0 <= step < cable.route.size
  claim rules.allow_step(layout, cable.route, step)
    == (routes.is_clear(layout, cable, step) and not rules.full.has(cable.route[step]))
}

proof fn candidates_are_allowed(
  layout: Layout,
  loads: Loads,
  rules: Rules,
  asked: Cable,
  cable: Cable,
) {
  require rules.min_radius == asked.min_radius and not rules.ignores_bars
  require every id, _ in layout.segments {
    rules.full.has(id) == not fill.has_room(layout, loads, id, asked)
  }

  claim is_candidate(layout, loads, asked, cable)
    == (is_rerouted(cable, asked) and rules.allow_route(layout, cable.route))

  if is_rerouted(cable, asked) {
    prove every step in 0..cable.route.size {
      rules.allow_step(layout, cable.route, step)
        == (routes.is_clear(layout, cable, step)
          and fill.has_room(layout, loads, cable.route[step], cable))
    } by {
      clear_steps_are_allowed(layout, rules, cable, step)
    }
  }
}

// A candidate can only be rejected for passing a segment again.
proof fn candidate_fits_once(
  layout: Layout,
  loads: Loads,
  asked: Cable,
  cable: Cable,
  verdict: Verdict,
) {
  require is_justified(layout, cable, verdict) and verdict is not :unrouted(_)
  require if verdict is :overfills(full) { full.adds_up(loads, cable) }

  claim if is_candidate(layout, loads, asked, cable) {
    verdict is :drawn or (verdict is :overfills(full) and runs(cable.route, full.segment) >= 2)
  }

  if verdict is :overfills(full) { fill.area_by_runs(cable, cable.route, full.segment) }
}
