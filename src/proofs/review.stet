// The lemmas that show that the search's rules are those of a typed route, and that loads add up.
part of review

proof fn clear_steps_are_allowed(layout: Layout, rules: Rules, cable: Cable, step: Int) {
  require rules.min_radius == cable.min_radius and not rules.ignores_bars
  require 0 <= step < cable.route.size
  claim rules.allow_step(layout, cable.route, step)
    == (routes.is_clear(layout, cable, step) and not rules.full.has(cable.route[step]))
}

proof fn candidates_are_allowed(
  layout: Layout,
  loads: Map<Text, Load>,
  rules: Rules,
  asked: Cable,
  cable: Cable,
) {
  require rules.min_radius == asked.min_radius and not rules.ignores_bars
  require every id, _ in layout.segments {
    rules.full.has(id) == not has_room(layout, loads, id, asked)
  }

  claim is_candidate(layout, loads, asked, cable)
    == (is_rerouted(cable, asked) and rules.allow_route(layout, cable.route))

  if is_rerouted(cable, asked) {
    prove every step in 0..cable.route.size {
      rules.allow_step(layout, cable.route, step)
        == (routes.is_clear(layout, cable, step)
          and has_room(layout, loads, cable.route[step], cable))
    } by {
      clear_steps_are_allowed(layout, rules, cable, step)
    }
  }
}

proof fn area_by_runs(cable: Cable, route: [Text], segment: Text) {
  claim area_taken(cable, route, segment)
    == runs(route, segment) * cables.cross_section(cable.diameter).units
}

// A candidate can only be rejected for passing a segment again.
proof fn candidate_fits_once(
  layout: Layout,
  loads: Map<Text, Load>,
  asked: Cable,
  cable: Cable,
  verdict: Verdict,
) {
  require is_justified(layout, cable, verdict) and verdict is not :unrouted(_)
  require if verdict is :overfills(full) {
    full.needed.units
      == load_of(loads, full.segment).area.units + area_taken(cable, cable.route, full.segment)
  }

  claim if is_candidate(layout, loads, asked, cable) {
    verdict is :drawn or (verdict is :overfills(full) and runs(cable.route, full.segment) >= 2)
  }

  if verdict is :overfills(full) { area_by_runs(cable, cable.route, full.segment) }
}

proof fn still_fits(layout: Layout, before: Map<Text, Load>, after: Map<Text, Load>, cable: Cable) {
  require fits(layout, before) and fits_beside(layout, before, cable)
  require every id: Text {
    load_of(after, id).area.units
      == load_of(before, id).area.units + area_taken(cable, cable.route, id)
  }

  claim fits(layout, after)
}

proof fn totals_ignore_order(order: [Size], listed: [Outcome], in_turn: [Outcome]) {
  require is_permutation(order, range_list(0, listed.size))
  require order.size == listed.size and in_turn.size == listed.size
  require every turn, position in order {
    position < listed.size and identical(listed[position], in_turn[turn])
  }

  claim every id: Text {
    drawn_count(listed, id) == drawn_count(in_turn, id)
      and drawn_area(listed, id) == drawn_area(in_turn, id)
  }

  permutation_map(
    order,
    range_list(0, listed.size),
    position => listed.get(position) else listed[0],
  )
  prove is_permutation(in_turn, listed)
}
