// The lemmas that show that the network's walks are just the routes that the rules allow.
part of search

// Whether the walk is the route, with each segment run toward the end that leads on.
proof fn walk_is_allowed(layout: Layout, network: Network, rules: Rules, walk: [Size]) {
  require network.is_of(layout) and is_walk(network, rules, walk)
  claim rules.allow_route(layout, ids_of(network, walk))
  claim layout.route_length(ids_of(network, walk)) == walk_length(network, walk)

  prove every step in 0..walk.size { rules.allow_step(layout, ids_of(network, walk), step) } by {
    step_is_allowed(layout, network, rules, walk, step)
  }
}

spec fn is_joined(layout: Layout, network: Network, rules: Rules, from: Int, to: Int) -> Bool {
  network.headings.get(from) is some(before)
    and network.headings.get(to) is some(after)
    and networks.joint_into(layout, before, after) is some(joint)
    and rules.allow(joint)
}

proof fn leads_if_joined(layout: Layout, network: Network, rules: Rules, from: Int, to: Int) {
  require network.is_of(layout)
  claim leads(network, rules, from, to) == is_joined(layout, network, rules, from, to)
}

proof fn step_is_allowed(layout: Layout, network: Network, rules: Rules, walk: [Size], step: Int) {
  require network.is_of(layout) and is_walk(network, rules, walk) and 0 <= step < walk.size
  claim rules.allow_step(layout, ids_of(network, walk), step)

  if step >= 1 {
    leads_if_joined(layout, network, rules, walk[step - 1], walk[step])
    if step >= 2 {
      leads_if_joined(layout, network, rules, walk[step - 2], walk[step - 1])
    }

    // The cable doesn't leave the last segment by the end that it came in by.
    prove not routes.passes(
      layout,
      ids_of(network, walk),
      step - 1,
      network.headings[walk[step - 1]].end,
    )
  }
}

// Whether a cable on the route is heading for this point as it runs the segment at this step.
spec fn heads_for(layout: Layout, route: [Text], step: Int, end: Point) -> Bool {
  0 <= step < route.size
    and layout.segments.get(route[step]) is some(segment)
    and segment.ends_at(end)
    and (step == 0 or routes.passes(layout, route, step, segment.other_end(end)))
    and (step + 1 == route.size or routes.passes(layout, route, step + 1, end))
}

spec fn is_heading_at(layout: Layout, route: [Text], step: Int, heading: Heading) -> Bool {
  heads_for(layout, route, step, heading.end) and heading.id == route[step]
}

spec fn position_at(layout: Layout, network: Network, route: [Text], step: Int) -> Size {
  opaque
  network.headings.find_where(heading => is_heading_at(layout, route, step, heading)) else 0
}

spec fn walk_of(layout: Layout, network: Network, route: [Text]) -> [Size] {
  range_list(0, route.size).map(step => position_at(layout, network, route, step))
}

proof fn step_has_heading(
  layout: Layout,
  network: Network,
  rules: Rules,
  route: [Text],
  step: Int,
) {
  require networks.are_headings(layout, network.headings)
    and rules.allow_route(layout, route)
    and 0 <= step < route.size
  claim network.headings.get(position_at(layout, network, route, step)) is some(heading)
    and is_heading_at(layout, route, step, heading)

  // The next step, if there is one, settles which end the cable heads for.
  prove step + 1 == route.size or rules.allow_step(layout, route, step + 1)
}

proof fn step_leads_on(layout: Layout, network: Network, rules: Rules, route: [Text], step: Int) {
  require network.is_of(layout) and rules.allow_route(layout, route) and 1 <= step < route.size
  claim leads(
    network,
    rules,
    position_at(layout, network, route, step - 1),
    position_at(layout, network, route, step),
  )

  (from, to) =
    (position_at(layout, network, route, step - 1), position_at(layout, network, route, step))
  step_has_heading(layout, network, rules, route, step - 1)
  step_has_heading(layout, network, rules, route, step)
  prove is_joined(layout, network, rules, from, to)
}

proof fn route_has_walk(layout: Layout, network: Network, rules: Rules, route: [Text]) {
  require network.is_of(layout) and rules.allow_route(layout, route)
  claim is_walk(network, rules, walk_of(layout, network, route))
  claim ids_of(network, walk_of(layout, network, route)) == route

  prove every step in 0..route.size {
    is_usable(network, rules, position_at(layout, network, route, step))
      and id_at(network, position_at(layout, network, route, step)) == route[step]
  } by {
    step_has_heading(layout, network, rules, route, step)
  }

  prove every step in 1..route.size {
    leads(
      network,
      rules,
      position_at(layout, network, route, step - 1),
      position_at(layout, network, route, step),
    )
  } by {
    step_leads_on(layout, network, rules, route, step)
  }
}

proof fn match_has_tail(
  layout: Layout,
  network: Network,
  rules: Rules,
  pattern: [Text],
  tails: [Tail],
  route: List<Text>,
) {
  require network.is_of(layout) and are_complete(network, rules, pattern, tails)
  require rules.allow_match(layout, pattern, route)
  claim any tail in tails { tail.length <= layout.route_length(route) }

  walk = walk_of(layout, network, route)
  route_has_walk(layout, network, rules, route)
  walk_is_allowed(layout, network, rules, walk)
}
