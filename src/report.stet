// Puts each cable's verdict into words.
import ./cables { Cable }
import ./fill { Overfill }
import ./patterns { Problem }
import ./review { Review }
import ./routes { Blocked }
import ./trays { Layout }
import ./turns { Turn }
import ./verdicts { Outcome }

// Writes a number without trailing zeros.
pub fn number<D: Decimal>(value: D) -> Text { value.text().without_trailing_zeros() }

// Returns a corner's angle. A turn of 0.1° counts as straight, so no corner is said to be that.
fn degrees(turn: Turn) -> Text {
  rounded = turn.degrees.to_fixed(1)
  if rounded == "0.1" { "just over 0.1°" } else { "{rounded.trim_suffix(".0")}°" }
}

fn describe_turn(turn: Turn) -> Text {
  if turn.is_straight() { return "straight through" }
  if turn.changes_elevation {
    "{degrees(turn)} elevation change"
  } else {
    "{degrees(turn)} horizontal bend"
  }
}

// A turn of 100° makes a tee, so no crotch is said to be that.
fn describe_crotch(turn: Turn) -> Text {
  if degrees(turn) == "100°" { "just over {describe_turn(turn)}" } else { describe_turn(turn) }
}

fn describe_blocked(cable: Cable, blocked: Blocked, show_id: fn(Str) -> Text) -> Text {
  after = show_id(cable.route[blocked.step])
  if blocked.step == 0 { return "there is no segment {after}" }
  before = show_id(cable.route[blocked.step - 1])
  match blocked.obstacle {
    :unknown_segment => "there is no segment {after}"
    :gap => "{before} doesn't connect to {after}"
    :doubles_back => "the route doubles back from {before} to {after}"
    :bare_corner(turn) => "{before} meets {after} at {degrees(turn)} with no fitting"
    :crotch(fitting, turn) => "the route crosses the crotch of fitting {show_id(fitting.id)} "
      + "({describe_crotch(turn)}, {before} to {after})"
    :too_tight(fitting, turn) =>
      "fitting {show_id(fitting.id)} has radius {number(fitting.radius)} mm, "
        + "under the cable's minimum of {number(cable.min_radius)} mm "
        + "({describe_turn(turn)}, {before} to {after})"
  }
}

fn describe_overfill(layout: Layout, full: Overfill, show_id: fn(Str) -> Text) -> Text {
  segment = layout.segment(full.segment)
  "segment {show_id(full.segment)} would hold {number(full.needed)} mm², over its rated fill of {number(segment.rated_fill)} mm²"
}

pub fn route_words(route: [Text], show_id: fn(Str) -> Text) -> Text {
  route.map(id => show_id(id)).join(" ")
}

fn describe_problem(pattern: [Text], problem: Problem, show_id: fn(Str) -> Text) -> Text {
  match problem {
    :stray_star => "a * needs a segment on each side"
    :unknown_segment(id) => "there is no segment {show_id(id)}"
    :no_match => "no run of trays matches {route_words(pattern, show_id)}"
  }
}

// Returns why the cable is rejected, or none if it's drawn. `show_id` writes each id in it.
pub fn rejection(layout: Layout, outcome: Outcome, show_id: fn(Str) -> Text) -> Text? {
  claim (result is none) == (outcome.verdict is :drawn)

  route = outcome.cable.route
  reason: Text = match outcome.verdict {
    :drawn => return none
    :unrouted(problem) => return describe_problem(route, problem, show_id)
    :no_route => "it has no route"
    :blocked(blocked) => describe_blocked(outcome.cable, blocked, show_id)
    :overfills(full) => describe_overfill(layout, full, show_id)
  }

  if outcome.is_open { "on route {route_words(route, show_id)}, {reason}" } else { reason }
}

pub fn summary(checked: Review) -> Text {
  rejected = checked.rejected_count()
  "{(checked.outcomes.size - rejected).with_noun("cable", "cables")} drawn, {rejected.with_commas()} rejected"
}

fn line_of(layout: Layout, outcome: Outcome) -> Text {
  claim (result == "{outcome.cable.id}: drawn\n")
    == (outcome.verdict is :drawn and not outcome.is_open)
  claim result.starts_with("{outcome.cable.id}: drawn: ")
    == (outcome.verdict is :drawn and outcome.is_open)
  claim result.starts_with("{outcome.cable.id}: rejected: ") == (outcome.verdict is not :drawn)

  cable = outcome.cable
  match rejection(layout, outcome, id => id) {
    some(reason) => "{cable.id}: rejected: {reason}\n"
    none if outcome.is_open =>
      "{cable.id}: drawn: {cable.route.join(" ")} ({layout.length_of(cable.route)} mm)\n"
    none => "{cable.id}: drawn\n"
  }
}

// Returns a line for each cable, in the order of the schedule.
pub fn text(layout: Layout, checked: Review) -> Text {
  claim result.bytes == checked.outcomes.flat_map(outcome => line_of(layout, outcome).bytes)

  var lines = ""
  for outcome in checked.outcomes { lines.add(line_of(layout, outcome)) }
  lines
}
