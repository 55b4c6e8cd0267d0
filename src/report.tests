import ./helpers { cable, plant }
import ./tray_file
import ./units { Mm }

fn line_for(one: Cable) -> Text { text(plant(), review.run(plant(), [one])) }

test "a tight fitting is named, with the kind of turn" {
  expect line_for(cable("B C R", 450.5))
    == "W: rejected: fitting FOOT has radius 450 mm, "
      + "under the cable's minimum of 450.5 mm (90° elevation change, C to R)\n"
  expect line_for(cable("V U", 201)).ends_with("(90° horizontal bend, V to U)\n")
  expect line_for(cable("C B", 601)).ends_with("(straight through, C to B)\n")
}

test "each other verdict has its words" {
  expect line_for(cable("A B")) == "W: drawn\n"
  expect line_for(cable("")) == "W: rejected: it has no route\n"
  expect line_for(cable(each("Q A", "A Q"))) == "W: rejected: there is no segment Q\n"
  expect line_for(cable("A C")) == "W: rejected: A doesn't connect to C\n"
  expect line_for(cable("B D C")) == "W: rejected: the route doubles back from D to C\n"
  expect line_for(cable("A X")) == "W: rejected: A meets X at 90° with no fitting\n"
  expect line_for(cable("C D", diameter: 30))
    == "W: rejected: segment D would hold 706.859 mm², over its rated fill of 628.32 mm²\n"
}

// Returns the report on a splice whose second half ends this far to one side, after 3 m.
fn line_for_splice(aside: Mm) -> Text {
  layout = tray_file.read("""
    segment A from 0,0,0 to 3000,0,0 width 300 fill 999
    segment B from 3000,0,0 to 6000,{aside},0 width 300 fill 999
    """)
  text(layout, review.run(layout, [cable("A B")]))
}

test "a corner that's just too sharp isn't said to be at the limit" {
  expect line_for_splice(6) == "W: rejected: A meets B at just over 0.1° with no fitting\n"
}

test "the angle that's quoted for a bare corner is always one that needs a fitting" {
  for micrometres in 0..20_000 by 50 {
    line = line_for_splice(Mm.units(micrometres))
    (_, some(rest)) = line.cut_text(" at ") else continue
    (angle, _) = rest.cut_text("°")
    expect angle == "just over 0.1" or (angle.to_float() is some(quoted) and quoted > 0.1)
  }
}

test "the summary writes both counts alike" {
  schedule = List.filled(1000, cable("A", diameter: 1)) + List.filled(1001, cable(""))
  expect summary(review.run(plant(), schedule)) == "1,000 cables drawn, 1,001 rejected"
}
