import ./helpers { cable, plant }

fn line_for(one: Cable) -> Text { text(plant(), review.run(plant(), [one])) }

test "a tight fitting is named, with the kind of turn" {
  expect line_for(cable("B C R", 450.5))
    == "W: rejected: fitting FOOT has radius 450 mm, "
      + "under the cable's minimum of 450.5 mm (90° elevation change, C to R)\n"
  expect line_for(cable("V U", 201)).ends_with("(90° horizontal bend, V to U)\n")
  expect line_for(cable("C B", 601)).ends_with("(straight through, C to B)\n")
}

test "each other verdict has its words" {
  expect line_for(cable("A B")) == "W: drawn\n"
  expect line_for(cable("")) == "W: rejected: it has no route\n"
  expect line_for(cable(each("Q A", "A Q"))) == "W: rejected: there is no segment Q\n"
  expect line_for(cable("A C")) == "W: rejected: A doesn't connect to C\n"
  expect line_for(cable("B D C")) == "W: rejected: the route doubles back from D to C\n"
  expect line_for(cable("A X")) == "W: rejected: A meets X at 90° with no fitting\n"
  expect line_for(cable("C D", diameter: 30))
    == "W: rejected: segment D would hold 706.859 mm², over its rated fill of 628.32 mm²\n"
}

test "the summary writes both counts alike" {
  schedule = List.filled(1000, cable("A", diameter: 1)) + List.filled(1001, cable(""))
  expect summary(review.run(plant(), schedule)) == "1,000 cables drawn, 1,001 rejected"
}
