import ./helpers { cable, plant }

fn problem(route: Str) -> Problem? { check(plant(), cable(route).route) }

test "only a star that's a word by itself opens a route" {
  expect is_open(cable(each("A * B", "*")).route)
  expect not is_open(cable(each("", "A B", "A*B", "A ** B")).route)
}

test "a star needs a segment on each side, and that comes before an unknown id" {
  expect problem(each("*", "* A", "A *", "A * * B", "Q *", "Q * A * * B")) == :stray_star
  expect problem(each("A * A", "A B * C * V X")) is none
}

test "the first unknown id is named" {
  expect problem(each("A * Q * P", "Q * P", "A * B Q")) == :unknown_segment("Q")
  expect problem("A * TEE") == :unknown_segment("TEE")
}
