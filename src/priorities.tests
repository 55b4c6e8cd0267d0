import ./cables { Priority }
import ./helpers { cable }

test "the lowest number goes first, and a blank after every number" {
  priorities: List<Priority?> = [none, 99, 10, 2, 9, 1]
  expect order(priorities.map(priority => cable("A", priority: priority))) == [5, 3, 4, 2, 1, 0]
  expect order([cable("A"), cable("A * B", priority: 99), cable("A", priority: 99)]) == [2, 1, 0]
  expect order([]).is_empty()
}

test "of equal priority, typed routes go first, and each kind keeps its order" (
  priority: Priority?,
) {
  expect order(["A * B", "A", "A *", ""].map(route => cable(route, priority: priority)))
    == [1, 3, 0, 2]
}
