// The order in which cables queue for room.
import ./cables { Cable }
import ./patterns

// This comes after every priority.
const blank = 100

fn rank(cable: Cable) -> Int {
  2 * (cable.priority else blank) + if patterns.is_open(cable.route) { 1 } else { 0 }
}

// The queue goes by priority, then has typed routes before open ones, and then follows the
// schedule.
spec fn goes_before(schedule: [Cable], first: Int, second: Int) -> Bool {
  one = schedule.get(first) else return false
  other = schedule.get(second) else return false
  if one.priority != other.priority {
    one.priority is some(number) and if other.priority is some(rival) { number < rival }
  } else if patterns.is_open(one.route) != patterns.is_open(other.route) {
    patterns.is_open(other.route)
  } else {
    first < second
  }
}

// Returns the cables' positions in the schedule, in the order of the queue.
pub fn order(schedule: [Cable]) -> List<Size> {
  // Every cable gets one place.
  claim result.size == schedule.size and is_permutation(result, range_list(0, schedule.size))
  claim every position in result { position < schedule.size }
  claim every position in 0..schedule.size { result.has(position) }

  claim every later in 0..result.size {
    every sooner in 0..later { goes_before(schedule, result[sooner], result[later]) }
  }

  // No row is ahead of a typed one of priority 1 that's above it, as a pull list's are.
  claim every later in 0..result.size {
    if schedule[result[later]].priority == 1
        and not patterns.is_open(schedule[result[later]].route) {
      every sooner in 0..later { result[sooner] < result[later] }
    }
  }

  ranks = schedule.map(cable => rank(cable))
  var positions: List<Size> = List.filled_by(schedule.size, position => position)
  positions.sort_by(position => (ranks[position], position))
  positions
}
