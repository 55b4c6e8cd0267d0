// The order in which cables take their turns at getting room.
import ./cables { Cable }
import ./patterns

// This comes after every priority.
const blank = 100

fn rank(cable: Cable) -> Int {
  2 * (cable.priority else blank) + if patterns.is_open(cable.route) { 1 } else { 0 }
}

// Returns the cables' positions in the schedule, in the order of their turns. That goes by
// priority, then has typed routes before open ones, and then follows the schedule.
pub fn order(schedule: [Cable]) -> List<Size> {
  ranks = schedule.map(cable => rank(cable))
  var positions: List<Size> = List.filled_by(schedule.size, position => position)
  positions.sort_by(position => (ranks[position], position))
  positions
}
