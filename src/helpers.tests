import ./cables { Cable, Priority }
import ./tray_file
import ./trays { Layout }
import ./units { Diameter, Length }

// A, B and C are one straight run, with a drop D from the tee between B and C. Then the riser R
// leads up to U, which bends to V. X meets A at a corner that has no fitting.
pub const plant_text = """
  segment A from 0,0,3000 to 3000,0,3000 width 300 fill 1000
  segment B from 6000,0,3000 to 3000,0,3000 width 300 fill 1000
  segment C from 6000,0,3000 to 9000,0,3000 width 300 fill 1000
  segment D from 6000,0,3000 to 6000,0,0 width 150 fill 628.32
  segment R from 9000,0,3000 to 9000,0,6000 width 300 fill 1000
  segment U from 9000,0,6000 to 12000,0,6000 width 300 fill 1000
  segment V from 12000,0,6000 to 12000,3000,6000 width 300 fill 1000
  segment X from 0,0,3000 to 0,3000,3000 width 300 fill 1000
  fitting TEE at 6000,0,3000 radius 600
  fitting FOOT at 9000,0,3000 radius 450
  fitting HEAD at 9000,0,6000 radius 300
  fitting BEND at 12000,0,6000 radius 200
  """

pub fn plant() -> Layout { tray_file.read(plant_text) }

pub fn cable(
  route: Str,
  min_radius: Length = 100,
  diameter: Diameter = 10,
  id: Str = "W",
  priority: Priority? = none,
) -> Cable {
  Cable { id, route: route.words().map(word => copy word), diameter, min_radius, priority }
}
