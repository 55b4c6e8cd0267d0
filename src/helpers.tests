import ./cables { Cable, Priority }
import ./tray_file
import ./trays { Layout }
import ./units { Diameter, Length, Mm }

pub const header = "id,route,diameter,min_bend_radius\n"
pub const header_with_priority = "id,route,diameter,min_bend_radius,priority\n"

pub const one_tray = "segment A from 0,0,0 to 6000,0,0 width 300 fill 2000\n"

// A direct run from T1 to T2, and a longer way around by the north.
pub const two_ways = """
  segment R from 0,0,1800 to 0,0,5000 width 600 fill 30000
  fitting F1 at 0,0,5000 radius 900
  segment M1 from 0,0,5000 to 6000,0,5000 width 600 fill 30000
  fitting T1 at 6000,0,5000 radius 900
  segment M2 from 6000,0,5000 to 12000,0,5000 width 450 fill 9000
  fitting F2 at 12000,0,5000 radius 450
  segment M3 from 12000,0,5000 to 18000,0,5000 width 450 fill 9000
  segment N1 from 6000,0,5000 to 6000,6000,5000 width 450 fill 9000
  fitting G1 at 6000,6000,5000 radius 600
  segment N2 from 18000,6000,5000 to 6000,6000,5000 width 450 fill 9000
  fitting G2 at 18000,6000,5000 radius 600
  segment N3 from 18000,6000,5000 to 18000,0,5000 width 450 fill 9000
  fitting T2 at 18000,0,5000 radius 900
  segment D from 18000,0,5000 to 18000,0,1200 width 450 fill 12000
  """

// The same, but the direct run only has room for one feeder and one small cable.
pub const narrow_direct_way =
  two_ways.replace("12000,0,5000 width 450 fill 9000", "12000,0,5000 width 450 fill 2200")

// A, B and C are one straight run, with a drop D from the tee between B and C. Then the riser R
// leads up to U, which bends to V. X meets A at a corner that has no fitting.
pub const plant_text = """
  segment A from 0,0,3000 to 3000,0,3000 width 300 fill 1000
  segment B from 6000,0,3000 to 3000,0,3000 width 300 fill 1000
  segment C from 6000,0,3000 to 9000,0,3000 width 300 fill 1000
  segment D from 6000,0,3000 to 6000,0,0 width 150 fill 628.32
  segment R from 9000,0,3000 to 9000,0,6000 width 300 fill 1000
  segment U from 9000,0,6000 to 12000,0,6000 width 300 fill 1000
  segment V from 12000,0,6000 to 12000,3000,6000 width 300 fill 1000
  segment X from 0,0,3000 to 0,3000,3000 width 300 fill 1000
  fitting TEE at 6000,0,3000 radius 600
  fitting FOOT at 9000,0,3000 radius 450
  fitting HEAD at 9000,0,6000 radius 300
  fitting BEND at 12000,0,6000 radius 200
  """

pub fn plant() -> Layout { tray_file.read(plant_text) }

pub fn cable(
  route: Str,
  min_radius: Length = 100,
  diameter: Diameter = 10,
  id: Str = "W",
  priority: Priority? = none,
) -> Cable {
  Cable { id, route: route.words().map(word => copy word), diameter, min_radius, priority }
}

// A cable for `plant()`, in a form that a test can generate.
pub data Pick { is_open: Bool, route: u8, size: u8, priority: Priority? }

pub fn schedule_of(picks: [Pick], id_prefix: Str = "W") -> List<Cable> {
  typed_routes = ["A B C", "C D", "B D", "C R U", "A C"]
  open_routes = ["A * D", "C * V", "D * D", "B * U", "X * C", "A *"]
  List.filled_by(picks.size, index => {
    Pick { is_open, route, size, priority } = picks[index]
    routes = if is_open { open_routes[..] } else { typed_routes[..] }
    diameter = Diameter.of(Mm.units(1000 + 100 * Int(size))) else panic("it's in range")
    cable(routes[Int(route) % routes.size], 100, diameter, "{id_prefix}{index}", priority)
  })
}
