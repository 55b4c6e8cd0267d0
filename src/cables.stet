// A cable, and the room that it takes in a tray.
import ./units { Area, Diameter, Length, SquareMm }

// A cable with a lower number gets room sooner.
pub type Priority = Int where 1 <= it <= 99

// `route` holds segment ids, in the order that the cable is pulled.
pub data Cable {
  id: Text,
  route: List<Text>,
  diameter: Diameter,
  min_radius: Length,
  priority: Priority? = none,
}

// Returns the area of a circle, rounded up so that rounding can't overfill a tray.
pub fn cross_section(diameter: Diameter) -> Area {
  // Pi is between 3.14159265358 and 3.14159265359. Both numbers are counted in thousandths.
  claim result.units * 4000 * 100_000_000_000 >= diameter.units * diameter.units * 314_159_265_359
  claim (result.units - 1) * 4000 * 100_000_000_000
    < diameter.units * diameter.units * 314_159_265_359

  scaled = i128(diameter.units * diameter.units) * 314_159_265_359
  divisor = i128(400_000_000_000_000)
  SquareMm.units(Int((scaled + divisor - 1) / divisor))
}

expect cross_section(20) == 314.16
expect cross_section(12.7) == 126.677
expect cross_section(0.001) == 0.001
expect cross_section(1000) == 785_398.164
