// Keeps track of what each segment holds, and finds where a cable wouldn't fit.
import ./cables { Cable }
import ./trays { Layout }
import ./units { SquareMm }

// What a segment holds. A cable that loops through it twice counts twice.
pub data Load { count: Int = 0, area: SquareMm = 0 }

// Each segment's load, by its id. An empty segment isn't listed.
pub type Loads = Map<Text, Load>

// `needed` is what the segment would hold with this cable added.
pub data Overfill { segment: Text, needed: SquareMm }

pub fn load_of(loads: Loads, segment: Text) -> Load { loads.get(segment) else Load {} }

pub spec fn runs(route: [Text], segment: Text) -> Int { route.count(id => id == segment) }

// Areas in claims are counted in thousandths of a square millimetre.
pub spec fn area_taken(cable: Cable, route: [Text], segment: Text) -> Int {
  route.sum(id => if id == segment { cables.cross_section(cable.diameter).units } else { 0 })
}

// What the segment would hold, with all of the cable's passes added.
pub spec fn would_hold(loads: Loads, cable: Cable, segment: Text) -> Int {
  load_of(loads, segment).area.units + area_taken(cable, cable.route, segment)
}

// Whether the figure counts these loads and this cable, and nothing else.
pub spec fn Overfill.adds_up(self, loads: Loads, cable: Cable) -> Bool {
  @needed.units == would_hold(loads, cable, @segment)
}

pub spec fn fits(layout: Layout, loads: Loads) -> Bool {
  every id, segment in layout.segments { load_of(loads, id).area <= segment.rated_fill }
}

// Whether the segment has room for one pass of the cable.
pub spec fn has_room(layout: Layout, loads: Loads, id: Text, cable: Cable) -> Bool {
  layout.segments.get(id) is some(segment)
    and load_of(loads, id).area.units + cables.cross_section(cable.diameter).units
      <= segment.rated_fill.units
}

// Whether the segments of the cable's route have room for all its passes.
pub spec fn fits_beside(layout: Layout, loads: Loads, cable: Cable) -> Bool {
  every id in cable.route {
    layout.segments.get(id) is some(segment)
      and would_hold(loads, cable, id) <= segment.rated_fill.units
  }
}

// Adds the cable to each segment of its route.
pub fn add_to(edit loads: Loads, cable: Cable) {
  claim every id: Text {
    load_of(loads, id).count == load_of(old loads, id).count + runs(cable.route, id)
      and load_of(loads, id).area.units
        == load_of(old loads, id).area.units + area_taken(cable, cable.route, id)
  }

  area = cables.cross_section(cable.diameter)
  for id in cable.route { loads[id] = load_of(loads, id).plus(Load { count: 1, area }) }
}

fn Load.plus(self, more: Load) -> Load {
  Load { count: @count + more.count, area: @area + more.area }
}

// Returns the first segment of a clear route that the cable would overfill.
pub fn first_overfill(layout: Layout, loads: Loads, cable: Cable) -> Overfill? {
  claim (result is none) == fits_beside(layout, loads, cable)
  claim if result is some(full) {
    cable.route.has(full.segment)
      and layout.segments.get(full.segment) is some(segment)
      and full.needed > segment.rated_fill
      and full.adds_up(loads, cable)
  }

  var demand = Loads()
  add_to(edit demand, cable)
  for id in cable.route {
    segment = layout.segments.get(id) else panic("a clear route has only known segments")
    needed = load_of(loads, id).area + load_of(demand, id).area
    if needed > segment.rated_fill { return Overfill { segment: id, needed } }
  }

  none
}

// Returns the segments that have no room for the cable.
pub fn too_full(layout: Layout, loads: Loads, cable: Cable) -> Set<Text> {
  claim every id, _ in layout.segments { result.has(id) == not has_room(layout, loads, id, cable) }

  area = cables.cross_section(cable.diameter)
  var full = Set<Text>()
  for id, segment in layout.segments {
    if load_of(loads, id).area + area > segment.rated_fill { full.add(id) }
  }

  full
}

pub proof fn area_by_runs(cable: Cable, route: [Text], segment: Text) {
  claim area_taken(cable, route, segment)
    == runs(route, segment) * cables.cross_section(cable.diameter).units
}

pub proof fn still_fits(layout: Layout, before: Loads, after: Loads, cable: Cable) {
  require fits(layout, before) and fits_beside(layout, before, cable)
  require every id: Text {
    load_of(after, id).area.units
      == load_of(before, id).area.units + area_taken(cable, cable.route, id)
  }

  claim fits(layout, after)
}
