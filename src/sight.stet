// Finds a point of a segment or a fitting that no nearer tray hides, for its leader to end on.
import vectors
import extra/space
import extra/space/bvh
import extra/space/shapes { Ray }
import ./shapes as tray_shapes { Cut, Shapes }
import ./trays { Point, Vector }
import ./view { View }

pub type Part = segment(Text) | joint(Point)

// A piece of a tray's bed. Its corners go around it.
data Patch { part: Part, corners: [Vector; 4] }

pub type Sight { patches: List<Patch>, tree: bvh.Tree }

// How many pixels to keep between a dot and another tray, from the best to the least that will do.
const clearances = [5.0, 2.5, 0.0]
const lanes = [0.0, -0.5, 0.5, -0.75, 0.75]
const around = [(0.0, 0.0), (1.0, 0.0), (-1.0, 0.0), (0.0, 1.0), (0.0, -1.0)]

fn patch(part: Part, from: Cut, to: Cut) -> Patch {
  Patch { part, corners: [from.at(1.0), to.at(1.0), to.at(-1.0), from.at(-1.0)] }
}

pub fn of(shaped: Shapes) -> Sight {
  var patches =
    shaped.straights.map((id, straight) => patch(:segment(id), straight.from, straight.to))
  for curve in shaped.curves {
    for index in 1..curve.cuts.size {
      patches.push(patch(:joint(curve.link.at), curve.cuts[index - 1], curve.cuts[index]))
    }
  }

  tree = bvh.new(patches.map(each => space.Bounds.from_points(each.corners)))
  Sight { patches, tree }
}

fn Sight.hides(self, part: Part, ray: Ray) -> Bool {
  @tree.is_occluded(ray, F64.infinity(), index => {
    Patch { part: other, corners: [a, b, c, d] } = @patches[index]
    if other == part {
      none
    } else {
      ray.intersect_triangle(a, b, c) else ray.intersect_triangle(a, c, d)
    }
  })
}

fn Sight.is_clear(self, view: View, part: Part, point: Vector, clearance: F64) -> Bool {
  // Each ray starts a little behind the point, so that it meets a tray at the same level too.
  behind = 2.0 * clearance + 0.1
  toward_viewer = view.step(vectors.vec3(0.0, 0.0, 1.0))
  around.all(((x, y)) => {
    start = point + view.step(vectors.vec3(x * clearance, y * clearance, -behind))
    not @hides(part, Ray.new(start, toward_viewer) else panic("the view has a scale"))
  })
}

// Returns a point of one of the cuts, the earlier the better, or none if they're all hidden.
pub fn Sight.spot(self, view: View, part: Part, cuts: [Cut]) -> Vector? {
  for clearance in clearances {
    for lane in lanes {
      for cut in cuts {
        if @is_clear(view, part, cut.at(lane), clearance) { return cut.at(lane) }
      }
    }
  }

  none
}
