// The isometric projection, from the plant's millimetres to the drawing's pixels.
import vectors
import extra/space
import ./trays { Layout, Vector }
import ./units

pub type Pixel = vectors.Vec2<F64>

// The drawing covers the pixels from (0, 0) to `size`. `floor` is the rectangle under the trays, at
// the elevation of the lowest.
pub type View {
  camera: space.Mat4<F64>,
  offset: Pixel,
  pub readonly scale: F64,
  pub readonly size: Pixel,
  pub readonly floor: space.Bounds<F64>,
}

const usual_size = 1200.0
const largest_size = 30_000.0
const pixels_per_typical_segment = 110.0  // This leaves room for the tags.
const margin = 60.0
const zooms = [1.5, 2.0, 2.5, 3.0, 4.0, 5.0, 6.0]

// Seen from above and from the south-east, so north is up and to the right.
fn isometric_camera() -> space.Mat4<F64> {
  space.Mat4.look_at(
    vectors.vec3(1.0, -1.0, 1.0),
    vectors.vec3(0.0, 0.0, 0.0),
    vectors.vec3(0.0, 0.0, 1.0),
  ) else panic("the camera doesn't look straight down")
}

// SVG's y runs down the page.
fn flatten(camera: space.Mat4<F64>, point: Vector) -> Pixel {
  seen = camera.transform_point(point)
  vectors.vec2(seen.x, -seen.y)
}

pub fn corners(floor: space.Bounds<F64>) -> [Vector; 4] {
  (low, high) = (floor.low, floor.high)
  [low, vectors.vec3(high.x, low.y, low.z), high, vectors.vec3(low.x, high.y, low.z)]
}

// Returns a view that shows the whole layout. A large plant gets a larger drawing.
pub fn of(layout: Layout) -> View {
  require not layout.segments.is_empty()

  var outline = List<Vector>()
  for _, segment in layout.segments {
    reach = units.to_float(segment.width) / 2.0
    for end in [segment.from.vector(), segment.to.vector()] {
      for x in [-reach, reach] {
        for y in [-reach, reach] { outline.push(end + vectors.vec3(x, y, 0.0)) }
      }
    }
  }

  plant = space.Bounds.from_points(outline)
  floor = space.Bounds {
    low: plant.low,
    high: vectors.vec3(plant.high.x, plant.high.y, plant.low.z),
  }

  outline.extend(corners(floor))

  camera = isometric_camera()
  flat =
    space.Bounds.from_points(outline.map(point => vectors.Vec3.of(flatten(camera, point), 0.0)))
  extent = flat.size().xy()
  longest = extent.max_abs_component()

  lengths = layout.segments
    .map((_, segment) => segment.span_from(segment.from).length())
    .sorted_by(it => it)
  readable = pixels_per_typical_segment / lengths[lengths.size / 2]
  scale = readable.clamp(usual_size / longest, largest_size / longest)

  size = vectors.vec2(max(extent.x * scale, usual_size), extent.y * scale)
    + vectors.vec2(margin, margin) * 2.0
  View { camera, offset: size / 2.0 - flat.center().xy() * scale, scale, size, floor }
}

// Returns larger views, in order, for a plant whose tags need more room.
pub fn View.enlargements(self) -> List<View> {
  most = largest_size / @size.max_abs_component()
  zooms
    .filter(zoom => zoom <= most)
    .map(zoom => View { ..self, offset: @offset * zoom, scale: @scale * zoom, size: @size * zoom })
}

pub fn View.pixel(self, point: Vector) -> Pixel { flatten(@camera, point) * @scale + @offset }

// Returns the step in the plant that goes this many pixels right, up and toward the viewer.
pub fn View.step(self, pixels: Vector) -> Vector {
  @camera.transpose().transform_vector(pixels) / @scale
}

// Returns the points as an SVG polygon or polyline lists them.
pub fn View.points(self, points: [Vector]) -> Text {
  points
    .map(point => {
      pixel = @pixel(point)
      "{px(pixel.x)},{px(pixel.y)}"
    })
    .join(" ")
}

pub fn px(pixels: F64) -> Text { pixels.to_fixed(1) }
