// Puts the whole SVG together.
import markup
import vectors
import ./lanes
import ./listing { Block }
import ./report
import ./review { Review }
import ./ribbons
import ./shapes
import ./tags
import ./trays { Layout, Point, Vector }
import ./view as views { View, px }
import ./warnings { Warning }

const style: Html = embed "style.html"

fn on_floor(view: View, point: Point) -> Vector {
  vectors.Vec3.of(point.vector().xy(), view.floor.low.z)
}

// The trays' plan on the floor, and a plumb line down to it from each end, show how high they are.
fn floor(view: View, layout: Layout) -> Html {
  var lines = List<Html>()
  for _, segment in layout.segments {
    points = view.points([on_floor(view, segment.from), on_floor(view, segment.to)])
    lines.push("<path class='plan' d='M{points}'/>\n")
  }

  for end, ids in layout.segments_by_end() {
    if ids.any(id => layout.segment(id).span_from(end).z < 0.0) { continue }  // A tray leads down.
    lines.push("<path class='plumb' d='M{view.points([end.vector(), on_floor(view, end)])}'/>\n")
  }

  "<polygon class='floor' points='{view.points(views.corners(view.floor))}'/>\n{lines}"
}

// The arrow follows the plan's y axis, which the projection puts 30 degrees above the horizontal.
fn north_arrow(x: F64, y: F64) -> Html {
  """
    <g transform='translate({px(x)} {px(y)})'>
    <path class='north' d='M0,0 L43,-25 M31,-24 L43,-25 L36,-15'/><text x='48' y='-26'>N</text>
    </g>
    """
}

fn heading(checked: Review, width: F64) -> Block {
  markup: Html = """
    <text class='heading' x='30' y='42'>Cable tray isometric</text>
    <text x='30' y='64'>{report.summary(checked)}. Lengths are in mm.</text>
    {north_arrow(width - 100.0, 66.0)}
    """
  Block { markup, width, height: 70.0 }
}

fn picture(layout: Layout, checked: Review) -> Block {
  shaped = shapes.of(layout)
  tagged = tags.arrange(layout, shaped, checked)
  view = tagged.view
  painted = ribbons.paint(view, shaped, lanes.of(checked))
  Block {
    markup: "{floor(view, layout)}{painted}{tagged.paint()}",
    width: tagged.size.x,
    height: tagged.size.y + 16.0,
  }
}

pub fn draw(layout: Layout, checked: Review, tray_warnings: [Warning] = []) -> Text {
  drawn = picture(layout, checked)
  notes = listing.stack(tray_warnings.map(listing.warning_line))
  content =
    listing.stack([heading(checked, drawn.width), drawn, notes, listing.table_of(layout, checked)])
  (width, height) = (px(content.width), px(content.height + 16.0))
  page: Html = """
    <svg xmlns='http://www.w3.org/2000/svg' width='{width}' height='{height}' viewBox='0 0 {width} {height}'>
    {style}
    <rect width='100%' height='100%' fill='white'/>
    {content.markup}</svg>

    """
  page.xml()
}
