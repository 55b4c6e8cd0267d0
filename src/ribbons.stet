// Paints the trays and their cables. The camera looks down, so of two things on one line of sight
// the higher is nearer, and painting from the bottom up hides what should be hidden.
import markup
import ./lanes { Bundle, Lanes, Strand }
import ./shapes { Cut, Shapes, Straight }
import ./trays { Vector }
import ./view { View }

// The order of painting at one elevation. A climbing bed goes under the rails of the slice below,
// which it would nick where it's seen edge on. A level bed covers the inner halves of the rails,
// which leaves one outline around a tee. Single cables show over a bundle that they leave.
type Layer = climbing_bed | rail | level_bed | rung | bundle | cable

data Stroke { elevation: F64, layer: Layer, markup: Html }

const pixels_per_slice = 24.0
const pixels_per_rung = 14.0

// A bundle's stripes are the same from either side, so they match where a curve swaps the sides.
const stripe_colors = [
  "#23307a", "#e07b00", "#128a4b", "#d6499a", "#1d6fd6", "#d6499a", "#128a4b", "#e07b00", "#23307a",
]

const band_color = "#77839a"

fn is_level(cuts: [Cut]) -> Bool { cuts.all(cut => cut.middle.z == cuts[0].middle.z) }

// Returns evenly spaced cuts from one end of the straight to the other.
fn divide(view: View, straight: Straight, spacing: F64) -> List<Cut> {
  pixels = (straight.to.middle - straight.from.middle).length() * view.scale
  parts = max((pixels / spacing).round().to_int() else panic("the drawing has a size"), 1)
  List.filled_by(parts + 1, index => straight.from.mix(straight.to, F64(index) / F64(parts)))
}

// Some cuts in a row, of which the first is `start` steps along a ribbon that has `steps` in all.
data Stretch { cuts: [Cut], start: Int, steps: Int }

// Follows a lane, which may change with the fraction of the way along the ribbon.
fn Stretch.trace(self, lane: fn(F64) -> F64) -> List<Vector> {
  List.filled_by(@cuts.size, index => @cuts[index].at(lane(F64(@start + index) / F64(@steps))))
}

fn cable_line(view: View, color: Str, points: [Vector]) -> Html {
  "<path class='cable' stroke='{color}' d='M{view.points(points)}'/>\n"
}

fn striped_band(view: View, stretch: Stretch, bundle: Bundle) -> Html {
  outline = view.points(
    stretch.trace(t => bundle.lane(0.0, t)) + stretch.trace(t => bundle.lane(1.0, t)).reversed()
  )
  band: Html =
    "<polygon fill='{band_color}' stroke='{band_color}' stroke-width='0.7' points='{outline}'/>"
  stripes = List.filled_by(stripe_colors.size, index => {
    across = F64(index) / F64(stripe_colors.size - 1)
    cable_line(view, stripe_colors[index], stretch.trace(t => bundle.lane(across, t)))
  })

  "<g class='bundle'>{band}\n{stripes}</g>\n"
}

// Paints a whole ribbon. One that climbs is painted in slices, each at its own elevation.
fn paint_ribbon(edit strokes: List<Stroke>, view: View, cuts: [Cut], strands: [Strand]) {
  crowd = lanes.bundle_of(strands)
  steps = cuts.size - 1
  steps_per_slice = if is_level(cuts) { steps } else { 1 }
  for slice in 0..steps / steps_per_slice {
    start = slice * steps_per_slice
    part = cuts[start..start + steps_per_slice + 1]
    paint_slice(edit strokes, view, part)

    stretch = Stretch { cuts: part, start, steps }
    top = max(part[0].middle.z, part[steps_per_slice].middle.z)
    if crowd is some(bundle) {
      strokes.push(Stroke {
        elevation: top,
        layer: :bundle,
        markup: striped_band(view, stretch, bundle),
      })
    } else {
      lines = strands.map(strand => {
        cable_line(view, lanes.color(strand.cable), stretch.trace(t => strand.lane(t)))
      })

      strokes.push(Stroke { elevation: top, layer: :cable, markup: Html.join(lines) })
    }
  }
}

fn paint_slice(edit strokes: List<Stroke>, view: View, cuts: [Cut]) {
  (first, last) = (cuts[0].middle.z, cuts[cuts.size - 1].middle.z)
  (bottom, top) = (min(first, last), max(first, last))
  left = view.points(cuts.map(cut => cut.at(1.0)))
  right = view.points(cuts.reversed().map(cut => cut.at(-1.0)))

  (kind, bed_layer) = if is_level(cuts) {
    ("level", Layer.level_bed)
  } else {
    ("climbing", Layer.climbing_bed)
  }

  bed: Html = "<polygon class='{kind}' points='{left} {right}'/>\n"
  rails: Html = "<path class='{kind}-rail' d='M{left} M{right}'/>\n"
  strokes.push(Stroke { elevation: bottom, layer: bed_layer, markup: bed })
  strokes.push(Stroke { elevation: top, layer: :rail, markup: rails })
}

fn paint_straight(edit strokes: List<Stroke>, view: View, straight: Straight, strands: [Strand]) {
  ends = [straight.from, straight.to]
  if is_level(ends) {
    paint_ribbon(edit strokes, view, ends, strands)
  } else {
    paint_ribbon(edit strokes, view, divide(view, straight, pixels_per_slice), strands)
  }

  for cut in divide(view, straight, pixels_per_rung) {
    points = view.points([cut.at(-1.0), cut.at(1.0)])
    strokes.push(Stroke {
      elevation: cut.middle.z,
      layer: :rung,
      markup: "<path class='rung' d='M{points}'/>\n",
    })
  }
}

pub fn paint(view: View, shaped: Shapes, laid: Lanes) -> List<Html> {
  var strokes = List<Stroke>()
  for id, straight in shaped.straights {
    paint_straight(edit strokes, view, straight, laid.along(id))
  }

  for curve in shaped.curves {
    strands = laid.between(curve.link.first, curve.link.second).map(strand => {
      if curve.is_crossed { Strand { ..strand, last_lane: -strand.last_lane } } else { strand }
    })

    paint_ribbon(edit strokes, view, curve.cuts, strands)
  }

  strokes.sort_by(stroke => (stroke.elevation, Int(stroke.layer)))
  strokes.map(stroke => stroke.markup)
}
