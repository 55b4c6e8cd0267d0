// Paints the trays. The camera looks down, so of two things on one line of sight the higher is
// nearer, and painting from the bottom up hides what should be hidden.
import markup
import ./shapes { Cut, Shapes, Straight }
import ./view { View }

// The order of painting at one elevation. Level rails go under the beds, which cover their inner
// halves and leave one outline around a tee.
type Layer = under_bed | bed | over_bed

data Stroke { elevation: F64, layer: Layer, markup: Html }

const pixels_per_slice = 24.0
const pixels_per_rung = 14.0

fn is_level(cuts: [Cut]) -> Bool { cuts.all(cut => cut.middle.z == cuts[0].middle.z) }

// Returns evenly spaced cuts from one end of the straight to the other.
fn divide(view: View, straight: Straight, spacing: F64) -> List<Cut> {
  pixels = (straight.to.middle - straight.from.middle).length() * view.scale
  parts = max((pixels / spacing).round().to_int() else panic("the drawing has a size"), 1)
  List.filled_by(parts + 1, index => straight.from.mix(straight.to, F64(index) / F64(parts)))
}

// Paints a stretch of ribbon. One that climbs is painted in slices, each at its own elevation.
fn paint_ribbon(edit strokes: List<Stroke>, view: View, cuts: [Cut]) {
  if is_level(cuts) { return paint_slice(edit strokes, view, cuts) }
  for index in 1..cuts.size { paint_slice(edit strokes, view, cuts[index - 1..index + 1]) }
}

fn paint_slice(edit strokes: List<Stroke>, view: View, cuts: [Cut]) {
  (first, last) = (cuts[0].middle.z, cuts[cuts.size - 1].middle.z)
  (bottom, top) = (min(first, last), max(first, last))
  left = view.points(cuts.map(cut => cut.at(1.0)))
  right = view.points(cuts.reversed().map(cut => cut.at(-1.0)))

  // A climbing slice's rails go over the next slice's bed, which would nick them where it's edge
  // on.
  (kind, rails_layer) = if is_level(cuts) {
    ("level", Layer.under_bed)
  } else {
    ("climbing", Layer.over_bed)
  }

  bed: Html = "<polygon class='{kind}' points='{left} {right}'/>\n"
  rails: Html = "<path class='{kind}-rail' d='M{left} M{right}'/>\n"
  strokes.push(Stroke { elevation: bottom, layer: :bed, markup: bed })
  strokes.push(Stroke { elevation: top, layer: rails_layer, markup: rails })
}

fn paint_straight(edit strokes: List<Stroke>, view: View, straight: Straight) {
  ends = [straight.from, straight.to]
  if is_level(ends) {
    paint_ribbon(edit strokes, view, ends)
  } else {
    paint_ribbon(edit strokes, view, divide(view, straight, pixels_per_slice))
  }

  for cut in divide(view, straight, pixels_per_rung) {
    points = view.points([cut.at(-1.0), cut.at(1.0)])
    strokes.push(Stroke {
      elevation: cut.middle.z,
      layer: :over_bed,
      markup: "<path class='rung' d='M{points}'/>\n",
    })
  }
}

pub fn paint(view: View, shaped: Shapes) -> List<Html> {
  var strokes = List<Stroke>()
  for _, straight in shaped.straights { paint_straight(edit strokes, view, straight) }
  for curve in shaped.curves { paint_ribbon(edit strokes, view, curve.cuts) }

  strokes.sort_by(stroke => (stroke.elevation, Int(stroke.layer)))
  strokes.map(stroke => stroke.markup)
}
