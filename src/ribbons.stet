// Paints the trays and their cables. The camera looks down, so of two things on one line of sight
// the higher is nearer, and painting from the bottom up hides what should be hidden.
import markup
import ./lanes { Lanes, Strand }
import ./shapes { Cut, Shapes, Straight }
import ./view { View }

// The order of painting at one elevation. A climbing bed goes under the rails of the slice below,
// which it would nick where it's seen edge on. A level bed covers the inner halves of the rails,
// which leaves one outline around a tee.
type Layer = climbing_bed | rail | level_bed | rung | cable

data Stroke { elevation: F64, layer: Layer, markup: Html }

const pixels_per_slice = 24.0
const pixels_per_rung = 14.0

fn is_level(cuts: [Cut]) -> Bool { cuts.all(cut => cut.middle.z == cuts[0].middle.z) }

// Returns evenly spaced cuts from one end of the straight to the other.
fn divide(view: View, straight: Straight, spacing: F64) -> List<Cut> {
  pixels = (straight.to.middle - straight.from.middle).length() * view.scale
  parts = max((pixels / spacing).round().to_int() else panic("the drawing has a size"), 1)
  List.filled_by(parts + 1, index => straight.from.mix(straight.to, F64(index) / F64(parts)))
}

// Paints a stretch of ribbon. One that climbs is painted in slices, each at its own elevation.
fn paint_ribbon(edit strokes: List<Stroke>, view: View, cuts: [Cut], strands: [Strand]) {
  steps = cuts.size - 1
  steps_per_slice = if is_level(cuts) { steps } else { 1 }
  for slice in 0..steps / steps_per_slice {
    start = slice * steps_per_slice
    part = cuts[start..start + steps_per_slice + 1]
    paint_slice(edit strokes, view, part)

    lines: List<Html> = strands.map(strand => {
      points = view.points(
        List.filled_by(
          part.size,
          index => part[index].at(strand.lane(F64(start + index) / F64(steps))),
        )
      )
      "<path class='cable' stroke='{lanes.color(strand.cable)}' d='M{points}'/>\n"
    })

    top = max(part[0].middle.z, part[steps_per_slice].middle.z)
    strokes.push(Stroke { elevation: top, layer: :cable, markup: Html.join(lines) })
  }
}

fn paint_slice(edit strokes: List<Stroke>, view: View, cuts: [Cut]) {
  (first, last) = (cuts[0].middle.z, cuts[cuts.size - 1].middle.z)
  (bottom, top) = (min(first, last), max(first, last))
  left = view.points(cuts.map(cut => cut.at(1.0)))
  right = view.points(cuts.reversed().map(cut => cut.at(-1.0)))

  (kind, bed_layer) = if is_level(cuts) {
    ("level", Layer.level_bed)
  } else {
    ("climbing", Layer.climbing_bed)
  }

  bed: Html = "<polygon class='{kind}' points='{left} {right}'/>\n"
  rails: Html = "<path class='{kind}-rail' d='M{left} M{right}'/>\n"
  strokes.push(Stroke { elevation: bottom, layer: bed_layer, markup: bed })
  strokes.push(Stroke { elevation: top, layer: :rail, markup: rails })
}

fn paint_straight(edit strokes: List<Stroke>, view: View, straight: Straight, strands: [Strand]) {
  ends = [straight.from, straight.to]
  if is_level(ends) {
    paint_ribbon(edit strokes, view, ends, strands)
  } else {
    paint_ribbon(edit strokes, view, divide(view, straight, pixels_per_slice), strands)
  }

  for cut in divide(view, straight, pixels_per_rung) {
    points = view.points([cut.at(-1.0), cut.at(1.0)])
    strokes.push(Stroke {
      elevation: cut.middle.z,
      layer: :rung,
      markup: "<path class='rung' d='M{points}'/>\n",
    })
  }
}

pub fn paint(view: View, shaped: Shapes, laid: Lanes) -> List<Html> {
  var strokes = List<Stroke>()
  for id, straight in shaped.straights {
    paint_straight(edit strokes, view, straight, laid.along(id))
  }

  for curve in shaped.curves {
    strands = laid.between(curve.link.first, curve.link.second).map(strand => {
      if curve.is_crossed { Strand { ..strand, last_lane: -strand.last_lane } } else { strand }
    })

    paint_ribbon(edit strokes, view, curve.cuts, strands)
  }

  strokes.sort_by(stroke => (stroke.elevation, Int(stroke.layer)))
  strokes.map(stroke => stroke.markup)
}
