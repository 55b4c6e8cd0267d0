// Tags each segment with its id and cable count, and each fitting with its id and radius.
import markup
import unicode
import vectors
import ./fill { Load }
import ./lettering { isolate }
import ./placement { Page, Rectangle }
import ./report { number }
import ./review { Review }
import ./shapes { Curve, Cut, Shapes, Straight }
import ./sight as sights { Sight }
import ./trays { Layout, Point, Segment, Vector }
import ./units { Area, SquareMm }
import ./view as views { Pixel, View, px }

// `is_at_fault` means that a cable was rejected here.
data Tag { anchor: Vector, title: Text, detail: Text?, is_at_fault: Bool }

// This suits the 10 px font in style.html.
const detail_character_width = 6.1

const pixels_per_lane = 8.0

// A large plant gets fewer tries, so that it still takes only seconds.
const most_tries_per_view = 12
const placements_per_view = 5000

// It's rounded up, so a tag never shows more room than there is.
fn percent_full(used: SquareMm, rated_fill: Area) -> Int {
  require 0 < used <= rated_fill
  claim (result - 1) * rated_fill.units < 100 * used.units <= result * rated_fill.units
  claim 1 <= result <= 100

  used.units.mul_div(100, rated_fill.units, :up) else panic("it's 100 at most")
}

fn segment_detail(segment: Segment, load: Load) -> Text {
  elevation: Text = if segment.is_level() {
    number(segment.from.z)
  } else {
    "{number(segment.from.z)} to {number(segment.to.z)}"
  }

  if load.count == 0 { return "EL {elevation}" }
  "EL {elevation}, {percent_full(load.area, segment.rated_fill)}% full"
}

// Returns the ids of the fittings that stopped a cable, and of the segments that were too full.
fn at_fault(checked: Review) -> Set<Text> {
  var ids = Set<Text>()
  for outcome in checked.outcomes {
    if outcome.verdict is :blocked(blocked)
        and blocked.obstacle is :crotch(fitting, _) | :too_tight(fitting, _) {
      ids.add(fitting.id)
    }

    if outcome.verdict is :overfills(full) { ids.add(full.segment) }
  }

  ids
}

// Returns cuts along the straight, from its middle outward.
fn cuts_along(straight: Straight) -> List<Cut> {
  List
    .filled_by(15, index => index + 1)
    .sorted_by(sixteenths => (sixteenths - 8).abs())
    .map(sixteenths => straight.from.mix(straight.to, F64(sixteenths) / 16.0))
}

// Returns cuts of the curves, from their middles outward. A bend's own point is out in the air, so
// the curve that's nearest to it comes first.
fn cuts_through(curves: [Curve], at: Point) -> List<Cut> {
  nearest =
    curves.sorted_by(curve => (curve.cuts[curve.cuts.size / 2].middle - at.vector()).length())
  [0, -1, 1, -2, 2].flat_map(
    offset => nearest.map(curve => curve.cuts[curve.cuts.size / 2 + offset])
  )
}

fn tags_of(layout: Layout, shaped: Shapes, checked: Review, sight: Sight, view: View) -> List<Tag> {
  faults = at_fault(checked)
  var tags = List<Tag>()
  for id, straight in shaped.straights {
    load = fill.load_of(checked.loads, id)
    cuts = cuts_along(straight)
    tags.push(Tag {
      anchor: sight.spot(view, :segment(id), cuts) else cuts[0].middle,
      title: "{isolate(id)}: {load.count.with_noun("cable", "cables")}",
      detail: segment_detail(layout.segment(id), load),
      is_at_fault: faults.has(id),
    })
  }

  curves_by_joint = shaped.curves.group_by(curve => curve.link.at)
  for at, fitting in layout.fittings {
    cuts = cuts_through(curves_by_joint.get(at) else [], at)
    tags.push(Tag {
      anchor: sight.spot(view, :joint(at), cuts) else cuts.first()?.middle else at.vector(),
      title: "{isolate(fitting.id)} r={number(fitting.radius)}",
      detail: none,
      is_at_fault: faults.has(fitting.id),
    })
  }

  tags
}

// A leader ends on its tray in a dot, or in a red ring.
fn Tag.radius(self) -> F64 {
  if @is_at_fault { 9.0 } else { 2.0 }
}

fn Tag.mark(self, view: View) -> Rectangle {
  reach = vectors.vec2(@radius(), @radius())
  Rectangle { corner: view.pixel(@anchor) - reach, size: reach * 2.0 }
}

// Marks the bed between two cuts, in lanes that are too close for a tag to fit between them.
fn mark_bed(edit page: Page, view: View, from: Cut, to: Cut) {
  half_width = max(from.across.length(), to.across.length()) * view.scale
  lanes = (half_width / pixels_per_lane).ceil().to_int() else panic("the drawing has a size")
  for index in -lanes..=lanes {
    lane = F64(index) / F64(lanes)
    page.mark_tray(view.pixel(from.at(lane)), view.pixel(to.at(lane)))
  }
}

fn page_with_trays(view: View, shaped: Shapes, tags: [Tag]) -> Page {
  var page = Page(view.size, tags.map(tag => tag.mark(view)))
  for _, straight in shaped.straights { mark_bed(edit page, view, straight.from, straight.to) }
  for curve in shaped.curves {
    for index in 1..curve.cuts.size {
      mark_bed(edit page, view, curve.cuts[index - 1], curve.cuts[index])
    }
  }

  page
}

fn Tag.size(self) -> Pixel {
  title_width = lettering.width_of(@title)
  detail = @detail else return vectors.vec2(title_width + 10.0, 18.0)
  vectors.vec2(
    max(title_width, F64(unicode.display_width(detail)) * detail_character_width) + 10.0,
    32.0,
  )
}

// The tags, each with its place in a view. `size` holds them all, and the view too.
pub type Arrangement {
  pub readonly view: View,
  pub readonly size: Pixel,
  placed: List<(Tag, Rectangle)>,
  flaws: Size,
}

// `misses` counts how often each tag's place has had a flaw, and those with the most choose first.
fn arrange_on(take page: Page, view: View, tags: [Tag], edit misses: List<Int>) -> Arrangement {
  var placed = List<(Size, Rectangle)>()
  for index in List.filled_by(tags.size, index => index).sorted_by(index => -misses[index]) {
    flaws_before = page.flaws
    placed.push((index, page.place(tags[index].mark(view), tags[index].size())))
    misses[index] += page.flaws - flaws_before
  }

  placed.sort_by(each => each.0)
  Arrangement {
    view,
    size: page.size().max(view.size),
    placed: placed.map(((index, box)) => (tags[index], box)),
    flaws: page.flaws,
  }
}

// Enlarges the view until the tags have no flaws, or else takes the one in which they have fewest.
pub fn arrange(layout: Layout, shaped: Shapes, checked: Review) -> Arrangement {
  count = layout.segments.size + layout.fittings.size
  tries = (placements_per_view / count).clamp(1, most_tries_per_view)
  var best: Arrangement? = none, misses = List.filled(count, 0)
  (usual, sight) = (views.of(layout), sights.of(shaped))
  for view in [usual] + usual.enlargements() {
    tags = tags_of(layout, shaped, checked, sight, view)
    page = page_with_trays(view, shaped, tags)
    for _ in 0..tries {
      tried = arrange_on(page, view, tags, edit misses)
      if tried.flaws == 0 { return tried }
      if best is not some(fewest) or tried.flaws < fewest.flaws { best = tried }
    }
  }

  best else panic("the usual view was tried")
}

pub fn Arrangement.paint(self) -> Html {
  var leaders = List<Html>(), boxes = List<Html>()
  for (tag, box) in @placed {
    anchor = @view.pixel(tag.anchor)
    end = box.nearest(anchor)
    state = if tag.is_at_fault { "fault" } else { "sound" }
    leaders.push("""
      <g class='leader {state}'><path d='M{px(anchor.x)},{px(anchor.y)} {px(end.x)},{px(end.y)}'/>
      <circle cx='{px(anchor.x)}' cy='{px(anchor.y)}' r='{tag.radius()}'/></g>

      """)

    kind = if tag.detail is none { "fitting" } else { "segment" }
    title = lettering.line(tag.title, 5.0, 13.5, "title")
    detail: Html = if tag.detail is some(words) {
      "<text class='detail' x='5' y='27'>{words}</text>"
    } else {
      ""
    }

    boxes.push("""
      <g class='tag {kind} {state}' transform='translate({px(box.corner.x)} {px(box.corner.y)})'>
      <rect width='{px(box.size.x)}' height='{px(box.size.y)}' rx='3'/>
      {title}{detail}</g>

      """)
  }

  "{leaders}{boxes}"
}
