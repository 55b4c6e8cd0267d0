import ./helpers { cable, plant }
import ./review
import ./tray_file
import ./view as views

test "a tray is painted over the one that it crosses above, whichever is listed first" {
  high = "segment H from 0,-900,500 to 0,900,500 width 100 fill 1"
  low = "segment L from -900,0,0 to 900,0,0 width 100 fill 1"
  layout = tray_file.read(each("{high}\n{low}", "{low}\n{high}"))
  seen = views.of(layout)
  shaped = shapes.of(layout)
  beds = paint(seen, shaped, lanes.of(review.run(layout, [])))
    .filter(stroke => stroke.text().contains("<polygon"))

  upper = shaped.straights.get("H") else panic("it's there")
  expect beds.size == 2
  expect beds[1].text().contains(seen.points([upper.from.at(1.0), upper.to.at(1.0)]))
}

// Returns how many ends of the cable's painted pieces meet no other piece.
fn loose_ends(painted: Str, position: Size) -> Int {
  var counts = Map<Text, Int>()
  for line in painted.lines() {
    (_, some(rest)) = line.cut_text("stroke='{lanes.color(position)}' d='M") else continue
    points = rest.trim_suffix("'/>").words().list()
    counts.increment(points[0])
    counts.increment(points[points.size - 1])
  }

  counts.count((_, count) => count % 2 == 1)
}

test "a drawn cable is one unbroken line, and a rejected one isn't painted" {
  schedule = [cable("A B C R U V"), cable("C R", 999), cable("U R C D"), cable("D B"), cable("C")]
  strokes = paint(views.of(plant()), shapes.of(plant()), lanes.of(review.run(plant(), schedule)))
  painted = Html.join(strokes).into_text()
  expect loose_ends(painted, each(0, 2, 3, 4)) == 2
  expect not painted.contains(lanes.color(1))
}

test "a cable keeps to its lane where a tee swaps the tray's sides" {
  tee = tray_file.read("""
    segment A from 0,0,0 to 3000,0,0 width 300 fill 999
    segment B from 3000,0,0 to 6000,0,0 width 300 fill 999
    segment C from 3000,0,0 to 3000,3000,0 width 300 fill 999
    fitting T at 3000,0,0 radius 300
    """)
  shaped = shapes.of(tee)
  expect shaped.curves.any(curve => curve.is_crossed)
  laid = lanes.of(review.run(tee, [cable("A C"), cable("C B"), cable("B A")]))
  expect loose_ends(Html.join(paint(views.of(tee), shaped, laid)).text(), each(0..3)) == 2
}
