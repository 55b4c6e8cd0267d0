import ./tray_file
import ./view as views

test "a tray is painted over the one that it crosses above, whichever is listed first" {
  high = "segment H from 0,-900,500 to 0,900,500 width 100 fill 1"
  low = "segment L from -900,0,0 to 900,0,0 width 100 fill 1"
  layout = tray_file.read(each("{high}\n{low}", "{low}\n{high}"))
  seen = views.of(layout)
  shaped = shapes.of(layout)
  beds = paint(seen, shaped).filter(stroke => stroke.text().contains("<polygon"))

  upper = shaped.straights.get("H") else panic("it's there")
  expect beds.size == 2
  expect beds[1].text().contains(seen.points([upper.from.at(1.0), upper.to.at(1.0)]))
}
