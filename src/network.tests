import ./crotches
import ./helpers { plant }
import ./tray_file

// Returns each segment that leads into this one, by either of its ends, and the joint there.
fn entries(layout: Layout, id: Str) -> List<(Text, Joint)> {
  built = of(layout, crotches.wyes_of(layout))
  var ways = List<(Text, Joint)>()
  for position, heading in built.headings {
    if heading.id != id { continue }
    for way in built.ways_in[position] { ways.push((built.headings[way.from].id, way.joint)) }
  }

  ways
}

test "a segment is entered through a splice or a fitting, and a bare corner is barred" {
  expect entries(plant(), "B") == [("C", :fitting(600)), ("D", :fitting(600)), ("A", :splice)]
  expect entries(plant(), "X") == [("A", :bare_corner)]
}

test "a crotch is barred, and there's no way at all that doubles back" {
  layout = tray_file.read("""
    segment A from 0,0,5000 to 6000,0,5000 width 300 fill 9000
    segment B from 6000,0,5000 to 12000,0,5000 width 300 fill 9000
    segment TWIN from 12000,0,5000 to 6000,0,5000 width 300 fill 9000
    segment STUB from 6000,0,5000 to 7000,0,5000 width 300 fill 9000
    segment RAMP from 6000,0,5000 to 10000,0,1000 width 300 fill 9000
    fitting Y at 6000,0,5000 radius 600
    """)
  expect entries(layout, "B") == [("A", :fitting(600)), ("RAMP", :crotch)]
}
