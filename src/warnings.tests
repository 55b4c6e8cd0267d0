import ./tray_file

// Returns the warnings for a step up, whose rise starts at x = 3000 and ends at `top`.
fn for_step(top_x: Int, top_z: Int) -> List<Text> {
  of(tray_file.read("""
    segment A from 0,0,0 to 3000,0,0 width 300 fill 1
    segment R from 3000,0,0 to {top_x},0,{top_z} width 300 fill 1
    segment B from {top_x},0,{top_z} to 9000,0,{top_z} width 300 fill 1
    fitting F at 3000,0,0 radius 600
    fitting G at {top_x},0,{top_z} radius 300
    """))
    .map(warning => warning.words(id => id))
}

test "a vertical riser needs room for both radii" {
  expect for_step(3000, 900).is_empty()
  expect for_step(3000, 898)
    == ["warning: segment R is 898 mm long, but its fittings need 900 mm to turn at their radii"]
}

test "a ramp needs less" {
  expect for_step(3300, 300).is_empty()
  expect for_step(3200, 200)[0].contains("283 mm long, but its fittings need 373 mm")
}

test "overlaps come after the other warnings, and both their ids can be set apart" {
  layout = tray_file.read("""
    segment A from 0,0,0 to 3000,0,0 width 300 fill 1
    segment B from 1000,0,0 to 2000,0,0 width 300 fill 1
    segment R from 3000,0,0 to 3000,0,100 width 300 fill 1
    fitting F at 3000,0,0 radius 600
    """)
  expect of(layout).map(warning => warning.words(id => "<{id}>")) == [
    "warning: segment <R> is 100 mm long, but its fittings need 600 mm to turn at their radii",
    "warning: segment <B> overlaps <A>, so their room is counted twice",
  ]
}
