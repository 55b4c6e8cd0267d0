import ./tray_file

// The segments are named S0, S1 and so on.
fn among(spans: [Str]) -> List<Text> {
  lines = List.filled_by(spans.size, index => "segment S{index} from {spans[index]} width 1 fill 1")
  of(tray_file.read(lines.join("\n"))).map(((later, earlier)) => "{later} on {earlier}")
}

test "segments that touch, cross or just miss don't overlap" {
  other = each("9,0,0 to 12,0,0", "5,-1,0 to 5,1,0", "0,0.001,0 to 9,0.001,0", "0,0,0 to 9,0,0.001")
  expect among(["0,0,0 to 9,0,0", other]).is_empty()
  expect among(["0,0,0 to 9,0,0", "12,0,0 to 8.999,0,0"]) == ["S1 on S0"]
}

test "a segment names only the first that it overlaps, in the order of the file" {
  spans = ["0,0,6 to 0,0,9", "0,0,0 to 0,0,3", "0,0,0 to 0,0,9", "0,0,2 to 0,0,1", "0,0,4 to 0,0,5"]
  expect among(spans) == ["S2 on S0", "S3 on S1", "S4 on S2"]
}

test "it's exact at the ends of the coordinates' range" {
  far = "1000000000000"
  diagonal = "-{far},{far},-{far} to {far},-{far},{far}"
  expect among([diagonal, "0.002,-0.002,0.002 to 0.001,-0.001,0.001"]) == ["S1 on S0"]
  expect among([diagonal, "-{far},{far},-{far} to {far},-{far},999999999999.999"]).is_empty()
}
