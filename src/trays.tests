import ./tray_file

fn length(from: Str, to: Str) -> Int {
  tray_file.read("segment A from {from} to {to} width 1 fill 1").segment("A").length()
}

test "a length is rounded up to a whole mm" {
  expect length("0,0,0", "0,0,0.001") == 1
  expect length("0,0,0", "5999.5,0,0") == 6000
  expect length("6000,0,5000", "10000,0,1000") == 5657
}

test "a whole length isn't rounded, and one that's a hair over it is" {
  expect length("0.1,0.2,0.3", "200.1,300.2,600.3") == 700
  expect length("0,0,0", "600000000000,800000000000,0") == 1_000_000_000_000
  expect length("0,0,0", "600000000000,800000000000,0.001") == 1_000_000_000_001
}

test "a route's length counts each pass, and rounds each segment by itself" {
  corner = "1000000000000,1000000000000,1000000000000"
  layout = tray_file.read("""
    segment A from 0,0,0 to 0.5,0,0 width 1 fill 1
    segment B from {corner} to -{corner.replace(",", ",-")} width 1 fill 1
    """)
  expect layout.length_of(["A", "A", "B"]) == 2 + 3_464_101_615_138
}
