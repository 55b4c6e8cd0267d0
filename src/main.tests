// These tests run the real main on a simulated machine. Here are its exit codes, and scenes/ has a
// file for each other subject.
import server/scenarios { CommandResult, read_file, run_command, write_file }
import ./helpers { header, header_with_priority, narrow_direct_way, one_tray, plant_text, two_ways }

// Plays the scene on a machine that has two files, named `trays` and `cables`.
pub fn with_files(trays: Str, schedule: Str, scene: fn()) {
  scenarios.run(main, autostart: false, () => {
    write_file("trays", trays)
    write_file("cables", schedule)
    scene()
  })
}

// Checks all that one run prints, and that the drawing has each warning once.
pub fn expect_report(
  trays: Str,
  schedule: Str,
  report: Str,
  exit_code: Int,
  tray_warnings: [Str] = [],
) {
  (drawn, rejected) = (report.count(": drawn"), report.count(": rejected: "))
  summary = "{drawn.with_noun("cable", "cables")} drawn, {rejected} rejected\n"
  with_files(trays, schedule, () => {
    expect run_command("trays cables -o iso.svg") == CommandResult {
      exit_code,
      stdout: "{report}\n",
      stderr: tray_warnings.map(warning => "{warning}\n").join("") + summary,
    }

    expect read_file("iso.svg") is some(svg)
      and tray_warnings.all(warning => svg.count(warning) == 1)
  })
}

test "it exits with 0 if every cable is drawn" with scenarios {
  with_files(plant_text, header + "W1,A B C R,10,450\n", () => {
    expect run_command("trays cables -o iso.svg")
      == CommandResult { stdout: "W1: drawn\n", stderr: "1 cable drawn, 0 rejected\n" }
    expect read_file("iso.svg") is some(svg)
      and svg.starts_with("<svg ")
      and svg.ends_with("</svg>\n")
  })
}

test "it exits with 1 if a cable is rejected" with scenarios {
  with_files(plant_text, header + "W1,A C,10,100\nW2,A B,10,100\n", () => {
    expect run_command("trays cables -o iso.svg") == CommandResult {
      exit_code: 1,
      stdout: "W1: rejected: A doesn't connect to C\nW2: drawn\n",
      stderr: "1 cable drawn, 1 rejected\n",
    }
  })
}

test "it exits with 2 if a file is missing or malformed" with scenarios {
  with_files(plant_text, header + "W1,A,10,100\nW1,B,10,100\n", () => {
    expect run_command("trays cables -o iso.svg") == CommandResult {
      exit_code: 2,
      stderr: "tray-iso: cables:3: W1 is already the id on line 2\n",
    }

    expect run_command("cables trays -o iso.svg") == CommandResult {
      exit_code: 2,
      stderr: "tray-iso: cables:1: a line must begin with segment or fitting\n",
    }

    expect run_command("trays x -o iso.svg")
      == CommandResult { exit_code: 2, stderr: "tray-iso: x: no such file or folder\n" }
    expect read_file("iso.svg") is none
  })
}

test "the drawing never replaces an input" with scenarios {
  with_files(plant_text, header, () => {
    expect run_command("trays cables -o {each("./trays", "cables")}").exit_code == 2
    expect read_file("trays") == plant_text and read_file("cables") == header
  })
}

test "it exits with 3 if the drawing can't be saved" with scenarios {
  with_files(plant_text, header + "W1,A,10,100\n", () => {
    result = run_command("trays cables -o nowhere/iso.svg")
    expect result.exit_code == 3 and result.stdout == ""
    expect result.stderr.starts_with("tray-iso: the drawing wasn't saved: ")
  })
}

test "every fitting counts, and cables get room in schedule order" with scenarios {
  trays = """
    segment A from 0,0,3000 to 3000,0,3000 width 300 fill 700
    segment B from 3000,0,3000 to 6000,0,3000 width 300 fill 700
    segment C from 3000,0,3000 to 3000,3000,3000 width 300 fill 700
    fitting T at 3000,0,3000 radius 300
    """
  rows = "W1,A B,20,301\nW2,A C,20,301\nW3,A C,20,300\nW4,A B,25,300\nW5,A B,20,240\n"
  report = """
    W1: rejected: fitting T has radius 300 mm, under the cable's minimum of 301 mm (straight through, A to B)
    W2: rejected: fitting T has radius 300 mm, under the cable's minimum of 301 mm (90° horizontal bend, A to C)
    W3: drawn
    W4: rejected: segment A would hold 805.034 mm², over its rated fill of 700 mm²
    W5: drawn
    """
  expect_report(trays, header + rows, report, exit_code: 1)
}

test "a fitting after a comment and a soft line break isn't overlooked" with scenarios {
  trays = plant_text.replace("fitting TEE", "# The drop\u{2028}fitting TEE")
  with_files(trays, header + "W1,B C,10,900\n", () => {
    expect run_command("trays cables -o iso.svg") == CommandResult {
      exit_code: 2,
      stderr: "tray-iso: trays:9: the line has a break in it (U+2028) that isn't an LF\n",
    }
  })
}

test "a no-break space, or any other, counts as a space in both files" with scenarios {
  gap = each("\u{a0}", "\u{202f}", "\u{3000}")
  with_files(plant_text, header + "W1,A B{gap},10,100\nW2{gap},A{gap}B,10,100\n", () => {
    expect run_command("trays cables -o iso.svg").stdout == "W1: drawn\nW2: drawn\n"

    write_file("trays", plant_text.replace(" ", gap))
    write_file("cables", (header + "W1,A B,10,100\n,,\n").replace(",", "{gap},{gap}"))
    expect run_command("trays cables -o iso.svg").stdout == "W1: drawn\n"
  })
}

test "no cable crosses the crotch of a wye, in either direction" with scenarios {
  trays = """
    segment A from 0,0,5000 to 6000,0,5000 width 300 fill 9000
    segment B from 6000,0,5000 to 12000,0,5000 width 300 fill 9000
    segment RAMP from 6000,0,5000 to 10000,0,1000 width 300 fill 9000
    fitting Y at 6000,0,5000 radius 600
    """
  rows = """
    W1,A RAMP,40,480
    W2,B RAMP,48,576
    W3,RAMP B,8,48
    W4,A B,48,576
    W5,RAMP A,40,480
    """
  report = """
    W1: drawn
    W2: rejected: the route crosses the crotch of fitting Y (135° elevation change, B to RAMP)
    W3: rejected: the route crosses the crotch of fitting Y (135° elevation change, RAMP to B)
    W4: drawn
    W5: drawn
    """
  expect_report(trays, header + rows, report, exit_code: 1)
}

test "a level wye has a crotch, but an elbow or a wide fork has none" with scenarios {
  trays = """
    segment A from 0,0,4000 to 6000,0,4000 width 300 fill 9000
    segment B from 6000,0,4000 to 12000,0,4000 width 300 fill 9000
    segment C from 6000,0,4000 to 10000,4000,4000 width 300 fill 9000
    fitting Y1 at 6000,0,4000 radius 600
    segment D from 10000,4000,4000 to 4000,4000,4000 width 300 fill 9000
    fitting E1 at 10000,4000,4000 radius 450
    segment L from 12000,0,4000 to 15000,5196,4000 width 300 fill 9000
    segment R from 12000,0,4000 to 15000,-5196,4000 width 300 fill 9000
    fitting Y2 at 12000,0,4000 radius 600
    """
  rows = """
    W1,B C,20,240
    W2,A C D,20,240
    W3,A C D,40,480
    W4,L R,20,240
    W5,A B R,20,240
    """
  report = """
    W1: rejected: the route crosses the crotch of fitting Y1 (135° horizontal bend, B to C)
    W2: drawn
    W3: rejected: fitting E1 has radius 450 mm, under the cable's minimum of 480 mm (135° horizontal bend, C to D)
    W4: drawn
    W5: drawn
    """
  expect_report(trays, header + rows, report, exit_code: 1)
}

test "a crotch begins just over 100°" with scenarios {
  trays = """
    segment A1 from 0,0,4000 to 6000,0,4000 width 300 fill 9000
    segment B1 from 6000,0,4000 to 12000,0,4000 width 300 fill 9000
    segment C1 from 6000,0,4000 to 7763,10000,4000 width 300 fill 9000
    fitting T1 at 6000,0,4000 radius 600
    segment A2 from 0,15000,4000 to 6000,15000,4000 width 300 fill 9000
    segment B2 from 6000,15000,4000 to 12000,15000,4000 width 300 fill 9000
    segment C2 from 6000,15000,4000 to 7764,25000,4000 width 300 fill 9000
    fitting T2 at 6000,15000,4000 radius 600
    segment A3 from 0,30000,4000 to 6000,30000,4000 width 300 fill 9000
    segment B3 from 6000,30000,4000 to 12000,30000,4000 width 300 fill 9000
    segment C3 from 6000,30000,4000 to 7781,40000,4000 width 300 fill 9000
    fitting T3 at 6000,30000,4000 radius 600
    """
  rows = """
    W1,B1 C1,20,240
    W2,B2 C2,20,240
    W3,B3 C3,20,240
    W4,A3 C3,20,240
    W5,B1 C1,56,672
    """
  report = """
    W1: drawn
    W2: rejected: the route crosses the crotch of fitting T2 (just over 100° horizontal bend, B2 to C2)
    W3: rejected: the route crosses the crotch of fitting T3 (100.1° horizontal bend, B3 to C3)
    W4: drawn
    W5: rejected: fitting T1 has radius 600 mm, under the cable's minimum of 672 mm (100° horizontal bend, B1 to C1)
    """
  expect_report(trays, header + rows, report, exit_code: 1)
}

test "the first fault is named, and a crotch comes before its fitting's radius" with scenarios {
  trays = """
    segment A from 0,0,5000 to 6000,0,5000 width 300 fill 9000
    segment B from 6000,0,5000 to 12000,0,5000 width 300 fill 9000
    segment RAMP from 6000,0,5000 to 9000,0,2000 width 300 fill 400
    fitting Y at 6000,0,5000 radius 450
    segment UP from 12000,0,5000 to 12000,0,8000 width 300 fill 9000
    fitting F1 at 12000,0,5000 radius 600
    segment LOW from 9000,0,2000 to 13000,0,2000 width 300 fill 9000
    fitting F2 at 9000,0,2000 radius 300
    """
  rows = """
    W1,UP B RAMP,56,672
    W2,UP B RAMP,40,480
    W3,B RAMP LOW,20,400
    W4,B RAMP,20,240
    W5,A RAMP LOW,20,240
    W6,LOW RAMP B,20,400
    W7,A RAMP B,8,48
    W8,B RAMP,20,240
    """
  report = """
    W1: rejected: fitting F1 has radius 600 mm, under the cable's minimum of 672 mm (90° elevation change, UP to B)
    W2: rejected: the route crosses the crotch of fitting Y (135° elevation change, B to RAMP)
    W3: rejected: the route crosses the crotch of fitting Y (135° elevation change, B to RAMP)
    W4: rejected: the route crosses the crotch of fitting Y (135° elevation change, B to RAMP)
    W5: drawn
    W6: rejected: fitting F2 has radius 300 mm, under the cable's minimum of 400 mm (45° elevation change, LOW to RAMP)
    W7: rejected: the route doubles back from RAMP to B
    W8: rejected: the route crosses the crotch of fitting Y (135° elevation change, B to RAMP)
    """
  expect_report(trays, header + rows, report, exit_code: 1)
}

test "a sharp turn is no crotch unless both segments have a way on through a fitting"
    with scenarios {
  trays = """
    segment A from 0,0,4000 to 8000,0,4000 width 300 fill 9000
    segment B from 8000,0,4000 to 2000,3000,4000 width 300 fill 9000
    segment C from 8000,0,4000 to 7500,8000,4000 width 300 fill 9000
    fitting F at 8000,0,4000 radius 300
    segment P from 0,-9000,4000 to 6000,-9000,4000 width 300 fill 9000
    segment Q from 6000,-9000,4000 to 12000,-9000,4000 width 300 fill 9000
    segment R from 6000,-9000,4000 to 10000,-5000,4000 width 300 fill 9000
    """
  rows = """
    W1,A B,20,240
    W2,B C,20,240
    W3,A B,30,360
    W4,Q R,20,240
    W5,P Q,20,240
    """
  report = """
    W1: drawn
    W2: drawn
    W3: rejected: fitting F has radius 300 mm, under the cable's minimum of 360 mm (153.4° horizontal bend, A to B)
    W4: rejected: Q meets R at 135° with no fitting
    W5: drawn
    """
  expect_report(trays, header + rows, report, exit_code: 1)
}

test "typed routes get room first, and an open one goes around a full segment" with scenarios {
  trays = two_ways
    .replace("12000,0,5000 width 450 fill 9000", "12000,0,5000 width 450 fill 2600")
    .replace(
      "to 6000,6000,5000 width 450 fill 9000\nfitting G2",
      "to 6000,6000,5000 width 450 fill 1300\nfitting G2",
    )
  rows = """
    W1,R * D,40,400
    W2,R * D,40,400
    W3,R * D,40,400
    W4,R * D,10,100
    W5,R M1 M2 M3 D,40,400
    W6,R * D,40,480
    """
  report = """
    W1: drawn: R M1 M2 M3 D (25000 mm)
    W2: drawn: R M1 N1 N2 N3 D (37000 mm)
    W3: rejected: on route R M1 M2 M3 D, segment M2 would hold 3769.914 mm², over its rated fill of 2600 mm²
    W4: drawn: R M1 M2 M3 D (25000 mm)
    W5: drawn
    W6: rejected: on route R M1 N1 N2 N3 D, segment N2 would hold 2513.276 mm², over its rated fill of 1300 mm²
    """
  expect_report(trays, header + rows, report, exit_code: 1)
}

test "a cable with no way is told what to change" with scenarios {
  trays = """
    segment A from 0,0,5000 to 6000,0,5000 width 300 fill 9000
    segment B from 6000,0,5000 to 12000,0,5000 width 300 fill 9000
    segment RAMP from 6000,0,5000 to 10000,0,1000 width 300 fill 9000
    fitting Y at 6000,0,5000 radius 600
    segment C from 12000,0,5000 to 12000,4000,5000 width 300 fill 9000
    segment X from 0,9000,5000 to 6000,9000,5000 width 300 fill 9000
    """
  rows = """
    W1,B * RAMP,20,240
    W2,A * C,20,240
    W3,A * X,20,240
    W4,A * RAMP * B,20,240
    W5,A * Q * P,20,240
    W6,Q *,20,240
    W7,A * * B,20,240
    W8,A C,20,240
    W9,A * RAMP,20,240
    """
  report = """
    W1: rejected: on route B RAMP, the route crosses the crotch of fitting Y (135° elevation change, B to RAMP)
    W2: rejected: on route A B C, B meets C at 90° with no fitting
    W3: rejected: no run of trays matches A * X
    W4: rejected: no run of trays matches A * RAMP * B
    W5: rejected: there is no segment Q
    W6: rejected: a * needs a segment on each side
    W7: rejected: a * needs a segment on each side
    W8: rejected: A doesn't connect to C
    W9: drawn: A RAMP (11657 mm)
    """
  expect_report(trays, header + rows, report, exit_code: 1)
}

test "lengths are rounded up, and a tie goes by the order of the tray file" with scenarios {
  trays = """
    segment IN from 0,0,1000 to 0,0,5000 width 300 fill 9000
    segment S2 from 5999.5,0,5000 to 5999.5,6000,5000 width 300 fill 9000
    segment W from 0,0,5000 to 0,6000,5000 width 300 fill 400
    segment S1 from 0,0,5000 to 5999.5,0,5000 width 300 fill 9000
    segment N1 from 0,6000,5000 to 3000,6000,5000 width 300 fill 9000
    segment N2 from 3000,6000,5000 to 5999.5,6000,5000 width 300 fill 9000
    segment OUT from 5999.5,6000,5000 to 5999.5,6000,1000 width 300 fill 9000
    fitting F1 at 0,0,5000 radius 600
    fitting F2 at 5999.5,0,5000 radius 600
    fitting F3 at 0,6000,5000 radius 600
    fitting F4 at 5999.5,6000,5000 radius 600
    """
  rows = """
    W1,OUT * IN,20,240
    W2,IN * OUT,20,240
    W3,IN * OUT,20,240
    """
  report = """
    W1: drawn: OUT S2 S1 IN (20000 mm)
    W2: drawn: IN W N1 N2 OUT (20000 mm)
    W3: drawn: IN S1 S2 OUT (20000 mm)
    """
  expect_report(trays, header + rows, report, exit_code: 0)
}

test "a route may pass a segment again, and is rejected if that overfills it" with scenarios {
  trays = """
    segment A from 0,0,5000 to 6000,0,5000 width 300 fill 1000
    segment B from 6000,0,5000 to 12000,0,5000 width 300 fill 9000
    segment RAMP from 6000,0,5000 to 10000,0,1000 width 300 fill 9000
    fitting Y at 6000,0,5000 radius 600
    fitting T at 0,0,5000 radius 600
    segment L1 from 0,0,5000 to 0,4000,5000 width 300 fill 9000
    fitting E1 at 0,4000,5000 radius 600
    segment L2 from 0,4000,5000 to -4000,4000,5000 width 300 fill 9000
    fitting E2 at -4000,4000,5000 radius 600
    segment L3 from -4000,4000,5000 to -4000,0,5000 width 300 fill 9000
    fitting E3 at -4000,0,5000 radius 600
    segment L4 from -4000,0,5000 to 0,0,5000 width 300 fill 9000
    """
  rows = """
    W1,B * RAMP,20,240
    W2,B * RAMP,20,240
    W3,A * RAMP,20,240
    """
  report = """
    W1: drawn: B A L1 L2 L3 L4 A RAMP (39657 mm)
    W2: rejected: on route B A L1 L2 L3 L4 A RAMP, segment A would hold 1256.64 mm², over its rated fill of 1000 mm²
    W3: drawn: A RAMP (11657 mm)
    """
  expect_report(trays, header + rows, report, exit_code: 1)
}

test "a segment can't be named *" with scenarios {
  trays = plant_text.replace("segment B", "segment *")
  with_files(trays, header + "W1,A,20,240\n", () => {
    expect run_command("trays cables -o iso.svg") == CommandResult {
      exit_code: 2,
      stderr: "tray-iso: trays:2: a segment can't be named *, which stands for any segments in a route\n",
    }
  })
}

test "a bad priority refuses the schedule, and nothing is written" with scenarios {
  rows = "W1,R * D,20,240,1\nW2,{each("R * D,20,240,0", "R M1,20,240,high")}\n"
  with_files(narrow_direct_way, header_with_priority + rows, () => {
    expect run_command("trays cables -o iso.svg --pull-list pull.csv") == CommandResult {
      exit_code: 2,
      stderr: "tray-iso: cables:3: priority: must be a whole number from 1 to 99, or blank\n",
    }

    expect read_file("iso.svg") is none and read_file("pull.csv") is none
  })
}

test "a feeder with a priority gets room before the rows above it" with scenarios {
  rows = """
    W1,R M1 M2 M3 D,20,240,
    W2,R M1 M2 M3 D,20,240,
    W3,R M1 M2 M3 D,48,400,1
    W4,R M1 M2 M3 D,8,96,
    """
  report = """
    W1: drawn
    W2: rejected: segment M2 would hold 2437.878 mm², over its rated fill of 2200 mm²
    W3: drawn
    W4: drawn
    """
  expect_report(narrow_direct_way, header_with_priority + rows, report, exit_code: 1)
}

test "a rejection counts the cables that got room before it, by priority" with scenarios {
  schedule = """
     Priority ,id,route,diameter,min_bend_radius
    ,W1,M2,30,300
    99,W2,M2,10,100
    10,W3,M2,30,300
    10,W4,M2,30,300
     2 ,W5,M2,30,300
    9,W6,M2,30,300
    """
  report = """
    W1: rejected: segment M2 would hold 2905.976 mm², over its rated fill of 2200 mm²
    W2: drawn
    W3: drawn
    W4: rejected: segment M2 would hold 2827.436 mm², over its rated fill of 2200 mm²
    W5: drawn
    W6: drawn
    """
  expect_report(narrow_direct_way, schedule, report, exit_code: 1)
}

test "no priority gets a cable past a tight fitting, or into a full segment" with scenarios {
  rows = """
    W1,R * D,48,400,5
    W2,R M1 M2 M3 D,48,400,5
    W3,R M1 M2 M3 D,48,576,1
    W4,M2,60,400,1
    W5,R * D,8,96,
    W6,N1 * N3,20,240,1
    """
  report = """
    W1: drawn: R M1 N1 N2 N3 D (37000 mm)
    W2: drawn
    W3: rejected: fitting F2 has radius 450 mm, under the cable's minimum of 576 mm (straight through, M2 to M3)
    W4: rejected: segment M2 would hold 2827.434 mm², over its rated fill of 2200 mm²
    W5: drawn: R M1 M2 M3 D (25000 mm)
    W6: drawn: N1 M2 M3 N3 (24000 mm)
    """
  expect_report(narrow_direct_way, header_with_priority + rows, report, exit_code: 1)
}

test "no priority lets an open cable take the room that a typed one needs" with scenarios {
  rows = """
    W1,R M1 M2 M3 D,30,300,
    W2,R * D,48,400,1
    W3,M1 * M2,48,400,1
    """
  report = """
    W1: drawn
    W2: drawn: R M1 N1 N2 N3 D (37000 mm)
    W3: rejected: on route M1 M2, segment M2 would hold 2516.417 mm², over its rated fill of 2200 mm²
    """
  expect_report(narrow_direct_way, header_with_priority + rows, report, exit_code: 1)
}

test "an open cable that has no room in its own turn isn't told of later cables" with scenarios {
  rows = """
    W1,M2,8,96,
    W2,M1 * M2,48,400,1
    W3,M1 * M2,48,400,2
    """
  report = """
    W1: drawn
    W2: drawn: M1 M2 (12000 mm)
    W3: rejected: on route M1 M2, segment M2 would hold 3619.116 mm², over its rated fill of 2200 mm²
    """
  expect_report(narrow_direct_way, header_with_priority + rows, report, exit_code: 1)
}

test "inside a longer route, a * between two of the same id may be a loop" with scenarios {
  rows = "W1,R M1 * M1 R,20,240,3\nW2,R M1 * M1 M2,20,240,3\n"
  report = "W1: drawn: R M1 M2 M3 N3 N2 N1 M1 R (54400 mm)\nW2: drawn: R M1 M2 (15200 mm)"
  expect_report(narrow_direct_way, header_with_priority + rows, report, exit_code: 0)
}

test "the same priority on every row changes nothing that's written" with scenarios {
  rows = ["W1,R * D,48,400", "W2,M2,30,300", "W3,R * D,20,240", "W4,M2,48,400", "W5,R D,8,96"]
  with_files(narrow_direct_way, header + rows.join("\n"), () => {
    plain = run_command("trays cables -o plain.svg --pull-list plain.csv")
    expect plain.stderr == "3 cables drawn, 2 rejected\n"

    priority = each("", "1", "99")
    write_file("cables", header_with_priority + rows.map(row => "{row},{priority}\n").join(""))
    expect run_command("trays cables -o iso.svg --pull-list pull.csv") == plain
    expect read_file("iso.svg") == read_file("plain.svg")
    expect read_file("pull.csv") == read_file("plain.csv")
  })
}

test "ditto marks that would hide a cable refuse the schedule" with scenarios {
  in_last_column = """
    id,route,diameter,min_bend_radius,note
    W1,A,10,240,power
    W2,A,10,240,"
    W3,A,60,240,"
    W4,A,10,240,control
    """
  before_the_sizes = """
    id,from,route,diameter,min_bend_radius
    W1,MCC,A,10,240
    W2,",A,10,240
    W3,",A,60,240
    W4,MCC,A,10,240
    """
  with_files(one_tray, each(in_last_column, before_the_sizes), () => {
    expect run_command("trays cables -o iso.svg --pull-list pull.csv") == CommandResult {
      exit_code: 2,
      stderr: "tray-iso: cables:3: a quote joins this row to a later line that looks like a cable\n",
    }

    expect read_file("iso.svg") is none and read_file("pull.csv") is none
  })
}

test "a quoted cell may hold line breaks" with scenarios {
  schedule = [
    "service,id,route,diameter,min_bend_radius,note",
    "\"Pump 1\nstandby\",W1,A,10,240,\"pull with\nW2, W3, W4, W5, W6, W7\"",
    "\"\"\"\",W2,A,10,240,\"2\"\" conduit\"",
    "Fan,W3,A,10,240,",
  ]
  with_files(one_tray, schedule.join("\n"), () => {
    expect run_command("trays cables -o iso.svg") == CommandResult {
      stdout: "W1: drawn\nW2: drawn\nW3: drawn\n",
      stderr: "3 cables drawn, 0 rejected\n",
    }
  })
}

// Changes one byte of a file, or cuts the file off there.
test "damaged input is refused or drawn, and never crashes" (
  is_trays: Bool,
  position: u16,
  new_byte: u8?,
) with scenarios {
  rows = "W1,A B C R U V,10.5,200\n\"W2\",C D,20,700\nW3,A * R * V,5,200\n"
  var damaged = concat([if is_trays { copy plant_text } else { header + rows }])
  index = Int(position) % damaged.size
  if new_byte is some(byte) { damaged[index] = byte } else { damaged.truncate(index) }

  with_files(plant_text, header + rows, () => {
    write_file(if is_trays { "trays" } else { "cables" }, damaged)
    exit_code = run_command("trays cables -o iso.svg").exit_code
    expect exit_code is 0 | 1 | 2
    expect (read_file("iso.svg") is none) == (exit_code == 2)
  })
}
