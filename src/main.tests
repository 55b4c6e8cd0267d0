// These tests run the real main on a simulated machine. Here are its exit codes, and scenes/ has a
// file for each other subject.
import server/scenarios { CommandResult, read_file, run_command, write_file }
import ./helpers { header, header_with_priority, narrow_direct_way, one_tray, plant_text, two_ways }

// Plays the scene on a machine that has two files, named `trays` and `cables`.
pub fn with_files(trays: Str, schedule: Str, scene: fn()) {
  scenarios.run(main, autostart: false, () => {
    write_file("trays", trays)
    write_file("cables", schedule)
    scene()
  })
}

// Checks all that one run prints, and that the drawing has each warning once.
pub fn expect_report(
  trays: Str,
  schedule: Str,
  report: Str,
  exit_code: Int,
  tray_warnings: [Str] = [],
) {
  (drawn, rejected) = (report.count(": drawn"), report.count(": rejected: "))
  summary = "{drawn.with_noun("cable", "cables")} drawn, {rejected} rejected\n"
  with_files(trays, schedule, () => {
    expect run_command("trays cables -o iso.svg") == CommandResult {
      exit_code,
      stdout: "{report}\n",
      stderr: tray_warnings.map(warning => "{warning}\n").join("") + summary,
    }

    expect read_file("iso.svg") is some(svg)
      and tray_warnings.all(warning => svg.count(warning) == 1)
  })
}

test "it exits with 0 if every cable is drawn" with scenarios {
  with_files(plant_text, header + "W1,A B C R,10,450\n", () => {
    expect run_command("trays cables -o iso.svg")
      == CommandResult { stdout: "W1: drawn\n", stderr: "1 cable drawn, 0 rejected\n" }
    expect read_file("iso.svg") is some(svg)
      and svg.starts_with("<svg ")
      and svg.ends_with("</svg>\n")
  })
}

test "it exits with 1 if a cable is rejected" with scenarios {
  with_files(plant_text, header + "W1,A C,10,100\nW2,A B,10,100\n", () => {
    expect run_command("trays cables -o iso.svg") == CommandResult {
      exit_code: 1,
      stdout: "W1: rejected: A doesn't connect to C\nW2: drawn\n",
      stderr: "1 cable drawn, 1 rejected\n",
    }
  })
}

test "it exits with 2 if a file is missing or malformed" with scenarios {
  with_files(plant_text, header + "W1,A,10,100\nW1,B,10,100\n", () => {
    expect run_command("trays cables -o iso.svg") == CommandResult {
      exit_code: 2,
      stderr: "tray-iso: cables:3: W1 is already the id on line 2\n",
    }

    expect run_command("cables trays -o iso.svg") == CommandResult {
      exit_code: 2,
      stderr: "tray-iso: cables:1: a line must begin with segment or fitting\n",
    }

    expect run_command("trays x -o iso.svg")
      == CommandResult { exit_code: 2, stderr: "tray-iso: x: no such file or folder\n" }
    expect read_file("iso.svg") is none
  })
}

test "the drawing never replaces an input" with scenarios {
  with_files(plant_text, header, () => {
    expect run_command("trays cables -o {each("./trays", "cables")}").exit_code == 2
    expect read_file("trays") == plant_text and read_file("cables") == header
  })
}

test "it exits with 3 if the drawing can't be saved" with scenarios {
  with_files(plant_text, header + "W1,A,10,100\n", () => {
    result = run_command("trays cables -o nowhere/iso.svg")
    expect result.exit_code == 3 and result.stdout == ""
    expect result.stderr.starts_with("tray-iso: the drawing wasn't saved: ")
  })
}

test "typed routes get room first, and an open one goes around a full segment" with scenarios {
  trays = two_ways
    .replace("12000,0,5000 width 450 fill 9000", "12000,0,5000 width 450 fill 2600")
    .replace(
      "to 6000,6000,5000 width 450 fill 9000\nfitting G2",
      "to 6000,6000,5000 width 450 fill 1300\nfitting G2",
    )
  rows = """
    W1,R * D,40,400
    W2,R * D,40,400
    W3,R * D,40,400
    W4,R * D,10,100
    W5,R M1 M2 M3 D,40,400
    W6,R * D,40,480
    """
  report = """
    W1: drawn: R M1 M2 M3 D (25000 mm)
    W2: drawn: R M1 N1 N2 N3 D (37000 mm)
    W3: rejected: on route R M1 M2 M3 D, segment M2 would hold 3769.914 mm², over its rated fill of 2600 mm²
    W4: drawn: R M1 M2 M3 D (25000 mm)
    W5: drawn
    W6: rejected: on route R M1 N1 N2 N3 D, segment N2 would hold 2513.276 mm², over its rated fill of 1300 mm²
    """
  expect_report(trays, header + rows, report, exit_code: 1)
}

test "a cable with no way is told what to change" with scenarios {
  trays = """
    segment A from 0,0,5000 to 6000,0,5000 width 300 fill 9000
    segment B from 6000,0,5000 to 12000,0,5000 width 300 fill 9000
    segment RAMP from 6000,0,5000 to 10000,0,1000 width 300 fill 9000
    fitting Y at 6000,0,5000 radius 600
    segment C from 12000,0,5000 to 12000,4000,5000 width 300 fill 9000
    segment X from 0,9000,5000 to 6000,9000,5000 width 300 fill 9000
    """
  rows = """
    W1,B * RAMP,20,240
    W2,A * C,20,240
    W3,A * X,20,240
    W4,A * RAMP * B,20,240
    W5,A * Q * P,20,240
    W6,Q *,20,240
    W7,A * * B,20,240
    W8,A C,20,240
    W9,A * RAMP,20,240
    """
  report = """
    W1: rejected: on route B RAMP, the route crosses the crotch of fitting Y (135° elevation change, B to RAMP)
    W2: rejected: on route A B C, B meets C at 90° with no fitting
    W3: rejected: no run of trays matches A * X
    W4: rejected: no run of trays matches A * RAMP * B
    W5: rejected: there is no segment Q
    W6: rejected: a * needs a segment on each side
    W7: rejected: a * needs a segment on each side
    W8: rejected: A doesn't connect to C
    W9: drawn: A RAMP (11657 mm)
    """
  expect_report(trays, header + rows, report, exit_code: 1)
}

test "lengths are rounded up, and a tie goes by the order of the tray file" with scenarios {
  trays = """
    segment IN from 0,0,1000 to 0,0,5000 width 300 fill 9000
    segment S2 from 5999.5,0,5000 to 5999.5,6000,5000 width 300 fill 9000
    segment W from 0,0,5000 to 0,6000,5000 width 300 fill 400
    segment S1 from 0,0,5000 to 5999.5,0,5000 width 300 fill 9000
    segment N1 from 0,6000,5000 to 3000,6000,5000 width 300 fill 9000
    segment N2 from 3000,6000,5000 to 5999.5,6000,5000 width 300 fill 9000
    segment OUT from 5999.5,6000,5000 to 5999.5,6000,1000 width 300 fill 9000
    fitting F1 at 0,0,5000 radius 600
    fitting F2 at 5999.5,0,5000 radius 600
    fitting F3 at 0,6000,5000 radius 600
    fitting F4 at 5999.5,6000,5000 radius 600
    """
  rows = """
    W1,OUT * IN,20,240
    W2,IN * OUT,20,240
    W3,IN * OUT,20,240
    """
  report = """
    W1: drawn: OUT S2 S1 IN (20000 mm)
    W2: drawn: IN W N1 N2 OUT (20000 mm)
    W3: drawn: IN S1 S2 OUT (20000 mm)
    """
  expect_report(trays, header + rows, report, exit_code: 0)
}

test "a route may pass a segment again, and is rejected if that overfills it" with scenarios {
  trays = """
    segment A from 0,0,5000 to 6000,0,5000 width 300 fill 1000
    segment B from 6000,0,5000 to 12000,0,5000 width 300 fill 9000
    segment RAMP from 6000,0,5000 to 10000,0,1000 width 300 fill 9000
    fitting Y at 6000,0,5000 radius 600
    fitting T at 0,0,5000 radius 600
    segment L1 from 0,0,5000 to 0,4000,5000 width 300 fill 9000
    fitting E1 at 0,4000,5000 radius 600
    segment L2 from 0,4000,5000 to -4000,4000,5000 width 300 fill 9000
    fitting E2 at -4000,4000,5000 radius 600
    segment L3 from -4000,4000,5000 to -4000,0,5000 width 300 fill 9000
    fitting E3 at -4000,0,5000 radius 600
    segment L4 from -4000,0,5000 to 0,0,5000 width 300 fill 9000
    """
  rows = """
    W1,B * RAMP,20,240
    W2,B * RAMP,20,240
    W3,A * RAMP,20,240
    """
  report = """
    W1: drawn: B A L1 L2 L3 L4 A RAMP (39657 mm)
    W2: rejected: on route B A L1 L2 L3 L4 A RAMP, segment A would hold 1256.64 mm², over its rated fill of 1000 mm²
    W3: drawn: A RAMP (11657 mm)
    """
  expect_report(trays, header + rows, report, exit_code: 1)
}

test "a feeder with a priority gets room before the rows above it" with scenarios {
  rows = """
    W1,R M1 M2 M3 D,20,240,
    W2,R M1 M2 M3 D,20,240,
    W3,R M1 M2 M3 D,48,400,1
    W4,R M1 M2 M3 D,8,96,
    """
  report = """
    W1: drawn
    W2: rejected: segment M2 would hold 2437.878 mm², over its rated fill of 2200 mm²
    W3: drawn
    W4: drawn
    """
  expect_report(narrow_direct_way, header_with_priority + rows, report, exit_code: 1)
}

test "a rejection counts the cables that got room before it, by priority" with scenarios {
  schedule = """
     Priority ,id,route,diameter,min_bend_radius
    ,W1,M2,30,300
    99,W2,M2,10,100
    10,W3,M2,30,300
    10,W4,M2,30,300
     2 ,W5,M2,30,300
    9,W6,M2,30,300
    """
  report = """
    W1: rejected: segment M2 would hold 2905.976 mm², over its rated fill of 2200 mm²
    W2: drawn
    W3: drawn
    W4: rejected: segment M2 would hold 2827.436 mm², over its rated fill of 2200 mm²
    W5: drawn
    W6: drawn
    """
  expect_report(narrow_direct_way, schedule, report, exit_code: 1)
}

test "no priority gets a cable past a tight fitting, or into a full segment" with scenarios {
  rows = """
    W1,R * D,48,400,5
    W2,R M1 M2 M3 D,48,400,5
    W3,R M1 M2 M3 D,48,576,1
    W4,M2,60,400,1
    W5,R * D,8,96,
    W6,N1 * N3,20,240,1
    """
  report = """
    W1: drawn: R M1 N1 N2 N3 D (37000 mm)
    W2: drawn
    W3: rejected: fitting F2 has radius 450 mm, under the cable's minimum of 576 mm (straight through, M2 to M3)
    W4: rejected: segment M2 would hold 2827.434 mm², over its rated fill of 2200 mm²
    W5: drawn: R M1 M2 M3 D (25000 mm)
    W6: drawn: N1 M2 M3 N3 (24000 mm)
    """
  expect_report(narrow_direct_way, header_with_priority + rows, report, exit_code: 1)
}

test "no priority lets an open cable take the room that a typed one needs" with scenarios {
  rows = """
    W1,R M1 M2 M3 D,30,300,
    W2,R * D,48,400,1
    W3,M1 * M2,48,400,1
    """
  report = """
    W1: drawn
    W2: drawn: R M1 N1 N2 N3 D (37000 mm)
    W3: rejected: on route M1 M2, segment M2 would hold 2516.417 mm², over its rated fill of 2200 mm²
    """
  expect_report(narrow_direct_way, header_with_priority + rows, report, exit_code: 1)
}

test "an open cable that has no room in its own turn isn't told of later cables" with scenarios {
  rows = """
    W1,M2,8,96,
    W2,M1 * M2,48,400,1
    W3,M1 * M2,48,400,2
    """
  report = """
    W1: drawn
    W2: drawn: M1 M2 (12000 mm)
    W3: rejected: on route M1 M2, segment M2 would hold 3619.116 mm², over its rated fill of 2200 mm²
    """
  expect_report(narrow_direct_way, header_with_priority + rows, report, exit_code: 1)
}

test "inside a longer route, a * between two of the same id may be a loop" with scenarios {
  rows = "W1,R M1 * M1 R,20,240,3\nW2,R M1 * M1 M2,20,240,3\n"
  report = "W1: drawn: R M1 M2 M3 N3 N2 N1 M1 R (54400 mm)\nW2: drawn: R M1 M2 (15200 mm)"
  expect_report(narrow_direct_way, header_with_priority + rows, report, exit_code: 0)
}

test "the same priority on every row changes nothing that's written" with scenarios {
  rows = ["W1,R * D,48,400", "W2,M2,30,300", "W3,R * D,20,240", "W4,M2,48,400", "W5,R D,8,96"]
  with_files(narrow_direct_way, header + rows.join("\n"), () => {
    plain = run_command("trays cables -o plain.svg --pull-list plain.csv")
    expect plain.stderr == "3 cables drawn, 2 rejected\n"

    priority = each("", "1", "99")
    write_file("cables", header_with_priority + rows.map(row => "{row},{priority}\n").join(""))
    expect run_command("trays cables -o iso.svg --pull-list pull.csv") == plain
    expect read_file("iso.svg") == read_file("plain.svg")
    expect read_file("pull.csv") == read_file("plain.csv")
  })
}
