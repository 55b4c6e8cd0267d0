// Tests what gets a warning, and that a warning changes nothing else.
import server/scenarios { CommandResult, read_file, run_command, write_file }
import ../helpers { header, one_tray, plant_text }
import ../main { expect_report, with_files }

test "a warning goes to standard error and on the drawing, and changes no verdict" with scenarios {
  trays = plant_text.replace("radius 300", "radius 2700")
  warning =
    "warning: segment R is 3000 mm long, but its fittings need 3150 mm to turn at their radii"
  rows = "W1,C R,10,100\n"
  expect_report(trays, header + rows, "W1: drawn", exit_code: 0, tray_warnings: [warning])
}

test "a riser that's too short for its fittings gets only a warning" with scenarios {
  trays = """
    segment A from 0,0,3000 to 3000,0,3000 width 300 fill 9000
    segment R from 3000,0,3000 to 3000,0,3500 width 300 fill 9000
    segment B from 3000,0,3500 to 6000,0,3500 width 300 fill 9000
    fitting F1 at 3000,0,3000 radius 600
    fitting F2 at 3000,0,3500 radius 600
    """
  warning =
    "warning: segment R is 500 mm long, but its fittings need 1200 mm to turn at their radii"
  rows = "W1,A R B,50,600\n"
  expect_report(trays, header + rows, "W1: drawn", exit_code: 0, tray_warnings: [warning])
}

test "a crotch never makes a segment too short, even if a route goes that way" with scenarios {
  trays = """
    segment A from 0,0,4000 to 6000,0,4000 width 300 fill 9000
    segment B from 6000,0,4000 to 12000,0,4000 width 300 fill 9000
    segment RAMP from 6000,0,4000 to 12000,0,3000 width 300 fill 9000
    fitting T at 6000,0,4000 radius 600
    """
  with_files(trays, header + "W1,A B,10,100\nW2,A RAMP,10,100\nW3,B RAMP,10,601\n", () => {
    expect run_command("trays cables -o iso.svg").stderr == "2 cables drawn, 1 rejected\n"

    write_file("cables", header + "W3,{each("B RAMP", "RAMP B")},10,600\n")
    expect run_command("trays cables -o iso.svg").stderr == "0 cables drawn, 1 rejected\n"
  })
}

test "a tray that's entered twice gets a warning, and keeps its room" with scenarios {
  trays = """
    segment A from 0,0,0 to 3000,0,0 width 300 fill 9000
    segment B from 3000,0,0 to 6000,0,0 width 300 fill 2000
    segment B2 from 3000,0,0 to 6000,0,0 width 300 fill 2000
    segment C from 6000,0,0 to 9000,0,0 width 300 fill 9000
    """
  rows = "W1,A * C,48,400\nW2,A * C,48,400\n"
  report = "W1: drawn: A B C (9000 mm)\nW2: drawn: A B2 C (9000 mm)"
  warning = "warning: segment B2 overlaps B, so their room is counted twice"
  expect_report(trays, header + rows, report, exit_code: 0, tray_warnings: [warning])
}

test "a run that's split with its old line left in gets warnings" with scenarios {
  trays = """
    segment M1 from 0,0,0 to 4000,0,3000 width 300 fill 2000
    segment M from 0,0,0 to 12000,0,9000 width 300 fill 2000
    segment M2 from 12000,0,9000 to 4000,0,3000 width 300 fill 2000
    """
  rows = "W1,M,48,400\nW2,M1 * M2,48,400\n"
  report = "W1: drawn\nW2: drawn: M1 M2 (15000 mm)"
  both = [
    "warning: segment M overlaps M1, so their room is counted twice",
    "warning: segment M2 overlaps M, so their room is counted twice",
  ]
  expect_report(trays, header + rows, report, exit_code: 0, tray_warnings: both)
}

test "a misnamed priority column gets a warning, and is still ignored" with scenarios {
  schedule = "id,route,diameter,min_bend_radius,Priority No\nW1,A,20,240,\nFEED,A,48,400,1\n"
  with_files(one_tray, schedule, () => {
    expect run_command("trays cables -o iso.svg") == CommandResult {
      exit_code: 1,
      stdout: "W1: drawn\nFEED: rejected: segment A would hold 2123.718 mm², over its rated fill of 2000 mm²\n",
      stderr: "warning: column 5 is ignored, since its name isn't just priority\n1 cable drawn, 1 rejected\n",
    }
  })
}

table ExtraColumn | text: Str          | is_near_miss: Bool {
  blank           | ""                 | false
  prior           | "Prior"            | false
  numbered        | "Priority No"      | true
  joined          | "cablePRIORITY_2"  | true
  hidden          | "priority\u{200b}" | true
}

test "the first near miss of priority is named if there's no such column, and nothing else changes" (
  before: [ExtraColumn; 2],
  after: [ExtraColumn; 2],
  has_priority: Bool,
) with scenarios {
  names = "id,route,diameter,min_bend_radius,{if has_priority { " Priority " } else { "note" }}"
  rows = ["W1,A,20,240,", "FEED,A,48,400,1"]
  with_files(one_tray, "{names}\n{rows.join("\n")}", () => {
    plain = run_command("trays cables -o plain.svg --pull-list plain.csv")
    expect plain.stderr == "1 cable drawn, 1 rejected\n"

    wider = "{before[0].text},{before[1].text},{names},{after[0].text},{after[1].text}\n"
    write_file("cables", wider + rows.map(row => "x,7,{row},x,7\n").join(""))
    extras = [(1, before[0]), (2, before[1]), (8, after[0]), (9, after[1])]
    warning: Text = match extras.first_where(((_, extra)) => extra.is_near_miss) {
      some((column, _)) if not has_priority =>
        "warning: column {column} is ignored, since its name isn't just priority\n"
      else => ""
    }

    expect run_command("trays cables -o iso.svg --pull-list pull.csv")
      == CommandResult { ..plain, stderr: warning + plain.stderr }
    expect read_file("iso.svg") == read_file("plain.svg")
    expect read_file("pull.csv") == read_file("plain.csv")
  })
}

test "warnings come in order, and only those about the trays are on the drawing" with scenarios {
  trays = """
    segment A from 0,0,0 to 3000,0,0 width 300 fill 9000
    segment OLD from 1000,0,0 to 2000,0,0 width 300 fill 9000
    segment R from 3000,0,0 to 3000,0,400 width 300 fill 9000
    fitting F at 3000,0,0 radius 600
    """
  schedule = "CablePriority,id,route,diameter,min_bend_radius,Priority No\nhigh,W1,A R,20,240,0\n"
  messages = """
    warning: segment R is 400 mm long, but its fittings need 600 mm to turn at their radii
    warning: segment OLD overlaps A, so their room is counted twice
    warning: column 1 is ignored, since its name isn't just priority
    1 cable drawn, 0 rejected
    """
  with_files(trays, schedule, () => {
    expect run_command("trays cables -o iso.svg")
      == CommandResult { stdout: "W1: drawn\n", stderr: "{messages}\n" }
    expect read_file("iso.svg") is some(svg)
      and svg.count("warning: segment") == 2
      and not svg.contains("warning: column")
  })
}
