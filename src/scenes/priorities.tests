// Tests how priorities decide which cables get room.
import server/scenarios { read_file, run_command, write_file }
import ../helpers { header, header_with_priority, narrow_direct_way }
import ../main { expect_report, with_files }

test "a feeder with a priority gets room before the rows above it" with scenarios {
  rows = """
    W1,R M1 M2 M3 D,20,240,
    W2,R M1 M2 M3 D,20,240,
    W3,R M1 M2 M3 D,48,400,1
    W4,R M1 M2 M3 D,8,96,
    """
  report = """
    W1: drawn
    W2: rejected: segment M2 would hold 2437.878 mm², over its rated fill of 2200 mm²
    W3: drawn
    W4: drawn
    """
  expect_report(narrow_direct_way, header_with_priority + rows, report, exit_code: 1)
}

test "a rejection counts the cables that got room before it, by priority" with scenarios {
  schedule = """
     Priority ,id,route,diameter,min_bend_radius
    ,W1,M2,30,300
    99,W2,M2,10,100
    10,W3,M2,30,300
    10,W4,M2,30,300
     2 ,W5,M2,30,300
    9,W6,M2,30,300
    """
  report = """
    W1: rejected: segment M2 would hold 2905.976 mm², over its rated fill of 2200 mm²
    W2: drawn
    W3: drawn
    W4: rejected: segment M2 would hold 2827.436 mm², over its rated fill of 2200 mm²
    W5: drawn
    W6: drawn
    """
  expect_report(narrow_direct_way, schedule, report, exit_code: 1)
}

test "no priority gets a cable past a tight fitting, or into a full segment" with scenarios {
  rows = """
    W1,R * D,48,400,5
    W2,R M1 M2 M3 D,48,400,5
    W3,R M1 M2 M3 D,48,576,1
    W4,M2,60,400,1
    W5,R * D,8,96,
    W6,N1 * N3,20,240,1
    """
  report = """
    W1: drawn: R M1 N1 N2 N3 D (37000 mm)
    W2: drawn
    W3: rejected: fitting F2 has radius 450 mm, under the cable's minimum of 576 mm (straight through, M2 to M3)
    W4: rejected: segment M2 would hold 2827.434 mm², over its rated fill of 2200 mm²
    W5: drawn: R M1 M2 M3 D (25000 mm)
    W6: drawn: N1 M2 M3 N3 (24000 mm)
    """
  expect_report(narrow_direct_way, header_with_priority + rows, report, exit_code: 1)
}

test "no priority lets an open cable take the room that a typed one needs" with scenarios {
  rows = """
    W1,R M1 M2 M3 D,30,300,
    W2,R * D,48,400,1
    W3,M1 * M2,48,400,1
    """
  report = """
    W1: drawn
    W2: drawn: R M1 N1 N2 N3 D (37000 mm)
    W3: rejected: on route M1 M2, segment M2 would hold 2516.417 mm², over its rated fill of 2200 mm²
    """
  expect_report(narrow_direct_way, header_with_priority + rows, report, exit_code: 1)
}

test "an open cable that has no room at its own place isn't told of later cables" with scenarios {
  rows = """
    W1,M2,8,96,
    W2,M1 * M2,48,400,1
    W3,M1 * M2,48,400,2
    """
  report = """
    W1: drawn
    W2: drawn: M1 M2 (12000 mm)
    W3: rejected: on route M1 M2, segment M2 would hold 3619.116 mm², over its rated fill of 2200 mm²
    """
  expect_report(narrow_direct_way, header_with_priority + rows, report, exit_code: 1)
}

test "a tray that's sized to what it would hold may still be too small" with scenarios {
  trays = """
    segment A from 0,0,0 to 6000,0,0 width 300 fill 2000
    segment B from 0,3000,0 to 6000,3000,0 width 300 fill 2828
    """
  rows = """
    W1,A,20,240,
    FEED1,A * A,60,400,1
    W2,B,20,240,
    FEED2,B * B,60,400,01
    """
  report = """
    W1: drawn
    FEED1: rejected: on route A, segment A would hold 2827.434 mm², over its rated fill of 2000 mm²
    W2: drawn
    FEED2: rejected: on route B, segment B would hold 3141.594 mm², over its rated fill of 2828 mm²
    """
  expect_report(trays, header_with_priority + rows, report, exit_code: 1)
}

test "the same priority on every row changes nothing that's written" with scenarios {
  rows = ["W1,R * D,48,400", "W2,M2,30,300", "W3,R * D,20,240", "W4,M2,48,400", "W5,R D,8,96"]
  with_files(narrow_direct_way, header + rows.join("\n"), () => {
    plain = run_command("trays cables -o plain.svg --pull-list plain.csv")
    expect plain.stderr == "3 cables drawn, 2 rejected\n"

    priority = each("", "1", "99")
    write_file("cables", header_with_priority + rows.map(row => "{row},{priority}\n").join(""))
    expect run_command("trays cables -o iso.svg --pull-list pull.csv") == plain
    expect read_file("iso.svg") == read_file("plain.svg")
    expect read_file("pull.csv") == read_file("plain.csv")
  })
}
