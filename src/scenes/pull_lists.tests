// Tests saving a pull list, and using it as the next schedule.
import server/scenarios { CommandResult, read_file, run_command, write_file }
import ../helpers {
  header, header_with_priority, narrow_direct_way, one_tray, plant_text, two_ways,
}
import ../main { with_files }

test "a pull list is saved with the drawing, even if a cable is rejected" with scenarios {
  with_files(plant_text, header + "W1,A C,10,100\nW2,A  B,10.50,100.0\n", () => {
    expect run_command("trays cables -o iso.svg --pull-list pull.csv").exit_code == 1
    expect read_file("pull.csv")
      == "id,route,diameter,min_bend_radius,length,priority\nW2,A B,10.5,100,6000,1\n"
  })
}

test "nothing is written if the pull list is an input or the drawing" with scenarios {
  with_files(plant_text, header + "W1,A,10,100\n", () => {
    name = each("trays", "./cables", "iso.svg", "./iso.svg")
    result = run_command("trays cables -o iso.svg --pull-list {name}")
    expect result.exit_code == 2 and result.stdout == "" and result.stderr.contains(name)
    expect read_file("trays") == plant_text and read_file("cables") == header + "W1,A,10,100\n"
    expect read_file("iso.svg") is none
  })
}

test "no pull list is saved without the drawing" with scenarios {
  with_files(plant_text, header + "W1,A,10,100\n", () => {
    expect run_command("trays cables -o trays --pull-list pull.csv").exit_code == 2
    expect run_command("trays cables -o nowhere/iso.svg --pull-list pull.csv").exit_code == 3
    expect read_file("pull.csv") is none
  })
}

test "it exits with 3 if the pull list can't be saved" with scenarios {
  with_files(plant_text, header + "W1,A,10,100\n", () => {
    result = run_command("trays cables -o iso.svg --pull-list nowhere/pull.csv")
    expect result.exit_code == 3 and result.stdout == ""
    expect result.stderr.starts_with("tray-iso: the pull list wasn't saved: ")
  })
}

test "open routes are found, and their pull list is the next schedule" with scenarios {
  rows = """
    W1,R * D,20,240
    W2,R * D,48,576
    W3,D * N2 * R,12.5,100
    W4,R M1 M2,20,240
    W5,R * D,80,960
    W6,M2 * M2,20,240
    W7,R * M1,20,240
    W8,R M1 N1 * M3,20,240
    """
  report = """
    W1: drawn: R M1 M2 M3 D (25000 mm)
    W2: drawn: R M1 N1 N2 N3 D (37000 mm)
    W3: drawn: D N3 N2 N1 M1 R (37000 mm)
    W4: drawn
    W5: rejected: on route R M1 M2 M3 D, fitting F1 has radius 900 mm, under the cable's minimum of 960 mm (90° elevation change, R to M1)
    W6: drawn: M2 (6000 mm)
    W7: drawn: R M1 (9200 mm)
    W8: drawn: R M1 N1 N2 N3 M3 (39200 mm)
    """
  pull_list = """
    id,route,diameter,min_bend_radius,length,priority
    W1,R M1 M2 M3 D,20,240,25000,1
    W2,R M1 N1 N2 N3 D,48,576,37000,1
    W3,D N3 N2 N1 M1 R,12.5,100,37000,1
    W4,R M1 M2,20,240,15200,1
    W6,M2,20,240,6000,1
    W7,R M1,20,240,9200,1
    W8,R M1 N1 N2 N3 M3,20,240,39200,1
    """
  with_files(two_ways, header + rows, () => {
    expect run_command("trays cables -o iso.svg --pull-list pull.csv") == CommandResult {
      exit_code: 1,
      stdout: "{report}\n",
      stderr: "7 cables drawn, 1 rejected\n",
    }

    expect read_file("pull.csv") == "{pull_list}\n"

    again = run_command("trays pull.csv -o again.svg")
    expect again.exit_code == 0
    expect again.stdout == [1, 2, 3, 4, 6, 7, 8].map(n => "W{n}: drawn\n").join("")
  })
}

test "open routes go by priority, and the pull list keeps the schedule's order" with scenarios {
  rows = """
    W1,R * D,20,240,
    W2,R * D,20,240,2
    W3,R * D,8,96,
    W4,R * D,48,400,1
    """
  report = """
    W1: drawn: R M1 N1 N2 N3 D (37000 mm)
    W2: drawn: R M1 M2 M3 D (25000 mm)
    W3: drawn: R M1 M2 M3 D (25000 mm)
    W4: drawn: R M1 M2 M3 D (25000 mm)
    """
  pull_list = """
    id,route,diameter,min_bend_radius,length,priority
    W1,R M1 N1 N2 N3 D,20,240,37000,1
    W2,R M1 M2 M3 D,20,240,25000,1
    W3,R M1 M2 M3 D,8,96,25000,1
    W4,R M1 M2 M3 D,48,400,25000,1
    """
  with_files(narrow_direct_way, header_with_priority + rows, () => {
    expect run_command("trays cables -o iso.svg --pull-list pull.csv")
      == CommandResult { stdout: "{report}\n", stderr: "4 cables drawn, 0 rejected\n" }
    expect read_file("pull.csv") == "{pull_list}\n"
    expect run_command("trays pull.csv -o again.svg") == CommandResult {
      stdout: "W1: drawn\nW2: drawn\nW3: drawn\nW4: drawn\n",
      stderr: "4 cables drawn, 0 rejected\n",
    }
  })
}

test "a new cable under a pull list doesn't displace one that's pulled" with scenarios {
  with_files(one_tray, header + "W1,A,20,240\n", () => {
    expect run_command("trays cables -o iso.svg --pull-list pull.csv").exit_code == 0
    list = "id,route,diameter,min_bend_radius,length,priority\nW1,A,20,240,6000,1\n"
    expect read_file("pull.csv") == list

    write_file("cables", list + "NEW,A,48,400,6000,1\n")
    expect run_command("trays cables -o iso.svg --pull-list pull.csv") == CommandResult {
      exit_code: 1,
      stdout: "W1: drawn\nNEW: rejected: segment A would hold 2123.718 mm², over its rated fill of 2000 mm²\n",
      stderr: "1 cable drawn, 1 rejected\n",
    }

    expect read_file("pull.csv") == list
  })
}

test "a pull list from before the priority column still reads" with scenarios {
  with_files(one_tray, "id,route,diameter,min_bend_radius,length\nW1,A,20,240,6000\n", () => {
    expect run_command("trays cables -o iso.svg")
      == CommandResult { stdout: "W1: drawn\n", stderr: "1 cable drawn, 0 rejected\n" }
  })
}
