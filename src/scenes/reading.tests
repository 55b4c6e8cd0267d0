// Tests which input files are read, and which are refused.
import server/scenarios { CommandResult, read_file, run_command, write_file }
import ../helpers { header, header_with_priority, narrow_direct_way, one_tray, plant_text }
import ../main { with_files }

test "a fitting after a comment and a soft line break isn't overlooked" with scenarios {
  trays = plant_text.replace("fitting TEE", "# The drop\u{2028}fitting TEE")
  with_files(trays, header + "W1,B C,10,900\n", () => {
    expect run_command("trays cables -o iso.svg") == CommandResult {
      exit_code: 2,
      stderr: "tray-iso: trays:9: the line has a break in it (U+2028) that isn't an LF\n",
    }
  })
}

test "a segment can't be named *" with scenarios {
  trays = plant_text.replace("segment B", "segment *")
  with_files(trays, header + "W1,A,20,240\n", () => {
    expect run_command("trays cables -o iso.svg") == CommandResult {
      exit_code: 2,
      stderr: "tray-iso: trays:2: a segment can't be named *, which stands for any segments in a route\n",
    }
  })
}

test "a no-break space, or any other, counts as a space in both files" with scenarios {
  gap = each("\u{a0}", "\u{202f}", "\u{3000}")
  with_files(plant_text, header + "W1,A B{gap},10,100\nW2{gap},A{gap}B,10,100\n", () => {
    expect run_command("trays cables -o iso.svg").stdout == "W1: drawn\nW2: drawn\n"

    write_file("trays", plant_text.replace(" ", gap))
    write_file("cables", (header + "W1,A B,10,100\n,,\n").replace(",", "{gap},{gap}"))
    expect run_command("trays cables -o iso.svg").stdout == "W1: drawn\n"
  })
}

test "two columns whose names differ only in case refuse the schedule" with scenarios {
  with_files(one_tray, "id,route,diameter,min_bend_radius,Diameter\nW1,A,20,240,25\n", () => {
    expect run_command("trays cables -o iso.svg") == CommandResult {
      exit_code: 2,
      stderr: "tray-iso: cables:1: two columns have the same name\n",
    }
  })
}

test "a bad priority refuses the schedule, and nothing is written" with scenarios {
  rows = "W1,R * D,20,240,1\nW2,{each("R * D,20,240,0", "R M1,20,240,high")}\n"
  with_files(narrow_direct_way, header_with_priority + rows, () => {
    expect run_command("trays cables -o iso.svg --pull-list pull.csv") == CommandResult {
      exit_code: 2,
      stderr: "tray-iso: cables:3: priority: must be a whole number from 1 to 99, or blank\n",
    }

    expect read_file("iso.svg") is none and read_file("pull.csv") is none
  })
}

test "ditto marks that would hide a cable refuse the schedule" with scenarios {
  in_last_column = """
    id,route,diameter,min_bend_radius,note
    W1,A,10,240,power
    W2,A,10,240,"
    W3,A,60,240,"
    W4,A,10,240,control
    """
  before_the_sizes = """
    id,from,route,diameter,min_bend_radius
    W1,MCC,A,10,240
    W2,",A,10,240
    W3,",A,60,240
    W4,MCC,A,10,240
    """
  with_files(one_tray, each(in_last_column, before_the_sizes), () => {
    expect run_command("trays cables -o iso.svg --pull-list pull.csv") == CommandResult {
      exit_code: 2,
      stderr: "tray-iso: cables:3: a quote joins this row to a later line that looks like a cable\n",
    }

    expect read_file("iso.svg") is none and read_file("pull.csv") is none
  })
}

test "one line that looks like a cable refuses the schedule, in a quoted cell or the header"
    with scenarios {
  in_cell = """
    id,route,diameter,min_bend_radius,note
    W1,A,10,240,power
    "W2, east",A,10,240,"
    W3,A,60,240,"
    """
  in_header = """
    id,route,diameter,min_bend_radius,"
    W1,A,60,240,"
    W2,A,10,240,power
    """
  (schedule, line) = each((in_cell, 3), (in_header, 1))
  with_files(one_tray, "{schedule}\n", () => {
    expect run_command("trays cables -o iso.svg") == CommandResult {
      exit_code: 2,
      stderr: "tray-iso: cables:{line}: a quote joins this row to a later line that looks like a cable\n",
    }
  })
}

test "a quoted cell may hold line breaks" with scenarios {
  schedule = [
    "service,id,route,diameter,min_bend_radius,note",
    "\"Pump 1\nstandby\",W1,A,10,240,\"pull with\nW2, W3, W4, W5, W6, W7\"",
    "\"\"\"\",W2,A,10,240,\"2\"\" conduit\"",
    "Fan,W3,A,10,240,",
  ]
  with_files(one_tray, schedule.join("\n"), () => {
    expect run_command("trays cables -o iso.svg") == CommandResult {
      stdout: "W1: drawn\nW2: drawn\nW3: drawn\n",
      stderr: "3 cables drawn, 0 rejected\n",
    }
  })
}

// Changes one byte of a file, or cuts the file off there.
test "damaged input is refused or drawn, and never crashes" (
  is_trays: Bool,
  position: u16,
  new_byte: u8?,
) with scenarios {
  rows = "W1,A B C R U V,10.5,200\n\"W2\",C D,20,700\nW3,A * R * V,5,200\n"
  var damaged = concat([if is_trays { copy plant_text } else { header + rows }])
  index = Int(position) % damaged.size
  if new_byte is some(byte) { damaged[index] = byte } else { damaged.truncate(index) }

  with_files(plant_text, header + rows, () => {
    write_file(if is_trays { "trays" } else { "cables" }, damaged)
    exit_code = run_command("trays cables -o iso.svg").exit_code
    expect exit_code is 0 | 1 | 2
    expect (read_file("iso.svg") is none) == (exit_code == 2)
  })
}
