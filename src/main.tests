// These tests run the real main on a simulated machine.
import server/scenarios { CommandResult, read_file, run_command, write_file }
import ./helpers { plant_text }

const header = "id,route,diameter,min_bend_radius\n"

fn with_schedule(rows: Str, scene: fn()) {
  scenarios.run(main, autostart: false, () => {
    write_file("trays", plant_text)
    write_file("cables", header + rows)
    scene()
  })
}

test "it exits with 0 if every cable is drawn" with scenarios {
  with_schedule("W1,A B C R,10,450\n", () => {
    expect run_command("trays cables -o iso.svg")
      == CommandResult { stdout: "W1: drawn\n", stderr: "1 cable drawn, 0 rejected\n" }
    expect read_file("iso.svg") is some(svg)
      and svg.starts_with("<svg ")
      and svg.ends_with("</svg>\n")
  })
}

test "it exits with 1 if a cable is rejected" with scenarios {
  with_schedule("W1,A C,10,100\nW2,A B,10,100\n", () => {
    expect run_command("trays cables -o iso.svg") == CommandResult {
      exit_code: 1,
      stdout: "W1: rejected: A doesn't connect to C\nW2: drawn\n",
      stderr: "1 cable drawn, 1 rejected\n",
    }
  })
}

test "it exits with 2 if a file is missing or malformed" with scenarios {
  with_schedule("W1,A,10,100\nW1,B,10,100\n", () => {
    expect run_command("trays cables -o iso.svg") == CommandResult {
      exit_code: 2,
      stderr: "tray-iso: cables:3: W1 is already the id on line 2\n",
    }

    expect run_command("cables trays -o iso.svg") == CommandResult {
      exit_code: 2,
      stderr: "tray-iso: cables:1: a line must begin with segment or fitting\n",
    }

    expect run_command("trays x -o iso.svg")
      == CommandResult { exit_code: 2, stderr: "tray-iso: x: no such file or folder\n" }
    expect read_file("iso.svg") is none
  })
}

test "the drawing never replaces an input" with scenarios {
  with_schedule("", () => {
    expect run_command("trays cables -o {each("./trays", "cables")}").exit_code == 2
    expect read_file("trays") == plant_text and read_file("cables") == header
  })
}

test "it exits with 3 if the drawing can't be saved" with scenarios {
  with_schedule("W1,A,10,100\n", () => {
    result = run_command("trays cables -o nowhere/iso.svg")
    expect result.exit_code == 3 and result.stdout == ""
    expect result.stderr.starts_with("tray-iso: the drawing wasn't saved: ")
  })
}

test "a warning goes to standard error and on the drawing, and changes no verdict" with scenarios {
  with_schedule("W1,C R,10,100\n", () => {
    write_file("trays", plant_text.replace("radius 300", "radius 2700"))
    warning =
      "warning: segment R is 3000 mm long, but its fittings need 3150 mm to turn at their radii"
    expect run_command("trays cables -o iso.svg")
      == CommandResult { stdout: "W1: drawn\n", stderr: "{warning}\n1 cable drawn, 0 rejected\n" }
    expect read_file("iso.svg") is some(svg) and svg.contains(warning)
  })
}

// Changes one byte of a file, or cuts the file off there.
test "damaged input is refused or drawn, and never crashes" (
  is_trays: Bool,
  position: u16,
  new_byte: u8?,
) with scenarios {
  rows = "W1,A B C R U V,10.5,200\n\"W2\",C D,20,700\n"
  var damaged = concat([if is_trays { copy plant_text } else { header + rows }])
  index = Int(position) % damaged.size
  if new_byte is some(byte) { damaged[index] = byte } else { damaged.truncate(index) }

  with_schedule(rows, () => {
    write_file(if is_trays { "trays" } else { "cables" }, damaged)
    exit_code = run_command("trays cables -o iso.svg").exit_code
    expect exit_code is 0 | 1 | 2
    expect (read_file("iso.svg") is none) == (exit_code == 2)
  })
}
