// These tests run the real main on a simulated machine.
import server/scenarios { CommandResult, read_file, run_command, write_file }
import ./helpers { plant_text }

const header = "id,route,diameter,min_bend_radius\n"

fn with_schedule(rows: Str, scene: fn()) {
  scenarios.run(main, autostart: false, () => {
    write_file("trays", plant_text)
    write_file("cables", header + rows)
    scene()
  })
}

test "it exits with 0 if every cable is drawn" with scenarios {
  with_schedule("W1,A B C R,10,450\n", () => {
    expect run_command("trays cables -o iso.svg")
      == CommandResult { stdout: "W1: drawn\n", stderr: "1 cable drawn, 0 rejected\n" }
    expect read_file("iso.svg") is some(svg)
      and svg.starts_with("<svg ")
      and svg.ends_with("</svg>\n")
  })
}

test "it exits with 1 if a cable is rejected" with scenarios {
  with_schedule("W1,A C,10,100\nW2,A B,10,100\n", () => {
    expect run_command("trays cables -o iso.svg") == CommandResult {
      exit_code: 1,
      stdout: "W1: rejected: A doesn't connect to C\nW2: drawn\n",
      stderr: "1 cable drawn, 1 rejected\n",
    }
  })
}

test "it exits with 2 if a file is missing or malformed" with scenarios {
  with_schedule("W1,A,10,100\nW1,B,10,100\n", () => {
    expect run_command("trays cables -o iso.svg") == CommandResult {
      exit_code: 2,
      stderr: "tray-iso: cables:3: W1 is already the id on line 2\n",
    }

    expect run_command("cables trays -o iso.svg") == CommandResult {
      exit_code: 2,
      stderr: "tray-iso: cables:1: a line must begin with segment or fitting\n",
    }

    expect run_command("trays x -o iso.svg")
      == CommandResult { exit_code: 2, stderr: "tray-iso: x: no such file or folder\n" }
    expect read_file("iso.svg") is none
  })
}

test "the drawing never replaces an input" with scenarios {
  with_schedule("", () => {
    expect run_command("trays cables -o {each("./trays", "cables")}").exit_code == 2
    expect read_file("trays") == plant_text and read_file("cables") == header
  })
}

test "it exits with 3 if the drawing can't be saved" with scenarios {
  with_schedule("W1,A,10,100\n", () => {
    result = run_command("trays cables -o nowhere/iso.svg")
    expect result.exit_code == 3 and result.stdout == ""
    expect result.stderr.starts_with("tray-iso: the drawing wasn't saved: ")
  })
}

test "a warning goes to standard error and on the drawing, and changes no verdict" with scenarios {
  with_schedule("W1,C R,10,100\n", () => {
    write_file("trays", plant_text.replace("radius 300", "radius 2700"))
    warning =
      "warning: segment R is 3000 mm long, but its fittings need 3150 mm to turn at their radii"
    expect run_command("trays cables -o iso.svg")
      == CommandResult { stdout: "W1: drawn\n", stderr: "{warning}\n1 cable drawn, 0 rejected\n" }
    expect read_file("iso.svg") is some(svg) and svg.contains(warning)
  })
}

test "every fitting counts, and cables get room in schedule order" with scenarios {
  trays = """
    segment A from 0,0,3000 to 3000,0,3000 width 300 fill 700
    segment B from 3000,0,3000 to 6000,0,3000 width 300 fill 700
    segment C from 3000,0,3000 to 3000,3000,3000 width 300 fill 700
    fitting T at 3000,0,3000 radius 300
    """
  report = """
    W1: rejected: fitting T has radius 300 mm, under the cable's minimum of 301 mm (straight through, A to B)
    W2: rejected: fitting T has radius 300 mm, under the cable's minimum of 301 mm (90° horizontal bend, A to C)
    W3: drawn
    W4: rejected: segment A would hold 805.034 mm², over its rated fill of 700 mm²
    W5: drawn

    """
  with_schedule(
    "W1,A B,20,301\nW2,A C,20,301\nW3,A C,20,300\nW4,A B,25,300\nW5,A B,20,240\n",
    () => {
      write_file("trays", trays)
      expect run_command("trays cables -o iso.svg")
        == CommandResult { exit_code: 1, stdout: report, stderr: "2 cables drawn, 3 rejected\n" }
    },
  )
}

test "a riser that's too short for its fittings gets only a warning" with scenarios {
  trays = """
    segment A from 0,0,3000 to 3000,0,3000 width 300 fill 9000
    segment R from 3000,0,3000 to 3000,0,3500 width 300 fill 9000
    segment B from 3000,0,3500 to 6000,0,3500 width 300 fill 9000
    fitting F1 at 3000,0,3000 radius 600
    fitting F2 at 3000,0,3500 radius 600
    """
  with_schedule("W1,A R B,50,600\n", () => {
    write_file("trays", trays)
    warning =
      "warning: segment R is 500 mm long, but its fittings need 1200 mm to turn at their radii"
    expect run_command("trays cables -o iso.svg")
      == CommandResult { stdout: "W1: drawn\n", stderr: "{warning}\n1 cable drawn, 0 rejected\n" }
  })
}

test "a fitting after a comment and a soft line break isn't overlooked" with scenarios {
  with_schedule("W1,B C,10,900\n", () => {
    write_file("trays", plant_text.replace("fitting TEE", "# The drop\u{2028}fitting TEE"))
    expect run_command("trays cables -o iso.svg") == CommandResult {
      exit_code: 2,
      stderr: "tray-iso: trays:9: the line has a break in it (U+2028) that isn't an LF\n",
    }
  })
}

test "a no-break space, or any other, counts as a space in both files" with scenarios {
  gap = each("\u{a0}", "\u{202f}", "\u{3000}")
  with_schedule("", () => {
    write_file("cables", header + "W1,A B{gap},10,100\nW2{gap},A{gap}B,10,100\n")
    expect run_command("trays cables -o iso.svg").stdout == "W1: drawn\nW2: drawn\n"

    write_file("trays", plant_text.replace(" ", gap))
    write_file("cables", (header + "W1,A B,10,100\n,,\n").replace(",", "{gap},{gap}"))
    expect run_command("trays cables -o iso.svg").stdout == "W1: drawn\n"
  })
}

test "a wye's two branches need room to be joined only if a drawn cable turns between them"
    with scenarios {
  trays = """
    segment A from 0,0,4000 to 6000,0,4000 width 300 fill 9000
    segment B from 6000,0,4000 to 12000,0,4000 width 300 fill 9000
    segment RAMP from 6000,0,4000 to 12000,0,3000 width 300 fill 9000
    fitting T at 6000,0,4000 radius 600
    """
  with_schedule("W1,A B,10,100\nW2,A RAMP,10,100\nW3,B RAMP,10,601\n", () => {
    write_file("trays", trays)
    expect run_command("trays cables -o iso.svg").stderr == "2 cables drawn, 1 rejected\n"

    write_file("cables", header + "W3,{each("B RAMP", "RAMP B")},10,600\n")
    expect run_command("trays cables -o iso.svg").stderr == """
      warning: segment B is 6000 mm long, but its fittings need 7250 mm to turn at their radii
      warning: segment RAMP is 6083 mm long, but its fittings need 7250 mm to turn at their radii
      1 cable drawn, 0 rejected

      """
  })
}

// Changes one byte of a file, or cuts the file off there.
test "damaged input is refused or drawn, and never crashes" (
  is_trays: Bool,
  position: u16,
  new_byte: u8?,
) with scenarios {
  rows = "W1,A B C R U V,10.5,200\n\"W2\",C D,20,700\n"
  var damaged = concat([if is_trays { copy plant_text } else { header + rows }])
  index = Int(position) % damaged.size
  if new_byte is some(byte) { damaged[index] = byte } else { damaged.truncate(index) }

  with_schedule(rows, () => {
    write_file(if is_trays { "trays" } else { "cables" }, damaged)
    exit_code = run_command("trays cables -o iso.svg").exit_code
    expect exit_code is 0 | 1 | 2
    expect (read_file("iso.svg") is none) == (exit_code == 2)
  })
}
