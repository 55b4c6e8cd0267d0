// These tests run the real main on a simulated machine. Here are its exit codes, and scenes/ has a
// file for each other subject.
import server/scenarios { CommandResult, read_file, run_command, write_file }
import ./helpers { header, plant_text }

// Plays the scene on a machine that has two files, named `trays` and `cables`.
pub fn with_files(trays: Str, schedule: Str, scene: fn()) {
  scenarios.run(main, autostart: false, () => {
    write_file("trays", trays)
    write_file("cables", schedule)
    scene()
  })
}

// Checks all that one run prints, and that the drawing has each warning once.
pub fn expect_report(
  trays: Str,
  schedule: Str,
  report: Str,
  exit_code: Int,
  tray_warnings: [Str] = [],
) {
  (drawn, rejected) = (report.count(": drawn"), report.count(": rejected: "))
  summary = "{drawn.with_noun("cable", "cables")} drawn, {rejected} rejected\n"
  with_files(trays, schedule, () => {
    expect run_command("trays cables -o iso.svg") == CommandResult {
      exit_code,
      stdout: "{report}\n",
      stderr: tray_warnings.map(warning => "{warning}\n").join("") + summary,
    }

    expect read_file("iso.svg") is some(svg)
      and tray_warnings.all(warning => svg.count(warning) == 1)
  })
}

test "it exits with 0 if every cable is drawn" with scenarios {
  with_files(plant_text, header + "W1,A B C R,10,450\n", () => {
    expect run_command("trays cables -o iso.svg")
      == CommandResult { stdout: "W1: drawn\n", stderr: "1 cable drawn, 0 rejected\n" }
    expect read_file("iso.svg") is some(svg)
      and svg.starts_with("<svg ")
      and svg.ends_with("</svg>\n")
  })
}

test "it exits with 1 if a cable is rejected" with scenarios {
  with_files(plant_text, header + "W1,A C,10,100\nW2,A B,10,100\n", () => {
    expect run_command("trays cables -o iso.svg") == CommandResult {
      exit_code: 1,
      stdout: "W1: rejected: A doesn't connect to C\nW2: drawn\n",
      stderr: "1 cable drawn, 1 rejected\n",
    }
  })
}

test "it exits with 2 if a file is missing or malformed" with scenarios {
  with_files(plant_text, header + "W1,A,10,100\nW1,B,10,100\n", () => {
    expect run_command("trays cables -o iso.svg") == CommandResult {
      exit_code: 2,
      stderr: "tray-iso: cables:3: W1 is already the id on line 2\n",
    }

    expect run_command("cables trays -o iso.svg") == CommandResult {
      exit_code: 2,
      stderr: "tray-iso: cables:1: a line must begin with segment or fitting\n",
    }

    expect run_command("trays x -o iso.svg")
      == CommandResult { exit_code: 2, stderr: "tray-iso: x: no such file or folder\n" }
    expect read_file("iso.svg") is none
  })
}

test "the drawing never replaces an input" with scenarios {
  with_files(plant_text, header, () => {
    expect run_command("trays cables -o {each("./trays", "cables")}").exit_code == 2
    expect read_file("trays") == plant_text and read_file("cables") == header
  })
}

test "it exits with 3 if the drawing can't be saved" with scenarios {
  with_files(plant_text, header + "W1,A,10,100\n", () => {
    result = run_command("trays cables -o nowhere/iso.svg")
    expect result.exit_code == 3 and result.stdout == ""
    expect result.stderr.starts_with("tray-iso: the drawing wasn't saved: ")
  })
}
