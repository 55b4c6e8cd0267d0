// These tests run the real main on a simulated machine.
import server/scenarios { CommandResult, run_command, write_file }
import ./helpers { plant_text }

const header = "id,route,diameter,min_bend_radius\n"

fn with_schedule(rows: Str, scene: fn()) {
  scenarios.run(main, autostart: false, () => {
    write_file("trays", plant_text)
    write_file("cables", header + rows)
    scene()
  })
}

test "it exits with 0 if every cable is drawn" with scenarios {
  with_schedule("W1,A B C R,10,450\n", () => {
    expect run_command("trays cables")
      == CommandResult { stdout: "W1: drawn\n", stderr: "1 cable drawn, 0 rejected\n" }
  })
}

test "it exits with 1 if a cable is rejected" with scenarios {
  with_schedule("W1,A C,10,100\nW2,A B,10,100\n", () => {
    expect run_command("trays cables") == CommandResult {
      exit_code: 1,
      stdout: "W1: rejected: A doesn't connect to C\nW2: drawn\n",
      stderr: "1 cable drawn, 1 rejected\n",
    }
  })
}

test "it exits with 2 if a file is missing or malformed" with scenarios {
  with_schedule("W1,A,10,100\nW1,B,10,100\n", () => {
    expect run_command("trays cables") == CommandResult {
      exit_code: 2,
      stderr: "tray-iso: cables:3: W1 is already the id on line 2\n",
    }

    expect run_command("cables trays") == CommandResult {
      exit_code: 2,
      stderr: "tray-iso: cables:1: a line must begin with segment or fitting\n",
    }

    expect run_command("trays x")
      == CommandResult { exit_code: 2, stderr: "tray-iso: x: no such file or folder\n" }
  })
}
