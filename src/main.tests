// These tests run the real main on a simulated machine.
import server/scenarios { CommandResult, run_command, write_file }

fn with_tool(steps: fn()) { scenarios.run(main, autostart: false, steps) }

test "a file that can't be used is reported, and exits with 2" with scenarios {
  with_tool(() => {
    expect run_command("a.show")
      == CommandResult { exit_code: 2, stderr: "hands: \"a.show\": no such file or folder\n" }

    write_file("a.show", "performers Ann\n")
    expect run_command("a.show")
      == CommandResult { exit_code: 2, stderr: "hands: a.show: there are no scenes\n" }

    write_file("a.show", "performers Ann\nscene One, 1m: Punch\n")
    expect run_command("a.show") == CommandResult {
      exit_code: 2,
      stderr: "hands: a.show:2: no puppet called Punch is listed above this line\n",
    }
  })
}
