// These tests run the real main on a simulated machine.
import server/scenarios { CommandResult, run_command, write_file }
import ./model
import ./printout

fn with_tool(steps: fn()) { scenarios.run(main, autostart: false, steps) }

test "a file that can't be used is reported, and exits with 2" with scenarios {
  with_tool(() => {
    expect run_command("a.show")
      == CommandResult { exit_code: 2, stderr: "hands: \"a.show\": no such file or folder\n" }

    write_file("a.show", "performers Ann\n")
    expect run_command("a.show")
      == CommandResult { exit_code: 2, stderr: "hands: a.show: there are no scenes\n" }

    write_file("a.show", "performers Ann\nscene One, 1m: Punch\n")
    expect run_command("a.show") == CommandResult {
      exit_code: 2,
      stderr: "hands: a.show:2: no puppet called Punch is listed above this line\n",
    }
  })
}

fn run_on(scenes: Str) -> CommandResult {
  puppets = ["Punch", "Judy", "Baby"].map(name => "puppet {name}: on 5s, off 5s").join("\n")
  write_file("a.show", "performers Ann\n{puppets}\n{scenes}")
  run_command("a.show")
}

test "prints a plan" with scenarios {
  with_tool(() => {
    expect run_on("scene Hello, 1m: Punch\nscene A \u{1b}kiss, 1m: Judy, Punch") == CommandResult {
      stdout: """
        Scene 1: Hello
          Place  Performer  Left hand      Right hand
          1      Ann        - (Judy in 2)  Punch

        Scene 2: A \u{fffd}kiss
          Place  Performer  Left hand  Right hand
          1      Ann        Judy       Punch

        0 handovers. This plan is proved the best: none has fewer.

        """,
    }
  })
}

test "names the first scene that can't be reached, and exits with 1" with scenarios {
  heading = "No plan works. The first scene that can't be reached is scene 2: B"
  with_tool(() => {
    expect run_on("scene A, 1m: Punch\nscene B, 1m: Judy, Punch, Baby") == CommandResult {
      exit_code: 1,
      stdout: "{heading}\nIt has 3 characters, and there are only 2 hands.\n",
    }

    reason = "Whoever plays what, there's too little time for the changes from scene 1 to 2."
    expect run_on("scene A, 1m: Punch, Judy\nbreak 9s\nscene B, 1m: Judy, Punch")
      == CommandResult { exit_code: 1, stdout: "{heading}\n{reason}\n" }
  })
}

test "a search that's stopped never calls its plan the best" {
  show = show_file.parse("""
    performers Ann, Ben
    puppet A: on 0s, off 0s
    puppet B: on 0s, off 0s
    puppet C: on 0s, off 0s
    scene One, 1m: A, B
    scene Two, 1m: A, C, B
    """)

  var endings = List<(Text, u8)>()
  for allowed in 0..100 {
    var steps = 0
    (output, exit_code) = answer(show, () => {
      steps += 1
      steps > allowed
    })

    endings.push_unique((output.lines().last() else "", exit_code))
  }

  expect endings == [
    ("The search stopped before it could tell whether any plan works.", 3),
    ("1 handover. The search stopped early, so there may be a plan with as few as 0.", 0),
    ("0 handovers. This plan is proved the best: none has fewer.", 0),
  ]
}

test "the model can act out what's printed, and each handover and hint follows from the tables" {
  var plans = 0, handovers = 0, distant_hints = 0
  for seed in 0..600 {
    show = model.random_show(u64(seed), performers: 1 + seed % 3, puppets: 6, scenes: 8)
    (output, exit_code) = answer(show, () => false)
    if exit_code == exit_no_plan { continue }
    reading = printout.check(show, output)
    plans += 1
    handovers += reading.handovers
    distant_hints += reading.distant_hints
  }

  expect plans > 50 and handovers > 100 and distant_hints > 100
}
