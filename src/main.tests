// These tests run the real main on a simulated machine.
import server/scenarios { CommandResult, run_command, write_file }
import ./model

fn with_tool(steps: fn()) { scenarios.run(main, autostart: false, steps) }

test "a file that can't be used is reported, and exits with 2" with scenarios {
  with_tool(() => {
    expect run_command("a.show")
      == CommandResult { exit_code: 2, stderr: "hands: \"a.show\": no such file or folder\n" }

    write_file("a.show", "performers Ann\n")
    expect run_command("a.show")
      == CommandResult { exit_code: 2, stderr: "hands: a.show: there are no scenes\n" }

    write_file("a.show", "performers Ann\nscene One, 1m: Punch\n")
    expect run_command("a.show") == CommandResult {
      exit_code: 2,
      stderr: "hands: a.show:2: no puppet called Punch is listed above this line\n",
    }
  })
}

fn run_on(scenes: Str) -> CommandResult {
  puppets = ["Punch", "Judy", "Baby"].map(name => "puppet {name}: on 5s, off 5s").join("\n")
  write_file("a.show", "performers Ann\n{puppets}\n{scenes}")
  run_command("a.show")
}

test "prints a plan" with scenarios {
  with_tool(() => {
    expect run_on("scene Hello, 1m: Punch\nscene A \u{1b}kiss, 1m: Judy, Punch") == CommandResult {
      stdout: """
        Scene 1: Hello
          Place  Performer  Left hand      Right hand
          1      Ann        - (Judy in 2)  Punch

        Scene 2: A \u{fffd}kiss
          Place  Performer  Left hand  Right hand
          1      Ann        Judy       Punch

        0 handovers. This plan is proved the best: none has fewer.

        """,
    }
  })
}

test "names the first scene that can't be reached, and exits with 1" with scenarios {
  heading = "No plan works. The first scene that can't be reached is scene 2: B"
  with_tool(() => {
    expect run_on("scene A, 1m: Punch\nscene B, 1m: Judy, Punch, Baby") == CommandResult {
      exit_code: 1,
      stdout: "{heading}\nIt has 3 characters, and there are only 2 hands.\n",
    }

    reason = "Whoever plays what, there's too little time for the changes from scene 1 to 2."
    expect run_on("scene A, 1m: Punch, Judy\nbreak 9s\nscene B, 1m: Judy, Punch")
      == CommandResult { exit_code: 1, stdout: "{heading}\n{reason}\n" }
  })
}

test "a search that's stopped never calls its plan the best" {
  show = show_file.parse("""
    performers Ann, Ben
    puppet A: on 0s, off 0s
    puppet B: on 0s, off 0s
    puppet C: on 0s, off 0s
    scene One, 1m: A, B
    scene Two, 1m: A, C, B
    """)

  var endings = List<(Text, u8)>()
  for allowed in 0..100 {
    var steps = 0
    (output, exit_code) = answer(show, () => {
      steps += 1
      steps > allowed
    })

    endings.push_unique((output.lines().last() else "", exit_code))
  }

  expect endings == [
    ("The search stopped before it could tell whether any plan works.", 3),
    ("1 handover. The search stopped early, so there may be a plan with as few as 0.", 0),
    ("0 handovers. This plan is proved the best: none has fewer.", 0),
  ]
}

// Reads one scene of a printed plan as the performers would, and returns the model's hands for it.
fn hands_in(printed: Str, show: Show, number: Size) -> List<Int> {
  var hands = List<Int>(), standing = List<Text>(), raised = List<Text>()
  for line in printed.lines() {
    cells = line.split_text("  ").map(cell => cell.trim()).filter(cell => not cell.is_empty())
    [place, name, left, right] = cells else continue
    performer = show.performers.find_where(each => each == name) else continue
    standing.push(name)
    expect place == "{standing.size}"
    for side, cell in [left, right] {
      if cell.starts_with("-") { continue }
      hands.push(2 * performer + side)
      raised.push(cell)
    }
  }

  expect standing.sorted() == show.performers
  expect raised == show.scenes[number].cast.map(puppet => show.puppets[puppet].name)
  hands
}

test "the model can act out what's printed, with the handovers that it lists" {
  var plans = 0
  for seed in 0..600 {
    show = model.random_show(u64(seed), performers: 1 + seed % 3, puppets: 6, scenes: 8)
    (output, exit_code) = answer(show, () => false)
    if exit_code == exit_no_plan { continue }
    parts = output.split_text("\n\n").list()
    plan = List.filled_by(show.scenes.size, number => hands_in(parts[number], show, number))
    handovers = model.rehearse(show, plan) else panic("a hand is late for seed {seed}")
    expect parts[show.scenes.size].starts_with("{handovers} handover")
    expect output.count("Handover:") == handovers
    plans += 1
  }

  expect plans > 50
}
