// The plan's tables, handovers and hints.
import server/scenarios { CommandResult, run_command, write_file }
import ../main { exit_no_plan, output_for, run_on, with_tool }
import ../model
import ../printout

test "prints a plan" with scenarios {
  text = "performers Ann\nscene Hello, 1m: Punch\nscene A \u{1b}kiss, 1m: Judy, Punch"
  with_tool(() => {
    expect run_on(text, "on 5s, off 5s") == CommandResult {
      stdout: """
        Scene 1: Hello
          Place  Performer  Left hand      Right hand
          1      Ann        - (Judy in 2)  Punch

        Scene 2: A \u{fffd}kiss
          Place  Performer  Left hand  Right hand
          1      Ann        Judy       Punch

        0 handovers. This plan is proved the best: none has fewer.

        """,
    }
  })
}

test "of the sample's several best plans, the same one is always printed" with scenarios {
  text = """
    # Characters are listed from left to right, as the performers see them.
    performers Ann, Ben

    puppet Punch: on 6s, off 3s
    puppet Judy: on 6s, off 3s
    puppet Baby: on 2s, off 1s
    puppet Constable: on 8s, off 4s
    puppet Crocodile: on 20s, off 10s

    scene Minding the baby, 2m: Punch, Baby, Judy
    break 5s
    scene The arrest, 1m30s: Punch, Constable, Judy
    break 5s
    scene Sausages, 3m: Punch, Constable, Crocodile
    break 30s
    scene Finale, 1m: Judy, Punch, Constable, Crocodile
    """
  with_tool(() => {
    write_file("a.show", text)
    expect run_command("a.show") == CommandResult {
      stdout: """
        Scene 1: Minding the baby
          Place  Performer  Left hand  Right hand
          1      Ann        Punch      - (Constable in 2)
          2      Ben        Baby       Judy

        Scene 2: The arrest
          Place  Performer  Left hand           Right hand
          1      Ann        Punch               Constable
          2      Ben        - (Crocodile in 3)  Judy

        Scene 3: Sausages
          Place  Performer  Left hand  Right hand
          1      Ann        Punch      Constable
          2      Ben        Crocodile  - (Judy off for 4, Crocodile in 4, after 3)

        Scene 4: Finale
          Handover: Judy passes from Ben to Ann.
          Handover: Constable passes from Ann to Ben.
          Place  Performer  Left hand  Right hand
          1      Ann        Judy       Punch
          2      Ben        Constable  Crocodile

        2 handovers. This plan is proved the best: none has fewer.

        """,
    }
  })
}

test "a hand waits for a puppet that its partner plays, up to the last such scene" with scenarios {
  text = """
    performers Ann
    scene The quarrel, 60s: Punch, Judy
    scene Lament, 30s: Judy
    scene Lullaby, 30s: Judy
    break 6s
    scene Bedtime, 60s: Judy, Baby
    """
  with_tool(() => {
    expect run_on(text).stdout.lines().filter(line => line.contains("Ann")) == [
      "  1      Ann        Punch      Judy",
      "  1      Ann        - (Judy in 4, after 3)  Judy",
      "  1      Ann        - (Judy in 4, after 3)  Judy",
      "  1      Ann        Judy       Baby",
    ]
  })
}

test "the model can act out what's printed, and each handover and hint follows from the tables" {
  var plans = 0, handovers = 0, distant_hints = 0
  for seed in 0..600 {
    show = model.random_show(u64(seed), performers: 1 + seed % 3, puppets: 6, scenes: 8)
    (output, exit_code) = output_for(show)
    if exit_code == exit_no_plan { continue }
    reading = printout.check(show, output)
    plans += 1
    handovers += reading.handovers
    distant_hints += reading.distant_hints
  }

  expect plans > 50 and handovers > 100 and distant_hints > 100
}

test "a plan can be followed when changes take several scenes" (seed: u64, slowness: u8) {
  // With so few on stage there's always a plan, since each puppet could have a hand to itself.
  var show = model.random_show(seed, performers: 3, puppets: 5, scenes: 8)
  for edit scene in show.scenes { scene.cast.truncate(2) }

  show.puppets[0].put_on += slowness % 30
  show.puppets[1].take_off += slowness % 30
  (output, exit_code) = output_for(show)
  expect exit_code == 0
  _ = printout.check(show, output)
}
