// The plans for shows that have a switch line.
import server/scenarios { CommandResult }
import ../main { exit_no_plan, output_for, run_on, with_tool }
import ../model
import ../printout
import ../show { Show }

test "a switch that just fits its break saves the handovers" with scenarios {
  text = """
    performers Ann, Ben
    switch 5s
    scene Morning, 60s: Punch, Judy, Baby, Clown
    break 5s
    scene Evening, 60s: Baby, Clown, Punch, Judy
    """
  with_tool(() => {
    expect run_on(text, "on 2s, off 2s") == CommandResult {
      stdout: """
        Scene 1: Morning
          Place  Performer  Left hand  Right hand
          1      Ann        Punch      Judy
          2      Ben        Baby       Clown

        Scene 2: Evening
          Move: Ben goes from place 2 to place 1.
          Move: Ann goes from place 1 to place 2.
          Place  Performer  Left hand  Right hand
          1      Ben        Baby       Clown
          2      Ann        Punch      Judy

        0 handovers, 1 switch. This plan is proved the best: none has fewer handovers, or as many with fewer switches.

        """,
    }
  })
}

test "with a second too little for the switch, the puppets are handed over" with scenarios {
  text = """
    performers Ann, Ben
    switch 5s
    scene Morning, 60s: Punch, Judy, Baby, Clown
    break 4s
    scene Evening, 60s: Baby, Clown, Punch, Judy
    """
  with_tool(() => {
    expect run_on(text, "on 2s, off 2s") == CommandResult {
      stdout: """
        Scene 1: Morning
          Place  Performer  Left hand  Right hand
          1      Ann        Punch      Judy
          2      Ben        Baby       Clown

        Scene 2: Evening
          Handover: Baby passes from Ben to Ann.
          Handover: Clown passes from Ben to Ann.
          Handover: Punch passes from Ann to Ben.
          Handover: Judy passes from Ann to Ben.
          Place  Performer  Left hand  Right hand
          1      Ann        Baby       Clown
          2      Ben        Punch      Judy

        4 handovers, 0 switches. This plan is proved the best: none has fewer handovers, or as many with fewer switches.

        """,
    }
  })
}

test "a resting performer moves early, to be ready for a later scene" with scenarios {
  text = """
    performers Ann, Ben, Cy
    switch 5s
    scene Morning, 60s: Punch, Judy, Baby, Clown, Doctor, Ghost
    break 5s
    scene Noon, 60s: Baby, Clown, Doctor, Ghost
    break 5s
    scene Evening, 60s: Baby, Clown, Doctor, Ghost, Punch, Judy
    """
  with_tool(() => {
    expect run_on(text, "on 6s, off 3s") == CommandResult {
      stdout: """
        Scene 1: Morning
          Place  Performer  Left hand  Right hand
          1      Ann        Punch      Judy
          2      Ben        Baby       Clown
          3      Cy         Doctor     Ghost

        Scene 2: Noon
          Move: Ben goes from place 2 to place 1.
          Move: Ann goes from place 1 to place 2.
          Place  Performer  Left hand       Right hand
          1      Ben        Baby            Clown
          2      Ann        - (Punch in 3)  - (Judy in 3)
          3      Cy         Doctor          Ghost

        Scene 3: Evening
          Move: Cy goes from place 3 to place 2.
          Move: Ann goes from place 2 to place 3.
          Place  Performer  Left hand  Right hand
          1      Ben        Baby       Clown
          2      Cy         Doctor     Ghost
          3      Ann        Punch      Judy

        0 handovers, 2 switches. This plan is proved the best: none has fewer handovers, or as many with fewer switches.

        """,
    }
  })
}

test "trading the two ends of three takes three switches" with scenarios {
  text = """
    performers Ann, Ben, Cy
    switch 5s
    scene Morning, 60s: Punch, Judy, Baby, Clown, Doctor, Ghost
    break 14s
    scene Evening, 60s: Doctor, Ghost, Baby, Clown, Punch, Judy
    """
  with_tool(() => {
    expect run_on(text, "on 6s, off 3s") == CommandResult {
      stdout: """
        Scene 1: Morning
          Place  Performer  Left hand  Right hand
          1      Ann        Punch      Judy
          2      Ben        Baby       Clown
          3      Cy         Doctor     Ghost

        Scene 2: Evening
          Handover: Doctor passes from Cy to Ann.
          Handover: Ghost passes from Cy to Ann.
          Handover: Punch passes from Ann to Cy.
          Handover: Judy passes from Ann to Cy.
          Place  Performer  Left hand  Right hand
          1      Ann        Doctor     Ghost
          2      Ben        Baby       Clown
          3      Cy         Punch      Judy

        4 handovers, 0 switches. This plan is proved the best: none has fewer handovers, or as many with fewer switches.

        """,
    }
  })
}

test "switches that take no time need no break, and are still counted" with scenarios {
  text = """
    performers Ann, Ben, Cy
    switch 0s
    scene Morning, 60s: Punch, Judy, Baby, Clown, Doctor, Ghost
    scene Evening, 60s: Doctor, Ghost, Baby, Clown, Punch, Judy
    """
  with_tool(() => {
    expect run_on(text, "on 6s, off 3s") == CommandResult {
      stdout: """
        Scene 1: Morning
          Place  Performer  Left hand  Right hand
          1      Ann        Punch      Judy
          2      Ben        Baby       Clown
          3      Cy         Doctor     Ghost

        Scene 2: Evening
          Move: Cy goes from place 3 to place 1.
          Move: Ann goes from place 1 to place 3.
          Place  Performer  Left hand  Right hand
          1      Cy         Doctor     Ghost
          2      Ben        Baby       Clown
          3      Ann        Punch      Judy

        0 handovers, 3 switches. This plan is proved the best: none has fewer handovers, or as many with fewer switches.

        """,
    }
  })
}

test "a printed plan has time for its switches, and its Move lines follow from the tables" {
  set_time_limit(120s)
  var handovers = 0, switches = 0
  for seed in 0..300 {
    made = model.slow_show(u64(seed), performers: 1 + seed / 4 % 4, puppets: 6, scenes: 7)
    show = model.with_switch_time(made, u64(seed))
    (output, exit_code) = output_for(show)
    if exit_code == exit_no_plan { continue }
    reading = printout.check(show, output)
    expect reading.verdict.contains("proved the best")
    handovers += reading.handovers
    switches += reading.switches
  }

  expect handovers > 50 and switches > 200
}

test "with switch 0s, the handovers or the dead end are the same as with no line" (seed: u64) {
  untimed = model.random_show(seed, performers: 3, puppets: 6, scenes: 6)
  timed = Show { ..untimed, switch_time: 0 }
  (before, after) = (output_for(untimed), output_for(timed))
  if before.1 == exit_no_plan {
    expect after == before
  } else {
    expect printout.check(timed, after.0).handovers == printout.check(untimed, before.0).handovers
  }
}
