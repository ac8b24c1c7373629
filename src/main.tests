// These tests run the real main on a simulated machine.
import printf
import unicode
import server/scenarios { CommandResult, run_command, write_file }
import ./model
import ./printout
import ./show { Puppet, Scene }
import ./show_text { puppet_lines }
import ./time_left { take_step }

fn with_tool(steps: fn()) { scenarios.run(main, autostart: false, steps) }

test "a file that can't be used is reported, and exits with 2" with scenarios {
  with_tool(() => {
    expect run_command("a.show")
      == CommandResult { exit_code: 2, stderr: "hands: \"a.show\": no such file or folder\n" }

    write_file("a.show", "performers Ann\n")
    expect run_command("a.show")
      == CommandResult { exit_code: 2, stderr: "hands: a.show: there are no scenes\n" }

    write_file("a.show", "performers Ann\nscene One, 1m: Punch\n")
    expect run_command("a.show") == CommandResult {
      exit_code: 2,
      stderr: "hands: a.show:2: no puppet called Punch is listed above this line\n",
    }
  })
}

test "the time limit is 30 seconds unless it's given, and can't be nothing" with scenarios {
  with_tool(() => {
    expect run_command("--help").stdout.contains("after about this long (30s by default)")
    expect run_command("--time-limit 0s a.show") == CommandResult {
      exit_code: 2,
      stderr: "hands: --time-limit: has to be more than 0s (see --help)\n",
    }
  })
}

const stock_puppets = "Punch Judy Baby Clown Doctor Ghost"

// Runs the command on a.show. That starts with a line for each stock puppet that the text names.
fn run_on(text: Str, times: Str = "on 4s, off 2s") -> CommandResult {
  names = stock_puppets.words().filter(name => text.contains(name))
  write_file("a.show", names.map(name => puppet_lines(name, times) + "\n").join("") + text)
  run_command("a.show")
}

test "prints a plan" with scenarios {
  text = "performers Ann\nscene Hello, 1m: Punch\nscene A \u{1b}kiss, 1m: Judy, Punch"
  with_tool(() => {
    expect run_on(text, "on 5s, off 5s") == CommandResult {
      stdout: """
        Scene 1: Hello
          Place  Performer  Left hand      Right hand
          1      Ann        - (Judy in 2)  Punch

        Scene 2: A \u{fffd}kiss
          Place  Performer  Left hand  Right hand
          1      Ann        Judy       Punch

        0 handovers. This plan is proved the best: none has fewer.

        """,
    }
  })
}

test "names the first scene that can't be reached, and exits with 1" with scenarios {
  heading = "No plan works. The first scene that can't be reached is scene 2: B"
  crowded = "performers Ann\nscene A, 1m: Punch\nscene B, 1m: Judy, Punch, Baby"
  hurried = "performers Ann\nscene A, 1m: Punch, Judy\nbreak 9s\nscene B, 1m: Judy, Punch"
  with_tool(() => {
    expect run_on(crowded, "on 5s, off 5s") == CommandResult {
      exit_code: 1,
      stdout: "{heading}\nIt has 3 characters, and there are only 2 hands.\n",
    }

    reason = "Whoever plays what, there's too little time for the changes from scene 1 to 2."
    expect run_on(hurried, "on 5s, off 5s")
      == CommandResult { exit_code: 1, stdout: "{heading}\n{reason}\n" }
  })
}

test "a dead end's reason names just the scenes that cause it" with scenarios {
  text = """
    performers Ann
    scene A, 1m: Baby
    break 1m
    scene B, 1m: Punch, Judy
    scene C, 1s:
    scene D\u{1b}, 1m: Judy, Punch
    scene E, 1m: Baby
    """
  with_tool(() => {
    expect run_on(text, "on 5s, off 5s") == CommandResult {
      exit_code: 1,
      stdout: """
        No plan works. The first scene that can't be reached is scene 4: D\u{fffd}
        Whoever plays what, there's too little time for the changes from scene 2 to 4.

        """,
    }
  })
}

test "a scene is only called too crowded if it has more characters than everyone has hands" {
  puppets = puppet_lines("A B C D E")
  opening = "performers Ann, Ben\n{puppets}\nscene 1, 1m: A, B, C, D"
  expect answer(show_file.parse("{opening}\nscene 2, 1m: A, B, C, D, E"), () => :plenty).0
    .ends_with("scene 2: 2\nIt has 5 characters, and there are only 4 hands.\n")
  expect answer(show_file.parse("{opening}\nscene 2, 1m: A, B, C, E"), () => :plenty).0
    .ends_with("too little time for the changes from scene 1 to 2.\n")
}

test "a name that would be misread on the page is refused" with scenarios {
  with_tool(() => {
    expect run_on("performers Ann\npuppet -: on 1s, off 1s\nscene A, 1m: -").stderr
      == "hands: a.show:2: a puppet's name can't start with -, which marks a resting hand\n"
    expect run_on("performers Ann\nperformers Ben, \u{200b}\nscene A, 1m:").stderr
      == "hands: a.show:2: a name is missing\n"
    expect run_on("performers Ann\nperformers Ann\u{200f}\nscene A, 1m:").stderr
      == "hands: a.show:2: there's already a performer called Ann\n"
  })
}

test "a tab or a direction mark doesn't print as a damaged character" with scenarios {
  with_tool(() => {
    expect run_on("performers Ann\nscene The\tend\u{200f}, 1m:").stdout
      .starts_with("Scene 1: The end\n")
  })
}

const name_parts: List<Text> = [
  "",
  "a",
  "-",
  " (a in 2)",
  " ",
  "\t",
  "\u{a0}",
  "\u{200b}",
  "\u{200f}",
  "\u{1b}",
  "\u{7}",
]

// What someone sees of a name, who can't count spaces or tell one damaged character from another.
fn seen(name: Str) -> Text {
  var ink = ""
  for c in name.chars {
    if not unicode.is_default_ignorable(c) { ink.push_char(c) }
  }

  printf.replace_control_chars(unicode.words(ink).join(" "))
}

// Returns whether the names are accepted, and reads the page back if they are.
fn can_be_named(people: [Text], cast: [Text]) -> Bool {
  var show = show_file.parse("""
    performers {people[0]}, {people[1]}
    puppet {cast[0]}: on 1s, off 1s
    puppet {cast[1]}: on 1s, off 1s
    scene One, 1m: {cast[0]}
    scene Two, 1m: {cast[0]}, {cast[1]}
    """) catch _ {
    return false
  }

  output = answer(show, () => :plenty).0
  for edit name in show.performers { name = printf.replace_control_chars(name) }
  for edit puppet in show.puppets { puppet.name = printf.replace_control_chars(puppet.name) }
  _ = printout.check(show, output)
  true
}

test "a name is accepted just if it can be told from the others, and from a resting hand" {
  (first, other) = (each(name_parts), each("a", "a a", "a\u{7}"))
  for second in name_parts {
    for third in name_parts {
      name = first + second + third
      is_clear = seen(name) != "" and seen(name) != seen(other)
      expect can_be_named([name, other], ["A", "B"]) == is_clear
      expect can_be_named(["Ann", "Ben"], [name, other])
        == (is_clear and not seen(name).starts_with("-"))
    }
  }
}

fn answer_within(show: Show, allowed_steps: Int, with_cards: Bool = false) -> (Text, u8) {
  var steps = 0
  answer(show, () => take_step(edit steps, allowed_steps), with_cards)
}

test "a search that's stopped never calls its plan the best" {
  show = show_file.parse("""
    performers Ann, Ben
    {puppet_lines("A B C", "on 0s, off 0s")}
    scene One, 1m: A, B
    scene Two, 1m: A, C, B
    """)

  var endings = List<(Text, u8)>()
  for allowed in 0..100 {
    (output, exit_code) = answer_within(show, allowed)
    endings.push_unique((output.lines().last() else "", exit_code))
  }

  expect endings == [
    ("The search stopped before it could tell whether any plan works.", 3),
    ("1 handover. The search stopped early, so there may be a plan with as few as 0.", 0),
    ("0 handovers. This plan is proved the best: none has fewer.", 0),
  ]
}

test "the model can act out what's printed, and each handover and hint follows from the tables" {
  var plans = 0, handovers = 0, distant_hints = 0
  for seed in 0..600 {
    show = model.random_show(u64(seed), performers: 1 + seed % 3, puppets: 6, scenes: 8)
    (output, exit_code) = answer(show, () => :plenty)
    if exit_code == exit_no_plan { continue }
    reading = printout.check(show, output)
    plans += 1
    handovers += reading.handovers
    distant_hints += reading.distant_hints
  }

  expect plans > 50 and handovers > 100 and distant_hints > 100
}

test "a small show is settled at once, though a puppet takes all of it to put on" {
  show = show_file.parse("""
    performers Ann, Ben, Cal
    puppet Dragon: on 10m, off 0s
    {puppet_lines("A B C", "on 2s, off 1s")}
    scene Prologue, 30s: Dragon, A
    {"break 5s\nscene One, 30s: B, C\nbreak 5s\nscene Two, 30s: A, B\n".repeat(4)}
    scene Finale, 1m: A, Dragon
    """)
  (output, exit_code) = answer_within(show, 1000)
  expect exit_code == 0
  expect printout.check(show, output).verdict.starts_with("0 handovers. This plan is proved")
}

test "a plan can be followed when changes take several scenes" (seed: u64, slowness: u8) {
  // With so few on stage there's always a plan, since each puppet could have a hand to itself.
  var show = model.random_show(seed, performers: 3, puppets: 5, scenes: 8)
  for edit scene in show.scenes { scene.cast.truncate(2) }

  show.puppets[0].put_on += slowness % 30
  show.puppets[1].take_off += slowness % 30
  (output, exit_code) = answer(show, () => :plenty)
  expect exit_code == 0
  _ = printout.check(show, output)
}

test "wherever the search is stopped, the model agrees with what's printed" {
  var dead_ends = 0, best_plans = 0, floors_above_zero = 0
  for seed in 0..400 {
    show = model.random_show(u64(seed), performers: 2, puppets: 5, scenes: 7)
    truth = model.answer(show)
    for allowed in [10, 40, 70, 100, 200, 1_000_000] {
      (output, exit_code) = answer_within(show, allowed)
      if exit_code == exit_undecided and allowed < 1_000_000 { continue }
      match truth {
        :first_unreachable(scene) => {
          expect exit_code == exit_no_plan
          expect output.lines()[0].ends_with("reached is scene {scene + 1}: S{scene}")
          dead_ends += 1
        }
        :fewest_handovers(fewest) => {
          expect exit_code == 0
          reading = printout.check(show, output)
          if reading.verdict.contains("best") {
            expect reading.handovers == fewest
            best_plans += 1
          } else {
            floor = reading.verdict.cut_text("as few as ").1?.trim_suffix(".\n").to_int()
              else panic("there's no floor")
            expect floor <= fewest and floor < reading.handovers and allowed < 1_000_000
            if floor > 0 { floors_above_zero += 1 }
          }
        }
      }
    }
  }

  expect dead_ends > 100 and best_plans > 50 and floors_above_zero > 20
}

test "a switch that just fits its break saves the handovers" with scenarios {
  text = """
    performers Ann, Ben
    switch 5s
    scene Morning, 60s: Punch, Judy, Baby, Clown
    break 5s
    scene Evening, 60s: Baby, Clown, Punch, Judy
    """
  with_tool(() => {
    expect run_on(text, "on 2s, off 2s") == CommandResult {
      stdout: """
        Scene 1: Morning
          Place  Performer  Left hand  Right hand
          1      Ann        Punch      Judy
          2      Ben        Baby       Clown

        Scene 2: Evening
          Move: Ben goes from place 2 to place 1.
          Move: Ann goes from place 1 to place 2.
          Place  Performer  Left hand  Right hand
          1      Ben        Baby       Clown
          2      Ann        Punch      Judy

        0 handovers, 1 switch. This plan is proved the best: none has fewer handovers, or as many with fewer switches.

        """,
    }
  })
}

test "with a second too little for the switch, the puppets are handed over" with scenarios {
  text = """
    performers Ann, Ben
    switch 5s
    scene Morning, 60s: Punch, Judy, Baby, Clown
    break 4s
    scene Evening, 60s: Baby, Clown, Punch, Judy
    """
  with_tool(() => {
    expect run_on(text, "on 2s, off 2s") == CommandResult {
      stdout: """
        Scene 1: Morning
          Place  Performer  Left hand  Right hand
          1      Ann        Punch      Judy
          2      Ben        Baby       Clown

        Scene 2: Evening
          Handover: Baby passes from Ben to Ann.
          Handover: Clown passes from Ben to Ann.
          Handover: Punch passes from Ann to Ben.
          Handover: Judy passes from Ann to Ben.
          Place  Performer  Left hand  Right hand
          1      Ann        Baby       Clown
          2      Ben        Punch      Judy

        4 handovers, 0 switches. This plan is proved the best: none has fewer handovers, or as many with fewer switches.

        """,
    }
  })
}

test "short breaks don't add up to a switch, and an empty scene is no help" with scenarios {
  text = """
    performers Ann, Ben
    switch 5s
    scene Morning, 60s: Punch, Judy, Baby, Clown
    break 4s
    scene Music, 60s:
    break 4s
    scene Evening, 60s: Baby, Clown, Punch, Judy
    """
  with_tool(() => {
    expect run_on(text, "on 50s, off 30s") == CommandResult {
      exit_code: 1,
      stdout: """
        No plan works. The first scene that can't be reached is scene 3: Evening
        The gloves could be changed in time, but the performers can't get to their places.

        """,
    }
  })
}

test "a resting performer moves early, to be ready for a later scene" with scenarios {
  text = """
    performers Ann, Ben, Cy
    switch 5s
    scene Morning, 60s: Punch, Judy, Baby, Clown, Doctor, Ghost
    break 5s
    scene Noon, 60s: Baby, Clown, Doctor, Ghost
    break 5s
    scene Evening, 60s: Baby, Clown, Doctor, Ghost, Punch, Judy
    """
  with_tool(() => {
    expect run_on(text, "on 6s, off 3s") == CommandResult {
      stdout: """
        Scene 1: Morning
          Place  Performer  Left hand  Right hand
          1      Ann        Punch      Judy
          2      Ben        Baby       Clown
          3      Cy         Doctor     Ghost

        Scene 2: Noon
          Move: Ben goes from place 2 to place 1.
          Move: Ann goes from place 1 to place 2.
          Place  Performer  Left hand       Right hand
          1      Ben        Baby            Clown
          2      Ann        - (Punch in 3)  - (Judy in 3)
          3      Cy         Doctor          Ghost

        Scene 3: Evening
          Move: Cy goes from place 3 to place 2.
          Move: Ann goes from place 2 to place 3.
          Place  Performer  Left hand  Right hand
          1      Ben        Baby       Clown
          2      Cy         Doctor     Ghost
          3      Ann        Punch      Judy

        0 handovers, 2 switches. This plan is proved the best: none has fewer handovers, or as many with fewer switches.

        """,
    }
  })
}

test "trading the two ends of three takes three switches" with scenarios {
  text = """
    performers Ann, Ben, Cy
    switch 5s
    scene Morning, 60s: Punch, Judy, Baby, Clown, Doctor, Ghost
    break 14s
    scene Evening, 60s: Doctor, Ghost, Baby, Clown, Punch, Judy
    """
  with_tool(() => {
    expect run_on(text, "on 6s, off 3s") == CommandResult {
      stdout: """
        Scene 1: Morning
          Place  Performer  Left hand  Right hand
          1      Ann        Punch      Judy
          2      Ben        Baby       Clown
          3      Cy         Doctor     Ghost

        Scene 2: Evening
          Handover: Doctor passes from Cy to Ann.
          Handover: Ghost passes from Cy to Ann.
          Handover: Punch passes from Ann to Cy.
          Handover: Judy passes from Ann to Cy.
          Place  Performer  Left hand  Right hand
          1      Ann        Doctor     Ghost
          2      Ben        Baby       Clown
          3      Cy         Punch      Judy

        4 handovers, 0 switches. This plan is proved the best: none has fewer handovers, or as many with fewer switches.

        """,
    }
  })
}

test "switches that take no time need no break, and are still counted" with scenarios {
  text = """
    performers Ann, Ben, Cy
    switch 0s
    scene Morning, 60s: Punch, Judy, Baby, Clown, Doctor, Ghost
    scene Evening, 60s: Doctor, Ghost, Baby, Clown, Punch, Judy
    """
  with_tool(() => {
    expect run_on(text, "on 6s, off 3s") == CommandResult {
      stdout: """
        Scene 1: Morning
          Place  Performer  Left hand  Right hand
          1      Ann        Punch      Judy
          2      Ben        Baby       Clown
          3      Cy         Doctor     Ghost

        Scene 2: Evening
          Move: Cy goes from place 3 to place 1.
          Move: Ann goes from place 1 to place 3.
          Place  Performer  Left hand  Right hand
          1      Cy         Doctor     Ghost
          2      Ben        Baby       Clown
          3      Ann        Punch      Judy

        0 handovers, 3 switches. This plan is proved the best: none has fewer handovers, or as many with fewer switches.

        """,
    }
  })
}

test "a dead end that no switch would mend is worded as before" with scenarios {
  text = """
    performers Ann, Ben
    switch 5s
    scene Morning, 60s: Punch, Judy, Baby, Clown
    break 5s
    scene Evening, 60s: Judy, Punch, Baby, Clown
    """
  with_tool(() => {
    expect run_on(text, "on 6s, off 3s") == CommandResult {
      exit_code: 1,
      stdout: """
        No plan works. The first scene that can't be reached is scene 2: Evening
        Whoever plays what, there's too little time for the changes from scene 1 to 2.

        """,
    }
  })
}

test "a second switch line is refused" with scenarios {
  text = """
    performers Ann, Ben
    switch 5s
    scene Morning, 1m: Punch
    switch 5s
    """
  with_tool(() => {
    expect run_on(text, "on 6s, off 3s")
      == CommandResult { exit_code: 2, stderr: "hands: a.show:5: there's already a switch line\n" }
  })
}

test "a printed plan has time for its switches, and its Move lines follow from the tables" {
  set_time_limit(120s)
  var handovers = 0, switches = 0
  for seed in 0..300 {
    made = model.slow_show(u64(seed), performers: 1 + seed / 4 % 4, puppets: 6, scenes: 7)
    show = model.with_switch_time(made, u64(seed))
    (output, exit_code) = answer(show, () => :plenty)
    if exit_code == exit_no_plan { continue }
    reading = printout.check(show, output)
    expect reading.verdict.contains("proved the best")
    handovers += reading.handovers
    switches += reading.switches
  }

  expect handovers > 50 and switches > 200
}

test "with switch 0s, the handovers or the dead end are the same as with no line" (seed: u64) {
  untimed = model.random_show(seed, performers: 3, puppets: 6, scenes: 6)
  timed = Show { ..untimed, switch_time: 0 }
  (before, after) = (answer(untimed, () => :plenty), answer(timed, () => :plenty))
  if before.1 == exit_no_plan {
    expect after == before
  } else {
    expect printout.check(timed, after.0).handovers == printout.check(untimed, before.0).handovers
  }
}

test "wherever a search with switches is stopped, the model agrees with the last line" {
  var both_proved = 0, handovers_proved = 0, floors_above_zero = 0
  for seed in 0..200 {
    made = model.random_show(u64(seed), performers: 2, puppets: 5, scenes: 7)
    show = model.with_switch_time(made, u64(seed))
    :fewest(handovers, switches) = model.timed_answer(show) else continue
    for allowed in 0..600 by 20 {
      (output, exit_code) = answer_within(show, allowed)
      if exit_code == exit_undecided and allowed < 500 { continue }
      expect exit_code == 0
      reading = printout.check(show, output)
      if reading.verdict.contains("proved the best") {
        expect (reading.handovers, reading.switches) == (handovers, switches)
        both_proved += 1
      } else if reading.verdict.contains("No plan has fewer handovers") {
        expect reading.handovers == handovers
        handovers_proved += 1
      } else {
        floor = reading.verdict.cut_text("as few as ").1?.cut(' ').0.to_int()
          else panic("there's no floor")
        expect floor <= handovers and floor < reading.handovers
        if floor > 0 { floors_above_zero += 1 }
      }
    }
  }

  expect both_proved > 50 and handovers_proved > 10 and floors_above_zero > 20
}

// Returns what --cards adds after the plan and a blank line, and checks that the plan is the same.
fn cards_for(text: Str, command: Str = "--cards a.show") -> Text {
  plain = run_on(text)
  with_cards = run_command(command)
  expect (with_cards.exit_code, with_cards.stderr) == (0, "")
  with_cards.stdout.strip_prefix(plain.stdout + "\n") else panic("the plan has changed")
}

test "a card follows the plan" with scenarios {
  text = """
    performers Ann
    scene The quarrel, 60s: Punch, Judy
    break 6s
    scene Bedtime, 60s: Punch, Baby
    """
  with_tool(() => {
    expect cards_for(text) == """
      Card for Ann
        Scene 1: The quarrel
          Place 1. Left: Punch. Right: Judy.
        Scene 2: Bedtime
          Place 1. Left: Punch. Right: Baby.

      """
  })
}

test "cards come as the performers are listed, and leave out a rest" with scenarios {
  text = """
    performers Ben, Ann
    switch 5s
    scene Opening, 60s: Punch, Judy, Baby, Ghost
    scene Duet, 5s: Punch, Judy
    scene Finale, 60s: Punch, Judy, Baby, Ghost
    """
  with_tool(() => {
    expect cards_for(text) == """
      Card for Ben
        Scene 1: Opening
          Place 1. Left: Punch. Right: Judy.
        Scene 2: Duet
          Place 1. Left: Punch. Right: Judy.
        Scene 3: Finale
          Place 1. Left: Punch. Right: Judy.

      Card for Ann
        Scene 1: Opening
          Place 2. Left: Baby. Right: Ghost.
        Scene 3: Finale
          Place 2. Left: Baby. Right: Ghost.

      """
  })
}

test "a card has its performer's own Move line" with scenarios {
  text = """
    performers Ann, Ben, Cy
    switch 5s
    scene Opening, 60s: Punch, Judy, Baby, Ghost, Doctor, Clown
    break 5s
    scene The chase, 60s: Baby, Ghost, Punch, Judy, Doctor, Clown
    """
  with_tool(() => {
    expect cards_for(text, "--time-limit 5s --cards a.show") == """
      Card for Ann
        Scene 1: Opening
          Place 1. Left: Punch. Right: Judy.
        Scene 2: The chase
          Move: Ann goes from place 1 to place 2.
          Place 2. Left: Punch. Right: Judy.

      Card for Ben
        Scene 1: Opening
          Place 2. Left: Baby. Right: Ghost.
        Scene 2: The chase
          Move: Ben goes from place 2 to place 1.
          Place 1. Left: Baby. Right: Ghost.

      Card for Cy
        Scene 1: Opening
          Place 3. Left: Doctor. Right: Clown.
        Scene 2: The chase
          Place 3. Left: Doctor. Right: Clown.

      """
  })
}

test "a card has the handovers that its performer gives or takes" with scenarios {
  text = """
    performers Ann, Ben, Cy
    switch 10s
    scene Opening, 60s: Punch, Judy, Baby, Ghost, Doctor, Clown
    break 6s
    scene The muddle, 60s: Punch, Baby, Judy, Ghost, Doctor, Clown
    scene Epilogue, 30s: Doctor, Clown
    """
  with_tool(() => {
    expect cards_for(text) == """
      Card for Ann
        Scene 1: Opening
          Place 1. Left: Punch. Right: Judy.
        Scene 2: The muddle
          Handover: Baby passes from Ben to Ann.
          Handover: Judy passes from Ann to Ben.
          Place 1. Left: Punch. Right: Baby.

      Card for Ben
        Scene 1: Opening
          Place 2. Left: Baby. Right: Ghost.
        Scene 2: The muddle
          Handover: Baby passes from Ben to Ann.
          Handover: Judy passes from Ann to Ben.
          Place 2. Left: Judy. Right: Ghost.

      Card for Cy
        Scene 1: Opening
          Place 3. Left: Doctor. Right: Clown.
        Scene 2: The muddle
          Place 3. Left: Doctor. Right: Clown.
        Scene 3: Epilogue
          Place 3. Left: Doctor. Right: Clown.

      """
  })
}

test "a card words a resting hand as the table does" with scenarios {
  text = """
    performers Ann
    puppet Crocodile: on 20s, off 10s
    scene The quarrel, 60s: Punch, Judy
    scene Punch alone, 30s: Punch
    scene Sausages, 60s: Punch, Crocodile
    scene Closing music, 30s:
    """
  with_tool(() => {
    expect cards_for(text, "a.show --cards") == """
      Card for Ann
        Scene 1: The quarrel
          Place 1. Left: Punch. Right: Judy.
        Scene 2: Punch alone
          Place 1. Left: Punch. Right: - (Crocodile in 3).
        Scene 3: Sausages
          Place 1. Left: Punch. Right: Crocodile.

      """
  })
}

test "a card with no scenes says so" with scenarios {
  text = """
    performers Ann
    scene Overture, 60s:
    """
  with_tool(() => {
    expect cards_for(text) == """
      Card for Ann
        Nothing to do.

      """
  })
}

test "a dead end has no cards" with scenarios {
  text = """
    performers Ann
    scene The quarrel, 60s: Punch, Judy
    break 5s
    scene Bedtime, 60s: Punch, Baby
    """
  with_tool(() => {
    plain = run_on(text)
    expect run_command("--cards a.show") == plain
    expect plain == CommandResult {
      exit_code: 1,
      stdout: """
        No plan works. The first scene that can't be reached is scene 2: Bedtime
        Whoever plays what, there's too little time for the changes from scene 1 to 2.

        """,
    }
  })
}

test "a card keeps a scene in which its performer only moves" with scenarios {
  text = """
    performers Ann, Ben, Cy
    switch 5s
    scene Morning, 60s: Punch, Judy, Baby, Clown, Doctor, Ghost
    break 5s
    scene Noon, 60s: Baby, Clown, Doctor, Ghost
    break 5s
    scene Evening, 60s: Baby, Clown, Doctor, Ghost, Punch, Judy
    """
  with_tool(() => {
    expect cards_for(text).cut_text("\n\n").0 == """
      Card for Ann
        Scene 1: Morning
          Place 1. Left: Punch. Right: Judy.
        Scene 2: Noon
          Move: Ann goes from place 1 to place 2.
          Place 2. Left: - (Punch in 3). Right: - (Judy in 3).
        Scene 3: Evening
          Move: Ann goes from place 2 to place 3.
          Place 3. Left: Punch. Right: Judy.
      """
  })
}

test "a name on a card can't send commands to the terminal" with scenarios {
  text = "performers A\u{1b}\npuppet B\u{1b}: on 1s, off 1s\nscene C\u{1b}, 1m: B\u{1b}, Judy"
  with_tool(() => {
    expect cards_for(text)
      == "Card for A\u{fffd}\n  Scene 1: C\u{fffd}\n    Place 1. Left: B\u{fffd}. Right: Judy.\n"
  })
}

test "wherever the search is stopped, cards come just with a plan, and follow from its tables" {
  set_time_limit(120s)
  var exit_codes = Set<u8>(), unproved_plans = 0, left_out = 0
  for seed in 0..200 {
    made = model.random_show(u64(seed), performers: 1 + seed % 3, puppets: 5, scenes: 7)
    for show in [copy made, model.with_switch_time(made, u64(seed))] {
      for allowed in [10, 100, 1_000_000] {
        (plain, exit_code) = answer_within(show, allowed)
        (output, code_with_cards) = answer_within(show, allowed, with_cards: true)
        expect code_with_cards == exit_code
        exit_codes.add(exit_code)
        if exit_code != 0 {
          expect output == plain
          continue
        }

        expect output.starts_with(plain + "\nCard for ")
        left_out += printout.check_cards(show, output).left_out
        if plain.contains("stopped early") { unproved_plans += 1 }
      }
    }
  }

  expect exit_codes.size == 3 and unproved_plans > 20 and left_out > 100
}

test "a card keeps a scene that its performer needs for changing gloves" with scenarios {
  text = """
    performers Ann
    puppet Crocodile: on 20s, off 10s
    scene The quarrel, 60s: Punch, Judy
    scene Music, 15s:
    scene More music, 15s:
    scene Sausages, 60s: Punch, Crocodile
    """
  with_tool(() => {
    expect cards_for(text) == """
      Card for Ann
        Scene 1: The quarrel
          Place 1. Left: Punch. Right: Judy.
        Scene 2: Music
          Place 1. Left: - (Punch in 4). Right: - (Crocodile in 4).
        Scene 4: Sausages
          Place 1. Left: Punch. Right: Crocodile.

      """
  })
}

// Makes a show with so few on stage that the performers often rest.
fn quiet_show(seed: u64) -> Show {
  var show = model.random_show(seed, performers: 2 + Int(seed % 2), puppets: 6, scenes: 9)
  for edit scene in show.scenes { scene.cast.truncate(scene.cast.size % 4) }

  show.puppets[0].put_on += Int(seed % 17)
  show.puppets[1].take_off += Int(seed % 13)
  if seed % 3 == 0 { model.with_switch_time(show, seed / 2) } else { show }
}

test "nobody is late who works from their card alone" {
  set_time_limit(120s)
  var kept = 0, left_out = 0
  for seed in 0..400 {
    show = quiet_show(u64(seed))
    (output, exit_code) = answer(show, () => :plenty, with_cards: true)
    if exit_code == exit_no_plan { continue }
    rests = printout.check_cards(show, output)
    kept += rests.kept
    left_out += rests.left_out
  }

  expect kept > 300 and left_out > 1000
}

test "if every change fits in a break, a card keeps no rests" (seed: u64) {
  var show = quiet_show(seed)
  for edit scene in show.scenes { scene.break_after = 60 }

  expect printout.check_cards(show, answer(show, () => :plenty, with_cards: true).0).kept == 0
}

// Every cast keeps the ten puppets in the same order, and the first takes five minutes to put on.
fn easy_show() -> Text {
  casts = """
    023468 0134579 0123456789 012369 1234589 023456789 012345679 1245689 0123456789 02346789
    035789 01245789 012345679 0123456789 012345679 023457 0123456789 013456789 012345679 0124589
    """
  var text = "performers Ann, Ben, Cy, Di, Ed\nswitch 5s\npuppet C0: on 300s, off 30s\n"
  text += puppet_lines("C1 C2 C3 C4 C5 C6 C7 C8 C9 C10", "on 5s, off 3s") + "\n"
  for at, cast in casts.words().list() {
    text += "scene S{at + 1}, 20s: {cast.char_list().map(digit => "C{digit}").join(", ")}\n"
  }

  text
}

const nothing_to_improve = "0 handovers, 0 switches. This plan is proved the best"

test "one slow puppet doesn't leave an easy show without a plan" {
  show = show_file.parse(easy_show())
  (output, exit_code) = answer_within(show, 20_000)
  expect exit_code == 0
  expect printout.check(show, output).verdict.starts_with(nothing_to_improve)
  expect output.split_text("\n\n")[19] == """
    Scene 20: S20
      Place  Performer  Left hand  Right hand
      1      Ann        C0         C1
      2      Ben        C2         -
      3      Cy         C4         C5
      4      Di         -          -
      5      Ed         C8         C9
    """
}

test "one slow puppet doesn't hide a dead end" {
  crowd = "scene S21, 20s: C0, C1, C2, C3, C4, C5, C6, C7, C8, C9, C10"
  (output, exit_code) = answer_within(show_file.parse(easy_show() + crowd), 20_000)
  expect exit_code == exit_no_plan
  expect output == """
    No plan works. The first scene that can't be reached is scene 21: S21
    It has 11 characters, and there are only 10 hands.

    """
}

test "a show in which nobody need change a glove or move is settled at once" (seed: u64) {
  set_time_limit(120s)
  var show = model.with_switch_time(model.steady_show(seed, scenes: 20), seed)
  (output, exit_code) = answer_within(show, 20_000)
  expect exit_code == 0
  expect printout.check(show, output).verdict.starts_with(nothing_to_improve)

  // So is a dead end after it.
  while show.puppets.size <= 2 * show.performers.size {
    show.puppets.push(Puppet { name: "C{show.puppets.size}", put_on: 5, take_off: 3 })
  }

  everyone = List.filled_by(show.puppets.size, puppet => Size(puppet))
  show.scenes.push(Scene { title: "Crowd", cast: everyone, length: 20 })
  expect answer_within(show, 20_000).0.contains("can't be reached is scene 21: Crowd\nIt has")
}

test "a slow puppet that stays on doesn't hold up a show in which gloves do change" {
  // In an encore, C10 takes over from C9.
  encore = "break 8s\nscene Encore, 20s: C0, C1, C2, C3, C4, C5, C6, C7, C8, C10"
  var show = show_file.parse(easy_show() + encore)
  for slow in each([0, 0], [0, 4], [2, 7]) {
    show.puppets[slow] = Puppet { name: "C{slow}", put_on: 600, take_off: 30 }
  }

  (output, exit_code) = answer_within(show, 20_000)
  expect exit_code == 0
  expect printout.check(show, output).verdict.starts_with(nothing_to_improve)
}

test "a card says to wait for a puppet that someone else plays in that very scene" with scenarios {
  text = """
    performers Ann, Ben
    switch 30s
    puppet Dog: on 20s, off 1s
    scene One, 60s: Dog, Punch, Baby, Ghost
    break 5s
    scene Two, 60s: Dog, Ghost, Judy
    break 5s
    scene Three, 60s: Dog, Judy, Baby, Ghost
    """
  with_tool(() => {
    expect run_on(text, "on 2s, off 1s").stdout.split_text("\n\n")[1] == """
      Scene 2: Two
        Place  Performer  Left hand  Right hand
        1      Ann        Dog        - (Judy in 3, after 2)
        2      Ben        Ghost      Judy
      """
    expect run_command("--cards a.show").stdout.split_text("\n\n")[4] == """
      Card for Ann
        Scene 1: One
          Place 1. Left: Dog. Right: Punch.
        Scene 2: Two
          Place 1. Left: Dog. Right: - (Judy in 3, after 2).
        Scene 3: Three
          Handover: Judy passes from Ben to Ann.
          Place 1. Left: Dog. Right: Judy.
      """
  })
}

test "a hand waits for a puppet that its partner plays, up to the last such scene" with scenarios {
  text = """
    performers Ann
    scene The quarrel, 60s: Punch, Judy
    scene Lament, 30s: Judy
    scene Lullaby, 30s: Judy
    break 6s
    scene Bedtime, 60s: Judy, Baby
    """
  with_tool(() => {
    expect run_on(text).stdout.lines().filter(line => line.contains("Ann")) == [
      "  1      Ann        Punch      Judy",
      "  1      Ann        - (Judy in 4, after 3)  Judy",
      "  1      Ann        - (Judy in 4, after 3)  Judy",
      "  1      Ann        Judy       Baby",
    ]
  })
}

test "two scenes on one line are refused" with scenarios {
  with_tool(() => {
    expect run_on("performers Ann\nscene One, 1m: Punch, Judy scene Two, 2m: Baby")
      == CommandResult {
        exit_code: 2,
        stderr: "hands: a.show:5: a title can't hold \", 1m:\", since each scene needs its own line\n",
      }
  })
}

test "a page break ends a line, even a comment's" with scenarios {
  text = """
    performers Ann (understudy)
    scene Act 1, scene 2: the quarrel, 60s: Punch, Judy\u{c}break 6s
    # Act two\u{c}scene Bedtime, 1914, 60s: Punch, Baby
    """
  with_tool(() => {
    expect run_on(text) == CommandResult {
      stdout: """
        Scene 1: Act 1, scene 2: the quarrel
          Place  Performer         Left hand  Right hand
          1      Ann (understudy)  Punch      Judy

        Scene 2: Bedtime, 1914
          Place  Performer         Left hand  Right hand
          1      Ann (understudy)  Punch      Baby

        0 handovers. This plan is proved the best: none has fewer.

        """,
    }
  })
}

test "a length that's partly in words is refused, and not cut short" with scenarios {
  with_tool(() => {
    expect run_on("performers Ann\n\u{c}\nscene Song, 2 min, 30s: Punch") == CommandResult {
      exit_code: 2,
      stderr: "hands: a.show:4: a title can't end with \", 2 min\"; write a length like 2m30s\n",
    }
  })
}

test "a comma in brackets doesn't make another performer" with scenarios {
  with_tool(() => {
    text = "performers Ann, Ben (ill, back in May)\nscene One, 1m: Punch"
    expect run_on(text) == CommandResult {
      exit_code: 2,
      stderr: "hands: a.show:2: the name \"Ben (ill\" opens a bracket and doesn't close it\n",
    }
  })
}

test "a large company gets no needless handovers from switch 0s" {
  set_time_limit(120s)
  show = show_file.parse("""
    performers P0, P1, P2, P3, P4, P5, P6, P7, P8
    switch 0s
    {puppet_lines("C0 C1 C2 C3 C4 C5 C6 C7 C8", "on 5s, off 3s")}
    scene S1, 60s: C8, C5, C2, C1, C6, C3, C0
    scene S2, 60s: C2, C5, C0, C6
    break 30s
    scene S3, 60s: C2, C5, C7, C0
    break 30s
    scene S4, 60s: C5, C7, C8
    scene S5, 60s: C3, C5, C4, C1
    scene S6, 60s: C5, C3, C1, C0, C2
    break 30s
    scene S7, 60s: C2, C3, C7, C5, C1, C0, C4
    scene S8, 60s: C3, C5, C1, C4, C8, C7, C2
    """)
  reading = printout.check(show, answer_within(show, 10_000).0)
  expect reading.handovers == 0
}

test "a switch line that rules out no plan costs no handovers, and hides no dead end" {
  set_time_limit(120s)
  var plans = 0, dead_ends = 0
  for seed in 0..40 {
    performers = 6 + seed % 4
    var untimed = model.random_show(u64(seed), performers, puppets: performers + 1, scenes: 7)
    for edit scene in untimed.scenes {
      scene.break_after = if seed % 2 == 0 { 15 } else { 0 }
      if seed % 2 == 0 { scene.cast.truncate(4) }
    }

    // Only the shows that are soon settled without the line count.
    (before, exit_code) = answer_within(untimed, 500)
    if exit_code != exit_no_plan and not before.contains("proved the best") { continue }

    // Six performers can get into any order in 15 switches.
    timed = Show { ..untimed, switch_time: if performers == 6 { 1 } else { 0 } }
    after = answer_within(timed, 5000).0
    if exit_code == exit_no_plan {
      expect after == before
      dead_ends += 1
    } else {
      reading = printout.check(timed, after)
      expect reading.handovers == printout.check(untimed, before).handovers
      expect not reading.verdict.contains("as few as")
      plans += 1
    }
  }

  expect plans > 5 and dead_ends > 5
}
