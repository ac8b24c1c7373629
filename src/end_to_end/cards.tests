// What --cards adds to a plan.
import server/scenarios { CommandResult, run_command, write_file }
import ../main { exit_no_plan, output_for, output_within, run_on, with_tool }
import ../model
import ../printout
import ../show { Show }

// Returns what --cards adds after the plan and a blank line, and checks that the plan is the same.
fn cards_for(text: Str, command: Str = "--cards a.show") -> Text {
  plain = run_on(text)
  with_cards = run_command(command)
  expect (with_cards.exit_code, with_cards.stderr) == (0, "")
  with_cards.stdout.strip_prefix(plain.stdout + "\n") else panic("the plan has changed")
}

// Makes a show with so few on stage that the performers often rest.
fn quiet_show(seed: u64) -> Show {
  var show = model.random_show(seed, performers: 2 + Int(seed % 2), puppets: 6, scenes: 9)
  for edit scene in show.scenes { scene.cast.truncate(scene.cast.size % 4) }

  show.puppets[0].put_on += Int(seed % 17)
  show.puppets[1].take_off += Int(seed % 13)
  if seed % 3 == 0 { model.with_switch_time(show, seed / 2) } else { show }
}

test "a card follows the plan" with scenarios {
  text = """
    performers Ann
    scene The quarrel, 60s: Punch, Judy
    break 6s
    scene Bedtime, 60s: Punch, Baby
    """
  with_tool(() => {
    expect cards_for(text) == """
      Card for Ann
        Scene 1: The quarrel
          Place 1. Left: Punch. Right: Judy.
        Scene 2: Bedtime
          Place 1. Left: Punch. Right: Baby.

      """
  })
}

test "cards come as the performers are listed, and leave out a rest" with scenarios {
  text = """
    performers Ben, Ann
    switch 5s
    scene Opening, 60s: Punch, Judy, Baby, Ghost
    scene Duet, 5s: Punch, Judy
    scene Finale, 60s: Punch, Judy, Baby, Ghost
    """
  with_tool(() => {
    expect cards_for(text) == """
      Card for Ben
        Scene 1: Opening
          Place 1. Left: Punch. Right: Judy.
        Scene 2: Duet
          Place 1. Left: Punch. Right: Judy.
        Scene 3: Finale
          Place 1. Left: Punch. Right: Judy.

      Card for Ann
        Scene 1: Opening
          Place 2. Left: Baby. Right: Ghost.
        Scene 3: Finale
          Place 2. Left: Baby. Right: Ghost.

      """
  })
}

test "a card with no scenes says so" with scenarios {
  text = """
    performers Ann
    scene Overture, 60s:
    """
  with_tool(() => {
    expect cards_for(text) == """
      Card for Ann
        Nothing to do.

      """
  })
}

test "a dead end has no cards" with scenarios {
  text = """
    performers Ann
    scene The quarrel, 60s: Punch, Judy
    break 5s
    scene Bedtime, 60s: Punch, Baby
    """
  with_tool(() => {
    plain = run_on(text)
    expect run_command("--cards a.show") == plain
    expect plain == CommandResult {
      exit_code: 1,
      stdout: """
        No plan works. The first scene that can't be reached is scene 2: Bedtime
        Whoever plays what, there's too little time for the changes from scene 1 to 2.

        """,
    }
  })
}

test "a name on a card can't send commands to the terminal" with scenarios {
  text = "performers A\u{1b}\npuppet B\u{1b}: on 1s, off 1s\nscene C\u{1b}, 1m: B\u{1b}, Judy"
  with_tool(() => {
    expect cards_for(text)
      == "Card for A\u{fffd}\n  Scene 1: C\u{fffd}\n    Place 1. Left: B\u{fffd}. Right: Judy.\n"
  })
}

test "a card has its performer's own Move line" with scenarios {
  text = """
    performers Ann, Ben, Cy
    switch 5s
    scene Opening, 60s: Punch, Judy, Baby, Ghost, Doctor, Clown
    break 5s
    scene The chase, 60s: Baby, Ghost, Punch, Judy, Doctor, Clown
    """
  with_tool(() => {
    expect cards_for(text, "--time-limit 5s --cards a.show") == """
      Card for Ann
        Scene 1: Opening
          Place 1. Left: Punch. Right: Judy.
        Scene 2: The chase
          Move: Ann goes from place 1 to place 2.
          Place 2. Left: Punch. Right: Judy.

      Card for Ben
        Scene 1: Opening
          Place 2. Left: Baby. Right: Ghost.
        Scene 2: The chase
          Move: Ben goes from place 2 to place 1.
          Place 1. Left: Baby. Right: Ghost.

      Card for Cy
        Scene 1: Opening
          Place 3. Left: Doctor. Right: Clown.
        Scene 2: The chase
          Place 3. Left: Doctor. Right: Clown.

      """
  })
}

test "a card has the handovers that its performer gives or takes" with scenarios {
  text = """
    performers Ann, Ben, Cy
    switch 10s
    scene Opening, 60s: Punch, Judy, Baby, Ghost, Doctor, Clown
    break 6s
    scene The muddle, 60s: Punch, Baby, Judy, Ghost, Doctor, Clown
    scene Epilogue, 30s: Doctor, Clown
    """
  with_tool(() => {
    expect cards_for(text) == """
      Card for Ann
        Scene 1: Opening
          Place 1. Left: Punch. Right: Judy.
        Scene 2: The muddle
          Handover: Baby passes from Ben to Ann.
          Handover: Judy passes from Ann to Ben.
          Place 1. Left: Punch. Right: Baby.

      Card for Ben
        Scene 1: Opening
          Place 2. Left: Baby. Right: Ghost.
        Scene 2: The muddle
          Handover: Baby passes from Ben to Ann.
          Handover: Judy passes from Ann to Ben.
          Place 2. Left: Judy. Right: Ghost.

      Card for Cy
        Scene 1: Opening
          Place 3. Left: Doctor. Right: Clown.
        Scene 2: The muddle
          Place 3. Left: Doctor. Right: Clown.
        Scene 3: Epilogue
          Place 3. Left: Doctor. Right: Clown.

      """
  })
}

test "a giver's card says when to take the puppet off, and has a handover before a move"
    with scenarios {
  text = """
    performers Ann, Ben
    switch 5s
    puppet Punch: on 2s, off 1s
    puppet Judy: on 8s, off 4s
    puppet Baby: on 4s, off 2s
    puppet Clown: on 4s, off 2s
    scene Opening, 10s: Clown, Baby, Punch, Judy
    break 5s
    scene The quarrel, 30s: Clown, Punch, Judy
    break 5s
    scene Bedtime, 60s: Baby, Clown
    """
  with_tool(() => {
    write_file("a.show", text)
    expect run_command("--cards a.show") == CommandResult {
      stdout: """
        Scene 1: Opening
          Place  Performer  Left hand  Right hand
          1      Ann        Clown      Baby
          2      Ben        Punch      Judy

        Scene 2: The quarrel
          Place  Performer  Left hand  Right hand
          1      Ann        Clown      - (Baby off for 3)
          2      Ben        Punch      Judy

        Scene 3: Bedtime
          Handover: Baby passes from Ann to Ben.
          Move: Ben goes from place 2 to place 1.
          Move: Ann goes from place 1 to place 2.
          Place  Performer  Left hand  Right hand
          1      Ben        Baby       -
          2      Ann        Clown      -

        1 handover, 1 switch. This plan is proved the best: none has fewer handovers, or as many with fewer switches.

        Card for Ann
          Scene 1: Opening
            Place 1. Left: Clown. Right: Baby.
          Scene 2: The quarrel
            Place 1. Left: Clown. Right: - (Baby off for 3).
          Scene 3: Bedtime
            Handover: Baby passes from Ann to Ben.
            Move: Ann goes from place 1 to place 2.
            Place 2. Left: Clown. Right: -.

        Card for Ben
          Scene 1: Opening
            Place 2. Left: Punch. Right: Judy.
          Scene 2: The quarrel
            Place 2. Left: Punch. Right: Judy.
          Scene 3: Bedtime
            Handover: Baby passes from Ann to Ben.
            Move: Ben goes from place 2 to place 1.
            Place 1. Left: Baby. Right: -.

        """,
    }
  })
}

test "a card words a resting hand as the table does" with scenarios {
  text = """
    performers Ann
    puppet Crocodile: on 20s, off 10s
    scene The quarrel, 60s: Punch, Judy
    scene Punch alone, 30s: Punch
    scene Sausages, 60s: Punch, Crocodile
    scene Closing music, 30s:
    """
  with_tool(() => {
    expect cards_for(text, "a.show --cards") == """
      Card for Ann
        Scene 1: The quarrel
          Place 1. Left: Punch. Right: Judy.
        Scene 2: Punch alone
          Place 1. Left: Punch. Right: - (Crocodile in 3).
        Scene 3: Sausages
          Place 1. Left: Punch. Right: Crocodile.

      """
  })
}

test "a card says to wait for a puppet that someone else plays in that very scene" with scenarios {
  text = """
    performers Ann, Ben
    switch 30s
    puppet Dog: on 20s, off 1s
    scene One, 60s: Dog, Punch, Baby, Ghost
    break 5s
    scene Two, 60s: Dog, Ghost, Judy
    break 5s
    scene Three, 60s: Dog, Judy, Baby, Ghost
    """
  with_tool(() => {
    expect run_on(text, "on 2s, off 1s").stdout.split_text("\n\n")[1] == """
      Scene 2: Two
        Place  Performer  Left hand  Right hand
        1      Ann        Dog        - (Judy in 3, after 2)
        2      Ben        Ghost      Judy
      """
    expect run_command("--cards a.show").stdout.split_text("\n\n")[4] == """
      Card for Ann
        Scene 1: One
          Place 1. Left: Dog. Right: Punch.
        Scene 2: Two
          Place 1. Left: Dog. Right: - (Judy in 3, after 2).
        Scene 3: Three
          Handover: Judy passes from Ben to Ann.
          Place 1. Left: Dog. Right: Judy.
      """
  })
}

test "a card keeps a scene in which its performer only moves" with scenarios {
  text = """
    performers Ann, Ben, Cy
    switch 5s
    scene Morning, 60s: Punch, Judy, Baby, Clown, Doctor, Ghost
    break 5s
    scene Noon, 60s: Baby, Clown, Doctor, Ghost
    break 5s
    scene Evening, 60s: Baby, Clown, Doctor, Ghost, Punch, Judy
    """
  with_tool(() => {
    expect cards_for(text).cut_text("\n\n").0 == """
      Card for Ann
        Scene 1: Morning
          Place 1. Left: Punch. Right: Judy.
        Scene 2: Noon
          Move: Ann goes from place 1 to place 2.
          Place 2. Left: - (Punch in 3). Right: - (Judy in 3).
        Scene 3: Evening
          Move: Ann goes from place 2 to place 3.
          Place 3. Left: Punch. Right: Judy.
      """
  })
}

test "a card keeps a scene that its performer needs for changing gloves" with scenarios {
  text = """
    performers Ann
    puppet Crocodile: on 20s, off 10s
    scene The quarrel, 60s: Punch, Judy
    scene Music, 15s:
    scene More music, 15s:
    scene Sausages, 60s: Punch, Crocodile
    """
  with_tool(() => {
    expect cards_for(text) == """
      Card for Ann
        Scene 1: The quarrel
          Place 1. Left: Punch. Right: Judy.
        Scene 2: Music
          Place 1. Left: - (Punch in 4). Right: - (Crocodile in 4).
        Scene 4: Sausages
          Place 1. Left: Punch. Right: Crocodile.

      """
  })
}

test "the plan repeats a hint through a rest, and the card gives it once" with scenarios {
  text = """
    performers Ann
    puppet Punch: on 4s, off 2s
    puppet Judy: on 4s, off 2s
    puppet Crocodile: on 20s, off 10s
    scene The quarrel, 60s: Punch, Judy
    scene Music, 15s:
    scene More music, 15s:
    scene Sausages, 60s: Punch, Crocodile
    """
  with_tool(() => {
    write_file("a.show", text)
    expect run_command("--cards a.show") == CommandResult {
      stdout: """
        Scene 1: The quarrel
          Place  Performer  Left hand  Right hand
          1      Ann        Punch      Judy

        Scene 2: Music
          Place  Performer  Left hand       Right hand
          1      Ann        - (Punch in 4)  - (Crocodile in 4)

        Scene 3: More music
          Place  Performer  Left hand       Right hand
          1      Ann        - (Punch in 4)  - (Crocodile in 4)

        Scene 4: Sausages
          Place  Performer  Left hand  Right hand
          1      Ann        Punch      Crocodile

        0 handovers. This plan is proved the best: none has fewer.

        Card for Ann
          Scene 1: The quarrel
            Place 1. Left: Punch. Right: Judy.
          Scene 2: Music
            Place 1. Left: - (Punch in 4). Right: - (Crocodile in 4).
          Scene 4: Sausages
            Place 1. Left: Punch. Right: Crocodile.

        """,
    }
  })
}

test "if every change fits in a break, a card keeps no rests" (seed: u64) {
  var show = quiet_show(seed)
  for edit scene in show.scenes { scene.break_after = 60 }

  expect printout.check_cards(show, output_for(show, with_cards: true).0).kept == 0
}

test "nobody is late who works from their card alone" {
  set_time_limit(120s)
  var kept = 0, left_out = 0
  for seed in 0..400 {
    show = quiet_show(u64(seed))
    (output, exit_code) = output_for(show, with_cards: true)
    if exit_code == exit_no_plan { continue }
    rests = printout.check_cards(show, output)
    kept += rests.kept
    left_out += rests.left_out
  }

  expect kept > 300 and left_out > 1000
}

test "wherever the search is stopped, cards come just with a plan, and follow from its tables" {
  set_time_limit(120s)
  var exit_codes = Set<u8>(), unproved_plans = 0, left_out = 0
  for seed in 0..200 {
    made = model.random_show(u64(seed), performers: 1 + seed % 3, puppets: 5, scenes: 7)
    for show in [copy made, model.with_switch_time(made, u64(seed))] {
      for allowed in [10, 100, 1_000_000] {
        (plain, exit_code) = output_within(show, allowed)
        (output, code_with_cards) = output_within(show, allowed, with_cards: true)
        expect code_with_cards == exit_code
        exit_codes.add(exit_code)
        if exit_code != 0 {
          expect output == plain
          continue
        }

        expect output.starts_with(plain + "\nCard for ")
        left_out += printout.check_cards(show, output).left_out
        if plain.contains("stopped early") { unproved_plans += 1 }
      }
    }
  }

  expect exit_codes.size == 3 and unproved_plans > 20 and left_out > 100
}
