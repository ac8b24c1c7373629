// What's printed if the search runs out of time.
import ../main { exit_no_plan, exit_undecided, output_within }
import ../model
import ../printout
import ../show_file
import ../show_text { puppet_lines }

test "a search that's stopped never calls its plan the best" {
  show = show_file.parse("""
    performers Ann, Ben
    {puppet_lines("A B C", "on 0s, off 0s")}
    scene One, 1m: A, B
    scene Two, 1m: A, C, B
    """)

  var endings = List<(Text, u8)>()
  for allowed in 0..100 {
    (output, exit_code) = output_within(show, allowed)
    endings.push_unique((output.lines().last() else "", exit_code))
  }

  expect endings == [
    ("The search stopped before it could tell whether any plan works.", 3),
    ("1 handover. The search stopped early, so there may be a plan with as few as 0.", 0),
    ("0 handovers. This plan is proved the best: none has fewer.", 0),
  ]
}

test "a search that's stopped before it has a plan says so, and prints no cards" {
  // Each word is a scene's cast, with a hex digit for each puppet.
  casts = """
    39825 97b10 74839 b789a 6a239 86012 904ab 796a8 b9725 10273 4a6b9 8695a 93504 9a251
    ba348 1b79a 51620 46a10 9b065 84b30 4019a 36492 b0598 26a79 a9814 6a34b 48ba5 0695b
    69a20 ab579 a5947 09ba5 4a7b5 25ba8 94a61 09243 a4352 a6195 5a372 15374
    """
  scenes = casts.words().map(cast => {
    "scene S, 60s: {cast.char_list().map(digit => "C{digit}").join(", ")}"
  })

  show = show_file.parse("""
    performers Ann, Ben, Cy, Di
    {puppet_lines("C0 C1 C2 C3 C4 C5 C6 C7 C8 C9 Ca Cb", "on 5s, off 3s")}
    {scenes.join("\nbreak 30s\n")}
    """)
  expect output_within(show, 1, with_cards: true)
    == ("The search stopped before it could tell whether any plan works.\n", 3)
}

test "wherever the search is stopped, the model agrees with what's printed" {
  var dead_ends = 0, best_plans = 0, floors_above_zero = 0
  for seed in 0..400 {
    show = model.random_show(u64(seed), performers: 2, puppets: 5, scenes: 7)
    truth = model.answer(show)
    for allowed in [10, 40, 70, 100, 200, 1_000_000] {
      (output, exit_code) = output_within(show, allowed)
      if exit_code == exit_undecided and allowed < 1_000_000 { continue }
      match truth {
        :first_unreachable(scene) => {
          expect exit_code == exit_no_plan
          expect output.lines()[0].ends_with("reached is scene {scene + 1}: S{scene}")
          dead_ends += 1
        }
        :fewest_handovers(fewest) => {
          expect exit_code == 0
          reading = printout.check(show, output)
          if reading.verdict.contains("best") {
            expect reading.handovers == fewest
            best_plans += 1
          } else {
            floor = reading.verdict.cut_text("as few as ").1?.trim_suffix(".\n").to_int()
              else panic("there's no floor")
            expect floor <= fewest and floor < reading.handovers and allowed < 1_000_000
            if floor > 0 { floors_above_zero += 1 }
          }
        }
      }
    }
  }

  expect dead_ends > 100 and best_plans > 50 and floors_above_zero > 20
}

test "wherever a search with switches is stopped, the model agrees with the last line" {
  var both_proved = 0, handovers_proved = 0, floors_above_zero = 0
  for seed in 0..200 {
    made = model.random_show(u64(seed), performers: 2, puppets: 5, scenes: 7)
    show = model.with_switch_time(made, u64(seed))
    :fewest(handovers, switches) = model.timed_answer(show) else continue
    for allowed in 0..600 by 20 {
      (output, exit_code) = output_within(show, allowed)
      if exit_code == exit_undecided and allowed < 500 { continue }
      expect exit_code == 0
      reading = printout.check(show, output)
      if reading.verdict.contains("proved the best") {
        expect (reading.handovers, reading.switches) == (handovers, switches)
        both_proved += 1
      } else if reading.verdict.contains("No plan has fewer handovers") {
        expect reading.handovers == handovers
        handovers_proved += 1
      } else {
        floor = reading.verdict.cut_text("as few as ").1?.cut(' ').0.to_int()
          else panic("there's no floor")
        expect floor <= handovers and floor < reading.handovers
        if floor > 0 { floors_above_zero += 1 }
      }
    }
  }

  expect both_proved > 50 and handovers_proved > 10 and floors_above_zero > 20
}
