import ../show_file
import ../show_text { puppet_lines }

// With four puppets on four hands, changing the pairs takes two handovers.
const new_pairs = "scene 1, 1m: A, B, C, D\nbreak 1m\nscene 2, 1m: A, C, B, D"

// This needs no handover, but only if A and B start with different performers.
const needs_foresight = "scene 1, 1m: A, B\nbreak 1m\nscene 2, 1m: A, C, B"

fn sweep_all(scenes: Str, width: Size, ceiling: Int?, stop: Bool = false) -> Findings? {
  puppets = puppet_lines("A B C D")
  timeline = show_file.parse("performers Ann, Ben\n{puppets}\n{scenes}").timeline()
  end = timeline.appearances.size
  reaches = step.reaches_of(timeline.appearances)
  floors = List.filled(end + 1, 0)
  aim: Aim = if ceiling is some(count) { :fewer_handovers(count, floors) } else { :any_plan }
  Sweep { start: 0, end, width, aim }.run(timeline, reaches, () => stop)
}

test "a wide sweep finds the best plan, and a floor that matches it" {
  expect sweep_all(new_pairs, 100, 9) is some(Findings { handovers: 2, floor: 2, .. })
  expect sweep_all(needs_foresight, 100, 9) is some(Findings { handovers: 0, floor: 0, .. })
}

test "a narrow sweep may miss the best plan, and its floor allows for that" {
  expect sweep_all(needs_foresight, 1, 9) is some(Findings { handovers: 1, floor: 0, .. })
}

test "a ceiling that can't be beaten becomes the floor" {
  expect sweep_all(new_pairs, 100, 2) is some(found) and found.floor == 2 and found.hands.size < 8
}

test "a search for any plan has a floor above 0 only if there's no plan" {
  expect sweep_all(new_pairs.replace("break 1m", ""), 100, none)?.floor == 1
  expect sweep_all(needs_foresight.replace("break 1m", ""), 1, none)?.floor == 0
}

test "a sweep that's stopped claims nothing" {
  expect sweep_all(new_pairs, 100, 9, stop: true) is none
}
