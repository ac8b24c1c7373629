import ./model
import ./show_file
import ./show_text { puppet_lines }

// Numbers the hands from the left of the booth.
fn hands_for(casts: [Str]) -> List<Int> {
  puppets = puppet_lines("A B C D E", "on 1h, off 1h")
  scenes = casts.map(cast => "scene S, 1m: {cast}\n").join("")
  hands(show_file.parse("performers Ann, Ben\n{puppets}\n{scenes}").timeline())
    .map(hand => 2 * hand.performer + Int(hand.side is :right))
}

test "each puppet keeps a hand, and nobody has two while someone has none" {
  expect hands_for([""]) == []
  expect hands_for(["B", "A, B"]) == [2, 0, 2]
  expect hands_for(["B, C", "", "A, B"]) == [2, 3, 0, 2]
  expect hands_for(["D, C", "B, A", "C, B"]) == [0, 1, 2, 3, 1, 2]
}

test "it ends before the scene that has a puppet too many, or that goes against the order" {
  expect hands_for(["A, B, C, D, E"]) == []
  expect hands_for(["A, B, C, D", "A, E", "A"]) == [0, 1, 2, 3]
  expect hands_for(["A, B", "B, C", "C, A", "B"]) == [0, 2, 2, 3]
}

test "whatever the show, its plan works and ends where a scene does" (seed: u64) {
  timeline = model.slow_show(seed, performers: 3, puppets: 7, scenes: 6).timeline()
  plan = hands(timeline)
  expect pair_rules.is_workable(timeline, plan)
  expect (timeline.appearances.get(plan.size)?.place else 0) == 0
}
