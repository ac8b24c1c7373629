import ./show_file
import ./show_text { puppet_lines }

// The hands are written as a letter for each appearance, and all belong to one performer.
fn tidied(scenes: Str, sides: Str) -> Text {
  puppets = puppet_lines("A B C")
  appearances = show_file.parse("performers Ann\n{puppets}\n{scenes}").timeline().appearances
  var hands =
    sides.bytes.map(side => Hand { performer: 0, side: if side == 'L' { :left } else { :right } })
  keep_puppets_on_one_hand(appearances, edit hands)
  hands.map(hand => if hand.side is :left { "L" } else { "R" }).join("")
}

test "a puppet starts on the hand that it will need, and stays on the one that it has" {
  expect tidied("scene 1, 1m: A\nscene 2, 1m: A\nbreak 1m\nscene 3, 1m: B, A", "LLLR") == "RRLR"
  expect tidied("scene 1, 1m: B, A\nbreak 1m\nscene 2, 1m: A", "LRL") == "LRR"
}

test "a change of hands stays if the stage order or the clock needs it" {
  expect tidied("scene 1, 1m: A, B\nbreak 1m\nscene 2, 1m: B, A", "LRLR") == "LRLR"
  expect tidied("scene 1, 1m: C\nscene 2, 1m: A\nbreak 1m\nscene 3, 1m: B, A", "RLLR") == "RLLR"
}

test "a clash is seen however many appearances away it is" {
  solos = "scene Solo, 0s: D\n".repeat(50)
  puppets = puppet_lines("A B C D")
  scenes = "scene 1, 1m: C\n{solos}scene 2, 1m: A\nbreak 1m\nscene 3, 1m: B, A"
  timeline = show_file.parse("performers Ann, Ben\n{puppets}\n{scenes}").timeline()

  // A can't start on Ann's right hand, which has had no time to take C off.
  (left, right) = (Hand { performer: 0, side: :left }, Hand { performer: 0, side: :right })
  var hands = List.filled(50, Hand { performer: 1, side: :left })
  hands.insert(0, right)
  hands.extend([left, left, right])
  before = copy hands
  expect pair_rules.is_workable(timeline, hands)
  keep_puppets_on_one_hand(timeline.appearances, edit hands)
  expect hands == before
}
