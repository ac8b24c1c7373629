import ./show_file

// The hands are written as a letter for each appearance, and all belong to one performer.
fn tidied(scenes: Str, sides: Str) -> Text {
  puppets = ["A", "B", "C"].map(name => "puppet {name}: on 5s, off 5s").join("\n")
  appearances = show_file.parse("performers Ann\n{puppets}\n{scenes}").timeline().appearances
  var hands =
    sides.bytes.map(side => Hand { performer: 0, side: if side == 'L' { :left } else { :right } })
  keep_puppets_on_one_hand(appearances, edit hands)
  hands.map(hand => if hand.side is :left { "L" } else { "R" }).join("")
}

test "a puppet starts on the hand that it will need, and stays on the one that it has" {
  expect tidied("scene 1, 1m: A\nscene 2, 1m: A\nbreak 1m\nscene 3, 1m: B, A", "LLLR") == "RRLR"
  expect tidied("scene 1, 1m: B, A\nbreak 1m\nscene 2, 1m: A", "LRL") == "LRR"
}

test "a change of hands stays if the stage order or the clock needs it" {
  expect tidied("scene 1, 1m: A, B\nbreak 1m\nscene 2, 1m: B, A", "LRLR") == "LRLR"
  expect tidied("scene 1, 1m: C\nscene 2, 1m: A\nbreak 1m\nscene 3, 1m: B, A", "RLLR") == "RLLR"
}
