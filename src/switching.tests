import ./show { Scene, Seconds }

// Reads lineups such as "ABC BAC", where A is the performer who's listed first.
fn lines(text: Str) -> List<List<Place>> {
  text.words().map(line => line.bytes.map(letter => Place { performer: letter - 'A' }))
}

fn switches_in(text: Str) -> Int { count_switches(lines(text)) }

test switches_in {
  "ABC"         => 0
  "ABC ABC"     => 0
  "ABC BAC"     => 1
  "ABC BCA"     => 2
  "ABC CBA"     => 3
  "ABCD CDAB"   => 4
  "ABC BCA CAB" => 4
}

fn show_with(switch_time: Seconds?, breaks: [Seconds]) -> Show {
  Show {
    performers: ["A", "B", "C"],
    puppets: [],
    scenes: breaks.map(break_after => Scene { title: "Music", cast: [], length: 600, break_after }),
    switch_time,
  }
}

test "a break has to hold all of its switches, and an exact fit will do" {
  pause = each(14, 15)
  expect has_time_for_moves(show_with(5, [pause, 0]), lines("ABC CBA")) == (pause == 15)
}

test "neither an empty scene nor an earlier break gives time for a switch" {
  expect not has_time_for_moves(show_with(5, [60, 0, 0]), lines("ABC ABC BAC"))
  expect has_time_for_moves(show_with(5, [60, 0, 0]), lines("ABC BAC BAC"))
  expect has_time_for_moves(show_with(0, [60, 0, 0]), lines("ABC ABC CBA"))
}

test "the performers start as they're listed, if the show times its switches" {
  expect not has_time_for_moves(show_with(0, [0]), lines("BAC"))
  expect has_time_for_moves(show_with(none, [0]), lines("BAC"))
}

test "the longest switches don't overflow" {
  expect not has_time_for_moves(show_with(1 << 60, [1 << 60, 0]), lines("ABCDEF FEDCBA"))
}
