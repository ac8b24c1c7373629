// What can't go wrong in the booth if a plan works. No other proof uses these claims. They don't
// use the rules' terms, so they catch a slip that's made alike in pair_rules.stet and booth.stet.
part of pair_rules

// A puppet ties up its hand from when it starts to go on until it's off.
spec fn is_in_use(appearance: Appearance, second: Int) -> Bool {
  appearance.put_on_from <= second < appearance.taken_off_by
}

// `can_be_played` only asks that the time between two scenes covers a sum. This says what that's
// for: at no second of the show is a hand or a puppet wanted twice.
pub proof fn nothing_is_needed_twice_at_once(
  timeline: Timeline,
  hands: [Hand],
  a: Size,
  b: Size,
  second: Int,
) {
  require works(timeline, hands), a < hands.size, b < hands.size
  require is_in_use(timeline.appearances[a], second), is_in_use(timeline.appearances[b], second)

  // No hand is busy with two puppets, and no puppet is wanted on two hands.
  claim if hands[a] == hands[b] {
    timeline.appearances[a].puppet == timeline.appearances[b].puppet
  }

  claim if timeline.appearances[a].puppet == timeline.appearances[b].puppet {
    hands[a] == hands[b] or timeline.appearances[a].scene == timeline.appearances[b].scene
  }
}

// `can_be_played` only asks that `raised_puppets` gives the cast, so which hand is on which side
// rests on that helper. This says it outright, of any two puppets that a performer has on stage.
pub proof fn no_arms_cross(timeline: Timeline, hands: [Hand], a: Size, b: Size) {
  require works(timeline, hands), a < hands.size, b < hands.size, a != b
  require timeline.appearances[a].scene == timeline.appearances[b].scene
  require hands[a].performer == hands[b].performer

  claim hands[a].side != hands[b].side
  claim if hands[a].side is :left {
    timeline.appearances[b].place == timeline.appearances[a].place + 1
  }
}
