// The search for lineups fills one place at a time, scene by scene and from left to right. A
// position has all that the rest of the show depends on.
//
// It knows the performers only by where they stand just then. Those who have been placed are on the
// left, and the others follow in the order that they had in the scene before. So partial plans that
// differ only in who is who reach the same position.
import ./cost { Cost }
import ./course { Course, most_switches }
import ./rules { Side }

pub data Position {
  scene: Size = 0,
  place: Size = 0,       // This is the place to fill next.
  next: Size = 0,        // This is the first appearance that has no hand yet.
  room: Int = 0,         // The break has time for this many more switches.
  ties: List<Tie> = [],  // These are sorted, so that the same ties make the same position.
}

// What the scenes so far ask of an appearance that's still to come, and the performer at a place.
pub data Tie { appearance: u32, place: u32, wish: Wish }

// Going against `same_performer` costs a handover. There's no time to go against the others.
pub type Wish = same_performer | left | right | not_left | not_right

// Whether it's met by raising the puppet on this side, of the tie's performer or of another.
fn Wish.is_met(self, is_theirs: Bool, side: Side) -> Bool {
  match self {
    :same_performer => is_theirs
    :left => is_theirs and side is :left
    :right => is_theirs and side is :right
    :not_left => not is_theirs or side is :right
    :not_right => not is_theirs or side is :left
  }
}

// A way to fill a place. The performer at `from` steps into it, past those who are between, and
// raises the next of the scene's characters on these hands.
pub data Choice { from: Size, left: Bool, right: Bool }

fn Choice.raised(self) -> Int { Int(@left) + Int(@right) }

pub fn Position.is_end(self, course: Course) -> Bool { @scene == course.show.scenes.size }

// Whether a scene is starting, and the ties already leave some appearance no hand. A slow puppet's
// may be many scenes ahead, so it pays to look.
pub fn Position.is_stuck(self, course: Course) -> Bool {
  @place == 0 and @ties
    .chunks_by(tie => tie.appearance)
    .any(ties => { not leave_a_hand(ties, course.timeline.performer_count) })
}

fn leave_a_hand(ties: [Tie], performer_count: Size) -> Bool {
  for place in 0..performer_count {
    for side in Side.all {
      if ties.all(tie => tie.wish is :same_performer or tie.wish.is_met(tie.place == place, side)) {
        return true
      }
    }
  }

  false
}

pub fn Position.choice_count(self, course: Course) -> Int {
  4 * (course.timeline.performer_count - @place)
}

// The choices are numbered so that the nearest performer comes first.
pub fn Position.choice(self, number: Size) -> Choice {
  Choice { from: @place + number / 4, left: number % 4 is 0 | 2, right: number % 4 is 1 | 2 }
}

// Returns what the choice adds to a plan's cost, or none if it breaks a rule.
pub fn Position.price(self, course: Course, choice: Choice) -> Cost? {
  (dealt, end) = (@next + choice.raised(), course.scene_ends[@scene])
  hands_left = 2 * (course.timeline.performer_count - @place - 1)
  if choice.from - @place > @room or not (0 <= end - dealt <= hands_left) { return none }

  var handovers = 0
  for tie in @ties {
    if not tie.is_settled(choice, dealt, end) { continue }
    is_theirs = tie.appearance < dealt and tie.place == choice.from
    if tie.wish.is_met(is_theirs, @side_for(choice, tie.appearance)) { continue }
    if tie.wish is not :same_performer { return none }
    handovers += 1
  }

  Cost { handovers, switches: choice.from - @place }
}

pub fn cost_of(course: Course, choices: [Choice]) -> Cost {
  var position = Position {}, total = Cost {}
  for choice in choices {
    total = total.plus(position.price(course, choice) else panic("the search broke a rule"))
    position = position.after(course, choice)
  }

  total
}

// A tie is settled when its appearance gets a hand, or its performer gets a place in that scene.
fn Tie.is_settled(self, choice: Choice, dealt: Int, end: Int) -> Bool {
  @appearance < dealt or (@appearance < end and @place == choice.from)
}

fn Position.side_for(self, choice: Choice, appearance: Int) -> Side {
  if choice.left and appearance == @next { :left } else { :right }
}

pub fn Position.after(self, course: Course, choice: Choice) -> Position {
  (dealt, end) = (@next + choice.raised(), course.scene_ends[@scene])
  var ties = List<Tie>()
  ties.reserve(@ties.size + 2)
  for tie in @ties {
    if not tie.is_settled(choice, dealt, end) {
      add_tie(edit ties, Tie { ..tie, place: u32(@place_after(choice, tie.place)) })
    }
  }

  for at in @next..dealt {
    add_ties_from(edit ties, course, at, u32(@place), @side_for(choice, at))
  }

  unplaced = course.timeline.performer_count - @place - 1
  if unplaced == 0 {
    return Position { scene: @scene + 1, next: dealt, room: course.room_after(@scene), ties }
  }

  room = min(@room - (choice.from - @place), most_switches(unplaced))
  Position { scene: @scene, place: @place + 1, next: dealt, room, ties }
}

fn Position.place_after(self, choice: Choice, place: Int) -> Int {
  if place == choice.from {
    @place
  } else if @place <= place < choice.from {
    place + 1
  } else {
    place
  }
}

// Adds the ties that come of giving this appearance this hand.
fn add_ties_from(edit ties: List<Tie>, course: Course, at: Size, place: u32, side: Side) {
  bearing = course.bearings[at]
  same: Wish = if side is :left { :left } else { :right }
  other: Wish = if side is :left { :not_left } else { :not_right }
  for later in bearing.same_hand {
    add_tie(edit ties, Tie { appearance: u32(later), place, wish: same })
  }

  for later in bearing.other_hand {
    add_tie(edit ties, Tie { appearance: u32(later), place, wish: other })
  }

  if bearing.successor is some(later) {
    add_tie(edit ties, Tie { appearance: u32(later), place, wish: :same_performer })
  }
}

fn add_tie(edit ties: List<Tie>, tie: Tie) {
  var at = ties.size
  while at > 0 and tie.comes_before(ties[at - 1]) { at -= 1 }

  if at == 0 or ties[at - 1] != tie { ties.insert(at, tie) }
}

fn Tie.comes_before(self, other: Tie) -> Bool {
  (@appearance, @place, Int(@wish)) < (other.appearance, other.place, Int(other.wish))
}
