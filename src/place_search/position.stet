// The place search fills one place at a time, scene by scene and from left to right. A
// position has all that the rest of the show depends on.
//
// It knows the performers only by where they stand just then. Those who have been placed are on the
// left, and the others follow in the order that they had in the scene before. So partial plans that
// differ only in who is who reach the same position.
part proofs/following, proofs/tying

import ../answer { costs_at_least, nothing_beats }
import ../booth { Place, passed_by }
import ../cost { Cost }
import ../lineup { plan_of }
import ../pair_rules { Hand, Side, handovers_in }
import ../proofs/agreement
import ../show
import ../switching { place_meanwhile, switches_left }
import ./course { Bearing, Course, most_switches }

pub data Position {
  scene: Size = 0,
  place: Size = 0,       // This is the place to fill next.
  next: Size = 0,        // This is the first appearance that has no hand yet.
  room: Int = 0,         // The break has time for this many more switches.
  ties: List<Tie> = [],  // These are sorted, so that the same ties make the same position.
}

// What the scenes so far ask of an appearance that's still to come, and the performer at a place.
pub data Tie { appearance: u32, place: u32, wish: Wish }

// Going against `same_performer` costs a handover. There's no time to go against the others.
pub type Wish = same_performer | left | right | not_left | not_right

// Whether it's met by raising the puppet on this side, of the tie's performer or of another.
fn Wish.is_met(self, is_theirs: Bool, side: Side) -> Bool {
  match self {
    :same_performer => is_theirs
    :left => is_theirs and side is :left
    :right => is_theirs and side is :right
    :not_left => not is_theirs or side is :right
    :not_right => not is_theirs or side is :left
  }
}

// A way to fill a place. The performer at `from` steps into it, past those who are between, and
// raises the next of the scene's characters on these hands.
pub data Choice { from: Size, left: Bool, right: Bool }

fn Choice.raised(self) -> Int { Int(@left) + Int(@right) }

pub fn Position.is_end(self, course: Course) -> Bool { @scene == course.show.scenes.size }

// Whether a scene is starting, and the ties already leave some appearance no hand. A slow puppet's
// may be many scenes ahead, so it pays to look.
pub fn Position.is_stuck(self, course: Course) -> Bool {
  claim every rival: List<List<Place>> {
    if @fits(course, rival) { not result }
  } by {
    everyone_stands_somewhere(self, course, rival)
  }

  @place == 0 and not leave_each_a_hand(@ties, course.timeline.performer_count)
}

fn leave_each_a_hand(ties: [Tie], performer_count: Size) -> Bool {
  claim result or cannot_be_kept(ties, performer_count)

  var start: Size = 0
  for at, tie in ties {
    if ties.get(at + 1)?.appearance == tie.appearance { continue }
    if not leave_a_hand(ties[start..at + 1], performer_count) { return false }
    start = at + 1
  }

  true
}

fn leave_a_hand(ties: [Tie], performer_count: Size) -> Bool {
  proved require ties.size > 0, every tie in ties { tie.appearance == ties[0].appearance }
  claim result or cannot_be_kept(ties, performer_count)

  for place in 0..performer_count {
    invariant every view: View {
      if are_kept(ties, view) { not (0 <= view.spots[ties[0].appearance].place < place) }
    }

    if allow(ties, place, :left) or allow(ties, place, :right) { return true }
  }

  false
}

fn allow(ties: [Tie], place: Size, side: Side) -> Bool {
  ties.all(tie => tie.wish is :same_performer or tie.wish.is_met(tie.place == place, side))
}

// The hands that a performer can raise. They're tried in this order, which decides between plans
// that are equally good.
table Raising | left: Bool | right: Bool {
  left_only   | true       | false
  right_only  | false      | true
  both        | true       | true
  neither     | false      | false
}

const raising_count = Raising.all.size

// Each performer who has no place yet can step into this one, with any of their hands raised.
pub fn Position.choice_count(self, course: Course) -> Int {
  raising_count * (course.timeline.performer_count - @place)
}

// The choices are numbered so that all of the nearest performer's come first.
pub fn Position.choice(self, number: Size) -> Choice {
  Choice {
    from: @place + number / raising_count,
    left: raising_for(number).left,
    right: raising_for(number).right,
  }
}

fn raising_for(number: Size) -> Raising { Raising.all[number % raising_count] }

// Returns what the choice adds to a plan's cost, or none if it breaks a rule.
pub fn Position.price(self, course: Course, choice: Choice) -> Cost? {
  claim every rival: List<List<Place>> {
    if @is_left_by(course, rival, choice) {
      result is some(price)
        and price.handovers == @handovers_now(course, rival, choice)
        and price.switches == choice.from - @place
        and @leaves_at_least(course, rival, price)
    }
  } by {
    choice_is_allowed(self, course, rival, choice)
    switches_are_spent(self, course, rival, choice)
  }

  (dealt, end) = (@next + choice.raised(), course.scene_ends[@scene])
  hands_left = 2 * (course.timeline.performer_count - @place - 1)
  if choice.from - @place > @room or not (0 <= end - dealt <= hands_left) { return none }
  Cost { handovers: try @handovers_for(choice, end), switches: choice.from - @place }
}

// Counts the ties that the choice breaks, or returns none if there's no time to break one.
fn Position.handovers_for(self, choice: Choice, end: Size) -> Int? {
  claim every view: View {
    if @deals_like(choice, view, end) and are_kept(@ties, view) {
      result is some(count)
        and count == count_settled(@ties, view, choice, @next + choice.raised(), end)
    }
  }

  dealt = @next + choice.raised()
  var handovers = 0
  for tie in @ties {
    if not tie.is_settled(choice, dealt, end) { continue }
    is_theirs = tie.appearance < dealt and tie.place == choice.from
    if tie.wish.is_met(is_theirs, @side_for(choice, tie.appearance)) { continue }
    if tie.wish is not :same_performer { return none }
    handovers += 1
  }

  handovers
}

pub fn cost_of(course: Course, choices: [Choice]) -> Cost {
  var position = Position {}, total = Cost {}
  for choice in choices {
    price = position.price(course, choice) else panic("a plan makes a choice that isn't open to it")
    total = total.plus(price)
    position = position.after(course, choice)
  }

  total
}

// A tie is settled when its appearance gets a hand, or its performer gets a place in that scene.
fn Tie.is_settled(self, choice: Choice, dealt: Int, end: Int) -> Bool {
  @appearance < dealt or (@appearance < end and @place == choice.from)
}

fn Position.side_for(self, choice: Choice, appearance: Int) -> Side {
  if choice.left and appearance == @next { :left } else { :right }
}

pub fn Position.after(self, course: Course, choice: Choice) -> Position {
  claim every rival: List<List<Place>> {
    if @is_left_by(course, rival, choice) { @leads_to(course, rival, choice, result) }
  } by {
    if result.place == 0 {
      next_scene_fits(self, course, rival, choice, result)
    } else {
      next_place_fits(self, course, rival, choice, result)
    }
  }

  (next, ties) = (@next + choice.raised(), @ties_after(course, choice))
  unplaced = course.timeline.performer_count - @place - 1
  if unplaced == 0 {
    return Position { scene: @scene + 1, next, room: course.room_after(@scene), ties }
  }

  room = min(@room - (choice.from - @place), most_switches(unplaced))
  Position { scene: @scene, place: @place + 1, next, room, ties }
}

fn Position.ties_after(self, course: Course, choice: Choice) -> List<Tie> {
  claim every rival: List<List<Place>> {
    if @is_left_by(course, rival, choice) { @passes_on(course, rival, choice, result) }
  } by {
    choice_is_allowed(self, course, rival, choice)
    view_shifts(self, course, rival, choice)
    if choice.raised() > 0 { new_ties_are_fair(self, course, rival, choice, @next) }
    if choice.raised() > 1 { new_ties_are_fair(self, course, rival, choice, @next + 1) }
  }

  dealt = @next + choice.raised()
  var ties = @unsettled_ties(choice, dealt, course.scene_ends[@scene])
  if choice.left {
    add_ties_from(edit ties, course.bearings[@next], u32(@place), :left)
  }

  if choice.right {
    add_ties_from(edit ties, course.bearings[dealt - 1], u32(@place), :right)
  }

  ties
}

// The ties that outlast a choice follow their performers to their new places.
fn Position.unsettled_ties(self, choice: Choice, dealt: Int, end: Int) -> List<Tie> {
  claim every view: View { @carries(@ties, result, view, choice, dealt, end) }

  var ties = List<Tie>()
  ties.reserve(@ties.size + 2)
  for at, tie in @ties {
    invariant every view: View { @carries(@ties[..at], ties, view, choice, dealt, end) }

    if not tie.is_settled(choice, dealt, end) {
      add_tie(edit ties, Tie { ..tie, place: u32(@place_after(choice, tie.place)) })
    }
  }

  ties
}

fn Position.place_after(self, choice: Choice, place: Int) -> Int {
  if place == choice.from {
    @place
  } else if @place <= place < choice.from {
    place + 1
  } else {
    place
  }
}

// Adds the ties that come of giving an appearance this hand.
fn add_ties_from(edit ties: List<Tie>, bearing: Bearing, place: u32, side: Side) {
  claim every view: View {
    if keeps_bearing(bearing, view, place, side) {
      grows_by(old ties, ties, view, Int(gives_away(bearing, view, place)))
    }
  }

  same: Wish = if side is :left { :left } else { :right }
  other: Wish = if side is :left { :not_left } else { :not_right }
  for later in bearing.same_hand {
    add_tie(edit ties, Tie { appearance: u32(later), place, wish: same })
  }

  for later in bearing.other_hand {
    invariant every view: View {
      if keeps_bearing(bearing, view, place, side) { grows_by(old ties, ties, view, 0) }
    }

    add_tie(edit ties, Tie { appearance: u32(later), place, wish: other })
  }

  if bearing.successor is some(later) {
    add_tie(edit ties, Tie { appearance: u32(later), place, wish: :same_performer })
  }
}

fn add_tie(edit ties: List<Tie>, tie: Tie) {
  claim every each in ties { each == tie or (old ties).has(each) }
  claim every view: View {
    count_broken(ties, view) <= count_broken(old ties, view) + Int(not tie.holds(view))
  }

  var at = ties.size
  while at > 0 and tie.comes_before(ties[at - 1]) { at -= 1 }

  if at == 0 or ties[at - 1] != tie { ties.insert(at, tie) }
}

fn Tie.comes_before(self, other: Tie) -> Bool {
  (@appearance, @place, Int(@wish)) < (other.appearance, other.place, Int(other.wish))
}
