// The rules of booth.stet in the form that the searches use, and what a plan costs. Here a plan is
// a list with a hand for each of a timeline's appearances, and every rule is about two of those,
// whichever of them is listed first. proofs/agreement.stet shows that the two forms agree.
part proofs/harm

import ./show { Appearance, Timeline }

pub type Side = left | right
pub data Hand { performer: Size, side: Side }

// A list that's shorter than the timeline is a plan for the beginning of the show.
pub spec fn works(timeline: Timeline, hands: [Hand]) -> Bool {
  hands.size <= timeline.appearances.size and every later, hand in hands {
    hand.performer < timeline.performer_count and every earlier in 0..later {
      pair_works(timeline.appearances, earlier, hands[earlier], later, hand)
    }
  }
}

pub spec fn pair_works(
  appearances: [Appearance],
  earlier: Int,
  earlier_hand: Hand,
  later: Int,
  later_hand: Hand,
) -> Bool {
  first = appearances.get(earlier) else return false
  second = appearances.get(later) else return false
  if first.scene == second.scene {
    earlier_hand.performer != later_hand.performer
      or are_left_and_right(first, earlier_hand, second, later_hand)
      or are_left_and_right(second, later_hand, first, earlier_hand)
  } else {
    // It takes time for a hand to change its puppet, or for a puppet to change its hand.
    is_off_in_time(first, second)
      or is_off_in_time(second, first)
      or (first.puppet == second.puppet) == (earlier_hand == later_hand)
  }
}

// A performer's two puppets are next to each other, with the left hand's on the left.
spec fn are_left_and_right(a: Appearance, a_hand: Hand, b: Appearance, b_hand: Hand) -> Bool {
  b.place == a.place + 1 and a_hand.side is :left and b_hand.side is :right
}

pub spec fn is_off_in_time(before: Appearance, after: Appearance) -> Bool {
  before.scene < after.scene and before.taken_off_by <= after.put_on_from
}

// Whether `later` is the next time that the character at `earlier` is on stage.
pub spec fn is_next_appearance(appearances: [Appearance], earlier: Int, later: Int) -> Bool {
  0 <= earlier < later < appearances.size
    and appearances[earlier].puppet == appearances[later].puppet
    and every between in earlier + 1..later {
      appearances[between].puppet != appearances[later].puppet
    }
}

// Counts the handovers that have both their ends in start..end.
pub spec fn handovers_in(appearances: [Appearance], hands: [Hand], start: Int, end: Int) -> Int {
  range_list(start, end).count(later => is_handed_over(appearances, hands, start, later))
}

pub spec fn is_handed_over(
  appearances: [Appearance],
  hands: [Hand],
  start: Int,
  later: Int,
) -> Bool {
  later < hands.size and any earlier in start..later {
    is_next_appearance(appearances, earlier, later)
      and hands[earlier].performer != hands[later].performer
  }
}

// Whether every plan that gets as far as `end` has at least so many handovers in start..end.
pub spec fn is_floor(timeline: Timeline, start: Int, end: Int, floor: Int) -> Bool {
  every rival: List<Hand> {
    not (works(timeline, rival) and rival.size >= end)
      or floor <= handovers_in(timeline.appearances, rival, start, end)
  }
}

// Cutting a stretch in two can only lose the handovers that cross the cut.
pub proof fn split_handovers(
  appearances: [Appearance],
  hands: [Hand],
  start: Int,
  cut: Int,
  end: Int,
) {
  require start <= cut <= end
  claim handovers_in(appearances, hands, start, cut) + handovers_in(appearances, hands, cut, end)
    <= handovers_in(appearances, hands, start, end)
}

pub proof fn longer_needs_no_fewer(timeline: Timeline, start: Int, cut: Int, end: Int, floor: Int) {
  require start <= cut <= end, is_floor(timeline, cut, end, floor)
  claim is_floor(timeline, start, end, floor)

  prove every rival: List<Hand> {
    handovers_in(timeline.appearances, rival, cut, end)
      <= handovers_in(timeline.appearances, rival, start, end)
  } by {
    split_handovers(timeline.appearances, rival, start, cut, end)
  }
}

// What the rules ask of the hands for two appearances.
pub type Constraint =
  | free
  | other_performer
  | left_then_right
  | right_then_left
  | same_hand
  | other_hand

pub fn constraint(appearances: [Appearance], earlier: Size, later: Size) -> Constraint {
  claim result.says_when_pair_works(appearances, earlier, later)

  first = appearances[earlier]
  second = appearances[later]
  if first.scene == second.scene {
    return match second.place - first.place {
      1 => :left_then_right
      -1 => :right_then_left
      else => :other_performer
    }
  }

  (before, after) = if first.scene < second.scene { (first, second) } else { (second, first) }
  if before.taken_off_by <= after.put_on_from {
    :free
  } else if first.puppet == second.puppet {
    :same_hand
  } else {
    :other_hand
  }
}

pub fn Constraint.allows(self, first: Hand, second: Hand) -> Bool {
  match self {
    :free => true
    :other_performer => first.performer != second.performer
    :left_then_right =>
      first.performer != second.performer or (first.side is :left and second.side is :right)
    :right_then_left =>
      first.performer != second.performer or (first.side is :right and second.side is :left)
    :same_hand => first == second
    :other_hand => first != second
  }
}

pub spec fn Constraint.says_when_pair_works(
  self,
  appearances: [Appearance],
  earlier: Int,
  later: Int,
) -> Bool {
  every first: Hand {
    every second: Hand {
      @allows(first, second) == pair_works(appearances, earlier, first, later, second)
    }
  }
}

pub fn is_workable(timeline: Timeline, hands: [Hand]) -> Bool {
  claim result == works(timeline, hands)

  if hands.size > timeline.appearances.size { return false }
  for later, hand in hands {
    if hand.performer >= timeline.performer_count { return false }
    for earlier in 0..later {
      if not constraint(timeline.appearances, earlier, later).allows(hands[earlier], hand) {
        return false
      }
    }
  }

  true
}

pub fn previous_appearance(appearances: [Appearance], later: Size) -> Size? {
  claim if result is some(earlier) { is_next_appearance(appearances, earlier, later) }
  claim every earlier in 0..later {
    if is_next_appearance(appearances, earlier, later) { result == earlier }
  }

  puppet = appearances[later].puppet
  appearances[..later].find_last_where(each => each.puppet == puppet)
}

pub fn count_handovers(appearances: [Appearance], hands: [Hand]) -> Int {
  claim result == handovers_in(appearances, hands, 0, hands.size)

  var count = 0
  for later, hand in hands {
    earlier = previous_appearance(appearances, later) else continue
    if hands[earlier].performer != hand.performer { count += 1 }
  }

  count
}
