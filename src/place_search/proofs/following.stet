// Why the choices miss nothing. Take any way to play the show, and call it the rival. If a position
// fits the rival, one of its choices is the rival's own. That choice is allowed, leads to a
// position that fits too, and is priced at no more than it takes off what the rival has left to
// pay.
part of position

// The first scene has no moves before it, and the last has none after it.
spec fn lineup_at(rival: [List<Place>], scene: Int) -> [Place] {
  if rival.size == 0 { [] } else { rival[min(max(scene, 0), rival.size - 1)] }
}

spec fn spots_at(rival: [List<Place>], scene: Int, placed: Int) -> [Spot] {
  plan_of(rival).map(hand => Spot {
    place: place_meanwhile(
      lineup_at(rival, scene - 1),
      lineup_at(rival, scene),
      placed,
      hand.performer,
    ),
    side: hand.side,
  })
}

spec fn left_in_break(rival: [List<Place>], scene: Int, placed: Int) -> Int {
  switches_left(lineup_at(rival, scene - 1), lineup_at(rival, scene), placed)
}

spec fn Position.view(self, rival: [List<Place>]) -> View {
  View { spots: spots_at(rival, @scene, @place), next: @next }
}

spec fn Position.view_after(self, rival: [List<Place>], choice: Choice) -> View {
  View { spots: spots_at(rival, @scene, @place + 1), next: @next + choice.raised() }
}

pub spec fn Position.fits(self, course: Course, rival: [List<Place>]) -> Bool {
  opaque
  course.is_played_by(rival)
    and @scene <= rival.size
    and @place < course.timeline.performer_count
    and @next == agreement.raised_before(course.show, rival, @scene, @place)
    and @room >= left_in_break(rival, @scene, @place)
    and are_kept(@ties, @view(rival))
}

pub spec fn Position.handovers_to_come(self, course: Course, rival: [List<Place>]) -> Int {
  opaque

  claim result >= 0

  appearances = course.timeline.appearances
  count_broken(@ties, @view(rival))
    + handovers_in(appearances, plan_of(rival), @next, appearances.size)
}

pub spec fn Position.switches_to_come(self, rival: [List<Place>]) -> Int {
  opaque

  claim result >= 0

  left_in_break(rival, @scene, @place) + in_later_breaks(rival, @scene)
}

spec fn in_later_breaks(rival: [List<Place>], scene: Int) -> Int {
  claim result >= 0

  range_list(scene, rival.size).sum(each => switching.switches_after(rival, each))
}

pub spec fn Position.leaves_at_least(
  self,
  course: Course,
  rival: [List<Place>],
  floor: Cost,
) -> Bool {
  floor.is_at_most(@handovers_to_come(course, rival), @switches_to_come(rival))
}

pub spec fn Position.has_floor(self, course: Course, floor: Cost) -> Bool {
  every rival: List<List<Place>> {
    not @fits(course, rival) or @leaves_at_least(course, rival, floor)
  }
}

pub spec fn Position.is_choice_of(self, rival: [List<Place>], choice: Choice) -> Bool {
  opaque
  own = lineup_at(rival, @scene).get(@place) else return false
  choice.from == @place + passed_by(lineup_at(rival, @scene - 1), lineup_at(rival, @scene), @place)
    and choice.left == (own.left is not none)
    and choice.right == (own.right is not none)
}

// The number of the rival's own choice. The hands are numbered as the rows of Raising are.
pub spec fn Position.number_of(self, rival: [List<Place>]) -> Int {
  opaque

  claim result >= 0

  own = lineup_at(rival, @scene).get(@place) else return 0
  hands = if own.left is none {
    if own.right is none { 3 } else { 1 }
  } else {
    if own.right is none { 0 } else { 2 }
  }

  4 * passed_by(lineup_at(rival, @scene - 1), lineup_at(rival, @scene), @place) + hands
}

// Whether the rival goes on from here, with this choice.
pub spec fn Position.is_left_by(
  self,
  course: Course,
  rival: [List<Place>],
  choice: Choice,
) -> Bool {
  @fits(course, rival) and @scene < course.show.scenes.size and @is_choice_of(rival, choice)
}

pub spec fn Position.handovers_now(
  self,
  course: Course,
  rival: [List<Place>],
  choice: Choice,
) -> Int {
  opaque
  end = course.scene_ends.get(@scene) else return 0
  count_settled(@ties, @view(rival), choice, @next + choice.raised(), end)
}

pub proof fn rival_has_a_choice(position: Position, course: Course, rival: [List<Place>]) {
  require position.fits(course, rival), position.scene != course.show.scenes.size
  claim position.scene < course.show.scenes.size
  claim position.number_of(rival) < 4 * (course.timeline.performer_count - position.place)
  claim every number: Size {
    if number == position.number_of(rival) { position.is_choice_of(rival, position.choice(number)) }
  }

  lineups_are_lines(course, rival, position.scene)
}

proof fn lineups_are_lines(course: Course, rival: [List<Place>], scene: Int) {
  require course.is_played_by(rival), course.show.scenes.size > 0
  claim booth.has_everyone_once(lineup_at(rival, scene), course.timeline.performer_count)
  claim switching.is_line(lineup_at(rival, scene), course.timeline.performer_count)

  switching.everyone_is_found(lineup_at(rival, scene), course.timeline.performer_count)
}

proof fn plan_works(course: Course, rival: [List<Place>]) {
  require course.is_played_by(rival)
  claim plan_of(rival).size == course.timeline.appearances.size
  claim pair_rules.works(course.timeline, plan_of(rival))

  agreement.whatever_can_be_played_works(course.show, course.timeline, rival)
}

pub proof fn start_has_floor(course: Course, floor: Cost) {
  require Position {}.has_floor(course, floor)
  claim nothing_beats(course.show, course.timeline, floor)

  prove every rival: List<List<Place>> {
    if booth.can_be_played(course.show, rival) and rival.size == course.show.scenes.size {
      costs_at_least(course.timeline, rival, floor)
    }
  } by {
    start_fits(course, rival)
  }
}

proof fn start_fits(course: Course, rival: [List<Place>]) {
  require course.is_played_by(rival)
  claim Position {}.fits(course, rival)
  claim Position {}.switches_to_come(rival) == switching.all_switches(rival)
  claim Position {}.handovers_to_come(course, rival) == handovers_in(
    course.timeline.appearances,
    plan_of(rival),
    0,
    course.timeline.appearances.size,
  )

  if rival.size == 0 { return }
  lineups_are_lines(course, rival, 0)
}

pub proof fn fewer_ties_ask_less(
  position: Position,
  looser: Position,
  course: Course,
  floor: Cost,
) {
  require looser == Position { ..position, ties: looser.ties }
  require looser.ties.size <= position.ties.size, looser.ties == position.ties[..looser.ties.size]
  require looser.has_floor(course, floor)
  claim position.has_floor(course, floor)

  prove every rival: List<List<Place>> {
    if position.fits(course, rival) { position.leaves_at_least(course, rival, floor) }
  } by {
    prove count_broken(looser.ties, position.view(rival))
      <= count_broken(position.ties, position.view(rival))
  }
}

proof fn everyone_stands_somewhere(position: Position, course: Course, rival: [List<Place>]) {
  require position.fits(course, rival), position.place == 0
  claim are_kept(position.ties, position.view(rival))
  claim every spot in position.view(rival).spots {
    0 <= spot.place < course.timeline.performer_count
  }

  if rival.size == 0 { return }
  plan_works(course, rival)
  lineups_are_lines(course, rival, position.scene - 1)
  scene_starts_as_the_last_ended(course, rival, position.scene - 1)
}

proof fn scene_starts_as_the_last_ended(course: Course, rival: [List<Place>], scene: Int) {
  require course.is_played_by(rival), rival.size > 0
  claim spots_at(rival, scene + 1, 0) == spots_at(rival, scene, course.timeline.performer_count)

  count = course.timeline.performer_count
  prove every at, hand in plan_of(rival) {
    spots_at(rival, scene + 1, 0)[at] == spots_at(rival, scene, count)[at]
  } by {
    switching.starts_as_before(
      lineup_at(rival, scene),
      lineup_at(rival, scene + 1),
      count,
      hand.performer,
    )
  }
}

proof fn view_shifts(position: Position, course: Course, rival: [List<Place>], choice: Choice) {
  require position.is_left_by(course, rival, choice)
  claim position.view_after(rival, choice) == shifted_view(
    position.view(rival),
    choice.from,
    position.place,
    position.next + choice.raised(),
  )
  claim every at, hand in plan_of(rival) {
    (position.view(rival).spots[at].place == choice.from)
      == (hand.performer == rival[position.scene][position.place].performer)
  }

  (scene, place, count) = (position.scene, position.place, course.timeline.performer_count)
  plan_works(course, rival)
  lineups_are_lines(course, rival, scene - 1)
  lineups_are_lines(course, rival, scene)
  prove every at, hand in plan_of(rival) {
    spots_at(rival, scene, place + 1)[at]
        == shifted_view(
          position.view(rival),
          choice.from,
          place,
          position.next + choice.raised(),
        ).spots[at]
      and (position.view(rival).spots[at].place == choice.from)
        == (hand.performer == rival[scene][place].performer)
  } by {
    // Each hand goes where its performer does.
    (before, after) = (lineup_at(rival, scene - 1), lineup_at(rival, scene))
    switching.one_steps_past(before, after, count, place, hand.performer)
  }
}

proof fn choice_is_allowed(
  position: Position,
  course: Course,
  rival: [List<Place>],
  choice: Choice,
) {
  require position.is_left_by(course, rival, choice)

  spec end = course.scene_ends[position.scene]
  spec dealt = position.next + choice.raised()
  spec unplaced = course.timeline.performer_count - position.place - 1

  claim position.deals_like(choice, position.view(rival), end)
  claim are_kept(position.ties, position.view(rival))
  claim 0 <= end - dealt <= 2 * unplaced
  claim dealt == agreement.raised_before(course.show, rival, position.scene, position.place + 1)
  claim 0 <= choice.from - position.place <= position.room

  view_shifts(position, course, rival, choice)
  switches_are_spent(position, course, rival, choice)
  lineups_are_lines(course, rival, position.scene)
  agreement.place_is_read_off(course.show, course.timeline, rival, position.scene, position.place)
}

proof fn switches_are_spent(
  position: Position,
  course: Course,
  rival: [List<Place>],
  choice: Choice,
) {
  require position.is_left_by(course, rival, choice)

  spec spent = choice.from - position.place
  spec left = left_in_break(rival, position.scene, position.place + 1)
  spec unplaced = course.timeline.performer_count - position.place - 1

  claim spent + left == left_in_break(rival, position.scene, position.place)
  claim 0 <= spent and 0 <= left <= position.room - spent
  claim 2 * left <= unplaced * (unplaced - 1)

  lineups_are_lines(course, rival, position.scene)
  switching.one_switch_for_each_pair(
    lineup_at(rival, position.scene - 1),
    lineup_at(rival, position.scene),
    position.place + 1,
  )
}

proof fn break_has_room(course: Course, rival: [List<Place>], scene: Size) {
  require course.is_played_by(rival), scene < rival.size
  claim left_in_break(rival, scene + 1, 0) + in_later_breaks(rival, scene + 1)
    == in_later_breaks(rival, scene)
  claim course.has_time_for(scene, left_in_break(rival, scene + 1, 0))

  lineups_are_lines(course, rival, scene + 1)
  switching.one_switch_for_each_pair(rival[scene], lineup_at(rival, scene + 1), 0)
  if scene + 1 == rival.size {
    switching.staying_takes_no_switch(rival[scene], course.timeline.performer_count)
  }
}

// The rival keeps the new ties from an appearance that's just been dealt, or has a handover for it.
proof fn new_ties_are_fair(
  position: Position,
  course: Course,
  rival: [List<Place>],
  choice: Choice,
  at: Int,
) {
  require position.is_left_by(course, rival, choice)
  require position.next <= at < position.next + choice.raised(), at < course.bearings.size

  spec view = position.view_after(rival, choice)
  spec appearances = course.timeline.appearances

  claim keeps_bearing(
    course.bearings[at],
    view,
    position.place,
    if choice.left and at == position.next { :left } else { :right },
  )
  claim Int(gives_away(course.bearings[at], view, position.place))
      + handovers_in(appearances, plan_of(rival), at + 1, appearances.size)
    <= handovers_in(appearances, plan_of(rival), at, appearances.size)

  hands = plan_of(rival)
  plan_works(course, rival)
  view_shifts(position, course, rival, choice)
  choice_is_allowed(position, course, rival, choice)

  bearing_holds(course, hands, position.scene, at)
}

proof fn bearing_holds(course: Course, hands: [Hand], scene: Size, at: Int) {
  require pair_rules.works(course.timeline, hands), hands.size == course.timeline.appearances.size
  require scene < course.show.scenes.size, 0 <= at < hands.size
  require show.appearances_before(course.show.scenes, scene) <= at < course.scene_ends[scene]

  spec bearing = course.bearings[at]
  spec end = course.scene_ends[scene]
  spec appearances = course.timeline.appearances

  claim every later in bearing.same_hand { end <= later < hands.size and hands[later] == hands[at] }
  claim every later in bearing.other_hand {
    end <= later < hands.size and hands[later] != hands[at]
  }

  claim if bearing.successor is some(later) { end <= later < hands.size }
  claim Int(bearing.successor is some(later) and hands[later].performer != hands[at].performer)
      + handovers_in(appearances, hands, at + 1, hands.size)
    <= handovers_in(appearances, hands, at, hands.size)

  prove bearing.is_true_of(appearances, at)
  show.scene_is_a_run(
    course.show,
    course.timeline,
    scene,
    show.appearances_before(course.show.scenes, scene),
  )
  pair_rules.split_handovers(appearances, hands, at, at + 1, hands.size)
  if bearing.successor is some(later) and hands[later].performer != hands[at].performer {
    one_more_handover(appearances, hands, at, later)
  }
}

proof fn one_more_handover(appearances: [show.Appearance], hands: [Hand], at: Int, later: Int) {
  require hands.size == appearances.size, pair_rules.is_next_appearance(appearances, at, later)
  require hands[at].performer != hands[later].performer
  claim handovers_in(appearances, hands, at + 1, hands.size)
    < handovers_in(appearances, hands, at, hands.size)

  count_differs_at(
    range_list(at + 1, hands.size),
    later - at - 1,
    each => pair_rules.is_handed_over(appearances, hands, at, each),
    each => pair_rules.is_handed_over(appearances, hands, at + 1, each),
  )
}

// Whether these would do as the ties after the rival's choice.
spec fn Position.passes_on(
  self,
  course: Course,
  rival: [List<Place>],
  choice: Choice,
  ties: [Tie],
) -> Bool {
  (view, dealt) = (@view_after(rival, choice), @next + choice.raised())
  appearances = course.timeline.appearances
  are_kept(ties, view)
    and @handovers_now(course, rival, choice)
        + count_broken(ties, view)
        + handovers_in(appearances, plan_of(rival), dealt, appearances.size)
      <= @handovers_to_come(course, rival)
}

pub spec fn Position.leads_to(
  self,
  course: Course,
  rival: [List<Place>],
  choice: Choice,
  after: Position,
) -> Bool {
  after.fits(course, rival)
    and @handovers_now(course, rival, choice) + after.handovers_to_come(course, rival)
      <= @handovers_to_come(course, rival)
    and choice.from - @place + after.switches_to_come(rival) == @switches_to_come(rival)
}

proof fn next_place_fits(
  position: Position,
  course: Course,
  rival: [List<Place>],
  choice: Choice,
  after: Position,
) {
  require position.is_left_by(course, rival, choice),
    position.passes_on(course, rival, choice, after.ties)
  require after.scene == position.scene, after.next == position.next + choice.raised()
  require after.place == position.place + 1

  spec unplaced = course.timeline.performer_count - position.place - 1

  require unplaced > 0
  require after.room
    == min(position.room - (choice.from - position.place), unplaced * (unplaced - 1) / 2)

  claim position.leads_to(course, rival, choice, after)

  choice_is_allowed(position, course, rival, choice)
  switches_are_spent(position, course, rival, choice)
}

proof fn next_scene_fits(
  position: Position,
  course: Course,
  rival: [List<Place>],
  choice: Choice,
  after: Position,
) {
  require position.is_left_by(course, rival, choice),
    position.passes_on(course, rival, choice, after.ties)
  require position.place + 1 == course.timeline.performer_count, after.place == 0
  require after.scene == position.scene + 1, after.next == position.next + choice.raised()
  require not course.has_time_for(position.scene, after.room + 1)
  claim position.leads_to(course, rival, choice, after)

  choice_is_allowed(position, course, rival, choice)
  switches_are_spent(position, course, rival, choice)
  scene_starts_as_the_last_ended(course, rival, position.scene)
  break_has_room(course, rival, position.scene)
  prove after.room >= left_in_break(rival, after.scene, 0)
}
