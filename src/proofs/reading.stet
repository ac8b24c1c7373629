// Why a plan that's read off some playable lineups keeps the rules for pairs.
part of agreement

proof fn hands_are_read_in_order(places: [Place]) {
  require lineup.are_distinct(places)
  claim raised_hands(places).size == raised_puppets(places).size
  claim every at, hand in raised_hands(places) { wears(places, hand, raised_puppets(places)[at]) }
  claim lineup.are_side_by_side(raised_hands(places))

  last = places.last() else return
  others = places[..places.size - 1]
  hands_are_read_in_order(others)

  // The last place's hands come after all the others.
  prove raised_hands(places)
    == raised_hands(others) + if_raised(last, :left) + if_raised(last, :right)

  // So the last performer's hands are next to each other, and nowhere else in the line.
  prove every hand in raised_hands(others) { hand.performer != last.performer }
}

pub proof fn nobody_stands_twice(places: [Place], count: Int) {
  require has_everyone_once(places, count)
  claim every place in places { place.performer < count }
  claim lineup.are_distinct(places)

  count_those_below(places, count, count)
  prove every later in 0..places.size {
    every earlier in 0..later { places[earlier].performer != places[later].performer }
  } by {
    performer = places[later].performer
    count_range(places[..later], place => place.performer == performer)
    count_range(places[later..], place => place.performer == performer)
  }
}

proof fn count_those_below(places: [Place], count: Int, limit: Int) {
  require has_everyone_once(places, count), 0 <= limit <= count
  claim places.count(place => place.performer < limit) == limit
  decreases limit

  if limit == 0 { return }
  count_those_below(places, count, limit - 1)
  prove places.count(place => place.performer < limit)
    == places.count(place => place.performer < limit - 1) + booth.places_of(places, limit - 1)
}

spec fn is_read_off(timeline: Timeline, lineups: [List<Place>], hands: [Hand]) -> Bool {
  hands.size <= timeline.appearances.size and every later, hand in hands {
    appearance = timeline.appearances[later]
    appearance.scene < lineups.size
      and hand.performer < timeline.performer_count
      and wears(lineups[appearance.scene], hand, appearance.puppet)
      and every earlier in 0..later {
        timeline.appearances[earlier].scene != appearance.scene
          or pair_rules.pair_works(timeline.appearances, earlier, hands[earlier], later, hand)
      }
  }
}

proof fn plan_is_read_off(show: Show, timeline: Timeline, lineups: [List<Place>], count: Int) {
  require timeline.is_of(show), can_be_played(show, lineups), 0 <= count <= lineups.size
  claim plan_of(lineups[..count]).size == appearances_before(show.scenes, count)
  claim is_read_off(timeline, lineups, plan_of(lineups[..count]))
  decreases count

  if count == 0 { return }
  last = count - 1
  plan_is_read_off(show, timeline, lineups, last)
  nobody_stands_twice(lineups[last], show.performers.size)
  hands_are_read_in_order(lineups[last])
  scene_is_a_run(show, timeline, last, appearances_before(show.scenes, last))
}

proof fn change_has_time(
  show: Show,
  timeline: Timeline,
  lineups: [List<Place>],
  earlier: Int,
  earlier_hand: Hand,
  later: Int,
  later_hand: Hand,
) {
  require timeline.is_of(show), can_be_played(show, lineups)
  require 0 <= earlier < later < timeline.appearances.size

  spec first = timeline.appearances[earlier]
  spec second = timeline.appearances[later]

  require first.scene < second.scene < lineups.size
  require wears(lineups[first.scene], earlier_hand, first.puppet)
  require wears(lineups[second.scene], later_hand, second.puppet)

  claim pair_rules.pair_works(timeline.appearances, earlier, earlier_hand, later, later_hand)

  prove changes_fit(
    show,
    lineups[first.scene],
    lineups[second.scene],
    time_between(show, first.scene, second.scene),
  )
}

// How many appearances come before those of this place in this scene.
pub spec fn raised_before(show: Show, lineups: [List<Place>], scene: Int, place: Int) -> Int {
  if 0 <= scene < lineups.size <= show.scenes.size and 0 <= place <= lineups[scene].size {
    appearances_before(show.scenes, scene) + raised_hands(lineups[scene][..place]).size
  } else {
    appearances_before(show.scenes, show.scenes.size)
  }
}

// Whether this place's hands are those in next..dealt, and none of those in dealt..end.
pub spec fn has_just(place: Place, hands: [Hand], next: Int, dealt: Int, end: Int) -> Bool {
  0 <= next
    and dealt == next + Int(place.left is not none) + Int(place.right is not none)
    and dealt <= end <= hands.size
    and (every at in next..dealt {
      hands[at].performer == place.performer
        and (hands[at].side is :left) == (place.left is not none and at == next)
    })
    and every at in dealt..end { hands[at].performer != place.performer }
}

pub proof fn place_is_read_off(
  show: Show,
  timeline: Timeline,
  lineups: [List<Place>],
  scene: Int,
  place: Int,
) {
  require timeline.is_of(show), can_be_played(show, lineups)
  require 0 <= scene < lineups.size, 0 <= place < lineups[scene].size

  spec next = raised_before(show, lineups, scene, place)
  spec dealt = raised_before(show, lineups, scene, place + 1)
  spec end = appearances_before(show.scenes, scene + 1)

  claim has_just(lineups[scene][place], plan_of(lineups), next, dealt, end)
  claim end - dealt <= 2 * (lineups[scene].size - place - 1)

  plan_is_read_off(show, timeline, lineups, scene)
  plan_is_read_off(show, timeline, lineups, scene + 1)
  nobody_stands_twice(lineups[scene], show.performers.size)
  line_splits_at(plan_of(lineups[..scene]), lineups[scene], place, plan_of(lineups[scene + 1..]))
}

proof fn line_splits_at(earlier: [Hand], places: [Place], at: Int, later: [Hand]) {
  require lineup.are_distinct(places), 0 <= at < places.size

  spec next = earlier.size + raised_hands(places[..at]).size
  spec dealt = earlier.size + raised_hands(places[..at + 1]).size
  spec end = earlier.size + raised_hands(places).size

  claim has_just(places[at], earlier + raised_hands(places) + later, next, dealt, end)
  claim end - dealt <= 2 * (places.size - at - 1)

  others = places[at + 1..]
  prove places == places[..at + 1] + others
  others_raise_their_own(others, places[at].performer)
}

proof fn others_raise_their_own(others: [Place], performer: Int) {
  require every other in others { other.performer != performer }
  claim raised_hands(others).size <= 2 * others.size
  claim every hand in raised_hands(others) { hand.performer != performer }
}

// The scenes that come later make no difference to whether the first ones can be played.
pub proof fn opening_plays_alike(show: Show, opening: Show, lineups: [List<Place>]) {
  require opening.is_opening_of(show), opening.scenes.size <= lineups.size

  spec count = opening.scenes.size

  claim if can_be_played(show, lineups) { can_be_played(opening, lineups[..count]) }
  claim if can_be_played(opening, lineups) { can_be_played(show, lineups) }

  prove every number in 0..count {
    start_of(opening.scenes, number) == start_of(show.scenes, number)
  }
}
