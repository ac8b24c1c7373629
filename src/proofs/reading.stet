// Why a plan that's read off some playable lineups keeps the search's rules.
part of booth

proof fn hands_are_read_in_order(places: [Place]) {
  require lineup.are_distinct(places)
  claim raised_hands(places).size == raised_puppets(places).size
  claim every at, hand in raised_hands(places) { wears(places, hand, raised_puppets(places)[at]) }
  claim lineup.are_side_by_side(raised_hands(places))

  last = places.last() else return
  others = places[..places.size - 1]
  hands_are_read_in_order(others)

  // The last place's hands come after all the others.
  prove raised_hands(places)
    == raised_hands(others) + if_raised(last, :left) + if_raised(last, :right)

  // So the last performer's hands are next to each other, and nowhere else in the line.
  prove every hand in raised_hands(others) { hand.performer != last.performer }
}

proof fn nobody_stands_twice(places: [Place], count: Int) {
  require has_everyone_once(places, count)
  claim every place in places { place.performer < count }
  claim lineup.are_distinct(places)

  count_those_below(places, count, count)
  prove every later in 0..places.size {
    every earlier in 0..later { places[earlier].performer != places[later].performer }
  } by {
    performer = places[later].performer
    count_range(places[..later], place => place.performer == performer)
    count_range(places[later..], place => place.performer == performer)
  }
}

proof fn count_those_below(places: [Place], count: Int, limit: Int) {
  require has_everyone_once(places, count), 0 <= limit <= count
  claim places.count(place => place.performer < limit) == limit
  decreases limit

  if limit == 0 { return }
  count_those_below(places, count, limit - 1)
  prove places.count(place => place.performer < limit)
    == places.count(place => place.performer < limit - 1) + lineup.places_of(places, limit - 1)
}

spec fn is_read_off(timeline: Timeline, lineups: [List<Place>], hands: [Hand]) -> Bool {
  hands.size <= timeline.appearances.size and every later, hand in hands {
    appearance = timeline.appearances[later]
    appearance.scene < lineups.size
      and hand.performer < timeline.performer_count
      and wears(lineups[appearance.scene], hand, appearance.puppet)
      and every earlier in 0..later {
        timeline.appearances[earlier].scene != appearance.scene
          or rules.pair_works(timeline.appearances, earlier, hands[earlier], later, hand)
      }
  }
}

proof fn plan_is_read_off(show: Show, timeline: Timeline, lineups: [List<Place>], count: Int) {
  require timeline.is_of(show), can_be_played(show, lineups), 0 <= count <= lineups.size
  claim plan_of(lineups[..count]).size == appearances_before(show.scenes, count)
  claim is_read_off(timeline, lineups, plan_of(lineups[..count]))
  decreases count

  if count == 0 { return }
  last = count - 1
  plan_is_read_off(show, timeline, lineups, last)
  nobody_stands_twice(lineups[last], show.performers.size)
  hands_are_read_in_order(lineups[last])
  scene_is_a_run(show, timeline, last, appearances_before(show.scenes, last))
}

proof fn change_has_time(
  show: Show,
  timeline: Timeline,
  lineups: [List<Place>],
  earlier: Int,
  earlier_hand: Hand,
  later: Int,
  later_hand: Hand,
) {
  require timeline.is_of(show), can_be_played(show, lineups)
  require 0 <= earlier < later < timeline.appearances.size

  spec first = timeline.appearances[earlier]
  spec second = timeline.appearances[later]

  require first.scene < second.scene < lineups.size
  require wears(lineups[first.scene], earlier_hand, first.puppet)
  require wears(lineups[second.scene], later_hand, second.puppet)

  claim rules.pair_works(timeline.appearances, earlier, earlier_hand, later, later_hand)

  prove changes_fit(
    show,
    lineups[first.scene],
    lineups[second.scene],
    time_between(show, first.scene, second.scene),
  )
}
