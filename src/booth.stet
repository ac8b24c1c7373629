// The spec's rules, said of the lineups and the show as the director wrote it. The search works
// with timelines and pairs of appearances instead, and this file ties the two together.
part proofs/reading

import ./cost { Cost }
import ./glove_search/first_hands
import ./lineup { Place, follows_plan, has_everyone_once, raised_puppets }
import ./rules { Hand, Side, works }
import ./show { Show, Timeline, appearances_before, scene_is_a_run, start_of }
import ./switching

// Whether the performers could play the show's first scenes like this, with a lineup for each.
pub spec fn can_be_played(show: Show, lineups: [List<Place>]) -> Bool {
  hands_can_play(show, lineups) and switching.moves_fit(show, lineups)
}

// The same, if changing places took no time.
pub spec fn hands_can_play(show: Show, lineups: [List<Place>]) -> Bool {
  lineups.size <= show.scenes.size and every later, places in lineups {
    has_everyone_once(places, show.performers.size)
      and raised_puppets(places) == show.scenes[later].cast
      and every earlier in 0..later {
        changes_fit(show, lineups[earlier], places, time_between(show, earlier, later))
      }
  }
}

// This counts the breaks, and the scenes that come between the two.
spec fn time_between(show: Show, earlier: Int, later: Int) -> Int {
  scene = show.scenes.get(earlier) else return 0
  start_of(show.scenes, later) - start_of(show.scenes, earlier) - scene.length
}

// If a hand wears one puppet and then another, or a puppet is on one hand and then another, there
// has to be time for the first to come off and then for the second to go on.
spec fn changes_fit(show: Show, before: [Place], after: [Place], time: Int) -> Bool {
  every first in before {
    every second in after {
      every first_side: Side {
        every second_side: Side {
          if first.on(first_side) is some(worn) and second.on(second_side) is some(wanted) {
            (first.performer == second.performer and first_side == second_side) == (worn == wanted)
              or change_fits(show, worn, wanted, time)
          } else {
            true
          }
        }
      }
    }
  }
}

spec fn change_fits(show: Show, worn: Int, wanted: Int, time: Int) -> Bool {
  first = show.puppets.get(worn) else return false
  second = show.puppets.get(wanted) else return false
  first.take_off + second.put_on <= time
}

pub proof fn working_plan_can_be_played(
  show: Show,
  timeline: Timeline,
  hands: [Hand],
  lineups: [List<Place>],
) {
  require timeline.is_of(show), works(timeline, hands), lineups.size == show.scenes.size
  require every number, places in lineups {
    has_everyone_once(places, show.performers.size)
      and raised_puppets(places) == show.scenes[number].cast
      and follows_plan(places, timeline.appearances, hands, number)
  }

  claim hands_can_play(show, lineups)
}

// Whether the lineups are a way to play the whole show, with just these hands.
pub spec fn play_the_plan(
  show: Show,
  timeline: Timeline,
  hands: [Hand],
  lineups: [List<Place>],
) -> Bool {
  hands.size == timeline.appearances.size
    and lineups.size == show.scenes.size
    and can_be_played(show, lineups)
    and every number, places in lineups {
      follows_plan(places, timeline.appearances, hands, number)
    }
}

// The hands that are up, from left to right.
spec fn raised_hands(places: [Place]) -> [Hand] {
  places.flat_map(place => if_raised(place, :left) + if_raised(place, :right))
}

spec fn if_raised(place: Place, side: Side) -> [Hand] {
  if place.on(side) is none { [] } else { [Hand { performer: place.performer, side }] }
}

spec fn wears(places: [Place], hand: Hand, puppet: Size) -> Bool {
  any place in places {
    place.performer == hand.performer and place.on(hand.side) == puppet
  }
}

// The plan that some lineups show.
pub spec fn plan_of(lineups: [List<Place>]) -> [Hand] {
  lineups.flat_map(places => raised_hands(places))
}

// The search's rules ask no more than the spec does. So a floor or a dead end that holds for every
// plan that works also holds for any way at all to play the show.
pub proof fn whatever_can_be_played_works(show: Show, timeline: Timeline, lineups: [List<Place>]) {
  require timeline.is_of(show), can_be_played(show, lineups)
  claim plan_of(lineups).size == appearances_before(show.scenes, lineups.size)
  claim works(timeline, plan_of(lineups))
  claim every at, hand in plan_of(lineups) {
    wears(lineups[timeline.appearances[at].scene], hand, timeline.appearances[at].puppet)
  }

  hands = plan_of(lineups)
  plan_is_read_off(show, timeline, lineups, lineups.size)
  prove every later, hand in hands {
    every earlier in 0..later {
      rules.pair_works(timeline.appearances, earlier, hands[earlier], later, hand)
    }
  } by {
    if timeline.appearances[earlier].scene != timeline.appearances[later].scene {
      change_has_time(show, timeline, lineups, earlier, hands[earlier], later, hand)
    }
  }
}

// Whether every way to play the whole show has at least so many handovers.
pub spec fn needs_handovers(show: Show, timeline: Timeline, floor: Int) -> Bool {
  every rival: List<List<Place>> {
    not (can_be_played(show, rival) and rival.size == show.scenes.size)
      or floor
        <= rules.handovers_in(timeline.appearances, plan_of(rival), 0, timeline.appearances.size)
  }
}

pub proof fn floor_holds(show: Show, timeline: Timeline, floor: Int) {
  require timeline.is_of(show), rules.is_floor(timeline, 0, timeline.appearances.size, floor)
  claim needs_handovers(show, timeline, floor)

  prove every rival: List<List<Place>> {
    if can_be_played(show, rival) and rival.size == show.scenes.size {
      floor
        <= rules.handovers_in(timeline.appearances, plan_of(rival), 0, timeline.appearances.size)
    }
  } by {
    whatever_can_be_played_works(show, timeline, rival)
  }
}

// Whether no way to play the whole show has fewer handovers, or as many with fewer switches.
pub spec fn nothing_beats(show: Show, timeline: Timeline, floor: Cost) -> Bool {
  every rival: List<List<Place>> {
    not (can_be_played(show, rival) and rival.size == show.scenes.size)
      or costs_at_least(timeline, rival, floor)
  }
}

pub spec fn costs_at_least(timeline: Timeline, lineups: [List<Place>], floor: Cost) -> Bool {
  floor.is_at_most(
    rules.handovers_in(timeline.appearances, plan_of(lineups), 0, timeline.appearances.size),
    switching.all_switches(lineups),
  )
}

pub spec fn cannot_get_through(show: Show, scene: Int) -> Bool {
  every rival: List<List<Place>> { not can_be_played(show, rival) or rival.size <= scene }
}

pub proof fn dead_end_holds(show: Show, timeline: Timeline, scene: Int) {
  require timeline.is_of(show), first_hands.stops_every_plan(timeline, scene)
  claim cannot_get_through(show, scene)

  prove every rival: List<List<Place>> {
    if can_be_played(show, rival) { rival.size <= scene }
  } by {
    whatever_can_be_played_works(show, timeline, rival)
  }
}

pub proof fn impasse_holds(show: Show, opening: Show, timeline: Timeline, floor: Cost) {
  require opening.is_opening_of(show), nothing_beats(opening, timeline, floor)
  require floor.handovers > timeline.appearances.size
  claim cannot_get_through(show, opening.scenes.size - 1)

  prove every rival: List<List<Place>> {
    if can_be_played(show, rival) { rival.size < opening.scenes.size }
  } by {
    if rival.size >= opening.scenes.size { opening_plays_alike(show, opening, rival) }
  }
}
