// Why the rules for pairs of appearances, which the searches use, agree with those of the booth.
// So a plan that keeps them can be played, and a floor or a dead end holds for every way to play.
part reading

import ../answer { cannot_get_through, costs_at_least, nothing_beats }
import ../booth {
  Place, can_be_played, changes_fit, hands_can_play, has_everyone_once, raised_puppets,
  time_between,
}
import ../cost { Cost }
import ../glove_search/first_hands
import ../lineup { follows_plan, if_raised, plan_of, raised_hands }
import ../pair_rules { Hand, works }
import ../show { Show, Timeline, appearances_before, scene_is_a_run, start_of }

pub proof fn working_plan_can_be_played(
  show: Show,
  timeline: Timeline,
  hands: [Hand],
  lineups: [List<Place>],
) {
  require timeline.is_of(show), works(timeline, hands), lineups.size == show.scenes.size
  require every number, places in lineups {
    has_everyone_once(places, show.performers.size)
      and raised_puppets(places) == show.scenes[number].cast
      and follows_plan(places, timeline.appearances, hands, number)
  }

  claim hands_can_play(show, lineups)
}

spec fn wears(places: [Place], hand: Hand, puppet: Size) -> Bool {
  any place in places {
    place.performer == hand.performer and place.on(hand.side) == puppet
  }
}

// The search's rules ask no more than the spec does. So a floor or a dead end that holds for every
// plan that works also holds for any way at all to play the show.
pub proof fn whatever_can_be_played_works(show: Show, timeline: Timeline, lineups: [List<Place>]) {
  require timeline.is_of(show), can_be_played(show, lineups)
  claim plan_of(lineups).size == appearances_before(show.scenes, lineups.size)
  claim works(timeline, plan_of(lineups))
  claim every at, hand in plan_of(lineups) {
    wears(lineups[timeline.appearances[at].scene], hand, timeline.appearances[at].puppet)
  }

  hands = plan_of(lineups)
  plan_is_read_off(show, timeline, lineups, lineups.size)
  prove every later, hand in hands {
    every earlier in 0..later {
      pair_rules.pair_works(timeline.appearances, earlier, hands[earlier], later, hand)
    }
  } by {
    if timeline.appearances[earlier].scene != timeline.appearances[later].scene {
      change_has_time(show, timeline, lineups, earlier, hands[earlier], later, hand)
    }
  }
}

pub proof fn floor_holds(show: Show, timeline: Timeline, floor: Int) {
  require timeline.is_of(show), pair_rules.is_floor(timeline, 0, timeline.appearances.size, floor)
  claim nothing_beats(show, timeline, Cost { handovers: floor })

  prove every rival: List<List<Place>> {
    if can_be_played(show, rival) and rival.size == show.scenes.size {
      costs_at_least(timeline, rival, Cost { handovers: floor })
    }
  } by {
    whatever_can_be_played_works(show, timeline, rival)
  }
}

pub proof fn dead_end_holds(show: Show, timeline: Timeline, scene: Int) {
  require timeline.is_of(show), first_hands.stops_every_plan(timeline, scene)
  claim cannot_get_through(show, scene)

  prove every rival: List<List<Place>> {
    if can_be_played(show, rival) { rival.size <= scene }
  } by {
    whatever_can_be_played_works(show, timeline, rival)
  }
}

pub proof fn opening_is_a_dead_end(show: Show, opening: Show, timeline: Timeline, floor: Cost) {
  require opening.is_opening_of(show), nothing_beats(opening, timeline, floor)
  require floor.handovers > timeline.appearances.size
  claim cannot_get_through(show, opening.scenes.size - 1)

  prove every rival: List<List<Place>> {
    if can_be_played(show, rival) { rival.size < opening.scenes.size }
  } by {
    if rival.size >= opening.scenes.size { opening_plays_alike(show, opening, rival) }
  }
}
