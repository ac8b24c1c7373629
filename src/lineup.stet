// Works out where the performers stand in each scene, from the hands that a plan gives them.
part proofs/standing

import ./booth { Place, can_be_played, has_everyone_once, places_of, raised_puppets }
import ./pair_rules { Hand, Side, works }
import ./proofs/agreement
import ./show { Appearance, Show, Timeline, appearances_before, scene_is_a_run }

// Returns each scene's places from left to right. `orders` may have a line for each scene, which
// says where those with nothing on stage stand.
pub fn lineups(
  show: Show,
  timeline: Timeline,
  hands: [Hand],
  orders: [List<Place>] = [],
) -> List<List<Place>> {
  proved require every order in orders { has_everyone_once(order, show.performers.size) }
  proved require timeline.is_of(show)
  proved require hands.size == timeline.appearances.size, works(timeline, hands)
  claim never panics
  claim result.size == show.scenes.size
  claim every number, places in result { raised_puppets(places) == show.scenes[number].cast }
  claim every places in result { has_everyone_once(places, show.performers.size) }
  claim every number, places in result { follows_plan(places, timeline.appearances, hands, number) }

  // No hand is given a change that it hasn't time to make.
  claim booth.hands_can_play(show, result)

  // Without orders, someone with nothing on stage keeps their place.
  claim if orders.is_empty() { resting_never_move(result) }

  var all = List<List<Place>>(), done = 0
  var places = List.filled_by(timeline.performer_count, performer => Place { performer })
  for number, scene in show.scenes {
    invariant all.size == number and done == appearances_before(show.scenes, number)
    invariant has_everyone_once(places, show.performers.size)
    invariant number == 0 or all[number - 1] == places

    proof scene_is_a_run(show, timeline, number, done)
    working = working_places(scene.cast, hands[done..done + scene.cast.size])
    places = line_up(orders.get(number) else places, working)
    all.push(copy places)
    done += scene.cast.size
  }

  proof agreement.working_plan_can_be_played(show, timeline, hands, all)
  all
}

// Whether the hands have up just what the plan gives them in this scene.
pub spec fn follows_plan(
  places: [Place],
  appearances: [Appearance],
  hands: [Hand],
  scene: Int,
) -> Bool {
  hands.size == appearances.size and every place in places {
    every side: Side {
      every puppet: Size {
        (place.on(side) == puppet) == any at, appearance in appearances {
          appearance.scene == scene
            and appearance.puppet == puppet
            and hands[at] == Hand { performer: place.performer, side }
        }
      }
    }
  }
}

// Whether the lineups are a way to play the whole show, with just these hands.
pub spec fn play_the_plan(
  show: Show,
  timeline: Timeline,
  hands: [Hand],
  lineups: [List<Place>],
) -> Bool {
  hands.size == timeline.appearances.size
    and lineups.size == show.scenes.size
    and can_be_played(show, lineups)
    and every number, places in lineups {
      follows_plan(places, timeline.appearances, hands, number)
    }
}

// The plan that some lineups show.
pub spec fn plan_of(lineups: [List<Place>]) -> [Hand] {
  lineups.flat_map(places => raised_hands(places))
}

// The hands that are up, from left to right.
pub spec fn raised_hands(places: [Place]) -> [Hand] {
  places.flat_map(place => if_raised(place, :left) + if_raised(place, :right))
}

pub spec fn if_raised(place: Place, side: Side) -> [Hand] {
  if place.on(side) is none { [] } else { [Hand { performer: place.performer, side }] }
}

pub spec fn resting_never_move(lineups: [List<Place>]) -> Bool {
  every number in 1..lineups.size { idle_stay_put(lineups[number - 1], lineups[number]) }
}

spec fn idle_stay_put(before: [Place], after: [Place]) -> Bool {
  before.size == after.size and every at, place in after {
    place.left is not none or place.right is not none or place.performer == before[at].performer
  }
}

fn working_places(cast: [Size], hands: [Hand]) -> List<Place> {
  proved require cast.size == hands.size, are_side_by_side(hands)
  claim raised_puppets(result) == cast
  claim are_distinct(result)
  claim hold_just(result, cast, hands, hands.size)

  var places = List<Place>()
  for at, hand in hands {
    invariant raised_puppets(places) == cast[..at]
    invariant are_distinct(places)
    invariant hold_just(places, cast, hands, at)
    invariant at == 0
      or (places.size > 0 and places[places.size - 1].performer == hands[at - 1].performer)

    if places.last()?.performer != hand.performer {
      places.push(Place { performer: hand.performer })
    }

    edit place = places[places.size - 1]
    match hand.side {
      :left => place.left = cast[at]
      :right => place.right = cast[at]
    }
  }

  places
}

// Those who sit the scene out stay where they were, and the others fill the remaining places.
fn line_up(before: [Place], working: [Place]) -> List<Place> {
  proved require has_everyone_once(before, before.size), are_distinct(working)
  proved require every place in working { place.performer < before.size }
  claim raised_puppets(result) == raised_puppets(working)
  claim has_everyone_once(result, before.size)
  claim every at, place in result {
    working.has(place)
      or (place == Place { performer: before[at].performer }
        and not stands_in(working, place.performer))
  }

  proof each_worker_has_a_place(before, working)
  var places = List<Place>(), placed = 0
  for at, place in before {
    invariant places.size == at and 0 <= placed <= working.size
    invariant placed == before[..at].count(each => stands_in(working, each.performer))
    invariant raised_puppets(places) == raised_puppets(working[..placed])
    invariant every performer in 0..before.size {
      places_of(places, performer)
        == if stands_in(working, performer) {
          places_of(working[..placed], performer)
        } else {
          places_of(before[..at], performer)
        }
    }

    invariant every done, each in places {
      working.has(each)
        or (each == Place { performer: before[done].performer }
          and not stands_in(working, each.performer))
    }

    if working.any(each => each.performer == place.performer) {
      places.push(working[placed])
      placed += 1
    } else {
      places.push(Place { performer: place.performer })
    }
  }

  places
}
