// The rules of the booth, which say what counts as a way to play a show. They speak of the show as
// the director wrote it, and of a lineup for each scene: the performers' places from left to right.
import ./pair_rules { Side }
import ./show { Show, start_of }

// A performer, and the puppets that their hands have on stage.
pub data Place { performer: Size, left: Size? = none, right: Size? = none }

pub spec fn Place.on(self, side: Side) -> Size? {
  if side is :left { @left } else { @right }
}

// Whether the performers could play the show's first scenes like this, with a lineup for each.
pub spec fn can_be_played(show: Show, lineups: [List<Place>]) -> Bool {
  hands_can_play(show, lineups) and moves_fit(show, lineups)
}

// The same, if changing places took no time.
pub spec fn hands_can_play(show: Show, lineups: [List<Place>]) -> Bool {
  lineups.size <= show.scenes.size and every later, places in lineups {
    has_everyone_once(places, show.performers.size)
      and raised_puppets(places) == show.scenes[later].cast
      and every earlier in 0..later {
        changes_fit(show, lineups[earlier], places, time_between(show, earlier, later))
      }
  }
}

// This counts the breaks, and the scenes that come between the two.
pub spec fn time_between(show: Show, earlier: Int, later: Int) -> Int {
  scene = show.scenes.get(earlier) else return 0
  start_of(show.scenes, later) - start_of(show.scenes, earlier) - scene.length
}

// If a hand wears one puppet and then another, or a puppet is on one hand and then another, there
// has to be time for the first to come off and then for the second to go on.
pub spec fn changes_fit(show: Show, before: [Place], after: [Place], time: Int) -> Bool {
  every first in before {
    every second in after {
      every first_side: Side {
        every second_side: Side {
          if first.on(first_side) is some(worn) and second.on(second_side) is some(wanted) {
            (first.performer == second.performer and first_side == second_side) == (worn == wanted)
              or change_fits(show, worn, wanted, time)
          } else {
            true
          }
        }
      }
    }
  }
}

spec fn change_fits(show: Show, worn: Int, wanted: Int, time: Int) -> Bool {
  first = show.puppets.get(worn) else return false
  second = show.puppets.get(wanted) else return false
  first.take_off + second.put_on <= time
}

// Whether each performer has one place, and nobody else has any.
pub spec fn has_everyone_once(places: [Place], performer_count: Int) -> Bool {
  places.size == performer_count
    and every performer in 0..performer_count { places_of(places, performer) == 1 }
}

pub spec fn places_of(places: [Place], performer: Int) -> Int {
  places.count(place => place.performer == performer)
}

// Returns what the audience sees above the booth, if nobody crosses an arm.
pub spec fn raised_puppets(places: [Place]) -> [Size] {
  places.flat_map(place => if_raised(place.left) + if_raised(place.right))
}

spec fn if_raised(puppet: Size?) -> [Size] {
  if puppet is some(it) { [it] } else { [] }
}

// With a switch line, the performers start as they're listed, and each break holds its switches.
pub spec fn moves_fit(show: Show, lineups: [List<Place>]) -> Bool {
  switch_time = show.switch_time else return true
  lineups.size <= show.scenes.size
    and (lineups.size == 0 or every at, place in lineups[0] { place.performer == at })
    and every scene in 1..lineups.size {
      switches(lineups[scene - 1], lineups[scene]) * switch_time
        <= show.scenes[scene - 1].break_after
    }
}

// There's one switch for each pair of performers whose order is reversed.
pub spec fn switches(before: [Place], after: [Place]) -> Int {
  claim result >= 0

  range_list(0, after.size).sum(at => passed_by(before, after, at))
}

// How many were to the left of the performer who ends up at this place, and end up to their right.
pub spec fn passed_by(before: [Place], after: [Place], at: Int) -> Int {
  mover = after.get(at) else return 0
  count_left_of(before, after[at + 1..], place_of(before, mover.performer))
}

pub spec fn count_left_of(before: [Place], others: [Place], place: Int) -> Int {
  others.count(other => place_of(before, other.performer) < place)
}

pub spec fn place_of(places: [Place], performer: Int) -> Int {
  places.find_where(place => place.performer == performer) else places.size
}
