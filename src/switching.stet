// The rules for changing places, which apply to a show that says how long a switch takes.
part proofs/passing

import ./booth
import ./lineup { Place }
import ./show { Show }

// Whether the performers start as they're listed, and each break holds all of its switches.
pub spec fn moves_fit(show: Show, lineups: [List<Place>]) -> Bool {
  switch_time = show.switch_time else return true
  lineups.size <= show.scenes.size
    and (lineups.size == 0 or every at, place in lineups[0] { place.performer == at })
    and every scene in 1..lineups.size {
      switches(lineups[scene - 1], lineups[scene]) * switch_time
        <= show.scenes[scene - 1].break_after
    }
}

pub spec fn all_switches(lineups: [List<Place>]) -> Int {
  range_list(0, lineups.size).sum(scene => switches_after(lineups, scene))
}

pub spec fn switches_after(lineups: [List<Place>], scene: Int) -> Int {
  if 0 <= scene < lineups.size - 1 { switches(lineups[scene], lineups[scene + 1]) } else { 0 }
}

// There's one switch for each pair of performers whose order is reversed.
pub spec fn switches(before: [Place], after: [Place]) -> Int {
  claim result >= 0

  range_list(0, after.size).sum(at => passed_by(before, after, at))
}

// How many were to the left of the performer who ends up at this place, and end up to their right.
pub spec fn passed_by(before: [Place], after: [Place], at: Int) -> Int {
  mover = after.get(at) else return 0
  count_left_of(before, after[at + 1..], place_of(before, mover.performer))
}

pub spec fn count_left_of(before: [Place], others: [Place], place: Int) -> Int {
  others.count(other => place_of(before, other.performer) < place)
}

pub spec fn place_of(places: [Place], performer: Int) -> Int {
  places.find_where(place => place.performer == performer) else places.size
}

pub fn find_place(places: [Place], performer: Size) -> Size {
  claim result == place_of(places, performer)

  places.find_where(place => place.performer == performer) else places.size
}

pub fn has_time_for_moves(show: Show, lineups: [List<Place>]) -> Bool {
  claim result == moves_fit(show, lineups)

  switch_time = show.switch_time else return true
  if lineups.size > show.scenes.size { return false }
  opening = lineups.first() else return true
  for at, place in opening {
    if place.performer != at { return false }
  }

  for scene in 1..lineups.size {
    needed = i128(count_between(lineups[scene - 1], lineups[scene])) * switch_time
    if needed > show.scenes[scene - 1].break_after { return false }
  }

  true
}

pub fn count_switches(lineups: [List<Place>]) -> Int {
  claim result == all_switches(lineups)

  var count = 0
  for scene, before in lineups {
    if lineups.get(scene + 1) is some(after) { count += count_between(before, after) }
  }

  count
}

fn count_between(before: [Place], after: [Place]) -> Int {
  claim result == switches(before, after)

  origins = after.map(place => find_place(before, place.performer))
  var count = 0
  for at, origin in origins { count += origins[at + 1..].count(other => other < origin) }

  count
}
