// Counts a plan's switches, and checks them against the rule in booth.stet.
part proofs/passing

import ./booth { Place, count_left_of, moves_fit, passed_by, place_of, switches }
import ./proofs/agreement
import ./show { Show }

pub spec fn all_switches(lineups: [List<Place>]) -> Int {
  range_list(0, lineups.size).sum(scene => switches_after(lineups, scene))
}

pub spec fn switches_after(lineups: [List<Place>], scene: Int) -> Int {
  if 0 <= scene < lineups.size - 1 { switches(lineups[scene], lineups[scene + 1]) } else { 0 }
}

pub fn find_place(places: [Place], performer: Size) -> Size {
  claim result == place_of(places, performer)

  places.find_where(place => place.performer == performer) else places.size
}

pub fn has_time_for_moves(show: Show, lineups: [List<Place>]) -> Bool {
  claim result == moves_fit(show, lineups)

  switch_time = show.switch_time else return true
  if lineups.size > show.scenes.size { return false }
  opening = lineups.first() else return true
  for at, place in opening {
    if place.performer != at { return false }
  }

  for scene in 1..lineups.size {
    needed = i128(count_between(lineups[scene - 1], lineups[scene])) * switch_time
    if needed > show.scenes[scene - 1].break_after { return false }
  }

  true
}

pub fn count_switches(lineups: [List<Place>]) -> Int {
  claim result == all_switches(lineups)

  var count = 0
  for scene, before in lineups {
    if lineups.get(scene + 1) is some(after) { count += count_between(before, after) }
  }

  count
}

fn count_between(before: [Place], after: [Place]) -> Int {
  claim result == switches(before, after)

  origins = after.map(place => find_place(before, place.performer))
  var count = 0
  for at, origin in origins { count += origins[at + 1..].count(other => other < origin) }

  count
}
