// Any change of order can be made one place at a time, from left to right, with each performer
// stepping past those who are in the way. That takes just as many switches as the rule counts.
part of switching

// Where a performer stands once the first `placed` of the new lineup have their places.
pub spec fn place_meanwhile(before: [Place], after: [Place], placed: Int, performer: Int) -> Int {
  if not (0 <= placed <= after.size) or place_of(after, performer) < placed {
    place_of(after, performer)
  } else {
    placed + count_left_of(before, after[placed..], place_of(before, performer))
  }
}

pub spec fn switches_left(before: [Place], after: [Place], placed: Int) -> Int {
  claim result >= 0

  range_list(placed, after.size).sum(at => passed_by(before, after, at))
}

// Whether `place_of` finds each of the performers, and each place has one of them.
pub spec fn is_line(places: [Place], count: Int) -> Bool {
  places.size == count
    and (every at, place in places {
      place.performer < count and place_of(places, place.performer) == at
    })
    and every performer in 0..count {
      places.get(place_of(places, performer)) is some(place) and place.performer == performer
    }
}

pub proof fn everyone_is_found(places: [Place], count: Int) {
  require booth.has_everyone_once(places, count)
  claim is_line(places, count)

  agreement.nobody_stands_twice(places, count)
}

pub proof fn starts_as_before(before: [Place], after: [Place], count: Int, performer: Int) {
  require booth.has_everyone_once(before, count), booth.has_everyone_once(after, count)
  claim place_meanwhile(before, after, 0, performer) == place_of(before, performer)

  everyone_is_found(before, count)
  each_place_counts_once(before, after, count, place_of(before, performer))
}

proof fn each_place_counts_once(before: [Place], after: [Place], count: Int, place: Int) {
  require is_line(before, count), booth.has_everyone_once(after, count), 0 <= place <= count
  claim count_left_of(before, after, place) == place
  decreases place

  if place == 0 { return }
  each_place_counts_once(before, after, count, place - 1)
  last = before[place - 1].performer
  prove every other in after {
    (place_of(before, other.performer) == place - 1) == (other.performer == last)
  }

  prove count_left_of(before, after, place)
    == count_left_of(before, after, place - 1) + booth.places_of(after, last)
}

// The next performer steps into their place, and those who were in the way move one to the right.
pub proof fn one_steps_past(before: [Place], after: [Place], count: Int, at: Int, performer: Int) {
  require is_line(before, count), is_line(after, count), 0 <= at < count, 0 <= performer < count

  spec from = at + passed_by(before, after, at)
  spec was = place_meanwhile(before, after, at, performer)

  claim (was == from) == (performer == after[at].performer)
  claim place_meanwhile(before, after, at + 1, performer)
    == if was == from { at } else if at <= was < from { was + 1 } else { was }

  own = place_of(after, performer)
  if own < at { return }
  (origin, movers) = (place_of(before, performer), place_of(before, after[at].performer))
  others = after[at + 1..]
  prove after[at..] == [after[at]] + others

  if own == at { return }
  if origin < movers { fewer_are_left_of(before, others, own - at - 1, movers) }
}

proof fn fewer_are_left_of(before: [Place], others: [Place], at: Int, place: Int) {
  require 0 <= at < others.size, place_of(before, others[at].performer) < place
  claim count_left_of(before, others, place_of(before, others[at].performer))
    < count_left_of(before, others, place)
}

pub proof fn one_switch_for_each_pair(before: [Place], after: [Place], placed: Int) {
  require 0 <= placed <= after.size
  claim 2 * switches_left(before, after, placed)
    <= (after.size - placed) * (after.size - placed - 1)
  decreases after.size - placed

  if placed == after.size { return }
  one_switch_for_each_pair(before, after, placed + 1)
}

pub proof fn staying_takes_no_switch(places: [Place], count: Int) {
  require is_line(places, count)
  claim switches_left(places, places, 0) == 0
}
