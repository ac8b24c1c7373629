// Why the lineups show the plan, and leave nobody out.
part of lineup

// What the rules say about the hands for one scene.
pub spec fn are_side_by_side(hands: [Hand]) -> Bool {
  every later, second in hands {
    every earlier in 0..later {
      hands[earlier].performer != second.performer
        or (later == earlier + 1 and hands[earlier].side is :left and second.side is :right)
    }
  }
}

spec fn stands_in(places: [Place], performer: Int) -> Bool {
  any place in places { place.performer == performer }
}

pub spec fn are_distinct(places: [Place]) -> Bool {
  every later, second in places {
    every earlier in 0..later { places[earlier].performer != second.performer }
  }
}

// Whether these are the places of those who play the cast's first `count`, with just those puppets.
spec fn hold_just(places: [Place], cast: [Size], hands: [Hand], count: Int) -> Bool {
  count <= cast.size
    and count <= hands.size
    and (every at in 0..count {
      any place in places {
        place.performer == hands[at].performer and place.on(hands[at].side) == cast[at]
      }
    })
    and every place in places {
      (place.left is not none or place.right is not none) and every side: Side {
        place.on(side) is none or any at in 0..count {
          place.on(side) == cast[at] and hands[at] == Hand { performer: place.performer, side }
        }
      }
    }
}

// So `line_up` comes to the end of the line just as it runs out of workers.
proof fn each_worker_has_a_place(line: [Place], working: [Place]) {
  require has_everyone_once(line, line.size), are_distinct(working)
  require every place in working { place.performer < line.size }
  claim line.count(each => stands_in(working, each.performer)) == working.size

  last = working.last() else return
  others = working[..working.size - 1]
  each_worker_has_a_place(line, others)
  prove line.count(each => stands_in(working, each.performer))
    == line.count(each => stands_in(others, each.performer)) + places_of(line, last.performer)
}
