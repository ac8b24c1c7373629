// What the search for lineups needs to know about a show, worked out once.
import ./rules
import ./show { Show, Timeline }

pub type Course {
  pub readonly show: Show,
  pub readonly timeline: Timeline,
  pub readonly scene_ends: List<Size>,   // This is where each scene's appearances end.
  pub readonly bearings: List<Bearing>,  // There's one for each appearance.
}

// How an appearance bears on those in later scenes.
pub data Bearing {
  same_hand: List<Size> = [],
  other_hand: List<Size> = [],
  successor: Size? = none,  // This is the character's next appearance, if handovers are counted.
}

pub fn Course.new(show: Show, counts_handovers: Bool) -> Course {
  timeline = show.timeline()
  slowest = show.puppets.map(puppet => puppet.put_on).max() else 0
  bearings = List.filled_by(timeline.appearances.size, at => {
    bearing_of(timeline, at, slowest, counts_handovers)
  })

  var scene_ends = List<Size>(), end: Size = 0
  for scene in show.scenes {
    end += scene.cast.size
    scene_ends.push(end)
  }

  Course { show, timeline, scene_ends, bearings }
}

fn bearing_of(timeline: Timeline, at: Size, slowest: Int, counts_handovers: Bool) -> Bearing {
  appearances = timeline.appearances
  own = appearances[at]
  var bearing = Bearing {}
  for later in at + 1..appearances.size {
    // From here on, even the slowest puppet can wait until this one is off.
    if appearances[later].put_on_from - slowest >= own.taken_off_by { break }

    constraint = rules.constraint(appearances, at, later)
    if constraint is :same_hand { bearing.same_hand.push(later) }
    if constraint is :other_hand { bearing.other_hand.push(later) }
  }

  if counts_handovers
      and appearances[at + 1..].find_where(each => each.puppet == own.puppet) is some(distance) {
    bearing.successor = at + 1 + distance
  }

  bearing
}

// How many switches there's time for between this scene and the next.
pub fn Course.room_after(self, scene: Size) -> Int {
  most = most_switches(@timeline.performer_count)
  if @show.switch_time is some(time) and time > 0 {
    min(@show.scenes[scene].break_after / time, most)
  } else {
    most
  }
}

// Even reversing a line takes only one switch for each pair.
pub fn most_switches(performers: Int) -> Int { performers * (performers - 1) / 2 }
