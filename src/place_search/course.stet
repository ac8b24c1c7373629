// What the place search needs to know about a show, worked out once.
import ../booth { Place }
import ../pair_rules { Constraint }
import ../show { Appearance, Show, Timeline, appearances_before }

pub type Course {
  pub readonly show: Show,
  pub readonly timeline: Timeline,
  pub readonly scene_ends: List<Size>,   // This is where each scene's appearances end.
  pub readonly bearings: List<Bearing>,  // There's one for each appearance.
}
  claim @timeline.is_of(@show) and @timeline.performer_count > 0
  claim @scene_ends.size == @show.scenes.size and @bearings.size == @timeline.appearances.size
  claim every scene, end in @scene_ends { end == appearances_before(@show.scenes, scene + 1) }
  claim every at, bearing in @bearings { bearing.is_true_of(@timeline.appearances, at) }

pub spec fn Course.is_played_by(self, lineups: [List<Place>]) -> Bool {
  opaque

  claim if result { lineups.size == @show.scenes.size }

  booth.can_be_played(@show, lineups) and lineups.size == @show.scenes.size
}

// How an appearance bears on those in later scenes. It leaves out what follows from the bearings of
// others, or a slow puppet would make positions remember every scene that it takes to put on.
pub data Bearing {
  same_hand: List<Size> = [],
  other_hand: List<Size> = [],
  successor: Size? = none,  // This is the character's next appearance, if handovers are counted.
}

pub spec fn Bearing.is_true_of(self, appearances: [Appearance], at: Int) -> Bool {
  opaque
  (every later in @same_hand { is_bound(appearances, at, later, :same_hand) })
    and (every later in @other_hand { is_bound(appearances, at, later, :other_hand) })
    and if @successor is some(later) {
      is_in_later_scene(appearances, at, later)
        and pair_rules.is_next_appearance(appearances, at, later)
    } else {
      true
    }
}

spec fn is_bound(appearances: [Appearance], at: Int, later: Int, constraint: Constraint) -> Bool {
  is_in_later_scene(appearances, at, later)
    and constraint.says_when_pair_works(appearances, at, later)
}

spec fn is_in_later_scene(appearances: [Appearance], at: Int, later: Int) -> Bool {
  0 <= at < later < appearances.size and appearances[at].scene != appearances[later].scene
}

pub fn Course.new(show: Show, counts_handovers: Bool) -> Course {
  require show.performers.size > 0
  claim result.show == show and result.timeline == show.timeline()

  timeline = show.timeline()
  slowest = show.puppets.map(puppet => puppet.put_on).max() else 0
  bearings = List.filled_by(timeline.appearances.size, at => {
    bearing_of(timeline, at, slowest, counts_handovers)
  })

  var scene_ends = List<Size>(), end: Size = 0
  for number, scene in show.scenes {
    invariant scene_ends.size == number and end == appearances_before(show.scenes, number)

    end += scene.cast.size
    scene_ends.push(end)
  }

  Course { show, timeline, scene_ends, bearings }
}

fn bearing_of(timeline: Timeline, at: Size, slowest: Int, counts_handovers: Bool) -> Bearing {
  claim result.is_true_of(timeline.appearances, at)

  appearances = timeline.appearances
  own = appearances[at]
  var bearing = Bearing {}
  for later in at + 1..appearances.size {
    // From here on, even the slowest puppet can wait until this one is off.
    if appearances[later].put_on_from - slowest >= own.taken_off_by { break }

    constraint = pair_rules.constraint(appearances, at, later)
    if constraint is :same_hand {
      // The puppet stays on until then, so that appearance speaks for this one from its scene on.
      bearing.same_hand.push(later)
      bearing.other_hand.retain(each => appearances[each].scene < appearances[later].scene)
      break
    }

    if constraint is :other_hand and not stays_on_since(appearances, own.scene, later) {
      bearing.other_hand.push(later)
    }
  }

  if counts_handovers
      and appearances[at + 1..].find_where(each => each.puppet == own.puppet) is some(distance)
      and appearances[at + 1 + distance].scene != own.scene {
    bearing.successor = at + 1 + distance
  }

  bearing
}

// Whether the puppet has to stay on the hand that last raised it, in this scene or a later one.
// Whatever keeps off that hand then keeps off this appearance's too.
fn stays_on_since(appearances: [Appearance], scene: Size, later: Size) -> Bool {
  earlier = pair_rules.previous_appearance(appearances, later) else return false
  appearances[earlier].scene >= scene
    and pair_rules.constraint(appearances, earlier, later) is :same_hand
}

// How many switches there's time for between this scene and the next.
pub fn Course.room_after(self, scene: Size) -> Int {
  claim result >= 0 and not @has_time_for(scene, result + 1)

  most = most_switches(@timeline.performer_count)
  if @show.switch_time is some(time) and time > 0 {
    min(@show.scenes[scene].break_after / time, most)
  } else {
    most
  }
}

pub spec fn Course.has_time_for(self, scene: Int, switches: Int) -> Bool {
  before = @show.scenes.get(scene) else return false
  2 * switches <= @timeline.performer_count * (@timeline.performer_count - 1)
    and switches * (@show.switch_time else 0) <= before.break_after
}

// Even reversing a line takes only one switch for each pair.
pub fn most_switches(performers: Int) -> Int { performers * (performers - 1) / 2 }
