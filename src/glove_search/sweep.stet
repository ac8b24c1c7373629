// One pass of the glove search over a stretch of the show. If there are too many drafts it keeps
// the cheapest, and remembers how good the others might have become. So even a narrow pass says
// something true about every plan.
part proofs/floors

import ../pair_rules { Hand, is_floor, works }
import ../show { Timeline }
import ./step { Draft, Branch, Reach, Step }

// Each pass is this many times as wide as the last, so all the earlier ones add only a third to it.
pub const widening = 4

// A search tries these in turn. It goes no wider, so that it ends with what it has found and
// doesn't run out of memory.
pub const widths: List<Size> = List.filled_by(11, power => widening.pow(power))

pub data Sweep {
  start: Size,
  end: Size,
  width: Size,  // This many drafts are kept after each appearance.
  aim: Aim,
}

pub type Aim =
  | any_plan
  // `floors[at]` is a number of handovers that's known to be needed from appearance `at` on.
  | fewer_handovers(ceiling: Int, floors: [Int])

// A search for any plan counts no handovers, and then looks for a plan with fewer than one.
fn Aim.ceiling(self) -> Int {
  match self {
    :any_plan => 1
    :fewer_handovers(ceiling, _) => ceiling
  }
}

fn Aim.floor_from(self, at: Size) -> Int {
  match self {
    :any_plan => 0
    :fewer_handovers(_, floors) => floors[at]
  }
}

pub data Findings {
  hands: List<Hand>,  // This is the draft that got furthest, which may not have reached the end.
  handovers: Int,     // This is the draft's count if it reached the end, and otherwise the ceiling.
  floor: Int,         // No plan for the stretch has a lower count.
}

// Returns none if it was told to stop.
pub fn Sweep.run(
  self,
  timeline: Timeline,
  reaches: [Reach],
  should_stop: fn() -> Bool,
) -> Findings? {
  require @width > 0, @start <= @end
  proved require step.are_reaches_of(reaches, timeline.appearances), @has_true_floors(timeline)
  claim if result is some(found) and @aim is :fewer_handovers(_, _) {
    is_floor(timeline, @start, @end, found.floor)
  }

  claim if result is some(found) and @aim is :any_plan and found.floor > 0 {
    every rival: List<Hand> {
      if works(timeline, rival) { rival.size < @end }
    }
  }

  var front = Front { open: [], drafts: [Draft {}], floor: @aim.ceiling() }
  for next in @start..@end {
    // Every plan is either mirrored by a draft, or no better than the floor.
    invariant @is_sound(timeline, reaches, front, next)

    if should_stop() { return none }
    after = @advance(timeline, reaches, front, next)
    if after.drafts.is_empty() {
      return Findings {
        hands: front.drafts[0].hands(),
        handovers: @aim.ceiling(),
        floor: after.floor,
      }
    }

    front = after
  }

  best = front.drafts.min_by(draft => draft.handovers) else panic("an empty front ends the sweep")
  Findings {
    hands: best.hands(),
    handovers: best.handovers,
    floor: min(front.floor, best.handovers),
  }
}

// The drafts at one point of a sweep. No draft that was dropped could have ended below the floor.
data Front { open: List<Size>, drafts: List<Draft>, floor: Int }

fn Sweep.advance(self, timeline: Timeline, reaches: [Reach], front: Front, next: Size) -> Front {
  proved require step.are_reaches_of(reaches, timeline.appearances), @has_true_floors(timeline)
  proved require @start <= next < @end, @is_sound(timeline, reaches, front, next)
  claim @is_sound(timeline, reaches, result, next + 1)

  next_step = Step(timeline, reaches, front.open, next, @aim is not :any_plan)
  still_to_come = @aim.floor_from(next + 1)
  limit = @aim.ceiling() - still_to_come
  var branches = next_step.branches(front.drafts, limit), floor = front.floor
  spec all_branches = branches
  if keep_cheapest(edit branches, @width) is some(dropped) {
    floor = min(floor, dropped + still_to_come)
  }

  after = Front {
    open: next_step.kept.map(kept => kept.appearance),
    drafts: branches.map(branch => next_step.apply(front.drafts, branch)),
    floor,
  }

  prove every rival: List<Hand> {
    if works(timeline, rival) and rival.size >= @end {
      @accounts_for(timeline, reaches, after, next + 1, rival)
    }
  } by {
    rival_stays_accounted_for(
      self, timeline, reaches, front, next, next_step, all_branches, after, rival,
    )
  }

  after
}

// Returns the fewest handovers of any branch that it drops.
fn keep_cheapest(edit branches: List<Branch>, width: Size) -> Int? {
  claim every branch in branches { (old branches).has(branch) }
  claim every branch in old branches {
    branches.has(branch) or (result is some(dropped) and dropped <= branch.handovers)
  }

  if branches.size <= width { return none }
  branches.sort_by_int(branch => branch.handovers)
  dropped = branches[width].handovers
  branches.truncate(width)
  dropped
}
