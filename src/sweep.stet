// One pass of the search over a stretch of the show. If there are too many drafts it keeps the
// cheapest, and remembers how good the others might have become. So even a narrow pass says
// something true about every plan.
import ./rules { Hand }
import ./show { Timeline }
import ./step { Draft, Move, Reach, Step }

// A search tries these in turn. It goes no wider, so that it ends with what it has found and
// doesn't run out of memory.
pub const widths: List<Size> = List.filled_by(11, power => 1 << (2 * power))

pub data Sweep {
  start: Size,
  end: Size,
  width: Size,  // This many drafts are kept after each appearance.
  aim: Aim,
}

pub type Aim =
  | any_plan
  // `floors[at]` is a number of handovers that's known to be needed from appearance `at` on.
  | fewer_handovers(ceiling: Int, floors: [Int])

// A search for any plan counts no handovers, and then looks for a plan with fewer than one.
fn Aim.ceiling(self) -> Int {
  match self {
    :any_plan => 1
    :fewer_handovers(ceiling, _) => ceiling
  }
}

fn Aim.floor_from(self, at: Size) -> Int {
  match self {
    :any_plan => 0
    :fewer_handovers(_, floors) => floors[at]
  }
}

pub data Findings {
  hands: List<Hand>,  // This is the draft that got furthest, which may not have reached the end.
  handovers: Int,     // This is the draft's count if it reached the end, and otherwise the ceiling.
  floor: Int,         // No plan for the stretch has a lower count.
}

// Returns none if it was told to stop.
pub fn Sweep.run(
  self,
  timeline: Timeline,
  reaches: [Reach],
  should_stop: fn() -> Bool,
) -> Findings? {
  require @width > 0

  ceiling = @aim.ceiling()
  var drafts: List<Draft> = [Draft {}], open = List<Size>(), floor = ceiling
  for next in @start..@end {
    if should_stop() { return none }
    step = Step(timeline, reaches, open, next, @aim is not :any_plan)
    still_to_come = @aim.floor_from(next + 1)
    var moves = step.moves(drafts, ceiling - still_to_come)
    if moves.is_empty() {
      return Findings { hands: drafts[0].hands(), handovers: ceiling, floor }
    }

    if keep_cheapest(edit moves, @width) is some(dropped) {
      floor = min(floor, dropped + still_to_come)
    }

    drafts = moves.map(move => step.apply(drafts, move))
    open = step.kept.map(kept => kept.appearance)
  }

  best = drafts.min_by(draft => draft.handovers) else panic("a step always leaves a draft")
  Findings { hands: best.hands(), handovers: best.handovers, floor: min(floor, best.handovers) }
}

// Returns the fewest handovers of any move that it drops.
fn keep_cheapest(edit moves: List<Move>, width: Size) -> Int? {
  if moves.size <= width { return none }
  moves.sort_by_int(move => move.handovers)
  dropped = moves[width].handovers
  moves.truncate(width)
  dropped
}
