// Improves a way to play a show that times its switches, until it's shown to be the best or the
// search has to stop.
import ./booth { nothing_beats }
import ./cost { Cost }
import ./course { Course }
import ./position { Choice, cost_of }
import ./scout
import ./show { Show, Timeline }
import ./solver { Solver }
import ./staging { Staging }

// A wider scout seldom finds a better plan, and takes time from the solver.
const widest_scout = 4096

// Returns the best that it found, and a floor.
pub fn improve(
  show: Show,
  timeline: Timeline,
  take choices: List<Choice>,
  should_stop: fn() -> Bool,
) -> (Staging, Cost) {
  proved require timeline == show.timeline()
  claim result.0.is_whole_and_counted(show, timeline)
  claim nothing_beats(show, timeline, result.1)

  var search = Solver(Course(show, counts_handovers: true))
  var best = cost_of(search.course, choices), floor = Cost {}, width: Size = 1
  while floor.is_below(best) and not should_stop() {
    if width <= widest_scout
        and scout.plan_below(search.course, best, width, should_stop) is some(cheaper) {
      (choices, best) = (cheaper, cost_of(search.course, cheaper))
    }

    var steps_left = solver.steps_for_turn(show, width)
    while floor.is_below(best) {
      outcome = search.plan_below(next_limit(floor, best), () => {
        steps_left -= 1
        steps_left < 0 or should_stop()
      })

      match outcome {
        :found(cheaper) => (choices, best) = (cheaper, cost_of(search.course, cheaper))
        :needs(higher) => floor = higher
        :stopped => break
      }
    }

    width *= 4
  }

  (Staging(show, timeline, choices), floor)
}

// The handovers are settled first, and from below, since a loose limit leaves far more to try.
fn next_limit(floor: Cost, best: Cost) -> Cost {
  if floor.handovers < best.handovers { Cost { handovers: floor.handovers + 1 } } else { best }
}
