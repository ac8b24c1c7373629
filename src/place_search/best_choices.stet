// Improves the place search's choices until they're shown to be the best, or the time is up.
import ../answer { Plan, nothing_beats }
import ../cost { Cost }
import ../glove_search/glove_search
import ../glove_search/sweep
import ../proofs/agreement
import ../show { Show, Timeline }
import ../time_left { TimeLeft }
import ./course { Course }
import ./position { Choice, cost_of }
import ./replay
import ./scout
import ./solver { Solver }
import ./turns { Turn }

// A wider scout seldom finds a better plan, and takes time from the solver.
const widest_scout = 4096

// This goes through the three phases that turns.stet describes.
pub fn improve(
  show: Show,
  timeline: Timeline,
  take choices: List<Choice>,
  time_left: fn() -> TimeLeft,
) -> Plan {
  proved require timeline == show.timeline(), show.switch_time is not none
  claim result.is_whole_and_counted(show, timeline) and nothing_beats(show, timeline, result.floor)

  var solver = Solver(Course(show, counts_handovers: true))
  var progress = Progress { best: cost_of(solver.course, choices), choices }

  places = turns.places_in(show)
  progress.take_turns(edit solver, () => turns.must_give_way(places, time_left()))
  if places is :cannot_matter and progress.floor.handovers < progress.best.handovers {
    progress.try_gloves_alone(solver.course, () => time_left() is :nothing)
  }

  progress.take_turns(edit solver, () => time_left() is :nothing)
  replay.plan_for(show, timeline, progress.choices, progress.floor)
}

// The choices cost `best`, and nothing costs less than the floor. The width is the next turn's.
type Progress { choices: List<Choice>, best: Cost, floor: Cost = Cost {}, width: Size = 1 }

spec fn Progress.is_sound(self, course: Course) -> Bool {
  nothing_beats(course.show, course.timeline, @floor)
}

fn Progress.offer(edit self, course: Course, take choices: List<Choice>) {
  claim @floor == old @floor

  cost = cost_of(course, choices)
  if cost.is_below(@best) { (@choices, @best) = (choices, cost) }
}

// The scout and the solver take longer and longer turns.
fn Progress.take_turns(edit self, edit solver: Solver, should_stop: fn() -> Bool) {
  proved require @is_sound(solver.course)
  claim solver.course == old solver.course and @is_sound(solver.course)

  while @floor.is_below(@best) and not should_stop() {
    if @width <= widest_scout
        and scout.plan_below(solver.course, @best, @width, should_stop) is some(cheaper) {
      @offer(solver.course, cheaper)
    }

    var turn = Turn(solver.course.show, @width)
    while @floor.is_below(@best) {
      reply = solver.plan_below(next_limit(@floor, @best), () => turn.is_over() or should_stop())
      match reply {
        :found(cheaper) => @offer(solver.course, cheaper)
        :needs(higher) => @floor = higher
        :stopped => break
      }
    }

    @width *= sweep.widening
  }
}

// Plans the show just as if it had no switch line. The breaks must have time for any moves.
fn Progress.try_gloves_alone(edit self, course: Course, should_stop: fn() -> Bool) {
  proved require @is_sound(course)
  claim @is_sound(course)

  untimed = course.show.without_switch_line()
  :found(plan) = glove_search.run(untimed, course.timeline, should_stop) else return
  @offer(course, replay.choices_for(plan.lineups))

  fewest = plan.floor.handovers
  proof agreement.floor_holds(course.show, course.timeline, fewest)
  if @floor.handovers < fewest { @floor = Cost { handovers: fewest } }
}

// The handovers are settled first, and from below, since a loose limit leaves far more to try.
fn next_limit(floor: Cost, best: Cost) -> Cost {
  if floor.handovers < best.handovers { Cost { handovers: floor.handovers + 1 } } else { best }
}
