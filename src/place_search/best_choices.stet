// Improves a way to play a show that times its switches, until it's shown to be the best or the
// search has to stop.
import ../answer { Plan, nothing_beats }
import ../cost { Cost }
import ../glove_search/glove_search
import ../proofs/agreement
import ../show { Show, Timeline }
import ../time_left { TimeLeft }
import ./course { Course }
import ./position { Choice, cost_of }
import ./replay
import ./scout
import ./solver { Solver }

// A wider scout seldom finds a better plan, and takes time from the solver.
const widest_scout = 4096

pub fn improve(
  show: Show,
  timeline: Timeline,
  take choices: List<Choice>,
  time_left: fn() -> TimeLeft,
) -> Plan {
  proved require timeline == show.timeline(), show.switch_time is not none
  claim result.is_whole_and_counted(show, timeline) and nothing_beats(show, timeline, result.floor)

  var search = Solver(Course(show, counts_handovers: true))
  var progress = Progress { best: cost_of(search.course, choices), choices }

  // If places can't matter, the search for gloves alone may settle handovers that this one can't.
  // It goes last, so that it doesn't hold up a show that this one would settle sooner.
  if course.allows_any_order(show) {
    progress.go_on(edit search, () => time_left() is not :plenty)
    if progress.floor.handovers < progress.best.handovers {
      progress.try_gloves_alone(search.course, () => time_left() is :nothing)
    }
  }

  progress.go_on(edit search, () => time_left() is :nothing)
  replay.plan_for(show, timeline, progress.choices, progress.floor)
}

// The choices cost `best`, and nothing costs less than the floor. The width is the next turn's.
type Progress { choices: List<Choice>, best: Cost, floor: Cost = Cost {}, width: Size = 1 }

spec fn Progress.is_sound(self, course: Course) -> Bool {
  nothing_beats(course.show, course.timeline, @floor)
}

fn Progress.offer(edit self, course: Course, take choices: List<Choice>) {
  claim @floor == old @floor

  cost = cost_of(course, choices)
  if cost.is_below(@best) { (@choices, @best) = (choices, cost) }
}

// The scout and the solver take longer and longer turns.
fn Progress.go_on(edit self, edit search: Solver, should_stop: fn() -> Bool) {
  proved require @is_sound(search.course)
  claim search.course == old search.course and @is_sound(search.course)

  while @floor.is_below(@best) and not should_stop() {
    if @width <= widest_scout
        and scout.plan_below(search.course, @best, @width, should_stop) is some(cheaper) {
      @offer(search.course, cheaper)
    }

    var steps_left = solver.steps_for_turn(search.course.show, @width)
    while @floor.is_below(@best) {
      reply = search.plan_below(next_limit(@floor, @best), () => {
        steps_left -= 1
        steps_left < 0 or should_stop()
      })

      match reply {
        :found(cheaper) => @offer(search.course, cheaper)
        :needs(higher) => @floor = higher
        :stopped => break
      }
    }

    @width *= 4
  }
}

// Plans the show just as if it had no switch line. The breaks must have time for any moves.
fn Progress.try_gloves_alone(edit self, course: Course, should_stop: fn() -> Bool) {
  proved require @is_sound(course)
  claim @is_sound(course)

  untimed = course.show.without_switch_line()
  :found(plan) = glove_search.run(untimed, course.timeline, should_stop) else return
  @offer(course, replay.choices_for(plan.lineups))

  fewest = plan.floor.handovers
  proof agreement.floor_holds(course.show, course.timeline, fewest)
  if @floor.handovers < fewest { @floor = Cost { handovers: fewest } }
}

// The handovers are settled first, and from below, since a loose limit leaves far more to try.
fn next_limit(floor: Cost, best: Cost) -> Cost {
  if floor.handovers < best.handovers { Cost { handovers: floor.handovers + 1 } } else { best }
}
