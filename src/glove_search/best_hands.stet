// Improves a plan until it's shown to be the best, or the search has to stop.
import ../answer { Plan, nothing_beats }
import ../checks { check_hands }
import ../cost { Cost }
import ../pair_rules { Hand, handovers_in, is_floor, works }
import ../proofs/agreement
import ../show { Show, Timeline }
import ../tidy
import ./agenda { Agenda }
import ./step { Reach }
import ./sweep { Sweep }

pub fn improve(
  show: Show,
  timeline: Timeline,
  take first: List<Hand>,
  should_stop: fn() -> Bool,
) -> Plan {
  proved require timeline.is_of(show), show.switch_time is none
  claim result.is_whole_and_counted(show, timeline) and nothing_beats(show, timeline, result.floor)
  claim is_floor(timeline, 0, timeline.appearances.size, result.floor.handovers)

  // A plan that's called the best can't be beaten.
  claim every rival: List<Hand> {
    if result.cost.handovers <= result.floor.handovers
        and works(timeline, rival)
        and rival.size == timeline.appearances.size {
      result.cost.handovers <= handovers_in(timeline.appearances, rival, 0, rival.size)
    }
  }

  end = timeline.appearances.size
  reordered = Agenda(timeline, 0, end)
  reaches = step.reaches_of(reordered.timeline.appearances)
  var best = Candidate(timeline, first), floor = 0
  var endings = Endings { floors: List.filled(end + 1, 0), solved_from: end }
  for width in sweep.widths {
    if best.handovers <= floor { break }
    whole_show = Sweep {
      start: 0,
      end,
      width,
      aim: :fewer_handovers(best.handovers, endings.floors),
    }

    found = whole_show.run(reordered.timeline, reaches, should_stop) else break
    floor = max(floor, found.floor)
    if found.handovers < best.handovers {
      best = Candidate(timeline, reordered.in_show_order(found.hands))
    }

    if best.handovers <= floor { break }

    endings.solve_more(reordered.timeline, reaches, width, best.handovers, should_stop)
    floor = max(floor, endings.floors[0])
  }

  proof agenda.floor_carries_over(reordered, timeline, end, floor)
  proof agreement.floor_holds(show, timeline, floor)
  tidy.keep_puppets_on_one_hand(timeline.appearances, edit best.hands)
  Plan(show, timeline, best.hands, Cost { handovers: floor })
}

// The hands to beat.
type Candidate { hands: List<Hand>, handovers: Int }

fn Candidate.new(timeline: Timeline, take hands: List<Hand>) -> Candidate {
  check_hands(timeline, hands)
  Candidate { handovers: pair_rules.count_handovers(timeline.appearances, hands), hands }
}

// What's known about the show's endings, each taken as a show of its own. A sweep uses their floors
// to give up on a draft long before it reaches the scenes that would spoil it. This is known as
// Russian doll search.
type Endings {
  floors: List<Int>,  // The ending from each appearance on needs at least this many handovers.
  solved_from: Size,  // The floors are exact for the endings that start here or later.
}

// A trial is this many times narrower than the sweep that follows it. So it adds only about 3% to
// the work if it finds nothing, and is still wide enough to find most endings' best plans.
const trial_ratio = 32

// Solves longer and longer endings, until one needs a wider sweep.
fn Endings.solve_more(
  edit self,
  timeline: Timeline,
  reaches: [Reach],
  width: Size,
  ceiling: Int,
  should_stop: fn() -> Bool,
) {
  proved require step.are_reaches_of(reaches, timeline.appearances)
  proved require sweep.are_floors(timeline, timeline.appearances.size, @floors)
  claim sweep.are_floors(timeline, timeline.appearances.size, @floors)

  end = timeline.appearances.size
  while @solved_from > 0 {
    invariant sweep.are_floors(timeline, end, @floors)

    // Each ending takes in one more run of appearances that share a scene. The last would be the
    // whole show, which the caller sweeps.
    unsolved = timeline.appearances[..@solved_from]
    scene = unsolved[@solved_from - 1].scene
    start = 1 + (unsolved.find_last_where(each => each.scene != scene) else return)
    widest = Sweep { start, end, width, aim: :fewer_handovers(ceiling, @floors) }

    // A narrow trial usually finds the ending's best plan, which leaves the wide one less to try.
    trial = Sweep { ..widest, width: width.ceil_div(trial_ratio) }
    rough = trial.run(timeline, reaches, should_stop) else return
    ending = Sweep { ..widest, aim: :fewer_handovers(rough.handovers, @floors) }
    found = if rough.handovers <= max(rough.floor, @floors[start]) {
      rough
    } else {
      ending.run(timeline, reaches, should_stop) else return
    }

    for at in 0..start + 1 {
      proof pair_rules.longer_needs_no_fewer(timeline, at, start, end, found.floor)
      @floors[at] = max(@floors[at], found.floor)
    }

    if @floors[start] < found.handovers { return }
    @solved_from = start
  }
}
