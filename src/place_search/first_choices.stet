// Finds some way to play a show that times its switches, or the first scene that none reaches.
import ../answer { Cause, DeadEnd, Outcome, cannot_get_through }
import ../booth { Place }
import ../checks { checked_lineups }
import ../cost { out_of_reach }
import ../glove_search/first_hands
import ../glove_search/sweep
import ../pair_rules { Hand }
import ../proofs/agreement
import ../show { Show, Timeline }
import ../steady
import ../time_left { TimeLeft }
import ./course { Course }
import ./position { Choice }
import ./replay { Replay }
import ./solver { Solver }

pub fn find(show: Show, timeline: Timeline, time_left: fn() -> TimeLeft) -> Outcome<List<Choice>> {
  proved require timeline.is_of(show)
  claim if result is :impossible(dead_end) { dead_end.is_first(show) }

  var progress = Progress { blocked: show.scenes.size }, gloves: Outcome<List<Hand>> = :undecided
  progress.adopt_hands(show, timeline, steady.hands(timeline))

  // Either search may be quick where the other would never end, so they take longer and longer
  // turns. If places can't matter, the gloves alone decide, so they get the last of the time.
  gloves_decide = course.allows_any_order(show)
  untimed = show.without_switch_line()
  for width in sweep.widths {
    if gloves is :undecided {
      gloves = first_hands.find_at_width(untimed, timeline, width, () => time_left() is :nothing)
        else break
    }

    if gloves is :impossible(dead_end) {
      proof agreement.dead_end_holds(show, timeline, dead_end.scene)
      progress.blocked = min(progress.blocked, dead_end.scene)
    }

    if gloves_decide {
      match gloves {
        :found(hands) => progress.adopt_hands(show, timeline, hands)
        :impossible(dead_end) => progress.adopt(dead_end.lead_up)
        :undecided => {}
      }
    }

    must_share = gloves is :undecided and width != sweep.widths.last()
    var steps_left = solver.steps_for_turn(show, width)
    progress.narrow(show, () => {
      steps_left -= 1
      match time_left() {
        :plenty => must_share and steps_left < 0
        :little => must_share and (steps_left < 0 or gloves_decide)
        :nothing => true
      }
    })

    if progress.reached == progress.blocked or time_left() is :nothing { break }
  }

  scene = progress.reached
  if scene != progress.blocked { return :undecided }
  if scene == show.scenes.size { return :found(progress.choices) }

  lead_up = Replay(show, progress.choices)
  cause = cause_of(show, scene, gloves, () => time_left() is :nothing)
  :impossible(DeadEnd(show, scene, cause, lead_up.hands, lead_up.orders))
}

// The choices play the scenes before `reached`, and nothing gets through scene `blocked`.
type Progress { reached: Size = 0, choices: List<Choice> = [], blocked: Size }

spec fn Progress.is_sound(self, show: Show) -> Bool {
  @blocked <= show.scenes.size and cannot_get_through(show, @blocked)
}

// Takes over lineups for the first scenes, if they get further. Their moves have to fit the breaks.
fn Progress.adopt(edit self, lineups: [List<Place>]) {
  claim @blocked == old @blocked

  if lineups.size > @reached {
    (@reached, @choices) = (lineups.size, replay.choices_for(lineups))
  }
}

// The same, for a plan that was made without a thought for places.
fn Progress.adopt_hands(edit self, show: Show, timeline: Timeline, hands: [Hand]) {
  claim @blocked == old @blocked

  count = timeline.appearances.get(hands.size)?.scene else show.scenes.size
  if count <= @reached { return }
  opening = show.without_switch_line().opening(count)
  @adopt(checked_lineups(opening, opening.timeline(), hands))
}

// Tries all the scenes that might be playable, and then halves the gap until there's none.
fn Progress.narrow(edit self, show: Show, should_stop: fn() -> Bool) {
  proved require @is_sound(show)
  claim @is_sound(show)

  var count = @blocked
  while @reached < @blocked {
    opening = show.opening(count)
    var search = Solver(Course(opening, counts_handovers: false))
    match take search.plan_below(out_of_reach, should_stop) {
      :found(choices) => (@reached, @choices) = (count, choices)
      :needs(floor) => {
        proof agreement.opening_is_a_dead_end(show, opening, search.course.timeline, floor)
        @blocked = count - 1
      }
      :stopped => return
    }

    count = (@reached + @blocked + 1) / 2
  }
}

// `gloves` is what's known about the whole show, if changing places took no time.
fn cause_of(
  show: Show,
  scene: Size,
  take gloves: Outcome<List<Hand>>,
  should_stop: fn() -> Bool,
) -> Cause {
  if gloves is :undecided {
    opening = show.without_switch_line().opening(scene + 1)
    gloves = first_hands.find(opening, opening.timeline(), should_stop)
  }

  match gloves {
    :impossible(dead_end) if dead_end.scene == scene => dead_end.cause
    :impossible(_) | :found(_) => :places
    :undecided => :changes(0)
  }
}
