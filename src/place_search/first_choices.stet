// Finds some way to play a show that times its switches, or the first scene that none reaches.
import ../answer { Cause, DeadEnd, Outcome, cannot_get_through }
import ../booth { Place }
import ../checks { checked_lineups }
import ../cost { out_of_reach }
import ../glove_search/first_hands
import ../glove_search/sweep
import ../pair_rules { Hand }
import ../proofs/agreement
import ../show { Show, Timeline }
import ../steady
import ../time_left { TimeLeft }
import ./course { Course }
import ./position { Choice }
import ./replay { Replay }
import ./solver { Solver }
import ./turns { Turn }

// This goes through the three phases that turns.stet describes, starting from the scenes that need
// no search.
pub fn find(show: Show, timeline: Timeline, time_left: fn() -> TimeLeft) -> Outcome<List<Choice>> {
  proved require timeline.is_of(show)
  claim if result is :impossible(dead_end) { dead_end.is_first(show) }

  var progress = Progress { blocked: show.scenes.size }
  progress.adopt_hands(show, timeline, steady.hands(timeline))

  gloves = progress.take_turns(show, timeline, time_left)
  progress.learn_from(show, timeline, gloves)

  // The solver takes a while to set up, so it isn't started once the time is gone.
  if time_left() is not :nothing { progress.narrow(show, () => time_left() is :nothing) }

  progress.outcome(show, gloves, () => time_left() is :nothing)
}

// What the glove search has found out about the show, as if it had no switch line.
type Gloves = Outcome<List<Hand>>

spec fn holds_for(gloves: Gloves, timeline: Timeline) -> Bool {
  if gloves is :impossible(dead_end) {
    first_hands.stops_every_plan(timeline, dead_end.scene)
  } else {
    true
  }
}

// The choices play the scenes before `reached`, and nothing gets through scene `blocked`.
type Progress { reached: Size = 0, choices: List<Choice> = [], blocked: Size }

spec fn Progress.is_sound(self, show: Show) -> Bool {
  @blocked <= show.scenes.size and cannot_get_through(show, @blocked)
}

fn Progress.is_settled(self) -> Bool { @reached == @blocked }

// The glove search and the solver take turns, until either has its answer, the glove search has no
// wider sweep to try, or the time is up.
fn Progress.take_turns(
  edit self,
  show: Show,
  timeline: Timeline,
  time_left: fn() -> TimeLeft,
) -> Gloves {
  proved require timeline.is_of(show), @is_sound(show)
  claim @is_sound(show) and holds_for(result, timeline)

  (untimed, places) = (show.without_switch_line(), turns.places_in(show))
  for width in sweep.widths {
    gloves =
      first_hands.find_at_width(untimed, timeline, width, () => time_left() is :nothing) else break
    if gloves is not :undecided or width == sweep.widths.last() { return gloves }

    var turn = Turn(show, width)
    @narrow(show, () => turns.must_give_way(places, time_left()) or turn.is_over())
    if @is_settled() or time_left() is :nothing { break }
  }

  :undecided
}

// A scene that the gloves can't get through is always blocked, but their plan can only be played
// as it is if places can't matter.
fn Progress.learn_from(edit self, show: Show, timeline: Timeline, gloves: Gloves) {
  proved require timeline.is_of(show), @is_sound(show), holds_for(gloves, timeline)
  claim @is_sound(show)

  can_adopt = turns.places_in(show) is :cannot_matter
  match gloves {
    :found(hands) => if can_adopt { @adopt_hands(show, timeline, hands) }
    :impossible(dead_end) => {
      proof agreement.dead_end_holds(show, timeline, dead_end.scene)
      @blocked = min(@blocked, dead_end.scene)
      if can_adopt { @adopt(dead_end.lead_up) }
    }
    :undecided => {}
  }
}

// Takes over lineups for the first scenes, if they get further. Their moves have to fit the breaks.
fn Progress.adopt(edit self, lineups: [List<Place>]) {
  claim @blocked == old @blocked

  if lineups.size > @reached {
    (@reached, @choices) = (lineups.size, replay.choices_for(lineups))
  }
}

// The same, for a plan that was made without a thought for places.
fn Progress.adopt_hands(edit self, show: Show, timeline: Timeline, hands: [Hand]) {
  claim @blocked == old @blocked

  count = timeline.appearances.get(hands.size)?.scene else show.scenes.size
  if count <= @reached { return }
  opening = show.without_switch_line().opening(count)
  @adopt(checked_lineups(opening, opening.timeline(), hands))
}

// The solver tries all the scenes that might be playable, and then halves the gap until there's
// none.
fn Progress.narrow(edit self, show: Show, should_stop: fn() -> Bool) {
  proved require @is_sound(show)
  claim @is_sound(show)

  var count = @blocked
  while @reached < @blocked {
    opening = show.opening(count)
    var solver = Solver(Course(opening, counts_handovers: false))
    match take solver.plan_below(out_of_reach, should_stop) {
      :found(choices) => (@reached, @choices) = (count, choices)
      :needs(floor) => {
        proof agreement.opening_is_a_dead_end(show, opening, solver.course.timeline, floor)
        @blocked = count - 1
      }
      :stopped => return
    }

    count = (@reached + @blocked + 1) / 2
  }
}

fn Progress.outcome(
  self,
  show: Show,
  take gloves: Gloves,
  should_stop: fn() -> Bool,
) -> Outcome<List<Choice>> {
  proved require @is_sound(show)
  claim if result is :impossible(dead_end) { dead_end.is_first(show) }

  if not @is_settled() { return :undecided }
  if @reached == show.scenes.size { return :found(@choices) }

  lead_up = Replay(show, @choices)
  cause = cause_of(show, @reached, gloves, should_stop)
  :impossible(DeadEnd(show, @reached, cause, lead_up.hands, lead_up.orders))
}

// Places are only blamed once it's known that the gloves could get through the scene.
fn cause_of(show: Show, scene: Size, take gloves: Gloves, should_stop: fn() -> Bool) -> Cause {
  if gloves is :undecided {
    opening = show.without_switch_line().opening(scene + 1)
    gloves = first_hands.find(opening, opening.timeline(), should_stop)
  }

  match gloves {
    :impossible(dead_end) if dead_end.scene == scene => dead_end.cause
    :impossible(_) | :found(_) => :places
    :undecided => :changes(0)
  }
}
