// Finds some way to play a show that times its switches, or the first scene that none reaches.
import ../answer { cannot_get_through }
import ../booth { Place, can_be_played }
import ../cost { out_of_reach }
import ../glove_search/first_hands
import ../glove_search/sweep
import ../pair_rules { Hand }
import ../proofs/agreement
import ../show { Show, Timeline }
import ../steady
import ../time_left { TimeLeft }
import ./course { Course }
import ./position { Choice }
import ./replay { Staging }
import ./solver { Solver }

pub type Outcome = found(List<Choice>) | impossible(Impasse) | undecided

// The lead-up has a lineup for every earlier scene, which shows that this one is the first.
pub data Impasse { scene: Size, cause: Cause, lead_up: List<List<Place>> }

pub type Cause = places | changes(from_scene: Size)

pub spec fn Impasse.is_first(self, show: Show) -> Bool {
  @scene < show.scenes.size
    and cannot_get_through(show, @scene)
    and @lead_up.size == @scene
    and can_be_played(show, @lead_up)
}

pub fn find(show: Show, timeline: Timeline, time_left: fn() -> TimeLeft) -> Outcome {
  proved require timeline.is_of(show)
  claim if result is :impossible(impasse) { impasse.is_first(show) }

  var progress = Progress { blocked: show.scenes.size }, gloves: first_hands.Outcome = :undecided
  progress.adopt(show, timeline, steady.hands(timeline))

  // Either search may be quick where the other would never end, so they take longer and longer
  // turns. If places can't matter, the gloves alone decide, so they get the last of the time.
  gloves_decide = course.allows_any_order(show)
  for width in sweep.widths {
    if gloves is :undecided {
      gloves = first_hands.find_at_width(timeline, width, () => time_left() is :nothing) else break
    }

    if gloves is :impossible(dead_end) {
      proof agreement.dead_end_holds(show, timeline, dead_end.scene)
      progress.blocked = min(progress.blocked, dead_end.scene)
    }

    if gloves_decide {
      match gloves {
        :found(hands) => progress.adopt(show, timeline, hands)
        :impossible(dead_end) => progress.adopt(show, timeline, dead_end.lead_up)
        :undecided => {}
      }
    }

    must_share = gloves is :undecided and width != sweep.widths.last()
    var steps_left = solver.steps_for_turn(show, width)
    progress.narrow(show, () => {
      steps_left -= 1
      match time_left() {
        :plenty => must_share and steps_left < 0
        :little => must_share and (steps_left < 0 or gloves_decide)
        :nothing => true
      }
    })

    if progress.reached == progress.blocked or time_left() is :nothing { break }
  }

  scene = progress.reached
  if scene != progress.blocked { return :undecided }
  if scene == show.scenes.size { return :found(progress.choices) }

  opening = show.opening(scene)
  lead_up = Staging(opening, opening.timeline(), progress.choices).lineups
  proof agreement.opening_plays_alike(show, opening, lead_up)
  cause = cause_of(show, scene, gloves, () => time_left() is :nothing)
  :impossible(Impasse { scene, cause, lead_up })
}

// The choices play the scenes before `reached`, and nothing gets through scene `blocked`.
type Progress { reached: Size = 0, choices: List<Choice> = [], blocked: Size }

spec fn Progress.is_sound(self, show: Show) -> Bool {
  @blocked <= show.scenes.size and cannot_get_through(show, @blocked)
}

// Takes over a plan for the first scenes, if it gets further. Its moves have to fit their breaks.
fn Progress.adopt(edit self, show: Show, timeline: Timeline, hands: [Hand]) {
  claim @blocked == old @blocked

  count = timeline.appearances.get(hands.size)?.scene else show.scenes.size
  if count > @reached {
    (@reached, @choices) = (count, replay.choices_for(show.opening(count), hands))
  }
}

// Tries all the scenes that might be playable, and then halves the gap until there's none.
fn Progress.narrow(edit self, show: Show, should_stop: fn() -> Bool) {
  proved require @is_sound(show)
  claim @is_sound(show)

  var count = @blocked
  while @reached < @blocked {
    opening = show.opening(count)
    var search = Solver(Course(opening, counts_handovers: false))
    match take search.plan_below(out_of_reach, should_stop) {
      :found(choices) => (@reached, @choices) = (count, choices)
      :needs(floor) => {
        proof agreement.impasse_holds(show, opening, search.course.timeline, floor)
        @blocked = count - 1
      }
      :stopped => return
    }

    count = (@reached + @blocked + 1) / 2
  }
}

// `gloves` is what's known about the whole show, if changing places took no time.
fn cause_of(
  show: Show,
  scene: Size,
  take gloves: first_hands.Outcome,
  should_stop: fn() -> Bool,
) -> Cause {
  if gloves is :undecided {
    gloves = first_hands.find(show.opening(scene + 1).timeline(), should_stop)
  }

  match gloves {
    :impossible(dead_end) if dead_end.scene == scene => :changes(dead_end.from_scene)
    :impossible(_) | :found(_) => :places
    :undecided => :changes(0)
  }
}
