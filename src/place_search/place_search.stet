// The place search plans a show that has a switch line, so it also chooses where everyone stands.
// Each of the glove search's drafts would come in every order of the performers, which is too many.
//
// So it fills one place at a time (position.stet). Its solver goes depth first, and remembers how
// much the rest of the show must cost from each position (solver.stet). It first finds any plan or
// the dead end (first_choices.stet). Then it settles the handovers and the switches, while a scout
// looks for good plans (best_choices.stet, scout.stet). Its choices become a plan in replay.stet.
import ../answer { Answer, is_true_of }
import ../show { Show, Timeline }
import ../time_left { TimeLeft }
import ./best_choices
import ./first_choices

pub fn run(show: Show, timeline: Timeline, time_left: fn() -> TimeLeft) -> Answer {
  proved require timeline.is_of(show), timeline == show.timeline(), show.switch_time is not none
  claim is_true_of(result, show, timeline)

  match take first_choices.find(show, timeline, time_left) {
    :found(choices) => :found(best_choices.improve(show, timeline, choices, time_left))
    :impossible(dead_end) => :impossible(dead_end)
    :undecided => :undecided
  }
}
