// The glove search plans a show that has no switch line, where all that matters is which hand wears
// which puppet.
//
// It gives hands to the characters one at a time, taking a slow puppet along with the scene in
// which it has to start going on (agenda.stet), and merges the partial plans, or drafts, that have
// the same future (step.stet). When there are too many it drops the costliest, and remembers how
// good they might have been (sweep.stet). It keeps more on each pass, first until it has any plan
// (first_hands.stet), and then until nothing that was dropped could beat that (best_hands.stet).
import ../answer { Answer, is_true_of }
import ../pair_rules { is_floor }
import ../show { Show, Timeline }
import ./best_hands
import ./first_hands

pub fn run(show: Show, timeline: Timeline, should_stop: fn() -> Bool) -> Answer {
  proved require timeline.is_of(show), show.switch_time is none
  claim is_true_of(result, show, timeline)
  claim if result is :found(plan) {
    is_floor(timeline, 0, timeline.appearances.size, plan.floor.handovers)
  }

  match take first_hands.find(show, timeline, should_stop) {
    :found(hands) => :found(best_hands.improve(show, timeline, hands, should_stop))
    :impossible(dead_end) => :impossible(dead_end)
    :undecided => :undecided
  }
}
