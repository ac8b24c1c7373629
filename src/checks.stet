// The checks on what a search has found, which take nothing on trust. Only a bug in a search could
// fail one, so they panic, and nothing is printed.
import ./booth { Place, has_everyone_once }
import ./lineup
import ./pair_rules { Hand, works }
import ./show { Show, Timeline }
import ./switching

// Checks a plan for the whole timeline against the rules for hands.
pub fn check_hands(timeline: Timeline, hands: [Hand]) {
  claim hands.size == timeline.appearances.size and works(timeline, hands)

  if hands.size != timeline.appearances.size {
    panic("a plan doesn't have one hand for each appearance")
  }

  if not pair_rules.is_workable(timeline, hands) {
    panic("a plan has hands that cross, or a change of glove that there's no time for")
  }
}

// Checks a plan for the whole show against all of the rules, and returns its lineups. `orders` may
// have a line for each scene, which says where those with nothing on stage stand.
pub fn checked_lineups(
  show: Show,
  timeline: Timeline,
  hands: [Hand],
  orders: [List<Place>] = [],
) -> List<List<Place>> {
  proved require timeline.is_of(show)
  proved require every order in orders { has_everyone_once(order, show.performers.size) }
  claim works(timeline, hands) and lineup.play_the_plan(show, timeline, hands, result)
  claim if orders.is_empty() { lineup.resting_never_move(result) }

  check_hands(timeline, hands)
  lineups = lineup.lineups(show, timeline, hands, orders)
  if not switching.has_time_for_moves(show, lineups) {
    panic("a plan doesn't start as the performers are listed, or has no time for its switches")
  }

  lineups
}
