// The order in which the glove search gives out hands. That's the show's own order, except that a
// puppet which has to go on during an earlier scene is taken along with that scene.
//
// If it waited for its own scene, drafts would have to remember which hand wore what in all the
// scenes between, and there would be exponentially many. This way they only have to remember the
// puppets that are in use at one moment.
part proofs/reordering

import ../pair_rules { Hand }
import ../show { Appearance, Timeline }

pub data Agenda {
  timeline: Timeline,  // This has the appearances in the order in which they're taken.
  order: List<Size>,   // These are their positions in the show's own timeline.
}

// Makes the agenda for the appearances in start..end.
pub fn Agenda.new(whole: Timeline, start: Size, end: Size) -> Agenda {
  require start <= end <= whole.appearances.size
  claim result.is_for(whole, start, end)

  appearances = whole.appearances
  turns = List.filled_by(end - start, at => turn_of(appearances[start..end], at))
  var order = List<Size>()
  for at in start..end {
    invariant is_fair_order(order, appearances, start, at)

    // Nothing overtakes its own puppet, so that the handovers stay the same.
    follows = order.find_last_where(other => {
      turns[other - start] <= turns[at - start]
        or appearances[other].puppet == appearances[at].puppet
    })

    order.insert((follows else -1) + 1, at)
  }

  Agenda { timeline: Timeline { ..whole, appearances: order.map(at => appearances[at]) }, order }
}

// The first scene with a puppet that can go on later than this one, or else its own scene.
fn turn_of(appearances: [Appearance], at: Size) -> Size {
  own = appearances[at]
  appearances[..at].first_where(each => each.put_on_from > own.put_on_from)?.scene else own.scene
}

// Puts a hand for each of the agenda's appearances back in the show's order.
pub fn Agenda.in_show_order(self, hands: [Hand]) -> List<Hand> {
  claim result.size == hands.size

  List
    .filled_by(hands.size, at => (@order[at], hands[at]))
    .sorted_by(pair => pair.0)
    .map(pair => pair.1)
}
