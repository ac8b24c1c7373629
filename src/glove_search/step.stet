// One step of a sweep, which gives the next appearance a hand in every way that's allowed.
//
// The rest of the show depends on only a few of the appearances so far, which are called open: each
// character's latest if it comes back, and any that may still tie up a hand. Drafts that agree on
// those, apart from which performer is which, have the same futures, so only the cheapest is kept.
part proofs/merging, proofs/mirroring

import ../pair_rules { Constraint, Hand, Side }
import ../show { Appearance, Timeline }
import ../trail { Trail }

// How an appearance bears on later ones. Each field is the last appearance that it affects in that
// way, or its own position if there's none.
pub data Reach {
  handover: Size,   // That one may take the character over from this one.
  performer: Size,  // That one's choice of hands depends on who wore this one.
  side: Size,       // It also depends on which of their hands it was.
}

pub fn reaches_of(appearances: [Appearance]) -> List<Reach> {
  claim are_reaches_of(result, appearances)

  List.filled_by(appearances.size, earlier => reach_of(appearances, earlier))
}

fn reach_of(appearances: [Appearance], earlier: Size) -> Reach {
  claim is_side_forgotten_after(appearances, earlier, result.side)

  var reach = Reach { handover: earlier, performer: earlier, side: earlier }
  for later in earlier + 1..appearances.size {
    if reach.handover == earlier and appearances[later].puppet == appearances[earlier].puppet {
      reach.handover = later
    }

    constraint = pair_rules.constraint(appearances, earlier, later)
    if constraint is not :free { reach.performer = later }
    if constraint is not :free | :other_performer { reach.side = later }
  }

  reach
}

// A plan for the appearances so far.
pub data Draft {
  open_hands: List<Hand> = [],
  handovers: Int = 0,
  trail: Frozen<Trail<Hand>> = Frozen.of(:empty),
}

pub fn Draft.hands(self) -> List<Hand> { trail.unwind(@trail) }

// What all the drafts need to know about the next appearance. A slot is a position in the list of
// open appearances, and the slot after the last stands for the next appearance itself.
pub data Step {
  performer_count: Size,
  constraints: List<Constraint>,  // There's one for each open appearance.
  previous_slot: Size?,  // This holds the character's previous appearance, if a handover counts.
  kept: List<KeptSlot>,  // These stay open.
}

pub data KeptSlot { slot: Size, appearance: Size, side_matters: Bool }

pub fn Step.new(
  timeline: Timeline,
  reaches: [Reach],
  open: [Size],
  next: Size,
  counts_handovers: Bool,
) -> Step {
  claim result.is_for(timeline, reaches, open, next)
  claim counts_handovers or result.previous_slot is none

  var kept = List<KeptSlot>()
  for slot in 0..open.size + 1 {
    appearance = if slot < open.size { open[slot] } else { next }
    reach = reaches[appearance]
    if reach.performer > next or (counts_handovers and reach.handover > next) {
      kept.push(KeptSlot { slot, appearance, side_matters: reach.side > next })
    }
  }

  previous = if counts_handovers {
    pair_rules.previous_appearance(timeline.appearances, next)
  } else {
    none
  }

  Step {
    performer_count: timeline.performer_count,
    constraints: open.map(earlier => pair_rules.constraint(timeline.appearances, earlier, next)),
    previous_slot: open.find_where(earlier => previous == earlier),
    kept,
  }
}

// A way to extend a draft. Most are beaten or dropped, so they aren't built until they're chosen.
pub data Branch { draft: Size, hand: Hand, handovers: Int }

// Returns the cheapest branch to each state that's reached with fewer handovers than `limit`.
pub fn Step.branches(self, drafts: [Draft], limit: Int) -> List<Branch> {
  claim every branch in result {
    branch.draft < drafts.size and branch.hand.performer < @performer_count
  }

  claim @misses_nothing(drafts, limit, result)

  var merger = Merger {}
  for index in 0..drafts.size {
    invariant every done in 0..index { @has_tried(merger.cheapest, drafts[done], limit) }

    @try_hands(drafts, index, limit, edit merger)
  }

  merger.cheapest.values()
}

type Merger {
  cheapest: Map<List<u32>, Branch> = Map(),

  // These two are only kept to save allocating them for each branch.
  hands: List<Hand> = [],
  key: List<u32> = [],
}

fn Step.try_hands(self, drafts: [Draft], index: Size, limit: Int, edit merger: Merger) {
  proved require @is_filed_right(drafts, merger.cheapest)
  claim @is_filed_right(drafts, merger.cheapest)
  claim is_no_worse(merger.cheapest, old merger.cheapest)
  claim @has_tried(merger.cheapest, drafts[index], limit)

  for performer in 0..@performers_to_try(drafts[index].open_hands) {
    invariant every hand: Hand {
      if hand.performer < performer { @has_tried_hand(merger.cheapest, drafts[index], hand, limit) }
    }

    @try_hand(drafts, index, Hand { performer, side: :left }, limit, edit merger)
    @try_hand(drafts, index, Hand { performer, side: :right }, limit, edit merger)
  }
}

fn Step.try_hand(self, drafts: [Draft], index: Size, hand: Hand, limit: Int, edit merger: Merger) {
  proved require @is_filed_right(drafts, merger.cheapest), hand.performer < @performer_count
  claim @is_filed_right(drafts, merger.cheapest)
  claim is_no_worse(merger.cheapest, old merger.cheapest)
  claim @has_tried_hand(merger.cheapest, drafts[index], hand, limit)

  draft = drafts[index]
  handovers = draft.handovers + @cost(draft.open_hands, hand)
  if handovers >= limit or not @allows(draft.open_hands, hand) { return }

  @write_open_hands(draft.open_hands, hand, edit merger.hands)
  @write_key(merger.hands, edit merger.key)
  keep_cheaper(edit merger.cheapest, merger.key, Branch { draft: index, hand, handovers })
}

fn keep_cheaper(edit cheapest: Map<List<u32>, Branch>, key: List<u32>, branch: Branch) {
  claim is_no_worse(cheapest, old cheapest)
  claim cheapest.get(key) is some(kept) and kept.handovers <= branch.handovers
  claim every other, kept in cheapest {
    (old cheapest).get(other) == kept or (other == key and kept == branch)
  }

  edit best = cheapest.get_or_insert(key, branch)
  if branch.handovers < best.handovers { best = branch }
}

pub fn Step.apply(self, drafts: [Draft], branch: Branch) -> Draft {
  claim result.open_hands == @hands_after(drafts[branch.draft].open_hands, branch.hand)
  claim result.handovers == branch.handovers

  draft = drafts[branch.draft]
  var open_hands = List<Hand>()
  @write_open_hands(draft.open_hands, branch.hand, edit open_hands)
  Draft {
    open_hands,
    handovers: branch.handovers,
    trail: Frozen.of(:then(draft.trail, branch.hand)),
  }
}

// Performers who hold nothing open are interchangeable, so it's enough to try one of them.
fn Step.performers_to_try(self, open_hands: [Hand]) -> Size {
  claim result == min(first_unused(open_hands) + 1, @performer_count)

  var unused = 0
  for hand in open_hands { unused = max(unused, hand.performer + 1) }

  min(unused + 1, @performer_count)
}

fn Step.allows(self, open_hands: [Hand], hand: Hand) -> Bool {
  claim result == @is_allowed(open_hands, hand)

  for slot, constraint in reverse @constraints {
    if not constraint.allows(open_hands[slot], hand) { return false }
  }

  true
}

fn Step.cost(self, open_hands: [Hand], hand: Hand) -> Int {
  claim result == @cost_of(open_hands, hand)

  if @previous_slot is some(slot) and open_hands[slot].performer != hand.performer { 1 } else { 0 }
}

fn Step.write_open_hands(self, before: [Hand], hand: Hand, edit after: List<Hand>) {
  claim after == @hands_after(before, hand)

  after.clear()
  after.reserve(@kept.size)
  for kept in @kept {
    after.push(if kept.slot < before.size { before[kept.slot] } else { hand })
  }
}

// The key names each performer by the first slot that they hold, so it doesn't say who is who.
fn Step.write_key(self, hands: [Hand], edit key: List<u32>) {
  claim @describes(key, hands)

  key.clear()
  for slot, hand in hands {
    invariant every done in 0..slot { is_first_slot(hands, key[done] / 2, hands[done].performer) }

    first = hands[..slot].find_where(other => other.performer == hand.performer) else slot
    is_right = @kept[slot].side_matters and hand.side is :right
    key.push(u32(2 * first + if is_right { 1 } else { 0 }))
  }
}
