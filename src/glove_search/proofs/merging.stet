// The terms in which a step claims that merging branches loses nothing.
part of step

pub spec fn Step.hands_after(self, before: [Hand], hand: Hand) -> [Hand] {
  @kept.map(kept => before.get(kept.slot) else hand)
}

spec fn Step.cost_of(self, open_hands: [Hand], hand: Hand) -> Int {
  if @previous_slot is some(slot)
      and slot < open_hands.size
      and open_hands[slot].performer != hand.performer {
    1
  } else {
    0
  }
}

spec fn Step.is_allowed(self, open_hands: [Hand], hand: Hand) -> Bool {
  every slot, constraint in @constraints {
    slot < open_hands.size and constraint.allows(open_hands[slot], hand)
  }
}

spec fn first_unused(hands: [Hand]) -> Int {
  claim result >= 0
  claim every hand in hands { hand.performer < result }

  last = hands.last() else return 0
  max(first_unused(hands[..hands.size - 1]), last.performer + 1)
}

spec fn Step.is_worth_trying(self, draft: Draft, hand: Hand, limit: Int) -> Bool {
  hand.performer < @performer_count
    and hand.performer <= first_unused(draft.open_hands)
    and @is_allowed(draft.open_hands, hand)
    and draft.handovers + @cost_of(draft.open_hands, hand) < limit
}

// Whether two lists of open hands differ only in who is who, and in sides that no longer matter.
spec fn Step.is_same_state(self, a: [Hand], b: [Hand]) -> Bool {
  a.size == b.size
    and a.size <= @kept.size
    and (every i in 0..a.size { not @kept[i].side_matters or a[i].side == b[i].side })
    and every i in 0..a.size {
      every j in 0..a.size {
        (a[i].performer == a[j].performer) == (b[i].performer == b[j].performer)
      }
    }
}

// Whether the branch is as good as giving this draft this hand.
spec fn Step.stands_in_for(
  self,
  drafts: [Draft],
  branch: Branch,
  draft: Draft,
  hand: Hand,
) -> Bool {
  branch.draft < drafts.size
    and branch.handovers <= draft.handovers + @cost_of(draft.open_hands, hand)
    and @is_same_state(
      @hands_after(drafts[branch.draft].open_hands, branch.hand),
      @hands_after(draft.open_hands, hand),
    )
}

// Whatever could be tried, one of the branches reaches that state as cheaply.
pub spec fn Step.misses_nothing(self, drafts: [Draft], limit: Int, branches: [Branch]) -> Bool {
  every draft in drafts {
    every hand: Hand {
      not @is_worth_trying(draft, hand, limit)
        or any branch in branches { @stands_in_for(drafts, branch, draft, hand) }
    }
  }
}

spec fn is_first_slot(hands: [Hand], slot: Int, performer: Int) -> Bool {
  0 <= slot < hands.size
    and hands[slot].performer == performer
    and every earlier in 0..slot { hands[earlier].performer != performer }
}

spec fn Step.describes(self, key: [u32], hands: [Hand]) -> Bool {
  opaque
  key.size == hands.size
    and key.size <= @kept.size
    and (every i in 0..key.size {
      (key[i] % 2 == 1) == (@kept[i].side_matters and hands[i].side is :right)
    })
    and every i in 0..key.size {
      every j in 0..key.size {
        (key[i] / 2 == key[j] / 2) == (hands[i].performer == hands[j].performer)
      }
    }
}

proof fn one_key_means_one_state(step: Step, key: [u32], a: [Hand], b: [Hand]) {
  about step.describes(key, a), step.describes(key, b)
  claim if step.describes(key, a) and step.describes(key, b) { step.is_same_state(a, b) }
}

spec fn Step.is_filed_right(self, drafts: [Draft], cheapest: Map<List<u32>, Branch>) -> Bool {
  every key, branch in cheapest {
    branch.draft < drafts.size
      and branch.hand.performer < @performer_count
      and @describes(key, @hands_after(drafts[branch.draft].open_hands, branch.hand))
  }
}

spec fn is_no_worse(after: Map<List<u32>, Branch>, before: Map<List<u32>, Branch>) -> Bool {
  every key, branch in before {
    after.get(key) is some(kept) and kept.handovers <= branch.handovers
  }
}

spec fn Step.has_tried_hand(
  self,
  cheapest: Map<List<u32>, Branch>,
  draft: Draft,
  hand: Hand,
  limit: Int,
) -> Bool {
  not @is_worth_trying(draft, hand, limit) or any key, branch in cheapest {
    @describes(key, @hands_after(draft.open_hands, hand))
      and branch.handovers <= draft.handovers + @cost_of(draft.open_hands, hand)
  }
}

spec fn Step.has_tried(self, cheapest: Map<List<u32>, Branch>, draft: Draft, limit: Int) -> Bool {
  every hand: Hand { @has_tried_hand(cheapest, draft, hand, limit) }
}

proof fn tried_stays_tried(
  step: Step,
  after: Map<List<u32>, Branch>,
  before: Map<List<u32>, Branch>,
  draft: Draft,
  hand: Hand,
  limit: Int,
) {
  about is_no_worse(after, before), step.has_tried_hand(after, draft, hand, limit)
  claim if is_no_worse(after, before) and step.has_tried_hand(before, draft, hand, limit) {
    step.has_tried_hand(after, draft, hand, limit)
  }
}
