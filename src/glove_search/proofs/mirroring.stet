// Why the search misses nothing. Take any plan that works, and call it the rival. If a draft
// mirrors the rival before a step, some branch mirrors it afterward, and adds no handover that
// the rival doesn't.
part of step

spec fn ignores_sides(appearances: [Appearance], earlier: Int, later: Int) -> Bool {
  first = appearances.get(earlier) else return false
  second = appearances.get(later) else return false
  if first.scene == second.scene {
    second.place != first.place + 1 and first.place != second.place + 1
  } else {
    pair_rules.is_off_in_time(first, second) or pair_rules.is_off_in_time(second, first)
  }
}

spec fn is_side_forgotten_after(appearances: [Appearance], earlier: Int, last: Int) -> Bool {
  every later in earlier + 1..appearances.size {
    later <= last or ignores_sides(appearances, earlier, later)
  }
}

pub spec fn are_reaches_of(reaches: [Reach], appearances: [Appearance]) -> Bool {
  reaches.size == appearances.size and every earlier, reach in reaches {
    is_side_forgotten_after(appearances, earlier, reach.side)
  }
}

pub spec fn Step.is_for(
  self,
  timeline: Timeline,
  reaches: [Reach],
  open: [Size],
  next: Int,
) -> Bool {
  @performer_count == timeline.performer_count
    and @constraints.size == open.size
    and (every slot, constraint in @constraints {
      constraint.says_when_pair_works(timeline.appearances, open[slot], next)
    })
    and (if @previous_slot is some(slot) {
      slot < open.size and pair_rules.is_next_appearance(timeline.appearances, open[slot], next)
    } else {
      true
    })
    and every kept in @kept {
      kept.appearance == (if kept.slot < open.size { open[kept.slot] } else { next })
        and kept.appearance < reaches.size
        and kept.side_matters == (reaches[kept.appearance].side > next)
    }
}

// Whether the open hands are the rival's, apart from who is who and sides that no longer matter.
pub spec fn mirrors(
  hands: [Hand],
  rival: [Hand],
  reaches: [Reach],
  open: [Size],
  next: Int,
) -> Bool {
  hands.size == open.size
    and (every at in open { at < next and at < rival.size and at < reaches.size })
    and (every i in 0..open.size {
      reaches[open[i]].side < next or hands[i].side == rival[open[i]].side
    })
    and every i in 0..open.size {
      every j in 0..open.size {
        (hands[i].performer == hands[j].performer)
          == (rival[open[i]].performer == rival[open[j]].performer)
      }
    }
}

// Whether the performer holds just those open appearances that the rival's next performer does.
spec fn is_counterpart(
  performer: Int,
  hands: [Hand],
  rival: [Hand],
  open: [Size],
  next: Int,
) -> Bool {
  hands.size == open.size and 0 <= next < rival.size and every slot, at in open {
    at < rival.size
      and (hands[slot].performer == performer) == (rival[at].performer == rival[next].performer)
  }
}

// The rival's name for one of the draft's performers, or -1 if they hold nothing open.
spec fn rival_name(performer: Int, hands: [Hand], rival: [Hand], open: [Size]) -> Int {
  slot = hands.find_where(hand => hand.performer == performer) else return -1
  at = open.get(slot) else return -1
  hand = rival.get(at) else return -1
  hand.performer
}

proof fn has_counterpart(
  hands: [Hand],
  rival: [Hand],
  reaches: [Reach],
  open: [Size],
  next: Size,
  count: Size,
) {
  require mirrors(hands, rival, reaches, open, next), next < rival.size
  require every hand in hands { hand.performer < count }
  require every hand in rival { hand.performer < count }
  claim any performer in 0..count {
    performer <= first_unused(hands) and is_counterpart(performer, hands, rival, open, next)
  }

  everyone = range_list(0, count)
  if open.find_where(at => rival[at].performer == rival[next].performer) is some(slot) {
    prove is_counterpart(hands[slot].performer, hands, rival, open, next)
  } else if first_unused(hands) < count {
    prove is_counterpart(first_unused(hands), hands, rival, open, next)
  } else if everyone.find_where(each => rival_name(each, hands, rival, open) < 0) is some(idle) {
    // A performer who holds nothing open can stand for the rival's, who doesn't either.
    prove is_counterpart(idle, hands, rival, open, next)
  } else {
    // If all the draft's performers are busy then so are the rival's, which the first case covered.
    pigeonhole_in_range(everyone, each => rival_name(each, hands, rival, open), 0, count)
  }
}

pub proof fn some_branch_mirrors(
  timeline: Timeline,
  reaches: [Reach],
  open: [Size],
  next: Size,
  step: Step,
  drafts: [Draft],
  limit: Int,
  branches: [Branch],
  draft: Draft,
  rival: [Hand],
  rival_count: Int,
) {
  require are_reaches_of(reaches, timeline.appearances), step.is_for(timeline, reaches, open, next)
  require step.misses_nothing(drafts, limit, branches), drafts.has(draft)
  require every hand in draft.open_hands { hand.performer < timeline.performer_count }
  require pair_rules.works(timeline, rival), next < rival.size
  require mirrors(draft.open_hands, rival, reaches, open, next)
  require draft.handovers + step.cost_of(open.map(at => rival[at]), rival[next])
    <= rival_count
    < limit
  claim any branch in branches {
    branch.draft < drafts.size
      and branch.handovers <= rival_count
      and mirrors(
        step.hands_after(drafts[branch.draft].open_hands, branch.hand),
        rival,
        reaches,
        step.open_after(),
        next + 1,
      )
  }

  hands = draft.open_hands
  has_counterpart(hands, rival, reaches, open, next, timeline.performer_count)
  performer = range_list(0, timeline.performer_count).find_where(each => {
    each <= first_unused(hands) and is_counterpart(each, hands, rival, open, next)
  }) else return

  hand = Hand { performer, side: rival[next].side }

  prove step.is_worth_trying(draft, hand, limit)
  prove mirrors(step.hands_after(hands, hand), rival, reaches, step.open_after(), next + 1)
  branch = branches.first_where(each => step.stands_in_for(drafts, each, draft, hand)) else return
  prove mirrors(
    step.hands_after(drafts[branch.draft].open_hands, branch.hand),
    rival,
    reaches,
    step.open_after(),
    next + 1,
  )
}

pub spec fn Step.open_after(self) -> [Size] { @kept.map(kept => kept.appearance) }
