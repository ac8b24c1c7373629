// Why a sweep's floor is true. At each point, every rival plan is either mirrored by a draft that
// has cost no more so far, or has at least the floor's handovers in all.
part of sweep

pub spec fn Sweep.has_true_floors(self, timeline: Timeline) -> Bool {
  match @aim {
    :any_plan => true
    :fewer_handovers(_, floors) => are_floors(timeline, @end, floors)
  }
}

pub spec fn are_floors(timeline: Timeline, end: Int, floors: [Int]) -> Bool {
  floors.size == end + 1 and every at, floor in floors { is_floor(timeline, at, end, floor) }
}

// The rival's handovers from the start of the sweep until `end`, if the sweep counts them.
spec fn Sweep.count(self, timeline: Timeline, rival: [Hand], end: Int) -> Int {
  if @aim is :any_plan {
    0
  } else {
    pair_rules.handovers_in(timeline.appearances, rival, @start, end)
  }
}

spec fn Sweep.is_well_formed(self, timeline: Timeline, front: Front, next: Int) -> Bool {
  front.floor <= @aim.ceiling()
    and (every at in front.open { @start <= at < next })
    and every draft in front.drafts {
      every hand in draft.open_hands { hand.performer < timeline.performer_count }
    }
}

spec fn Sweep.accounts_for(
  self,
  timeline: Timeline,
  reaches: [Reach],
  front: Front,
  next: Int,
  rival: [Hand],
) -> Bool {
  front.floor <= @count(timeline, rival, @end) or any draft in front.drafts {
    draft.handovers <= @count(timeline, rival, next)
      and step.mirrors(draft.open_hands, rival, reaches, front.open, next)
  }
}

spec fn Sweep.is_sound(
  self,
  timeline: Timeline,
  reaches: [Reach],
  front: Front,
  next: Int,
) -> Bool {
  @is_well_formed(timeline, front, next) and every rival: List<Hand> {
    not (works(timeline, rival) and rival.size >= @end)
      or @accounts_for(timeline, reaches, front, next, rival)
  }
}

spec fn is_kept_or_floored(
  next_step: Step,
  before: Front,
  after: Front,
  branch: Branch,
  still_to_come: Int,
) -> Bool {
  after.floor <= branch.handovers + still_to_come
    or (branch.draft < before.drafts.size and any draft in after.drafts {
      draft.handovers == branch.handovers
        and draft.open_hands
          == next_step.hands_after(before.drafts[branch.draft].open_hands, branch.hand)
    })
}

proof fn rival_stays_accounted_for(
  sweep: Sweep,
  timeline: Timeline,
  reaches: [Reach],
  before: Front,
  next: Size,
  next_step: Step,
  branches: [Branch],
  after: Front,
  rival: List<Hand>,
) {
  require step.are_reaches_of(reaches, timeline.appearances), sweep.has_true_floors(timeline)
  require sweep.start <= next < sweep.end, sweep.is_sound(timeline, reaches, before, next)
  require next_step.is_for(timeline, reaches, before.open, next)
  require sweep.aim is not :any_plan or next_step.previous_slot is none
  require next_step.misses_nothing(
    before.drafts,
    sweep.aim.ceiling() - sweep.aim.floor_from(next + 1),
    branches,
  )
  require every branch in branches {
    is_kept_or_floored(next_step, before, after, branch, sweep.aim.floor_from(next + 1))
  }

  require after.open == next_step.open_after(), after.floor <= before.floor
  require works(timeline, rival), rival.size >= sweep.end
  claim sweep.accounts_for(timeline, reaches, after, next + 1, rival)

  total = sweep.count(timeline, rival, sweep.end)
  if before.floor <= total { return }

  so_far = sweep.count(timeline, rival, next + 1)
  still_to_come = sweep.aim.floor_from(next + 1)
  pair_rules.split_handovers(timeline.appearances, rival, sweep.start, next + 1, sweep.end)

  // So the branch that mirrors the rival is under the limit, and if it's dropped the floor falls.
  prove so_far + still_to_come <= total

  draft = before.drafts.first_where(each => {
    each.handovers <= sweep.count(timeline, rival, next)
      and step.mirrors(each.open_hands, rival, reaches, before.open, next)
  }) else return

  limit = sweep.aim.ceiling() - still_to_come
  step.some_branch_mirrors(
    timeline, reaches, before.open, next, next_step, before.drafts, limit, branches, draft, rival,
    so_far,
  )
}
