// Why the order of the search makes no difference to its answer. Any plan for the show is also one
// for an agenda, and has no more handovers there.
part of agenda

pub spec fn Agenda.is_for(self, whole: Timeline, start: Int, end: Int) -> Bool {
  is_fair_order(@order, whole.appearances, start, end)
    and @timeline.performer_count == whole.performer_count
    and @timeline.appearances.size == @order.size
    and every turn, at in @order { @timeline.appearances[turn] == whole.appearances[at] }
}

// Whether it has each of start..end once, and keeps each puppet's own appearances in order.
spec fn is_fair_order(order: [Size], appearances: [Appearance], start: Int, end: Int) -> Bool {
  end <= appearances.size
    and order.size == end - start
    and (every at in order { start <= at < end })
    and (every at in start..end {
      any each in order { each == at }
    })
    and every later, second in order {
      every earlier in 0..later {
        appearances[order[earlier]].puppet != appearances[second].puppet or order[earlier] < second
      }
    }
}

spec fn Agenda.reordered(self, rival: [Hand]) -> [Hand] {
  @order.map(at => rival.get(at) else Hand { performer: 0, side: :left })
}

proof fn plan_still_works(agenda: Agenda, whole: Timeline, start: Int, end: Int, rival: [Hand]) {
  require agenda.is_for(whole, start, end), pair_rules.works(whole, rival), rival.size >= end
  claim pair_rules.works(agenda.timeline, agenda.reordered(rival))
}

pub proof fn dead_end_carries_over(agenda: Agenda, whole: Timeline, start: Int, end: Int) {
  require agenda.is_for(whole, start, end)
  require every rival: List<Hand> {
    if pair_rules.works(agenda.timeline, rival) { rival.size < end - start }
  }

  claim every rival: List<Hand> {
    if pair_rules.works(whole, rival) { rival.size < end }
  } by {
    if rival.size >= end { plan_still_works(agenda, whole, start, end, rival) }
  }
}

pub proof fn floor_carries_over(agenda: Agenda, whole: Timeline, end: Int, floor: Int) {
  require agenda.is_for(whole, 0, end), pair_rules.is_floor(agenda.timeline, 0, end, floor)
  claim pair_rules.is_floor(whole, 0, end, floor)

  prove every rival: List<Hand> {
    if pair_rules.works(whole, rival) and rival.size >= end {
      floor <= pair_rules.handovers_in(whole.appearances, rival, 0, end)
    }
  } by {
    plan_still_works(agenda, whole, 0, end, rival)
    no_more_handovers(agenda, whole, end, rival, end)
  }
}

// Each handover in the agenda's first turns is a different one of the show's.
proof fn no_more_handovers(agenda: Agenda, whole: Timeline, end: Int, rival: [Hand], turns: Int) {
  require agenda.is_for(whole, 0, end), rival.size >= end, 0 <= turns <= end
  claim pair_rules.handovers_in(agenda.timeline.appearances, agenda.reordered(rival), 0, turns)
    <= range_list(0, end).count(at => {
      agenda.order[..turns].has(at) and pair_rules.is_handed_over(whole.appearances, rival, 0, at)
    })

  decreases turns

  if turns == 0 { return }
  last = turns - 1
  no_more_handovers(agenda, whole, end, rival, last)
  handover_is_real(agenda, whole, end, rival, last)
  count_differs_at(
    range_list(0, end),
    agenda.order[last],
    at => agenda.order[..last].has(at)
      and pair_rules.is_handed_over(whole.appearances, rival, 0, at),
    at => agenda.order[..turns].has(at)
      and pair_rules.is_handed_over(whole.appearances, rival, 0, at),
  )
}

proof fn handover_is_real(agenda: Agenda, whole: Timeline, end: Int, rival: [Hand], turn: Int) {
  require agenda.is_for(whole, 0, end), rival.size >= end, 0 <= turn < end
  claim if pair_rules.is_handed_over(
    agenda.timeline.appearances,
    agenda.reordered(rival),
    0,
    turn,
  ) {
    pair_rules.is_handed_over(whole.appearances, rival, 0, agenda.order[turn])
  }
}
