// Improves a plan until it's shown to be the best, or the search has to stop.
import ./rules { Hand, works }
import ./show { Timeline }
import ./step
import ./sweep { Sweep }

pub data Plan {
  hands: List<Hand>,
  handovers: Int,
  floor: Int,  // No plan that works has fewer handovers than this.
}

pub fn Plan.is_best(self) -> Bool { @handovers <= @floor }

pub fn improve(timeline: Timeline, take first: List<Hand>, should_stop: fn() -> Bool) -> Plan {
  end = timeline.appearances.size
  reaches = step.reaches_of(timeline.appearances)
  floors = List.filled(end + 1, 0)
  var plan = checked_plan(timeline, first, 0)
  for width in sweep.widths {
    if plan.is_best() { break }
    whole_show = Sweep { start: 0, end, width, aim: :fewer_handovers(plan.handovers, floors) }
    found = whole_show.run(timeline, reaches, should_stop) else break
    plan.floor = max(plan.floor, found.floor)
    if found.handovers < plan.handovers { plan = checked_plan(timeline, found.hands, plan.floor) }
  }

  plan
}

fn checked_plan(timeline: Timeline, take hands: List<Hand>, floor: Int) -> Plan {
  if hands.size != timeline.appearances.size or not rules.is_workable(timeline, hands) {
    panic("the search broke a rule")
  }

  Plan { handovers: rules.count_handovers(timeline.appearances, hands), hands, floor }
}
