// Looks for a cheap plan quickly, by keeping only the cheapest positions after each place. It
// proves nothing, but leaves a good plan to print if the solver runs out of time.
import ../cost { Cost }
import ../trail { Trail }
import ./course { Course }
import ./position { Choice, Position }

// The cheapest way that was found to a position.
data Lead { cost: Cost = Cost {}, trail: Frozen<Trail<Choice>> = Frozen.of(:empty) }

// Returns none if it finds no plan below the limit, or was told to stop.
pub fn plan_below(
  course: Course,
  limit: Cost,
  width: Size,
  should_stop: fn() -> Bool,
) -> List<Choice>? {
  var leads: List<(Position, Lead)> = [(Position {}, Lead {})]
  while not (try leads.first()).0.is_end(course) {
    var next = Map<Position, Lead>()
    for (position, lead) in leads {
      if should_stop() { return none }
      follow(course, position, lead, limit, edit next)
    }

    leads = cheapest(course, next, width)
  }

  trail.unwind(leads[0].1.trail)
}

fn follow(
  course: Course,
  position: Position,
  lead: Lead,
  limit: Cost,
  edit next: Map<Position, Lead>,
) {
  for number in 0..position.choice_count(course) {
    choice = position.choice(number)
    cost = lead.cost.plus(position.price(course, choice) else continue)
    if not cost.is_below(limit) { continue }

    edit best = next.get_or_insert(position.after(course, choice), Lead { ..lead, cost: limit })
    if cost.is_below(best.cost) {
      best = Lead { cost, trail: Frozen.of(:then(lead.trail, choice)) }
    }
  }
}

fn cheapest(course: Course, leads: Map<Position, Lead>, width: Size) -> List<(Position, Lead)> {
  var order = List.filled_by(leads.size, at => at), kept = List<(Position, Lead)>()
  order.sort_by(at => (leads.value_at(at).cost.handovers, leads.value_at(at).cost.switches))
  for at in order {
    if kept.size == width { break }
    if not leads.key_at(at).is_stuck(course) { kept.push((leads.key_at(at), leads.value_at(at))) }
  }

  kept
}
