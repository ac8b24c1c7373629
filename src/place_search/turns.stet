// Says who runs when. Any one way of searching may be quick on a show where another would never
// end, so the place search shares its time. Both of its stages go through the same three phases:
//
// 1. The solver takes longer and longer turns with a partner. That's the glove search while they
//    look for any plan, and the scout while they look for the best.
// 2. If places can't matter, the glove search's answer holds for the show, so it's taken over.
// 3. The solver has any time that's left.
import ../show { Show }
import ../time_left { TimeLeft }
import ./course { most_switches }

pub type Places = may_matter | cannot_matter

// Places can't matter if every break has time to get into any order, as it does with `switch 0s`.
pub fn places_in(show: Show) -> Places {
  needed = i128(most_switches(show.performers.size)) * (show.switch_time else 0)
  before_breaks = show.scenes.first_items(max(show.scenes.size - 1, 0))
  if before_breaks.all(scene => needed <= scene.break_after) { :cannot_matter } else { :may_matter }
}

// Whether the solver has to stop in the first phase. If places can't matter, the last of the time
// is kept for the glove search, so that the switch line costs the show no handovers and hides no
// dead end. It's the last, and not the first, since on a long show the solver is often the quicker.
pub table must_give_way(places: Places, time_left: TimeLeft) -> Bool {
  _              | :plenty  => false
  :may_matter    | :little  => false
  :cannot_matter | :little  => true
  _              | :nothing => true
}

// One of the solver's turns. It's counted in steps and not in seconds, so that a show that's
// settled early gets the same answer on every machine.
pub type Turn { steps_left: Int }

// The solver gets this many steps for each partial plan that its partner may have kept. Only the
// solver can settle every show, so it should have most of the time, and this gives it about four to
// ten times the scout's. Another number could change which of several best plans is found first.
const steps_per_partial_plan = 16

// In its own turn the partner kept up to `width` partial plans, at about each place of each scene.
pub fn Turn.new(show: Show, width: Size) -> Turn {
  Turn { steps_left: steps_per_partial_plan * width * show.scenes.size * show.performers.size }
}

// Counts a step.
pub fn Turn.is_over(edit self) -> Bool {
  @steps_left -= 1
  @steps_left < 0
}
