// What a search tells the director, whichever search it is, and what it means for that to be true.
import ./booth { Place, can_be_played, has_everyone_once }
import ./checks { checked_lineups }
import ./cost { Cost }
import ./lineup { plan_of, play_the_plan, resting_never_move }
import ./pair_rules { Hand, handovers_in, works }
import ./proofs/agreement
import ./show { Show, Timeline }
import ./switching

// `undecided` means that the search stopped before it could tell.
pub type Outcome<T> = found(T) | impossible(DeadEnd) | undecided

pub type Answer = Outcome<Plan>

pub spec fn is_true_of(answer: Answer, show: Show, timeline: Timeline) -> Bool {
  match answer {
    :found(plan) =>
      plan.is_whole_and_counted(show, timeline) and nothing_beats(show, timeline, plan.floor)
    :impossible(dead_end) => dead_end.is_first(show)
    :undecided => true
  }
}

// A way to play the whole show.
pub data Plan {
  hands: List<Hand>,           // There's one for each of the timeline's appearances.
  lineups: List<List<Place>>,  // There's one for each scene.
  cost: Cost,                  // Switches are only counted if the show has a switch line.
  floor: Cost,                 // No way to play the show costs less than this.
}

// Checks and counts what a search has found. With a switch line, the orders say where those with
// nothing on stage stand.
pub fn Plan.new(
  show: Show,
  timeline: Timeline,
  take hands: List<Hand>,
  floor: Cost,
  orders: [List<Place>] = [],
) -> Plan {
  proved require timeline.is_of(show), show.switch_time is not none or orders.is_empty()
  proved require every order in orders { has_everyone_once(order, show.performers.size) }
  claim result.is_whole_and_counted(show, timeline) and result.floor == floor

  lineups = checked_lineups(show, timeline, hands, orders)
  cost = Cost {
    handovers: pair_rules.count_handovers(timeline.appearances, hands),
    switches: if show.switch_time is none { 0 } else { switching.count_switches(lineups) },
  }

  Plan { hands, lineups, cost, floor }
}

pub spec fn Plan.is_whole_and_counted(self, show: Show, timeline: Timeline) -> Bool {
  works(timeline, @hands)
    and play_the_plan(show, timeline, @hands, @lineups)
    and @cost.handovers == handovers_in(timeline.appearances, @hands, 0, @hands.size)
    and if show.switch_time is none {
      @cost.switches == 0 and resting_never_move(@lineups)
    } else {
      @cost.switches == switching.all_switches(@lineups)
    }
}

// Whether no way to play the whole show has fewer handovers, or as many with fewer switches.
pub spec fn nothing_beats(show: Show, timeline: Timeline, floor: Cost) -> Bool {
  every rival: List<List<Place>> {
    not (can_be_played(show, rival) and rival.size == show.scenes.size)
      or costs_at_least(timeline, rival, floor)
  }
}

pub spec fn costs_at_least(timeline: Timeline, lineups: [List<Place>], floor: Cost) -> Bool {
  floor.is_at_most(
    handovers_in(timeline.appearances, plan_of(lineups), 0, timeline.appearances.size),
    switching.all_switches(lineups),
  )
}

// The first scene that can't be reached.
pub data DeadEnd {
  scene: Size,
  cause: Cause,
  lead_up: List<List<Place>>,  // This plays every earlier scene, which shows that it's the first.
}

pub type Cause =
  | places                     // The show could be played through that scene with `switch 0s`.
  | changes(from_scene: Size)  // The scenes from this one to that one can't be played on their own.

// The hands and the orders are a plan for the earlier scenes, which is checked here.
pub fn DeadEnd.new(
  show: Show,
  scene: Size,
  cause: Cause,
  hands: [Hand],
  orders: [List<Place>] = [],
) -> DeadEnd {
  proved require scene < show.scenes.size, cannot_get_through(show, scene)
  proved require every order in orders { has_everyone_once(order, show.performers.size) }
  claim result.scene == scene and result.is_first(show)

  opening = show.opening(scene)
  lead_up = checked_lineups(opening, opening.timeline(), hands, orders)
  proof agreement.opening_plays_alike(show, opening, lead_up)
  DeadEnd { scene, cause, lead_up }
}

pub spec fn DeadEnd.is_first(self, show: Show) -> Bool {
  @scene < show.scenes.size
    and cannot_get_through(show, @scene)
    and @lead_up.size == @scene
    and can_be_played(show, @lead_up)
}

// Whether every way to play the show ends before this scene.
pub spec fn cannot_get_through(show: Show, scene: Int) -> Bool {
  every rival: List<List<Place>> { not can_be_played(show, rival) or rival.size <= scene }
}
