// What a search tells the director, whichever search it is, and what it means for that to be true.
import ./booth { Place, can_be_played, has_everyone_once }
import ./checks { checked_lineups }
import ./cost { Cost }
import ./lineup { plan_of }
import ./pair_rules { Hand }
import ./proofs/agreement
import ./show { Show, Timeline }
import ./switching

// `undecided` means that the search stopped before it could tell.
pub type Outcome<T> = found(T) | impossible(DeadEnd) | undecided

// Whether every way to play the whole show has at least so many handovers.
pub spec fn needs_handovers(show: Show, timeline: Timeline, floor: Int) -> Bool {
  every rival: List<List<Place>> {
    not (can_be_played(show, rival) and rival.size == show.scenes.size)
      or floor <= pair_rules.handovers_in(
        timeline.appearances,
        plan_of(rival),
        0,
        timeline.appearances.size,
      )
  }
}

// Whether no way to play the whole show has fewer handovers, or as many with fewer switches.
pub spec fn nothing_beats(show: Show, timeline: Timeline, floor: Cost) -> Bool {
  every rival: List<List<Place>> {
    not (can_be_played(show, rival) and rival.size == show.scenes.size)
      or costs_at_least(timeline, rival, floor)
  }
}

pub spec fn costs_at_least(timeline: Timeline, lineups: [List<Place>], floor: Cost) -> Bool {
  floor.is_at_most(
    pair_rules.handovers_in(timeline.appearances, plan_of(lineups), 0, timeline.appearances.size),
    switching.all_switches(lineups),
  )
}

// The first scene that can't be reached.
pub data DeadEnd {
  scene: Size,
  cause: Cause,
  lead_up: List<List<Place>>,  // This plays every earlier scene, which shows that it's the first.
}

pub type Cause =
  | places                     // The show could be played through that scene with `switch 0s`.
  | changes(from_scene: Size)  // The scenes from this one to that one can't be played on their own.

// The hands and the orders are a plan for the earlier scenes, which is checked here.
pub fn DeadEnd.new(
  show: Show,
  scene: Size,
  cause: Cause,
  hands: [Hand],
  orders: [List<Place>] = [],
) -> DeadEnd {
  proved require scene < show.scenes.size, cannot_get_through(show, scene)
  proved require every order in orders { has_everyone_once(order, show.performers.size) }
  claim result.scene == scene and result.is_first(show)

  opening = show.opening(scene)
  lead_up = checked_lineups(opening, opening.timeline(), hands, orders)
  proof agreement.opening_plays_alike(show, opening, lead_up)
  DeadEnd { scene, cause, lead_up }
}

pub spec fn DeadEnd.is_first(self, show: Show) -> Bool {
  @scene < show.scenes.size
    and cannot_get_through(show, @scene)
    and @lead_up.size == @scene
    and can_be_played(show, @lead_up)
}

// Whether every way to play the show ends before this scene.
pub spec fn cannot_get_through(show: Show, scene: Int) -> Bool {
  every rival: List<List<Place>> { not can_be_played(show, rival) or rival.size <= scene }
}
