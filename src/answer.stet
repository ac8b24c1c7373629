// What it means for a plan to be the best, or for a scene to be out of reach.
import ./booth { Place, can_be_played }
import ./cost { Cost }
import ./lineup { plan_of }
import ./pair_rules
import ./show { Show, Timeline }
import ./switching

// Whether every way to play the whole show has at least so many handovers.
pub spec fn needs_handovers(show: Show, timeline: Timeline, floor: Int) -> Bool {
  every rival: List<List<Place>> {
    not (can_be_played(show, rival) and rival.size == show.scenes.size)
      or floor <= pair_rules.handovers_in(
        timeline.appearances,
        plan_of(rival),
        0,
        timeline.appearances.size,
      )
  }
}

// Whether no way to play the whole show has fewer handovers, or as many with fewer switches.
pub spec fn nothing_beats(show: Show, timeline: Timeline, floor: Cost) -> Bool {
  every rival: List<List<Place>> {
    not (can_be_played(show, rival) and rival.size == show.scenes.size)
      or costs_at_least(timeline, rival, floor)
  }
}

pub spec fn costs_at_least(timeline: Timeline, lineups: [List<Place>], floor: Cost) -> Bool {
  floor.is_at_most(
    pair_rules.handovers_in(timeline.appearances, plan_of(lineups), 0, timeline.appearances.size),
    switching.all_switches(lineups),
  )
}

// Whether every way to play the show ends before this scene.
pub spec fn cannot_get_through(show: Show, scene: Int) -> Bool {
  every rival: List<List<Place>> { not can_be_played(show, rival) or rival.size <= scene }
}
