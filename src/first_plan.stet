// Finds some plan that works, or the first scene that no plan reaches. Ignoring handovers leaves
// far fewer drafts to tell apart, so this is quick even where finding the best plan isn't.
import ./rules { Hand, works }
import ./show { Appearance, Timeline }
import ./step { Reach }
import ./sweep { Sweep }

pub type Outcome = found(List<Hand>) | impossible(DeadEnd) | undecided

pub data DeadEnd {
  scene: Size,
  from_scene: Size,     // The scenes from this one to that one can't be played even on their own.
  lead_up: List<Hand>,  // This is a plan for every earlier scene, which shows that it's the first.
}

pub fn find(timeline: Timeline, should_stop: fn() -> Bool) -> Outcome {
  claim if result is :found(hands) {
    hands.size == timeline.appearances.size and works(timeline, hands)
  }

  // No plan gets through the scene that's named, and some plan gets as far as it.
  claim if result is :impossible(dead_end) {
    stops_every_plan(timeline, dead_end.scene) and dead_end.is_reached(timeline)
  }

  appearances = timeline.appearances
  reaches = step.reaches_of(appearances)
  for width in sweep.widths {
    whole_show = Sweep { start: 0, end: appearances.size, width, aim: :any_plan }
    found = whole_show.run(timeline, reaches, should_stop) else break
    if not rules.is_workable(timeline, found.hands) { panic("the search broke a rule") }
    if found.hands.size == appearances.size { return :found(found.hands) }

    scene = appearances[found.hands.size].scene
    if start_of_trouble(timeline, reaches, scene, width, should_stop) is some(from_scene) {
      return :impossible(DeadEnd { scene, from_scene, lead_up: found.hands })
    }
  }

  :undecided
}

pub spec fn DeadEnd.is_reached(self, timeline: Timeline) -> Bool {
  works(timeline, @lead_up) and timeline.appearances.get(@lead_up.size)?.scene == @scene
}

// Whether every plan that works leaves out an appearance in this scene or an earlier one.
pub spec fn stops_every_plan(timeline: Timeline, scene: Int) -> Bool {
  every rival: List<Hand> {
    not works(timeline, rival)
      or (timeline.appearances.get(rival.size) is some(left_out) and left_out.scene <= scene)
  }
}

// Looks for a run of scenes that ends with this one and has no plan, and returns its first scene.
// Short runs go first, since they're quicker to rule out and tell the director more.
fn start_of_trouble(
  timeline: Timeline,
  reaches: [Reach],
  scene: Size,
  width: Size,
  should_stop: fn() -> Bool,
) -> Size? {
  proved require step.are_reaches_of(reaches, timeline.appearances)
  claim result is none or stops_every_plan(timeline, scene)

  end = timeline.first_appearance(scene + 1)
  var from_scene = scene
  loop {
    stretch = Sweep { start: timeline.first_appearance(from_scene), end, width, aim: :any_plan }
    found = try stretch.run(timeline, reaches, should_stop)
    if found.floor > 0 { return from_scene }
    if from_scene == 0 { return none }
    from_scene = max(from_scene - 1 - (scene - from_scene) / 4, 0)
  }
}
