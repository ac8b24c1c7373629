// Finds some plan that works, or the first scene that no plan reaches. Ignoring handovers leaves
// far fewer drafts to tell apart, so this is quick even where finding the best plan isn't.
import ../answer { DeadEnd, Outcome }
import ../checks { check_hands }
import ../pair_rules { Hand, works }
import ../proofs/agreement
import ../show { Show, Timeline }
import ../steady
import ./agenda { Agenda }
import ./step
import ./sweep { Findings, Sweep }

// A sweep this wide is struggling, so it's worth asking whether any glove has to be changed at all.
const slow_width = 1024

pub fn find(show: Show, timeline: Timeline, should_stop: fn() -> Bool) -> Outcome<List<Hand>> {
  proved require timeline.is_of(show), show.switch_time is none
  claim if result is :found(hands) {
    hands.size == timeline.appearances.size and works(timeline, hands)
  }

  // No plan gets through the scene that's named, and some plan gets as far as it.
  claim if result is :impossible(dead_end) {
    stops_every_plan(timeline, dead_end.scene) and dead_end.is_first(show)
  }

  for width in sweep.widths {
    outcome = find_at_width(show, timeline, width, should_stop) else break
    if outcome is not :undecided { return outcome }
  }

  :undecided
}

// Returns none if it was told to stop.
pub fn find_at_width(
  show: Show,
  timeline: Timeline,
  width: Size,
  should_stop: fn() -> Bool,
) -> Outcome<List<Hand>>? {
  proved require timeline.is_of(show), show.switch_time is none
  claim if result is some(:found(hands)) {
    hands.size == timeline.appearances.size and works(timeline, hands)
  }

  claim if result is some(:impossible(dead_end)) {
    stops_every_plan(timeline, dead_end.scene) and dead_end.is_first(show)
  }

  var hands = try plan_for_first_scenes(timeline, width, should_stop)
  if width >= slow_width and hands.size < timeline.appearances.size {
    unchanging = steady.hands(timeline)
    if unchanging.size > hands.size { hands = unchanging }
  }

  if hands.size == timeline.appearances.size {
    check_hands(timeline, hands)
    return :found(hands)
  }

  scene = timeline.appearances[hands.size].scene
  from_scene = start_of_trouble(timeline, scene, width, should_stop) else return :undecided
  proof agreement.dead_end_holds(show, timeline, scene)
  :impossible(DeadEnd(show, scene, :changes(from_scene), hands))
}

// Returns a plan for as many scenes as a sweep this wide can manage, or none if it was told to
// stop.
fn plan_for_first_scenes(
  timeline: Timeline,
  width: Size,
  should_stop: fn() -> Bool,
) -> List<Hand>? {
  var end = timeline.appearances.size
  loop {
    opening = Agenda(timeline, 0, end)
    found = try sweep_for_any_plan(opening.timeline, width, should_stop)
    if found.hands.size == end { return opening.in_show_order(found.hands) }

    // The sweep may have been stopped by a puppet that goes on early, for a later scene. So the
    // next one leaves out the latest scene that it had anything from.
    tried = opening.timeline.appearances[..found.hands.size + 1]
    latest = tried.map(each => each.scene).max() else panic("it tried at least one")
    end = timeline.first_appearance(latest)
  }
}

fn sweep_for_any_plan(timeline: Timeline, width: Size, should_stop: fn() -> Bool) -> Findings? {
  claim if result is some(found) and found.floor > 0 {
    every rival: List<Hand> {
      if works(timeline, rival) { rival.size < timeline.appearances.size }
    }
  }

  Sweep { start: 0, end: timeline.appearances.size, width, aim: :any_plan }.run(
    timeline,
    step.reaches_of(timeline.appearances),
    should_stop,
  )
}

// Whether every plan that works leaves out an appearance in this scene or an earlier one.
pub spec fn stops_every_plan(timeline: Timeline, scene: Int) -> Bool {
  every rival: List<Hand> {
    not works(timeline, rival)
      or (timeline.appearances.get(rival.size) is some(left_out) and left_out.scene <= scene)
  }
}

// Each run is one scene longer than the last, and one more for every so many scenes that it has
// gone back. So every short run is tried, while a cause that's far back takes few sweeps to reach,
// and is overshot by no more than a quarter.
const run_growth = 4

// Looks for a run of scenes that ends with this one and has no plan, and returns its first scene.
// Short runs go first, since they're quicker to rule out and tell the director more.
fn start_of_trouble(
  timeline: Timeline,
  scene: Size,
  width: Size,
  should_stop: fn() -> Bool,
) -> Size? {
  claim result is none or stops_every_plan(timeline, scene)

  end = timeline.first_appearance(scene + 1)
  var from_scene = scene
  loop {
    start = timeline.first_appearance(from_scene)
    stretch = Agenda(timeline, start, end)
    found = try sweep_for_any_plan(stretch.timeline, width, should_stop)
    if found.floor > 0 {
      proof agenda.dead_end_carries_over(stretch, timeline, start, end)
      return from_scene
    }

    if from_scene == 0 { return none }
    from_scene = max(from_scene - 1 - (scene - from_scene) / run_growth, 0)
  }
}
