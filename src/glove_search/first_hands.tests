import ../model
import ../show_file
import ../show_text { puppet_lines }
import ../time_left { take_step }

fn outcome_of(scenes: Str, stop: Bool = false) -> Outcome<List<Hand>> {
  puppets = puppet_lines("A B C")
  show = show_file.parse("performers Ann\n{puppets}\n{scenes}")
  find(show, show.timeline(), () => stop)
}

test "a scene with more puppets than hands is a dead end by itself" {
  expect outcome_of("scene 0, 1m:\nscene 1, 1m: A\nscene 2, 1m: A, B, C\nscene 3, 1m: C, B, A")
    is :impossible(DeadEnd { scene: 2, cause: :changes(2), .. })
  expect outcome_of("scene 0, 1m: A, B, C")
    is :impossible(DeadEnd { scene: 0, cause: :changes(0), .. })
}

test "a dead end can have its cause many scenes back" {
  // A starts on the left hand, and never leaves the stage until it's wanted on the right.
  alone = "scene Alone, 1m: A\n".repeat(30)
  expect outcome_of("scene 0, 1m: A, B\n{alone}scene 31, 1m: C, A")
    is :impossible(DeadEnd { scene: 31, cause: :changes(0), .. })
}

test "the first hand that comes to mind may be the wrong one" {
  expect outcome_of("scene 0, 1m: A\nscene 1, 1m: B, A") is :found(hands)
    and hands[0].side is :right
}

test "a show with nobody on stage has a plan" { expect outcome_of("scene 0, 1m:") == :found([]) }

test "a search that's stopped decides nothing" {
  expect outcome_of("scene 0, 1m: A, B, C", stop: true) is :undecided
}

// Returns whether the show has a dead end.
fn check_against_model(made: Show) -> Bool {
  outcome = find(made, made.timeline(), () => false)
  :first_unreachable(scene) = model.answer(made) else {
    expect outcome is :found(_)
    return false
  }

  :impossible(dead_end) = outcome else panic("the model has no plan")
  expect dead_end.scene == scene

  // The scenes that are blamed can't be played even on their own.
  :changes(from_scene) = dead_end.cause else panic("places are blamed, with no switch line")
  stretch = Show { ..made, scenes: copy made.scenes[from_scene..scene + 1] }
  expect model.answer(stretch) is :first_unreachable(_)
  true
}

test "agrees with the model on whether there's a plan, and where it ends" {
  var dead_ends = 0
  for seed in 0..400 {
    made = model.random_show(u64(seed), performers: 1 + seed % 2, puppets: 4, scenes: 6)
    if check_against_model(made) { dead_ends += 1 }
  }

  expect 100 < dead_ends < 350  // The shows have to be a fair mix.
}

test "agrees with the model on where a show with slow puppets ends" (seed: u64) {
  _ = check_against_model(model.slow_show(seed, performers: 2, puppets: 5, scenes: 6))
}

test "however slow its puppets are, a small show is decided in a few sweeps" (seed: u64) {
  made = model.slow_show(seed, performers: 3, puppets: 7, scenes: 16)
  timeline = made.timeline()
  allowed = 50 * timeline.appearances.size
  var steps = 0
  expect find(made, timeline, () => take_step(edit steps, allowed) is :nothing) is not :undecided
}

test "a show in which nobody need change a glove gets a plan without a wide sweep" (seed: u64) {
  set_time_limit(120s)
  made = model.steady_show(seed, 20)
  expect find_at_width(made, made.timeline(), 1024, () => false) is some(:found(_))
}

test "an easy show gets a plan, though the drafts that a sweep keeps all lead nowhere" {
  made = model.steady_show(794, 20)
  expect find_at_width(made, made.timeline(), 1024, () => false) is some(:found(_))
}
