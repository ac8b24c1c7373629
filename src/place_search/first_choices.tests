import ../cost { Cost }
import ../model
import ../time_left { take_step }

fn outcome_within(show: Show, allowed_steps: Int) -> Outcome<List<Choice>> {
  var steps = 0
  find(show, show.timeline(), () => take_step(edit steps, allowed_steps))
}

// Makes a show whose breaks are short enough that either gloves or places may stop it.
fn hurried_show(seed: u64) -> Show {
  var made = model.random_show(seed, performers: 2, puppets: 4, scenes: 6)
  for edit scene in made.scenes { scene.cast.truncate(2 + Int(seed % 3) / 2) }

  model.with_switch_time(made, seed)
}

test "agrees with the model on where a show ends, and on whether places are to blame" {
  var plans = 0, for_places = 0, for_gloves = 0
  for seed in 0..500 {
    show = hurried_show(u64(seed))
    outcome = outcome_within(show, 1_000_000)
    :first_unreachable(scene) = model.timed_answer(show) else {
      :found(choices) = outcome else panic("seed {seed} has a plan")
      _ = replay.plan_for(show, show.timeline(), choices, Cost {})
      plans += 1
      continue
    }

    :impossible(dead_end) = outcome else panic("seed {seed} has no plan")
    expect dead_end.scene == scene
    if model.timed_answer(Show { ..show, switch_time: 0 }) == :first_unreachable(scene) {
      gloves = first_hands.find(show.without_switch_line(), show.timeline(), () => false)
      expect gloves is :impossible(untimed)
        and dead_end.cause is :changes(_)
        and dead_end.cause == untimed.cause
      for_gloves += 1
    } else {
      expect dead_end.cause is :places
      for_places += 1
    }
  }

  expect plans > 50 and for_places > 20 and for_gloves > 20
}

test "wherever it's stopped, it names the right scene or none, and never blames places wrongly" {
  for seed in 0..60 {
    show = hurried_show(u64(seed))
    settled = outcome_within(show, 1_000_000)
    for allowed in 0..200 by 7 {
      :impossible(early) = outcome_within(show, allowed) else continue
      expect settled is :impossible(dead_end)
        and early.scene == dead_end.scene
        and (early.cause == dead_end.cause or early.cause == :changes(0))
    }
  }
}

test "places aren't blamed if there's no time to try the gloves alone" {
  show = model.random_show(1, performers: 2, puppets: 1, scenes: 3)
  expect cause_of(show, 2, :undecided, () => false) is :places
  expect cause_of(show, 2, :undecided, () => true) == :changes(0)
}
