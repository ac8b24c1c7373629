// The shows that have to be settled quickly. Their limits are in steps, so any machine will do.
import ../main { exit_no_plan, output_within }
import ../model
import ../printout
import ../show { Puppet, Scene, Show }
import ../show_file
import ../show_text { puppet_lines }

// Every cast keeps the ten puppets in the same order, and the first takes five minutes to put on.
fn easy_show() -> Text {
  casts = """
    023468 0134579 0123456789 012369 1234589 023456789 012345679 1245689 0123456789 02346789
    035789 01245789 012345679 0123456789 012345679 023457 0123456789 013456789 012345679 0124589
    """
  var text = "performers Ann, Ben, Cy, Di, Ed\nswitch 5s\npuppet C0: on 300s, off 30s\n"
  text += puppet_lines("C1 C2 C3 C4 C5 C6 C7 C8 C9 C10", "on 5s, off 3s") + "\n"
  for at, cast in casts.words().list() {
    text += "scene S{at + 1}, 20s: {cast.char_list().map(digit => "C{digit}").join(", ")}\n"
  }

  text
}

const nothing_to_improve = "0 handovers, 0 switches. This plan is proved the best"

test "a small show is settled at once, though a puppet takes all of it to put on" {
  show = show_file.parse("""
    performers Ann, Ben, Cal
    puppet Dragon: on 10m, off 0s
    {puppet_lines("A B C", "on 2s, off 1s")}
    scene Prologue, 30s: Dragon, A
    {"break 5s\nscene One, 30s: B, C\nbreak 5s\nscene Two, 30s: A, B\n".repeat(4)}
    scene Finale, 1m: A, Dragon
    """)
  (output, exit_code) = output_within(show, 1000)
  expect exit_code == 0
  expect printout.check(show, output).verdict.starts_with("0 handovers. This plan is proved")
}

test "one slow puppet doesn't leave an easy show without a plan" {
  show = show_file.parse(easy_show())
  (output, exit_code) = output_within(show, 20_000)
  expect exit_code == 0
  expect printout.check(show, output).verdict.starts_with(nothing_to_improve)
  expect output.split_text("\n\n")[19] == """
    Scene 20: S20
      Place  Performer  Left hand  Right hand
      1      Ann        C0         C1
      2      Ben        C2         -
      3      Cy         C4         C5
      4      Di         -          -
      5      Ed         C8         C9
    """
}

test "one slow puppet doesn't hide a dead end" {
  crowd = "scene S21, 20s: C0, C1, C2, C3, C4, C5, C6, C7, C8, C9, C10"
  (output, exit_code) = output_within(show_file.parse(easy_show() + crowd), 20_000)
  expect exit_code == exit_no_plan
  expect output == """
    No plan works. The first scene that can't be reached is scene 21: S21
    It has 11 characters, and there are only 10 hands.

    """
}

test "a show in which nobody need change a glove or move is settled at once" (seed: u64) {
  set_time_limit(120s)
  var show = model.with_switch_time(model.steady_show(seed, scenes: 20), seed)
  (output, exit_code) = output_within(show, 20_000)
  expect exit_code == 0
  expect printout.check(show, output).verdict.starts_with(nothing_to_improve)

  // So is a dead end after it.
  while show.puppets.size <= 2 * show.performers.size {
    show.puppets.push(Puppet { name: "C{show.puppets.size}", put_on: 5, take_off: 3 })
  }

  everyone = List.filled_by(show.puppets.size, puppet => Size(puppet))
  show.scenes.push(Scene { title: "Crowd", cast: everyone, length: 20 })
  expect output_within(show, 20_000).0.contains("can't be reached is scene 21: Crowd\nIt has")
}

test "a slow puppet that stays on doesn't hold up a show in which gloves do change" {
  // In an encore, C10 takes over from C9.
  encore = "break 8s\nscene Encore, 20s: C0, C1, C2, C3, C4, C5, C6, C7, C8, C10"
  var show = show_file.parse(easy_show() + encore)
  for slow in each([0, 0], [0, 4], [2, 7]) {
    show.puppets[slow] = Puppet { name: "C{slow}", put_on: 600, take_off: 30 }
  }

  (output, exit_code) = output_within(show, 20_000)
  expect exit_code == 0
  expect printout.check(show, output).verdict.starts_with(nothing_to_improve)
}

test "a large company gets no needless handovers from switch 0s" {
  set_time_limit(120s)
  show = show_file.parse("""
    performers P0, P1, P2, P3, P4, P5, P6, P7, P8
    switch 0s
    {puppet_lines("C0 C1 C2 C3 C4 C5 C6 C7 C8", "on 5s, off 3s")}
    scene S1, 60s: C8, C5, C2, C1, C6, C3, C0
    scene S2, 60s: C2, C5, C0, C6
    break 30s
    scene S3, 60s: C2, C5, C7, C0
    break 30s
    scene S4, 60s: C5, C7, C8
    scene S5, 60s: C3, C5, C4, C1
    scene S6, 60s: C5, C3, C1, C0, C2
    break 30s
    scene S7, 60s: C2, C3, C7, C5, C1, C0, C4
    scene S8, 60s: C3, C5, C1, C4, C8, C7, C2
    """)
  reading = printout.check(show, output_within(show, 10_000).0)
  expect reading.handovers == 0
}

test "a switch line that rules out no plan costs no handovers, and hides no dead end" {
  set_time_limit(120s)
  var plans = 0, dead_ends = 0
  for seed in 0..40 {
    performers = 6 + seed % 4
    var untimed = model.random_show(u64(seed), performers, puppets: performers + 1, scenes: 7)
    for edit scene in untimed.scenes {
      scene.break_after = if seed % 2 == 0 { 15 } else { 0 }
      if seed % 2 == 0 { scene.cast.truncate(4) }
    }

    // Only the shows that are soon settled without the line count.
    (before, exit_code) = output_within(untimed, 500)
    if exit_code != exit_no_plan and not before.contains("proved the best") { continue }

    // Six performers can get into any order in 15 switches.
    timed = Show { ..untimed, switch_time: if performers == 6 { 1 } else { 0 } }
    after = output_within(timed, 5000).0
    if exit_code == exit_no_plan {
      expect after == before
      dead_ends += 1
    } else {
      reading = printout.check(timed, after)
      expect reading.handovers == printout.check(untimed, before).handovers
      expect not reading.verdict.contains("as few as")
      plans += 1
    }
  }

  expect plans > 5 and dead_ends > 5
}
