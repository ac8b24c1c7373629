// Puts the search's answer into words for the director.
import printf
import unicode
import ./best_plan { Plan }
import ./booth
import ./cue_sheet { Handover, Hint, Row }
import ./first_plan { DeadEnd }
import ./show { Show, Timeline }

pub fn plan_text(show: Show, timeline: Timeline, plan: Plan) -> Text {
  proved require timeline.is_of(show), plan.is_whole_and_counted(timeline)
  proved require booth.needs_handovers(show, timeline, plan.floor)

  var text = ""
  for number, page in cue_sheet.pages(show, timeline, plan.hands) {
    text += "Scene {number + 1}: {show.scenes[number].title}\n"
    for handover in page.handovers { text += "  {handover_line(show, handover)}\n" }
    for line in lineup_table(show, page.rows).lines() { text += "  {line}\n" }
    text += "\n"
  }

  printable(text + verdict(plan))
}

fn verdict(plan: Plan) -> Text {
  // A plan is only called the best if it has come down to its floor.
  claim plan.handovers <= plan.floor
    or result.ends_with("so there may be a plan with as few as {plan.floor}.\n")

  count = plan.handovers.with_noun("handover", "handovers")
  if plan.is_best() {
    return "{count}. This plan is proved the best: none has fewer.\n"
  }

  "{count}. The search stopped early, so there may be a plan with as few as {plan.floor}.\n"
}

fn handover_line(show: Show, handover: Handover) -> Text {
  (giver, taker) = (show.performers[handover.giver], show.performers[handover.taker])
  "Handover: {show.puppets[handover.puppet].name} passes from {giver} to {taker}."
}

fn lineup_table(show: Show, rows: [Row]) -> Text {
  var cells: List<List<Text>> = [["Place", "Performer", "Left hand", "Right hand"]]
  for at, row in rows {
    cells.push([
      "{at + 1}",
      show.performers[row.place.performer],
      hand_cell(show, row.place.left, row.left_hint),
      hand_cell(show, row.place.right, row.right_hint),
    ])
  }

  unicode.format_table(cells, [])
}

// A hand that sits a scene out may need that time to change, so it's told what comes next.
fn hand_cell(show: Show, on_stage: Size?, hint: Hint) -> Text {
  if on_stage is some(puppet) { return show.puppets[puppet].name }
  var parts = List<Text>()
  if hint.give_up is some(cue) {
    parts.push("{show.puppets[cue.puppet].name} off for {cue.scene + 1}")
  }

  if hint.next is some(cue) {
    parts.push("{show.puppets[cue.puppet].name} in {cue.scene + 1}")
  }

  if hint.wait_for is some(scene) { parts.push("after {scene + 1}") }
  if parts.is_empty() { "-" } else { "- ({parts.join(", ")})" }
}

pub fn dead_end_text(show: Show, timeline: Timeline, dead_end: DeadEnd) -> Text {
  proved require timeline.is_of(show), dead_end.is_reached(timeline)
  proved require booth.cannot_get_through(show, dead_end.scene)

  scene = show.scenes[dead_end.scene]
  (first, last) = (dead_end.from_scene + 1, dead_end.scene + 1)
  hand_count = 2 * show.performers.size
  reason = if scene.cast.size > hand_count {
    "It has {scene.cast.size} characters, and there are only {hand_count} hands."
  } else {
    "Whoever plays what, there's too little time for the changes from scene {first} to {last}."
  }

  heading = "No plan works. The first scene that can't be reached is scene {last}: {scene.title}"
  printable("{heading}\n{reason}\n")
}

// Names come from the file, and mustn't be able to send commands to the terminal.
fn printable(text: Str) -> Text {
  text.lines().map(line => printf.replace_control_chars(line) + "\n").join("")
}
