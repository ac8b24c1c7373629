// Puts the search's answer into words for the director.
import printf
import unicode
import ./answer { Answer, DeadEnd, is_true_of }
import ./card { Entry }
import ./cost { Cost }
import ./cue_sheet { Handover, Hint, Move, Page, Row }
import ./show { Show, Timeline }

pub fn answer_text(show: Show, timeline: Timeline, answer: Answer, with_cards: Bool) -> Text {
  proved require timeline.is_of(show), is_true_of(answer, show, timeline)

  match answer {
    :found(plan) => {
      pages = cue_sheet.pages(show, timeline, plan.hands, plan.lineups)
      last_line = verdict(plan.cost, plan.floor, counts_switches: show.switch_time is not none)
      var text = pages_text(show, pages) + last_line
      if with_cards { text += cards_text(show, pages) }
      printable(text)
    }
    :impossible(dead_end) => printable(dead_end_text(show, dead_end))
    :undecided => "The search stopped before it could tell whether any plan works.\n"
  }
}

fn pages_text(show: Show, pages: [Page]) -> Text {
  var text = ""
  for number, page in pages {
    text += "{scene_heading(show, number)}\n"
    for handover in page.handovers { text += "  {handover_line(show, handover)}\n" }
    for move in page.moves { text += "  {move_line(show, move)}\n" }
    for line in lineup_table(show, page.rows).lines() { text += "  {line}\n" }
    text += "\n"
  }

  text
}

fn cards_text(show: Show, pages: [Page]) -> Text {
  proved require every page in pages { page.has_one_row_each() }

  var text = ""
  for performer, name in show.performers {
    text += "\nCard for {name}\n{entries_text(show, card.entries(show, pages, performer))}"
  }

  text
}

fn entries_text(show: Show, entries: [Entry]) -> Text {
  if entries.is_empty() { return "  Nothing to do.\n" }
  var text = ""
  for entry in entries {
    text += "  {scene_heading(show, entry.scene)}\n"
    for handover in entry.handovers { text += "    {handover_line(show, handover)}\n" }
    for move in entry.moves { text += "    {move_line(show, move)}\n" }
    left = hand_cell(show, entry.row.place.left, entry.row.left_hint)
    right = hand_cell(show, entry.row.place.right, entry.row.right_hint)
    text += "    Place {entry.place + 1}. Left: {left}. Right: {right}.\n"
  }

  text
}

fn verdict(cost: Cost, floor: Cost, counts_switches: Bool) -> Text {
  // A count is only said to be the fewest if it has come down to its floor.
  claim if cost.handovers > floor.handovers {
    result.ends_with(doubt_about(floor.handovers, counts_switches))
  }

  claim if cost.handovers <= floor.handovers and cost.switches > floor.switches {
    result.ends_with("so one may have fewer switches.\n")
  }

  assurance: Text = if floor.handovers < cost.handovers {
    doubt_about(floor.handovers, counts_switches)
  } else if floor.switches < cost.switches {
    "No plan has fewer handovers, but the search stopped early, so one may have fewer switches.\n"
  } else if counts_switches {
    "This plan is proved the best: none has fewer handovers, or as many with fewer switches.\n"
  } else {
    "This plan is proved the best: none has fewer.\n"
  }

  var counts = cost.handovers.with_noun("handover", "handovers")
  if counts_switches {
    counts += ", {cost.switches.with_noun("switch", "switches")}"
  }

  "{counts}. {assurance}"
}

// On a line that has two counts, this has to say which of them it means.
fn doubt_about(fewest: Int, counts_switches: Bool) -> Text {
  claim counts_switches or result.ends_with("so there may be a plan with as few as {fewest}.\n")

  count = if counts_switches { fewest.with_noun("handover", "handovers") } else { "{fewest}" }
  "The search stopped early, so there may be a plan with as few as {count}.\n"
}

fn scene_heading(show: Show, number: Size) -> Text {
  "Scene {number + 1}: {show.scenes[number].title}"
}

fn move_line(show: Show, move: Move) -> Text {
  name = show.performers[move.performer]
  "Move: {name} goes from place {move.from + 1} to place {move.to + 1}."
}

fn handover_line(show: Show, handover: Handover) -> Text {
  (giver, taker) = (show.performers[handover.giver], show.performers[handover.taker])
  "Handover: {show.puppets[handover.puppet].name} passes from {giver} to {taker}."
}

fn lineup_table(show: Show, rows: [Row]) -> Text {
  var cells: List<List<Text>> = [["Place", "Performer", "Left hand", "Right hand"]]
  for at, row in rows {
    cells.push([
      "{at + 1}",
      show.performers[row.place.performer],
      hand_cell(show, row.place.left, row.left_hint),
      hand_cell(show, row.place.right, row.right_hint),
    ])
  }

  unicode.format_table(cells, [])
}

// A hand that sits a scene out may need that time to change, so it's told what comes next.
fn hand_cell(show: Show, on_stage: Size?, hint: Hint) -> Text {
  if on_stage is some(puppet) { return show.puppets[puppet].name }
  var parts = List<Text>()
  if hint.give_up is some(cue) {
    parts.push("{show.puppets[cue.puppet].name} off for {cue.scene + 1}")
  }

  if hint.next is some(cue) {
    parts.push("{show.puppets[cue.puppet].name} in {cue.scene + 1}")
  }

  if hint.wait_for is some(scene) { parts.push("after {scene + 1}") }
  if parts.is_empty() { "-" } else { "- ({parts.join(", ")})" }
}

fn dead_end_text(show: Show, dead_end: DeadEnd) -> Text {
  proved require dead_end.is_first(show)

  (scene, last) = (show.scenes[dead_end.scene], dead_end.scene + 1)
  hand_count = 2 * show.performers.size
  reason: Text = match dead_end.cause {
    :places => "The gloves could be changed in time, but the performers can't get to their places."
    :changes(_) if scene.cast.size > hand_count =>
      "It has {scene.cast.size} characters, and there are only {hand_count} hands."
    :changes(from_scene) => {
      first = from_scene + 1
      "Whoever plays what, there's too little time for the changes from scene {first} to {last}."
    }
  }

  heading = "No plan works. The first scene that can't be reached is scene {last}: {scene.title}"
  "{heading}\n{reason}\n"
}

// Names come from the file, and mustn't be able to send commands to the terminal.
fn printable(text: Str) -> Text {
  text.lines().map(line => printf.replace_control_chars(line) + "\n").join("")
}
