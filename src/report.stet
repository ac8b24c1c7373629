// Puts the search's answer into words for the director.
import printf
import unicode
import ./answer { DeadEnd, needs_handovers, nothing_beats }
import ./card { Entry }
import ./cost { Cost }
import ./cue_sheet { Handover, Hint, Move, Page, Row }
import ./glove_search/best_hands { Plan }
import ./lineup
import ./place_search/replay { Staging }
import ./show { Show, Timeline }

pub const undecided_text = "The search stopped before it could tell whether any plan works.\n"

pub fn plan_text(show: Show, timeline: Timeline, plan: Plan, with_cards: Bool = false) -> Text {
  proved require timeline.is_of(show), plan.is_whole_and_counted(timeline)
  proved require needs_handovers(show, timeline, plan.floor), show.switch_time is none

  pages = cue_sheet.pages(show, timeline, plan.hands, lineup.lineups(show, timeline, plan.hands))
  whole_text(show, pages, verdict(plan), with_cards)
}

pub fn staging_text(
  show: Show,
  timeline: Timeline,
  staging: Staging,
  floor: Cost,
  with_cards: Bool = false,
) -> Text {
  proved require timeline.is_of(show), staging.is_whole_and_counted(show, timeline)
  proved require nothing_beats(show, timeline, floor)

  pages = cue_sheet.pages(show, timeline, staging.hands, staging.lineups)
  whole_text(show, pages, verdict_on_both(staging.cost, floor), with_cards)
}

fn whole_text(show: Show, pages: [Page], last_line: Str, with_cards: Bool) -> Text {
  proved require every page in pages { page.has_one_row_each() }

  var text = pages_text(show, pages) + last_line
  if with_cards {
    for performer, name in show.performers {
      text += "\nCard for {name}\n{entries_text(show, card.entries(show, pages, performer))}"
    }
  }

  printable(text)
}

fn pages_text(show: Show, pages: [Page]) -> Text {
  var text = ""
  for number, page in pages {
    text += "{scene_heading(show, number)}\n"
    for handover in page.handovers { text += "  {handover_line(show, handover)}\n" }
    for move in page.moves { text += "  {move_line(show, move)}\n" }
    for line in lineup_table(show, page.rows).lines() { text += "  {line}\n" }
    text += "\n"
  }

  text
}

fn entries_text(show: Show, entries: [Entry]) -> Text {
  if entries.is_empty() { return "  Nothing to do.\n" }
  var text = ""
  for entry in entries {
    text += "  {scene_heading(show, entry.scene)}\n"
    for handover in entry.handovers { text += "    {handover_line(show, handover)}\n" }
    for move in entry.moves { text += "    {move_line(show, move)}\n" }
    left = hand_cell(show, entry.row.place.left, entry.row.left_hint)
    right = hand_cell(show, entry.row.place.right, entry.row.right_hint)
    text += "    Place {entry.place + 1}. Left: {left}. Right: {right}.\n"
  }

  text
}

fn verdict(plan: Plan) -> Text {
  // A plan is only called the best if it has come down to its floor.
  claim plan.handovers <= plan.floor
    or result.ends_with("so there may be a plan with as few as {plan.floor}.\n")

  count = plan.handovers.with_noun("handover", "handovers")
  if plan.is_best() {
    return "{count}. This plan is proved the best: none has fewer.\n"
  }

  "{count}. The search stopped early, so there may be a plan with as few as {plan.floor}.\n"
}

fn verdict_on_both(cost: Cost, floor: Cost) -> Text {
  // A count is only said to be the fewest if it has come down to its floor.
  claim cost.handovers <= floor.handovers or result.ends_with(doubt_about(floor.handovers))
  claim cost.handovers > floor.handovers
    or cost.switches <= floor.switches
    or result.ends_with("so one may have fewer switches.\n")

  assurance: Text = if floor.handovers < cost.handovers {
    doubt_about(floor.handovers)
  } else if floor.switches < cost.switches {
    "No plan has fewer handovers, but the search stopped early, so one may have fewer switches.\n"
  } else {
    "This plan is proved the best: none has fewer handovers, or as many with fewer switches.\n"
  }

  handovers = cost.handovers.with_noun("handover", "handovers")
  "{handovers}, {cost.switches.with_noun("switch", "switches")}. {assurance}"
}

fn doubt_about(fewest_handovers: Int) -> Text {
  count = fewest_handovers.with_noun("handover", "handovers")
  "The search stopped early, so there may be a plan with as few as {count}.\n"
}

fn scene_heading(show: Show, number: Size) -> Text {
  "Scene {number + 1}: {show.scenes[number].title}"
}

fn move_line(show: Show, move: Move) -> Text {
  name = show.performers[move.performer]
  "Move: {name} goes from place {move.from + 1} to place {move.to + 1}."
}

fn handover_line(show: Show, handover: Handover) -> Text {
  (giver, taker) = (show.performers[handover.giver], show.performers[handover.taker])
  "Handover: {show.puppets[handover.puppet].name} passes from {giver} to {taker}."
}

fn lineup_table(show: Show, rows: [Row]) -> Text {
  var cells: List<List<Text>> = [["Place", "Performer", "Left hand", "Right hand"]]
  for at, row in rows {
    cells.push([
      "{at + 1}",
      show.performers[row.place.performer],
      hand_cell(show, row.place.left, row.left_hint),
      hand_cell(show, row.place.right, row.right_hint),
    ])
  }

  unicode.format_table(cells, [])
}

// A hand that sits a scene out may need that time to change, so it's told what comes next.
fn hand_cell(show: Show, on_stage: Size?, hint: Hint) -> Text {
  if on_stage is some(puppet) { return show.puppets[puppet].name }
  var parts = List<Text>()
  if hint.give_up is some(cue) {
    parts.push("{show.puppets[cue.puppet].name} off for {cue.scene + 1}")
  }

  if hint.next is some(cue) {
    parts.push("{show.puppets[cue.puppet].name} in {cue.scene + 1}")
  }

  if hint.wait_for is some(scene) { parts.push("after {scene + 1}") }
  if parts.is_empty() { "-" } else { "- ({parts.join(", ")})" }
}

pub fn dead_end_text(show: Show, dead_end: DeadEnd) -> Text {
  proved require dead_end.is_first(show)

  (scene, last) = (show.scenes[dead_end.scene], dead_end.scene + 1)
  hand_count = 2 * show.performers.size
  reason: Text = match dead_end.cause {
    :places => "The gloves could be changed in time, but the performers can't get to their places."
    :changes(_) if scene.cast.size > hand_count =>
      "It has {scene.cast.size} characters, and there are only {hand_count} hands."
    :changes(from_scene) => {
      first = from_scene + 1
      "Whoever plays what, there's too little time for the changes from scene {first} to {last}."
    }
  }

  heading = "No plan works. The first scene that can't be reached is scene {last}: {scene.title}"
  printable("{heading}\n{reason}\n")
}

// Names come from the file, and mustn't be able to send commands to the terminal.
fn printable(text: Str) -> Text {
  text.lines().map(line => printf.replace_control_chars(line) + "\n").join("")
}
