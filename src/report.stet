// Puts the search's answer into words for the director.
import printf
import unicode
import ./best_plan { Plan }
import ./first_plan { DeadEnd }
import ./lineup { Place }
import ./rules { Hand }
import ./show { Appearance, Show, Timeline }

pub fn plan_text(show: Show, timeline: Timeline, plan: Plan) -> Text {
  proved require timeline.is_of(show), plan.is_whole_and_counted(timeline)

  sheet = Sheet { show, appearances: timeline.appearances, hands: plan.hands }
  var text = ""
  for number, places in lineup.lineups(show, timeline, plan.hands) {
    text += "Scene {number + 1}: {show.scenes[number].title}\n"
    text += sheet.handover_lines(number)
    for line in sheet.lineup_table(number, places).lines() { text += "  {line}\n" }
    text += "\n"
  }

  printable(text + verdict(plan))
}

fn verdict(plan: Plan) -> Text {
  count = plan.handovers.with_noun("handover", "handovers")
  if plan.is_best() {
    return "{count}. This plan is proved the best: none has fewer.\n"
  }

  "{count}. The search stopped early, so there may be a plan with as few as {plan.floor}.\n"
}

type Sheet { show: read Show, appearances: [Appearance], hands: [Hand] }

fn Sheet.handover_lines(self, scene: Size) -> Text {
  var lines = ""
  for at, appearance in @appearances {
    if appearance.scene != scene { continue }
    earlier = rules.previous_appearance(@appearances, at) else continue
    if @hands[earlier].performer == @hands[at].performer { continue }
    giver = @show.performers[@hands[earlier].performer]
    taker = @show.performers[@hands[at].performer]
    name = @show.puppets[appearance.puppet].name
    lines += "  Handover: {name} passes from {giver} to {taker}.\n"
  }

  lines
}

fn Sheet.lineup_table(self, scene: Size, places: [Place]) -> Text {
  var rows: List<List<Text>> = [["Place", "Performer", "Left hand", "Right hand"]]
  for at, place in places {
    rows.push([
      "{at + 1}",
      @show.performers[place.performer],
      @hand_cell(scene, Hand { performer: place.performer, side: :left }, place.left),
      @hand_cell(scene, Hand { performer: place.performer, side: :right }, place.right),
    ])
  }

  unicode.format_table(rows, [])
}

// A hand that sits a scene out may need that time to change, so it's told what comes next.
fn Sheet.hand_cell(self, scene: Size, hand: Hand, on_stage: Size?) -> Text {
  if on_stage is some(puppet) { return @show.puppets[puppet].name }
  for at, next in @appearances {
    if next.scene > scene and @hands[at] == hand {
      return "- ({@show.puppets[next.puppet].name} in {next.scene + 1})"
    }
  }

  "-"
}

pub fn dead_end_text(show: Show, dead_end: DeadEnd) -> Text {
  scene = show.scenes[dead_end.scene]
  (first, last) = (dead_end.from_scene + 1, dead_end.scene + 1)
  hand_count = 2 * show.performers.size
  reason = if scene.cast.size > hand_count {
    "It has {scene.cast.size} characters, and there are only {hand_count} hands."
  } else {
    "Whoever plays what, there's too little time for the changes from scene {first} to {last}."
  }

  heading = "No plan works. The first scene that can't be reached is scene {last}: {scene.title}"
  printable("{heading}\n{reason}\n")
}

// Names come from the file, and mustn't be able to send commands to the terminal.
fn printable(text: Str) -> Text {
  text.lines().map(line => printf.replace_control_chars(line) + "\n").join("")
}
