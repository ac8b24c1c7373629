// Reads a printed plan as the performers would. The tables say who raises what, and every other
// word on the page has to follow from those. It calls none of the program's code.
import ./model
import ./show { Show }

pub data Reading {
  handovers: Int,
  distant_hints: Int,  // This many hints look further ahead than the next scene.
  verdict: Text,
}

// The cells are by hand, as the model numbers them, and `raised` is the hands from left to right.
data Page { heading: Text, notices: List<Text>, cells: Map<Int, Text>, raised: List<Int> }

pub fn check(show: Show, output: Str) -> Reading {
  parts = output.split_text("\n\n").list()
  expect parts.size == show.scenes.size + 1
  pages = List.filled_by(show.scenes.size, number => read_page(show, parts[number]))

  var distant_hints = 0
  for number, page in pages {
    scene = show.scenes[number]
    expect page.heading == "Scene {number + 1}: {scene.title}"
    expect page.raised.map(hand => page.cells[hand])
      == scene.cast.map(puppet => show.puppets[puppet].name)
    expect page.notices == handover_notices(show, pages[..number], page)

    for hand, cell in page.cells {
      if page.raised.has(hand) { continue }
      if pages[number..].find_where(later => later.raised.has(hand)) is some(wait) {
        expect cell == "- ({pages[number + wait].cells[hand]} in {number + wait + 1})"
        if wait > 1 { distant_hints += 1 }
      } else {
        expect cell == "-"
      }
    }
  }

  handovers = model.rehearse(show, pages.map(page => page.raised)) else panic("a hand is late")
  verdict = parts[show.scenes.size]
  expect pages.sum(page => page.notices.size) == handovers
  expect verdict.starts_with("{handovers} handover")
  Reading { handovers, distant_hints, verdict }
}

fn read_page(show: Show, text: Str) -> Page {
  lines = text.lines()
  header = lines.find_where(line => {
    cells_of(line) == ["Place", "Performer", "Left hand", "Right hand"]
  }) else panic("a scene has no table")

  var cells = Map<Int, Text>(), raised = List<Int>(), standing = List<Text>()
  for line in lines[header + 1..] {
    [place, name, left, right] = cells_of(line) else panic("a row doesn't have four cells")
    performer = show.performers.find_where(each => each == name) else panic("a stranger stands")
    standing.push(name)
    expect place == "{standing.size}"
    for side, cell in [left, right] {
      cells[2 * performer + side] = cell
      if not cell.starts_with("-") { raised.push(2 * performer + side) }
    }
  }

  expect standing.sorted() == show.performers.sorted()
  Page { heading: lines[0], notices: lines[1..header].map(line => "{line}"), cells, raised }
}

fn cells_of(line: Str) -> List<Text> {
  line.split_text("  ").map(cell => "{cell.trim()}").filter(cell => not cell.is_empty())
}

fn Page.player_of(self, character: Str) -> Int? {
  @raised.first_where(hand => @cells[hand] == character).map(hand => hand / 2)
}

fn handover_notices(show: Show, earlier: [Page], page: Page) -> List<Text> {
  var notices = List<Text>()
  for hand in page.raised {
    character = page.cells[hand]
    last_player = earlier.filter_map(each => each.player_of(character)).last() else continue
    if last_player == hand / 2 { continue }
    (giver, taker) = (show.performers[last_player], show.performers[hand / 2])
    notices.push("  Handover: {character} passes from {giver} to {taker}.")
  }

  notices
}
