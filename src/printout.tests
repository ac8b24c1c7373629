// Reads a printed plan as the performers would. The tables say who raises what, and every other
// word on the page has to follow from those. It calls none of the program's code.
import ./model
import ./show { Show }

pub data Reading {
  handovers: Int,
  switches: Int,
  distant_hints: Int,  // This many hints look further ahead than the next scene.
  verdict: Text,
}

// The cells are by hand, as the model numbers them, and `raised` is the hands from left to right.
data Page {
  heading: Text,
  notices: List<Text>,
  cells: Map<Int, Text>,
  raised: List<Int>,
  order: List<Int>,
}

pub fn check(show: Show, output: Str) -> Reading {
  parts = output.split_text("\n\n").list()
  expect parts.size == show.scenes.size + 1
  pages = List.filled_by(show.scenes.size, number => read_page(show, parts[number]))

  var distant_hints = 0
  for number, page in pages {
    scene = show.scenes[number]
    expect page.heading == "Scene {number + 1}: {scene.title}"
    expect page.raised.map(hand => page.cells[hand])
      == scene.cast.map(puppet => show.puppets[puppet].name)
    expect page.notices
      == handover_notices(show, pages[..number], page) + move_notices(show, pages[..number], page)

    for hand, cell in page.cells {
      if page.raised.has(hand) { continue }
      parts_of_hint = hint_to_give_up(pages, number, hand) + hint_of_next(pages, number, hand)
      expect cell == if parts_of_hint.is_empty() { "-" } else { "- ({parts_of_hint.join(", ")})" }
      wait = pages[number..].find_where(later => later.raised.has(hand)) else continue
      if wait > 1 { distant_hints += 1 }
    }
  }

  _ = follow_page_by_page(show, pages, unseen: [])
  handovers = model.rehearse(show, pages.map(page => page.raised)) else panic("a hand is late")
  verdict = parts[show.scenes.size]
  expect pages.sum(page => page.notices.count(line => line.starts_with("  Handover"))) == handovers
  expect verdict.starts_with("{handovers} handover")
  switches = time_the_switches(show, pages)
  expect verdict.contains(", {switches} switch") == (show.switch_time is not none)
  Reading { handovers, switches, distant_hints, verdict }
}

// Returns how many there are, or 0 if the show doesn't count them.
fn time_the_switches(show: Show, pages: [Page]) -> Int {
  switch_time = show.switch_time else return 0
  expect pages[0].order.is_sorted()
  var total = 0
  for number in 1..pages.size {
    switches = model.reversed_pairs(pages[number - 1].order, pages[number].order)
    expect switches * switch_time <= show.scenes[number - 1].break_after
    total += switches
  }

  total
}

fn read_page(show: Show, text: Str) -> Page {
  lines = text.lines()
  header = lines.find_where(line => {
    cells_of(line) == ["Place", "Performer", "Left hand", "Right hand"]
  }) else panic("a scene has no table")

  var cells = Map<Int, Text>(), raised = List<Int>(), standing = List<Text>()
  var order = List<Int>()
  for line in lines[header + 1..] {
    [place, name, left, right] = cells_of(line) else panic("a row doesn't have four cells")
    performer = show.performers.find_where(each => each == name) else panic("a stranger stands")
    standing.push(name)
    order.push(performer)
    expect place == "{standing.size}"
    for side, cell in [left, right] {
      cells[2 * performer + side] = cell
      if not cell.starts_with("-") { raised.push(2 * performer + side) }
    }
  }

  expect standing.sorted() == show.performers.sorted()
  Page { heading: lines[0], notices: lines[1..header].map(line => "{line}"), cells, raised, order }
}

fn cells_of(line: Str) -> List<Text> {
  line.split_text("  ").map(cell => "{cell.trim()}").filter(cell => not cell.is_empty())
}

fn Page.hand_with(self, character: Str) -> Int? {
  @raised.first_where(hand => @cells[hand] == character)
}

fn Page.player_of(self, character: Str) -> Int? { @hand_with(character).map(hand => hand / 2) }

fn hint_to_give_up(pages: [Page], number: Int, hand: Int) -> List<Text> {
  last = pages[..number].find_last_where(page => page.raised.has(hand)) else return []
  character = pages[last].cells[hand]
  wait = pages[last + 1..].find_where(page => page.hand_with(character) is not none) else return []
  next = last + 1 + wait
  if next <= number or pages[next].hand_with(character) == hand { return [] }
  ["{character} off for {next + 1}"]
}

fn hint_of_next(pages: [Page], number: Int, hand: Int) -> List<Text> {
  next = number + (pages[number..].find_where(page => page.raised.has(hand)) else return [])
  character = pages[next].cells[hand]
  var hint: List<Text> = ["{character} in {next + 1}"]
  last_use = pages[..next].find_last_where(page => page.hand_with(character) is not none)
  if last_use is some(last) and last >= number { hint.push("after {last + 1}") }
  hint
}

fn handover_notices(show: Show, earlier: [Page], page: Page) -> List<Text> {
  var notices = List<Text>()
  for hand in page.raised {
    character = page.cells[hand]
    last_player = earlier.filter_map(each => each.player_of(character)).last() else continue
    if last_player == hand / 2 { continue }
    (giver, taker) = (show.performers[last_player], show.performers[hand / 2])
    notices.push("  Handover: {character} passes from {giver} to {taker}.")
  }

  notices
}

fn move_notices(show: Show, earlier: [Page], page: Page) -> List<Text> {
  if show.switch_time is none { return [] }
  before = earlier.last() else return []
  var notices = List<Text>()
  for to, performer in page.order {
    from = before.order.find(performer) else panic("a performer was missing")
    if from == to { continue }
    name = show.performers[performer]
    notices.push("  Move: {name} goes from place {from + 1} to place {to + 1}.")
  }

  notices
}

// What one page says to one hand. The puppets are positions in the show's list.
data Orders { wear: Size? = none, must_wait: Bool = false, take_off: Size? = none }

fn Page.orders_for(self, show: Show, hand: Int) -> Orders {
  if @raised.has(hand) { return Orders { wear: puppet_called(show, @cells[hand]) } }
  var orders = Orders {}
  hint = @cells[hand].strip_prefix("- (") else return orders
  for part in hint.split_text(", ") {
    words = part.cut_last(' ').0  // This leaves out the scene's number.
    if words == "after" {
      orders.must_wait = true
    } else if words.strip_suffix(" off for") is some(name) {
      orders.take_off = puppet_called(show, name)
    } else {
      orders.wear = puppet_called(show, words.trim_suffix(" in"))
    }
  }

  orders
}

// Whether the performer's own lines say that a puppet on this hand is wanted on another.
fn Page.shows_it_passing(self, show: Show, hand: Int, puppet: Size) -> Bool {
  (character, performer) = (show.puppets[puppet].name, show.performers[hand / 2])
  @cells[hand ^ 1] == character
    or @notices.any(line => line.starts_with("  Handover: {character} passes from {performer} to "))
}

fn puppet_called(show: Show, name: Str) -> Size {
  show.puppets.find_where(puppet => puppet.name == name) else panic("a strange puppet")
}

data Turn { scene: Int, performer: Int }

// Nobody is late, or takes a puppet that another needs first, in a company that never reads ahead.
// As each scene ends they turn the page, and do at once what their own lines say and nothing else.
// Whoever doesn't see a page does nothing. Returns when someone starts to take a puppet off or to
// put one on.
fn follow_page_by_page(show: Show, pages: [Page], unseen: [Turn]) -> Set<Turn> {
  long_ago = -(1 << 60)
  hand_count = 2 * show.performers.size
  var wearing: List<Size?> = List.filled(hand_count, none)
  var hand_ready = List.filled(hand_count, long_ago)
  var puppet_ready = List.filled(show.puppets.size, long_ago)
  var now = long_ago, curtain = 0, changes = Set<Turn>()
  for number, page in pages {
    scene = show.scenes[number]
    orders = List.filled_by(hand_count, hand => page.orders_for(show, hand))
    for hand, order in orders {
      turn = Turn { scene: number, performer: hand / 2 }
      if unseen.has(turn) { continue }
      worn = wearing[hand] else continue
      is_needed_elsewhere = page.shows_it_passing(show, hand, worn)
      if is_needed_elsewhere or order.take_off == worn or (order.wear else worn) != worn {
        hand_ready[hand] = max(now, hand_ready[hand]) + show.puppets[worn].take_off
        puppet_ready[worn] = hand_ready[hand]
        wearing[hand] = none
        changes.add(turn)
      }
    }

    for hand, order in orders {
      turn = Turn { scene: number, performer: hand / 2 }
      if unseen.has(turn) { continue }
      wanted = order.wear else continue
      if order.must_wait { continue }

      // Whoever is sent for a puppet is the next to play it.
      name = show.puppets[wanted].name
      expect pages[number..].filter_map(later => later.hand_with(name)).first() == hand
      if wearing.has(wanted) { continue }
      start = max(now, max(hand_ready[hand], puppet_ready[wanted]))
      hand_ready[hand] = start + show.puppets[wanted].put_on
      wearing[hand] = wanted
      changes.add(turn)
    }

    for hand in page.raised {
      expect wearing[hand] == orders[hand].wear and hand_ready[hand] <= curtain
    }

    now = curtain + scene.length
    curtain = now + scene.break_after
  }

  changes
}

// These count the scenes in which a performer has nothing on stage, no handover and no move.
pub data Rests { kept: Int, left_out: Int }

// Checks a plan and the cards after it, and acts the show out from the cards.
pub fn check_cards(show: Show, output: Str) -> Rests {
  parts = output.trim_suffix("\n").split_text("\n\n").list()
  (plan, cards) = (parts[..show.scenes.size + 1], parts[show.scenes.size + 1..])
  _ = check(show, plan.join("\n\n") + "\n")
  expect cards.size == show.performers.size

  pages = List.filled_by(show.scenes.size, number => read_page(show, plan[number]))
  var kept = List<Turn>(), left_out = List<Turn>()
  for performer, name in show.performers {
    var lines = List<Text>()
    for scene, page in pages {
      notices = page.notices_for(name)
      if notices.is_empty() and not page.raised.any(hand => hand / 2 == performer) {
        if not cards[performer].contains("\n  {page.heading}\n") {
          left_out.push(Turn { scene, performer })
          continue
        }

        kept.push(Turn { scene, performer })
      }

      lines += ["{page.heading}"] + notices + [page.row_for(performer)]
    }

    if lines.is_empty() { lines.push("Nothing to do.") }
    expect cards[performer] == "Card for {name}\n  {lines.join("\n  ")}"
  }

  // A rest is only kept if the performer starts to change a glove in it.
  changes = follow_page_by_page(show, pages, unseen: left_out)
  expect kept.all(turn => changes.has(turn))
  Rests { kept: kept.size, left_out: left_out.size }
}

fn Page.notices_for(self, name: Str) -> List<Text> {
  @notices.filter(line => {
    line.contains(" from {name} to ")
      or line.ends_with(" to {name}.")
      or line.starts_with("  Move: {name} goes")
  })
}

fn Page.row_for(self, performer: Int) -> Text {
  place = @order.find(performer) else panic("a performer is missing")
  "  Place {place + 1}. Left: {@cells[2 * performer]}. Right: {@cells[2 * performer + 1]}."
}
