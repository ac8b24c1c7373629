// Plans as much of a show as can be played with nobody changing a glove or moving. That takes no
// search, however slow the puppets are: they only have to fit the hands in one order.
import graph { Graph }
import ./pair_rules { Hand }
import ./show { Appearance, Timeline }

// Returns a plan for as many of the first scenes as it can, with the performers as they're listed.
pub fn hands(timeline: Timeline) -> List<Hand> {
  appearances = timeline.appearances
  end = appearances.partition_point(last => {
    hands_by_puppet(timeline, timeline.first_appearance(last.scene + 1)) is not none
  })

  by_puppet = hands_by_puppet(timeline, end) else panic("those scenes were found to be steady")
  appearances[..end].map(each => by_puppet[each.puppet])
}

// Gives each puppet that appears before `end` a hand of its own, if that can be done.
fn hands_by_puppet(timeline: Timeline, end: Size) -> Map<Size, Hand>? {
  puppets = try stage_order(timeline.appearances[..end])
  if puppets.size > 2 * timeline.performer_count { return none }

  // Nobody gets two puppets while someone else has none.
  singles = min(puppets.size, 2 * timeline.performer_count - puppets.size)
  var by_puppet = Map<Size, Hand>()
  for at, puppet in puppets {
    number = at + min(at, singles)
    by_puppet[puppet] = Hand {
      performer: number / 2,
      side: if number % 2 == 0 { :left } else { :right },
    }
  }

  by_puppet
}

// Lists the puppets in an order that every cast keeps to, if there is one.
fn stage_order(appearances: [Appearance]) -> List<Size>? {
  var nodes = Map<Size, Int>(), to_the_left = List<(Int, Int)>()
  for at, each in appearances {
    node = nodes.get_or_insert(each.puppet, nodes.size)
    if each.place > 0 { to_the_left.push((node, nodes[appearances[at - 1].puppet])) }
  }

  neighbors = Graph.from_edges(nodes.size, to_the_left) else panic("every puppet has a node")
  order = neighbors.reverse_toposort() catch _ { return none }
  order.map(node => nodes.key_at(node))
}
