// Turns the search's choices into lineups, and checks and counts those without trusting the search.
import ../booth { Place, has_everyone_once }
import ../checks { checked_lineups }
import ../cost { Cost }
import ../lineup
import ../pair_rules { Hand, handovers_in }
import ../show { Show, Timeline }
import ../switching
import ../tidy
import ./position { Choice }

// A plan that also says where the resting performers stand.
pub data Staging { hands: List<Hand>, lineups: List<List<Place>>, cost: Cost }

pub spec fn Staging.is_whole_and_counted(self, show: Show, timeline: Timeline) -> Bool {
  lineup.play_the_plan(show, timeline, @hands, @lineups)
    and @cost.handovers == handovers_in(timeline.appearances, @hands, 0, @hands.size)
    and @cost.switches == switching.all_switches(@lineups)
}

// Returns the choices that make these lineups. The performers are taken to be listed as they stand
// in the first, whoever they are.
pub fn choices_for(lineups: [List<Place>]) -> List<Choice> {
  var choices = List<Choice>()
  for scene, places in lineups {
    var line = copy lineups[max(scene - 1, 0)]
    for at, place in places {
      from = switching.find_place(line, place.performer)
      line.insert(at, line.remove(from))
      choices.push(Choice { from, left: place.left is not none, right: place.right is not none })
    }
  }

  choices
}

// What some choices come to. The orders have each scene's performers from left to right.
pub data Replay { hands: List<Hand>, orders: List<List<Place>> }

pub fn Replay.new(show: Show, choices: [Choice]) -> Replay {
  claim every order in result.orders { has_everyone_once(order, show.performers.size) }

  var hands = List<Hand>(), orders = List<List<Place>>()
  var line = List.filled_by(show.performers.size, performer => Place { performer })
  for scene_choices in choices.chunks(line.size) {
    for place, choice in scene_choices {
      mover = line.remove(choice.from)
      line.insert(place, mover)
      if choice.left { hands.push(Hand { performer: mover.performer, side: :left }) }
      if choice.right {
        hands.push(Hand { performer: mover.performer, side: :right })
      }
    }

    orders.push(copy line)
  }

  Replay { hands, orders }
}

pub fn Staging.new(show: Show, timeline: Timeline, choices: [Choice]) -> Staging {
  proved require timeline.is_of(show)
  claim result.is_whole_and_counted(show, timeline)

  var played = Replay(show, choices)
  tidy.keep_puppets_on_one_hand(timeline.appearances, edit played.hands)
  lineups = checked_lineups(show, timeline, played.hands, played.orders)
  Staging { cost: cost_of(timeline, played.hands, lineups), hands: played.hands, lineups }
}

fn cost_of(timeline: Timeline, hands: [Hand], lineups: [List<Place>]) -> Cost {
  Cost {
    handovers: pair_rules.count_handovers(timeline.appearances, hands),
    switches: switching.count_switches(lineups),
  }
}
