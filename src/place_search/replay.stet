// Goes from the place search's choices to a plan, and from lineups back to choices.
import ../answer { Plan }
import ../booth { Place, has_everyone_once }
import ../cost { Cost }
import ../pair_rules { Hand }
import ../show { Show, Timeline }
import ../switching
import ../tidy
import ./position { Choice }

pub fn plan_for(show: Show, timeline: Timeline, choices: [Choice], floor: Cost) -> Plan {
  proved require timeline.is_of(show), show.switch_time is not none
  claim result.is_whole_and_counted(show, timeline) and result.floor == floor

  var played = Replay(show, choices)
  tidy.keep_puppets_on_one_hand(timeline.appearances, edit played.hands)
  Plan(show, timeline, played.hands, floor, played.orders)
}

// What some choices come to. The orders have each scene's performers from left to right.
pub data Replay { hands: List<Hand>, orders: List<List<Place>> }

pub fn Replay.new(show: Show, choices: [Choice]) -> Replay {
  claim every order in result.orders { has_everyone_once(order, show.performers.size) }

  var hands = List<Hand>(), orders = List<List<Place>>()
  var line = List.filled_by(show.performers.size, performer => Place { performer })
  for scene_choices in choices.chunks(line.size) {
    for place, choice in scene_choices {
      mover = line.remove(choice.from)
      line.insert(place, mover)
      if choice.left { hands.push(Hand { performer: mover.performer, side: :left }) }
      if choice.right {
        hands.push(Hand { performer: mover.performer, side: :right })
      }
    }

    orders.push(copy line)
  }

  Replay { hands, orders }
}

// Returns the choices that make these lineups. The performers are taken to be listed as they stand
// in the first, whoever they are.
pub fn choices_for(lineups: [List<Place>]) -> List<Choice> {
  var choices = List<Choice>()
  for scene, places in lineups {
    var line = copy lineups[max(scene - 1, 0)]
    for at, place in places {
      from = switching.find_place(line, place.performer)
      line.insert(at, line.remove(from))
      choices.push(Choice { from, left: place.left is not none, right: place.right is not none })
    }
  }

  choices
}
