// Works out where the performers stand in each scene, from the hands that a plan gives them.
import ./rules { Hand }
import ./show { Show }

// A performer, and the puppets that their hands have on stage.
pub data Place { performer: Size, left: Size? = none, right: Size? = none }

// Returns each scene's places from left to right. The hands have to be a whole plan that works.
pub fn lineups(show: Show, hands: [Hand]) -> List<List<Place>> {
  claim result.size == show.scenes.size
  claim every number, places in result { raised_puppets(places) == show.scenes[number].cast }

  var all = List<List<Place>>(), done = 0
  var places = List.filled_by(show.performers.size, performer => Place { performer })
  for scene in show.scenes {
    places = line_up(places, working_places(scene.cast, hands[done..done + scene.cast.size]))
    if raised_puppets(places) != scene.cast { panic("the hands are out of order") }
    all.push(copy places)
    done += scene.cast.size
  }

  all
}

// Returns what the audience sees above the booth, if nobody crosses an arm.
fn raised_puppets(places: [Place]) -> List<Size> {
  var puppets = List<Size>()
  for place in places {
    if place.left is some(puppet) { puppets.push(puppet) }
    if place.right is some(puppet) { puppets.push(puppet) }
  }

  puppets
}

fn working_places(cast: [Size], hands: [Hand]) -> List<Place> {
  var places = List<Place>()
  for at, hand in hands {
    if places.last()?.performer != hand.performer {
      places.push(Place { performer: hand.performer })
    }

    edit place = places[places.size - 1]
    match hand.side {
      :left => place.left = cast[at]
      :right => place.right = cast[at]
    }
  }

  places
}

// Those who sit the scene out stay where they were, and the others fill the remaining places.
fn line_up(before: [Place], working: [Place]) -> List<Place> {
  var places = List<Place>(), placed = 0
  for place in before {
    if working.any(each => each.performer == place.performer) {
      places.push(working[placed])
      placed += 1
    } else {
      places.push(Place { performer: place.performer })
    }
  }

  places
}
