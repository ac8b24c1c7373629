// A slow, obvious planner for small shows, written from the spec's words. It stands the performers
// in every order, deals the cast along their hands in every way, and acts out the changes with a
// clock. It calls none of the program's code.
import random
import ./show { Puppet, Scene, Show }

// Hand 2p is performer p's left, and hand 2p + 1 is their right.
data Worn { hand: Int, puppet: Int, until: Int }

data Booth { by_hand: List<Worn?>, by_puppet: List<Worn?> }

pub type Answer = fewest_handovers(Int) | first_unreachable(Int)

pub fn answer(show: Show) -> Answer {
  var booths = Map.of_pairs([(empty_booth(show), 0)]), now = 0
  for number, scene in show.scenes {
    var next = Map<Booth, Int>()
    ways = stagings(show.performers.size, scene.cast.size)
    for booth, so_far in booths {
      for hands in ways {
        (after, handovers) = play(show, booth, scene, hands, now) else continue
        edit fewest = next.get_or_insert(after, so_far + handovers)
        fewest = min(fewest, so_far + handovers)
      }
    }

    if next.is_empty() { return :first_unreachable(number) }
    booths = next
    now += scene.length + scene.break_after
  }

  :fewest_handovers(booths.values().min() else panic("there's always a booth"))
}

// The fewest handovers and then switches, for a show that times its switches.
pub type TimedAnswer = fewest(handovers: Int, switches: Int) | first_unreachable(Int)

pub fn timed_answer(show: Show) -> TimedAnswer {
  listed = List.filled_by(show.performers.size, performer => Int(performer))
  var states = Map.of_pairs([((empty_booth(show), listed), (0, 0))]), now = 0
  for number, scene in show.scenes {
    if number > 0 {
      states = after_break(show, states, show.scenes[number - 1].break_after)
    }

    ways = Map.of(orders(listed.size), order => (copy order, dealings(order, scene.cast.size)))
    var next = States()
    for (booth, order), (so_far, switches) in states {
      for hands in ways[order] {
        (after, handovers) = play(show, booth, scene, hands, now) else continue
        keep_best(edit next, after, order, (so_far + handovers, switches))
      }
    }

    if next.is_empty() { return :first_unreachable(number) }
    states = next
    now += scene.length + scene.break_after
  }

  (handovers, switches) = states.values().min() else panic("there's always a state")
  :fewest(handovers, switches)
}

// The best counts with which each booth can be reached, with the performers in each order.
type States = Map<(Booth, List<Int>), (Int, Int)>

fn keep_best(edit states: States, booth: Booth, order: List<Int>, counts: (Int, Int)) {
  edit best = states.get_or_insert((booth, order), counts)
  if counts < best { best = counts }
}

fn after_break(show: Show, states: States, pause: Int) -> States {
  switch_time = show.switch_time else panic("the show has no switch line")
  all_orders = orders(show.performers.size)
  var next = States()
  for (booth, before), (handovers, so_far) in states {
    for after in all_orders {
      switches = reversed_pairs(before, after)
      if switches * switch_time <= pause {
        keep_best(edit next, booth, after, (handovers, so_far + switches))
      }
    }
  }

  next
}

pub fn reversed_pairs(before: [Int], after: [Int]) -> Int {
  before.sum(a => before.count(b => is_left_of(before, a, b) and is_left_of(after, b, a)))
}

fn is_left_of(order: [Int], a: Int, b: Int) -> Bool {
  a != b and order.first_where(each => each == a or each == b) == a
}

// Acts out a plan, given as each scene's hands. Returns its handovers, or none if a hand is late.
pub fn rehearse(show: Show, plan: [List<Int>]) -> Int? {
  var booth = empty_booth(show), now = 0, total = 0
  for number, scene in show.scenes {
    (after, handovers) = try play(show, booth, scene, plan[number], now)
    booth = after
    total += handovers
    now += scene.length + scene.break_after
  }

  total
}

fn empty_booth(show: Show) -> Booth {
  Booth {
    by_hand: List.filled(2 * show.performers.size, none),
    by_puppet: List.filled(show.puppets.size, none),
  }
}

// Returns the booth after a scene and the handovers that it took, or none if a hand is late.
fn play(show: Show, booth: Booth, scene: Scene, hands: [Int], start: Int) -> (Booth, Int)? {
  var after = copy booth, handovers = 0
  for place, puppet in scene.cast {
    hand = hands[place]
    stays_on = booth.by_hand[hand] == booth.by_puppet[puppet]
    for last in [booth.by_hand[hand], booth.by_puppet[puppet]] {
      if not stays_on and last is some(worn) {
        bare_at = worn.until + show.puppets[worn.puppet].take_off
        if bare_at + show.puppets[puppet].put_on > start { return none }
      }
    }

    if booth.by_puppet[puppet] is some(worn) and worn.hand / 2 != hand / 2 { handovers += 1 }
    after.by_hand[hand] = Worn { hand, puppet, until: start + scene.length }
    after.by_puppet[puppet] = after.by_hand[hand]
  }

  (after, handovers)
}

// Lists the hands that can hold up so many puppets, from left to right.
fn stagings(performers: Int, puppets: Int) -> Set<List<Int>> {
  var found = Set<List<Int>>()
  for order in orders(performers) { found.extend(dealings(order, puppets)) }

  found
}

// The same, for performers who stand in this order.
fn dealings(order: [Int], puppets: Int) -> List<List<Int>> {
  var found = List<List<Int>>()
  for raised in 0..1 << (2 * order.size) {
    var hands = List<Int>()
    for at in 0..2 * order.size {
      if (raised >> at) & 1 == 1 { hands.push(2 * order[at / 2] + at % 2) }
    }

    if hands.size == puppets { found.push(hands) }
  }

  found
}

fn orders(count: Int) -> List<List<Int>> {
  if count == 0 { return [[]] }
  var all = List<List<Int>>()
  for shorter in orders(count - 1) {
    for at in 0..count {
      var order = copy shorter
      order.insert(at, count - 1)
      all.push(order)
    }
  }

  all
}

// Makes a show whose times are so short that changes often just fit, or span several scenes.
pub fn random_show(seed: u64, performers: Size, puppets: Size, scenes: Size) -> Show {
  var rng = random.new(seed)
  longest_break = 1 + rng.below(14)
  Show {
    performers: List.filled_by(performers, number => "P{number}"),
    puppets: List.filled_by(puppets, number => {
      Puppet { name: "C{number}", put_on: rng.below(5), take_off: rng.below(4) }
    }),
    scenes: List.filled_by(scenes, number => {
      var cast = List.filled_by(puppets, puppet => Size(puppet))
      rng.shuffle(edit cast)
      cast.truncate(max(rng.below(2 * performers + 1), rng.below(2 * performers + 1)))
      Scene {
        title: "S{number}",
        cast,
        length: rng.below(4),
        break_after: rng.below(longest_break),
      }
    }),
  }
}

// Makes a show in which any puppet may take many scenes to go on or come off. Such puppets are seen
// less often, as they would be, so that there's often a plan.
pub fn slow_show(seed: u64, performers: Size, puppets: Size, scenes: Size) -> Show {
  var rng = random.new(seed ^ 1), show = random_show(seed, performers, puppets, scenes)
  for edit scene in show.scenes {
    scene.cast.truncate(performers + 1)
    scene.break_after += 7
  }

  for _ in 0..1 + rng.below(2) {
    slow = rng.below(puppets)
    edit puppet = show.puppets[slow]
    puppet.put_on += rng.below(20 * scenes)
    if rng.below(3) == 0 { puppet.take_off += rng.below(20 * scenes) }

    for edit scene in show.scenes {
      if rng.below(2) == 0 { scene.cast.retain(each => each != slow) }
    }
  }

  show
}

// Gives a generated show a time for a switch, such that its breaks hold none, some or all of them.
pub fn with_switch_time(show: Show, seed: u64) -> Show {
  Show { ..show, switch_time: [0, 3, 5, 8][Int(seed % 4)] }
}

// Makes a show that four or five performers can play with nobody changing a glove or moving, since
// every cast keeps to one order. One or two puppets take minutes, and may be seen often or seldom.
pub fn steady_show(seed: u64, scenes: Size) -> Show {
  var rng = random.new(seed)
  performers = 4 + rng.below(2)
  var show = random_show(seed, performers, 2 * performers - rng.below(2), scenes)
  var order = List.filled_by(show.puppets.size, puppet => Size(puppet))
  var chances = List.filled(order.size, 4 + rng.below(6))
  rng.shuffle(edit order)
  for slow in 0..1 + rng.below(2) {
    show.puppets[slow].put_on += 120 + rng.below(480)
    show.puppets[slow].take_off += rng.below(60)
    chances[slow] = 1 + rng.below(9)
  }

  for edit scene in show.scenes {
    scene.cast = order.filter(puppet => rng.below(10) < chances[puppet])
    scene.length += 20
  }

  show
}
