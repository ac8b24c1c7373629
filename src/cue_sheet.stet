// Works out all that the printed plan says, so that the report only has to put it into words.
import ./booth { Place }
import ./lineup
import ./pair_rules { Hand, handovers_in, is_handed_over, is_next_appearance }
import ./proofs/agreement
import ./show { Appearance, Show, Timeline, are_in_order }
import ./switching

// What's printed for one scene. The rows go from left to right in the booth.
pub data Page { handovers: List<Handover>, moves: List<Move>, rows: List<Row> }

pub data Handover { puppet: Size, giver: Size, taker: Size }
pub data Move { performer: Size, from: Size, to: Size }
pub data Row { place: Place, left_hint: Hint, right_hint: Hint }

// What a hand has to know about the later scenes.
pub data Hint {
  give_up: Cue?,    // The puppet that it raised last is next on stage on another hand.
  next: Cue?,       // This is when it's next on stage itself, and with what.
  wait_for: Size?,  // Another hand has that puppet until the end of this scene.
}

pub data Cue { scene: Size, puppet: Size }

pub fn pages(show: Show, timeline: Timeline, hands: [Hand], lineups: [List<Place>]) -> List<Page> {
  proved require timeline.is_of(show)
  proved require lineup.play_the_plan(show, timeline, hands, lineups)
  claim never panics
  claim result.size == show.scenes.size
  claim result.map(page => page.places()) == lineups
  claim every page in result { page.has_one_row_each() }
  claim every number, page in result { page.is_right(timeline.appearances, hands, number) }
  claim every number, page in result { are_moves_for(page.moves, show, lineups, number) }

  // The handovers that are listed add up to the plan's number.
  claim result.sum(page => page.handovers.size)
    == handovers_in(timeline.appearances, hands, 0, hands.size)

  appearances = timeline.appearances
  var all = List<Page>()
  for number, places in lineups {
    invariant all.size == number
    invariant all.map(page => page.places()) == lineups[..number]
    invariant every page in all { page.has_one_row_each() }
    invariant every past, page in all { page.is_right(appearances, hands, past) }
    invariant every past, page in all { are_moves_for(page.moves, show, lineups, past) }
    invariant all.sum(page => page.handovers.size) == range_list(0, hands.size)
      .count(at => appearances[at].scene < number and is_handed_over(appearances, hands, 0, at))

    rows = places.map(place => {
      performer = place.performer
      Row {
        place,
        left_hint: hint_for(appearances, hands, number, Hand { performer, side: :left }),
        right_hint: hint_for(appearances, hands, number, Hand { performer, side: :right }),
      }
    })

    proof agreement.nobody_stands_twice(places, show.performers.size)
    prove rows.map(row => row.place) == places
    all.push(Page {
      handovers: handovers_for(appearances, hands, number),
      moves: moves_for(show, lineups, number),
      rows,
    })
  }

  all
}

pub spec fn Page.places(self) -> [Place] { @rows.map(row => row.place) }

pub spec fn Page.has_one_row_each(self) -> Bool {
  every later, row in @rows {
    every earlier in 0..later { @rows[earlier].place.performer != row.place.performer }
  }
}

pub spec fn Page.is_right(self, appearances: [Appearance], hands: [Hand], scene: Int) -> Bool {
  are_handovers_for(@handovers, appearances, hands, scene)
    and every row in @rows { row.has_right_hints(appearances, hands, scene) }
}

spec fn Row.has_right_hints(self, appearances: [Appearance], hands: [Hand], scene: Int) -> Bool {
  performer = @place.performer
  @left_hint.is_right(appearances, hands, scene, Hand { performer, side: :left })
    and @right_hint.is_right(appearances, hands, scene, Hand { performer, side: :right })
}

pub spec fn Hint.is_right(
  self,
  appearances: [Appearance],
  hands: [Hand],
  scene: Int,
  hand: Hand,
) -> Bool {
  is_cue_to_give_up(@give_up, appearances, hands, scene, hand)
    and is_next_cue(@next, appearances, hands, scene, hand)
    and if @next is some(cue) {
      is_last_use(@wait_for, appearances, scene, cue)
    } else {
      @wait_for is none
    }
}

// Whether these are just the scene's characters that somebody else played last, with who that was.
spec fn are_handovers_for(
  listed: [Handover],
  appearances: [Appearance],
  hands: [Hand],
  scene: Int,
) -> Bool {
  hands.size == appearances.size and every handover: Handover {
    listed.has(handover) == any later, appearance in appearances {
      appearance.scene == scene
        and appearance.puppet == handover.puppet
        and hands[later].performer == handover.taker
        and handover.giver != handover.taker
        and any earlier in 0..later {
          is_next_appearance(appearances, earlier, later)
            and hands[earlier].performer == handover.giver
        }
    }
  }
}

// A show that doesn't time its switches lists no moves.
spec fn are_moves_for(listed: [Move], show: Show, lineups: [List<Place>], scene: Int) -> Bool {
  if show.switch_time is none or not (0 < scene < lineups.size) { return listed.size == 0 }
  are_moves_between(listed, lineups[scene - 1], lineups[scene])
}

// Whether these are just the performers whose place differs, with both their places, in order of
// the new one.
spec fn are_moves_between(listed: [Move], before: [Place], after: [Place]) -> Bool {
  (every move in listed {
    move.from != move.to
      and before.get(move.from)?.performer == move.performer
      and after.get(move.to)?.performer == move.performer
  })
    and (every at in 1..listed.size { listed[at - 1].to < listed[at].to })
    and every to, place in after {
      before.get(to)?.performer == place.performer or any move in listed { move.to == to }
    }
}

// Whether the hand has that to do, however far ahead, and nothing sooner. None means nothing more.
spec fn is_next_cue(
  cue: Cue?,
  appearances: [Appearance],
  hands: [Hand],
  scene: Int,
  hand: Hand,
) -> Bool {
  hands.size == appearances.size
    and (every at, appearance in appearances {
      hands[at] != hand
        or appearance.scene <= scene
        or (cue is some(next) and next.scene <= appearance.scene)
    })
    and (cue is none or any at, appearance in appearances {
      hands[at] == hand
        and appearance.scene > scene
        and cue == Cue { scene: appearance.scene, puppet: appearance.puppet }
    })
}

// Whether there's a cue just if the last puppet that the hand raised goes to another hand next,
// after this scene, and it names that puppet and the scene that it's wanted for.
spec fn is_cue_to_give_up(
  cue: Cue?,
  appearances: [Appearance],
  hands: [Hand],
  scene: Int,
  hand: Hand,
) -> Bool {
  hands.size == appearances.size and every wanted: Cue {
    (cue == wanted) == any later, appearance in appearances {
      wanted == Cue { scene: appearance.scene, puppet: appearance.puppet }
        and appearance.scene > scene
        and hands[later] != hand
        and any earlier in 0..later {
          is_last_raised(earlier, appearances, hands, scene, hand)
            and is_next_appearance(appearances, earlier, later)
        }
    }
  }
}

spec fn is_last_raised(
  last: Int,
  appearances: [Appearance],
  hands: [Hand],
  scene: Int,
  hand: Hand,
) -> Bool {
  hands.size == appearances.size
    and hands.get(last) == hand
    and appearances[last].scene <= scene
    and every at in last + 1..hands.size { hands[at] != hand or appearances[at].scene > scene }
}

// Whether that's the last scene with the cue's puppet, of this one and the others before the cue.
spec fn is_last_use(last: Size?, appearances: [Appearance], scene: Int, cue: Cue) -> Bool {
  (every each in appearances {
    each.puppet != cue.puppet
      or not (scene <= each.scene < cue.scene)
      or (last is some(number) and each.scene <= number)
  })
    and (last is none or any each in appearances {
      each.puppet == cue.puppet and scene <= each.scene < cue.scene and last == each.scene
    })
}

fn handovers_for(appearances: [Appearance], hands: [Hand], scene: Size) -> List<Handover> {
  proved require hands.size == appearances.size
  claim are_handovers_for(result, appearances, hands, scene)
  claim result.size == range_list(0, hands.size)
    .count(at => appearances[at].scene == scene and is_handed_over(appearances, hands, 0, at))

  var handovers = List<Handover>()
  for at, appearance in appearances {
    if appearance.scene != scene { continue }
    earlier = pair_rules.previous_appearance(appearances, at) else continue
    (giver, taker) = (hands[earlier].performer, hands[at].performer)
    if giver != taker {
      handovers.push(Handover { puppet: appearance.puppet, giver, taker })
    }
  }

  handovers
}

fn moves_for(show: Show, lineups: [List<Place>], scene: Size) -> List<Move> {
  proved require booth.can_be_played(show, lineups), scene < lineups.size
  claim are_moves_for(result, show, lineups, scene)

  var moves = List<Move>()
  if show.switch_time is none or scene == 0 { return moves }
  (before, after) = (lineups[scene - 1], lineups[scene])
  proof switching.everyone_is_found(before, show.performers.size)
  proof switching.everyone_is_found(after, show.performers.size)
  for to, place in after {
    invariant are_moves_between(moves, before, after[..to])

    from = switching.find_place(before, place.performer)
    if from != to { moves.push(Move { performer: place.performer, from, to }) }
  }

  moves
}

fn hint_for(appearances: [Appearance], hands: [Hand], scene: Size, hand: Hand) -> Hint {
  proved require hands.size == appearances.size, are_in_order(appearances)
  claim result.is_right(appearances, hands, scene, hand)

  next = next_cue(appearances, hands, scene, hand)
  Hint {
    give_up: cue_to_give_up(appearances, hands, scene, hand),
    next,
    wait_for: if next is some(cue) { last_use(appearances, scene, cue) } else { none },
  }
}

fn cue_to_give_up(appearances: [Appearance], hands: [Hand], scene: Size, hand: Hand) -> Cue? {
  proved require hands.size == appearances.size, are_in_order(appearances)
  claim is_cue_to_give_up(result, appearances, hands, scene, hand)

  last = try hands[..end_of(appearances, scene)].find_last_where(each => each == hand)
  puppet = appearances[last].puppet
  for at in last + 1..appearances.size {
    next = appearances[at]
    if next.puppet != puppet { continue }
    return if next.scene > scene and hands[at] != hand {
      Cue { scene: next.scene, puppet }
    } else {
      none
    }
  }

  none
}

fn next_cue(appearances: [Appearance], hands: [Hand], scene: Size, hand: Hand) -> Cue? {
  proved require hands.size == appearances.size, are_in_order(appearances)
  claim is_next_cue(result, appearances, hands, scene, hand)

  for at in end_of(appearances, scene)..appearances.size {
    next = appearances[at]
    if hands[at] == hand { return Cue { scene: next.scene, puppet: next.puppet } }
  }

  none
}

fn last_use(appearances: [Appearance], scene: Size, cue: Cue) -> Size? {
  proved require are_in_order(appearances)
  claim is_last_use(result, appearances, scene, cue)

  for at in reverse end_of(appearances, scene - 1)..end_of(appearances, cue.scene - 1) {
    if appearances[at].puppet == cue.puppet { return appearances[at].scene }
  }

  none
}

// Returns where the appearances in the later scenes begin.
fn end_of(appearances: [Appearance], scene: Int) -> Size {
  proved require are_in_order(appearances)
  claim result <= appearances.size
  claim every at, each in appearances { (at < result) == (each.scene <= scene) }

  appearances.partition_point(each => each.scene <= scene)
}
