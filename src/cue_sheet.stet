// Works out all that the printed plan says, so that the report only has to put it into words.
import ./lineup { Place }
import ./rules { Hand, handovers_in, is_handed_over, is_next_appearance, works }
import ./show { Appearance, Show, Timeline, are_in_order }

// What's printed for one scene. The rows go from left to right in the booth.
pub data Page { handovers: List<Handover>, rows: List<Row> }

pub data Handover { puppet: Size, giver: Size, taker: Size }
pub data Row { place: Place, left_next: Cue?, right_next: Cue? }

// When a hand is next on stage, and with what.
pub data Cue { scene: Size, puppet: Size }

pub fn pages(show: Show, timeline: Timeline, hands: [Hand]) -> List<Page> {
  proved require timeline.is_of(show)
  proved require hands.size == timeline.appearances.size, works(timeline, hands)
  claim never panics
  claim result.size == show.scenes.size
  claim result.map(page => page.places()) == lineup.lineups(show, timeline, hands)
  claim every number, page in result { page.is_right(timeline.appearances, hands, number) }

  // The handovers that are listed add up to the plan's number.
  claim result.sum(page => page.handovers.size)
    == handovers_in(timeline.appearances, hands, 0, hands.size)

  appearances = timeline.appearances
  lineups = lineup.lineups(show, timeline, hands)
  var all = List<Page>()
  for number, places in lineups {
    invariant all.size == number
    invariant all.map(page => page.places()) == lineups[..number]
    invariant every past, page in all { page.is_right(appearances, hands, past) }
    invariant all.sum(page => page.handovers.size) == range_list(0, hands.size)
      .count(at => appearances[at].scene < number and is_handed_over(appearances, hands, 0, at))

    rows = places.map(place => {
      performer = place.performer
      Row {
        place,
        left_next: next_cue(appearances, hands, number, Hand { performer, side: :left }),
        right_next: next_cue(appearances, hands, number, Hand { performer, side: :right }),
      }
    })

    prove rows.map(row => row.place) == places
    all.push(Page { handovers: handovers_for(appearances, hands, number), rows })
  }

  all
}

spec fn Page.places(self) -> [Place] { @rows.map(row => row.place) }

spec fn Page.is_right(self, appearances: [Appearance], hands: [Hand], scene: Int) -> Bool {
  are_handovers_for(@handovers, appearances, hands, scene)
    and every row in @rows { row.has_right_cues(appearances, hands, scene) }
}

spec fn Row.has_right_cues(self, appearances: [Appearance], hands: [Hand], scene: Int) -> Bool {
  performer = @place.performer
  is_next_cue(@left_next, appearances, hands, scene, Hand { performer, side: :left })
    and is_next_cue(@right_next, appearances, hands, scene, Hand { performer, side: :right })
}

// Whether these are just the scene's characters that somebody else played last, with who that was.
spec fn are_handovers_for(
  listed: [Handover],
  appearances: [Appearance],
  hands: [Hand],
  scene: Int,
) -> Bool {
  hands.size == appearances.size and every handover: Handover {
    listed.has(handover) == any later, appearance in appearances {
      appearance.scene == scene
        and appearance.puppet == handover.puppet
        and hands[later].performer == handover.taker
        and handover.giver != handover.taker
        and any earlier in 0..later {
          is_next_appearance(appearances, earlier, later)
            and hands[earlier].performer == handover.giver
        }
    }
  }
}

// Whether the hand has that to do, however far ahead, and nothing sooner. None means nothing more.
spec fn is_next_cue(
  cue: Cue?,
  appearances: [Appearance],
  hands: [Hand],
  scene: Int,
  hand: Hand,
) -> Bool {
  hands.size == appearances.size
    and (every at, appearance in appearances {
      hands[at] != hand
        or appearance.scene <= scene
        or (cue is some(next) and next.scene <= appearance.scene)
    })
    and (cue is none or any at, appearance in appearances {
      hands[at] == hand
        and appearance.scene > scene
        and cue == Cue { scene: appearance.scene, puppet: appearance.puppet }
    })
}

fn handovers_for(appearances: [Appearance], hands: [Hand], scene: Size) -> List<Handover> {
  proved require hands.size == appearances.size
  claim are_handovers_for(result, appearances, hands, scene)
  claim result.size == range_list(0, hands.size)
    .count(at => appearances[at].scene == scene and is_handed_over(appearances, hands, 0, at))

  var handovers = List<Handover>()
  for at, appearance in appearances {
    if appearance.scene != scene { continue }
    earlier = rules.previous_appearance(appearances, at) else continue
    (giver, taker) = (hands[earlier].performer, hands[at].performer)
    if giver != taker {
      handovers.push(Handover { puppet: appearance.puppet, giver, taker })
    }
  }

  handovers
}

fn next_cue(appearances: [Appearance], hands: [Hand], scene: Size, hand: Hand) -> Cue? {
  proved require hands.size == appearances.size, are_in_order(appearances)
  claim is_next_cue(result, appearances, hands, scene, hand)

  for at in appearances.partition_point(each => each.scene <= scene)..appearances.size {
    next = appearances[at]
    if hands[at] == hand { return Cue { scene: next.scene, puppet: next.puppet } }
  }

  none
}
