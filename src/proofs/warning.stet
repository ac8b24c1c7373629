// Someone who works from a card mustn't hear of a change too late. These claims start from the
// plan's hands, and not from its hints: a change that's too slow for the last break is on the card
// in the first scene in which it can start.
part of card

// A puppet has to come off, for the hand's next puppet or for the puppet's next hand.
pub proof fn is_told_to_take_off(
  show: Show,
  timeline: Timeline,
  hands: [Hand],
  pages: [Page],
  earlier: Size,
  later: Size,
) {
  require are_pages_of(pages, show, timeline, hands), earlier < later < hands.size

  spec hand = hands[earlier]
  spec worn = timeline.appearances[earlier]
  spec wanted = timeline.appearances[later]

  require hand.performer < show.performers.size
  require worn.scene + 1 < wanted.scene, overruns_break(show, worn.puppet, cue_for(wanted))
  require if hands[later] == hand {
    worn.puppet != wanted.puppet and every at in earlier + 1..later { hands[at] != hand }
  } else {
    is_next_appearance(timeline.appearances, earlier, later)
  }

  claim belongs_on_card(show, pages, worn.scene + 1, hand.performer)

  page_has_the_hand(show, timeline, hands, pages, worn.scene, hand)
  page_has_the_hand(show, timeline, hands, pages, worn.scene + 1, hand)
  if raised_by(pages, worn.scene + 1, hand) is none {
    hint = hint_for(pages, worn.scene + 1, hand)
    if hands[later] == hand {
      next_is_hinted(show, timeline, hands, pages, worn.scene + 1, later)
    } else {
      prove every at in earlier + 1..hands.size {
        hands[at] != hand or timeline.appearances[at].scene > worn.scene + 1
      }

      prove hint.give_up == cue_for(wanted)
    }
  }
}

// A puppet has to go on, from the first scene in which neither it nor the hand has anything else to
// play before then.
pub proof fn is_told_to_put_on(
  show: Show,
  timeline: Timeline,
  hands: [Hand],
  pages: [Page],
  scene: Size,
  later: Size,
) {
  require are_pages_of(pages, show, timeline, hands), later < hands.size

  spec hand = hands[later]
  spec appearances = timeline.appearances
  spec wanted = appearances[later]

  require hand.performer < show.performers.size
  require scene < wanted.scene, overruns_break(show, none, cue_for(wanted))
  require every at in 0..later {
    appearances[at].scene < scene or (hands[at] != hand and appearances[at].puppet != wanted.puppet)
  }

  require scene == 0 or is_on_stage(show, scene - 1, wanted.puppet)
  require raised_by(pages, scene - 1, hand) != wanted.puppet

  claim belongs_on_card(show, pages, scene, hand.performer)

  page_has_the_hand(show, timeline, hands, pages, scene, hand)
  next_is_hinted(show, timeline, hands, pages, scene, later)
  hint = hint_for(pages, scene, hand)
  cast_appears(show, timeline, scene, wanted.puppet)
  if scene > 0 {
    page_has_the_hand(show, timeline, hands, pages, scene - 1, hand)
  }

  prove cannot_wait(show, scene, none, hint)
  prove cannot_wait(show, scene, raised_by(pages, scene - 1, hand), hint)
}

// Nobody is sent for a puppet too soon, either. If it's on stage in this scene or any other before
// the hand's cue, the hand is told to wait at least until that one is over.
pub proof fn is_told_to_wait(
  show: Show,
  timeline: Timeline,
  hands: [Hand],
  pages: [Page],
  scene: Size,
  hand: Hand,
  cue: Cue,
  busy: Size,
) {
  require are_pages_of(pages, show, timeline, hands), hand.performer < show.performers.size
  require scene <= busy < cue.scene, is_on_stage(show, busy, cue.puppet)
  require hint_for(pages, scene, hand).next == cue

  claim hint_for(pages, scene, hand).wait_for is some(last) and busy <= last < cue.scene

  page_has_the_hand(show, timeline, hands, pages, scene, hand)
  cast_appears(show, timeline, busy, cue.puppet)
}

proof fn next_is_hinted(
  show: Show,
  timeline: Timeline,
  hands: [Hand],
  pages: [Page],
  scene: Int,
  later: Size,
) {
  require are_pages_of(pages, show, timeline, hands), later < hands.size

  spec hand = hands[later]
  spec wanted = timeline.appearances[later]

  require hand.performer < show.performers.size, 0 <= scene < wanted.scene
  require every at in 0..later { hands[at] != hand or timeline.appearances[at].scene <= scene }

  claim hint_for(pages, scene, hand).next == cue_for(wanted)

  page_has_the_hand(show, timeline, hands, pages, scene, hand)
  page_has_the_hand(show, timeline, hands, pages, wanted.scene, hand)
  prove raised_by(pages, wanted.scene, hand) == wanted.puppet
}

proof fn page_has_the_hand(
  show: Show,
  timeline: Timeline,
  hands: [Hand],
  pages: [Page],
  scene: Int,
  hand: Hand,
) {
  require are_pages_of(pages, show, timeline, hands), 0 <= scene < pages.size
  require hand.performer < show.performers.size
  claim row_of(pages, scene, hand.performer) is not none
  claim hint_for(pages, scene, hand).is_right(timeline.appearances, hands, scene, hand)
  claim every puppet: Size {
    (raised_by(pages, scene, hand) == puppet) == any at, each in timeline.appearances {
      each.scene == scene and each.puppet == puppet and hands[at] == hand
    }
  }

  places = pages.map(page => page.places())[scene]
  prove places == pages[scene].places()
  switching.everyone_is_found(places, show.performers.size)
  place = booth.place_of(places, hand.performer)
  prove pages[scene].rows[place].place == places[place]
}

proof fn cast_appears(show: Show, timeline: Timeline, scene: Size, puppet: Size) {
  require timeline.is_of(show), scene < show.scenes.size
  claim is_on_stage(show, scene, puppet)
    == any each in timeline.appearances { each.scene == scene and each.puppet == puppet }

  scene_is_a_run(show, timeline, scene, appearances_before(show.scenes, scene))
}

// This is what cue_sheet.pages requires and claims.
spec fn are_pages_of(pages: [Page], show: Show, timeline: Timeline, hands: [Hand]) -> Bool {
  timeline.is_of(show)
    and lineup.play_the_plan(show, timeline, hands, pages.map(page => page.places()))
    and every scene, page in pages { page.is_right(timeline.appearances, hands, scene) }
}

spec fn raised_by(pages: [Page], scene: Int, hand: Hand) -> Size? {
  row = try row_of(pages, scene, hand.performer)
  row.place.on(hand.side)
}

spec fn hint_for(pages: [Page], scene: Int, hand: Hand) -> Hint {
  row = row_of(pages, scene, hand.performer)
    else return Hint { give_up: none, next: none, wait_for: none }
  if hand.side is :left { row.left_hint } else { row.right_hint }
}

spec fn cue_for(appearance: Appearance) -> Cue {
  Cue { scene: appearance.scene, puppet: appearance.puppet }
}
