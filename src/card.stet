// Picks one performer's part out of the plan's pages.
part proofs/warning

import ./booth { Place }
import ./cue_sheet { Cue, Handover, Hint, Move, Page, Row }
import ./lineup
import ./pair_rules { Hand, is_next_appearance }
import ./show { Appearance, Show, Timeline, appearances_before, scene_is_a_run }
import ./switching

// What a card says under one scene's heading.
pub data Entry { scene: Size, handovers: List<Handover>, moves: List<Move>, place: Size, row: Row }

pub fn entries(show: Show, pages: [Page], performer: Size) -> List<Entry> {
  proved require every page in pages { page.has_one_row_each() }
  claim every entry in result { entry.agrees_with(pages, performer) }
  claim every at in 1..result.size { result[at - 1].scene < result[at].scene }
  claim every scene in 0..pages.size {
    has_scene(result, scene) == belongs_on_card(show, pages, scene, performer)
  }

  var card = List<Entry>(), before = Place { performer }
  for scene, page in pages {
    invariant every each in card { each.scene < scene and each.agrees_with(pages, performer) }
    invariant before == (row_of(pages, scene - 1, performer)?.place else Place { performer })

    entry = entry_for(page, scene, performer)
    has_work = entry.has_a_part()
      or starts_slow_change(show, scene, before.left, entry.row.left_hint)
      or starts_slow_change(show, scene, before.right, entry.row.right_hint)
    prove has_work == belongs_on_card(show, pages, scene, performer)
    before = entry.row.place
    if has_work { card.push(entry) }
  }

  card
}

spec fn has_scene(card: [Entry], scene: Int) -> Bool {
  any entry in card { entry.scene == scene }
}

spec fn Entry.agrees_with(self, pages: [Page], performer: Int) -> Bool {
  page = pages.get(@scene) else return false
  @row.place.performer == performer
    and page.rows.get(@place) == @row
    and @handovers
      == page.handovers.filter(each => each.giver == performer or each.taker == performer)
    and @moves == page.moves.filter(move => move.performer == performer)
}

spec fn gives_a_part(page: Page, performer: Int) -> Bool {
  (any row in page.rows {
    row.place.performer == performer and (row.place.left is not none or row.place.right is not none)
  })
    or (any each in page.handovers { each.giver == performer or each.taker == performer })
    or any move in page.moves { move.performer == performer }
}

spec fn belongs_on_card(show: Show, pages: [Page], scene: Int, performer: Int) -> Bool {
  row = row_of(pages, scene, performer) else return false
  before = row_of(pages, scene - 1, performer)
  gives_a_part(pages[scene], performer)
    or cannot_wait(show, scene, before?.place.left, row.left_hint)
    or cannot_wait(show, scene, before?.place.right, row.right_hint)
}

// The rule for keeping a rest on a card: the hand has to start in this scene on a change that's too
// slow for the break just before it's needed. If it was on stage in the scene before, that's taking
// its puppet off, for another hand or for its own next puppet. If it was already resting, that's
// putting its next puppet on, in the first scene in which the other hands have finished with it.
spec fn cannot_wait(show: Show, scene: Int, just_raised: Size?, hint: Hint) -> Bool {
  if just_raised is some(worn) {
    (hint.give_up is some(cue) and overruns_break(show, worn, cue))
      or (hint.next is some(cue) and cue.puppet != worn and overruns_break(show, worn, cue))
  } else {
    hint.next is some(cue)
      and overruns_break(show, none, cue)
      and hint.wait_for is none
      and (scene == 0 or is_on_stage(show, scene - 1, cue.puppet))
  }
}

// Whether the break before the cue is too short for a change to its puppet. None is a bare hand.
spec fn overruns_break(show: Show, worn: Size?, cue: Cue) -> Bool {
  pause = show.scenes.get(cue.scene - 1)?.break_after else return false
  put_on = show.puppets.get(cue.puppet)?.put_on else return false
  puppet = worn else return put_on > pause
  show.puppets.get(puppet) is some(first) and first.take_off + put_on > pause
}

spec fn is_on_stage(show: Show, scene: Int, puppet: Size) -> Bool {
  show.scenes.get(scene) is some(it) and it.cast.has(puppet)
}

spec fn row_of(pages: [Page], scene: Int, performer: Int) -> Row? {
  page = try pages.get(scene)
  page.rows.first_where(row => row.place.performer == performer)
}

fn entry_for(page: Page, scene: Size, performer: Size) -> Entry {
  place =
    page.rows.find_where(row => row.place.performer == performer) else panic("everyone has a place")
  Entry {
    scene,
    handovers: page.handovers.filter(each => each.giver == performer or each.taker == performer),
    moves: page.moves.filter(move => move.performer == performer),
    place,
    row: page.rows[place],
  }
}

// Someone with nothing on stage may still have a puppet to hand over, or a new place to go to.
fn Entry.has_a_part(self) -> Bool {
  @row.place.left is not none
    or @row.place.right is not none
    or not @handovers.is_empty()
    or not @moves.is_empty()
}

// Whether a hand that sits this scene out starts on a change that can't be left to the last break.
// Someone who works from their card would be late if it didn't tell them.
fn starts_slow_change(show: Show, scene: Size, just_raised: Size?, hint: Hint) -> Bool {
  claim result == cannot_wait(show, scene, just_raised, hint)

  if just_raised is some(worn) {
    take_off = show.puppets[worn].take_off
    if hint.give_up is some(cue) and take_off > time_to_spare(show, cue) { return true }
    return hint.next is some(cue) and cue.puppet != worn and take_off > time_to_spare(show, cue)
  }

  // A hand that was already resting starts when the other hands have finished with its next puppet.
  cue = hint.next else return false
  was_free = scene > 0 and not show.scenes[scene - 1].cast.has(cue.puppet)
  hint.wait_for is none and not was_free and time_to_spare(show, cue) < 0
}

// What's left of the break just before the cue's scene, once the cue's puppet has been put on.
fn time_to_spare(show: Show, cue: Cue) -> Int {
  show.scenes[cue.scene - 1].break_after - show.puppets[cue.puppet].put_on
}
