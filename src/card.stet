// Picks one performer's part out of the plan's pages.
import ./cue_sheet { Cue, Handover, Hint, Move, Page, Row }
import ./lineup { Place }
import ./show { Show }

// What a card says under one scene's heading.
pub data Entry { scene: Size, handovers: List<Handover>, moves: List<Move>, place: Size, row: Row }

pub fn entries(show: Show, pages: [Page], performer: Size) -> List<Entry> {
  var card = List<Entry>(), before = Place { performer }
  for scene, page in pages {
    entry = entry_for(page, scene, performer)
    has_work = entry.has_a_part()
      or starts_slow_change(show, scene, before.left, entry.row.left_hint)
      or starts_slow_change(show, scene, before.right, entry.row.right_hint)
    before = entry.row.place
    if has_work { card.push(entry) }
  }

  card
}

fn entry_for(page: Page, scene: Size, performer: Size) -> Entry {
  place =
    page.rows.find_where(row => row.place.performer == performer) else panic("everyone has a place")
  Entry {
    scene,
    handovers: page.handovers.filter(each => each.giver == performer or each.taker == performer),
    moves: page.moves.filter(move => move.performer == performer),
    place,
    row: page.rows[place],
  }
}

// Someone with nothing on stage may still have a puppet to hand over, or a new place to go to.
fn Entry.has_a_part(self) -> Bool {
  @row.place.left is not none
    or @row.place.right is not none
    or not @handovers.is_empty()
    or not @moves.is_empty()
}

// Whether a hand that sits this scene out starts on a change that can't be left to the last break.
// Someone who works from their card would be late if it didn't tell them.
fn starts_slow_change(show: Show, scene: Size, just_raised: Size?, hint: Hint) -> Bool {
  if just_raised is some(worn) {
    take_off = show.puppets[worn].take_off
    if hint.give_up is some(cue) and take_off > time_to_spare(show, cue) { return true }
    return hint.next is some(cue) and cue.puppet != worn and take_off > time_to_spare(show, cue)
  }

  // A hand that was already resting starts when the other hands have finished with its next puppet.
  cue = hint.next else return false
  is_free = hint.wait_for is none and not show.scenes[scene].cast.has(cue.puppet)
  was_free = scene > 0 and not show.scenes[scene - 1].cast.has(cue.puppet)
  is_free and not was_free and time_to_spare(show, cue) < 0
}

// What's left of the break just before the cue's scene, once the cue's puppet has been put on.
fn time_to_spare(show: Show, cue: Cue) -> Int {
  show.scenes[cue.scene - 1].break_after - show.puppets[cue.puppet].put_on
}
