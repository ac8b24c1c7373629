// Picks one performer's part out of the plan's pages.
import ./cue_sheet { Handover, Move, Page, Row }

// What a card says under one scene's heading.
pub data Entry { scene: Size, handovers: List<Handover>, moves: List<Move>, place: Size, row: Row }

pub fn entries(pages: [Page], performer: Size) -> List<Entry> {
  var card = List<Entry>()
  for scene, page in pages {
    entry = entry_for(page, scene, performer)
    if entry.has_a_part() { card.push(entry) }
  }

  card
}

fn entry_for(page: Page, scene: Size, performer: Size) -> Entry {
  place =
    page.rows.find_where(row => row.place.performer == performer) else panic("everyone has a place")
  Entry {
    scene,
    handovers: page.handovers.filter(each => each.giver == performer or each.taker == performer),
    moves: page.moves.filter(move => move.performer == performer),
    place,
    row: page.rows[place],
  }
}

// Someone with nothing on stage may still have a puppet to hand over, or a new place to go to.
fn Entry.has_a_part(self) -> Bool {
  @row.place.left is not none
    or @row.place.right is not none
    or not @handovers.is_empty()
    or not @moves.is_empty()
}
