// Moving a puppet to its performer's other hand isn't a handover, so the searches do it freely.
// Nobody wants to do it for no reason, though, and this takes out those that are easy to avoid.
import ./pair_rules { Hand, Side }
import ./show { Appearance }

pub fn keep_puppets_on_one_hand(appearances: [Appearance], edit hands: List<Hand>) {
  var by_puppet = Map<Size, List<Size>>()
  for at, appearance in appearances { by_puppet.get_or_insert(appearance.puppet, []).push(at) }

  // One pass is enough. A puppet that's in a spell's way is on the same performer's other hand, so
  // the spell is in its way too, and no later join can move it.
  for _, role in by_puppet {
    // Each join leaves fewer spells, so this ends.
    while join_two_spells(appearances, role, edit hands) {}
  }
}

// A role is all of a puppet's appearances, and a spell is a run of them on one hand.
fn join_two_spells(appearances: [Appearance], role: [Size], edit hands: List<Hand>) -> Bool {
  spells = role.chunks_by(at => hands[at])
  for number in 1..spells.size {
    (before, after) = (spells[number - 1], spells[number])
    if hands[before[0]].performer != hands[after[0]].performer { continue }
    if try_moving(appearances, after, hands[before[0]], edit hands)
        or try_moving(appearances, before, hands[after[0]], edit hands) {
      return true
    }
  }

  false
}

// Puts a spell on this hand, unless that would break a rule.
fn try_moving(
  appearances: [Appearance],
  spell: [Size],
  hand: Hand,
  edit hands: List<Hand>,
) -> Bool {
  original = hands[spell[0]]
  for at in spell { hands[at] = hand }
  if spell.all(at => fits(appearances, hands, at)) { return true }
  for at in spell { hands[at] = original }
  false
}

// This looks outward from the appearance, since a clash is nearly always close by.
fn fits(appearances: [Appearance], hands: [Hand], at: Size) -> Bool {
  for distance in 1..hands.size {
    for (earlier, later) in [(at - distance, Int(at)), (Int(at), at + distance)] {
      if earlier < 0 or later >= hands.size { continue }
      constraint = pair_rules.constraint(appearances, earlier, later)
      if not constraint.allows(hands[earlier], hands[later]) { return false }
    }
  }

  true
}
