// What a search has chosen on its way to a partial plan, with the latest outermost. A search keeps
// many partial plans at once, and this lets them share their beginnings.
pub type Trail<T: Owned> = empty | then(Frozen<Trail<T>>, T)

// Lists what was chosen, from first to last.
pub fn unwind<T: Copy + Owned>(trail: Frozen<Trail<T>>) -> List<T> {
  var chosen = List<T>(), rest = trail
  while rest is :then(before, latest) {
    chosen.push(latest)
    rest = before
  }

  chosen.reverse()
  chosen
}
