// What a position's ties say of a plan. A *view* is the plan's hands, with each performer known by
// where they stand just then.
part of position

spec data Spot { place: Int, side: Side }
spec data View { spots: List<Spot>, next: Int }

spec fn Tie.holds(self, view: View) -> Bool {
  spot = view.spots.get(@appearance) else return true
  @wish.is_met(spot.place == @place, spot.side)
}

// Whether they're all to appearances that are to come, and the view meets those that it has to.
spec fn are_kept(ties: [Tie], view: View) -> Bool {
  every tie in ties {
    view.next <= tie.appearance < view.spots.size
      and (tie.wish is :same_performer or tie.holds(view))
  }
}

spec fn cannot_be_kept(ties: [Tie], performer_count: Int) -> Bool {
  every view: View {
    not are_kept(ties, view) or any spot in view.spots { not (0 <= spot.place < performer_count) }
  }
}

spec fn count_broken(ties: [Tie], view: View) -> Int { ties.count(tie => not tie.holds(view)) }

spec fn count_settled(ties: [Tie], view: View, choice: Choice, dealt: Int, end: Int) -> Int {
  ties.count(tie => tie.ends_with(choice, dealt, end) and not tie.holds(view))
}

spec fn Tie.ends_with(self, choice: Choice, dealt: Int, end: Int) -> Bool {
  @appearance < dealt or (@appearance < end and @place == choice.from)
}

// Whether the performer who's chosen has just those of the scene's hands that the choice says.
spec fn Position.deals_like(self, choice: Choice, view: View, end: Int) -> Bool {
  dealt = @next + choice.raised()
  view.next == @next
    and dealt <= end <= view.spots.size
    and (every at in @next..dealt {
      view.spots[at].place == choice.from
        and (view.spots[at].side is :left) == (choice.left and at == @next)
    })
    and every at in dealt..end { view.spots[at].place != choice.from }
}

spec fn shifted(place: Int, from: Int, to: Int) -> Int {
  if place == from { to } else if to <= place < from { place + 1 } else { place }
}

spec fn shifted_view(view: View, from: Int, to: Int, next: Int) -> View {
  View {
    spots: view.spots.map(spot => Spot { ..spot, place: shifted(spot.place, from, to) }),
    next,
  }
}

// Whether the ties after a choice say of the view what those before it did, less what's settled.
spec fn Position.carries(
  self,
  before: [Tie],
  after: [Tie],
  view: View,
  choice: Choice,
  dealt: Int,
  end: Int,
) -> Bool {
  moved = shifted_view(view, choice.from, @place, dealt)
  choice.from < @place
    or not are_kept(before, view)
    or (are_kept(after, moved)
      and count_broken(after, moved) + count_settled(before, view, choice, dealt, end)
        <= count_broken(before, view))
}

spec fn grows_by(before: [Tie], after: [Tie], view: View, broken: Int) -> Bool {
  (are_kept(after, view) or not are_kept(before, view))
    and count_broken(after, view) <= count_broken(before, view) + broken
}

spec fn keeps_bearing(bearing: Bearing, view: View, place: Int, side: Side) -> Bool {
  (own, spots) = (Spot { place, side }, view.spots)
  (every later in bearing.same_hand { view.next <= later < spots.size and spots[later] == own })
    and (every later in bearing.other_hand {
      view.next <= later < spots.size and spots[later] != own
    })
    and if bearing.successor is some(later) { view.next <= later < spots.size } else { true }
}

spec fn gives_away(bearing: Bearing, view: View, place: Int) -> Bool {
  bearing.successor is some(later) and later < view.spots.size and view.spots[later].place != place
}
