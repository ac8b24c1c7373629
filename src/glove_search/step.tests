import ../show_file

// Returns the drafts that are left after the first few appearances of these scenes.
fn drafts_after(count: Size, scenes: Str) -> List<Draft> {
  timeline = show_file.parse("""
    performers Ann, Ben, Cal
    puppet Punch: on 5s, off 3s
    puppet Judy: on 7s, off 2s
    {scenes}
    """)
    .timeline()
  reaches = reaches_of(timeline.appearances)

  var drafts: List<Draft> = [Draft {}], open = List<Size>()
  for next in 0..count {
    step = Step(timeline, reaches, open, next, true)
    drafts = step.branches(drafts, 99).map(branch => step.apply(drafts, branch))
    open = step.kept.map(kept => kept.appearance)
  }

  for draft in drafts { expect pair_rules.is_workable(timeline, draft.hands()) }
  drafts
}

test "drafts that differ only in who is who are merged" {
  // The two puppets are with one performer or with two, and after a long break no side matters.
  drafts = drafts_after(2, "scene A, 1m: Punch, Judy\nbreak 1m\nscene B, 1m: Judy, Punch")
  expect drafts.map(draft => draft.hands()[1].performer) == [0, 1]
}

test "before a short break, it matters which hand wears what" {
  expect drafts_after(2, "scene A, 1m: Punch, Judy\nscene B, 1m: Judy, Punch").size == 5
}

test "at the end only the cheapest draft is left" {
  drafts = drafts_after(4, "scene A, 1m: Punch, Judy\nbreak 1m\nscene B, 1m: Judy, Punch")
  expect drafts.map(draft => (draft.hands().size, draft.handovers)) == [(4, 0)]
}
