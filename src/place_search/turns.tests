import ../model

test "places can't matter just if each break between two scenes has time to reverse the line" {
  var show = Show { ..model.random_show(1, performers: 3, puppets: 1, scenes: 3), switch_time: 5 }
  pause = each(14, 15)
  for at, seconds in [15, pause, 0] { show.scenes[at].break_after = seconds }

  expect (places_in(show) is :cannot_matter) == (pause == 15)
  expect places_in(Show { ..show, switch_time: 0 }) is :cannot_matter
}
