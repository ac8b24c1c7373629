import ./show_file

const ann_left = Hand { performer: 0, side: :left }
const ann_right = Hand { performer: 0, side: :right }
const ben_left = Hand { performer: 1, side: :left }

fn timeline_of(scenes: Str) -> Timeline {
  show_file.parse("""
    performers Ann, Ben
    puppet Punch: on 5s, off 3s
    puppet Judy: on 7s, off 2s
    puppet Baby: on 0s, off 0s
    {scenes}
    """)
    .timeline()
}

test "hands follow the order on stage" {
  timeline = timeline_of("scene A, 1m: Punch, Judy, Baby")
  expect is_workable(timeline, [ann_left, ann_right, ben_left])
  expect is_workable(timeline, [ben_left, ann_left, ann_right])
  expect not is_workable(timeline, [ann_right, ann_left, ben_left])
  expect not is_workable(timeline, [ann_left, ben_left, ann_right])
  expect not is_workable(timeline, [ann_left, ann_left, ben_left])
}

test "a plan can't use a performer or an appearance that isn't there" {
  timeline = timeline_of("scene A, 1m: Punch")
  expect not is_workable(timeline, [Hand { performer: 2, side: :left }])
  expect not is_workable(timeline, [ann_left, ann_right])
}

test "a change needs the old puppet's time off and the new one's time on" {
  pause = each(9, 10)
  timeline = timeline_of("scene A, 1m: Punch\nbreak {pause}s\nscene B, 1m: Judy")
  expect is_workable(timeline, [ann_left, ann_left]) == (pause == 10)
  expect is_workable(timeline, [ann_left, ann_right])
}

test "a hand can change during a scene that it sits out" {
  length = each(7, 8)
  timeline = timeline_of(
    "scene A, 1m: Punch\nbreak 1s\nscene B, {length}s: Baby\nbreak 1s\nscene C, 1m: Judy"
  )
  expect is_workable(timeline, [ann_left, ann_right, ann_left]) == (length == 8)
}

test "a puppet has to come off one hand before it goes onto another" {
  pause = each(7, 8)
  timeline = timeline_of("scene A, 1m: Punch\nbreak {pause}s\nscene B, 1m: Punch")
  expect is_workable(timeline, [ann_left, each(ben_left, ann_right)]) == (pause == 8)
  expect is_workable(timeline, [ann_left, ann_left])
}

test "a handover is a change of performer, even after scenes off stage" {
  appearances = timeline_of("scene A, 1m: Punch\nscene B, 1m: Judy\nscene C, 1m: Punch").appearances
  expect count_handovers(appearances, [ann_left, ann_right, ben_left]) == 1
  expect count_handovers(appearances, [ann_left, ben_left, ann_right]) == 0
}
