import ../show_file

fn order_with_dragon(put_on: Str) -> List<Size> {
  timeline = show_file.parse("""
    performers Ann, Ben
    puppet Punch: on 2s, off 1s
    puppet Judy: on 9s, off 1s
    puppet Dragon: on {put_on}, off 1s
    scene One, 1m: Punch, Judy
    scene Two, 1m: Punch, Judy
    scene Three, 1m: Punch, Dragon
    scene Four, 1m: Dragon
    """)
    .timeline()
  Agenda(timeline, 0, timeline.appearances.size).order
}

test order_with_dragon {
  "30s" => [0, 1, 2, 3, 4, 5, 6]
  "90s" => [0, 1, 2, 3, 5, 4, 6]
  "10m" => [0, 1, 5, 6, 2, 3, 4]
}
