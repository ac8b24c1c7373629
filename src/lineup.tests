import ./show_file

test "performers stand in their puppets' order, and one who sits out stays put" {
  parsed = show_file.parse("""
    performers Ann, Ben, Cal
    puppet Punch: on 0s, off 0s
    puppet Judy: on 0s, off 0s
    scene One, 1m: Punch, Judy
    scene Music, 1m:
    scene Two, 1m: Judy, Punch
    """)
  hands = [
    Hand { performer: 2, side: :right },
    Hand { performer: 0, side: :left },
    Hand { performer: 0, side: :left },
    Hand { performer: 0, side: :right },
  ]

  ben = Place { performer: 1 }
  expect lineups(parsed, parsed.timeline(), hands) == [
    [Place { performer: 2, right: 0 }, ben, Place { performer: 0, left: 1 }],
    [Place { performer: 2 }, ben, Place { performer: 0 }],
    [Place { performer: 2 }, ben, Place { performer: 0, left: 1, right: 0 }],
  ]
}
