import ../show_file

// Ann plays Punch throughout, and in the second scene Cal steps past both of the others.
fn replayed(pause: Int) -> Plan {
  parsed = show_file.parse("""
    performers Ann, Ben, Cal
    puppet Punch: on 1s, off 1s
    scene One, 1m: Punch
    break {pause}s
    scene Two, 1m: Punch
    """)
  choices = [
    Choice { from: 0, left: true, right: false },
    Choice { from: 1, left: false, right: false },
    Choice { from: 2, left: false, right: false },
    Choice { from: 2, left: false, right: false },
    Choice { from: 1, left: false, right: true },
    Choice { from: 2, left: false, right: false },
  ]

  plan_for(Show { ..parsed, switch_time: 5 }, parsed.timeline(), choices, Cost {})
}

test "a resting performer stands where the choices say, and the hands are tidied" {
  (ann, ben, cal) =
    (Place { performer: 0, left: 0 }, Place { performer: 1 }, Place { performer: 2 })
  expect replayed(10).lineups == [[ann, ben, cal], [cal, ann, ben]]
  expect replayed(10).cost == Cost { switches: 2 }
}
