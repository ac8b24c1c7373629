import ./answer { Plan }
import ./pair_rules { Hand }
import ./place_search/position
import ./place_search/replay
import ./show_file

fn plan_text(show: Show, plan: Plan) -> Text {
  answer_text(show, show.timeline(), :found(plan), with_cards: false)
}

test "says who gives a character to whom, and what a resting hand needs next" {
  show = show_file.parse("""
    performers Ann, Ben
    puppet Punch: on 5s, off 5s
    puppet Judy: on 5s, off 5s
    puppet Crocodile: on 90s, off 5s
    scene Home, 1m: Punch, Judy
    scene Music, 2m:
    scene Bite, 1m: Judy, Crocodile
    """)
  hands = [
    Hand { performer: 0, side: :left },
    Hand { performer: 0, side: :right },
    Hand { performer: 1, side: :right },
    Hand { performer: 0, side: :left },
  ]

  expect plan_text(show, Plan(show, show.timeline(), hands, Cost {})) == """
    Scene 1: Home
      Place  Performer  Left hand  Right hand
      1      Ann        Punch      Judy
      2      Ben        -          - (Judy in 3, after 1)

    Scene 2: Music
      Place  Performer  Left hand           Right hand
      1      Ann        - (Crocodile in 3)  - (Judy off for 3)
      2      Ben        -                   - (Judy in 3)

    Scene 3: Bite
      Handover: Judy passes from Ann to Ben.
      Place  Performer  Left hand  Right hand
      1      Ben        -          Judy
      2      Ann        Crocodile  -

    1 handover. The search stopped early, so there may be a plan with as few as 0.

    """
}

test "a resting hand is told to take off a puppet that another needs, and to wait for its own" {
  show = show_file.parse("""
    performers Ann
    puppet Punch: on 30s, off 30s
    puppet Judy: on 0s, off 0s
    scene Home, 1m: Punch
    scene Music, 1m:
    scene Visit, 1m: Judy
    break 30s
    scene Chase, 1m: Punch
    break 1m
    scene Bow, 1m: Punch
    """)
  (left, right) = (Hand { performer: 0, side: :left }, Hand { performer: 0, side: :right })
  hands = [left, right, right, left]
  text = plan_text(show, Plan(show, show.timeline(), hands, Cost {}))
  expect text.split_text("\n\n")[1] == """
    Scene 2: Music
      Place  Performer  Left hand                                 Right hand
      1      Ann        - (Punch off for 4, Punch in 5, after 4)  - (Judy in 3)
    """
}

fn verdict_on(handovers: Int, floor: Int) -> Text {
  verdict(Cost { handovers }, Cost { handovers: floor }, counts_switches: false)
}

test verdict_on {
  1, 1 => "1 handover. This plan is proved the best: none has fewer.\n"
  3, 2 => "3 handovers. The search stopped early, so there may be a plan with as few as 2.\n"
  9, 4 => "9 handovers. The search stopped early, so there may be a plan with as few as 4.\n"
}

fn last_line(cost: (Int, Int), floor: (Int, Int)) -> Text {
  verdict(
    Cost { handovers: cost.0, switches: cost.1 },
    Cost { handovers: floor.0, switches: floor.1 },
    counts_switches: true,
  )
}

test "the last line says which of the two counts are proved" {
  expect last_line((2, 1), (2, 1))
    == "2 handovers, 1 switch. This plan is proved the best: "
      + "none has fewer handovers, or as many with fewer switches.\n"
  expect last_line((1, 3), (1, 2))
    == "1 handover, 3 switches. No plan has fewer handovers, "
      + "but the search stopped early, so one may have fewer switches.\n"
  expect last_line((2, 3), (1, each(0, 3, 9)))
    == "2 handovers, 3 switches. The search stopped "
      + "early, so there may be a plan with as few as 1 handover.\n"
  expect last_line((1, 0), (0, 0)).ends_with("as few as 0 handovers.\n")
}

test "the moves come after the handovers, in order of new place, and leave out who stays" {
  parsed = show_file.parse("""
    performers Ann, Ben, Cal
    puppet Punch: on 0s, off 0s
    scene Home, 1m: Punch
    scene Away, 1m: Punch
    """)
  show = Show { ..parsed, switch_time: 0 }
  choices = [(0, true), (1, false), (2, false), (2, true), (2, false), (2, false)].map(
    ((from, left)) => position.Choice { from, left, right: false }
  )
  plan = replay.plan_for(show, show.timeline(), choices, Cost {})
  expect plan_text(show, plan).split_text("\n\n")[1] == """
    Scene 2: Away
      Handover: Punch passes from Ann to Cal.
      Move: Cal goes from place 3 to place 1.
      Move: Ann goes from place 1 to place 3.
      Place  Performer  Left hand  Right hand
      1      Cal        Punch      -
      2      Ben        -          -
      3      Ann        -          -
    """
}
