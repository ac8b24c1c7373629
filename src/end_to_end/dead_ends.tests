// The scene and the reason that are given if no plan works.
import server/scenarios { CommandResult, run_command, write_file }
import ../main { output_for, run_on, with_tool }
import ../show_file
import ../show_text { puppet_lines }

test "names the first scene that can't be reached, and exits with 1" with scenarios {
  heading = "No plan works. The first scene that can't be reached is scene 2: B"
  crowded = "performers Ann\nscene A, 1m: Punch\nscene B, 1m: Judy, Punch, Baby"
  hurried = "performers Ann\nscene A, 1m: Punch, Judy\nbreak 9s\nscene B, 1m: Judy, Punch"
  with_tool(() => {
    expect run_on(crowded, "on 5s, off 5s") == CommandResult {
      exit_code: 1,
      stdout: "{heading}\nIt has 3 characters, and there are only 2 hands.\n",
    }

    reason = "Whoever plays what, there's too little time for the changes from scene 1 to 2."
    expect run_on(hurried, "on 5s, off 5s")
      == CommandResult { exit_code: 1, stdout: "{heading}\n{reason}\n" }
  })
}

test "a dead end's reason names just the scenes that cause it" with scenarios {
  text = """
    performers Ann
    scene A, 1m: Baby
    break 1m
    scene B, 1m: Punch, Judy
    scene C, 1s:
    scene D\u{1b}, 1m: Judy, Punch
    scene E, 1m: Baby
    """
  with_tool(() => {
    expect run_on(text, "on 5s, off 5s") == CommandResult {
      exit_code: 1,
      stdout: """
        No plan works. The first scene that can't be reached is scene 4: D\u{fffd}
        Whoever plays what, there's too little time for the changes from scene 2 to 4.

        """,
    }
  })
}

test "a change that misses by a second is blamed from the scene where it starts" with scenarios {
  text = """
    performers Ann
    puppet Punch: on 5s, off 5s
    puppet Judy: on 5s, off 5s
    puppet Baby: on 5s, off 5s
    scene Lullaby, 60s: Baby
    break 60s
    scene The quarrel, 60s: Punch, Judy
    scene Drum roll, 9s:
    scene The chase, 60s: Judy, Punch
    break 10s
    scene Bedtime, 60s: Baby
    """
  with_tool(() => {
    write_file("a.show", text)
    expect run_command("a.show") == CommandResult {
      exit_code: 1,
      stdout: """
        No plan works. The first scene that can't be reached is scene 4: The chase
        Whoever plays what, there's too little time for the changes from scene 2 to 4.

        """,
    }
  })
}

test "a scene is only called too crowded if it has more characters than everyone has hands" {
  puppets = puppet_lines("A B C D E")
  opening = "performers Ann, Ben\n{puppets}\nscene 1, 1m: A, B, C, D"
  expect output_for(show_file.parse("{opening}\nscene 2, 1m: A, B, C, D, E")).0
    .ends_with("scene 2: 2\nIt has 5 characters, and there are only 4 hands.\n")
  expect output_for(show_file.parse("{opening}\nscene 2, 1m: A, B, C, E")).0
    .ends_with("too little time for the changes from scene 1 to 2.\n")
}

test "short breaks don't add up to a switch, and an empty scene is no help" with scenarios {
  text = """
    performers Ann, Ben
    switch 5s
    scene Morning, 60s: Punch, Judy, Baby, Clown
    break 4s
    scene Music, 60s:
    break 4s
    scene Evening, 60s: Baby, Clown, Punch, Judy
    """
  with_tool(() => {
    expect run_on(text, "on 50s, off 30s") == CommandResult {
      exit_code: 1,
      stdout: """
        No plan works. The first scene that can't be reached is scene 3: Evening
        The gloves could be changed in time, but the performers can't get to their places.

        """,
    }
  })
}

test "a dead end that no switch would mend is blamed on the changes of glove" with scenarios {
  text = """
    performers Ann, Ben
    switch 5s
    scene Morning, 60s: Punch, Judy, Baby, Clown
    break 5s
    scene Evening, 60s: Judy, Punch, Baby, Clown
    """
  with_tool(() => {
    expect run_on(text, "on 6s, off 3s") == CommandResult {
      exit_code: 1,
      stdout: """
        No plan works. The first scene that can't be reached is scene 2: Evening
        Whoever plays what, there's too little time for the changes from scene 1 to 2.

        """,
    }
  })
}

test "with switch 0s, a dead end's reason still names just the scenes that cause it"
    with scenarios {
  text = """
    performers Ann, Ben
    switch 0s
    puppet Punch: on 4s, off 2s
    puppet Judy: on 4s, off 2s
    puppet Baby: on 4s, off 2s
    puppet Clown: on 4s, off 2s
    puppet Ghost: on 4s, off 2s
    scene Morning, 60s: Punch, Judy, Baby, Clown
    scene Noon, 60s: Baby, Clown, Punch, Judy
    break 6s
    scene Evening, 60s: Baby, Ghost, Punch, Judy
    break 5s
    scene Night, 60s: Baby, Clown, Punch, Judy
    """
  with_tool(() => {
    write_file("a.show", text)
    expect run_command("a.show") == CommandResult {
      exit_code: 1,
      stdout: """
        No plan works. The first scene that can't be reached is scene 4: Night
        Whoever plays what, there's too little time for the changes from scene 3 to 4.

        """,
    }
  })
}
