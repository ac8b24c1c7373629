// What the command accepts in a file, and how it refuses the rest.
import server/scenarios { CommandResult, run_command, write_file }
import ../main { run_on, with_tool }

test "a file from Windows is read, whatever its case and spacing" with scenarios {
  text = """
    \u{feff}# Saved on Windows
    Performer Ann   Lee
    performers Ben

    puppet Punch: on 4s, off 2s
    puppet Guard #2: on 1m 5s, off 0s
    puppet Judy: on 4s, off 2s
    puppet Baby: on 4s, off 2s
    SCENE The long watch, 1h: PUNCH, guard #2, Judy, Baby
    break 1m30s
    scene Dawn, 90s: judy, baby, punch, Guard  #2
    switch 1m30s

    """.replace("\n", "\r\n")
  with_tool(() => {
    write_file("a.show", text)
    expect run_command("a.show") == CommandResult {
      stdout: """
        Scene 1: The long watch
          Place  Performer  Left hand  Right hand
          1      Ann Lee    Punch      Guard #2
          2      Ben        Judy       Baby

        Scene 2: Dawn
          Move: Ben goes from place 2 to place 1.
          Move: Ann Lee goes from place 1 to place 2.
          Place  Performer  Left hand  Right hand
          1      Ben        Judy       Baby
          2      Ann Lee    Punch      Guard #2

        0 handovers, 1 switch. This plan is proved the best: none has fewer handovers, or as many with fewer switches.

        """,
    }
  })
}

test "a page break ends a line, even a comment's" with scenarios {
  text = """
    performers Ann (understudy)
    scene Act 1, scene 2: the quarrel, 60s: Punch, Judy\u{c}break 6s
    # Act two\u{c}scene Bedtime, 1914, 60s: Punch, Baby
    """
  with_tool(() => {
    expect run_on(text) == CommandResult {
      stdout: """
        Scene 1: Act 1, scene 2: the quarrel
          Place  Performer         Left hand  Right hand
          1      Ann (understudy)  Punch      Judy

        Scene 2: Bedtime, 1914
          Place  Performer         Left hand  Right hand
          1      Ann (understudy)  Punch      Baby

        0 handovers. This plan is proved the best: none has fewer.

        """,
    }
  })
}

test "a break after the last scene is refused, on its own line" with scenarios {
  with_tool(() => {
    expect run_on("performers Ann\nscene One, 1m: Punch\nbreak 5s\n# The end\n") == CommandResult {
      exit_code: 2,
      stderr: "hands: a.show:4: a break has to come between two scenes\n",
    }
  })
}

test "a second switch line is refused" with scenarios {
  text = """
    performers Ann, Ben
    switch 5s
    scene Morning, 1m: Punch
    switch 5s
    """
  with_tool(() => {
    expect run_on(text, "on 6s, off 3s")
      == CommandResult { exit_code: 2, stderr: "hands: a.show:5: there's already a switch line\n" }
  })
}

test "two scenes on one line are refused" with scenarios {
  with_tool(() => {
    expect run_on("performers Ann\nscene One, 1m: Punch, Judy scene Two, 2m: Baby")
      == CommandResult {
        exit_code: 2,
        stderr: "hands: a.show:5: a title can't hold \", 1m:\", since each scene needs its own line\n",
      }
  })
}

test "a length that's partly in words is refused, and not cut short" with scenarios {
  with_tool(() => {
    expect run_on("performers Ann\n\u{c}\nscene Song, 2 min, 30s: Punch") == CommandResult {
      exit_code: 2,
      stderr: "hands: a.show:4: a title can't end with \", 2 min\"; write a length like 2m30s\n",
    }
  })
}

test "a comma in brackets doesn't make another performer" with scenarios {
  with_tool(() => {
    text = "performers Ann, Ben (ill, back in May)\nscene One, 1m: Punch"
    expect run_on(text) == CommandResult {
      exit_code: 2,
      stderr: "hands: a.show:2: the name \"Ben (ill\" opens a bracket and doesn't close it\n",
    }
  })
}
