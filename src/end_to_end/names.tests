// Every name that the command accepts can be read back from the page.
import printf
import unicode
import server/scenarios
import ../main { output_for, run_on, with_tool }
import ../printout
import ../show_file

const name_parts: List<Text> = [
  "",
  "a",
  "-",
  " (a in 2)",
  " ",
  "\t",
  "\u{a0}",
  "\u{200b}",
  "\u{200f}",
  "\u{1b}",
  "\u{7}",
]

// What someone sees of a name, who can't count spaces or tell one damaged character from another.
fn seen(name: Str) -> Text {
  var ink = ""
  for c in name.chars {
    if not unicode.is_default_ignorable(c) { ink.push_char(c) }
  }

  printf.replace_control_chars(unicode.words(ink).join(" "))
}

// Returns whether the names are accepted, and reads the page back if they are.
fn can_be_named(people: [Text], cast: [Text]) -> Bool {
  var show = show_file.parse("""
    performers {people[0]}, {people[1]}
    puppet {cast[0]}: on 1s, off 1s
    puppet {cast[1]}: on 1s, off 1s
    scene One, 1m: {cast[0]}
    scene Two, 1m: {cast[0]}, {cast[1]}
    """) catch _ {
    return false
  }

  output = output_for(show).0
  for edit name in show.performers { name = printf.replace_control_chars(name) }
  for edit puppet in show.puppets { puppet.name = printf.replace_control_chars(puppet.name) }
  _ = printout.check(show, output)
  true
}

test "a name that would be misread on the page is refused" with scenarios {
  with_tool(() => {
    expect run_on("performers Ann\npuppet -: on 1s, off 1s\nscene A, 1m: -").stderr
      == "hands: a.show:2: a puppet's name can't start with -, which marks a resting hand\n"
    expect run_on("performers Ann\nperformers Ben, \u{200b}\nscene A, 1m:").stderr
      == "hands: a.show:2: a name is missing\n"
    expect run_on("performers Ann\nperformers Ann\u{200f}\nscene A, 1m:").stderr
      == "hands: a.show:2: there's already a performer called Ann\n"
  })
}

test "a tab or a direction mark doesn't print as a damaged character" with scenarios {
  with_tool(() => {
    expect run_on("performers Ann\nscene The\tend\u{200f}, 1m:").stdout
      .starts_with("Scene 1: The end\n")
  })
}

test "a name is accepted just if it can be told from the others, and from a resting hand" {
  (first, other) = (each(name_parts), each("a", "a a", "a\u{7}"))
  for second in name_parts {
    for third in name_parts {
      name = first + second + third
      is_clear = seen(name) != "" and seen(name) != seen(other)
      expect can_be_named([name, other], ["A", "B"]) == is_clear
      expect can_be_named(["Ann", "Ben"], [name, other])
        == (is_clear and not seen(name).starts_with("-"))
    }
  }
}
