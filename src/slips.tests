import ./show { Scene }
import ./show_file { complaint, parse, sample, written_time }

// These are pieces of ordinary remarks, and of lines that someone has commented out.
table Remark | words: Str {
  space      | " "
  note       | "ill until May"
  comma      | ", "
  character  | "Punch"
  length     | ", 2m:"
  times      | ": on 1s, off 1s"
}

table Aside | words: Str {
  word      | "ill"
  space     | " "
  comma     | ", back"
  inner     | "(May)"
  list      | "(May, June)"
}

// Some ways in which people write a time, whether or not the format has them.
fn spellings(seconds: Int) -> List<Text> {
  (hours, minutes, rest) = (seconds / 3600, seconds / 60 % 60, seconds % 60)
  var all = List<Text>()
  for mark in ["", " ", ",", ", ", " ,", " and ", "+", ".", ":"] {
    all.push("{hours}h{mark}{minutes}m{mark}{rest}s")
    all.push("{seconds / 60}m{mark}{rest}s")
  }

  for mark in [",", ".", "'"] {
    all.push(seconds.with_commas().replace(",", mark) + "s")
    all.push("{seconds}{mark}0 s")
    if seconds % 6 == 0 { all.push("{seconds / 60}{mark}{rest / 6}m") }
  }

  for gap in ["", " ", "\t "] {
    for word in ["min", "Mins", "minute", "MINUTES"] {
      all.push("{seconds / 60}{gap}{word}{gap},{gap}{rest}s")
    }

    for word in ["hr", "HRS", "Hour", "hours"] {
      all.push("{hours}{gap}{word}{gap},{gap}{minutes}m{rest}s")
    }
  }

  all
}

test "a comment can't follow something else on its line" {
  line = each(
    "performers Ben  # Cal is ill, back in May",
    "performers Ben, #Cal",
    "scene A, 1m: Punch # It was A, 2m:",
  )
  expect complaint(line) == "3: a comment has to be on a line of its own"
}

test "a # can be part of a name or a title" {
  expect complaint("performers Extra #1\nscene #2 in C# minor, 1m: Punch") == "accepted"
}

test "what a comment says never becomes part of the show" (remarks: List<Remark>) {
  comment = "#" + remarks.map(remark => remark.words).join("")
  text = sample + "\n"
  for at, byte in text.bytes {
    if byte is not '\n' | ',' { continue }

    // The comment takes the place of the rest of the line.
    (before, after) = (text[..at + 1].trim_suffix("\n"), text[at..].cut('\n').1 else "")
    for gap in if byte == ',' { ["", " "] } else { [" ", "\t"] } {
      parsed = parse("{before}{gap}{comment}\n{after}") catch _ { continue }
      expect parsed == parse("{before.trim_suffix(",")}\n{after}")
    }
  }
}

test "a remark in brackets never becomes a performer" (asides: List<Aside>) {
  name = "Ben ({asides.map(aside => aside.words).join("")})"
  parsed = parse("performers Ann, {name}, Cy\nscene A, 1m:") catch _ {
    expect name.has(',')
    return
  }

  expect parsed.performers.size == 3
}

test "only a performer's name has to close its brackets" {
  expect complaint(
    "performers {each("Ben (a) (b)", "Ben ((a))", "1) Ben", "Ben [a")}\nscene A, 1m:"
  ) == "accepted"
  expect complaint("puppet Judy (old: on 1s, off 1s\nscene A (1, 1m: Judy (old") == "accepted"
  name = each("Ben (", "Ben ((a)", "1) Ben (a")
  expect complaint("performers {name}")
    == "3: the name \"{name}\" opens a bracket and doesn't close it"
}

test "whatever takes the place of a line break, the show is read as it was meant or refused" {
  var lines = sample.lines().filter(line => not line.is_blank()).map(line => "{line}")
  lines.push("scene Encore , 1 m 5 s : Punch")
  lines.push("scene Bows,5s:")
  joint = each("", " ", "\t", "; ", ", ", ". ", " / ", "; break 5s; ", "\u{a0}", "\u{c}", "\u{1c}")

  // A comment rightly takes in the rest of its line, and so does a list of performers.
  at = each(3..lines.size)
  parsed = parse(lines[..at].join("\n") + joint + lines[at..].join("\n")) catch _ { return }
  expect parsed == parse(lines.join("\n"))
}

test "a title may have commas, times and colons, unless they come in that order with nothing else" {
  title = each("Act 1, scene 2: the quarrel", "1m: go", "Wait, 5m", "Now: wait, 5m", "A, 1914: B")
  expect parse("performers Ann\nscene {title}, 1m:").scenes[0].title == title
}

test "a scene's length with a comma in it is refused" {
  expect complaint("scene Song, 1,5m: Punch") == "3: a time can't have a comma, but found \"1,5m\""
  expect complaint("scene Song, 2m, 30s: Punch")
    == "3: a time can't have a comma, but found \"2m, 30s\""
}

test "a title may speak of minutes or hours, unless it ends with a comma and a number of them" {
  title =
    each("2 min", "Song 2 min", "Wait, minutes", "A, 2 hours later", "A, 2 min, B", "A, 2 men")
  expect parse("performers Ann\nscene {title}, 1m:").scenes[0].title == title
}

test "however a length is written, a scene is read as it was meant or refused" (seconds: u32) {
  for title in ["Song", "1", "Act 1, 2", "London, 1920s", "Act 1: Well, hello", "Well,"] {
    opening = "performers Ann\nscene {title}"
    meant: List<Scene> = [Scene { title, cast: [], length: seconds }]
    expect parse("{opening}, {written_time(seconds)}:").scenes == meant
    for length in spellings(seconds) {
      parsed = parse("{opening}, {length}:") catch _ { continue }
      expect parsed.scenes == meant
    }
  }
}
