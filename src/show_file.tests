import ./model

pub const sample = """
  # A comment
  performers Ann, Ben Ode
  puppet Punch: on 5s, off 3s
  puppet Guard #2: on 1m 5s, off 0s

  scene Act 1: Well, hello, 1m30s: guard #2, PUNCH
  break 10s
  scene Music, 20s:
  Scene The end, 1h: Punch
  """

// Returns the complaint about some lines that follow two good ones.
pub fn complaint(lines: Str) -> Text {
  _ = parse("performers Ann\npuppet Punch: on 1s, off 1s\n{lines}") catch mistake {
    return "{mistake.line else 0}: {mistake.message}"
  }

  "accepted"
}

pub fn written_time(seconds: Int) -> Text {
  parts = [(seconds / 3600, "h"), (seconds / 60 % 60, "m"), (seconds % 60, "s")]
  if seconds == 0 { return "0s" }
  parts.filter(part => part.0 > 0).map(part => "{part.0}{part.1}").join("")
}

fn written(show: Show) -> Text {
  var lines = show.performers.map(name => "performer {name}")
  for puppet in show.puppets {
    (on, off) = (written_time(puppet.put_on), written_time(puppet.take_off))
    lines.push("puppet {puppet.name}: on {on}, off {off}")
  }

  for scene in show.scenes {
    names = scene.cast.map(puppet => show.puppets[puppet].name).join(", ")
    lines.push("scene {scene.title}, {written_time(scene.length)}: {names}")
    if scene.break_after > 0 { lines.push("break {written_time(scene.break_after)}") }
  }

  lines.join("\n")
}

table LineBreak   | characters: Str {
  line_feed       | "\n"
  windows         | "\r\n"
  carriage_return | "\r"
  vertical_tab    | "\u{b}"
  next_line       | "\u{85}"
  line            | "\u{2028}"
  paragraph       | "\u{2029}"
}

test "reads every kind of line" {
  expect parse(sample) == Show {
    performers: ["Ann", "Ben Ode"],
    puppets: [
      Puppet { name: "Punch", put_on: 5, take_off: 3 },
      Puppet { name: "Guard #2", put_on: 65, take_off: 0 },
    ],
    scenes: [
      Scene { title: "Act 1: Well, hello", cast: [1, 0], length: 90, break_after: 10 },
      Scene { title: "Music", cast: [], length: 20 },
      Scene { title: "The end", cast: [0], length: 3600 },
    ],
  }
}

test "a show that's written out reads back the same" (seed: u64, scale: u16) {
  var made = model.random_show(seed, performers: 3, puppets: 7, scenes: 6)
  made.scenes[5].break_after = 0
  for edit puppet in made.puppets {
    puppet.put_on *= scale
    puppet.take_off *= scale
  }

  for edit scene in made.scenes {
    scene.length *= scale
    scene.break_after *= scale
  }

  expect parse(written(made)) == made
}

test "a switch line may stand anywhere, and changes nothing else" {
  var lines = sample.lines().map(line => "{line}")
  seconds = each(0, 65)
  lines.insert(each(0..10), "Switch {written_time(seconds)}")
  expect parse(lines.join("\n")) == Show { ..parse(sample), switch_time: seconds }
}

test "reads a file that was saved on Windows" {
  expect parse("\u{feff}" + sample.replace("\n", "\r\n")) == parse(sample)
}

test "a line that ends with a bare carriage return doesn't swallow the next" {
  opening = "performers Ann\nscene One, 1m:"
  expect parse("{opening}\n# Act two\rscene Two, 1m:").scenes.size == 2
  expect parse("{opening}\rbreak 5s\rscene Two, 1m:").scenes.size == 2
}

test "a file is the same show with any mix of line breaks" (breaks: [LineBreak; 9]) {
  // The space keeps a blank line's two breaks from joining into one.
  var text = ""
  for at, line in sample.lines() { text += "{line} {breaks[at].characters}" }

  expect parse(text) == parse(sample)
  expect parse(text + "oops") fails Mistake { line: some(10), .. }
}

test "a page break ends a line as any other does, but adds no line number" (are_pages: [Bool; 9]) {
  var text = ""
  for at, line in sample.lines() {
    text += line + if are_pages[at] { "\u{c}" } else { "\n" }
  }

  expect parse(text) == parse(sample)
  _ = parse(text + "oops") catch mistake {
    expect mistake.line == 1 + text.count("\n")
    return
  }

  panic("the last line is wrong")
}

test "a mistake is reported with its line" {
  expect complaint("act 1")
    == "3: expected performers, puppet, scene, break or switch, but found \"act\""
  expect complaint("swich 5s")
    == "3: expected performers, puppet, scene, break or switch, but found \"swich\""
  expect complaint("performers ann") == "3: there's already a performer called ann"
  expect complaint("performers Ben,") == "3: a name is missing"
  expect complaint("puppet punch: on 1s, off 1s") == "3: there's already a puppet called punch"
  expect complaint("puppet A, B: on 1s, off 1s")
    == "3: a name can't have a comma or a colon, but found \"A, B\""
  expect complaint("performers Ben: Cal")
    == "3: a name can't have a comma or a colon, but found \"Ben: Cal\""
  expect complaint("scene A, 1s: Judy") == "3: no puppet called Judy is listed above this line"
  expect complaint("scene A, 1s: Punch, Punch") == "3: Punch is in this scene twice"
}

test "a line of the wrong shape gets an example" {
  for line in ["puppet Judy", "puppet Judy: on 1s", "puppet Judy: off 1s, on 1s"] {
    expect complaint(line) == "3: expected a line like \"puppet Punch: on 5s, off 3s\""
  }

  for line in ["scene A, 1s", "scene A: Punch", "scene , 1s: Punch"] {
    expect complaint(line) == "3: expected a line like \"scene The quarrel, 2m: Punch, Judy\""
  }
}

test "a show needs performers and scenes" {
  expect parse("") fails Mistake { line: none, message: "there are no performers" }
  expect parse("performers Ann") fails Mistake { line: none, message: "there are no scenes" }
}

test "a name is refused a second time, however far apart and however it's typed" {
  expect complaint("performers Zo\u{eb}, Ben, ZOE\u{308}")
    == "3: there's already a performer called ZOE\u{308}"
  expect complaint("puppet Judy: on 1s, off 1s\nscene A, 1s: Punch, Judy, PUNCH")
    == "4: PUNCH is in this scene twice"
}

test "a break goes between two scenes" {
  expect complaint("break 1s\nscene A, 1s:") == "3: {misplaced_break}"
  expect complaint("scene A, 1s:\nbreak 1s\n# The end") == "4: {misplaced_break}"
  expect complaint("scene A, 1s:\nbreak 1s\nbreak 1s\nscene B, 1s:") == "5: {misplaced_break}"
}

test "a switch line doesn't count as a scene between two breaks" {
  expect complaint("scene A, 1s:\nbreak 1s\nswitch 1s\nbreak 1s\nscene B, 1s:")
    == "6: {misplaced_break}"
}

test "there's one switch line at most, with a time" {
  expect complaint("switch 0s\nswitch 0s") == "4: there's already a switch line"
  time = each("", "5", "-5s", "1,5s")
  expect complaint("switch {time}")
    == "3: expected a time like 45s, 2m or 1m30s, but found \"{time}\""
}

test "a time is whole numbers with units, largest first" {
  expect parse_time(each("", "5", "s", "-5s", "1.5s", "5s1m", "1m30", "5sec")) fails BadLine { .. }
}

test "times that would overflow are refused" {
  expect complaint("scene A, 9223372036854775807h:")
    == "3: 9223372036854775807h is too long to count in seconds"
  expect complaint("scene A, {1 << 60}s:\nscene B, 1s:")
    == "4: the show is too long to count in seconds"
  expect complaint("scene A, {1 << 60}s:\nbreak 1s\nscene B, 0s:")
    == "4: the show is too long to count in seconds"
}

test "a damaged file is refused, or has a timeline" (position: u16, new_byte: u8?) {
  var bytes = copy sample.bytes
  at = Int(position) % bytes.size
  if new_byte is some(byte) { bytes[at] = byte } else { bytes.truncate(at) }
  parsed = parse(bytes.utf8_lossy()) catch _ { return }
  expect parsed.timeline().appearances.size == parsed.scenes.sum(scene => scene.cast.size)
}
