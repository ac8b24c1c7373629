// Reads the file that describes a show. README.md gives the format.
part slips

import printf
import unicode
import ./show { Puppet, Scene, Seconds, Show }

// The line is none if the mistake is something that the whole file lacks.
pub data Mistake { line: Int?, message: Text }

type BadLine { message: Text }

type Reader {
  show: Show = Show { performers: [], puppets: [], scenes: [] },
  puppet_by_name: Map<Text, Size> = Map(),
  running_time: Seconds = 0,
  open_break_line: Int? = none,  // This is the line of a break that no scene has followed yet.
}
  claim is_unambiguous(@show)
  claim every _, puppet in @puppet_by_name { puppet < @show.puppets.size }

// Whether no two performers share a name, and each cast names real puppets once each.
// A character who was in a scene twice would be given two hands.
spec fn is_unambiguous(show: Show) -> Bool {
  (every later, name in show.performers {
    every earlier in 0..later { show.performers[earlier] != name }
  }) and every scene in show.scenes { is_cast(scene.cast, show.puppets.size) }
}

spec fn is_cast(cast: [Size], puppet_count: Int) -> Bool {
  every later, puppet in cast {
    puppet < puppet_count and every earlier in 0..later { cast[earlier] != puppet }
  }
}

const misplaced_break = "a break has to come between two scenes"

pub fn parse(text: Str) -> Show {
  claim if succeeds { is_unambiguous(result) }

  var reader = Reader {}
  for line in lines_of(text) {
    reader.read_line(line.text, line.number) catch bad {
      fail Mistake { line: line.number, message: bad.message }
    }
  }

  if reader.open_break_line is some(line) { fail Mistake { line, message: misplaced_break } }
  if reader.show.performers.is_empty() {
    fail Mistake { line: none, message: "there are no performers" }
  }

  if reader.show.scenes.is_empty() { fail Mistake { line: none, message: "there are no scenes" } }
  reader.show
}

// The number is the one that an editor shows.
data Line { number: Int, text: Text }

// An editor may show any of these as the end of a line. CR LF is one break, so it has to go first.
const line_breaks: List<Text> = ["\r\n", "\r", "\u{b}", "\u{85}", "\u{2028}", "\u{2029}"]

// This ends a line too, but editors don't count it in their line numbers.
const page_break = "\u{c}"

fn lines_of(text: Str) -> List<Line> {
  var plain: Text = text, lines = List<Line>()
  for line_break in line_breaks { plain = plain.replace(line_break, "\n") }

  for index, numbered in plain.lines() {
    for part in numbered.split_text(page_break) {
      lines.push(Line { number: index + 1, text: with_plain_spaces(part) })
    }
  }

  lines
}

// Leaves one space between words, and drops the direction marks, which can't be printed safely.
fn with_plain_spaces(line: Str) -> Text {
  kept = without(line, c => c.is_unsafe_to_print() and unicode.is_default_ignorable(c))
  unicode.words(kept).join(" ")
}

fn without(text: Str, is_unwanted: fn(Char) -> Bool) -> Text {
  unicode.split_where(text, is_unwanted).join("")
}

fn Reader.read_line(edit self, line: Str, line_number: Int) {
  keyword = line.words().first() else return
  if keyword.starts_with("#") { return }
  refuse_trailing_comment(line)

  rest = line.trim_prefix(keyword)
  match keyword.lower_ascii() {
    "performers" | "performer" => @read_performers(rest)
    "puppet" => @read_puppet(rest)
    "scene" => @read_scene(rest)
    "break" => @read_break(rest, line_number)
    "switch" => @read_switch(rest)
    else => fail BadLine {
      message: "expected performers, puppet, scene, break or switch, but found \"{keyword}\"",
    }
  }
}

fn Reader.read_performers(edit self, text: Str) {
  for part in text.split(',') {
    name = parse_name(part)
    refuse_open_bracket(name)

    key = name_key(name)
    if @show.performers.any(other => name_key(other) == key) {
      fail BadLine { message: "there's already a performer called {name}" }
    }

    @show.performers.push(name)
  }
}

fn Reader.read_puppet(edit self, text: Str) {
  wrong_shape = BadLine { message: "expected a line like \"puppet Punch: on 5s, off 3s\"" }
  (written_name, some(times)) = text.cut(':') else fail wrong_shape
  (first, some(second)) = times.cut(',') else fail wrong_shape
  put_on = unicode.trim(first).strip_prefix("on") else fail wrong_shape
  take_off = unicode.trim(second).strip_prefix("off") else fail wrong_shape

  name = parse_name(written_name)
  key = name_key(name)
  refuse_resting_mark(key)
  if @puppet_by_name.has(key) {
    fail BadLine { message: "there's already a puppet called {name}" }
  }

  puppet = Puppet { name, put_on: parse_time(put_on), take_off: parse_time(take_off) }
  @puppet_by_name[key] = @show.puppets.size
  @show.puppets.push(puppet)
}

fn Reader.read_scene(edit self, text: Str) {
  wrong_shape = BadLine { message: "expected a line like \"scene The quarrel, 2m: Punch, Judy\"" }

  // Cutting from the right lets a title have colons and commas of its own.
  (heading, some(names)) = text.cut_last(':') else fail wrong_shape
  (title, some(length)) = heading.cut_last(',') else fail wrong_shape
  if unicode.trim(title).is_empty() { fail wrong_shape }
  refuse_hidden_scene(title)
  refuse_length_in_words(title)
  refuse_comma_in_length(title, length)

  scene = Scene { title: unicode.trim(title), length: parse_time(length), cast: @parse_cast(names) }
  @add_running_time(scene.length)
  @show.scenes.push(scene)
  @open_break_line = none
}

fn Reader.parse_cast(self, names: Str) -> List<Size> {
  claim if succeeds { is_cast(result, @show.puppets.size) }

  var cast = List<Size>()
  if unicode.trim(names).is_empty() { return cast }
  for part in names.split(',') {
    name = parse_name(part)
    puppet = @puppet_by_name.get(name_key(name))
      else fail BadLine { message: "no puppet called {name} is listed above this line" }
    if cast.has(puppet) { fail BadLine { message: "{name} is in this scene twice" } }
    cast.push(puppet)
  }

  cast
}

fn Reader.read_break(edit self, text: Str, line_number: Int) {
  length = parse_time(text)
  if @show.scenes.is_empty() or @open_break_line is not none {
    fail BadLine { message: misplaced_break }
  }

  @add_running_time(length)
  @show.scenes[@show.scenes.size - 1].break_after = length
  @open_break_line = line_number
}

fn Reader.read_switch(edit self, text: Str) {
  if @show.switch_time is not none { fail BadLine { message: "there's already a switch line" } }
  @show.switch_time = parse_time(text)
}

fn Reader.add_running_time(edit self, length: Seconds) {
  @running_time = Seconds.of(@running_time + length)
    else fail BadLine { message: "the show is too long to count in seconds" }
}

fn parse_name(text: Str) -> Str {
  name = unicode.trim(text)
  if name_key(name).is_empty() { fail BadLine { message: "a name is missing" } }
  if name.has(',') or name.has(':') {
    fail BadLine { message: "a name can't have a comma or a colon, but found \"{name}\"" }
  }

  name
}

// Two names are the same if they differ only in case, or in ways that the page doesn't show.
fn name_key(name: Str) -> Text {
  visible = with_plain_spaces(without(name, unicode.is_default_ignorable))
  unicode.name_key(printf.replace_control_chars(visible))
}

table Unit | letter: u8 | seconds: Int {
  hour     | 'h'        | 3600
  minute   | 'm'        | 60
  second   | 's'        | 1
}

// Reads a time such as "45s", "2m" or "1m 30s".
fn parse_time(text: Str) -> Seconds {
  written = unicode.trim(text)
  not_a_time = BadLine { message: "expected a time like 45s, 2m or 1m30s, but found \"{written}\"" }
  var rest = written, total: Seconds = 0
  for unit in Unit.all {
    (digits, some(after)) = rest.cut(unit.letter) else continue
    count = digits.trim().parse_digits(10) else fail not_a_time
    total = Seconds.of(i128(total) + i128(count) * unit.seconds)
      else fail BadLine { message: "{written} is too long to count in seconds" }
    rest = after
  }

  if written.is_empty() or not rest.is_empty() { fail not_a_time }
  total
}
