// Refuses the slips that fit the format, and so would change the show or its plan without a word.
// README.md lists them, and some that these can't catch.
part of show_file

// A comment after something else would be read as more names, or as a scene's length and cast.
// A # that's a number's, as the one in "Guard #2" is, doesn't start one.
fn refuse_trailing_comment(line: Str) {
  words = unicode.split_where(line, c => c.is_space() or c == ',')
  if words.any(word => word.starts_with("#") and word.get(1) is not some('0'..='9')) {
    fail BadLine { message: "a comment has to be on a line of its own" }
  }
}

// "Ben (ill, back in May)" is cut at its comma, and would be two performers.
fn refuse_open_bracket(name: Str) {
  var open = 0
  for byte in name.bytes {
    if byte == '(' { open += 1 }
    if byte == ')' and open > 0 { open -= 1 }
  }

  if open > 0 {
    fail BadLine { message: "the name \"{name}\" opens a bracket and doesn't close it" }
  }
}

// A hand that raised such a puppet would look in the plan as if it were resting.
fn refuse_resting_mark(puppet_key: Str) {
  if puppet_key.starts_with("-") {
    fail BadLine { message: "a puppet's name can't start with -, which marks a resting hand" }
  }
}

// If two scene lines are run together, all of the first would pass for part of the second's title.
fn refuse_hidden_scene(title: Str) {
  for part in title.split(',').list()[1..] {
    (length, some(_)) = part.cut(':') else continue
    _ = parse_time(length) catch _ { continue }
    fail BadLine {
      message: "a title can't hold \",{length}:\", since each scene needs its own line",
    }
  }
}

const decimal_digits = ascii_set("0123456789")
const unit_words: List<Text> = ["min", "mins", "minute", "minutes", "hr", "hrs", "hour", "hours"]

// In "Song, 2 min, 30s", the minutes would pass for the end of the title, and the scene would be
// 30 seconds long.
fn refuse_length_in_words(title: Str) {
  (_, some(tail)) = title.cut_last(',') else return
  ending = unicode.trim(tail)
  number_size = ending.skip(0, decimal_digits)
  if number_size > 0 and unit_words.has(unicode.trim(ending[number_size..]).lower_ascii()) {
    fail BadLine {
      message: "a title can't end with \",{tail.trim_end()}\"; write a length like 2m30s",
    }
  }
}

// In "Song, 1,5m" or "Song, 2m, 30s", the last comma is inside the length. Cutting there would
// leave part of the length in the title, and the rest would pass for the whole of it.
fn refuse_comma_in_length(title: Str, length: Str) {
  (_, some(tail)) = title.cut_last(',') else return
  if unicode.trim(tail).is_empty() { return }
  _ = parse_time(tail + length) catch _ { return }
  written = "{tail},{length}"
  fail BadLine { message: "a time can't have a comma, but found \"{unicode.trim(written)}\"" }
}
