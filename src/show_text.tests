// Writes the parts of a show file that most tests have in common.

// Returns a line for each of the names, which have spaces between them.
pub fn puppet_lines(names: Str, times: Str = "on 5s, off 5s") -> Text {
  names.words().map(name => "puppet {name}: {times}").join("\n")
}
