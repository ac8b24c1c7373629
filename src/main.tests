// The ways in which the tests in end_to_end/ run the command, and the tests of its command line.
import server/scenarios { CommandResult, run_command, write_file }
import ./show_text { puppet_lines }
import ./time_left { take_step }

// Runs the steps on a simulated machine that has the real main.
pub fn with_tool(steps: fn()) { scenarios.run(main, autostart: false, steps) }

const stock_puppets = "Punch Judy Baby Clown Doctor Ghost"

// Runs the command on a.show. That starts with a line for each stock puppet that the text names.
pub fn run_on(text: Str, times: Str = "on 4s, off 2s") -> CommandResult {
  names = stock_puppets.words().filter(name => text.contains(name))
  write_file("a.show", names.map(name => puppet_lines(name, times) + "\n").join("") + text)
  run_command("a.show")
}

// Returns what the command prints for a show, and its exit code.
fn output_of(show: Show, time_left: fn() -> TimeLeft, with_cards: Bool) -> (Text, u8) {
  timeline = show.timeline()
  answer = search(show, timeline, time_left)
  (report.answer_text(show, timeline, answer, with_cards), exit_code_for(answer))
}

// The same, if the search has no limit.
pub fn output_for(show: Show, with_cards: Bool = false) -> (Text, u8) {
  output_of(show, () => :plenty, with_cards)
}

// The same, if the search may only look at its clock so many times.
pub fn output_within(show: Show, allowed_steps: Int, with_cards: Bool = false) -> (Text, u8) {
  var steps = 0
  output_of(show, () => take_step(edit steps, allowed_steps), with_cards)
}

test "a file that can't be used is reported, and exits with 2" with scenarios {
  with_tool(() => {
    expect run_command("a.show")
      == CommandResult { exit_code: 2, stderr: "hands: \"a.show\": no such file or folder\n" }

    write_file("a.show", "performers Ann\n")
    expect run_command("a.show")
      == CommandResult { exit_code: 2, stderr: "hands: a.show: there are no scenes\n" }

    write_file("a.show", "performers Ann\nscene One, 1m: Punch\n")
    expect run_command("a.show") == CommandResult {
      exit_code: 2,
      stderr: "hands: a.show:2: no puppet called Punch is listed above this line\n",
    }
  })
}

test "the time limit is 30 seconds unless it's given, and can't be nothing" with scenarios {
  with_tool(() => {
    expect run_command("--help").stdout.contains("after about this long (30s by default)")
    expect run_command("--time-limit 0s a.show") == CommandResult {
      exit_code: 2,
      stderr: "hands: --time-limit: has to be more than 0s (see --help)\n",
    }
  })
}
