// hands [--time-limit TIME] [--cards] FILE
//
// The command itself. This is the only module that reads or writes anything.
import cli
import io
import system
import ./glove_search/best_hands
import ./glove_search/first_hands
import ./place_search/best_choices
import ./place_search/first_choices
import ./proofs/agreement
import ./report
import ./show { Show }
import ./show_file
import ./time_left { TimeLeft }

pub const exit_no_plan: u8 = 1
const exit_bad_input: u8 = 2
pub const exit_undecided: u8 = 3
const exit_output_lost: u8 = 4

// Plans who wears which puppet in each scene of a show, with as few handovers as possible.
data Options {
  file: cli.File,
  time_limit: TimeLimit = 30s,  // stop searching after about this long
  cards: Bool,                  // print a card for each performer after the plan
}

type TimeLimit = Duration where it > 0s, "has to be more than 0s"

Options is cli.Cli { file as "FILE", time_limit as "--time-limit TIME" }

fn report_mistake(file: cli.File, mistake: show_file.Mistake) -> u8 {
  place = if mistake.line is some(line) { "{file}:{line}" } else { "{file}" }
  io.report(exit_bad_input, "hands: {system.unquoted_line("{place}: {mistake.message}")}")
}

// Returns what to print, and the exit code.
fn answer(show: Show, time_left: fn() -> TimeLeft, with_cards: Bool = false) -> (Text, u8) {
  if show.switch_time is not none { return answer_with_switches(show, time_left, with_cards) }

  timeline = show.timeline()
  match first_hands.find(show, timeline, () => time_left() is :nothing) {
    :found(hands) => {
      plan = best_hands.improve(timeline, hands, () => time_left() is :nothing)
      proof agreement.floor_holds(show, timeline, plan.floor)
      (report.plan_text(show, timeline, plan, with_cards), 0)
    }
    :impossible(dead_end) => (report.dead_end_text(show, dead_end), exit_no_plan)
    :undecided => (report.undecided_text, exit_undecided)
  }
}

fn answer_with_switches(show: Show, time_left: fn() -> TimeLeft, with_cards: Bool) -> (Text, u8) {
  timeline = show.timeline()
  match first_choices.find(show, timeline, time_left) {
    :found(choices) => {
      (staging, floor) = best_choices.improve(show, timeline, choices, time_left)
      (report.staging_text(show, timeline, staging, floor, with_cards), 0)
    }
    :impossible(dead_end) => (report.dead_end_text(show, dead_end), exit_no_plan)
    :undecided => (report.undecided_text, exit_undecided)
  }
}

fn main() -> u8 {
  options = cli.read<Options>("hands") catch e { return cli.report(e) }
  text = io.read_text(options.file.path()) catch e {
    return io.report(exit_bad_input, "hands: {e}")
  }

  show = show_file.parse(text) catch mistake { return report_mistake(options.file, mistake) }

  started = Clock.monotonic()
  (output, exit_code) = answer(show, () => {
    TimeLeft.after((Clock.monotonic() - started).micros(), options.time_limit.micros())
  }, options.cards)

  io.write_stdout(output) catch e { return io.report(exit_output_lost, "hands: {e}") }
  exit_code
}
