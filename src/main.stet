// hands [--time-limit TIME] [--cards] FILE
//
// The command itself. This is the only module that reads or writes anything.
import cli
import io
import system
import ./answer { Answer, is_true_of }
import ./glove_search/glove_search
import ./place_search/place_search
import ./report
import ./show { Show, Timeline }
import ./show_file
import ./time_left { TimeLeft }

pub const exit_no_plan: u8 = 1
const exit_bad_input: u8 = 2
pub const exit_undecided: u8 = 3
const exit_output_lost: u8 = 4

// Plans who wears which puppet in each scene of a show, with as few handovers as possible.
data Options {
  file: cli.File,
  time_limit: TimeLimit = 30s,  // stop searching after about this long
  cards: Bool,                  // print a card for each performer after the plan
}

type TimeLimit = Duration where it > 0s, "has to be more than 0s"

Options is cli.Cli { file as "FILE", time_limit as "--time-limit TIME" }

fn report_mistake(file: cli.File, mistake: show_file.Mistake) -> u8 {
  place = if mistake.line is some(line) { "{file}:{line}" } else { "{file}" }
  io.report(exit_bad_input, "hands: {system.unquoted_line("{place}: {mistake.message}")}")
}

fn search(show: Show, timeline: Timeline, time_left: fn() -> TimeLeft) -> Answer {
  proved require timeline.is_of(show), timeline == show.timeline()
  claim is_true_of(result, show, timeline)

  if show.switch_time is none {
    glove_search.run(show, timeline, () => time_left() is :nothing)
  } else {
    place_search.run(show, timeline, time_left)
  }
}

fn exit_code_for(answer: Answer) -> u8 {
  match answer {
    :found(_) => 0
    :impossible(_) => exit_no_plan
    :undecided => exit_undecided
  }
}

fn main() -> u8 {
  options = cli.read<Options>("hands") catch e { return cli.report(e) }
  text = io.read_text(options.file.path()) catch e {
    return io.report(exit_bad_input, "hands: {e}")
  }

  show = show_file.parse(text) catch mistake { return report_mistake(options.file, mistake) }

  started = Clock.monotonic()
  timeline = show.timeline()
  answer = search(show, timeline, () => {
    TimeLeft.after((Clock.monotonic() - started).micros(), options.time_limit.micros())
  })

  output = report.answer_text(show, timeline, answer, options.cards)
  io.write_stdout(output) catch e { return io.report(exit_output_lost, "hands: {e}") }
  exit_code_for(answer)
}
