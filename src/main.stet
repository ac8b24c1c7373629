// hands FILE
//
// The command itself. This is the only module that reads or writes anything.
import cli
import io
import system
import ./show_file

const exit_bad_input: u8 = 2

// Plans who wears which puppet in each scene of a show, with as few handovers as possible.
data Options { file: cli.File }

Options is cli.Cli { file as "FILE" }

fn report_mistake(file: cli.File, mistake: show_file.Mistake) -> u8 {
  place = if mistake.line is some(line) { "{file}:{line}" } else { "{file}" }
  io.report(exit_bad_input, "hands: {system.unquoted_line("{place}: {mistake.message}")}")
}

fn main() -> u8 {
  options = cli.read<Options>("hands") catch e { return cli.report(e) }
  text = io.read_text(options.file.path()) catch e {
    return io.report(exit_bad_input, "hands: {e}")
  }

  show = show_file.parse(text) catch mistake { return report_mistake(options.file, mistake) }

  Console.print("The show has {show.scenes.size.with_noun("scene", "scenes")}.")
  0
}
