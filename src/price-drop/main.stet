// price-drop [--pretty] [FILE]
import cli
import io
import json
import system
import ./batch

// Decides the price-drop claims in a JSON file, or in standard input, and prints an answer for
// each.
data Options {
  file: cli.File?,
  pretty: Bool,  // indent the answers
}

Options is cli.Cli { file as "FILE" }

fn report(exit_code: u8, message: Str) -> u8 {
  io.report(exit_code, "price-drop: {system.unquoted_line(message)}")
}

fn main() -> u8 {
  options = cli.read<Options>("price-drop") catch e { return cli.report(e) }
  input = io.reader_or_stdin(options.file?.path()).read_all() catch e { return report(2, "{e}") }
  io.with_stdout(print => batch.run(input, answer => {
    if options.pretty { print(json.pretty(answer)) } else { print(answer) }
    print("\n")
  })) catch e {
    return match e {
      batch.BadInput(bad) => report(1, bad.message)
      io.Error(cause) => report(3, "the output is incomplete: {cause}")
    }
  }

  0
}
