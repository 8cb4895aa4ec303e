// xmpnorm [FILE] [--output OUT]
import cli
import io
import system
import ./normalize { normalize }
import ./source

// Rewrites an XMP sidecar in one canonical form. With no FILE, or with -, it reads standard input.
data Options {
  file: cli.FileOrDash?,
  output: cli.FileOrDash?,  // save the result to OUT, which may be FILE, and don't print it
}

Options is cli.Cli { file as "FILE", output as "-o --output OUT" }

const exit_refused: u8 = 1
const exit_unreadable: u8 = 2
const exit_unwritable: u8 = 3

fn read_input(file: cli.FileOrDash?) -> List<u8> {
  reader = io.reader_or_stdin(file?.path())
  reader.read_all()
}

// Words a refusal as compilers do, so that an editor can jump to the place.
fn describe(refusal: source.Refusal, file: cli.FileOrDash?) -> Text {
  name = if file is some(named) and named.path() is not none { "{named.text()}" } else { "<stdin>" }
  "{name}:{refusal.line}:{refusal.column}: {refusal.message}"
}

// Prints the message on standard error, with any control characters escaped, and returns the code.
fn report(exit_code: u8, message: Str) -> u8 {
  io.report(exit_code, "xmpnorm: {system.unquoted_line(message)}")
}

fn main() -> u8 {
  // Nothing is saved or printed for a sidecar that's refused.
  claim before io.save_or_print(_, _) { normalize returned _ }
  claim never uses files except [files.read, io.save_or_print]

  options = cli.read<Options>("xmpnorm") catch e { return cli.report(e) }
  input = read_input(options.file) catch e { return report(exit_unreadable, "{e}") }
  output = normalize(input) catch refusal {
    return report(exit_refused, describe(refusal, options.file))
  }

  io.save_or_print(options.output?.path(), add => add(output)) catch e {
    return report(exit_unwritable, "couldn't write the result: {e}")
  }

  0
}
