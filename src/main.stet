// xmpnorm [FILE] [--output OUT]
// xmpnorm [FILE] --compare NEW [--ignore NAME]...
part comparing

import cli
import file_changes { Snapshot }
import file_details
import io
import system
import ./changes
import ./folders { Sidecar }
import ./ignoring { Pattern }
import ./listing { Listing }
import ./model { Packet, Property }
import ./names
import ./normalize { normalize, read_arranged }
import ./pairing
import ./source

// Rewrites an XMP sidecar in one canonical form. With no FILE, or with -, it reads standard input.
data Options {
  file: cli.FileOrDash?,
  output: cli.FileOrDash?,  // save the result to OUT, which may be FILE, and don't print it
  compare: cli.FileOrDash?,  // print which facts differ between FILE and NEW, or two folders
  ignore: List<Text>,  // don't compare this property: prefix:name or {URI}name, where name may be *
}
  where compare is none or output is none, "--output can't be used with --compare",
    compare is not none or ignore.is_empty(), "--ignore needs --compare"

Options is cli.Cli {
  file as "FILE", output as "-o --output OUT", compare as "--compare NEW", ignore as "--ignore NAME"
}

const exit_refused: u8 = 1
const exit_unreadable: u8 = 2
const exit_unwritable: u8 = 3
const exit_different: u8 = 4

// Unlike a Reader, a File starts again if another program saves it during the read.
fn read_input(file: cli.FileOrDash?) -> List<u8> {
  claim before io.open(path) { identical(some(path), file?.path()) }
  claim if file?.path() is not none { io.open_stdin never called and io.read_stdin never called }
  claim if succeeds {
    (any io.File.read_all(_, _) returned bytes { result == bytes })
      or any io.read_stdin(_) returned bytes { result == bytes }
  }

  opened = if file?.path() is some(path) {
    io.open(path)
  } else {
    io.open_stdin() else return io.read_stdin()
  }

  opened.read_all()
}

// A pipe or a device can't be rewritten in place.
fn is_regular_file(file: cli.FileOrDash?) -> Bool {
  file?.path() is some(path) and io.stat(path) is some(found) and found.kind == :file
}

fn names_one_file(options: Options) -> Bool {
  input = options.file?.path() else return false
  output = options.output?.path() else return false
  if not is_regular_file(options.file) { return false }

  // A file's identity changes whenever an editor replaces it, so that only decides where there's no
  // full path to compare, as with /dev/fd/3 for a file that has no name.
  io.is_within(input, output) catch io.Error { reason: :denied, .. } {
    io.is_same_file(input, output)
  }
}

// Saves in place. It fails with `changed` unless the file still holds what was read.
fn replace_input(file: cli.FileOrDash?, original: [u8], text: Str) {
  claim before Snapshot.replace_if_unchanged(expected, path, data, _) {
    expected.bytes == original and identical(some(path), file?.path()) and data == text.bytes
  }

  claim Snapshot.replace_if_unchanged.calls.size <= 1
  claim if succeeds {
    Snapshot.replace_if_unchanged returned _
      or any file_changes.snapshot(_, _) returned found { found.bytes == text.bytes }
  }

  path = file?.path() else panic("a run in place has an output file")
  Snapshot { bytes: original }.replace_if_unchanged(path, text) catch e {
    // Another run may have just saved the same result.
    if e.reason is not :changed or file_changes.snapshot(path).bytes != text.bytes { fail e }
  }
}

fn write_output(file: cli.FileOrDash?, text: Str) {
  claim before io.save_or_print(path, _) { identical(path, file?.path()) }
  claim before add_piece(_, piece) { piece == text.bytes }
  claim add_piece.calls.size <= 1
  claim if succeeds { add_piece returned _ }
  claim if succeeds and file is none { io.printed() == text.bytes }

  io.save_or_print(file?.path(), add => add_piece(add, text))
}

// A claim can't name a callback's calls, so they go through here.
fn add_piece(add: fn([u8]) fails io.Error, piece: [u8]) { add(piece) }

fn name_of(file: cli.FileOrDash?) -> Text {
  if file is some(named) and named.path() is not none { "{named.text()}" } else { "<stdin>" }
}

// Words a refusal as compilers do, so that an editor can jump to the place.
fn describe(refusal: source.Refusal, name: Str) -> Text {
  "{name}:{refusal.line}:{refusal.column}: {refusal.message}"
}

// Prints the message on standard error, with any control characters escaped, and returns the code.
fn report(exit_code: u8, message: Str) -> u8 {
  io.report(exit_code, "xmpnorm: {system.unquoted_line(message)}")
}

fn report_unreadable(error: io.Error) -> u8 { report(exit_unreadable, "{error}") }

fn report_unwritable(error: io.Error) -> u8 {
  report(exit_unwritable, "couldn't write the result: {error}")
}

fn main() -> u8 {
  // Nothing is saved or printed for a sidecar that's refused.
  claim before io.save_or_print(_, _) { normalize returned _ }
  claim before Snapshot.replace_if_unchanged(_, _, _, _) { normalize returned _ }
  claim never uses files except [files.read, io.save_or_print, Snapshot.replace_if_unchanged]

  // What's written is the normalized input, and it goes where the command line says.
  claim before read_input(file) {
    any cli.read<Options>(_, _, _, _, _) returned options {
      file == options.file or (options.compare is not none and file == options.compare)
    }
  }

  // A comparison never gets as far as this, so it changes no file.
  claim before normalize(sidecar) {
    (any read_input(_) returned input { sidecar == input })
      and any cli.read<Options>(_, _, _, _, _) returned options { options.compare is none }
  }

  claim before write_output(file, text) {
    (any normalize(_) returned output { text == output })
      and any cli.read<Options>(_, _, _, _, _) returned options { file == options.output }
  }

  claim before replace_input(file, original, text) {
    (any normalize(_) returned output { text == output })
      and (any read_input(_) returned input { original == input })
      and any cli.read<Options>(_, _, _, _, _) returned options { file == options.output }
  }

  // A run in place never saves without a look at what the file holds now.
  claim before write_output(_, _) {
    is_regular_file returned false or names_one_file returned false
  }

  claim never uses io.save_or_print except [write_output]
  claim never uses Snapshot.replace_if_unchanged except [replace_input]
  claim never uses Stdout except [write_output, compare, cli.read, cli.report]
  claim before compare(_) {
    any cli.read<Options>(_, _, _, _, _) returned options { options.compare is not none }
  }

  claim write_output.calls.size + replace_input.calls.size <= 1

  // cli.report only returns 0 when it has printed the help.
  claim if result == 0 {
    write_output returned _ or replace_input returned _ or compare returned 0 or cli.report called
  }

  options = cli.read<Options>("xmpnorm", reject_repeats: true) catch e { return cli.report(e) }
  if options.compare is not none { return compare(options) }

  // This is settled before the read, since another program may move the file after it.
  replaces_file = is_regular_file(options.output) catch e { return report_unwritable(e) }
  is_in_place = replaces_file and (names_one_file(options) catch e { return report_unreadable(e) })

  input = read_input(options.file) catch e { return report_unreadable(e) }
  output = normalize(input) catch refusal {
    return report(exit_refused, describe(refusal, name_of(options.file)))
  }

  if is_in_place {
    replace_input(options.output, input, output) catch e { return report_unwritable(e) }
  } else {
    write_output(options.output, output) catch e { return report_unwritable(e) }
  }

  0
}
