// The command with --compare. It reports what it can't read and goes on, so a failure that's passed
// up always means that the report couldn't be written.
part of main

table Outcome | exit_code: u8 {
  same        | 0
  different   | exit_different
  refused     | exit_refused
  unreadable  | exit_unreadable
}

type Comparison { ignored: List<Pattern>, outcome: Outcome = :same }

const print_after_bytes = 65_536

fn compare(options: Options) -> u8 {
  claim never uses files except [files.read]

  if options.file?.path() is none and options.compare?.path() is none {
    return report_misuse("only one side can be standard input")
  }

  var ignored = List<Pattern>()
  for name in options.ignore {
    pattern = ignoring.parse(name) else return report_misuse(
      "--ignore takes a customary prefix:name or \{URI}name, and not {name}"
    )

    ignored.push(pattern)
  }

  var comparison = Comparison { ignored }
  comparison.files(options.file, options.compare) catch e { return report_unwritable(e) }
  comparison.outcome.exit_code
}

fn report_misuse(message: LogLine) -> u8 { cli.report(cli.invalid("xmpnorm", message)) }

fn Comparison.files(edit self, old_file: cli.FileOrDash?, new_file: cli.FileOrDash?) {
  older = @load(name_of(old_file), () => read_input(old_file))
  newer = @load(name_of(new_file), () => read_input(new_file))
  @print_changes(older, newer)
}

// Returns none for a sidecar that's unreadable or refused, and reports it.
fn Comparison.load(edit self, name: Str, read_bytes: fn() -> List<u8> fails io.Error) -> Packet? {
  sidecar = read_bytes() catch e {
    @report_failure(:unreadable, "{e}")
    return none
  }

  packet = read_arranged(sidecar) catch refusal {
    @report_failure(:refused, describe(refusal, name))
    return none
  }

  ignoring.leave_out(@ignored, packet)
}

fn Comparison.print_changes(edit self, older: Packet?, newer: Packet?) {
  found = changes.between(older else return, newer else return)
  if found.is_empty() { return }
  @record(:different)
  var pending = ""
  listing.write(found, line => {
    if pending.size >= print_after_bytes { io.write_stdout(replace(edit pending, "")) }
    pending.add(line)
  })

  io.write_stdout(pending)
}

fn Comparison.report_failure(edit self, outcome: Outcome, message: Str) {
  _ = report(outcome.exit_code, message)
  @record(outcome)
}

// Each outcome outranks those above it in the table.
fn Comparison.record(edit self, outcome: Outcome) {
  if Int(outcome) > Int(@outcome) { @outcome = outcome }
}
