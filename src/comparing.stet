// The command with --compare. It reports what it can't read and goes on, so a failure that's passed
// up always means that the report couldn't be written.
part of main

table Outcome | exit_code: u8 {
  same        | 0
  different   | exit_different
  refused     | exit_refused
  unreadable  | exit_unreadable
}

type Comparison { ignored: List<Pattern>, outcome: Outcome = :same }

const print_after_bytes = 65_536

fn compare(options: Options) -> u8 {
  claim never uses files except [files.read]

  if options.file?.path() is none and options.compare?.path() is none {
    return report_misuse("only one side can be standard input")
  }

  var ignored = List<Pattern>()
  for name in options.ignore {
    patterns = ignoring.parse(name) else return report_misuse(
      "--ignore takes a customary prefix:name or \{URI}name, and not {name}"
    )

    ignored += patterns
  }

  var comparison = Comparison { ignored }
  match (as_folder(options.file), as_folder(options.compare)) {
    (none, none) => comparison.of_files(options.file, options.compare)
    (some(old_top), some(new_top)) => comparison.of_folders(old_top, new_top)
    (none, some(_)) => return report_not_folder(options.file)
    (some(_), none) => return report_not_folder(options.compare)
  } catch e {
    return report_unwritable(e)
  }

  comparison.outcome.exit_code
}

// What can't be looked up counts as a file, so that reading it reports the reason.
fn as_folder(side: cli.FileOrDash?) -> Path? {
  path = try side?.path()
  is_folder = folders.leads_to_folder(path) catch _ { false }
  if is_folder { path } else { none }
}

fn report_not_folder(side: cli.FileOrDash?) -> u8 {
  // It may be a folder's name that's mistyped, or out of reach.
  if side?.path() is some(path) {
    _ = io.open(path) catch e { return report_unreadable(e) }
  }

  report_misuse("a folder can't be compared with the file {name_of(side)}")
}

fn report_misuse(message: LogLine) -> u8 { cli.report(cli.invalid("xmpnorm", message)) }

fn Comparison.of_files(edit self, old_file: cli.FileOrDash?, new_file: cli.FileOrDash?) {
  older = @load(name_of(old_file), () => read_input(old_file))
  newer = @load(name_of(new_file), () => read_input(new_file))
  @print_changes("", older, newer)
}

fn Comparison.of_folders(edit self, old_top: Path, new_top: Path) {
  (older, newer) = (folders.search(old_top), folders.search(new_top))
  for message in older.unsearched.values() + newer.unsearched.values() {
    @report_failure(:unreadable, message)
  }

  olds = older.sidecars.map(sidecar => sidecar.relative)
  news = newer.sidecars.map(sidecar => sidecar.relative)
  for pair in pairing.by_key(olds, news) {
    match pair {
      :only_old(i) => if not newer.may_hide(olds[i]) { @print_unpaired("old", olds[i]) }
      :only_new(j) => if not older.may_hide(news[j]) { @print_unpaired("new", news[j]) }
      :both(i, j) => {
        old_packet = @load_found(older.sidecars[i])
        new_packet = @load_found(newer.sidecars[j])
        @print_changes("changed: {listing.escape(olds[i])}\n", old_packet, new_packet)
      }
    }
  }
}

// A pipe in a folder is unreadable, since nobody may ever write to it.
fn Comparison.load_found(edit self, sidecar: Sidecar) -> Packet? {
  @load(sidecar.path.display(), () => file_details.open_regular_file(sidecar.path).read_all())
}

// Returns none for a sidecar that's unreadable or refused, and reports it.
fn Comparison.load(edit self, name: Str, read_bytes: fn() -> List<u8> fails io.Error) -> Packet? {
  sidecar = read_bytes() catch e {
    @report_failure(:unreadable, "{e}")
    return none
  }

  read_arranged(sidecar) catch refusal {
    @report_failure(:refused, describe(refusal, name))
    return none
  }
}

fn Comparison.print_changes(edit self, heading: Str, take older: Packet?, take newer: Packet?) {
  found = listing.between(older else return, newer else return, @ignored)
  if found.is_empty() { return }
  @record(:different)
  print_listing(heading, found)
}

// Gathers lines into larger writes, without holding a long listing whole.
fn print_listing(heading: Str, lines: Listing) {
  var pending: Text = heading
  lines.write(line => {
    if pending.size >= print_after_bytes { io.write_stdout(replace(edit pending, "")) }
    pending.add(line)
  })

  io.write_stdout(pending)
}

fn Comparison.print_unpaired(edit self, side: Str, relative: [u8]) {
  @record(:different)
  io.write_stdout("only in {side}: {listing.escape(relative)}\n")
}

fn Comparison.report_failure(edit self, outcome: Outcome, message: Str) {
  _ = report(outcome.exit_code, message)
  @record(outcome)
}

// Each outcome outranks those above it in the table.
fn Comparison.record(edit self, outcome: Outcome) {
  if Int(outcome) > Int(@outcome) { @outcome = outcome }
}

// These three are about the steps that `listing.between` takes to find the changes.
pub proof fn no_changes_if_and_only_if_the_canonical_forms_match(a: [u8], b: [u8]) {
  claim if normalize(a) returns from_a
      and normalize(b) returns from_b
      and ignoring.leave_out([], read_arranged(a)) returns older
      and ignoring.leave_out([], read_arranged(b)) returns newer
      and changes.between(older, newer) returns found {
    found.is_empty() == (from_a == from_b)
  }
}

pub proof fn ignoring_hides_no_other_property(
  a: Packet,
  b: Packet,
  ignored: [Pattern],
  property: Property,
) {
  require a.properties.has(property) != b.properties.has(property)
  require not ignoring.is_ignored(ignored, property.name)
  claim if ignoring.leave_out(ignored, a) returns older
      and ignoring.leave_out(ignored, b) returns newer
      and changes.between(older, newer) returns found {
    changes.mentions(found, property.name)
  }
}

pub proof fn only_its_own_name_hides_rdf_about(a: Packet, b: Packet, ignored: [Pattern]) {
  require a.about != b.about
  require not ignoring.is_about_ignored(ignored)
  claim if ignoring.leave_out(ignored, a) returns older
      and ignoring.leave_out(ignored, b) returns newer
      and changes.between(older, newer) returns found {
    changes.mentions(found, names.rdf_about)
  }
}
