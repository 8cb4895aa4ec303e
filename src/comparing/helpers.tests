// What the tests in this folder share. They run the real main with --compare, on a simulated
// machine.
import server/scenarios { CommandResult, run_command }
import ../main { with_files }
import ../samples { portrait_of }

pub const album_3: Text = portrait_of("<dc:source>Album 3</dc:source>")
pub const album_4: Text = portrait_of("<dc:source>Album 4</dc:source>")
pub const album_lines = "- dc:source = \"Album 3\"\n+ dc:source = \"Album 4\"\n"
pub const refused: Text = portrait_of("<dc:format rdf:ID='f'>image/tiff</dc:format>")

// What standard error gets for `refused`, when it has this name.
pub fn rdf_id_message(name: Str) -> Text {
  "xmpnorm: {name}:3:12: XMP can't represent rdf:ID here\n"
}

pub fn denied_message(path: Str) -> Text { "xmpnorm: \"{path}\": access is denied\n" }

pub fn with_albums(scene: fn()) {
  with_files([("3.xmp", album_3), ("4.xmp", album_4), ("bad.xmp", refused)], scene)
}

// Compares two sidecars, and expects exactly these lines and the exit code that goes with them.
pub fn expect_report(older: Str, newer: Str, options: Str, lines: Str) {
  with_files([("old.xmp", older), ("new.xmp", newer)], () => {
    expect run_command("old.xmp --compare new.xmp {options}")
      == CommandResult { exit_code: if lines.is_empty() { 0 } else { 4 }, stdout: lines }
  })
}

pub fn expect_misuse(command: Str, message: Str) {
  result = run_command(command, input: album_3)
  expect result.exit_code == 2 and result.stdout == "" and result.stderr.contains(message)
}
