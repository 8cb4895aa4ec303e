// Comparing two files: where they come from, and the exit codes.
import server/scenarios { CommandResult, run_command, start_command }
import ../main { with_files }
import ../samples { portrait_of }
import ./helpers { album_3, album_4, album_lines, rdf_id_message, refused, with_albums }

test "two spellings of the same facts show no difference" with scenarios {
  older = """
    <dc:subject><rdf:Bag><rdf:li>fan</rdf:li><rdf:li>portrait</rdf:li></rdf:Bag></dc:subject>
    <dc:title><rdf:Alt><rdf:li xml:lang="x-default">Woman</rdf:li>
      <rdf:li xml:lang="fr-FR">Femme</rdf:li></rdf:Alt></dc:title>
    """
  newer = """
    <d:title><rdf:Alt><rdf:li xml:lang="FR-fr">Femme</rdf:li>
      <rdf:li xml:lang="x-default">Woman</rdf:li></rdf:Alt></d:title>
    <d:subject><rdf:Bag><rdf:li>portrait</rdf:li><rdf:li>fan</rdf:li></rdf:Bag></d:subject>
    <k:plate xml:lang="">G-1042</k:plate>
    """
  declared = `xmlns:d="http://purl.org/dc/elements/1.1/" xmlns:k="http://archive.example/ns/"`
  with_files([("new.xmp", portrait_of(newer, declared))], () => {
    expect run_command("--compare new.xmp", input: portrait_of(older, `arc:plate="G-1042"`))
      == CommandResult {}
  })
}

test "a difference exits with 4, and either side may be standard input" with scenarios {
  expected = CommandResult { exit_code: 4, stdout: album_lines }
  with_albums(() => {
    expect run_command("3.xmp --compare 4.xmp") == expected
    expect run_command(each("--compare 4.xmp", "- --compare 4.xmp"), input: album_3) == expected
    expect run_command("3.xmp --compare -", input: album_4) == expected
  })
}

test "both sides' failures are reported, and unreadable outranks refused" with scenarios {
  missing = "xmpnorm: \"x\": no such file or folder\n"
  with_albums(() => {
    expect run_command("3.xmp --compare bad.xmp")
      == CommandResult { exit_code: 1, stderr: rdf_id_message("bad.xmp") }
    expect run_command("bad.xmp --compare -", input: refused) == CommandResult {
      exit_code: 1,
      stderr: rdf_id_message("bad.xmp") + rdf_id_message("<stdin>"),
    }

    expect run_command("x --compare bad.xmp")
      == CommandResult { exit_code: 2, stderr: missing + rdf_id_message("bad.xmp") }
    expect run_command("bad.xmp --compare x")
      == CommandResult { exit_code: 2, stderr: rdf_id_message("bad.xmp") + missing }
  })
}

test "a report whose reader has gone exits with 3" with scenarios {
  with_albums(() => {
    process = start_command("3.xmp --compare 4.xmp")
    process.close_output()
    expect process.wait_for_exit(1m) == 3
  })
}
