// These tests run the real main with --compare, on a simulated machine.
import server/scenarios { CommandResult, main_host, run_command, start_command }
import ./samples { portrait_of, windows_face_of }

const album_3: Text = portrait_of("<dc:source>Album 3</dc:source>")
const album_4: Text = portrait_of("<dc:source>Album 4</dc:source>")
const album_lines = "- dc:source = \"Album 3\"\n+ dc:source = \"Album 4\"\n"
const refused: Text = portrait_of("<dc:format rdf:ID='f'>image/tiff</dc:format>")

fn rdf_id_message(name: Str) -> Text { "xmpnorm: {name}:3:12: XMP can't represent rdf:ID here\n" }

fn with_albums(scene: fn()) {
  with_files([("3.xmp", album_3), ("4.xmp", album_4), ("bad.xmp", refused)], scene)
}

// Compares two sidecars, and expects exactly these lines and the exit code that goes with them.
fn expect_report(older: Str, newer: Str, options: Str, lines: Str) {
  with_files([("old.xmp", older), ("new.xmp", newer)], () => {
    expect run_command("old.xmp --compare new.xmp {options}")
      == CommandResult { exit_code: if lines.is_empty() { 0 } else { 4 }, stdout: lines }
  })
}

fn expect_misuse(command: Str, message: Str) {
  result = run_command(command, input: album_3)
  expect result.exit_code == 2 and result.stdout == "" and result.stderr.contains(message)
}

test "two spellings of the same facts show no difference" with scenarios {
  older = """
    <dc:subject><rdf:Bag><rdf:li>fan</rdf:li><rdf:li>portrait</rdf:li></rdf:Bag></dc:subject>
    <dc:title><rdf:Alt><rdf:li xml:lang="x-default">Woman</rdf:li>
      <rdf:li xml:lang="fr-FR">Femme</rdf:li></rdf:Alt></dc:title>
    """
  newer = """
    <d:title><rdf:Alt><rdf:li xml:lang="FR-fr">Femme</rdf:li>
      <rdf:li xml:lang="x-default">Woman</rdf:li></rdf:Alt></d:title>
    <d:subject><rdf:Bag><rdf:li>portrait</rdf:li><rdf:li>fan</rdf:li></rdf:Bag></d:subject>
    <k:plate xml:lang="">G-1042</k:plate>
    """
  declared = `xmlns:d="http://purl.org/dc/elements/1.1/" xmlns:k="http://archive.example/ns/"`
  with_files([("new.xmp", portrait_of(newer, declared))], () => {
    expect run_command("--compare new.xmp", input: portrait_of(older, `arc:plate="G-1042"`))
      == CommandResult {}
  })
}

test "a difference exits with 4, and either side may be standard input" with scenarios {
  expected = CommandResult { exit_code: 4, stdout: album_lines }
  with_albums(() => {
    expect run_command("3.xmp --compare 4.xmp") == expected
    expect run_command(each("--compare 4.xmp", "- --compare 4.xmp"), input: album_3) == expected
    expect run_command("3.xmp --compare -", input: album_4) == expected
  })
}

test "both sides' failures are reported, and unreadable outranks refused" with scenarios {
  missing = "xmpnorm: \"x\": no such file or folder\n"
  with_albums(() => {
    expect run_command("3.xmp --compare bad.xmp")
      == CommandResult { exit_code: 1, stderr: rdf_id_message("bad.xmp") }
    expect run_command("bad.xmp --compare -", input: refused) == CommandResult {
      exit_code: 1,
      stderr: rdf_id_message("bad.xmp") + rdf_id_message("<stdin>"),
    }

    expect run_command("x --compare bad.xmp")
      == CommandResult { exit_code: 2, stderr: missing + rdf_id_message("bad.xmp") }
    expect run_command("bad.xmp --compare x")
      == CommandResult { exit_code: 2, stderr: rdf_id_message("bad.xmp") + missing }
  })
}

test "standard input twice, or --output, compares nothing" with scenarios {
  with_albums(() => {
    expect_misuse(each("--compare -", "- --compare -"), "only one side can be standard input")
    expect_misuse("3.xmp --compare 4.xmp -o {each("-", "3.xmp")}", "can't be used with --compare")
  })
}

test "--compare given twice compares nothing, even with the same value" with scenarios {
  first = each("--compare 4.xmp", "--compare=4.xmp", "--compare -", "--compare 3.xmp")
  second = each("--compare 3.xmp", "--compare=3.xmp")
  with_albums(() => expect_misuse("3.xmp {first} {second}", "--compare was given twice"))
}

test "a report whose reader has gone exits with 3" with scenarios {
  with_albums(() => {
    process = start_command("3.xmp --compare 4.xmp")
    process.close_output()
    expect process.wait_for_exit(1m) == 3
  })
}

test "--ignore leaves out top-level properties, and no field of the same name" with scenarios {
  older = portrait_of(
    `<arc:scan xmp:MetadataDate="2026-03-01"/>`,
    `xmp:MetadataDate="2026-03-01" xmp:ModifyDate="2026-03-01"`
      + ` xmpMM:InstanceID="1" arc:batch="1" xmp:Rating="4"`,
  )
  newer = portrait_of(
    `<arc:scan xmp:MetadataDate="2026-09-01"/>`
      + `<xmpMM:History><rdf:Seq><rdf:li>saved</rdf:li></rdf:Seq></xmpMM:History>`,
    `xmp:MetadataDate="2026-09-01" xmp:ModifyDate="2026-09-01"`
      + ` xmpMM:InstanceID="2" arc:batch="2" xmp:Rating="5"`,
  )
  options = "--ignore xmpMM:* --ignore xmp:MetadataDate"
    + ` --ignore {http://ns.adobe.com/xap/1.0/}ModifyDate`
    + ` --ignore {http://archive.example/ns/}batch --ignore dc:title`
  expected = """
    - \{http://archive.example/ns/}scan/xmp:MetadataDate = "2026-03-01"
    + \{http://archive.example/ns/}scan/xmp:MetadataDate = "2026-09-01"
    - xmp:Rating = "4"
    + xmp:Rating = "5"
    """
  expect_report(older, newer, options, "{expected}\n")
}

test "--ignore needs the whole namespace and the whole name to match" with scenarios {
  with_albums(() => {
    expect run_command("3.xmp --compare 4.xmp --ignore dc:source") == CommandResult {}
    near = each("dc:sourc", "dc:sources", "dc:Source", "dcterms:source", `{http://purl.org/dc/}*`)
    expect run_command("3.xmp --compare 4.xmp --ignore {near}")
      == CommandResult { exit_code: 4, stdout: album_lines }
  })
}

test "editors' prefixes work in paths and in --ignore, where their URIs do too" with scenarios {
  declared = `xmlns:d="http://darktable.sf.net/" xmlns:k="http://www.digikam.org/ns/1.0/"`
  older = portrait_of(
    windows_face_of("Sitter A"),
    declared + ` d:xmp_version="4" k:PickLabel="1" k:ColorLabel="0"`,
  )
  newer = portrait_of(
    windows_face_of("Sitter B"),
    declared + ` d:xmp_version="5" d:history_end="9" k:PickLabel="3" k:ColorLabel="2"`,
  )
  color = each(`{http://www.digikam.org/ns/1.0/}ColorLabel`, "digiKam:ColorLabel")
  expected = """
    - MP:RegionInfo/MPRI:Regions[1]/MPReg:PersonDisplayName = "Sitter A"
    + MP:RegionInfo/MPRI:Regions[1]/MPReg:PersonDisplayName = "Sitter B"
    - digiKam:PickLabel = "1"
    + digiKam:PickLabel = "3"
    """
  expect_report(older, newer, "--ignore darktable:* --ignore {color}", "{expected}\n")
}

const with_slash = "http://ns.microsoft.com/photo/1.0/"
const no_slash = "http://ns.microsoft.com/photo/1.0"

test "MicrosoftPhoto stands for either of its URIs, in a path and in --ignore" with scenarios {
  uri = each(with_slash, no_slash)
  expect_report(
    portrait_of("", "xmlns:m='{uri}' m:Rating='50' m:LensModel='85 mm'"),
    portrait_of("", "xmlns:w='{uri}' w:Rating='75' w:LensModel='105 mm'"),
    "--ignore MicrosoftPhoto:Rating",
    "- MicrosoftPhoto:LensModel = \"85 mm\"\n+ MicrosoftPhoto:LensModel = \"105 mm\"\n",
  )
}

test "MicrosoftPhoto's two URIs differ, and only the prefix ignores both" with scenarios {
  (removed, added) = ("- \{{no_slash}}Rating = \"50\"\n", "+ MicrosoftPhoto:Rating = \"50\"\n")
  cases: List<(Text, Text)> = [
    ("", removed + added),
    ("--ignore \{{no_slash}}Rating", added),
    ("--ignore \{{with_slash}}*", removed),
    ("--ignore MicrosoftPhoto:Rating", ""),
    ("--ignore MicrosoftPhoto:*", ""),
  ]
  (options, lines) = each(cases)
  older = portrait_of("", "xmlns:m='{no_slash}' m:Rating='50'")
  newer = portrait_of("", "xmlns:m='{with_slash}' m:Rating='50'")
  expect_report(older, newer, options, lines)
}

test "a property that moves to the URI without the slash shows that URI" with scenarios {
  expect_report(
    portrait_of("", "xmlns:m='{with_slash}' m:Rating='75'"),
    portrait_of("", "xmlns:m='{no_slash}' m:Rating='75'"),
    "",
    "+ \{{no_slash}}Rating = \"75\"\n- MicrosoftPhoto:Rating = \"75\"\n",
  )
}

fn with_both_declared(properties: Str) -> Text {
  portrait_of(properties, "xmlns:s='{with_slash}' xmlns:b='{no_slash}'")
}

test "an unchanged qualifier uses a URI, but a declaration or another pair doesn't" with scenarios {
  source = `<dc:source rdf:value="Album 3" s:LensModel="Petzval"/>`
  old_a = with_both_declared("<b:Rating>50</b:Rating>{source}")
  new_a = with_both_declared("<b:Rating>75</b:Rating>{source}")
  (old_b, new_b) = (old_a.replace(source, ""), new_a.replace(source, ""))
  files: List<(Str, Str)> = [
    ("old/a.xmp", old_a),
    ("new/a.xmp", new_a),
    ("old/b.xmp", old_b),
    ("new/b.xmp", new_b),
  ]
  expected = """
    changed: a.xmp
    - \{{no_slash}}Rating = "50"
    + \{{no_slash}}Rating = "75"
    changed: b.xmp
    - MicrosoftPhoto:Rating = "50"
    + MicrosoftPhoto:Rating = "75"
    """
  with_files(files, () => {
    expect run_command("old --compare new")
      == CommandResult { exit_code: 4, stdout: "{expected}\n" }
  })
}

test "an ignored property still uses its URI" with scenarios {
  older = with_both_declared(`<s:Rating>50</s:Rating><dc:source b:LensModel="Petzval"/>`)
  newer = with_both_declared(`<b:Rating>75</b:Rating><dc:source b:LensModel="Tessar"/>`)
  expected = """
    - dc:source/\{{no_slash}}LensModel = "Petzval"
    + dc:source/\{{no_slash}}LensModel = "Tessar"
    """
  expect_report(older, newer, "--ignore MicrosoftPhoto:Rating", "{expected}\n")
}

test "--ignore rdf:about leaves it out, on whichever side it's filled in" with scenarios {
  blank = portrait_of("", "rdf:about='' xmlns:m='{with_slash}' m:Rating='50'")
  filled =
    portrait_of("", "rdf:about='uuid:1' xmlns:m='{with_slash}' m:Rating='75' m:LensModel='85 mm'")
  (older, newer) = each((blank, filled), (filled, blank))
  expect_report(older, newer, "--ignore MicrosoftPhoto:* --ignore rdf:about", "")
}

test "ignoring rdf:about, in either form, hides no property that's named about" with scenarios {
  expect_report(
    portrait_of("", "rdf:about='uuid:1' arc:about='glass'"),
    portrait_of("", "rdf:about='uuid:2' arc:about='film'"),
    each("--ignore rdf:about", `--ignore {http://www.w3.org/1999/02/22-rdf-syntax-ns#}about`),
    "- \{http://archive.example/ns/}about = \"glass\"\n"
      + "+ \{http://archive.example/ns/}about = \"film\"\n",
  )
}

test "no other NAME hides rdf:about, not even rdf:*" with scenarios {
  declared = "xmlns:a='http://ns.acdsee.com/iptc/1.0/'"
  older = portrait_of("", "rdf:about='' {declared} a:about='glass'")
  newer = portrait_of(
    `<rdf:type rdf:resource="http://archive.example/ns/Portrait"/>`,
    "rdf:about='uuid:1' {declared} a:about='film'",
  )
  near = each(
    "",
    "--ignore rdf:About --ignore rdf:abou --ignore x:about",
    `--ignore {http://www.w3.org/1999/02/22-rdf-syntax-ns#}*`,
    `--ignore {http://www.w3.org/1999/02/22-rdf-syntax-ns}about`,
  )
  expect_report(
    older,
    newer,
    "--ignore rdf:* --ignore acdsee:about {near}",
    "- rdf:about = \"\"\n+ rdf:about = \"uuid:1\"\n",
  )
}

test "a sidecar that's about two things is refused even if rdf:about is ignored" with scenarios {
  both = samples.rdf_of("<rdf:Description rdf:about='u'/>\n<rdf:Description rdf:about='v'/>")
  with_albums(() => {
    expect run_command("--compare 3.xmp --ignore rdf:about", input: both) == CommandResult {
      exit_code: 1,
      stderr: "xmpnorm: <stdin>:3:18: rdf:about differs from an earlier one\n",
    }
  })
}

test "a problem inside an ignored property is still refused" with scenarios {
  with_albums(() => {
    expect run_command("3.xmp --compare bad.xmp --ignore dc:*")
      == CommandResult { exit_code: 1, stderr: rdf_id_message("bad.xmp") }
  })
}

test "a wrong NAME, or --ignore without --compare, compares nothing" with scenarios {
  with_albums(() => {
    expect_misuse("3.xmp --compare 4.xmp --ignore ns1:plate", "ns1:plate")
    expect_misuse("3.xmp --ignore dc:title", "--ignore needs --compare")
  })
}

test "folders pair their sidecars by path, in byte order, and read no unpaired one" with scenarios {
  respelled = portrait_of("", `xmlns:d="http://purl.org/dc/elements/1.1/" d:source="Album 3"`)
  files: List<(Str, Str)> = [
    ("before/a.xmp", album_3),
    ("after/a.xmp", respelled),
    ("before/box/p.tif.XMP", album_3),
    ("after/box/p.tif.XMP", album_4),
    ("before/box-2.xmp", "not XML"),
    ("after/box2/q.xmp", album_3),
    ("after/Z.xmp", album_3),
    ("before/notes.txt", "one"),
    ("after/notes.txt", "two"),
  ]
  with_files(files, () => {
    expect run_command("before --compare after") == CommandResult {
      exit_code: 4,
      stdout: "only in new: Z.xmp\nonly in old: box-2.xmp\n"
        + "changed: box/p.tif.XMP\n{album_lines}only in new: box2/q.xmp\n",
    }

    expect run_command("after --compare after") == CommandResult {}
  })
}

test "the other pairs are still compared after a refusal, which sets the exit code" with scenarios {
  blank = portrait_of("<dc:source/>", `dc:format="image/tiff"`)
  files: List<(Str, Str)> = [
    ("before/a.xmp", album_3),
    ("after/a.xmp", refused),
    ("before/b.xmp", album_3),
    ("after/b.xmp", blank),
  ]
  with_files(files, () => {
    expect run_command("before --compare {each("after", "after/")} --ignore dc:format")
      == CommandResult {
        exit_code: 1,
        stdout: "changed: b.xmp\n- dc:source = \"Album 3\"\n+ dc:source = \"\"\n",
        stderr: rdf_id_message("after/a.xmp"),
      }
  })
}

fn with_boxes(denied: [Text], scene: fn()) {
  files: List<(Str, Str)> = [
    ("a/box/1.xmp", album_3),
    ("a/box2/1.xmp", album_3),
    ("a/z.xmp", album_3),
    ("b/box/1.xmp", album_3),
    ("b/z.xmp", album_4),
  ]
  with_files(files, () => {
    main_host().edit_disk(disk => { disk.denied = denied })
    scene()
  })
}

fn denied_message(path: Str) -> Text { "xmpnorm: \"{path}\": access is denied\n" }

test "an unreadable file or folder is reported, and the rest is compared" with scenarios {
  denied = each("a/box", "b/box", "a/box/1.xmp", "b/box/1.xmp")
  with_boxes([denied], () => {
    expect run_command("a --compare b") == CommandResult {
      exit_code: 2,
      stdout: "only in old: box2/1.xmp\nchanged: z.xmp\n{album_lines}",
      stderr: denied_message(denied),
    }
  })
}

test "nothing is called missing from an unreadable top folder" with scenarios {
  denied = each("a", "b")
  with_boxes([denied], () => {
    expect run_command("a --compare b")
      == CommandResult { exit_code: 2, stderr: denied_message(denied) }
  })
}

test "a folder against a file compares nothing" with scenarios {
  with_boxes([], () => {
    command = each("a --compare b/z.xmp", "a/z.xmp --compare b", "--compare b", "a --compare -")
    expect_misuse(command, "a folder can't be compared with the file")
    expect_misuse(each("a --compare c", "c --compare a"), "\"c\": no such file or folder")
  })
}

// Each link is its path and its target.
fn with_links(files: [(Str, Str)], links: [(Path, Path)], scene: fn()) {
  with_files(files, () => {
    for (at, target) in links {
      main_host().run_function(() => file_details.make_symlink(target, at))
    }

    scene()
  })
}

fn folder_link_message(path: Str) -> Text {
  "xmpnorm: \"{path}\": it's a link to a folder, which wasn't followed\n"
}

test "linked subfolders are reported, and the other pairs are compared" with scenarios {
  (last, lines) = each((album_3, ""), (album_4, "changed: z.xmp\n{album_lines}"))
  files: List<(Str, Str)> = [
    ("3/a.xmp", album_3),
    ("4/a.xmp", album_4),
    ("old/z.xmp", album_3),
    ("new/z.xmp", last),
  ]
  with_links(files, [("old/s", "../3"), ("new/s", "../4")], () => {
    expect run_command("old --compare new") == CommandResult {
      exit_code: 2,
      stdout: lines,
      stderr: folder_link_message("old/s") + folder_link_message("new/s"),
    }
  })
}

test "nothing is called missing from a linked subfolder" with scenarios {
  files: List<(Str, Str)> = [("3/a.xmp", album_3), ("old/notes", ""), ("new/s/a.xmp", album_3)]
  with_links(files, [("old/s", "../3")], () => {
    expect run_command(each("old --compare new", "new --compare old"))
      == CommandResult { exit_code: 2, stderr: folder_link_message("old/s") }
  })
}

test "a link into a closed folder is reported, since it may lead to a folder" with scenarios {
  files: List<(Str, Str)> = [("closed/s/a.xmp", album_3), ("old/notes", ""), ("new/notes", "")]
  with_links(files, [("old/s", "../closed/s")], () => {
    main_host().run_function(() => file_details.chmod("closed", 0))
    expect run_command("old --compare new")
      == CommandResult { exit_code: 2, stderr: denied_message("old/s") }
  })
}

const apple_double = "\u{0}\u{5}\u{16}\u{7}\u{0}\u{2}\u{0}\u{0}Mac OS X        "

test "a file whose name begins with ._ is skipped, whatever it holds" with scenarios {
  files: List<(Str, Str)> = [
    ("old/a.xmp", album_3),
    ("new/a.xmp", album_3),
    ("old/._a.xmp", apple_double),
    ("new/._a.xmp", apple_double),
    ("new/s/._b.XMP", apple_double),
    ("old/._c.xmp", album_3),
    ("new/._c.xmp", album_4),
  ]
  with_files(files, () => { expect run_command("old --compare new") == CommandResult {} })
}

test "a folder whose name begins with ._ is searched, and other dots hide nothing" with scenarios {
  files: List<(Str, Str)> = [
    ("old/._s/a.xmp", album_3),
    ("new/._s/a.xmp", album_4),
    ("old/._s/._a.xmp", apple_double),
    ("new/._s/._a.xmp", apple_double),
    ("old/.b.xmp", album_3),
    ("new/c._d.xmp", album_3),
  ]
  with_files(files, () => {
    expect run_command("old --compare new") == CommandResult {
      exit_code: 4,
      stdout: "changed: ._s/a.xmp\n{album_lines}only in old: .b.xmp\nonly in new: c._d.xmp\n",
    }
  })
}

test "a ._ file that's named on the command line is read" with scenarios {
  with_files([("._t.xmp", album_3), ("._u.xmp", album_4)], () => {
    expect run_command("._t.xmp --compare ._u.xmp --ignore dc:title --ignore dc:title")
      == CommandResult { exit_code: 4, stdout: album_lines }
  })
}
