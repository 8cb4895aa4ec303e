// What --ignore leaves out, and what it doesn't.
import server/scenarios { CommandResult, run_command }
import ../samples { portrait_of, rdf_of, windows_face_of }
import ./helpers { album_lines, expect_report, rdf_id_message, with_albums }

test "--ignore leaves out top-level properties, and no field of the same name" with scenarios {
  older = portrait_of(
    `<arc:scan xmp:MetadataDate="2026-03-01"/>`,
    `xmp:MetadataDate="2026-03-01" xmp:ModifyDate="2026-03-01"`
      + ` xmpMM:InstanceID="1" arc:batch="1" xmp:Rating="4"`,
  )
  newer = portrait_of(
    `<arc:scan xmp:MetadataDate="2026-09-01"/>`
      + `<xmpMM:History><rdf:Seq><rdf:li>saved</rdf:li></rdf:Seq></xmpMM:History>`,
    `xmp:MetadataDate="2026-09-01" xmp:ModifyDate="2026-09-01"`
      + ` xmpMM:InstanceID="2" arc:batch="2" xmp:Rating="5"`,
  )
  options = "--ignore xmpMM:* --ignore xmp:MetadataDate"
    + ` --ignore {http://ns.adobe.com/xap/1.0/}ModifyDate`
    + ` --ignore {http://archive.example/ns/}batch --ignore dc:title`
  expected = """
    - \{http://archive.example/ns/}scan/xmp:MetadataDate = "2026-03-01"
    + \{http://archive.example/ns/}scan/xmp:MetadataDate = "2026-09-01"
    - xmp:Rating = "4"
    + xmp:Rating = "5"
    """
  expect_report(older, newer, options, "{expected}\n")
}

test "--ignore needs the whole namespace and the whole name to match" with scenarios {
  with_albums(() => {
    expect run_command("3.xmp --compare 4.xmp --ignore dc:source") == CommandResult {}
    near = each("dc:sourc", "dc:sources", "dc:Source", "dcterms:source", `{http://purl.org/dc/}*`)
    expect run_command("3.xmp --compare 4.xmp --ignore {near}")
      == CommandResult { exit_code: 4, stdout: album_lines }
  })
}

test "editors' prefixes work in paths and in --ignore, where their URIs do too" with scenarios {
  declared = `xmlns:d="http://darktable.sf.net/" xmlns:k="http://www.digikam.org/ns/1.0/"`
  older = portrait_of(
    windows_face_of("Sitter A"),
    declared + ` d:xmp_version="4" k:PickLabel="1" k:ColorLabel="0"`,
  )
  newer = portrait_of(
    windows_face_of("Sitter B"),
    declared + ` d:xmp_version="5" d:history_end="9" k:PickLabel="3" k:ColorLabel="2"`,
  )
  color = each(`{http://www.digikam.org/ns/1.0/}ColorLabel`, "digiKam:ColorLabel")
  expected = """
    - MP:RegionInfo/MPRI:Regions[1]/MPReg:PersonDisplayName = "Sitter A"
    + MP:RegionInfo/MPRI:Regions[1]/MPReg:PersonDisplayName = "Sitter B"
    - digiKam:PickLabel = "1"
    + digiKam:PickLabel = "3"
    """
  expect_report(older, newer, "--ignore darktable:* --ignore {color}", "{expected}\n")
}

test "a problem inside an ignored property is still refused" with scenarios {
  with_albums(() => {
    expect run_command("3.xmp --compare bad.xmp --ignore dc:*")
      == CommandResult { exit_code: 1, stderr: rdf_id_message("bad.xmp") }
  })
}

test "--ignore rdf:about leaves it out, on whichever side it's filled in" with scenarios {
  declared = "xmlns:m='http://ns.microsoft.com/photo/1.0/'"
  blank = portrait_of("", "rdf:about='' {declared} m:Rating='50'")
  filled = portrait_of("", "rdf:about='uuid:1' {declared} m:Rating='75' m:LensModel='85 mm'")
  (older, newer) = each((blank, filled), (filled, blank))
  expect_report(older, newer, "--ignore MicrosoftPhoto:* --ignore rdf:about", "")
}

test "ignoring rdf:about, in either form, hides no property that's named about" with scenarios {
  expect_report(
    portrait_of("", "rdf:about='uuid:1' arc:about='glass'"),
    portrait_of("", "rdf:about='uuid:2' arc:about='film'"),
    each("--ignore rdf:about", `--ignore {http://www.w3.org/1999/02/22-rdf-syntax-ns#}about`),
    "- \{http://archive.example/ns/}about = \"glass\"\n"
      + "+ \{http://archive.example/ns/}about = \"film\"\n",
  )
}

test "no other NAME hides rdf:about, not even rdf:*" with scenarios {
  declared = "xmlns:a='http://ns.acdsee.com/iptc/1.0/'"
  older = portrait_of("", "rdf:about='' {declared} a:about='glass'")
  newer = portrait_of(
    `<rdf:type rdf:resource="http://archive.example/ns/Portrait"/>`,
    "rdf:about='uuid:1' {declared} a:about='film'",
  )
  near = each(
    "",
    "--ignore rdf:About --ignore rdf:abou --ignore x:about",
    `--ignore {http://www.w3.org/1999/02/22-rdf-syntax-ns#}*`,
    `--ignore {http://www.w3.org/1999/02/22-rdf-syntax-ns}about`,
  )
  expect_report(
    older,
    newer,
    "--ignore rdf:* --ignore acdsee:about {near}",
    "- rdf:about = \"\"\n+ rdf:about = \"uuid:1\"\n",
  )
}

test "a sidecar that's about two things is refused even if rdf:about is ignored" with scenarios {
  both = rdf_of("<rdf:Description rdf:about='u'/>\n<rdf:Description rdf:about='v'/>")
  with_albums(() => {
    expect run_command("--compare 3.xmp --ignore rdf:about", input: both) == CommandResult {
      exit_code: 1,
      stderr: "xmpnorm: <stdin>:3:18: rdf:about differs from an earlier one\n",
    }
  })
}
