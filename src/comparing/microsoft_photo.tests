// MicrosoftPhoto is the one prefix that has two URIs.
import server/scenarios { CommandResult, run_command }
import ../main { with_files }
import ../samples { portrait_of }
import ./helpers { expect_report }

const with_slash = "http://ns.microsoft.com/photo/1.0/"
const no_slash = "http://ns.microsoft.com/photo/1.0"

fn with_both_declared(properties: Str, attributes: Str = "") -> Text {
  portrait_of(properties, "xmlns:s='{with_slash}' xmlns:b='{no_slash}' {attributes}")
}

test "MicrosoftPhoto stands for either of its URIs, in a path and in --ignore" with scenarios {
  uri = each(with_slash, no_slash)
  expect_report(
    portrait_of("", "xmlns:m='{uri}' m:Rating='50' m:LensModel='85 mm'"),
    portrait_of("", "xmlns:w='{uri}' w:Rating='75' w:LensModel='105 mm'"),
    "--ignore MicrosoftPhoto:Rating",
    "- MicrosoftPhoto:LensModel = \"85 mm\"\n+ MicrosoftPhoto:LensModel = \"105 mm\"\n",
  )
}

test "MicrosoftPhoto's two URIs differ, and only the prefix ignores both" with scenarios {
  (removed, added) = ("- \{{no_slash}}Rating = \"50\"\n", "+ MicrosoftPhoto:Rating = \"50\"\n")
  cases: List<(Text, Text)> = [
    ("", removed + added),
    ("--ignore \{{no_slash}}Rating", added),
    ("--ignore \{{with_slash}}*", removed),
    ("--ignore MicrosoftPhoto:Rating", ""),
    ("--ignore MicrosoftPhoto:*", ""),
  ]
  (options, lines) = each(cases)
  older = portrait_of("", "xmlns:m='{no_slash}' m:Rating='50'")
  newer = portrait_of("", "xmlns:m='{with_slash}' m:Rating='50'")
  expect_report(older, newer, options, lines)
}

test "a property that moves to the URI without the slash shows that URI" with scenarios {
  expect_report(
    portrait_of("", "xmlns:m='{with_slash}' m:Rating='75'"),
    portrait_of("", "xmlns:m='{no_slash}' m:Rating='75'"),
    "",
    "+ \{{no_slash}}Rating = \"75\"\n- MicrosoftPhoto:Rating = \"75\"\n",
  )
}

test "an unchanged qualifier uses a URI, but a declaration or another pair doesn't" with scenarios {
  source = `<dc:source rdf:value="Album 3" s:LensModel="Petzval"/>`
  old_a = with_both_declared("<b:Rating>50</b:Rating>{source}")
  new_a = with_both_declared("<b:Rating>75</b:Rating>{source}")
  (old_b, new_b) = (old_a.replace(source, ""), new_a.replace(source, ""))
  files: List<(Str, Str)> = [
    ("old/a.xmp", old_a),
    ("new/a.xmp", new_a),
    ("old/b.xmp", old_b),
    ("new/b.xmp", new_b),
  ]
  expected = """
    changed: a.xmp
    - \{{no_slash}}Rating = "50"
    + \{{no_slash}}Rating = "75"
    changed: b.xmp
    - MicrosoftPhoto:Rating = "50"
    + MicrosoftPhoto:Rating = "75"
    """
  with_files(files, () => {
    expect run_command("old --compare new")
      == CommandResult { exit_code: 4, stdout: "{expected}\n" }
  })
}

test "an ignored property still uses its URI" with scenarios {
  older = with_both_declared(`<s:Rating>50</s:Rating><dc:source b:LensModel="Petzval"/>`)
  newer = with_both_declared(`<b:Rating>75</b:Rating><dc:source b:LensModel="Tessar"/>`)
  expected = """
    - dc:source/\{{no_slash}}LensModel = "Petzval"
    + dc:source/\{{no_slash}}LensModel = "Tessar"
    """
  expect_report(older, newer, "--ignore MicrosoftPhoto:Rating", "{expected}\n")
}

test "a qualifier of a Bag's item shows its URI when it moves to the other" with scenarios {
  subject = """
    <dc:subject><rdf:Bag><rdf:li>fan</rdf:li><rdf:li rdf:value="hat" b:Rating="50"/></rdf:Bag>
    </dc:subject>
    """
  older = with_both_declared(subject, `rdf:about="uuid:1" dc:type="Image"`)
  moved = subject.replace("b:Rating", "s:Rating")
  newer = with_both_declared(moved, `rdf:about="uuid:2" dc:type="Print"`)
  expected = """
    - dc:subject[2]/?\{{no_slash}}Rating = "50"
    + dc:subject[2]/?MicrosoftPhoto:Rating = "50"
    - dc:type = "Image"
    + dc:type = "Print"
    """
  with_files([("old.xmp", older)], () => {
    expect run_command("old.xmp --compare - --ignore rdf:about", input: newer)
      == CommandResult { exit_code: 4, stdout: "{expected}\n" }
  })
}
