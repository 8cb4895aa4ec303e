import ./normalize { read_arranged }
import ./samples { portrait_of, sidecar_of }

fn lines_between(older: Str, newer: Str) -> List<Text> {
  var lines = List<Text>()
  between(read_arranged(older), read_arranged(newer), ignored: []).write(line => {
    lines.push(line.strip_suffix("\n") else panic("each line has an ending"))
  })

  lines
}

fn expect_lines(older: Str, newer: Str, expected: Str) {
  expect lines_between(older, newer).join("\n") == expected
}

test "values that differ are listed whole, and otherwise only the parts that differ" {
  older = """
    <dc:source rdf:parseType="Resource"><rdf:value>Album 3</rdf:value><arc:page>7</arc:page>
      </dc:source>
    <dc:relation>urn:album:3</dc:relation>
    <dc:coverage xml:lang="de" rdf:parseType="Resource"><rdf:value>Wien</rdf:value>
      <dc:type>city</dc:type></dc:coverage>
    """
  newer = """
    <dc:source rdf:parseType="Resource"><rdf:value>Album 3</rdf:value><arc:page>8</arc:page>
      </dc:source>
    <dc:relation rdf:resource="urn:album:3"/>
    <dc:coverage rdf:parseType="Resource"><rdf:value>Wien</rdf:value><dc:type>city</dc:type>
      </dc:coverage>
    <a:scan rdf:parseType="Resource"><a:note>"Fächer" &amp; C:\\scans&#xA;&#x9;verso&#x9B;</a:note>
      <a:masks><rdf:Seq/></a:masks></a:scan>
    """
  expected = """
    - rdf:about = ""
    + rdf:about = "uuid:7"
    + \{http://a.example/}scan = Struct
    + \{http://a.example/}scan/\{http://a.example/}masks = Seq
    + \{http://a.example/}scan/\{http://a.example/}note = "\\"Fächer\\" & C:\\\\scans\\n\\tverso\\u009b"
    - dc:coverage = "Wien" @de
    - dc:coverage/?dc:type = "city"
    + dc:coverage = "Wien"
    + dc:coverage/?dc:type = "city"
    - dc:relation = "urn:album:3"
    + dc:relation = uri "urn:album:3"
    - dc:source/?\{http://archive.example/ns/}page = "7"
    + dc:source/?\{http://archive.example/ns/}page = "8"
    """
  expect_lines(
    portrait_of(older, `arc:plate="G-1042"`),
    portrait_of(newer, `rdf:about="uuid:7" arc:plate="G-1042" xmlns:a="http://a.example/"`),
    expected,
  )
}

test "equal items of a Seq or a Bag cancel, and the rest keep their own places" {
  older = """
    <dc:creator><rdf:Seq><rdf:li>Studio A</rdf:li><rdf:li>Studio B</rdf:li></rdf:Seq></dc:creator>
    <dc:date><rdf:Seq><rdf:li>1921</rdf:li><rdf:li>1950</rdf:li><rdf:li>1998</rdf:li></rdf:Seq>
      </dc:date>
    <dc:subject><rdf:Bag><rdf:li>portrait</rdf:li><rdf:li>fan</rdf:li><rdf:li>hat</rdf:li>
      <rdf:li>fan</rdf:li></rdf:Bag></dc:subject>
    <dc:type><rdf:Bag><rdf:li>Image</rdf:li></rdf:Bag></dc:type>
    <mwg-rs:Regions rdf:parseType="Resource"><mwg-rs:RegionList><rdf:Bag>
      <rdf:li mwg-rs:Name="Sitter A" mwg-rs:Type="Face"/>
      <rdf:li mwg-rs:Name="Sitter B" mwg-rs:Type="Face"/></rdf:Bag></mwg-rs:RegionList>
    </mwg-rs:Regions>
    """
  newer = """
    <dc:creator><rdf:Seq><rdf:li>Studio C</rdf:li><rdf:li>Studio A</rdf:li>
      <rdf:li>Studio B</rdf:li></rdf:Seq></dc:creator>
    <dc:date><rdf:Seq><rdf:li>1998</rdf:li><rdf:li>1950</rdf:li><rdf:li>1921</rdf:li></rdf:Seq>
      </dc:date>
    <dc:subject><rdf:Bag><rdf:li>fan</rdf:li><rdf:li>portrait</rdf:li><rdf:li>chair</rdf:li>
      </rdf:Bag></dc:subject>
    <dc:type><rdf:Seq><rdf:li>Image</rdf:li></rdf:Seq></dc:type>
    <mwg-rs:Regions rdf:parseType="Resource"><mwg-rs:RegionList><rdf:Bag>
      <rdf:li mwg-rs:Name="Sitter C" mwg-rs:Type="Face"/>
      <rdf:li mwg-rs:Name="Sitter B" mwg-rs:Type="Face"/></rdf:Bag></mwg-rs:RegionList>
    </mwg-rs:Regions>
    """
  expected = """
    + dc:creator[1] = "Studio C"
    - dc:date[1] = "1921"
    + dc:date[1] = "1998"
    - dc:date[3] = "1998"
    + dc:date[3] = "1921"
    - dc:subject[2] = "fan"
    - dc:subject[3] = "hat"
    + dc:subject[1] = "chair"
    - dc:type = Bag
    - dc:type[1] = "Image"
    + dc:type = Seq
    + dc:type[1] = "Image"
    - mwg-rs:Regions/mwg-rs:RegionList[1]/mwg-rs:Name = "Sitter A"
    + mwg-rs:Regions/mwg-rs:RegionList[2]/mwg-rs:Name = "Sitter C"
    """
  expect_lines(portrait_of(older), portrait_of(newer), expected)
}

test "an Alt's defaults pair, and its other translations pair by tag" {
  older = """
    <dc:title><rdf:Alt><rdf:li xml:lang="fr">Femme</rdf:li>
      <rdf:li xml:lang="x-default">Woman</rdf:li><rdf:li xml:lang="it">Donna</rdf:li>
      <rdf:li xml:lang="nl">Vrouw</rdf:li></rdf:Alt></dc:title>
    <dc:rights><rdf:Alt><rdf:li xml:lang="en">Free</rdf:li><rdf:li xml:lang="fr">Libre</rdf:li>
      </rdf:Alt></dc:rights>
    <dc:description><rdf:Alt><rdf:li>Seated</rdf:li><rdf:li xml:lang="fr">Assise</rdf:li></rdf:Alt>
      </dc:description>
    """
  newer = """
    <dc:title><rdf:Alt><rdf:li xml:lang="x-default">Woman</rdf:li>
      <rdf:li xml:lang="nl">Vrouw</rdf:li><rdf:li xml:lang="FR">Dame</rdf:li>
      <rdf:li xml:lang="de">Frau</rdf:li></rdf:Alt></dc:title>
    <dc:rights><rdf:Alt><rdf:li xml:lang="fr">Libre</rdf:li><rdf:li xml:lang="en">Free</rdf:li>
      </rdf:Alt></dc:rights>
    <dc:description><rdf:Alt><rdf:li>Seated</rdf:li><rdf:li xml:lang="de">Sitzend</rdf:li>
      </rdf:Alt></dc:description>
    """
  expected = """
    - dc:description[2] = "Assise" @fr
    + dc:description[2] = "Sitzend" @de
    - dc:rights[1] = "Free" @en
    + dc:rights[1] = "Libre" @fr
    + dc:rights[2] = "Free" @en
    - dc:rights[2] = "Libre" @fr
    + dc:title[2] = "Frau" @de
    - dc:title[2] = "Femme" @fr
    + dc:title[3] = "Dame" @fr
    - dc:title[3] = "Donna" @it
    """
  expect_lines(portrait_of(older), portrait_of(newer), expected)
}

test "fields go before qualifiers, in a whole value and in a pair" {
  older = sidecar_of("<e:a rdf:parseType='Resource'><e:b>1</e:b><rdf:value e:z='1'/></e:a>")
  expect lines_between(older, sidecar_of(""))
    == [`- {urn:e}a = Struct`, `- {urn:e}a/{urn:e}z = "1"`, `- {urn:e}a/?{urn:e}b = "1"`]
  expect lines_between(older, older.replace(">1<", ">2<").replace("'1'", "'2'")) == [
    `- {urn:e}a/{urn:e}z = "1"`,
    `+ {urn:e}a/{urn:e}z = "2"`,
    `- {urn:e}a/?{urn:e}b = "1"`,
    `+ {urn:e}a/?{urn:e}b = "2"`,
  ]
}

test "rdf and x are customary prefixes" {
  newer = sidecar_of("<rdf:type rdf:resource='t'/><a xmlns='adobe:ns:meta/'/>")
  expect lines_between(sidecar_of(""), newer) == [`+ x:a = ""`, `+ rdf:type = uri "t"`]
}

test "two different names are never written the same way" {
  shared_prefix = prefixes.namespaces_for("MicrosoftPhoto")
  namespaces = shared_prefix + ["MicrosoftPhoto:", "n&#10;", `n\n`, "n", "n}", "n}a"]
  elements = namespaces.flat_map(uri => ["a", "aa"].map(local => "<{local} xmlns='{uri}'/>"))
  (before, after) = each(
    ("", ""),
    ("<e:s rdf:parseType='Resource'>", "</e:s>"),
    ("<e:q rdf:parseType='Resource'><rdf:value/>", "</e:q>"),
    ("<e:i><rdf:Seq><rdf:li rdf:parseType='Resource'>", "</rdf:li></rdf:Seq></e:i>"),
  )
  sidecars = elements.map(element => sidecar_of("{before}{element}{after}"))
  for older in sidecars {
    for newer in sidecars.filter(other => other != older) {
      expect lines_between(older, newer) is [first, second] and first[1..] != second[1..]
    }
  }
}

test "a namespace, a URI and a tag can't break a line" {
  newer = sidecar_of("<a xmlns='n&#10;' rdf:resource='u&#13;' xml:lang='t&#x85;\"'/>")
  expect lines_between(sidecar_of(""), newer) == [`+ {n\n}a = uri "u\r" @t\u0085\"`]
}

test "only backslashes, quotes, control characters and stray bytes are escaped" {
  expect escape("\\\"\n\r\t\u{0}\u{1F}\u{7F}\u{9F}") == `\\\"\n\r\t\u0000\u001f\u007f\u009f`
  expect escape(" ~'\u{A0}é\u{2028}\u{10FEFF}") == " ~'\u{A0}é\u{2028}\u{10FEFF}"
  expect escape([0x9B, 'a', 0xC3]) == `\x9ba\xc3`
}
