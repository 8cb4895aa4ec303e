import random
import ./model { Node, Property }
import ./samples { rdf_of, sidecar_of }
import ./spellings

// Returns the lines that hold the canonical form's properties, without their common indentation.
fn body_of(properties: Str) -> Text {
  output = normalize(sidecar_of(properties))
  expect normalize(output) == output
  lines = output.lines()
  start = lines.find_where(line => line.starts_with("      <")) else return ""
  lines[start..lines.size - 3].map(line => line.trim_prefix("      ")).join("\n")
}

test "the canonical layout" {
  input = rdf_of("""
    <rdf:Description e:b='2' e:a='' xmlns:unused='urn:unused'/>
    <rdf:Description rdf:about='uuid:1' xmlns:xap='http://ns.adobe.com/xap/1.0/'>
      <xap:BaseURL rdf:resource='https://example.org/?a&amp;b'/>
    </rdf:Description>
    """)
  expect normalize(input) == """
    <?xml version="1.0" encoding="UTF-8"?>
    <x:xmpmeta xmlns:x="adobe:ns:meta/">
      <rdf:RDF xmlns:rdf="http://www.w3.org/1999/02/22-rdf-syntax-ns#">
        <rdf:Description rdf:about="uuid:1"
            xmlns:xmp="http://ns.adobe.com/xap/1.0/"
            xmlns:ns1="urn:e">
          <xmp:BaseURL rdf:resource="https://example.org/?a&amp;b"/>
          <ns1:a/>
          <ns1:b>2</ns1:b>
        </rdf:Description>
      </rdf:RDF>
    </x:xmpmeta>

    """
}

expect normalize(rdf_of("")) == normalize(sidecar_of(""))

test "a second pass accepts a packet that's already in order, and changes nothing" {
  properties = "<e:source>Album 3</e:source><e:format>image/tiff</e:format>"
  input = rdf_of("<rdf:Description rdf:about='uuid:plate-7'>{properties}</rdf:Description>")
  once = normalize(input)
  expect once.contains(`<rdf:Description rdf:about="uuid:plate-7"`)
  expect once.contains(
    "<ns1:format>image/tiff</ns1:format>\n      <ns1:source>Album 3</ns1:source>"
  )
  expect normalize(once) == once
}

test "characters that a reader would change are escaped" {
  expect body_of("<e:a> &lt;&amp;]]&gt;\"'\t\r\n&#13;&#233; </e:a>")
    == "<ns1:a> &lt;&amp;]]&gt;\"'\t\n&#xD;é </ns1:a>"
  expect body_of("<e:a rdf:resource='\"&#9;&#10;&#13;'/>")
    == `<ns1:a rdf:resource="&quot;&#x9;&#xA;&#xD;"/>`
}

test "a familiar prefix on another namespace doesn't make it familiar" {
  expect body_of("<dc:title xmlns:dc='urn:other'>t</dc:title>") == "<ns1:title>t</ns1:title>"
  expect body_of("<m:a xmlns:m='adobe:ns:meta/'>t</m:a>") == "<x:a>t</x:a>"
}

test "a small file with a huge namespace is refused, before it can fill the memory" {
  properties = List.filled_by(2000, i => "<a{i}/>").join("")
  description = "<rdf:Description xmlns='urn:{"n".repeat(10_000)}'>\n{properties}</rdf:Description>"
  expect normalize(rdf_of(description)) fails source.Refusal { line: 3, column: 1, .. }
}

test "the limit on a namespace is the same wherever it's used" {
  (use, column) = each(("<n:a/>", 1), ("<a/>", 1), ("<e:s n:a='1'/>", 6), ("<e:s><n:a/></e:s>", 6))
  (longest, too_long) = ("é".repeat(500), "é".repeat(500) + "n")
  output = normalize(with_namespace(longest, use))
  expect output.contains(longest) and normalize(output) == output
  expect normalize(with_namespace(too_long, "")) == normalize(rdf_of(""))

  _ = normalize(with_namespace(too_long, use)) catch refusal {
    message = "the namespace of a is over 1000 bytes long"
    expect refusal == source.Refusal { line: 3, column, message }
    return
  }

  panic("the namespace was accepted")
}

fn with_namespace(uri: Str, properties: Str) -> Text {
  rdf_of("<rdf:Description xmlns='{uri}' xmlns:n='{uri}'>\n{properties}</rdf:Description>")
}

test "every spelling of a structure comes out the same" {
  structure = each(
    "<e:s e:b='2' e:a='1'/>",
    "<e:s e:b='2' e:a='1'>\n</e:s>",
    "<e:s rdf:parseType='Resource'><e:b>2</e:b> <e:a>1</e:a></e:s>",
    "<e:s> <rdf:Description e:b='2'><e:a>1</e:a></rdf:Description> </e:s>",
  )
  expect body_of(structure) == """
    <ns1:s rdf:parseType="Resource">
      <ns1:a>1</ns1:a>
      <ns1:b>2</ns1:b>
    </ns1:s>
    """
}

test "an empty structure isn't an empty text" {
  expect body_of(each("<e:s rdf:parseType='Resource'> </e:s>", "<e:s><rdf:Description/></e:s>"))
    == `<ns1:s rdf:parseType="Resource"/>`
}

test "a namespace that only a field uses is declared" {
  expect body_of("<e:s xmlns:a='urn:a' a:f='1'/>")
    == "<ns2:s rdf:parseType=\"Resource\">\n  <ns1:f>1</ns1:f>\n</ns2:s>"
}

test "the limit on nesting is the same for every spelling" {
  (open, close) = each(
    ("<e:s rdf:parseType='Resource'>", "</e:s>"),
    ("<e:s><rdf:Description>", "</rdf:Description></e:s>"),
  )
  innermost = each("<e:s e:a='1'/>", "<e:s><rdf:Description><e:a>1</e:a></rdf:Description></e:s>")
  expect body_of(open.repeat(254) + innermost + close.repeat(254)).contains("<ns1:a>1</ns1:a>")
  expect normalize(
    sidecar_of(open.repeat(255) + innermost + close.repeat(255))
  ) fails source.Refusal { line: 3, message: "values are nested more than 256 deep", .. }
}

fn array_of(kind: Str, items: [Str]) -> Text {
  "<e:a><rdf:{kind}>{items.join("")}</rdf:{kind}></e:a>"
}

const unsorted: [Str] = ["<rdf:li>b</rdf:li>", "<rdf:li>a</rdf:li>", "<rdf:li>b</rdf:li>"]

test "ordered and alternative arrays keep their order" {
  kind = each("Seq", "Alt")
  expect body_of(array_of(kind, unsorted)) == """
    <ns1:a>
      <rdf:{kind}>
        <rdf:li>b</rdf:li>
        <rdf:li>a</rdf:li>
        <rdf:li>b</rdf:li>
      </rdf:{kind}>
    </ns1:a>
    """
}

test "an unordered array is sorted, and keeps its repeats" {
  expect body_of(array_of("Bag", unsorted)) == """
    <ns1:a>
      <rdf:Bag>
        <rdf:li>a</rdf:li>
        <rdf:li>b</rdf:li>
        <rdf:li>b</rdf:li>
      </rdf:Bag>
    </ns1:a>
    """
}

expect body_of(array_of("Seq", [])) == "<ns1:a>\n  <rdf:Seq/>\n</ns1:a>"

const lookalikes: [Str] = [
  "<rdf:li/>",
  "<rdf:li>a</rdf:li>",
  "<rdf:li>A</rdf:li>",
  "<rdf:li>a </rdf:li>",
  "<rdf:li xml:lang=''>a</rdf:li>",
  "<rdf:li xml:lang='en'>a</rdf:li>",
  "<rdf:li xml:lang='fr'>a</rdf:li>",
  "<rdf:li rdf:resource='a'/>",
  "<rdf:li rdf:resource='A'/>",
  "<rdf:li rdf:value='a' e:q='1'/>",
  "<rdf:li rdf:value='a' e:q='2'/>",
  "<rdf:li rdf:parseType='Resource'/>",
  "<rdf:li e:a='1'/>",
  "<rdf:li e:a='2'/>",
  "<rdf:li e:b='1'/>",
  "<rdf:li xmlns:f='urn:f' f:a='1'/>",
  "<rdf:li rdf:parseType='Resource'><e:a e:b='1' e:c='1'/></rdf:li>",
  "<rdf:li rdf:parseType='Resource'><e:a e:b='1'/><e:c>1</e:c></rdf:li>",
  "<rdf:li><rdf:Bag/></rdf:li>",
  "<rdf:li><rdf:Seq/></rdf:li>",
  "<rdf:li><rdf:Seq><rdf:li><rdf:Seq/></rdf:li><rdf:li/></rdf:Seq></rdf:li>",
  "<rdf:li><rdf:Seq><rdf:li><rdf:Seq><rdf:li/></rdf:Seq></rdf:li></rdf:Seq></rdf:li>",
]

test "items of an unordered array that barely differ still have one order" {
  for first in lookalikes {
    for second in lookalikes {
      expect body_of(array_of("Bag", [first, second])) == body_of(array_of("Bag", [second, first]))
    }
  }
}

// Normalizes an array whose items are written "tag=text" or "text", and lists them the same way.
fn reordered(kind: Str, items: Str) -> Text {
  elements = items.words().map(item => match item.cut('=') {
    (tag, some(text)) => "<rdf:li xml:lang='{tag}'>{text}</rdf:li>"
    (text, none) => "<rdf:li>{text}</rdf:li>"
  })

  body = body_of("<e:a><rdf:{kind}>{elements.join("")}</rdf:{kind}></e:a>")
  bare = body.replace(`<rdf:li xml:lang="`, "").replace(`">`, "=").replace("<rdf:li>", "")
  bare.replace("</rdf:li>", "").words().filter(word => not word.starts_with("<")).join(" ")
}

test "the default translation comes first, and the others by their tags" {
  captions = each("zh=z X-DEFAULT=d fr=f en-gb=e", "x-default=d en-GB=e zh=z FR=f")
  expect reordered("Alt", captions) == "x-default=d en-GB=e fr=f zh=z"
}

test "a tag with an underscore is sorted in its customary case, and keeps the underscore" {
  captions = "FR_fr=1 en_us=2 X_DEFAULT=3 de=4 X-Default=5 EN-us=6 ZH_hant-tw=女子 de_DE.UTF-8=8"
  expect reordered("Alt", captions)
    == "x-default=5 de=4 de_DE.UTF-8=8 en-US=6 en_US=2 fr_FR=1 x_default=3 zh_Hant-TW=女子"
}

test "x_default doesn't mark the default" {
  expect reordered("Alt", "fr=f x_default=x de=d") == "fr=f de=d x_default=x"
}

test "with no x-default, the first translation stays the default" {
  expect reordered("Alt", "fr=f zh=z de=d") == "fr=f de=d zh=z"
}

test "translations with the same tag are all kept, in their order" {
  expect reordered("Alt", "en=2 x-default=2 en=1 x-default=1")
    == "x-default=2 en=2 en=1 x-default=1"
}

test "among other alternatives, only the default moves" {
  expect reordered("Alt", "fr=f plain x-default=d de=d") == "x-default=d fr=f plain de=d"
}

expect reordered("Seq", "fr=f x-default=d de=d") == "fr=f x-default=d de=d"

test "any value can have a language" {
  expect body_of("<e:a xml:lang='EN'/><e:b xml:lang='de' e:f='1'/>") == """
    <ns1:a xml:lang="en"/>
    <ns1:b xml:lang="de" rdf:parseType="Resource">
      <ns1:f>1</ns1:f>
    </ns1:b>
    """
}

expect body_of("<e:a xml:lang=''>Album 3</e:a>") == "<ns1:a>Album 3</ns1:a>"

test "an item with an empty tag has the place in a Bag of one with no tag" {
  items = [
    "<rdf:li rdf:parseType='Resource'><rdf:value>fan</rdf:value><e:type>prop</e:type></rdf:li>",
    "<rdf:li xml:lang='en'>fan</rdf:li>",
    "<rdf:li xml:lang=''>fan</rdf:li>",
    "<rdf:li>fan</rdf:li>",
  ]
  expect body_of(array_of("Bag", items)) == """
    <ns1:a>
      <rdf:Bag>
        <rdf:li>fan</rdf:li>
        <rdf:li>fan</rdf:li>
        <rdf:li rdf:parseType="Resource">
          <rdf:value>fan</rdf:value>
          <ns1:type>prop</ns1:type>
        </rdf:li>
        <rdf:li xml:lang="en">fan</rdf:li>
      </rdf:Bag>
    </ns1:a>
    """
}

test "every spelling of a qualified value comes out the same" {
  qualified = each(
    "<e:a e:r='2' rdf:value='v' xml:lang='en' e:q='1'/>",
    "<e:a xml:lang='en'><rdf:Description rdf:value='v' e:r='2' e:q='1'/></e:a>",
    "<e:a><rdf:Description e:r='2' e:q='1'><rdf:value xml:lang='en'>v</rdf:value></rdf:Description></e:a>",
    "<e:a rdf:parseType='Resource' xml:lang='en'><e:r>2</e:r><e:q>1</e:q><rdf:value xml:lang='EN'>v</rdf:value></e:a>",
  )
  expect body_of(qualified) == """
    <ns1:a xml:lang="en" rdf:parseType="Resource">
      <rdf:value>v</rdf:value>
      <ns1:q>1</ns1:q>
      <ns1:r>2</ns1:r>
    </ns1:a>
    """
}

test "a tag with an underscore agrees with its rdf:value's in any case" {
  content = "<rdf:value xml:lang='EN_GB'>Album 3</rdf:value><e:type xml:lang=''>album</e:type>"
  expect body_of("<e:a xml:lang='en_gb' rdf:parseType='Resource'>{content}</e:a>") == """
    <ns1:a xml:lang="en_GB" rdf:parseType="Resource">
      <rdf:value>Album 3</rdf:value>
      <ns1:type>album</ns1:type>
    </ns1:a>
    """
  expect normalize(
    sidecar_of("<e:a xml:lang='en-GB' rdf:parseType='Resource'>{content}</e:a>")
  ) fails source.Refusal { line: 3, column: 6, .. }
}

expect body_of("<e:a rdf:value='v'/>") == "<ns1:a>v</ns1:a>"

expect body_of("<e:a e:q='1' rdf:resource='u'/>")
  == body_of("<e:a rdf:parseType='Resource'><rdf:value rdf:resource='u'/><e:q>1</e:q></e:a>")

test "an array can be qualified, and so can a qualifier" {
  qualified = """
    <e:a rdf:parseType='Resource' xmlns:z='urn:z'>
      <e:q rdf:value='1' z:r='2'/>
      <rdf:value><rdf:Bag/></rdf:value>
    </e:a>
    """
  expect body_of(qualified) == """
    <ns1:a rdf:parseType="Resource">
      <rdf:value>
        <rdf:Bag/>
      </rdf:value>
      <ns1:q rdf:parseType="Resource">
        <rdf:value>1</rdf:value>
        <ns2:r>2</ns2:r>
      </ns1:q>
    </ns1:a>
    """
}

test "the longest spelling still reaches the limit on nesting" {
  open = "<e:s><rdf:Description e:q='1'><rdf:value><rdf:Description>".repeat(255)
  close = "</rdf:Description></rdf:value></rdf:Description></e:s>".repeat(255)
  sidecar = sidecar_of("{open}<e:a>1</e:a>{close}")
  output = normalize("<xmpmeta xmlns='adobe:ns:meta/'>{sidecar}</xmpmeta>")
  expect normalize(output) == output
}

test "every spelling of a typed structure comes out the same" {
  typed = each(
    "<e:a><e:Person e:f='1'/></e:a>",
    "<e:a e:f='1' rdf:type='urn:ePerson'/>",
    "<e:a rdf:parseType='Resource'><e:f>1</e:f><rdf:type rdf:resource='urn:ePerson'/></e:a>",
    "<e:a rdf:parseType='Resource'><rdf:value e:f='1'/><rdf:type rdf:resource='urn:ePerson'/></e:a>",
  )
  expect body_of(typed) == """
    <ns1:a rdf:parseType="Resource">
      <rdf:type rdf:resource="urn:ePerson"/>
      <ns1:f>1</ns1:f>
    </ns1:a>
    """
}

test "a type stays a qualifier where it can't be a field" {
  expect body_of("<e:a><e:Name rdf:value='v'/></e:a>") == """
    <ns1:a rdf:parseType="Resource">
      <rdf:value>v</rdf:value>
      <rdf:type rdf:resource="urn:eName"/>
    </ns1:a>
    """
  expect body_of("<e:a><e:Outer><rdf:value><e:Inner/></rdf:value></e:Outer></e:a>") == """
    <ns1:a rdf:parseType="Resource">
      <rdf:value rdf:parseType="Resource">
        <rdf:type rdf:resource="urn:eInner"/>
      </rdf:value>
      <rdf:type rdf:resource="urn:eOuter"/>
    </ns1:a>
    """
}

// A slow model of when the output says what the input did, which sorts nothing.
fn keeps_properties(before: [Property], after: [Property]) -> Bool {
  before.size == after.size
    and before.all(a => after.any(b => a.name == b.name and keeps_node(a.node, b.node)))
}

fn keeps_node(before: Node, after: Node) -> Bool {
  before.language == after.language
    and keeps_properties(before.qualifiers, after.qualifiers)
    and match (before.value, after.value) {
      (:structure(a), :structure(b)) => keeps_properties(a, b)
      (:array(:ordered, a), :array(:ordered, b)) => keeps_order(a, b)
      (:array(:unordered, a), :array(:unordered, b)) => keeps_items(a, b)
      (:array(:alternative, a), :array(:alternative, b)) => keeps_alternatives(a, b)
      (a, b) => a == b
    }
}

fn keeps_order(before: [Node], after: [Node]) -> Bool {
  before.size == after.size and every i in 0..before.size { keeps_node(before[i], after[i]) }
}

fn keeps_items(before: [Node], after: [Node]) -> Bool {
  var left = copy after
  for item in before {
    _ = left.remove(left.find_where(each => keeps_node(item, each)) else return false)
  }

  left.is_empty()
}

fn keeps_alternatives(before: [Node], after: [Node]) -> Bool {
  if before.is_empty() or after.is_empty() { return before.size == after.size }
  at = before.find_where(item => item.language == "x-default") else 0
  others = before[..at] + before[at + 1..]
  are_translations = before.all(item => item.value is :text(_) and item.language is not none)
  keeps_node(before[at], after[0])
    and if are_translations {
      keeps_items(others, after[1..])
    } else {
      keeps_order(others, after[1..])
    }
}

test "any two spellings of a packet give one form, which says the same and is stable" (seed: u64) {
  var rng = random.new(seed)
  packet = spellings.any_packet(edit rng)
  output = normalize(spellings.spell(packet, seed))
  expect normalize(spellings.spell(packet, seed +% 1)) == output
  expect normalize(output) == output

  written = rdf.parse(output)
  expect written.about == packet.about and keeps_properties(packet.properties, written.properties)
}

test "a damaged sidecar is refused at a place inside it, or has a stable form" (
  seed: u64,
  position: u16,
  new_byte: u8?,
) {
  var rng = random.new(seed)
  var input = spellings.spell(spellings.any_packet(edit rng), seed).into_bytes()
  index = Int(position) % input.size
  if new_byte is some(byte) { input[index] = byte } else { input.truncate(index) }
  output = normalize(input) catch refusal {
    expect 1 <= refusal.line <= 1 + input.count(byte => byte is '\r' | '\n')
    expect 1 <= refusal.column <= 1 + input.size
    return
  }

  expect normalize(output) == output
}

// Returns the line and column that an editor shows at the end of this text.
fn place_after(text: Str) -> (Int, Int) {
  var line = 1, column = 1, previous = ' '
  for index, char in text.char_list() {
    if char == '\r' or (char == '\n' and previous != '\r') {
      line += 1
      column = 1
    } else if char != '\n' and not (index == 0 and char == '\u{FEFF}') {
      column += 1
    }

    previous = char
  }

  (line, column)
}

test "a mistake in any spelling is refused at exactly its line and column" (seed: u64) {
  var rng = random.new(seed)
  input = spellings.spell(spellings.any_packet(edit rng), seed)
  starts = List
    .filled_by(input.size, at => at)
    .filter(at => input.bytes[at..].starts_with("<r:Description "))
  at = starts[rng.below(starts.size)] + "<r:Description ".size

  // There's one for each stage of reading: bytes, characters, tokens, elements and RDF.
  mistakes: List<List<u8>> = [[0xFF], [1], concat(["1"]), concat(["z:a='' "]), concat(["r:ID='' "])]
  for mistake in mistakes {
    _ = normalize(concat([input[..at], mistake, input[at..]])) catch refusal {
      expect (refusal.line, refusal.column) == place_after(input[..at])
      continue
    }

    panic("the mistake was accepted")
  }
}
