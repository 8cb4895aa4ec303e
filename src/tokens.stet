// Reads the pieces that XML is made of: names, tags, text, and what may be skipped between them.
// The text comes from `source.decode`, so it has no carriage returns or forbidden characters.
import scan { Scanner }
import ./names
import ./source { problem }

pub const blanks = ascii_set(" \t\n\r")

pub data RawAttribute { name: Str, value: Text, offset: Size }

// A start tag as it was written, before its prefixes are resolved.
pub data Tag { name: Str, attributes: List<RawAttribute>, is_empty: Bool, offset: Size }

// Reads a name, with its prefix if it has one.
fn read_name(edit input: Scanner) -> Str {
  start = input.offset()
  skip_name_part(edit input)
  if input.eat(":") { skip_name_part(edit input) }
  input.text[start..input.offset()]
}

fn skip_name_part(edit input: Scanner) {
  if not (input.peek() is some(first) and names.is_start_char(first)) {
    fail problem(input.offset(), "expected a name")
  }

  _ = input.eat_chars_while(names.is_name_char)
}

fn skip_blanks(edit input: Scanner) -> Bool { not input.eat_while(blanks).is_empty() }

fn expect_text(edit input: Scanner, text: Str) {
  if not input.eat(text) { fail problem(input.offset(), "expected '{text}'") }
}

pub fn read_start_tag(edit input: Scanner) -> Tag {
  offset = input.offset()
  expect_text(edit input, "<")
  name = read_name(edit input)
  var attributes = List<RawAttribute>()
  loop {
    is_spaced = skip_blanks(edit input)
    if input.eat(">") { return Tag { name, attributes, is_empty: false, offset } }
    if input.eat("/>") { return Tag { name, attributes, is_empty: true, offset } }
    if input.is_at_end() {
      fail problem(offset, "the file ends inside the tag <{name}>")
    }

    if not is_spaced {
      fail problem(input.offset(), "expected a space, '>' or '/>'")
    }

    attributes.push(read_attribute(edit input))
  }
}

pub fn read_end_tag(edit input: Scanner, opened: Str) {
  offset = input.offset()
  expect_text(edit input, "</")
  name = read_name(edit input)
  if name != opened {
    fail problem(offset, "expected </{opened}>, but found </{name}>")
  }

  input.skip_while(blanks)
  expect_text(edit input, ">")
}

const attribute_stops = ascii_set("\"'<&\t\n")

fn read_attribute(edit input: Scanner) -> RawAttribute {
  offset = input.offset()
  name = read_name(edit input)
  input.skip_while(blanks)
  expect_text(edit input, "=")
  input.skip_while(blanks)
  quote = if input.rest.starts_with("'") { "'" } else { "\"" }
  expect_text(edit input, quote)
  var value = ""
  loop {
    value.add(input.eat_until_one_of(attribute_stops))
    if input.eat(quote) { return RawAttribute { name, value, offset } }
    char = input.peek() else fail problem(offset, "the value of {name} is never closed")
    match char {
      '<' => fail problem(input.offset(), "an attribute can't hold '<', so write &lt;")
      '&' => value.push_char(read_reference(edit input))
      else => {
        // XML reads a tab or a line break in an attribute as a space.
        value.push_char(if char is '\t' | '\n' { ' ' } else { char })
        _ = input.next()
      }
    }
  }
}

const reference_chars = ascii_set_where(c => c is 'a'..='z' | 'A'..='Z' | '0'..='9' | '#')

fn read_reference(edit input: Scanner) -> Char {
  offset = input.offset()
  expect_text(edit input, "&")
  name = input.eat_while(reference_chars)
  if not input.eat(";") {
    fail problem(offset, "'&' begins no reference here, so write &amp;")
  }

  referenced_char(name) else fail problem(offset, "&{name}; isn't a character that XML knows")
}

fn referenced_char(name: Str) -> Char? {
  match name {
    "lt" => '<'
    "gt" => '>'
    "amp" => '&'
    "apos" => '\''
    "quot" => '"'
    else => {
      number = try name.strip_prefix("#")
      code = try if number.strip_prefix("x") is some(hex) {
        hex.parse_digits(16)
      } else {
        number.parse_digits(10)
      }

      char = try Char.of(try u32.of(code))
      if source.is_xml_char(char) { char } else { none }
    }
  }
}

const text_stops = ascii_set("<&")

// Reads one reference, one CDATA section or one run of plain text, and adds it to `text`.
pub fn read_text(edit input: Scanner, edit text: Text) {
  offset = input.offset()
  if input.rest.starts_with("&") {
    text.push_char(read_reference(edit input))
  } else if input.eat("<![CDATA[") {
    text.add(input.eat_until_text("]]>"))
    if not input.eat("]]>") { fail problem(offset, "the CDATA section is never closed") }
  } else {
    run = input.eat_until_one_of(text_stops)
    if run.find_bytes("]]>") is some(at) {
      fail problem(offset + at, "text can't hold ']]>', so write ]]&gt;")
    }

    text.add(run)
  }
}

// Skips a comment or a processing instruction, such as <?xpacket?>, and says if there was one.
pub fn skip_remark(edit input: Scanner) -> Bool {
  offset = input.offset()
  if input.eat("<!--") {
    _ = input.eat_until_text("--")
    if input.is_at_end() { fail problem(offset, "the comment is never closed") }
    if not input.eat("-->") { fail problem(input.offset(), "a comment can't hold '--'") }
  } else if input.eat("<?") {
    skip_name_part(edit input)
    if input.text_since(offset).equals_no_case_ascii("<?xml") {
      fail problem(offset, "an XML declaration belongs at the very start, as <?xml version=…?>")
    }

    if skip_blanks(edit input) { _ = input.eat_until_text("?>") }
    if not input.eat("?>") {
      fail problem(offset, "the processing instruction isn't closed")
    }
  } else {
    return false
  }

  true
}

// Skips the XML declaration if there is one, and refuses any but XML 1.0 in UTF-8.
pub fn skip_declaration(edit input: Scanner) {
  if not (input.rest.starts_with("<?xml") and input.rest.get(5) is some(b) and blanks.has(b)) {
    return
  }

  expect_text(edit input, "<?xml")
  version = read_setting(edit input, "version") else fail problem(0, "expected an XML version")
  if version.value != "1.0" { fail problem(version.offset, "only XML 1.0 is supported") }
  if read_setting(edit input, "encoding") is some(encoding)
      and not encoding.value.equals_no_case_ascii("UTF-8") {
    fail problem(encoding.offset, "the encoding is {encoding.value}, and only UTF-8 is supported")
  }

  if read_setting(edit input, "standalone") is some(flag) and flag.value is not "yes" | "no" {
    fail problem(flag.offset, "standalone has to be yes or no")
  }

  input.skip_while(blanks)
  expect_text(edit input, "?>")
}

fn read_setting(edit input: Scanner, name: Str) -> RawAttribute? {
  var ahead = input
  if not (skip_blanks(edit ahead) and ahead.rest.starts_with(name)) { return none }
  setting = read_attribute(edit ahead)
  if setting.name != name { return none }
  if ahead.text_since(setting.offset).find('&') is some(at) {
    fail problem(setting.offset + at, "the XML declaration can't hold a reference")
  }

  input = ahead
  setting
}
