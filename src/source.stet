// Turns a file's bytes into the text that the XML reader scans, and names places in that text.
import scan

// Why a sidecar can't be normalized, and where. Lines and columns count from 1, in characters.
pub data Refusal { line: Int, column: Int, message: Text }

// A refusal whose place is still a byte offset in the decoded text.
pub data Problem { offset: Size, message: Text }

pub fn problem(offset: Size, message: Str) -> Problem { Problem { offset, message } }

pub fn Problem.locate(self, text: Str) -> Refusal {
  position = scan.position(text, @offset)
  Refusal { line: position.line, column: position.column, message: @message }
}

const byte_order_mark = "\u{FEFF}"

// Returns the text without a byte-order mark, and with LF for every line ending, as XML requires.
pub fn decode(bytes: [u8]) -> Text {
  claim if succeeds { result.bytes == as_xml_reads(bytes) }

  if is_wide_encoding(bytes) {
    fail problem(0, "the file looks like UTF-16 or UTF-32, and only UTF-8 is supported").locate("")
  }

  raw = bytes.utf8() else {
    before = tidy(bytes[..valid_size(bytes)].utf8_lossy())
    fail problem(before.size, "the text isn't valid UTF-8").locate(before)
  }

  text = tidy(raw)
  var offset = 0
  for char in text.chars {
    if not is_xml_char(char) {
      fail problem(offset, "XML doesn't allow the character {code_point(char)}").locate(text)
    }

    offset += char.utf8_size()
  }

  text
}

pub fn is_xml_char(char: Char) -> Bool {
  Int(char) is 0x9 | 0xA | 0xD | 0x20..=0xD7FF | 0xE000..=0xFFFD | 0x1_0000..=0x10_FFFF
}

fn code_point(char: Char) -> Text { "U+{Int(char).hex(4).upper_ascii()}" }

fn tidy(raw: Str) -> Text {
  claim result.bytes == as_xml_reads(raw.bytes)

  proof replacing_gives_line_feeds(raw.trim_prefix(byte_order_mark).bytes)
  raw.trim_prefix(byte_order_mark).replace("\r\n", "\n").replace("\r", "\n")
}

// Looks for a byte-order mark or an opening `<` that takes two or four bytes.
fn is_wide_encoding(bytes: [u8]) -> Bool {
  bytes is [0xFF, 0xFE, ..] | [0xFE, 0xFF, ..] | [0, 0, 0xFE, 0xFF, ..]
    or bytes is ['<', 0, ..] | [0, '<', ..] | [0, 0, 0, '<', ..]
}

// Returns how many bytes at the start are valid UTF-8.
fn valid_size(bytes: [u8]) -> Size {
  var offset = 0
  while bytes.decode_char(offset) is some((_, size)) { offset += size }
  offset
}

// A byte-order mark is only one at the very start. Anywhere else, U+FEFF is a character.
pub spec fn as_xml_reads(bytes: [u8]) -> [u8] {
  with_line_feeds(if bytes is [0xEF, 0xBB, 0xBF, ..] { bytes[3..] } else { bytes })
}

// XML 1.0, section 2.11. Every other byte stays as it is.
pub spec fn with_line_feeds(bytes: [u8]) -> [u8] {
  match bytes {
    [] => []
    ['\r', '\n', ..] => ['\n'] + with_line_feeds(bytes[2..])
    ['\r', ..] => ['\n'] + with_line_feeds(bytes[1..])
    [byte, ..] => [byte] + with_line_feeds(bytes[1..])
  }
}

proof fn replacing_gives_line_feeds(bytes: [u8]) {
  claim bytes.replace("\r\n", "\n").replace("\r", "\n") == with_line_feeds(bytes)

  if bytes.size > 0 {
    size = if bytes is ['\r', '\n', ..] { 2 } else { 1 }
    replace_step(bytes, "\r\n", "\n")
    replacing_gives_line_feeds(bytes[size..])
  }
}

proof fn replace_step(bytes: [u8], part: [u8], by: [u8]) {
  require bytes.size > 0, part.size > 0
  claim bytes.replace(part, by)
    == if appears_at(bytes, part, 0) {
      by + bytes[part.size..].replace(part, by)
    } else {
      bytes[..1] + bytes[1..].replace(part, by)
    }
}
