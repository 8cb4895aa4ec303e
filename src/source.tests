expect decode("\u{FEFF}a\r\nb\rc\n\r") == "a\nb\nc\n\n"
expect decode("") == ""
expect decode("\u{FEFF}\u{FEFF}a\u{FEFF}") == "\u{FEFF}a\u{FEFF}"
expect decode("\té\u{FFFD}\u{1F4F7}") == "\té\u{FFFD}\u{1F4F7}"

test "bytes that aren't UTF-8 are refused where they start" {
  damage: List<u8> = each([0xE9, ' '], [0xC0, 0x80], [0xED, 0xA0, 0x80], [0xE2, 0x82])
  expect decode(concat(["\u{FEFF}one\r\ntwo\rné", damage])) fails Refusal {
    line: 3,
    column: 3,
    message: "the text isn't valid UTF-8",
  }
}

test "UTF-16 and UTF-32 are refused by name" {
  start: List<u8> =
    each([0xFF, 0xFE], [0xFE, 0xFF], [0, 0, 0xFE, 0xFF], ['<', 0], [0, '<'], [0, 0, 0, '<'])
  expect decode(start) fails Refusal {
    line: 1,
    column: 1,
    message: "the file looks like UTF-16 or UTF-32, and only UTF-8 is supported",
  }
}

test "characters that XML forbids are refused" {
  expect decode("a\né\u{1B}") fails Refusal {
    line: 2,
    column: 2,
    message: "XML doesn't allow the character U+001B",
  }

  expect decode("\u{FFFE}") fails Refusal {
    line: 1,
    column: 1,
    message: "XML doesn't allow the character U+FFFE",
  }
}
