// These are from XML 1.0, fifth edition, productions 4 and 4a, without the colon.
const start_ranges: [(Int, Int)] = [
  (0x41, 0x5A),
  (0x5F, 0x5F),
  (0x61, 0x7A),
  (0xC0, 0xD6),
  (0xD8, 0xF6),
  (0xF8, 0x2FF),
  (0x370, 0x37D),
  (0x37F, 0x1FFF),
  (0x200C, 0x200D),
  (0x2070, 0x218F),
  (0x2C00, 0x2FEF),
  (0x3001, 0xD7FF),
  (0xF900, 0xFDCF),
  (0xFDF0, 0xFFFD),
  (0x1_0000, 0xE_FFFF),
]

const later_ranges: [(Int, Int)] = [
  (0x2D, 0x2E),
  (0x30, 0x39),
  (0xB7, 0xB7),
  (0x300, 0x36F),
  (0x203F, 0x2040),
]

fn is_in(ranges: [(Int, Int)], code: Int) -> Bool {
  ranges.any(((low, high)) => low <= code <= high)
}

test "a name may have the characters that XML allows, in any script, and no others" {
  for (low, high) in start_ranges + later_ranges {
    for code in [low - 1, low, (low + high) / 2, high, high + 1] {
      char = Char.of(u32(code)) else continue
      expect is_start_char(char) == is_in(start_ranges, code)
      expect is_name_char(char) == (is_in(start_ranges, code) or is_in(later_ranges, code))
    }
  }
}
