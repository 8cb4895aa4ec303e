// Language tags, such as en-GB. Their case has no meaning (RFC 5646, section 2.1.1).

// Marks the translation to show when the reader's language isn't offered.
pub const default_tag = "x-default"

const separators = ascii_set("-_")

// Returns the tag in its customary case, as in zh-Hant-TW. An underscore counts as a hyphen does,
// and stays an underscore. What isn't a tag is left as it is.
pub fn canonical_case(tag: Str) -> Text {
  claim without_case(result) == without_case(tag)
  claim if not is_tag(tag) { result == tag }

  if not tag.bytes.all(byte => byte.is_letter() or byte.is_digit() or separators.has(byte)) {
    return tag
  }

  with_capitals(tag.lower_ascii())
}

// Gives a region two capitals and a script one. Neither comes first, or after a one-letter subtag.
fn with_capitals(lower: Str) -> Text {
  claim without_case(result) == without_case(lower)

  var cased = "", is_extension = false
  while cased.size < lower.size {
    invariant cased.size <= lower.size
      and without_case(cased) == without_case(lower.bytes[..cased.size])

    (subtag, rest) = lower[cased.size..].cut_in(separators)
    is_extension = is_extension or subtag.size == 1
    cased.add(match subtag.size {
      2 if not cased.is_empty() and not is_extension => subtag.upper_ascii()
      4 if not cased.is_empty() and not is_extension => subtag[..1].upper_ascii() + subtag[1..]
      else => subtag
    })

    if rest is not none { cased.push(lower[cased.size]) }
  }

  cased
}

pub spec fn without_case(tag: [u8]) -> [u8] { tag.map(byte => byte.lower_ascii()) }

spec fn is_tag(text: [u8]) -> Bool {
  every byte in text { byte is 'a'..='z' | 'A'..='Z' | '0'..='9' | '-' | '_' }
}

pub proof fn the_case_of_a_tag_leaves_no_trace(a: Str, b: Str) {
  require is_tag(a), without_case(a) == without_case(b)
  claim canonical_case(a) == canonical_case(b)
}

expect canonical_case("EN-gb") == "en-GB"
expect canonical_case("ZH-hANT-tw") == "zh-Hant-TW"
expect canonical_case("X-Default") == "x-default"
expect canonical_case("az-latn-X-LATN-CA") == "az-Latn-x-latn-ca"
expect canonical_case("de-CH-1996") == "de-CH-1996"
expect canonical_case("en_US") == "en_US"
expect canonical_case("ZH_hant-tw_X_CA") == "zh_Hant-TW_x_ca"
expect canonical_case("-EN__gb_") == "-EN__GB_"
expect canonical_case("DE_de.utf-8") == "DE_de.utf-8"
expect canonical_case("É_fr") == "É_fr"
expect canonical_case("") == ""

test "only the case changes, and only once" (tag: Text) {
  expect canonical_case(tag).lower_ascii() == tag.lower_ascii()
  expect canonical_case(canonical_case(tag)) == canonical_case(tag)
}

fn tag_of(picks: [u8]) -> Text {
  letters = ["a", "z", "x", "Q", "1", "-", "_"]
  picks.map(pick => letters[pick % 7]).join("")
}

test "the case that a tag was written in leaves no trace" (picks: List<u8>) {
  tag = tag_of(picks)
  expect canonical_case(tag) == canonical_case(tag.lower_ascii())
  expect canonical_case(tag) == canonical_case(tag.upper_ascii())
}

test "a tag has the case that it would have if each underscore were a hyphen" (picks: List<u8>) {
  tag = tag_of(picks)
  expect canonical_case(tag).replace("_", "-") == canonical_case(tag.replace("_", "-"))
}
