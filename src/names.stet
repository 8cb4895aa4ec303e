// Names as XML namespaces define them. A prefix is only spelling, so it is no part of a name.

// A file spells a namespace once, but each name holds a copy. With no limit, memory and the result
// could grow with the square of the file's size. Real ones have under 100 bytes.
pub const max_namespace_bytes = 1000

pub type Namespace = Text where it.size <= max_namespace_bytes

// The namespace is empty for a name that has none.
pub data Name { namespace: Namespace, local: Text }

Name is Ordered

pub const xml_namespace = "http://www.w3.org/XML/1998/namespace"
pub const xmlns_namespace = "http://www.w3.org/2000/xmlns/"
pub const rdf_namespace = "http://www.w3.org/1999/02/22-rdf-syntax-ns#"
pub const meta_namespace = "adobe:ns:meta/"

pub const rdf_about: Name = Name { namespace: rdf_namespace, local: "about" }

pub fn Name.is_rdf(self, local: Str) -> Bool { @namespace == rdf_namespace and @local == local }

// These are NameStartChar and NameChar from XML 1.0, without the colon.
pub fn is_start_char(char: Char) -> Bool {
  char is 'a'..='z' | 'A'..='Z' | '_'
    or Int(char) is 0xC0..=0xD6 | 0xD8..=0xF6 | 0xF8..=0x2FF | 0x370..=0x37D | 0x37F..=0x1FFF
    or Int(char) is 0x200C..=0x200D | 0x2070..=0x218F | 0x2C00..=0x2FEF | 0x3001..=0xD7FF
    or Int(char) is 0xF900..=0xFDCF | 0xFDF0..=0xFFFD | 0x1_0000..=0xE_FFFF
}

pub fn is_name_char(char: Char) -> Bool {
  is_start_char(char)
    or char is '0'..='9' | '-' | '.'
    or Int(char) is 0xB7 | 0x300..=0x36F | 0x203F..=0x2040
}
