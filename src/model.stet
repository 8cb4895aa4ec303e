// What a sidecar says, with no trace of how it was spelled (ISO 16684-1, section 6).
import ./names { Name }

// `about` names the photograph, and is usually empty.
pub data Packet { about: Text, properties: List<Property> }

pub data Property { name: Name, node: Node }

// `language` is the xml:lang qualifier, and `qualifiers` are the others.
pub data Node { value: Value, language: Text? = none, qualifiers: List<Property> = [] }

pub type Value = text(Text) | uri(Text) | structure(List<Property>) | array(ArrayKind, List<Node>)

// `element` is the name of the RDF element that holds the items.
pub table ArrayKind | element: Str {
  unordered         | "Bag"
  ordered           | "Seq"
  alternative       | "Alt"
}
