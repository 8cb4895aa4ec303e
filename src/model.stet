// What a sidecar says, with no trace of how it was spelled (ISO 16684-1, section 6).
import ./names { Name }

// `about` names the photograph, and is usually empty.
pub data Packet { about: Text, properties: List<Property> }

pub data Property { name: Name, node: Node }

// `language` is the xml:lang qualifier, and `qualifiers` are the others.
pub data Node { value: Value, language: Text? = none, qualifiers: List<Property> = [] }

pub type Value = text(Text) | uri(Text) | structure(List<Property>) | array(ArrayKind, List<Node>)

// `element` is the name of the RDF element that holds the items.
pub table ArrayKind | element: Str {
  unordered         | "Bag"
  ordered           | "Seq"
  alternative       | "Alt"
}

// Returns the namespaces of the properties, fields and qualifiers, at any depth.
pub fn Packet.namespaces(self) -> Set<Text> {
  var namespaces = Set<Text>()
  collect_namespaces(@properties, edit namespaces)
  namespaces
}

fn collect_namespaces(properties: [Property], edit namespaces: Set<Text>) {
  for property in properties {
    _ = namespaces.add(property.name.namespace)
    collect_inner_namespaces(property.node, edit namespaces)
  }
}

fn collect_inner_namespaces(node: Node, edit namespaces: Set<Text>) {
  collect_namespaces(node.qualifiers, edit namespaces)
  match node.value {
    :text(_) | :uri(_) => {}
    :structure(fields) => collect_namespaces(fields, edit namespaces)
    :array(_, items) => for item in items { collect_inner_namespaces(item, edit namespaces) }
  }
}
