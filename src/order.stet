// Puts whatever has no order of its own into the canonical one.
import ./model { ArrayKind, Node, Packet, Property, Value }

pub fn arrange(packet: Packet) -> Packet {
  Packet { about: packet.about, properties: arrange_properties(packet.properties) }
}

fn arrange_properties(properties: [Property]) -> List<Property> {
  sort_properties(properties.map(each => Property {
    name: each.name,
    node: arrange_node(each.node),
  }))
}

fn arrange_node(node: Node) -> Node {
  value: Value = match node.value {
    :text(_) | :uri(_) => node.value
    :structure(fields) => :structure(arrange_properties(fields))
    :array(kind, items) => :array(kind, sort_items(kind, items.map(item => arrange_node(item))))
  }

  Node { value }
}

fn sort_properties(take properties: List<Property>) -> List<Property> {
  claim is_permutation(result, old properties)

  properties.sort_by(property => property.name)
  properties
}

fn sort_items(kind: ArrayKind, take items: List<Node>) -> List<Node> {
  claim is_permutation(result, old items)
  claim if kind == :ordered { result == old items }

  match kind {
    :unordered => items.sort_by(item => sort_key(item))
    :ordered | :alternative => {}
  }

  items
}

// Spells out all of an arranged node, so that only equal nodes tie. Texts sort by code point.
fn sort_key(node: Node) -> Text {
  var key = ""
  add_node(edit key, node)
  key
}

fn add_node(edit key: Text, node: Node) {
  match node.value {
    :text(text) => add_words(edit key, ["text", text])
    :uri(uri) => add_words(edit key, ["uri", uri])
    :structure(fields) => {
      add_words(edit key, ["structure"])
      add_properties(edit key, fields)
    }
    :array(kind, items) => {
      add_words(edit key, ["array", kind.element])
      for item in items { add_node(edit key, item) }
      add_words(edit key, [""])
    }
  }
}

// An empty word ends a list, as no namespace is empty.
fn add_properties(edit key: Text, properties: [Property]) {
  for property in properties {
    add_words(edit key, [property.name.namespace, property.name.local])
    add_node(edit key, property.node)
  }

  add_words(edit key, [""])
}

// XML can't hold a NUL, so none is inside a word.
fn add_words(edit key: Text, words: [Str]) {
  for word in words {
    key.add(word)
    key.push('\0')
  }
}
