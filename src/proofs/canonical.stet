// The canonical order, written plainly. The code in order.stet is proved to give exactly this.
part of order

pub spec fn canonical(packet: Packet) -> Packet {
  Packet { about: packet.about, properties: canonical_properties(packet.properties) }
}

spec fn canonical_properties(properties: [Property]) -> [Property] {
  claim result.size == properties.size

  by_name(properties.map(property => canonical_property(property)))
}

spec fn canonical_property(property: Property) -> Property {
  Property { name: property.name, node: canonical_node(property.node) }
}

spec fn canonical_node(node: Node) -> Node {
  claim result.language == node.language

  Node {
    value: canonical_value(node.value),
    language: node.language,
    qualifiers: canonical_properties(node.qualifiers),
  }
}

spec fn canonical_value(value: Value) -> Value {
  match value {
    :text(_) | :uri(_) => value
    :structure(fields) => :structure(canonical_properties(fields))
    :array(kind, items) => :array(kind, in_order(kind, items.map(item => canonical_node(item))))
  }
}

spec fn by_name(properties: [Property]) -> [Property] {
  sorted_by_key(properties, property => property.name)
}

spec fn in_order(kind: ArrayKind, items: [Node]) -> [Node] {
  opaque

  claim result.size == items.size
  claim is_permutation(result, items)

  match kind {
    :unordered => sorted_by_key(items, item => node_words(item))
    :ordered => items
    :alternative => default_first(items)
  }
}

spec fn default_first(items: [Node]) -> [Node] {
  opaque

  claim result.size == items.size
  claim is_permutation(result, items)

  if items.is_empty() { return items }
  others = items.without(default_at(items))
  [items[default_at(items)]] + if are_translations(items) { by_tag(others) } else { others }
}

spec fn by_tag(items: [Node]) -> [Node] { sorted_by_key(items, item => item.language else "") }
