// Shows that only equal nodes have the same sort key, so that a Bag has only one sorted order.
part of order

spec fn node_words(node: Node) -> [Str] {
  value_words(node.value) + language_words(node.language) + properties_words(node.qualifiers)
}

spec fn value_words(value: Value) -> [Str] {
  match value {
    :text(text) => ["text", text]
    :uri(uri) => ["uri", uri]
    :structure(fields) => ["structure"] + properties_words(fields)
    :array(kind, items) => ["array", kind.element] + items_words(items)
  }
}

spec fn language_words(language: Text?) -> [Str] {
  if language is some(tag) { ["in", tag] } else { [""] }
}

spec fn items_words(items: [Node]) -> [Str] { items.flat_map(item => node_words(item)) + [""] }

spec fn properties_words(properties: [Property]) -> [Str] {
  properties.flat_map(property => property_words(property)) + [""]
}

spec fn property_words(property: Property) -> [Str] {
  ["property", property.name.namespace, property.name.local] + node_words(property.node)
}

// Each of these says that a key can be read back in only one way, whatever follows it.
proof fn node_is_spelled_out(a: Node, after_a: [Str], b: Node, after_b: [Str]) {
  require node_words(a) + after_a == node_words(b) + after_b
  claim a == b and after_a == after_b

  spec rest_a = properties_words(a.qualifiers) + after_a
  spec rest_b = properties_words(b.qualifiers) + after_b
  value_is_spelled_out(
    a.value,
    language_words(a.language) + rest_a,
    b.value,
    language_words(b.language) + rest_b,
  )
  properties_are_spelled_out(a.qualifiers, after_a, b.qualifiers, after_b)
}

proof fn value_is_spelled_out(a: Value, after_a: [Str], b: Value, after_b: [Str]) {
  require value_words(a) + after_a == value_words(b) + after_b
  claim a == b and after_a == after_b

  if a is :structure(fields_a) and b is :structure(fields_b) {
    properties_are_spelled_out(fields_a, after_a, fields_b, after_b)
  }

  if a is :array(_, items_a) and b is :array(_, items_b) {
    items_are_spelled_out(items_a, after_a, items_b, after_b)
  }
}

proof fn items_are_spelled_out(a: [Node], after_a: [Str], b: [Node], after_b: [Str]) {
  require items_words(a) + after_a == items_words(b) + after_b
  claim a == b and after_a == after_b

  prove if a.size > 0 { items_words(a) == node_words(a[0]) + items_words(a[1..]) }
  prove if b.size > 0 { items_words(b) == node_words(b[0]) + items_words(b[1..]) }
  prove items_words(a)[0] == items_words(b)[0]

  if a.size > 0 and b.size > 0 {
    node_is_spelled_out(a[0], items_words(a[1..]) + after_a, b[0], items_words(b[1..]) + after_b)
    items_are_spelled_out(a[1..], after_a, b[1..], after_b)
  }
}

proof fn properties_are_spelled_out(a: [Property], after_a: [Str], b: [Property], after_b: [Str]) {
  require properties_words(a) + after_a == properties_words(b) + after_b
  claim a == b and after_a == after_b

  prove if a.size > 0 {
    properties_words(a) == property_words(a[0]) + properties_words(a[1..])
  }

  prove if b.size > 0 {
    properties_words(b) == property_words(b[0]) + properties_words(b[1..])
  }

  if a.size > 0 and b.size > 0 {
    prove properties_words(a)[1] == properties_words(b)[1]  // The namespaces match.
    prove properties_words(a)[2] == properties_words(b)[2]  // So the whole names match.
    node_is_spelled_out(
      a[0].node,
      properties_words(a[1..]) + after_a,
      b[0].node,
      properties_words(b[1..]) + after_b,
    )
    properties_are_spelled_out(a[1..], after_a, b[1..], after_b)
  }
}

pub proof fn only_equal_nodes_tie(a: Node, b: Node) {
  claim if sort_key(a) == sort_key(b) { a == b }

  if node_words(a) == node_words(b) { node_is_spelled_out(a, [], b, []) }
}
