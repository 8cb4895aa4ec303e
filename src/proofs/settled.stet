// Shows that the canonical order is a fixed point, and that it has every default first.
part of order

pub proof fn canonical_is_settled(packet: Packet) {
  claim canonical(canonical(packet)) == canonical(packet)
  claim defaults_are_first(canonical(packet).properties)

  properties_are_settled(packet.properties)
}

proof fn properties_are_settled(properties: [Property]) {
  decreases properties_weight(properties)

  spec once = canonical_properties(properties)
  claim canonical_properties(once) == once
  claim defaults_are_first(once)

  spec unsorted = properties.map(property => canonical_property(property))
  prove every i in 0..properties.size {
    canonical_property(unsorted[i]) == unsorted[i] and default_is_first(unsorted[i].node)
  } by {
    node_is_settled(properties[i].node)
  }

  permutation_all(
    once,
    unsorted,
    property => canonical_property(property) == property and default_is_first(property.node),
  )
  prove once.map(property => canonical_property(property)) == once
  stable_sort.sorting_twice(unsorted, property => property.name)
}

proof fn node_is_settled(node: Node) {
  decreases weight(node)
  claim canonical_node(canonical_node(node)) == canonical_node(node)
  claim default_is_first(canonical_node(node))

  properties_are_settled(node.qualifiers)
  if node.value is :structure(fields) { properties_are_settled(fields) }
  if node.value is :array(kind, items) { items_are_settled(kind, items) }
}

proof fn items_are_settled(kind: ArrayKind, items: [Node]) {
  decreases items_weight(items)

  spec once = in_order(kind, canonical_each(items))
  claim in_order(kind, canonical_each(once)) == once
  claim every item in once { default_is_first(item) }
  claim if kind == :alternative { default_at(once) == 0 }

  spec unsorted = canonical_each(items)
  prove every i in 0..items.size {
    canonical_node(unsorted[i]) == unsorted[i] and default_is_first(unsorted[i])
  } by {
    node_is_settled(items[i])
  }

  prove canonical_each(once) == once
  stable_sort.sorting_twice(unsorted, item => node_words(item))
  alternatives_are_settled(unsorted)
}

proof fn alternatives_are_settled(items: [Node]) {
  spec once = default_first(items)
  claim default_at(once) == 0
  claim default_first(once) == once

  if items.size > 0 {
    prove once[0] == items[default_at(items)]
    prove are_translations(once) == are_translations(items)
    prove once.without(0) == once[1..]
    stable_sort.sorting_twice(items.without(default_at(items)), item => item.language else "")
  }
}
