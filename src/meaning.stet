// What a packet means. This is written from SPEC.md and NOTES.md for the claims to use, and shares
// no code with the sorts that it judges.
import ./model { ArrayKind, Node, Packet, Property, Value }
import ./names { Name }

pub spec fn say_the_same(a: Packet, b: Packet) -> Bool {
  a.about == b.about and same_properties(a.properties, b.properties)
}

// Each name has the same value in both, wherever it's listed.
pub spec fn same_properties(a: [Property], b: [Property]) -> Bool {
  decreases (properties_weight(a), 2)

  every property in a + b {
    same_sequence(named(a, property.name), named(b, property.name))
  }
}

pub spec fn same_node(a: Node, b: Node) -> Bool {
  decreases (weight(a), 0)

  a.language == b.language and same_properties(a.qualifiers, b.qualifiers) and match a.value {
    :text(_) | :uri(_) => a.value == b.value
    :structure(fields) => b.value is :structure(others) and same_properties(fields, others)
    :array(kind, items) => {
      b.value is :array(other_kind, others)
        and other_kind == kind
        and same_items(kind, items, others)
    }
  }
}

pub spec fn same_items(kind: ArrayKind, a: [Node], b: [Node]) -> Bool {
  decreases (items_weight(a), 3)

  a.size == b.size and match kind {
    :ordered => same_sequence(a, b)
    :unordered => every item in a { copies_of(item, a) == copies_of(item, b) }
    :alternative => a.is_empty() or same_alternatives(a, b)
  }
}

// The default is the same. Of the others, only translations with different tags may change places.
pub spec fn same_alternatives(a: [Node], b: [Node]) -> Bool {
  decreases (items_weight(a), 2)

  if a.is_empty() or b.is_empty() { return false }
  others_a = a.without(default_at(a))
  others_b = b.without(default_at(b))
  same_node(a[default_at(a)], b[default_at(b)])
    and if are_translations(a) and are_translations(b) {
      every item in others_a + others_b {
        same_sequence(tagged(others_a, item.language), tagged(others_b, item.language))
      }
    } else {
      same_sequence(others_a, others_b)
    }
}

pub spec fn same_sequence(a: [Node], b: [Node]) -> Bool {
  decreases (items_weight(a), 1)

  a.size == b.size and every i in 0..a.size { same_node(a[i], b[i]) }
}

pub spec fn copies_of(node: Node, items: [Node]) -> Int {
  decreases (weight(node), items.size)

  last = items.last() else return 0
  copies_of(node, items[..items.size - 1]) + if same_node(node, last) { 1 } else { 0 }
}

// A packet that was read has at most one, since a name that's given twice is refused.
pub spec fn named(properties: [Property], name: Name) -> [Node] {
  claim items_weight(result) <= properties_weight(properties)

  properties.filter(property => property.name == name).map(property => property.node)
}

pub spec fn tagged(items: [Node], tag: Text?) -> [Node] {
  claim items_weight(result) <= items_weight(items)

  items.filter(item => item.language == tag)
}

// An alternative array's default is the first item that's tagged x-default, or else its first.
pub spec fn default_at(items: [Node]) -> Int {
  items.find_where(item => item.language == "x-default") else 0
}

// Every alternative array, at any depth, begins with its default.
pub spec fn defaults_are_first(properties: [Property]) -> Bool {
  every property in properties { default_is_first(property.node) }
}

pub spec fn default_is_first(node: Node) -> Bool {
  defaults_are_first(node.qualifiers) and match node.value {
    :text(_) | :uri(_) => true
    :structure(fields) => defaults_are_first(fields)
    :array(kind, items) => {
      (kind != :alternative or default_at(items) == 0)
        and every item in items { default_is_first(item) }
    }
  }
}

pub spec fn are_translations(items: [Node]) -> Bool {
  every item in items {
    item.value is :text(_) and item.language is some(tag) and tag != ""
  }
}

// These count nodes and lists, only to show that the recursion above ends.
pub spec fn weight(node: Node) -> Int {
  claim result >= 1

  1 + properties_weight(node.qualifiers) + match node.value {
    :text(_) | :uri(_) => 0
    :structure(fields) => properties_weight(fields)
    :array(_, items) => items_weight(items)
  }
}

pub spec fn items_weight(items: [Node]) -> Int {
  claim result >= 1
  claim every item in items { weight(item) < result }

  1 + items.sum(item => weight(item))
}

pub spec fn properties_weight(properties: [Property]) -> Int {
  claim result >= 1
  claim every property in properties { weight(property.node) < result }

  1 + properties.sum(property => weight(property.node))
}
