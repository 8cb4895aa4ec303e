// Puts whatever has no order of its own into the canonical one.
//
// The rules are carried by `arrange`'s claims, and by `one_form_for_each_meaning` in
// proofs/one_form.stet. Each function below `arrange` claims its share of `canonical`.
part proofs/canonical, proofs/one_form, proofs/settled, proofs/sort_keys

import ./language { default_tag }
import ./meaning {
  are_translations, copies_of, default_at, default_is_first, defaults_are_first, items_weight,
  named, properties_weight, same_alternatives, same_items, same_node, same_properties,
  same_sequence, say_the_same, tagged, weight,
}
import ./model { ArrayKind, Node, Packet, Property, Value }
import ./names { Name }
import ./proofs/stable_sort { sorted_by_key, with_key }

pub fn arrange(packet: Packet) -> Packet {
  claim result == canonical(packet)   // proofs/canonical.stet gives the exact order.
  claim say_the_same(packet, result)  // Nothing is lost, added or moved to another place.
  claim defaults_are_first(result.properties)

  proof canonical_is_settled(packet)
  proof one_form_for_each_meaning(packet, canonical(packet))
  Packet { about: packet.about, properties: arrange_properties(packet.properties) }
}

fn arrange_properties(properties: [Property]) -> List<Property> {
  claim result == canonical_properties(properties)

  arranged = properties.map(each => Property { name: each.name, node: arrange_node(each.node) })
  prove every i in 0..properties.size { arranged[i] == canonical_property(properties[i]) }
  prove arranged == properties.map(property => canonical_property(property))
  sort_properties(arranged)
}

fn arrange_node(node: Node) -> Node {
  claim result == canonical_node(node)

  value: Value = match node.value {
    :text(_) | :uri(_) => node.value
    :structure(fields) => :structure(arrange_properties(fields))
    :array(kind, items) => {
      arranged = items.map(item => arrange_node(item))
      prove every i in 0..items.size { arranged[i] == canonical_node(items[i]) }
      prove arranged == items.map(item => canonical_node(item))
      :array(kind, sort_items(kind, arranged))
    }
  }

  Node { value, language: node.language, qualifiers: arrange_properties(node.qualifiers) }
}

fn sort_properties(take properties: List<Property>) -> List<Property> {
  claim result == by_name(old properties)
  claim is_permutation(result, old properties)
  claim every i in 1..result.size { result[i - 1].name <= result[i].name }

  properties.sort_by(property => property.name)
  proof stable_sort.any_stable_sort_agrees(properties, old properties, property => property.name)
  properties
}

fn sort_items(kind: ArrayKind, take items: List<Node>) -> List<Node> {
  claim result == in_order(kind, old items)
  claim is_permutation(result, old items)
  claim if kind == :ordered { result == old items }

  // A caption's default is the first version that's tagged x-default, or else the first of all.
  claim if kind == :alternative and result.size > 0 {
    result[0] == (old items)[(old items).find_where(item => item.language == "x-default") else 0]
  }

  match kind {
    :unordered => sort_unordered(edit items)
    :ordered => {}
    :alternative => sort_alternatives(edit items)
  }

  items
}

fn sort_unordered(edit items: List<Node>) {
  claim items == in_order(:unordered, old items)

  items.sort_by(item => sort_key(item))
  proof stable_sort.any_stable_sort_agrees(items, old items, item => node_words(item))
}

// The first alternative is the default, so only one that's tagged as such may take its place.
fn sort_alternatives(edit items: List<Node>) {
  claim items == default_first(old items)

  if items.find_where(item => is_default(item)) is some(at) {
    item = items.remove(at)
    items.insert(0, item)
  }

  // The default is now first, and the others are still in their order.
  prove if items.size > 0 {
    items == [(old items)[default_at(old items)]] + (old items).without(default_at(old items))
  }

  prove are_translations(items) == are_translations(old items)

  // A reader picks a translation by its tag, but other alternatives may be in order of preference.
  if items.size > 1 and items.all(item => is_translation(item)) {
    spec others = items[1..]
    items[1..].sort_by(item => item.language else "")
    proof stable_sort.any_stable_sort_agrees(items[1..], others, item => item.language else "")
  }
}

fn is_default(item: Node) -> Bool { item.language is some(tag) and tag == default_tag }

pub fn is_translation(item: Node) -> Bool {
  item.value is :text(_) and item.language is some(tag) and not tag.is_empty()
}

// Spells out all of an arranged node, so that only equal nodes tie. Texts sort by code point.
pub fn sort_key(node: Node) -> List<Str> {
  claim result == node_words(node)

  var key = List<Str>()
  key.reserve(if node.value is :text(_) | :uri(_) { 5 } else { 24 })  // Most keys then never grow.
  add_node(edit key, node)
  key
}

// An empty word ends a list, so no item or property begins with one.
fn add_node(edit key: List<Str>, node: Node) {
  from node
  claim key == old key + node_words(node)

  match node.value {
    :text(text) => key.extend(["text", text])
    :uri(uri) => key.extend(["uri", uri])
    :structure(fields) => {
      key.push("structure")
      add_properties(edit key, fields)
    }
    :array(kind, items) => {
      key.extend(["array", kind.element])
      spec start = key
      for at, item in items {
        invariant key == start + items[..at].flat_map(each => node_words(each))

        add_node(edit key, item)
      }

      key.push("")
    }
  }

  if node.language is some(tag) { key.extend(["in", tag]) } else { key.push("") }
  add_properties(edit key, node.qualifiers)
}

fn add_properties(edit key: List<Str>, properties: [Property]) {
  from properties
  claim key == old key + properties_words(properties)

  for property in properties {
    key.extend(["property", property.name.namespace, property.name.local])
    add_node(edit key, property.node)
  }

  key.push("")
}
