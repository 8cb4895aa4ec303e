// Shows that two packets have the same canonical order if they say the same, and only then.
part of order

pub proof fn one_form_for_each_meaning(a: Packet, b: Packet) {
  claim (canonical(a) == canonical(b)) == say_the_same(a, b)

  properties_have_one_form(a.properties, b.properties)
}

spec fn canonical_each(items: [Node]) -> [Node] { items.map(item => canonical_node(item)) }

proof fn node_has_one_form(a: Node, b: Node) {
  decreases (weight(a), 0)
  claim (canonical_node(a) == canonical_node(b)) == same_node(a, b)

  properties_have_one_form(a.qualifiers, b.qualifiers)

  if a.value is :structure(fields) and b.value is :structure(others) {
    // Fields pair off by name, as qualifiers do.
    properties_have_one_form(fields, others)
  }

  if a.value is :array(kind, items) and b.value is :array(_, others) {
    items_have_one_form(kind, items, others)
  }
}

proof fn sequence_has_one_form(a: [Node], b: [Node]) {
  decreases (items_weight(a), 1)
  claim (canonical_each(a) == canonical_each(b)) == same_sequence(a, b)

  if a.size == b.size {
    prove every i in 0..a.size {
      (canonical_each(a)[i] == canonical_each(b)[i]) == same_node(a[i], b[i])
    } by {
      node_has_one_form(a[i], b[i])
    }
  }
}

proof fn properties_have_one_form(a: [Property], b: [Property]) {
  decreases (properties_weight(a), 2)
  claim (canonical_properties(a) == canonical_properties(b)) == same_properties(a, b)

  spec x = a.map(property => canonical_property(property))
  spec y = b.map(property => canonical_property(property))
  stable_sort.ties_decide(x, y, property => property.name)
  prove every i in 0..a.size + b.size {
    (x + y)[i].name == (a + b)[i].name
      and (with_key(x, property => property.name, (x + y)[i].name)
          == with_key(y, property => property.name, (x + y)[i].name))
        == same_sequence(named(a, (a + b)[i].name), named(b, (a + b)[i].name))
  } by {
    spec name = (a + b)[i].name
    sequence_has_one_form(named(a, name), named(b, name))
    names_are_kept(a, name)
    names_are_kept(b, name)
    nodes_decide(x, y, name)
  }
}

proof fn names_are_kept(properties: [Property], name: Name) {
  claim named(properties.map(property => canonical_property(property)), name)
    == canonical_each(named(properties, name))
}

proof fn nodes_decide(a: [Property], b: [Property], name: Name) {
  claim (with_key(a, property => property.name, name)
      == with_key(b, property => property.name, name))
    == (named(a, name) == named(b, name))
}

proof fn items_have_one_form(kind: ArrayKind, a: [Node], b: [Node]) {
  decreases (items_weight(a), 3)
  claim (in_order(kind, canonical_each(a)) == in_order(kind, canonical_each(b)))
    == same_items(kind, a, b)

  match kind {
    :ordered => sequence_has_one_form(a, b)
    :unordered => bag_has_one_form(a, b)
    :alternative => if a.size > 0 and a.size == b.size { alternatives_have_one_form(a, b) }
  }
}

proof fn bag_has_one_form(a: [Node], b: [Node]) {
  decreases (items_weight(a), 2)
  claim (in_order(:unordered, canonical_each(a)) == in_order(:unordered, canonical_each(b)))
    == same_items(:unordered, a, b)

  spec (x, y) = (canonical_each(a), canonical_each(b))
  prove every i in 0..a.size {
    copies_of(a[i], a) == x.count_of(x[i]) and copies_of(a[i], b) == y.count_of(x[i])
  } by {
    // On each side, the items that say the same as this one are those that have its form.
    copies_are_counted(a[i], a)
    copies_are_counted(a[i], b)
  }

  only_the_items_decide(x, y)
  counts_decide(x, y)
}

proof fn copies_are_counted(node: Node, items: [Node]) {
  decreases (weight(node), items.size)
  claim copies_of(node, items) == canonical_each(items).count_of(canonical_node(node))

  if items.last() is some(last) {
    node_has_one_form(node, last)
    copies_are_counted(node, items[..items.size - 1])
  }
}

proof fn counts_decide(a: [Node], b: [Node]) {
  claim is_permutation(a, b)
    == (a.size == b.size and every item in a { a.count_of(item) == b.count_of(item) })

  if a.size > 0 and a.size == b.size and b.find(a[0]) is some(at) {
    counts_decide(a[1..], b.without(at))
  }
}

proof fn only_the_items_decide(a: [Node], b: [Node]) {
  claim (in_order(:unordered, a) == in_order(:unordered, b)) == is_permutation(a, b)

  if is_permutation(a, b) {
    prove every x: Node, y: Node {
      if node_words(x) == node_words(y) { x == y }
    } by {
      node_is_spelled_out(x, [], y, [])
    }

    stable_sort.is_in_order(a, item => node_words(item))
    stable_sort.is_in_order(b, item => node_words(item))
    permutation_sorted(
      in_order(:unordered, a),
      in_order(:unordered, b),
      (x, y) => node_words(x) < node_words(y),
    )
  }
}

proof fn alternatives_have_one_form(a: [Node], b: [Node]) {
  require a.size > 0, a.size == b.size
  decreases (items_weight(a), 2)
  claim (default_first(canonical_each(a)) == default_first(canonical_each(b)))
    == same_alternatives(a, b)

  spec (others_a, others_b) = (a.without(default_at(a)), b.without(default_at(b)))
  choices_are_kept(a)
  choices_are_kept(b)
  node_has_one_form(a[default_at(a)], b[default_at(b)])
  sequence_has_one_form(others_a, others_b)
  first_and_others_decide(canonical_each(a), canonical_each(b))
  if are_translations(a) and are_translations(b) { translations_have_one_form(others_a, others_b) }
}

proof fn choices_are_kept(items: [Node]) {
  require items.size > 0
  claim default_at(canonical_each(items)) == default_at(items)
  claim are_translations(canonical_each(items)) == are_translations(items)
  claim canonical_each(items).without(default_at(items))
    == canonical_each(items.without(default_at(items)))
}

proof fn first_and_others_decide(a: [Node], b: [Node]) {
  require a.size > 0, b.size > 0

  spec (others_a, others_b) = (a.without(default_at(a)), b.without(default_at(b)))
  claim (default_first(a) == default_first(b))
    == (a[default_at(a)] == b[default_at(b)]
      and if are_translations(a) and are_translations(b) {
        by_tag(others_a) == by_tag(others_b)
      } else {
        others_a == others_b
      })

  prove are_translations(a) == are_translations(default_first(a))
  prove are_translations(b) == are_translations(default_first(b))
}

proof fn translations_have_one_form(a: [Node], b: [Node]) {
  require are_translations(a), are_translations(b)
  decreases (items_weight(a), 2)
  claim (by_tag(canonical_each(a)) == by_tag(canonical_each(b))) == every item in a + b {
    same_sequence(tagged(a, item.language), tagged(b, item.language))
  }

  spec (x, y) = (canonical_each(a), canonical_each(b))
  stable_sort.ties_decide(x, y, item => item.language else "")
  prove every i in 0..a.size + b.size {
    (with_key(x, item => item.language else "", (x + y)[i].language else "")
        == with_key(y, item => item.language else "", (x + y)[i].language else ""))
      == same_sequence(tagged(a, (a + b)[i].language), tagged(b, (a + b)[i].language))
  } by {
    spec tag = (a + b)[i].language else ""
    prove (x + y)[i].language == tag and (a + b)[i].language == tag and tag != ""
    sequence_has_one_form(tagged(a, tag), tagged(b, tag))
    tags_are_kept(a, tag)
    tags_are_kept(b, tag)  // The same goes for the other side.
  }
}

proof fn tags_are_kept(items: [Node], tag: Text) {
  require tag != ""
  claim with_key(canonical_each(items), item => item.language else "", tag)
    == canonical_each(tagged(items, tag))
}
