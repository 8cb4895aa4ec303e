// Finds how two packets differ. Both have to be in canonical order.
import ./model { ArrayKind, Node, Packet, Property, Value }
import ./names { Name, rdf_about }
import ./order { is_translation, sort_key }
import ./pairing { Pair }

// One part of a path. A packet's own properties count as fields, and an item's place is from 1.
pub type Step = field(Name) | qualifier(Name) | item(Int)

// Changes form a tree, since a path can be long, and a copy for each change could fill the memory.
// A pair has a step for each side, as an item's place may have moved.
pub type Change = removed(Step, Node) | added(Step, Node) | inside(Step, Step, List<Change>)

type Role = field | qualifier

pub spec fn mentions(changes: [Change], name: Name) -> Bool {
  any change in changes {
    first_step(change) is :field(own) | :qualifier(own) and own == name
  }
}

pub spec fn first_step(change: Change) -> Step {
  match change {
    :removed(step, _) | :added(step, _) | :inside(step, _, _) => step
  }
}

pub fn between(older: Packet, newer: Packet) -> List<Change> {
  claim result.is_empty() == (older == newer)
  claim older.about == newer.about or mentions(result, rdf_about)
  claim every property in older.properties {
    newer.properties.has(property) or mentions(result, property.name)
  }

  claim every property in newer.properties {
    older.properties.has(property) or mentions(result, property.name)
  }

  about: Step = :field(rdf_about)
  of_pair(about, Node { value: :text(older.about) }, about, Node { value: :text(newer.about) })
    + in_properties(:field, older.properties, newer.properties)
}

fn of_pair(old_step: Step, older: Node, new_step: Step, newer: Node) -> List<Change> {
  claim result.is_empty() == (older == newer)
  claim if older != newer { first_step(result[0]) == old_step }

  if older == newer { return [] }
  if older.language == newer.language and in_values(older.value, newer.value) is some(in_value) {
    in_qualifiers = in_properties(:qualifier, older.qualifiers, newer.qualifiers)
    return [:inside(old_step, new_step, in_value + in_qualifiers)]
  }

  [:removed(old_step, older), :added(new_step, newer)]
}

// Compares the fields or items. Returns none if the values themselves differ.
fn in_values(older: Value, newer: Value) -> List<Change>? {
  if older is :structure(olds) and newer is :structure(news) {
    return in_properties(:field, olds, news)
  }

  if older is :array(kind, olds) and newer is :array(new_kind, news) and kind == new_kind {
    return in_array(kind, olds, news)
  }

  if older == newer { List<Change>() } else { none }
}

fn in_properties(role: Role, olds: [Property], news: [Property]) -> List<Change> {
  claim result.is_empty() == (olds == news)
  claim every property in olds { news.has(property) or mentions(result, property.name) }
  claim every property in news { olds.has(property) or mentions(result, property.name) }

  pairs = pairing.by_key(olds.map(each => each.name), news.map(each => each.name))
  var changes = List<Change>()
  for done, pair in pairs {
    invariant changes.is_empty()
      == every each in pairs[..done] { each is :both(i, j) and olds[i] == news[j] }
    invariant every each in pairs[..done] {
      match each {
        :only_old(i) => i < olds.size and mentions(changes, olds[i].name)
        :only_new(j) => j < news.size and mentions(changes, news[j].name)
        :both(i, j) => olds[i] == news[j] or mentions(changes, olds[i].name)
      }
    }

    match pair {
      :only_old(i) => changes.push(:removed(role.step(olds[i].name), olds[i].node))
      :only_new(j) => changes.push(:added(role.step(news[j].name), news[j].node))
      :both(i, j) => {
        step = role.step(olds[i].name)
        changes += of_pair(step, olds[i].node, step, news[j].node)
      }
    }
  }

  changes
}

fn Role.step(self, name: Name) -> Step {
  match self {
    :field => :field(name)
    :qualifier => :qualifier(name)
  }
}

fn in_array(kind: ArrayKind, olds: [Node], news: [Node]) -> List<Change> {
  match kind {
    :unordered => {
      pairs = pairing.as_bags(olds.map(item => sort_key(item)), news.map(item => sort_key(item)))
      in_items(olds, news, pairs, first_place: 1)
    }
    :alternative if olds.size > 0 and news.size > 0 => in_alternatives(olds, news)
    :ordered | :alternative =>
      in_items(olds, news, pairing.as_sequences(olds, news), first_place: 1)
  }
}

// In canonical order, the default is first, and the other translations are sorted by tag.
fn in_alternatives(olds: [Node], news: [Node]) -> List<Change> {
  require olds.size > 0, news.size > 0

  pairs = if olds.all(item => is_translation(item)) and news.all(item => is_translation(item)) {
    pairing.by_key(tags_of(olds[1..]), tags_of(news[1..]))
  } else {
    pairing.as_sequences(olds[1..], news[1..])
  }

  of_pair(:item(1), olds[0], :item(1), news[0])
    + in_items(olds[1..], news[1..], pairs, first_place: 2)
}

fn tags_of(translations: [Node]) -> List<Text> {
  translations.map(item => item.language else panic("a translation has a tag"))
}

fn in_items(olds: [Node], news: [Node], pairs: [Pair], first_place: Size) -> List<Change> {
  var changes = List<Change>()
  for pair in pairs {
    match pair {
      :only_old(i) => changes.push(:removed(:item(first_place + i), olds[i]))
      :only_new(j) => changes.push(:added(:item(first_place + j), news[j]))
      :both(i, j) => {
        changes += of_pair(:item(first_place + i), olds[i], :item(first_place + j), news[j])
      }
    }
  }

  changes
}
