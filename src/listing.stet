// Words changes as lines such as `- dc:subject[2] = "fan"`.
import ./changes { Change, Step }
import ./model { Node }
import ./names { Name }
import ./prefixes

// Hands over a line at a time. Each repeats its path, so together they can dwarf the sidecars.
// `used` has every namespace that either sidecar uses.
pub fn write<E>(changes: [Change], used: Set<Text>, add: fn(Str) fails E) {
  var old_path = "", new_path = ""
  for change in changes {
    write_change(change, edit old_path, edit new_path, used, add)
  }
}

// This and `write_whole` leave each path as they found it.
fn write_change<E>(
  change: Change,
  edit old_path: Text,
  edit new_path: Text,
  used: Set<Text>,
  add: fn(Str) fails E,
) {
  match change {
    :removed(step, node) => write_whole("-", edit old_path, step, node, used, add)
    :added(step, node) => write_whole("+", edit new_path, step, node, used, add)
    :inside(old_step, new_step, changes) => {
      (old_size, new_size) = (old_path.size, new_path.size)
      add_step(edit old_path, old_step, used)
      add_step(edit new_path, new_step, used)
      for inner in changes { write_change(inner, edit old_path, edit new_path, used, add) }
      old_path.truncate(old_size)
      new_path.truncate(new_size)
    }
  }
}

fn write_whole<E>(
  sign: Str,
  edit path: Text,
  step: Step,
  node: Node,
  used: Set<Text>,
  add: fn(Str) fails E,
) {
  outer_size = path.size
  add_step(edit path, step, used)
  add("{sign} {path} = {spell_value(node)}\n")
  match node.value {
    :text(_) | :uri(_) => {}
    :structure(fields) => for field in fields {
      write_whole(sign, edit path, :field(field.name), field.node, used, add)
    }
    :array(_, items) => for at, item in items {
      write_whole(sign, edit path, :item(at + 1), item, used, add)
    }
  }

  for qualifier in node.qualifiers {
    write_whole(sign, edit path, :qualifier(qualifier.name), qualifier.node, used, add)
  }

  path.truncate(outer_size)
}

fn add_step(edit path: Text, step: Step, used: Set<Text>) {
  path.add(match step {
    :field(name) if path.is_empty() => spell_name(name, used)
    :field(name) => "/{spell_name(name, used)}"
    :qualifier(name) => "/?{spell_name(name, used)}"
    :item(place) => "[{place}]"
  })
}

fn spell_name(name: Name, used: Set<Text>) -> Text {
  if prefixes.customary_among(used, name.namespace) is some(prefix) {
    return "{prefix}:{name.local}"
  }

  "\{{escape(name.namespace)}}{name.local}"
}

fn spell_value(node: Node) -> Text {
  value: Text = match node.value {
    :text(text) => "\"{escape(text)}\""
    :uri(uri) => "uri \"{escape(uri)}\""
    :structure(_) => "Struct"
    :array(kind, _) => kind.element
  }

  if node.language is some(tag) { "{value} @{escape(tag)}" } else { value }
}

// It takes bytes, since a file's name may not be UTF-8.
pub fn escape(bytes: [u8]) -> Text {
  var escaped = "", at = 0
  while at < bytes.size {
    if bytes.decode_char(at) is some((char, size)) {
      add_escaped(edit escaped, char)
      at += size
    } else {
      escaped.add("\\x{Int(bytes[at]).hex(2)}")
      at += 1
    }
  }

  escaped
}

fn add_escaped(edit escaped: Text, char: Char) {
  match char {
    '\\' => escaped.add(`\\`)
    '"' => escaped.add(`\"`)
    '\n' => escaped.add(`\n`)
    '\r' => escaped.add(`\r`)
    '\t' => escaped.add(`\t`)
    '\u{0}'..='\u{1F}' | '\u{7F}'..='\u{9F}' => escaped.add("\\u{Int(char).hex(4)}")
    else => escaped.push_char(char)
  }
}
