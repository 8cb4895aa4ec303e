// Lists how two packets differ, in lines such as `- dc:subject[2] = "fan"`.
import ./changes { Change, Step }
import ./ignoring { Pattern }
import ./model { Node, Packet }
import ./names { Name }
import ./prefixes

// `namespaces` has every one that either packet uses, since a name's prefix depends on them.
pub type Listing { changes: List<Change>, namespaces: Set<Text> }

// Both packets have to be in canonical order.
pub fn between(take older: Packet, take newer: Packet, ignored: [Pattern]) -> Listing {
  namespaces = older.namespaces().union(newer.namespaces())  // An ignored name counts too.
  found = changes.between(ignoring.leave_out(ignored, older), ignoring.leave_out(ignored, newer))
  Listing { changes: found, namespaces }
}

pub fn Listing.is_empty(self) -> Bool { @changes.is_empty() }

// Hands over a line at a time. Each repeats its path, so together they can dwarf the sidecars.
pub fn Listing.write<E>(self, add: fn(Str) fails E) {
  var older = Side { sign: "-", namespaces: @namespaces }
  var newer = Side { sign: "+", namespaces: @namespaces }
  for change in @changes { write_change(change, edit older, edit newer, add) }
}

// Writes one packet's lines. `path` leads to the value that it's in.
type Side { sign: Str, namespaces: read Set<Text>, path: Text = "" }

fn write_change<E>(change: Change, edit older: Side, edit newer: Side, add: fn(Str) fails E) {
  match change {
    :removed(step, node) => older.write_whole(step, node, add)
    :added(step, node) => newer.write_whole(step, node, add)
    :inside(old_step, new_step, changes) => {
      (old_outer, new_outer) = (older.enter(old_step), newer.enter(new_step))
      for inner in changes { write_change(inner, edit older, edit newer, add) }
      older.leave(old_outer)
      newer.leave(new_outer)
    }
  }
}

fn Side.write_whole<E>(edit self, step: Step, node: Node, add: fn(Str) fails E) {
  outer = @enter(step)
  add("{@sign} {@path} = {spell_value(node)}\n")
  match node.value {
    :text(_) | :uri(_) => {}
    :structure(fields) => for field in fields { @write_whole(:field(field.name), field.node, add) }
    :array(_, items) => for at, item in items { @write_whole(:item(at + 1), item, add) }
  }

  for qualifier in node.qualifiers {
    @write_whole(:qualifier(qualifier.name), qualifier.node, add)
  }

  @leave(outer)
}

// Adds a step to the path. It returns the size that the path had, for `leave`.
fn Side.enter(edit self, step: Step) -> Size {
  outer_size = @path.size
  @path.add(match step {
    :field(name) if @path.is_empty() => @spell_name(name)
    :field(name) => "/{@spell_name(name)}"
    :qualifier(name) => "/?{@spell_name(name)}"
    :item(place) => "[{place}]"
  })

  outer_size
}

fn Side.leave(edit self, outer_size: Size) { @path.truncate(outer_size) }

fn Side.spell_name(self, name: Name) -> Text {
  if prefixes.customary_among(@namespaces, name.namespace) is some(prefix) {
    return "{prefix}:{name.local}"
  }

  "\{{escape(name.namespace)}}{name.local}"
}

fn spell_value(node: Node) -> Text {
  value: Text = match node.value {
    :text(text) => "\"{escape(text)}\""
    :uri(uri) => "uri \"{escape(uri)}\""
    :structure(_) => "Struct"
    :array(kind, _) => kind.element
  }

  if node.language is some(tag) { "{value} @{escape(tag)}" } else { value }
}

// It takes bytes, since a file's name may not be UTF-8.
pub fn escape(bytes: [u8]) -> Text {
  var escaped = "", at = 0
  while at < bytes.size {
    if bytes.decode_char(at) is some((char, size)) {
      add_escaped(edit escaped, char)
      at += size
    } else {
      escaped.add("\\x{Int(bytes[at]).hex(2)}")
      at += 1
    }
  }

  escaped
}

fn add_escaped(edit escaped: Text, char: Char) {
  match char {
    '\\' => escaped.add(`\\`)
    '"' => escaped.add(`\"`)
    '\n' => escaped.add(`\n`)
    '\r' => escaped.add(`\r`)
    '\t' => escaped.add(`\t`)
    '\u{0}'..='\u{1F}' | '\u{7F}'..='\u{9F}' => escaped.add("\\u{Int(char).hex(4)}")
    else => escaped.push_char(char)
  }
}
