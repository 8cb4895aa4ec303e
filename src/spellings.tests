// Makes up packets, and spells each in any of the ways that ISO 16684-1 allows. It's written from
// the standard, and calls none of the program's code.
import random { Rng }
import ./model { ArrayKind, Node, Packet, Property, Value }
import ./names { Name }

// The vocabulary is small, so that items often tie or barely differ.
const texts: [Str] = [
  "",
  "a",
  "A",
  "b",
  " a ",
  "\n",
  "é<&>]]>",
  "\"'\t\r\n\u{1F4F7}",
  "\u{FEFF}\u{85}\u{A0}\u{2028}",
]

const tags: [Str] = ["x-default", "de", "en-GB", "zh-Hant", "en_GB", "x_default", "de_de.Utf-8"]
const namespaces: [Str] = ["http://purl.org/dc/elements/1.1/", "urn:a", "urn:b?c&d"]
const locals: [Str] = ["value", "né"]

fn pick(edit rng: Rng, words: [Str]) -> Text { words[rng.below(words.size)] }

fn flip(edit rng: Rng) -> Bool { rng.below(2) == 0 }

pub fn any_packet(edit rng: Rng) -> Packet {
  Packet { about: pick(edit rng, texts), properties: any_properties(edit rng, 3) }
}

fn any_properties(edit rng: Rng, levels: Int) -> List<Property> {
  var properties = List<Property>()
  for _ in 0..rng.below(levels + 3) {
    name = Name { namespace: pick(edit rng, namespaces), local: pick(edit rng, locals) }
    if properties.any(each => each.name == name) { continue }
    properties.push(Property { name, node: any_node(edit rng, levels) })
  }

  properties
}

fn any_node(edit rng: Rng, levels: Int) -> Node {
  var node = Node { value: any_value(edit rng, levels) }
  if rng.below(4) == 0 { node.language = pick(edit rng, tags) }
  if levels > 0 and rng.below(4) == 0 { node.qualifiers = any_properties(edit rng, levels - 1) }
  node
}

fn any_value(edit rng: Rng, levels: Int) -> Value {
  match rng.below(if levels > 0 { 7 } else { 3 }) {
    0 | 1 => :text(pick(edit rng, texts))
    2 => :uri(pick(edit rng, texts))
    3 => :structure(any_properties(edit rng, levels - 1))
    4 => :array(:alternative, any_translations(edit rng))
    else => {
      items = List.filled_by(rng.below(5), _ => any_node(edit rng, levels - 1))
      :array(ArrayKind.all[rng.below(3)], items)
    }
  }
}

fn any_translations(edit rng: Rng) -> List<Node> {
  var offered = tags.filter(_ => flip(edit rng))
  rng.shuffle(edit offered)
  offered.map(tag => Node { value: :text(pick(edit rng, texts)), language: tag })
}

pub fn spell(packet: Packet, seed: u64) -> Text {
  var speller = Speller { rng: random.new(seed) }
  speller.packet(packet)
}

type Speller { rng: Rng, prefixes_used: Int = 0 }

// The attributes and the content of an element.
type Parts { attributes: List<Text> = [], content: Text = "" }

fn Speller.packet(edit self, packet: Packet) -> Text {
  properties = @shuffled(packet.properties)
  cut = @rng.below(properties.size + 1)
  var descriptions = ""
  for index, group in [properties[..cut], properties[cut..]] {
    var parts = @fields(group, may_use_attributes: true)
    if index == 1 or flip(edit @rng) { parts.attributes.push(@attribute("r:about", packet.about)) }
    descriptions.add(@element("r:Description", parts) + @filler())
  }

  var xml = "<r:RDF xmlns:r='http://www.w3.org/1999/02/22-rdf-syntax-ns#'>{descriptions}</r:RDF>"
  if flip(edit @rng) {
    xml = "<m:xmpmeta xmlns:m='adobe:ns:meta/' m:xmptk='t'>{xml}</m:xmpmeta>"
  }

  pick(edit @rng, ["", "\u{FEFF}", "<?xml version='1.0'?>"]) + @filler() + xml + @filler()
}

fn Speller.fields(edit self, properties: [Property], may_use_attributes: Bool) -> Parts {
  var parts = Parts { content: @filler() }
  for property in @shuffled(properties) {
    @prefixes_used += 1
    prefix = "p{@prefixes_used}"
    (node, name) = (property.node, property.name)
    is_plain = node.language is none and node.qualifiers.is_empty()
    if may_use_attributes and is_plain and node.value is :text(text) and flip(edit @rng) {
      parts.attributes.push(@attribute("xmlns:{prefix}", name.namespace))
      parts.attributes.push(@attribute("{prefix}:{name.local}", text))
    } else {
      (declaration, tag) = match @rng.below(3) {
        0 => ("xmlns", name.local)
        1 => ("xmlns:dc", "dc:{name.local}")
        else => ("xmlns:{prefix}", "{prefix}:{name.local}")
      }

      var inner = @node(node)
      inner.attributes.push(@attribute(declaration, name.namespace))
      parts.content.add(@element(tag, inner) + @filler())
    }
  }

  parts
}

fn Speller.node(edit self, node: Node) -> Parts {
  var parts = if node.qualifiers.is_empty() {
    @value(node.value)
  } else {
    @resource(node.qualifiers, node)
  }

  if node.language is not none or @rng.below(4) == 0 { parts.attributes.push(@language(node)) }
  parts
}

// An empty tag says that there's no language.
fn Speller.language(edit self, node: Node) -> Text {
  tag = node.language else ""

  // Case has no meaning in a language tag, but what isn't one has only one spelling.
  is_tag = tag.bytes.all(byte => byte is 'a'..='z' | 'A'..='Z' | '0'..='9' | '-' | '_')
  @attribute("xml:lang", if is_tag and flip(edit @rng) { tag.upper_ascii() } else { tag })
}

fn Speller.value(edit self, value: Value) -> Parts {
  match value {
    :text(text) => Parts { content: @text(text) }
    :uri(uri) => Parts { attributes: [@attribute("r:resource", uri)] }
    :structure(fields) => @resource(fields, none)
    :array(kind, items) => {
      var content = @filler()
      for item in @reordered(kind, items) { content.add(@element("r:li", @node(item)) + @filler()) }
      Parts { content: @filler() + @element("r:{kind.element}", Parts { content }) }
    }
  }
}

// Spells a structure's fields, or a value with its qualifiers.
fn Speller.resource(edit self, properties: [Property], qualified: Node?) -> Parts {
  is_nested = flip(edit @rng)
  var parts = @fields(properties, may_use_attributes: is_nested)
  if qualified is some(node) {
    if is_nested and node.value is :text(text) and flip(edit @rng) {
      parts.attributes.push(@attribute("r:value", text))
    } else {
      var inner = @value(node.value)
      if flip(edit @rng) { inner.attributes.push(@language(node)) }
      parts.content.add(@element("r:value", inner))
    }
  }

  if not is_nested {
    return Parts { ..parts, attributes: ["r:parseType='Resource'"] }
  }

  if parts.content.is_empty() and not parts.attributes.is_empty() { return parts }
  Parts { content: @element("r:Description", parts) + @filler() }
}

fn Speller.reordered(edit self, kind: ArrayKind, items: [Node]) -> List<Node> {
  if kind == :unordered { return @shuffled(items) }
  offered = items.filter(item => item.value is :text(_)).filter_map(item => item.language)
  if kind == :ordered or items.is_empty() or Set.of(offered).size < items.size { return items }
  if offered.has("x-default") { @shuffled(items) } else { items[..1] + @shuffled(items[1..]) }
}

fn Speller.element(edit self, tag: Str, parts: Parts) -> Text {
  start = "<{tag} {@shuffled(parts.attributes).join("\r\n")}"
  if parts.content.is_empty() and flip(edit @rng) { return "{start}/>" }
  "{start}>{parts.content}</{tag} >"
}

fn Speller.attribute(edit self, name: Str, value: Str) -> Text {
  quote = pick(edit @rng, ["'", "\""])
  escaped = value.char_list().map(char => @char(char, needs_escape: "<&'\"\t\r\n"))
  "{name} = {quote}{escaped.join("")}{quote}"
}

fn Speller.text(edit self, text: Str) -> Text {
  if not text.has('\r') and not text.has(']') and flip(edit @rng) { return "<![CDATA[{text}]]>" }
  escaped = text.char_list().map(char => @char(char, needs_escape: "<&>\r"))
  escaped.join(pick(edit @rng, ["", "<!-- -->"])).replace("\n", pick(edit @rng, ["\n", "\r\n"]))
}

fn Speller.char(edit self, char: Char, needs_escape: Str) -> Text {
  if not needs_escape.contains("{char}") and @rng.below(8) > 0 { return "{char}" }
  pick(edit @rng, ["&#{Int(char)};", "&#x{Int(char).hex(1)};"])
}

fn Speller.filler(edit self) -> Text { pick(edit @rng, ["", "", "\r\n\t", "<!--c-->", "<?p i?>"]) }

fn Speller.shuffled<T: Copy>(edit self, items: [T]) -> List<T> {
  var mixed = copy items
  @rng.shuffle(edit mixed)
  mixed
}
