// Writes a packet in the canonical layout, in the order that it's given.
import ./model { ArrayKind, Node, Packet, Property, Value }
import ./names { meta_namespace, rdf_namespace }
import ./prefixes { Prefixes }

pub fn write(packet: Packet) -> Text {
  var writer = Writer { prefixes: Prefixes.new(packet.namespaces()) }

  var attributes = attribute("rdf:about", packet.about)
  for namespace, prefix in writer.prefixes.declared {
    attributes.add("\n       {attribute("xmlns:{prefix}", namespace)}")
  }

  writer.line(`<?xml version="1.0" encoding="UTF-8"?>`)
  writer.element("x:xmpmeta", attribute("xmlns:x", meta_namespace), (edit meta) => {
    meta.element("rdf:RDF", attribute("xmlns:rdf", rdf_namespace), (edit rdf) => {
      rdf.element(
        "rdf:Description",
        attributes,
        (edit inner) => inner.properties(packet.properties),
      )
    })
  })

  writer.output
}

const holds_fields = ` rdf:parseType="Resource"`

type Writer { prefixes: Prefixes, output: Text = "", depth: Int = 0 }

fn Writer.properties(edit self, properties: [Property]) {
  for property in properties { @node(@prefixes.spell(property.name), property.node) }
}

fn Writer.node(edit self, tag: Str, node: Node) {
  language = if node.language is some(code) { attribute("xml:lang", code) } else { "" }
  if node.qualifiers.is_empty() { return @value(tag, language, node.value) }
  @element(tag, language + holds_fields, (edit inner) => {
    inner.value("rdf:value", "", node.value)
    inner.properties(node.qualifiers)
  })
}

fn Writer.value(edit self, tag: Str, attributes: Str, value: Value) {
  match value {
    :text("") => @line("<{tag}{attributes}/>")
    :text(text) => @line("<{tag}{attributes}>{escape_text(text)}</{tag}>")
    :uri(uri) => @line("<{tag}{attributes}{attribute("rdf:resource", uri)}/>")
    :structure([]) => @line("<{tag}{attributes}{holds_fields}/>")
    :structure(fields) => {
      @element(tag, attributes + holds_fields, (edit inner) => inner.properties(fields))
    }
    :array(kind, items) => @element(tag, attributes, (edit inner) => inner.array(kind, items))
  }
}

fn Writer.array(edit self, kind: ArrayKind, items: [Node]) {
  tag = "rdf:{kind.element}"
  if items.is_empty() { return @line("<{tag}/>") }
  @element(tag, "", (edit inner) => for item in items { inner.node("rdf:li", item) })
}

fn Writer.element(edit self, tag: Str, attributes: Str, write_content: fn(edit Writer)) {
  @line("<{tag}{attributes}>")
  @depth += 1
  write_content(edit self)
  @depth -= 1
  @line("</{tag}>")
}

fn Writer.line(edit self, text: Str) {
  for _ in 0..@depth { @output.add("  ") }
  @output.add(text)
  @output.push('\n')
}

// A reader would take a plain carriage return for a line feed.
fn escape_text(text: Str) -> Text {
  text.replace("&", "&amp;").replace("<", "&lt;").replace(">", "&gt;").replace("\r", "&#xD;")
}

// In an attribute, it would also take a plain tab or line feed for a space.
fn attribute(name: Str, value: Str) -> Text {
  escaped = escape_text(value).replace("\"", "&quot;").replace("\t", "&#x9;").replace("\n", "&#xA;")
  " {name}=\"{escaped}\""
}
