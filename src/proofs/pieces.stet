// Counts what a sidecar says, both in its XML and in the packet that's read from it. That lets the
// RDF reader claim that it drops nothing. This shares none of the reader's tests of names.
import ../elements { Attribute, Element }
import ../language { without_case }
import ../model { Node, Packet, Property }
import ../names { Name, meta_namespace, rdf_namespace, xml_namespace }

// A value is a text or a URI, and the subject is what rdf:about names.
pub type Piece = value(Text) | language(Text) | subject(Text)

// Each copy of a value is kept. A tag or the subject may be given twice, and kept once.
pub spec fn is_kept(piece: Piece, found: Int, kept: Int) -> Bool {
  kept >= if piece is :value(_) { found } else { min(found, 1) }
}

pub spec fn keeps_attributes_and_content(
  node: Node,
  attributes: [Attribute],
  element: Element,
) -> Bool {
  every piece: Piece {
    is_kept(
      piece,
      in_attributes(attributes, piece) + in_content(element, piece),
      in_node(node, piece),
    )
  }
}

pub spec fn in_element(element: Element, piece: Piece) -> Int {
  claim result >= 0

  in_tag(language_of(element), piece)
    + in_attributes(element.attributes, piece)
    + in_content(element, piece)
}

// Text that's only white space isn't counted, since between elements it means nothing.
pub spec fn in_content(element: Element, piece: Piece) -> Int {
  claim result >= 0

  in_text = if element.text_offset is none { 0 } else { in_value(element.text, piece) }
  in_text + element.children.sum(child => in_element(child, piece))
}

pub spec fn in_attributes(attributes: [Attribute], piece: Piece) -> Int {
  claim result >= 0

  attributes.sum(attribute => in_attribute(attribute, piece))
}

pub spec fn in_attribute(attribute: Attribute, piece: Piece) -> Int {
  claim result >= 0

  Name { namespace, local } = attribute.name
  if local == "about" and (namespace == rdf_namespace or namespace == "") {
    in_subject(attribute.value, piece)
  } else if is_xml_lang(attribute.name)
      or (namespace == rdf_namespace and local == "parseType")
      or (namespace == meta_namespace and (local == "xmptk" or local == "xaptk")) {
    0
  } else {
    in_value(attribute.value, piece)
  }
}

// XML allows an element only one attribute of each name.
pub spec fn language_of(element: Element) -> Text? {
  at = try element.attributes.find_where(attribute => is_xml_lang(attribute.name))
  element.attributes[at].value
}

pub spec fn is_xml_lang(name: Name) -> Bool {
  name.namespace == xml_namespace and name.local == "lang"
}

pub spec fn in_packet(packet: Packet, piece: Piece) -> Int {
  in_subject(packet.about, piece) + in_properties(packet.properties, piece)
}

pub spec fn in_properties(properties: [Property], piece: Piece) -> Int {
  claim result >= 0

  properties.sum(property => in_node(property.node, piece))
}

pub spec fn in_node(node: Node, piece: Piece) -> Int {
  claim result >= 0

  in_tag(node.language, piece) + in_properties(node.qualifiers, piece) + match node.value {
    :text(text) | :uri(text) => in_value(text, piece)
    :structure(fields) => in_properties(fields, piece)
    :array(_, items) => items.sum(item => in_node(item, piece))
  }
}

pub spec fn in_value(text: Text, piece: Piece) -> Int {
  if piece is :value(wanted) and text == wanted { 1 } else { 0 }
}

// An empty tag names no language.
pub spec fn in_tag(tag: Text?, piece: Piece) -> Int {
  if piece is :language(wanted)
      and tag is some(given)
      and given != ""
      and without_case(given) == without_case(wanted) {
    1
  } else {
    0
  }
}

pub spec fn in_subject(about: Text, piece: Piece) -> Int {
  if piece is :subject(wanted) and about == wanted and about != "" { 1 } else { 0 }
}
