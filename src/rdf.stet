// Reads the RDF in a sidecar's XML as XMP's data model (ISO 16684-1, section 7 and annex C).
// Every element, attribute and piece of text is either used or refused.
import ./elements { Attribute, Element }
import ./language
import ./model { ArrayKind, Node, Packet, Property }
import ./names { Name, meta_namespace, rdf_namespace, xml_namespace }
import ./proofs/pieces {
  Piece, in_attribute, in_attributes, in_content, in_element, in_node, in_packet, in_properties,
  in_subject, is_kept, is_xml_lang, keeps_attributes_and_content,
}
import ./source { Problem, problem }

// How deeply values may nest, since each level takes stack. It counts values and not elements, so
// that every spelling of a sidecar that's accepted, including the canonical one, is accepted too.
pub const max_nesting = 256

// Three elements wrap the properties, and the longest spelling of a value takes four more. One
// level is spare, so that a value that is just too deep gets the message about values.
const max_element_levels = 3 + 4 * max_nesting + 1

pub fn parse(text: Str) -> Packet {
  claim if succeeds {
    elements.parse(text, max_element_levels) returns root and every piece: Piece {
      is_kept(piece, in_element(root, piece), in_packet(result, piece))
    }
  }

  root = elements.parse(text, max_element_levels)
  if not is_wrapper(root.name) { return read_packet(root) }

  // The name of the toolkit that wrote the file says nothing about the photograph.
  for attribute in root.attributes {
    if not is_toolkit(attribute.name) { fail misplaced(attribute, root) }
  }

  read_packet(only_child(root))
}

fn is_wrapper(name: Name) -> Bool {
  name.namespace == meta_namespace and name.local is "xmpmeta" | "xapmeta"
}

fn is_toolkit(name: Name) -> Bool {
  name.namespace == meta_namespace and name.local is "xmptk" | "xaptk"
}

fn read_packet(rdf: Element) -> Packet {
  claim every piece: Piece {
    if succeeds {
      is_kept(piece, in_element(rdf, piece), in_packet(result, piece))
    }
  }

  if not rdf.name.is_rdf("RDF") { fail unexpected(rdf, "rdf:RDF") }
  refuse_attributes(rdf)
  refuse_text(rdf)
  var about = "", fields = Fields { depth: 1 }
  for done, description in rdf.children {
    invariant every piece: Piece {
      is_kept(
        piece,
        rdf.children[..done].sum(child => in_element(child, piece)),
        in_subject(about, piece) + fields.holds(piece),
      )
    }

    if not description.name.is_rdf("Description") {
      fail unexpected(description, "rdf:Description")
    }

    for at, attribute in description.attributes {
      invariant every each in description.attributes[..at] { not is_xml_lang(each.name) }
      invariant every piece: Piece {
        is_kept(
          piece,
          rdf.children[..done].sum(child => in_element(child, piece))
            + in_attributes(description.attributes[..at], piece),
          in_subject(about, piece) + fields.holds(piece),
        )
      }

      if not is_about(attribute.name) {
        fields.add_attribute(attribute)
      } else if about.is_empty() {
        about = attribute.value
      } else if not attribute.value.is_empty() and attribute.value != about {
        fail problem(attribute.offset, "{attribute.written} differs from an earlier one")
      }
    }

    fields.add_children(description)
  }

  Packet { about, properties: fields.properties }
}

// Early editors wrote `about` with no namespace.
fn is_about(name: Name) -> Bool {
  name.local == "about" and name.namespace is "" | names.rdf_namespace
}

// Reads the value of a property or an item. A packet's own properties have a depth of 1.
fn read_dropping_empty_tag(element: Element, depth: Int) -> Node {
  claim every piece: Piece {
    if succeeds {
      is_kept(piece, in_element(element, piece), in_node(result, piece))
    }
  }

  // An empty tag means that there's no language (XML 1.0, section 2.12).
  var node = read_keeping_empty_tag(element, depth)
  if node.language == "" { node.language = none }
  node
}

// An rdf:value's tag has to agree with the one on its property, even if either is empty.
fn read_keeping_empty_tag(element: Element, depth: Int) -> Node {
  claim every piece: Piece {
    if succeeds {
      is_kept(piece, in_element(element, piece), in_node(result, piece))
    }
  }

  var node = read_apart_from_tag(element, depth)
  if element.attributes.first_where(each => is_language(each.name)) is some(attribute) {
    tag = language.canonical_case(attribute.value)
    if node.language is some(inner) and inner != tag {
      fail problem(attribute.offset, "{attribute.written} differs from the one on its rdf:value")
    }

    node.language = tag
  }

  node
}

fn is_language(name: Name) -> Bool { name.namespace == xml_namespace and name.local == "lang" }

// Reads all of a property element but its own xml:lang, in whichever of four spellings it has.
fn read_apart_from_tag(element: Element, depth: Int) -> Node {
  claim if succeeds {
    keeps_attributes_and_content(result, element.attributes, element)
  }

  attributes = element.attributes.filter(each => not is_language(each.name))
  prove every piece: Piece {
    in_attributes(attributes, piece) == in_attributes(element.attributes, piece)
  }

  if attributes.first_where(each => each.name.is_rdf("parseType")) is some(kind) {
    read_as_parse_type(element, attributes, kind, depth)
  } else if not element.children.is_empty() {
    read_as_nested(element, attributes, depth)
  } else if attributes.is_empty() {
    read_as_text(element)
  } else {
    read_as_attributes(element, attributes, depth)
  }
}

// Reads <e:a rdf:parseType="Resource"><e:field>1</e:field></e:a>.
fn read_as_parse_type(
  element: Element,
  attributes: [Attribute],
  kind: Attribute,
  depth: Int,
) -> Node {
  require kind.name.is_rdf("parseType")
  claim if succeeds { keeps_attributes_and_content(result, attributes, element) }

  if kind.value != "Resource" {
    fail problem(kind.offset, "XMP can't represent {kind.written}=\"{kind.value}\"")
  }

  if attributes.first_where(each => each.name != kind.name) is some(other) {
    fail misplaced(other, element)
  }

  var fields = Fields { depth: depth + 1 }
  fields.add_children(element)
  fields.into_node()
}

// Reads <e:a><rdf:Bag/></e:a>, or the same with another array, rdf:Description or a typed node.
fn read_as_nested(element: Element, attributes: [Attribute], depth: Int) -> Node {
  claim if succeeds { keeps_attributes_and_content(result, attributes, element) }

  if attributes.first() is some(attribute) { fail misplaced(attribute, element) }
  read_inner_element(only_child(element), depth)
}

// Reads <e:a>text</e:a>.
fn read_as_text(element: Element) -> Node { Node { value: :text(element.text) } }

// Reads <e:a e:field="1"/> or <e:a rdf:resource="uri"/>.
fn read_as_attributes(element: Element, attributes: [Attribute], depth: Int) -> Node {
  require element.children.is_empty()
  claim if succeeds { keeps_attributes_and_content(result, attributes, element) }

  var fields = Fields { depth: depth + 1 }
  for at, attribute in attributes {
    invariant every piece: Piece {
      fields.holds(piece) >= in_attributes(attributes[..at], piece)
    }

    if attribute.name.is_rdf("resource") {
      fields.set_value(Node { value: :uri(attribute.value) }, attribute.offset)
    } else {
      fields.add_attribute(attribute)
    }
  }

  refuse_text(element)
  fields.into_node()
}

// Reads the one element inside a property element.
fn read_inner_element(element: Element, depth: Int) -> Node {
  claim every piece: Piece {
    if succeeds {
      is_kept(piece, in_element(element, piece), in_node(result, piece))
    }
  }

  for kind in ArrayKind.all {
    if element.name.is_rdf(kind.element) {
      return Node { value: :array(kind, read_items(element, depth + 1)) }
    }
  }

  var fields = Fields { depth: depth + 1 }
  if not element.name.is_rdf("Description") { fields.add_type_of(element) }
  for at, attribute in element.attributes {
    invariant every each in element.attributes[..at] { not is_xml_lang(each.name) }
    invariant every piece: Piece {
      fields.holds(piece) >= in_attributes(element.attributes[..at], piece)
    }

    fields.add_attribute(attribute)
  }

  fields.add_children(element)
  fields.into_node()
}

fn read_items(array: Element, depth: Int) -> List<Node> {
  claim every piece: Piece {
    if succeeds {
      is_kept(piece, in_element(array, piece), result.sum(item => in_node(item, piece)))
    }
  }

  refuse_attributes(array)
  refuse_text(array)
  var items = List<Node>()
  for at, child in array.children {
    invariant every piece: Piece {
      is_kept(
        piece,
        array.children[..at].sum(each => in_element(each, piece)),
        items.sum(item => in_node(item, piece)),
      )
    }

    if not child.name.is_rdf("li") { fail unexpected(child, "rdf:li") }
    check_depth(depth, child.offset)
    items.push(read_dropping_empty_tag(child, depth))
  }

  items
}

// Collects the properties at one depth, whether they were attributes or elements. They are a
// structure's fields, unless one is rdf:value, which makes the others its qualifiers.
type Fields {
  depth: Int,
  properties: List<Property> = [],
  names: Set<Name> = Set(),
  value: Node? = none,
}
  // A packet has no place for a value, and a value's own qualifiers would be overwritten.
  claim if @value is some(node) { @depth != 1 and node.qualifiers.is_empty() }

spec fn Fields.holds(self, piece: Piece) -> Int {
  in_properties(@properties, piece) + if @value is some(node) { in_node(node, piece) } else { 0 }
}

fn Fields.into_node(take self) -> Node {
  claim every piece: Piece { in_node(result, piece) == (old self).holds(piece) }

  Fields { properties, value, .. } = take self
  node = value else return Node { value: :structure(properties) }
  with_type_as_field(Node { ..node, qualifiers: properties })
}

// XMP calls a structure's rdf:type a qualifier, and RDF calls it a field. Both become a field.
fn with_type_as_field(take node: Node) -> Node {
  claim every piece: Piece { in_node(result, piece) == in_node(old node, piece) }

  at = node.qualifiers.find_where(each => each.name.is_rdf("type")) else return node
  if edit node.value is :structure(fields) and not fields.any(each => each.name.is_rdf("type")) {
    fields.push(node.qualifiers.remove(at))
  }

  node
}

// An element that stands in place of rdf:Description gives its own name as the rdf:type.
fn Fields.add_type_of(edit self, element: Element) {
  if element.name.namespace.is_empty() or is_reserved(element.name) {
    fail unexpected(element, "a structure or an array")
  }

  name = Name { namespace: rdf_namespace, local: "type" }
  @take_name(name, "rdf:type", element.offset)
  uri = element.name.namespace + element.name.local
  @properties.push(Property { name, node: Node { value: :uri(uri) } })
}

fn Fields.add_attribute(edit self, attribute: Attribute) {
  claim if succeeds { not is_xml_lang(attribute.name) }
  claim every piece: Piece {
    if succeeds {
      @holds(piece) >= (old self).holds(piece) + in_attribute(attribute, piece)
    }
  }

  // RDF reads an rdf:type attribute as a URI, and any other as text.
  is_uri = attribute.name.is_rdf("type")
  node = Node { value: if is_uri { :uri(attribute.value) } else { :text(attribute.value) } }
  if attribute.name.is_rdf("value") { return @set_value(node, attribute.offset) }
  @take_name(attribute.name, attribute.written, attribute.offset)
  @properties.push(Property { name: attribute.name, node })
}

fn Fields.add_children(edit self, parent: Element) {
  claim every piece: Piece {
    if succeeds {
      is_kept(piece, in_content(parent, piece), @holds(piece) - (old self).holds(piece))
    }
  }

  refuse_text(parent)
  for at, child in parent.children {
    invariant every piece: Piece {
      is_kept(
        piece,
        parent.children[..at].sum(each => in_element(each, piece)),
        @holds(piece) - (old self).holds(piece),
      )
    }

    if child.name.is_rdf("value") {
      @set_value(read_keeping_empty_tag(child, @depth - 1), child.offset)
    } else {
      @take_name(child.name, child.written, child.offset)
      node = read_dropping_empty_tag(child, @depth)
      @properties.push(Property { name: child.name, node })
    }
  }
}

fn Fields.set_value(edit self, take node: Node, offset: Size) {
  if @depth == 1 {
    fail problem(offset, "rdf:value has to be inside a property")
  }

  if @value is not none { fail problem(offset, "the property already has a value") }
  if not node.qualifiers.is_empty() {
    fail problem(offset, "qualifiers belong beside rdf:value, and not inside it")
  }

  @value = node
}

fn Fields.take_name(edit self, name: Name, written: Str, offset: Size) {
  if name.namespace.is_empty() { fail problem(offset, "{written} has no namespace") }
  if is_reserved(name) and not name.is_rdf("type") {
    fail problem(offset, "XMP can't represent {written} here")
  }

  if @names.has(name) { fail problem(offset, "{written} is given twice") }
  check_depth(@depth, offset)
  _ = @names.add(name)
}

fn is_reserved(name: Name) -> Bool { name.namespace is names.rdf_namespace | names.xml_namespace }

fn check_depth(depth: Int, offset: Size) {
  if depth > max_nesting {
    fail problem(offset, "values are nested more than {max_nesting} deep")
  }
}

fn only_child(parent: Element) -> read Element {
  refuse_text(parent)
  if parent.children.get(1) is some(extra) {
    fail problem(extra.offset, "<{parent.written}> can only hold one element")
  }

  parent.children.first() else fail problem(parent.offset, "<{parent.written}> is empty")
}

fn refuse_text(element: Element) {
  if element.text_offset is some(offset) {
    fail problem(offset, "this <{element.written}> can't hold text")
  }
}

fn refuse_attributes(element: Element) {
  if element.attributes.first() is some(attribute) { fail misplaced(attribute, element) }
}

fn misplaced(attribute: Attribute, element: Element) -> Problem {
  problem(attribute.offset, "XMP can't represent {attribute.written} on this <{element.written}>")
}

fn unexpected(element: Element, wanted: Str) -> Problem {
  namespace = element.name.namespace
  place = if namespace.is_empty() { "no namespace" } else { "the namespace {namespace}" }
  problem(element.offset, "expected {wanted}, but found <{element.written}> in {place}")
}
