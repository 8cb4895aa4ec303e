// Parses an XML document into a tree of elements whose prefixes are resolved.
import scan { Scanner }
import ./names { Name, Namespace, max_namespace_bytes, xml_namespace, xmlns_namespace }
import ./source { problem }
import ./tokens { RawAttribute, Tag }

// `written` is the name as the file spells it, which only messages may use.
pub data Attribute { name: Name, written: Text, value: Text, offset: Size }

pub data Element {
  name: Name,
  written: Text,
  offset: Size,
  attributes: List<Attribute>,  // Namespace declarations are left out.
  children: List<Element> = [],
  text: Text = "",            // All the text that's directly inside, joined.
  text_offset: Size? = none,  // Where that text is first more than white space.
}

// Returns the root element. `max_levels` keeps the recursion from running out of stack.
pub fn parse(text: Str, max_levels: Int) -> Element {
  var input = scan.new(text), scope = Scope {}
  tokens.skip_declaration(edit input)
  skip_filler(edit input)
  if input.rest.starts_with("<!DOCTYPE") {
    fail problem(input.offset(), "a DOCTYPE isn't supported")
  }

  if not input.rest.starts_with("<") { fail problem(input.offset(), "expected an XML element") }
  root = read_element(edit input, edit scope, max_levels)
  skip_filler(edit input)
  if not input.is_at_end() {
    fail problem(input.offset(), "nothing may follow </{root.written}>")
  }

  root
}

fn skip_filler(edit input: Scanner) {
  input.skip_while(tokens.blanks)
  while tokens.skip_remark(edit input) { input.skip_while(tokens.blanks) }
}

fn read_element(edit input: Scanner, edit scope: Scope, levels_left: Int) -> Element {
  if levels_left <= 0 {
    fail problem(input.offset(), "the elements are nested too deeply")
  }

  tag = tokens.read_start_tag(edit input)
  scope.enter(tag)
  var element = Element {
    name: scope.resolve(tag.name, tag.offset),
    written: tag.name,
    offset: tag.offset,
    attributes: resolve_attributes(tag, scope),
  }

  if not tag.is_empty {
    while not input.rest.starts_with("</") {
      if input.is_at_end() { fail problem(tag.offset, "<{tag.name}> is never closed") }
      if tokens.skip_remark(edit input) { continue }
      if input.rest.starts_with("<") and not input.rest.starts_with("<![CDATA[") {
        element.children.push(read_element(edit input, edit scope, levels_left - 1))
      } else {
        element.add_text(edit input)
      }
    }

    tokens.read_end_tag(edit input, tag.name)
  }

  scope.leave(tag)
  element
}

fn Element.add_text(edit self, edit input: Scanner) {
  offset = input.offset()
  known = @text.size
  tokens.read_text(edit input, edit @text)
  if @text_offset is none and @text.bytes.skip(known, tokens.blanks) < @text.size {
    @text_offset = input.text.bytes.skip(offset, tokens.blanks)
  }
}

fn resolve_attributes(tag: Tag, scope: Scope) -> List<Attribute> {
  var attributes = List<Attribute>(), seen = Set<Name>()
  for raw in tag.attributes {
    name = if declared_prefix(raw) is some(prefix) {
      Name { namespace: xmlns_namespace, local: prefix }
    } else if raw.name.has(':') {
      scope.resolve(raw.name, raw.offset)
    } else {
      Name { namespace: "", local: raw.name }  // The default namespace is only for elements.
    }

    if seen.has(name) {
      fail problem(raw.offset, "the attribute {raw.name} is repeated")
    }

    _ = seen.add(name)
    if name.namespace != xmlns_namespace {
      attributes.push(Attribute { name, written: raw.name, value: raw.value, offset: raw.offset })
    }
  }

  attributes
}

// Returns the prefix that an attribute declares, which is empty for the default namespace.
fn declared_prefix(attribute: RawAttribute) -> Str? {
  if attribute.name == "xmlns" { "" } else { attribute.name.strip_prefix("xmlns:") }
}

// For each prefix, the namespaces that the open elements give it, with the innermost last.
type Scope { bindings: Map<Text, List<Text>> = Map() }

fn Scope.enter(edit self, tag: Tag) {
  for attribute in tag.attributes {
    prefix = declared_prefix(attribute) else continue
    if not can_bind(prefix, attribute.value) {
      fail problem(attribute.offset, "XML doesn't allow {attribute.name}=\"{attribute.value}\"")
    }

    @bindings.get_or_insert(prefix, []).push(attribute.value)
  }
}

fn Scope.leave(edit self, tag: Tag) {
  for attribute in tag.attributes {
    prefix = declared_prefix(attribute) else continue
    edit namespaces = @bindings.get(prefix) else panic("enter bound this prefix")
    _ = namespaces.pop()
  }
}

fn can_bind(prefix: Str, namespace: Str) -> Bool {
  (prefix == "xml") == (namespace == xml_namespace)
    and prefix != "xmlns"
    and namespace != xmlns_namespace
    and (prefix.is_empty() or not namespace.is_empty())
}

fn Scope.resolve(self, written: Str, offset: Size) -> Name {
  (prefix, some(local)) =
    written.cut(':') else return name_in(@namespace_of("") else "", written, offset)

  namespace = @namespace_of(prefix) else fail problem(offset, "the prefix {prefix} isn't declared")
  name_in(namespace, local, offset)
}

// The limit is checked here, since a declaration that no name uses is only spelling.
fn name_in(take uri: Text, local: Str, offset: Size) -> Name {
  namespace = Namespace.of(uri)
    else fail problem(offset, "the namespace of {local} is over {max_namespace_bytes} bytes long")

  Name { namespace, local }
}

fn Scope.namespace_of(self, prefix: Str) -> Text? {
  if prefix == "xml" { return xml_namespace }
  namespaces = try @bindings.get(prefix)
  try namespaces.last()
}
