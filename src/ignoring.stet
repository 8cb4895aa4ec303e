// Leaves out what --ignore names: top-level properties, and rdf:about.
import ./model { Packet }
import ./names { Name }
import ./prefixes

// With no `local`, it covers all of the namespace.
pub data Pattern { namespace: Text, local: Text? }

// Reads `prefix:name` or `{URI}name`, where the name may be `*`. A prefix gives a pattern for each
// of its namespaces.
pub fn parse(text: Str) -> List<Pattern>? {
  (namespaces, name) = try split_name(text)
  if name != "*" and not is_local_name(name) { return none }
  local: Text? = if name == "*" { none } else { name }
  namespaces.map(namespace => Pattern { namespace, local })
}

fn split_name(text: Str) -> (List<Text>, Text)? {
  if text.strip_prefix("\{") is some(rest) {
    (uri, local) = rest.cut_last('}')  // A URI may have a brace, but a name can't.
    if uri.is_empty() { return none }
    return ([uri], try local)
  }

  (prefix, local) = text.cut(':')
  namespaces = prefixes.namespaces_for(prefix)
  if namespaces.is_empty() { return none }
  (namespaces, try local)
}

fn is_local_name(text: Str) -> Bool {
  chars = text.char_list()
  chars is [first, ..]
    and names.is_start_char(first)
    and chars.all(char => names.is_name_char(char))
}

pub spec fn is_ignored(patterns: [Pattern], name: Name) -> Bool {
  patterns.has(Pattern { namespace: name.namespace, local: name.local })
    or patterns.has(Pattern { namespace: name.namespace, local: none })
}

pub spec fn is_about_ignored(patterns: [Pattern]) -> Bool {
  any pattern in patterns {
    pattern.namespace == names.rdf_namespace and pattern.local == "about"
  }
}

pub fn leave_out(patterns: [Pattern], take packet: Packet) -> Packet {
  claim result.about == if is_about_ignored(patterns) { "" } else { (old packet).about }
  claim result.properties
    == (old packet).properties.filter(property => not is_ignored(patterns, property.name))

  // rdf:about isn't a property, so `rdf:*` doesn't cover it.
  if patterns.any(pattern => pattern.is_exactly(names.rdf_about)) { packet.about = "" }
  packet.properties.retain(property => not patterns.any(pattern => pattern.covers(property.name)))
  packet
}

fn Pattern.covers(self, name: Name) -> Bool {
  @namespace == name.namespace and (@local is none or @local == name.local)
}

fn Pattern.is_exactly(self, name: Name) -> Bool {
  @namespace == name.namespace and @local == name.local
}

test "a NAME has a customary prefix or any namespace" {
  expect parse("dc:title")
    == [Pattern { namespace: "http://purl.org/dc/elements/1.1/", local: "title" }]
  expect parse("rdf:type") == [Pattern { namespace: names.rdf_namespace, local: "type" }]
  expect parse("x:*") == [Pattern { namespace: names.meta_namespace, local: none }]
  expect parse(`{urn:{a}\n}né-1`) == [Pattern { namespace: `urn:{a}\n`, local: "né-1" }]
  expect parse(`{*}*`) == [Pattern { namespace: "*", local: none }]
}

test "any other form of NAME is refused" {
  expect parse(each("", "*", "title", ":title", "*:*", "ns1:plate", "DC:title", "xml:lang")) is none
  expect parse(each("dc:", "dc:ti*", "dc:a:b", "dc:1a", "dc:a ", "dc:a[1]", "dc:a/dc:b")) is none
  expect parse(each(`{}a`, `{urn:e}`, `{urn:e`, `urn:e}a`, `{urn:e}dc:a`)) is none
}
