import ./source { Problem }

fn outline(element: Element) -> Text {
  attributes = element.attributes.map(a => " @{a.name.namespace}|{a.name.local}={a.value}")
  children = element.children.map(child => " {outline(child)}")
  "({element.name.namespace}|{element.name.local}{attributes.join("")}{children.join("")})"
}

fn outline_of(text: Str) -> Text { outline(parse(text, 3)) }

test "a prefix means what its nearest declaration says" {
  expect outline_of("<p:a xmlns:p='1'><p:b p:x='v' xmlns:p='2'/><p:c xml:lang='en'/></p:a>")
    == "(1|a (2|b @2|x=v) (1|c @{xml_namespace}|lang=en))"
}

test "the default namespace applies to elements, and can be undone" {
  expect outline_of("<a xmlns='1' x='v'><b xmlns=''/><c/></a>") == "(1|a @|x=v (|b) (1|c))"
}

test "text is joined around comments, and keeps its white space" {
  root = parse("<!-- --> <a> \n x<!-- -->&amp;<?p?><![CDATA[<b>]]> </a> <?p?> ", 1)
  expect root.text == " \n x&<b> " and root.text_offset == 15
  expect parse("<a> <b/>&#10;</a>", 2).text_offset is none
}

expect outline_of("") fails Problem { offset: 0, message: "expected an XML element" }
expect outline_of(" <!DOCTYPE a><a/>") fails Problem { offset: 1, .. }
expect outline_of("<a/><a/>") fails Problem { offset: 4, .. }
expect outline_of("<a><b></a>") fails Problem { offset: 6, .. }
expect outline_of("<a><b>") fails Problem { offset: 3, message: "<b> is never closed" }
expect outline_of("<a><b xmlns:p='1'/><p:c/></a>") fails Problem { offset: 19, .. }
expect outline_of("<a xmlns:p='1' xmlns:q='1' p:x='' q:x=''/>") fails Problem { offset: 34, .. }
expect outline_of("<a xmlns:p='1' xmlns:p='1'/>") fails Problem { offset: 15, .. }
expect outline_of("<a><a><a><a/></a></a></a>") fails Problem { offset: 9, .. }

test "reserved prefixes and namespaces can't be bound" {
  declaration = each(
    "xmlns:p=''",
    "xmlns:xml='1'",
    "xmlns:xmlns='1'",
    "xmlns:p='{xml_namespace}'",
    "xmlns='{xmlns_namespace}'",
  )
  expect outline_of("<a {declaration}/>") fails Problem { offset: 3, .. }
}
