import ./model { Value }
import ./samples { rdf_of, sidecar_of }

fn property(local: Str, take value: Value) -> Property {
  Property { name: Name { namespace: "urn:e", local }, node: Node { value } }
}

fn properties_of(xml: Str) -> List<Property> { parse(sidecar_of(xml)).properties }

fn refusal(text: Str) -> Text {
  _ = parse(text) catch e {
    place = e.locate(text)
    return "{place.line}:{place.column}: {place.message}"
  }

  "accepted"
}

fn refusal_of(properties: Str) -> Text { refusal(sidecar_of(properties)) }

test "a simple value is the same as an attribute or an element, under any prefix" {
  description = each(
    "<rdf:Description e:a=' x '/>",
    "<rdf:Description rdf:about=''><e:a> x </e:a></rdf:Description>",
    "<rdf:Description/><rdf:Description about='' xmlns:z='urn:e' z:a=' x '/>",
    "<rdf:Description><a xmlns='urn:e'> <![CDATA[x]]>&#32;</a></rdf:Description>",
  )
  expect parse(rdf_of(description))
    == Packet { about: "", properties: [property("a", :text(" x "))] }
}

expect properties_of("<e:a/><e:b> </e:b><e:c rdf:resource='u'/>")
  == [property("a", :text("")), property("b", :text(" ")), property("c", :uri("u"))]

test "the wrappers and the toolkit's name are left out" {
  bare = sidecar_of("<e:a>x</e:a>")
  wrapped = each(
    "<?xpacket begin=''?><x:xmpmeta xmlns:x='adobe:ns:meta/' x:xmptk='7'>{bare}</x:xmpmeta>",
    "<y:xapmeta xmlns:y='adobe:ns:meta/' y:xaptk='2'>{bare}</y:xapmeta>  <?xpacket end='w'?>",
  )
  expect parse(wrapped) == parse(bare)
}

test "a name that RDF or XML gives a meaning has none in another namespace" {
  local = each("about", "lang", "value", "type", "resource", "parseType", "li", "xmptk", "xmlns")
  plain = property(local, :text("Resource"))
  expect parse(rdf_of("<rdf:Description e:{local}='Resource'/>"))
    == Packet { about: "", properties: [plain] }
  expect properties_of(
    each(
      "<e:s e:{local}='Resource'/>",
      "<e:s><rdf:Description e:{local}='Resource'/></e:s>",
      "<e:s rdf:parseType='Resource'><e:{local}>Resource</e:{local}></e:s>",
    )
  ) == [property("s", :structure([plain]))]
}

test "an element of another namespace isn't an array, a description or a wrapper" {
  local = each("Bag", "Seq", "Alt", "Description", "RDF", "xmpmeta")
  expect properties_of("<e:a><e:{local}/></e:a>") == properties_of("<e:a rdf:type='urn:e{local}'/>")
  expect refusal("<{local} xmlns='urn:e'>{rdf_of("")}</{local}>")
    == "1:1: expected rdf:RDF, but found <{local}> in the namespace urn:e"
}

test "only rdf:about says what a description is about" {
  expect refusal(rdf_of("<rdf:Description a='u'/>")) == "2:18: a has no namespace"
  expect refusal(rdf_of("<rdf:Description rdf:ID='u'/>")) == "2:18: XMP can't represent rdf:ID here"
}

test "all descriptions are about one photograph" {
  about = "<rdf:Description rdf:about='u'/>"
  blank = "<rdf:Description rdf:about=''/>"
  expect parse(rdf_of("{blank}{about}{blank}{about}")).about == "u"
  expect refusal(rdf_of("{about}\n<rdf:Description rdf:about='v'/>"))
    == "3:18: rdf:about differs from an earlier one"
}

test "what isn't an XMP packet is refused" {
  expect refusal("<html/>") == "1:1: expected rdf:RDF, but found <html> in no namespace"
  expect refusal("<xmpmeta xmlns='adobe:ns:meta/'/>") == "1:1: <xmpmeta> is empty"
  expect refusal("<xmpmeta xmlns='adobe:ns:meta/' a=''/>")
    == "1:33: XMP can't represent a on this <xmpmeta>"
  expect refusal("<xmpmeta xmlns='adobe:ns:meta/'>{rdf_of("")}\n{rdf_of("")}</xmpmeta>")
    == "3:1: <xmpmeta> can only hold one element"
  expect refusal(rdf_of("<e:Photo/>"))
    == "2:1: expected rdf:Description, but found <e:Photo> in the namespace urn:e"
  expect refusal(rdf_of(" stray")) == "2:2: this <rdf:RDF> can't hold text"
}

test "an attribute of rdf:RDF or of an array is refused, since nothing could inherit it" {
  name = each("xml:lang", "xml:base", "xml:space")
  expect refusal("<RDF xmlns='{rdf_namespace}'\n {name}='en'/>")
    == "2:2: XMP can't represent {name} on this <RDF>"
  expect refusal_of("<e:a><rdf:Alt {name}='en'/></e:a>")
    == "3:15: XMP can't represent {name} on this <rdf:Alt>"
}

test "a property that XMP can't hold is refused" {
  expect refusal(rdf_of("<rdf:Description e:a=''/>\n<rdf:Description e:a=''/>"))
    == "3:18: e:a is given twice"
  expect refusal(rdf_of("<rdf:Description xml:lang='en'/>"))
    == "2:18: XMP can't represent xml:lang here"
  expect refusal_of("<a/>") == "3:1: a has no namespace"
  expect refusal_of("<rdf:li/>") == "3:1: XMP can't represent rdf:li here"
  expect refusal_of("<e:a rdf:resource='u'>x</e:a>") == "3:23: this <e:a> can't hold text"
  expect refusal_of("x") == "3:1: this <rdf:Description> can't hold text"
}

test "RDF that XMP leaves out is refused" {
  expect refusal_of("<e:a rdf:parseType='Literal'><b/></e:a>")
    == "3:6: XMP can't represent rdf:parseType=\"Literal\""
  expect refusal_of("<e:a rdf:parseType='Collection'/>")
    == "3:6: XMP can't represent rdf:parseType=\"Collection\""
  for name in ["rdf:ID", "rdf:nodeID", "rdf:datatype", "rdf:about", "xml:base", "xml:space"] {
    expect refusal_of("<e:a {name}='x'>1</e:a>") == "3:6: XMP can't represent {name} here"
    expect refusal_of("<e:a><rdf:Description {name}='x'/></e:a>")
      == "3:23: XMP can't represent {name} here"
  }
}

test "two spellings can't be mixed in one element" {
  expect refusal_of("<e:a e:b='1'>x</e:a>") == "3:14: this <e:a> can't hold text"
  expect refusal_of("<e:a>x<rdf:Description/></e:a>") == "3:6: this <e:a> can't hold text"
  expect refusal_of("<e:a rdf:parseType='Resource'>x</e:a>") == "3:31: this <e:a> can't hold text"
  expect refusal_of("<e:a e:b='1'><rdf:Description/></e:a>")
    == "3:6: XMP can't represent e:b on this <e:a>"
  expect refusal_of("<e:a rdf:parseType='Resource' e:b='1'/>")
    == "3:31: XMP can't represent e:b on this <e:a>"
  expect refusal_of("<e:a><rdf:Description/><rdf:Description/></e:a>")
    == "3:24: <e:a> can only hold one element"
  expect refusal_of("<e:a><rdf:Description e:b='1'><e:b>1</e:b></rdf:Description></e:a>")
    == "3:31: e:b is given twice"
}

test "an array holds only items" {
  expect refusal_of("<e:a><rdf:Seq><rdf:_1/></rdf:Seq></e:a>")
    == "3:15: expected rdf:li, but found <rdf:_1> in the namespace {rdf_namespace}"
  expect refusal_of("<e:a><rdf:Bag>x</rdf:Bag></e:a>") == "3:15: this <rdf:Bag> can't hold text"
  expect refusal_of("<e:a><rdf:Alt e:b='1'/></e:a>")
    == "3:15: XMP can't represent e:b on this <rdf:Alt>"
}

test "items count toward the limit on nesting" {
  (open, close) = ("<rdf:Bag><rdf:li>", "</rdf:li></rdf:Bag>")
  expect refusal_of("<e:a>{open.repeat(255)}{close.repeat(255)}</e:a>") == "accepted"
  expect refusal_of("<e:a>{open.repeat(256)}{close.repeat(256)}</e:a>")
    == "3:4350: values are nested more than 256 deep"
}

test "a qualified property has one value, one language and one level of qualifiers" {
  expect refusal_of("<rdf:value/>") == "3:1: rdf:value has to be inside a property"
  expect refusal_of("<e:a rdf:value='1' rdf:resource='u'/>")
    == "3:20: the property already has a value"
  expect refusal_of("<e:a rdf:parseType='Resource'><rdf:value/><rdf:value/></e:a>")
    == "3:43: the property already has a value"
  expect refusal_of("<e:a xml:lang='en' rdf:parseType='Resource'><rdf:value xml:lang='fr'/></e:a>")
    == "3:6: xml:lang differs from the one on its rdf:value"
  expect refusal_of("<e:a rdf:parseType='Resource'><rdf:value rdf:value='1' e:q='2'/></e:a>")
    == "3:31: qualifiers belong beside rdf:value, and not inside it"
}

test "an empty tag is refused wherever any other is" {
  expect refusal("<RDF xmlns='{rdf_namespace}'\n xml:lang=''/>")
    == "2:2: XMP can't represent xml:lang on this <RDF>"
  expect refusal(rdf_of("<rdf:Description xml:lang=''><e:a>Album 3</e:a></rdf:Description>"))
    == "2:18: XMP can't represent xml:lang here"
  expect refusal_of("<e:a><rdf:Description xml:lang=''/></e:a>")
    == "3:23: XMP can't represent xml:lang here"
  for kind in ["Bag", "Seq", "Alt"] {
    expect refusal_of("<e:a><rdf:{kind} xml:lang=''/></e:a>")
      == "3:15: XMP can't represent xml:lang on this <rdf:{kind}>"
  }
}

test "an empty tag and another can't be on one value, however deep its rdf:value is" {
  (outer, inner) = each(("fr", ""), ("", "fr"))
  value = "<rdf:value xml:lang='{inner}'>Album 3</rdf:value>"
  content = each(value, "<rdf:value rdf:parseType='Resource'>{value}</rdf:value>")
  qualified = each(
    "<e:a xml:lang='{outer}' rdf:parseType='Resource'>{content}<e:type>album</e:type></e:a>",
    "<e:a xml:lang='{outer}'><rdf:Description>{content}</rdf:Description></e:a>",
  )
  expect refusal_of(qualified) == "3:6: xml:lang differs from the one on its rdf:value"
}

test "markup in a value isn't taken for a type" {
  expect refusal_of("<e:a><b/></e:a>")
    == "3:6: expected a structure or an array, but found <b> in no namespace"
  expect refusal_of("<e:a><rdf:li/></e:a>")
    == "3:6: expected a structure or an array, but found <rdf:li> in the namespace {rdf_namespace}"
  expect refusal_of("<e:a><e:b>bold</e:b></e:a>") == "3:11: this <e:b> can't hold text"
  expect refusal_of("<e:a><e:T rdf:type='u'/></e:a>") == "3:11: rdf:type is given twice"
}
