import ./source { Problem }

fn tag_of(text: Str) -> Tag {
  var input = scan.new(text)
  read_start_tag(edit input)
}

fn text_of(content: Str) -> Text {
  var input = scan.new(content), text = ""
  while not input.is_at_end() { read_text(edit input, edit text) }
  text
}

fn after_prolog(text: Str) -> Text {
  var input = scan.new(text)
  skip_declaration(edit input)
  while skip_remark(edit input) {}
  input.rest
}

test "a tag has its name and attributes, in either kind of quotes" {
  tag = tag_of("<é:a.1 x = 'say \"hi\"'\n b:y=\"it's\" />")
  expect tag.name == "é:a.1" and tag.is_empty
  expect tag.attributes.map(a => "{a.name}={a.value}") == ["x=say \"hi\"", "b:y=it's"]
}

expect tag_of("<a x='1\t2\n3&#9;&#xA;&#13;'>").attributes[0].value == "1 2 3\t\n\r"
expect tag_of("<1a>") fails Problem { offset: 1, .. }
expect tag_of("<a:b:c>") fails Problem { offset: 4, .. }
expect tag_of("<a x='1'y='2'>") fails Problem { offset: 8, .. }
expect tag_of("<a x=1>") fails Problem { offset: 5, .. }
expect tag_of("<a x='<'>") fails Problem { offset: 6, .. }
expect tag_of("<a x='1") fails Problem { offset: 3, .. }
expect tag_of("<a x='1'") fails Problem { offset: 0, .. }

expect text_of("&lt;&gt;&amp;&apos;&quot;&#233;&#x1F4f7;<![CDATA[<&]]]>") == "<>&'\"é\u{1F4F7}<&]"
expect text_of("a]]>") fails Problem { offset: 1, .. }
expect text_of("a<![CDATA[b") fails Problem { offset: 1, .. }

test "a reference to anything but a character of XML is refused" {
  numbers = ["&#0;", "&#xD800;", "&#x110000;", "&#X41;", "&#x;", "&#99999999999999999999;"]
  for reference in numbers {
    expect text_of("a{reference}") fails Problem { offset: 1, .. }
  }

  expect text_of(each("a&nbsp;", "a& b", "a&;", "a&amp")) fails Problem { offset: 1, .. }
}

expect after_prolog("<?xml version='1.0' encoding='utf-8' standalone='no' ?><a>") == "<a>"
expect after_prolog("<?xml-stylesheet x?><!-- - --><?xpacket begin=''?><?p?><a>") == "<a>"
expect after_prolog("<?xml version='1.1'?>") fails Problem { offset: 6, .. }
expect after_prolog("<?xml version='1.0' encoding='latin1'?>") fails Problem { offset: 20, .. }
expect after_prolog("<?xml version='1.0' standalone='1'?>") fails Problem { offset: 20, .. }
expect after_prolog("<?xml version='1.0' encodings='UTF-8'?>") fails Problem { offset: 20, .. }
expect after_prolog("<?xml version='&#49;.0'?>") fails Problem { offset: 15, .. }
expect after_prolog("<?xml version='1.0' encoding='UTF&#45;8'?>") fails Problem { offset: 33, .. }
expect after_prolog("<!----><?xml version='1.0'?>") fails Problem { offset: 7, .. }
expect after_prolog("<!-- -- -->") fails Problem { offset: 5, .. }
expect after_prolog("<!-- a") fails Problem { offset: 0, .. }
expect after_prolog("<?p a") fails Problem { offset: 0, .. }
