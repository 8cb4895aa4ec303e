// The check on every run reads the result with the same reader as the input, so it can't see what
// that reader loses. These tests can.
import ./names { rdf_namespace }
import ./normalize { normalize }

// This has each kind of element that the reader knows, in each of its spellings. An attribute can
// go at each @, and content at each %.
const template: Text = """
  <x:xmpmeta xmlns:x='adobe:ns:meta/' xmlns:e='urn:e' xmlns:rdf='{rdf_namespace}'@>%<rdf:RDF@>%
  <rdf:Description@>%
  <e:empty@>%</e:empty>
  <e:text@>%t%</e:text>
  <e:uri rdf:resource='u'@>%</e:uri>
  <e:short e:f='1'@>%</e:short>
  <e:fields rdf:parseType='Resource'@>%<e:f@>1</e:f>%</e:fields>
  <e:nested@>%<rdf:Description@>%<e:f@>1</e:f>%</rdf:Description>%</e:nested>
  <e:typed@>%<e:Type@>%</e:Type>%</e:typed>
  <e:qualified rdf:parseType='Resource'@>%<rdf:value@>%v</rdf:value><e:q@>1</e:q></e:qualified>
  <e:bag@>%<rdf:Bag@>%<rdf:li@>%</rdf:li>%</rdf:Bag>%</e:bag>
  <e:seq@>%<rdf:Seq@>%<rdf:li@>1%</rdf:li>%</rdf:Seq>%</e:seq>
  <e:alt@>%<rdf:Alt@>%</rdf:Alt>%</e:alt>%
  </rdf:Description>%
  <rdf:Description@/>%
  </rdf:RDF>%
  </x:xmpmeta>%
  """

fn unmarked(text: Str) -> Text { text.replace("@", "").replace("%", "") }

// Puts the extra at each of the marks in turn. It holds "stray", which has to reach the output
// unless the sidecar is refused on that line.
fn expect_kept_or_refused(mark: u8, extra: Str) {
  for at, byte in template.bytes {
    if byte != mark { continue }
    before = unmarked(template[..at])
    output = normalize(before + extra + unmarked(template[at..])) catch refusal {
      expect refusal.line == 1 + before.count("\n")
      continue
    }

    expect output.contains("stray")
  }
}

expect normalize(unmarked(template)) succeeds

test "an attribute on any element is kept or refused" {
  names = [
    "xml:lang", "xml:base", "xml:space", "xml:id", "rdf:about", "rdf:ID", "rdf:nodeID",
    "rdf:datatype", "rdf:bagID", "rdf:aboutEach", "rdf:parseType", "rdf:resource", "rdf:value",
    "rdf:type", "rdf:li", "rdf:_1", "about", "lang", "xmptk", "resource", "x:a", "e:a", "e:lang",
    "e:about", "e:xmptk", "e:parseType", "e:resource", "e:value", "e:type", "e:xmlns",
  ]
  for name in names { expect_kept_or_refused('@', " {name}='stray'") }
}

test "text or an element in any place is kept or refused" {
  for text in ["stray", "<![CDATA[stray]]>", "&#115;tray", "<!-- -->stray<?p?>"] {
    expect_kept_or_refused('%', text)
  }

  for name in ["a", "e:a", "e:li", "rdf:li", "rdf:value", "rdf:Description", "rdf:Bag", "rdf:RDF"] {
    expect_kept_or_refused('%', "<{name}>stray</{name}>")
    expect_kept_or_refused('%', "<{name} e:a='stray'/>")
  }
}
