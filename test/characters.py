#!/usr/bin/env python3
"""Passes every character through the built program, in every place that holds text.

expat, another XML parser, says which characters XML allows, and what each file says.
"""
from xml.etree import ElementTree
from xml.sax.saxutils import escape

from plumbing import RDF_URI, run, sidecar


def is_well_formed(xml):
    try:
        ElementTree.fromstring(xml)
    except ElementTree.ParseError:
        return False
    return True


def says(xml):
    description = next(ElementTree.fromstring(xml).iter(f"{{{RDF_URI}}}Description"))
    return description.attrib, [(each.tag, each.attrib, each.text) for each in description]


def check_kept(name, properties, about=""):
    xml = sidecar(properties, f"rdf:about='{about}'")
    result = run(stdin=xml)
    assert result.returncode == 0, (name, result.stderr)
    assert says(result.stdout) == says(xml), name


allowed = [9, 10, 13, *range(0x20, 0xD800), *range(0xE000, 0xFFFE), *range(0x10000, 0x110000)]
raw = "".join(map(chr, allowed))
check_kept("CDATA", f"<e:a><![CDATA[{raw}]]></e:a>")
for name, text in [
    ("plain", escape(raw, {"'": "&apos;"})),
    ("decimal", "".join(f"&#{code};" for code in allowed)),
    ("hexadecimal", "".join(f"&#x{code:X};" for code in allowed)),
]:
    check_kept(f"{name} text", f"<e:a>{text}</e:a>")
    check_kept(f"{name} attributes", f"<e:a rdf:resource='{text}'/>", about=text)

# These are easy to trim away at the start or the end of a value.
for edge in " \t\n\x85\xa0\u200b\u2028\u3000\ufeff\ufffd":
    text = f"{edge}a{edge}"
    check_kept(repr(edge), f"<e:a>{text}</e:a><e:b rdf:resource='{text}'/>", about=text)
    check_kept(repr(edge), f"<e:a>{edge}</e:a>")

for code in [*range(0x21), 0xD7FF, 0xD800, 0xDFFF, 0xE000, 0xFFFD, 0xFFFE, 0xFFFF, 0x10000]:
    for text in [chr(code), f"&#{code};"]:
        xml = sidecar(f"<e:a>{text}</e:a>")
        assert run(stdin=xml).returncode == (0 if is_well_formed(xml) else 1), xml
