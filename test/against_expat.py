#!/usr/bin/env python3
"""Damages the examples, and compares the built program with expat, another XML parser.

What expat calls malformed has to be refused. What the program accepts has to keep every value, as
expat reads the two files.
"""
import random
import re
from collections import Counter
from pathlib import Path
from xml.etree import ElementTree

from plumbing import RDF_URI, rounds_or, run

EXAMPLES = Path(__file__).resolve().parent.parent / "examples"
RDF = f"{{{RDF_URI}}}"
LANG = "{http://www.w3.org/XML/1998/namespace}lang"
SPELLING = {RDF + "parseType", RDF + "about", "about", "{adobe:ns:meta/}xmptk"}
PIECES = [
    b"", b" ", b"\t", b"\r", b"\r\n", b"<", b">", b"&", b"'", b'"', b"=", b":", b"/", b"-", b"x",
    b"]]>", b"&#13;", b"&#9;", b"&#0;", b"&lt;", b"&x;", b"<!--c-->", b"<?p?>", b"<![CDATA[<]]>",
    b"<a/>", b"\x00", b"\xc3", "é".encode(), b" xmlns=''", b" xml:lang='it'",
]


def values(xml):
    """Counts each value and language tag that isn't blank, with the name that it's under."""
    found = Counter()
    for element in ElementTree.fromstring(xml).iter():
        found[element.tag, element.text or ""] += 1
        for child in element:
            found[element.tag, child.tail or ""] += 1
        for name, value in element.attrib.items():
            if name not in SPELLING:
                found[name, value.lower() if name == LANG else value] += 1
    return {key: count for key, count in found.items() if key[1].strip(" \t\r\n")}


def check(xml):
    """Returns whether the program accepted the input."""
    result = run(stdin=xml)
    if result.returncode != 0:
        assert result.returncode == 1 and not result.stdout, (xml, result)
        assert re.fullmatch(rb"xmpnorm: <stdin>:\d+:\d+: .+\n", result.stderr), (xml, result)
        return False
    try:
        assert values(result.stdout) == values(xml), (xml, result.stdout)
    except ElementTree.ParseError as error:
        raise AssertionError((xml, result.stdout)) from error
    return True


samples = [path.read_bytes() for path in sorted(EXAMPLES.glob("*.xmp"))]
assert len(samples) == 3 and all(check(sample) for sample in samples)

rng = random.Random(16684)
rounds = rounds_or(2000)
accepted = 0
for _ in range(rounds):
    sample = rng.choice(samples)
    at = rng.randrange(len(sample))
    accepted += check(sample[:at] + rng.choice(PIECES) + sample[at + rng.randrange(2):])
assert accepted > rounds // 10, accepted
