#!/usr/bin/env python3
"""Damages the examples, and compares the built program with expat, another XML parser.

What expat calls malformed has to be refused. What the program accepts has to keep every value, as
expat reads the two files.
"""
import os
import random
import re
import subprocess
from collections import Counter
from pathlib import Path
from xml.etree import ElementTree

EXAMPLES = Path(__file__).resolve().parent.parent / "examples"
RDF = "{http://www.w3.org/1999/02/22-rdf-syntax-ns#}"
LANG = "{http://www.w3.org/XML/1998/namespace}lang"
SPELLING = {RDF + "parseType", RDF + "about", "about", "{adobe:ns:meta/}xmptk"}
PIECES = [
    b"", b" ", b"\t", b"\r", b"\r\n", b"<", b">", b"&", b"'", b'"', b"=", b":", b"/", b"-", b"x",
    b"]]>", b"&#13;", b"&#9;", b"&#0;", b"&lt;", b"&x;", b"<!--c-->", b"<?p?>", b"<![CDATA[<]]>",
    b"<a/>", b"\x00", b"\xc3", "é".encode(), b" xmlns=''", b" xml:lang='it'",
]


def values(xml):
    """Counts each value and language tag that isn't blank, with the name that it's under."""
    found = Counter()
    for element in ElementTree.fromstring(xml).iter():
        found[element.tag, element.text or ""] += 1
        for child in element:
            found[element.tag, child.tail or ""] += 1
        for name, value in element.attrib.items():
            if name not in SPELLING:
                found[name, value.lower() if name == LANG else value] += 1
    return {key: count for key, count in found.items() if key[1].strip(" \t\r\n")}


def check(xml):
    """Returns whether the program accepted the input."""
    run = subprocess.run([os.environ["PROGRAM"]], input=xml, capture_output=True, timeout=60)
    if run.returncode != 0:
        assert run.returncode == 1 and not run.stdout, (xml, run)
        assert re.fullmatch(rb"xmpnorm: <stdin>:\d+:\d+: .+\n", run.stderr), (xml, run)
        return False
    try:
        assert values(run.stdout) == values(xml), (xml, run.stdout)
    except ElementTree.ParseError as error:
        raise AssertionError((xml, run.stdout)) from error
    return True


samples = [path.read_bytes() for path in sorted(EXAMPLES.glob("*.xmp"))]
assert len(samples) == 3 and all(check(sample) for sample in samples)

rng = random.Random(16684)
rounds = int(os.environ.get("ROUNDS", 2000))
accepted = 0
for _ in range(rounds):
    sample = rng.choice(samples)
    at = rng.randrange(len(sample))
    accepted += check(sample[:at] + rng.choice(PIECES) + sample[at + rng.randrange(2):])
assert accepted > rounds // 10, accepted
