#!/usr/bin/env python3
"""Runs sidecars that are large in each direction through the built program.

SCALE multiplies their sizes. A step that's quadratic runs into the time limit.
"""
import os
import time

from plumbing import run, sidecar

N = 100_000 * int(os.environ.get("SCALE", 1))


def check(name, xml, marker, count):
    start = time.monotonic()
    first = run(stdin=xml)
    print(f"{name}: {len(xml) / 1e6:.1f} MB in {time.monotonic() - start:.2f} s")
    assert first.returncode == 0, (name, first.stderr)
    assert first.stdout.count(marker) == count, name
    assert run(stdin=first.stdout).stdout == first.stdout, name
    compare(f"{name} and its canonical form", xml, first.stdout, 0)


def compare(name, old, new, line_count):
    with open("new.xmp", "wb") as file:
        file.write(new)
    start = time.monotonic()
    report = run("--compare", "new.xmp", stdin=old)
    print(f"{name}: compared in {time.monotonic() - start:.2f} s")
    assert report.returncode == (4 if line_count else 0), (name, report.stderr)
    assert report.stdout.count(b"\n") == line_count, name


def each(pattern):
    return "".join(pattern.format(i * 7919 % N) for i in range(N))


def array(kind, items):
    return f"<rdf:{kind}>{items}</rdf:{kind}>"


check("properties", sidecar(each("<e:p{0}>v</e:p{0}>")), b">v<", N)
check("attributes", sidecar("", each(" e:p{0}='v'")), b">v<", N)
check("namespaces", sidecar("", each(" xmlns:n{0}='urn:{0}' n{0}:p='v'")), b">v<", N)

longest = f"xmlns='urn:{'n' * 996}'"
check("longest namespace", sidecar(each("<p{0}>v</p{0}>"), longest), b">v<", N)

bag = array("Bag", each("<rdf:li e:a='v' e:b='{0}'/>"))
check("unordered array", sidecar(f"<e:a>{bag}</e:a>"), b">v<", N)

captions = array("Alt", each("<rdf:li xml:lang='x-{0}'>v</rdf:li>"))
check("translations", sidecar(f"<e:a>{captions}</e:a>"), b">v<", N)

tag = "EN" + "_us-LATN" * (4 * N)
check("one tag", sidecar(f"<e:a xml:lang='{tag}'/>"), b"_US-Latn", 4 * N)

text = "é &amp; <![CDATA[text]]>\r\n" * (4 * N)
check("one text", sidecar(f"<e:a>{text}</e:a>"), "é &amp; text\n".encode(), 4 * N)

nested = "v" * (10 * N)
for _ in range(255):
    nested = array("Bag", f"<rdf:li>{nested}</rdf:li><rdf:li>w</rdf:li>")
check("deepest nesting", sidecar(f"<e:a>{nested}</e:a>"), b">w<", 255)


def compare_edited(name, value, before, after, line_count):
    old = f"<e:a>{value}</e:a>"
    compare(name, sidecar(old), sidecar(old.replace(before, after)), line_count)


compare_edited("one item of a Bag", bag, "e:b='0'", "e:b='z'", 2)
compare_edited("every item of a Bag", bag, "'v'", "'w'", 6 * N)
compare_edited("every item of a Seq", bag.replace("Bag", "Seq"), "'v'", "'w'", 2 * N)
compare_edited("every tag", captions, "'x-", "'y-", 2 * N)
compare_edited("the deepest value", nested, "v<", "u<", 2)

copies = array("Bag", each("<rdf:li>v</rdf:li>"))
compare_edited("one more copy", copies, "<rdf:Bag>", "<rdf:Bag><rdf:li>v</rdf:li>", 1)

fields = f"<rdf:Description>{each('<e:p{0}>v</e:p{0}>')}</rdf:Description>"
compare_edited("every field's name", fields, "e:p", "e:q", 2 * N)

too_deep = run(stdin=sidecar("<e:a rdf:parseType='Resource'>" * N + "</e:a>" * N))
assert too_deep.returncode == 1 and b"nested too deeply" in too_deep.stderr, too_deep.stderr
