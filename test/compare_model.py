#!/usr/bin/env python3
"""Edits random sidecars a little, and checks --compare against a slow model of README.md's rules.

The model works on the canonical forms that the program prints, which it reads with another parser.
"""
import random
from collections import namedtuple
from itertools import zip_longest
from xml.etree import ElementTree

from plumbing import RDF_URI, rounds_or, run, sidecar

DC_URI = "http://purl.org/dc/elements/1.1/"
RDF = f"{{{RDF_URI}}}"
MICROSOFT_URI = "http://ns.microsoft.com/photo/1.0"

# `value` is a line's VALUE. Fields and qualifiers are keyed by namespace and name.
Node = namedtuple("Node", "value tag fields items qualifiers")


def quoted(text):
    return '"' + text.replace('"', '\\"').replace("\n", "\\n") + '"'


def named(elements):
    return {tuple(element.tag[1:].split("}")): node(element) for element in elements}


def node(element):
    tag = element.get("{http://www.w3.org/XML/1998/namespace}lang")
    fields, items, qualifiers = {}, [], {}
    if len(element) and element[0].tag == RDF + "value":
        element, qualifiers = element[0], named(element[1:])
    if element.get(RDF + "parseType"):
        value, fields = "Struct", named(element)
    elif len(element):
        value, items = element[0].tag[len(RDF) :], [node(item) for item in element[0]]
    elif RDF + "resource" in element.attrib:
        value = "uri " + quoted(element.get(RDF + "resource"))
    else:
        value = quoted(element.text or "")
    return Node(f"{value} @{tag}" if tag else value, tag, fields, items, qualifiers)


def prefixes_for(sides):
    """If the two sides use both of MicrosoftPhoto's URIs, the one without the slash has none."""
    used = {each.tag[1:].split("}")[0] for side in sides for each in side.iter()}
    prefixes = {DC_URI: "dc", MICROSOFT_URI + "/": "MicrosoftPhoto"}
    if not used >= {MICROSOFT_URI, MICROSOFT_URI + "/"}:
        prefixes[MICROSOFT_URI] = "MicrosoftPhoto"
    return prefixes


def spelled(name, prefixes):
    return f"{prefixes[name[0]]}:{name[1]}" if name[0] in prefixes else "{%s}%s" % name


# An entry is a path and a node. Each way of pairing gives two entries, with None for a missing one.
def by_name(old_path, olds, new_path, news, prefixes):
    for name in sorted({*olds, *news}):
        yield [
            (path + spelled(name, prefixes), side[name]) if name in side else None
            for path, side in [(old_path, olds), (new_path, news)]
        ]


def as_seq(olds, news):
    for end in (0, -1):
        while olds and news and olds[end][1] == news[end][1]:
            del olds[end], news[end]
    return list(zip_longest(olds, news))


def as_bag(olds, news):
    for old in olds[:]:
        copies = [new for new in news if new[1] == old[1]]
        if copies:
            olds.remove(old)
            news.remove(copies[0])
    if len(olds) == len(news) == 1:
        return [(olds[0], news[0])]
    return [(old, None) for old in olds] + [(None, new) for new in news]


def as_alt(olds, news):
    pairs = list(zip_longest(olds[:1], news[:1]))
    if not all(item.tag and item.value.startswith('"') for _, item in olds + news):
        return pairs + as_seq(olds[1:], news[1:])
    for tag in sorted({item.tag for _, item in olds + news}):
        pairs += zip_longest(*([x for x in side[1:] if x[1].tag == tag] for side in (olds, news)))
    return pairs


def numbered(path, items):
    return [(f"{path}[{place}]", item) for place, item in enumerate(items, 1)]


def whole(sign, entry, prefixes):
    if not entry:
        return ""
    path, found = entry
    parts = [
        *((f"{path}/{spelled(name, prefixes)}", each) for name, each in found.fields.items()),
        *numbered(path, found.items),
        *((f"{path}/?{spelled(name, prefixes)}", each) for name, each in found.qualifiers.items()),
    ]
    inner = "".join(whole(sign, part, prefixes) for part in parts)
    return f"{sign} {path} = {found.value}\n{inner}"


def lines(old, new, prefixes):
    if not old or not new or old[1].value != new[1].value:
        return whole("-", old, prefixes) + whole("+", new, prefixes)
    (old_path, a), (new_path, b) = old, new
    pair_items = {"Bag": as_bag, "Alt": as_alt}.get(a.value[:3], as_seq)
    pairs = [
        *by_name(old_path + "/", a.fields, new_path + "/", b.fields, prefixes),
        *pair_items(numbered(old_path, a.items), numbered(new_path, b.items)),
        *by_name(old_path + "/?", a.qualifiers, new_path + "/?", b.qualifiers, prefixes),
    ]
    return "".join(lines(*pair, prefixes) for pair in pairs)


class Author:
    """Each choice depends only on the seed and its place, but for a few that are made afresh."""

    def __init__(self, seed, edit_rate):
        self.seed, self.edit_rate, self.edits = seed, edit_rate, random.Random(seed)

    def pick(self, place, choices):
        is_edited = self.edits.random() < self.edit_rate
        return (self.edits if is_edited else random.Random(f"{self.seed}{place}")).choice(choices)

    def properties(self, place, levels):
        names = [name for name in ["e:b", "dc:a", "e:a"] if self.pick(place + name, [0, 1, 1])]
        names += [name for name in ["m:b", "n:b"] if self.pick(place + name, [0] * 9 + [1])]
        return "".join(self.property(name, f"{place}{name}/", levels) for name in names)

    def property(self, name, place, levels, tags=(None, None, None, "en")):
        tag = self.pick(place + "tag", tags)
        attributes = f" xml:lang='{tag}'" if tag else ""
        if levels < 0 or self.pick(place + "qualified", [0, 0, 0, 0, 1]) == 0:
            return self.value(name, attributes, place, levels)
        content = self.value("rdf:value", "", place, levels)
        content += self.properties(place + "?", levels - 1)
        return f"<{name}{attributes} rdf:parseType='Resource'>{content}</{name}>"

    def value(self, name, attributes, place, levels):
        forms = ["text", "Struct", "Bag", "Seq", "Alt", "Alt"] if levels > 0 else ["text"] * 8
        form = self.pick(place + "form", forms + ["uri"])
        content = self.pick(place + "text", ["", "a", 'é"&#10;'])
        if form == "uri":
            return f"<{name}{attributes} rdf:resource='{content}'/>"
        if form == "Struct":
            attributes += " rdf:parseType='Resource'"
            content = self.properties(place, levels - 1)
        elif form != "text":
            shape = [levels - 1]
            if form == "Alt" and self.pick(place + "translated", [0, 1]):
                shape = [0, ["x-default", "de", "en", "en-GB"]]
            slots = [self.pick(f"{place}slot{at}", "--ABC") for at in range(5)]
            items = [self.property("rdf:li", place + slot, *shape) for slot in slots if slot != "-"]
            content = f"<rdf:{form}>{''.join(items)}</rdf:{form}>"
        return f"<{name}{attributes}>{content}</{name}>"


def code_and_output(*arguments):
    result = run(*arguments)
    assert not result.stderr, result
    return result.returncode, result.stdout.decode()


def save_and_normalize(path, author):
    properties = author.properties("", 1 + author.seed % 3)
    values = {name: author.pick(name, [None, "", "u", "v"]) for name in ["rdf:about", "m:a", "n:a"]}
    attributes = "".join(f" {name}='{text}'" for name, text in values.items() if text is not None)
    declared = f"xmlns:dc='{DC_URI}' xmlns:m='{MICROSOFT_URI}' xmlns:n='{MICROSOFT_URI}/'"
    with open(path, "wb") as file:
        file.write(sidecar(properties, declared + attributes))
    return code_and_output(path)[1]


def expected(forms, ignored):
    sides = [ElementTree.fromstring(form)[0][0] for form in forms]
    olds, news = (named(each for each in side if each.tag not in ignored) for side in sides)
    prefixes = prefixes_for(sides)
    report = "".join(lines(*pair, prefixes) for pair in by_name("", olds, "", news, prefixes))
    old_about, new_about = (quoted(side.get(RDF + "about")) for side in sides)
    if old_about != new_about and RDF + "about" not in ignored:
        report = f"- rdf:about = {old_about}\n+ rdf:about = {new_about}\n{report}"
    return 4 if report else 0, report


IGNORED = [("{urn:e}a", ["{urn:e}a"]), ("{urn:e}*", ["{urn:e}a", "{urn:e}b"])]
ALSO_IGNORED = [
    ("rdf:about", [RDF + "about"]),
    (RDF + "about", [RDF + "about"]),
    ("rdf:*", []),
    ("MicrosoftPhoto:a", [f"{{{MICROSOFT_URI}}}a", f"{{{MICROSOFT_URI}/}}a"]),
    (f"{{{MICROSOFT_URI}}}*", [f"{{{MICROSOFT_URI}}}a", f"{{{MICROSOFT_URI}}}b"]),
]
rounds, matches = rounds_or(1000), 0
for seed in range(rounds):
    forms = [
        save_and_normalize("old", Author(seed, edit_rate=0)),
        save_and_normalize("new", Author(seed, edit_rate=0.08)),
    ]
    found = code_and_output("old", "--compare", "new")
    assert found == expected(forms, []), (forms, found)
    assert (found == (0, "")) == (forms[0] == forms[1]), (forms, found)
    matches += forms[0] == forms[1]
    name, ignored = IGNORED[seed % 2]
    other_name, also_ignored = ALSO_IGNORED[seed % 5]
    found = code_and_output("old", "--compare", "new", "--ignore", name, "--ignore", other_name)
    assert found == expected(forms, ignored + also_ignored), (forms, name, other_name, found)
assert rounds // 50 < matches < rounds // 2, matches
