#!/usr/bin/env python3
"""Mixes RDF's spellings at random, and compares the built program with a slow model.

Unlike src/spellings.tests, it begins with the XML, so it has types, rdf:value inside rdf:value,
and mixtures that have to be refused. The model follows ISO 16684-1, README.md and NOTES.md.
"""
import random
import re
from collections import namedtuple
from xml.etree import ElementTree

from plumbing import RDF_URI, rounds_or, run, sidecar

RDF = f"{{{RDF_URI}}}"
LANG = "{http://www.w3.org/XML/1998/namespace}lang"
TYPE, VALUE = RDF + "type", RDF + "value"

# Two nodes are equal if they say the same.
Node = namedtuple("Node", "kind content language qualifiers", defaults=[None, ()])


class Refused(Exception):
    pass


def need(condition):
    if not condition:
        raise Refused


def attribute(name, value):
    if name == RDF + "resource":
        return VALUE, Node("uri", value)
    return name, Node("uri" if name == TYPE else "text", value)


def children(element):
    return [(child.tag, node(child)) for child in element]


def resource(properties):
    named = dict(properties)
    need(len(named) == len(properties))
    value = named.pop(VALUE, None)
    if value is None:
        return Node("structure", tuple(sorted(named.items())))
    need(not value.qualifiers)
    if value.kind == "structure" and TYPE in named and TYPE not in dict(value.content):
        value = value._replace(content=tuple(sorted([*value.content, (TYPE, named.pop(TYPE))])))
    return value._replace(qualifiers=tuple(sorted(named.items())))


def array(element):
    items = [node(item) for item in element]
    if element.tag == RDF + "Bag":
        items.sort(key=repr)
    elif element.tag == RDF + "Alt" and items:
        are_translations = all(item.kind == "text" and item.language for item in items)
        tags = [item.language for item in items]
        default = items.pop(tags.index("x-default") if "x-default" in tags else 0)
        if are_translations:
            items.sort(key=lambda item: item.language)
        items.insert(0, default)
    return Node(element.tag, tuple(items))


def nested(element):
    if element.tag in (RDF + "Bag", RDF + "Seq", RDF + "Alt"):
        return array(element)
    properties = [attribute(*each) for each in element.items()] + children(element)
    if element.tag != RDF + "Description":
        properties.append(attribute(TYPE, element.tag[1:].replace("}", "")))
    return resource(properties)


def customary(tag):
    """After the first part and before any of one letter, a region is US and a script is Latn."""
    if not re.fullmatch("[A-Za-z0-9_-]*", tag):
        return tag
    parts = re.split("([-_])", tag.lower())
    for at in range(2, len(parts), 2):
        if all(len(earlier) != 1 for earlier in parts[:at:2]):
            part = parts[at]
            parts[at] = {2: part.upper(), 4: part.capitalize()}.get(len(part), part)
    return "".join(parts)


def node(element):
    attributes = [attribute(name, value) for name, value in element.items() if name != LANG]
    if element.get(RDF + "parseType"):
        found = resource(children(element))
    elif len(element):
        found = nested(element[0])
    else:
        found = resource(attributes) if attributes else Node("text", element.text or "")
    if element.get(LANG) is None:
        return found
    language = customary(element.get(LANG))
    need(found.language in (None, language))
    return found._replace(language=language)


def says(xml):
    return resource(children(next(ElementTree.fromstring(xml).iter(RDF + "Description"))))


rng = random.Random(16684)
NAMES = ["e:a", "e:b", "rdf:type", "rdf:value"]
TAGS = ["en", "EN", "de", "x-default", "", "", "en_us", "EN_US", "en-us", "X_DEFAULT", "en_us.A"]


def any_attributes(names):
    chosen = rng.sample(names, rng.choice([0, 0, 1, 1, 2]))
    return "".join(f" {name}='{rng.choice(['', 'u', 'urn:eT'])}'" for name in chosen)


def any_children(levels):
    names = rng.choices(NAMES + ["rdf:value"], k=rng.randrange(3))
    return "".join(any_property(name, levels - 1) for name in names)


def any_property(name, levels):
    language = rng.choice([None, rng.choice(TAGS)])
    attributes, content = "" if language is None else f" xml:lang='{language}'", ""
    form = rng.randrange(7 if levels > 0 else 3)
    if form < 2:
        content = rng.choice(["", "u", " "])
    elif form == 2:
        attributes += any_attributes(NAMES + ["rdf:resource"])
    elif form == 3:
        attributes += " rdf:parseType='Resource'"
        content = any_children(levels)
    elif form < 6:
        tag = rng.choice(["rdf:Description", "e:T"])
        content = f"<{tag}{any_attributes(NAMES)}>{any_children(levels)}</{tag}>"
    else:
        tag = rng.choice(["rdf:Bag", "rdf:Seq", "rdf:Alt"])
        items = "".join(any_property("rdf:li", levels - 1) for _ in range(rng.randrange(4)))
        content = f"<{tag}>{items}</{tag}>"
    return f"<{name}{attributes}>{content}</{name}>"


rounds = rounds_or(4000)
forms, refused = {}, 0
for _ in range(rounds):
    xml = sidecar(any_property(rng.choice(["e:a", "e:a", "rdf:type"]), rng.randrange(1, 5)))
    result = run(stdin=xml)
    try:
        says(xml)
    except Refused:
        assert result.returncode == 1 and not result.stdout, (xml, result)
        refused += 1
        continue
    # An empty tag can get a sidecar refused. Otherwise, it says what it would without one.
    meaning = says(xml.replace(b" xml:lang=''", b""))
    assert result.returncode == 0 and says(result.stdout) == meaning, (xml, result)
    assert forms.setdefault(meaning, result.stdout) == result.stdout, (xml, forms[meaning])
assert rounds // 20 < refused < rounds // 2, refused
