# Notes

## Open questions about the spec
None.

## Rules that must always hold
1. Two sidecars that say the same thing come out as the same bytes, however they were spelled.
2. Running it on its own output changes nothing.
3. Nothing that my sidecar says is lost or altered, even in a namespace that the tool doesn't know.
4. An ordered list, such as the creators, stays in my order.
5. Every translation of a caption stays with its language tag, and the default comes first.
6. What the tool can't represent, it refuses, and tells me the line and column.
7. A refusal or a failed save never damages a file.
8. A run in place doesn't undo an edit that another program saves while it's at work.
9. With nothing ignored, two accepted sidecars show no difference exactly when their canonical forms
   are the same bytes.
10. Ignoring one property never hides a difference in another.
11. Comparing changes no file.
12. A new customary prefix changes only prefixes, and only in sidecars that use its namespace. Any
    other sidecar is normalized to the same bytes as before.
13. A difference in `rdf:about` is reported unless `--ignore` names exactly that.
14. Two folders never exit with 0 if a subfolder of either, linked or not, went unsearched.
15. Within one pair's lines, two different names are never written the same way.

## Other rules that a user would notice
- No schema is applied. `True` and `true`, two forms of a date, a text and a URI, or a text and an
  array of one text are different values. Unicode isn't normalized, and white space isn't trimmed.
- Namespace URIs are compared exactly. Adding an unfamiliar one can renumber the `nsN` prefixes.
- With no `x-default`, the first item is the default. So two such captions that begin with different
  languages don't match.
- The other translations are sorted by tag, so their order can't rank them. Those that share a tag
  are all kept, in the order that they had.
- A structure's `rdf:type` is a field, even if it was written as a qualifier or a typed node. It
  stays a qualifier on any other value, or on a structure that has that field already.
- A tag is sorted, and compared with its `rdf:value`'s, in its customary case.
- `xml:lang` belongs to the property or item that has it, and isn't inherited. On `rdf:value` it
  moves to the property. On `rdf:RDF`, `rdf:Description` or an array's own element, it's refused,
  even if it's empty.
- A property and its `rdf:value` that both have a tag are refused if the tags differ, even if one of
  them is empty.
- The `x:xmpmeta` wrapper is optional. The early `x:xapmeta`, and `about` with no namespace, are
  accepted. A wrapper's attributes other than the toolkit's name are refused.
- Descriptions are merged. An empty or missing `rdf:about` agrees with any other, and two different
  ones are refused.
- A property, field or qualifier that's given twice is refused, even with the same value.
- RDF that XMP leaves out is refused: `rdf:ID`, `rdf:nodeID`, `rdf:datatype`, `rdf:_1`, a `parseType`
  other than `Resource`, a typed node at the top level, and qualifiers inside `rdf:value`. So are a
  name with no namespace, text among elements, `xml:base` and `xml:space`.
- A DOCTYPE, XML 1.1 and any declared encoding but UTF-8 are refused. A byte-order mark is accepted.
  Only the XML declaration counts: an `encoding` in `<?xpacket?>` is ignored.
- Values that are nested more than 256 deep are refused, so that the stack can't run out.
- A name whose namespace URI has more than 1,000 bytes is refused, so that a small file can't fill
  the memory. A declaration that no name uses may be any length.
- Only one problem is reported, and one with the encoding or the XML goes before one with the RDF.
  Its column counts characters, and a tab is one.
- The result is printed unless `--output` is given.
- A run is in place if FILE and `--output` name one file, directly or through symbolic links. Any
  other output is simply replaced, even the file that standard input comes from.
- Editors take no lock, so rule 8 misses an edit in the instant between the last look at the file
  and the rename that replaces it.
- A file that's saved while it's read is read again. That misses a change which keeps the file's
  size and modification time.
- A save keeps the file's permissions. Other hard links to it keep the old contents.
- In a report, the URI in `{URI}name` is escaped like any other. `--ignore` takes a URI as it is,
  with no escapes, up to the last `}`.
- `--ignore` needs an XML name or `*` after the namespace. An empty URI and the prefix `xml` are
  refused. A NAME that neither sidecar has is accepted.
- In `--ignore`, `MicrosoftPhoto` covers both of its URIs, and `{URI}name` just the one that's given.
- A sidecar with two different `rdf:about`s is refused even under `--ignore rdf:about`.
- In a folder, a broken link, a pipe or a device whose name ends in `.xmp` counts as a file. It's
  skipped if its name begins with `._`, and is otherwise unreadable if it's paired.
- In a report, a file name's byte that isn't UTF-8 is written like `\xff`.
- A link to a file is followed even if it leads out of OLD or NEW, apart from README.md's limit on
  `..` next to a backslash. Spaces beside or between those dots don't lift the limit.
- Under that limit, a link leads out if any step of it does, even if it comes back or is broken.
  An absolute one has to begin with the folder's real path, or with an absolute OLD or NEW as given.
- A name in a folder that can't even be looked up is reported as unreadable, whatever its ending and
  even if it's unpaired, since it may be a folder. So is a link that leads into a closed folder.
- A comparison stops with 3 as soon as its report can't be written, even if that's because the reader
  of a pipe has gone. An empty report is never written, so it can't fail.
