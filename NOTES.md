# Notes

## Rules that must always hold
1. Two sidecars that say the same thing come out as the same bytes, however they were spelled.
2. Running it on its own output changes nothing.
3. Nothing that my sidecar says is lost or altered, even in a namespace that the tool doesn't know.
4. An ordered list, such as the creators, stays in my order.
5. Every translation of a caption stays with its language tag, and the default comes first.
6. What the tool can't represent, it refuses, and tells me the line and column.
7. A refusal or a failed save never damages a file.
8. A run in place doesn't undo an edit that another program saves while it's at work.
9. A new customary prefix changes only prefixes, and only in sidecars that use its namespace.
10. Comparing changes no file.
11. With nothing ignored, two accepted sidecars show no difference exactly when their canonical
    forms are the same bytes.
12. `--ignore` hides a difference only in a property that it covers, or in `rdf:about` if it names
    exactly that.
13. Within one pair's lines, two different names are never written the same way.
14. Two folders never exit with 0 if a subfolder of either, linked or not, went unsearched.

## Other rules that a user would notice

### What counts as the same
- No schema is applied. `True` and `true`, two forms of a date, a text and a URI, or a text and an
  array of one text are different values.
- Namespace URIs are compared exactly.
- Translations are sorted by their tags in customary case. Those that share a tag keep their order.
- An `xml:lang` on `rdf:value` moves to the property. If both have one, they have to be the same in
  customary case, even if one is empty, or else the sidecar is refused.
- A structure's `rdf:type` is a field, even if it was written as a qualifier or a typed node. It
  stays a qualifier on any other value, or on a structure that has that field already.
- Descriptions are merged. An empty or missing `rdf:about` agrees with any other. Two different ones
  are refused, even under `--ignore rdf:about`.
- The `x:xmpmeta` wrapper is optional. The early `x:xapmeta`, and `about` with no namespace, are
  accepted.

### What's refused
- A DOCTYPE, XML 1.1 and any declared encoding but UTF-8 are refused. Only the XML declaration
  counts: an `encoding` in `<?xpacket?>` is ignored.
- RDF that XMP leaves out is refused: `rdf:ID`, `rdf:nodeID`, `rdf:datatype`, `rdf:_1`, a `parseType`
  other than `Resource`, a typed node at the top level, and qualifiers inside `rdf:value`. So are a
  name with no namespace, text among elements, `xml:base`, `xml:space`, and any attribute of the
  wrapper but the toolkit's name.
- An `xml:lang` on `rdf:RDF`, `rdf:Description` or an array's own element is refused, even if it's
  empty.
- A property, field or qualifier that's given twice is refused, even with the same value.
- Values that are nested more than 256 deep are refused, so that the stack can't run out.
- A name whose namespace URI has more than 1,000 bytes is refused, so that a small file can't fill
  the memory. A declaration that no name uses may be any length.
- Only one problem is reported, and one with the encoding or the XML goes before one with the RDF.
  Its column counts characters, and a tab is one.

### Reading and saving
- A file that's saved while it's read is read again. That misses a change which keeps the file's
  size and modification time.
- Editors take no lock, so rule 8 misses an edit in the instant between the last look at the file
  and the rename that replaces it.
- A save keeps the file's permissions.

### Comparing
- `--ignore` takes a URI as it is, without a report's escapes, up to the last `}`. It needs an XML
  name or `*` after the namespace, and refuses an empty URI and the prefix `xml`. A NAME that
  neither sidecar has is accepted.
- In a folder, a pipe or a device counts as a file, which is unreadable if it's paired.
- A name in a folder that can't even be looked up is reported as unreadable, whatever its ending and
  even if it's unpaired, since it may be a folder.
- In a report, a file name's byte that isn't UTF-8 is written like `\xff`.
- A comparison stops with 3 as soon as its report can't be written, even if that's because the reader
  of a pipe has gone. An empty report is never written, so it can't fail.
