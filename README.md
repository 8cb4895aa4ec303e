# xmpnorm

Rewrites an XMP sidecar (ISO 16684-1) in one canonical form. Files that say the same thing come out
as the same bytes, whichever editor wrote them, so `cmp` and `diff` can compare them. It handles
simple values, structures, qualifiers, and ordered, unordered and alternative arrays, in any
namespace. It reads UTF-8 sidecars, and not metadata inside images.

## Running it

    stet release -o out/xmpnorm                    # builds it

    out/xmpnorm examples/studio.xmp                # prints the canonical form
    out/xmpnorm < examples/catalog.xmp | cmp - examples/canonical.xmp
    out/xmpnorm examples/studio.xmp -o /tmp/a.xmp  # saves it, all or nothing
    out/xmpnorm /tmp/a.xmp -o /tmp/a.xmp           # in place

examples/studio.xmp and examples/catalog.xmp spell the same facts in different ways, and both become
examples/canonical.xmp. What can't be represented is refused with its line and column:

    $ sed 's/<arc:plate/& rdf:ID="p1"/' examples/studio.xmp | out/xmpnorm
    xmpnorm: <stdin>:9:15: XMP can't represent rdf:ID here

The exit code is 1 for a refusal, 2 for a wrong option or a file that can't be read, and 3 if the
result can't be written.

## The canonical form

- It's UTF-8 with LF line endings and two-space indentation. One `rdf:Description`, inside
  `x:xmpmeta` and `rdf:RDF`, holds every property as an element.
- Properties, fields and qualifiers are sorted by namespace URI and then by name.
- Well-known namespaces get their customary prefixes, such as `dc` (src/prefixes.stet lists them).
  Others get `ns1`, `ns2` and so on, in the order of their URIs.
- An `rdf:Seq` keeps its order. An `rdf:Bag` is sorted, and keeps its repeats.
- In an `rdf:Alt`, the `x-default` item goes first, and if there's none, the first item stays first.
  The rest are sorted by language tag if all items are tagged texts, and otherwise keep their order.
- Language tags get their customary case, as in `fr-FR`. Values are kept character for character.
- Comments, processing instructions such as `<?xpacket?>`, padding, unused namespace declarations
  and the editor's `x:xmptk` stamp are dropped.

NOTES.md has the finer rules.

## What's proved, checked and tested

**Proved:**
- Once a sidecar has been read, putting it in order loses no text or URI, repeats none, and parts
  none from its language tag, at any depth.
- Sorting a list of properties only rearranges them, and gives the same list whatever order they
  came in.
- Sorting an array only rearranges its items. An ordered array stays as it was. An alternative array
  begins with its first `x-default` item, or else with the item that it began with.
- The command only saves or prints a result once the sidecar has been accepted.

**Checked on every run:** the result is read back, and has to say exactly what the input was read to
say, so a second pass changes nothing. If it didn't, the program would stop with exit code 101
before it wrote anything.

**Only tested:**
- Reading XML and RDF correctly, and each refusal and its location. Damaged files are also compared
  with expat, another XML parser.
- That equivalent spellings give identical bytes, that every nested list goes through those sorts,
  and that each value stays under its own property. Generated sidecars are spelled in random ways,
  and compared with a slow model.
- That a save leaves the old file or the new one, under simulated kills, power cuts and disk faults.
- Size. The whole file is held in memory. One with 100,000 properties takes about a second.
