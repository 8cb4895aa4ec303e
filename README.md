# xmpnorm

Photo archives keep a picture's captions, names and rights in a sidecar, which is a small XMP file
(ISO 16684-1) that's stored beside the picture. Different editors write the same facts in different
ways, so two sidecars can look unlike each other and still say the same thing.

xmpnorm rewrites a sidecar in one canonical form. Files that say the same thing come out as the same
bytes, so `cmp` and `diff` can compare them. It can also compare two sidecars or two folders itself,
and say which facts differ.

It handles simple values, structures, qualifiers and arrays, in any namespace. An array is ordered
(a Seq), unordered (a Bag), or a choice of alternatives such as translations (an Alt). It reads
sidecars in UTF-8, and doesn't read the metadata inside images.

## Running it

Build the program, and give it a sidecar. Run these commands from the project's top folder.

```sh
stet release -o out/xmpnorm

cat > /tmp/portrait.xmp <<'END'
<rdf:RDF xmlns:rdf="http://www.w3.org/1999/02/22-rdf-syntax-ns#">
 <rdf:Description xmlns:d="http://purl.org/dc/elements/1.1/"
   xmlns:arc="https://archive.example/portraits/" arc:plate="G-1042">
  <d:title><rdf:Alt>
   <rdf:li xml:lang="FR-fr">Femme assise</rdf:li>
   <rdf:li xml:lang="x-default">Seated woman</rdf:li>
  </rdf:Alt></d:title>
  <d:subject><rdf:Bag><rdf:li>studio</rdf:li><rdf:li>portrait</rdf:li></rdf:Bag></d:subject>
 </rdf:Description>
</rdf:RDF>
END

out/xmpnorm /tmp/portrait.xmp
```

The last command prints the canonical form.

```xml
<?xml version="1.0" encoding="UTF-8"?>
<x:xmpmeta xmlns:x="adobe:ns:meta/">
  <rdf:RDF xmlns:rdf="http://www.w3.org/1999/02/22-rdf-syntax-ns#">
    <rdf:Description rdf:about=""
        xmlns:dc="http://purl.org/dc/elements/1.1/"
        xmlns:ns1="https://archive.example/portraits/">
      <dc:subject>
        <rdf:Bag>
          <rdf:li>portrait</rdf:li>
          <rdf:li>studio</rdf:li>
        </rdf:Bag>
      </dc:subject>
      <dc:title>
        <rdf:Alt>
          <rdf:li xml:lang="x-default">Seated woman</rdf:li>
          <rdf:li xml:lang="fr-FR">Femme assise</rdf:li>
        </rdf:Alt>
      </dc:title>
      <ns1:plate>G-1042</ns1:plate>
    </rdf:Description>
  </rdf:RDF>
</x:xmpmeta>
```

The properties and the subjects are now sorted, and the default title comes first. The attribute has
become an element, and each namespace has a prefix that doesn't depend on the editor.

To save the result and not print it, give `--output`, or `-o` for short. A save is all or nothing.
The output may be the input itself, which is called a run in place.

    out/xmpnorm /tmp/portrait.xmp -o /tmp/normalized.xmp
    out/xmpnorm /tmp/portrait.xmp -o /tmp/portrait.xmp

With no file, or with `-`, it reads standard input. examples/studio.xmp and examples/catalog.xmp
spell the same facts in different ways, and both become examples/canonical.xmp.

    out/xmpnorm < examples/catalog.xmp | cmp - examples/canonical.xmp

What can't be represented is refused with its line and column.

    $ sed 's/<arc:plate/& rdf:ID="p1"/' examples/studio.xmp | out/xmpnorm
    xmpnorm: <stdin>:9:15: XMP can't represent rdf:ID here

The exit code is 1 for a refusal, 2 for a wrong option or a file that can't be read, and 3 if the
result can't be written. A run in place also exits with 3, and leaves the file alone, if another
program has changed it since it was read. `--output` or `--compare` given twice is a wrong option,
even with the same value.

## Comparing

`xmpnorm OLD --compare NEW` prints how two canonical forms differ, and changes no file. Either side
may be `-` for standard input, which is OLD's default.

    $ sed 's/glass/film/' examples/studio.xmp | out/xmpnorm examples/catalog.xmp --compare -
    - {https://archive.example/portraits/}plate/{https://archive.example/portraits/}material = "glass"
    + {https://archive.example/portraits/}plate/{https://archive.example/portraits/}material = "film"

**Lines** begin with `-` for OLD or `+` for NEW.
- A name has its customary prefix, or else is `{URI}name`. A path adds `/name` for a field, `/?name`
  for a qualifier, and `[N]` for an item's place, from 1, in its own side's canonical form.
- `MicrosoftPhoto` has two URIs. If a pair of sidecars uses both between them, its lines write the
  one without the last slash as `{URI}name`. Any property's, field's or qualifier's name is a use,
  even if it's unchanged or ignored, but a mere declaration isn't.
- The value is `"text"`, `uri "text"`, `Struct`, `Bag`, `Seq` or `Alt`, and then any ` @tag`.
- Texts, tags, URIs and file names use the escapes `\\`, `\"`, `\n`, `\r` and `\t`. Other control
  characters are written like `\u009b`.

**Pairing.** `rdf:about` goes first. Properties, fields and qualifiers pair by name. Anything that's
unpaired is listed whole: its line, its fields or items, and its qualifiers. So are both sides of a
pair whose values differ. In any other pair, the parts are compared in that order.
- In a Seq, equal items cancel from the start, and then from the end. The rest pair in order.
- In a Bag, equal items cancel copy for copy, earliest first. If just one is left on each side, they
  pair. Otherwise OLD's are listed, and then NEW's.
- In an Alt, the defaults pair. If all items are tagged texts, the rest pair by tag, and repeats in
  turn. Otherwise the rest go as in a Seq.

**`--ignore NAME`** leaves out a top-level property, and may be repeated. NAME is `prefix:name` with
a customary prefix, or `{URI}name`. The name `*` covers a namespace, as in `--ignore 'xmpMM:*'`. A
problem inside an ignored property still gets the sidecar refused.
- `MicrosoftPhoto` stands for both of its URIs. `{URI}name` covers just that URI.
- `--ignore rdf:about`, in either form of NAME, leaves out `rdf:about`. `rdf:*` doesn't cover it.

**Two folders** are compared by their files whose names end in `.xmp`, in any case and at any depth.
Files pair by relative path, in byte order. A pair that differs prints `changed: PATH` and its
lines. An unpaired file isn't read, and prints `only in old: PATH` or `only in new: PATH`. Whatever
is refused or unreadable is reported, and the other pairs are still compared. Nothing is called
missing from an unreadable folder.

A file whose own name begins with `._`, as a Mac leaves them, is skipped. A folder with such a name
is still searched, and a file that's named on the command line is still read.

**Links.** OLD and NEW may be symbolic links themselves. Inside a folder, these rules apply.
- A link to a file is followed, even if it leads out of OLD or NEW.
- A broken link counts as a file, which is unreadable if it's paired.
- A link to a folder isn't followed. It's reported as an unreadable folder, whatever its name and
  even if it's unpaired. So is a link that leads into a closed folder, since that may hide one.
- There's one limit. If a link's path below OLD or NEW has `..` next to a backslash, as `..\a.xmp`
  and `etc..\b/a.xmp` do, it's followed only while it stays inside that folder. One that leads out
  is reported like a link to a folder, since it may be one. To compare its file, name it directly.
  - Spaces beside or between those dots don't lift the limit.
  - Such a link leads out if any step of it does, even if it comes back or is broken.
  - An absolute one has to begin with the folder's real path, or with an absolute OLD or NEW as it
    was given.

**The exit code** is the first that applies: 3 if the report can't be written, 2 if anything was
unreadable, 1 if anything was refused, 4 if anything differs or is unpaired, and otherwise 0. These
exit with 2 and compare nothing: a folder against a file, standard input twice, `--output` with
`--compare`, `--ignore` without it, and any other form of NAME.

## The canonical form

- It's UTF-8 with LF line endings and two-space indentation. One `rdf:Description`, inside
  `x:xmpmeta` and `rdf:RDF`, holds every property as an element.
- Properties, fields and qualifiers are sorted by namespace URI and then by name.
- Well-known namespaces get their customary prefixes, such as `dc` (src/prefixes.stet lists them).
  Others get `ns1`, `ns2` and so on, in the order of their URIs, so adding one may renumber them.
- `MicrosoftPhoto` is the prefix of `http://ns.microsoft.com/photo/1.0/`, with or without its last
  slash. The URI is kept as written, so those are two namespaces. In a sidecar that uses both, the
  one without the slash is numbered with the others.
- An `rdf:Seq` keeps its order. An `rdf:Bag` is sorted, and keeps its repeats.
- In an `rdf:Alt`, the `x-default` item goes first, and if there's none, the first item stays first.
  The rest are sorted by language tag if all items are tagged texts, and otherwise keep their order.
- Language tags get their customary case, as in `fr-FR` or `fr_FR`. An underscore stays an
  underscore, so those two differ, and `x_default` doesn't mark the default. An empty tag means no
  language, and is dropped.
- A tag with any character but ASCII letters, digits, hyphens and underscores is kept as written. So
  `de_DE.UTF-8` and `de_de.utf-8` don't match.
- Values are kept character for character.
- Comments, processing instructions such as `<?xpacket?>`, padding, unused namespace declarations
  and the editor's `x:xmptk` stamp are dropped.

NOTES.md has the finer rules.

**If you keep normalized files to compare byte for byte,** normalize the older ones again. Earlier
versions numbered the namespaces that now get `acdsee`, `crd`, `darktable`, `digiKam`,
`MicrosoftPhoto`, `MP`, `MPReg` and `MPRI`. A file that uses any of them gets the new prefixes when
it's normalized again, and its other `nsN` prefixes may be renumbered. Until then, `cmp` finds it
different from a fresh result, though `--compare` doesn't. Only prefixes change, and a file that uses
none of these namespaces keeps its bytes.

## Limits

- **Only a run in place keeps another program's edit.** That's when FILE and `--output` name one
  file, directly or through symbolic links. `xmpnorm -o a.xmp < a.xmp` overwrites an edit that's
  saved meanwhile, and so does a run whose FILE is another hard link to the output.
- **Language tags aren't inherited.** Each belongs to just the property or item that has it. Other
  XML readers do inherit them, so they may see a language change where an empty tag is dropped, or a
  tag moves from `rdf:value` to its property.
- **An untagged version leaves translations unsorted.** So their order counts in that caption.
- **A save replaces even a canonical file.** It gets a new modification time, and is parted from its
  other hard links, which keep the old contents.
- **Differently encoded texts and file names can look alike.** `é` differs from `e` with a combining
  accent, though a report shows them the same way. Files named in those two ways don't pair.
- **A very long path may be cut in a message,** which then may not show which file it's about.

## What's proved, and what's only tested

A sidecar goes through six steps. It's decoded, read as XML, read as RDF, put in order, laid out and
written. What's proved holds for every input, and what's only tested holds for those that were tried.

### Proved

The proofs don't cover the XML reader or the layout. They say nothing about a run that runs out of
memory, and only the one about a second pass rules out a panic.

- **Decoding** a file that's accepted drops a leading byte-order mark, turns each line ending into
  LF, and changes nothing else.
- **Reading RDF drops no value** that the XML reader found in a file that's accepted. It keeps
  `rdf:about`, each copy of each text that isn't blank, and each copy of each attribute's value
  apart from `rdf:parseType`, `x:xmptk` and `x:xaptk`. It keeps each language tag that isn't empty
  at least once, apart from its case.
- **The step that chooses a tag's case** gives the same result for two tags of ASCII letters, digits,
  hyphens and underscores that differ only by case. It leaves any other tag as it is.
- **Ordering loses nothing.** At any depth, each value stays under its own property with its own
  language tag and qualifiers. Each array keeps its kind and its items, even if it has none. An
  ordered array keeps its order, and an alternative array begins with its default.
- **Ordering leaves no trace.** Two sidecars that have been read are put in the same order if they
  say the same thing, and only then. So the order of properties and of a Bag's items makes no
  difference. Nor does that of translations with different tags, unless it picks the default or one
  of the versions isn't a tagged text. src/meaning.stet defines "say the same", and
  src/proofs/canonical.stet gives the exact order.
- **Normalizing** writes only once the sidecar has been accepted. What it prints or hands to the
  save is exactly the normalized input, once, and it goes to the place that the command line names.
  A run that it recognizes as in place only asks for a save on condition that the file still holds
  what was read.
- **Comparing changes no file.**
- **The step that finds differences,** given two accepted sidecars with nothing ignored, finds none
  if their canonical forms are the same bytes, and finds at least one otherwise.
- **The step that ignores** drops just the top-level properties that it's given, by their namespace
  and name, or their namespace and `*`. It drops `rdf:about` only if it's given exactly that name.
  If anything that's left differs, the step that finds differences finds one under that name.
- **The step that chooses a report's prefixes** never gives the same prefix to two of the namespaces
  that it's told are in use.

### Checked each time it normalizes

The result is read back, and has to be exactly what was to be written, in that order. It's then
sorted again, as a second pass would, and has to stay the same. If either check failed, the program
would stop with exit code 101 before it wrote anything. The checks use the same reader as the input
does, so they can't see a mistake of the reader's.

Three things are proved of a result that passes these checks.
- It reads as saying what its input did, with every default first.
- It gets through a second pass without a refusal or a panic, and comes out as the same bytes.
- It has the same bytes as another result if the two inputs read as saying the same, and only then.

### Only tested

- **The XML reader** loses and alters nothing. Every character that XML allows, and damaged copies
  of the examples, are compared with expat, another XML parser. Stray attributes, text and elements
  are tried on every kind of element.
- **Equivalent spellings** are read as the same thing, and an empty tag is read as none. Generated
  sidecars are spelled in random ways, and compared with a slow model. Random mixtures of types,
  qualifiers and language tags are compared with a second one.
- **The RDF reader** adds nothing. It gives each value its own name, tag and place, and each array
  its kind. It keeps blank texts, empty arrays and structures, and a type that's given by an
  element's name. It follows `rdf:parseType`, and drops `x:xmptk` and `x:xaptk`.
- **Every tag** goes through the step that chooses its case, and that case is the customary one.
- **The right files are refused,** at the right line and column. A valid file is accepted, and
  passes the checks above.
- **Each namespace gets the right prefix,** and the numbered ones have no gaps.
- **The canonical bytes don't change between versions,** apart from the new prefixes above. The
  files in golden/ pin the layout, each customary prefix and the sort order.
- **A save leaves the old file or the new one,** under simulated kills, power cuts and disk faults.
- **A run in place is recognized,** and keeps an edit that's saved meanwhile. A file that's saved
  while it's read is taken as the old one or the new one.
- **A comparison's proved steps are given the right things:** the files and NAMEs that you asked
  for, and every namespace that the pair uses.
- **A comparison prints the right lines and exit code.** Each difference gets at least one line, and
  two different names are never written the same way. Randomly edited sidecars are compared with a
  slow model.
- **The right files in two folders are compared,** and whatever can't be read or wasn't searched is
  reported. Random trees with links are compared with a slow model.
- **Large files work,** though the whole file is held in memory. One with 100,000 properties takes
  about a second, and so does comparing two Bags of 100,000 items.

To run the proofs, use `stet prove --thorough`. To run the tests, use
`stet test --thorough --scripts`.
