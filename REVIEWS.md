# Reviews

## 2027-01-06, of 507d0fe: no bug found

### What was tried, on the built program
- **Spellings.** Qualifiers, types and tags on each kind of value, odd characters and references, a
  sidecar inside another, the new prefixes, and URIs that resemble theirs.
- **Random sidecars.** Of 4,000, each one that was accepted kept its bytes in a second pass. Each was
  compared with an edited copy, and lines were printed exactly when the canonical forms differed.
- **Damage.** An example cut at every byte, and 6,000 damaged copies, gave no panic. Refusals had the
  right place after a byte-order mark, CRs and characters of several bytes.
- **Size.** Both sides of the limits on depth and on a namespace. 200,000 items, ties, attributes,
  namespaces or descriptions, a 50 MB text, a large Bag 250 deep, and two folders of 30,000 files.
  None took over 4 seconds.
- **Saving.** Through links, to streams and past a limit on file size. In place, while the file was
  rewritten, replaced or deleted. Pipes that stalled for 75 seconds, at either end.
- **Comparing.** Odd NAMEs and URIs in `--ignore`. Odd file names, one folder inside the other, link
  loops, broken links, pipes, devices and a path that's too long to open.

### Gaps for the owner to decide
Each is as README.md or NOTES.md describes, so none is a bug. But each could hurt a user.
1. **Two ways of rewriting a file lose another program's edit.** I saved an edit to a large `w.xmp`
   during `xmpnorm -o w.xmp < w.xmp`. The run overwrote it and exited with 0. So did a run whose FILE
   was a hard link to `w.xmp`. `xmpnorm w.xmp -o w.xmp` keeps the edit and exits with 3. You've
   accepted this limit, but only NOTES.md gives it. Should "Running it" warn of it?
2. **A linked subfolder is skipped without a word.** If `old/s` and `new/s` link to folders whose
   sidecars differ, `xmpnorm old --compare new` prints nothing and exits with 0, as if all matched.
   Should it say what it skipped?
3. **Other XML readers may see a language change.** They inherit `xml:lang`, and this tool doesn't.
   Under a property tagged `fr`, `<rdf:li xml:lang="">b</rdf:li>` loses its empty tag, so they'd now
   take it for French. A tag that moves from `rdf:value` to its property covers the untagged
   qualifiers in the same way. Does that matter for files that are rewritten in place?
4. **One untagged version makes a caption's order count.** A title with an untagged default and then
   `fr`, `de` doesn't match the same title with `de`, `fr`. The comparison prints four lines, though
   no translation changed. Should those be sorted too?
5. **MicrosoftPhoto's two URIs give a difference that can't be seen.** A rating of 1 under each gives
   `- MicrosoftPhoto:Rating = "1"` and `+ MicrosoftPhoto:Rating = "1"`. NOTES.md already asks about it.

## 2027-01-06, of 6d4037e: one minor bug

### Bug: in a folder, a link isn't followed if its path has `..\` in it
Input, where `t.xmp` is any valid sidecar:

    mkdir old new
    ln -s ../t.xmp 'old/..\a.xmp'
    cp t.xmp 'new/..\a.xmp'
    xmpnorm old --compare new

- **The right answer** is no output and exit code 0. The files match, and NOTES.md says that "a link
  to a file is followed even if it leads out of its folder". Naming the two files directly gives 0.
- **The program** exits with 2, and says `"old/..\x5ca.xmp": access is denied` of a readable file.
  Before that, it prints a paragraph that tells the user to edit package.stet.
- It does the same for links named `a..\b.xmp` and `a\..\b.xmp`, and for a link `a.xmp` in a subfolder
  `etc..\b`, even to a file inside OLD. Links named `a\b.xmp` and `a..b.xmp` work. Such names are
  rare, nothing is lost, and the failure is reported.

### What was tried, on the built program, where the last review didn't look
- **Permissions.** Files that can't be read or written, folders that can't be listed, entered or
  written, and a working folder under a closed one. Also locked files, and extended attributes.
- **Paths and options.** `.`, `..` and stray slashes, names of 255 bytes, names that look like options
  or aren't UTF-8, and empty, repeated or mistyped options.
- **Streams.** Closed, non-blocking and appending ones, a socket, a terminal, and input that comes a
  byte at a time. All of 6,000 refusals reached a slow reader, with only 32 descriptors allowed.
- **Interruptions.** Signals while reading and comparing. Ctrl-C and a kill during a save, and then a
  rerun. 200 files saved in one folder at once. Files removed, cut or replaced during a comparison.
- **Known answers.** 3,000 random sets of facts, with names and texts that resemble RDF's own, were
  each spelled twice with misleading prefixes. Both spellings gave the same bytes, in which expat
  found exactly those names, values, tags, kinds and orders.
- **Limits.** Character references that overflow, four kinds of nesting at their deepest with a small
  stack limit, 2,000,000 comments, and very long names and CDATA. A 300 MB file took 4 seconds and
  1.8 GB in place.

### More gaps for the owner to decide
None breaks a rule in SPEC.md, README.md or NOTES.md, but each could hurt a user.

6. **A repeated `--compare` drops all but the last.** `xmpnorm t.xmp --compare u.xmp --compare t.xmp`
   prints nothing and exits with 0, though `u.xmp` differs. `-o a -o b` likewise writes only `b`.
   Should a repeat be refused?
7. **A run in place replaces a file that's already canonical.** The bytes stay the same, but the file
   gets a new modification time and is parted from its hard links. So a nightly pass makes every
   sidecar look edited to a backup. A read-only one exits with 3. Should it be left alone?
8. **A Mac's `._a.xmp` files count as sidecars.** Two identical folders that have them print refusals
   and exit with 1. So do two that differ, so the exit code no longer tells. Should they be skipped?
9. **The two ways to encode an accent look alike in a report.** `Amélie` with `é`, and with `e` and a
   combining accent, gives a `-` and a `+` line that look the same. As file names, they give
   `only in old` and `only in new`, and their facts aren't compared. Zero-width spaces and direction
   marks are printed raw too. Should a report escape such characters?
10. **An unreadable file's path is cut at 1,000 bytes,** so the message may leave out which file it
    was. A refused file's path is printed whole.
