# Reviews

## 2027-01-06, of 507d0fe: no bug found

### What was tried, on the built program
- **Spellings.** Qualifiers, types and tags on each kind of value, odd characters and references, a
  sidecar inside another, the new prefixes, and URIs that resemble theirs.
- **Random sidecars.** Of 4,000, each one that was accepted kept its bytes in a second pass. Each was
  compared with an edited copy, and lines were printed exactly when the canonical forms differed.
- **Damage.** An example cut at every byte, and 6,000 damaged copies, gave no panic. Refusals had the
  right place after a byte-order mark, CRs and characters of several bytes.
- **Size.** Both sides of the limits on depth and on a namespace. 200,000 items, ties, attributes,
  namespaces or descriptions, a 50 MB text, a large Bag 250 deep, and two folders of 30,000 files.
  None took over 4 seconds.
- **Saving.** Through links, to streams and past a limit on file size. In place, while the file was
  rewritten, replaced or deleted. Pipes that stalled for 75 seconds, at either end.
- **Comparing.** Odd NAMEs and URIs in `--ignore`. Odd file names, one folder inside the other, link
  loops, broken links, pipes, devices and a path that's too long to open.

### Gaps for the owner to decide
Each is as README.md or NOTES.md describes, so none is a bug. But each could hurt a user.
1. **Two ways of rewriting a file lose another program's edit.** I saved an edit to a large `w.xmp`
   during `xmpnorm -o w.xmp < w.xmp`. The run overwrote it and exited with 0. So did a run whose FILE
   was a hard link to `w.xmp`. `xmpnorm w.xmp -o w.xmp` keeps the edit and exits with 3. You've
   accepted this limit, but only NOTES.md gives it. Should "Running it" warn of it?
2. **A linked subfolder is skipped without a word.** If `old/s` and `new/s` link to folders whose
   sidecars differ, `xmpnorm old --compare new` prints nothing and exits with 0, as if all matched.
   Should it say what it skipped?
3. **Other XML readers may see a language change.** They inherit `xml:lang`, and this tool doesn't.
   Under a property tagged `fr`, `<rdf:li xml:lang="">b</rdf:li>` loses its empty tag, so they'd now
   take it for French. A tag that moves from `rdf:value` to its property covers the untagged
   qualifiers in the same way. Does that matter for files that are rewritten in place?
4. **One untagged version makes a caption's order count.** A title with an untagged default and then
   `fr`, `de` doesn't match the same title with `de`, `fr`. The comparison prints four lines, though
   no translation changed. Should those be sorted too?
5. **MicrosoftPhoto's two URIs give a difference that can't be seen.** A rating of 1 under each gives
   `- MicrosoftPhoto:Rating = "1"` and `+ MicrosoftPhoto:Rating = "1"`. NOTES.md already asks about it.
