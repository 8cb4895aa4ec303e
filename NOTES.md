# Notes

## Open questions about the spec
- **Which caption is the default when none is tagged `x-default`?** XMP takes the first, so it stays
  first. Two such files that begin with different languages therefore don't match.
- **Does the order of the other translations matter?** We take it that it doesn't, and sort them by
  language tag. If an archive uses that order to rank them, it is lost.
- **Does "rewrites" mean in place?** We print the result, and only replace a file that `--output`
  names.

## Rules that must always hold
1. Two sidecars that say the same thing come out as the same bytes, however they were spelled.
2. Running it on its own output changes nothing.
3. Nothing that my sidecar says is lost or altered, even in a namespace that the tool doesn't know.
4. An ordered list, such as the creators, stays in my order.
5. Every translation of a caption stays with its language tag, and the default comes first.
6. What the tool can't represent, it refuses, and tells me the line and column.
7. A refusal or a failed save never damages a file.
