const stored: [u8] = embed "../golden/prefixes.xmp"

// golden.tests notices an entry that's changed or removed, and this notices one that's added.
test "each customary prefix is in a stored file" {
  for namespace, prefix in customary { expect stored.contains(" xmlns:{prefix}=\"{namespace}\"") }
}
