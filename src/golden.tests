// Archives store canonical files and compare them with new ones, so those bytes must never change.
// If one of these fails, mend the code and not the file.
import ./normalize { normalize }
import ./rdf
import ./source
import ./spellings

const stored_files = embed "../golden/"

test "a stored canonical file keeps its bytes" {
  expect stored_files.size == 4
  for (_, stored) in stored_files { expect normalize(stored).bytes == stored }
}

test "every spelling of a stored file, in any order, has that file's bytes" (seed: u64) {
  for (_, stored) in stored_files {
    packet = rdf.parse(source.decode(stored))
    expect normalize(spellings.spell(packet, seed)).bytes == stored
  }
}
