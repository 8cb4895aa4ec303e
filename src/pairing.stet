// Decides which entry of an old list is compared with which entry of a new one.

// These hold positions in the two lists, from 0.
pub type Pair = both(Size, Size) | only_old(Size) | only_new(Size)

// No entry of either list is left out.
pub spec fn covers(pairs: [Pair], old_size: Int, new_size: Int) -> Bool {
  (every at in 0..old_size {
    any pair in pairs { pair is :both(i, _) | :only_old(i) and i == at }
  })
    and every at in 0..new_size {
      any pair in pairs { pair is :both(_, j) | :only_new(j) and j == at }
    }
}

pub spec fn all_are_paired(pairs: [Pair]) -> Bool {
  every pair in pairs { pair is :both(_, _) }
}

// Each entry is paired with the one at the same position.
pub spec fn is_in_step(pairs: [Pair], old_size: Int, new_size: Int) -> Bool {
  pairs.size == old_size
    and pairs.size == new_size
    and every at in 0..pairs.size { pairs[at] is :both(i, j) and i == at and j == at }
}

// Merges two sorted lists. Equal keys pair, and repeats pair in turn.
pub fn by_key<K: Ordered + Equal>(olds: [K], news: [K]) -> List<Pair> {
  claim covers(result, olds.size, news.size)
  claim every pair in result {
    if pair is :both(a, b) { a < olds.size and b < news.size and olds[a] == news[b] }
  }

  claim if all_are_paired(result) { is_in_step(result, olds.size, news.size) }
  claim if olds == news { all_are_paired(result) }

  var pairs = List<Pair>(), i = 0, j = 0
  while i < olds.size or j < news.size {
    invariant covers(pairs, i, j)
    invariant if all_are_paired(pairs) { is_in_step(pairs, i, j) }

    if i < olds.size and j < news.size and olds[i] == news[j] {
      pairs.push(:both(i, j))
      i += 1
      j += 1
    } else if j == news.size or (i < olds.size and olds[i] < news[j]) {
      pairs.push(:only_old(i))
      i += 1
    } else {
      pairs.push(:only_new(j))
      j += 1
    }
  }

  pairs
}

// Equal keys of two sorted lists cancel, and are left out. If one is left on each side, they pair.
pub fn as_bags<K: Ordered + Equal>(olds: [K], news: [K]) -> List<Pair> {
  merged = by_key(olds, news)
  removed = merged.filter(pair => pair is :only_old(_))
  added = merged.filter(pair => pair is :only_new(_))
  if removed is [:only_old(i)] and added is [:only_new(j)] { return [:both(i, j)] }
  removed + added
}

// Equal items cancel from the start and then from the end, and are left out. The rest pair in
// order.
pub fn as_sequences<T: Equal>(olds: [T], news: [T]) -> List<Pair> {
  var start = 0, old_end = olds.size, new_end = news.size
  while start < old_end and start < new_end and olds[start] == news[start] { start += 1 }
  while start < old_end and start < new_end and olds[old_end - 1] == news[new_end - 1] {
    old_end -= 1
    new_end -= 1
  }

  List.filled_by(max(old_end, new_end) - start, done => in_place(start + done, old_end, new_end))
}

fn in_place(at: Size, old_end: Size, new_end: Size) -> Pair {
  if at >= new_end { :only_old(at) } else if at >= old_end { :only_new(at) } else { :both(at, at) }
}

test "keys pair in their order, and repeats in turn" {
  expect by_key("bbd".bytes, "abde".bytes)
    == [:only_new(0), :both(0, 1), :only_old(1), :both(2, 2), :only_new(3)]
}

test "a bag's earliest copies cancel, and the old leftovers go before the new" {
  expect as_bags("bbc".bytes, "ab".bytes) == [:only_old(1), :only_old(2), :only_new(0)]
  expect as_bags("ab".bytes, "bc".bytes) == [:both(0, 1)]
  expect as_bags("abb".bytes, "abb".bytes).is_empty()
}

test "a sequence cancels from the start before the end, and no item cancels twice" {
  expect as_sequences("aa".bytes, "aaa".bytes) == [:only_new(2)]
  expect as_sequences("aba".bytes, "a".bytes) == [:only_old(1), :only_old(2)]
  expect as_sequences("abz".bytes, "acdz".bytes) == [:both(1, 1), :only_new(2)]
  expect as_sequences("ab".bytes, "ab".bytes).is_empty()
}
