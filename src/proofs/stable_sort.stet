// A plain stable sort for claims to use, and what decides its result.

// An insertion sort. Items whose keys tie keep their order.
pub spec fn sorted_by_key<T: Exact, K: Exact + Ordered>(items: [T], key: fn(T) -> K) -> [T] {
  opaque

  claim result.size == items.size
  claim is_permutation(result, items)

  last = items.last() else return []
  others = sorted_by_key(items[..items.size - 1], key)
  at = place_for(others, last, key)
  others[..at] + [last] + others[at..]
}

spec fn place_for<T: Exact, K: Exact + Ordered>(items: [T], new: T, key: fn(T) -> K) -> Int {
  items.find_where(item => key(new) < key(item)) else items.size
}

// Returns the index that each item of `sorted_by_key` came from.
spec fn sources<T: Exact, K: Exact + Ordered>(items: [T], key: fn(T) -> K) -> [Int] {
  claim result.size == items.size
  claim every source in result { 0 <= source < items.size }

  last = items.last() else return []
  others = sources(items[..items.size - 1], key)
  at = place_for(sorted_by_key(items[..items.size - 1], key), last, key)
  others[..at] + [items.size - 1] + others[at..]
}

pub proof fn is_in_order<T: Exact, K: Exact + Ordered>(items: [T], key: fn(T) -> K) {
  claim sorted_by_key(items, key).sorted((a, b) => key(a) < key(b))

  if items.size > 0 { is_in_order(items[..items.size - 1], key) }
}

proof fn sources_are_right<T: Exact, K: Exact + Ordered>(items: [T], key: fn(T) -> K) {
  claim is_gathered(sorted_by_key(items, key), items, sources(items, key))

  if items.size > 0 { sources_are_right(items[..items.size - 1], key) }
}

// Each item is to the right of all that have a smaller key, or the same key and a smaller index.
proof fn sources_are_stable<T: Exact, K: Exact + Ordered>(
  items: [T],
  key: fn(T) -> K,
  i: Int,
  j: Int,
) {
  require 0 <= i < j < items.size

  spec sorted = sorted_by_key(items, key)
  claim sources(items, key)[i] < sources(items, key)[j] or key(sorted[i]) < key(sorted[j])

  spec earlier = items[..items.size - 1]
  spec others = sorted_by_key(earlier, key)
  spec at = place_for(others, items[items.size - 1], key)
  if i == at {
    is_in_order(earlier, key)
    prove key(sorted[i]) < key(others[at])
    prove not (key(others[j - 1]) < key(others[at]))
  } else if j != at {
    sources_are_stable(earlier, key, if i < at { i } else { i - 1 }, if j < at { j } else { j - 1 })
  }
}

pub proof fn any_stable_sort_agrees<T: Exact, K: Exact + Ordered>(
  sorted: [T],
  items: [T],
  key: fn(T) -> K,
) {
  require sorted.sorted((a, b) => key(a) < key(b))
  require keeps_ties(sorted, items, (a, b) => key(a) < key(b))
  claim identical(sorted, sorted_by_key(items, key))

  is_in_order(items, key)
  sources_are_right(items, key)
  spec (plain, from) = (sorted_by_key(items, key), sources(items, key))
  prove every j in 0..items.size {
    every i in 0..j { from[i] < from[j] or key(plain[i]) < key(plain[j]) }
  } by {
    sources_are_stable(items, key, i, j)
  }

  keeps_ties_by_indexes(
    sorted_by_key(items, key),
    items,
    sources(items, key),
    (a, b) => key(a) < key(b),
  )
  stable_sorts_agree(sorted, sorted_by_key(items, key), items, (a, b) => key(a) < key(b))
}

pub proof fn ties_keep_their_order<T: Exact, K: Exact + Ordered>(
  items: [T],
  key: fn(T) -> K,
  tie: K,
) {
  claim identical(
    sorted_by_key(items, key).filter(item => key(item) == tie),
    items.filter(item => key(item) == tie),
  )

  if items.last() is some(last) {
    spec others = sorted_by_key(items[..items.size - 1], key)
    spec at = place_for(others, last, key)
    is_in_order(items[..items.size - 1], key)
    ties_keep_their_order(items[..items.size - 1], key, tie)
    if key(last) == tie { filter_none(others[at..], item => key(item) == tie) }
    filter_join(others[..at], others[at..], item => key(item) == tie)
  }
}

// Two lists sort the same if they have the same items for each key, in the same order.
pub proof fn ties_decide<T: Exact, K: Exact + Ordered>(a: [T], b: [T], key: fn(T) -> K) {
  claim identical(sorted_by_key(a, key), sorted_by_key(b, key)) == every item in a + b {
    identical(with_key(a, key, key(item)), with_key(b, key, key(item)))
  }

  spec (x, y) = (sorted_by_key(a, key), sorted_by_key(b, key))
  prove every item in a + b {
    identical(with_key(x, key, key(item)), with_key(a, key, key(item)))
      and identical(with_key(y, key, key(item)), with_key(b, key, key(item)))
  } by {
    ties_keep_their_order(a, key, key(item))
    ties_keep_their_order(b, key, key(item))  // The same goes for the other side.
  }

  if every item in a + b {
    identical(with_key(a, key, key(item)), with_key(b, key, key(item)))
  } {
    is_in_order(a, key)
    is_in_order(b, key)
    permutation_has_same_items(x + y, a + b)
    sorted_lists_agree(x, y, key)
  }
}

pub spec fn with_key<T: Exact, K: Exact + Ordered>(items: [T], key: fn(T) -> K, tie: K) -> [T] {
  items.filter(item => key(item) == tie)
}

proof fn sorted_lists_agree<T: Exact, K: Exact + Ordered>(a: [T], b: [T], key: fn(T) -> K) {
  require a.sorted((x, y) => key(x) < key(y)), b.sorted((x, y) => key(x) < key(y))
  require every item in a + b {
    identical(with_key(a, key, key(item)), with_key(b, key, key(item)))
  }

  claim identical(a, b)

  if a.size > 0 {
    prove identical(with_key(a, key, key((a + b)[0])), with_key(b, key, key(a[0])))
    first_with_key(a, key, key(a[0]))
    prove any item in b { key(item) == key(a[0]) }
  }

  if b.size > 0 {
    prove identical(with_key(a, key, key((a + b)[a.size])), with_key(b, key, key(b[0])))
    first_with_key(b, key, key(b[0]))
    prove any item in a { key(item) == key(b[0]) }
  }

  if a.size > 0 and b.size > 0 {
    prove key(a[0]) == key(b[0])
    prove every item in a[1..] + b[1..] {
      identical(with_key(a[1..], key, key(item)), with_key(b[1..], key, key(item)))
    } by {
      prove identical(with_key(a, key, key(item)), with_key(b, key, key(item)))
      first_with_key(b, key, key(item))
    }

    sorted_lists_agree(a[1..], b[1..], key)
  }
}

proof fn first_with_key<T: Exact, K: Exact + Ordered>(items: [T], key: fn(T) -> K, tie: K) {
  require items.size > 0
  claim identical(
    with_key(items, key, tie),
    (if key(items[0]) == tie { items[..1] } else { [] }) + with_key(items[1..], key, tie),
  )
}

pub proof fn sorting_twice<T: Exact, K: Exact + Ordered>(items: [T], key: fn(T) -> K) {
  spec once = sorted_by_key(items, key)
  claim identical(sorted_by_key(once, key), once)

  prove every item in once + items {
    identical(with_key(once, key, key(item)), with_key(items, key, key(item)))
  } by {
    ties_keep_their_order(items, key, key(item))
  }

  ties_decide(once, items, key)
}
