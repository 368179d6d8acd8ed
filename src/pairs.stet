// Sorts out which of several reports agree with each other.

// Returns the value of each key whose pairs all give the same one.
pub fn undisputed<K: Key + Copy + Owned, V: Equal + Copy + Owned>(pairs: [(K, V)]) -> Map<K, V> {
  claim every key, value in result { pairs.has((key, value)) }
  claim every pair in pairs { not result.has(pair.0) or result.get(pair.0) == pair.1 }
  claim every pair in pairs {
    result.has(pair.0) or any other in pairs { other.0 == pair.0 and other.1 != pair.1 }
  }

  var agreed = Map<K, V>()
  for (key, value) in pairs { agreed[key] = value }
  for (key, value) in pairs {
    if agreed.get(key) is some(kept) and kept != value { agreed.swap_remove(key) }
  }

  agreed
}

test "a key is kept if it's repeated, and dropped if it's ever contradicted" {
  pairs = [(1, 10), (2, 20), (1, 10), (2, 21), (2, 20), (3, 10)]
  expect undisputed(pairs) == Map.of_pairs([(1, 10), (3, 10)])
}
