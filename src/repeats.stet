// Finds what has been entered twice.

// Whether no two items have the same key.
pub spec fn are_distinct<T: Exact, K: Exact + Equal>(items: [T], key: fn(T) -> K) -> Bool {
  every i in 0..items.size {
    every j in 0..i { key(items[i]) != key(items[j]) }
  }
}

// The position of the first key that's the same as an earlier one.
pub fn find_repeat<K: Key + Copy>(keys: [K]) -> Int? {
  claim (result is none) == every i in 0..keys.size {
    every j in 0..i { keys[i] != keys[j] }
  }

  claim if result is some(at) { 0 <= at < keys.size }

  var seen = Set<K>()
  for at, key in keys {
    if not seen.add(key) { return at }
  }

  none
}
