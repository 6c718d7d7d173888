// The checks that keep two items from sharing a key. An edit and the call that asks about it first
// make the same check, so they can't disagree.

part of keyed

// Makes the checks of a drop that don't depend on the pins.
fn KeyedList.check_range_and_key(self, position: Int, key: K)
    fails PositionProblem | KeyProblem<K> {
  if not 0 <= position <= @size() { fail PositionProblem.no_such_position(position) }
  if @has_key(key) { fail KeyProblem<K>.duplicate_key(key) }
}

// Returns the keys of these entries. It fails at the first that's repeated, or that a pin has.
fn distinct_keys<K: Key + Copy + Owned, T: Owned>(
  entries: [Entry<K, T>],
  pinned_keys: Map<K, Mark>,
) -> Set<K> fails KeyProblem<K> {
  claim succeeds == can_be_free(entries, pinned_keys)
  claim if fails {
    fails :duplicate_key(named) and is_first_clash(named, entries, pinned_keys)
  }

  claim if succeeds { are_keys_of(result, entries) }
  claim if succeeds {
    every key: K { not (result.has(key) and pinned_keys.has(key)) }
  }

  var keys = Set<K>()
  for at, entry in entries {
    invariant are_keys_of(keys, entries[..at])
    invariant entries[..at].all_distinct(other => other.key)

    if pinned_keys.has(entry.key) or not keys.put(entry.key) { fail :duplicate_key(entry.key) }
  }

  keys
}
