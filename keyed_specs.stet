// The spec functions and lemmas of a keyed list's claims. None of them runs, and the code mustn't
// share them, or one slip would change both it and the claims that check it.

part of keyed

// --- The index of keys ---

// Whether the list has an item with just this key and these contents.
spec fn KeyedList.holds(self, entry: Entry<K, T>) -> Bool {
  (any other in @entries.free_items { identical(other, entry) })
    or any pin in @entries.pinned { identical(pin.item, entry) }
}

// Whether each of these keys belongs to just one entry, and no entry has any other.
spec fn are_keys_of<K: Key + Copy + Owned, T: Owned>(keys: Set<K>, entries: [Entry<K, T>]) -> Bool {
  every key: K {
    entries.count(entry => entry.key == key) == Int(keys.has(key))
  }
}

// Whether any of these entries has this key.
internal spec fn carries<K: Key + Owned, T: Owned>(entries: [Entry<K, T>], key: K) -> Bool {
  any entry in entries { entry.key == key }
}

proof fn no_key_is_repeated<K: Key + Copy + Owned, T: Owned>(list: KeyedList<K, T>) {
  spec free = list.entries.free_items
  spec pinned = list.entries.pinned

  claim free.all_distinct(entry => entry.key) and pinned.all_distinct(pin => pin.item.key)

  prove every later, entry in free {
    every earlier in 0..later { free[earlier].key != entry.key }
  } by {
    prove free.count(other => other.key == entry.key) <= 1
  }

  prove every later, pin in pinned {
    every earlier in 0..later { pinned[earlier].item.key != pin.item.key }
  } by {
    prove pinned.count(other => other.item.key == pin.item.key) <= 1
  }
}

// --- Clashes ---

// Whether no two entries have the same key, and none has a pinned item's.
spec fn can_be_free<K: Key + Owned, T: Owned>(
  entries: [Entry<K, T>],
  pinned_keys: Map<K, Mark>,
) -> Bool {
  entries.all_distinct(entry => entry.key)
    and every entry in entries { not pinned_keys.has(entry.key) }
}

// Whether this key is the first that's repeated, or that a pinned item has.
spec fn is_first_clash<K: Key + Owned, T: Owned>(
  key: K,
  entries: [Entry<K, T>],
  pinned_keys: Map<K, Mark>,
) -> Bool {
  any at, entry in entries {
    entry.key == key
      and can_be_free(entries[..at], pinned_keys)
      and (pinned_keys.has(key) or carries(entries[..at], key))
  }
}

// --- Refresh ---

// The item of the first entry that has this key.
internal spec fn contents<K: Key + Owned, T: Owned>(entries: [Entry<K, T>], key: K) -> T? {
  entries[try entries.find_where(entry => entry.key == key)].item
}

// The first entry with each key, in order.
internal spec fn firsts<K: Key + Owned, T: Owned>(feed: [Entry<K, T>]) -> [Entry<K, T>] {
  claim every entry in result { identical(contents(feed, entry.key), some(entry.item)) }

  last = feed.last() else return []
  earlier = feed[..feed.size - 1]
  if carries(earlier, last.key) { firsts(earlier) } else { firsts(earlier) + [last] }
}

// The keys of all the other entries, in order.
spec fn repeats<K: Key + Owned, T: Owned>(feed: [Entry<K, T>]) -> [K] {
  last = feed.last() else return []
  earlier = feed[..feed.size - 1]
  if carries(earlier, last.key) { repeats(earlier) + [last.key] } else { repeats(earlier) }
}

// The pin with this item in place of its own, or as it was if there's none.
internal spec fn with_fresh_contents<K: Owned, T: Owned>(
  pin: Pinned<Entry<K, T>>,
  item: T?,
) -> Pinned<Entry<K, T>> {
  Pinned { ..pin, item: Entry { key: pin.item.key, item: item else pin.item.item } }
}

proof fn count_after_filter<Item: Exact>(
  items: [Item],
  keep: fn(Item) -> Bool,
  counts: fn(Item) -> Bool,
) {
  claim items.filter(keep).count(counts) == items.count(item => keep(item) and counts(item))
}
