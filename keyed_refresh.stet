// Refills a keyed list from a feed.

part of keyed

// The keys that a refresh added, removed and skipped. Those removed are as they were displayed, and
// the others are in the feed's order. A key is skipped once for each time that it's repeated.
pub data Refreshed<K: Owned> { added: List<K>, removed: List<K>, skipped: List<K> }

// Refills the list from a feed, as one edit. Where the feed repeats a key, the first counts. A
// pinned item takes the feed's contents, and the feed's other items become the free ones. A pin
// whose key isn't in the feed stays if it's kept, and is removed with its item if it's feed-bound.
pub fn KeyedList.refresh(edit self, take feed: List<Entry<K, T>>) -> ignorable Refreshed<K> {
  claim never panics
  claim every key: K {
    @has_key(key) == (carries(old feed, key) or (old self).mark_of(key) == :kept)
      and @mark_of(key) == if @has_key(key) { (old self).mark_of(key) } else { none }
  }

  claim identical(
    @free_items(),
    firsts(old feed).filter(entry => not (old @pinned_keys).has(entry.key)),
  )

  // Only its contents change in a pin that stays, so it has the same rank and the same news.
  claim identical(
    @entries.pinned,
    (old @entries.pinned)
      .map(pin => corrected(pin, contents(old feed, pin.item.key)))
      .filter(pin => @pinned_keys.has(pin.item.key)),
  )
  claim result.added
    == firsts(old feed).filter(entry => not (old self).has_key(entry.key)).map(entry => entry.key)
  claim result.skipped == repeats(old feed)
  claim Layout.new.calls.size == 1

  SplitFeed { free, free_keys, corrections, added, skipped } = take @split(feed)
  pinned_keys = @pinned_keys.filter((key, mark) => mark is :kept or corrections.has(key))
  removed = @keys_outside(free_keys, pinned_keys)

  proof no_key_is_repeated(self)
  correct_pinned(edit @entries, corrections)
  prove identical(
    @entries.pinned,
    (old @entries.pinned).map(pin => corrected(pin, contents(old feed, pin.item.key))),
  )
  spec pinned = @entries.pinned
  prove every key: K {
    pinned.filter(pin => pinned_keys.has(pin.item.key)).count(pin => pin.item.key == key)
      == Int(pinned_keys.has(key))
  } by {
    count_after_filter(pinned, pin => pinned_keys.has(pin.item.key), pin => pin.item.key == key)
  }

  @entries.refill(free, entry => pinned_keys.has(entry.key))
  @free_keys = free_keys
  @pinned_keys = pinned_keys
  Refreshed { added, removed, skipped }
}

// The first item with each of a feed's keys is in `corrections` if that key is pinned, and
// otherwise in `free`.
type SplitFeed<K: Key + Copy + Owned, T: Owned> {
  free: List<Entry<K, T>> = [],
  free_keys: Set<K> = Set(),
  corrections: Map<K, T> = Map(),
  added: List<K> = [],
  skipped: List<K> = [],
}

fn KeyedList.split(self, take feed: List<Entry<K, T>>) -> SplitFeed<K, T> {
  claim are_keys_of(result.free_keys, result.free)
  claim identical(result.free, firsts(old feed).filter(entry => not @pinned_keys.has(entry.key)))
  claim result.added
    == firsts(old feed).filter(entry => not @has_key(entry.key)).map(entry => entry.key)
  claim result.skipped == repeats(old feed)
  claim every key: K {
    if @pinned_keys.has(key) {
      identical(result.corrections.get(key), contents(old feed, key))
    }
  }

  claim every key: K {
    result.free_keys.has(key) == (carries(old feed, key) and not @pinned_keys.has(key))
      and result.corrections.has(key) == (carries(old feed, key) and @pinned_keys.has(key))
  }

  var split = SplitFeed<K, T> {}
  for at, entry in take feed {
    invariant are_keys_of(split.free_keys, split.free)
    invariant identical(
      split.free,
      firsts((old feed)[..at]).filter(first => not @pinned_keys.has(first.key)),
    )
    invariant split.added
      == firsts((old feed)[..at]).filter(first => not @has_key(first.key)).map(first => first.key)
    invariant split.skipped == repeats((old feed)[..at])
    invariant every key: K {
      if @pinned_keys.has(key) {
        identical(split.corrections.get(key), contents((old feed)[..at], key))
      }
    }

    invariant every key: K {
      split.free_keys.has(key) == (carries((old feed)[..at], key) and not @pinned_keys.has(key))
        and split.corrections.has(key) == (carries((old feed)[..at], key) and @pinned_keys.has(key))
    }

    if split.free_keys.has(entry.key) or split.corrections.has(entry.key) {
      split.skipped.push(entry.key)
    } else if @pinned_keys.has(entry.key) {
      _ = split.corrections.put(take entry.key, take entry.item)
    } else {
      if not @free_keys.has(entry.key) { split.added.push(entry.key) }
      split.free_keys.put(entry.key)
      split.free.push(entry)
    }
  }

  split
}

// Lists the keys that are in neither of these, as they're displayed.
fn KeyedList.keys_outside(self, free_keys: Set<K>, pinned_keys: Map<K, Mark>) -> List<K> {
  var keys = List<K>()
  @each((_, _, entry) => {
    if not free_keys.has(entry.key) and not pinned_keys.has(entry.key) { keys.push(entry.key) }
  })

  keys
}

fn correct_pinned<K: Key + Copy + Owned, T: Owned>(
  edit entries: PinList<Entry<K, T>>,
  take corrections: Map<K, T>,
) {
  proved require entries.pinned.all_distinct(pin => pin.item.key)
  claim never panics
  claim entries.pinned.size == old entries.pinned.size
  claim every rank, pin in old entries.pinned {
    identical(entries.pinned[rank], corrected(pin, (old corrections).get(pin.item.key)))
  }

  claim every key: K {
    entries.pinned.count(pin => pin.item.key == key)
      == (old entries.pinned).count(pin => pin.item.key == key)
  }

  for rank in 0..entries.pinned.size {
    invariant every other, pin in old entries.pinned {
      if other < rank {
        identical(entries.pinned[other], corrected(pin, (old corrections).get(pin.item.key)))
      } else {
        identical(entries.pinned[other], pin)
          and identical(corrections.get(pin.item.key), (old corrections).get(pin.item.key))
      }
    }

    edit entry = entries.pinned_item(rank) else stale_index()
    if take corrections.swap_remove(entry.key) is some(item) { entry.item = item }
  }
}
