// Refills a keyed list from a feed.

part of keyed

// The keys that a refresh added, removed and skipped. Those removed are as they were displayed, and
// the others are in the feed's order. A key is skipped once for each time that it's repeated.
pub data Refreshed<K: Owned> { added: List<K>, removed: List<K>, skipped: List<K> }

// Refills the list from a feed, as one edit. Where the feed repeats a key, the first counts. A
// pinned item takes the feed's contents, and the feed's other items become the free ones. A pin
// whose key isn't in the feed stays if it's kept, and is removed with its item if it's feed-bound.
pub fn KeyedList.refresh(edit self, take feed: List<Entry<K, T>>) -> ignorable Refreshed<K> {
  claim never panics
  claim every key: K {
    @has_key(key) == (carries(old feed, key) or (old self).mark_of(key) == :kept)
      and @mark_of(key) == if @has_key(key) { (old self).mark_of(key) } else { none }
  }

  claim identical(
    @free_items(),
    firsts(old feed).filter(entry => not (old @pinned_keys).has(entry.key)),
  )

  // Only its contents change in a pin that stays, so it has the same rank and the same news.
  claim identical(
    @entries.pinned,
    (old @entries.pinned)
      .map(pin => with_fresh_contents(pin, contents(old feed, pin.item.key)))
      .filter(pin => @pinned_keys.has(pin.item.key)),
  )
  claim result.added
    == firsts(old feed).filter(entry => not (old self).has_key(entry.key)).map(entry => entry.key)
  claim result.skipped == repeats(old feed)
  claim Layout.new.calls.size == 1

  SplitFeed { free, free_keys, fresh_contents, added, skipped } = take @split_feed(feed)
  pinned_keys = @pinned_keys.filter((key, mark) => mark is :kept or fresh_contents.has(key))
  removed = @removed_keys(free_keys, pinned_keys)

  proof no_key_is_repeated(self)
  give_fresh_contents(edit @entries, fresh_contents)
  prove identical(
    @entries.pinned,
    (old @entries.pinned).map(pin => with_fresh_contents(pin, contents(old feed, pin.item.key))),
  )
  spec pinned = @entries.pinned
  prove every key: K {
    pinned.filter(pin => pinned_keys.has(pin.item.key)).count(pin => pin.item.key == key)
      == Int(pinned_keys.has(key))
  } by {
    count_after_filter(pinned, pin => pinned_keys.has(pin.item.key), pin => pin.item.key == key)
  }

  @entries.refill(free, entry => pinned_keys.has(entry.key))
  @free_keys = free_keys
  @pinned_keys = pinned_keys
  Refreshed { added, removed, skipped }
}

// A feed, split by where each of its entries goes. Only the first with each key counts.
type SplitFeed<K: Key + Copy + Owned, T: Owned> {
  // The list's new free items, and their keys.
  free: List<Entry<K, T>> = [],
  free_keys: Set<K> = Set(),
  // The contents that the feed gives to pinned items.
  fresh_contents: Map<K, T> = Map(),
  // These two are as in `Refreshed`.
  added: List<K> = [],
  skipped: List<K> = [],
}

fn KeyedList.split_feed(self, take feed: List<Entry<K, T>>) -> SplitFeed<K, T> {
  claim are_keys_of(result.free_keys, result.free)
  claim identical(result.free, firsts(old feed).filter(entry => not @pinned_keys.has(entry.key)))
  claim result.added
    == firsts(old feed).filter(entry => not @has_key(entry.key)).map(entry => entry.key)
  claim result.skipped == repeats(old feed)
  claim every key: K {
    if @pinned_keys.has(key) {
      identical(result.fresh_contents.get(key), contents(old feed, key))
    }
  }

  claim every key: K {
    result.free_keys.has(key) == (carries(old feed, key) and not @pinned_keys.has(key))
      and result.fresh_contents.has(key) == (carries(old feed, key) and @pinned_keys.has(key))
  }

  var split = SplitFeed<K, T> {}
  for at, entry in take feed {
    invariant are_keys_of(split.free_keys, split.free)
    invariant identical(
      split.free,
      firsts((old feed)[..at]).filter(first => not @pinned_keys.has(first.key)),
    )
    invariant split.added
      == firsts((old feed)[..at]).filter(first => not @has_key(first.key)).map(first => first.key)
    invariant split.skipped == repeats((old feed)[..at])
    invariant every key: K {
      if @pinned_keys.has(key) {
        identical(split.fresh_contents.get(key), contents((old feed)[..at], key))
      }
    }

    invariant every key: K {
      split.free_keys.has(key) == (carries((old feed)[..at], key) and not @pinned_keys.has(key))
        and split.fresh_contents.has(key)
          == (carries((old feed)[..at], key) and @pinned_keys.has(key))
    }

    if split.free_keys.has(entry.key) or split.fresh_contents.has(entry.key) {
      split.skipped.push(entry.key)
    } else if @pinned_keys.has(entry.key) {
      _ = split.fresh_contents.put(take entry.key, take entry.item)
    } else {
      if not @free_keys.has(entry.key) { split.added.push(entry.key) }
      split.free_keys.put(entry.key)
      split.free.push(entry)
    }
  }

  split
}

// Lists the keys that a refresh removes, as they're displayed. It's given those that will be left.
fn KeyedList.removed_keys(self, free_keys: Set<K>, pinned_keys: Map<K, Mark>) -> List<K> {
  var keys = List<K>()
  @each((_, _, entry) => {
    if not free_keys.has(entry.key) and not pinned_keys.has(entry.key) { keys.push(entry.key) }
  })

  keys
}

// Gives each pinned item its fresh contents, if there are any for its key.
fn give_fresh_contents<K: Key + Copy + Owned, T: Owned>(
  edit entries: PinList<Entry<K, T>>,
  take fresh_contents: Map<K, T>,
) {
  proved require entries.pinned.all_distinct(pin => pin.item.key)
  claim never panics
  claim entries.pinned.size == old entries.pinned.size
  claim every rank, pin in old entries.pinned {
    identical(
      entries.pinned[rank],
      with_fresh_contents(pin, (old fresh_contents).get(pin.item.key)),
    )
  }

  claim every key: K {
    entries.pinned.count(pin => pin.item.key == key)
      == (old entries.pinned).count(pin => pin.item.key == key)
  }

  for rank in 0..entries.pinned.size {
    invariant every other, pin in old entries.pinned {
      if other < rank {
        identical(
          entries.pinned[other],
          with_fresh_contents(pin, (old fresh_contents).get(pin.item.key)),
        )
      } else {
        identical(entries.pinned[other], pin)
          and identical(fresh_contents.get(pin.item.key), (old fresh_contents).get(pin.item.key))
      }
    }

    edit entry = entries.pinned_item(rank) else stale_index()
    if take fresh_contents.swap_remove(entry.key) is some(item) { entry.item = item }
  }
}
