// A list with pinned places, in which every item has a key of its own.
//
// It holds a PinList, which decides where everything goes, and keeps an index of the keys beside
// it. A call that has no comment here does what PinList's call of that name does.
//
// `refresh` is in keyed_refresh.stet, the checks for keys that clash are in keyed_clashes.stet, and
// the terms that the claims use are in keyed_specs.stet.

pub module

part keyed_clashes, keyed_refresh, keyed_specs

must only panic explicitly

import ./layout { Layout }
import ./pinlist { Pin, PinId, PinList, Pinned, Place, PositionProblem, Problem, Slot }

// An item with its key.
pub data Entry<K: Owned, T: Owned> { key: K, item: T }

pub fn Entry.new(take key: K, take item: T) -> Entry<K, T> { Entry { key, item } }

// What a refresh does with a pin whose key isn't in the feed. A kept one stays, and a feed-bound
// one is removed with its item.
pub type Mark = kept | feed_bound

// A call that fails with one of these has changed nothing.
pub type KeyProblem<K: Owned> = duplicate_key(K) | no_such_key(K) | not_pinned(K)

KeyProblem<K: Owned + Shown> is Shown {
  fn text(self) -> Text {
    match self {
      :duplicate_key(key) => "two items would have the key {key}"
      :no_such_key(key) => "no item has the key {key}"
      :not_pinned(key) => "the item with the key {key} isn't pinned"
    }
  }
}

pub type KeyedList<K: Key + Copy + Owned, T: Owned> {
  internal readonly entries: PinList<Entry<K, T>>,
  // These two are the index of keys. Each item's key is in just one of them, and a pinned item's
  // has its pin's mark beside it.
  free_keys: Set<K>,
  internal readonly pinned_keys: Map<K, Mark>,
}
  // The index is never out of date, and each of its keys belongs to just one item.
  claim are_keys_of(@free_keys, @entries.free_items)
  claim every key: K {
    @entries.pinned.count(pin => pin.item.key == key) == Int(@pinned_keys.has(key))
  }
  claim every key: K { not (@free_keys.has(key) and @pinned_keys.has(key)) }
  // Unless it's meant to change their contents, no edit gives a key another item.
  claim every pub method except [get, at, find, replace_free, refresh] {
    (every entry in @entries.free_items {
      if (old self).has_key(entry.key) { (old self).holds(entry) }
    })
      and every pin in @entries.pinned {
        if (old self).has_key(pin.item.key) { (old self).holds(pin.item) }
      }
  }

// Makes a list of these items, with none of them pinned. It fails at the first repeat of a key.
pub fn KeyedList.new(take entries: List<Entry<K, T>> = []) -> KeyedList<K, T> fails KeyProblem<K> {
  claim never panics
  claim succeeds == can_be_free(old entries, Map())
  claim if fails {
    fails :duplicate_key(named) and is_first_clash(named, old entries, Map())
  }

  claim if succeeds {
    identical(result.free_items(), old entries) and result.size() == old entries.size
  }

  pinned_keys = Map<K, Mark>()
  free_keys = distinct_keys(entries, pinned_keys)
  KeyedList { entries: PinList.new(entries), free_keys, pinned_keys }
}

// Makes a list with no items. Unlike `new`, it has no failure to handle.
pub fn KeyedList.empty() -> KeyedList<K, T> {
  KeyedList { entries: PinList.new(), free_keys: Set(), pinned_keys: Map() }
}

pub fn KeyedList.size(self) -> Size { @entries.size() }

pub fn KeyedList.free_items(self) -> [Entry<K, T>] { @entries.free_items }

pub fn KeyedList.slot_at(self, position: Int) -> Slot? { @entries.slot_at(position) }

pub fn KeyedList.position_of(self, slot: Slot) -> Int? { @entries.position_of(slot) }

pub fn KeyedList.free_before(self, position: Int) -> Int? { @entries.free_before(position) }

pub fn KeyedList.has(self, slot: Slot) -> Bool { @entries.has(slot) }

// This, `at` and `find` lend an item without its key, so that no caller can change a key.
pub fn KeyedList.get(self, slot: Slot) -> edit T? { (try @entries.get(slot)).item }

pub fn KeyedList.at(self, position: Int) -> edit T? { (try @entries.at(position)).item }

pub fn KeyedList.list<K: Key + Copy + Owned, T: Owned + Copy>(self) -> List<Entry<K, T>> {
  @entries.list()
}

pub fn KeyedList.each<K: Key + Copy + Owned, T: Owned, E>(
  self,
  visit: fn(Int, Slot, Entry<K, T>) fails E,
) fails E {
  @entries.each(visit)
}

// Returns an item's key. For the item that a report is about, ask for `:pinned(report.id)`.
pub fn KeyedList.key_of(self, slot: Slot) -> K? { copy (try @entries.get(slot)).key }

// Returns the key of the item that's displayed at a position.
pub fn KeyedList.key_at(self, position: Int) -> K? { copy (try @entries.at(position)).key }

// Says whether any item has this key, without looking through the items.
pub fn KeyedList.has_key(self, key: K) -> Bool { @free_keys.has(key) or @pinned_keys.has(key) }

// Says which item has this key.
pub fn KeyedList.slot_of(self, key: K) -> Slot? {
  claim never panics
  claim (result is not none) == @has_key(key)
  claim every slot: Slot { (result == slot) == (@key_of(slot) == key) }

  if @pinned_keys.has(key) {
    return :pinned((try @entries.pinned.first_where(pin => pin.item.key == key)).id)
  }

  if not @free_keys.has(key) { return none }
  :free(try @entries.free_items.find_where(entry => entry.key == key))
}

// Says where the item with this key is displayed.
pub fn KeyedList.position_of_key(self, key: K) -> Int? { @position_of(try @slot_of(key)) }

// Like `get`, for the item with this key.
pub fn KeyedList.find(self, key: K) -> edit T? { @get(try @slot_of(key)) }

pub fn KeyedList.push_free(edit self, take key: K, take item: T) fails KeyProblem<K> {
  claim never panics
  claim fails == (old self).has_key(old key)
  claim if fails { fails :duplicate_key(named) and named == old key }
  claim if fails { identical(self, old self) }
  claim if succeeds { identical(@find(old key), some(old item)) }

  if @has_key(key) { fail :duplicate_key(key) }
  @free_keys.put(key)
  @entries.push_free(Entry { key, item })
}

pub fn KeyedList.insert_free(edit self, index: Int, take key: K, take item: T)
    fails Problem | KeyProblem<K> {
  claim never panics
  claim succeeds == (0 <= index <= (old self).free_items().size and not (old self).has_key(old key))
  claim if fails { identical(self, old self) }
  claim if succeeds { identical(@find(old key), some(old item)) }

  if not 0 <= index <= @entries.free_items.size { fail Problem.no_such_index(index) }
  if @has_key(key) { fail KeyProblem<K>.duplicate_key(key) }
  @free_keys.put(key)
  @entries.insert_free(index, Entry { key, item })
}

pub fn KeyedList.move_free(edit self, from: Int, to: Int) fails Problem {
  @entries.move_free(from, to)
}

// A key that's taken is refused after a position that's out of range, and before one that a pin
// would hold.
pub fn KeyedList.drop(edit self, position: Int, take key: K, take item: T) -> ignorable Int
    fails PositionProblem | KeyProblem<K> {
  claim never panics
  claim if not 0 <= position <= (old self).size() {
    fails PositionProblem.no_such_position(position)
  } else if (old self).has_key(old key) {
    fails :duplicate_key(named) and named == old key
  }

  claim if fails { identical(self, old self) }
  claim if succeeds {
    @slot_at(position) == :free(result) and @position_of_key(old key) == position
  }

  claim if succeeds { identical(@at(position), some(old item)) }

  // The other free items keep their order.
  claim if succeeds {
    identical(@free_items().without(result), (old self).free_items())
  }

  claim identical(@entries.pinned, old @entries.pinned)

  @check_range_and_key(position, key)

  // A pin may still refuse the drop, so the key is only recorded afterward.
  index = @entries.drop(position, Entry { key, item })
  @free_keys.put(key)
  index
}

// Returns the index that `drop` would, or fails just as it would, without being given an item.
pub fn KeyedList.check_drop(self, position: Int, key: K) -> ignorable Int
    fails PositionProblem | KeyProblem<K> {
  claim never panics

  @check_range_and_key(position, key)
  @entries.check_drop(position)
}

pub fn KeyedList.drag(edit self, from: Int, to: Int) -> ignorable Int fails PositionProblem {
  claim never panics
  claim succeeds
    == ((old self).slot_at(from) is some(:free(_)) and (old self).slot_at(to) is some(:free(_)))
  claim if fails or from == to { identical(self, old self) }
  claim if succeeds {
    @slot_at(to) == :free(result) and @key_at(to) == (old self).key_at(from)
  }

  claim if succeeds { identical(@at(to), (old self).at(from)) }

  // The other free items keep their order.
  claim if succeeds and (old self).slot_at(from) is some(:free(index)) {
    identical(@free_items().without(result), (old self).free_items().without(index))
  }

  claim identical(@entries.pinned, old @entries.pinned)

  @entries.drag(from, to)
}

pub fn KeyedList.sort_free_by<K: Key + Copy + Owned, T: Owned, Order: Ordered>(
  edit self,
  order: fn(Entry<K, T>) -> Order,
) {
  @entries.sort_free_by(order)
}

pub fn KeyedList.sort_free_with(edit self, before: fn(Entry<K, T>, Entry<K, T>) -> Bool) {
  @entries.sort_free_with(before)
}

pub fn KeyedList.retain_free(edit self, keep: fn(Entry<K, T>) -> Bool) {
  proof no_key_is_repeated(self)
  @entries.retain_free(keep)
  @free_keys = keys_of(@entries.free_items)
}

// Replaces all the free items at once, and returns the old ones. It fails at the first key that's
// repeated, or that a pinned item has. The new items are then gone, so call `check_replace_free`
// first if you can't spare them.
pub fn KeyedList.replace_free(
  edit self,
  take entries: List<Entry<K, T>>,
) -> ignorable List<Entry<K, T>> fails KeyProblem<K> {
  claim never panics
  claim succeeds == can_be_free(old entries, @pinned_keys)
  claim if fails {
    fails :duplicate_key(named) and is_first_clash(named, old entries, @pinned_keys)
  }

  claim if fails { identical(self, old self) }
  claim if succeeds { identical(@free_items(), old entries) }

  @free_keys = distinct_keys(entries, @pinned_keys)
  @entries.replace_free(entries)
}

// Fails just as `replace_free` would, but leaves the entries with the caller.
pub fn KeyedList.check_replace_free(self, entries: [Entry<K, T>]) fails KeyProblem<K> {
  claim never panics

  _ = distinct_keys(entries, @pinned_keys)
}

pub fn KeyedList.remove(edit self, slot: Slot) -> Entry<K, T>? {
  entry = try @entries.remove(slot)
  match slot {
    :free(_) => _ = @free_keys.swap_remove(entry.key)
    :pinned(_) => _ = @pinned_keys.swap_remove(entry.key)
  }

  entry
}

// Like `remove`, for the item with this key.
pub fn KeyedList.remove_key(edit self, key: K) -> Entry<K, T>? {
  claim never panics
  claim not @has_key(key)
  claim match result {
    none => identical(self, old self)
    some(entry) => entry.key == key and identical(some(entry.item), (old self).find(key))
  }

  @remove(try @slot_of(key))
}

pub fn KeyedList.add_pinned(
  edit self,
  take key: K,
  take item: T,
  place: Place,
  priority: Int = 0,
  mark: Mark = :kept,
) -> ignorable PinId fails KeyProblem<K> {
  claim never panics except [pinlist.out_of_ids]
  claim fails == (old self).has_key(old key)
  claim if fails { fails :duplicate_key(named) and named == old key }
  claim if fails { identical(self, old self) }
  claim if succeeds {
    identical(@find(old key), some(old item)) and @mark_of(old key) == mark
  }

  if @has_key(key) { fail :duplicate_key(key) }
  @pinned_keys[key] = mark
  @entries.add_pinned(Entry { key, item }, place, priority)
}

pub fn KeyedList.pin_free(
  edit self,
  index: Int,
  place: Place,
  priority: Int = 0,
  mark: Mark = :kept,
) -> ignorable PinId fails Problem {
  key = @key_of(:free(index)) else fail :no_such_index(index)
  id = @entries.pin_free(index, place, priority)
  @free_keys.swap_remove(key)
  @pinned_keys[key] = mark
  id
}

// The pin keeps its mark, unless one is given.
pub fn KeyedList.repin(edit self, id: PinId, place: Place, priority: Int, mark: Mark? = none)
    fails Problem {
  key = @key_of(:pinned(id)) else fail :no_such_pin(id)
  @entries.repin(id, place, priority)
  if mark is some(given) { @pinned_keys[key] = given }
}

pub fn KeyedList.unpin(edit self, id: PinId) -> ignorable Int fails Problem {
  key = @key_of(:pinned(id)) else fail :no_such_pin(id)
  index = @entries.unpin(id)
  @pinned_keys.swap_remove(key)
  @free_keys.put(key)
  index
}

// Pins the item with this key, or repins it if it's pinned already. A repin keeps the priority and
// the mark, unless they're given. A new pin's defaults are 0 and `:kept`.
pub fn KeyedList.pin_key(
  edit self,
  key: K,
  place: Place,
  priority: Int? = none,
  mark: Mark? = none,
) -> ignorable PinId fails KeyProblem<K> {
  claim never panics except [pinlist.out_of_ids]
  claim succeeds == (old self).has_key(key)
  claim if fails { fails :no_such_key(named) and named == key }
  claim if fails { identical(self, old self) }
  claim if succeeds { @key_of(:pinned(result)) == key }
  claim if succeeds {
    @mark_of(key) == (mark else (old self).mark_of(key) else Mark.kept)
  }

  slot = @slot_of(key) else fail :no_such_key(key)
  match slot {
    :free(index) => @pin_free(index, place, priority else 0, mark else :kept) catch _ {
      stale_index()
    }
    :pinned(id) => {
      pin = @find_pin(id) else stale_index()
      @repin(id, place, priority else pin.priority, mark) catch _ { stale_index() }
      id
    }
  }
}

// Like `unpin`, for the item with this key.
pub fn KeyedList.unpin_key(edit self, key: K) -> ignorable Int fails KeyProblem<K> {
  claim never panics
  claim succeeds == ((old self).slot_of(key) is some(:pinned(_)))
  claim if fails and @has_key(key) { fails :not_pinned(named) and named == key }
  claim if not (old self).has_key(key) { fails :no_such_key(named) and named == key }
  claim if fails { identical(self, old self) }
  claim if succeeds { @key_of(:free(result)) == key }

  if not @has_key(key) { fail :no_such_key(key) }
  some(:pinned(id)) = @slot_of(key) else fail :not_pinned(key)
  @unpin(id) catch _ { stale_index() }
}

// Returns the mark of the pin that holds the item with this key. It's none for a free item too.
pub fn KeyedList.mark_of(self, key: K) -> Mark? { @pinned_keys.get(key) }

// Changes a pin's mark. That doesn't count as asking for its place again.
pub fn KeyedList.set_mark(edit self, key: K, mark: Mark) fails KeyProblem<K> {
  if not @has_key(key) { fail :no_such_key(key) }
  if not @pinned_keys.has(key) { fail :not_pinned(key) }
  @pinned_keys[key] = mark
}

pub fn KeyedList.find_pin(self, id: PinId) -> Pin? { @entries.find_pin(id) }

pub fn KeyedList.pins(self) -> List<Pin> { @entries.pins() }

pub fn KeyedList.displaced(self) -> List<Pin> { @entries.displaced() }

pub fn KeyedList.take_reports(edit self) -> List<Pin> { @entries.take_reports() }

fn keys_of<K: Key + Copy + Owned, T: Owned>(entries: [Entry<K, T>]) -> Set<K> {
  claim every key: K { result.has(key) == carries(entries, key) }
  claim if entries.all_distinct(entry => entry.key) { are_keys_of(result, entries) }

  var keys = Set<K>()
  for entry in entries { keys.put(entry.key) }
  keys
}

// The `never panics` claims prove that nothing gets here.
fn stale_index() -> never { panic("the index of keys doesn't match the list's items") }
