// A list with pinned places, in which every item has a key of its own.
//
// It holds a PinList, which decides where everything goes, and keeps an index of the keys beside
// it. A call that has no comment here does what PinList's call of that name does.

pub module

must only panic explicitly

import ./pinlist { PinList, Problem, Slot }

// An item with its key.
pub data Entry<K: Owned, T: Owned> { key: K, item: T }

pub fn Entry.new(take key: K, take item: T) -> Entry<K, T> { Entry { key, item } }

// A call that fails with one of these has changed nothing.
pub type KeyProblem<K: Owned> = duplicate_key(K)

KeyProblem<K: Owned + Shown> is Shown {
  fn text(self) -> Text {
    match self {
      :duplicate_key(key) => "two items would have the key {key}"
    }
  }
}

pub type KeyedList<K: Key + Copy + Owned, T: Owned> {
  entries: PinList<Entry<K, T>>,
  free_keys: Set<K>,
}

// Makes a list of these items, with none of them pinned. It fails at the first repeat of a key.
pub fn KeyedList.new(take entries: List<Entry<K, T>> = []) -> KeyedList<K, T> fails KeyProblem<K> {
  free_keys = distinct_keys(entries)
  KeyedList { entries: PinList.new(entries), free_keys }
}

// Makes a list with no items. Unlike `new`, it has no failure to handle.
pub fn KeyedList.empty() -> KeyedList<K, T> {
  KeyedList { entries: PinList.new(), free_keys: Set() }
}

pub fn KeyedList.size(self) -> Size { @entries.size() }

pub fn KeyedList.free_items(self) -> [Entry<K, T>] { @entries.free_items }

pub fn KeyedList.slot_at(self, position: Int) -> Slot? { @entries.slot_at(position) }

pub fn KeyedList.position_of(self, slot: Slot) -> Int? { @entries.position_of(slot) }

pub fn KeyedList.free_before(self, position: Int) -> Int? { @entries.free_before(position) }

pub fn KeyedList.has(self, slot: Slot) -> Bool { @entries.has(slot) }

// This, `at` and `find` lend an item without its key, so that no caller can change a key.
pub fn KeyedList.get(self, slot: Slot) -> edit T? { (try @entries.get(slot)).item }

pub fn KeyedList.at(self, position: Int) -> edit T? { (try @entries.at(position)).item }

pub fn KeyedList.list<K: Key + Copy + Owned, T: Owned + Copy>(self) -> List<Entry<K, T>> {
  @entries.list()
}

pub fn KeyedList.each<K: Key + Copy + Owned, T: Owned, E>(
  self,
  visit: fn(Int, Slot, Entry<K, T>) fails E,
) fails E {
  @entries.each(visit)
}

// Returns an item's key. For the item that a report is about, ask for `:pinned(report.id)`.
pub fn KeyedList.key_of(self, slot: Slot) -> K? { copy (try @entries.get(slot)).key }

// Returns the key of the item that's displayed at a position.
pub fn KeyedList.key_at(self, position: Int) -> K? { copy (try @entries.at(position)).key }

// Says whether any item has this key, without looking through the items.
pub fn KeyedList.has_key(self, key: K) -> Bool { @free_keys.has(key) }

// Says which item has this key.
pub fn KeyedList.slot_of(self, key: K) -> Slot? {
  if not @free_keys.has(key) { return none }
  :free(try @entries.free_items.find_where(entry => entry.key == key))
}

// Says where the item with this key is displayed.
pub fn KeyedList.position_of_key(self, key: K) -> Int? { @position_of(try @slot_of(key)) }

// Like `get`, for the item with this key.
pub fn KeyedList.find(self, key: K) -> edit T? { @get(try @slot_of(key)) }

pub fn KeyedList.push_free(edit self, take key: K, take item: T) fails KeyProblem<K> {
  if @has_key(key) { fail :duplicate_key(key) }
  @free_keys.add(key)
  @entries.push_free(Entry { key, item })
}

pub fn KeyedList.insert_free(edit self, index: Int, take key: K, take item: T)
    fails Problem | KeyProblem<K> {
  if not 0 <= index <= @entries.free_items.size { fail Problem.no_such_index(index) }
  if @has_key(key) { fail KeyProblem<K>.duplicate_key(key) }
  @free_keys.add(key)
  @entries.insert_free(index, Entry { key, item })
}

pub fn KeyedList.move_free(edit self, from: Int, to: Int) fails Problem {
  @entries.move_free(from, to)
}

pub fn KeyedList.sort_free_by<K: Key + Copy + Owned, T: Owned, Order: Ordered>(
  edit self,
  order: fn(Entry<K, T>) -> Order,
) {
  @entries.sort_free_by(order)
}

pub fn KeyedList.sort_free_with(edit self, before: fn(Entry<K, T>, Entry<K, T>) -> Bool) {
  @entries.sort_free_with(before)
}

pub fn KeyedList.retain_free(edit self, keep: fn(Entry<K, T>) -> Bool) {
  @entries.retain_free(keep)
  @free_keys.clear()
  for entry in @entries.free_items { @free_keys.add(entry.key) }
}

// Replaces all the free items at once, and returns the old ones. It fails at the first repeat of a
// key.
pub fn KeyedList.replace_free(
  edit self,
  take entries: List<Entry<K, T>>,
) -> ignorable List<Entry<K, T>> fails KeyProblem<K> {
  @free_keys = distinct_keys(entries)
  @entries.replace_free(entries)
}

pub fn KeyedList.remove(edit self, slot: Slot) -> Entry<K, T>? {
  entry = try @entries.remove(slot)
  @free_keys.swap_remove(entry.key)
  entry
}

// Like `remove`, for the item with this key.
pub fn KeyedList.remove_key(edit self, key: K) -> Entry<K, T>? { @remove(try @slot_of(key)) }

fn distinct_keys<K: Key + Copy + Owned, T: Owned>(entries: [Entry<K, T>]) -> Set<K>
    fails KeyProblem<K> {
  var keys = Set<K>()
  for entry in entries {
    if not keys.add(entry.key) { fail :duplicate_key(entry.key) }
  }

  keys
}
