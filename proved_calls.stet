// Makes every call of a plain list, so that the claims in proved.stet can cover them all. When
// PinList gets a new call, add it here.

part of proved

// --- Every edit and every read ---

// Every way that a user can change a list.
pub type Change =
  | push(Text)
  | insert(Int, Text)
  | move(Int, Int)
  | drop(Int, Text)
  | drag(Int, Int)
  | retain
  | sort_by
  | sort_with
  | replace(List<Text>)
  | remove(Slot)
  | add_pinned(Text, Place, Int)
  | pin(Int, Place, Int)
  | repin(PinId, Place, Int)
  | unpin(PinId)
  | take_reports
  | write_slot(Slot, Text)
  | write_position(Int, Text)

// No edit can hang. This returns the new pin's id, if the change made one.
fn apply(edit list: PinList<Text>, change: Change) -> PinId? {
  claim terminates

  match change {
    :push(item) => list.push_free(item)
    :insert(index, item) => list.insert_free(index, item)
    :move(from, to) => list.move_free(from, to)
    :drop(position, item) => list.drop(position, item)
    :drag(from, to) => list.drag(from, to)
    :retain => retain_nonempty(edit list)
    :sort_by => sort_by_size(edit list)
    :sort_with => sort_alphabetically(edit list)
    :replace(items) => list.replace_free(items)
    :remove(slot) => _ = list.remove(slot)
    :add_pinned(item, place, priority) => return list.add_pinned(item, place, priority)
    :pin(index, place, priority) => return list.pin_free(index, place, priority)
    :repin(id, place, priority) => list.repin(id, place, priority)
    :unpin(id) => list.unpin(id)
    :take_reports => _ = list.take_reports()
    :write_slot(slot, text) => write_slot(edit list, slot, text)
    :write_position(position, text) => write_position(edit list, position, text)
  }

  none
}

// No call that reads the list can hang.
pub fn every_read_ends(list: PinList<Text>, position: Int, slot: Slot, id: PinId) {
  claim terminates

  _ = (list.size(), list.has(slot), list.at(position), list.get(slot))
  _ = (list.slot_at(position), list.position_of(slot), list.free_before(position))
  _ = (list.pins(), list.find_pin(id), list.displaced())
  _ = list.check_drop(position) catch _ {}
  _ = list.list()
  list.each((_, _, _) => {})
}

// --- Stand-ins for the calls that lend an item ---
//
// `at` and `get` can't have claims of their own, so these make claims for them.

pub fn look_at(list: PinList<Text>, position: Int) -> Bool {
  claim never panics
  claim never allocates
  claim result == (0 <= position < list.size())

  list.at(position) is not none
}

pub fn look_up(list: PinList<Text>, slot: Slot) -> Bool {
  claim never panics
  claim never allocates
  claim result == list.has(slot)

  list.get(slot) is not none
}

// Writing through `get` changes just that item, and moves nothing.
pub fn write_slot(edit list: PinList<Text>, slot: Slot, text: Text) {
  claim never panics
  claim every other: Slot {
    list.position_of(other) == (old list).position_of(other)
      and list.get(other)
        == if other == slot and list.has(slot) { text } else { (old list).get(other) }
  }

  if edit list.get(slot) is some(item) { item = text }
}

// Likewise for `at`.
pub fn write_position(edit list: PinList<Text>, position: Int, text: Text) {
  claim never panics
  claim every slot: Slot {
    list.position_of(slot) == (old list).position_of(slot)
      and list.get(slot) == if list.slot_at(position) == slot { text } else { (old list).get(slot) }
  }

  if edit list.at(position) is some(item) { item = text }
}

// --- Stand-ins for the calls that take a closure ---
//
// Such a call only has its claims proved if something calls it. Nor can it claim that it never
// panics, since a user's closure might, so these claim that for it.

pub fn retain_nonempty(edit list: PinList<Text>) {
  claim never panics

  list.retain_free(item => not item.is_empty())
}

pub fn sort_by_size(edit list: PinList<Text>) {
  claim never panics

  list.sort_free_by(item => item.size)
}

pub fn sort_alphabetically(edit list: PinList<Text>) {
  claim never panics

  list.sort_free_with((a, b) => a < b)
}
