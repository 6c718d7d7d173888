// Makes every call of a keyed list, so that the claims in keyed_proved.stet can cover them all.
// When KeyedList gets a new call, add it here.

part of keyed_proved

// --- Every edit and every read ---

// Every way that a user can change a keyed list.
pub type Change =
  | push(Text, Int)
  | insert(Int, Text, Int)
  | move(Int, Int)
  | drop(Int, Text, Int)
  | drag(Int, Int)
  | retain
  | sort_by
  | sort_with
  | replace(List<Story>)
  | remove(Slot)
  | remove_key(Text)
  | add_pinned(Text, Int, Place, Int, Mark)
  | pin(Int, Place, Int, Mark)
  | pin_key(Text, Place, Int?, Mark?)
  | repin(PinId, Place, Int, Mark?)
  | unpin(PinId)
  | unpin_key(Text)
  | set_mark(Text, Mark)
  | refresh(List<Story>)
  | take_reports
  | write_key(Text, Int)
  | write_slot(Slot, Int)
  | write_position(Int, Int)

// No edit panics or hangs, and one that fails has changed nothing.
pub fn apply(edit page: Page, change: Change) {
  claim never panics except [pinlist.out_of_ids]
  claim terminates
  claim if fails { identical(page, old page) }

  match change {
    :push(key, item) => page.push_free(key, item)
    :insert(index, key, item) => page.insert_free(index, key, item)
    :move(from, to) => page.move_free(from, to)
    :drop(position, key, item) => page.drop(position, key, item)
    :drag(from, to) => page.drag(from, to)
    :retain => page.retain_free(story => story.item > 0)
    :sort_by => page.sort_free_by(story => story.item)
    :sort_with => page.sort_free_with((a, b) => a.item > b.item)
    :replace(stories) => page.replace_free(stories)
    :remove(slot) => _ = page.remove(slot)
    :remove_key(key) => _ = page.remove_key(key)
    :add_pinned(key, item, place, priority, mark) =>
      page.add_pinned(key, item, place, priority, mark)
    :pin(index, place, priority, mark) => page.pin_free(index, place, priority, mark)
    :pin_key(key, place, priority, mark) => page.pin_key(key, place, priority, mark)
    :repin(id, place, priority, mark) => page.repin(id, place, priority, mark)
    :unpin(id) => page.unpin(id)
    :unpin_key(key) => page.unpin_key(key)
    :set_mark(key, mark) => page.set_mark(key, mark)
    :refresh(feed) => page.refresh(feed)
    :take_reports => _ = page.take_reports()
    :write_key(key, value) => write_key(edit page, key, value)
    :write_slot(slot, value) => if edit page.get(slot) is some(item) { item = value }
    :write_position(position, value) => if edit page.at(position) is some(item) { item = value }
  }
}

// No call that reads the list panics or hangs.
pub fn every_read_ends(
  page: Page,
  position: Int,
  slot: Slot,
  id: PinId,
  key: Text,
  stories: [Story],
) {
  claim never panics
  claim terminates

  _ = (page.size(), page.free_items(), page.has(slot), page.at(position), page.get(slot))
  _ = (page.slot_at(position), page.position_of(slot), page.free_before(position))
  _ = (page.key_of(slot), page.key_at(position), page.has_key(key), page.mark_of(key))
  _ = (page.find(key), page.slot_of(key), page.position_of_key(key))
  _ = (page.pins(), page.find_pin(id), page.displaced())
  _ = page.check_drop(position, key) catch _ {}
  page.check_replace_free(stories) catch _ {}
  _ = page.list()
  visit_each(page)
}

// This is apart from the other reads, since proving it among them takes a long search.
fn visit_each(page: Page) {
  claim never panics

  page.each((_, _, _) => {})
}

// --- A stand-in for `find`, which lends an item, and so can't have claims of its own ---

// Writing through `find` changes just that item, and no key.
pub fn write_key(edit page: Page, key: Text, value: Int) {
  claim never panics
  claim every slot: Slot {
    page.key_of(slot) == (old page).key_of(slot)
      and page.get(slot) == if page.key_of(slot) == key { value } else { (old page).get(slot) }
  }

  if edit page.find(key) is some(item) { item = value }
}
