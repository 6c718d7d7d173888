// Like proved.stet, for the rules about keys and refreshing.

import ./keyed { Entry, KeyedList, Mark, carries }
import ./pinlist { PinId, Place, Slot }

pub type Story = Entry<Text, Int>
pub type Page = KeyedList<Text, Int>

// Whatever is displayed, its key leads back to it.
pub proof fn a_key_finds_its_own_item(page: Page, position: Int) {
  require 0 <= position < page.size()

  claim page.key_at(position) is some(key)
    and page.has_key(key)
    and page.slot_of(key) == page.slot_at(position)
    and page.position_of_key(key) == position
    and page.find(key) == page.at(position)
}

// A key that the list has is displayed at exactly one position, and any other isn't displayed.
pub proof fn no_two_items_share_a_key(page: Page, key: Text) {
  claim page.has_key(key) == (page.position_of_key(key) is not none)
  claim every position: Int {
    (page.key_at(position) == key) == (page.position_of_key(key) == position)
  }
}

// Writing through `find` changes just that item, and no key.
pub fn write_key(edit page: Page, key: Text, contents: Int) {
  claim never panics
  claim every slot: Slot {
    page.key_of(slot) == (old page).key_of(slot)
      and page.get(slot) == if page.key_of(slot) == key { contents } else { (old page).get(slot) }
  }

  if edit page.find(key) is some(item) { item = contents }
}

// After a refresh, the page shows the feed's stories and the kept pins, once each, and nothing
// else.
pub fn a_refresh_shows_the_feed(edit page: Page, feed: [Story], key: Text) {
  claim (page.position_of_key(key) is not none)
    == (carries(feed, key) or (old page).mark_of(key) == :kept)
  claim every position: Int {
    (page.key_at(position) == key) == (page.position_of_key(key) == position)
  }

  page.refresh(copy feed)
  proof no_two_items_share_a_key(page, key)
}

// Only a pinned item has a mark.
pub proof fn marks_belong_to_pins(page: Page, key: Text) {
  claim (page.mark_of(key) is not none) == (page.slot_of(key) is some(:pinned(_)))
}

// Every way that a user can change a keyed list.
pub type Change =
  | push(Text, Int)
  | insert(Int, Text, Int)
  | move(Int, Int)
  | retain
  | sort_by
  | sort_with
  | replace(List<Story>)
  | remove(Slot)
  | remove_key(Text)
  | add_pinned(Text, Int, Place, Int, Mark)
  | pin(Int, Place, Int, Mark)
  | pin_key(Text, Place, Int?, Mark?)
  | repin(PinId, Place, Int, Mark?)
  | unpin(PinId)
  | unpin_key(Text)
  | set_mark(Text, Mark)
  | refresh(List<Story>)
  | take_reports
  | write_key(Text, Int)
  | write_slot(Slot, Int)
  | write_position(Int, Int)

// No edit panics or hangs, and one that fails has changed nothing.
pub fn apply(edit page: Page, change: Change) {
  claim never panics except [pinlist.out_of_ids]
  claim terminates
  claim if fails { identical(page, old page) }

  match change {
    :push(key, item) => page.push_free(key, item)
    :insert(index, key, item) => page.insert_free(index, key, item)
    :move(from, to) => page.move_free(from, to)
    :retain => page.retain_free(story => story.item > 0)
    :sort_by => page.sort_free_by(story => story.item)
    :sort_with => page.sort_free_with((a, b) => a.item > b.item)
    :replace(stories) => page.replace_free(stories)
    :remove(slot) => _ = page.remove(slot)
    :remove_key(key) => _ = page.remove_key(key)
    :add_pinned(key, item, place, priority, mark) =>
      page.add_pinned(key, item, place, priority, mark)
    :pin(index, place, priority, mark) => page.pin_free(index, place, priority, mark)
    :pin_key(key, place, priority, mark) => page.pin_key(key, place, priority, mark)
    :repin(id, place, priority, mark) => page.repin(id, place, priority, mark)
    :unpin(id) => page.unpin(id)
    :unpin_key(key) => page.unpin_key(key)
    :set_mark(key, mark) => page.set_mark(key, mark)
    :refresh(feed) => page.refresh(feed)
    :take_reports => _ = page.take_reports()
    :write_key(key, contents) => write_key(edit page, key, contents)
    :write_slot(slot, contents) => if edit page.get(slot) is some(item) { item = contents }
    :write_position(position, contents) => if edit page.at(position) is some(item) {
      item = contents
    }
  }
}

// Nor does a call that reads the list panic or hang.
pub fn every_read_returns(page: Page, position: Int, slot: Slot, id: PinId, key: Text) {
  claim never panics
  claim terminates

  _ = (page.size(), page.free_items(), page.has(slot), page.at(position), page.get(slot))
  _ = (page.slot_at(position), page.position_of(slot), page.free_before(position))
  _ = (page.key_of(slot), page.key_at(position), page.has_key(key), page.mark_of(key))
  _ = (page.find(key), page.slot_of(key), page.position_of_key(key))
  _ = (page.pins(), page.find_pin(id), page.displaced())
  _ = page.list()
  page.each((_, _, _) => {})
}
