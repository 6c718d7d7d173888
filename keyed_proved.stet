// Like proved.stet, for the rules about keys and refreshing.

import ./keyed {
  Entry, KeyProblem, KeyedList, Mark, carries, contents, with_fresh_contents, firsts,
}
import ./pinlist { PinId, Place, PositionProblem, Slot }

pub type Story = Entry<Text, Int>
pub type Page = KeyedList<Text, Int>

// Whatever is displayed, its key leads back to it.
pub proof fn a_key_finds_its_own_item(page: Page, position: Int) {
  require 0 <= position < page.size()

  claim page.key_at(position) is some(key)
    and page.has_key(key)
    and page.slot_of(key) == page.slot_at(position)
    and page.position_of_key(key) == position
    and page.find(key) == page.at(position)
}

// A key that the list has is displayed at exactly one position, and any other isn't displayed.
pub proof fn no_two_items_share_a_key(page: Page, key: Text) {
  claim page.has_key(key) == (page.position_of_key(key) is not none)
  claim every position: Int {
    (page.key_at(position) == key) == (page.position_of_key(key) == position)
  }
}

// Writing through `find` changes just that item, and no key.
pub fn write_key(edit page: Page, key: Text, value: Int) {
  claim never panics
  claim every slot: Slot {
    page.key_of(slot) == (old page).key_of(slot)
      and page.get(slot) == if page.key_of(slot) == key { value } else { (old page).get(slot) }
  }

  if edit page.find(key) is some(item) { item = value }
}

// After a refresh, the page shows the feed's stories and the kept pins, once each, and nothing
// else.
pub fn a_refresh_shows_the_feed(edit page: Page, feed: [Story], key: Text) {
  claim (page.position_of_key(key) is not none)
    == (carries(feed, key) or (old page).mark_of(key) == :kept)
  claim every position: Int {
    (page.key_at(position) == key) == (page.position_of_key(key) == position)
  }

  page.refresh(copy feed)
  proof no_two_items_share_a_key(page, key)
}

// A story has the contents that the feed first gives it, and a kept pin that it lacks has its own.
pub fn a_refresh_gives_the_feeds_contents(edit page: Page, feed: [Story], key: Text) {
  claim if page.has_key(key) {
    page.find(key) == (contents(feed, key) else (old page).find(key))
  }

  page.refresh(copy feed)
}

// A pin holds what was last reported of it, so the same pins in the same layout have the same news.
pub fn a_second_refresh_changes_nothing(edit page: Page, feed: [Story]) -> ProofOnly<Bool> {
  claim result

  page.refresh(copy feed)
  spec once = page
  again = page.refresh(copy feed)
  prove every key: Text { page.mark_of(key) == once.mark_of(key) }
  prove identical(page.free_items(), once.free_items()) by {
    filter_same(
      firsts(feed),
      entry => not once.pinned_keys.has(entry.key),
      entry => not (old page).pinned_keys.has(entry.key),
    )
  }

  prove every pin in once.entries.pinned {
    identical(with_fresh_contents(pin, contents(feed, pin.item.key)), pin)
  }

  proof filter_all(once.entries.pinned, pin => page.pinned_keys.has(pin.item.key))
  prove identical(page.entries.pinned, once.entries.pinned)
  prove every position: Int { page.slot_at(position) == once.slot_at(position) }

  // Comparing the pins one at a time saves a long search.
  prove every rank, pin in page.pins() { once.pins().get(rank) == pin }
  prove page.pins() == once.pins()
  spec is_unchanged = identical(page.free_items(), once.free_items())
    and identical(page.entries.pinned, once.entries.pinned)
    and page.pins() == once.pins()
    and (every position: Int { page.slot_at(position) == once.slot_at(position) })
    and every key: Text { page.mark_of(key) == once.mark_of(key) }
  proof_only(is_unchanged and again.added == [])
}

// Only a pinned item has a mark.
pub proof fn marks_belong_to_pins(page: Page, key: Text) {
  claim (page.mark_of(key) is not none) == (page.slot_of(key) is some(:pinned(_)))
}

// A drop that's in range, with a new key, is refused only if a pin would be there.
pub fn only_a_pin_refuses_a_new_key(edit page: Page, position: Int, key: Text, item: Int) -> Bool {
  require 0 <= position <= page.size() and not page.has_key(key)
  claim succeeds and result

  var longer = copy page
  longer.push_free(key, item)
  landed = page.drop(position, key, item) catch _ {
    return longer.slot_at(position) is some(:pinned(_))
  }

  longer.slot_at(position) == :free(landed)
}

// Asking about a drop gives the index that the drop then returns, or the very same failure.
pub fn a_keyed_drop_does_as_it_said(edit page: Page, position: Int, key: Text, item: Int) -> Bool {
  claim result

  promised = page.check_drop(position, key) catch warning {
    page.drop(position, key, item) catch problem {
      return match (warning, problem) {
        (PositionProblem(told), PositionProblem(given)) => told == given
        (KeyProblem(told), KeyProblem(given)) => told == given
        else => false
      }
    }

    return false
  }

  landed = page.drop(position, key, item) catch _ { return false }
  landed == promised
}

// Likewise for replacing the free items.
pub fn a_replacement_does_as_it_said(edit page: Page, stories: [Story]) -> Bool {
  claim result

  page.check_replace_free(stories) catch warning {
    page.replace_free(copy stories) catch problem { return problem == warning }
    return false
  }

  page.replace_free(copy stories) catch _ { return false }
  true
}

// An empty list can be asked about the items for a new one.
pub fn a_new_list_does_as_an_empty_one_said(stories: [Story]) -> Bool {
  claim result

  Page.empty().check_replace_free(stories) catch warning {
    _ = Page.new(copy stories) catch problem { return problem == warning }
    return false
  }

  _ = Page.new(copy stories) catch _ { return false }
  true
}

// A caller who asks first can tell whether any edit that takes items would refuse them.
pub fn no_item_is_refused_without_warning(edit page: Page, change: Change) -> Bool {
  claim result

  is_expected = would_accept(page, change) else return true
  apply(edit page, change) catch _ { return not is_expected }
  is_expected
}

// It's none for a change that takes no item.
fn would_accept(page: Page, change: Change) -> Bool? {
  match change {
    :push(key, _) | :add_pinned(key, _, _, _, _) => not page.has_key(key)
    :insert(index, key, _) => 0 <= index <= page.free_items().size and not page.has_key(key)
    :drop(position, key, _) => {
      page.check_drop(position, key) catch _ { return false }
      true
    }
    :replace(stories) => {
      page.check_replace_free(stories) catch _ { return false }
      true
    }
    :refresh(_) => true
    else => none
  }
}

// Every way that a user can change a keyed list.
pub type Change =
  | push(Text, Int)
  | insert(Int, Text, Int)
  | move(Int, Int)
  | drop(Int, Text, Int)
  | drag(Int, Int)
  | retain
  | sort_by
  | sort_with
  | replace(List<Story>)
  | remove(Slot)
  | remove_key(Text)
  | add_pinned(Text, Int, Place, Int, Mark)
  | pin(Int, Place, Int, Mark)
  | pin_key(Text, Place, Int?, Mark?)
  | repin(PinId, Place, Int, Mark?)
  | unpin(PinId)
  | unpin_key(Text)
  | set_mark(Text, Mark)
  | refresh(List<Story>)
  | take_reports
  | write_key(Text, Int)
  | write_slot(Slot, Int)
  | write_position(Int, Int)

// No edit panics or hangs, and one that fails has changed nothing.
pub fn apply(edit page: Page, change: Change) {
  claim never panics except [pinlist.out_of_ids]
  claim terminates
  claim if fails { identical(page, old page) }

  match change {
    :push(key, item) => page.push_free(key, item)
    :insert(index, key, item) => page.insert_free(index, key, item)
    :move(from, to) => page.move_free(from, to)
    :drop(position, key, item) => page.drop(position, key, item)
    :drag(from, to) => page.drag(from, to)
    :retain => page.retain_free(story => story.item > 0)
    :sort_by => page.sort_free_by(story => story.item)
    :sort_with => page.sort_free_with((a, b) => a.item > b.item)
    :replace(stories) => page.replace_free(stories)
    :remove(slot) => _ = page.remove(slot)
    :remove_key(key) => _ = page.remove_key(key)
    :add_pinned(key, item, place, priority, mark) =>
      page.add_pinned(key, item, place, priority, mark)
    :pin(index, place, priority, mark) => page.pin_free(index, place, priority, mark)
    :pin_key(key, place, priority, mark) => page.pin_key(key, place, priority, mark)
    :repin(id, place, priority, mark) => page.repin(id, place, priority, mark)
    :unpin(id) => page.unpin(id)
    :unpin_key(key) => page.unpin_key(key)
    :set_mark(key, mark) => page.set_mark(key, mark)
    :refresh(feed) => page.refresh(feed)
    :take_reports => _ = page.take_reports()
    :write_key(key, value) => write_key(edit page, key, value)
    :write_slot(slot, value) => if edit page.get(slot) is some(item) { item = value }
    :write_position(position, value) => if edit page.at(position) is some(item) { item = value }
  }
}

// However items are added, moved, pinned or removed, a key that stays finds the item that it did.
pub fn an_item_keeps_its_key(edit page: Page, change: Change, key: Text) {
  require change is not :replace(_)
    | :refresh(_)
    | :write_key(_, _)
    | :write_slot(_, _)
    | :write_position(_, _)
  claim if (old page).has_key(key) and page.has_key(key) { page.find(key) == (old page).find(key) }

  proof find_gives_what_is_stored(page, key)
  apply(edit page, change)
  proof find_gives_what_is_stored(page, key)
}

proof fn find_gives_what_is_stored(page: Page, key: Text) {
  claim every story in page.free_items() {
    if story.key == key { page.find(key) == story.item }
  }

  claim every pin in page.entries.pinned {
    if pin.item.key == key { page.find(key) == pin.item.item }
  }

  claim page.has_key(key)
    == (carries(page.free_items(), key) or any pin in page.entries.pinned { pin.item.key == key })
}

// No call that reads the list panics or hangs.
pub fn every_read_returns(
  page: Page,
  position: Int,
  slot: Slot,
  id: PinId,
  key: Text,
  stories: [Story],
) {
  claim never panics
  claim terminates

  _ = (page.size(), page.free_items(), page.has(slot), page.at(position), page.get(slot))
  _ = (page.slot_at(position), page.position_of(slot), page.free_before(position))
  _ = (page.key_of(slot), page.key_at(position), page.has_key(key), page.mark_of(key))
  _ = (page.find(key), page.slot_of(key), page.position_of_key(key))
  _ = (page.pins(), page.find_pin(id), page.displaced())
  _ = page.check_drop(position, key) catch _ {}
  page.check_replace_free(stories) catch _ {}
  _ = page.list()
  page.each((_, _, _) => {})
}
