// Like proved.stet, for a keyed list: its drops, asking first, its keys and its refresh. For rules
// 1 to 8, it relies on the PinList that it holds.
//
// `Change`, `apply` and the stand-in for `find` are in keyed_proved_calls.stet.

part keyed_proved_calls

import ./keyed {
  Entry, KeyProblem, KeyedList, Mark, carries, contents, firsts, with_fresh_contents,
}
import ./pinlist { PinId, Place, PositionProblem, Slot }

pub type Story = Entry<Text, Int>
pub type Page = KeyedList<Text, Int>

// --- Rule 9: a drop or a drag lands where it was asked to, or changes nothing ---
//
// `drop` and `drag` claim that themselves. This adds when a drop is refused.

// A drop that's in range, with a new key, is refused only if a pin would be there.
pub fn only_a_pin_refuses_a_new_key(edit page: Page, position: Int, key: Text, item: Int) -> Bool {
  require 0 <= position <= page.size() and not page.has_key(key)
  claim succeeds and result

  var longer = copy page
  longer.push_free(key, item)
  landed = page.drop(position, key, item) catch _ {
    return longer.slot_at(position) is some(:pinned(_))
  }

  longer.slot_at(position) == :free(landed)
}

// --- Rule 10: asking first gives the edit's answer ---

// Asking about a drop gives the index that the drop then returns, or the very same failure.
pub fn a_keyed_drop_does_as_it_said(edit page: Page, position: Int, key: Text, item: Int) -> Bool {
  claim result

  promised = page.check_drop(position, key) catch warning {
    page.drop(position, key, item) catch problem {
      return match (warning, problem) {
        (PositionProblem(told), PositionProblem(given)) => told == given
        (KeyProblem(told), KeyProblem(given)) => told == given
        else => false
      }
    }

    return false
  }

  landed = page.drop(position, key, item) catch _ { return false }
  landed == promised
}

// Likewise for replacing the free items.
pub fn a_replacement_does_as_it_said(edit page: Page, stories: [Story]) -> Bool {
  claim result

  page.check_replace_free(stories) catch warning {
    page.replace_free(copy stories) catch problem { return problem == warning }
    return false
  }

  page.replace_free(copy stories) catch _ { return false }
  true
}

// An empty list can be asked about the items for a new one.
pub fn a_new_list_does_as_an_empty_one_said(stories: [Story]) -> Bool {
  claim result

  Page.empty().check_replace_free(stories) catch warning {
    _ = Page.new(copy stories) catch problem { return problem == warning }
    return false
  }

  _ = Page.new(copy stories) catch _ { return false }
  true
}

// A caller who asks first can tell whether any edit that takes items would refuse them.
pub fn no_item_is_refused_without_warning(edit page: Page, change: Change) -> Bool {
  claim result

  is_expected = would_accept(page, change) else return true
  apply(edit page, change) catch _ { return not is_expected }
  is_expected
}

// It's none for a change that takes no item.
fn would_accept(page: Page, change: Change) -> Bool? {
  match change {
    :push(key, _) | :add_pinned(key, _, _, _, _) => not page.has_key(key)
    :insert(index, key, _) => 0 <= index <= page.free_items().size and not page.has_key(key)
    :drop(position, key, _) => {
      page.check_drop(position, key) catch _ { return false }
      true
    }
    :replace(stories) => {
      page.check_replace_free(stories) catch _ { return false }
      true
    }
    :refresh(_) => true
    else => none
  }
}

// --- Rule 11: no two items share a key, and a key finds its own item ---

// A key that the list has is displayed at exactly one position, and any other isn't displayed.
pub proof fn no_two_items_share_a_key(page: Page, key: Text) {
  claim page.has_key(key) == (page.position_of_key(key) is not none)
  claim every position: Int {
    (page.key_at(position) == key) == (page.position_of_key(key) == position)
  }
}

// Whatever is displayed, its key leads back to it.
pub proof fn a_key_finds_its_own_item(page: Page, position: Int) {
  require 0 <= position < page.size()

  claim page.key_at(position) is some(key)
    and page.has_key(key)
    and page.slot_of(key) == page.slot_at(position)
    and page.position_of_key(key) == position
    and page.find(key) == page.at(position)
}

// Only a pinned item has a mark.
pub proof fn marks_belong_to_pins(page: Page, key: Text) {
  claim (page.mark_of(key) is not none) == (page.slot_of(key) is some(:pinned(_)))
}

// However items are added, moved, pinned or removed, a key that stays finds the item that it did.
pub fn an_item_keeps_its_key(edit page: Page, change: Change, key: Text) {
  require change is not :replace(_)
    | :refresh(_)
    | :write_key(_, _)
    | :write_slot(_, _)
    | :write_position(_, _)
  claim if (old page).has_key(key) and page.has_key(key) { page.find(key) == (old page).find(key) }

  proof find_gives_what_is_stored(page, key)
  apply(edit page, change)
  proof find_gives_what_is_stored(page, key)
}

proof fn find_gives_what_is_stored(page: Page, key: Text) {
  claim every story in page.free_items() {
    if story.key == key { page.find(key) == story.item }
  }

  claim every pin in page.entries.pinned {
    if pin.item.key == key { page.find(key) == pin.item.item }
  }

  claim page.has_key(key)
    == (carries(page.free_items(), key) or any pin in page.entries.pinned { pin.item.key == key })
}

// --- Rule 12: a refresh shows the feed and the kept pins ---

// After a refresh, the page shows the feed's stories and the kept pins, once each, and nothing
// else.
pub fn a_refresh_shows_the_feed(edit page: Page, feed: [Story], key: Text) {
  claim (page.position_of_key(key) is not none)
    == (carries(feed, key) or (old page).mark_of(key) == :kept)
  claim every position: Int {
    (page.key_at(position) == key) == (page.position_of_key(key) == position)
  }

  page.refresh(copy feed)
  proof no_two_items_share_a_key(page, key)
}

// A story has the contents that the feed first gives it, and a kept pin that it lacks has its own.
pub fn a_refresh_gives_the_feeds_contents(edit page: Page, feed: [Story], key: Text) {
  claim if page.has_key(key) {
    page.find(key) == (contents(feed, key) else (old page).find(key))
  }

  page.refresh(copy feed)
}

// --- Rule 13: repeating a refresh changes nothing ---

// A pin holds what was last reported of it, so the same pins in the same layout have the same news.
pub fn a_second_refresh_changes_nothing(edit page: Page, feed: [Story]) -> ProofOnly<Bool> {
  claim result

  page.refresh(copy feed)
  spec once = page
  again = page.refresh(copy feed)
  prove every key: Text { page.mark_of(key) == once.mark_of(key) }
  prove identical(page.free_items(), once.free_items()) by {
    filter_same(
      firsts(feed),
      entry => not once.pinned_keys.has(entry.key),
      entry => not (old page).pinned_keys.has(entry.key),
    )
  }

  prove every pin in once.entries.pinned {
    identical(with_fresh_contents(pin, contents(feed, pin.item.key)), pin)
  }

  proof filter_all(once.entries.pinned, pin => page.pinned_keys.has(pin.item.key))
  prove identical(page.entries.pinned, once.entries.pinned)
  prove every position: Int { page.slot_at(position) == once.slot_at(position) }

  // Comparing the pins one at a time saves a long search.
  prove every rank, pin in page.pins() { once.pins().get(rank) == pin }
  prove page.pins() == once.pins()
  spec is_unchanged = identical(page.free_items(), once.free_items())
    and identical(page.entries.pinned, once.entries.pinned)
    and page.pins() == once.pins()
    and (every position: Int { page.slot_at(position) == once.slot_at(position) })
    and every key: Text { page.mark_of(key) == once.mark_of(key) }
  proof_only(is_unchanged and again.added == [])
}

// --- Rule 14: no call panics ---
//
// `apply` claims that of every edit, and `every_read_ends` of every read.
