#!/bin/sh
# Makes three checks in turn on a list of a million items and a thousand pins, in an optimized build.
set -eu
. test/helpers.sh

enter_scratch_project

cat > src/main.stet <<'END'
import lists/pinlist/keyed { Entry, KeyedList }

type Page = KeyedList<Int, Int>

fn main() {
  var list = KeyedList.new(List.filled_by(1_000_000, key => Entry(key, 0)))
  for key in 0..1000 {
    list.pin_key(key, :front(10 * key), mark: if key % 2 == 0 { :kept } else { :feed_bound })
  }

  check_refresh(edit list)
  check_drop_and_drag(edit list)
  check_series(edit list)
}

// The feed lacks the first half of the pinned keys, and has as many new ones.
fn check_refresh(edit list: Page) {
  feed = List.filled_by(1_000_000, index => Entry(500 + index, 1))
  start = Clock.monotonic()
  keys = list.refresh(feed)
  time = Clock.monotonic() - start
  Log.line("the refresh took {time}")

  Console.print("in time: {time < 5s}")
  Console.print("{list.size()} items, {list.pins().size} pinned, {list.displaced().size} displaced")
  Console.print("start: {List.filled_by(3, position => list.key_at(position)) == [0, 1000, 1001]}")
  Console.print("added: {keys.added == List.filled_by(500, index => 1_000_000 + index)}")
  Console.print("removed: {keys.removed == List.filled_by(250, index => 2 * index + 1)}")
  Console.print("{keys.skipped.size} skipped")
}

// Asks about a batch and a drop, drops an item at the top, and drags that to the end.
fn check_drop_and_drag(edit list: Page) {
  list.check_replace_free(list.free_items())
  Console.print("would drop at index {list.check_drop(1, -1)}")
  Console.print("dropped at index {list.drop(1, -1, 0)}")
  Console.print("dragged to index {list.drag(1, list.size() - 1)}")
  Console.print("last: {list.position_of_key(-1) == list.size() - 1}")
}

// Pins a series of 3,000 parts beyond the end, in a jumble.
fn check_series(edit list: Page) {
  for step in 0..3000 {
    part = 2_000_000 + step * 37 % 3000
    list.add_pinned(part, 0, :front(part))
  }

  ending = List.filled_by(3000, part => list.key_at(list.size() - 3000 + part) == 2_000_000 + part)
  Console.print("series in order: {not ending.has(false)}")
}
END

stet build
tmp/main > ../printed
diff - ../printed <<'END'
in time: true
1000250 items, 750 pinned, 0 displaced
start: true
added: true
removed: true
0 skipped
would drop at index 0
dropped at index 0
dragged to index 999500
last: true
series in order: true
END
