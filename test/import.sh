#!/bin/sh
# Adds the package to a new project, and releases a program that makes every call. A user's release
# proves the generic code's guards again, and can reject one that this project's own proof accepts.
set -eu
. test/helpers.sh

enter_scratch_project
if grep -q 'unproved guard' ../added; then
  echo 'stet add warns users of unproved guards' >&2
  exit 1
fi

# Unlike those in the proofs, these items can't be copied, and these closures log, count and fail.
cat > src/main.stet <<'END'
must only panic explicitly

import lists/pinlist { PinList }

unique type Track { title: Text, rating: F64 }
data Unrated {}

fn main() {
  var list = PinList<Track>.new()
  list.push_free(Track { title: "b", rating: 2.0 })
  list.insert_free(0, Track { title: "c", rating: 3.0 })
  list.push_free(Track { title: "a", rating: 1.0 })
  list.move_free(0, 1)
  opener = list.add_pinned(Track { title: "O", rating: 5.0 }, :front(0))
  closer = list.pin_free(0, :front(0))
  list.repin(closer, :back(0), 1)
  list.unpin(closer)
  _ = list.replace_free(list.replace_free([]))

  var calls = 0
  list.retain_free(track => {
    Log.line("keeping a track")
    track.rating > 0.0
  })

  list.sort_free_with((a, b) => {
    calls += 1
    a.rating > b.rating
  })

  list.sort_free_by(track => {
    calls += 1
    track.rating
  })

  if edit list.at(0) is some(track) { track.title.add("!") }
  if edit list.get(:free(0)) is some(track) { track.title.add("?") }
  list.each((_, _, track) => {
    if track.rating.is_nan() { fail Unrated {} }
    Console.print(track.title)
  })

  if list.find_pin(opener) is some(pin) and list.slot_at(pin.position) is some(slot) {
    Console.print("{list.has(slot) and list.position_of(slot) == 0 and list.free_before(2) == 1}")
  }

  Console.print("{list.size()} items, {list.pins().size} pinned, {list.displaced().size} displaced")
  Console.print(PinList<Text>.new(["x", "y"]).list().join(" "))
  Console.print("{list.check_drop(2)}")
  Console.print("{list.drop(2, Track { title: "d", rating: 4.0 })} {list.drag(2, 4)}")
  _ = list.remove(:pinned(opener))
  Log.line("{calls} calls, and {list.take_reports().size} reports")
}
END

stet release
out/main > ../printed
diff - ../printed <<'END'
O!
a?
b
c
true
4 items, 1 pinned, 0 displaced
x y
1
1 3
END

# Likewise for a keyed list, with keys that can't be printed.
cat > src/main.stet <<'END'
must only panic explicitly

import lists/pinlist/keyed { Entry, KeyedList }

type Code { text: Text }
unique type Track { rating: F64 }
data Unrated {}

fn code(text: Str) -> Code { Code { text } }

fn entry(text: Str, rating: F64) -> Entry<Code, Track> { Entry(code(text), Track { rating }) }

fn main() {
  var list = KeyedList.new([entry("a", 1.0)])
  list.push_free(code("b"), Track { rating: 2.0 })
  list.insert_free(0, code("c"), Track { rating: 3.0 })
  list.move_free(0, 1)
  opener = list.add_pinned(code("O"), Track { rating: 5.0 }, :front(0))
  closer = list.pin_free(0, :front(0))
  list.repin(closer, :back(0), 1)
  list.unpin(closer)
  list.pin_key(code("b"), :back(0))
  list.unpin_key(code("b"))
  list.pin_key(code("c"), :back(0))
  list.set_mark(code("c"), :feed_bound)
  _ = list.replace_free(list.replace_free([]))
  keys = list.refresh([entry("d", 4.0), entry("O", 6.0), entry("a", 1.0), entry("e", 0.0)])

  var calls = 0
  list.retain_free(track => {
    Log.line("keeping a track")
    track.item.rating > 0.0
  })

  list.sort_free_with((a, b) => {
    calls += 1
    a.item.rating > b.item.rating
  })

  list.sort_free_by(track => {
    calls += 1
    track.key.text[..]
  })

  if edit list.at(0) is some(track) { track.rating += 10.0 }
  if edit list.get(:free(0)) is some(track) { track.rating += 20.0 }
  if edit list.find(code("d")) is some(track) { track.rating += 30.0 }
  list.each((_, _, track) => {
    if track.item.rating.is_nan() { fail Unrated {} }
    Console.print("{track.key.text} {track.item.rating}")
  })

  if list.find_pin(opener) is some(pin) and list.slot_at(pin.position) is some(slot) {
    Console.print("{list.has(slot) and list.position_of(slot) == 0 and list.free_before(2) == 1}")
    Console.print("{list.key_of(slot) == list.key_at(0) and list.slot_of(code("O")) == slot}")
    Console.print("{list.position_of_key(code("O")) == 0 and list.mark_of(code("O")) == :kept}")
  }

  Console.print("{list.size()} items, {list.pins().size} pinned, {list.displaced().size} displaced")
  Console.print("{list.free_items().size} free, {keys.added.size} added, {list.has_key(code("c"))}")
  Console.print("{KeyedList<Int, Text>.empty().list().size}")
  list.check_replace_free([entry("f", 7.0)])
  Console.print("{list.check_drop(2, code("f"))}")
  Console.print("{list.drop(2, code("f"), Track { rating: 7.0 })} {list.drag(2, 3)}")
  _ = (list.remove(:pinned(opener)), list.remove_key(code("a")))
  Log.line("{calls} calls, and {list.take_reports().size} reports")
}
END

stet release
out/main > ../printed
diff - ../printed <<'END'
O 16
a 21
d 34
true
true
true
3 items, 1 pinned, 0 displaced
2 free, 2 added, false
0
1
1 2
END
