# pinlist

pinlist is a Stet package for programs that show an ordered list, such as a front page or a playlist,
in which a few items have to stay put while the rest keep changing. An editor may want one story to
stay third and another to stay last, however many others arrive, leave or are sorted.

You *pin* those items to places, counted from either end, and edit the other, *free* items as you
would any list. They flow around the pins. If two pins want the same place, or the list gets too
short, the package moves a pin to the nearest open position, tells you, and puts it back as soon as it
can. If your items come from a feed, give them [keys](#keys-and-feeds), and the list can be refreshed
from it without losing its pins.

## Getting started

Add the package to your project with `stet add PATH/TO/pinlist lists/pinlist`. Then put this in
src/main.stet, and run it with `stet run`. The comment beside each print shows what it prints.

```stet
import lists/pinlist { PinList }

fn main() {
  var page = PinList<Text>.new(["otters", "harbor", "council"])
  page.add_pinned("INTERVIEW", :front(2))  // Third, since places count from 0.
  page.add_pinned("CROSSWORD", :back(0))  // Last.

  page.push_free("comet")
  page.sort_free_with((a, b) => a < b)
  Console.print(page.list().join(" "))  // comet council INTERVIEW harbor otters CROSSWORD

  storm = page.add_pinned("STORM", :front(2), priority: 9)
  Console.print(page.list().join(" "))  // comet council STORM INTERVIEW harbor otters CROSSWORD
  for pin in page.displaced() {
    Console.print("a pin was moved to position {pin.position}")  // a pin was moved to position 3
  }

  _ = page.remove(:pinned(storm))
  Console.print(page.list().join(" "))  // comet council INTERVIEW harbor otters CROSSWORD
}
```

[demo/main.stet](demo/main.stet) is a front page that tells its editor whenever a pin gives way or
returns. Build it with `stet build demo/main.stet -o tmp/demo`, and run `tmp/demo`.

## Where things go

1. Each place goes to the strongest pin that asks for it. A higher priority is stronger, and of two
   that are equal, so is the one that asked first.
2. A pin that lost its place, or whose place is beyond the end of the list, is *displaced*. The
   displaced pins, strongest first, each take the nearest position that no pin holds, so they never
   push another pin out of its own place. If two positions are equally near, a pin takes the one
   farther from the end that it counts from.
3. Pins that have the same priority, and whose places are beyond the same end of the list, are a
   *series*. They share out the positions that they've taken, so that they're shown in the order of
   their places: tenth before eleventh, and tenth from the back after eleventh from the back. Of two
   that ask for the same place, the first to ask is nearer to it. No other item moves, so a part that
   can have its own place keeps it, even if that splits its series.
4. The free items fill the rest, in their own order.

None of this depends on where a pin was before, so it returns as soon as its place is available.

## Calls

A **position** counts all the items as they're displayed, and an **index** counts only the free
ones. Both start at 0. A **slot** names an item, as `:free(index)` or `:pinned(id)`. A pin's id lasts
until it's removed or unpinned, and is [only for the list that gave it](#warnings-and-limits).

| To | Call |
|-|-|
| Read | `size()`, `at(position)`, `get(slot)`, `has(slot)`, `each(visit)`, `list()`, `free_items` |
| Translate | `slot_at(position)`, `position_of(slot)`, and `free_before(position)` for the number of free items that are displayed before it |
| [Drag and drop](#drag-and-drop) | `drop(position, item)`, `drag(from, to)` |
| [Ask first](#asking-first) | `check_drop(position)` |
| Edit the free items | `push_free(item)`, `insert_free(index, item)`, `move_free(from, to)`, `sort_free_by(key)`, `sort_free_with(before)`, `retain_free(keep)`, `replace_free(items)` |
| Pin | `add_pinned(item, place, priority = 0)`, `pin_free(index, place, priority = 0)`, `repin(id, place, priority)`, `unpin(id)` |
| Remove any item | `remove(slot)` |
| See how the pins stand | `pins()`, `find_pin(id)`, `displaced()` |
| Hear what's changed | `take_reports()` |

The last two rows describe a pin as a `Pin`, which has its `id`, `place`, `priority`, `position` and
`standing`. That's `:in_place`, `:too_short`, or `:outranked(id)` with the pin that has its place.
`take_reports()` returns the pins that have been displaced, moved again or returned since you last
called it, including any that was repinned to a place that it can't have. Call it after each edit to
hear of every move, or after several for their net effect, in which a pin that left and came back has
no news. A displaced pin's moves are measured from the end that it counts from, so one that stays
second to last isn't reported again as the list grows. It's reported again if its place or the reason
changes, but not just for a new priority. Pins are always listed strongest first.

A lookup or a removal returns none for what isn't there. Any other edit fails with a `Problem` if
it's given a bad index or id, and then changes nothing.

## Drag and drop

`drop` adds a free item, and `drag` moves one, by displayed position. Each takes the position that the
item is to have afterward, and returns its index. Reports treat each as one edit. Dragging a free item
to where it is changes nothing.

```stet
var page = PinList<Text>.new(["a", "b", "c"])
page.add_pinned("P", :front(1))
page.add_pinned("X", :back(0))  // a P b c X
page.drop(3, "n")  // a P b n c X, and returns 2
page.drag(4, 0)  // c P a b n X, and returns 0
```

Each fails with the first `PositionProblem` here that applies, and then changes nothing.

| Failure | When |
|-|-|
| `:no_such_position(position)` | A position is outside the list, though a drop's may be the list's size. If both of a drag's are, it names `from` |
| `:item_pinned(id)` | The item that's dragged is pinned |
| `:position_held(position, id)` | A pin would be displayed at the position that's asked for, even a displaced one |

A drop makes the list longer, which can move pins, and what counts is where they'd be afterward. So
on the page above, a drop at `size()` fails, and one at X's present position goes just before X.

## Asking first

**A refused edit doesn't hand back what it was given.** If you have no spare, as with an item that
can't be copied, ask before you give it up. `check_drop` takes no item, and returns the index that
`drop` would, or fails just as `drop` would.

```stet
// If the drop would be refused, this fails while the story is still on its own page.
fn move_story(edit from: PinList<Story>, slot: Slot, edit to: PinList<Story>, position: Int) {
  to.check_drop(position)
  story = from.remove(slot) else return
  to.drop(position, story)
}
```

Asking only reads the list, and uses up no report. The answer holds until that list is next edited, so
to move an item within one list, use `drag`.

| Before | Ask |
|-|-|
| `drop(position, item)` | `check_drop(position)` |
| `insert_free(index, …)` | Whether the index is from 0 up to the number of free items |
| A [keyed](#keys-and-feeds) `drop(position, key, item)` | `check_drop(position, key)` |
| A keyed `replace_free(entries)` | `check_replace_free(entries)`, which only borrows them, and fails just as the edit would |
| `KeyedList.new(entries)` | `check_replace_free(entries)`, of an empty list |
| A keyed `push_free`, `insert_free` or `add_pinned` | `has_key(key)` |

## Keys and feeds

In a `KeyedList`, every item has a key of its own, such as a Text or an Int.

```stet
import lists/pinlist/keyed { Entry, KeyedList }

fn main() {
  var page = KeyedList<Text, Text>.new([Entry("a", "otters"), Entry("b", "strom")])
  page.add_pinned("x", "CROSSWORD", :back(0))
  page.pin_key("b", :front(0), mark: :feed_bound)

  page.refresh([Entry("c", "comet"), Entry("a", "otters"), Entry("b", "storm")])
  Console.print(page.list().map(entry => entry.item).join(" "))  // storm comet otters CROSSWORD

  keys = page.refresh([Entry("c", "comet")])
  Console.print(keys.removed.join(" "))  // b a
}
```

It has all the calls above, by the same rules, with these differences:

- A call that adds an item takes its key just before it. Lists of items, closures and `remove` use an
  `Entry`, which has the `key` and the `item`, and `free_items()` is a call. `get` and `at` lend just
  the item, so changing it can't change its key.
- `new`, `replace_free` and the calls that add an item fail with `:duplicate_key(key)` at the first key
  that clashes with an earlier one, or with one that stays. `empty()` is a `new()` that can't fail.
  `drop` checks the key after the position's range, and before whether a pin would hold the position.
- Each pin has a **mark**, `:kept` or `:feed_bound`, and each call that pins or repins takes a `mark`
  last. If you leave it out, a new pin is kept, and a repin leaves the mark alone.

| To | Call |
|-|-|
| Learn a key | `key_at(position)`, `key_of(slot)`, and so `key_of(:pinned(report.id))` for a report |
| Look up a key | `has_key(key)`, `find(key)` for the item, `slot_of(key)`, `position_of_key(key)` |
| Edit by key | `remove_key(key)`, `pin_key(key, place, priority, mark)`, `unpin_key(key)` |
| Read or change a mark | `mark_of(key)`, `set_mark(key, mark)` |
| [Ask first](#asking-first) | `check_drop(position, key)`, `check_replace_free(entries)` |
| Refill the list | `refresh(feed)` |

`pin_key` repins an item that's already pinned. If you leave out the priority, a new pin's is 0, and a
repin leaves it alone. For an unknown key, a lookup or a removal returns none, and any other edit fails
with `:no_such_key(key)`. Unpinning or marking a free item fails with `:not_pinned(key)`. These three
failures are a `KeyProblem`, and change nothing.

`refresh` never fails, and reports treat it as one edit.

1. Where the feed repeats a key, the first counts, and the rest are skipped.
2. A pinned item takes the feed's contents. The feed's other items become the free ones, in its order.
3. If its key isn't in the feed, a kept pin stays, and a feed-bound one is removed with its item.
   Should that key return, it's a free item.

A pin that stays keeps its id, place, priority, mark and strength, and any news that you haven't taken.
A refresh returns the keys `added` and `skipped`, in the feed's order, and those `removed`, as they were
displayed.

## Warnings and limits

- **An id from another list can remove the wrong item, with no warning,** since a list may take it
  for one of its own pins. Use an id only with the list that gave it. A copy is another list, so if
  you undo by going back to a copy, forget the ids that were given since you made it.
- **A page that's rebuilt in a new list has new ids,** even if it looks the same. The package has no
  call to save a list, so if you restore one from `pins()`, keep the ids that the new list gives, and
  forget the old ones, which may now find other pins.
- **An empty feed removes every feed-bound pin,** as well as every free item, and those pins don't
  come back with their stories. So if a fetch fails, skip the refresh, and don't pass it on as an empty
  feed. An item that an editor dropped in by hand also goes at the next refresh, unless the feed has it
  or it has a kept pin.
- **A strong pin that loses its place can land below much weaker ones,** since it never takes their
  own places. If two urgent stories are both pinned first, and four ads second to fifth, the weaker
  story is shown sixth.
- **A drop at the bottom of the page fails while a pin would be last,** even one that's only there
  because the page is too short. A refused edit [doesn't hand back its item](#asking-first).
- **A negative place panics in your own code,** as `:front(n - 1)` does when n is 0. A place holds a
  Size, from 0 to 2^56, so check a number from outside with `Size.of(n)`.
- **Finding every item by its key takes quadratic time,** since `find` searches the free items. It
  took 0.1 s for 10,000 items, and 11 s for 100,000. To update them all, use `refresh` or `at`, which
  took under a second for a million.

## Cost

The package is meant for lists of any length, with up to a few thousand pins.

With p pins, `at`, `slot_at`, `free_before` and the position of a free item take O(log p) time,
however long the list is. Finding a pin by its id takes O(p).

An edit costs what it would on a plain List. If it changes the size or a pin, the pins are then laid
out again, without looking at the free items. In a list of a million items, that took about 0.3 µs
for 10 pins, up to 0.25 ms for 1,000 and 1 to 16 ms for 10,000. At worst it's O(p²), as it is for pins
that run backward from the end. So load many items with `new` or `replace_free`, and not one at a
time. Pins can only be added singly, which took up to 0.1 s for 1,000, and 3 to 50 s for 10,000.
If there's a series, the pins that are beyond the list are also sorted. That added about 0.25 µs for
10 pins, and up to 0.05 ms for 1,000. Nothing is sorted for a list with no series.

A drop lays out the pins once, even if one of them then refuses it, and so does `check_drop`. A drag
never does, but like `move_free` it's a removal and an insertion, which shift the items after it, so
its time depends on their type. Near the top of a million items, it took about 0.6 ms with Int items,
2 ms with Text, and 6 to 9 ms in a keyed list with Text for both its keys and its items.

In a keyed list, `has_key`, `mark_of`, `set_mark` and the check for a clash are hash lookups. The other
calls by key search the pins for a pinned item, and the free items for a free one. `retain_free` hashes
the remaining keys again, and `check_replace_free` hashes the batch's. A refresh lays out the pins
once, and otherwise takes time roughly in proportion to the list and the feed. For a million items,
that was 0.1 s with Int keys and 1,000 pins, and 0.3 s with Text keys and 3,000.

## What's proved

The compiler proves these for every list, after any edits. [proved.stet](proved.stet) and
[keyed_proved.stet](keyed_proved.stet) have the claims under the numbers of their rules in
[NOTES.md](NOTES.md), and each call's own claims are at the top of its code.

**For a plain list:**
- Every item is displayed exactly once, no position is empty, and the free items are in their own order.
- A pin has its place exactly when the list is long enough and no stronger pin asks for it. Otherwise,
  every position nearer to its place is held by a pin that's in its own place, or by a stronger one,
  where any pin of a series may stand in for another. Each series is shown in order.
- `displaced()` lists exactly the pins that are out of their places, each with a true reason, and
  `take_reports()` returns exactly those that have news.
- Translating a position to a slot and back leads to the same item. It only reads the list, and
  allocates nothing.
- Each edit changes just the items that it was asked to. A sort loses none, and if your comparison is
  a valid order, as `<` is and `<=` isn't, it puts them in that order, and those that tie keep theirs.
- An edit fails only for the reasons given above. A list never gives a pin's id to another pin.

**For a keyed list:**
- No two items share a key, and a key always finds its own item. A key that stays in the list finds
  the same contents, unless you write to the item, replace the free items or refresh.
- An edit that would repeat a key fails. `new` and `replace_free` name the first key that clashes.
- After a refresh, the feed's stories and the kept pins are each shown exactly once, and nothing else
  is. The stories have the feed's contents, and the free ones are in its order. A pin that stays is
  otherwise unchanged, and the keys that are returned as added and skipped are right.
- A refresh lays out the pins once. Repeating it at once changes nothing, and brings no new report.

**For both:**
- A drop or a drag puts its item at the position that was asked for, and keeps the other free items in
  order. It fails exactly when this page says that it does.
- Asking first gives the very answer that the edit then gives. An edit that fails has changed nothing.
- No edit or lookup loops forever. None panics, except adding a pin to a list that has given out
  2^63 - 1 ids. `stet add` mentions two more calls of `panic`, which are proved never to be reached.

The proofs are checked for the keys, items and closures that this project uses, such as Text, and they
take the standard library's sorts on trust. A closure of your own can still panic or hang, and a
program can still run out of memory.

## What's only tested

- A keyed list holds a plain one, but it's only tested that it follows the rest of that list's rules.
  For example, it isn't proved that a keyed sort loses no item, that its `list()` and reports are
  right, or that it never reuses a pin's id.
- Only tests check the keys that a refresh returns as removed, the place and priority that a keyed pin
  gets, the marks that edits leave, and which pin or position a keyed list's failure names.
- For both kinds of list, only tests check the order of the reports, the default priority, the wording
  of failures, that `each` stops at its first failure, and that `retain_free` asks about each item once.
- The cost is only tested. [test/growth.sh](test/growth.sh) and
  [test/keyed_growth.sh](test/keyed_growth.sh) check how the work grows for translations, layouts,
  reports, asking about a drop, edits at the end, `has_key` and `refresh`.
  [test/million.sh](test/million.sh) edits a list of a million items. The times under Cost were
  measured by hand, and nothing checks the cost of a sort, `retain_free`, `list`, `each` or an edit in
  the middle.

The tests also run generated edits of both kinds of list beside slow, plain models, and
[test/import.sh](test/import.sh) releases separate programs that make every call. To check everything,
run `stet prove --thorough`, and then `stet test --thorough --scripts`.
