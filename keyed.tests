// The helpers come first, and then the tests, grouped by the rule that they check. "a:2" is the
// item with the key a and the contents 2, and "a" is short for "a:0".

// --- Helpers ---

type Page = KeyedList<Text, Int>

const tenth_to_twelfth: [(Str, Place)] = [("P", :front(9)), ("Q", :front(10)), ("R", :front(11))]

fn stories(text: Str) -> List<Entry<Text, Int>> {
  text.words().map(word => {
    (key, contents) = word.cut(':')
    Entry<Text, Int> { key, item: (contents else "0").to_int() else panic("not a number") }
  })
}

// Makes a page of these free stories, and adds these pins in order, all with the priority 0.
fn page_of(free: Str, pins: [(Str, Place)] = []) -> Page {
  var page = KeyedList.new(stories(free))
  for (key, place) in pins { page.add_pinned(key, 0, place) }
  page
}

fn pin_of(page: Page, key: Text) -> PinId {
  some(:pinned(id)) = page.slot_of(key) else panic("that item isn't pinned")
  id
}

// Writes out a page of stories or of tickets, as it's displayed.
fn shown<T: Owned + Shown>(page: KeyedList<Text, T>) -> Text {
  var words = List<Text>()
  page.each((_, _, entry) => words.push("{entry.key}:{entry.item}".trim_suffix(":0")))
  words.join(" ")
}

// Takes the reports, and gives each one's key, position and standing.
fn news(edit page: Page) -> List<(Text?, Int, pinlist.Standing)> {
  page.take_reports().map(pin => (page.key_of(:pinned(pin.id)), pin.position, pin.standing))
}

// Refreshes the page, and gives the keys that were added, removed and skipped.
fn refreshed(edit page: Page, feed: Str) -> (Text, Text, Text) {
  keys = page.refresh(stories(feed))
  (keys.added.join(" "), keys.removed.join(" "), keys.skipped.join(" "))
}

// An item that can't be copied.
unique type Ticket { number: Int }

Ticket is Shown {
  fn text(self) -> Text { "{@number}" }
}

// Like `stories`, with a ticket for each one's contents.
fn tickets(text: Str) -> List<Entry<Text, Ticket>> {
  stories(text).map(story => Entry(story.key, Ticket { number: story.item }))
}

// Replaces the free items with a batch, and returns whichever items are left over.
fn exchange(
  edit list: KeyedList<Text, Ticket>,
  take batch: List<Entry<Text, Ticket>>,
) -> List<Entry<Text, Ticket>> {
  list.check_replace_free(batch) catch _ { return batch }
  list.replace_free(batch)
}

// --- A key finds its own item ---

test "a key finds its item, slot and position, and each of those finds the key" {
  page = page_of("a:1 b:2")
  expect page.has_key("b") and page.find("b") == 2
  expect page.slot_of("b") == :free(1) and page.position_of_key("b") == 1
  expect page.key_of(:free(1)) == "b" and page.key_at(1) == "b"
  expect page.key_of(:free(2)) is none and page.key_at(each(-1, 2)) is none
}

test "list gives each key with its item, as they're displayed" {
  expect page_of("a:1 b:2", [("P", :front(1))]).list() == stories("a:1 P b:2")
}

test "an item keeps its key as it's moved and changed" {
  var page = page_of("a:1 b:2 c:3")
  page.sort_free_by(entry => -entry.item)
  page.move_free(0, 1)
  if edit page.at(0) is some(item) { item += 10 }
  if edit page.get(:free(1)) is some(item) { item += 20 }
  if edit page.find("a") is some(item) { item += 30 }
  expect shown(page) == "b:12 c:23 a:31"
  page.sort_free_with((a, b) => a.key < b.key)
  expect page.find("b") == 12 and page.position_of_key("b") == 1
}

test "a key follows its item through a sort, a repin and an unpin" {
  var page = page_of("a:1 b:2 c:3")
  id = page.pin_key("c", :front(0))
  expect page.position_of_key("b") == 2 and page.slot_of("b") == :free(1)
  page.sort_free_by(entry => -entry.item)
  expect page.position_of_key("b") == 1 and page.slot_of("b") == :free(0)
  if edit page.at(1) is some(item) { item = 9 }
  expect page.find("b") == 9

  expect page.pin_key("c", :back(0)) == id
  expect shown(page) == "b:9 a:1 c:3"
  expect page.unpin_key("c") == 2
  expect shown(page) == "b:9 a:1 c:3" and page.free_items() == stories("b:9 a:1 c:3")
  expect page.unpin_key("c") fails :not_pinned("c")
}

test "a report leads to its item's key, and to its rival's" {
  var page = page_of("a b")
  rival = page.pin_key("b", :front(0))
  page.pin_key("a", :front(0))
  expect news(edit page) == [("a", 1, :outranked(rival))]
  expect page.key_of(:pinned(rival)) == "b"
}

test "keyed items needn't be copyable" {
  var list = KeyedList<(Int, Bool), Ticket>.empty()
  list.add_pinned((1, true), Ticket { number: 1 }, :back(0))
  list.refresh([Entry((1, true), Ticket { number: 2 }), Entry((1, false), Ticket { number: 3 })])
  expect list.at(0)?.number == 3 and list.find((1, true))?.number == 2
}

// --- Keys that clash, and keys that are unknown ---

test "the first key to be repeated is refused, and nothing changes" {
  expect page_of("a b b a") fails :duplicate_key("b")
  var page = page_of("a b")
  expect page.push_free("a", 1) fails :duplicate_key("a")
  expect page.insert_free(0, "b", 1) fails :duplicate_key("b")
  expect page.replace_free(stories("c d d c")) fails :duplicate_key("d")
  expect shown(page) == "a b" and page.has_key("a") and not page.has_key("c")
}

test "free and pinned items can't share a key" {
  var page = page_of("a b c")
  page.pin_key("b", :back(0))
  expect page.push_free("b", 0) fails :duplicate_key("b")
  expect page.add_pinned("a", 0, :front(0)) fails :duplicate_key("a")
  expect page.replace_free(stories("c b c")) fails :duplicate_key("b")
  expect shown(page) == "a c b"
  page.replace_free(stories("c a"))
  expect shown(page) == "c a b"
  expect page.remove_key("b") == Entry("b", 0)
  page.push_free("b", 0)
  expect page.slot_of("b") == :free(2)
}

test "an insertion at a bad index fails for that, and doesn't use up its key" {
  var page = page_of("a")
  expect page.insert_free(each(-1, 2), each("a", "b"), 0) fails :no_such_index(_)
  page.insert_free(0, "b", 0)
  expect shown(page) == "b a"
}

test "a key can be used again, however its item went" {
  var page = page_of("a:1 b")
  match each(0..4) {
    0 => expect page.remove(:free(0)) == Entry("a", 1)
    1 => expect page.remove_key("a") == Entry("a", 1)
    2 => page.retain_free(entry => entry.key != "a")
    else => expect page.replace_free(stories("b")) == stories("a:1 b")
  }

  expect not page.has_key("a") and page.has_key("b")
  page.push_free("a", 2)
  expect shown(page) == "b a:2"
}

test "an unknown key finds nothing" {
  var page = if each(true, false) { page_of("a") } else { Page.empty() }
  expect not page.has_key("z") and page.find("z") is none
  expect page.slot_of("z") is none and page.position_of_key("z") is none
  expect page.remove_key("z") is none
}

test "an unknown key can't be pinned, unpinned or marked, and a free item can't be marked" {
  var page = page_of("a")
  expect page.pin_key("z", :front(0)) fails :no_such_key("z")
  expect page.unpin_key("z") fails :no_such_key("z")
  expect page.set_mark("z", :kept) fails :no_such_key("z")
  expect page.set_mark("a", :kept) fails :not_pinned("a")
  expect shown(page) == "a" and page.mark_of(each("a", "z")) is none
}

test "a problem names its key" {
  expect "{KeyProblem<Int>.duplicate_key(7)}" == "two items would have the key 7"
  expect "{KeyProblem<Text>.no_such_key("z")}" == "no item has the key z"
  expect "{KeyProblem<Text>.not_pinned("a")}" == "the item with the key a isn't pinned"
}

// --- Marks and priorities ---

test "a new pin is kept and has the priority 0, whatever its item had before" {
  var page = page_of("a b")
  page.unpin(page.pin_key("a", :front(0), 5, :feed_bound))
  page.pin_key("a", :front(0))
  page.pin_free(0, :front(1))
  page.add_pinned("c", 0, :front(2))
  expect page.mark_of(each("a", "b", "c")) == :kept
  expect page.pins().map(pin => pin.priority) == [0, 0, 0]
}

test "a repin keeps the mark and the priority, unless they're given" {
  var page = page_of("a b")
  id = page.pin_key("a", :front(0), 5, :feed_bound)
  page.repin(id, :front(1), 6)
  page.pin_key("a", :back(1))
  expect page.mark_of("a") == :feed_bound and page.find_pin(id)?.priority == 6
  page.pin_key("a", :back(1), 0, :kept)
  expect page.mark_of("a") == :kept and page.find_pin(id)?.priority == 0
}

test "changing a mark isn't asking for the place again" {
  var page = page_of("a b")
  id = page.pin_key("a", :front(0))
  page.pin_key("b", :front(0))
  match each(0..3) {
    0 => page.set_mark("a", :feed_bound)
    1 => page.repin(id, :front(0), 0, :feed_bound)
    else => _ = page.pin_key("a", :front(0), mark: :feed_bound)
  }

  expect shown(page) == "a b" and page.mark_of("a") == :feed_bound
}

// --- Series ---

test "a keyed series that's beyond the list is shown in order" {
  var page = page_of("a b c", tenth_to_twelfth)
  last = pin_of(page, "R")
  expect shown(page) == "a b c P Q R" and page.position_of_key("R") == 5
  expect page.check_drop(6, "n") fails :position_held(6, last)
  expect news(edit page) == [("P", 3, :too_short), ("Q", 4, :too_short), ("R", 5, :too_short)]

  page = page_of("a b c", [("Q", :front(10)), ("R", :front(11)), ("P", :front(9))])
  expect shown(page) == "a b c P Q R"
  page = page_of("a b c", [("P", :back(9)), ("Q", :back(10)), ("R", :back(11))])
  expect shown(page) == "R Q P a b c"
}

test "a keyed series gives way a part at a time, and returns" {
  var page = page_of("a b c", [("P", :front(3)), ("Q", :front(4)), ("R", :front(5))])
  expect shown(page) == "a b c P Q R" and news(edit page) == []
  _ = page.remove_key("a")
  expect shown(page) == "b c R P Q" and news(edit page) == [("R", 2, :too_short)]
  _ = page.remove_key("b")
  expect shown(page) == "c Q R P" and news(edit page) == [("Q", 1, :too_short)]
  _ = page.remove_key("c")
  expect shown(page) == "P Q R" and news(edit page) == [("P", 0, :too_short)]
  page.replace_free(stories("a b c"))
  expect shown(page) == "a b c P Q R"
  expect news(edit page) == [("P", 3, :in_place), ("Q", 4, :in_place), ("R", 5, :in_place)]
}

test "a keyed series yields to a higher priority" {
  var page = page_of("a")
  page.add_pinned("P", 0, :front(9), 5)
  page.add_pinned("Q", 0, :front(10))
  page.add_pinned("R", 0, :front(11))
  page.add_pinned("S", 0, :front(11))
  expect shown(page) == "a Q S R P"
}

test "putting a keyed series in order moves no other pin" {
  page = page_of("a", [("P", :front(9)), ("X", :back(0)), ("Y", :back(0)), ("Q", :front(10))])
  expect shown(page) == "a P Y Q X"
}

test "unpinning the middle of a keyed series leaves that item in front of the other parts" {
  var page = page_of("a b c", tenth_to_twelfth)
  _ = page.take_reports()
  expect page.unpin_key("Q") == 3 and shown(page) == "a b c Q P R"
  expect news(edit page) == [("P", 4, :too_short)]
}

test "a part leaves its keyed series with a new priority, and rejoins it with the old one" {
  var page = page_of("a b c", tenth_to_twelfth)
  _ = page.take_reports()
  page.pin_key("P", :front(9), 1)
  expect shown(page) == "a b c Q R P"
  expect news(edit page) == [("P", 5, :too_short), ("Q", 3, :too_short), ("R", 4, :too_short)]
  page.pin_key("P", :front(9), 0)
  expect shown(page) == "a b c P Q R"
  expect news(edit page) == [("Q", 4, :too_short), ("R", 5, :too_short), ("P", 3, :too_short)]
}

test "a keyed drop that gives one part its place goes by how the series would be split" {
  var page = page_of("a b", [("P", :front(5)), ("Q", :front(6)), ("R", :front(7))])
  expect shown(page) == "a b P Q R"
  _ = page.take_reports()
  (p, q, r) = (pin_of(page, "P"), pin_of(page, "Q"), pin_of(page, "R"))
  expect page.check_drop(3, "n") fails :position_held(3, q)
  expect page.check_drop(4, "n") fails :position_held(4, r)
  expect page.check_drop(5, "n") fails :position_held(5, p)
  expect page.drop(2, "n", 0) == 2 and shown(page) == "a b n Q R P"
  expect news(edit page) == [("P", 5, :in_place)]
}

test "a keyed series at each end leaves only the middle for a drop or a drag" {
  var page = page_of("", [("P", :front(9)), ("X", :back(9)), ("Q", :front(10)), ("Y", :back(10))])
  expect shown(page) == "Y X P Q"
  first = pin_of(page, "Y")
  expect page.drop(2, "n", 0) == 0 and shown(page) == "Y X n P Q"
  expect page.drag(2, 0) fails :position_held(0, first)
}

// --- Drag and drop ---

test "a key finds its item where it was dropped or dragged" {
  var page = page_of("a:1 b:2", [("P", :front(0))])
  expect page.drop(2, "n", 3) == 1 and shown(page) == "P a:1 n:3 b:2"
  expect page.position_of_key("n") == 2
  expect page.drag(3, 1) == 0 and shown(page) == "P b:2 a:1 n:3"
  expect page.position_of_key("b") == 1 and page.find("b") == 2
  expect page.drop(1, "a", 4) fails :duplicate_key("a")
  expect page.drop(9, "a", 4) fails :no_such_position(9)
  expect shown(page) == "P b:2 a:1 n:3"
}

test "keyed drops and drags flow around pins" {
  var page = page_of("a b c d", [("P", :front(1)), ("X", :back(0))])
  if each(true, false) {
    expect page.drop(3, "n", 0) == 2 and shown(page) == "a P b n c d X"
    expect page.drop(0, "m", 0) == 0 and shown(page) == "m P a b n c d X"
  } else {
    expect page.drag(0, 3) == 2 and shown(page) == "b P c a d X"
    expect page.drag(4, 0) == 0 and shown(page) == "d P b c a X"
    expect page.drag(2, 2) == 1 and shown(page) == "d P b c a X"
  }

  expect news(edit page) == []
}

test "an empty keyed list has nothing to drag, and can be filled by drops" {
  var page = Page.empty()
  expect page.drag(0, 0) fails :no_such_position(0)
  expect page.drop(0, "a", 0) == 0 and page.drop(1, "b", 0) == 1 and page.drop(1, "c", 0) == 1
  expect shown(page) == "a c b"
}

test "a keyed list refuses a position that's out of range, and then a drag of a pinned item" {
  var page = page_of("a b", [("P", :front(0))])
  id = pin_of(page, "P")
  expect page.drop(4, "n", 0) fails :no_such_position(4)
  expect page.drop(-1, "n", 0) fails :no_such_position(-1)
  expect page.drag(each(0, 1), 3) fails :no_such_position(3)
  expect page.drag(7, 9) fails :no_such_position(7)
  expect page.drag(0, 2) fails :item_pinned(id)
  expect shown(page) == "P a b" and not page.has_key("n")
}

test "a drop on a pin fails for a key that's taken, and doesn't use up one that isn't" {
  var page = page_of("a", [("P", :front(0))])
  id = pin_of(page, "P")
  taken = each("a", "P")
  expect page.drop(0, taken, 0) fails :duplicate_key(taken)
  expect page.drop(0, "n", 0) fails :position_held(0, id)
  expect not page.has_key("n")
  expect page.drop(1, "n", 0) == 0 and shown(page) == "P n a"
}

test "a keyed drag moves no pin, and a drop that ends a collision is reported" {
  var page = page_of("a b c", [("P", :front(2)), ("Q", :back(2))])
  expect shown(page) == "a Q P b c"
  _ = page.take_reports()
  expect page.drag(0, 4) == 2 and shown(page) == "b Q P c a"
  expect news(edit page) == []
  expect page.drop(0, "n", 0) == 0 and shown(page) == "n b P Q c a"
  expect news(edit page) == [("Q", 3, :in_place)]
}

// --- Asking first ---

test "the caller still has a batch whose keys clash" {
  var list = KeyedList.new(tickets("a b"))
  expect exchange(edit list, tickets("c d c")).map(entry => entry.key) == ["c", "d", "c"]
  expect exchange(edit list, tickets("c d")).map(entry => entry.key) == ["a", "b"]
}

test "asking about a keyed drop gives its index or its failure, and needs no item" {
  var list = KeyedList.new(tickets("a b"))
  last = list.add_pinned("X", Ticket { number: 9 }, :back(0))
  expect list.check_drop(3, "n") fails :position_held(3, last)
  bad = each(Int.min_value(), -1, 4, Int.max_value())
  expect list.check_drop(bad, "n") fails :no_such_position(bad)
  expect list.check_drop(2, "n") == 2 and shown(list) == "a b X:9"
  expect list.drop(2, "n", Ticket { number: 7 }) == 2 and shown(list) == "a b n:7 X:9"
}

test "asking about a keyed drop goes by where the pins would be afterward" {
  var page = page_of("a b c", [("X", :back(0)), ("Y", :back(2))])
  last = pin_of(page, "X")
  third = pin_of(page, "Y")
  expect shown(page) == "a b Y c X"
  expect [0, 1, 2, 4].map(position => page.check_drop(position, "n")) == [0, 1, 2, 3]
  expect page.check_drop(3, "n") fails :position_held(3, third)
  expect page.check_drop(5, "n") fails :position_held(5, last)
}

test "asking names the key, position or pin that the edit would" {
  var list = KeyedList.new(tickets("a b"))
  first = list.add_pinned("P", Ticket { number: 9 }, :front(0))
  expect list.check_drop(0, "a") fails :duplicate_key("a")
  expect list.check_drop(9, "a") fails :no_such_position(9)
  expect list.check_drop(0, "n") fails :position_held(0, first)
  expect list.check_drop(1, "n") == 0
  expect list.check_replace_free(tickets("c P c")) fails :duplicate_key("P")
  expect list.check_replace_free(tickets("c d c")) fails :duplicate_key("c")

  batch = tickets("c a")
  list.check_replace_free(batch)
  expect shown(list) == "P:9 a b" and not list.has_key("c") and not list.has_key("n")
  _ = list.replace_free(batch)
  expect shown(list) == "P:9 c a"
}

test "asking about a batch names a pinned key, until that item is unpinned" {
  var page = page_of("a b")
  page.pin_key("a", :front(0), mark: :feed_bound)
  expect page.check_replace_free(stories("c a")) fails :duplicate_key("a")
  expect page.check_replace_free([]) succeeds
  page.unpin_key("a")
  expect page.check_replace_free(stories("c a")) succeeds
  expect shown(page) == "a b" and not page.has_key("c")
}

// --- Refresh ---

test "a pinned story that's in the feed is shown once, with the feed's contents" {
  var page = page_of("a b c d:1 e")
  id = page.pin_key("d", :front(0))
  for added in ["f", ""] {
    expect refreshed(edit page, "f a b c d:2 e") == (added, "", "")
    expect shown(page) == "d:2 f a b c e" and page.slot_of("d") == :pinned(id)
    expect news(edit page) == []
  }
}

test "a feed-bound pin goes with its story, which returns free, while a kept one stays" {
  var page = page_of("a b c", [("x", :back(0))])
  id = page.pin_key("b", :front(0), mark: :feed_bound)
  expect shown(page) == "b a c x"
  expect refreshed(edit page, "c d") == ("d", "b a", "")
  expect shown(page) == "c d x" and page.get(:pinned(id)) is none and page.find_pin(id) is none
  expect news(edit page) == []

  expect refreshed(edit page, "c b d") == ("b", "", "")
  expect shown(page) == "c b d x" and page.slot_of("b") == :free(1)
  expect refreshed(edit page, "") == ("", "c b d", "")
  expect shown(page) == "x"
}

test "where the feed repeats a key, the first counts" {
  var page = page_of("a:0")
  page.pin_key("a", :back(0))
  expect refreshed(edit page, "a:1 b:1 a:2 c:1 a:3 b:2") == ("b c", "", "a a b")
  expect shown(page) == "b:1 c:1 a:1"
}

test "pins keep their ranks through a refresh, and one returns when its rival is withdrawn" {
  var page = page_of("a b c d e")
  page.pin_key("c", :front(1))
  page.pin_key("a", :front(1))
  expect shown(page) == "b c a d e"
  _ = page.take_reports()
  page.set_mark("c", :feed_bound)
  page.refresh(stories("a e d c b"))
  expect shown(page) == "e c a d b" and news(edit page) == []
  expect refreshed(edit page, "a e d b") == ("", "c", "")
  expect shown(page) == "e a d b" and news(edit page) == [("a", 1, :in_place)]
}

test "a second refresh doesn't lose the news of the first" {
  var page = page_of("a b c d e")
  page.pin_key("a", :front(4))
  for _ in 0..2 { page.refresh(stories("a b")) }
  expect shown(page) == "b a" and news(edit page) == [("a", 1, :too_short)]
  page.refresh(stories("a b c d e f"))
  expect shown(page) == "b c d e a f" and news(edit page) == [("a", 4, :in_place)]
}

test "removed keys are listed as they were displayed, and not by their pins' strength" {
  var page = page_of("a b c d")
  page.pin_key("a", :back(0), 9, :feed_bound)
  page.pin_key("d", :front(1), 0, :feed_bound)
  expect refreshed(edit page, "") == ("", "b d c a", "")
  expect page.size() == 0
}

test "a refresh removes a dropped item too, and lists keys as they were dragged" {
  var page = page_of("a b c", [("X", :back(0))])
  page.drop(1, "n", 0)
  page.drag(3, 0)
  expect shown(page) == "c a n b X"
  expect refreshed(edit page, "b d") == ("d", "c a n", "")
  expect shown(page) == "b d X"
}

test "a refresh that takes a part out of a series leaves the rest in order" {
  var page = page_of("a b c", tenth_to_twelfth)
  _ = page.take_reports()
  page.set_mark("Q", :feed_bound)
  expect refreshed(edit page, "R c P c") == ("", "a b Q", "c")
  expect shown(page) == "c P R"
  expect news(edit page) == [("P", 1, :too_short), ("R", 2, :too_short)]
}
