// The helpers come first, and then the tests, grouped by the rule that they check. Each item is a
// letter, and the ones that start out pinned are capitals.

// --- Helpers ---

const third_and_last: [(Str, Place)] = [("T", :front(2)), ("Z", :back(0))]

// Makes a list of these free letters, and adds these pins in order, all with the priority 0.
fn page_of(free: Str, pins: [(Str, Place)] = []) -> PinList<Text> {
  var list = PinList.new(free.char_list().map(letter => "{letter}"))
  for (item, place) in pins { list.add_pinned(item, place) }
  list
}

// Pins P, Q and R to three places in a row, starting at this one, in the order given.
fn series(free: Str, first: Place, order: Str = "PQR") -> PinList<Text> {
  var list = page_of(free)
  for letter in order.chars {
    later = Int(letter) - Int('P')
    list.add_pinned("{letter}", match first {
      :front(offset) => :front(offset + later)
      :back(offset) => :back(offset + later)
    })
  }

  list
}

fn shown(list: PinList<Text>) -> Text { list.list().join("") }

// Takes the reports, and gives each one's item, position and standing.
fn news(edit list: PinList<Text>) -> List<(Text?, Int, Standing)> {
  list.take_reports().map(pin => (copy list.get(:pinned(pin.id)), pin.position, pin.standing))
}

// A failure for a closure to stop with.
data Found { position: Int }

// An item that can't be copied.
unique type Ticket { number: Int }

fn tickets(numbers: [Int]) -> PinList<Ticket> {
  PinList.new(numbers.map(number => Ticket { number }))
}

// Moves one list's first item to a position in another, unless it would be refused there.
fn move_over(edit from: PinList<Ticket>, edit to: PinList<Ticket>, position: Int) {
  to.check_drop(position) catch _ { return }
  ticket = from.remove(:free(0)) else return
  _ = to.drop(position, ticket) catch _ {}
}

// --- Reading and translating ---

test "positions and slots translate both ways" {
  var list = page_of("ab")
  id = list.add_pinned("X", :front(1))
  for position, slot in [Slot.free(0), Slot.pinned(id), Slot.free(1)] {
    expect list.slot_at(position) == slot and list.position_of(slot) == position
    expect list.at(position) == list.get(slot)
  }
}

test "nothing is found outside the list" {
  list = page_of(each("", "ab"))
  outside = each(Int.min_value(), -1, 2, Int.max_value())
  expect list.slot_at(outside) is none and list.at(outside) is none
  expect list.position_of(:free(outside)) is none and list.get(:free(outside)) is none
}

test "an item that's inserted at the index for a pin's position goes just past the pin" {
  var list = page_of("abc", third_and_last)
  expect List.filled_by(7, position => list.free_before(position)) == [0, 1, 2, 2, 3, 3, none]
  list.insert_free(2, "x")
  expect shown(list) == "abTxcZ"
}

test "an item can be changed where it is" {
  var list = page_of("ab")
  id = list.add_pinned("X", :front(0))
  if edit list.get(:pinned(id)) is some(item) { item.add("!") }
  if edit list.at(1) is some(item) { item.add("?") }
  expect shown(list) == "X!a?b"
  if edit list.at(0) is some(item) { item.add("?") }
  if edit list.get(:free(1)) is some(item) { item.add("!") }
  expect shown(list) == "X!?a?b!"
}

test "each stops at its closure's first failure" {
  // Positions 2 and 4 are pinned, and the others are free.
  first = each(0..5)
  var failed_at: Int? = none, visits = 0
  list = page_of("abc", third_and_last)
  list.each((position, _, _) => {
    visits += 1
    if position >= first { fail Found { position } }
  }) catch found {
    failed_at = found.position
  }

  expect failed_at == first and visits == first + 1
}

// --- Editing the free items ---

test "free items flow around pins that count from either end" {
  var list = page_of("abcd")
  list.add_pinned("Z", :back(0))
  list.add_pinned("T", :front(2))
  expect shown(list) == "abTcdZ"
}

test "pins stay put through every edit of the free items" {
  var list = page_of("db", third_and_last)
  list.push_free("a")
  expect shown(list) == "dbTaZ"
  list.insert_free(0, "c")
  expect shown(list) == "cdTbaZ"
  list.sort_free_by(item => item[..])
  expect shown(list) == "abTcdZ"
  list.sort_free_with((a, b) => a > b)
  expect shown(list) == "dcTbaZ"
  list.move_free(0, 3)
  expect shown(list) == "cbTadZ"
  expect list.remove(:free(1)) == "b"
  expect shown(list) == "caTdZ"
  list.retain_free(item => item < "d")
  expect shown(list) == "caTZ"
  expect list.replace_free(["e", "f", "g"]) == ["c", "a"]
  expect shown(list) == "efTgZ"
}

test "free items that tie in a sort keep their order" {
  var list = page_of("bBAa", third_and_last)
  if each(true, false) {
    list.sort_free_by(item => item.lower_ascii())
  } else {
    list.sort_free_with((a, b) => a.lower_ascii() < b.lower_ascii())
  }

  expect shown(list) == "AaTbBZ"
}

test "a comparison that isn't an order loses no item, and moves no pin" (answers: [Bool; 7]) {
  alphabet = "abcdefghijklmnopqrstuvwxyz"
  var list = page_of(alphabet, third_and_last), calls = 0
  list.sort_free_with((_, _) => {
    calls += 1
    answers[calls % 7]
  })

  expect list.free_items.sorted().join("") == alphabet
  expect list.at(2) == "T" and list.at(27) == "Z"
}

test "retain_free asks about each free item once and in order, so it can drop repeats" {
  var list = page_of("abacb", third_and_last), asked = ""
  list.retain_free(item => {
    is_new = not asked.contains(item)
    asked.add(item)
    is_new
  })

  expect asked == "abacb" and shown(list) == "abTcZ"
}

test "items needn't be copyable" {
  var list = PinList<Ticket>.new()
  for number in [3, 1, 2] { list.push_free(Ticket { number }) }
  id = list.pin_free(2, :front(0))
  list.sort_free_by(ticket => ticket.number)
  list.repin(id, :front(1), 0)
  list.unpin(id)
  var numbers = List<Int>()
  list.each((_, _, ticket) => numbers.push(ticket.number))
  expect numbers == [1, 2, 3]
}

// --- Pinning and unpinning ---

test "pinning an item leaves the others in order" {
  var list = page_of("abcde")
  id = list.pin_free(4, :front(1))
  expect shown(list) == "aebcd"
  list.repin(id, :back(1), 0)
  expect shown(list) == "abced"
}

test "a pin's priority is 0 unless one is given" {
  var list = page_of("a")
  list.add_pinned("X", :front(0))
  list.pin_free(0, :back(0))
  expect list.pins().map(pin => pin.priority) == [0, 0]
}

test "an unpinned item stays where it was, and then flows with the rest" {
  var list = page_of("abc")
  id = list.add_pinned("X", :front(1))
  expect list.unpin(id) == 1
  expect shown(list) == "aXbc"
  list.insert_free(0, "n")
  expect shown(list) == "naXbc"
}

test "an unpinned item gives way to a pin that was waiting for its place" {
  var list = page_of("abc", third_and_last)
  list.unpin(list.add_pinned("S", :front(2), 1))
  expect shown(list) == "abTScZ"
}

// --- Which pin has a place ---

test "the higher priority wins a place, and otherwise the pin that asked first" {
  var list = page_of("ab")
  list.add_pinned("X", :front(0))
  list.add_pinned("Y", :front(0))
  expect shown(list) == "XYab"
  list.add_pinned("L", :front(0), Int.min_value())
  list.add_pinned("H", :front(0), Int.max_value())
  expect shown(list) == "HXYLab"
}

test "a pin that's moved needs a higher priority to take a place" {
  var list = page_of("a")
  older = list.add_pinned("O", :back(0))
  list.add_pinned("N", :front(0))
  list.repin(older, :front(0), 0)
  expect shown(list) == "NOa"
  list.repin(older, :front(0), 1)
  expect shown(list) == "ONa"
}

test "asking again for the same place doesn't lose it" {
  var list = page_of("a")
  older = list.add_pinned("O", :front(0))
  list.add_pinned("N", :front(0))
  list.repin(older, :front(0), 0)
  expect shown(list) == "ONa"
}

test "pins give way as the list shrinks, and return as it grows" {
  var list = page_of("ab", third_and_last)
  _ = list.remove(:free(0))
  expect shown(list) == "bZT"
  _ = list.remove(:free(0))
  expect shown(list) == "TZ"
  list.push_free("c")
  expect shown(list) == "cZT"
  list.push_free("d")
  expect shown(list) == "cdTZ"
}

test "a pin returns when the stronger one is removed, whose id then finds nothing" {
  var list = page_of("abc", third_and_last)
  strong = list.add_pinned("S", :front(2), 1)
  expect shown(list) == "abSTcZ"
  expect list.remove(:pinned(strong)) == "S"
  expect shown(list) == "abTcZ"
  list.add_pinned("N", :front(2), 1)
  expect list.remove(:pinned(strong)) is none
  expect list.position_of(:pinned(strong)) is none
}

// --- Series ---

test "a series that's beyond the list is shown in order, whichever part asked first" {
  order = each("PQR", "PRQ", "QPR", "QRP", "RPQ", "RQP")
  expect shown(series("abc", :front(9), order)) == "abcPQR"
  expect shown(series("abc", :back(9), order)) == "RQPabc"
}

test "a part that can have its own place keeps it, even if that splits its series" {
  var list = series("abc", :front(3))
  expect shown(list) == "abcPQR" and news(edit list) == []
  _ = list.remove(:free(0))
  expect shown(list) == "bcRPQ" and news(edit list) == [("R", 2, :too_short)]
  _ = list.remove(:free(0))
  expect shown(list) == "cQRP" and news(edit list) == [("Q", 1, :too_short)]
  _ = list.remove(:free(0))
  expect shown(list) == "PQR" and news(edit list) == [("P", 0, :too_short)]
  list.replace_free(["a", "b", "c"])
  expect shown(list) == "abcPQR"
  expect news(edit list) == [("P", 3, :in_place), ("Q", 4, :in_place), ("R", 5, :in_place)]
}

test "beyond the list, a higher priority chooses first, and so does the first to ask for a place" {
  var list = page_of("a")
  list.add_pinned("P", :front(9), 5)
  list.add_pinned("Q", :front(10))
  list.add_pinned("R", :front(11))
  list.add_pinned("S", :front(11))
  expect shown(list) == "aQSRP"
}

test "putting a series in order moves no other pin" {
  var list = page_of("a")
  list.add_pinned("P", :front(9))
  list.add_pinned("X", :back(0))
  list.add_pinned("Y", :back(0))
  list.add_pinned("Q", :front(10))
  expect shown(list) == "aPYQX"
}

test "unpinning the middle of a series leaves that item in front of the other parts" {
  var list = series("abc", :front(9))
  _ = list.take_reports()
  expect list.unpin(list.pins()[1].id) == 3 and shown(list) == "abcQPR"
  expect news(edit list) == [("P", 4, :too_short)]
}

test "a part leaves its series with a new priority, and rejoins it with the old one" {
  var list = series("abc", :front(9))
  _ = list.take_reports()
  first = list.pins()[0].id
  list.repin(first, :front(9), 1)
  expect shown(list) == "abcQRP"
  expect news(edit list) == [("P", 5, :too_short), ("Q", 3, :too_short), ("R", 4, :too_short)]
  list.repin(first, :front(9), 0)
  expect shown(list) == "abcPQR"
  expect news(edit list) == [("Q", 4, :too_short), ("R", 5, :too_short), ("P", 3, :too_short)]
}

test "a refused drop and the reports follow a series as it's shown" {
  var list = series("abc", :front(9))
  last = list.pins()[2].id
  expect list.check_drop(6) fails :position_held(6, last)
  expect list.drop(6, "n") fails :position_held(6, last)
  expect news(edit list) == [("P", 3, :too_short), ("Q", 4, :too_short), ("R", 5, :too_short)]
}

test "a drop that gives one part its place goes by how the series would be split" {
  var list = series("ab", :front(5))
  expect shown(list) == "abPQR"
  _ = list.take_reports()
  [p, q, r] = list.pins().map(pin => pin.id) else panic("there are three pins")
  expect list.check_drop(3) fails :position_held(3, q)
  expect list.check_drop(4) fails :position_held(4, r)
  expect list.check_drop(5) fails :position_held(5, p)
  expect list.drop(2, "n") == 2 and shown(list) == "abnQRP"
  expect news(edit list) == [("P", 5, :in_place)]
}

test "a series at each end leaves only the middle for a drop or a drag" {
  var list = page_of("")
  list.add_pinned("P", :front(9))
  list.add_pinned("X", :back(9))
  list.add_pinned("Q", :front(10))
  first = list.add_pinned("Y", :back(10))
  expect shown(list) == "YXPQ"
  expect list.drop(2, "n") == 0 and shown(list) == "YXnPQ"
  expect list.drag(2, 0) fails :position_held(0, first)
}

// --- Reports ---

test "a collision is reported once, and so is the return" {
  var list = page_of("abc")
  weak = list.add_pinned("W", :front(1))
  expect list.take_reports() == []

  strong = list.add_pinned("S", :front(1), 5)
  moved = Pin { id: weak, place: :front(1), priority: 0, position: 2, standing: :outranked(strong) }
  expect list.take_reports() == [moved]
  expect list.take_reports() == []
  expect list.displaced() == [moved] and list.find_pin(weak) == moved

  _ = list.remove(:pinned(strong))
  expect news(edit list) == [("W", 1, :in_place)]
  expect list.displaced() == [] and list.find_pin(strong) is none
}

test "a pin beyond the end is reported at each step toward its place" {
  var list = PinList<Text>.new()
  list.add_pinned("X", :front(2))
  expect news(edit list) == [("X", 0, :too_short)]
  list.push_free("a")
  expect news(edit list) == [("X", 1, :too_short)]
  list.push_free("b")
  expect news(edit list) == [("X", 2, :in_place)]
}

test "pins that keep their distance from the back have no news as the list grows" {
  var list = page_of("abc", third_and_last)
  list.add_pinned("Y", :back(0))
  expect list.take_reports().size == 1
  list.push_free("d")
  expect list.take_reports() == []
}

test "a new reason is reported even though the pin hasn't moved" {
  var list = page_of("")
  strong = list.add_pinned("S", :back(0), 1)
  weak = list.add_pinned("W", :front(1))
  expect news(edit list) == [("W", 0, :outranked(strong))]
  list.repin(weak, :front(2), 0)
  expect news(edit list) == [("W", 0, :too_short)]
}

test "a displaced pin that crosses to the same distance from the other end is reported" {
  var list = page_of("ab")
  id = list.add_pinned("X", :front(9))
  expect news(edit list) == [("X", 2, :too_short)]
  list.repin(id, :back(9), 0)
  expect news(edit list) == [("X", 0, :too_short)]
}

test "a displaced pin is reported when it asks for another place that it can't have" {
  var list = page_of("a")
  id = list.pin_free(0, :back(1))
  _ = list.take_reports()
  place = each(Place.front(1), Place.back(2))
  list.repin(id, place, 0)
  expect list.take_reports() == [Pin { id, place, priority: 0, position: 0, standing: :too_short }]
}

test "a pin that leaves and returns between two calls has no news" {
  var list = page_of("abc", third_and_last)
  list.replace_free(list.replace_free([]))
  expect list.take_reports() == []
}

// --- Ids, and edits that fail ---

test "an id isn't given again, even after the last pin has gone" {
  var list = page_of("ab")
  first = list.add_pinned("X", :front(0))
  if each(true, false) { list.unpin(first) } else { _ = list.remove(:pinned(first)) }
  second = if each(true, false) {
    list.add_pinned("Y", :front(0))
  } else {
    list.pin_free(0, :front(0))
  }

  expect second != first
  expect not list.has(:pinned(first)) and list.get(:pinned(first)) is none
}

test "an edit at a bad index changes nothing" {
  var list = page_of("ab", third_and_last)
  bad = each(Int.min_value(), -1, 3, Int.max_value())
  expect list.insert_free(bad, "x") fails :no_such_index(_)
  expect list.move_free(bad, 0) fails :no_such_index(_)
  expect list.move_free(0, 2) fails :no_such_index(2)
  expect list.remove(:free(bad)) is none
  expect shown(list) == "abTZ"
}

test "what isn't in the list can't be pinned, moved or unpinned" {
  var list = page_of("ab")
  id = list.pin_free(0, :front(0))
  list.unpin(id)
  expect list.unpin(id) fails :no_such_pin(_)
  expect list.repin(id, :back(0), 0) fails :no_such_pin(_)
  expect list.pin_free(each(-1, 2), :back(0)) fails :no_such_index(_)
  expect shown(list) == "ab"
}

test "a problem names the index or the pin that isn't there" {
  var list = page_of("ab")
  expect list.move_free(7, 0) fails :no_such_index(7)
  expect "{Problem.no_such_index(7)}" == "index 7 is outside the list's free items"
  id = list.pin_free(0, :front(0))
  expect "{Problem.no_such_pin(id)}" == "pin 0 isn't in the list"
}

// --- Drag and drop ---

test "a dropped item is shown where it was dropped" {
  var list = page_of("abcd")
  list.add_pinned("P", :front(1))
  list.add_pinned("X", :back(0))
  expect list.drop(3, "n") == 2 and shown(list) == "aPbncdX"
  expect list.drop(0, "m") == 0 and shown(list) == "mPabncdX"
  expect list.take_reports() == []
}

test "an empty list has nothing to drag, and can be filled by drops" {
  var list = page_of("")
  expect list.drag(0, 0) fails :no_such_position(0)
  expect list.drop(0, "a") == 0 and list.drop(1, "b") == 1 and list.drop(1, "c") == 1
  expect shown(list) == "acb"
}

test "a drop outside the list names its position" {
  var list = page_of("ab")
  list.add_pinned("P", :front(0))
  bad = each(Int.min_value(), -1, 4, Int.max_value())
  expect list.drop(bad, "n") fails :no_such_position(bad)
  expect shown(list) == "Pab"
}

test "a drop can have the position that a pin leaves, but not one that a pin keeps or moves to" {
  var list = page_of("ab")
  first = list.add_pinned("P", :front(0))
  last = list.add_pinned("X", :back(0))
  expect list.drop(0, "n") fails :position_held(0, first)
  expect list.drop(4, "n") fails :position_held(4, last)
  expect shown(list) == "PabX"
  expect list.drop(3, "n") == 2 and shown(list) == "PabnX"
}

test "a drop can't keep a pin from nearing its place, or from returning to it" {
  var list = page_of("")
  id = list.add_pinned("P", :front(2))
  _ = list.take_reports()
  expect list.drop(1, "a") fails :position_held(1, id)
  expect list.take_reports() == []
  expect list.drop(0, "a") == 0 and shown(list) == "aP"
  expect list.drop(2, "b") fails :position_held(2, id)
  expect news(edit list) == [("P", 1, :too_short)]
  expect list.drop(1, "b") == 1 and shown(list) == "abP"
  expect news(edit list) == [("P", 2, :in_place)]
}

test "a dragged item is shown where it was dragged to, whichever way it travels" {
  var list = page_of("abcd")
  list.add_pinned("P", :front(1))
  list.add_pinned("X", :back(0))
  expect list.drag(0, 3) == 2 and shown(list) == "bPcadX"
  expect list.drag(4, 0) == 0 and shown(list) == "dPbcaX"
  expect list.drag(2, 2) == 1 and shown(list) == "dPbcaX"
  expect list.take_reports() == []
}

test "a drag outside the list names its first bad position, even if the item is pinned" {
  var list = page_of("ab")
  list.add_pinned("P", :front(0))
  bad = each(Int.min_value(), -1, 3, 7, Int.max_value())
  expect list.drag(each(0, 1), bad) fails :no_such_position(bad)
  expect list.drag(bad, each(0, 1, 9)) fails :no_such_position(bad)
  expect shown(list) == "Pab"
}

test "a pinned item can't be dragged, even to where it is" {
  var list = page_of("ab")
  id = list.add_pinned("P", :front(0))
  expect list.drag(0, each(0, 2)) fails :item_pinned(id)
  expect shown(list) == "Pab"
}

test "nothing can be dragged onto a pin, even a displaced one" {
  var list = page_of("ab")
  strong = list.add_pinned("S", :front(1))
  weak = list.add_pinned("W", :front(1))
  expect list.drag(0, 1) fails :position_held(1, strong)
  expect list.drag(3, 2) fails :position_held(2, weak)
  expect list.drag(2, 1) fails :item_pinned(weak)
  expect shown(list) == "aSWb"
}

test "a drag moves no pin, and a drop that ends a collision is reported" {
  var list = page_of("abc")
  list.add_pinned("P", :front(2))
  list.add_pinned("Q", :back(2))
  expect shown(list) == "aQPbc"
  _ = list.take_reports()
  expect list.drag(0, 4) == 2 and shown(list) == "bQPca"
  expect list.take_reports() == []
  expect list.drop(0, "n") == 0 and shown(list) == "nbPQca"
  expect news(edit list) == [("Q", 3, :in_place)]
}

test "a problem with a position names it as a position" {
  var list = page_of("")
  id = list.add_pinned("P", :front(0))
  expect "{PositionProblem.no_such_position(7)}" == "position 7 is outside the list"
  expect "{PositionProblem.item_pinned(id)}" == "pin 0 holds that item, so it can't be dragged"
  expect "{PositionProblem.position_held(3, id)}" == "pin 0 would hold position 3"
}

// --- Asking first ---

test "an item stays in its own list if another would refuse it" {
  var from = tickets([7]), to = tickets([1, 2])
  to.add_pinned(Ticket { number: 9 }, :back(0))
  move_over(edit from, edit to, 3)
  expect from.at(0)?.number == 7 and to.size() == 3
  move_over(edit from, edit to, 2)
  expect from.size() == 0 and to.at(2)?.number == 7
}

test "asking about a drop gives its index or its failure, and needs no item" {
  var list = tickets([1, 2])
  last = list.add_pinned(Ticket { number: 9 }, :back(0))
  expect list.check_drop(3) fails :position_held(3, last)
  bad = each(Int.min_value(), -1, 4, Int.max_value())
  expect list.check_drop(bad) fails :no_such_position(bad)
  expect list.check_drop(2) == 2
  expect List.filled_by(list.size(), position => list.at(position)?.number) == [1, 2, 9]
  expect list.drop(2, Ticket { number: 7 }) == 2
  expect List.filled_by(list.size(), position => list.at(position)?.number) == [1, 2, 7, 9]
}

test "asking about a drop goes by where the pins would be afterward" {
  var list = page_of("abc")
  last = list.add_pinned("X", :back(0))
  third = list.add_pinned("Y", :back(2))
  expect shown(list) == "abYcX"
  expect [0, 1, 2, 4].map(position => list.check_drop(position)) == [0, 1, 2, 3]
  expect list.check_drop(3) fails :position_held(3, third)
  expect list.check_drop(5) fails :position_held(5, last)
}

test "asking about a drop uses up no report, and makes none" {
  var list = page_of("a")
  id = list.add_pinned("P", :front(2))
  for reports in [list.displaced(), []] {
    expect list.check_drop(1) == 1
    expect list.check_drop(2) fails :position_held(2, id)
    expect list.take_reports() == reports
  }
}
