// In these tests each item is a letter, and the ones that start out pinned are capitals.
fn letters(text: Str) -> PinList<Text> { PinList.new(text.char_list().map(letter => "{letter}")) }

fn shown(list: PinList<Text>) -> Text { list.list().join("") }

test "free items flow around pins that count from either end" {
  var list = letters("abcd")
  list.add_pinned("Z", :back(0))
  list.add_pinned("T", :front(2))
  expect shown(list) == "abTcdZ"
}

test "the higher priority wins a place, and otherwise the pin that asked first" {
  var list = letters("ab")
  list.add_pinned("X", :front(0))
  list.add_pinned("Y", :front(0))
  expect shown(list) == "XYab"
  list.add_pinned("L", :front(0), Int.min_value())
  list.add_pinned("H", :front(0), Int.max_value())
  expect shown(list) == "HXYLab"
}

test "positions and slots translate both ways" {
  var list = letters("ab")
  id = list.add_pinned("X", :front(1))
  for position, slot in [Slot.free(0), Slot.pinned(id), Slot.free(1)] {
    expect list.slot_at(position) == slot and list.position_of(slot) == position
    expect list.at(position) == list.get(slot)
  }
}

test "nothing is found outside the list" {
  list = letters(each("", "ab"))
  outside = each(Int.min_value(), -1, 2, Int.max_value())
  expect list.slot_at(outside) is none and list.at(outside) is none
  expect list.position_of(:free(outside)) is none and list.get(:free(outside)) is none
}

test "an item can be changed where it is" {
  var list = letters("ab")
  id = list.add_pinned("X", :front(0))
  if edit list.get(:pinned(id)) is some(item) { item.add("!") }
  if edit list.at(1) is some(item) { item.add("?") }
  expect shown(list) == "X!a?b"
}
