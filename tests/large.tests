import pinlist { PinList }

test "a long list translates every position around hundreds of colliding pins" {
  var list = PinList.new(List.filled_by(100_000, index => index))
  for priority in 0..300 { list.add_pinned(-1, :front(50_000), priority) }
  expect list.take_reports().size == 299

  // The pins spread out on both sides of their place, with the odd one after it.
  pinned_from = 50_000 - 149
  for position in 0..list.size() {
    item = if position < pinned_from {
      position
    } else if position < pinned_from + 300 {
      -1
    } else {
      position - 300
    }

    expect list.at(position) == item
    expect list.slot_at(position) is some(slot) and list.position_of(slot) == position
  }
}

test "the farthest places that can be asked for go to the nearest ends" {
  var list = PinList<Text>.new(["middle"])
  list.add_pinned("last", :front(1 << 56))
  list.add_pinned("first", :back(1 << 56))
  expect list.list() == ["first", "middle", "last"]
  expect list.take_reports().map(pin => pin.standing) == [:too_short, :too_short]
}

test "hundreds of parts that were added in a jumble are shown in order at both ends" {
  var list = PinList<Int>.new([0])
  for step in 0..200 {
    part = 1 + step * 37 % 200
    list.add_pinned(part, :front(1000 + part))
    list.add_pinned(-part, :back(1000 + part))
  }

  expect list.list() == List.filled_by(401, position => position - 200)
}
