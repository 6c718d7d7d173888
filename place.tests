fn nearest(held: [Size], place: Place, size: Size) -> Size {
  var seating = Seating.new()
  for rank, position in held { seating.hold(position, rank) }
  nearest_open(seating, place, size)
}

expect position_for(:front(2), 5) == 2
expect position_for(:back(0), 5) == 4
expect position_for(:back(5), 5) == -1

expect not is_beyond(:front(4), 5) and not is_beyond(:back(4), 5)
expect is_beyond(:front(5), 5) and is_beyond(:back(5), 5)

test "the nearer side wins" {
  expect nearest([2, 3], :front(2), 7) == 1
  expect nearest([3, 4], :back(2), 7) == 5
}

test "a tie goes away from the pin's own end" {
  expect nearest([2], :front(2), 5) == 3
  expect nearest([2], :back(2), 5) == 1
}

test "the search never leaves the list" {
  expect nearest([0, 1, 2], :front(0), 5) == 3
  expect nearest([2, 3, 4], :front(4), 5) == 1
}

test "a place beyond an end gets the open position nearest that end" {
  expect nearest([4], :front(each(5, 1 << 56)), 5) == 3
  expect nearest([0], :back(each(5, 1 << 56)), 5) == 1
}
