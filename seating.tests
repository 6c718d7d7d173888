fn seating_of(positions: [Size]) -> Seating {
  require Set.of(positions).size == positions.size

  var seating = Seating.new()
  for rank, position in positions { seating.hold(position, rank) }
  seating
}

test "the open positions are counted past the held ones" {
  seating = seating_of([3, 0, 2])
  expect List.filled_by(5, position => seating.holder(position)) == [1, none, 2, 0, none]
  expect List.filled_by(6, position => seating.open_before(position)) == [0, 0, 1, 1, 1, 2]
  expect List.filled_by(3, index => seating.nth_open(index)) == [1, 4, 5]
}

type Position = Size where it < 24

test "the searches agree with a walk along the positions" (drawn: List<Position>) {
  var held = List<Size>()
  for position in drawn { held.push_unique(position) }
  seating = seating_of(held)

  var open_count = 0
  for position in 0..30 {
    expect seating.holder(position) == held.find(position)
    expect seating.open_before(position) == open_count
    if not held.has(position) {
      expect seating.nth_open(open_count) == position
      open_count += 1
    }
  }
}
