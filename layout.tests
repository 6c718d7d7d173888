import ./place { Place }

// Each pin has a lower priority than the one before it.
fn positions(places: List<Place>, size: Size) -> List<Size> {
  requests = List.filled_by(places.size, rank => Request { place: places[rank], priority: -rank })
  Layout.new(requests, size).positions
}

expect positions([], 0) == []
expect positions([:front(2), :back(0)], 6) == [2, 5]

test "the weaker of two pins moves, whichever ends they count from" {
  expect positions([:front(2), :front(2)], 5) == [2, 3]
  expect positions([:front(2), :back(0)], 3) == [2, 1]
  expect positions([:back(0), :front(2)], 3) == [2, 1]
}

test "the stronger of two displaced pins gets the nearer position" {
  expect positions([:front(2), :front(2), :front(2), :front(2)], 6) == [2, 3, 1, 4]
  expect positions([:front(8), :front(9)], 4) == [3, 2]
}

test "a displaced pin never takes a weaker pin's own place" {
  expect positions([:front(0), :front(0), :front(1)], 4) == [0, 2, 1]
  expect positions([:front(9), :back(0)], 5) == [3, 4]
}

test "pins can fill the whole list" {
  expect positions([:back(7), :front(7), :back(7)], 3) == [0, 2, 1]
}

test "each series is put in order among its own positions, whatever the priorities" {
  (high, low) = each((1, 0), (Int.max_value(), Int.min_value()))
  places: List<Place> = [:front(20), :back(20), :front(21), :back(21), :front(1 << 56)]
  requests = [high, low].flat_map(priority => places.map(place => Request { place, priority }))
  expect Layout.new(requests, 12).positions == [9, 1, 10, 0, 11, 6, 3, 7, 2, 8]
}
