// The places that pins ask for, and where a pin goes when it can't have its place.

import ./seating { Seating }

// A position that's counted from one end of a list, starting at 0. So `:front(2)` is third, and
// `:back(0)` is last.
pub type Place = front(Size) | back(Size)

// What a pin asks for.
pub data Request { place: Place, priority: Int }

// Whether no request has a higher priority than one before it.
pub spec fn are_strongest_first(requests: [Request]) -> Bool {
  every rank, request in requests {
    every stronger in 0..rank { requests[stronger].priority >= request.priority }
  }
}

// Returns the position that a place names in a list of this size. If the list is too short to have
// the place, that's outside `0..size`.
pub fn position_for(place: Place, size: Size) -> Int {
  claim if place is :front(items_before) { result == items_before }
  claim if place is :back(items_after) { result + 1 + items_after == size }

  match place {
    :front(offset) => offset
    :back(offset) => size - 1 - offset
  }
}

// Returns how far a place is from the end that it counts from.
pub fn offset_of(place: Place) -> Size {
  match place {
    :front(offset) | :back(offset) => offset
  }
}

// Whether a list of this size is too short to have a place.
pub fn is_beyond(place: Place, size: Size) -> Bool {
  claim result == not 0 <= position_for(place, size) < size

  offset_of(place) >= size
}

// Names a position as a place that counts from the same end as this one.
pub fn from_same_end(place: Place, position: Size, size: Size) -> Place {
  require position < size
  claim position_for(result, size) == position and (result is :front(_)) == (place is :front(_))

  match place {
    :front(_) => :front(position)
    :back(_) => :back(size - 1 - position)
  }
}

// Whether a pin would rather be at one position than at another. Of two that are equally near, it
// takes the one farther from its own end, so that it doesn't get ahead of the pin that beat it.
pub spec fn is_nearer(place: Place, size: Size, one: Int, other: Int) -> Bool {
  wanted = position_for(place, size)
  if (one - wanted).abs() != (other - wanted).abs() {
    return (one - wanted).abs() < (other - wanted).abs()
  }

  if place is :front(_) { one > other } else { one < other }
}

// Returns the open position that's nearest to a place, in a list of this size.
pub fn nearest_open(seating: Seating, place: Place, size: Size) -> Size {
  proved require seating.open_before(size) > 0
  claim result < size and seating.holder(result) is none
  claim every other in 0..size {
    if seating.holder(other) is none { not is_nearer(place, size, other, result) }
  }

  wanted = position_for(place, size)

  // A place that's beyond one end of the list is searched for from that end.
  start = wanted.clamp(0, size)
  index = seating.open_before(start)
  if index == 0 { return seating.nth_open(0) }

  earlier = seating.nth_open(index - 1)
  later = seating.nth_open(index)
  if later >= size { return earlier }
  is_later_nearer = match place {
    :front(_) => later - wanted <= wanted - earlier
    :back(_) => later - wanted < wanted - earlier
  }

  if is_later_nearer { later } else { earlier }
}
