// Records which displayed positions are held by pins. All the other positions are open.
//
// Only the held positions are stored, so each question is a binary search of the pins, however long
// the list is. A pin is known here by its rank, which is 0 for the strongest.

type Seat { position: Size, rank: Size }

pub type Seating { seats: List<Seat> }
  // The positions rise strictly. Said this way, it's also the order that `nth_open` searches by,
  // since a seat's position less its index is the number of open positions before it.
  claim every j, seat in @seats {
    seat.position >= j and every i in 0..j { @seats[i].position - i <= seat.position - j }
  }

// Makes a seating with every position open, and with memory set aside for this many pins.
pub fn Seating.new(capacity: Size = 0) -> Seating {
  claim every position: Int {
    result.holder(position) is none and result.open_before(position) == position
  }

  var seats = List<Seat>()
  seats.reserve(capacity)
  Seating { seats }
}

// Counts the positions that pins hold.
pub fn Seating.held_count(self) -> Size {
  claim every end: Int {
    @open_before(end) == end - result
      or any position: Int { position >= end and @holder(position) is not none }
  }

  prove every seat in @seats { @holder(seat.position) is not none }
  @seats.size
}

fn Seating.held_before(self, position: Int) -> Size {
  claim result <= @seats.size and result <= max(position, 0)
  claim every i, seat in @seats { (seat.position < position) == (i < result) }

  @seats.partition_point(seat => seat.position < position)
}

// Returns the rank of the pin at a position, or none if the position is open.
pub fn Seating.holder(self, position: Int) -> Size? {
  seat = try @seats.get(@held_before(position))
  if seat.position == position { seat.rank } else { none }
}

// Gives an open position to a pin.
pub fn Seating.hold(edit self, position: Size, rank: Size) {
  proved require @holder(position) is none
  claim @holder(position) == rank
  claim every other: Int {
    other == position or @holder(other) == (old self).holder(other)
  }

  @seats.insert(@held_before(position), Seat { position, rank })
}

// Gives a position that one pin holds to another.
pub fn Seating.hand_over(edit self, position: Size, rank: Size) {
  proved require @holder(position) is not none
  claim @holder(position) == rank
  claim every other: Int {
    (other == position or @holder(other) == (old self).holder(other))
      and @open_before(other) == (old self).open_before(other)
  }

  @seats[@held_before(position)].rank = rank
}

// Counts the open positions that come before this one.
pub fn Seating.open_before(self, position: Int) -> Int { position - @held_before(position) }

// Returns the open position that has `index` open positions before it.
pub fn Seating.nth_open(self, index: Size) -> Int {
  claim @holder(result) is none and @open_before(result) == index
  claim every position: Int { (result < position) == (index < @open_before(position)) }

  claim every position: Int {
    if @holder(position) is none { (position < result) == (@open_before(position) < index) }
  }

  var low: Size = 0, high = @seats.size
  while low < high {
    invariant every i in 0..low { @seats[i].position - i <= index }
    invariant every i in high..@seats.size { @seats[i].position - i > index }

    middle = (low + high) / 2
    if @seats[middle].position - middle <= index { low = middle + 1 } else { high = middle }
  }

  // Just the first `low` seats come before the answer, and each pushes it along by one.
  index + low
}
