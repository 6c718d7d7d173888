// Decides where each pin is shown. That depends only on the list's size and on the places that the
// pins ask for, and not on where they were before, so a pin returns as soon as it can.

import ./place { Place, is_nearer, nearest_open, position_for }
import ./seating { Seating }

// Both lists are indexed by a pin's rank, which is 0 for the strongest.
pub type Layout {
  pub readonly size: Size,
  pub readonly places: List<Place>,
  pub readonly positions: List<Size>,
  pub readonly seating: Seating,
}
  // Each pin has a position of its own inside the list, and all the other positions are open.
  claim @positions.size == @places.size
  claim every rank, position in @positions {
    position < @size and @seating.holder(position) == rank
  }
  claim every position: Int {
    if @seating.holder(position) is some(rank) {
      rank < @positions.size and @positions[rank] == position
    }
  }
  claim @seating.open_before(@size) == @size - @places.size
  // A pin has its place exactly when the list is long enough, and no stronger pin asked for it.
  claim every rank, place in @places {
    (@positions[rank] == position_for(place, @size)) == is_entitled(@places, @size, rank)
  }
  // Whoever is in a pin's place asked for that place too, and is at least as strong.
  claim every rank, place in @places {
    if 0 <= position_for(place, @size) < @size {
      @seating.holder(position_for(place, @size)) is some(holder)
        and holder <= rank
        and position_for(@places[holder], @size) == position_for(place, @size)
    }
  }
  // Any position that would suit a pin better is held by a stronger pin, or by one in its own
  // place.
  claim every rank, place in @places {
    every other in 0..@size {
      if is_nearer(place, @size, other, @positions[rank]) {
        @seating.holder(other) is some(holder)
          and (holder < rank or is_entitled(@places, @size, holder))
      }
    }
  }

// Lays out pins that ask for these places, strongest first, in a list of `size` items in all.
pub fn Layout.new(take places: List<Place>, size: Size) -> Layout {
  proved require places.size <= size
  claim result.size == size and result.places == old places
  claim never panics
  claim terminates

  // The pins that can have their places get them before any other is moved. Otherwise a displaced
  // pin could land on a weaker pin's place, to which it has no claim.
  var seating = seat_entitled(places, size), positions = List<Size>()
  spec entitled = seating
  positions.reserve(places.size)
  for rank, place in places {
    invariant positions.size == rank
    invariant every done, position in positions {
      position < size and seating.holder(position) == done
    }

    invariant every position: Int {
      if entitled.holder(position) is some(holder) { seating.holder(position) == holder }
    }

    invariant every position: Int {
      if seating.holder(position) is some(holder) {
        if holder < rank {
          positions[holder] == position
        } else {
          entitled.holder(position) == holder
        }
      }
    }

    invariant seating.open_before(size)
      == size - rank - entitled_count(places, size, rank, places.size)
    invariant every done in 0..rank {
      every other in 0..size {
        if is_nearer(places[done], size, other, positions[done]) {
          seating.holder(other) is some(holder)
            and (holder < done or is_entitled(places, size, holder))
        }
      }
    }

    wanted = position_for(place, size)

    // A pin that isn't seated yet isn't counted as entitled, so there's room left for it.
    prove (seating.holder(wanted) == rank) == is_entitled(places, size, rank)

    // Splitting the count here saves a long search.
    prove entitled_count(places, size, rank, places.size)
      == entitled_count(places, size, rank + 1, places.size)
        + if is_entitled(places, size, rank) { 1 } else { 0 }
    if seating.holder(wanted) == rank {
      positions.push(wanted)
    } else {
      position = nearest_open(seating, place, size)
      seating.hold(position, rank)
      positions.push(position)
    }
  }

  Layout { size, places, positions, seating }
}

// Gives each place that's inside the list to the strongest pin that asks for it.
fn seat_entitled(places: [Place], size: Size) -> Seating {
  claim has_seated_entitled(result, places, size, places.size)

  var seating = Seating.new()
  for rank, place in places {
    invariant has_seated_entitled(seating, places, size, rank)

    wanted = position_for(place, size)
    if 0 <= wanted < size and seating.holder(wanted) is none { seating.hold(wanted, rank) }
  }

  seating
}

// Whether a pin's place is inside the list, and no stronger pin asks for the same position.
pub spec fn is_entitled(places: [Place], size: Size, rank: Int) -> Bool {
  0 <= rank < places.size
    and 0 <= position_for(places[rank], size) < size
    and every stronger in 0..rank {
      position_for(places[stronger], size) != position_for(places[rank], size)
    }
}

spec fn entitled_count(places: [Place], size: Size, from: Int, to: Int) -> Int {
  range_list(from, to).count(rank => is_entitled(places, size, rank))
}

// Whether the pins that are seated are just the entitled ones among the `count` strongest.
spec fn has_seated_entitled(seating: Seating, places: [Place], size: Size, count: Int) -> Bool {
  0 <= count <= places.size
    and seating.open_before(size) == size - entitled_count(places, size, 0, count)
    and (every position: Int {
      if seating.holder(position) is some(rank) {
        rank < count
          and is_entitled(places, size, rank)
          and position_for(places[rank], size) == position
      }
    })
    and every rank in 0..count {
      if 0 <= position_for(places[rank], size) < size {
        seating.holder(position_for(places[rank], size)) is some(holder) and holder <= rank
      }
    }
}
