// Decides where each pin is shown. That depends only on the list's size and on what the pins ask
// for, and not on where they were before, so a pin returns as soon as it can.

import ./place { Request, are_strongest_first, is_beyond, is_nearer, nearest_open, position_for }
import ./seating { Seating }
import ./series { has_series, has_series_in_order, may_choose_first, order_series }

// Both lists are indexed by a pin's rank, which is 0 for the strongest.
pub type Layout {
  pub readonly size: Size,
  pub readonly requests: List<Request>,
  pub readonly positions: List<Size>,
  pub readonly seating: Seating,
}
  // Each pin has a position of its own inside the list, and all the other positions are open.
  claim @positions.size == @requests.size
  claim every rank, position in @positions {
    position < @size and @seating.holder(position) == rank
  }
  claim every position: Int {
    if @seating.holder(position) is some(rank) {
      rank < @positions.size and @positions[rank] == position
    }
  }
  claim @seating.open_before(@size) == @size - @requests.size
  // A pin has its place exactly when the list is long enough, and no stronger pin asked for it.
  claim every rank, request in @requests {
    (@positions[rank] == position_for(request.place, @size)) == is_entitled(@requests, @size, rank)
  }
  // Whoever is in a pin's place asked for that place too, and is at least as strong.
  claim every rank, request in @requests {
    if 0 <= position_for(request.place, @size) < @size {
      @seating.holder(position_for(request.place, @size)) is some(holder)
        and holder <= rank
        and position_for(@requests[holder].place, @size) == position_for(request.place, @size)
    }
  }
  // Any position that would suit a pin better is held by one that may choose first, or by one in
  // its own place.
  claim every rank, request in @requests {
    every other in 0..@size {
      if is_nearer(request.place, @size, other, @positions[rank]) {
        @seating.holder(other) is some(holder)
          and (may_choose_first(@requests, @size, holder, rank)
            or is_entitled(@requests, @size, holder))
      }
    }
  }
  claim has_series_in_order(@requests, @size, @positions)

// Lays out pins that make these requests, strongest first, in a list of `size` items in all.
pub fn Layout.new(take requests: List<Request>, size: Size) -> Layout {
  proved require requests.size <= size and are_strongest_first(requests)
  claim result.size == size and result.requests == old requests
  claim never panics
  claim terminates

  // The pins that can have their places get them before any other is moved. Otherwise a displaced
  // pin could land on a weaker pin's place, to which it has no claim.
  var seating = seat_entitled(requests, size), positions = List<Size>()
  spec entitled = seating
  is_any_displaced = seating.held_count() < requests.size
  prove is_any_displaced or entitled_count(requests, size, 0, requests.size) == requests.size
  prove is_any_displaced or every rank in 0..requests.size { is_entitled(requests, size, rank) }
  positions.reserve(requests.size)
  for rank, request in requests {
    invariant positions.size == rank
    invariant every done, position in positions {
      position < size and seating.holder(position) == done
    }

    invariant every position: Int {
      if entitled.holder(position) is some(holder) { seating.holder(position) == holder }
    }

    invariant every position: Int {
      if seating.holder(position) is some(holder) {
        if holder < rank {
          positions[holder] == position
        } else {
          entitled.holder(position) == holder
        }
      }
    }

    invariant seating.open_before(size)
      == size - rank - entitled_count(requests, size, rank, requests.size)
    invariant every done in 0..rank {
      every other in 0..size {
        if is_nearer(requests[done].place, size, other, positions[done]) {
          seating.holder(other) is some(holder)
            and (holder < done or is_entitled(requests, size, holder))
        }
      }
    }

    wanted = position_for(request.place, size)

    // A pin that isn't seated yet isn't counted as entitled, so there's room left for it.
    prove (seating.holder(wanted) == rank) == is_entitled(requests, size, rank)

    // Splitting the count here saves a long search.
    prove entitled_count(requests, size, rank, requests.size)
      == entitled_count(requests, size, rank + 1, requests.size)
        + if is_entitled(requests, size, rank) { 1 } else { 0 }
    if seating.holder(wanted) == rank {
      positions.push(wanted)
    } else {
      position = nearest_open(seating, request.place, size)
      seating.hold(position, rank)
      positions.push(position)
    }
  }

  // Only displaced pins can be in a series, so most lists needn't even look for one.
  if is_any_displaced and has_series(requests, size) {
    order_series(edit positions, edit seating, requests, size)
  }

  Layout { size, requests, positions, seating }
}

// Gives each place that's inside the list to the strongest pin that asks for it.
fn seat_entitled(requests: [Request], size: Size) -> Seating {
  claim has_seated_entitled(result, requests, size, requests.size)

  var seating = Seating.new(requests.size)
  for rank, request in requests {
    invariant has_seated_entitled(seating, requests, size, rank)

    if is_beyond(request.place, size) { continue }
    wanted = position_for(request.place, size)
    if seating.holder(wanted) is none { seating.hold(wanted, rank) }
  }

  seating
}

// Whether a pin's place is inside the list, and no stronger pin asks for the same position.
pub spec fn is_entitled(requests: [Request], size: Size, rank: Int) -> Bool {
  0 <= rank < requests.size
    and 0 <= position_for(requests[rank].place, size) < size
    and every stronger in 0..rank {
      position_for(requests[stronger].place, size) != position_for(requests[rank].place, size)
    }
}

spec fn entitled_count(requests: [Request], size: Size, from: Int, to: Int) -> Int {
  range_list(from, to).count(rank => is_entitled(requests, size, rank))
}

// Whether the pins that are seated are just the entitled ones among the `count` strongest.
spec fn has_seated_entitled(seating: Seating, requests: [Request], size: Size, count: Int) -> Bool {
  0 <= count <= requests.size
    and seating.open_before(size) == size - entitled_count(requests, size, 0, count)
    and (every position: Int {
      if seating.holder(position) is some(rank) {
        rank < count
          and is_entitled(requests, size, rank)
          and position_for(requests[rank].place, size) == position
      }
    })
    and every rank in 0..count {
      if 0 <= position_for(requests[rank].place, size) < size {
        seating.holder(position_for(requests[rank].place, size)) is some(holder) and holder <= rank
      }
    }
}
