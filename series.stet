// A *series* is two or more pins that have the same priority, and whose places are beyond the same
// end of the list. They're shown in the order of their places, whichever asked first.
//
// A pin is known here by its rank, which indexes the requests and the positions.

import ./place { Request, are_strongest_first, from_same_end, is_beyond, offset_of }
import ./seating { Seating }

// Whether any two pins are in a series. It allocates nothing, so other lists don't pay for sorting.
pub fn has_series(requests: [Request], size: Size) -> Bool {
  proved require are_strongest_first(requests)
  claim result == any weaker in 0..requests.size {
    any stronger in 0..weaker { are_in_series(requests, size, stronger, weaker) }
  }

  // Priorities never rise with rank, so it's enough to remember the last one beyond each end.
  var last_front: Int? = none, last_back: Int? = none
  for rank, request in requests {
    invariant last_front == last_beyond(requests[..rank], size, is_from_front: true)
    invariant last_back == last_beyond(requests[..rank], size, is_from_front: false)

    if not is_beyond(request.place, size) { continue }
    edit last = if request.place is :front(_) { last_front } else { last_back }
    if last == request.priority { return true }
    last = request.priority
  }

  false
}

// Each pin of a series has taken the open position nearest the end, whatever its place. This shares
// out each series' positions again, so that its pins are in the order of their places.
pub fn order_series(
  edit positions: List<Size>,
  edit seating: Seating,
  requests: [Request],
  size: Size,
) {
  proved require positions.size == requests.size and are_seated(positions, seating, size)
  claim positions.size == requests.size and are_seated(positions, seating, size)
  claim seating.open_before(size) == (old seating).open_before(size)
  claim has_series_in_order(requests, size, positions)

  // A position only changes hands within a series.
  claim every position: Int {
    match ((old seating).holder(position), seating.holder(position)) {
      (some(was), some(now)) => was == now or are_in_series(requests, size, was, now)
      (none, none) => true
      else => false
    }
  }

  beyond = ranks_beyond(requests, size)

  // Both lists have the same pins, and each series fills the same stretch of both. So if a page
  // ends in R Q P, and their places are in the order P Q R, P takes the position that R gives up.
  as_shown = sorted_within_series(beyond, requests, rank => {
    offset_of(from_same_end(requests[rank].place, positions[rank], size))
  })

  as_asked = sorted_within_series(beyond, requests, rank => offset_of(requests[rank].place))
  proof series_line_up(as_shown, as_asked, requests)
  prove as_shown.all_distinct(rank => rank)
  prove runs_inward(as_shown, requests, positions)

  trade_positions(edit positions, edit seating, givers: as_shown, takers: as_asked, size)

  // Each series now runs inward in the order of its places. These two lemmas are apart from this
  // function so that a user's release, which has no saved proofs, can prove it quickly.
  proof a_trade_keeps_the_direction(as_shown, as_asked, requests, old positions, positions)
  proof inward_by_place_is_in_order(as_asked, requests, positions, size)
}

// Lists the pins whose places are beyond the list.
fn ranks_beyond(requests: [Request], size: Size) -> List<Size> {
  claim result.all_distinct(rank => rank)
  claim every rank in result {
    rank < requests.size and offset_of(requests[rank].place) >= size
  }

  claim every rank in 0..requests.size {
    if offset_of(requests[rank].place) >= size { result.has(rank) }
  }

  ranks: List<Size> = List.filled_by(requests.size, rank => rank)
  ranks.filter(rank => is_beyond(requests[rank].place, size))
}

// Sorts pins by their series, and within each by a distance from the end that they count from. Of
// two at the same distance, the stronger is last, which is nearer to its place.
fn sorted_within_series(
  take ranks: List<Size>,
  requests: [Request],
  distance: fn(Size) -> Size,
) -> List<Size> {
  proved require ranks.all(rank => rank < requests.size)
  claim is_permutation(result, old ranks) and is_grouped(result, requests)
  claim every later, one in result {
    every other in result[..later] {
      if series_key(requests, one) == series_key(requests, other) {
        (distance(other), one) <= (distance(one), other)
      }
    }
  }

  ranks.sorted_by(rank => {
    Request { place, priority } = requests[rank]
    (priority, place is :front(_), distance(rank), -rank)
  })
}

// Gives each taker the position that the giver at the same index had. Both list the same pins.
fn trade_positions(
  edit positions: List<Size>,
  edit seating: Seating,
  givers: [Size],
  takers: [Size],
  size: Size,
) {
  proved require are_seated(positions, seating, size)
    and is_permutation(takers, givers)
    and takers.size == givers.size
  proved require givers.all_distinct(rank => rank) and givers.all(rank => rank < positions.size)
  claim positions.size == old positions.size and are_seated(positions, seating, size)
  claim seating.open_before(size) == (old seating).open_before(size)
  claim every at, rank in takers { positions[rank] == (old positions)[givers[at]] }
  claim every position: Int {
    seating.holder(position) == (old seating).holder(position) or any at, rank in takers {
      seating.holder(position) == rank and (old seating).holder(position) == givers[at]
    }
  }

  held = givers.map(rank => positions[rank])
  prove takers.all(rank => rank < positions.size)

  for at, rank in takers {
    invariant every done in 0..at {
      positions[takers[done]] == held[done] and seating.holder(held[done]) == takers[done]
    }

    invariant every other in 0..positions.size {
      takers.has(other) or positions[other] == (old positions)[other]
    }

    invariant every position: Int {
      (any done in 0..at { held[done] == position })
        or seating.holder(position) == (old seating).holder(position)
    }

    positions[rank] = held[at]
    seating.hand_over(held[at], rank)
  }

  prove every rank in takers { givers.has(rank) }
}

// --- Terms that the claims use ---

// Whether the seating has each pin at its position, inside the list, and has no others.
spec fn are_seated(positions: [Size], seating: Seating, size: Size) -> Bool {
  (every rank, position in positions { position < size and seating.holder(position) == rank })
    and every position: Int {
      if seating.holder(position) is some(rank) {
        rank < positions.size and positions[rank] == position
      }
    }
}

// Whether two pins have the same priority, and their places are beyond the same end of the list.
spec fn are_in_series(requests: [Request], size: Size, one: Int, other: Int) -> Bool {
  0 <= one < requests.size
    and 0 <= other < requests.size
    and requests[one].priority == requests[other].priority
    and match (requests[one].place, requests[other].place) {
      (:front(a), :front(b)) | (:back(a), :back(b)) => a >= size and b >= size
      else => false
    }
}

// The priority of the last of these requests whose place is beyond one end of the list.
spec fn last_beyond(requests: [Request], size: Size, is_from_front: Bool) -> Int? {
  requests.last_where(request => {
    offset_of(request.place) >= size and (request.place is :front(_)) == is_from_front
  })?.priority
}

// Whether one pin is stronger than another, where any pin of a series may stand in for the rest.
pub spec fn may_choose_first(requests: [Request], size: Size, one: Int, other: Int) -> Bool {
  any weaker in 0..requests.size {
    any stronger in 0..weaker {
      (stronger == one or are_in_series(requests, size, stronger, one))
        and (weaker == other or are_in_series(requests, size, weaker, other))
    }
  }
}

// Whether each series is in the order of its places, with the stronger of two that ask for the same
// place nearer to it.
pub spec fn has_series_in_order(requests: [Request], size: Size, positions: [Size]) -> Bool {
  positions.size == requests.size and every weaker in 0..requests.size {
    every stronger in 0..weaker {
      if are_in_series(requests, size, stronger, weaker) {
        (positions[stronger] < positions[weaker]) == match requests[stronger].place {
          :front(offset) => offset < offset_of(requests[weaker].place)
          :back(offset) => offset >= offset_of(requests[weaker].place)
        }
      }
    }
  }
}

// A pin's priority, and whether it counts from the front. The pins of a series have the same key.
spec fn series_key(requests: [Request], rank: Int) -> (Int, Bool) {
  request = requests.get(rank) else return (0, false)
  (request.priority, request.place is :front(_))
}

// Whether these pins are in the order of their keys, so that each series is together.
spec fn is_grouped(ranks: [Size], requests: [Request]) -> Bool {
  every later, rank in ranks {
    every earlier in 0..later {
      series_key(requests, ranks[earlier]) <= series_key(requests, rank)
    }
  }
}

// Whether each of these pins is shown farther from its own end than those before it in its series.
spec fn runs_inward(ranks: [Size], requests: [Request], positions: [Size]) -> Bool {
  positions.size == requests.size
    and (every rank in ranks { rank < requests.size })
    and every later, one in ranks {
      every earlier in 0..later {
        other = ranks[earlier]
        if series_key(requests, one) == series_key(requests, other) {
          if requests[one].place is :front(_) {
            positions[other] < positions[one]
          } else {
            positions[other] > positions[one]
          }
        }
      }
    }
}

// --- Lemmas ---

// However each series is sorted, it fills the same stretch of the list.
proof fn series_line_up(one: [Size], other: [Size], requests: [Request]) {
  require is_permutation(other, one), is_grouped(one, requests), is_grouped(other, requests)
  claim other.size == one.size
    and every at, rank in other { series_key(requests, rank) == series_key(requests, one[at]) }

  spec other_keys = other.map(rank => series_key(requests, rank))
  spec keys = one.map(rank => series_key(requests, rank))
  permutation_sorted(other_keys, keys, (a, b) => a < b)
}

proof fn a_trade_keeps_the_direction(
  givers: [Size],
  takers: [Size],
  requests: [Request],
  before: [Size],
  after: [Size],
) {
  require runs_inward(givers, requests, before),
    after.size == before.size,
    takers.size == givers.size
  require every at, rank in takers {
    rank < requests.size
      and series_key(requests, rank) == series_key(requests, givers[at])
      and after[rank] == before[givers[at]]
  }

  claim runs_inward(takers, requests, after)
}

proof fn inward_by_place_is_in_order(
  ranks: [Size],
  requests: [Request],
  positions: [Size],
  size: Size,
) {
  require runs_inward(ranks, requests, positions)
  require every rank in 0..requests.size {
    if offset_of(requests[rank].place) >= size { ranks.has(rank) }
  }

  require every later, one in ranks {
    every other in ranks[..later] {
      if series_key(requests, one) == series_key(requests, other) {
        (offset_of(requests[other].place), one) <= (offset_of(requests[one].place), other)
      }
    }
  }

  claim has_series_in_order(requests, size, positions)
}
