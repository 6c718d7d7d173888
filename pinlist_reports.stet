// Tells the caller which pins have news. No edit records any. Each pin just remembers, as
// `reported`, how it was displaced at the last reports, and has news if that's not how it is now.

part of pinlist

// How a pin is displaced. `shown_at` counts from the pin's own end, so that a pin that stays second
// to last isn't reported again whenever the list grows.
type Displacement { asked_for: Place, standing: Standing, shown_at: Place }

// Describes the pins that have news since the last call, strongest first. Each has lost its place,
// has it back, or is still displaced but from another place, to another or for another reason. A
// pin that left and came back between two calls has no news, so call this after each edit to hear
// of every move.
pub fn PinList.take_reports(edit self) -> List<Pin> {
  spec pins = (old self).pins()

  claim never panics
  claim every pin in result { pins.has(pin) }
  claim every later, pin in result {
    every earlier in 0..later { result[earlier].id != pin.id }
  }

  claim every rank, pin in pins {
    result.has(pin) == (displacement(pin, @size()) != (old @pinned)[rank].reported)
  }

  claim @pinned.size == old @pinned.size and every rank, pin in old @pinned {
    identical(@pinned[rank], Pinned { ..pin, reported: displacement(pins[rank], @size()) })
  }

  claim identical(@free_items, old @free_items) and identical(@layout, old @layout)

  var reports = List<Pin>()
  for rank, pin in @pins() {
    invariant every report in reports {
      any done in 0..rank { pins[done] == report }
    }

    now = displacement(pin, @layout.size)
    if now != @pinned[rank].reported { reports.push(pin) }
    @pinned[rank].reported = now
  }

  reports
}

// It's none for a pin that's in its place.
fn displacement(pin: Pin, size: Size) -> Displacement? {
  proved require 0 <= pin.position < size
  claim never panics
  claim (result is none) == (pin.standing is :in_place)
  claim if result is some(moved) {
    moved.asked_for == pin.place
      and moved.standing == pin.standing
      and places.position_for(moved.shown_at, size) == pin.position
      and (moved.shown_at is :front(_)) == (pin.place is :front(_))
  }

  if pin.standing is :in_place { return none }
  Displacement {
    asked_for: pin.place,
    standing: pin.standing,
    shown_at: places.from_same_end(pin.place, pin.position, size),
  }
}

// If `take_reports` last said that this pin was displaced: from which place, why, and to where.
pub spec fn PinList.last_report(self, id: PinId) -> (Place, Standing, Place)? {
  told = try @pinned[try @rank_of(id)].reported
  (told.asked_for, told.standing, told.shown_at)
}
