// The claims about a plain list, under the numbers that their rules have in NOTES.md. They're
// stated for every list, in terms of the calls that a user can make. Nothing here runs, and the
// package's users can't import it.
//
// `Change`, `apply` and the stand-ins for calls that can't have claims are in proved_calls.stet.

part proved_calls

import ./pinlist { Pin, PinId, PinList, Place, Slot, Standing }
import ./place { is_nearer, position_for }

// --- Rule 1: every item appears exactly once, and no place is empty ---

// No position is empty, and each shows the item that it translates to.
pub proof fn every_position_has_an_item(list: PinList<Text>, position: Int) {
  require 0 <= position < list.size()

  claim list.at(position) is not none
  claim list.slot_at(position) is some(slot)
    and list.position_of(slot) == position
    and list.get(slot) == list.at(position)
}

pub proof fn every_item_appears_once(list: PinList<Text>, slot: Slot) {
  require list.has(slot)

  claim list.position_of(slot) is some(position)
    and 0 <= position < list.size()
    and every other: Int { (list.slot_at(other) == slot) == (other == position) }
}

// `each` visits every position once, in order, with the slot and the item that are displayed there.
pub fn each_visits_what_is_displayed(list: PinList<Text>) -> Bool {
  claim never panics
  claim result

  var count = 0, is_right = true
  list.each((position, slot, item) => {
    invariant is_right

    is_right = is_right
      and position == count
      and list.slot_at(position) == slot
      and list.at(position) == item
    count += 1
  })

  is_right and count == list.size()
}

// --- Rule 2: the free items keep their order ---
//
// `pin_free`, `repin`, `unpin`, `drop` and `drag` each claim what they do to that order.

// Whatever is pinned, the free items are displayed in their own order.
pub proof fn free_items_keep_their_order(list: PinList<Text>, first: Int, second: Int) {
  require 0 <= first < second < list.free_items.size

  claim list.position_of(:free(first)) is some(earlier)
    and list.position_of(:free(second)) is some(later)
    and earlier < later
    and list.at(earlier) == list.free_items[first]
    and list.at(later) == list.free_items[second]
}

// --- Rule 3: a pin is in its place whenever it can be ---

// A pin has its place exactly when the list is long enough, and no stronger pin asks for it.
pub proof fn a_pin_has_its_place_whenever_it_can(list: PinList<Text>) {
  claim every rank, pin in list.pins() {
    wanted = position_for(pin.place, list.size())
    is_contested = any rival in list.pins()[..rank] {
      position_for(rival.place, list.size()) == wanted
    }

    (list.position_of(:pinned(pin.id)) == wanted)
      == (0 <= wanted < list.size() and not is_contested)
  }
}

// An editor never finds a pin's place given to a free item, to a pin with a lower priority, or to
// one that asked to be somewhere else.
pub proof fn no_place_is_given_away(list: PinList<Text>) {
  claim every pin in list.pins() {
    wanted = position_for(pin.place, list.size())
    match list.slot_at(wanted) {
      none => not 0 <= wanted < list.size()
      some(:free(_)) => false
      some(:pinned(id)) => list.find_pin(id) is some(holder)
        and holder.priority >= pin.priority
        and position_for(holder.place, list.size()) == wanted
    }
  }
}

// --- Rule 4: a displaced pin is in the nearest open place ---

// Every position that's nearer to a pin's place has a pin that asked for it, or a stronger pin. But
// the pins of a series stand in for each other, and so it may have one of the same priority.
pub proof fn a_displaced_pin_is_as_near_as_it_can_be(list: PinList<Text>, position: Int) {
  require 0 <= position < list.size()

  claim every rank, pin in list.pins() {
    if is_nearer(pin.place, list.size(), position, pin.position) {
      any other_rank, other in list.pins() {
        other.position == position
          and (other.standing is :in_place
            or (other.priority >= pin.priority and may_choose_first(list.pins(), other_rank, rank)))
      }
    }
  }
}

// An editor never finds a free item nearer to a pin's place than the pin is.
pub proof fn no_free_item_is_nearer(list: PinList<Text>, index: Int) {
  claim if list.position_of(:free(index)) is some(position) {
    every pin in list.pins() {
      wanted = position_for(pin.place, list.size())
      (pin.position - wanted).abs() <= (position - wanted).abs()
    }
  }
}

// Whether one pin is stronger than another, or would be if each were some other pin of its series.
spec fn may_choose_first(pins: [Pin], one: Int, other: Int) -> Bool {
  any weaker in 0..pins.size {
    any stronger in 0..weaker {
      stands_in(pins, stronger, one) and stands_in(pins, weaker, other)
    }
  }
}

spec fn stands_in(pins: [Pin], one: Int, other: Int) -> Bool {
  0 <= one < pins.size
    and 0 <= other < pins.size
    and (one == other
      or (pins[one].priority == pins[other].priority
        and pins[one].standing is :too_short
        and pins[other].standing is :too_short
        and (pins[one].place is :front(_)) == (pins[other].place is :front(_))))
}

// --- Rule 5: a series is shown in order ---

// Readers meet the parts of a series in order, however short the list is. Of two that ask for the
// same place, the first to ask is nearer to it.
pub proof fn a_series_is_shown_in_order(list: PinList<Text>, first: Int, second: Int) {
  spec pins = list.pins()

  require 0 <= first < second < list.pins().size

  claim if pins[first].priority == pins[second].priority {
    is_first_earlier = pins[first].position < pins[second].position
    match (pins[first].place, pins[second].place) {
      (:front(one), :front(other)) if min(one, other) >= list.size() =>
        is_first_earlier == (one < other)
      (:back(one), :back(other)) if min(one, other) >= list.size() =>
        is_first_earlier == (one >= other)
      else => true
    }
  }
}

// --- Rule 6: every displaced pin is reported, with the true reason ---
//
// `describe` claims that the reason is true, and `displaced` that it lists just those pins.

// However many changes are made between two reports, an editor hears of just the pins with news.
pub fn every_move_is_reported(
  edit list: PinList<Text>,
  changes: [Change],
  id: PinId,
) -> ProofOnly<Bool> {
  require changes.all(change => change is not :take_reports)
  claim result

  _ = list.take_reports()
  spec before = situation(list, id)
  for change in changes {
    invariant list.has_retired(id) or list.last_report(id) == before

    _ = apply(edit list, change) catch _ {}
  }

  spec after = situation(list, id)
  pin = list.find_pin(id) else return proof_only(true)
  reports = list.take_reports()
  proof_only(reports.has(pin) == (after != before))
}

// An editor is never left unaware that a pin is out of the place that it now asks for. If that
// isn't reported after a change, the pin was already out of that very place at the last reports.
pub fn no_place_is_denied_in_silence(edit list: PinList<Text>, change: Change, id: PinId) -> Bool {
  require change is not :take_reports
  claim result

  _ = list.take_reports()
  known = list.find_pin(id)
  spec before = situation(list, id)
  prove list.last_report(id) == before
  _ = apply(edit list, change) catch _ {}

  pin = list.find_pin(id) else return true
  prove list.last_report(id) == before
  spec after = situation(list, id)
  if pin.standing is :in_place or list.take_reports().has(pin) { return true }
  prove after == before
  known is some(was) and was.standing is not :in_place and was.place == pin.place
}

// What a displaced pin asked for, why it can't have that, and how far it is from its own end. It's
// none for any other id.
spec fn situation(list: PinList<Text>, id: PinId) -> (Place, Standing, Place)? {
  pin = try list.find_pin(id)
  if pin.standing is :in_place { return none }
  match pin.place {
    :front(_) => (pin.place, pin.standing, :front(pin.position))
    :back(_) => (pin.place, pin.standing, :back(list.size() - 1 - pin.position))
  }
}

// --- Rule 7: translating leads to the same item, and rebuilds nothing ---
//
// Rule 1's first two claims say where it leads. `slot_at`, `position_of`, `free_before` and the
// stand-ins `look_at` and `look_up` each claim that they never allocate.

// --- Rule 8: an id is never given to another pin ---

// Whatever happens to a pin and its list, no later pin is given its id.
pub fn an_id_is_never_given_again(edit list: PinList<Text>, id: PinId, changes: [Change]) -> Bool {
  require list.has(:pinned(id))
  claim result

  for change in changes {
    invariant list.has_given(id)

    given = apply(edit list, change) catch _ { continue }
    if given == id { return false }
  }

  true
}

// Once a pin has gone, by whichever edit, its id never finds an item again.
pub fn a_stale_id_finds_nothing(edit list: PinList<Text>, id: PinId, changes: [Change]) -> Bool {
  require list.has(:pinned(id))
  claim result

  var has_gone = false
  for change in changes {
    invariant list.has_given(id) and if has_gone { list.has_retired(id) }

    _ = apply(edit list, change) catch _ {}
    is_found = list.get(:pinned(id)) is not none
    if has_gone and is_found { return false }
    has_gone = not is_found
  }

  true
}

// --- Rule 9: a drop or a drag lands where it was asked to, or changes nothing ---
//
// `drop` and `drag` claim that themselves. This adds when a drop is refused.

// A drop that's in range is refused only if a pin would be there, however the item was added.
pub fn only_a_pin_refuses_a_drop(
  edit list: PinList<Text>,
  position: Int,
  index: Int,
  item: Text,
) -> Bool {
  require 0 <= position <= list.size() and 0 <= index <= list.free_items.size
  claim succeeds and result

  var longer = copy list
  longer.insert_free(index, item)
  landed = list.drop(position, item) catch problem {
    return longer.slot_at(position) is some(:pinned(id)) and problem == :position_held(position, id)
  }

  longer.slot_at(position) == :free(landed)
}

// --- Rule 10: asking first gives the edit's answer ---

// Asking about a drop gives the index that the drop then returns, or the very same failure.
pub fn a_drop_does_as_it_said(edit list: PinList<Text>, position: Int, item: Text) -> Bool {
  claim result

  promised = list.check_drop(position) catch warning {
    list.drop(position, item) catch problem { return problem == warning }
    return false
  }

  landed = list.drop(position, item) catch _ { return false }
  landed == promised
}

// A caller who asks first never loses an item between two lists.
pub fn a_moved_item_is_never_lost(
  edit from: PinList<Text>,
  edit to: PinList<Text>,
  slot: Slot,
  position: Int,
) -> Bool {
  require from.has(slot)
  claim succeeds
  claim if succeeds and result { to.at(position) == (old from).get(slot) }
  claim if succeeds and not result { identical(from, old from) and identical(to, old to) }

  to.check_drop(position) catch _ { return false }
  item = from.remove(slot) else return false
  to.drop(position, item)
  true
}

// --- Rule 14: no call panics ---
//
// Each call claims that itself, or else its stand-in does. Rules 11 to 13 are in keyed_proved.stet.
