// A list in which some items are pinned to places, counted from either end, while the free items
// flow around them.
//
// A *position* counts all the items as they're displayed, and an *index* counts only the free ones.
// Both start at 0. The free items and the pins are stored apart, and the displayed list is never
// built unless you ask for it, so an edit only has to lay out the pins again.
//
// `take_reports` is in pinlist_reports.stet, with its bookkeeping.

pub module

part pinlist_reports

must only panic explicitly

import ./layout { Layout }
import ./place as places { Request }

// `:front(2)` is the third place, and `:back(0)` is the last.
pub type Place = places.Place

// Names a pin until it's removed or unpinned, and is never given to another. Nothing ties it to one
// list, so use it only with the list that it came from.
pub type PinId { number: Int }

PinId is Equal

// Names an item, wherever it's displayed: a free one by its index, and a pinned one by its pin.
pub type Slot = free(Int) | pinned(PinId)

// Whether a pin has its place, and if not, why. `:outranked` names the stronger pin that has it.
pub type Standing = in_place | outranked(PinId) | too_short

// What a pin asked for, and what it got. It describes the list as it was when you asked.
pub data Pin { id: PinId, place: Place, priority: Int, position: Int, standing: Standing }

// A call that fails with one of these has changed nothing.
pub type Problem = no_such_index(Int) | no_such_pin(PinId)

Problem is Shown {
  fn text(self) -> Text {
    match self {
      :no_such_index(index) => "index {index} is outside the list's free items"
      :no_such_pin(id) => "pin {id.number} isn't in the list"
    }
  }
}

// Why a drop or a drag failed, in which case it has changed nothing. `:item_pinned` names the pin
// of the item that was dragged. `:position_held` names the position that was asked for, and the pin
// that would be displayed there.
pub type PositionProblem = no_such_position(Int) | item_pinned(PinId) | position_held(Int, PinId)

PositionProblem is Shown {
  fn text(self) -> Text {
    match self {
      :no_such_position(position) => "position {position} is outside the list"
      :item_pinned(id) => "pin {id.number} holds that item, so it can't be dragged"
      :position_held(position, id) => "pin {id.number} would hold position {position}"
    }
  }
}

internal data Pinned<T: Owned> {
  id: PinId,
  item: T,
  request: Request,
  // What `take_reports` last told the caller, who otherwise expects the pin to be in its place.
  reported: Displacement? = none,
}

pub type PinList<T: Owned> {
  // The items that aren't pinned, in the order that they're displayed.
  pub readonly free_items: List<T>,
  // Strongest first, so that a pin's index here is its rank in the layout.
  internal readonly pinned: List<Pinned<T>>,
  layout: Layout,
  next_number: Int,
}
  // The layout is never out of date.
  claim @layout.size == @free_items.size + @pinned.size
  claim @layout.requests == requests_of(@pinned)
  // No pin ranks above one with a higher priority, and each has an id of its own.
  claim every rank, pin in @pinned {
    pin.id.number < @next_number and every stronger in 0..rank {
      @pinned[stronger].request.priority >= pin.request.priority and @pinned[stronger].id != pin.id
    }
  }
  // No edit forgets that an id was given, or brings back one whose pin has gone. `get`, `at` and
  // `pinned_item` only lend an item.
  claim every pub method except [get, at, pinned_item] {
    every id: PinId {
      (if (old self).has_given(id) { @has_given(id) })
        and if (old self).has_retired(id) { @has_retired(id) }
    }
  }
  // Only a new pin uses up an id.
  claim every pub method except [get, at, pinned_item, add_pinned, pin_free] {
    @next_number == old @next_number
  }
  // No edit uses up a pin's news, or makes any up, and a new pin hasn't been reported.
  claim every pub method except [get, at, pinned_item, take_reports] {
    every id: PinId {
      if @has(:pinned(id)) { @last_report(id) == (old self).last_report(id) }
    }
  }

// Whether the list has ever given a pin this id.
pub spec fn PinList.has_given(self, id: PinId) -> Bool { id.number < @next_number }

// Whether this id's pin has been removed or unpinned.
pub spec fn PinList.has_retired(self, id: PinId) -> Bool {
  @has_given(id) and not @has(:pinned(id))
}

// Makes a list of these items, with none of them pinned.
pub fn PinList.new(take items: List<T> = []) -> PinList<T> {
  claim never panics
  claim identical(result.free_items, old items) and result.pinned.size == 0
  claim result.next_number == 0

  layout = Layout.new([], items.size)
  PinList { free_items: items, pinned: [], layout, next_number: 0 }
}

// Counts all the items, both pinned and free.
pub fn PinList.size(self) -> Size {
  claim never panics
  claim result == @free_items.size + @pinned.size

  @layout.size
}

// Says which item is displayed at a position. It's none only for a position outside the list.
pub fn PinList.slot_at(self, position: Int) -> Slot? {
  claim never panics
  claim never allocates
  claim (result is not none) == (0 <= position < @size())
  claim if result is some(slot) { @has(slot) and @position_of(slot) == position }

  if not 0 <= position < @size() { return none }
  pin = @pin_at(position) else return :free(@layout.seating.open_before(position))
  :pinned(pin.id)
}

// Says where an item is displayed. It's none only if the list has no such item.
pub fn PinList.position_of(self, slot: Slot) -> Int? {
  claim never panics
  claim never allocates
  claim (result is not none) == @has(slot)

  match slot {
    :free(index) => if 0 <= index < @free_items.size {
      @layout.seating.nth_open(index)
    } else {
      none
    }
    :pinned(id) => @pin_position(try @rank_of(id))
  }
}

// Counts the free items that are displayed before a position, which may be the list's size. An item
// that's inserted at that index follows just those free items, but pins may put it at another
// position. To choose its position, use `drop`.
pub fn PinList.free_before(self, position: Int) -> Int? {
  claim never panics
  claim never allocates
  claim (result is not none) == (0 <= position <= @size())
  claim if result is some(count) {
    0 <= count <= @free_items.size and every index in 0..@free_items.size {
      @position_of(:free(index)) is some(shown) and (shown < position) == (index < count)
    }
  }

  if 0 <= position <= @size() { @layout.seating.open_before(position) } else { none }
}

pub fn PinList.has(self, slot: Slot) -> Bool {
  claim never panics

  match slot {
    :free(index) => 0 <= index < @free_items.size
    :pinned(id) => @pinned.any(pin => pin.id == id)
  }
}

// Returns an item itself and not a copy, so `if edit list.get(slot) is some(item)` can change it.
pub fn PinList.get(self, slot: Slot) -> edit T? {
  match slot {
    :free(index) => @free_items.get(index)
    :pinned(id) => @pinned[try @rank_of(id)].item
  }
}

// Like `get`, for the item that's displayed at a position.
pub fn PinList.at(self, position: Int) -> edit T? {
  if not 0 <= position < @size() { return none }
  if edit @pin_at(position) is some(pin) { return pin.item }
  @free_items.get(@layout.seating.open_before(position)) else stale_layout()
}

// Returns copies of all the items, as they're displayed.
pub fn PinList.list<T: Owned + Copy>(self) -> List<T> {
  claim never panics
  claim result.size == @size()
  claim every position, item in result { identical(@at(position), some(item)) }

  List.filled_by(@size(), position => copy (@at(position) else stale_layout()))
}

// Calls `visit` with each item's position, its slot and the item, as they're displayed. It stops at
// the first call that fails.
pub fn PinList.each<T: Owned, E>(self, visit: fn(Int, Slot, T) fails E) fails E {
  var index = 0
  for position in 0..@size() {
    invariant index == @layout.seating.open_before(position)

    if @pin_at(position) is some(pin) {
      visit(position, :pinned(pin.id), pin.item)
    } else {
      prove @slot_at(position) == :free(index)
      visit(position, :free(index), @free_items.get(index) else stale_layout())
      index += 1
    }
  }
}

// Adds a free item after all the other free ones.
pub fn PinList.push_free(edit self, take item: T) {
  claim never panics
  claim identical(@free_items, old @free_items + [old item])
  claim identical(@pinned, old @pinned)

  @free_items.push(item)
  @layout = lay_out(@pinned, @free_items.size)
}

// Adds a free item so that it has this index, which may be the number of free items.
pub fn PinList.insert_free(edit self, index: Int, take item: T) fails Problem {
  claim never panics
  claim succeeds == (0 <= index <= old @free_items.size)
  claim if fails { fails :no_such_index(index) }
  claim if fails { identical(self, old self) }
  claim if succeeds {
    identical(@free_items, inserted(old @free_items, index, old item))
  }

  claim identical(@pinned, old @pinned)

  if not 0 <= index <= @free_items.size { fail :no_such_index(index) }
  @free_items.insert(index, item)
  @layout = lay_out(@pinned, @free_items.size)
}

// Moves the free item at index `from`, so that its index becomes `to`.
pub fn PinList.move_free(edit self, from: Int, to: Int) fails Problem {
  claim never panics
  claim succeeds == ((old self).has(:free(from)) and (old self).has(:free(to)))
  claim if fails {
    fails :no_such_index(bad) and bad == if @has(:free(from)) { to } else { from }
  }

  claim if fails { identical(self, old self) }
  claim if succeeds {
    identical(@free_items, inserted((old @free_items).without(from), to, (old @free_items)[from]))
  }

  claim identical(@pinned, old @pinned) and identical(@layout, old @layout)

  if not @has(:free(from)) { fail :no_such_index(from) }
  if not @has(:free(to)) { fail :no_such_index(to) }
  item = @free_items.remove(from)
  @free_items.insert(to, item)
}

// Adds a free item so that it's displayed at this position, which may be the list's size, and
// returns its index. It fails if a pin would hold that position once the list is one item longer.
// The item is then gone, so call `check_drop` first if you can't spare it.
pub fn PinList.drop(edit self, position: Int, take item: T) -> ignorable Int fails PositionProblem {
  claim never panics
  claim if not 0 <= position <= (old self).size() { fails :no_such_position(position) }
  claim if fails { identical(self, old self) }
  claim if succeeds {
    @slot_at(position) == :free(result) and identical(@at(position), some(old item))
  }

  // The other free items keep their order.
  claim if succeeds {
    identical(@free_items, inserted(old @free_items, result, old item))
  }

  claim identical(@pinned, old @pinned)

  (index, grown) = take @plan_drop(position)
  if not 0 <= index <= @free_items.size { stale_layout() }
  @free_items.insert(index, item)
  @layout = grown
  index
}

// Returns the index that `drop` would, or fails just as it would, without being given an item.
pub fn PinList.check_drop(self, position: Int) -> ignorable Int fails PositionProblem {
  claim never panics

  @plan_drop(position).0
}

// Returns the index that an item dropped at this position would have, and the layout afterward.
fn PinList.plan_drop(self, position: Int) -> (Int, Layout) fails PositionProblem {
  if not 0 <= position <= @size() { fail :no_such_position(position) }

  // Pins can move as the list grows, so only the new layout says which positions will be open.
  grown = lay_out(@pinned, @free_items.size + 1)
  if grown.seating.holder(position) is some(rank) {
    fail :position_held(position, (@pinned.get(rank) else stale_layout()).id)
  }

  (grown.seating.open_before(position), grown)
}

// Moves the free item that's displayed at position `from`, so that it's displayed at `to`, and
// returns its index. It fails if a pin holds either position.
pub fn PinList.drag(edit self, from: Int, to: Int) -> ignorable Int fails PositionProblem {
  claim never panics
  claim match ((old self).slot_at(from), (old self).slot_at(to)) {
    (none, _) => fails :no_such_position(from)
    (_, none) => fails :no_such_position(to)
    (some(:pinned(id)), _) => fails :item_pinned(id)
    (_, some(:pinned(id))) => fails :position_held(to, id)
    else => succeeds
  }

  claim if fails or from == to { identical(self, old self) }
  claim if succeeds {
    @slot_at(to) == :free(result) and identical(@at(to), (old self).at(from))
  }

  // The other free items keep their order, and no pin moves.
  claim if succeeds and (old self).slot_at(from) is some(:free(index)) {
    identical(@free_items.without(result), (old @free_items).without(index))
  }

  claim identical(@pinned, old @pinned) and identical(@layout, old @layout)

  source = @slot_at(from) else fail :no_such_position(from)
  target = @slot_at(to) else fail :no_such_position(to)
  match (source, target) {
    (:pinned(id), _) => fail :item_pinned(id)
    (_, :pinned(id)) => fail :position_held(to, id)
    (:free(from_index), :free(to_index)) => {
      // The size doesn't change, so no pin moves, and each index keeps its position.
      @move_free(from_index, to_index) catch _ { stale_layout() }
      to_index
    }
  }
}

// Sorts the free items by a key. Those that tie keep their order.
pub fn PinList.sort_free_by<T: Owned, K: Ordered>(edit self, key: fn(T) -> K) {
  claim is_permutation(@free_items, old @free_items)
  claim if is_strict_weak_order(old @free_items, (a, b) => key(a) < key(b)) {
    is_stable_sort(@free_items, old @free_items, (a, b) => key(a) < key(b))
  }

  claim identical(@pinned, old @pinned) and identical(@layout, old @layout)

  @free_items.sort_by(key)
}

// Sorts the free items. `before(a, b)` says whether a comes first, so compare with `<` or `>`.
pub fn PinList.sort_free_with(edit self, before: fn(T, T) -> Bool) {
  claim is_permutation(@free_items, old @free_items)
  claim if is_strict_weak_order(old @free_items, before) {
    is_stable_sort(@free_items, old @free_items, before)
  }

  claim identical(@pinned, old @pinned) and identical(@layout, old @layout)

  @free_items.sort_with(before)
}

// Removes the free items for which `keep` returns false.
pub fn PinList.retain_free(edit self, keep: fn(T) -> Bool) {
  claim identical(@free_items, (old @free_items).filter(keep))
  claim identical(@pinned, old @pinned)

  @free_items.retain(keep)
  @layout = lay_out(@pinned, @free_items.size)
}

// Replaces all the free items at once, and returns the old ones.
pub fn PinList.replace_free(edit self, take items: List<T>) -> ignorable List<T> {
  claim never panics
  claim identical(@free_items, old items) and identical(result, old @free_items)
  claim identical(@pinned, old @pinned)

  @layout = lay_out(@pinned, items.size)
  replace(edit @free_items, items)
}

// Removes an item, whether it's pinned or free, and returns it. It's none if there's no such item.
pub fn PinList.remove(edit self, slot: Slot) -> T? {
  claim never panics
  claim identical(result, (old self).get(slot))
  claim if result is none { identical(self, old self) }
  claim if slot is :free(index) and (old self).has(slot) {
    identical(@free_items, (old @free_items).without(index)) and identical(@pinned, old @pinned)
  }

  claim if slot is :pinned(id) and (old self).rank_of(id) is some(rank) {
    identical(@pinned, (old @pinned).without(rank)) and identical(@free_items, old @free_items)
  }

  item = match slot {
    :free(index) => if @has(slot) { @free_items.remove(index) } else { return none }
    :pinned(id) => @pinned.remove(try @rank_of(id)).item
  }

  @layout = lay_out(@pinned, @free_items.size)
  item
}

// Adds an item that's pinned to a place. The higher priority wins a place, and of two that are
// equal, the pin that asked first.
pub fn PinList.add_pinned(
  edit self,
  take item: T,
  place: Place,
  priority: Int = 0,
) -> ignorable PinId {
  claim never panics except [out_of_ids]
  claim before out_of_ids() { old @next_number == Int.max_value() }
  claim @next_number == old @next_number + 1
  claim not (old self).has_given(result) and @has_given(result)
  claim not (old self).has(:pinned(result)) and identical(@get(:pinned(result)), some(old item))
  claim identical(@free_items, old @free_items)
  claim identical(@pinned, with_pin(old @pinned, Pinned {
    id: result,
    item: old item,
    request: Request { place, priority },
  }))

  id = PinId { number: @next_number }
  @next_number = @next_number.checked_add(1) else out_of_ids()
  insert_by_strength(edit @pinned, Pinned { id, item, request: Request { place, priority } })
  @layout = lay_out(@pinned, @free_items.size)
  id
}

// Pins the free item at an index, as if it had been removed and then given to `add_pinned`.
pub fn PinList.pin_free(edit self, index: Int, place: Place, priority: Int = 0) -> ignorable PinId
    fails Problem {
  claim never panics except [out_of_ids]
  claim before out_of_ids() { old @next_number == Int.max_value() }
  claim succeeds == (old self).has(:free(index))
  claim if fails { fails :no_such_index(index) }
  claim if fails { identical(self, old self) }
  claim if succeeds { @next_number == old @next_number + 1 }
  claim if succeeds { not (old self).has_given(result) and @has_given(result) }

  // The other free items keep their order.
  claim if succeeds { identical(@free_items, (old @free_items).without(index)) }
  claim if succeeds {
    identical(@pinned, with_pin(old @pinned, Pinned {
      id: result,
      item: (old @free_items)[index],
      request: Request { place, priority },
    }))
  }

  item = @remove(:free(index)) else fail :no_such_index(index)
  @add_pinned(item, place, priority)
}

// Changes a pin's place or priority. It keeps its id, but counts as the last to have asked, so it
// can't take a place from a pin with the same priority. Asking again for the same changes nothing.
pub fn PinList.repin(edit self, id: PinId, place: Place, priority: Int) fails Problem {
  claim never panics
  claim succeeds == (old self).has(:pinned(id))
  claim if fails { fails :no_such_pin(id) }
  claim if fails { identical(self, old self) }
  claim identical(@free_items, old @free_items)
  claim if (old self).rank_of(id) is some(rank) {
    was = (old @pinned)[rank]
    request = Request { place, priority }
    if was.request == request {
      identical(self, old self)
    } else {
      identical(@pinned, with_pin((old @pinned).without(rank), Pinned { ..was, request }))
    }
  }

  rank = @rank_of(id) else fail :no_such_pin(id)
  request = Request { place, priority }
  if @pinned[rank].request == request { return }
  var pin = @pinned.remove(rank)
  pin.request = request
  insert_by_strength(edit @pinned, pin)
  @layout = lay_out(@pinned, @free_items.size)
}

// Frees a pinned item, and returns its index. It stays between the same free items.
pub fn PinList.unpin(edit self, id: PinId) -> ignorable Int fails Problem {
  claim never panics
  claim succeeds == (old self).has(:pinned(id))
  claim if fails { fails :no_such_pin(id) }
  claim if fails { identical(self, old self) }
  claim if succeeds and (old self).rank_of(id) is some(rank) {
    (old self).free_before((old @layout).positions[rank]) == result
      and identical(@free_items, inserted(old @free_items, result, (old @pinned)[rank].item))
      and identical(@pinned, (old @pinned).without(rank))
  }

  rank = @rank_of(id) else fail :no_such_pin(id)
  index = @layout.seating.open_before(@pin_position(rank))
  if not 0 <= index <= @free_items.size { stale_layout() }
  @free_items.insert(index, @pinned.remove(rank).item)
  @layout = lay_out(@pinned, @free_items.size)
  index
}

// Describes one pin. It's none if the list has no such pin.
pub fn PinList.find_pin(self, id: PinId) -> Pin? {
  claim never panics
  claim result == @pins().first_where(pin => pin.id == id)

  @describe(try @rank_of(id))
}

// Describes all the pins, strongest first.
pub fn PinList.pins(self) -> List<Pin> {
  claim never panics
  claim result.size == @pinned.size
  claim every rank, pin in result { pin == @describe(rank) }

  List.filled_by(@pinned.size, rank => @describe(rank))
}

// Describes the pins that aren't in their places now, strongest first.
pub fn PinList.displaced(self) -> List<Pin> {
  claim never panics
  claim result == @pins().filter(pin => pin.position != places.position_for(pin.place, @size()))

  @pins().filter(pin => pin.standing is not :in_place)
}

// --- Only for a keyed list's refresh, which changes many pins in one edit ---

// Like `get`, for the item of the pin with this rank, so that a refresh needn't search for each
// pin.
internal fn PinList.pinned_item(self, rank: Int) -> edit T? { (try @pinned.get(rank)).item }

// Replaces the free items, and removes the pinned ones for which `keep` returns false, so that a
// refresh lays out the pins only once.
internal fn PinList.refill(edit self, take items: List<T>, keep: fn(T) -> Bool) {
  claim identical(@free_items, old items)
  claim identical(@pinned, (old @pinned).filter(pin => keep(pin.item)))
  claim Layout.new.calls.size == 1

  @pinned.retain(pin => keep(pin.item))
  @free_items = items
  @layout = lay_out(@pinned, @free_items.size)
}

// --- Helpers ---

fn PinList.describe(self, rank: Int) -> Pin {
  require 0 <= rank < @pinned.size
  spec asked = @pinned[rank]
  spec target = places.position_for(asked.request.place, @size())

  claim result.id == asked.id
  claim result.place == asked.request.place and result.priority == asked.request.priority
  claim @slot_at(result.position) == :pinned(result.id)

  // The standing is true of the list as it's displayed.
  claim match result.standing {
    :in_place => result.position == target
    :too_short => @slot_at(target) is none
    :outranked(rival) => rival != result.id and @slot_at(target) == :pinned(rival)
  }

  pin = @pinned[rank]
  Request { place, priority } = pin.request
  position = @pin_position(rank)
  wanted = places.position_for(place, @size())
  standing: Standing = if position == wanted {
    :in_place
  } else if @pin_at(wanted) is some(rival) {
    :outranked(rival.id)
  } else {
    :too_short
  }

  Pin { id: pin.id, place, priority, position, standing }
}

fn PinList.rank_of(self, id: PinId) -> Int? {
  claim if result is some(rank) { 0 <= rank < @pinned.size }

  @pinned.find_where(pin => pin.id == id)
}

// Returns the pin that's displayed at a position, if there is one.
fn PinList.pin_at(self, position: Int) -> edit Pinned<T>? {
  @pinned.get(try @layout.seating.holder(position)) else stale_layout()
}

fn PinList.pin_position(self, rank: Int) -> Size { @layout.positions.get(rank) else stale_layout() }

// The `never panics` claims prove that nothing gets here. A plain index won't do in its place,
// since a user's release has to prove this file's guards again for their items, without PinList's
// claims.
fn stale_layout() -> never { panic("the layout doesn't match the list's items") }

// It takes 2^63 pins to get here. Starting over would give an old pin's id to a new one.
internal fn out_of_ids() -> never { panic("the list has used up its pin ids") }

// Lays out these pins among this many free items.
fn lay_out<T: Owned>(pinned: [Pinned<T>], free_count: Size) -> Layout {
  require free_count + pinned.size <= 1 << 56  // So the total fits in a Size.
  proved require places.are_strongest_first(requests_of(pinned))

  Layout.new(requests_of(pinned), free_count + pinned.size)
}

fn requests_of<T: Owned>(pinned: [Pinned<T>]) -> List<Request> { pinned.map(pin => pin.request) }

fn insert_by_strength<T: Owned>(edit pinned: List<Pinned<T>>, take pin: Pinned<T>) {
  pinned.insert(
    pinned.partition_point(other => other.request.priority >= pin.request.priority),
    pin,
  )
}

// --- Terms that the claims use ---

// A new pin ranks just above the first one whose priority is lower, and so below all of its equals.
spec fn with_pin<T: Owned>(pinned: [Pinned<T>], pin: Pinned<T>) -> [Pinned<T>] {
  rank = pinned.find_where(other => other.request.priority < pin.request.priority) else pinned.size
  inserted(pinned, rank, pin)
}

// Whether the items are in order, and those that tie are in the order that they had.
spec fn is_stable_sort<Item: Exact>(
  items: [Item],
  unsorted: [Item],
  before: fn(Item, Item) -> Bool,
) -> Bool {
  keeps_ties(items, unsorted, before) and every later, item in items {
    every earlier in 0..later { not before(item, items[earlier]) }
  }
}

spec fn inserted<Item: Exact>(items: [Item], index: Int, item: Item) -> [Item] {
  require 0 <= index <= items.size

  items[..index] + [item] + items[index..]
}
