// Runs the package beside a plain model, which fills in the whole page after every edit.

import pinlist { PinId, PinList, Place, PositionProblem, Slot, Standing }
import random

// The ranges are small, so that pins often collide, tie and fall off the ends.
type Offset = Int where 0 <= it <= 7
type Priority = Int where -1 <= it <= 1

// What a step passes to a call that pins. It isn't a Place, so that its offset can be kept small.
data PinArguments { is_from_back: Bool, offset: Offset, priority: Priority }

// A u8 picks an index or a position. A drop's or a drag's may be just outside the list.
type Step =
  | push
  | insert(u8)
  | move(u8, u8)
  | drop(u8)
  | drag(u8, u8)
  | remove(u8)
  | sort
  | retain(u8)
  | refill(Offset)
  | add_pinned(PinArguments)
  | pin(u8, PinArguments)
  | unpin(u8)

// Each item is a number that's used only once.
data ModelPin { id: PinId, item: Int, asked: PinArguments }

// The pins are in the order that they asked.
data Model { free: List<Int> = [], pins: List<ModelPin> = [], last_item: Int = 0 }

fn PinArguments.place(self) -> Place {
  if @is_from_back { :back(@offset) } else { :front(@offset) }
}

fn Model.size(self) -> Int { @free.size + @pins.size }

fn Model.new_item(edit self) -> Int {
  @last_item += 1
  @last_item
}

// Turns an offset from the pin's own end into a position, or the other way round.
fn Model.counted(self, pin: ModelPin, offset: Int) -> Int {
  if pin.asked.is_from_back { @size() - 1 - offset } else { offset }
}

fn Model.strongest_first(self) -> List<ModelPin> { @pins.sorted_by(pin => -pin.asked.priority) }

fn Model.page(self) -> List<Int> {
  var page = Map<Int, Int>(), losers = List<ModelPin>()
  for pin in @strongest_first() {
    wanted = @counted(pin, pin.asked.offset)
    if 0 <= wanted < @size() and not page.has(wanted) {
      page[wanted] = pin.item
    } else {
      losers.push(pin)
    }
  }

  all = List.filled_by(@size(), number => number)
  for pin in losers {
    var open = all.filter(offset => not page.has(@counted(pin, offset)))
    open.sort_by(offset => ((offset - pin.asked.offset).abs(), -offset))
    page[@counted(pin, open[0])] = pin.item
  }

  // The pins of a series then share out the positions that they hold, in the order of their places.
  beyond = @pins.filter(pin => pin.asked.offset >= @size())
  for _, series in beyond.group_by(pin => (pin.asked.is_from_back, pin.asked.priority)) {
    held = all
      .map(offset => @counted(series[0], offset))
      .filter(position => series.any(pin => page.get(position) == pin.item))
    for at, pin in series.reversed().sorted_by(pin => pin.asked.offset) {
      page[held[at]] = pin.item
    }
  }

  for index, position in all.filter(position => not page.has(position)) {
    page[position] = @free[index]
  }

  all.map(position => page[position])
}

fn Model.standing(self, pin: ModelPin, page: [Int]) -> Standing {
  item = page.get(@counted(pin, pin.asked.offset)) else return :too_short
  holder =
    @pins.first_where(other => other.item == item) else panic("a free item has a pin's place")
  if item == pin.item { :in_place } else { :outranked(holder.id) }
}

fn Model.slot(self, item: Int) -> Slot {
  if @pins.first_where(pin => pin.item == item) is some(pin) { return :pinned(pin.id) }
  :free(@free.find(item) else panic("the model has lost an item"))
}

fn Model.pick(self, number: u8) -> Int? {
  if @size() == 0 { none } else { @page()[Int(number) % @size()] }
}

fn Model.remove(edit self, item: Int) {
  @free.retain(other => other != item)
  @pins.retain(pin => pin.item != item)
}

// Tries the item at each index, and keeps the one that shows it at this position.
fn Model.drop(edit self, position: Int, item: Int) -> Int fails PositionProblem {
  if not 0 <= position <= @size() { fail :no_such_position(position) }
  for index in 0..=@free.size {
    @free.insert(index, item)
    if @page()[position] == item { return index }
    @remove(item)
  }

  longer = Model { ..self, free: @free + [item] }
  :pinned(id) = @slot(longer.page()[position]) else panic("no index reaches an open position")
  fail :position_held(position, id)
}

fn Model.drag(edit self, from: Int, to: Int) -> Int fails PositionProblem {
  item = @page().get(from) else fail :no_such_position(from)
  if not 0 <= to < @size() { fail :no_such_position(to) }
  if @slot(item) is :pinned(id) { fail :item_pinned(id) }
  var moved = self
  moved.remove(item)
  index = moved.drop(to, item)
  self = moved
  index
}

// How a drop or a drag ended.
type Landing = index(Int) | refused(PositionProblem)

fn landing(gesture: fn() -> Int fails PositionProblem) -> Landing {
  :index(gesture() catch problem { return :refused(problem) })
}

fn take_step(edit list: PinList<Int>, edit model: Model, step: Step) {
  match step {
    :push => {
      item = model.new_item()
      list.push_free(item)
      model.free.push(item)
    }
    :insert(number) => {
      item = model.new_item()
      index = Int(number) % (model.free.size + 1)
      list.insert_free(index, item)
      model.free.insert(index, item)
    }
    :move(first, second) => if model.free.size > 0 {
      (from, to) = (Int(first) % model.free.size, Int(second) % model.free.size)
      list.move_free(from, to)
      item = model.free.remove(from)
      model.free.insert(to, item)
    }
    :drop(number) => {
      item = model.new_item()
      position = Int(number) % (model.size() + 3) - 1
      expected = landing(() => model.drop(position, item))
      expect landing(() => list.check_drop(position)) == expected
      expect landing(() => list.drop(position, item)) == expected
    }
    :drag(first, second) => {
      (from, to) = (Int(first) % (model.size() + 2) - 1, Int(second) % (model.size() + 2) - 1)
      expect landing(() => list.drag(from, to)) == landing(() => model.drag(from, to))
    }
    :remove(number) => if model.pick(number) is some(item) {
      expect list.remove(model.slot(item)) == item
      model.remove(item)
    }
    :sort => {
      list.sort_free_by(item => item % 3)
      model.free.sort_by(item => item % 3)
    }
    :retain(number) => {
      list.retain_free(item => item % 4 != number % 4)
      model.free.retain(item => item % 4 != number % 4)
    }
    :refill(count) => {
      items = List.filled_by(count, _ => model.new_item())
      expect list.replace_free(items) == model.free
      model.free = items
    }
    :add_pinned(asked) => {
      item = model.new_item()
      id = list.add_pinned(item, asked.place(), asked.priority)
      model.pins.push(ModelPin { id, item, asked })
    }
    :pin(number, asked) => if model.pick(number) is some(item) {
      id = match model.slot(item) {
        :free(index) => list.pin_free(index, asked.place(), asked.priority)
        :pinned(known) => {
          list.repin(known, asked.place(), asked.priority)
          known
        }
      }

      if not model.pins.has(ModelPin { id, item, asked }) {
        model.remove(item)
        model.pins.push(ModelPin { id, item, asked })
      }
    }
    :unpin(number) => if model.pick(number) is some(item) and model.slot(item) is :pinned(id) {
      free = model.page().filter(other => other == item or model.free.has(other))
      expect free.find(item) == list.unpin(id)
      model.remove(item)
      model.free = free
    }
  }
}

fn expect_same_page(list: PinList<Int>, model: Model) {
  page = model.page()
  expect list.list() == page and list.free_items == model.free
  var free_count = 0
  for position, item in page {
    slot = model.slot(item)
    expect list.slot_at(position) == slot and list.position_of(slot) == position
    expect list.at(position) == item and list.get(slot) == item
    expect list.free_before(position) == free_count
    if slot is :free(_) { free_count += 1 }
  }

  var visited = List<Int>()
  list.each((position, slot, item) => {
    expect position == visited.size and slot == model.slot(item)
    visited.push(item)
  })

  expect visited == page

  standings = model.strongest_first().map(pin => (pin.id, model.standing(pin, page)))
  expect list.pins().map(pin => (pin.id, pin.standing)) == standings
  expect list.displaced().map(pin => (pin.id, pin.standing))
    == standings.filter(pair => pair.1 != :in_place)
}

// For each displaced pin, what it asked for, the reason and how far it is from its own end.
fn Model.displacements(self) -> Map<PinId, (Place, Standing, Int)> {
  page = @page()
  var found = Map<PinId, (Place, Standing, Int)>()
  for pin in @pins {
    standing = @standing(pin, page)
    position = page.find(pin.item) else panic("the model has lost an item")
    offset = @counted(pin, position)
    if standing != :in_place { found[pin.id] = (pin.asked.place(), standing, offset) }
  }

  found
}

// Takes the reports after each batch of steps.
fn expect_agreement(batches: [List<Step>]) {
  var list = PinList<Int>.new(), model = Model {}
  for batch in batches {
    before = model.displacements()
    for step in batch {
      take_step(edit list, edit model, step)
      expect_same_page(list, model)
    }

    after = model.displacements()
    reports = list.take_reports()
    expect reports == list.pins().filter(pin => before.get(pin.id) != after.get(pin.id))
  }
}

test "any edits give the model's page and reports" (batches: List<List<Step>>) {
  set_time_limit(120s)
  expect_agreement(batches)
}

// Generated runs are mostly short, so this one piles up dozens of pins and then empties the list.
test "a crowded list agrees with the model as it grows and shrinks" {
  var rng = random.new(each(1, 2, 3)), steps = List<Step>()
  for _ in 0..40 {
    asked = PinArguments {
      is_from_back: rng.below(2) == 0,
      offset: rng.below(8),
      priority: rng.below(3) - 1,
    }

    steps += [:add_pinned(asked), :insert(u8(rng.below(256)))]
  }

  for _ in 0..80 { steps.push(:remove(u8(rng.below(256)))) }
  expect_agreement(steps.map(step => [step]))
}

// Generated runs seldom have several series at once, among pins that collide inside the list.
test "a short page of pins agrees with the model as it fills up" {
  var rng = random.new(each(0..150)), steps = List<Step>()
  for _ in 0..6 {
    steps.push(:add_pinned(PinArguments {
      is_from_back: rng.below(2) == 0,
      offset: if rng.below(3) == 0 { rng.below(2) } else { 5 + rng.below(3) },
      priority: rng.below(2),
    }))
  }

  steps += [:drop(u8(rng.below(256))), :unpin(u8(rng.below(256))), :push, :push]
  expect_agreement(steps.map(step => [step]))
}

// Generated runs seldom repin a pin that's already been reported, so this tries each way to do it.
test "repinning gives the model's reports, from any place to any other" {
  first = PinArguments { is_from_back: each(false, true), offset: each(0..4), priority: 0 }
  second = PinArguments {
    is_from_back: each(false, true),
    offset: each(0..4),
    priority: each(-1, 0),
  }

  var setup: List<Step> = [:add_pinned(first), :refill(each(0..3))]
  if each(false, true) {
    setup.push(:add_pinned(PinArguments { is_from_back: true, offset: 0, priority: 1 }))
  }

  expect_agreement([setup, [:pin(u8(each(0..4)), second)]])
}

// Pins from opposite ends meet, part and return as a drop makes the list longer.
test "a drop at any position, and then drags, agree with the model wherever two pins are" {
  first = PinArguments { is_from_back: each(false, true), offset: each(0..4), priority: 0 }
  second = PinArguments { is_from_back: each(false, true), offset: each(0..4), priority: 0 }
  free_count = each(0..3)
  var drags = List<Step>()
  for from in 0..free_count + 5 {
    for to in 0..free_count + 5 { drags.push(:drag(u8(from), u8(to))) }
  }

  setup: List<Step> = [:add_pinned(first), :add_pinned(second), :refill(free_count)]
  expect_agreement([setup, [:drop(u8(each(0..free_count + 5)))], drags])
}
