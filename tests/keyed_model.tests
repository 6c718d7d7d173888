// Runs a keyed list beside a plain one whose caller looks after the keys by hand, with no index.
// model.tests checks the plain list itself.

import pinlist { PinId, PinList, Place, Slot }
import random
import pinlist/keyed { Entry, KeyProblem, KeyedList, Mark, Refreshed }

// The ranges are small, so that keys often clash, and pins collide, tie and fall off the ends.
const key_count = 6

type StoryKey = Int where 0 <= it < key_count
type Offset = Int where 0 <= it <= 5
type Priority = Int where -1 <= it <= 1
type Story = Entry<Int, u8>

// What a step passes to a call that pins, which may leave out the priority or the mark.
data KeyedPinArguments { is_from_back: Bool, offset: Offset, priority: Priority?, mark: Mark? }

// An Offset is an index or a position, which the list may not have.
type Step =
  | push(StoryKey, u8)
  | insert(Offset, StoryKey, u8)
  | move(Offset, Offset)
  | drop(Offset, StoryKey, u8)
  | drag(Offset, Offset)
  | write(StoryKey, u8)
  | remove(Offset)
  | remove_key(StoryKey)
  | sort
  | retain(u8)
  | replace(List<(StoryKey, u8)>)
  | add_pinned(StoryKey, u8, KeyedPinArguments)
  | pin(Offset, KeyedPinArguments)
  | pin_key(StoryKey, KeyedPinArguments)
  | unpin(Offset)
  | unpin_key(StoryKey)
  | set_mark(StoryKey, Mark)
  | refresh(List<(StoryKey, u8)>)
  | take_reports

data Model { list: PinList<Story> = PinList.new(), feed_bound: List<PinId> = [] }

fn KeyedPinArguments.place(self) -> Place {
  if @is_from_back { :back(@offset) } else { :front(@offset) }
}

fn stories(pairs: [(StoryKey, u8)]) -> List<Story> {
  pairs.map(((key, item)) => Story { key, item })
}

fn Model.keys(self) -> List<Int> { @list.list().map(story => story.key) }

fn Model.slot(self, key: Int) -> Slot? { @list.slot_at(try @keys().find(key)) }

fn Model.pin_id(self, key: Int) -> PinId fails KeyProblem<Int> {
  :pinned(id) = (@slot(key) else fail :no_such_key(key)) else fail :not_pinned(key)
  id
}

fn Model.mark(self, key: Int) -> Mark? {
  id = @pin_id(key) catch _ { return none }
  if @feed_bound.has(id) { :feed_bound } else { :kept }
}

fn Model.set_mark(edit self, id: PinId, mark: Mark?) {
  if mark == :kept { @feed_bound.retain(other => other != id) }
  if mark == :feed_bound { @feed_bound.push(id) }
}

fn Model.new_story(self, key: Int, item: u8) -> Story fails KeyProblem<Int> {
  if @keys().has(key) { fail :duplicate_key(key) }
  Story { key, item }
}

fn Model.replace(edit self, given: List<Story>) -> List<Story> fails KeyProblem<Int> {
  for at, story in given {
    if @mark(story.key) is not none or given[..at].any(earlier => earlier.key == story.key) {
      fail :duplicate_key(story.key)
    }
  }

  @list.replace_free(given)
}

fn Model.pin(edit self, key: Int, asked: KeyedPinArguments) -> PinId {
  id = match @slot(key) else fail KeyProblem<Int>.no_such_key(key) {
    :free(index) => @list.pin_free(index, asked.place(), asked.priority else 0)
    :pinned(known) => {
      pin = @list.find_pin(known) else panic("the model has lost a pin")
      @list.repin(known, asked.place(), asked.priority else pin.priority)
      known
    }
  }

  @set_mark(id, asked.mark)
  id
}

fn Model.refresh(edit self, feed: [Story]) -> Refreshed<Int> {
  before = @keys()
  var firsts = List<Story>(), skipped = List<Int>()
  for story in feed {
    if firsts.any(first => first.key == story.key) {
      skipped.push(story.key)
    } else {
      firsts.push(story)
    }
  }

  @list.replace_free(firsts.filter(story => @mark(story.key) is none))
  for pin in @list.pins() {
    edit story = @list.get(:pinned(pin.id)) else panic("the model has lost a pin")
    if firsts.find_where(first => first.key == story.key) is some(at) {
      story = firsts[at]
    } else if @feed_bound.has(pin.id) {
      _ = @list.remove(:pinned(pin.id))
    }
  }

  after = @keys()
  Refreshed {
    added: firsts.map(story => story.key).filter(key => not before.has(key)),
    removed: before.filter(key => not after.has(key)),
    skipped,
  }
}

// What a step's call returned.
type Answer =
  | done
  | pin(PinId)
  | index(Int)
  | removed(Story?)
  | replaced(List<Story>)
  | refreshed(Refreshed<Int>)
  | failed(Text)

fn Model.take_step(edit self, step: Step) -> Answer {
  match step {
    :push(key, item) => @list.push_free(@new_story(key, item))
    :insert(index, key, item) => {
      if index > @list.free_items.size { fail pinlist.Problem.no_such_index(index) }
      @list.insert_free(index, @new_story(key, item))
    }
    :move(from, to) => @list.move_free(from, to)
    :drop(position, key, item) => {
      if position > @list.size() { fail pinlist.PositionProblem.no_such_position(position) }
      return :index(@list.drop(position, @new_story(key, item)))
    }
    :drag(from, to) => return :index(@list.drag(from, to))
    :write(key, item) => if @slot(key) is some(slot) {
      if edit @list.get(slot) is some(story) { story.item = item }
    }
    :remove(position) => return :removed(@list.remove(@list.slot_at(position) else :free(position)))
    :remove_key(key) => return :removed(@list.remove(@slot(key) else return :removed(none)))
    :sort => @list.sort_free_by(story => story.item % 3)
    :retain(limit) => @list.retain_free(story => story.item < limit)
    :replace(pairs) => return :replaced(@replace(stories(pairs)))
    :add_pinned(key, item, asked) => {
      id = @list.add_pinned(@new_story(key, item), asked.place(), asked.priority else 0)
      @set_mark(id, asked.mark)
      return :pin(id)
    }
    :pin(position, asked) => if @keys().get(position) is some(key) {
      return :pin(@pin(key, KeyedPinArguments { ..asked, priority: asked.priority else 0 }))
    }
    :pin_key(key, asked) => return :pin(@pin(key, asked))
    :unpin(position) => if @list.slot_at(position) is some(:pinned(id)) {
      return :index(@list.unpin(id))
    }
    :unpin_key(key) => return :index(@list.unpin(@pin_id(key)))
    :set_mark(key, mark) => @set_mark(@pin_id(key), mark)
    :refresh(pairs) => return :refreshed(@refresh(stories(pairs)))
    :take_reports => _ = @list.take_reports()
  }

  :done
}

fn take_step(edit list: KeyedList<Int, u8>, step: Step) -> Answer {
  match step {
    :push(key, item) => list.push_free(key, item)
    :insert(index, key, item) => list.insert_free(index, key, item)
    :move(from, to) => list.move_free(from, to)
    :drop(position, key, item) => return :index(list.drop(position, key, item))
    :drag(from, to) => return :index(list.drag(from, to))
    :write(key, item) => if edit list.find(key) is some(found) { found = item }
    :remove(position) => return :removed(list.remove(list.slot_at(position) else :free(position)))
    :remove_key(key) => return :removed(list.remove_key(key))
    :sort => list.sort_free_by(story => story.item % 3)
    :retain(limit) => list.retain_free(story => story.item < limit)
    :replace(pairs) => return :replaced(list.replace_free(stories(pairs)))
    :add_pinned(key, item, asked) => {
      (priority, mark) = (asked.priority else 0, asked.mark else Mark.kept)
      return :pin(list.add_pinned(key, item, asked.place(), priority, mark))
    }
    :pin(position, asked) => match list.slot_at(position) {
      none => {}
      some(:free(index)) => {
        (priority, mark) = (asked.priority else 0, asked.mark else Mark.kept)
        return :pin(list.pin_free(index, asked.place(), priority, mark))
      }
      some(:pinned(id)) => {
        list.repin(id, asked.place(), asked.priority else 0, asked.mark)
        return :pin(id)
      }
    }
    :pin_key(key, asked) =>
      return :pin(list.pin_key(key, asked.place(), asked.priority, asked.mark))
    :unpin(position) => if list.slot_at(position) is some(:pinned(id)) {
      return :index(list.unpin(id))
    }
    :unpin_key(key) => return :index(list.unpin_key(key))
    :set_mark(key, mark) => list.set_mark(key, mark)
    :refresh(pairs) => return :refreshed(list.refresh(stories(pairs)))
    :take_reports => _ = list.take_reports()
  }

  :done
}

// Asks how a step would end. It's none for a step that has no call to ask with.
fn ask(list: KeyedList<Int, u8>, step: Step) -> Answer? {
  match step {
    :drop(position, key, _) => :index(list.check_drop(position, key))
    :replace(pairs) => {
      list.check_replace_free(stories(pairs))
      :replaced(copy list.free_items())
    }
    else => none
  }
}

// These are copies, so that taking their reports leaves the news in the lists themselves.
fn expect_same_page(take list: KeyedList<Int, u8>, take model: Model) {
  page = model.list.list()
  expect list.list() == page and list.size() == page.size
  expect list.free_items() == model.list.free_items
  expect list.pins() == model.list.pins() and list.displaced() == model.list.displaced()
  for key in 0..key_count {
    position = model.keys().find(key)
    expect list.has_key(key) == (position is not none) and list.position_of_key(key) == position
    expect list.find(key) == position.map(at => page[at].item)
    expect list.slot_of(key) == model.slot(key) and list.mark_of(key) == model.mark(key)
  }

  var visited = List<Story>()
  list.each((position, slot, story) => {
    expect list.slot_at(position) == slot and list.position_of(slot) == position and list.has(slot)
    expect list.key_at(position) == story.key and list.key_of(slot) == story.key
    expect list.at(position) == story.item and list.get(slot) == story.item
    expect list.free_before(position) == model.list.free_before(position)
    visited.push(story)
  })

  expect visited == page
  expect list.take_reports() == model.list.take_reports()
}

fn expect_agreement(steps: [Step]) {
  var list = KeyedList<Int, u8>.empty(), model = Model {}
  for step in steps {
    foretold = ask(list, step) catch problem { :failed("{problem}") }
    answer = take_step(edit list, step) catch problem { :failed("{problem}") }
    expected = model.take_step(step) catch problem { :failed("{problem}") }
    expect answer == expected
    if foretold is some(told) { expect told == expected }
    expect_same_page(list, model)

    // The model isn't refreshed again, so the list mustn't change.
    if step is :refresh(pairs) {
      again = list.refresh(stories(pairs))
      expect again.added == [] and again.removed == []
      expect_same_page(list, model)
    }
  }
}

test "any edits give the model's answers, page and reports" (steps: List<Step>) {
  set_time_limit(120s)
  expect_agreement(steps)
}

// Generated runs seldom refresh a page that has several pins, and news that hasn't been taken.
test "a page that's pinned and refreshed all day agrees with the model" {
  var rng = random.new(each(1, 2, 3)), steps = List<Step>()
  for _ in 0..100 {
    steps.push(
      :refresh(List.filled_by(rng.below(9), _ => (rng.below(key_count), u8(rng.below(256)))))
    )
    for _ in 0..3 {
      asked = KeyedPinArguments {
        is_from_back: rng.below(2) == 0,
        offset: rng.below(6),
        priority: rng.below(2),
        mark: if rng.below(3) == 0 { :kept } else { :feed_bound },
      }

      steps.push(:pin_key(rng.below(key_count), asked))
    }

    if rng.below(2) == 0 { steps.push(:take_reports) }
  }

  expect_agreement(steps)
}
