type Page = KeyedList<Text, Int>

// In these tests "a:2" is the item with the key a and the contents 2, and "a" is short for "a:0".
fn stories(text: Str) -> List<Entry<Text, Int>> {
  text.words().map(word => {
    (key, contents) = word.cut(':')
    Entry<Text, Int> { key, item: (contents else "0").to_int() else panic("not a number") }
  })
}

fn written(entries: [Entry<Text, Int>]) -> Text {
  entries
    .map(entry => if entry.item == 0 { "{entry.key}" } else { "{entry.key}:{entry.item}" })
    .join(" ")
}

fn page_of(text: Str) -> Page { KeyedList.new(stories(text)) }

fn shown(page: Page) -> Text { written(page.list()) }

test "a key finds its item, slot and position, and each of those finds the key" {
  page = page_of("a:1 b:2")
  expect page.has_key("b") and page.find("b") == 2
  expect page.slot_of("b") == :free(1) and page.position_of_key("b") == 1
  expect page.key_of(:free(1)) == "b" and page.key_at(1) == "b"
  expect page.key_of(:free(2)) is none and page.key_at(each(-1, 2)) is none
}

test "an unknown key finds nothing" {
  var page = if each(true, false) { page_of("a") } else { Page.empty() }
  expect not page.has_key("z") and page.find("z") is none
  expect page.slot_of("z") is none and page.position_of_key("z") is none
  expect page.remove_key("z") is none
}

test "an item keeps its key as it's moved and changed" {
  var page = page_of("a:1 b:2 c:3")
  page.sort_free_by(entry => -entry.item)
  page.move_free(0, 1)
  if edit page.at(0) is some(item) { item += 10 }
  if edit page.get(:free(1)) is some(item) { item += 20 }
  if edit page.find("a") is some(item) { item += 30 }
  expect shown(page) == "b:12 c:23 a:31"
  page.sort_free_with((a, b) => a.key < b.key)
  expect page.find("b") == 12 and page.position_of_key("b") == 1
}

test "the first key to be repeated is refused, and nothing changes" {
  expect page_of("a b b a") fails :duplicate_key("b")
  var page = page_of("a b")
  expect page.push_free("a", 1) fails :duplicate_key("a")
  expect page.insert_free(0, "b", 1) fails :duplicate_key("b")
  expect page.replace_free(stories("c d d c")) fails :duplicate_key("d")
  expect shown(page) == "a b" and page.has_key("a") and not page.has_key("c")
}

test "an insertion at a bad index fails for that, and doesn't use up its key" {
  var page = page_of("a")
  expect page.insert_free(each(-1, 2), each("a", "b"), 0) fails :no_such_index(_)
  page.insert_free(0, "b", 0)
  expect shown(page) == "b a"
}

test "a key can be used again, however its item went" {
  var page = page_of("a:1 b")
  match each(0..4) {
    0 => expect page.remove(:free(0)) == Entry("a", 1)
    1 => expect page.remove_key("a") == Entry("a", 1)
    2 => page.retain_free(entry => entry.key != "a")
    else => expect page.replace_free(stories("b")) == stories("a:1 b")
  }

  expect not page.has_key("a") and page.has_key("b")
  page.push_free("a", 2)
  expect shown(page) == "b a:2"
}
