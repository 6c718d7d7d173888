#!/bin/sh
# Like growth.sh, for a keyed list.
set -eu
. test/helpers.sh

module=keyed.stet
rounds=10

# Every other pin is feed-bound, and the feed lacks the first half of the pinned keys.
program() {
  cat <<END
fn measure(rounds: Size) {
  var list = KeyedList.new(List.filled_by($items, key => Entry(key, 0)))
  for key in 0..$pins {
    list.pin_key(key, :front(key * 3), mark: if key % 2 == 0 { :kept } else { :feed_bound })
  }
  feed = List.filled_by($items, index => Entry(index + $pins / 2, 1))
  for round in 0..rounds {
    $call
  }
}
END
}

# These don't walk the free items.
check_growth 2 10000 16 '_ = (list.has_key(list.size() - 1 - round), list.has_key(-1 - round))'
check_growth 2 10000 16 'list.push_free(-1 - round, 0)'
check_growth 2 10000 16 'list.push_free(list.size() - 1, 0) catch _ {}'
check_growth 2 10000 16 'list.drop(list.size(), -1 - round, 0)'
check_growth 2 10000 16 'list.check_drop(list.size() - round, -1)'
check_growth 2 10000 16 '_ = list.check_drop(round, list.size() - 1) catch _ {}'
check_growth 2 10000 16 'list.drag(list.size() - 1, list.size() - 2)'

# With 100 times the items, or the items and the pins, a refresh takes about 100 times the work.
refresh='var page = copy list; page.refresh(feed)'
check_growth 150 10000 16 "$refresh"
check_growth 150 10000 1600 "$refresh"
