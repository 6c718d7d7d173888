#!/bin/sh
# Like growth.sh, for a keyed list.
set -eu

# Prints the work that a call takes 10 times over, in a list with this many items and pins. Every
# other pin is feed-bound, and the feed lacks the first half of the pinned keys.
work() {
  stet eval keyed.stet --cost --json <<END | grep -o '"work":[0-9]*' | cut -d: -f2 | {
fn measure(rounds: Size) {
  var list = KeyedList.new(List.filled_by($2, key => Entry(key, 0)))
  for key in 0..$3 {
    list.pin_key(key, :front(key * 3), mark: if key % 2 == 0 { :kept } else { :feed_bound })
  }
  feed = List.filled_by($2, index => Entry(index + $3 / 2, 1))
  for round in 0..rounds {
    $1
  }
}
measure(each(0, 10))
END
    read -r setup
    read -r total
    echo $((total - setup))
  }
}

# Expects a call to take at most $1 times the work with $2 items and $3 pins as with 100 and 16.
check() {
  small=$(work "$4" 100 16)
  large=$(work "$4" "$2" "$3")
  echo "$4: $small units of work, and then $large"
  [ "$small" -gt 0 ] && [ "$large" -le $(($1 * small)) ]
}

# These don't walk the free items.
check 2 10000 16 '_ = (list.has_key(list.size() - 1 - round), list.has_key(-1 - round))'
check 2 10000 16 'list.push_free(-1 - round, 0)'
check 2 10000 16 'list.push_free(list.size() - 1, 0) catch _ {}'
check 2 10000 16 'list.drop(list.size(), -1 - round, 0)'
check 2 10000 16 'list.check_drop(list.size() - round, -1)'
check 2 10000 16 '_ = list.check_drop(round, list.size() - 1) catch _ {}'
check 2 10000 16 'list.drag(list.size() - 1, list.size() - 2)'

# With 100 times the items, or the items and the pins, a refresh takes about 100 times the work.
refresh='var page = copy list; page.refresh(feed)'
check 150 10000 16 "$refresh"
check 150 10000 1600 "$refresh"
