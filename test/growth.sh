#!/bin/sh
# Checks how the work of each call grows, by the count that `stet eval` keeps. Unlike a timing, that
# doesn't depend on how busy the machine is.
set -eu

# Prints the work that a call takes at 100 positions, in a list with this many items and pins.
work() {
  stet eval pinlist.stet --cost --json <<END | grep -o '"work":[0-9]*' | cut -d: -f2 | {
fn measure(rounds: Size) {
  var list = PinList.new(List.filled($2 - $3, 0))
  for number in 0..$3 { list.add_pinned(0, :front(number * $2 / $3)) }
  pins = list.pins()
  for round in 0..rounds {
    (position, index, id) = (round * $2 / 100, round * ($2 - $3) / 100, pins[round % $3].id)
    $1
  }
}
measure(each(0, 100))
END
    read -r setup
    read -r total
    echo $((total - setup))
  }
}

# Expects a list that's 1,000 times as long, with this many pins in place of 16, to at most double
# a call's work.
check() {
  small=$(work "$2" 100 16)
  large=$(work "$2" 100000 "$1")
  echo "$2: $small units of work, and then $large"
  [ "$small" -gt 0 ] && [ "$large" -le $((2 * small)) ]
}

# Squaring the number of pins doubles its logarithm.
check 256 '_ = list.slot_at(position)'
check 256 '_ = list.at(position)'
check 256 '_ = list.free_before(position)'
check 256 '_ = list.position_of(:free(index))'
check 256 '_ = list.get(:free(index))'

# These depend on the number of pins, but not on the list's length.
check 16 '_ = list.position_of(:pinned(id))'
check 16 '_ = list.get(:pinned(id))'
check 16 'list.repin(id, :back(round % 4), round)'
check 16 '_ = (list.has(:pinned(id)), list.find_pin(id), list.displaced())'
check 16 '_ = list.take_reports()'
check 16 '_ = list.check_drop(position) catch _ {}'
check 16 '_ = list.remove(:pinned(list.add_pinned(0, :front(position))))'

# So do edits at the end of the free items, where a plain List has nothing to shift.
last='list.free_items.size - 1'
check 16 "_ = list.remove(:free($last)); list.push_free(0)"
check 16 "_ = list.remove(:free($last)); list.insert_free(list.free_items.size, 0)"
check 16 "list.move_free($last, $last - 1)"
check 16 "_ = list.remove(:free($last)); list.drop(list.size(), 0)"
check 16 'list.drag(list.size() - 1, list.size() - 2)'
check 16 "list.unpin(list.pin_free($last, :back(0)))"
check 16 'list.replace_free(list.replace_free([]))'
