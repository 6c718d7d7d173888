#!/bin/sh
# Checks that a list that's 1,000 times as long at most doubles the work of each call. Each check
# gives that factor, and then the numbers of items and pins in the longer list.
set -eu
. test/helpers.sh

module=pinlist.stet
rounds=100

# Each round is at another position, spread evenly along the list.
program() {
  cat <<END
fn measure(rounds: Size) {
  var list = PinList.new(List.filled($items - $pins, 0))
  for number in 0..$pins { list.add_pinned(0, :front(number * $items / $pins)) }
  pins = list.pins()
  for round in 0..rounds {
    (position, index) = (round * $items / $rounds, round * ($items - $pins) / $rounds)
    id = pins[round % $pins].id
    $call
  }
}
END
}

# Squaring the number of pins doubles its logarithm.
check_growth 2 100000 256 '_ = list.slot_at(position)'
check_growth 2 100000 256 '_ = list.at(position)'
check_growth 2 100000 256 '_ = list.free_before(position)'
check_growth 2 100000 256 '_ = list.position_of(:free(index))'
check_growth 2 100000 256 '_ = list.get(:free(index))'

# These depend on the number of pins, but not on the list's length.
check_growth 2 100000 16 '_ = list.position_of(:pinned(id))'
check_growth 2 100000 16 '_ = list.get(:pinned(id))'
check_growth 2 100000 16 'list.repin(id, :back(round % 4), round)'
check_growth 2 100000 16 '_ = (list.has(:pinned(id)), list.find_pin(id), list.displaced())'
check_growth 2 100000 16 '_ = list.take_reports()'
check_growth 2 100000 16 '_ = list.check_drop(position) catch _ {}'
check_growth 2 100000 16 '_ = list.remove(:pinned(list.add_pinned(0, :front(position))))'

# So do edits at the end of the free items, where a plain List has nothing to shift.
last='list.free_items.size - 1'
check_growth 2 100000 16 "_ = list.remove(:free($last)); list.push_free(0)"
check_growth 2 100000 16 "_ = list.remove(:free($last)); list.insert_free(list.free_items.size, 0)"
check_growth 2 100000 16 "list.move_free($last, $last - 1)"
check_growth 2 100000 16 "_ = list.remove(:free($last)); list.drop(list.size(), 0)"
check_growth 2 100000 16 'list.drag(list.size() - 1, list.size() - 2)'
check_growth 2 100000 16 "list.unpin(list.pin_free($last, :back(0)))"
check_growth 2 100000 16 'list.replace_free(list.replace_free([]))'
