# pinlist

A list in which some items hold fixed positions, counted from either end, while all the others flow
around them.
