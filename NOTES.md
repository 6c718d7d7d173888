# Notes

## Open questions
None.

## Rules that must always hold
1. Every item appears exactly once, and no place is empty.
2. Pinning never changes the order of the unpinned items.
3. A pin is in its place unless a stronger pin asked for that place, or the list is too short to
   have it. It's back as soon as neither is so.
4. A displaced pin is in the nearest open place, unless rule 17 has it trade positions within its
   series. It never has a free item nearer to its place than it is, and never takes another pin's own
   place, even a weaker one's.
5. Every displaced pin is reported, with the true reason, and no other pin is said to be displaced.
6. Translating a displayed position to a free-flowing one, or back, leads to the same item.
7. Translating never lays out the pins again, or looks through the free items.
8. A list never gives a pin's id to another pin.
9. No call panics, unless the caller's closure does, or the list has used up its 2^63 - 1 ids.
10. No two items of a keyed list ever share a key, and a key always finds its own item.
11. After a refresh, every story in the feed is shown exactly once, and nothing else is, except kept
    pins.
12. Repeating a refresh at once changes nothing, and brings no new report.
13. After a drop or a drag succeeds, the item is shown at the position that was asked for.
14. Neither a drop nor a drag changes the order of the other free items.
15. A drop or a drag that fails changes nothing.
16. Asking first gives exactly the answer that the edit then gives, and changes nothing.
17. Pins with the same priority whose places are beyond the same end, a *series*, are shown in the
    order of their places.

## Other rules
- Of two pins with the same priority, the first to ask is the stronger.
- Of two open places that are equally near, a pin takes the one away from its own end.
- A pin whose place or priority is changed keeps its id, but counts as the last to have asked.
  Repinning it with the same place and priority changes nothing.
- An unpinned item stays between the same free items. Its position may still change, if a displaced
  pin moves into the room that it leaves.
- A pin that's removed or unpinned gets no last report.
- A displaced pin's moves are measured from the end that it counts from, so one that stays second to
  last isn't reported again as the list grows. It is if its place or the reason changes.
- A displaced pin whose priority is changed isn't reported again, if that makes no difference to it.

### Series
- Between them, a series' pins hold the positions that they'd take one at a time, strongest first. No
  other item moves for them, so a pin that can have its own place has it, even if that splits a
  series, and a higher priority chooses first.
- Of two that ask for the same place, the first to ask is nearer to it.
- A list with no series doesn't pay for putting one in order.

### Limits
- An id is only for the list that gave it. Another list, or a copy that was saved before the id was
  given, may take it for one of its own pins.
- A few thousand pins are enough, so an edit may lay them all out again.
- Sorting and filtering can't fail, so their closures have to handle their own failures.

### Drag and drop
- A drop's position, and a drag's second, is the item's position afterward. A drop's is from 0 up to
  the list's size before it.
- Both return the item's index among the free items. It's free afterward, and a dragged one keeps its
  key and contents. Reports treat each as one edit.
- Dragging a free item to where it is changes nothing. Dragging a pinned one there still fails.
- Each fails if a pin would hold the position that it asks for, even a drop at the list's size while
  an item is pinned last.
- Whether a pin holds a drop's position goes by the page as it would be afterward, one item longer.
  A displaced pin holds its position as any other does.
- Each fails for the first of these that applies: a position out of range, named as a position (a
  drag's first before its second); a dragged item that's pinned, named by its pin, or a dropped key
  that's taken; and a position that a pin would hold.

### Asking first
- A refused edit doesn't hand back the items that it was given. So a caller can ask first about a
  drop, or about replacing a keyed list's free items, and give up no item.
- Asking uses up no report. It works on a list that the caller may only read, and with items that
  can't be copied. Asking about a drop doesn't look through the free items.

### Keys
- A keyed list does all that a plain one does, by the same rules.
- An item keeps its key while it's in the list, even if its contents are changed in place.
- Making a list, adding an item or replacing the free items fails if two items would share a key. It
  names the first given key that clashes with an earlier one or one that stays, and changes nothing.
- An insertion that has both a bad index and a key that's taken fails for its index.
- Pinning an item that's already pinned repins it. Pinning it again by key, with no priority given,
  keeps the pin's priority. A new pin's is 0.
- For an unknown key, a lookup or removal finds nothing. Pinning, unpinning or marking it fails, names
  it and changes nothing. So does unpinning or marking a free item, as a distinct failure.
- Neither asking whether a key is present nor adding a free item at the end walks the free items.

### Refresh
- A refresh never fails. Where the feed repeats a key, the first counts and the rest are skipped.
- The free items become the feed's, in its order, less those that are pinned. A pinned item that's in
  the feed takes the feed's contents.
- If its key isn't in the feed, a kept pin stays, and a feed-bound one is removed with its item.
  Should that key return, it's a free item.
- A new pin is kept unless the caller says otherwise, even if its item once had a feed-bound pin.
- Changing a mark isn't asking for the place again, and a repin leaves it alone unless one is given.
- A pin that stays keeps its id, place, priority, rank and any news that hasn't been taken. Reports
  treat a refresh as one edit.
- It returns the keys added and skipped, in feed order, and those removed, as they were displayed.
- It lays out the pins once, and otherwise takes time in proportion to the list and the feed.
