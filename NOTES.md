# Notes

## Open questions
- **May a displaced pin push a weaker pin out of that pin's own place?** Say a strong pin asks to be
  tenth in a list of five, and a weak one asks to be last. We say no: a pin has a claim only on the
  place that it asked for, and the last place isn't open. So the weak pin stays last, and the strong
  one is shown fourth.
- **Which of two pins with the same priority is stronger?** We say the one that asked first.
- **Which of two open places is nearest, when they're equally near?** We say the one farther from
  the end that the pin counts from, so that the loser for third place is fourth, and not second.
- **Should a list refuse an id from another list?** We say no, so `b.remove(:pinned(id_from_a))` can
  remove one of b's own pins. So can an id that was given before an undo to a saved copy. Telling
  them apart would take random ids, which each user would have to grant, or ids that the caller picks.
- **Will a list have more than a few thousand pins?** We assume not, so each edit lays them all out
  again, at the cost that README.md gives. More would call for a way to add many pins at once.
- **May a sort's or `retain_free`'s closure fail?** We say no, so the compiler makes it handle its own
  failures. A plain List passes them on, and stays as it was.

## Rules that must always hold
1. Every item appears exactly once, and no place is empty.
2. Pinning never changes the order of the unpinned items.
3. A pin is in its place unless a stronger pin asked for that place, or the list is too short to
   have it. It's back as soon as neither is so.
4. A displaced pin is in the nearest open place.
5. Every displaced pin is reported, with the true reason, and no other pin is said to be displaced.
6. Translating a displayed position to a free-flowing one, or back, leads to the same item.
7. Translating never lays out the pins again, or looks through the free items.
8. A list never gives a pin's id to another pin.
9. No call panics, unless the caller's closure does, or the list has used up its 2^63 - 1 ids.

## Other rules
- A pin whose place or priority is changed keeps its id, but counts as the last to have asked.
  Repinning it with the same place and priority changes nothing.
- An unpinned item stays between the same free items. Its position may still change, if a displaced
  pin moves into the room that it leaves.
- A pin that's removed or unpinned gets no last report.
- A displaced pin's moves are measured from the end that it counts from, so one that stays second to
  last isn't reported again as the list grows. It is if its place or the reason changes.
- A displaced pin whose priority is changed isn't reported again, if that makes no difference to it.
