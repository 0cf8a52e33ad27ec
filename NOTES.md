# Notes

## Open questions
- A few Greek letters with two accents don't match their capitals in a request, such as ΐ (U+0390) and
  Ϊ́ (U+03AA U+0301). That's the old module's rule, and such a request is refused as unknown, though
  two people's names that differ this way count as one. Should requests ignore it too?
- An invisible character in a time, such as "09:00-12:00", gets the file refused with exit 2, naming
  the field. Only names, products and requests ignore them. Are times pasted too?

## Rules that must always hold
1. Every meeting that a buyer asked for happens exactly once, with the one specialist whom the
   request means, and no other meeting does.
2. Nobody is in two meetings at a time, even under two spellings of their name.
3. When everyone is available all day, the day takes as many slots as the busiest person has
   meetings.
4. Nobody is booked for a time when they're away, or the stand is closed.
5. The day never finishes later than the old rule would have finished the same meetings.
6. Closing the buyers' gaps never makes the day longer, or adds to their total waiting.
7. Buyers only wait longer in total than under the old rule if more meetings are booked, or the day
   finishes earlier.
8. A day that the old rule could fit is never said not to fit.
9. The "Old" figures are those of giving each pair in turn its earliest free slot.
10. No spelling in the file makes the command exit with 4.
11. Adding or removing invisible characters in a name, a product or a request never changes who
    meets whom, or when, unless they count as spaces.

## Other rules
- Each meeting takes one slot. Slots are cut from the start of each opening period, and a remainder
  that's too short is unused. A person is available in a slot only if they're there for all of it.
- A buyer waits in each empty slot between their first and last meetings. Time when they're away or
  the stand is closed doesn't count, and nor does a specialist's idle time.
- "Slots" in the comparison counts from opening to the last meeting, including any empty slots.
- Only the whole day's finish and total waiting are improved. One buyer may finish later than before.
- If the old rule finds no slot for a meeting, its buyer shows as "1 unbooked", and the old figures
  cover just the meetings that it did book.
- Requests are matched ignoring case, extra spaces, full-width letters and invisible characters,
  however recently a letter was added to Unicode. A tab or a line break counts as a space, and a
  zero-width space doesn't. A request that fits no specialist, or several, is refused.
- A request for a specialist by name adds no topic to a card.
- No two people may have the same name, even in different roles. The same differences are ignored.
- A name or a request is refused as blank if it has only spaces and invisible characters.
- Printed names and products leave out marks of text direction, and show control characters as �.
- An unknown field in the file is refused, so that a misspelled `available` can't be ignored.
- The same file always gives the same cards, but a change to its people, requests or times may move
  anyone's meetings.
