# Notes

## Open questions
- Does "any link" to a plan include a hard link? A save replaces the file whole, for rule 16, which
  parts it from its other names. After it's put back they all hold the old plan, but are no longer one
  file. Is that enough?

## Rules that must always hold
1. Every meeting that a buyer asked for happens exactly once, with the one specialist whom the
   request means, and no other meeting does.
2. Nobody is in two meetings at a time, even under two spellings of their name.
3. When everyone is available all day and no appointment stands, the day takes as many slots as the
   busiest person has meetings. With `--now`, they're counted from the first that hasn't begun.
4. Nobody is booked for a time when they're away, or the stand is closed.
5. The day never finishes later than the old rule would have finished the same meetings.
6. Closing the buyers' gaps never makes the day longer, or adds to their total waiting.
7. Buyers only wait longer in total than under the old rule if more meetings are booked, or the day
   finishes earlier.
8. A day that the old rule could fit is never said not to fit.
9. The "Old" figures are those of starting from the standing appointments, and giving each other
   pair in turn its earliest free slot that hasn't begun. That's the old rule that 5, 7 and 8 mean.
10. No spelling in the file makes the command exit with 4.
11. Adding or removing invisible characters in a name, a product or a request never changes who
    meets whom, or when, unless they count as spaces.
12. A standing appointment never moves, unless `--may-move` is given and the run would otherwise be
    refused. Rules 1, 2 and 4 hold whatever the plan says.
13. With `--may-move`, a day that fits without `--keep` always fits.
14. The listed changes are exactly the differences between the plan and the new cards.
15. Keeping a plan just saved, for the same day, gives the same cards.
16. A refused run leaves the file that `--save` names untouched. It's never left half written, and
    is only replaced if it's empty or holds a plan. If it can't be written, no cards are printed.
17. With `--now`, no meeting is booked or moved into a slot that has already begun, and no standing
    appointment is moved out of one, even by `--may-move`.
18. Without `--now`, or with a time at or before opening, no slot has begun. The computer's clock is
    never read.
19. Putting a plan back leaves the file, and any symbolic link to it, as they were.
20. No new meeting could go to an earlier slot that's free for both people and hasn't begun, without
    adding waiting. Nor could all of one buyer's new meetings together, by the same number of slots.
    Without a plan, every meeting is new.
21. No moved appointment could go to such a slot nearer its old time, without adding waiting or
    lengthening the day. Of two slots that start equally near, the later counts as nearer.

## Other rules
- Each meeting takes one slot. Slots are cut from the start of each opening period, and a remainder
  that's too short is unused. A person is available in a slot only if they're there for all of it.
- A buyer waits in each empty slot between their first and last meetings. Time when they're away or
  the stand is closed doesn't count, and nor does a specialist's idle time.
- "Slots" in the comparison counts from opening to the last meeting, including any empty slots.
- The aims are for the whole day, so one buyer may finish later than under the old rule.
- If the old rule finds no slot for a meeting, its buyer shows as "1 unbooked", and the old figures
  cover just the meetings that it did book.
- Requests are matched ignoring case, extra spaces, full-width letters and invisible characters,
  however recently a letter was added to Unicode. A tab or a line break counts as a space, and a
  zero-width space doesn't. A request that fits no specialist, or several, is refused.
- A request for a specialist by name adds no topic to a card.
- No two people may have the same name, even in different roles. The same differences are ignored.
- A name or a request is refused as blank if it has only spaces and invisible characters.
- Printed names and products leave out marks of text direction, and show control characters as �.
- An unknown field in the file is refused, so that a misspelled `available` can't be ignored.
- The same files always give the same cards. Without `--keep`, a change to the day's people, requests
  or times may move anyone's meetings.
- A name in a plan matches a person if the two couldn't both be listed in the day's file. A saved
  plan spells names as that file does, with any invisible characters.
- A plan's times are read like the day's, so "9:00-9:20" is the slot 09:00-09:20, and is printed so.
  A blank name, or a time that isn't a period, makes the plan malformed.
- A pair that's listed twice is refused even if it would be cancelled, or the two only differ in a
  kind of apostrophe or hyphen.
- An appointment whose buyer is now a specialist, or the other way round, is cancelled, and that
  person's card is listed for reprinting.
- `--save` leaves a malformed plan alone, such as one with a time of "9:00", and exits with 2. It does
  replace one that lists a pair twice or has a clash, though `--keep` would refuse that. Only a file of
  no bytes is empty. A folder or a named pipe can't be written, so it exits with 3.
- Runs that save to one file at the same time don't take turns. The last to save, or to put its plan
  back, wins.
- Where moved appointments compete for slots, the search looks for the least total distance from their
  old starts, counting half a minute more for each that's earlier. That also decides which ones
  `--may-move` moves. For new meetings it looks for the least total of slots since opening.
- `--now` doesn't change what counts as waiting. A buyer with a kept meeting in the morning and a new
  one in the afternoon waits in the empty slots between them, including those that have passed.
- If `--now` is after opening, a message that the day doesn't fit begins "from 14:05 on", and counts
  only the meetings and slots that haven't begun. A day with no hours never opens.
