# Notes

## Rules that must always hold
1. Every meeting that a buyer asked for happens exactly once, with the one specialist whom the
   request means, and no other meeting does, whatever a plan says.
2. Nobody is in two meetings at a time, even under two spellings of their name, or is booked for a
   time when they're away or the stand is closed, whatever a plan says.
3. When everyone is available all day and no appointment stands, the day takes as many slots as the
   busiest person has meetings, counted from the first that hasn't begun.
4. The day is never worse than under the old rule. If that rule fits every meeting, the day isn't
   refused and finishes no later, and buyers only wait longer in total if it finishes earlier. Here
   and in the "Old" figures, the old rule starts from the standing appointments, and gives each other
   pair in turn its earliest free slot that hasn't begun.
5. Closing the buyers' gaps never makes the day longer, or adds to their total waiting.
6. No meeting could go to a better slot that's free for both people and hasn't begun, without adding
   waiting or lengthening the day. For a moved appointment, a better slot starts nearer its old time,
   or as near and later. For a new meeting it's earlier, and that also goes for all of one buyer's new
   meetings together, by the same number of slots. Without a plan, every meeting is new.
7. A standing appointment never moves, unless `--may-move` is given and the run would otherwise be
   refused. With `--may-move`, a day that fits without `--keep` always fits.
8. No meeting is booked or moved into a slot that has begun, and no standing appointment is moved out
   of one, even by `--may-move`. A slot has begun only if it starts before a time that `--now` gives.
   The computer's clock is never read.
9. The listed changes are exactly the differences between the plan and the new cards.
10. Keeping a plan just saved, for the same day, gives the same cards.
11. The file that `--save` names is only replaced if it's empty or holds a plan, and is never left half
    written. If it can't be written, no cards are printed. A refused run leaves it untouched, and
    putting a plan back leaves the file, and any symbolic link to it, as they were.
12. No spelling in the day's file makes the command exit with 4.
13. Adding or removing invisible characters in a name, a product or a request never changes who
    meets whom, or when, unless they count as spaces.

## Other rules
Slots and waiting:
- Slots are cut from the start of each opening period, and a remainder that's too short is unused.
- `--now` doesn't change what counts as waiting. A buyer with a kept meeting in the morning and a new
  one in the afternoon waits in the empty slots between them, including those that have passed.
- If `--now` is after opening, a message that the day doesn't fit begins like "from 14:05 on", and
  counts only the meetings and slots that haven't begun. A day with no hours never opens.

Choosing times:
- The same files always give the same cards. Without `--keep`, a change to the day's people, requests
  or times may move anyone's meetings.
- Where moved appointments compete for slots, the search looks for the least total distance from their
  old starts, counting half a minute more for each that's earlier. That also decides which ones
  `--may-move` moves. For new meetings it looks for the least total of slots since opening.

The day's file:
- An unknown field is refused, so that a misspelled `available` can't be ignored.
- A tab or a line break counts as a space, and a zero-width space doesn't. Case is ignored however
  recently a letter was added to Unicode.
- A name or a request is refused as blank if it has only spaces and invisible characters.
- A buyer can't have the same name as a specialist.

What's printed:
- A request for a specialist by name adds no topic to a card.
- Printed names and products leave out marks of text direction, and show control characters as �.
- If the old rule finds no slot for a meeting, its buyer shows as "1 unbooked", and the old figures
  cover just the meetings that it did book.

Plans:
- A name in a plan matches a person if the two couldn't both be listed in the day's file. A saved
  plan keeps any invisible characters in a name.
- A plan's times are read like the day's, so "9:00-9:20" is the slot 09:00-09:20, and is printed so.
  A blank name, or a time that isn't a period, makes the plan malformed.
- A pair that's listed twice is refused even if it would be cancelled.
- An appointment whose buyer is now a specialist, or the other way round, is cancelled, and that
  person's card is listed for reprinting.
- `--save` leaves a malformed plan alone, such as one with a time of "9:00", and exits with 2. It does
  replace one that lists a pair twice or has a clash, though `--keep` would refuse that. Only a file of
  no bytes is empty. A folder or a named pipe can't be written, so it exits with 3.
- Runs that save to one file at the same time don't take turns. The last to save, or to put its plan
  back, wins.
