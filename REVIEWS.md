# Reviews

## 2027-01-08, after `--now` was added
One small bug, and six cases for the owner to decide. No run lost a requested meeting, double-booked
a listed person, or booked a slot that had begun.

### What was tried
All of it went through the built program.
- 2,000 small days, each booked or rebooked five times with `--keep`, `--may-move` and `--now`, with
  breaks and odd hours. The cards, saved plans, changes and day's totals matched a separate model.
  Refusals, moves, finish and waiting all matched an exhaustive search.
- 120 days of up to 300 buyers, built so that the fewest moves is known. `--may-move` found it each time.
- The edges of `--now`, and files that are cut short, doubled, swapped or in the wrong encoding, or
  have repeated fields or control characters.
- Saving to links, pipes, devices, folders and the day's file, with the output lost, stalled or
  interrupted, and with two runs at once.
- Days of up to 5,000 buyers, and crowded ones that can't fit. None took over a minute. But the
  search's "few seconds" is 10 to 19 s on some days of just 16 to 20 buyers that can't fit.

### Bug: if the cards are lost, a first save through a link deletes the link and keeps the plan
    mkdir shared && ln -s shared/plan.json plan.json
    tmp/main --save plan.json examples/morning.json > /dev/full

- **Right answer:** exit 3, with the link still there and no shared/plan.json. README.md says that if
  the cards can't all be printed, "the file is put back as it was".
- **What it did:** it exited with 3, but deleted the link, and left shared/plan.json holding a plan
  whose cards nobody has. The message mentions neither. A second try makes plan.json an ordinary
  file, so later saves never reach shared/plan.json. A link to a plan that already exists is fine.

### For the owner to decide
The written rules allow these, or leave them open, but each could hurt someone. The worst is first.
In the examples, the hours are 09:00-17:00 in 20-minute slots, Li has lamps and inverters, and Wu has
fans.

1. **A buyer who walks up can be given a slot hours away, for nobody's gain.** The plan has Bo with Li
   at 09:00 and Wu at 16:40. Cy is added, wanting lamps, with `--keep` and `--now 10:00`. Li is free
   from 10:00, and the old rule books Cy then. The command books 14:20, and shows Cy's wait as 0 min.
   The day's finish and total waiting are the same either way. On 60 days of thirty buyers, where one
   dropped a meeting and another walked up, the newcomer was later than under the old rule on 29, by
   up to 4 h 40 min. NOTES.md allows that "one buyer may finish later". Should a tie go to the earlier
   slot?
2. **A new request can be added to a meeting that's already over.** The plan has Bo with Li at 09:00,
   for lamps. Bo comes back and asks for inverters too. With `--now 14:00`, Bo's card says
   `09:00-09:20  Li  lamps, inverters`, and the output ends with `No changes.` So Bo never hears about
   inverters, and nothing warns the staff. Should Bo get a new meeting, or the staff a warning?
3. **Meetings that have happened are booked again when the day's file changes.** NOTES.md asks about
   this for `available`, but there are other ways to it. With that plan and `--now 14:00`, changing
   `slot_minutes` to 15 moves Bo's 09:00 meeting to 14:00. So does replacing Li with a colleague who
   takes over lamps. These are listed as changes, but `--save` then drops the morning's record.
4. **A run whose cards are lost can undo a later run's save.** One run with `--keep` and `--save` was
   stalled while printing to a terminal. A second added Cy, printed the cards and exited with 0. The
   first then lost its output, and put back the plan from before both, so Cy has a card but isn't in
   the plan. NOTES.md says that the last to finish wins. Should that include a run that failed?
5. **The new plan can stay though its cards never came out.** After Ctrl-C while printing, it isn't put
   back, so a second try says `No changes.` and doesn't say whose cards to reprint. And
   `--save out.txt day.json > out.txt` exits with 0, leaving the plan in that file and no cards.
6. **A Turkish name in capitals is another person.** Buyers "Yılmaz", wanting lamps, and "YILMAZ",
   wanting fans, both get 09:00. They aren't refused as listed twice, though NOTES.md says that case
   is ignored. That's Unicode's usual rule, but README.md's limits give only the Greek exception.

Two smaller things:
- README.md's limit on the search is real, and was settled earlier. Of six days of forty buyers that
  were built to fit with no slot to spare, four were told "found no way".
- NOTES.md says that `--save` replaces a file with just a plan's fields, "even if `--keep` would
  refuse its appointments". A plan with a time of "9:00" isn't replaced, but exits with 2. That's the
  safer answer, so the note may be what should change.
