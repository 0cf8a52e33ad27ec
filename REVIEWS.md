# Reviews
Both bugs below are fixed, and the owner has settled every question. README.md and NOTES.md say what
holds today.

## 2027-01-08, after `--now` was added
One small bug, and six cases for the owner to decide. No run lost a requested meeting, double-booked
a listed person, or booked a slot that had begun.

### What was tried
All of it went through the built program.
- 2,000 small days, each booked or rebooked five times with `--keep`, `--may-move` and `--now`, with
  breaks and odd hours. The cards, saved plans, changes and day's totals matched a separate model.
  Refusals, moves, finish and waiting all matched an exhaustive search.
- 120 days of up to 300 buyers, built so that the fewest moves is known. `--may-move` found it each time.
- The edges of `--now`, and files that are cut short, doubled, swapped or in the wrong encoding, or
  have repeated fields or control characters.
- Saving to links, pipes, devices, folders and the day's file, with the output lost, stalled or
  interrupted, and with two runs at once.
- Days of up to 5,000 buyers, and crowded ones that can't fit. None took over a minute. But the
  search's "few seconds" is 10 to 19 s on some days of just 16 to 20 buyers that can't fit.

### Bug: if the cards are lost, a first save through a link deletes the link and keeps the plan
    mkdir shared && ln -s shared/plan.json plan.json
    tmp/main --save plan.json examples/morning.json > /dev/full

- **Right answer:** exit 3, with the link still there and no shared/plan.json. README.md says that if
  the cards can't all be printed, "the file is put back as it was".
- **What it did:** it exited with 3, but deleted the link, and left shared/plan.json holding a plan
  whose cards nobody has. The message mentions neither. A second try makes plan.json an ordinary
  file, so later saves never reach shared/plan.json. A link to a plan that already exists is fine.

### For the owner to decide
The written rules allow these, or leave them open, but each could hurt someone. The worst is first.
In the examples, the hours are 09:00-17:00 in 20-minute slots, Li has lamps and inverters, and Wu has
fans.

1. **A buyer who walks up can be given a slot hours away, for nobody's gain.** The plan has Bo with Li
   at 09:00 and Wu at 16:40. Cy is added, wanting lamps, with `--keep` and `--now 10:00`. Li is free
   from 10:00, and the old rule books Cy then. The command books 14:20, and shows Cy's wait as 0 min.
   The day's finish and total waiting are the same either way. On 60 days of thirty buyers, where one
   dropped a meeting and another walked up, the newcomer was later than under the old rule on 29, by
   up to 4 h 40 min. NOTES.md allows that "one buyer may finish later". Should a tie go to the earlier
   slot?
2. **A new request can be added to a meeting that's already over.** The plan has Bo with Li at 09:00,
   for lamps. Bo comes back and asks for inverters too. With `--now 14:00`, Bo's card says
   `09:00-09:20  Li  lamps, inverters`, and the output ends with `No changes.` So Bo never hears about
   inverters, and nothing warns the staff. Should Bo get a new meeting, or the staff a warning?
3. **Meetings that have happened are booked again when the day's file changes.** NOTES.md asks about
   this for `available`, but there are other ways to it. With that plan and `--now 14:00`, changing
   `slot_minutes` to 15 moves Bo's 09:00 meeting to 14:00. So does replacing Li with a colleague who
   takes over lamps. These are listed as changes, but `--save` then drops the morning's record.
4. **A run whose cards are lost can undo a later run's save.** One run with `--keep` and `--save` was
   stalled while printing to a terminal. A second added Cy, printed the cards and exited with 0. The
   first then lost its output, and put back the plan from before both, so Cy has a card but isn't in
   the plan. NOTES.md says that the last to finish wins. Should that include a run that failed?
5. **The new plan can stay though its cards never came out.** After Ctrl-C while printing, it isn't put
   back, so a second try says `No changes.` and doesn't say whose cards to reprint. And
   `--save out.txt day.json > out.txt` exits with 0, leaving the plan in that file and no cards.
6. **A Turkish name in capitals is another person.** Buyers "Yılmaz", wanting lamps, and "YILMAZ",
   wanting fans, both get 09:00. They aren't refused as listed twice, though NOTES.md says that case
   is ignored. That's Unicode's usual rule, but README.md's limits give only the Greek exception.

Two smaller things:
- README.md's limit on the search is real, and was settled earlier. Of six days of forty buyers that
  were built to fit with no slot to spare, four were told "found no way".
- NOTES.md says that `--save` replaces a file with just a plan's fields, "even if `--keep` would
  refuse its appointments". A plan with a time of "9:00" isn't replaced, but exits with 2. That's the
  safer answer, so the note may be what should change.

## 2027-01-08, a second review of the same program
One bug, a slow refusal, and four more cases for the owner to decide. No wrong card or lost plan was seen.

### What was tried
It looked where the first review didn't, all through the built program.
- 1,000 bookings and rebookings, beside a build from before `--now` (d7663ec). With no `--now`, and with
  it at opening, the output, messages, exit code and saved plan were the same.
- 180 days in which every specialist is fully booked and each buyer makes one unbroken visit, built
  from a known timetable. All fitted, and the 100 that could finish early did so as early as possible.
- 33 days of up to 1,000 buyers, rebooked with `--may-move` after a specialist was called away and
  three buyers walked up. No moved appointments could simply have been put back. Of the ten refusals,
  a separate check showed nine to be right, and couldn't settle the other.
- The Python side: killed during a run, paused for 70 s, missing, or started with an odd environment
  or beside a stray booking.py. A run that failed printed no cards and left the plan alone.
- Repeated and empty options, odd file names, a plan from a pipe, names that look like output, empty
  days, and odd values for each time field.
- Other kinds of size: 1,000 specialists, a million products, 80 meetings each, and 20,000 buyers in
  one-minute slots. None took over 22 s.

### Bug: a day of fifteen buyers takes over a minute to be refused
A group of thirteen is there for twelve slots, and each of them wants the same six specialists.

    python3 - > day.json <<'END'
    import json
    names = ["Li", "Wu", "Xu", "Ma", "He", "Lu"]
    group = [{"name": f"B{n}", "wants": names, "available": ["15:00-17:00"]} for n in range(13)]
    print(json.dumps({"hours": ["09:00-17:00"], "slot_minutes": 10,
      "specialists": [{"name": name} for name in names],
      "buyers": [{"name": "Bo", "wants": ["Li"]}, {"name": "Cy", "wants": names}] + group}))
    END
    echo '{"meetings": [{"buyer": "Bo", "specialist": "Li", "time": "09:00-09:10"}]}' > plan.json
    tmp/main --keep plan.json --now 09:05 day.json
    tmp/main --keep plan.json --now 09:05 --may-move day.json

- **Right answer:** exit 1 within seconds. README.md says that the search has "a fixed limit of a few
  seconds", and that with `--may-move` and `--now`, refusing a thousand buyers "can take about fifteen".
- **What it did:** the first run took 27 s, and said "try --may-move". The second took about 70 s,
  both times that it was tried, with nothing else running. So staff wait over a minute and a half for
  "found no way", which names nobody. With 20-minute slots and the group there from 13:00, the second
  takes 33 s. Without Cy it takes 0.2 s, and says that "Li has 13 meetings, but only 12 slots for them".

### For the owner to decide
The written rules allow these. The worst is first. Unless it says otherwise, the hours are 09:00-17:00
in 20-minute slots.

1. **`--may-move` can bring an appointment forward by hours, when one slot would do.** The plan has Bo
   with Li at 16:00. Cy is added, who wants Li and is only there 16:00-16:20. With `--may-move` and
   `--now 10:00`, Bo is moved to 12:00, though 15:40 is free and gives the same finish and waiting. The
   move is listed, but unless staff find Bo by noon, Bo misses it. Should a tie go to the nearest slot?
2. **Closing a gap can keep a buyer over lunch, and be shown as a gain.** The hours are 09:00-12:00 and
   14:00-17:00, in 60-minute slots. Ana wants Wu, Li and Xu. Bo wants Li and Wu, Cy wants Wu and Xu, and
   Dee wants Wu. The old rule has Cy at 09:00 and 11:00. The command gives 11:00 and 14:00, so Cy's gap
   doubles, the day ends no sooner, and Cy's wait is shown as falling from 60 min to 0. On 100 days of
   thirty buyers, 66 had someone newly kept over lunch, though far fewer were in all than under the old
   rule (292 against 676). Should a break between a buyer's meetings count for something?
3. **One buyer typed in two common ways gets two cards for the same time.** "O'Neil", wanting Li, and
   "O’Neil", wanting Wu, both get 09:00. So do "Jean-Luc" with a plain and a non-breaking hyphen, "王芳"
   and "王　芳", and "علي" and "علی". Should such names be refused as listed twice?
4. **Even a tiny day can keep hours of needless waiting.** Li is there 09:00-09:20 and Wu 12:00-12:20,
   and both are there 16:00-17:00. Bo wants both. Cy wants Xu, and is only there 16:40-17:00. Bo gets
   09:00 and 12:00, and waits 160 min, though 16:00 and 16:20 would end the day no later with no wait.
   README.md says that waiting "may not be the least possible". Is this much acceptable?

Two smaller things:
- Correcting a buyer's name is another way to the first review's case 3. If "Bo" becomes "Bo Chen",
  `--now 14:00` books Bo's 09:00 meeting again, and the one at 15:00 becomes 14:20.
- A time that's edited by hand in the plan gives `No changes.`, so nobody is listed for reprinting.
