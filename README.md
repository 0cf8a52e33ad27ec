# Buyer Meetings at the Fair

Buyers who visit an exporter's stand at a trade fair each want to see several product specialists.
`fair` is a command that schedules those meetings and prints an appointment card for everyone. When
the day changes, it rebooks around the cards that have already been handed out.

It replaces the *old rule* in legacy/booking.py, which gives each meeting in turn the earliest free
slot. The command still asks that Python module who meets whom. It then swaps slots along alternating
chains of meetings to shorten the day, reduces the buyers' waiting, and compares the result with the
old rule's.

## Booking a day
Run `stet build` to build the command as tmp/main. That needs Stet, Python 3.11 or later, and a C
compiler. If you move the program, keep tmp/main.foreign beside it.

The command reads the day from a file, or from standard input. This is examples/morning.json:

```json
{
  "hours": ["09:00-12:00"],
  "slot_minutes": 20,
  "specialists": [
    {"name": "李伟", "products": ["solar panels", "inverters"]},
    {"name": "王芳", "products": ["LED lamps"]},
    {"name": "陈静", "products": ["batteries"]}
  ],
  "buyers": [
    {"name": "Amara Okafor", "wants": ["solar panels", "inverters", "LED lamps"]},
    {"name": "Diego Ruiz", "wants": ["solar panels", "batteries"]},
    {"name": "Ingrid Berg", "wants": ["LED lamps", "李伟", "batteries"]},
    {"name": "Omar Haddad", "wants": ["batteries", "LED lamps", "inverters"], "available": ["09:20-11:00"]}
  ]
}
```

This books it, and saves the timetable as a *plan* for rebooking later:

```console
$ tmp/main --save tmp/plan.json examples/morning.json
Buyer: Amara Okafor
  09:00-09:20  李伟  solar panels, inverters
  09:20-09:40  王芳  LED lamps

Buyer: Diego Ruiz
  09:40-10:00  陈静  batteries
  10:00-10:20  李伟  solar panels

Buyer: Ingrid Berg
  09:00-09:20  陈静  batteries
  09:20-09:40  李伟
  09:40-10:00  王芳  LED lamps

Buyer: Omar Haddad
  09:20-09:40  陈静  batteries
  09:40-10:00  李伟  inverters
  10:00-10:20  王芳  LED lamps

Specialist: 李伟
  09:00-09:20  Amara Okafor  solar panels, inverters
  09:20-09:40  Ingrid Berg
  09:40-10:00  Omar Haddad   inverters
  10:00-10:20  Diego Ruiz    solar panels

Specialist: 王芳
  09:20-09:40  Amara Okafor  LED lamps
  09:40-10:00  Ingrid Berg   LED lamps
  10:00-10:20  Omar Haddad   LED lamps

Specialist: 陈静
  09:00-09:20  Ingrid Berg  batteries
  09:20-09:40  Omar Haddad  batteries
  09:40-10:00  Diego Ruiz   batteries

Buyer         Old finish  New finish  Old wait  New wait
Amara Okafor       09:40       09:40     0 min     0 min
Diego Ruiz         09:40       10:20     0 min     0 min
Ingrid Berg        10:00       10:00     0 min     0 min
Omar Haddad        10:40       10:20     0 min     0 min

Whole day             Old       New
Meetings booked  10 of 10  10 of 10
Slots                   5         4
Finish              10:40     10:20
Buyers' waiting     0 min     0 min

The busiest person has 4 meetings.
```

"Slots" counts from opening to the last meeting, including any empty slots. A buyer waits in each free
slot between their first and last meetings, unless they're away. Specialists never count as waiting.

## Rebooking
At 09:30, Priya Nair walks up and asks about inverters and batteries. examples/late_buyer.json is the
same day with her added. This fits her around the plan that was saved above. The output has the cards
and the comparison again, and ends with what changed and whose cards to reprint:

```console
$ tmp/main --keep tmp/plan.json --save tmp/plan.json --now 09:30 examples/late_buyer.json > tmp/cards.txt
$ tail -n 3 tmp/cards.txt
New: Priya Nair with 陈静, 10:00-10:20
New: Priya Nair with 李伟, 10:20-10:40
Reprint: Priya Nair, 李伟, 陈静
```

## The day's file
- `hours` are the stand's, in local time. For a lunch break, write `["09:00-12:00", "13:00-17:00"]`.
- `slot_minutes` is the length of a slot. Each meeting takes one.
- `wants` names products or specialists, and a request that fits no specialist, or several, is refused.
  A buyer's requests for one specialist share one meeting. The cards show each topic once, in the
  spelling and the order in which it was first asked for.
- `available` lists when a buyer or a specialist is there. Without it, they're there all day.

In names, products, requests and plans, spellings count as the same if they only differ in case, extra
spaces, full-width letters or invisible characters. U+2018, U+2019 and U+02BC count as a plain
apostrophe, and U+2010, U+2011 and U+2013 as a plain hyphen, so "O'Neil" and "O’Neil" are refused as
listed twice. Cards and saved plans keep the spelling of the day's file. Other differences still count,
so "Yılmaz" and "YILMAZ" are two people who can be given the same time, and so are "王芳" and "王 芳".

## Options
**`--save PLAN`** also writes the timetable, in the order of the buyers' cards, as JSON that you can edit:

```json
{"meetings": [{"buyer": "Bo", "specialist": "Li", "time": "09:00-09:20"}]}
```

It replaces an empty file or a plan, and exits with 2 if the file holds anything else. A refused run
leaves the file untouched. If the cards can't all be printed, the file is put back as it was, even if
some of them came out. PLAN may be a symbolic link, even to a file that doesn't exist yet, and the link
is always left as it is.

**`--keep PLAN`** starts from a plan, whose names may be in any spelling that counts as the same. Each
appointment in it:
- is *cancelled* if that buyer no longer asks for that specialist, or either has left the day's file
- otherwise *stands* if its time is exactly one of the day's slots, and both are there for it
- otherwise is *moved*.

Moved and new meetings are fitted around those that stand, and the "Old" figures start from those too.
The command exits with 2 if the plan is missing or malformed, has an unknown field, lists a pair twice,
or puts someone in two standing appointments at once. The output ends with the cancelled, moved and new
appointments, or with `No changes.` A change of topics alone isn't listed.

**`--may-move`**, with `--keep`, lets standing appointments move if the day would otherwise be refused.
It moves as few as it can find a way to, even if moving more would finish earlier.

**`--now TIME`** books no meeting in a slot that starts before TIME, with or without the other options.
With 20-minute slots from 09:00, `--now 10:05` makes 10:20 the first, and so does `--now 10:20`. TIME
is read like the day's times, and changes nothing at or before opening. It isn't saved, and the
computer's clock is never read.
- A standing appointment that has begun is taken to have happened. It stays on the cards, and even
  `--may-move` leaves it. To rebook one that was missed, delete it from the plan.
- The "Old" figures give each other pair its earliest free slot from TIME on.

## Exit codes
The command exits with 1 if it can't fit every meeting, and with 2 for a mistake in the input. It exits
with 3 if the plan can't be saved or the output is lost, with 4 if the Python module's answer fails its
checks, and with 101 if that module crashes.

## Which times it chooses
The command looks for the fewest moves, then the earliest finish, and then less waiting. Where those
tie, a moved appointment starts as near its old start as it can, by the clock, and takes the later of
two slots that are equally near. After that, new meetings go as early as they can. Without a plan, every
meeting is new. These aims are for the whole day, so one buyer may wait longer or finish much later than
under the old rule.

## Warnings for staff
- **Meetings that took place can be booked again** if you cut past hours from `available`, change
  `hours` or `slot_minutes`, rename someone, or give a product to another specialist.
- **A new request joins a meeting that's already over,** if it's for the same specialist, unless you
  delete that meeting from the plan.
- **Times that you edit by hand in the plan aren't listed as changes,** so reprint those cards yourself.
- **A buyer can be kept over a break,** such as lunch, and be shown as not waiting.
- **Only one run should save to a plan at a time,** since a failed one can undo another's save.
- **Ctrl-C doesn't put the plan back,** so it may hold a timetable whose cards never came out.
- **A save parts a hard link from the plan,** and putting the plan back doesn't join them again. The
  other name keeps the old plan, so use a symbolic link.
- **Cards that are sent to the plan's own file are lost,** as with `--save out.txt day.json > out.txt`.

## Limits
- If the meetings can't all fit, there are no cards, and the command exits with 1. It never drops a
  meeting or runs past closing time.
- An earlier finish wins over less waiting, so buyers can wait longer than under the old rule. The
  comparison shows it when they do.
- When people are away or appointments stand, the search has a fixed limit of a few seconds, and
  there's no option to lengthen it. So it can miss a shorter day, or say that it "found no way" to fit
  a very crowded one that could fit, such as forty buyers with scattered hours and no slot to spare.
  A day of fifteen buyers is refused within a few seconds, whatever the slot length or options.
- `--may-move` has such a limit too, so on a large day it may move more appointments than it had to.
- Waiting is reduced, but it may not be the least possible. Nearer or earlier times can be missed too,
  if several meetings would have to be rearranged for them, above all on a large day.
- An earlier finish or less waiting wins over a nearer time, so an appointment can still move by hours
  for one of those.
- A name doesn't win over a product. If Jade is one specialist's name and another's product, a request
  for "Jade" is refused, since a guess could send the buyer to the wrong person. Give her a fuller name.
- A few Greek letters with two accents don't match their capitals in a request, such as ΐ (U+0390) and
  Ϊ́ (U+03AA U+0301). Such a request is refused as unknown.
- A time with an invisible character in it is refused with exit 2, naming the field. Only names,
  products and requests ignore those.

## What's proved
`stet prove` proves these rules of the timetable that the cards are printed from, for every day and
every plan. Most of them are stated in src/outcome.stet.
- Each request gets exactly one meeting, with the specialist whom it means, and nobody else meets.
- Nobody is in two meetings at once, or is booked when they're away or the stand is closed.
- If everyone is there all day and no appointment stands, the meetings take exactly as many slots as the
  busiest person has meetings. Such a day is never refused while that many slots are left.
- If the old rule fits every meeting, so does the command, and the day finishes no later. If it finishes
  at the same time, the buyers wait no more in total.
- A standing appointment keeps its time, unless `--may-move` is given and the day would be refused
  without it. With `--may-move`, a day that fits without the plan is never said not to fit.
- The meetings that start before `--now` are exactly the appointments that stand at those times.
- No new meeting could simply take an earlier free slot, and no moved appointment a nearer one, without
  adding waiting or lengthening the day. With `--may-move`, this covers the appointments that its search
  says it moved. That it says so of every one is only tested.

These are proved of the rest of a run:
- The cancelled, moved and new appointments are exactly the differences from the plan.
- If a refusal says that two people have no slot in common, or that someone has too few, that's true of
  the meetings and slots that haven't begun.
- With `--save`, exactly the timetable's meetings are saved before any card is printed. A run that exits
  with 1, 2 or 4 saves nothing, and a run only succeeds once all of its output is written.
- The search ends, and can't crash unless a total overflows 64 bits. That isn't proved of the further
  search that `--may-move` makes, or of the code outside the search.

Two parts aren't proved right, but their answers are checked on every run, and the rules above rely on
those checks. If the Python module pairs the wrong people or doesn't give the earliest free slots, the
command exits with 4. If `--may-move`'s search loses a meeting, makes a clash or changes a slot that has
begun, it exits with 101. No cards are printed in either case.

## What's only tested
`stet test --scripts` tests the things that the proofs leave out.
- The files and options are read correctly, and the cards, comparison, messages, saved plan and list of
  cards to reprint are written correctly.
- Spellings match as described above, and a right answer from Python passes its checks.
- When people are away or appointments stand, the day is as short as an exhaustive search makes it on
  3,600 small days. `--may-move` moves as few as such a search on those of 600 more that need a move.
- Waiting really is reduced, a new meeting makes way for a moved one, and `--may-move` moves the
  appointment that needs to go least far.
- Keeping a plan that was just saved gives the same cards.
- `--save` replaces only an empty file or a plan, and a kill, a power cut, a failing disk or a second run
  never leaves it half written. If the cards are lost, the file and any symbolic link to it are put back.
- A thousand buyers with five meetings each take a few seconds, even if they can't all fit. It takes
  longer if each buyer has dozens. `--may-move` can add a few seconds, and with `--now` as well,
  refusing such a day can take about fifteen.

## Finding your way in the code
src/main.stet reads the inputs into a `Situation`, makes an `Outcome` of it, and prints and saves that.
src/scheduling.stet runs the searches in turn, and src/chains.stet has the idea that they're built on.
Each module's tests are beside it, src/command/ tests the whole command by subject, and the scripts in
test/ run the built program. NOTES.md has the rules that must always hold, and the finer points.
