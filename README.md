# Buyer Meetings at the Fair

`fair` schedules visiting buyers' meetings with a stand's product specialists. The old Python module,
legacy/booking.py, turns requests into pairs and gives each the earliest free slot. The command keeps
the pairs, swaps slots along alternating chains to shorten the day, and then reduces buyers' gaps. It
prints an appointment card for everyone, and compares finishing times and waiting with the old rule's.
It can also rebook the day around cards that have already been handed out.

## Running it
Building needs Stet, Python 3.11 or later, and a C compiler. Keep tmp/main.foreign beside the program.

    stet build
    tmp/main examples/morning.json

It reads a file like this one, or standard input. Times are local.

```json
{
  "hours": ["09:00-12:00"],
  "slot_minutes": 20,
  "specialists": [
    {"name": "李伟", "products": ["solar panels", "inverters"]},
    {"name": "王芳", "products": ["LED lamps"]},
    {"name": "陈静", "products": ["batteries"]}
  ],
  "buyers": [
    {"name": "Amara Okafor", "wants": ["solar panels", "inverters", "LED lamps"]},
    {"name": "Diego Ruiz", "wants": ["solar panels", "batteries"]},
    {"name": "Ingrid Berg", "wants": ["LED lamps", "李伟", "batteries"]},
    {"name": "Omar Haddad", "wants": ["batteries", "LED lamps", "inverters"], "available": ["09:20-11:00"]}
  ]
}
```

- `hours` are the stand's. For a lunch break, write `["09:00-12:00", "13:00-17:00"]`.
- `wants` names products or specialists. A buyer's requests for one specialist share one meeting.
  Those that count as the same are shown once, in the buyer's first spelling. A card lists them in the
  order in which they were first asked for.
- `available` lists when a buyer or a specialist is there. Without it, they're there all day.
- Spellings count as the same if they only differ in case, extra spaces, full-width letters or
  invisible characters. U+2018, U+2019 and U+02BC count as a plain apostrophe, and U+2010, U+2011 and
  U+2013 as a plain hyphen, so "O'Neil" and "O’Neil" are refused as listed twice. That goes for names,
  products, requests and plans. Cards and saved plans keep the spelling as typed.
- Other differences still count. "Yılmaz" and "YILMAZ" are two people, who can be given the same time,
  and so are "王芳" and "王 芳".

The output begins with the cards, and ends with the comparison:

```text
Buyer: Amara Okafor
  09:00-09:20  李伟  solar panels, inverters
  09:20-09:40  王芳  LED lamps

...

Buyer         Old finish  New finish  Old wait  New wait
Amara Okafor       09:40       09:40     0 min     0 min
Diego Ruiz         09:40       10:20     0 min     0 min
Ingrid Berg        10:00       10:00     0 min     0 min
Omar Haddad        10:40       10:20     0 min     0 min

Whole day             Old       New
Meetings booked  10 of 10  10 of 10
Slots                   5         4
Finish              10:40     10:20
Buyers' waiting     0 min     0 min

The busiest person has 4 meetings.
```

It exits with 1 if it can't fit every meeting, 2 for a mistake in the input, 3 if output was lost or
the plan can't be saved, and 4 if the Python module's answer fails its checks. If that module
crashes, it exits with 101.

## Rebooking
Save a plan when you print the cards, and keep it each time that the day's file changes:

    tmp/main --save plan.json day.json
    tmp/main --keep plan.json --save plan.json --now 14:05 day.json

**`--save PLAN`** also writes the timetable, in the order of the buyers' cards, as JSON that you can edit:

```json
{"meetings": [{"buyer": "Bo", "specialist": "Li", "time": "09:00-09:20"}]}
```

It replaces an empty file or a plan, and exits with 2 if the file holds anything else. A refused run
leaves the file untouched. If the cards can't all be printed, the file is put back as it was, even if
some of them came out. PLAN may be a symbolic link, even to a file that doesn't exist yet, and the link
is always left as it is.

**`--keep PLAN`** starts from a plan, whose names may be in any spelling that counts as the same. Each
appointment in it:
- is *cancelled* if that buyer no longer asks for that specialist, or either has left the day's file
- otherwise *stands* if its time is exactly one of the day's slots, and both are there for it
- otherwise is *moved*.

Moved and new meetings are fitted around those that stand. The "Old" figures start from those too. It
exits with 2 if the plan is missing or malformed, has an unknown field, lists a pair twice, or puts
someone in two standing appointments at once. The output ends with `No changes.`, or with lines like
these. A change of topics alone isn't listed.

```text
Cancelled: Dee with Li, 09:00-09:20
Moved: Ana with Wu, 09:00-09:20 to 09:20-09:40
New: Cy with Li, 09:40-10:00
Reprint: Ana, Cy, Li, Wu
```

**`--may-move`**, with `--keep`, lets standing appointments move if the day would otherwise be refused.
It moves as few as it can find a way to, even if moving more would finish earlier.

**`--now TIME`** books no meeting in a slot that starts before TIME, with or without the other options.
With 20-minute slots from 09:00, `--now 10:05` makes 10:20 the first, and so does `--now 10:20`. TIME
is read like the day's times, and changes nothing at or before opening. It isn't saved, and the
computer's clock is never read.
- A standing appointment that has begun is taken to have happened. It stays on the cards, and even
  `--may-move` leaves it. To rebook one that was missed, delete it from the plan.
- The "Old" figures give each other pair its earliest free slot from TIME on. "Slots" still counts
  from opening.
- If the rest of the day doesn't fit, the message gives a TIME that's after opening, as in
  `from 09:41 on, Ana and Li have no slot in common`.

## Which times it chooses
It looks for the fewest moves, then the earliest finish, and then less waiting. Where those tie, a
moved appointment starts as near its old start as it can, by the clock, and takes the later of two
slots that are equally near. After that, new meetings go as early as they can. Without a plan, every
meeting is new.

## Warnings for staff
- **Meetings that took place can be booked again** if you cut past hours from `available`, change
  `hours` or `slot_minutes`, rename someone, or give a product to another specialist.
- **A new request joins a meeting that's already over,** if it's for the same specialist, unless you
  delete that meeting from the plan.
- **Times that you edit by hand in the plan aren't listed as changes,** so reprint those cards yourself.
- **A buyer can be kept over a break,** such as lunch, and be shown as not waiting.
- **Only one run should save to a plan at a time,** since a failed one can undo another's save.
- **Ctrl-C doesn't put the plan back,** so it may hold a timetable whose cards never came out.
- **A save parts a hard link from the plan,** and putting the plan back doesn't join them again. The
  other name keeps the old plan, so use a symbolic link.
- **Cards that are sent to the plan's own file are lost,** as with `--save out.txt day.json > out.txt`.

## Limits
- If the meetings can't all fit, there are no cards, and the command exits with 1. It never drops a
  meeting or runs past closing time.
- An earlier finish wins over less waiting, so buyers can wait longer than under the old rule. The
  comparison shows it when they do.
- When people are away or appointments stand, the search has a fixed limit of a few seconds, and
  there's no option to lengthen it. So it can miss a shorter day, or say that it "found no way" to fit
  a very crowded one that could fit, such as forty buyers with scattered hours and no slot to spare.
  A day of fifteen buyers is refused within a few seconds, whatever the slot length or options.
- `--may-move` has such a limit too, so on a large day it may move more appointments than it had to.
- Waiting is reduced, but it may not be the least possible. Nearer or earlier times can be missed too,
  if several meetings would have to be rearranged for them, above all on a large day.
- An earlier finish or less waiting wins over a nearer time, so an appointment can still move by hours
  for one of those.
- A name doesn't win over a product. If Jade is one specialist's name and another's product, a request
  for "Jade" is refused, since a guess could send the buyer to the wrong person. Give her a fuller name.
- A few Greek letters with two accents don't match their capitals in a request, such as ΐ (U+0390) and
  Ϊ́ (U+03AA U+0301). Such a request is refused as unknown.
- A time with an invisible character in it is refused with exit 2, naming the field. Only names,
  products and requests ignore those.

## What's proved
These rules are proved of the timetable that the cards are printed from. Python's answers, and any
from `--may-move`'s search, aren't proved right. They're checked on every run, as the next section
says, and there are no cards if a check fails.
- Each request gets exactly one meeting, with the specialist whose name or product it is, and nobody
  else meets.
- Nobody's meetings overlap by the clock. Each lasts `slot_minutes` and lies within the opening hours,
  and both people are there for every minute of it.
- No two people have names that a request would treat as one.
- Each opening period is cut into as many slots as it holds, and anyone who is there for the whole of
  a slot counts as available in it.
- If everyone is available all day, no appointment stands, and as many slots are left as the
  busiest person has meetings, the command finds a timetable. It uses exactly that many slots, from
  the first that hasn't begun.
- With `--now`, nobody meets in a slot that starts before TIME, except for a standing appointment.
- If the old rule booked every meeting, so does the command, and the day finishes no later. If it
  finishes at the same time, the buyers wait no more in total. One buyer may still wait longer, or
  finish much later, than under the old rule.
- If the command says that two people have no slot in common, or that someone has too few slots, that's
  true of the meetings and slots that haven't begun, and no timetable could fit those.
- A buyer's waiting counts exactly the slots between their first and last meetings in which they're
  there and free. Time before their first meeting doesn't count, however long it is.
- The last steps, which close buyers' gaps and settle their times, never lengthen the day or add
  to their total waiting.
- No new meeting could go to an earlier slot that's free for both people and hasn't begun, without
  adding waiting. Nor could all of one buyer's new meetings together, by the same number of slots.
- The search always ends. It can't crash, unless a total of waiting or of times overflows 64 bits.
  Neither is proved of the further search that `--may-move` makes.

With `--keep`, all of that holds whatever the plan says, with the old rule starting from the
appointments that stand. So do these:
- An appointment stands if, and only if, its meeting is still asked for, its time is exactly a slot,
  and both people are there for it. It stays at that time, unless `--may-move` is given and the day
  would be refused without it.
- The meetings that start before `--now` are exactly the appointments that stand at those times. With
  `--may-move`, that's checked on every run. A past appointment that no longer stands, as when the
  slots or someone's hours have changed, is booked again even if it took place.
- No moved appointment could go to a slot nearer its old start, or as near and later, that's free for
  both people and hasn't begun, without adding waiting or lengthening the day. With `--may-move`, that
  covers those that its search says it moved. That it says so of every one is only tested.
- With `--may-move`, a day that fits without `--keep` is never said not to fit.
- The cancelled, moved and new appointments are exactly the differences between the plan and the
  timetable. Who is listed for reprinting is only tested.

And of a run as a whole:
- It only succeeds once it has written the cards, the comparison and any changes for the file that it
  read.
- It only blames a request if the file really has one that's unclear.
- With `--save`, it saves exactly the timetable's meetings before it prints anything. A run that exits
  with 1, 2 or 4 saves nothing. Putting the old plan back when the cards are lost is only tested.

The proofs don't cover how the files are parsed, or how the timetable, the plan and the changes are
turned into text. Outside the search they don't rule out a crash, which would print no cards. The main
claims are in src/outcome.stet, which uses the terms in src/rules.stet and src/keeping.stet, and in
src/scheduling.stet and src/changes.stet.

## What's checked on every run
Nothing is proved about the Python module. The command exits with 4 unless:
- its pairs cover each of a buyer's different requests exactly once, and each names the specialist
  whom its requests mean
- any request that it calls unclear really fits no specialist, or several
- it gives each pair in turn the earliest free slot that hasn't begun, and leaves a pair out only if
  there's none

It's proved that these checks let through no missing or unrequested meeting, and no slot but the
earliest. That right answers pass them is only tested.

The steps of `--may-move`'s search aren't proved either. Its answer is checked on every call, and if
that left a meeting out, made a clash or changed a slot that has begun, the command would exit with
101 and print no cards.

## What's only tested
- Reading the file and `--now`, and printing the cards, the comparison and the messages.
- Which spellings count as the same. The proofs take that from src/spelling.stet, which is tested
  against the Python module on every character that Python knows, and on every case and form of
  newer ones.
- That no spelling leads to exit 4. The module is given a code for each text, which is the same for
  spellings that match, so its version of Unicode plays no part.
- That invisible characters and kinds of apostrophe or hyphen never change who meets whom, or when,
  and that blank names and requests are refused.
- That a card shows each topic once, in the buyer's first spelling and in the order of the requests.
- That Python lists its pairs in the order of the requests. The "Old" figures depend on that order.
- How well the search does when people are away. It matches an exhaustive search on 2,000 small days,
  and fits 40 days in which thirty buyers have no slot to spare.
- The same around standing appointments, where it matches an exhaustive search on 1,000 small days,
  and on 600 more in which slots have begun.
- That `--may-move` moves few. It moves as few as an exhaustive search, and then finishes as early, on
  those of 600 small days that need a move. In 200 of the days, slots have begun.
- That keeping a plan just saved gives the same cards, and the order of a saved plan and of the
  moved appointments.
- That a mistake in a plan is refused, naming its file, and when `--may-move` is suggested.
- That `--save` replaces only an empty file or a plan, and that a kill, a power cut, a failing disk or
  a second run never leaves it half written.
- That putting a plan back leaves the file, and any symbolic link to it, as they were.
- That waiting is actually reduced.
- That a new meeting makes way for a moved one, and that `--may-move` moves the appointment that needs
  to go least far.
- Speed. A thousand buyers with five meetings each take a few seconds, even if they can't all fit.
  Closing gaps takes longer if each buyer has dozens, and `--may-move` can add a few seconds more.
  With `--now` as well, refusing such a day can take about fifteen. Refusals of fifteen buyers are timed
  with slots of 1 to 30 minutes.
