# Buyer Meetings at the Fair

`fair` schedules visiting buyers' meetings with a stand's product specialists. The old Python module,
legacy/booking.py, turns requests into pairs and gives each the earliest free slot. The command keeps
the pairs, swaps slots along alternating chains to shorten the day, and then reduces buyers' gaps. It
prints an appointment card for everyone, and compares finishing times and waiting with the old rule's.

## Running it
Building needs Stet, Python 3.11 or later, and a C compiler. Keep tmp/main.foreign beside the program.

    stet build
    tmp/main examples/morning.json

It reads a file like this one, or standard input. Times are local.

```json
{
  "hours": ["09:00-12:00"],
  "slot_minutes": 20,
  "specialists": [
    {"name": "李伟", "products": ["solar panels", "inverters"]},
    {"name": "王芳", "products": ["LED lamps"]},
    {"name": "陈静", "products": ["batteries"]}
  ],
  "buyers": [
    {"name": "Amara Okafor", "wants": ["solar panels", "inverters", "LED lamps"]},
    {"name": "Diego Ruiz", "wants": ["solar panels", "batteries"]},
    {"name": "Ingrid Berg", "wants": ["LED lamps", "李伟", "batteries"]},
    {"name": "Omar Haddad", "wants": ["batteries", "LED lamps", "inverters"], "available": ["09:20-11:00"]}
  ]
}
```

- `hours` are the stand's. For a lunch break, write `["09:00-12:00", "13:00-17:00"]`.
- `wants` names products or specialists. A buyer's requests for one specialist share one meeting.
- `available` lists when a buyer or a specialist is there. Without it, they're there all day.

The output begins with the cards, and ends with the comparison:

```text
Buyer: Amara Okafor
  09:00-09:20  李伟  solar panels, inverters
  09:20-09:40  王芳  LED lamps

...

Buyer         Old finish  New finish  Old wait  New wait
Amara Okafor       09:40       09:40     0 min     0 min
Diego Ruiz         09:40       10:20     0 min     0 min
Ingrid Berg        10:00       10:00     0 min     0 min
Omar Haddad        10:40       10:20     0 min     0 min

Whole day             Old       New
Meetings booked  10 of 10  10 of 10
Slots                   5         4
Finish              10:40     10:20
Buyers' waiting     0 min     0 min

The busiest person has 4 meetings.
```

It exits with 1 if it can't fit every meeting, 2 for a mistake in the input, 3 if output was lost, and
4 if the Python module's answer fails its checks.

## What's proved
For the pairs that the Python module returns, and whatever slots it gives them:
- Each pair meets exactly once in the new timetable, and nobody else meets.
- Nobody is in two meetings at a time, or is booked in a slot when they're away.
- If everyone is available all day, and the day has as many slots as the busiest person has meetings,
  a timetable is found. It uses exactly that many slots, from the start of the day.
- If the old rule booked every meeting, so does the new one, and the day finishes no later.
- Closing gaps never lengthens the tightened day, or adds to the buyers' total waiting.
- The search always ends.

The proofs don't rule out a panic, which would print no cards. The main claims are in src/plan.stet,
src/timetable.stet and src/gaps.stet.

## What's only checked or tested
- **Checked on every run:** Python's pairs cover each request exactly once, and its slots can be booked.
- **Only tested:** which specialist a request means, reading the file, turning hours into slots,
  counting a buyer's waiting, and printing the cards and the comparison.
- **When people are away,** the search has a fixed budget, so it can miss a shorter day, or give up on
  a very crowded one that could fit. In tests it matches an exhaustive search on 2,000 small days.
- Waiting is reduced, but may not be the least possible. A day of 5,000 meetings takes a few seconds.
