# Notes

## Open questions
- SPEC.md doesn't say what happens when the meetings can't all fit in the day. Every meeting has to
  happen, so the command prints no cards, says what's in the way and exits with 1. It never drops a
  meeting or runs past closing time.
- An earlier finish and less waiting can conflict. SPEC.md tightens the day first, so the finish
  wins, and buyers can wait longer than under the old rule. The comparison shows it when they do.

## Rules that must always hold
1. Every meeting that a buyer asked for happens exactly once, and no other meeting does.
2. Nobody is in two meetings at a time.
3. When everyone is available all day, the day takes as many slots as the busiest person has
   meetings.
4. Nobody is booked for a time when they're away.
5. The day never finishes later than the old rule would have finished the same meetings.
6. Closing the buyers' gaps never makes the day longer, or adds to their total waiting.
