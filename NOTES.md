# Notes

## Open questions about the spec
- **What is a day?** It's taken to run from midnight to midnight, and a run starts at midnight. So a
  pump may give one day's limit just before midnight, and the next day's just after. A rolling 24
  hours would be stricter.
- **When is a reading stale?** As soon as the sensors miss one of their samples, which come every
  minute. A probe that keeps reporting a wrong value isn't noticed.
- **May one pump run twice in a mixing period?** It's taken that it may. Only the other one waits.
- **Is the tank real?** No. The command drives the tank model, and no hardware. The spec gives no
  sizes, strengths or times, so those in README.md were chosen to suit a small lettuce tank.

## Rules that must always hold
1. No pump gives more than its limit in a day. Every dose counts exactly once, whichever controller
   asked for it, and the takeover doesn't start the count again.
2. The two pumps never run within the same mixing period, even across the takeover or midnight.
3. No pump runs while the reading is stale.
4. No catch-up dose builds up while the reading is stale.
5. The new controller never forgets a dose that's still mixing, even one that the old controller gave.
6. Only one controller runs the pumps at a time. A shadow pulse never reaches the tank, and never
   counts toward a limit.
