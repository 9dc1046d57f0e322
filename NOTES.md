# Notes

## Rules that must always hold
1. No pump gives more than its limit in a day. Every dose counts exactly once, whichever controller
   asked for it, and neither the takeover nor a hand-back starts the count again.
2. The two pumps never run within the grower's mixing period, even across the takeover, a
   hand-back or midnight.
3. While the reading is stale, no pump runs and no catch-up dose builds up.
4. The new controller never forgets a dose that's still mixing, even one that the old controller gave.
   The same goes for a top-up that came in a fresh minute, even before the takeover or an outage.
5. Only one controller runs the pumps at a time: the new one from the takeover until any hand-back,
   and otherwise the old one. A shadow pulse never reaches the tank, and never counts toward a limit.
6. On any tank, however low, no pulse of the new controller goes more than 12 µS/cm or 0.03 pH past
   the target, by its estimate, even if that means giving nothing.
7. No tank that's accepted ever runs dry.
8. A hand-back changes nothing before its minute, and nothing in the tank that kept the old controller.
9. While the new controller is in charge and the readings are fresh, a pump that stays due runs
   within four hours. Taking turns never breaks rule 1 or 2.
10. Mixing neither makes nor loses nutrient, however doses and top-ups overlap.

## Other rules

### Time and options
- A day runs from midnight to midnight. So a pump may give one day's limit just before midnight, and
  the next day's just after.
- Both controllers decide in minutes that divide by five, so after a takeover or a hand-back at minute
  31, the first pulse can come at 35.
- `--outage 600-660` is stale from minute 600 to 659, for both probes. It may run past the last day,
  but a takeover, top-up or outage that begins after the run is refused. So is an outage that doesn't
  end after it begins.
- A decimal option is judged by its value, so `--drink 6.500` is 6.5, and `--drink 6.505` is refused.

### The tank and its probes
- In a run's first m minutes the plants drink m/1440 of the daily amount, rounded down to a whole mL.
- A dose adds no volume.
- Neither pump can lower the EC or raise the pH. A surplus is left to the plants and top-ups.
- A probe that keeps reporting a wrong value isn't noticed.
- The smoothing starts again after a missed sample, so what's mixing shows sooner.
- The probes' noise is the same in both tanks and in every run, so the same options print the same
  output.

### The old controller
- If both pumps are needed and may run, its nutrient goes first.
- It skips a pulse that doesn't fit whole in the day's limit.
- It isn't told of top-ups.

### The new controller
- It reckons that 1 mL moves a reading by its strength divided by the litres in the tank, blended or
  not, after this minute's top-up and before its drinking. That goes for doses still mixing too, and is
  never rounded, though their total rounds up to 1 µS/cm or 0.01 pH. Unseen fresh water is a share of
  the full tank.
- On any tank, it takes each dose or top-up to be wholly unseen for 8 minutes, and then to fade evenly
  until 4 minutes after the mixing period ends. After a missed sample it expects earlier water 4 minutes
  sooner, but not doses, so part of a pulse may come a few checks late.
- It makes up for water that was added in a stale minute as the probes show it.
- It keeps the error that accumulated before an outage.
