# Notes

## Rules that must always hold
1. No pump gives more than its limit in a day. Every dose counts exactly once, whichever controller
   asked for it, and neither the takeover nor a hand-back starts the count again.
2. The two pumps never run within the grower's mixing period, even across the takeover, a
   hand-back or midnight.
3. No pump runs while the reading is stale.
4. No catch-up dose builds up while the reading is stale.
5. The new controller never forgets a dose that's still mixing, even one that the old controller gave.
   The same goes for a top-up that came in a fresh minute, even before the takeover or an outage.
6. Only one controller runs the pumps at a time. A shadow pulse never reaches the tank, and never
   counts toward a limit. From a hand-back on, only the old controller's pulses reach the tank.
7. On any tank, however low, no pulse of the new controller goes more than 12 µS/cm or 0.03 pH past
   the target, by its estimate, even if that means giving nothing.
8. No tank that's accepted ever runs dry.
9. A hand-back changes nothing before its minute, and nothing in the tank that kept the old controller.
10. While the new controller is in charge and the readings are fresh, a pump that stays due runs
    within four hours. Taking turns never breaks rule 1 or 2.
11. Mixing neither makes nor loses nutrient, however doses and top-ups overlap.

## Other rules
- A day runs from midnight to midnight, and a run starts at midnight. So a pump may give one day's
  limit just before midnight, and the next day's just after.
- A reading is stale as soon as the sensors miss one of their samples, which come every minute. A
  probe that keeps reporting a wrong value isn't noticed.
- Water that's added in a stale minute isn't dosed ahead for. It's made up for as the probes show it.
- One pump may run twice in a mixing period. Only the other one waits.
- In a run's first m minutes the plants drink m/1440 of the daily amount, rounded down to a whole mL.
  The daily amount is at most half the tank, even if it's the default.
- Both controllers decide in minutes that divide by five, so after a takeover at minute 31 the new
  one's first pulse can come at 35. After a hand-back at minute 12, the old one's can come at 15.
- After a hand-back, the old controller counts the new one's doses toward the day's limits, and waits
  for them before it runs the other pump. It doesn't allow for what they'll add to the reading.
- For the new controller, a pump is due at a check if it would give at least 1 mL, were the other's
  doses all mixed. So one isn't due if it's at its daily limit, or its pulse rounds down to 0 mL.
- If both are due, only the one whose turn it is may run, even if it must wait for the other's dose to
  mix. Turns last 120 minutes, the nutrient's first, from the check at which the acid became due.
- Only a fresh check at which the acid isn't due ends that count. It goes on through pulses, outages,
  midnight and the takeover, and shadows follow it too.
- The old controller takes no turns. If both pumps are needed and may run, its nutrient goes first.
- The new controller's pulses are at most three times the old one's, and it cuts one to what's left
  of the day's limit. The old one skips a pulse that doesn't fit whole.
- The new controller reckons that 1 mL moves a reading by its strength divided by the litres in the
  tank, after this minute's top-up and before its drinking. That goes for doses still mixing too, and
  is never rounded. Their total rounds up to 1 µS/cm or 0.01 pH, and a pulse rounds down to whole mL.
  Unseen fresh water is a share of the full tank.
- It takes an addition to be wholly unseen for 8 minutes, and then to fade evenly until 4 minutes
  after the mixing period ends. That goes for a tank that mixes quickly too.
- Neither controller can lower the EC or raise the pH. A surplus is left to the plants and top-ups.
- Error accumulates only while a level is within 40 µS/cm or 0.10 pH of its target, once what's
  mixing is allowed for. A surplus pays it off, but isn't saved up.
- Error that accumulated before an outage is kept. Error also accumulates in the shadow.
- After a missed sample the smoothing starts again, so what's mixing shows sooner. The new controller
  expects water 4 minutes sooner, but not doses, so part of a pulse may come a few checks late.
- A top-up always fills the tank, and only the new controller is told of it. The level that it's told
  counts the water that hasn't blended in yet. A dose adds no volume.
- A decimal option is judged by its value, so `--drink 6.500` is 6.5, and `--drink 6.505` is refused.
- `--outage 600-660` is stale from minute 600 to 659, for both probes. It may run past the last day,
  but a takeover, top-up or outage that begins after the run is refused.
- The probes' noise is the same in both tanks and in every run, so the same options print the same
  output.
