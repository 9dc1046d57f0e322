# Reviews

## 2027-01-07, at c02f037

### What I tried
- 1,000 random setups across the options' ranges, each with and without a hand-back, and with outages
  and top-ups close to the takeover, 08:00 and midnight. A separate script checked every printed
  minute: the daily limits and totals, the wait between the pumps, stale minutes, the old controller's
  pulses, the marks and top-up notes, and that a hand-back changes nothing earlier or in the other
  tank. All of it held, and no run stopped.
- 1,200 more runs for overshoot, and about 50 runs of several days for what happens when both pumps
  are needed. Both bugs came from the latter.
- The 16 given cases, about 40 odd or borderline command lines, a full disk, the program behind a link
  and without its C module, and 1,100 days (13 s). Nothing went wrong.

### Bugs
**1. The acid can shut the nutrient out for days, in both controllers.**

    tmp/main --takeover 0 --days 7 --tank 2000 --drink 200 --start-ec 1400 --acid-strength 0.2 \
      --acid-limit 5000 --nutrient-limit 5000

- Right answer: the nutrient runs once it's short. README.md says "The nutrient goes first in both
  controllers, so while it's short and under its limit, no acid runs."
- What it did: both gave acid at every check for all 7 days, and `nutrient 0 of 5000 mL` on each. The
  EC fell from 1400 to 590, with exit 0 and no warning.
- It doesn't take a weak acid. With `--start-ph 7.4` in place of `--acid-strength 0.2`, the old one
  gives no nutrient on day 1, and the new one lets the EC fall to 1302.
- NOTES.md only puts the nutrient first if both pumps "may run", which this run meets. But the owner
  was told of, and accepted, only the acid's waiting.

**2. The new controller can give no acid for days, though the nutrient keeps up easily.**

    tmp/main --takeover 1440 --days 10 --drink 50 --mixing 60 --target-ec 2400 --nutrient-limit 1000

- Right answer: the pH stays under control after the takeover. The owner accepted that the acid waits
  "when the nutrient can't keep up". Here the nutrient needs under 400 of its 1000 mL a day, and the
  old controller keeps the same tank at pH 5.52 to 6.47 on days 2 to 10.
- What it did: `acid 0 of 150 mL` on each of days 2 to 10, and the pH rose to 8.09, with exit 0 and no
  warning. On day 10, away from the top-up, the EC was within about 35 of its target, and it gave 2 to
  5 mL of nutrient every 15 to 55 minutes.
- I saw it only with a long mixing period, a large drink and a high target together. With
  `--target-ec 2200` the pH also reaches 8.09. The claims allow it, since they only require a pulse
  from a pump that may run.

### For the owner to decide
These follow the rules as they're written, but could mislead a grower or hurt a crop.
- **Should a large top-up dilute the model tank fully?** In `--takeover 0 --days 2 --drink 50
  --start-ec 3000 --nutrient-limit 0 --acid-limit 0 --every 40`, minute 1920 adds 50 L of water at EC
  200 to 50 L at 1660. That mixes to 930, but minute 1960 shows 1070, so a thirsty tank seems to need
  less nutrient than it would. On the default tank it's off by about 5, which the tests expect.
- **Is a larger overshoot on a quickly mixing tank acceptable too?** It was accepted at 147 µS/cm and
  0.18 pH. `--takeover 0 --start-ec 200 --start-ph 7.4 --target-ec 2400 --mixing 11 --tank 20 --drink 2
  --nutrient-strength 1000 --nutrient-pulse 20 --acid-pulse 20` goes 250 µS/cm past the target, and
  with `--tank 30`, 0.20 pH.
- **Should one missed sample lose a top-up?** In `--takeover 0 --days 2 --drink 50 --nutrient-limit
  1000`, day 2's lowest EC is 1144. With `--outage 1920-1921` it's 910, below the old controller's 1021.
- **Should it say when 1 mL is too strong to give?** In `--takeover 0 --days 10 --tank 10 --drink 1
  --acid-strength 20 --acid-pulse 1 --nutrient-strength 5000 --nutrient-pulse 1`, the pH reaches 7.57
  on day 10 with no acid given, and nothing printed says why.
- **Is nearly twice the limit in 80 minutes acceptable across midnight?** `--takeover 0 --days 2
  --outage 0-1400 --start-ec 200 --nutrient-limit 150` gives 284 mL in minutes 1400 to 1480. The EC
  peaks at just 1407.
