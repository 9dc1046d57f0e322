# Reviews

## 2027-01-07, at c02f037

### What I tried
- 1,000 random setups across the options' ranges, each with and without a hand-back, and with outages
  and top-ups close to the takeover, 08:00 and midnight. A separate script checked every printed
  minute: the daily limits and totals, the wait between the pumps, stale minutes, the old controller's
  pulses, the marks and top-up notes, and that a hand-back changes nothing earlier or in the other
  tank. All of it held, and no run stopped.
- 1,200 more runs for overshoot, and about 50 runs of several days for what happens when both pumps
  are needed. Both bugs came from the latter.
- The 16 given cases, about 40 odd or borderline command lines, a full disk, the program behind a link
  and without its C module, and 1,100 days (13 s). Nothing went wrong.

### Bugs
**1. The acid can shut the nutrient out for days, in both controllers.**

    tmp/main --takeover 0 --days 7 --tank 2000 --drink 200 --start-ec 1400 --acid-strength 0.2 \
      --acid-limit 5000 --nutrient-limit 5000

- Right answer: the nutrient runs once it's short. README.md says "The nutrient goes first in both
  controllers, so while it's short and under its limit, no acid runs."
- What it did: both gave acid at every check for all 7 days, and `nutrient 0 of 5000 mL` on each. The
  EC fell from 1400 to 590, with exit 0 and no warning.
- It doesn't take a weak acid. With `--start-ph 7.4` in place of `--acid-strength 0.2`, the old one
  gives no nutrient on day 1, and the new one lets the EC fall to 1302.
- NOTES.md only puts the nutrient first if both pumps "may run", which this run meets. But the owner
  was told of, and accepted, only the acid's waiting.

**2. The new controller can give no acid for days, though the nutrient keeps up easily.**

    tmp/main --takeover 1440 --days 10 --drink 50 --mixing 60 --target-ec 2400 --nutrient-limit 1000

- Right answer: the pH stays under control after the takeover. The owner accepted that the acid waits
  "when the nutrient can't keep up". Here the nutrient needs under 400 of its 1000 mL a day, and the
  old controller keeps the same tank at pH 5.52 to 6.47 on days 2 to 10.
- What it did: `acid 0 of 150 mL` on each of days 2 to 10, and the pH rose to 8.09, with exit 0 and no
  warning. On day 10, away from the top-up, the EC was within about 35 of its target, and it gave 2 to
  5 mL of nutrient every 15 to 55 minutes.
- I saw it only with a long mixing period, a large drink and a high target together. With
  `--target-ec 2200` the pH also reaches 8.09. The claims allow it, since they only require a pulse
  from a pump that may run.

### For the owner to decide
These follow the rules as they're written, but could mislead a grower or hurt a crop.
- **Should a large top-up dilute the model tank fully?** In `--takeover 0 --days 2 --drink 50
  --start-ec 3000 --nutrient-limit 0 --acid-limit 0 --every 40`, minute 1920 adds 50 L of water at EC
  200 to 50 L at 1660. That mixes to 930, but minute 1960 shows 1070, so a thirsty tank seems to need
  less nutrient than it would. On the default tank it's off by about 5, which the tests expect.
- **Is a larger overshoot on a quickly mixing tank acceptable too?** It was accepted at 147 µS/cm and
  0.18 pH. `--takeover 0 --start-ec 200 --start-ph 7.4 --target-ec 2400 --mixing 11 --tank 20 --drink 2
  --nutrient-strength 1000 --nutrient-pulse 20 --acid-pulse 20` goes 250 µS/cm past the target, and
  with `--tank 30`, 0.20 pH.
- **Should one missed sample lose a top-up?** In `--takeover 0 --days 2 --drink 50 --nutrient-limit
  1000`, day 2's lowest EC is 1144. With `--outage 1920-1921` it's 910, below the old controller's 1021.
- **Should it say when 1 mL is too strong to give?** In `--takeover 0 --days 10 --tank 10 --drink 1
  --acid-strength 20 --acid-pulse 1 --nutrient-strength 5000 --nutrient-pulse 1`, the pH reaches 7.57
  on day 10 with no acid given, and nothing printed says why.
- **Is nearly twice the limit in 80 minutes acceptable across midnight?** `--takeover 0 --days 2
  --outage 0-1400 --start-ec 200 --nutrient-limit 150` gives 284 mL in minutes 1400 to 1480. The EC
  peaks at just 1407.

## 2027-01-07, second review, at ab5e7b5
I found no new kind of bug. Both bugs above are still open, and the second reaches further than it
says.

### What I tried
- 600 random setups against a separate version of the new controller, written from the rules and fed
  the printed readings. They had up to 100 top-ups and 60 outages, and starts and targets at the ends
  of the probes' ranges. All 64,923 pulses and shadows matched, as did the top-ups' sizes and the
  daily ranges. Where a run had shadows, I took over at one of them, and that same pulse ran.
- 2,500 six-day runs, looking for tanks that the new controller keeps worse than the old one. Some had
  frequent top-ups, or a sensor that missed a sample every few minutes. They led to most findings.
- Overshoot after a full day's top-up, in 800 runs that mix in 20 to 60 minutes: at most 67 µS/cm and
  0.06 pH. A search of 2,800 runs on the default tank reached 20 µS/cm and 0.05 pH, inside the
  README's figures.
- One core, 16 runs at once, a slow reader, a pause of 35 s, closed standard streams, the program
  deleted in mid-run, and 12,960 top-ups or outages in 45 days (under a second). Nothing went wrong.
  It exits with 1 if its output is closed, and with 101 and a message if its C process is killed.

### Bugs
**Bug 2 again: with frequent top-ups, the new controller gives no acid for days at the default
targets and limits.** This fills the tank every hour, as a timed valve would:

    tmp/main --takeover 1440 --days 10 --drink 30 --mixing 60 $(seq -f '--top-up %g' 60 60 14399)

- Right answer: the pH stays near 5.90. The nutrient keeps up, on at most 160 of its 200 mL a day, so
  this isn't the wait that the owner accepted. The old controller holds pH 5.70 to 5.98 on days 2 to 10.
- What it did: `acid 0 of 150 mL` on days 2, 3, 4, 6, 9 and 10, and the pH reached 7.53, with exit 0
  and no warning. Without the extra top-ups, day 10 stays under 6.32.
- With `--target-ec 1800 --nutrient-limit 1000` too, no acid runs on days 3 to 10, and the pH reaches 8.19.
- It doesn't take the longest mixing period either. Here no acid runs on days 3, 4, 6, 8, 9 and 10, and
  the pH reaches 7.60, where the old controller stays under 6.03:

      tmp/main --takeover 1440 --days 10 --drink 50 --mixing 30 --target-ec 1800 \
        --nutrient-limit 1000 $(seq -f '--top-up %g' 10 10 14399)

### For the owner to decide
- **Should acid that's given for a top-up hold the nutrient back?** This is a brief form of bug 1, on
  the default tank. In `--takeover 1440 --days 45`, the new controller's lowest EC is about 1385 on most
  of days 2 to 45, but 1281 to 1294 on eight. On day 8 it gives acid at 07:45 and again at 08:00, so
  the nutrient waits until 08:20, and the EC falls to 1282, below the old controller's 1310. With
  `--drink 30 --mixing 60 --target-ec 1800 --nutrient-limit 1000`, day 5's falls to 1359, against 1538.
- **Should a dose count the same whenever it's poured?** This adds to the question about a large
  top-up, since it can change which controller looks better. 30 mL should add 120 µS/cm to 100 L. Take
  `--takeover 0 --days 2 --drink 50 --acid-limit 0 --nutrient-limit 30 --outage 0-1890`, and compare
  minute 2040 with `--nutrient-limit 0`. That dose, at 07:30, adds 139. With the outage ending at 1920
  it comes with the top-up, as the new controller's do, and adds 95. At 1950 it adds 121.
  In `--takeover 1440 --days 10 --drink 50`, both give 200 mL a day, and day 10's mean EC is 1358 for
  the old one and 1313 for the new. I replayed those pulses in a tank whose mixing neither makes nor
  loses nutrient, and got 1190 and 1201. On the default tank the three doses add 120, 115 and 120.
- **Should it say when the tank is past a probe's range?** In `--takeover 60 --days 6 --tank 10 --drink 1
  --acid-strength 10`, the old controller's two pulses take the model's pH below 0. Both tanks then show
  0.00 until day 4, through three top-ups, and nothing printed says that it's off the scale.
