#!/bin/sh
# Prints every minute of a whole crop with tight limits, and checks the rules on what was printed.
set -eu

run_crop() {
  "$PROGRAM" --days 45 --takeover 14897 --every 1 --nutrient-limit 55 --acid-limit 42 \
    --outage 14000-14890 --outage 20630-20655 --outage 30000-36000 --top-up 14895 "$@"
}

# Takes the hand-back's minute, or the run's end if there's none, and the printout.
check_crop() {
  awk -v hand_back="$1" '
    function complain(why) { print why ": " $0; failed = 1; exit 1 }

    # Takes one tank, its reading, and the pulse that ran in it.
    function check(tank, reading, pulse,    words, pump, other) {
      if (pulse == "-") return
      split(pulse, words, " ")
      pump = words[1]
      other = pump == "acid" ? "nutrient" : "acid"
      if (reading == "stale") complain("dosed while stale")
      if ((tank, other) in last && minute - last[tank, other] < 20) complain("still mixing")
      last[tank, pump] = minute
      used[tank, pump, int(minute / 1440) + 1] += words[2]
    }

    function cell(from, width,    text) {
      text = substr($0, from, width)
      gsub(/^ +| +$/, "", text)
      return text
    }

    /^[* ] +[0-9]+ / {
      minute = cell(3, 6) + 0
      if (minute != rows++) complain("a minute is missing")
      old = cell(33, 16)
      new = cell(63, 16)
      is_shadow = gsub(/[()]/, "", new) > 0
      if (new != "-" && is_shadow != (minute < 14897)) complain("wrong brackets")
      if ((old != new) != (cell(1, 1) == "*")) complain("wrong mark")
      if (minute < 14897 && cell(20, 11) != cell(50, 11)) complain("the shadow changed the tank")
      if (minute >= hand_back && new !~ /^(-|nutrient 10 mL|acid 5 mL)$/) complain("wrong pulse")
      check("old:", cell(20, 5), old)
      check("new:", cell(50, 5), minute < 14897 ? old : new)
    }

    $1 == "day" {
      day = $2 + 0
      if ($5 != used[$3, "nutrient", day] || $10 != used[$3, "acid", day]) complain("wrong sum")
      if ($5 > 55 || $10 > 42) complain("over a limit")
      if ($5 == 55 && $10 == 42) full_days++
      totals++
    }

    END { if (failed || rows != 45 * 1440 || totals != 90 || !full_days) exit 1 }
  ' "$2"
}

# Sums up the left-hand columns and the old controller's daily lines.
kept_tank() {
  awk '/, old: / { print } /^[* ] +[0-9]+ / { print substr($0, 3, 46) }' "$1" | cksum
}

run_crop > out
check_crop 64800 out

# These hand-backs come just after the new controller's dose for a top-up, at midnight, and in an
# outage.
for minute in 16321 17280 33000; do
  run_crop --hand-back "$minute" > back
  check_crop "$minute" back

  # The first line to change is the hand-back's, and the left-hand columns never do.
  line=$(grep -n "^. *$minute .* hand-back" back | cut -d: -f1)
  test "$(head -n $((line - 1)) out | cksum)" = "$(head -n $((line - 1)) back | cksum)"
  test "$(kept_tank out)" = "$(kept_tank back)"
done

# A year, to show that a long log of doses doesn't slow each minute down.
"$PROGRAM" --days 365 --takeover 100000 --every 1440 > out
grep -q 'day 364, new: .* EC 13[78]. to 14[012]., ' out

# On the last day, acid at 07:45 holds the nutrient for the top-up back until 08:05.
grep -q 'day 365, new: .* EC 1364 to 1414, ' out
