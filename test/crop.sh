#!/bin/sh
# Prints every minute of a whole crop with tight limits, and checks the rules on what was printed.
set -eu

days=45
end=$((days * 1440))
takeover=14897
nutrient_limit=55
acid_limit=42

# The command's defaults, which the crop is run with.
mixing_minutes=20
fixed_pulses='nutrient 10 mL|acid 5 mL'

# The first outage ends just before the takeover, and the extra top-up comes between the two.
run_crop() {
  "$PROGRAM" --days "$days" --takeover "$takeover" --every 1 \
    --nutrient-limit "$nutrient_limit" --acid-limit "$acid_limit" \
    --outage "14000-$((takeover - 7))" --outage 20630-20655 --outage 30000-36000 \
    --top-up $((takeover - 2)) "$@"
}

# The start of an awk program, which names the columns of each row of the timeline.
read_row='
  function cell(from, width,    text) {
    text = substr($0, from, width)
    gsub(/^ +| +$/, "", text)
    return text
  }

  { is_row = /^[* ] +[0-9]+ / }

  is_row {
    mark = cell(1, 1)
    minute = cell(3, 6) + 0
    old_reading = cell(20, 11)
    old_pulse = cell(33, 16)
    new_reading = cell(50, 11)
    new_pulse = cell(63, 16)
    left_columns = substr($0, 3, 46)  # from the minute to the old pulse
  }
'

# Takes the hand-back's minute, or the run's end if there's none, and the printout.
check_crop() {
  awk -v hand_back="$1" -v days="$days" -v end="$end" -v takeover="$takeover" \
    -v nutrient_limit="$nutrient_limit" -v acid_limit="$acid_limit" \
    -v mixing_minutes="$mixing_minutes" -v fixed_or_none="^($fixed_pulses|-)\$" "$read_row"'
    function complain(why) { print why ": " $0; failed = 1; exit 1 }

    # Takes one tank, its reading, and the pulse that ran in it.
    function check(tank, reading, pulse,    words, pump, other) {
      if (pulse == "-") return
      split(pulse, words, " ")
      pump = words[1]
      other = pump == "acid" ? "nutrient" : "acid"
      if (reading ~ /^stale/) complain("dosed while stale")
      if ((tank, other) in last && minute - last[tank, other] < mixing_minutes) {
        complain("still mixing")
      }

      last[tank, pump] = minute
      used[tank, pump, int(minute / 1440) + 1] += words[2]
    }

    is_row {
      if (minute != rows++) complain("a minute is missing")
      is_shadow = minute < takeover
      has_brackets = gsub(/[()]/, "", new_pulse) > 0
      if (new_pulse != "-" && has_brackets != is_shadow) complain("wrong brackets")
      if ((old_pulse != new_pulse) != (mark == "*")) complain("wrong mark")
      if (is_shadow && old_reading != new_reading) complain("the shadow changed the tank")
      if (minute >= hand_back && new_pulse !~ fixed_or_none) complain("wrong pulse")
      check("old:", old_reading, old_pulse)
      check("new:", new_reading, is_shadow ? old_pulse : new_pulse)
    }

    # As in "day 1, old: nutrient 50 of 55 mL, acid 40 of 42 mL, ...".
    $1 == "day" {
      day = $2 + 0
      label = $3
      nutrient_ml = $5
      acid_ml = $10
      if (nutrient_ml != used[label, "nutrient", day]) complain("wrong sum of nutrient")
      if (acid_ml != used[label, "acid", day]) complain("wrong sum of acid")
      if (nutrient_ml > nutrient_limit || acid_ml > acid_limit) complain("over a limit")
      if (nutrient_ml == nutrient_limit && acid_ml == acid_limit) full_days++
      totals++
    }

    END { if (failed || rows != end || totals != 2 * days || !full_days) exit 1 }
  ' "$2"
}

# Sums up the left-hand columns and the old controller's daily lines.
kept_tank() {
  awk "$read_row"'/, old: / { print } is_row { print left_columns }' "$1" | cksum
}

run_crop > out
check_crop "$end" out

# These hand-backs come just after the new controller's dose for a top-up, at midnight, and in an
# outage.
for minute in 16321 17280 33000; do
  run_crop --hand-back "$minute" > back
  check_crop "$minute" back

  # The first line to change is the hand-back's, and the left-hand columns never do.
  line=$(grep -n "^. *$minute .* hand-back" back | cut -d: -f1)
  test "$(head -n $((line - 1)) out | cksum)" = "$(head -n $((line - 1)) back | cksum)"
  test "$(kept_tank out)" = "$(kept_tank back)"
done
