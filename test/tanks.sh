#!/bin/sh
# Runs a year on tanks at the ends of the options' ranges. Each drinks half its water every day.
set -eu

run_year() {
  "$PROGRAM" --days 365 --takeover 100000 --every 1440 --tank "$1" --drink "$2" --mixing "$3" \
    --nutrient-strength "$4" --acid-strength "$5" --nutrient-pulse 20 --acid-pulse 20 \
    --nutrient-limit 100000 --acid-limit 100000 > out
  test "$(grep -c "top-up $2 L" out)" = 364
  grep -q 'day 365, new: ' out
}

run_year 10 5.00 60 5000 20
run_year 2000 1000.00 10 50 0.10
