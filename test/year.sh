#!/bin/sh
# Runs a year on the default tank, and checks that the new controller still holds the EC at its end.
set -eu

"$PROGRAM" --days 365 --takeover 100000 --every 1440 > out

# Day 364 is an ordinary one, and stays within 30 of the target of 1400.
grep -q 'day 364, new: .* EC 13[78]. to 14[012]., ' out

# On the last day, acid at 07:45 holds the nutrient for the top-up back until 08:05.
grep -q 'day 365, new: .* EC 1364 to 1414, ' out
