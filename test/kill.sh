#!/bin/sh
# Kills the built program, $PROGRAM, in the middle of a run, and checks what the next run shows.
set -eu

"$PROGRAM" init db east west north
for round in 1 2 3; do
  awk -v round=$round 'BEGIN {
    for (n = round * 100000; n < round * 100000 + 50000; n++) {
      print "ann at " (n % 200 < 100 ? "east" : "west") ": set plan " n "; set price " n "; get plan"
    }
  }' > script

  # The transcript is much longer than a pipe holds, so the run can't finish before the kill.
  mkfifo "pipe$round"
  "$PROGRAM" run db script > "pipe$round" &
  pid=$!
  { head -n $((round * 1500)) > told; kill -KILL $pid; } < "pipe$round"
  wait $pid 2> /dev/null || [ $? = 137 ]

  told=$(sed -n 's/.*plan is "\([0-9]*\)".*/\1/p' told | tail -n 1)
  printf 'ann at north: get plan; get price\nsettle\nshow\n' | "$PROGRAM" run db > out
  plan=$(sed -n 's/.*ms  plan is "\([0-9]*\)".*/\1/p' out)
  [ "$plan" -ge "$told" ] || { echo "ann was told of plan $told, and then shown $plan"; exit 1; }

  # She saw her last write whole, and all three copies end up with it.
  [ "$(grep -c "plan is \"$plan\"" out)" = 4 ]
  [ "$(grep -c "price is \"$plan\"" out)" = 4 ]
done
