#!/bin/sh
# Gives the built program, $PROGRAM, output that's full, slow or closed.
set -eu

seq -f 'ann: set plan %g' 2000 > script

# Output that's full stops the run after one commit.
"$PROGRAM" init full east west north
code=0
"$PROGRAM" run full script > /dev/full 2> err || code=$?
commits=$(wc -l < full/copy-east.log)
[ "$code" = 1 ] && [ "$commits" -eq 1 ] || { echo "exit code $code, $commits commits"; exit 1; }
grep -qxF "neverold: the transcript can't be written: the disk is full. The last step that ran is at line 1" err

# A reader that lets the pipe fill up gets all of the transcript.
"$PROGRAM" init slow east
{ "$PROGRAM" run slow script; echo $? > code; } | { sleep 3; cat; } > out
[ "$(cat code)" = 0 ]
[ "$(grep -c 'committed as' out)" = 2000 ]

# A closed pipe ends the run quietly. The transcript is longer than a pipe holds.
"$PROGRAM" init closed east
{ "$PROGRAM" run closed script 2> err || echo $? > code; } | head -n 1 > out
[ "$(cat code)" = 141 ]
[ ! -s err ]
