#!/bin/sh
# Runs large scripts through the built program, $PROGRAM. Each commit is synced on every copy, so
# it's the disk that limits how many this can make.
set -eu

"$PROGRAM" init db east west north

# North holds back 2,000 commits behind a slow one, and a session waits for them all.
{
  printf 'delay east north 1000s\nann at east: set plan 0\ndelay east north 0ms\n'
  seq -f 'ann at east: set plan %g' 2000
  echo 'ann only north wait 2000s: get plan'
} | "$PROGRAM" run db > out
[ "$(grep -c 'north applies .* held back' out)" = 2000 ]
tail -n 1 out | grep -qF 'plan is "2000", from east:2001'

# One transaction writes 100,000 records and a value of 10 MB, and the next run reads them elsewhere.
{
  printf 'ann at west: '
  seq -f 'set key%g value;' 100000 | tr '\n' ' '
  printf 'set large '
  head -c 10000000 /dev/zero | tr '\0' x
  echo
} | "$PROGRAM" run db > out
echo 'ann only east: get key100000; get large' | "$PROGRAM" run db > out
grep -qF 'key100000 is "value", from west:1' out
[ "$(sed -n 's/.*large is "\(x*\)".*/\1/p' out | wc -c)" -eq 10000001 ]

# East loses its whole log, and gets all of that back before the first step.
: > db/copy-east.log
echo 'ann only east wait 0ms: get plan; get key100000' | "$PROGRAM" run db > out
grep -qF 'east has lost east:1 to east:2001, which it gets back' out
grep -qF 'plan is "2000", from east:2001' out
grep -qF 'key100000 is "value", from west:1' out

# A transaction checks all of those records, and waits while another 2,000 commits arrive.
{
  printf 'delay east north 10s\n'
  seq -f 'ann at east: set plan %g' 2001 4000
  printf 'bob only north wait 20s: '
  seq -f 'expect key%g value;' 100000 | tr '\n' ' '
  echo 'latest large; expect plan 4000; set bill 30'
} | "$PROGRAM" run db > out
[ "$(grep -c 'was last written by west:1' out)" = 100001 ]
grep -qF 'committed as north:1, which depends on east:4001,west:1' out

# Finding a last write reads no log, or 100,000 of these would take minutes.
{
  echo 'kill west'
  seq -f 'bob: absent offer; expect plan basic; set bill %g' 100000
} | timeout 60 "$PROGRAM" run db > out
[ "$(grep -c 'bob is refused' out)" = 100000 ]

# A list shows all of those records in order, and 1,000 lists each find a few among them.
echo 'cy only east: delete key1; list key' | "$PROGRAM" run db > out
grep -qF 'found 99,999 records under key' out
seq -f 'key%g' 2 100000 | LC_ALL=C sort > expected
sed -n 's/.*ms  \(key[0-9]*\) is "value", from west:1$/\1/p' out | cmp - expected
seq -f 'cy: list key%g' 2000 2999 | timeout 60 "$PROGRAM" run db > out
[ "$(grep -c 'found 11 records' out)" = 1000 ]
