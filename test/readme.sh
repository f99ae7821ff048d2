#!/bin/sh
# Runs each `sh` block in README.md with the built program, $PROGRAM. Each has to succeed, and to
# print just the `text` block after it, if there is one.
set -eu
project="$(cd "$(dirname "$0")/.." && pwd)"

mkdir tmp
ln -s "$PROGRAM" tmp/main
ln -s "$project/examples" examples

awk '
  /^```sh$/ { file = sprintf("example%02d.sh", ++count); next }
  /^```text$/ { file = sprintf("example%02d.expected", count); next }
  /^```$/ { file = "" }
  file != "" && $0 != "stet build" { print > file }
' "$project/README.md"

for example in example*.sh; do
  sh -e "$example" > out || { echo "this example failed:"; cat "$example"; exit 1; }
  expected="${example%.sh}.expected"
  if [ -e "$expected" ]; then diff "$expected" out; fi
done
