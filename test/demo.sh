#!/bin/sh
# The demo gives the same report however many jobs run at once, and leaves nothing behind.
set -eu
demo=$(dirname "$0")/../demo

for jobs in 1 4 16; do
  code=0
  "$PROGRAM" "$demo/packages.json" --builder "$demo/stand-in" --old cc-1 --new cc-2 \
    --work work --disk 8M --jobs "$jobs" > report 2> log || code=$?
  diff "$demo/report.txt" report
  [ "$code" = 1 ] || { echo "expected exit code 1, but got $code"; exit 1; }
  [ -z "$(ls -A work)" ] || { echo "files were left in the work folder"; exit 1; }
done

# It gives that report too if it's paused after every run.
code=4
while [ "$code" = 4 ]; do
  code=0
  "$PROGRAM" "$demo/packages.json" --builder "$demo/stand-in" --old cc-1 --new cc-2 \
    --work work --disk 8M --resume --runs 1 > report 2> log || code=$?
  [ "$(wc -l < log)" = 1 ] || { cat log; echo "expected one run"; exit 1; }
done
diff "$demo/report.txt" report
[ "$code" = 1 ] && [ -z "$(ls -A work)" ] || { echo "the paused demo ended badly"; exit 1; }
