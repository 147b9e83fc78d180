#!/bin/sh
# The demo gives the same report however many jobs run at once, and leaves nothing behind.
set -eu
. "$(dirname "$0")/helpers.sh"
demo=$(dirname "$0")/../demo

survey_demo() {
  survey "$demo/packages.json" --builder "$demo/stand-in" --old cc-1 --new cc-2 \
    --work work --disk 8M "$@"
}

for jobs in 1 4 16; do
  survey_demo --jobs "$jobs"
  diff "$demo/report.txt" report
  expect_code 1
done

# It gives that report too if it's paused after every run.
code=4
while [ "$code" = 4 ]; do
  survey_demo --resume --runs 1
  [ "$(wc -l < log)" = 1 ] || fail "expected one run"
done
diff "$demo/report.txt" report
expect_code 1
