#!/bin/sh
# Holds up real surveys, whose packages mustn't be blamed for it. The cases run side by side.
set -eu
. "$(dirname "$0")/helpers.sh"

a_and_app='{"name": "a"}, {"name": "app", "dependencies": ["a"]}'

# Runs a survey, and suspends it for 5 s from when a builder makes the file `started`.
suspend_survey() {
  "$PROGRAM" $flags "$@" > report 2> log &
  for _ in $(seq 600); do [ -e started ] || sleep 0.05; done
  kill -STOP $!
  sleep 5
  kill -CONT $!
  wait_for_survey $!
}

suspended() {
  begin "a run that prints while the survey is suspended passes" "$a_and_app"
  echo '[ $1 = app ] || { touch started; sleep 1; }; seq 100000' > build
  suspend_survey --timeout 3s
  expect_line "2 packages: 2 unchanged"
}

hung() {
  begin "a run that hangs times out once the survey carries on" "$a_and_app"
  echo '[ $SURVEY_COMPILER = old ] || { touch started; exec sleep 60; }' > build
  suspend_survey --timeout 2s --jobs 1 --repeats 1
  expect_line "  1. a (build, blocks 1)"
  expect_line "  timed out"
  expect_code 1
}

# A builder's parent is the survey's process that tracks its run. This suspends that for 3 s, once.
suspend_parent='if mkdir once 2> /dev/null; then
  sleep 0.2
  setsid sh -c "kill -STOP $PPID; touch stopped; sleep 3; kill -CONT $PPID" > /dev/null 2>&1 &
  while [ ! -e stopped ]; do sleep 0.05; done
fi'

parent_suspended() {
  begin "a run that ends while its tracker is suspended passes" "$a_and_app"
  printf '%s\n' "$suspend_parent" "seq 100000" > build
  survey $flags --jobs 1 --timeout 2s
  expect_code 0
  expect_line "2 packages: 2 unchanged"
}

parent_suspended_and_hung() {
  begin "a run that hangs times out once its tracker carries on" "$a_and_app"
  printf '%s\n' '[ $SURVEY_COMPILER = old ] && exit 0' "$suspend_parent" "exec sleep 30" > build
  survey $flags --jobs 1 --timeout 1s --repeats 1
  expect_code 1
  expect_line "2 packages: 1 regression, 1 blocked"
  expect_line "  timed out"
}

endless() {
  begin "a run that never stops printing times out" "$a_and_app"
  echo 'exec yes' > build
  survey_within 30 $flags --timeout 1s
  expect_code 0
  expect_line "  timed out"
}

# Adds 100 packages whose lines soon fill a pipe, and leaves the log unread for 8 s.
survey_unread() {
  more=$(for n in $(seq 100); do printf ', {"name": "%0200d"}' "$n"; done)
  list_packages "$a_and_app$more"
  "$PROGRAM" $flags --room 1K "$@" 2>&1 > report | { sleep 8; cat > log; }
}

unread() {
  begin "a run that prints while the log isn't read passes, and no line is lost" "$a_and_app"
  echo '[ $1 != a ] || { sleep 2; seq 100000; }' > build
  survey_unread --timeout 4s
  expect_line "102 packages: 102 unchanged"
  [ "$(sort -u log | grep -c ' passed$') $(grep -c '' log)" = "408 408" ] || fail "the log is wrong"
}

unread_and_slow() {
  begin "a run that's too slow times out, though the log isn't read" "$a_and_app"
  echo '[ $1 != a ] || sleep 6' > build
  survey_unread --timeout 3s
  expect_line "102 packages: 1 old failure, 1 blocked, 100 unchanged"
}

unread_and_impatient() {
  begin "a builder with a time limit of its own isn't kept waiting by the log" "$a_and_app"
  echo '[ $1 != a ] || { sleep 2; timeout 4 seq 100000; }' > build
  survey_unread
  expect_line "102 packages: 102 unchanged"
}

# deep's build nests this many folders of this name, beside the slow and unrelated a. Its tests and
# its dependent count them.
nested() {
  begin "$1 nested folders hold up nothing" \
    '{"name": "deep"}, {"name": "top", "dependencies": ["deep"]}, '"$a_and_app"
  count="[ \$(find \"\$SURVEY_PRODUCTS/../deep\" -name $2 | wc -l) = $1 ]"
  cat > build <<END
case \$1 in
  deep) cd "\$SURVEY_PRODUCTS" && mkdir -p \$(yes $2 | head -n $1 | tr '\n' /) ;;
  top) $count ;;
  a) sleep 3; seq 100000 ;;
esac
END
  echo "[ \$1 != deep ] || $count" > test
  survey_within 45 $flags --timeout 10s
  expect_code 0
  expect_line "4 packages: 4 unchanged"
}

pids=
for case in suspended hung parent_suspended parent_suspended_and_hung endless \
    unread unread_and_slow unread_and_impatient "nested 600 confdir3" "nested 2200 d"; do
  $case &
  pids="$pids $!"
done
code=0
for pid in $pids; do wait "$pid" || code=1; done
exit $code
