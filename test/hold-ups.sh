#!/bin/sh
# Holds up real surveys, whose packages mustn't be blamed for it. The cases run side by side.
set -eu
top=$PWD
flags="packages.json --builder sh --old old --new new --work work --disk 1M"

# Begins a case in a folder of its own, in which app depends on a. The builder is sh, so the files
# `build` and `test` are the two stages.
begin() {
  name=$1
  cd "$(mktemp -d "$top/case.XXXXXX")"
  echo '{"packages": [{"name": "a"}, {"name": "app", "dependencies": ["a"]}]}' > packages.json
  echo 'exit 0' > test
}

fail() { echo "$name: $1"; cut -c 1-80 report | head -n 20; exit 1; }
expect_line() { grep -qxF -- "$1" report || fail "expected '$1'"; }

# Runs a survey, and suspends it for 5 s from when a builder makes the file `started`.
suspend_survey() {
  "$PROGRAM" $flags "$@" > report 2> log &
  for _ in $(seq 600); do [ -e started ] || sleep 0.05; done
  kill -STOP $!
  sleep 5
  kill -CONT $!
  code=0
  wait $! || code=$?
}

suspended() {
  begin "a run that prints while the survey is suspended passes"
  echo '[ $1 = app ] || { touch started; sleep 1; }; seq 100000' > build
  suspend_survey --timeout 3s
  expect_line "2 packages: 2 unchanged"
}

hung() {
  begin "a run that hangs times out once the survey carries on"
  echo '[ $SURVEY_COMPILER = old ] || { touch started; exec sleep 60; }' > build
  suspend_survey --timeout 2s --jobs 1 --repeats 1
  expect_line "  1. a (build, blocks 1)"
  expect_line "  timed out"
  [ "$code" = 1 ] || fail "expected exit code 1, but got $code"
}

# A builder's parent is the survey's process that tracks its run. This suspends that for 3 s, once.
suspend_parent='if mkdir once 2> /dev/null; then
  sleep 0.2
  setsid sh -c "kill -STOP $PPID; touch stopped; sleep 3; kill -CONT $PPID" > /dev/null 2>&1 &
  while [ ! -e stopped ]; do sleep 0.05; done
fi'

parent_suspended() {
  begin "a run that ends while its tracker is suspended passes"
  printf '%s\n' "$suspend_parent" "seq 100000" > build
  "$PROGRAM" $flags --jobs 1 --timeout 2s > report 2> log
  expect_line "2 packages: 2 unchanged"
}

parent_suspended_and_hung() {
  begin "a run that hangs times out once its tracker carries on"
  printf '%s\n' '[ $SURVEY_COMPILER = old ] && exit 0' "$suspend_parent" "exec sleep 30" > build
  "$PROGRAM" $flags --jobs 1 --timeout 1s --repeats 1 > report 2> log || [ $? = 1 ]
  expect_line "2 packages: 1 regression, 1 blocked"
  expect_line "  timed out"
}

endless() {
  begin "a run that never stops printing times out"
  echo 'exec yes' > build
  timeout -s KILL 30 "$PROGRAM" $flags --timeout 1s > report 2> log || fail "it didn't end"
  expect_line "  timed out"
}

# Adds 100 packages whose lines soon fill a pipe, and leaves the log unread for 8 s.
survey_unread() {
  more=$(for n in $(seq 100); do printf ', {"name": "%0200d"}' "$n"; done)
  echo "{\"packages\": [{\"name\": \"a\"}, {\"name\": \"app\", \"dependencies\": [\"a\"]}$more]}" \
    > packages.json
  "$PROGRAM" $flags --room 1K "$@" 2>&1 > report | { sleep 8; cat > log; }
}

unread() {
  begin "a run that prints while the log isn't read passes, and no line is lost"
  echo '[ $1 != a ] || { sleep 2; seq 100000; }' > build
  survey_unread --timeout 4s
  expect_line "102 packages: 102 unchanged"
  [ "$(sort -u log | grep -c ' passed$') $(grep -c '' log)" = "408 408" ] || fail "the log is wrong"
}

unread_and_slow() {
  begin "a run that's too slow times out, though the log isn't read"
  echo '[ $1 != a ] || sleep 6' > build
  survey_unread --timeout 3s
  expect_line "102 packages: 1 old failure, 1 blocked, 100 unchanged"
}

unread_and_impatient() {
  begin "a builder with a time limit of its own isn't kept waiting by the log"
  echo '[ $1 != a ] || { sleep 2; timeout 4 seq 100000; }' > build
  survey_unread
  expect_line "102 packages: 102 unchanged"
}

# deep's build nests this many folders of this name, beside the slow and unrelated a. Its tests and
# its dependent count them.
nested() {
  begin "$1 nested folders hold up nothing"
  echo '{"packages": [{"name": "deep"}, {"name": "top", "dependencies": ["deep"]},
    {"name": "a"}, {"name": "app", "dependencies": ["a"]}]}' > packages.json
  count="[ \$(find \"\$SURVEY_PRODUCTS/../deep\" -name $2 | wc -l) = $1 ]"
  cat > build <<END
case \$1 in
  deep) cd "\$SURVEY_PRODUCTS" && mkdir -p \$(yes $2 | head -n $1 | tr '\n' /) ;;
  top) $count ;;
  a) sleep 3; seq 100000 ;;
esac
END
  echo "[ \$1 != deep ] || $count" > test
  timeout -s KILL 45 "$PROGRAM" $flags --timeout 10s > report 2> log || fail "it didn't end"
  expect_line "4 packages: 4 unchanged"
}

pids=
for case in suspended hung parent_suspended parent_suspended_and_hung endless \
    unread unread_and_slow unread_and_impatient "nested 600 confdir3" "nested 2200 d"; do
  $case &
  pids="$pids $!"
done
code=0
for pid in $pids; do wait "$pid" || code=1; done
exit $code
