#!/bin/sh
# Tries the built program on builders that misbehave, with real processes, signals and files.
set -eu
. "$(dirname "$0")/helpers.sh"

cat > builder <<'END'
#!/bin/sh
case "$1 $2 $SURVEY_COMPILER" in
  "build leaves-a-child "*) sleep 60 & echo $! >> pids ;;
  "build leaves-a-child-and-fails new") sleep 60 & echo $! >> pids; echo "error: no"; exit 1 ;;
  "build crashes new") kill -SEGV $$ ;;
  "build chatters new") yes | head -c 5000000; printf '\377\000 error: at last'; exit 1 ;;
  "build overfills "*)
    head -c 150000 /dev/zero > "$TMPDIR/junk"
    [ "$SURVEY_ROOM" -ge 150000 ] || sleep 60 ;;
  "build meets "*)
    # Passes only if both compilers' builds are running at the same time.
    touch "met-$SURVEY_COMPILER"
    for _ in $(seq 300); do [ -f met-old ] && [ -f met-new ] && exit 0; sleep 0.1; done
    exit 1 ;;
  *" digs-deep "*)
    # Its paths are longer than the system's limit, and one name isn't UTF-8.
    name=$(printf '%0200d' 0)
    cd "$SURVEY_PRODUCTS" && mkdir -p up && mkdir -p "new/$(printf '\377')$1" || exit 1
    for _ in $(seq 30); do mv new "up/$name" && mv up new && mkdir up || exit 1; done ;;
  "build shuts-down new")
    # At first it signals the survey and itself together, and then ends as the file `ending` says.
    if mkdir signaled 2> /dev/null; then
      until [ -s survey-pid ]; do sleep 0.1; done
      touch "$SURVEY_PRODUCTS/half-made"
      trap "$(cat ending)" TERM
      kill -TERM "$(cat survey-pid)" $$
    fi
    [ "$SURVEY_ATTEMPT $SURVEY_ROOM $(ls "$SURVEY_PRODUCTS")" = "1 100000 " ] ;;
  "test shuts-down "*) [ -z "$(ls "$SURVEY_PRODUCTS")" ] ;;
  "build hangs "*) echo stale > "$SURVEY_PRODUCTS/out"; echo $$ >> pids; exec sleep 60 ;;
  "build wants-empty-folders "*) [ ! -e "$SURVEY_PRODUCTS/../hangs" ] ;;
esac
END
chmod +x builder
flags="packages.json --builder ./builder --old old --new new --work work --disk 1M --room 100000"

# The cases share one work folder, so that each would see what the last had left.
list_one() {
  case_name=$1
  list_packages "{\"name\": \"$1\"}"
  : > pids
}

# survey_one PACKAGE CODE WORDS
# Expects this exit code, and these words in the report.
survey_one() {
  list_one "$1"
  survey $flags
  expect_code "$2"
  grep -qF -- "$3" report || fail "expected '$3' in the report"
}

eventually() {
  for _ in $(seq 300); do "$@" && return; sleep 0.1; done
  fail "this never became true: $*"
}

both_have_started() { [ "$(wc -l < pids)" = 2 ]; }
all_have_ended() { for pid in $(cat pids); do ! kill -0 "$pid" 2> /dev/null || return 1; done; }

survey_one meets 0 "1 unchanged"
survey_one digs-deep 0 "1 unchanged"
survey_one crashes 1 "killed by signal 11"
survey_one chatters 1 "error: at last"
survey_one leaves-a-child 0 "1 unchanged"
all_have_ended || fail "a builder's child outlived its run"
survey_one leaves-a-child-and-fails 1 "error: no"
survey_one overfills 0 "1 unchanged"
[ "$(grep -c 'ran out of' log)" = 2 ] || fail "each build should have been stopped once"

# Starts a survey that hangs, and ends it with this signal.
interrupt() {
  list_one hangs
  "$PROGRAM" $flags > report 2> log &
  survey_pid=$!
  eventually both_have_started
  kill "-$1" "$survey_pid"
  wait_for_survey "$survey_pid"
  [ "$code" = "$2" ] && [ ! -s report ] || fail "$1: expected exit code $2 and no report"
  eventually all_have_ended
}

interrupt TERM 143
[ -z "$(ls -A work)" ] || fail "files were left after SIGTERM"
interrupt KILL 137
survey_one wants-empty-folders 0 "1 unchanged"

flags="$flags --jobs 1 --resume"
for ending in - "exit 0" "exit 1" "exit 75"; do
  echo "$ending" > ending
  rm -rf signaled survey-pid
  list_one shuts-down
  "$PROGRAM" $flags > report 2> log &
  echo $! > survey-pid
  wait_for_survey $!
  [ "$code" = 143 ] && [ ! -s report ] || fail "$ending: expected exit code 143 and no report"
  survey_one shuts-down 0 "1 unchanged"
  [ "$(wc -l < log)" = 3 ] || fail "$ending: expected one build and two tests"
done
