# What the scripts in this folder share. It has no #! line, so it isn't run as a test itself.
#
# A survey's report goes in the file `report`, its log in `log`, and its exit code in $code.
top=$PWD
case_name=$(basename "$0")

# The usual arguments. The builder is sh, so the files `build` and `test` are the two stages.
flags="packages.json --builder sh --old old --new new --work work --disk 1M"

# fail MESSAGE
fail() {
  echo "$case_name: $1"
  head -n 40 report | cut -c 1-200
  tail -n 40 log | cut -c 1-200
  exit 1
}

# list_packages ENTRIES
list_packages() { echo "{\"packages\": [$1]}" > packages.json; }

# list_binary_tree COUNT
# Lists p1, p2 and so on, where pN depends on p(N/2).
list_binary_tree() {
  list_packages "$(awk -v count="$1" 'BEGIN {
    printf "{\"name\": \"p1\"}"
    for (n = 2; n <= count; n++) {
      printf ", {\"name\": \"p%d\", \"dependencies\": [\"p%d\"]}", n, n / 2
    }
  }')"
}

# begin NAME ENTRIES
# Begins a case in a folder of its own. Both stages pass, until the case writes its own.
begin() {
  case_name=$1
  cd "$(mktemp -d "$top/case.XXXXXX")"
  list_packages "$2"
  echo 'exit 0' > build
  echo 'exit 0' > test
}

# survey ARGUMENT...
survey() {
  code=0
  "$PROGRAM" "$@" > report 2> log || code=$?
}

# survey_within SECONDS ARGUMENT...
survey_within() {
  seconds=$1
  shift
  code=0
  timeout -s KILL "$seconds" "$PROGRAM" "$@" > report 2> log || code=$?
  [ "$code" != 137 ] || fail "it didn't end within $seconds s"
}

# wait_for_survey PID
wait_for_survey() {
  code=0
  wait "$1" 2> /dev/null || code=$?
}

# expect_code CODE
# A survey that has given its full report also has to have emptied the work folder.
expect_code() {
  [ "$code" = "$1" ] || fail "expected exit code $1, but got $code"
  case $code in 0 | 1 | 3) expect_nothing_left ;; esac
}

expect_nothing_left() { [ -z "$(ls -A work)" ] || fail "files were left in the work folder"; }

# expect_line LINE
expect_line() { grep -qxF -- "$1" report || fail "expected the line '$1' in the report"; }

# expect CODE ARGUMENT... < REPORT
# Runs a survey, and expects this exit code and exactly this report.
expect() {
  cat > expected
  expected_code=$1
  shift
  survey "$@"
  diff expected report || fail "the report differs"
  expect_code "$expected_code"
}

# expect_refusal WORDS ARGUMENT...
expect_refusal() {
  words=$1
  shift
  expect 2 "$@" < /dev/null
  grep -qF -- "$words" log || fail "expected '$words' in the message"
}
