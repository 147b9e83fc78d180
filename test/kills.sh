#!/bin/sh
# Kills and interrupts a real survey at many moments, and expects the report of an unbroken one.
set -eu
. "$(dirname "$0")/helpers.sh"

list_binary_tree 60

# A run fails if it sees anything that another has left. Tests spoil their products.
cat > builder <<'END'
#!/bin/sh
set -e
n=${2#p}
cd "$SURVEY_PRODUCTS"
[ -z "$(ls -A "$TMPDIR")" ]
touch "$TMPDIR/junk"
is_intact() { [ "$(cat "$1/lib/out") $(stat -c %a "$1/lib") $(ls "$1")" = "built 555 lib" ]; }
[ -z "$3" ] || is_intact "../$3"
if [ "$1" = build ]; then
  [ -z "$(ls -A)" ]
  mkdir lib; echo built > lib/out; chmod 555 lib
  [ $((n % 7)) != 0 ] || [ "$SURVEY_ROOM" -ge 4000 ] || exit 75
else
  is_intact .
  chmod 755 lib; echo spoiled > lib/out; touch litter
fi
case "$1 $n $SURVEY_COMPILER" in
  "build 13 new" | "test 5 new" | "build 40 old") echo "error: attempt $SURVEY_ATTEMPT"; exit 1 ;;
  "test 9 new") [ "$SURVEY_ATTEMPT" = 2 ] ;;
esac
END
chmod +x builder
flags="packages.json --builder ./builder --old old --new new --work work --disk 1M --room 1000"

survey $flags
expect_code 1
expect_line "60 packages: 2 regressions, 1 fix, 6 blocked, 1 flaky, 50 unchanged"
mv report expected
mv log unbroken

# Each command gets a little longer than the last, so the survey ends on any machine.
round=0
while [ ! -s report ]; do
  round=$((round + 1))
  "$PROGRAM" $flags --resume --jobs $((round % 4 + 1)) > report 2>> log &
  sleep "$(awk "BEGIN { print $round / 1000 }")"
  if [ $((round % 2)) = 0 ]; then signal=KILL; else signal=TERM; fi
  kill "-$signal" $! 2> /dev/null || true
  wait_for_survey $!
  case $code in 1 | 137 | 143) ;; *) fail "unexpected exit code $code" ;; esac
done
diff expected report

# No run was logged that the unbroken survey didn't log, or more often.
sort unbroken > sorted
grep '^p' log | sort | comm -13 sorted - > again
[ ! -s again ] || fail "these runs were done again: $(cat again)"
