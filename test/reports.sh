#!/bin/sh
# Runs whole surveys with real files and builders, and compares their reports.
set -eu
top=$PWD

# Begins a case in a folder of its own, with these packages. Its builder is sh, so the files `build`
# and `test` are the two stages.
begin() {
  echo "$1"
  cd "$(mktemp -d "$top/case.XXXXXX")"
  echo "{\"packages\": [$2]}" > packages.json
  echo "exit 0" > test
}

# Expects this exit code, and the report on standard input.
expect() {
  cat > expected
  code=0
  "$PROGRAM" packages.json --builder sh --old old --new new --work work --disk 1M \
    > report 2> log || code=$?
  diff expected report || { cat log; exit 1; }
  [ "$code" = "$1" ] || { echo "expected exit code $1, but got $code"; exit 1; }
  [ -z "$(ls -A work)" ] || { echo "files were left in the work folder"; exit 1; }
}

begin "a compiler that's killed below its builder is exhausted" \
  '{"name": "big"}, {"name": "crashes"}, {"name": "huge"},
  {"name": "app", "dependencies": ["huge"]}'
cat > build <<'END'
[ "$SURVEY_COMPILER" = new ] || exit 0
case $1 in
  big) [ "$SURVEY_ROOM" -ge 200000 ] || { sh -c 'kill -9 $$'; exit $?; } ;;
  huge) echo "survey-error: too big"; exit 137 ;;
  crashes) exit 139 ;;
esac
END
expect 1 <<'END'
4 packages: 1 regression, 1 blocked, 1 out of room, 1 unchanged

Regressions
  1. crashes (build, blocks 0)

Regressions by error
  exit code 139
    crashes (build, blocks 0)

Blocked
  app: by huge (out of room)

Out of room
  huge (build, blocks 1)

Unchanged
  big
END
