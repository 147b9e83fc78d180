#!/bin/sh
# Skips packages, with real files and builders.
set -eu
top=$PWD

# Begins a case in a folder of its own. Its builder is sh, so the files `build` and `test` are the
# two stages.
begin() {
  echo "$1"
  cd "$(mktemp -d "$top/case.XXXXXX")"
}

# Expects this exit code from these options, and the report on standard input.
expect() {
  cat > expected
  expected_code=$1
  shift
  code=0
  "$PROGRAM" packages.json --builder sh --old old --new new --work work --disk 1M "$@" \
    > report 2> log || code=$?
  [ "$code" = "$expected_code" ] || { cat log; echo "expected $expected_code, not $code"; exit 1; }
  diff expected report
}

begin "a skip blocks what's above it, uses no runs, and may be given twice"
cat > packages.json <<'END'
{"packages": [{"name": "zlib"},
  {"name": "png", "dependencies": ["zlib"]},
  {"name": "viewer", "dependencies": ["png"]},
  {"name": "docs", "dependencies": ["core"]},
  {"name": "core"}]}
END
cat > build <<'END'
[ -z "$2" ] || [ -s "$SURVEY_PRODUCTS/../$2/lib.a" ] || { echo "survey-error: lib.a is missing"; exit 1; }
echo made > "$SURVEY_PRODUCTS/lib.a"
END
echo 'exit 0' > test
expect 0 --skip zlib --skip docs --skip zlib --runs 4 <<'END'
5 packages: 2 blocked, 2 skipped, 1 unchanged

Blocked
  png: by zlib (skipped)
  viewer: by zlib (skipped)

Skipped
  docs (build)
  zlib (build, blocks 2)

Unchanged
  core
END

begin "skipped packages come between those out of room and the flaky ones"
cat > packages.json <<'END'
{"packages": [{"name": "app", "dependencies": ["slow", "huge"]},
  {"name": "slow"},
  {"name": "huge"},
  {"name": "racy"},
  {"name": "plain"}]}
END
cat > build <<'END'
[ "$1" = huge ] && exit 75
echo made > "$SURVEY_PRODUCTS/lib.a"
END
echo 'if [ "$1.$SURVEY_COMPILER.$SURVEY_ATTEMPT" = racy.new.1 ]; then echo "error: lost the race"; exit 1; fi' > test
expect 3 --skip slow <<'END'
5 packages: 1 blocked, 1 out of room, 1 skipped, 1 flaky, 1 unchanged

Blocked
  app: by huge (out of room), slow (skipped)

Out of room
  huge (build, blocks 1)

Skipped
  slow (build, blocks 1)

Flaky
  racy

Unchanged
  plain
END

begin "a package above one that doesn't build is blocked, and not skipped"
cat > packages.json <<'END'
{"packages": [{"name": "parser"},
  {"name": "json", "dependencies": ["parser"]},
  {"name": "server", "dependencies": ["json"]},
  {"name": "gui"},
  {"name": "editor", "dependencies": ["gui"]}]}
END
cat > build <<'END'
if [ "$1.$SURVEY_COMPILER" = parser.new ]; then echo "src/p.c:3:1: error: unknown type"; exit 1; fi
[ -z "$2" ] || [ -s "$SURVEY_PRODUCTS/../$2/lib.a" ] || { echo "survey-error: lib.a is missing"; exit 1; }
echo made > "$SURVEY_PRODUCTS/lib.a"
END
echo 'exit 0' > test
expect 1 --skip json --skip gui --skip editor <<'END'
5 packages: 1 regression, 3 blocked, 1 skipped

Regressions
  1. parser (build, blocks 2)

Regressions by error
  error: unknown type
    parser (build, blocks 2)

Blocked
  editor: by gui (skipped)
  json: by parser (regression)
  server: by parser (regression)

Skipped
  gui (build, blocks 1)
END

begin "a resume skips only the tests of a package that has built"
echo '{"packages": [{"name": "core"}, {"name": "app", "dependencies": ["core"]}]}' > packages.json
cat > build <<'END'
mkdir "built.$1.$SURVEY_COMPILER" || { echo "survey-error: built twice"; exit 1; }
[ -z "$2" ] || [ -s "$SURVEY_PRODUCTS/../$2/lib.a" ] || { echo "survey-error: lib.a is missing"; exit 1; }
echo made > "$SURVEY_PRODUCTS/lib.a"
END
cat > test <<'END'
[ "$1" = core ] && touch core-was-tested
[ ! -e core-was-tested ] || { echo "survey-error: core was tested"; exit 1; }
END
expect 4 --runs 2 <<'END'
2 packages: 2 unfinished

Unfinished
  app
  core
END
expect 2 --resume --skip coer < /dev/null
grep -q coer log
expect 0 --resume --skip core <<'END'
2 packages: 1 skipped, 1 unchanged

Skipped
  core (test)

Unchanged
  app
END

begin "a survey that's left with nothing to run is finished"
echo '{"packages": [{"name": "core"}, {"name": "app", "dependencies": ["core"]}]}' > packages.json
echo 'exit 1' > build
echo 'exit 1' > test
expect 0 --skip core --runs 0 <<'END'
2 packages: 1 blocked, 1 skipped

Blocked
  app: by core (skipped)

Skipped
  core (build, blocks 1)
END
