#!/bin/sh
# Skips packages, with real files and builders.
set -eu
. "$(dirname "$0")/helpers.sh"

begin "a skip blocks what's above it, uses no runs, and may be given twice" \
  '{"name": "zlib"},
  {"name": "png", "dependencies": ["zlib"]},
  {"name": "viewer", "dependencies": ["png"]},
  {"name": "docs", "dependencies": ["core"]},
  {"name": "core"}'
cat > build <<'END'
[ -z "$2" ] || [ -s "$SURVEY_PRODUCTS/../$2/lib.a" ] || { echo "survey-error: lib.a is missing"; exit 1; }
echo made > "$SURVEY_PRODUCTS/lib.a"
END
expect 0 $flags --skip zlib --skip docs --skip zlib --runs 4 <<'END'
5 packages: 2 blocked, 2 skipped, 1 unchanged

Blocked
  png: by zlib (skipped)
  viewer: by zlib (skipped)

Skipped
  docs (build)
  zlib (build, blocks 2)

Unchanged
  core
END

begin "skipped packages come between those out of room and the flaky ones" \
  '{"name": "app", "dependencies": ["slow", "huge"]},
  {"name": "slow"},
  {"name": "huge"},
  {"name": "racy"},
  {"name": "plain"}'
cat > build <<'END'
[ "$1" = huge ] && exit 75
echo made > "$SURVEY_PRODUCTS/lib.a"
END
echo 'if [ "$1.$SURVEY_COMPILER.$SURVEY_ATTEMPT" = racy.new.1 ]; then echo "error: lost the race"; exit 1; fi' > test
expect 3 $flags --skip slow <<'END'
5 packages: 1 blocked, 1 out of room, 1 skipped, 1 flaky, 1 unchanged

Blocked
  app: by huge (out of room), slow (skipped)

Out of room
  huge (build, blocks 1)

Skipped
  slow (build, blocks 1)

Flaky
  racy

Unchanged
  plain
END

begin "a package above one that doesn't build is blocked, and not skipped" \
  '{"name": "parser"},
  {"name": "json", "dependencies": ["parser"]},
  {"name": "server", "dependencies": ["json"]},
  {"name": "gui"},
  {"name": "editor", "dependencies": ["gui"]}'
cat > build <<'END'
if [ "$1.$SURVEY_COMPILER" = parser.new ]; then echo "src/p.c:3:1: error: unknown type"; exit 1; fi
[ -z "$2" ] || [ -s "$SURVEY_PRODUCTS/../$2/lib.a" ] || { echo "survey-error: lib.a is missing"; exit 1; }
echo made > "$SURVEY_PRODUCTS/lib.a"
END
expect 1 $flags --skip json --skip gui --skip editor <<'END'
5 packages: 1 regression, 3 blocked, 1 skipped

Regressions
  1. parser (build, blocks 2)

Regressions by error
  error: unknown type
    parser (build, blocks 2)

Blocked
  editor: by gui (skipped)
  json: by parser (regression)
  server: by parser (regression)

Skipped
  gui (build, blocks 1)
END

begin "a resume skips only the tests of a package that has built" \
  '{"name": "core"}, {"name": "app", "dependencies": ["core"]}'
cat > build <<'END'
mkdir "built.$1.$SURVEY_COMPILER" || { echo "survey-error: built twice"; exit 1; }
[ -z "$2" ] || [ -s "$SURVEY_PRODUCTS/../$2/lib.a" ] || { echo "survey-error: lib.a is missing"; exit 1; }
echo made > "$SURVEY_PRODUCTS/lib.a"
END
cat > test <<'END'
[ "$1" = core ] && touch core-was-tested
[ ! -e core-was-tested ] || { echo "survey-error: core was tested"; exit 1; }
END
expect 4 $flags --runs 2 <<'END'
2 packages: 2 unfinished

Unfinished
  app
  core
END
expect_refusal coer $flags --resume --skip coer
expect 0 $flags --resume --skip core <<'END'
2 packages: 1 skipped, 1 unchanged

Skipped
  core (test)

Unchanged
  app
END

begin "a survey that's left with nothing to run is finished" \
  '{"name": "core"}, {"name": "app", "dependencies": ["core"]}'
echo 'exit 1' > build
echo 'exit 1' > test
expect 0 $flags --skip core --runs 0 <<'END'
2 packages: 1 blocked, 1 skipped

Blocked
  app: by core (skipped)

Skipped
  core (build, blocks 1)
END

begin "a survey that has only skipped is kept by a resume, and replaced by a new one" \
  '{"name": "core"}, {"name": "docs"}'
expect 4 $flags --skip docs --runs 0 <<'END'
2 packages: 1 skipped, 1 unfinished

Skipped
  docs (build)

Unfinished
  core
END
expect 4 $flags --resume --runs 0 <<'END'
2 packages: 1 skipped, 1 unfinished

Skipped
  docs (build)

Unfinished
  core
END
expect 0 $flags <<'END'
2 packages: 2 unchanged

Unchanged
  core
  docs
END
