#!/bin/sh
# Pauses and resumes surveys with real files and builders. The builders fail any run that's done
# twice.
set -eu
top=$PWD

# Begins a case in a folder of its own. Its builder is sh, so the files `build` and `test` are the
# two stages.
begin() {
  echo "$1"
  cd "$(mktemp -d "$top/case.XXXXXX")"
}

survey() {
  expected_code=$1
  shift
  code=0
  "$PROGRAM" "$@" --builder sh --old old > report 2> log || code=$?
  [ "$code" = "$expected_code" ] || { cat log; echo "expected $expected_code, not $code"; exit 1; }
}

# Expects this exit code from these arguments, and the report on standard input.
expect() {
  cat > expected
  survey "$@"
  diff expected report
}

# Expects these arguments to be refused, with these words in the message.
refuse() {
  words=$1
  shift
  expect 2 "$@" < /dev/null
  grep -qF -- "$words" log || { cat log; echo "expected '$words'"; exit 1; }
}

begin "a repeat outlasts a pause, some refusals and a change of order"
cat > packages.json <<'END'
{"packages": [{"name": "core"},
  {"name": "parser", "dependencies": ["core"]},
  {"name": "app", "dependencies": ["parser"]}]}
END
cat > reversed.json <<'END'
{"packages": [{"name": "app", "dependencies": ["parser"]},
  {"name": "parser", "dependencies": ["core"]},
  {"name": "core"}]}
END
cat > build <<'END'
mkdir "ran.$1.$0.$SURVEY_COMPILER.$SURVEY_ATTEMPT" || { echo "survey-error: run twice"; exit 1; }
if [ "$1" = core ]; then head -c 3000 /dev/zero > "$SURVEY_PRODUCTS/core.a"; exit; fi
[ -s "$SURVEY_PRODUCTS/../core/core.a" ] || { echo "survey-error: core.a is missing"; exit 1; }
[ "$SURVEY_COMPILER" = old ] || { echo "parse.c:7:1: error: bad token on attempt $SURVEY_ATTEMPT"; exit 1; }
END
cat > test <<'END'
mkdir "ran.$1.$0.$SURVEY_COMPILER.$SURVEY_ATTEMPT" || { echo "survey-error: run twice"; exit 1; }
END
expect 4 packages.json --new new --work work --disk 1M --runs 7 <<'END'
3 packages: 1 unchanged, 2 unfinished

Unchanged
  core

Unfinished
  app
  parser
END
refuse --restart packages.json --new new --work work --disk 1M
refuse --new packages.json --new newer --work work --disk 1M --resume
refuse --disk packages.json --new new --work work --disk 5K --resume
expect 1 reversed.json --new new --work work --disk 2M --resume --runs 1 --jobs 2 <<'END'
3 packages: 1 regression, 1 blocked, 1 unchanged

Regressions
  1. parser (build, blocks 1)

Regressions by error
  error: bad token on attempt 3
    parser (build, blocks 1)

Blocked
  app: by parser (regression)

Unchanged
  core
END

begin "rooms go on doubling, and a restart discards the survey"
cat > packages.json <<'END'
{"packages": [{"name": "zlib"},
  {"name": "png", "dependencies": ["zlib"]},
  {"name": "viewer", "dependencies": ["png"]}]}
END
cat > build <<'END'
mkdir "ran.$1.$0.$SURVEY_COMPILER.$SURVEY_ATTEMPT.$SURVEY_ROOM" || { echo "survey-error: run twice"; exit 1; }
if [ "$1" = png ] && [ "$SURVEY_ROOM" -lt 4096 ]; then exit 75; fi
[ -z "$2" ] || [ -s "$SURVEY_PRODUCTS/../$2/lib.a" ] || { echo "survey-error: lib.a is missing"; exit 1; }
echo made > "$SURVEY_PRODUCTS/lib.a"
END
cat > test <<'END'
mkdir "ran.$1.$0.$SURVEY_COMPILER.$SURVEY_ATTEMPT.$SURVEY_ROOM" || { echo "survey-error: run twice"; exit 1; }
rm "$SURVEY_PRODUCTS/lib.a" || exit 1
if [ "$1.$SURVEY_COMPILER" = zlib.new ]; then echo "error: wrong checksum"; exit 1; fi
END
expect 4 packages.json --new new --work work --disk 1M --room 1K --resume --runs 9 <<'END'
3 packages: 1 regression, 2 unfinished

Regressions
  1. zlib (test, blocks 0)

Regressions by error
  error: wrong checksum
    zlib (test, blocks 0)

Unfinished
  png
  viewer
END
expect 4 packages.json --new new --work work --disk 1M --room 1K --resume --runs 5 <<'END'
3 packages: 1 regression, 1 unchanged, 1 unfinished

Regressions
  1. zlib (test, blocks 0)

Regressions by error
  error: wrong checksum
    zlib (test, blocks 0)

Unchanged
  png

Unfinished
  viewer
END
expect 4 packages.json --new newer --work work --disk 1M --restart --runs 0 <<'END'
3 packages: 3 unfinished

Unfinished
  png
  viewer
  zlib
END

begin "a work folder that has moved, or has lost products, is refused until it's mended"
echo '{"packages": [{"name": "core"}, {"name": "app", "dependencies": ["core"]}]}' > packages.json
echo 'mkdir "ran.$1.$SURVEY_COMPILER"' > build
echo "exit 0" > test
flags="packages.json --new new --disk 1M --resume"
survey 4 $flags --work work --runs 4
mv work elsewhere
refuse "has moved" $flags --work elsewhere
mv elsewhere work
mv work/*/products/new/core core
refuse "products of core" $flags --work work
mv core work/*/products/new

# The folder outlasts a report that can't be written.
code=0
"$PROGRAM" $flags --work work --builder sh --old old > /dev/full 2> log || code=$?
[ "$code" = 2 ] || { cat log; exit 1; }
ln -s work link
expect 0 $flags --work link --runs 0 <<'END'
2 packages: 2 unchanged

Unchanged
  app
  core
END
[ -z "$(ls -A work)" ] || { echo "files were left in the work folder"; exit 1; }

begin "a survey with runs and a skip is kept, and no run sees a build that its record lacks"
cat > packages.json <<'END'
{"packages": [{"name": "first"},
  {"name": "core", "dependencies": ["first"]},
  {"name": "app", "dependencies": ["core"]},
  {"name": "docs"}]}
END
cat > build <<'END'
if grep -rqs spoilt work; then echo "error: a lost build is still on disk"; exit 1; fi
[ $1 = core ] && echo good > "$SURVEY_PRODUCTS/lib"
if [ $1 = app ] && ! grep -q good "$SURVEY_PRODUCTS/../core/lib"; then echo "error: bad library"; exit 1; fi
exit 0
END
echo "exit 0" > test
flags="packages.json --work work --disk 1M --jobs 1"
expect 4 $flags --new new --skip docs --runs 4 <<'END'
4 packages: 1 skipped, 1 unchanged, 2 unfinished

Skipped
  docs (build)

Unchanged
  first

Unfinished
  app
  core
END
refuse --resume $flags --new new
refuse --new $flags --new newer --resume
for place in saved/new products/new products/old; do
  mkdir -p "work/impact-survey.tmp/$place/core"
  echo spoilt > "work/impact-survey.tmp/$place/core/lib"
done
expect 0 $flags --new new --resume <<'END'
4 packages: 1 skipped, 3 unchanged

Skipped
  docs (build)

Unchanged
  app
  core
  first
END
