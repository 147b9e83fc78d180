#!/bin/sh
# Pauses and resumes surveys with real files and builders. The builders fail any run that's done
# twice.
set -eu
. "$(dirname "$0")/helpers.sh"

# flags_with OLD NEW
# Prints the usual arguments, with one change.
flags_with() { echo "$flags" | sed "s/$1/$2/"; }

newer=$(flags_with "--new new" "--new newer")

begin "a repeat outlasts a pause, some refusals and a change of order" \
  '{"name": "core"},
  {"name": "parser", "dependencies": ["core"]},
  {"name": "app", "dependencies": ["parser"]}'
cat > reversed.json <<'END'
{"packages": [{"name": "app", "dependencies": ["parser"]},
  {"name": "parser", "dependencies": ["core"]},
  {"name": "core"}]}
END
cat > build <<'END'
mkdir "ran.$1.$0.$SURVEY_COMPILER.$SURVEY_ATTEMPT" || { echo "survey-error: run twice"; exit 1; }
if [ "$1" = core ]; then head -c 3000 /dev/zero > "$SURVEY_PRODUCTS/core.a"; exit; fi
[ -s "$SURVEY_PRODUCTS/../core/core.a" ] || { echo "survey-error: core.a is missing"; exit 1; }
[ "$SURVEY_COMPILER" = old ] || { echo "parse.c:7:1: error: bad token on attempt $SURVEY_ATTEMPT"; exit 1; }
END
cat > test <<'END'
mkdir "ran.$1.$0.$SURVEY_COMPILER.$SURVEY_ATTEMPT" || { echo "survey-error: run twice"; exit 1; }
END
expect 4 $flags --runs 7 <<'END'
3 packages: 1 unchanged, 2 unfinished

Unchanged
  core

Unfinished
  app
  parser
END
expect_refusal --restart $flags
expect_refusal --new $newer --resume
expect_refusal --disk $(flags_with 1M 5K) --resume
expect 1 reversed.json --builder sh --old old --new new --work work --disk 2M \
  --resume --runs 1 --jobs 2 <<'END'
3 packages: 1 regression, 1 blocked, 1 unchanged

Regressions
  1. parser (build, blocks 1)

Regressions by error
  error: bad token on attempt 3
    parser (build, blocks 1)

Blocked
  app: by parser (regression)

Unchanged
  core
END

begin "rooms go on doubling, and a restart discards the survey" \
  '{"name": "zlib"},
  {"name": "png", "dependencies": ["zlib"]},
  {"name": "viewer", "dependencies": ["png"]}'
cat > build <<'END'
mkdir "ran.$1.$0.$SURVEY_COMPILER.$SURVEY_ATTEMPT.$SURVEY_ROOM" || { echo "survey-error: run twice"; exit 1; }
if [ "$1" = png ] && [ "$SURVEY_ROOM" -lt 4096 ]; then exit 75; fi
[ -z "$2" ] || [ -s "$SURVEY_PRODUCTS/../$2/lib.a" ] || { echo "survey-error: lib.a is missing"; exit 1; }
echo made > "$SURVEY_PRODUCTS/lib.a"
END
cat > test <<'END'
mkdir "ran.$1.$0.$SURVEY_COMPILER.$SURVEY_ATTEMPT.$SURVEY_ROOM" || { echo "survey-error: run twice"; exit 1; }
rm "$SURVEY_PRODUCTS/lib.a" || exit 1
if [ "$1.$SURVEY_COMPILER" = zlib.new ]; then echo "error: wrong checksum"; exit 1; fi
END
expect 4 $flags --room 1K --resume --runs 9 <<'END'
3 packages: 1 regression, 2 unfinished

Regressions
  1. zlib (test, blocks 0)

Regressions by error
  error: wrong checksum
    zlib (test, blocks 0)

Unfinished
  png
  viewer
END
expect 4 $flags --room 1K --resume --runs 5 <<'END'
3 packages: 1 regression, 1 unchanged, 1 unfinished

Regressions
  1. zlib (test, blocks 0)

Regressions by error
  error: wrong checksum
    zlib (test, blocks 0)

Unchanged
  png

Unfinished
  viewer
END
expect 4 $newer --restart --runs 0 <<'END'
3 packages: 3 unfinished

Unfinished
  png
  viewer
  zlib
END

begin "a work folder that has moved, or has lost products, is refused until it's mended" \
  '{"name": "core"}, {"name": "app", "dependencies": ["core"]}'
echo 'mkdir "ran.$1.$SURVEY_COMPILER"' > build
survey $flags --resume --runs 4
expect_code 4
mv work elsewhere
expect_refusal "has moved" $(flags_with "--work work" "--work elsewhere") --resume
mv elsewhere work
mv work/*/products/new/core core
expect_refusal "products of core" $flags --resume
mv core work/*/products/new

# The folder outlasts a report that can't be written.
code=0
"$PROGRAM" $flags --resume > /dev/full 2> log || code=$?
expect_code 2
ln -s work link
expect 0 $(flags_with "--work work" "--work link") --resume --runs 0 <<'END'
2 packages: 2 unchanged

Unchanged
  app
  core
END

begin "a survey with runs and a skip is kept, and no run sees a build that its record lacks" \
  '{"name": "first"},
  {"name": "core", "dependencies": ["first"]},
  {"name": "app", "dependencies": ["core"]},
  {"name": "docs"}'
cat > build <<'END'
if grep -rqs spoilt work; then echo "error: a lost build is still on disk"; exit 1; fi
[ $1 = core ] && echo good > "$SURVEY_PRODUCTS/lib"
if [ $1 = app ] && ! grep -q good "$SURVEY_PRODUCTS/../core/lib"; then echo "error: bad library"; exit 1; fi
exit 0
END
expect 4 $flags --jobs 1 --skip docs --runs 4 <<'END'
4 packages: 1 skipped, 1 unchanged, 2 unfinished

Skipped
  docs (build)

Unchanged
  first

Unfinished
  app
  core
END
expect_refusal --resume $flags --jobs 1
expect_refusal --new $newer --jobs 1 --resume
for place in saved/new products/new products/old; do
  mkdir -p "work/impact-survey.tmp/$place/core"
  echo spoilt > "work/impact-survey.tmp/$place/core/lib"
done
expect 0 $flags --jobs 1 --resume <<'END'
4 packages: 1 skipped, 3 unchanged

Skipped
  docs (build)

Unchanged
  app
  core
  first
END
