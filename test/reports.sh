#!/bin/sh
# Runs whole surveys with real files and builders, and compares their reports.
set -eu
. "$(dirname "$0")/helpers.sh"

begin "a compiler that's killed below its builder is exhausted" \
  '{"name": "big"}, {"name": "crashes"}, {"name": "huge"},
  {"name": "app", "dependencies": ["huge"]}'
cat > build <<'END'
[ "$SURVEY_COMPILER" = new ] || exit 0
case $1 in
  big) [ "$SURVEY_ROOM" -ge 200000 ] || { sh -c 'kill -9 $$'; exit $?; } ;;
  huge) echo "survey-error: too big"; exit 137 ;;
  crashes) exit 139 ;;
esac
END
expect 1 $flags <<'END'
4 packages: 1 regression, 1 blocked, 1 out of room, 1 unchanged

Regressions
  1. crashes (build, blocks 0)

Regressions by error
  exit code 139
    crashes (build, blocks 0)

Blocked
  app: by huge (out of room)

Out of room
  huge (build, blocks 1)

Unchanged
  big
END

begin "a builder names its errors" \
  '{"name": "caddy"}, {"name": "etcd"}, {"name": "hugo"}, {"name": "maven"}, {"name": "nano"},
  {"name": "quiet"}'
cat > build <<'END'
[ "$1" = quiet ] && { echo "survey-error: nothing"; exit 0; }
[ "$SURVEY_COMPILER" = old ] || { cat "out/$1"; exit 2; }
END
mkdir out
cat > out/caddy <<'END'
./n.go:3:11: undefined: bar
make: *** [Makefile:2: all] Error 1
survey-error: ./n.go:3:11: undefined: bar
END
printf '%s\n' 'survey-error: first guess' \
  'make: *** [Makefile:2: all] Error 1' \
  'survey-error:   cmd/main.go:80:2:  undefined: bar' \
  'survey-error: ' > out/etcd
cat > out/hugo <<'END'
survey-error: ./n.go:3:11: undefined: baz
error: the build failed
END
cat > out/maven <<'END'
src/A.java:3: error: cannot find symbol
survey-error: warning: Foo is gone:
cleaning up
END
cat > out/nano <<'END'
survey-error:
make: *** [Makefile:2: all] Error 1
END
expect 1 $flags <<'END'
6 packages: 5 regressions, 1 unchanged

Regressions
  1. caddy (build, blocks 0)
  2. etcd (build, blocks 0)
  3. hugo (build, blocks 0)
  4. maven (build, blocks 0)
  5. nano (build, blocks 0)

Regressions by error
  undefined: bar
    caddy (build, blocks 0)
    etcd (build, blocks 0)
  make: *** [<path>: all] Error 1
    nano (build, blocks 0)
  undefined: baz
    hugo (build, blocks 0)
  warning: Foo is gone:
    maven (build, blocks 0)

Unchanged
  quiet
END

begin "a build that replaces its products folder has failed" \
  '{"name": "filed"}, {"name": "linked"}, {"name": "fails"},
  {"name": "app", "dependencies": ["linked"]}, {"name": "watch"}'
cat > build <<'END'
[ "$SURVEY_COMPILER" = new ] || exit 0
case $1 in
  filed) rmdir "$SURVEY_PRODUCTS"; echo x > "$SURVEY_PRODUCTS" ;;
  fails) rmdir "$SURVEY_PRODUCTS"; echo x > "$SURVEY_PRODUCTS"; echo "error: its own"; exit 1 ;;
  linked)
    [ -f outside/keep ] || { echo "error: lost a file"; exit 1; }
    rmdir "$SURVEY_PRODUCTS"; ln -s "$PWD/outside" "$SURVEY_PRODUCTS" ;;
esac
END
mkdir outside
echo mine > outside/keep
expect 1 $flags <<'END'
5 packages: 3 regressions, 1 blocked, 1 unchanged

Regressions
  1. linked (build, blocks 1)
  2. fails (build, blocks 0)
  3. filed (build, blocks 0)

Regressions by error
  products folder replaced
    filed (build, blocks 0)
    linked (build, blocks 1)
  error: its own
    fails (build, blocks 0)

Blocked
  app: by linked (regression)

Unchanged
  watch
END

begin "tests may remove their products, and even the folder" \
  '{"name": "lib"}, {"name": "zlib"}, {"name": "app", "dependencies": ["lib", "zlib"]}'
cat > build <<'END'
cd "$SURVEY_PRODUCTS"
case $1 in
  app) sleep 0.5; cat ../lib/lib.a ../zlib/zlib.a > app || exit 1 ;;
  *) echo "$1" > "$1.a" ;;
esac
END
cat > test <<'END'
case $1.$SURVEY_COMPILER in
  lib.new) rm "$SURVEY_PRODUCTS/lib.a" ;;
  zlib.old) rm -r "$SURVEY_PRODUCTS"; echo gone > "$SURVEY_PRODUCTS" ;;
esac
END
expect 0 $flags <<'END'
3 packages: 3 unchanged

Unchanged
  app
  lib
  zlib
END

begin "runs wait for all the tests below them, and see nothing that those added" \
  '{"name": "lib"}, {"name": "mid", "dependencies": ["lib"]},
  {"name": "app", "dependencies": ["mid"]}'
cat > build <<'END'
echo "$1" > "$SURVEY_PRODUCTS/$1.a"
[ "$1" = lib ] && exit 0
[ -f tested.old.1 ] && [ -f tested.new.3 ] || { echo "error: started early"; exit 1; }
[ "$(ls -A "$SURVEY_PRODUCTS/../lib")" = lib.a ] || { echo "error: linked a mock"; exit 1; }
END
cat > test <<'END'
[ "$1" = lib ] || exit 0
echo mock > "$SURVEY_PRODUCTS/mock.a"
sleep 0.3
touch "tested.$SURVEY_COMPILER.$SURVEY_ATTEMPT"
[ "$SURVEY_COMPILER" = old ] || { echo "error: wrong sum"; exit 1; }
END
expect 1 $flags <<'END'
3 packages: 1 regression, 2 unchanged

Regressions
  1. lib (test, blocks 0)

Regressions by error
  error: wrong sum
    lib (test, blocks 0)

Unchanged
  app
  mid
END

begin "a repeat and a dependent find what the build left, at the same path" \
  '{"name": "db"}, {"name": "cli", "dependencies": ["db"]}'
cat > build <<'END'
[ "$1" = cli ] && { sh ./check "$SURVEY_PRODUCTS/../db"; exit; }
cd "$SURVEY_PRODUCTS"
echo "$SURVEY_PRODUCTS" > prefix
echo clean > state
mkdir empty
echo x > a.o; touch -t 200201010000 a.o
echo x > z.c; touch -t 200101010000 z.c
echo x > run; chmod 755 run
ln -s a.o link
END
cat > test <<'END'
[ "$1" = db ] || exit 0
[ "$(cat "$SURVEY_PRODUCTS/prefix")" = "$SURVEY_PRODUCTS" ] || { echo "error: moved"; exit 1; }
sh ./check "$SURVEY_PRODUCTS" || exit 1
cd "$SURVEY_PRODUCTS"
echo dirty > state; rmdir empty; touch z.c; chmod 644 run; rm link; ln -s z.c link
[ "$SURVEY_COMPILER.$SURVEY_ATTEMPT" != new.1 ] || { echo "error: bad luck"; exit 1; }
END
cat > check <<'END'
cd "$1"
[ "$(cat state)" = clean ] && [ -d empty ] && [ a.o -nt z.c ] && [ -x run ] && [ "$(readlink link)" = a.o ] && exit 0
echo "error: stale products"
exit 1
END
expect 0 $flags <<'END'
2 packages: 1 flaky, 1 unchanged

Flaky
  db

Unchanged
  cli
END

begin "tests that outgrow their room are exhausted, and block nobody" \
  '{"name": "chatty"}, {"name": "endless"},
  {"name": "app", "dependencies": ["chatty", "endless"]}'
cat > build <<'END'
cd "$SURVEY_PRODUCTS"
echo built > log
[ "$1" != app ] || { cmp log ../chatty/log && cmp log ../endless/log; }
END
cat > test <<'END'
cd "$SURVEY_PRODUCTS"
[ "$(wc -c < log)" -eq 6 ] || { echo "error: stale log"; exit 1; }
case $1 in
  chatty) head -c 100000 /dev/zero >> log ;;
  endless) head -c 2000000 /dev/zero >> log ;;
esac
END
expect 3 $flags <<'END'
3 packages: 1 out of room, 2 unchanged

Out of room
  endless (test)

Unchanged
  app
  chatty
END

begin "tests are out of room if the saved copy doesn't fit beside them" \
  '{"name": "large"}, {"name": "app", "dependencies": ["large"]}'
cat > build <<'END'
case $1 in
  large) head -c 400000 /dev/urandom > "$SURVEY_PRODUCTS/large.a" ;;
  app) [ "$(wc -c < "$SURVEY_PRODUCTS/../large/large.a")" -eq 400000 ] ;;
esac
END
expect 3 $flags <<'END'
2 packages: 1 out of room, 1 unchanged

Out of room
  large (test)

Unchanged
  app
END

begin "a copy has odd names and links as they were, and its hard links lead nowhere else" \
  '{"name": "lib"}, {"name": "mid", "dependencies": ["lib"]},
  {"name": "app", "dependencies": ["mid"]}'
cat > build <<'END'
set -e
top=$PWD
cd "$SURVEY_PRODUCTS"
case $1 in
  lib) echo built > lib.a ;;
  mid)
    ln ../lib/lib.a borrowed; ln borrowed twin; mkfifo pipe
    ln -s "$top/outside" absolute; ln -s ./../../../x roundabout; ln -s "$(printf '\377')" odd
    echo x > "$(printf 'a\377\nb')"; echo x > "$(printf '%0255d' 0)"
    sh "$top/picture" > "$top/built.$SURVEY_COMPILER" ;;
  app)
    [ "$(cat ../lib/lib.a)" = built ]
    cd ../mid; sh "$top/picture" | cmp - "$top/built.$SURVEY_COMPILER" ;;
esac
END
cat > test <<'END'
set -e
[ "$1" = mid ] || exit 0
top=$PWD
cd "$SURVEY_PRODUCTS"
sh "$top/picture" | cmp - "$top/built.$SURVEY_COMPILER"
[ borrowed -ef twin ]
echo spoiled > borrowed; chmod 600 pipe
cd ..; rm -r mid; ln -s "$top/outside" mid
END
cat > picture <<'END'
for name in *; do stat -c '%N %F %a %s %y' "$name"; done
END
mkdir outside
echo mine > outside/keep
expect 0 $flags <<'END'
3 packages: 3 unchanged

Unchanged
  app
  lib
  mid
END
[ "$(cat outside/keep)" = mine ] || { echo "a link was followed"; exit 1; }

begin "a disk quota is a lack of room, and no other quota is" \
  '{"name": "large"}, {"name": "huge"}, {"name": "app", "dependencies": ["huge"]},
  {"name": "chatty"}, {"name": "client"}'
cat > build <<'END'
[ $SURVEY_COMPILER = old ] && exit 0
case $1 in
  large) [ $SURVEY_ROOM -ge 200000 ] && exit 0; echo "cc: error: Disk quota exceeded";;
  huge) echo "ld: final link failed: DISK QUOTA EXCEEDED";;
  chatty) echo "Disk quota exceeded"; exit 0;;
  client) echo "error: API quota exceeded";;
esac
exit 1
END
expect 1 $flags <<'END'
5 packages: 1 regression, 1 blocked, 1 out of room, 2 unchanged

Regressions
  1. client (build, blocks 0)

Regressions by error
  error: API quota exceeded
    client (build, blocks 0)

Blocked
  app: by huge (out of room)

Out of room
  huge (build, blocks 1)

Unchanged
  chatty
  large
END

begin "a blocked package is counted once for each cause, and names them all" \
  '{"name": "viewer", "dependencies": ["png", "tiff", "font"]},
  {"name": "png", "dependencies": ["zlib"]}, {"name": "tiff", "dependencies": ["zlib"]},
  {"name": "zlib"}, {"name": "font"},
  {"name": "printer", "dependencies": ["lpr", "ink", "font"]}, {"name": "ink"}, {"name": "lpr"}'
cat > build <<'END'
case $1.$SURVEY_COMPILER in
  zlib.new | font.new | ink.old | lpr.*) echo "error: $SURVEY_COMPILER says no"; exit 1 ;;
esac
END
expect 1 $flags <<'END'
8 packages: 2 regressions, 1 fix, 1 old failure, 4 blocked

Regressions
  1. zlib (build, blocks 3)
  2. font (build, blocks 2)

Regressions by error
  error: new says no
    font (build, blocks 2)
    zlib (build, blocks 3)

Fixes
  error: old says no
    ink (build, blocks 1)

Old failures
  error: old says no
    lpr (build, blocks 1)

Blocked
  png: by zlib (regression)
  printer: by font (regression), ink (fix), lpr (old failure)
  tiff: by zlib (regression)
  viewer: by font (regression), zlib (regression)
END

begin "tests are repeated as often as --repeats says, unless both compilers failed" \
  '{"name": "late"}, {"name": "never"}, {"name": "both"}'
cat > test <<'END'
case $1.$SURVEY_COMPILER.$SURVEY_ATTEMPT in
  late.new.[123] | never.new.* | both.*.1) echo "error: attempt $SURVEY_ATTEMPT"; exit 1 ;;
esac
END
expect 1 $flags --repeats 3 <<'END'
3 packages: 1 regression, 1 old failure, 1 flaky

Regressions
  1. never (test, blocks 0)

Regressions by error
  error: attempt 4
    never (test, blocks 0)

Old failures
  error: attempt 1
    both (test)

Flaky
  late
END

begin "a room doubles from the package's own, and running out uses no attempt" \
  '{"name": "plain"}, {"name": "own", "room": "3K"}'
cat > build <<'END'
[ $SURVEY_COMPILER = old ] && exit 0
[ $SURVEY_ROOM -ge 10000 ] || exit 75
echo "error: $SURVEY_ROOM bytes on attempt $SURVEY_ATTEMPT"
exit 1
END
expect 1 $flags <<'END'
2 packages: 2 regressions

Regressions
  1. own (build, blocks 0)
  2. plain (build, blocks 0)

Regressions by error
  error: 12288 bytes on attempt 3
    own (build, blocks 0)
  error: 65536 bytes on attempt 3
    plain (build, blocks 0)
END

begin "a builder that alone gets a signal has failed, unless that's SIGKILL" \
  '{"name": "term"}, {"name": "shell"}, {"name": "memory"}'
cat > build <<'END'
[ $SURVEY_COMPILER = old ] && exit 0
case $1 in
  term) kill -TERM $$ ;;
  shell) exit 130 ;;
  memory) kill -KILL $$ ;;
esac
END
expect 1 $flags --repeats 1 <<'END'
3 packages: 2 regressions, 1 out of room

Regressions
  1. shell (build, blocks 0)
  2. term (build, blocks 0)

Regressions by error
  exit code 130
    shell (build, blocks 0)
  killed by signal 15
    term (build, blocks 0)

Out of room
  memory (build)
END

begin "a list with a cycle is refused" \
  '{"name": "app", "dependencies": ["a"]}, {"name": "a", "dependencies": ["b"]},
  {"name": "b", "dependencies": ["a"]}'
expect_refusal cycle $flags
