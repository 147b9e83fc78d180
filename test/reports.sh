#!/bin/sh
# Runs whole surveys with real files and builders, and compares their reports.
set -eu
top=$PWD

# Begins a case in a folder of its own, with these packages. Its builder is sh, so the files `build`
# and `test` are the two stages.
begin() {
  echo "$1"
  cd "$(mktemp -d "$top/case.XXXXXX")"
  echo "{\"packages\": [$2]}" > packages.json
  echo "exit 0" > test
}

# Expects this exit code, and the report on standard input.
expect() {
  cat > expected
  code=0
  "$PROGRAM" packages.json --builder sh --old old --new new --work work --disk 1M \
    > report 2> log || code=$?
  diff expected report || { cat log; exit 1; }
  [ "$code" = "$1" ] || { echo "expected exit code $1, but got $code"; exit 1; }
  [ -z "$(ls -A work)" ] || { echo "files were left in the work folder"; exit 1; }
}

begin "a compiler that's killed below its builder is exhausted" \
  '{"name": "big"}, {"name": "crashes"}, {"name": "huge"},
  {"name": "app", "dependencies": ["huge"]}'
cat > build <<'END'
[ "$SURVEY_COMPILER" = new ] || exit 0
case $1 in
  big) [ "$SURVEY_ROOM" -ge 200000 ] || { sh -c 'kill -9 $$'; exit $?; } ;;
  huge) echo "survey-error: too big"; exit 137 ;;
  crashes) exit 139 ;;
esac
END
expect 1 <<'END'
4 packages: 1 regression, 1 blocked, 1 out of room, 1 unchanged

Regressions
  1. crashes (build, blocks 0)

Regressions by error
  exit code 139
    crashes (build, blocks 0)

Blocked
  app: by huge (out of room)

Out of room
  huge (build, blocks 1)

Unchanged
  big
END

begin "a builder names its errors" \
  '{"name": "caddy"}, {"name": "etcd"}, {"name": "hugo"}, {"name": "maven"}, {"name": "nano"},
  {"name": "quiet"}'
cat > build <<'END'
[ "$1" = quiet ] && { echo "survey-error: nothing"; exit 0; }
[ "$SURVEY_COMPILER" = old ] || { cat "out/$1"; exit 2; }
END
mkdir out
cat > out/caddy <<'END'
./n.go:3:11: undefined: bar
make: *** [Makefile:2: all] Error 1
survey-error: ./n.go:3:11: undefined: bar
END
printf '%s\n' 'survey-error: first guess' \
  'make: *** [Makefile:2: all] Error 1' \
  'survey-error:   cmd/main.go:80:2:  undefined: bar' \
  'survey-error: ' > out/etcd
cat > out/hugo <<'END'
survey-error: ./n.go:3:11: undefined: baz
error: the build failed
END
cat > out/maven <<'END'
src/A.java:3: error: cannot find symbol
survey-error: warning: Foo is gone:
cleaning up
END
cat > out/nano <<'END'
survey-error:
make: *** [Makefile:2: all] Error 1
END
expect 1 <<'END'
6 packages: 5 regressions, 1 unchanged

Regressions
  1. caddy (build, blocks 0)
  2. etcd (build, blocks 0)
  3. hugo (build, blocks 0)
  4. maven (build, blocks 0)
  5. nano (build, blocks 0)

Regressions by error
  undefined: bar
    caddy (build, blocks 0)
    etcd (build, blocks 0)
  make: *** [<path>: all] Error 1
    nano (build, blocks 0)
  undefined: baz
    hugo (build, blocks 0)
  warning: Foo is gone:
    maven (build, blocks 0)

Unchanged
  quiet
END

begin "a build that replaces its products folder has failed" \
  '{"name": "filed"}, {"name": "linked"}, {"name": "fails"},
  {"name": "app", "dependencies": ["linked"]}, {"name": "watch"}'
cat > build <<'END'
[ "$SURVEY_COMPILER" = new ] || exit 0
case $1 in
  filed) rmdir "$SURVEY_PRODUCTS"; echo x > "$SURVEY_PRODUCTS" ;;
  fails) rmdir "$SURVEY_PRODUCTS"; echo x > "$SURVEY_PRODUCTS"; echo "error: its own"; exit 1 ;;
  linked)
    [ -f outside/keep ] || { echo "error: lost a file"; exit 1; }
    rmdir "$SURVEY_PRODUCTS"; ln -s "$PWD/outside" "$SURVEY_PRODUCTS" ;;
esac
END
mkdir outside
echo mine > outside/keep
expect 1 <<'END'
5 packages: 3 regressions, 1 blocked, 1 unchanged

Regressions
  1. linked (build, blocks 1)
  2. fails (build, blocks 0)
  3. filed (build, blocks 0)

Regressions by error
  products folder replaced
    filed (build, blocks 0)
    linked (build, blocks 1)
  error: its own
    fails (build, blocks 0)

Blocked
  app: by linked (regression)

Unchanged
  watch
END
