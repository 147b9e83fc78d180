13 packages: 3 regressions, 1 fix, 1 old failure, 4 blocked, 1 out of room, 1 flaky, 2 unchanged

Regressions
  1. parser (build, blocks 3)
  2. getopts (build, blocks 1)
  3. floats (test, blocks 0)

Regressions by error
  error: implicit declaration of 'gets'
    getopts (build, blocks 1)
    parser (build, blocks 3)
  round_half failed at <path>
    floats (test, blocks 0)

Fixes
  error: unknown attribute 'vector'
    simd (build)

Old failures
  error: <path>: no such file
    gopher (build, blocks 1)

Blocked
  gopher-client: by gopher (old failure)
  markdown: by parser (regression)
  site-maker: by getopts (regression), parser (regression)
  yaml: by parser (regression)

Out of room
  browser (build)

Flaky
  sockets

Unchanged
  core
  graphics
