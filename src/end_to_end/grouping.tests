// How the errors of real tools are grouped in the report.
import exec { Script }
import server/scenarios { run_command }
import ../main { command, with_tool }

with scenarios

// A package whose builder prints `output` and fails at one stage, with one compiler or both.
data Failure {
  package: Text,
  stage: Text = "build",
  compilers: Compilers = :new_only,
  output: Text,
}

type Compilers = old_only | new_only | both

// Surveys the packages that fail, and any others that `more` lists. Each survey here has a
// regression.
fn expect_report(failures: [Failure], report: Str, more: Str = "") {
  with_tool(() => {
    for failure in failures {
      failing = Script { code: 1, steps: [:stdout(failure.output)] }
      run: List<Text> = [failure.stage, failure.package]
      Exec.register("make-it", failing, run)

      // With one job, the old compiler goes first and the new one second.
      if failure.compilers is :old_only { Exec.register_once("make-it", failing, run) }
      if failure.compilers is not :both { Exec.register_once("make-it", Script {}, run) }
    }

    packages = failures.map(failure => `{"name": "` + failure.package + `"}`).join(", ")
    scenarios.write_file("packages.json", `{"packages": [` + packages + more + "]}")
    result = run_command("{command} --jobs 1")
    expect result.stdout == "{report}\n"
    expect result.exit_code == 1
  })
}

test "the line of a Makefile doesn't split a group" {
  failures = [
    Failure {
      package: "grep",
      stage: "test",
      output: "./run-tests\nmake: *** [Makefile:12: check] Error 1\n",
    },
    Failure {
      package: "sed",
      stage: "test",
      output: "./run-tests\nmake: *** [Makefile:40: check] Error 1\n",
    },
    Failure {
      package: "tar",
      stage: "test",
      output: "make: *** [tests/Makefile:7: check] Error 1\n",
    },
  ]

  report = """
    3 packages: 3 regressions

    Regressions
      1. grep (test, blocks 0)
      2. sed (test, blocks 0)
      3. tar (test, blocks 0)

    Regressions by error
      make: *** [<path>: check] Error 1
        grep (test, blocks 0)
        sed (test, blocks 0)
        tar (test, blocks 0)
    """
  expect_report(failures, report)
}

test "the line of a script or of standard input doesn't split a group" {
  failures = [
    Failure { package: "bc", output: "configure:4312: error: expected ';'\n" },
    Failure { package: "ed", output: "<stdin>:3:5: error: expected ';'\n" },
    Failure { package: "m4", output: "src/a.c:9:1: error: expected ';'\n" },
    Failure {
      package: "nano",
      compilers: :both,
      output: "Makefile:12: *** missing separator.  Stop.\n",
    },
    Failure {
      package: "zip",
      compilers: :both,
      output: "GNUmakefile:99: *** missing separator.  Stop.\n",
    },
  ]

  report = """
    6 packages: 3 regressions, 2 old failures, 1 blocked

    Regressions
      1. m4 (build, blocks 1)
      2. bc (build, blocks 0)
      3. ed (build, blocks 0)

    Regressions by error
      error: expected ';'
        bc (build, blocks 0)
        ed (build, blocks 0)
        m4 (build, blocks 1)

    Old failures
      *** missing separator. Stop.
        nano (build)
        zip (build)

    Blocked
      bison: by m4 (regression)
    """
  expect_report(failures, report, more: `, {"name": "bison", "dependencies": ["m4"]}`)
}

test "positions in brackets don't split a group of regressions or of fixes" {
  failures = [
    Failure { package: "ant", output: "[ERROR] /src/ant/A.java:[12,5] cannot find symbol\n" },
    Failure { package: "ivy", output: "[ERROR] /src/ivy/B.java:[40,19] cannot find symbol\n" },
    Failure {
      package: "lens",
      compilers: :old_only,
      output: "src/A.hs:(12,1)-(14,20): error: missing patterns\n",
    },
    Failure {
      package: "text",
      compilers: :old_only,
      output: "B.hs:(1,1)-(4,2): error: missing patterns\n",
    },
  ]

  report = """
    4 packages: 2 regressions, 2 fixes

    Regressions
      1. ant (build, blocks 0)
      2. ivy (build, blocks 0)

    Regressions by error
      [ERROR] <path> cannot find symbol
        ant (build, blocks 0)
        ivy (build, blocks 0)

    Fixes
      error: missing patterns
        lens (build)
        text (build)
    """
  expect_report(failures, report)
}

test "numbers that aren't positions are kept, and a linker's warning isn't the error" {
  failures = [
    Failure {
      package: "curl",
      stage: "test",
      output: "error:14090086:SSL routines:certificate verify failed\n",
    },
    Failure { package: "ntp", stage: "test", output: "error: due at 12:30:45: too late\n" },
    Failure { package: "wget", stage: "test", output: "error: no answer from localhost:8080\n" },
    Failure {
      package: "xz",
      output: "ld: warning: undefined reference to `weak'\n"
        + "a.c:1:1: error: expected ';'\n"
        + "b.c:(.text+0x5): undefined reference to `gets'\n"
        + "collect2: error: ld returned 1 exit status\n",
    },
  ]

  report = """
    4 packages: 4 regressions

    Regressions
      1. curl (test, blocks 0)
      2. ntp (test, blocks 0)
      3. wget (test, blocks 0)
      4. xz (build, blocks 0)

    Regressions by error
      error: due at 12:30:45: too late
        ntp (test, blocks 0)
      error: expected ';'
        xz (build, blocks 0)
      error: no answer from localhost:8080
        wget (test, blocks 0)
      error:14090086:SSL routines:certificate verify failed
        curl (test, blocks 0)
    """
  expect_report(failures, report)
}

test "link failures are grouped by their symbols" {
  failures = [
    Failure {
      package: "cpio",
      output: "/usr/bin/ld: /tmp/ccA1.o:(.bss+0x0): multiple definition of `verbose'; "
        + "/tmp/ccB2.o:(.bss+0x0): first defined here\n"
        + "collect2: error: ld returned 1 exit status\n",
    },
    Failure {
      package: "mutt",
      output: "/usr/bin/ld: send.o:(.data+0x1c): multiple definition of `verbose'; "
        + "main.o:(.bss+0x40): first defined here\n"
        + "collect2: error: ld returned 1 exit status\n"
        + "make: *** [Makefile:31: mutt] Error 1\n",
    },
    Failure {
      package: "rcs",
      output: "/usr/bin/ld: /tmp/ccC3.o: in function `main':\n"
        + "m.c:(.text+0x5): undefined reference to `gets'\n"
        + "collect2: error: ld returned 1 exit status\n",
    },
    Failure {
      package: "uucp",
      output: "/usr/bin/ld: io.c:(.text+0x9f): undefined reference to `gets'\n"
        + "io.c:(.text+0xb0): undefined reference to `stime'\n"
        + "collect2: error: ld returned 1 exit status\n",
    },
    Failure {
      package: "xdate",
      output: "d.c:(.text+0x21): undefined reference to `stime'\n"
        + "collect2: error: ld returned 1 exit status\n",
    },
  ]

  report = """
    5 packages: 5 regressions

    Regressions
      1. cpio (build, blocks 0)
      2. mutt (build, blocks 0)
      3. rcs (build, blocks 0)
      4. uucp (build, blocks 0)
      5. xdate (build, blocks 0)

    Regressions by error
      multiple definition of `verbose'; <path>: first defined here
        cpio (build, blocks 0)
        mutt (build, blocks 0)
      undefined reference to `gets'
        rcs (build, blocks 0)
        uucp (build, blocks 0)
      undefined reference to `stime'
        xdate (build, blocks 0)
    """
  expect_report(failures, report)
}

test "panics are grouped by their messages" {
  failures = [
    Failure {
      package: "bytes",
      stage: "test",
      output: "running 1 test\n\n"
        + "thread 'parse' (26863) panicked at src/lib.rs:10:5:\n"
        + "attempt to add with overflow\n"
        + "note: run again for a backtrace\n\n"
        + "test result: FAILED. 0 passed; 1 failed\n",
    },
    Failure {
      package: "rand",
      stage: "test",
      output: "thread 'tests::wide' (301) panicked at tests/wide.rs:88:13:\n"
        + "attempt to add with overflow\n",
    },
    Failure {
      package: "time",
      stage: "test",
      output: "thread 'parse' (26863) panicked at src/lib.rs:10:5:\n"
        + "attempt to divide by zero\n",
    },
  ]

  report = """
    3 packages: 3 regressions

    Regressions
      1. bytes (test, blocks 0)
      2. rand (test, blocks 0)
      3. time (test, blocks 0)

    Regressions by error
      panicked at <path>: attempt to add with overflow
        bytes (test, blocks 0)
        rand (test, blocks 0)
      panicked at <path>: attempt to divide by zero
        time (test, blocks 0)
    """
  expect_report(failures, report)
}

test "a message on the line after its diagnostic is kept" {
  failures = [
    Failure {
      package: "aeson",
      output: "src/A.hs:12:5: error:\n"
        + "    Variable not in scope: foldl1\n"
        + "    Perhaps you meant foldl\n",
    },
    Failure {
      package: "mtl",
      output: "src/B.hs:3:1: error: \n\n    Could not load src/C.hs:\n    it is hidden\n",
    },
    Failure { package: "stm", output: "src/D.hs:3:1: error:\n\n" },
  ]

  report = """
    3 packages: 3 regressions

    Regressions
      1. aeson (build, blocks 0)
      2. mtl (build, blocks 0)
      3. stm (build, blocks 0)

    Regressions by error
      error:
        stm (build, blocks 0)
      error: Could not load <path>:
        mtl (build, blocks 0)
      error: Variable not in scope: foldl1
        aeson (build, blocks 0)
    """
  expect_report(failures, report)
}
