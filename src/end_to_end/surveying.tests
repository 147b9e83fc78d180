// A survey from start to end: what its builder is told, its exit codes, and what it refuses.
import exec { Script }
import server/scenarios { CommandResult, run_command, start_command }
import ../main { command, variable, with_tool }

with scenarios

test "the builder is told what to do" {
  with_tool(() => {
    result = run_command("{command} --jobs 1")
    expect result.exit_code == 0
    expect result.stdout == "2 packages: 2 unchanged\n\nUnchanged\n  app\n  lib\n"
    expect Exec.calls.map(call => call[1..].join(" ")).join(", ")
      == "build lib, build lib, test lib, test lib, "
        + "build app lib, build app lib, test app lib, test app lib"

    start = Exec.start_settings[1]
    expect variable(Exec.start_settings[0], "SURVEY_COMPILER") == "cc-1"
    expect variable(start, "SURVEY_COMPILER") == "cc-2"
    expect variable(start, "SURVEY_ROOM") == "{4 << 20}"
      and variable(start, "SURVEY_ATTEMPT") == "1"
    expect variable(start, "SURVEY_PRODUCTS").ends_with("/work/impact-survey.tmp/products/new/lib")
    expect variable(start, "SURVEY_SCRATCH").ends_with("/work/impact-survey.tmp/scratch/new/lib")
  })
}

test "a regression is repeated, blocks its dependent, and exits with 1" {
  with_tool(() => {
    Exec.register("make-it", Script { code: 1, steps: [:stdout("src/a.c:3: error: no\n")] })
    Exec.register_once("make-it", Script {})
    result = run_command("{command} --jobs 1 --repeats 3")
    expect result.exit_code == 1 and Exec.calls.size == 5
    expect result.stdout.contains("1. lib (build, blocks 1)\n")
    expect result.stdout.contains("\n  error: no\n") and result.stdout.contains("app: by lib")
    expect result.stderr.contains("lib: build with new failed: error: no")
  })
}

test "a package that never has enough room exits with 3" {
  with_tool(() => {
    Exec.register("make-it", Script { code: 75 }, ["lib"])
    result = run_command(command)
    expect result.exit_code == 3
    expect result.stdout.starts_with("2 packages: 1 blocked, 1 out of room\n")
  })
}

test "a build that's over a disk quota gets more room, but one that's over another has failed" {
  with_tool(() => {
    (output, exit_code, summary) = each(
      ("cc: error: Disk quota exceeded\n", 3, "1 blocked, 1 out of room"),
      ("ld: final link failed: DISK QUOTA EXCEEDED\n", 3, "1 blocked, 1 out of room"),
      ("error: API quota exceeded\n", 1, "1 regression, 1 blocked"),
    )
    Exec.register("make-it", Script { code: 1, steps: [:stdout(output)] })
    Exec.register_once("make-it", Script { steps: [:stdout(output)] })
    result = run_command("{command} --jobs 1")
    expect result.exit_code == exit_code and result.stdout.starts_with("2 packages: {summary}\n")
    expect result.stderr.starts_with("lib: build with old passed\n")
  })
}

test "trouble exits with 2, and prints no report" {
  with_tool(() => {
    scenarios.write_file("cycle.json", `{"packages": [{"name": "a", "dependencies": ["a"]}]}`)
    expect run_command(command.replace("packages.json", "cycle.json")) == CommandResult {
      exit_code: 2,
      stderr: "impact-survey: cycle.json: the dependencies form a cycle: a -> a\n",
    }

    expect run_command(command.replace("packages.json", "none"))
      == CommandResult { exit_code: 2, stderr: "impact-survey: \"none\": no such file or folder\n" }

    for option in ["--repeats 0", "--jobs 0", "--room 0", "--timeout 0s", "--runs -1"] {
      result = run_command("{command} {option}")
      expect result.exit_code == 2 and result.stdout == "" and Exec.calls.is_empty()
    }

    Exec.register("make-it", Script { runnable: false })
    expect run_command(command) == CommandResult {
      exit_code: 2,
      stderr: "impact-survey: the builder can't be run: it isn't a program\n",
    }
  })
}

test "more jobs than could ever be counted are refused" {
  with_tool(() => {
    result = run_command("{command} --jobs 9223372036854775807")
    expect result.exit_code == 2 and result.stderr.starts_with("impact-survey: --jobs ")
  })
}

test "names that differ only in case are refused just where they would share a folder" {
  with_tool(() => {
    scenarios.write_file("packages.json", `{"packages": [{"name": "Foo"}, {"name": "foo"}]}`)
    expect run_command(command).stdout.starts_with("2 packages: 2 unchanged\n")

    scenarios.main_host().edit_disk(disk => { disk.ignores_case = true })
    expect run_command(command) == CommandResult {
      exit_code: 2,
      stderr: "impact-survey: the work folder's disk can't tell foo from another package's name\n",
    }
  })
}

test "a second survey in the same folder is refused, and the first goes on" {
  with_tool(() => {
    first = start_command(command)
    scenarios.wait(1s)
    expect run_command(command)
      == CommandResult { exit_code: 2, stderr: "impact-survey: another survey is using work\n" }
    expect first.wait_for_exit(1m) == 0
  })
}
