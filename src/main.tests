// These tests run the real main on a simulated machine, with scripts for builders.
import exec { Script }
import server/scenarios { CommandResult, run_command, start_command }

const listing = `{"packages": [{"name": "app", "dependencies": ["lib"]}, {"name": "lib"}]}`
const command = "packages.json --builder make-it --old cc-1 --new cc-2 --work work --disk 16M"

with scenarios

fn with_tool(scene: fn()) {
  scenarios.run(main, autostart: false, files: [("packages.json", listing)], () => {
    Exec.register("make-it", Script { steps: [:sleep(5s)] })
    scene()
  })
}

fn variable(start: exec.Start, name: Str) -> Text {
  setting = start.settings.first_where(each => each.name == name) else panic("it isn't set")
  "{setting.value}"
}

test "the builder is told what to do" {
  with_tool(() => {
    result = run_command("{command} --jobs 1")
    expect result.exit_code == 0
    expect result.stdout == "2 packages: 2 unchanged\n\nUnchanged\n  app\n  lib\n"
    expect Exec.calls.map(call => call[1..].join(" ")).join(", ")
      == "build lib, build lib, test lib, test lib, "
        + "build app lib, build app lib, test app lib, test app lib"

    start = Exec.start_settings[1]
    expect variable(Exec.start_settings[0], "SURVEY_COMPILER") == "cc-1"
    expect variable(start, "SURVEY_COMPILER") == "cc-2"
    expect variable(start, "SURVEY_ROOM") == "{4 << 20}"
      and variable(start, "SURVEY_ATTEMPT") == "1"
    expect variable(start, "SURVEY_PRODUCTS").ends_with("/work/impact-survey.tmp/products/new/lib")
    expect variable(start, "SURVEY_SCRATCH").ends_with("/work/impact-survey.tmp/scratch/new/lib")
  })
}

test "a regression is repeated, blocks its dependent, and exits with 1" {
  with_tool(() => {
    Exec.register("make-it", Script { code: 1, steps: [:stdout("src/a.c:3: error: no\n")] })
    Exec.register_once("make-it", Script {})
    result = run_command("{command} --jobs 1 --repeats 3")
    expect result.exit_code == 1 and Exec.calls.size == 5
    expect result.stdout.contains("1. lib (build, blocks 1)\n")
    expect result.stdout.contains("\n  error: no\n") and result.stdout.contains("app: by lib")
    expect result.stderr.contains("lib: build with new failed: error: no")
  })
}

test "a package that never has enough room exits with 3" {
  with_tool(() => {
    Exec.register("make-it", Script { code: 75 }, ["lib"])
    result = run_command(command)
    expect result.exit_code == 3
    expect result.stdout.starts_with("2 packages: 1 blocked, 1 out of room\n")
  })
}

test "a run that hangs is stopped, and counts as a failure" {
  with_tool(() => {
    Exec.register("make-it", Script { steps: [:sleep(24h)], ignores_signals: true }, [
      "test", "app",
    ])
    result = run_command("{command} --timeout 10s")
    expect result.exit_code == 0
      and result.stdout.contains("Old failures\n  timed out\n    app (test)\n")
  })
}

test "trouble exits with 2, and prints no report" {
  with_tool(() => {
    scenarios.write_file("cycle.json", `{"packages": [{"name": "a", "dependencies": ["a"]}]}`)
    expect run_command(command.replace("packages.json", "cycle.json")) == CommandResult {
      exit_code: 2,
      stderr: "impact-survey: cycle.json: the dependencies form a cycle: a -> a\n",
    }

    expect run_command(command.replace("packages.json", "none"))
      == CommandResult { exit_code: 2, stderr: "impact-survey: \"none\": no such file or folder\n" }

    for option in ["--repeats 0", "--jobs 0", "--room 0", "--timeout 0s"] {
      result = run_command("{command} {option}")
      expect result.exit_code == 2 and result.stdout == "" and Exec.calls.is_empty()
    }

    Exec.register("make-it", Script { runnable: false })
    expect run_command(command) == CommandResult {
      exit_code: 2,
      stderr: "impact-survey: the builder can't be run: it isn't a program\n",
    }
  })
}

test "a second survey in the same folder is refused, and the first goes on" {
  with_tool(() => {
    first = start_command(command)
    scenarios.wait(1s)
    expect run_command(command)
      == CommandResult { exit_code: 2, stderr: "impact-survey: another survey is using work\n" }
    expect first.wait_for_exit(1m) == 0
  })
}

test "a signal stops the builders and removes their folders" {
  with_tool(() => {
    process = start_command(command)
    scenarios.wait(1s)
    scenarios.write_file("work/impact-survey.tmp/products/old/lib/out", "x")
    process.signal(:term)
    expect process.wait_for_exit(1m) == 128 + 15
    expect Exec.calls.size == 2 and Exec.signals.has(:term)
    expect scenarios.read_file("work/impact-survey.tmp/products/old/lib/out") is none
  })
}
