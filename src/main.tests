// These tests run the real main on a simulated machine, with scripts for builders.
import exec { Script }
import unix
import server/scenarios { CommandResult, run_command, start_command }

const listing = `{"packages": [{"name": "app", "dependencies": ["lib"]}, {"name": "lib"}]}`
const command = "packages.json --builder make-it --old cc-1 --new cc-2 --work work --disk 16M"

with scenarios

fn with_tool(scene: fn()) {
  scenarios.run(main, autostart: false, files: [("packages.json", listing)], () => {
    Exec.register("make-it", Script { steps: [:sleep(5s)] })
    scene()
  })
}

fn variable(start: exec.Start, name: Str) -> Text {
  setting = start.settings.first_where(each => each.name == name) else panic("it isn't set")
  "{setting.value}"
}

test "the builder is told what to do" {
  with_tool(() => {
    result = run_command("{command} --jobs 1")
    expect result.exit_code == 0
    expect result.stdout == "2 packages: 2 unchanged\n\nUnchanged\n  app\n  lib\n"
    expect Exec.calls.map(call => call[1..].join(" ")).join(", ")
      == "build lib, build lib, test lib, test lib, "
        + "build app lib, build app lib, test app lib, test app lib"

    start = Exec.start_settings[1]
    expect variable(Exec.start_settings[0], "SURVEY_COMPILER") == "cc-1"
    expect variable(start, "SURVEY_COMPILER") == "cc-2"
    expect variable(start, "SURVEY_ROOM") == "{4 << 20}"
      and variable(start, "SURVEY_ATTEMPT") == "1"
    expect variable(start, "SURVEY_PRODUCTS").ends_with("/work/impact-survey.tmp/products/new/lib")
    expect variable(start, "SURVEY_SCRATCH").ends_with("/work/impact-survey.tmp/scratch/new/lib")
  })
}

test "a regression is repeated, blocks its dependent, and exits with 1" {
  with_tool(() => {
    Exec.register("make-it", Script { code: 1, steps: [:stdout("src/a.c:3: error: no\n")] })
    Exec.register_once("make-it", Script {})
    result = run_command("{command} --jobs 1 --repeats 3")
    expect result.exit_code == 1 and Exec.calls.size == 5
    expect result.stdout.contains("1. lib (build, blocks 1)\n")
    expect result.stdout.contains("\n  error: no\n") and result.stdout.contains("app: by lib")
    expect result.stderr.contains("lib: build with new failed: error: no")
  })
}

test "a package that never has enough room exits with 3" {
  with_tool(() => {
    Exec.register("make-it", Script { code: 75 }, ["lib"])
    result = run_command(command)
    expect result.exit_code == 3
    expect result.stdout.starts_with("2 packages: 1 blocked, 1 out of room\n")
  })
}

test "a build that's over a disk quota gets more room, but one that's over another has failed" {
  with_tool(() => {
    (output, exit_code, summary) = each(
      ("cc: error: Disk quota exceeded\n", 3, "1 blocked, 1 out of room"),
      ("ld: final link failed: DISK QUOTA EXCEEDED\n", 3, "1 blocked, 1 out of room"),
      ("error: API quota exceeded\n", 1, "1 regression, 1 blocked"),
    )
    Exec.register("make-it", Script { code: 1, steps: [:stdout(output)] })
    Exec.register_once("make-it", Script { steps: [:stdout(output)] })
    result = run_command("{command} --jobs 1")
    expect result.exit_code == exit_code and result.stdout.starts_with("2 packages: {summary}\n")
    expect result.stderr.starts_with("lib: build with old passed\n")
  })
}

test "a run that hangs is stopped, and counts as a failure" {
  with_tool(() => {
    Exec.register("make-it", Script { steps: [:sleep(24h)], ignores_signals: true }, [
      "test", "app",
    ])
    result = run_command("{command} --timeout 10s")
    expect result.exit_code == 0
      and result.stdout.contains("Old failures\n  timed out\n    app (test)\n")
  })
}

type Pause = Int where 1 <= it <= 300
type Length = blink | moment | long | overnight

table time_of(length: Length) -> Duration {
  :blink     => 15ms
  :moment    => 400ms
  :long      => 11s
  :overnight => 9h
}

// Each suspension begins so many milliseconds after the last one ended.
type Suspensions = List<(Pause, Length)> where it.size <= 25

test "a run times out just when it outlasts its limit by more than the survey was suspended" (
  suspensions: Suspensions,
  is_too_slow: Bool,
) {
  with_tool(() => {
    var run_time = if is_too_slow { 10.5s } else { 9.5s }
    for (_, length) in suspensions { run_time += time_of(length) }
    Exec.register("make-it", Script { steps: [:sleep(run_time)] })

    process = start_command("{command} --timeout 10s --runs 2")
    while Exec.calls.size < 2 { scenarios.wait(1ms) }
    for (pause, length) in suspensions {
      scenarios.wait(pause * 1ms)
      process.signal(:stop)
      scenarios.wait(time_of(length))
      process.signal(:cont)
    }

    expect process.wait_for_exit(1m) is not none
    ending = if is_too_slow { "failed: timed out" } else { "passed" }
    expect process.stderr().lines().sorted()
      == ["lib: build with new {ending}", "lib: build with old {ending}"]
  })
}

test "time doesn't count towards a timeout while any of the survey's trackers is suspended" {
  with_tool(() => {
    state = each("T", "S", "Z")
    (run_time, is_too_slow) = each((29.5s, state != "T"), (30.5s, true))
    Exec.register("make-it", Script { steps: [:sleep(run_time)] })
    scenarios.write_file("/proc/thread-self/children", "7 8 9 ")
    scenarios.write_file("/proc/8/stat", "8 (a) T b) S 1")
    process = start_command("{command} --timeout 10s --runs 2")
    scenarios.wait(1s)
    scenarios.write_file("/proc/9/stat", "9 (stet-exec) {state} 1")
    scenarios.wait(20s)
    scenarios.write_file("/proc/9/stat", "9 (stet-exec) S 1")
    expect process.wait_for_exit(1m) is not none
    expect process.stderr().count(if is_too_slow { "timed out" } else { "passed" }) == 2
  })
}

test "a run's room is still watched after the survey was held up while it looked" {
  with_tool(() => {
    Exec.register("make-it", Script { steps: [:sleep(24h)] })
    process = start_command("{command} --room 4 --runs 1")
    scenarios.wait(each(500ms, 3500ms))
    scenarios.set_disk_fault(:stalled("{folder}/scratch/old/lib"))
    scenarios.wait(each(1m, 10m))
    scenarios.set_disk_fault(:ok)
    scenarios.wait(5s)
    scenarios.write_file("{folder}/scratch/old/lib/junk", "too much")
    expect process.wait_for_exit(5s) == 4
    expect process.stderr() == "lib: build with old ran out of its 4 B\n"
  })
}

test "trouble exits with 2, and prints no report" {
  with_tool(() => {
    scenarios.write_file("cycle.json", `{"packages": [{"name": "a", "dependencies": ["a"]}]}`)
    expect run_command(command.replace("packages.json", "cycle.json")) == CommandResult {
      exit_code: 2,
      stderr: "impact-survey: cycle.json: the dependencies form a cycle: a -> a\n",
    }

    expect run_command(command.replace("packages.json", "none"))
      == CommandResult { exit_code: 2, stderr: "impact-survey: \"none\": no such file or folder\n" }

    for option in ["--repeats 0", "--jobs 0", "--room 0", "--timeout 0s", "--runs -1"] {
      result = run_command("{command} {option}")
      expect result.exit_code == 2 and result.stdout == "" and Exec.calls.is_empty()
    }

    Exec.register("make-it", Script { runnable: false })
    expect run_command(command) == CommandResult {
      exit_code: 2,
      stderr: "impact-survey: the builder can't be run: it isn't a program\n",
    }
  })
}

test "more jobs than could ever be counted are refused" {
  with_tool(() => {
    result = run_command("{command} --jobs 9223372036854775807")
    expect result.exit_code == 2 and result.stderr.starts_with("impact-survey: --jobs ")
  })
}

test "names that differ only in case are refused just where they would share a folder" {
  with_tool(() => {
    scenarios.write_file("packages.json", `{"packages": [{"name": "Foo"}, {"name": "foo"}]}`)
    expect run_command(command).stdout.starts_with("2 packages: 2 unchanged\n")

    scenarios.main_host().edit_disk(disk => { disk.ignores_case = true })
    expect run_command(command) == CommandResult {
      exit_code: 2,
      stderr: "impact-survey: the work folder's disk can't tell foo from another package's name\n",
    }
  })
}

test "a second survey in the same folder is refused, and the first goes on" {
  with_tool(() => {
    first = start_command(command)
    scenarios.wait(1s)
    expect run_command(command)
      == CommandResult { exit_code: 2, stderr: "impact-survey: another survey is using work\n" }
    expect first.wait_for_exit(1m) == 0
  })
}

test "a signal stops the builders and removes their folders" {
  with_tool(() => {
    process = start_command(command)
    scenarios.wait(1s)
    scenarios.write_file("work/impact-survey.tmp/products/old/lib/out", "x")
    process.signal(:term)
    expect process.wait_for_exit(1m) == 128 + 15
    expect Exec.calls.size == 2 and Exec.signals.has(:term)
    expect scenarios.read_file("work/impact-survey.tmp/products/old/lib/out") is none
  })
}

const unchanged = "2 packages: 2 unchanged\n\nUnchanged\n  app\n  lib\n"
const folder = "work/impact-survey.tmp"
const record_file = "work/impact-survey.tmp/record"
const library = "work/impact-survey.tmp/products/new/lib/out"

// Leaves a survey in which lib has built, and its tests were cut short. The new compiler's products
// have 5 bytes.
fn stop_in_tests(signal: unix.SignalKind) {
  process = start_command(command)
  scenarios.wait(1s)
  scenarios.write_file(library, "built")
  scenarios.wait(6s)
  scenarios.write_file(library, "spoiled")
  scenarios.write_file("{folder}/scratch/new/lib/junk", "x")
  process.signal(signal)
  expect process.wait_for_exit(1m) is not none and process.stdout() == ""
  expect Exec.calls.size == 4
}

fn has_folder() -> Bool {
  scenarios.main_host().edit_disk(disk => disk.is_folder(folder))
}

// Expects the survey that `stop_in_tests` left to end, without building lib again.
fn expect_resumable(arguments: Str = command) {
  process = start_command("{arguments} --resume")
  scenarios.wait(1s)
  expect scenarios.read_file(library) == "built"
  expect scenarios.read_file("{folder}/scratch/new/lib/junk") is none
  expect process.wait_for_exit(1m) == 0 and process.stdout() == unchanged
  expect Exec.calls.size == 4 + 6 and not has_folder()
}

fn expect_refusal(arguments: Str, message: Str) {
  expect run_command(arguments)
    == CommandResult { exit_code: 2, stderr: "impact-survey: {message}\n" }
  expect Exec.calls.size == 4
}

test "a survey is resumed after a signal or a kill, and its tests find what the build left" {
  with_tool(() => {
    stop_in_tests(each(unix.SignalKind.int, :term, :hup, :kill))
    expect_resumable()
  })
}

test "a signal leaves only the record and the products that are still needed" {
  with_tool(() => {
    stop_in_tests(:term)
    files = scenarios.main_host().edit_disk(disk => disk.files.keys())
    expect files.sorted() == ["packages.json", library, record_file]
  })
}

test "a survey pauses with 4 whatever it has found, and no run is done twice" {
  with_tool(() => {
    scenarios.write_file("packages.json", `{"packages": [{"name": "bad"}, {"name": "lib"}]}`)
    Exec.register("make-it", Script { code: 1 }, ["bad"])
    Exec.register_once("make-it", Script {}, ["bad"])
    paused = run_command("{command} --jobs 1 --runs 5")
    expect paused.exit_code == 4 and Exec.calls.size == 5
    expect paused.stdout.starts_with("2 packages: 1 regression, 1 unfinished\n")
    expect paused.stdout.ends_with("\nUnfinished\n  lib\n")
    expect run_command("{command} --resume --runs 0")
      == CommandResult { exit_code: 4, stdout: paused.stdout }

    expect run_command("{command} --resume --runs 3").exit_code == 1
    expect Exec.calls.size == 8 and not has_folder()
  })
}

test "a pause before any run leaves nothing behind" {
  with_tool(() => {
    expect run_command("{command} --runs 0") == CommandResult {
      exit_code: 4,
      stdout: "2 packages: 2 unfinished\n\nUnfinished\n  app\n  lib\n",
    }

    expect Exec.calls.is_empty() and not has_folder()
  })
}

test "a package that was given up stays out of room, though the disk grows" {
  with_tool(() => {
    scenarios.write_file("packages.json", `{"packages": [{"name": "big"}, {"name": "huge"}]}`)
    Exec.register("make-it", Script { code: 75 })
    expect run_command("{command} --room 16M --runs 1").exit_code == 4
    process = start_command("{command} --room 16M --resume", has_piped_output: true)
    process.close_output()
    expect process.wait_for_exit(1m) is not none

    result = run_command("{command.replace("16M", "1G")} --resume")
    expect result.exit_code == 3 and result.stdout.starts_with("2 packages: 2 out of room\n")
    expect Exec.calls.size == 2
  })
}

test "a run counts for nothing if its builder got the signal just before the survey did" {
  with_tool(() => {
    (code, gap) =
      each((143, 900ms), (130, 900ms), (129, 900ms), (137, 150ms), (1, 150ms), (0, 150ms))
    Exec.register_once("make-it", Script { code, steps: [:sleep(5s)] }, ["build", "app"])
    process = start_command("{command} --jobs 1")
    while Exec.calls.size < 5 { scenarios.wait(20ms) }
    scenarios.wait(5s + gap)
    process.signal(:term)
    expect process.wait_for_exit(1m) == 143 and not process.stderr().contains("app: ")

    expect run_command("{command} --jobs 1 --resume").stdout == unchanged
    expect Exec.calls.size == 9 and Exec.calls[5] == Exec.calls[4]
    for name in ["SURVEY_COMPILER", "SURVEY_ATTEMPT", "SURVEY_ROOM"] {
      expect variable(Exec.start_settings[5], name) == variable(Exec.start_settings[4], name)
    }
  })
}

test "a builder that alone gets a signal has failed" {
  with_tool(() => {
    Exec.register("make-it", Script { code: 143 })
    expect run_command(command).stdout.contains("Old failures\n  exit code 143\n")
  })
}

test "after a kill or a failing disk anywhere in a command, a resume gives the same report" {
  set_time_limit(120s)
  with_tool(() => {
    Exec.register("make-it", Script {})
    option = each("--resume", "--restart")
    expect run_command("{command} --runs 7").exit_code == 4
    _ = simulate(only: [:crash, :error], () => run_command("{command} {option}"))
    result = run_command("{command} --resume")
    expect result.exit_code == 0 and result.stdout == unchanged and not has_folder()
  })
}

test "a survey that trouble stopped is resumed" {
  with_tool(() => {
    Exec.register_once("make-it", Script { runnable: false }, ["build", "app"])
    expect run_command("{command} --jobs 1").exit_code == 2
    result = run_command("{command} --resume")
    expect result.stdout == unchanged and not result.stderr.contains("lib: ")
  })
}

test "a survey in which no run has ended counts as none" {
  with_tool(() => {
    process = start_command(command)
    scenarios.wait(1s)
    process.signal(each(unix.SignalKind.term, :kill))
    expect process.wait_for_exit(1m) is not none
    other = command.replace("cc-2", "cc-3")
    expect run_command(other + each("", " --resume", " --restart")).stdout == unchanged
  })
}

test "the limits and the list's rooms and order may change" {
  with_tool(() => {
    stop_in_tests(:kill)
    scenarios.write_file(
      "other.json",
      `{"packages": [{"name": "lib", "room": "1"}, {"name": "app", "dependencies": ["lib", "lib"]}]}`,
    )
    other = command.replace("packages.json", "other.json").replace("16M", "1K")
    expect_resumable("{other.replace("work work", "work ./work/")} --jobs 2 --room 2 --timeout 60m")
  })
}

test "a refusal says why, runs nothing, and leaves the survey resumable" {
  with_tool(() => {
    stop_in_tests(each(unix.SignalKind.term, :kill))
    expect_refusal(command, "the work folder has an unfinished survey: give --resume or --restart")

    both = run_command("{command} --resume --restart")
    expect both.exit_code == 2 and both.stderr.contains("--resume or --restart, but not both")

    scenarios.write_file("more.json", listing.replace(`"lib"}`, `"lib"}, {"name": "x"}`))
    scenarios.write_file("unlinked.json", listing.replace(`["lib"]`, "[]"))
    changes = [
      ("cc-1", "cc-0", `--old was "cc-1"`),
      ("cc-2", "cc-3", `--new was "cc-2"`),
      ("make-it", "make-do", `--builder was "make-it"`),
      ("16M", "16M --repeats 3", "--repeats was 2"),
      ("16M", "16M --timeout 2h", "--timeout was 3600s"),
      ("16M", "4", "the kept products take 5 bytes, which is more than --disk"),
      ("packages.json", "more.json", "the packages or their dependencies differ"),
      ("packages.json", "unlinked.json", "the packages or their dependencies differ"),
    ]
    for (was, now, why) in changes {
      expect_refusal("{command.replace(was, now)} --resume", "can't resume: {why}")
    }

    expect_resumable()
  })
}

test "a survey isn't resumed with too little of its products, or with a damaged record" {
  with_tool(() => {
    stop_in_tests(:term)
    scenarios.write_file(library, "less")
    expect_refusal(
      "{command} --resume",
      "can't resume: the products of lib are gone, or smaller than its build left them",
    )
    scenarios.write_file(library, "built")

    intact = scenarios.read_file(record_file) else panic("runs have ended")
    scenarios.write_file(record_file, each(intact.replace("old", "new"), intact + "junk\n", ""))
    expect_refusal("{command} --resume", "the survey's record is damaged")
    expect_refusal(command, "the work folder has an unfinished survey: give --resume or --restart")
    scenarios.write_file(record_file, intact)
    expect_resumable()
  })
}

test "a resume does again the runs that the record has lost, and doesn't see what they left" {
  with_tool(() => {
    stop_in_tests(:kill)
    scenarios.write_file("{folder}/saved/new/lib/out", each("built", "\0\0\0\0\0", ""))

    // Only the old compiler's build is left.
    lines = (scenarios.read_file(record_file) else panic("runs have ended")).lines()
    expect lines.size == 3 and lines[1].contains(`"old"`)
    scenarios.write_file(record_file, "{lines[0]}\n{lines[1]}\n")

    process = start_command("{command} --resume")
    scenarios.wait(1s)
    files = scenarios.main_host().edit_disk(disk => disk.files.keys())
    expect files.sorted() == ["packages.json", record_file]
    expect process.wait_for_exit(1m) == 0 and process.stdout() == unchanged
    expect Exec.calls.size == 4 + 7
  })
}

test "a restart discards whatever is there" {
  with_tool(() => {
    stop_in_tests(:kill)
    if each(true, false) { scenarios.write_file(record_file, "junk") }
    process = start_command("{command.replace("cc-2", "cc-3")} --restart")
    scenarios.wait(1s)
    expect scenarios.read_file(library) is none
    expect process.wait_for_exit(1m) == 0 and Exec.calls.size == 4 + 8 and not has_folder()
  })
}

test "a restart that's refused discards nothing" {
  with_tool(() => {
    stop_in_tests(:kill)
    scenarios.write_file("cases.json", `{"packages": [{"name": "Foo"}, {"name": "foo"}]}`)
    scenarios.main_host().edit_disk(disk => { disk.ignores_case = true })
    expect_refusal(
      "{command.replace("packages.json", "cases.json")} --restart",
      "the work folder's disk can't tell foo from another package's name",
    )
    expect_resumable()
  })
}

test "a report that couldn't be written is given by a resume, with no more runs" {
  with_tool(() => {
    process = start_command(command, has_piped_output: true)
    process.close_output()
    expect process.wait_for_exit(1m) is some(code) and code != 0
    expect run_command("{command} --resume") == CommandResult { stdout: unchanged }
    expect Exec.calls.size == 8 and not has_folder()
  })
}

const app_skipped =
  "2 packages: 1 skipped, 1 unchanged\n\nSkipped\n  app (build)\n\nUnchanged\n  lib\n"

test "tests that a stop cut short are skipped, and the dependent finds what the build left" {
  with_tool(() => {
    stop_in_tests(each(unix.SignalKind.term, :kill))
    process = start_command("{command} --resume --skip lib")
    scenarios.wait(1s)
    expect scenarios.read_file(library) == "built"
    expect process.wait_for_exit(1m) == 0 and not has_folder()
    expect process.stdout()
      == "2 packages: 1 skipped, 1 unchanged\n\nSkipped\n  lib (test)\n\nUnchanged\n  app\n"
    expect Exec.calls[4..].map(call => call[2]) == ["app", "app", "app", "app"]
  })
}

test "a package that has been skipped stays so, whether or not it's named again" {
  with_tool(() => {
    expect run_command("{command} --skip app --runs 2").stdout
      == "2 packages: 1 skipped, 1 unfinished\n\nSkipped\n  app (build)\n\nUnfinished\n  lib\n"
    result = run_command("{command} --resume" + each("", " --skip app"))
    expect result.exit_code == 0 and result.stdout == app_skipped and Exec.calls.size == 4
  })
}

test "a package that may yet be blocked is unfinished, and is only skipped if it's named again" {
  with_tool(() => {
    paused = run_command("{command} --skip app --runs 1")
    expect paused.exit_code == 4 and paused.stdout.starts_with("2 packages: 2 unfinished\n")
    (option, report) = each((" --skip app", app_skipped), ("", unchanged))
    expect run_command("{command} --resume{option}").stdout == report
  })
}

test "skips before any run are kept by a resume, and stand in the way of no other survey" {
  with_tool(() => {
    scenarios.write_file("packages.json", listing.replace(`["lib"]`, "[]"))
    expect run_command("{command} --skip app --runs 0").exit_code == 4
    (next, report) = each(
      ("{command} --resume", app_skipped),
      (command, unchanged),
      ("{command.replace("cc-2", "cc-3")} --resume", unchanged),
    )
    expect run_command(next).stdout == report and not has_folder()
  })
}

test "a survey with both a run and a skip is kept, whichever came first" {
  with_tool(() => {
    scenarios.write_file("packages.json", listing.replace(`["lib"]`, "[]"))
    expect run_command("{command} --jobs 1 {each("--skip app --runs 0", "--runs 1")}").exit_code
      == 4
    runs = 2 - Exec.calls.size
    expect run_command("{command} --resume --skip app --runs {runs}").exit_code == 4
    recorded = scenarios.read_file(record_file)

    for other in [command, "{command.replace("cc-2", "cc-3")} --resume"] {
      result = run_command(other)
      expect result.exit_code == 2 and result.stdout == "" and Exec.calls.size == 2
      expect scenarios.read_file(record_file) == recorded
    }

    expect run_command("{command} --resume").stdout == app_skipped
  })
}

test "a skip is refused if its name isn't listed, and the survey stays resumable" {
  with_tool(() => {
    stop_in_tests(:kill)
    expect_refusal(
      "{command} {each("--resume", "--restart")} --skip lib --skip App",
      `can't skip "App": it isn't listed`,
    )
    expect_resumable()
  })
}

test "a package with a verdict of its own can't be skipped, but a blocked one can be named" {
  with_tool(() => {
    scenarios.write_file("packages.json", listing.replace(`"lib"}`, `"lib"}, {"name": "x"}`))
    Exec.register("make-it", Script { code: 1 }, ["build", "lib"])
    Exec.register_once("make-it", Script {}, ["build", "lib"])
    paused = run_command("{command} --jobs 1 --runs 4")
    expect paused.stdout.starts_with("3 packages: 1 regression, 1 blocked, 1 unfinished\n")
    expect_refusal(
      "{command} --resume --skip x --skip lib",
      "can't skip lib: it already has a verdict",
    )
    expect run_command("{command} --resume --skip app --runs 0")
      == CommandResult { exit_code: 4, stdout: paused.stdout }
  })
}

test "after a kill or a failing disk anywhere in a skip, a resume gives the same report" {
  set_time_limit(120s)
  with_tool(() => {
    Exec.register("make-it", Script {})
    expect run_command("{command} --runs 5").exit_code == 4
    skipping = "{command} --resume --skip app"
    _ = simulate(only: [:crash, :error], () => run_command(skipping))
    result = run_command(skipping)
    expect result.exit_code == 0 and result.stdout == app_skipped and not has_folder()
    expect Exec.calls[5..].all(call => call[2] == "lib")
  })
}

// A package whose builder prints `output` and fails at one stage, with one compiler or both.
data Failure {
  package: Text,
  stage: Text = "build",
  compilers: Compilers = :new_only,
  output: Text,
}

type Compilers = old_only | new_only | both

// Surveys the packages that fail, and any others that `more` lists. Each survey here has a
// regression.
fn expect_report(failures: [Failure], report: Str, more: Str = "") {
  with_tool(() => {
    for failure in failures {
      failing = Script { code: 1, steps: [:stdout(failure.output)] }
      run: List<Text> = [failure.stage, failure.package]
      Exec.register("make-it", failing, run)

      // With one job, the old compiler goes first and the new one second.
      if failure.compilers is :old_only { Exec.register_once("make-it", failing, run) }
      if failure.compilers is not :both { Exec.register_once("make-it", Script {}, run) }
    }

    packages = failures.map(failure => `{"name": "` + failure.package + `"}`).join(", ")
    scenarios.write_file("packages.json", `{"packages": [` + packages + more + "]}")
    result = run_command("{command} --jobs 1")
    expect result.stdout == "{report}\n"
    expect result.exit_code == 1
  })
}

test "the line of a Makefile doesn't split a group" {
  failures = [
    Failure {
      package: "grep",
      stage: "test",
      output: "./run-tests\nmake: *** [Makefile:12: check] Error 1\n",
    },
    Failure {
      package: "sed",
      stage: "test",
      output: "./run-tests\nmake: *** [Makefile:40: check] Error 1\n",
    },
    Failure {
      package: "tar",
      stage: "test",
      output: "make: *** [tests/Makefile:7: check] Error 1\n",
    },
  ]

  report = """
    3 packages: 3 regressions

    Regressions
      1. grep (test, blocks 0)
      2. sed (test, blocks 0)
      3. tar (test, blocks 0)

    Regressions by error
      make: *** [<path>: check] Error 1
        grep (test, blocks 0)
        sed (test, blocks 0)
        tar (test, blocks 0)
    """
  expect_report(failures, report)
}

test "the line of a script or of standard input doesn't split a group" {
  failures = [
    Failure { package: "bc", output: "configure:4312: error: expected ';'\n" },
    Failure { package: "ed", output: "<stdin>:3:5: error: expected ';'\n" },
    Failure { package: "m4", output: "src/a.c:9:1: error: expected ';'\n" },
    Failure {
      package: "nano",
      compilers: :both,
      output: "Makefile:12: *** missing separator.  Stop.\n",
    },
    Failure {
      package: "zip",
      compilers: :both,
      output: "GNUmakefile:99: *** missing separator.  Stop.\n",
    },
  ]

  report = """
    6 packages: 3 regressions, 2 old failures, 1 blocked

    Regressions
      1. m4 (build, blocks 1)
      2. bc (build, blocks 0)
      3. ed (build, blocks 0)

    Regressions by error
      error: expected ';'
        bc (build, blocks 0)
        ed (build, blocks 0)
        m4 (build, blocks 1)

    Old failures
      *** missing separator. Stop.
        nano (build)
        zip (build)

    Blocked
      bison: by m4 (regression)
    """
  expect_report(failures, report, more: `, {"name": "bison", "dependencies": ["m4"]}`)
}

test "positions in brackets don't split a group of regressions or of fixes" {
  failures = [
    Failure { package: "ant", output: "[ERROR] /src/ant/A.java:[12,5] cannot find symbol\n" },
    Failure { package: "ivy", output: "[ERROR] /src/ivy/B.java:[40,19] cannot find symbol\n" },
    Failure {
      package: "lens",
      compilers: :old_only,
      output: "src/A.hs:(12,1)-(14,20): error: missing patterns\n",
    },
    Failure {
      package: "text",
      compilers: :old_only,
      output: "B.hs:(1,1)-(4,2): error: missing patterns\n",
    },
  ]

  report = """
    4 packages: 2 regressions, 2 fixes

    Regressions
      1. ant (build, blocks 0)
      2. ivy (build, blocks 0)

    Regressions by error
      [ERROR] <path> cannot find symbol
        ant (build, blocks 0)
        ivy (build, blocks 0)

    Fixes
      error: missing patterns
        lens (build)
        text (build)
    """
  expect_report(failures, report)
}

test "numbers that aren't positions are kept, and a linker's warning isn't the error" {
  failures = [
    Failure {
      package: "curl",
      stage: "test",
      output: "error:14090086:SSL routines:certificate verify failed\n",
    },
    Failure { package: "ntp", stage: "test", output: "error: due at 12:30:45: too late\n" },
    Failure { package: "wget", stage: "test", output: "error: no answer from localhost:8080\n" },
    Failure {
      package: "xz",
      output: "ld: warning: undefined reference to `weak'\n"
        + "a.c:1:1: error: expected ';'\n"
        + "b.c:(.text+0x5): undefined reference to `gets'\n"
        + "collect2: error: ld returned 1 exit status\n",
    },
  ]

  report = """
    4 packages: 4 regressions

    Regressions
      1. curl (test, blocks 0)
      2. ntp (test, blocks 0)
      3. wget (test, blocks 0)
      4. xz (build, blocks 0)

    Regressions by error
      error: due at 12:30:45: too late
        ntp (test, blocks 0)
      error: expected ';'
        xz (build, blocks 0)
      error: no answer from localhost:8080
        wget (test, blocks 0)
      error:14090086:SSL routines:certificate verify failed
        curl (test, blocks 0)
    """
  expect_report(failures, report)
}

test "link failures are grouped by their symbols" {
  failures = [
    Failure {
      package: "cpio",
      output: "/usr/bin/ld: /tmp/ccA1.o:(.bss+0x0): multiple definition of `verbose'; "
        + "/tmp/ccB2.o:(.bss+0x0): first defined here\n"
        + "collect2: error: ld returned 1 exit status\n",
    },
    Failure {
      package: "mutt",
      output: "/usr/bin/ld: send.o:(.data+0x1c): multiple definition of `verbose'; "
        + "main.o:(.bss+0x40): first defined here\n"
        + "collect2: error: ld returned 1 exit status\n"
        + "make: *** [Makefile:31: mutt] Error 1\n",
    },
    Failure {
      package: "rcs",
      output: "/usr/bin/ld: /tmp/ccC3.o: in function `main':\n"
        + "m.c:(.text+0x5): undefined reference to `gets'\n"
        + "collect2: error: ld returned 1 exit status\n",
    },
    Failure {
      package: "uucp",
      output: "/usr/bin/ld: io.c:(.text+0x9f): undefined reference to `gets'\n"
        + "io.c:(.text+0xb0): undefined reference to `stime'\n"
        + "collect2: error: ld returned 1 exit status\n",
    },
    Failure {
      package: "xdate",
      output: "d.c:(.text+0x21): undefined reference to `stime'\n"
        + "collect2: error: ld returned 1 exit status\n",
    },
  ]

  report = """
    5 packages: 5 regressions

    Regressions
      1. cpio (build, blocks 0)
      2. mutt (build, blocks 0)
      3. rcs (build, blocks 0)
      4. uucp (build, blocks 0)
      5. xdate (build, blocks 0)

    Regressions by error
      multiple definition of `verbose'; <path>: first defined here
        cpio (build, blocks 0)
        mutt (build, blocks 0)
      undefined reference to `gets'
        rcs (build, blocks 0)
        uucp (build, blocks 0)
      undefined reference to `stime'
        xdate (build, blocks 0)
    """
  expect_report(failures, report)
}

test "panics are grouped by their messages" {
  failures = [
    Failure {
      package: "bytes",
      stage: "test",
      output: "running 1 test\n\n"
        + "thread 'parse' (26863) panicked at src/lib.rs:10:5:\n"
        + "attempt to add with overflow\n"
        + "note: run again for a backtrace\n\n"
        + "test result: FAILED. 0 passed; 1 failed\n",
    },
    Failure {
      package: "rand",
      stage: "test",
      output: "thread 'tests::wide' (301) panicked at tests/wide.rs:88:13:\n"
        + "attempt to add with overflow\n",
    },
    Failure {
      package: "time",
      stage: "test",
      output: "thread 'parse' (26863) panicked at src/lib.rs:10:5:\n"
        + "attempt to divide by zero\n",
    },
  ]

  report = """
    3 packages: 3 regressions

    Regressions
      1. bytes (test, blocks 0)
      2. rand (test, blocks 0)
      3. time (test, blocks 0)

    Regressions by error
      panicked at <path>: attempt to add with overflow
        bytes (test, blocks 0)
        rand (test, blocks 0)
      panicked at <path>: attempt to divide by zero
        time (test, blocks 0)
    """
  expect_report(failures, report)
}

test "a message on the line after its diagnostic is kept" {
  failures = [
    Failure {
      package: "aeson",
      output: "src/A.hs:12:5: error:\n"
        + "    Variable not in scope: foldl1\n"
        + "    Perhaps you meant foldl\n",
    },
    Failure {
      package: "mtl",
      output: "src/B.hs:3:1: error: \n\n    Could not load src/C.hs:\n    it is hidden\n",
    },
    Failure { package: "stm", output: "src/D.hs:3:1: error:\n\n" },
  ]

  report = """
    3 packages: 3 regressions

    Regressions
      1. aeson (build, blocks 0)
      2. mtl (build, blocks 0)
      3. stm (build, blocks 0)

    Regressions by error
      error:
        stm (build, blocks 0)
      error: Could not load <path>:
        mtl (build, blocks 0)
      error: Variable not in scope: foldl1
        aeson (build, blocks 0)
    """
  expect_report(failures, report)
}
