// What --skip does, to a new survey and to one that's resumed.
import exec { Script }
import unix
import server/scenarios { CommandResult, run_command, start_command }
import ../main {
  command, expect_refusal, expect_resumable, has_survey_folder, library, listing, record_file,
  stop_in_tests, unchanged, with_tool,
}

with scenarios

const app_skipped =
  "2 packages: 1 skipped, 1 unchanged\n\nSkipped\n  app (build)\n\nUnchanged\n  lib\n"

test "tests that a stop cut short are skipped, and the dependent finds what the build left" {
  with_tool(() => {
    stop_in_tests(each(unix.SignalKind.term, :kill))
    process = start_command("{command} --resume --skip lib")
    scenarios.wait(1s)
    expect scenarios.read_file(library) == "built"
    expect process.wait_for_exit(1m) == 0 and not has_survey_folder()
    expect process.stdout()
      == "2 packages: 1 skipped, 1 unchanged\n\nSkipped\n  lib (test)\n\nUnchanged\n  app\n"
    expect Exec.calls[4..].map(call => call[2]) == ["app", "app", "app", "app"]
  })
}

test "a package that has been skipped stays so, whether or not it's named again" {
  with_tool(() => {
    expect run_command("{command} --skip app --runs 2").stdout
      == "2 packages: 1 skipped, 1 unfinished\n\nSkipped\n  app (build)\n\nUnfinished\n  lib\n"
    result = run_command("{command} --resume" + each("", " --skip app"))
    expect result.exit_code == 0 and result.stdout == app_skipped and Exec.calls.size == 4
  })
}

test "a package that may yet be blocked is unfinished, and is only skipped if it's named again" {
  with_tool(() => {
    paused = run_command("{command} --skip app --runs 1")
    expect paused.exit_code == 4 and paused.stdout.starts_with("2 packages: 2 unfinished\n")
    (option, report) = each((" --skip app", app_skipped), ("", unchanged))
    expect run_command("{command} --resume{option}").stdout == report
  })
}

test "skips before any run are kept by a resume, and stand in the way of no other survey" {
  with_tool(() => {
    scenarios.write_file("packages.json", listing.replace(`["lib"]`, "[]"))
    expect run_command("{command} --skip app --runs 0").exit_code == 4
    (next, report) = each(
      ("{command} --resume", app_skipped),
      (command, unchanged),
      ("{command.replace("cc-2", "cc-3")} --resume", unchanged),
    )
    expect run_command(next).stdout == report and not has_survey_folder()
  })
}

test "a survey with both a run and a skip is kept, whichever came first" {
  with_tool(() => {
    scenarios.write_file("packages.json", listing.replace(`["lib"]`, "[]"))
    expect run_command("{command} --jobs 1 {each("--skip app --runs 0", "--runs 1")}").exit_code
      == 4
    runs = 2 - Exec.calls.size
    expect run_command("{command} --resume --skip app --runs {runs}").exit_code == 4
    recorded = scenarios.read_file(record_file)

    for other in [command, "{command.replace("cc-2", "cc-3")} --resume"] {
      result = run_command(other)
      expect result.exit_code == 2 and result.stdout == "" and Exec.calls.size == 2
      expect scenarios.read_file(record_file) == recorded
    }

    expect run_command("{command} --resume").stdout == app_skipped
  })
}

test "a skip is refused if its name isn't listed, and the survey stays resumable" {
  with_tool(() => {
    stop_in_tests(:kill)
    expect_refusal(
      "{command} {each("--resume", "--restart")} --skip lib --skip App",
      `can't skip "App": it isn't listed`,
    )
    expect_resumable()
  })
}

test "a package with a verdict of its own can't be skipped, but a blocked one can be named" {
  with_tool(() => {
    scenarios.write_file("packages.json", listing.replace(`"lib"}`, `"lib"}, {"name": "x"}`))
    Exec.register("make-it", Script { code: 1 }, ["build", "lib"])
    Exec.register_once("make-it", Script {}, ["build", "lib"])
    paused = run_command("{command} --jobs 1 --runs 4")
    expect paused.stdout.starts_with("3 packages: 1 regression, 1 blocked, 1 unfinished\n")
    expect_refusal(
      "{command} --resume --skip x --skip lib",
      "can't skip lib: it already has a verdict",
    )
    expect run_command("{command} --resume --skip app --runs 0")
      == CommandResult { exit_code: 4, stdout: paused.stdout }
  })
}

test "after a kill or a failing disk anywhere in a skip, a resume gives the same report" {
  set_time_limit(120s)
  with_tool(() => {
    Exec.register("make-it", Script {})
    expect run_command("{command} --runs 5").exit_code == 4
    skipping = "{command} --resume --skip app"
    _ = simulate(only: [:crash, :error], () => run_command(skipping))
    result = run_command(skipping)
    expect result.exit_code == 0 and result.stdout == app_skipped and not has_survey_folder()
    expect Exec.calls[5..].all(call => call[2] == "lib")
  })
}
