// How a survey stops early, at a signal or at a pause, and what it leaves behind.
import exec { Script }
import server/scenarios { CommandResult, run_command, start_command }
import ../main {
  command, has_survey_folder, library, record_file, stop_in_tests, survey_folder, unchanged,
  variable, with_tool,
}

with scenarios

test "a signal stops the builders and removes their folders" {
  with_tool(() => {
    process = start_command(command)
    scenarios.wait(1s)
    scenarios.write_file("{survey_folder}/products/old/lib/out", "x")
    process.signal(:term)
    expect process.wait_for_exit(1m) == 128 + 15
    expect Exec.calls.size == 2 and Exec.signals.has(:term)
    expect scenarios.read_file("{survey_folder}/products/old/lib/out") is none
  })
}

test "a signal leaves only the record and the products that are still needed" {
  with_tool(() => {
    stop_in_tests(:term)
    files = scenarios.main_host().edit_disk(disk => disk.files.keys())
    expect files.sorted() == ["packages.json", library, record_file]
  })
}

test "a run counts for nothing if its builder got the signal just before the survey did" {
  with_tool(() => {
    (code, gap) =
      each((143, 900ms), (130, 900ms), (129, 900ms), (137, 150ms), (1, 150ms), (0, 150ms))
    Exec.register_once("make-it", Script { code, steps: [:sleep(5s)] }, ["build", "app"])
    process = start_command("{command} --jobs 1")
    while Exec.calls.size < 5 { scenarios.wait(20ms) }
    scenarios.wait(5s + gap)
    process.signal(:term)
    expect process.wait_for_exit(1m) == 143 and not process.stderr().contains("app: ")

    expect run_command("{command} --jobs 1 --resume").stdout == unchanged
    expect Exec.calls.size == 9 and Exec.calls[5] == Exec.calls[4]
    for name in ["SURVEY_COMPILER", "SURVEY_ATTEMPT", "SURVEY_ROOM"] {
      expect variable(Exec.start_settings[5], name) == variable(Exec.start_settings[4], name)
    }
  })
}

test "a builder that alone gets a signal has failed" {
  with_tool(() => {
    Exec.register("make-it", Script { code: 143 })
    expect run_command(command).stdout.contains("Old failures\n  exit code 143\n")
  })
}

test "a survey pauses with 4 whatever it has found, and no run is done twice" {
  with_tool(() => {
    scenarios.write_file("packages.json", `{"packages": [{"name": "bad"}, {"name": "lib"}]}`)
    Exec.register("make-it", Script { code: 1 }, ["bad"])
    Exec.register_once("make-it", Script {}, ["bad"])
    paused = run_command("{command} --jobs 1 --runs 5")
    expect paused.exit_code == 4 and Exec.calls.size == 5
    expect paused.stdout.starts_with("2 packages: 1 regression, 1 unfinished\n")
    expect paused.stdout.ends_with("\nUnfinished\n  lib\n")
    expect run_command("{command} --resume --runs 0")
      == CommandResult { exit_code: 4, stdout: paused.stdout }

    expect run_command("{command} --resume --runs 3").exit_code == 1
    expect Exec.calls.size == 8 and not has_survey_folder()
  })
}

test "a pause before any run leaves nothing behind" {
  with_tool(() => {
    expect run_command("{command} --runs 0") == CommandResult {
      exit_code: 4,
      stdout: "2 packages: 2 unfinished\n\nUnfinished\n  app\n  lib\n",
    }

    expect Exec.calls.is_empty() and not has_survey_folder()
  })
}
