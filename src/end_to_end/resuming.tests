// Carrying on a survey, refusing to, and starting afresh.
import exec { Script }
import unix
import server/scenarios { CommandResult, run_command, start_command }
import ../main {
  command, expect_refusal, expect_resumable, has_survey_folder, library, listing, record_file,
  stop_in_tests, survey_folder, unchanged, with_tool,
}

with scenarios

test "a survey is resumed after a signal or a kill, and its tests find what the build left" {
  with_tool(() => {
    stop_in_tests(each(unix.SignalKind.int, :term, :hup, :kill))
    expect_resumable()
  })
}

test "a survey that trouble stopped is resumed" {
  with_tool(() => {
    Exec.register_once("make-it", Script { runnable: false }, ["build", "app"])
    expect run_command("{command} --jobs 1").exit_code == 2
    result = run_command("{command} --resume")
    expect result.stdout == unchanged and not result.stderr.contains("lib: ")
  })
}

test "after a kill or a failing disk anywhere in a command, a resume gives the same report" {
  set_time_limit(120s)
  with_tool(() => {
    Exec.register("make-it", Script {})
    option = each("--resume", "--restart")
    expect run_command("{command} --runs 7").exit_code == 4
    _ = simulate(only: [:crash, :error], () => run_command("{command} {option}"))
    result = run_command("{command} --resume")
    expect result.exit_code == 0 and result.stdout == unchanged and not has_survey_folder()
  })
}

test "a report that couldn't be written is given by a resume, with no more runs" {
  with_tool(() => {
    process = start_command(command, has_piped_output: true)
    process.close_output()
    expect process.wait_for_exit(1m) is some(code) and code != 0
    expect run_command("{command} --resume") == CommandResult { stdout: unchanged }
    expect Exec.calls.size == 8 and not has_survey_folder()
  })
}

test "a resume does again the runs that the record has lost, and doesn't see what they left" {
  with_tool(() => {
    stop_in_tests(:kill)
    scenarios.write_file("{survey_folder}/saved/new/lib/out", each("built", "\0\0\0\0\0", ""))

    // Only the old compiler's build is left.
    lines = (scenarios.read_file(record_file) else panic("runs have ended")).lines()
    expect lines.size == 3 and lines[1].contains(`"old"`)
    scenarios.write_file(record_file, "{lines[0]}\n{lines[1]}\n")

    process = start_command("{command} --resume")
    scenarios.wait(1s)
    files = scenarios.main_host().edit_disk(disk => disk.files.keys())
    expect files.sorted() == ["packages.json", record_file]
    expect process.wait_for_exit(1m) == 0 and process.stdout() == unchanged
    expect Exec.calls.size == 4 + 7
  })
}

test "the limits and the list's rooms and order may change" {
  with_tool(() => {
    stop_in_tests(:kill)
    scenarios.write_file(
      "other.json",
      `{"packages": [{"name": "lib", "room": "1"}, {"name": "app", "dependencies": ["lib", "lib"]}]}`,
    )
    other = command.replace("packages.json", "other.json").replace("16M", "1K")
    expect_resumable("{other.replace("work work", "work ./work/")} --jobs 2 --room 2 --timeout 60m")
  })
}

test "a package that was given up stays out of room, though the disk grows" {
  with_tool(() => {
    scenarios.write_file("packages.json", `{"packages": [{"name": "big"}, {"name": "huge"}]}`)
    Exec.register("make-it", Script { code: 75 })
    expect run_command("{command} --room 16M --runs 1").exit_code == 4
    process = start_command("{command} --room 16M --resume", has_piped_output: true)
    process.close_output()
    expect process.wait_for_exit(1m) is not none

    result = run_command("{command.replace("16M", "1G")} --resume")
    expect result.exit_code == 3 and result.stdout.starts_with("2 packages: 2 out of room\n")
    expect Exec.calls.size == 2
  })
}

test "a refusal says why, runs nothing, and leaves the survey resumable" {
  with_tool(() => {
    stop_in_tests(each(unix.SignalKind.term, :kill))
    expect_refusal(command, "the work folder has an unfinished survey: give --resume or --restart")

    both = run_command("{command} --resume --restart")
    expect both.exit_code == 2 and both.stderr.contains("--resume or --restart, but not both")

    scenarios.write_file("more.json", listing.replace(`"lib"}`, `"lib"}, {"name": "x"}`))
    scenarios.write_file("unlinked.json", listing.replace(`["lib"]`, "[]"))
    changes = [
      ("cc-1", "cc-0", `--old was "cc-1"`),
      ("cc-2", "cc-3", `--new was "cc-2"`),
      ("make-it", "make-do", `--builder was "make-it"`),
      ("16M", "16M --repeats 3", "--repeats was 2"),
      ("16M", "16M --timeout 2h", "--timeout was 3600s"),
      ("16M", "4", "the kept products take 5 bytes, which is more than --disk"),
      ("packages.json", "more.json", "the packages or their dependencies differ"),
      ("packages.json", "unlinked.json", "the packages or their dependencies differ"),
    ]
    for (was, now, why) in changes {
      expect_refusal("{command.replace(was, now)} --resume", "can't resume: {why}")
    }

    expect_resumable()
  })
}

test "a survey isn't resumed with too little of its products, or with a damaged record" {
  with_tool(() => {
    stop_in_tests(:term)
    scenarios.write_file(library, "less")
    expect_refusal(
      "{command} --resume",
      "can't resume: the products of lib are gone, or smaller than its build left them",
    )
    scenarios.write_file(library, "built")

    intact = scenarios.read_file(record_file) else panic("runs have ended")
    scenarios.write_file(record_file, each(intact.replace("old", "new"), intact + "junk\n", ""))
    expect_refusal("{command} --resume", "the survey's record is damaged")
    expect_refusal(command, "the work folder has an unfinished survey: give --resume or --restart")
    scenarios.write_file(record_file, intact)
    expect_resumable()
  })
}

test "a survey that has neither ended a run nor skipped a package counts as none" {
  with_tool(() => {
    process = start_command(command)
    scenarios.wait(1s)
    process.signal(each(unix.SignalKind.term, :kill))
    expect process.wait_for_exit(1m) is not none
    other = command.replace("cc-2", "cc-3")
    expect run_command(other + each("", " --resume", " --restart")).stdout == unchanged
  })
}

test "a restart discards whatever is there" {
  with_tool(() => {
    stop_in_tests(:kill)
    if each(true, false) { scenarios.write_file(record_file, "junk") }
    process = start_command("{command.replace("cc-2", "cc-3")} --restart")
    scenarios.wait(1s)
    expect scenarios.read_file(library) is none
    expect process.wait_for_exit(1m) == 0 and Exec.calls.size == 4 + 8 and not has_survey_folder()
  })
}

test "a restart that's refused discards nothing" {
  with_tool(() => {
    stop_in_tests(:kill)
    scenarios.write_file("cases.json", `{"packages": [{"name": "Foo"}, {"name": "foo"}]}`)
    scenarios.main_host().edit_disk(disk => { disk.ignores_case = true })
    expect_refusal(
      "{command.replace("packages.json", "cases.json")} --restart",
      "the work folder's disk can't tell foo from another package's name",
    )
    expect_resumable()
  })
}
