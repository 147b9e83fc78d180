// Runs the real main on a simulated machine, with scripts for builders. The tests that use this are
// in end_to_end/, which has a file for each subject.
import exec { Script }
import unix
import server/scenarios { CommandResult, run_command, start_command }

with scenarios

pub const listing = `{"packages": [{"name": "app", "dependencies": ["lib"]}, {"name": "lib"}]}`
pub const command = "packages.json --builder make-it --old cc-1 --new cc-2 --work work --disk 16M"

// The report on that list if every run passes.
pub const unchanged = "2 packages: 2 unchanged\n\nUnchanged\n  app\n  lib\n"

pub const survey_folder = "work/impact-survey.tmp"
pub const record_file = "{survey_folder}/record"
pub const library = "{survey_folder}/products/new/lib/out"

// Each run passes after 5 s, unless the scene registers another script.
pub fn with_tool(scene: fn()) {
  scenarios.run(main, autostart: false, files: [("packages.json", listing)], () => {
    Exec.register("make-it", Script { steps: [:sleep(5s)] })
    scene()
  })
}

pub fn variable(start: exec.Start, name: Str) -> Text {
  setting = start.settings.first_where(each => each.name == name) else panic("it isn't set")
  "{setting.value}"
}

pub fn has_survey_folder() -> Bool {
  scenarios.main_host().edit_disk(disk => disk.is_folder(survey_folder))
}

// Leaves a survey in which lib has built, and its tests were cut short. The new compiler's products
// have 5 bytes.
pub fn stop_in_tests(signal: unix.SignalKind) {
  process = start_command(command)
  scenarios.wait(1s)
  scenarios.write_file(library, "built")
  scenarios.wait(6s)
  scenarios.write_file(library, "spoiled")
  scenarios.write_file("{survey_folder}/scratch/new/lib/junk", "x")
  process.signal(signal)
  expect process.wait_for_exit(1m) is not none and process.stdout() == ""
  expect Exec.calls.size == 4
}

// Expects the survey that `stop_in_tests` left to end, without building lib again.
pub fn expect_resumable(arguments: Str = command) {
  process = start_command("{arguments} --resume")
  scenarios.wait(1s)
  expect scenarios.read_file(library) == "built"
  expect scenarios.read_file("{survey_folder}/scratch/new/lib/junk") is none
  expect process.wait_for_exit(1m) == 0 and process.stdout() == unchanged
  expect Exec.calls.size == 4 + 6 and not has_survey_folder()
}

pub fn expect_refusal(arguments: Str, message: Str) {
  expect run_command(arguments)
    == CommandResult { exit_code: 2, stderr: "impact-survey: {message}\n" }
  expect Exec.calls.size == 4
}
