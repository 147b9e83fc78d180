// Runs that hang, and surveys that are held up.
import exec { Script }
import server/scenarios { run_command, start_command }
import ../main { command, survey_folder, with_tool }

with scenarios

test "a run that hangs is stopped, and counts as a failure" {
  with_tool(() => {
    Exec.register("make-it", Script { steps: [:sleep(24h)], ignores_signals: true }, [
      "test", "app",
    ])
    result = run_command("{command} --timeout 10s")
    expect result.exit_code == 0
      and result.stdout.contains("Old failures\n  timed out\n    app (test)\n")
  })
}

type Pause = Int where 1 <= it <= 300
type Length = blink | moment | long | overnight

table time_of(length: Length) -> Duration {
  :blink     => 15ms
  :moment    => 400ms
  :long      => 11s
  :overnight => 9h
}

// Each suspension begins so many milliseconds after the last one ended.
type Suspensions = List<(Pause, Length)> where it.size <= 25

test "a run times out just when it outlasts its limit by more than the survey was suspended" (
  suspensions: Suspensions,
  is_too_slow: Bool,
) {
  with_tool(() => {
    var run_time = if is_too_slow { 10.5s } else { 9.5s }
    for (_, length) in suspensions { run_time += time_of(length) }
    Exec.register("make-it", Script { steps: [:sleep(run_time)] })

    process = start_command("{command} --timeout 10s --runs 2")
    while Exec.calls.size < 2 { scenarios.wait(1ms) }
    for (pause, length) in suspensions {
      scenarios.wait(pause * 1ms)
      process.signal(:stop)
      scenarios.wait(time_of(length))
      process.signal(:cont)
    }

    expect process.wait_for_exit(1m) is not none
    ending = if is_too_slow { "failed: timed out" } else { "passed" }
    expect process.stderr().lines().sorted()
      == ["lib: build with new {ending}", "lib: build with old {ending}"]
  })
}

test "time doesn't count towards a timeout while any of the survey's trackers is suspended" {
  with_tool(() => {
    state = each("T", "S", "Z")
    (run_time, is_too_slow) = each((29.5s, state != "T"), (30.5s, true))
    Exec.register("make-it", Script { steps: [:sleep(run_time)] })
    scenarios.write_file("/proc/thread-self/children", "7 8 9 ")
    scenarios.write_file("/proc/8/stat", "8 (a) T b) S 1")
    process = start_command("{command} --timeout 10s --runs 2")
    scenarios.wait(1s)
    scenarios.write_file("/proc/9/stat", "9 (stet-exec) {state} 1")
    scenarios.wait(20s)
    scenarios.write_file("/proc/9/stat", "9 (stet-exec) S 1")
    expect process.wait_for_exit(1m) is not none
    expect process.stderr().count(if is_too_slow { "timed out" } else { "passed" }) == 2
  })
}

test "a run's room is still watched after the survey was held up while it looked" {
  with_tool(() => {
    Exec.register("make-it", Script { steps: [:sleep(24h)] })
    process = start_command("{command} --room 4 --runs 1")
    scenarios.wait(each(500ms, 3500ms))
    scenarios.set_disk_fault(:stalled("{survey_folder}/scratch/old/lib"))
    scenarios.wait(each(1m, 10m))
    scenarios.set_disk_fault(:ok)
    scenarios.wait(5s)
    scenarios.write_file("{survey_folder}/scratch/old/lib/junk", "too much")
    expect process.wait_for_exit(5s) == 4
    expect process.stderr() == "lib: build with old ran out of its 4 B\n"
  })
}
