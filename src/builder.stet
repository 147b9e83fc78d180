// Runs the operator's builder program, and reads how each run ended. README.md has the protocol.
import cli
import exec { any_argument, any_env }
import streams { LineReader }
import tasks
import ./errors { Finder }
import ./signals { StopListener, is_ended_by }
import ./trackers
import ./worker { Builder, Request }

pub data BuilderProgram {
  program: cli.Setting,
  old_compiler: Text,
  new_compiler: Text,
  timeout: Duration,
  listener: StopListener,
}

// How long a builder has to clean up, between SIGTERM and SIGKILL.
const grace = 3s

// The bounds on the steps in which a run's time is counted.
const min_step = 10ms
const max_step = 100ms

const out_of_room_code = 75
const full_disk_messages: List<Text> = ["no space left on device", "disk quota exceeded"]
const max_message_bytes = full_disk_messages.map(message => message.size).max() else 0

// Only one line of the output is kept, so a run may print any amount. A longer line than this is
// passed over.
const max_line_bytes = 64 << 10

pub BuilderProgram is Builder {
  fn run(self, request: Request) -> Builder.run {
    start = Clock.monotonic()
    (status, output) = @run_to_end(request)
    doubt = time_in_doubt(status, Clock.monotonic() - start)
    if @listener.hears_stop_within(doubt) { :canceled } else { answer_for(status, output) }
  }
}

// Runs the program until it ends, or has to be stopped for a timeout or a cancel.
fn BuilderProgram.run_to_end(self, request: Request) -> (exec.ExitStatus, Output) {
  arguments: List<Text> = [request.job.stage.name, request.package] + request.dependencies
  options = @start_options(request)
  var output = Output.new()
  (result, is_overdue) = tasks.race(
    () => exec.run_streaming(
      "{@program.setting()} {any_argument(arguments)}",
      options,
      stop: exec.StopOptions { grace },
      on_output: chunk => output.add(chunk, is_last: false),
    ) catch e {
      e.result
    },
    () => wait_until_overdue(@timeout),
  )
  output.add([], is_last: true)

  // The timeout stops a run by canceling it, unless it has just ended by itself.
  has_timed_out = is_overdue and result.status is :canceled
  (if has_timed_out { :timed_out } else { result.status }, output)
}

fn BuilderProgram.start_options(self, request: Request) -> exec.Start {
  job = request.job
  compiler = if job.lane.compiler is :old { @old_compiler } else { @new_compiler }
  exec.Start {
    error: :same_as_output,
    // Nothing that a run starts may go on writing after it.
    group: :tree(0s),
    settings: [
      any_env("SURVEY_COMPILER", compiler),
      any_env("SURVEY_PRODUCTS", request.products),
      any_env("SURVEY_SCRATCH", request.scratch),
      any_env("SURVEY_ROOM", "{job.room}"),
      any_env("SURVEY_ATTEMPT", "{job.attempt}"),
      any_env("TMPDIR", request.scratch),
    ],
  }
}

// Waits until the survey has been attending to a run for this long. Returns false if it's canceled
// first.
//
// A survey that's suspended or blocked reads no output, and so can keep any run waiting. Nothing
// says when that begins, so the time is counted in short steps, and a hold-up makes one end late.
fn wait_until_overdue(timeout: Duration) -> Bool {
  step = max(min_step, min(timeout / 1000, max_step))
  var left = timeout, last = Clock.monotonic()
  while left > 0s {
    if tasks.sleep(min(step, left)) is not :woke { return false }
    now = Clock.monotonic()

    if not trackers.is_any_suspended() {
      // A late step still counts a little, or a survey that's always busy would never stop a hang.
      left -= if now - last <= step * 2 { now - last } else { step / 2 }
    }

    last = now
  }

  true
}

// At a shutdown, a builder may get its signal before the survey does, and may then end in any way.
// So an ending is only believed if the survey is still going this much later. The wait is shorter
// the less the ending looks like a signal's work, so that quick runs stay quick.
fn time_in_doubt(status: exec.ExitStatus, run_time: Duration) -> Duration {
  if signals.stop_signals.any(signal => is_ended_by(status, signal)) { return 1s }
  if is_ended_by(status, :kill) { return 200ms }
  if status is :exited(0) { return min(run_time / 20, 200ms).round_down(1ms) }
  min(run_time, 200ms)
}

type Output {
  lines: LineReader,
  finder: Finder,
  has_found_disk_full: Bool = false,
  // The end of the output so far, in lower case, since a message may span two chunks.
  tail: List<u8> = [],
}

fn Output.new() -> Output {
  Output { lines: LineReader.new(max_line_bytes), finder: Finder.new() }
}

fn Output.add(edit self, chunk: [u8], is_last: Bool) {
  // A full disk counts even on a line that's too long to keep.
  recent = @tail + chunk.lower_ascii()
  if full_disk_messages.any(message => recent.contains(message)) { @has_found_disk_full = true }
  @tail = copy recent.last_items(max_message_bytes)

  var unread = copy chunk
  while @lines.next_from_buffer(edit unread, is_last) catch streams.LineTooLong(_) { continue } {
    @finder.add(@lines.line().utf8_lossy())
  }
}

fn answer_for(status: exec.ExitStatus, output: Output) -> Builder.run {
  // Only a builder that exits with 0 has passed.
  claim (result == :ended(:completed(:passed))) == (status == :exited(0))

  // A package doesn't fail for want of room, or because its builder didn't run.
  claim if result is :ended(:completed(:failed(_))) {
    status is :exited(_) | :killed(_) | :timed_out | :needs_terminal
      and status is not :exited(75) | :exited(137) | :killed(9)
      and not output.has_found_disk_full
  }

  // No other failure is excused, which could hide a regression.
  claim if status is :exited(_) | :killed(_) | :timed_out
      and status is not :exited(0) | :exited(75) | :exited(137) | :killed(9)
      and not output.has_found_disk_full {
    result is :ended(:completed(:failed(_)))
  }

  error: Text = match status {
    :exited(0) => return :ended(:completed(:passed))
    :exited(code) if code == out_of_room_code => return :ended(:exhausted)
    // The kernel sends SIGKILL when the machine runs out of memory.
    _ if is_ended_by(status, :kill) => return :ended(:exhausted)
    :exited(code) => output.finder.error() else "exit code {code}"
    :killed(signal) => output.finder.error() else "killed by signal {signal}"
    :timed_out => "timed out"
    :not_runnable => return :unusable("it isn't a program")
    :failed(reason) => return :unusable("{reason}")
    :needs_terminal => output.finder.named_error() else "asked for the terminal"
    :canceled => return :unusable("it was stopped")
    :too_large => panic("there's no limit on its output")
  }

  :ended(if output.has_found_disk_full { :exhausted } else { :completed(:failed(error)) })
}
