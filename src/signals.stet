// The signals that stop a survey, and how a run finds out that one has come.
import exec
import sockets { Signals }
import tasks
import unix { SignalKind }

// A shutdown or a user stops a program with one of these.
pub const stop_signals: List<SignalKind> = [:int, :term, :hup]

// After a signal, the builders have to stop and what they've left has to be removed.
const cleanup_time = 10m

// Signals are caught by a stack of handlers, each of which remembers what it has received. A level
// is a handler's number. This one is none if the signals couldn't be caught.
pub type StopListener { level: Int? }

// Returns the work's exit code. At a stop signal it cancels the work, and once that has returned,
// the program ends by the signal.
pub fn run_until_stopped(work: fn(StopListener) -> u8) -> u8 {
  (exit_code, received) = sockets.until_signal(stop_signals, cleanup_time, () => {
    // `until_signal` doesn't tell its level, so the listener needs a handler of its own.
    caught = Signals.catch(stop_signals, false, cleanup_time.ms())
    level = if caught is :held(number, _) { some(number) } else { none }
    code = work(StopListener { level })
    if level is some(number) { _ = Signals.release(number, false) }
    code
  })

  if received is some(signal) { Signals.exit_with_signal(signal) }
  exit_code
}

// Waits this long, and returns whether by then the task was canceled or a stop signal had come.
pub fn StopListener.hears_stop_within(self, time: Duration) -> Bool {
  if tasks.sleep(time) is not :woke { return true }

  // On a busy machine, the cancel can come well after the signal that causes it.
  @level is some(level) and Signals.received(level, 0) is :ok(_) | :timed_out | :canceled
}

// Whether a program died of the signal, or exited as a shell does when its command has.
pub fn is_ended_by(status: exec.ExitStatus, signal: SignalKind) -> Bool {
  match status {
    :killed(number) => number == signal.number
    :exited(code) => code == 128 + signal.number
    else => false
  }
}
