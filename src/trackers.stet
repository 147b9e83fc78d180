// Each builder's parent is a process of the survey's own, which tracks all that the run starts and
// reports its end. While one of those is suspended, so is a part of the survey.
import io

// What was last seen of them. All runs share it, since a look costs a read for each.
shared port Trackers = Sighting { take_turn, note, was_suspended }

default Trackers = Sighting {}

type Sighting { is_suspended: Bool = false, at: MonotonicTime? = none, lasts: Duration = min_pause }

const min_pause = 20ms
const pause_per_tracker = 2ms

// Returns whether the caller is to look again.
fn Sighting.take_turn(edit self, now: MonotonicTime) -> Bool {
  if @at is some(then) and now - then < @lasts { return false }
  @at = now
  true
}

fn Sighting.note(edit self, is_suspended: Bool, lasts: Duration) {
  @is_suspended = is_suspended
  @lasts = lasts
}

fn Sighting.was_suspended(self) -> Bool { @is_suspended }

// Only Linux's /proc tells. Without it, none is ever seen to be.
pub fn is_any_suspended() -> Bool {
  if Trackers.take_turn(Clock.monotonic()) {
    children = io.read_text("/proc/thread-self/children") catch e {
      Trackers.note(false, if e.reason is :missing { forever } else { min_pause })
      return false
    }

    ids = children.words().list()
    Trackers.note(ids.any(id => is_suspended(id)), max(min_pause, pause_per_tracker * ids.size))
  }

  Trackers.was_suspended()
}

fn is_suspended(process_id: Str) -> Bool {
  stat = io.read("/proc/{process_id}/stat") catch _ { return false }  // It may have ended.

  // The state comes after the program's name, which is in parentheses.
  stat.cut_last(')').1 is some(rest) and rest.starts_with(" T")
}
