// Each builder's parent is a process of the survey's own, which tracks all that the run starts and
// reports its end. While one of those is suspended, so is a part of the survey.
import io

// All runs share one cached answer, since a look in /proc costs a read for each tracker.
shared port Cache = CachedAnswer { begin_refresh_if_stale, store, answer }

default Cache = CachedAnswer {}

type CachedAnswer {
  is_any_suspended: Bool = false,
  refreshed_at: MonotonicTime? = none,
  max_age: Duration = shortest_max_age,
}

const shortest_max_age = 20ms
const max_age_per_tracker = 2ms

// Returns whether the caller is to look again. Other callers get the old answer while it does.
fn CachedAnswer.begin_refresh_if_stale(edit self, now: MonotonicTime) -> Bool {
  if @refreshed_at is some(then) and now - then < @max_age { return false }
  @refreshed_at = now
  true
}

fn CachedAnswer.store(edit self, is_any_suspended: Bool, max_age: Duration) {
  @is_any_suspended = is_any_suspended
  @max_age = max_age
}

fn CachedAnswer.answer(self) -> Bool { @is_any_suspended }

// Only Linux's /proc tells. Without it, none is ever seen to be.
pub fn is_any_suspended() -> Bool {
  if Cache.begin_refresh_if_stale(Clock.monotonic()) {
    children = io.read_text("/proc/thread-self/children") catch e {
      Cache.store(false, if e.reason is :missing { forever } else { shortest_max_age })
      return false
    }

    ids = children.words().list()
    max_age = max(shortest_max_age, max_age_per_tracker * ids.size)
    Cache.store(ids.any(id => is_suspended(id)), max_age)
  }

  Cache.answer()
}

fn is_suspended(process_id: Str) -> Bool {
  stat = io.read("/proc/{process_id}/stat") catch _ { return false }  // It may have ended.

  // The state comes after the program's name, which is in parentheses.
  stat.cut_last(')').1 is some(rest) and rest.starts_with(" T")
}
