// Where a survey stands, worked out from the events that it has recorded. None of it depends on the
// allowance, the first rooms or the list's order, which may change when the survey is resumed.
import ./allowance { Lane }
import ./collection { Collection, Id }
import ./progress { Progress }
import ./schedule { Outcome }
import ./shortfalls { Shortfalls }
import ./trial { Compiler, Repeats }

// What the record keeps of a run: how it ended, and the size of its lane's products after it.
pub data RecordedRun { compiler: Compiler, room: Size, outcome: Outcome, product_bytes: Size }
  where room > 0 and product_bytes <= room

// Something that happened to one package.
pub type Event = ran(RecordedRun) | postponed | given_up | skipped

pub type History {
  pub readonly progress: Progress,
  // The size of each lane's products, as its build left them.
  pub readonly kept: Map<Lane, Size> = Map(),
  pub readonly shortfalls: Shortfalls = Shortfalls.new(),
  // The packages that were put behind the others for lack of room, in that order.
  pub readonly postponed: List<Id> = [],
}
  claim every lane: Lane { @kept.has(lane) == has_needed_products(@progress, lane) }
  claim every id in @postponed { id < @progress.trials.size }

pub spec fn has_needed_products(progress: Progress, lane: Lane) -> Bool {
  lane.package < progress.trials.size
    and progress.trials[lane.package].builds.of(lane.compiler).has_passed
    and not progress.has_released(lane.package)
}

pub fn History.new(take collection: Collection, repeats: Repeats) -> History {
  claim result.is_of(collection, repeats) and result.kept.is_empty()

  History { progress: Progress.new(collection, repeats) }
}

pub spec fn History.is_of(self, collection: Collection, repeats: Repeats) -> Bool {
  identical(@progress.collection, collection)
    and every trial in @progress.trials { trial.repeats == repeats }
}

pub fn History.kept_bytes(self) -> Int { @kept.values().sum() }

// Returns false if the event couldn't have come next.
pub fn History.add(edit self, id: Id, event: Event) -> Bool {
  require id < @progress.trials.size
  claim identical(@progress.collection, old @progress.collection)
  claim every at, trial in @progress.trials { trial.repeats == (old @progress).trials[at].repeats }

  // Whatever a schedule can do is accepted.
  claim result == match event {
    :ran(recorded) => (old @progress).may_run(id, recorded.compiler)
    :postponed | :given_up => (old @progress).may_run(id, :old) or (old @progress).may_run(id, :new)
    :skipped => (old @progress).can_skip(id)
  }

  // A result is counted once, for its own package, and nothing else but a verdict is counted.
  claim match event {
    :ran(RecordedRun { compiler, outcome: :completed(run), .. }) if result => {
      was = (old @progress).trials[id]
      @progress.trials[id].has_recorded(was, compiler, was.stage(), run)
        and @progress.has_only_changed(old @progress, id)
    }
    :given_up if result => @progress.has_interrupted(old @progress, id, :out_of_room)
    :skipped if result => @progress.has_interrupted(old @progress, id, :skipped)
    else => identical(@progress, old @progress)
  }

  // Verdicts stand.
  claim every at, trial in (old @progress).trials {
    if trial.is_finished() { @progress.trials[at] == trial }
  }

  has_turn = if event is :skipped { @progress.can_skip(id) } else { @progress.is_ready(id) }
  if not has_turn { return false }
  match event {
    :ran(recorded) => {
      if not @progress.trials[id].needs_run(recorded.compiler) { return false }
      @add_run(id, recorded)
    }
    :postponed => @postponed.push(id)
    :given_up => forget(edit @kept, @progress.interrupt(id, :out_of_room))
    :skipped => forget(edit @kept, @progress.interrupt(id, :skipped))
  }

  true
}

fn History.add_run(edit self, id: Id, recorded: RecordedRun) {
  proved require @progress.may_run(id, recorded.compiler)

  lane = Lane { package: id, compiler: recorded.compiler }
  @shortfalls.add_run(lane, recorded.room, recorded.outcome)
  if recorded.outcome is :completed(run) {
    if run is :passed { @kept[lane] = recorded.product_bytes }
    forget(edit @kept, @progress.record(id, lane.compiler, run))
  }
}

fn forget(edit kept: Map<Lane, Size>, released: [Id]) {
  claim every lane: Lane {
    kept.has(lane) == ((old kept).has(lane) and not released.has(lane.package))
  }

  for package in released {
    _ = kept.swap_remove(Lane { package, compiler: :old })
    _ = kept.swap_remove(Lane { package, compiler: :new })
  }
}
