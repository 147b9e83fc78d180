// Decides what to run next, and with how much room. It knows nothing of processes or folders.
import ./allowance { Allowance, Lane }
import ./collection { Collection, Id }
import ./history { History }
import ./progress { Progress, all_below_are_usable, released_unless_needed }
import ./shortfalls { Shortfalls }
import ./trial { Compiler, Repeats, Result, Stage }

part proofs/schedule

pub data Options {
  disk: Size,
  // The first room for a package whose entry gives none.
  room: Size,
  max_jobs: Size,
  repeats: Repeats,
  // How many jobs may be started in all, if there's a limit.
  max_runs: Runs? = none,
  // The packages that mustn't be run.
  skips: List<Id> = [],
} where room > 0 and max_jobs > 0

pub type Runs = Int where it >= 0

// One run. Its room covers the lane's products and whatever else it writes. Beside that, a test
// holds `saved_bytes` for the build's own products, which are saved while it runs. `attempt` counts
// from 1, and is one more than the times that this stage has failed with this compiler.
pub data Job { lane: Lane, stage: Stage, room: Size, saved_bytes: Size, attempt: Int }
  where saved_bytes <= room

pub type Outcome = completed(Result) | exhausted

// `remove` names a package whose products have to be off the disk before the next step is asked
// for. `postpone` and `give_up` tell what has been decided about a package that doesn't fit.
// `skip` tells that a package has been skipped. `pause` means that the survey needs another run,
// and may start no more.
pub type Step =
  | start(Job)
  | remove(Id)
  | postpone(Id)
  | give_up(Id)
  | skip(Id)
  | wait
  | pause
  | done

pub type Schedule {
  pub readonly progress: Progress,
  pub readonly allowance: Allowance,
  pub readonly options: Options,
  pub readonly runs_allowed: Runs?,
  // The packages in turn, from last to first, so that it's cheap to drop those that finish.
  queue: List<Id>,
  running: Map<Lane, Job> = Map(),
  removable: List<Id> = [],
  shortfalls: Shortfalls,
  // The sizes of the products from before a stop, which may be more than the first rooms are now.
  inherited: Map<Lane, Size>,
  postponed: Set<Id>,
}
  claim @allowance.total == @options.disk and @running.size <= @options.max_jobs
  claim every id in @removable { @progress.has_released(id) }
  claim every lane, job in @running { @room_to_exceed(lane) < job.room <= @options.disk }
  claim every method { @options == old @options }
  claim every method { identical(@progress.collection, old @progress.collection) }
  claim every trial in @progress.trials { trial.repeats == @options.repeats }

  // For as long as a job runs, its package is waiting for it at the job's own stage.
  claim every lane, job in @running {
    job.lane == lane
      and @progress.may_run(lane.package, lane.compiler)
      and job.stage == @progress.trials[lane.package].stage()
  }

  // No package is running that was to be skipped.
  claim every lane, _ in @running { not @options.skips.has(lane.package) }

  // A running job holds all its room and its saved copy.
  claim every lane, job in @running { @allowance.held_by(lane) == job.room + job.saved_bytes }

  // A lane's next room has space for the products it keeps.
  claim every lane: Lane {
    (if @running.get(lane) is some(job) { job.room } else { @allowance.held_by(lane) })
      <= room_wanted(@progress.collection, @options, @shortfalls.outgrown, @inherited, lane)
  }

  // Nothing is held for a package once its removal has been asked for.
  claim every lane: Lane {
    if @progress.has_released(lane.package) and not @removable.has(lane.package) {
      @allowance.held_by(lane) == 0
    }
  }

  // No unfinished package is dropped from the queue, or is ahead of one that it's waiting for.
  claim every id in @queue { id < @progress.trials.size }
  claim every id in @postponed { id < @progress.trials.size }
  claim every id, trial in @progress.trials { trial.is_finished() or @queue.has(id) }
  claim is_in_order(@progress, @queue)

spec fn room_wanted(
  collection: Collection,
  options: Options,
  outgrown: Map<Lane, Size>,
  inherited: Map<Lane, Size>,
  lane: Lane,
) -> Int {
  package = collection.packages.get(lane.package) else return 0
  first_room = max(package.room?.bytes else options.room, inherited.get(lane) else 0)
  max(first_room, 2 * (outgrown.get(lane) else 0))
}

spec fn is_in_order(progress: Progress, queue: [Id]) -> Bool {
  every ahead in 0..queue.size {
    every behind in 0..ahead { not progress.waits_for(queue[ahead], queue[behind]) }
  }
}

// Carries on from a history. The only products on the disk have to be those that it keeps.
pub fn Schedule.new(history: History, options: Options) -> Schedule {
  proved require history.kept.values().sum() <= options.disk
  proved require every trial in history.progress.trials { trial.repeats == options.repeats }
  claim result.options == options and result.runs_allowed == options.max_runs
  claim identical(result.progress, history.progress)
  claim every id: Id { result.has_removed(id) == history.progress.has_released(id) }

  // Products from before a stop count against the allowance, and rooms that ran out aren't retried.
  claim every lane: Lane {
    result.allowance.held_by(lane) == (history.kept.get(lane) else 0)
      and result.room_to_exceed(lane) == (history.shortfalls.too_little.get(lane) else 0)
  }

  count = history.progress.trials.size
  queue = List<Id>.filled_by(count, at => count - 1 - at)
  prove every id in 0..count { queue.has(id) } by { prove queue[count - 1 - id] == id }
  var schedule = Schedule {
    progress: history.progress,
    allowance: Allowance.new(options.disk, history.kept),
    options,
    runs_allowed: options.max_runs,
    queue,
    shortfalls: history.shortfalls,
    inherited: history.kept,
    postponed: Set.of(history.postponed),
  }

  for id in history.postponed { schedule.move_to_back(id) }
  schedule
}

pub spec fn Schedule.job_in(self, lane: Lane) -> Job? { @running.get(lane) }

// For as long as a job runs, every package below its own has built with both compilers and has no
// run going or to come, and none of their products, or its own, may be removed. A lane isn't built
// again once its build has passed.
pub proof fn running_job_has_its_products(schedule: Schedule, lane: Lane, job: Job, library: Id) {
  require schedule.job_in(lane) == job
  claim not schedule.progress.has_released(lane.package)
  claim if schedule.progress.collection.depends_on(lane.package, library) {
    schedule.progress.trials[library].is_built()
      and schedule.progress.trials[library].is_finished()
      and not schedule.progress.has_released(library)
      and every compiler: Compiler { schedule.job_in(Lane { package: library, compiler }) is none }
  }

  claim (job.stage is :test)
    == schedule.progress.trials[lane.package].builds.of(lane.compiler).has_passed

  all_below_are_usable(schedule.progress, lane.package, library)
  if library < schedule.progress.trials.size { released_unless_needed(schedule.progress, library) }
}

// Whether `next` has asked for the package's products to be removed.
pub spec fn Schedule.has_removed(self, id: Id) -> Bool {
  @progress.has_released(id) and not @removable.has(id)
}

// How far the survey is from its end. A result, or a package that's given up or skipped, lowers the
// first number. Failing that, a run that's exhausted lowers the second, and any other step the
// third. None is ever negative, so that can't go on forever.
pub spec fn Schedule.distance(self) -> (Int, Int, Int) {
  claim result.0 >= 0 and result.1 >= 0 and result.2 >= 0

  (
    @progress.runs_left(),
    untried_room(@progress.trials.size, @options.disk, @shortfalls.too_little),
    @removable.size
      + @options.max_jobs
      - @running.size
      + max(@progress.trials.size - @postponed.size, 0),
  )
}

// Over all lanes, how much of the disk lies above the room that each has just run out with.
spec fn untried_room(packages: Size, disk: Size, too_little: Map<Lane, Size>) -> Int {
  claim result >= 0

  range_list(0, packages).sum(id => untried_by(id, disk, too_little))
}

spec fn untried_by(id: Int, disk: Size, too_little: Map<Lane, Size>) -> Int {
  claim result >= 0

  package = Id.of(id) else return 0
  max(disk - (too_little.get(Lane { package, compiler: :old }) else 0), 0)
    + max(disk - (too_little.get(Lane { package, compiler: :new }) else 0), 0)
}

pub spec fn is_nearer(a: (Int, Int, Int), b: (Int, Int, Int)) -> Bool {
  a.0 < b.0 or (a.0 == b.0 and (a.1 < b.1 or (a.1 == b.1 and a.2 < b.2)))
}

pub fn Schedule.next(edit self) -> Step {
  claim terminates
  claim never panics

  // A wait doesn't put the end off, and any other step brings it nearer.
  claim is_nearer(@distance(), (old self).distance())
    or (result is :wait | :pause | :done and @distance() == (old self).distance())

  // A job's room and its saved copy come out of the allowance, and the room is more than the one
  // that it last ran out with.
  claim if result is :start(job) {
    @allowance.held_by(job.lane) == job.room + job.saved_bytes
      and job.room > (old self).room_to_exceed(job.lane)
  }

  // A test's saved copy counts at the full size of its lane's products.
  claim if result is :start(job) {
    job.saved_bytes == if job.stage is :test { (old @allowance).held_by(job.lane) } else { 0 }
  }

  // It only waits if there's a job to wait for, and is only done when every package has finished.
  claim if result is :wait { not @running.is_empty() }

  claim if result is :done {
    every trial in @progress.trials { trial.is_finished() }
  }

  // Each start uses up a run. It only pauses when none is left or going, and another is needed.
  claim match old @runs_allowed {
    some(allowed) if result is :start(_) => @runs_allowed is some(left) and left == allowed - 1
    else => @runs_allowed == old @runs_allowed
  }

  claim if result is :pause {
    @runs_allowed == 0
      and @running.is_empty()
      and any trial in @progress.trials { not trial.is_finished() }
  }

  // A verdict only changes here if the step tells of it.
  claim match result {
    :give_up(id) => @progress.has_interrupted(old @progress, id, :out_of_room)
    :skip(id) => @progress.has_interrupted(old @progress, id, :skipped)
    else => identical(@progress, old @progress)
  }

  // A package that's to be skipped is never run or given up, and no other is skipped.
  claim match result {
    :start(job) => not @options.skips.has(job.lane.package)
    :give_up(id) => not @options.skips.has(id)
    :skip(id) => @options.skips.has(id)
    else => true
  }

  // No report leaves one unfinished that could have been skipped.
  claim if result is :pause {
    every id in @options.skips { not @progress.can_skip(id) }
  }

  // A lane has one job at a time.
  claim if result is :start(job) { not (old @running).has(job.lane) }
  claim every lane: Lane {
    @job_in(lane)
      == if result is :start(job) and job.lane == lane {
        some(job)
      } else {
        (old self).job_in(lane)
      }
  }

  // No run is recorded here, though a package may be given up or skipped.
  claim every id, trial in @progress.trials {
    (trial.builds, trial.tests)
      == ((old @progress).trials[id].builds, (old @progress).trials[id].tests)
  }

  claim identical(@shortfalls, old @shortfalls)
  claim if result is :remove(id) { @progress.has_released(id) }

  // A job's room has space for the products that its lane already has.
  claim if result is :start(job) { job.room >= (old @allowance).held_by(job.lane) }

  // Products are removed before another job starts, and none are left at the end.
  claim every id: Id {
    @has_removed(id) == (old self).has_removed(id) or result == :remove(id)
  }

  claim if result is not :remove(_) | :give_up(_) | :skip(_) {
    every id: Id { @has_removed(id) == @progress.has_released(id) }
  }

  claim if result is :done {
    every lane: Lane { @allowance.held_by(lane) == 0 }
  }

  claim if result is :done {
    every id in 0..@progress.trials.size { @has_removed(id) }
  }

  // No other lane's room or products are counted as free.
  claim every lane: Lane {
    @allowance.held_by(lane) == (old @allowance).held_by(lane)
      or (result is :start(job) and job.lane == lane)
      or result == :remove(lane.package)
  }

  if @removable.pop() is some(id) {
    @allowance.hold(Lane { package: id, compiler: :old }, 0)
    @allowance.hold(Lane { package: id, compiler: :new }, 0)
    return :remove(id)
  }

  // A package that's ready to run can be skipped too, so this comes before any start.
  if @options.skips.first_where(id => @progress.can_skip(id)) is some(id) {
    @removable += @progress.interrupt(id, :skipped)
    return :skip(id)
  }

  if @running.size >= @options.max_jobs { return :wait }
  if @first_lane_that_fits() is some(lane) { return @start_if_allowed(lane, @wanted_room(lane)) }
  if not @running.is_empty() { return :wait }

  // Waiting would free nothing, so the first package has to do with what there is.
  id = @queue.last() else {
    prove every each in 0..@progress.trials.size { @progress.has_released(each) } by {
      released_unless_needed(@progress, each)
    }

    return :done
  }

  lane = Lane {
    package: id,
    compiler: if @progress.trials[id].needs_run(:old) { :old } else { :new },
  }

  prove @progress.may_run(id, lane.compiler) and not @running.has(lane)
  room = min(@wanted_room(lane), @allowance.available_to(lane) - @bytes_to_save(lane))
  if room > @room_to_exceed(lane) and room >= @allowance.held_by(lane) {
    return @start_if_allowed(lane, room)
  }

  // The others may free some room as they finish, so it gets one more turn after theirs.
  if @postponed.add(id) {
    proof pigeonhole_in_range(@postponed.keys(), each => each, 0, @progress.trials.size)
    @move_to_back(id)
    return :postpone(id)
  }

  @give_up(lane)
  :give_up(id)
}

fn Schedule.start_if_allowed(edit self, lane: Lane, room: Size) -> Step {
  proved require @is_startable(lane, room)

  if @runs_allowed is some(allowed) {
    if allowed == 0 {
      return if @running.is_empty() { :pause } else { :wait }
    }

    @runs_allowed = allowed - 1
  }

  :start(@start(lane, room))
}

spec fn Schedule.is_startable(self, lane: Lane, room: Size) -> Bool {
  @progress.may_run(lane.package, lane.compiler)
    and not @running.has(lane)
    and not @options.skips.has(lane.package)
    and @allowance.held_by(lane)
      <= room
      <= room_wanted(@progress.collection, @options, @shortfalls.outgrown, @inherited, lane)
    and @running.size < @options.max_jobs
    and room > @room_to_exceed(lane)
}

// Returns the first lane that can run with all the room that it wants, and still leave theirs to
// the lanes ahead of it. Without that, packages that ran early could fill the disk with products
// that have to stay until an earlier package, which no longer fits, has finished.
fn Schedule.first_lane_that_fits(edit self) -> Lane? {
  claim identical(self, Schedule { ..old self, queue: @queue })
  claim if result is some(lane) {
    @progress.may_run(lane.package, lane.compiler) and not @running.has(lane)
  }

  claim if result is some(lane) {
    room_wanted(@progress.collection, @options, @shortfalls.outgrown, @inherited, lane)
        + @bytes_to_save(lane)
      <= @allowance.available_to(lane)
  }

  claim if result is none and @queue.last() is some(id) { not @progress.trials[id].is_finished() }

  // Saved copies don't last, so it's enough to leave room for the largest that those ahead need.
  var spare: Int = @allowance.free, largest_copy = 0
  for at in reverse 0..@queue.size {
    invariant 0 <= spare <= @allowance.free
    invariant at <= @queue.size
      and (at == @queue.size or not @progress.trials[@queue[@queue.size - 1]].is_finished())

    id = @queue[at]
    if @progress.trials[id].is_finished() {
      _ = @queue.remove(at)
      continue
    }

    for compiler in Compiler.all {
      lane = Lane { package: id, compiler }
      spare -= @wanted_room(lane) - (@running.get(lane)?.room else @allowance.held_by(lane))
      if spare < 0 { return none }
      if @can_start(lane) {
        return if spare >= max(largest_copy, @bytes_to_save(lane)) { lane } else { none }
      }
    }

    for compiler in Compiler.all {
      largest_copy = max(largest_copy, @copy_to_come(Lane { package: id, compiler }))
    }
  }

  none
}

fn Schedule.can_start(self, lane: Lane) -> Bool {
  claim result == (@progress.may_run(lane.package, lane.compiler) and not @running.has(lane))

  @progress.is_ready(lane.package)
    and @progress.trials[lane.package].needs_run(lane.compiler)
    and not @running.has(lane)
}

// A lane's room doubles each time that it runs out.
fn Schedule.wanted_room(self, lane: Lane) -> Int {
  asked_for = @progress.collection.packages[lane.package].room?.bytes else @options.room
  first_room = max(asked_for, @inherited.get(lane) else 0)
  if @shortfalls.outgrown.get(lane) is some(room) { max(first_room, 2 * room) } else { first_room }
}

// What the next job of a lane that isn't running has to save, which is its products if it's a test.
fn Schedule.bytes_to_save(self, lane: Lane) -> Size {
  if @progress.trials[lane.package].is_built() { @allowance.held_by(lane) } else { 0 }
}

// The most that a saved copy could add to what the lane holds. A build may fill all its room.
fn Schedule.copy_to_come(self, lane: Lane) -> Int {
  is_built = @progress.trials[lane.package].builds.of(lane.compiler).has_passed
  if not is_built { return @wanted_room(lane) }
  if @running.has(lane) { 0 } else { @allowance.held_by(lane) }
}

// There's no point in running the lane with this much room or less.
pub fn Schedule.room_to_exceed(self, lane: Lane) -> Size { @shortfalls.too_little.get(lane) else 0 }

// Moves a package to the end of the queue, followed by those that are waiting for it.
fn Schedule.move_to_back(edit self, first: Id) {
  proved require first < @progress.trials.size
  claim identical(self, Schedule { ..old self, queue: @queue })

  var moved = Set<Id>.of([first])
  for at, id in reverse @queue {
    invariant every done in at..@queue.size {
      every other in moved {
        if @progress.waits_for(@queue[done], other) { moved.has(@queue[done]) }
      }
    }

    dependencies = @progress.collection.packages[id].dependencies
    if dependencies.any(dependency => moved.has(dependency)) { moved.add(id) }
  }

  proof split_keeps_order(@progress, @queue, moved)
  @queue = @queue.filter(id => moved.has(id)) + @queue.filter(id => not moved.has(id))
}

fn Schedule.give_up(edit self, lane: Lane) {
  proved require @running.is_empty() and @progress.may_run(lane.package, lane.compiler)

  // A package is only given up if all the room that's left beside its saved copy is no more than it
  // has run out with, or can't even hold its products.
  proved require @allowance.available_to(lane) - @bytes_to_save(lane)
    < max(@room_to_exceed(lane) + 1, @allowance.held_by(lane))

  claim identical(self, Schedule { ..old self, progress: @progress, removable: @removable })
  claim @progress.runs_left() < (old @progress).runs_left()
  claim every id: Id { @has_removed(id) == (old self).has_removed(id) }

  @removable += @progress.interrupt(lane.package, :out_of_room)
}

// allow(slow-guard): one pass over a package's dependencies is cheap beside a build.
fn Schedule.start(edit self, lane: Lane, room: Size) -> Job {
  require @can_start(lane)
  proved require @is_startable(lane, room)

  trial = @progress.trials[lane.package]
  stage = trial.stage()
  attempt = trial.at(stage).of(lane.compiler).failures + 1
  job = Job { lane, stage, room, saved_bytes: @bytes_to_save(lane), attempt }
  @allowance.hold(lane, room + job.saved_bytes)
  @running[lane] = job
  job
}

// Records how a job ended, and how much it has left on disk.
pub fn Schedule.finish(edit self, lane: Lane, outcome: Outcome, product_bytes: Size) {
  require @running.get(lane) is some(started) and product_bytes <= started.room
  claim every id: Id { @has_removed(id) == (old self).has_removed(id) }
  claim @runs_allowed == old @runs_allowed

  // However a job ends, the end of the survey is nearer.
  claim is_nearer(@distance(), (old self).distance())

  // A result goes on its own package's record, for the compiler and stage that the job ran.
  claim if outcome is :completed(run) {
    (old self).job_in(lane) is some(job)
      and @progress.trials[lane.package].has_recorded(
        (old @progress).trials[lane.package],
        lane.compiler,
        job.stage,
        run,
      )
      and @progress.has_only_changed(old @progress, lane.package)
  }

  claim every other: Lane {
    @job_in(other) == if other == lane { none } else { (old self).job_in(other) }
  }

  // Running out of room isn't held against any package.
  claim if outcome is :exhausted { identical(@progress, old @progress) }

  // The room that it ran out with is remembered until the lane completes a run.
  claim if outcome is :exhausted { (old @running).get(lane)?.room == @room_to_exceed(lane) }
  claim every other: Lane {
    if other != lane { @room_to_exceed(other) == (old self).room_to_exceed(other) }
  }

  claim every other: Lane {
    @allowance.held_by(other)
      == if other == lane { product_bytes } else { (old @allowance).held_by(other) }
  }

  job = @running.swap_remove(lane) else panic("only a job that was started can finish")
  @allowance.hold(lane, product_bytes)
  @shortfalls.add_run(lane, job.room, outcome)
  match outcome {
    :completed(run) => @removable += @progress.record(lane.package, lane.compiler, run)
    :exhausted => {
      proof sum_differs_at(
        range_list(0, @progress.trials.size),
        lane.package,
        id => untried_by(id, @options.disk, @shortfalls.too_little),
        id => untried_by(id, @options.disk, old @shortfalls.too_little),
      )
    }
  }
}
