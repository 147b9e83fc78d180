// Carries out a schedule. One task owns the schedule, and the others each do one job at a time.
import queue { Queue }
import system
import tasks
import ./allowance { Lane }
import ./collection { Collection, Id }
import ./history { RecordedRun, History }
import ./progress { Progress, released_unless_needed }
import ./record { Record }
import ./run_log { RunLog }
import ./schedule { Job, Options, Outcome, Schedule }
import ./sizes
import ./trial { Compiler }
import ./workspace { Area, Place, Workspace, products_of, scratch_of, stamps_of }

// All that a builder is told. The folders' paths are absolute.
pub data Request {
  job: Job,
  package: Text,
  dependencies: List<Text>,
  products: Text,
  scratch: Text,
}

pub port Builder {
  // `unusable` says why the builder itself didn't work, which is no fault of the package's.
  run(request: Request) within forever -> ended(Outcome) | unusable(Text)
}

// The reasons that a survey can't go on, apart from trouble with its folders.
pub type Halt = interrupted | builder_unusable(Text)

pub Halt is Shown {
  fn text(self) -> Text {
    match self {
      :interrupted => "interrupted"
      :builder_unusable(reason) => "the builder can't be run: {reason}"
    }
  }
}

const min_watch_pause = 1s
const replaced_error = "products folder replaced"

// What a worker hands back. `product_bytes` is the size of what the job's lane now has on disk.
data FinishedJob { job: Job, outcome: Outcome, product_bytes: Size }

// Carries on from a history, and adds whatever happens to the record.
pub fn run(
  history: History,
  options: Options,
  workspace: Workspace,
  edit record: Record,
) -> Progress {
  proved require can_carry_on(history, options)
  claim if succeeds { is_result_of(result, history.progress.collection, options) }

  claim never uses files except [coordinate, perform]

  collection = history.progress.collection
  workers = min(options.max_jobs, 2 * collection.packages.size)

  // The schedule never has more jobs out than there are workers, so neither queue can fill up.
  Queue<Job>.new(workers).with_handle(jobs => Queue<FinishedJob>.new(workers).with_handle(ends => {
    (progress, _) = tasks.all(
      () => coordinate(history, options, workspace, edit record, jobs, ends),
      () => tasks.each_index(workers, _ => {
        while queue.pop(jobs) is :ok(job) {
          if not queue.put(ends, perform(job, collection, workspace)) { return }
        }
      }),
    )

    progress
  }))
}

pub spec fn can_carry_on(history: History, options: Options) -> Bool {
  history.kept.values().sum() <= options.disk
    and every trial in history.progress.trials { trial.repeats == options.repeats }
}

// A survey that isn't stopped, and has no limit on its runs, finishes every package.
spec fn is_result_of(progress: Progress, collection: Collection, options: Options) -> Bool {
  identical(progress.collection, collection) and every trial in progress.trials {
    trial.repeats == options.repeats and (trial.is_finished() or options.max_runs is not none)
  }
}

// Hands out jobs, takes in how they ended, and removes products, until the schedule is done or
// pauses.
fn coordinate(
  history: History,
  options: Options,
  workspace: Workspace,
  edit record: Record,
  jobs: concurrent fn(take queue.Request<Job>) -> queue.Response<Job>,
  ends: concurrent fn(take queue.Request<FinishedJob>) -> queue.Response<FinishedJob>,
) -> Progress {
  proved require can_carry_on(history, options)
  claim if succeeds { is_result_of(result, history.progress.collection, options) }

  // It starts no more runs than it may, and only leaves a package unfinished if it has used them
  // all.
  claim if options.max_runs is some(limit) { queue.put<Job>.calls.size <= limit }
  claim if succeeds and any trial in result.trials { not trial.is_finished() } {
    options.max_runs is some(limit) and queue.put<Job>.calls.size == limit
  }

  // It starts no run of a package that it was told to skip.
  claim before queue.put<Job>(_, job) { not options.skips.has(job.lane.package) }

  // The schedule keeps to the allowance that was given.
  claim before Schedule.new(_, given) { given == options }

  // The workers get the schedule's own jobs, and the schedule gets their own answers.
  claim before queue.put<Job>(_, job) { last Schedule.next returned step and step == :start(job) }
  claim before Schedule.finish(_, lane, outcome, product_bytes) {
    last queue.pop<FinishedJob>(_) returned :ok(finished)
      and (finished.job.lane, finished.outcome, finished.product_bytes)
        == (lane, outcome, product_bytes)
  }

  // Nothing is started, removed or reported on the strength of an event that isn't in the record.
  claim before Schedule.finish(_, _, _, _) {
    last queue.pop<FinishedJob>(_) returned :ok(finished)
      and record_run(finished: finished) returned _
  }

  claim before Schedule.next(_) {
    if last Schedule.next returned :give_up(id) {
      last Record.add(_, package, event) returned _
        and package == history.progress.collection.packages[id].name
        and event is :given_up
    }
  }

  claim before Schedule.next(_) {
    if last Schedule.next returned :skip(id) {
      last Record.add(_, package, event) returned _
        and package == history.progress.collection.packages[id].name
        and event is :skipped
    }
  }

  // It never waits for a job that it didn't hand out.
  claim before queue.pop<FinishedJob>(_) {
    every Schedule.next returned step {
      if step is :start(job) { queue.put<Job>(_, job) returned true }
    }
  }

  // Room isn't handed out again until the products that had it are off the disk.
  claim before queue.put<Job>(_, _) {
    every Schedule.next returned step {
      if step is :remove(id) { remove_products(id: id) returned _ }
    }
  }

  claim if succeeds {
    every id: Id {
      if result.has_released(id) {
        history.progress.has_released(id) or remove_products(id: id) returned _
      }
    }
  }

  claim never uses files except [remove_products, Record.add]

  collection = history.progress.collection
  var schedule = Schedule.new(history, options)
  loop {
    invariant every id: Id {
      if schedule.has_removed(id) {
        history.progress.has_released(id) or remove_products(id: id) returned _
      }
    }

    invariant match options.max_runs {
      some(limit) =>
        schedule.runs_allowed is some(left) and queue.put<Job>.calls.size + left == limit
      none => schedule.runs_allowed is none
    }

    // However the runs turn out, there are only so many steps.
    decreases (schedule.distance().0, schedule.distance().1, schedule.distance().2)

    match schedule.next() {
      :start(job) => if not queue.put(jobs, job) { fail Halt.interrupted }
      :remove(id) => remove_products(workspace, schedule.progress, id)
      :postpone(id) => record.add(collection.packages[id].name, :postponed)
      :give_up(id) => record.add(collection.packages[id].name, :given_up)
      :skip(id) => record.add(collection.packages[id].name, :skipped)
      :wait => {
        :ok(finished) = queue.pop(ends) else fail Halt.interrupted
        record_run(edit record, collection, finished)
        schedule.finish(finished.job.lane, finished.outcome, finished.product_bytes)
      }
      :pause | :done => {
        queue.close(jobs)
        return schedule.progress
      }
    }
  }
}

fn record_run(edit record: Record, collection: Collection, finished: FinishedJob) {
  // A run is recorded as it ended, and only logged once it has been.
  claim before Record.add(_, package, event) {
    package == collection.packages[finished.job.lane.package].name
      and event is :ran(recorded)
      and (recorded.compiler, recorded.room) == (finished.job.lane.compiler, finished.job.room)
      and (recorded.outcome, recorded.product_bytes) == (finished.outcome, finished.product_bytes)
  }

  claim before RunLog.line(_) { Record.add returned _ }
  claim if succeeds { Record.add returned _ }

  FinishedJob { job, outcome, product_bytes } = finished
  name = collection.packages[job.lane.package].name
  record.add(name, :ran(RecordedRun {
    compiler: job.lane.compiler,
    room: job.room,
    outcome,
    product_bytes,
  }))

  _ = RunLog.line(system.unquoted_line("{name}: {describe(job, outcome)}"))
}

fn remove_products(workspace: Workspace, progress: Progress, id: Id) {
  proved require progress.has_released(id)

  // No folder is removed that belongs to a package which is unfinished, or is below one that is.
  claim before Workspace.remove(_, place) {
    every owner, package in progress.collection.packages {
      if package.name == place.package { not progress.is_needed(owner) }
    }
  }

  // Both compilers' products go, since the schedule counts the room of both as free.
  claim if succeeds {
    every compiler: Compiler {
      any Workspace.remove(_, place) returned _ {
        is_folder_of(place, :products, progress.collection, Lane { package: id, compiler })
      }
    }
  }

  claim never uses files except [Workspace.remove]

  proof released_unless_needed(progress, id)
  for compiler in Compiler.all {
    products = products_of(progress.collection, Lane { package: id, compiler })
    workspace.remove(products)
    workspace.remove(stamps_of(products))
  }
}

spec fn is_folder_of(place: Place, area: Area, collection: Collection, lane: Lane) -> Bool {
  (place.area, place.compiler) == (area, lane.compiler)
    and collection.packages.get(lane.package)?.name == place.package
}

// Runs a job, and leaves nothing of it on disk but the products of a build that passed. The claims
// here are those that hold for both stages.
fn perform(job: Job, collection: Collection, workspace: Workspace) -> FinishedJob {
  claim if succeeds { result.job == job and result.product_bytes <= job.room }

  // The job is done by its own stage's function, whose claims say the rest.
  claim before perform_build(given, listed, _) { given == job and identical(listed, collection) }
  claim before perform_test(given, listed, _) { given == job and identical(listed, collection) }
  claim perform_build.calls.size + perform_test.calls.size <= 1
  claim if succeeds {
    (any perform_build returned finished { finished == result })
      or any perform_test returned finished { finished == result }
  }

  // The builder is asked once, about this job.
  claim before ask_builder(request, _, _) {
    request.job == job
      and request.package == collection.packages[job.lane.package].name
      and not ask_builder called
  }

  // A result only counts if the builder ran, and its two folders fitted in its room before they
  // were tidied.
  claim if succeeds and result.outcome is :completed(_) {
    ask_builder returned _ and fitted_size returned some(_)
  }

  claim before fitted_size(_, first, second, room) {
    is_folder_of(first, :products, collection, job.lane)
      and is_folder_of(second, :scratch, collection, job.lane)
      and room == job.room
      and (ask_builder returned _ or Workspace.lend_copy returned false)
      and not Workspace.remove called
      and not Workspace.put_back called
  }

  // It removes only its own scratch, the products of its own build if that didn't pass, and what a
  // test left in place of those that are saved.
  claim before Workspace.remove(_, place) {
    fitted_size returned _
      and (is_folder_of(place, :scratch, collection, job.lane)
        or (is_folder_of(place, :products, collection, job.lane)
          and not Workspace.put_back returned _))
  }

  claim if succeeds {
    any Workspace.remove(_, place) returned _ { place.area is :scratch }
  }

  claim never uses files except [perform_build, perform_test]

  match job.stage {
    :build => perform_build(job, collection, workspace)
    :test => perform_test(job, collection, workspace)
  }
}

// Builds in an empty folder, which is kept if the build passes and is otherwise removed.
fn perform_build(job: Job, collection: Collection, workspace: Workspace) -> FinishedJob {
  proved require job.stage is :build

  // A build that fitted keeps the builder's answer, unless it passed and was found to have replaced
  // its products folder. That one has failed.
  claim if succeeds and fitted_size returned some(_) {
    every ask_builder returned answer {
      result.outcome
        == if Workspace.is_replaced returned true {
          :completed(:failed(replaced_error))
        } else {
          answer
        }
    }
  }

  claim before Workspace.is_replaced(_, place) {
    is_folder_of(place, :products, collection, job.lane)
      and ask_builder returned :completed(:passed)
  }

  // The products of a build that passed are readied to outlast a stop, and count at the size that
  // was measured. Those of any other are removed.
  claim before Workspace.keep(_, place) { is_folder_of(place, :products, collection, job.lane) }
  claim if succeeds and result.outcome is :completed(:passed) {
    Workspace.is_replaced returned false
      and Workspace.keep returned _
      and any fitted_size returned size { size == result.product_bytes }
  }

  claim if succeeds and result.outcome is not :completed(:passed) { result.product_bytes == 0 }
  claim if succeeds {
    (any Workspace.remove(_, place) returned _ { place.area is :products })
      == (result.outcome is not :completed(:passed))
  }

  claim never uses files except [
    files.read,
    Builder.run,
    Workspace.keep,
    Workspace.make,
    Workspace.measure,
    Workspace.remove,
  ]

  (request, products, scratch) = prepare(job, collection, workspace)
  answer = ask_builder(request, workspace, [products, scratch])
  size = fitted_size(workspace, products, scratch, job.room)
  outcome: Outcome = if size is none {
    :exhausted
  } else if answer is :completed(:passed) and workspace.is_replaced(products) {
    :completed(:failed(replaced_error))
  } else {
    answer
  }

  workspace.remove(scratch)
  if outcome is :completed(:passed) and size is some(product_bytes) {
    workspace.keep(products)
    FinishedJob { job, outcome, product_bytes }
  } else {
    workspace.remove(products)
    FinishedJob { job, outcome, product_bytes: 0 }
  }
}

// Tests in a copy of the products, and then puts the build's own folder back.
fn perform_test(job: Job, collection: Collection, workspace: Workspace) -> FinishedJob {
  proved require job.stage is :test

  // A test that fitted keeps the builder's answer, whatever it did to its folder.
  claim if succeeds and fitted_size returned some(_) {
    every ask_builder returned answer { result.outcome == answer }
  }

  claim never uses Workspace.is_replaced

  // It only runs in a whole copy of its own products.
  claim before Workspace.set_aside(_, place) {
    is_folder_of(place, :products, collection, job.lane) and not Workspace.set_aside called
  }

  claim before Workspace.lend_copy(_, lent) {
    any Workspace.set_aside returned saved { identical(saved, lent) }
  }

  claim before ask_builder(_, _, _) {
    Workspace.lend_copy returned true and not Workspace.put_back called
  }

  // However it ends, what was set aside is put back, and counts at the size that it had.
  claim if succeeds {
    Workspace.put_back returned _ and result.product_bytes == job.saved_bytes
  }

  claim before Workspace.put_back(_, returning) {
    any Workspace.set_aside returned saved { identical(saved, returning) }
  }

  claim never uses files except [
    files.read,
    Builder.run,
    Workspace.make,
    Workspace.measure,
    Workspace.remove,
    Workspace.set_aside,
    Workspace.lend_copy,
    Workspace.put_back,
  ]

  (request, products, scratch) = prepare(job, collection, workspace)
  saved = workspace.set_aside(products)
  answer: Outcome = if workspace.lend_copy(saved) {
    ask_builder(request, workspace, [products, scratch])
  } else {
    _ = RunLog.line(
      system.unquoted_line("{request.package}: the disk is too full for a copy of its products")
    )
    :exhausted
  }

  size = fitted_size(workspace, products, scratch, job.room)
  outcome: Outcome = if size is none { :exhausted } else { answer }
  workspace.remove(scratch)
  workspace.put_back(saved)
  FinishedJob { job, outcome, product_bytes: job.saved_bytes }
}

// Makes a job's folders. Returns what its builder is to be told, its products and its scratch.
fn prepare(job: Job, collection: Collection, workspace: Workspace) -> (Request, Place, Place) {
  products = products_of(collection, job.lane)
  scratch = scratch_of(products)
  workspace.make(products)
  workspace.make(scratch)

  package = collection.packages[job.lane.package]
  request = Request {
    job,
    package: package.name,
    dependencies: package.dependencies.map(id => collection.packages[id].name),
    products: workspace.absolute_path(products),
    scratch: workspace.absolute_path(scratch),
  }

  (request, products, scratch)
}

// Returns the size of the products, or none if they and the scratch don't fit in the room together.
fn fitted_size(workspace: Workspace, products: Place, scratch: Place, room: Size) -> Size? {
  claim if succeeds {
    any Workspace.measure(_, first) returned kept {
      any Workspace.measure(_, second) returned temporary {
        first == products
          and second == scratch
          and (result is not none) == (kept <= room and kept + temporary <= room)
          and if result is some(size) { size == kept }
      }
    }
  }

  claim if succeeds and result is some(size) { size <= room }

  kept = workspace.measure(products)
  temporary = workspace.measure(scratch)
  if kept <= room and temporary <= room - kept { Size(kept) } else { none }
}

// Stops the builder if what it writes in these places outgrows its room.
fn ask_builder(request: Request, workspace: Workspace, places: [Place]) -> Outcome {
  claim before Builder.run(asked) { asked == request }
  claim if succeeds and result is :completed(_) {
    any Builder.run returned answer { answer == :ended(result) }
  }

  (answer, has_outgrown) = tasks.race(
    () => Builder.run(request),
    () => wait_until_outgrown(workspace, places, request.job.room),
  )
  if has_outgrown { return :exhausted }

  match answer {
    :ended(outcome) => outcome
    :unusable(reason) => fail Halt.builder_unusable(reason)
    :canceled | :timed_out => fail Halt.interrupted
    :malformed => fail Halt.builder_unusable("its answer was lost")
  }
}

// Returns false if it's canceled first.
fn wait_until_outgrown(workspace: Workspace, places: [Place], room: Size) -> Bool {
  var pause = min_watch_pause, last_took = 0s
  while tasks.sleep(pause) is :woke {
    start = Clock.monotonic()
    var left: Int = room
    for place in places {
      left -= workspace.peek(place)
      if left < 0 { return true }
    }

    // Looking at a large tree takes time from the other tasks, so it's done less often. One slow
    // look alone may only mean that the survey was held up.
    took = Clock.monotonic() - start
    pause = max(min_watch_pause, min(took, last_took) * 10)
    last_took = took
  }

  false
}

fn describe(job: Job, outcome: Outcome) -> Text {
  ending = match outcome {
    :completed(:passed) => "passed"
    :completed(:failed(error)) => "failed: {error}"
    :exhausted => "ran out of its {sizes.describe(job.room)}"
  }

  "{job.stage} with {job.lane.compiler} {ending}"
}
