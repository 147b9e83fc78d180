import ./helpers { Few, Jobs, collection_of, depends_on, few, ids_below, linked_collection }
import ./history { RecordedRun }
import ./trial { Verdict }

type Small = Int where 0 <= it <= 8
type FirstRoom = Int where 1 <= it <= 5

fn limits(disk: Size, room: Size, max_jobs: Size) -> Options {
  Options { disk, room, max_jobs, repeats: 1 }
}

fn fresh(collection: Collection, options: Options) -> Schedule {
  Schedule.new(History.new(collection, options.repeats), options)
}

// The survey is stopped after so many steps, and resumed with these options. The disk is raised to
// the size of the kept products if it's less.
data Stop { after: Small, options: Options }

// Plays a survey to its end, and checks the rules about the disk against its own account of it.
// `picks` chooses which job ends next, and `run` returns its outcome and the size of its products.
fn play(
  collection: Collection,
  options: Options,
  picks: [u8],
  run: fn(Job) -> (Outcome, Size),
) -> List<Verdict> {
  play_with_stops(collection, options, picks, [], run)
}

fn play_with_stops(
  collection: Collection,
  first_options: Options,
  picks: [u8],
  stops: [Stop],
  run: fn(Job) -> (Outcome, Size),
) -> List<Verdict> {
  var options = first_options, history = History.new(collection, first_options.repeats)
  var schedule = Schedule.new(history, options)
  var running = List<Job>(), on_disk = Map<Lane, Int>(), stopped = 0, steps = 0
  for turn in 0..10_000 {
    if stops.get(stopped) is some(stop) and stop.after == steps {
      for job in running {
        if job.stage is :test {
          on_disk[job.lane] -= job.room
        } else {
          _ = on_disk.swap_remove(job.lane)
        }
      }

      on_disk.retain((lane, _) => not schedule.progress.is_released[lane.package])
      expect history.kept.size == on_disk.size
        and history.kept.all((lane, bytes) => on_disk[lane] == bytes)
      options = Options { ..stop.options, disk: max(stop.options.disk, history.kept_bytes()) }
      schedule = Schedule.new(history, options)
      (running, stopped, steps) = ([], stopped + 1, 0)
      continue
    }

    steps += 1
    match schedule.next() {
      :start(job) => {
        expect not options.skips.has(job.lane.package)
        for id in ids_below(collection.packages.size) {
          is_used = depends_on(collection, job.lane.package, id)
          if is_used {
            expect on_disk.has(Lane { package: id, compiler: job.lane.compiler })
            expect running.all(other => other.lane.package != id)
          }
        }

        expect on_disk.has(job.lane) == (job.stage is :test)
        expect job.room >= (on_disk.get(job.lane) else 0)
        running.push(job)

        // A test's products are on the disk twice, and only one of those is in its room.
        on_disk[job.lane] = job.room + (on_disk.get(job.lane) else 0)
        expect on_disk.values().sum() <= options.disk and running.size <= options.max_jobs
      }
      :remove(id) => {
        expect running.all(job => job.lane.package != id)
        on_disk.retain((lane, _) => lane.package != id)
      }
      :postpone(id) => expect history.add(id, :postponed)
      :give_up(id) => expect history.add(id, :given_up)
      :skip(id) => expect history.add(id, :skipped)
      :pause => {
        expect running.is_empty()
        return schedule.progress.trials.map(trial => trial.verdict())
      }
      :wait => {
        pick = if picks.is_empty() { 0 } else { Int(picks[turn % picks.size]) }
        job = running.remove(pick % running.size)
        (outcome, product_bytes) = run(job)
        if job.stage is :test or outcome is :completed(:passed) {
          on_disk[job.lane] = product_bytes
        } else {
          _ = on_disk.swap_remove(job.lane)
        }

        left = on_disk.get(job.lane) else 0
        schedule.finish(job.lane, outcome, left)
        recorded = RecordedRun {
          compiler: job.lane.compiler,
          room: job.room,
          outcome,
          product_bytes: left,
        }

        expect history.add(job.lane.package, :ran(recorded))
      }
      :done => {
        expect running.is_empty() and on_disk.is_empty()
        return schedule.progress.trials.map(trial => trial.verdict())
      }
    }
  }

  panic("the survey didn't end")
}

fn Schedule.start_all(edit self) -> Text {
  var started = List<Text>()
  while @next() is :start(job) {
    started.push("p{job.lane.package} {job.lane.compiler} {job.room}")
  }

  started.join(", ")
}

test "as many jobs start as the limits on jobs and on disk allow" {
  collection = collection_of([[], [], []])
  var by_jobs = fresh(collection, limits(100, 10, 3))
  expect by_jobs.start_all() == "p0 old 10, p0 new 10, p1 old 10"

  var by_disk = fresh(collection, limits(29, 10, 9))
  expect by_disk.start_all() == "p0 old 10, p0 new 10"
}

test "a package runs ahead of one that's waiting only if there's room for both, and for a copy" {
  collection = collection_of([[], [0], []])
  var roomy = fresh(collection, limits(70, 10, 9))
  expect roomy.start_all() == "p0 old 10, p0 new 10, p2 old 10, p2 new 10"

  var tight = fresh(collection, limits(each(49, 59), 10, 9))
  expect tight.start_all() == "p0 old 10, p0 new 10"
}

test "a package that asks for more than the allowance is tried with all there is" {
  var schedule = fresh(collection_of([[]]), limits(30, 50, 9))
  expect schedule.start_all() == "p0 old 30"
}

test "if the packages would fit one at a time, each gets all its room however they overlap" (
  links: List<(Few, Few)>,
  product_sizes: [Small; 6],
  max_jobs: Jobs,
  picks: List<u8>,
) {
  collection = linked_collection(links)
  room = 8
  ids = ids_below(few)

  // That's two rooms, or if it's more, a test's room beside its copy and the other's products.
  peaks = ids.map(turn => {
    kept = ids.filter(id => id < turn and ids[turn..].any(user => depends_on(collection, user, id)))
    2 * (room + kept.sum(id => product_sizes[id])) + max(2 * product_sizes[turn] - room, 0)
  })

  verdicts = play(collection, limits(peaks.max() else 0, room, max_jobs), picks, job => {
    expect job.room == room
    (:completed(:passed), product_sizes[job.lane.package])
  })

  expect verdicts.all(verdict => verdict is :unchanged)
}

// Plays a survey in which each run passes if it has the room that its package needs. Returns the
// verdicts, and the rooms of the first package's builds with the new compiler.
fn play_needs(
  dependencies: [List<Id>],
  needs: [Size],
  product_sizes: [Size],
  options: Options,
) -> (List<Verdict>, List<Size>) {
  var rooms = List<Size>()
  verdicts = play(collection_of(dependencies), options, [], job => {
    id = job.lane.package
    if id == 0 and job.lane.compiler is :new and job.stage is :build { rooms.push(job.room) }
    (if job.room < needs[id] { :exhausted } else { :completed(:passed) }, product_sizes[id])
  })

  (verdicts, rooms)
}

test "the room doubles until it's enough" {
  (verdicts, rooms) = play_needs([[]], [35], [1], limits(1000, 10, 2))
  expect verdicts == [:unchanged] and rooms == [10, 20, 40]
}

test "if double won't fit, the last try gets all that's free" {
  (verdicts, rooms) = play_needs([[]], [48], [1], limits(50, 10, 2))
  expect verdicts == [:unchanged] and rooms == [10, 20, 40, 49]
}

test "a package that can never fit blocks its dependents, and nothing else" {
  (verdicts, _) = play_needs([[], [0], []], [51, 1, 1], [1, 1, 1], limits(50, 10, 2))
  expect verdicts == [:out_of_room(:build), :blocked, :unchanged]
}

test "needed products aren't removed to make room" {
  (verdicts, _) = play_needs([[], [0]], [20, 21], [20, 1], limits(60, 20, 2))
  expect verdicts == [:unchanged, :out_of_room(:build)]
}

test "tests are out of room just when their room and the saved copy can't fit, and block nobody" {
  // The other compiler's products take 20, and so does the copy.
  needs = each(20, 25)
  disk = each(50..70)
  (verdicts, _) = play_needs([[], [0]], [needs, 1], [20, 0], limits(disk, 25, each(1, 4)))
  expect verdicts
    == [if disk >= 40 + needs { Verdict.unchanged } else { :out_of_room(:test) }, :unchanged]
}

test "a package that doesn't fit gets another turn once others have freed their room" {
  // p1 only fits when p0's products have gone, and p3 is the last to need those.
  dependencies: List<List<Id>> = [[], [], [1], [0]]
  (verdicts, _) = play_needs(dependencies, [20, 40, 1, 1], [20, 1, 1, 1], limits(60, 5, 1))
  expect verdicts.all(verdict => verdict is :unchanged)
}

test "a survey pauses just when it needs more runs than it may start" {
  limit = each(0..=12)
  var runs = 0

  // Each of the four builds is exhausted once, and the second package's both fail.
  options = Options { ..limits(1000, 10, each(1, 4)), max_runs: limit }
  verdicts = play(collection_of([[], []]), options, [], job => {
    runs += 1
    if job.room == 10 { return (:exhausted, 0) }
    (:completed(if job.lane.package == 0 { :passed } else { :failed("error") }), 1)
  })

  expect runs == min(limit, 10) and verdicts.has(:unfinished) == (limit < 10)
}

test "a survey whose last run leaves only a package to give up doesn't pause" {
  options = Options { ..limits(10, 10, 1), max_runs: 1 }
  expect play_needs([[], [0]], [11, 1], [1, 1], options).0 == [:out_of_room(:build), :blocked]
}

test "a skip uses no run, and waits for the builds below it but not for their tests" {
  limit = each(0..=4)
  options = Options { ..limits(100, 10, each(1, 4)), max_runs: limit, skips: [1] }
  verdicts = play(collection_of([[], [0], [1]]), options, [], _ => (:completed(:passed), 1))
  expect verdicts[0] == if limit < 4 { Verdict.unfinished } else { :unchanged }
  expect verdicts[1] == if limit < 2 { Verdict.unfinished } else { :skipped(:build) }
  expect verdicts[2] == if limit < 2 { Verdict.unfinished } else { :blocked }
}

// What one package does with one compiler. Each stage fails this many times before it passes.
data Behavior {
  needs: Small,
  product_bytes: Small,
  build_failures: Failures,
  test_failures: Failures,
}

type Failures = Int where 0 <= it <= 2
type Tight = Int where 1 <= it <= 60

// The verdict of a package whose dependencies have built, with one repeat and room enough.
fn own_verdict(with_old: Behavior, with_new: Behavior) -> Verdict {
  stages = [
    (Stage.build, with_old.build_failures, with_new.build_failures),
    (Stage.test, with_old.test_failures, with_new.test_failures),
  ]
  for (stage, old_failures, new_failures) in stages {
    if old_failures > 0 and new_failures > 0 { return :old_failure(stage) }
    if new_failures == 2 { return :regression(stage) }
    if old_failures == 2 { return :fix(stage) }
  }

  if stages.any(((_, a, b)) => a + b > 0) { :flaky } else { :unchanged }
}

fn act_out(behaviors: [(Behavior, Behavior)], job: Job) -> (Outcome, Size) {
  pair = behaviors[job.lane.package]
  behavior = if job.lane.compiler is :old { pair.0 } else { pair.1 }
  failures = if job.stage is :build { behavior.build_failures } else { behavior.test_failures }
  if job.room < max(behavior.needs, behavior.product_bytes) {
    return (:exhausted, behavior.product_bytes)
  }

  (
    :completed(if job.attempt <= failures { :failed("error") } else { :passed }),
    behavior.product_bytes,
  )
}

test "with one job, a survey that's stopped does just the runs of an unbroken one, on any disk" (
  links: List<(Few, Few)>,
  behaviors: [(Behavior, Behavior); 6],
  disk: Tight,
  first_room: FirstRoom,
  gaps: [Small; 30],
) {
  collection = linked_collection(links)
  options = limits(disk, first_room, 1)
  stops = gaps.map(after => Stop { after, options })
  var unbroken = List<Job>(), resumed = List<Job>()
  expected = play(collection, options, [], job => {
    unbroken.push(job)
    act_out(behaviors, job)
  })

  verdicts = play_with_stops(collection, options, [], stops, job => {
    resumed.push(job)
    act_out(behaviors, job)
  })

  expect verdicts == expected and resumed == unbroken
}

test "a test has room for its products, though the first room was lowered since its build" {
  stop = Stop { after: 4, options: limits(100, 1, 1) }
  verdicts = play_with_stops(collection_of([[]]), limits(100, 30, 1), [], [stop], job => {
    expect job.room == if job.stage is :build { 30 } else { 20 }
    (:completed(:passed), 20)
  })

  expect verdicts == [:unchanged]
}

test "whatever the order, the allowance and the stops, a lack of room never changes who is blamed" (
  links: List<(Few, Few)>,
  behaviors: [(Behavior, Behavior); 6],
  disk: Tight,
  is_roomy: Bool,
  first_room: FirstRoom,
  max_jobs: Jobs,
  picks: List<u8>,
  changes: List<(Small, Tight, FirstRoom, Jobs)>,
) {
  collection = linked_collection(links)
  options = limits(if is_roomy { 200 } else { disk }, first_room, max_jobs)
  stops = changes.map(((after, new_disk, room, jobs)) => {
    Stop { after, options: limits(if is_roomy { 200 } else { new_disk }, room, jobs) }
  })

  var exhausted_with = Map<Lane, Size>()
  verdicts = play_with_stops(collection, options, picks, stops, job => {
    expect job.room > (exhausted_with.swap_remove(job.lane) else 0)
    ending = act_out(behaviors, job)
    if ending.0 is :exhausted { exhausted_with[job.lane] = job.room }
    ending
  })

  unbuilt = ids_below(few).filter(id => {
    verdicts[id] is :regression(:build) | :fix(:build) | :old_failure(:build) | :out_of_room(:build)
  })

  for id in ids_below(few) {
    if unbuilt.any(cause => depends_on(collection, id, cause)) {
      expect verdicts[id] == :blocked
    } else if is_roomy or verdicts[id] is not :out_of_room(_) {
      expect verdicts[id] == own_verdict(behaviors[id].0, behaviors[id].1)
    }
  }
}

test "whatever each command skips, only those packages and the ones above them lose their verdicts" (
  links: List<(Few, Few)>,
  behaviors: [(Behavior, Behavior); 6],
  max_jobs: Jobs,
  picks: List<u8>,
  first_skips: Few?,
  changes: List<(Small, Few?, Few?)>,
) {
  collection = linked_collection(links)
  roomy = limits(200, 8, max_jobs)
  skipping = Options { ..roomy, skips: ids_below(few).filter(id => id == first_skips) }
  stops = changes.map(((after, a, b)) => {
    Stop {
      after,
      options: Options { ..roomy, skips: ids_below(few).filter(id => id == a or id == b) },
    }
  })

  var built = Set<Lane>()
  verdicts = play_with_stops(collection, skipping, picks, stops, job => {
    ending = act_out(behaviors, job)
    if ending.0 is :completed(:passed) { built.add(job.lane) }
    ending
  })

  unbuilt = ids_below(few).filter(package => {
    Compiler.all.any(compiler => not built.has(Lane { package, compiler }))
  })

  for id in ids_below(few) {
    is_named = id == first_skips or stops.any(stop => stop.options.skips.has(id))
    if unbuilt.any(cause => depends_on(collection, id, cause)) {
      expect verdicts[id] == :blocked
    } else if is_named and verdicts[id] is :skipped(stage) {
      expect (stage is :build) == unbuilt.has(id)
    } else {
      expect verdicts[id] == own_verdict(behaviors[id].0, behaviors[id].1)
    }
  }
}

test "with the same skips, a survey ends alike however it's stopped" (
  links: List<(Few, Few)>,
  behaviors: [(Behavior, Behavior); 6],
  skips: List<Few>,
  max_jobs: Jobs,
  picks: List<u8>,
  gaps: List<Small>,
) {
  collection = linked_collection(links)
  options = Options { ..limits(200, 2, max_jobs), skips: skips.map(id => Id(id)) }
  stops = gaps.map(after => Stop { after, options })
  verdicts = play_with_stops(collection, options, picks, stops, job => act_out(behaviors, job))

  var expected = List<Verdict>(), unbuilt = List<Id>()
  for id in ids_below(few) {
    verdict: Verdict = if unbuilt.any(cause => depends_on(collection, id, cause)) {
      :blocked
    } else if options.skips.has(id) {
      :skipped(:build)
    } else {
      own_verdict(behaviors[id].0, behaviors[id].1)
    }

    if verdict is :regression(:build) | :fix(:build) | :old_failure(:build) | :skipped(_) {
      unbuilt.push(id)
    }

    expected.push(verdict)
  }

  expect verdicts == expected
}
