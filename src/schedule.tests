import ./helpers { Few, collection_of, depends_on, few, ids_below, linked_collection }
import ./trial { Verdict }

type Small = Int where 0 <= it <= 8
type Jobs = Int where 1 <= it <= 5

fn limits(disk: Size, room: Size, max_jobs: Size) -> Options {
  Options { disk, room, max_jobs, repeats: 1 }
}

// Plays a survey to its end, and checks the rules about the disk against its own account of it.
// `picks` chooses which job ends next, and `run` returns its result and the size of its products.
fn play(
  collection: Collection,
  options: Options,
  picks: [u8],
  run: fn(Job) -> (Result, Size),
) -> List<Verdict> {
  var schedule = Schedule.new(collection, options)
  var running = List<Job>(), on_disk = Map<Lane, Int>()
  for turn in 0..10_000 {
    match schedule.next() {
      :start(job) => {
        for id in ids_below(collection.packages.size) {
          is_used = depends_on(collection, job.lane.package, id)
          if is_used {
            expect on_disk.has(Lane { package: id, compiler: job.lane.compiler })
          }
        }

        expect on_disk.has(job.lane) == (job.stage is :test)
        expect job.room >= (on_disk.get(job.lane) else 0)
        running.push(job)
        on_disk[job.lane] = job.room
        expect on_disk.values().sum() <= options.disk and running.size <= options.max_jobs
      }
      :remove(id) => {
        expect running.all(job => job.lane.package != id)
        on_disk.retain((lane, _) => lane.package != id)
      }
      :wait => {
        pick = if picks.is_empty() { 0 } else { Int(picks[turn % picks.size]) }
        job = running.remove(pick % running.size)
        (result, product_bytes) = run(job)
        if job.stage is :test or result is :passed {
          on_disk[job.lane] = product_bytes
        } else {
          _ = on_disk.swap_remove(job.lane)
        }

        schedule.finish(job.lane, result, on_disk.get(job.lane) else 0)
      }
      :done => {
        expect running.is_empty() and on_disk.is_empty()
        return schedule.progress.trials.map(trial => trial.verdict())
      }
    }
  }

  panic("the survey didn't end")
}

fn Schedule.start_all(edit self) -> Text {
  var started = List<Text>()
  while @next() is :start(job) {
    started.push("p{job.lane.package} {job.lane.compiler} {job.room}")
  }

  started.join(", ")
}

test "as many jobs start as the limits on jobs and on disk allow" {
  collection = collection_of([[], [], []])
  var by_jobs = Schedule.new(collection, limits(100, 10, 3))
  expect by_jobs.start_all() == "p0 old 10, p0 new 10, p1 old 10"

  var by_disk = Schedule.new(collection, limits(29, 10, 9))
  expect by_disk.start_all() == "p0 old 10, p0 new 10"
}

test "a package runs ahead of one that's waiting only if there's room for both" {
  collection = collection_of([[], [0], []])
  var roomy = Schedule.new(collection, limits(60, 10, 9))
  expect roomy.start_all() == "p0 old 10, p0 new 10, p2 old 10, p2 new 10"

  var tight = Schedule.new(collection, limits(49, 10, 9))
  expect tight.start_all() == "p0 old 10, p0 new 10"
}

test "a package that asks for more than the allowance is tried with all there is" {
  var schedule = Schedule.new(collection_of([[]]), limits(30, 50, 9))
  expect schedule.start_all() == "p0 old 30"
}

test "if the packages would fit one at a time, each gets all its room however they overlap" (
  links: List<(Few, Few)>,
  product_sizes: [Small; 6],
  max_jobs: Jobs,
  picks: List<u8>,
) {
  collection = linked_collection(links)
  room = 8
  ids = ids_below(few)
  peaks = ids.map(turn => {
    kept = ids.filter(id => id < turn and ids[turn..].any(user => depends_on(collection, user, id)))
    2 * (room + kept.sum(id => product_sizes[id]))
  })

  verdicts = play(collection, limits(peaks.max() else 0, room, max_jobs), picks, job => {
    expect job.room == room
    (:passed, product_sizes[job.lane.package])
  })

  expect verdicts.all(verdict => verdict is :unchanged)
}
