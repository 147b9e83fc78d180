import ./helpers { Few, collection_of, depends_on, few, ids_below, linked_collection }

// Passes one stage with both compilers, and returns the packages that this releases.
fn Progress.pass_stage(edit self, id: Id) -> List<Id> {
  @record(id, :old, :passed) + @record(id, :new, :passed)
}

test "a dependent waits for the tests to end, whether they pass, fail, lack room or are skipped" {
  var progress = Progress.new(collection_of([[], [0]]), 1)
  _ = progress.pass_stage(0)
  _ = progress.record(0, :old, :passed)
  expect not progress.is_ready(1)
  match each(Event.all) {
    :pass => _ = progress.record(0, :new, :passed)
    :give_up => _ = progress.interrupt(0, :out_of_room)
    :skip => _ = progress.interrupt(0, :skipped)
    :fail_run => {
      _ = progress.record(0, :new, :failed("error"))
      expect not progress.is_ready(1)
      _ = progress.record(0, :new, :failed("error"))
    }
  }

  expect progress.is_ready(1)
}

test "products stay for a dependent's dependent" {
  var progress = Progress.new(collection_of([[], [0], [1]]), 1)
  for id in [0, 0, 1, 1, 2] { expect progress.pass_stage(id) == [] }
  expect progress.pass_stage(2) == [2, 1, 0]
}

test "a blocked package doesn't hold on to its other dependencies" {
  var progress = Progress.new(collection_of([[], [], [0, 1]]), 1)
  for _ in 0..2 { expect progress.pass_stage(0) == [] }
  expect progress.interrupt(1, :out_of_room).sorted() == [0, 1, 2]
  expect progress.trials[2].verdict() == :blocked
}

test "a package can be skipped once its dependencies have built, and their tests keep the products" {
  var progress = Progress.new(collection_of([[], [0], [1]]), 1)
  _ = progress.record(0, :old, :passed)
  expect not progress.can_skip(1)
  _ = progress.record(0, :new, :passed)
  expect progress.interrupt(1, :skipped).sorted() == [1, 2] and not progress.can_skip(1)
  expect progress.pass_stage(0) == [0]
}

type Event = pass | fail_run | give_up | skip

test "packages are ready, blocked and released exactly when the rules say" (
  links: List<(Few, Few)>,
  steps: List<(Few, Compiler, Event)>,
) {
  collection = linked_collection(links)
  var progress = Progress.new(collection, 1), released = List<Id>()

  // The generated steps are followed by enough passes to finish the survey.
  var all_steps = steps
  for id in 0..few {
    for _ in 0..4 { all_steps.extend([(id, :old, :pass), (id, :new, :pass)]) }
  }

  for (id, compiler, event) in all_steps {
    can_run = progress.is_ready(id) and progress.trials[id].needs_run(compiler)
    if not (can_run or (event is :skip and progress.can_skip(id))) { continue }
    released += match event {
      :pass => progress.record(id, compiler, :passed)
      :fail_run => progress.record(id, compiler, :failed("error"))
      :give_up => progress.interrupt(id, :out_of_room)
      :skip => progress.interrupt(id, :skipped)
    }

    unfinished = ids_below(few).filter(p => not progress.trials[p].is_finished())
    broken = ids_below(few).filter(p => not unfinished.has(p) and not progress.trials[p].is_built())
    for p in ids_below(few) {
      is_needed = unfinished.any(user => user == p or depends_on(collection, user, p))
      expect released.count(each => each == p) == if is_needed { 0 } else { 1 }
      expect progress.is_ready(p)
        == (unfinished.has(p) and not unfinished.any(below => depends_on(collection, p, below)))
      expect (progress.trials[p].interruption == :blocked)
        == broken.any(cause => depends_on(collection, p, cause))
    }
  }

  expect released.size == few
}
