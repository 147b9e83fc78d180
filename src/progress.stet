// The trials of a whole collection: which may run, which are blocked, and whose products may go.
import ./collection { Collection, Id }
import ./trial { Compiler, Repeats, Result, Trial }

pub type Progress {
  pub readonly collection: Collection,
  pub readonly trials: List<Trial>,
  // A package is released once its products may be removed.
  pub readonly is_released: List<Bool>,
}
  claim @trials.size == @collection.packages.size and @is_released.size == @trials.size

  // A package is only run, and so can only be blamed, once all its dependencies have built.
  claim every id, trial in @trials {
    if trial.has_begun() {
      every dependency in @collection.packages[id].dependencies { @trials[dependency].is_built() }
    }
  }

  // A package is only called blocked if one of its dependencies will never build.
  claim every id, trial in @trials {
    if trial.interruption == :blocked {
      any dependency in @collection.packages[id].dependencies { is_broken(@trials[dependency]) }
    }
  }

  // A package is only released once it has finished, and all its dependents are released.
  claim every id, trial in @trials {
    if @is_released[id] {
      trial.is_finished()
        and every dependent in @collection.dependents[id] { @is_released[dependent] }
    }
  }

spec fn is_broken(trial: Trial) -> Bool { trial.is_finished() and not trial.is_built() }

// No products are released while an unfinished package needs them, however far below it they are.
// `chain` begins with that package, and each of the others is a dependency of the one before.
pub proof fn needed_products_stay(progress: Progress, chain: [Id]) {
  require chain.size > 0, every id in chain { id < progress.trials.size }
  require every at in 1..chain.size {
    progress.collection.packages[chain[at - 1]].dependencies.has(chain[at])
  }

  require not progress.trials[chain[0]].is_finished()
  claim not progress.is_released[chain[chain.size - 1]]

  if chain.size > 1 { needed_products_stay(progress, chain[..chain.size - 1]) }
}

pub fn Progress.new(take collection: Collection, repeats: Repeats) -> Progress {
  count = collection.packages.size
  Progress {
    collection,
    trials: List.filled(count, Trial.new(repeats)),
    is_released: List.filled(count, false),
  }
}

pub spec fn Progress.has_released(self, id: Id) -> Bool {
  id < @is_released.size and @is_released[id]
}

// Whether the package is unfinished, and all its dependencies have built with both compilers.
pub fn Progress.is_ready(self, id: Id) -> Bool {
  // The last dependency is the likeliest to be unbuilt, so the search begins there.
  dependencies = @collection.packages[id].dependencies
  not @trials[id].is_finished()
    and dependencies.find_last_where(dependency => not @trials[dependency].is_built()) is none
}

// Records a run, and returns the packages that this releases.
// allow(slow-guard): one pass over a package's dependencies is cheap beside a build.
pub fn Progress.record(edit self, id: Id, compiler: Compiler, run: Result) -> List<Id> {
  require @is_ready(id) and @trials[id].needs_run(compiler)
  claim every released in result { @has_released(released) }
  claim every other: Id {
    if (old self).has_released(other) { @has_released(other) }
  }

  @trials[id].record(compiler, run)
  @release_from(@block_dependents(id))
}

// Ends a trial for lack of room, and returns the packages that this releases.
// allow(slow-guard): one pass over a package's dependencies is cheap beside a build.
pub fn Progress.give_up(edit self, id: Id) -> List<Id> {
  require @is_ready(id)
  claim every released in result { @has_released(released) }
  claim every other: Id {
    if (old self).has_released(other) { @has_released(other) }
  }

  @trials[id].interrupt(:out_of_room)
  @release_from(@block_dependents(id))
}

// If the package has finished without building, ends the trial of everything that depends on it,
// directly or not. Returns the package and those that it blocked.
fn Progress.block_dependents(edit self, origin: Id) -> List<Id> {
  var reached: List<Id> = [origin], next = 0
  while next < reached.size {
    reached += @block_direct_dependents(reached[next])
    next += 1
  }

  reached
}

fn Progress.block_direct_dependents(edit self, cause: Id) -> List<Id> {
  if not @trials[cause].is_finished() or @trials[cause].is_built() { return [] }

  var blocked = List<Id>()
  for dependent in @collection.dependents[cause] {
    invariant every id, trial in @trials {
      trial == (old @trials)[id]
        or (@collection.packages[id].dependencies.has(cause)
          and not (old @trials)[id].is_finished()
          and trial.builds == (old @trials)[id].builds
          and trial.interruption == :blocked)
    }

    if @trials[dependent].is_finished() { continue }
    @trials[dependent].interrupt(:blocked)
    blocked.push(dependent)
  }

  blocked
}

// Releases those of the candidates that nothing needs any more, and then likewise their
// dependencies. A package stays until its dependents are released, and not just finished, since a
// build also needs the products of its dependencies' dependencies.
fn Progress.release_from(edit self, take candidates: List<Id>) -> List<Id> {
  var pending = candidates, released = List<Id>()
  while pending.pop() is some(id) {
    if @is_released[id] or not @trials[id].is_finished() { continue }
    dependents = @collection.dependents[id]
    if dependents.find_last_where(dependent => not @is_released[dependent]) is not none { continue }
    @is_released[id] = true
    released.push(id)
    pending.extend(@collection.packages[id].dependencies)
  }

  released
}
