// The trials of a whole collection: which may run, which are blocked, and whose products may go.
import ./collection { Collection, Id, depending_is_transitive }
import ./trial { Compiler, Interruption, Repeats, Result, Trial }

part proofs/progress

pub type Progress {
  pub readonly collection: Collection,
  pub readonly trials: List<Trial>,
  // A package is released once its products may be removed.
  pub readonly is_released: List<Bool>,
}
  claim @trials.size == @collection.packages.size and @is_released.size == @trials.size

  // A package is only run or given up, and so can only be blamed, once all its dependencies have
  // built, and their tests can no longer be changing the products.
  claim every id, trial in @trials {
    if trial.has_begun() or trial.interruption == :out_of_room {
      every dependency in @collection.packages[id].dependencies {
        @trials[dependency].is_built() and @trials[dependency].is_finished()
      }
    }
  }

  // A package is only skipped once nothing below it can block it.
  claim every id, trial in @trials {
    if trial.interruption == :skipped {
      every dependency in @collection.packages[id].dependencies { @trials[dependency].is_built() }
    }
  }

  // A package is only called blocked if one of its dependencies will never build.
  claim every id, trial in @trials {
    if trial.interruption == :blocked {
      any dependency in @collection.packages[id].dependencies { is_broken(@trials[dependency]) }
    }
  }

  // A package that will never build has blocked all its dependents.
  claim every id, trial in @trials {
    if is_broken(trial) {
      every dependent in @collection.dependents[id] { @trials[dependent].interruption == :blocked }
    }
  }

  // A package is released just when it has finished, and all its dependents are released.
  claim every id, is_released in @is_released {
    is_released == may_release(@collection, @trials, @is_released, id)
  }

spec fn may_release(collection: Collection, trials: [Trial], is_released: [Bool], id: Id) -> Bool {
  trials.size == is_released.size == collection.packages.size
    and id < trials.size
    and trials[id].is_finished()
    and every dependent in collection.dependents[id] { is_released[dependent] }
}

spec fn is_broken(trial: Trial) -> Bool { trial.is_finished() and not trial.is_built() }

// Whether a package had its own turn and didn't build, which makes it the cause of others' blocks.
pub spec fn Progress.is_at_fault(self, id: Id) -> Bool {
  id < @trials.size and is_broken(@trials[id]) and @trials[id].interruption != :blocked
}

// Every package above a broken one is blocked, however far above it is.
pub proof fn all_above_are_blocked(progress: Progress, cause: Id, id: Id) {
  require cause < progress.trials.size and is_broken(progress.trials[cause])
  claim if progress.collection.depends_on(id, cause) {
    progress.trials[id].interruption == :blocked and not progress.trials[id].has_begun()
  }

  decreases id

  if id < progress.trials.size {
    prove every direct in progress.collection.packages[id].dependencies {
      if progress.collection.depends_on(direct, cause) { is_broken(progress.trials[direct]) }
    } by {
      all_above_are_blocked(progress, cause, direct)
    }
  }
}

// If a package's own dependencies have built and finished, so has everything further down.
pub proof fn all_below_are_usable(progress: Progress, id: Id, library: Id) {
  require id < progress.trials.size
  require every direct in progress.collection.packages[id].dependencies {
    progress.trials[direct].is_usable()
  }

  claim if progress.collection.depends_on(id, library) { progress.trials[library].is_usable() }
  decreases id

  prove every direct in progress.collection.packages[id].dependencies {
    if progress.collection.depends_on(direct, library) { progress.trials[library].is_usable() }
  } by {
    all_below_are_usable(progress, direct, library)
  }
}

// A blocked package always has one below it that's at fault.
pub proof fn block_has_a_cause(progress: Progress, id: Id) {
  require id < progress.trials.size and progress.trials[id].interruption == :blocked
  claim any cause: Id {
    progress.is_at_fault(cause) and progress.collection.depends_on(id, cause)
  }

  decreases id

  dependencies = progress.collection.packages[id].dependencies
  if dependencies.first_where(direct => is_broken(progress.trials[direct])) is some(direct) {
    if not progress.is_at_fault(direct) { block_has_a_cause(progress, direct) }
  }
}

// Whether this package, or one that depends on it, is unfinished.
pub spec fn Progress.is_needed(self, id: Id) -> Bool {
  any user, trial in @trials {
    not trial.is_finished() and (user == id or @collection.depends_on(user, id))
  }
}

// Products are released as soon as nothing needs them, and never while an unfinished package does,
// however far below it they are.
pub proof fn released_unless_needed(progress: Progress, id: Id) {
  require id < progress.trials.size
  claim progress.has_released(id) == not progress.is_needed(id)

  if progress.has_released(id) {
    prove every user, trial in progress.trials {
      if progress.collection.depends_on(user, id) { progress.has_released(user) }
    } by {
      all_above_are_released(progress, id, user)
    }
  } else {
    unreleased_is_needed(progress, id)
  }
}

pub fn Progress.new(take collection: Collection, repeats: Repeats) -> Progress {
  claim identical(result.collection, collection)
  claim every trial in result.trials { trial == Trial.new(repeats) }

  count = collection.packages.size
  Progress {
    collection,
    trials: List.filled(count, Trial.new(repeats)),
    is_released: List.filled(count, false),
  }
}

pub spec fn Progress.has_released(self, id: Id) -> Bool {
  id < @is_released.size and @is_released[id]
}

// Whether the package is unfinished, and all its dependencies have built and been tested.
pub fn Progress.is_ready(self, id: Id) -> Bool {
  claim result == (@may_run(id, :old) or @may_run(id, :new))

  // The last dependency is the likeliest to be unfinished, so the search begins there.
  dependencies = @collection.packages[id].dependencies
  prove every dependency in dependencies { dependency < @trials.size }
  not @trials[id].is_finished()
    and dependencies.find_last_where(dependency => not @trials[dependency].is_usable()) is none
}

// Whether the package can use all its dependencies, and is waiting for a result from this compiler.
pub spec fn Progress.may_run(self, id: Id, compiler: Compiler) -> Bool {
  id < @trials.size
    and @trials[id].needs_run(compiler)
    and every dependency in @collection.packages[id].dependencies {
      @trials[dependency].is_usable()
    }
}

// Whether the package is unfinished, and can no longer be blocked. Its dependencies may still have
// tests to run, since those block nobody.
pub fn Progress.can_skip(self, id: Id) -> Bool {
  id < @trials.size
    and not @trials[id].is_finished()
    and @collection.packages[id].dependencies.all(dependency => @trials[dependency].is_built())
}

pub spec fn Progress.runs_left(self) -> Int {
  claim result >= 0

  @trials.sum(trial => trial.runs_left())
}

// Whether `id` depends directly on `other`, which it can't use yet.
pub spec fn Progress.waits_for(self, id: Id, other: Id) -> Bool {
  id < @trials.size
    and @collection.packages[id].dependencies.has(other)
    and not @trials[other].is_usable()
}

// Whether every other package's trial is as it was `before`, unless it has been blocked.
pub spec fn Progress.has_only_changed(self, before: Progress, id: Id) -> Bool {
  identical(@collection, before.collection) and every other, trial in @trials {
    other == id
      or trial == before.trials[other]
      or was_interrupted(before.trials[other], trial, :blocked)
  }
}

// Whether the only change since `before` is that this package was interrupted, and others blocked.
pub spec fn Progress.has_interrupted(self, before: Progress, id: Id, reason: Interruption) -> Bool {
  id < @trials.size and @trials[id].interruption == reason and @has_only_changed(before, id)
}

spec fn was_interrupted(before: Trial, after: Trial, reason: Interruption) -> Bool {
  not before.is_finished()
    and after.interruption == reason
    and (after.repeats, after.builds, after.tests) == (before.repeats, before.builds, before.tests)
}

// Records a run, and returns the packages that this releases.
// allow(slow-guard): one pass over a package's dependencies is cheap beside a build.
pub fn Progress.record(edit self, id: Id, compiler: Compiler, run: Result) -> List<Id> {
  require @is_ready(id) and @trials[id].needs_run(compiler)
  claim @trials[id].has_recorded((old @trials)[id], compiler, (old @trials)[id].stage(), run)
  claim @has_only_changed(old self, id)
  claim @runs_left() < (old self).runs_left()
  claim every released in result {
    @has_released(released) and not (old self).has_released(released)
  }

  claim every other: Id {
    @has_released(other) == ((old self).has_released(other) or result.has(other))
  }

  @trials[id].record(compiler, run)
  ended = block_dependents(edit @trials, @collection, id)
  release_from(edit @is_released, @trials, @collection, ended)
}

// Gives up or skips a package, and returns the packages that this releases.
// allow(slow-guard): one pass over a package's dependencies is cheap beside a build.
pub fn Progress.interrupt(edit self, id: Id, reason: Interruption) -> List<Id> {
  require (reason is :out_of_room and @is_ready(id)) or (reason is :skipped and @can_skip(id))
  claim was_interrupted((old @trials)[id], @trials[id], reason)
  claim @has_only_changed(old self, id)
  claim @runs_left() < (old self).runs_left()
  claim every released in result {
    @has_released(released) and not (old self).has_released(released)
  }

  claim every other: Id {
    @has_released(other) == ((old self).has_released(other) or result.has(other))
  }

  // Only packages above it are affected, and none if it had built.
  claim every other, trial in @trials {
    if other != id and trial != (old @trials)[other] {
      @collection.depends_on(other, id) and not @trials[id].is_built()
    }
  }

  @trials[id].interrupt(reason)
  ended = block_dependents(edit @trials, @collection, id)
  release_from(edit @is_released, @trials, @collection, ended)
}

// If the package has finished without building, ends the trial of everything that depends on it,
// directly or not. Returns the package and those that it blocked.
fn block_dependents(edit trials: List<Trial>, collection: Collection, origin: Id) -> List<Id> {
  proved require trials.size == collection.packages.size and origin < trials.size
  claim terminates
  claim has_only_blocked(collection, old trials, trials, result)
  claim result.has(origin)
  claim trials.sum(trial => trial.runs_left()) <= (old trials).sum(trial => trial.runs_left())
  claim every cause in result { has_ended_dependents(collection, trials, cause) }

  var reached: List<Id> = [origin], next = 0
  while next < reached.size {
    invariant has_only_blocked(collection, old trials, trials, reached)
    invariant reached.size == 1 or every id in reached { trials[id].is_finished() }
    invariant every cause in reached[..next] { has_ended_dependents(collection, trials, cause) }
    decreases trials.count(trial => not trial.is_finished()) + reached.size - next

    reached += block_direct_dependents(edit trials, collection, reached[next])
    next += 1
  }

  reached
}

fn block_direct_dependents(
  edit trials: List<Trial>,
  collection: Collection,
  cause: Id,
) -> List<Id> {
  proved require trials.size == collection.packages.size and cause < trials.size
  claim has_only_blocked(collection, old trials, trials, result)
  claim has_ended_dependents(collection, trials, cause)
  claim every id in result { trials[id].is_finished() and trials[cause].is_finished() }
  claim trials.count(trial => not trial.is_finished()) + result.size
    == (old trials).count(trial => not trial.is_finished())

  if not trials[cause].is_finished() or trials[cause].is_built() { return [] }

  var blocked = List<Id>()
  for dependent in collection.dependents[cause] {
    invariant has_only_blocked(collection, old trials, trials, blocked) and is_broken(trials[cause])

    if trials[dependent].is_finished() { continue }
    trials[dependent].interrupt(:blocked)
    blocked.push(dependent)
  }

  blocked
}

// Releases those of the candidates that nothing needs any more, and then likewise their
// dependencies. A package stays until its dependents are released, and not just finished, since a
// build also needs the products of its dependencies' dependencies.
fn release_from(
  edit is_released: List<Bool>,
  trials: [Trial],
  collection: Collection,
  take candidates: List<Id>,
) -> List<Id> {
  proved require is_settled_except(collection, trials, is_released, candidates)
  claim terminates
  claim is_settled_except(collection, trials, is_released, [])
  claim every id in result { id < trials.size and not (old is_released)[id] }
  claim every id, now in is_released { now == ((old is_released)[id] or result.has(id)) }

  var pending = candidates, released = List<Id>()
  while pending.pop() is some(id) {
    invariant is_settled_except(collection, trials, is_released, pending)
    invariant every each in released { each < trials.size and not (old is_released)[each] }
    invariant every each, now in is_released {
      now == ((old is_released)[each] or released.has(each))
    }

    decreases (is_released.count(now => not now), pending.size)

    if is_released[id] or not trials[id].is_finished() { continue }
    dependents = collection.dependents[id]
    if dependents.find_last_where(dependent => not is_released[dependent]) is not none { continue }
    is_released[id] = true
    released.push(id)
    pending.extend(collection.packages[id].dependencies)
  }

  released
}
