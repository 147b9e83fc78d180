part of progress

// Whether the only change is that some of the `listed` packages were blocked, each by a broken
// dependency.
spec fn has_only_blocked(
  collection: Collection,
  before: [Trial],
  after: [Trial],
  listed: [Id],
) -> Bool {
  before.size == after.size == collection.packages.size
    and (every id in listed { id < after.size })
    and every id, trial in after {
      trial == before[id]
        or (was_interrupted(before[id], trial, :blocked)
          and listed.has(id)
          and any dependency in collection.packages[id].dependencies {
            is_broken(after[dependency])
          })
    }
}

spec fn has_ended_dependents(collection: Collection, trials: [Trial], cause: Id) -> Bool {
  cause < trials.size == collection.packages.size
    and if is_broken(trials[cause]) {
      every dependent in collection.dependents[cause] { trials[dependent].is_finished() }
    }
}

// Whether no package was released too soon, and all that could be released now are `pending`.
spec fn is_settled_except(
  collection: Collection,
  trials: [Trial],
  is_released: [Bool],
  pending: [Id],
) -> Bool {
  trials.size == is_released.size == collection.packages.size
    and (every id in pending { id < trials.size })
    and every id, now in is_released {
      if may_release(collection, trials, is_released, id) {
        now or pending.has(id)
      } else {
        not now
      }
    }
}

proof fn all_above_are_released(progress: Progress, id: Id, user: Id) {
  require progress.has_released(id)
  claim if progress.collection.depends_on(user, id) { progress.has_released(user) }
  decreases user

  if user < progress.trials.size {
    prove every direct in progress.collection.packages[user].dependencies {
      if progress.collection.depends_on(direct, id) { progress.has_released(direct) }
    } by {
      all_above_are_released(progress, id, direct)
    }
  }
}

proof fn unreleased_is_needed(progress: Progress, id: Id) {
  require id < progress.trials.size and not progress.has_released(id)
  claim progress.is_needed(id)
  decreases progress.trials.size - id

  dependents = progress.collection.dependents[id]
  if dependents.first_where(dependent => not progress.has_released(dependent)) is some(dependent) {
    unreleased_is_needed(progress, dependent)
    prove every user: Id {
      if progress.collection.depends_on(user, dependent) {
        progress.collection.depends_on(user, id)
      }
    } by {
      depending_is_transitive(progress.collection, user, dependent, id)
    }
  }
}
