// The trials of a whole collection: which may run, which are blocked, and whose products may go.
import ./collection { Collection, Id }
import ./trial { Compiler, Repeats, Result, Trial }

pub type Progress {
  pub readonly collection: Collection,
  pub readonly trials: List<Trial>,
  // A package is released once its products may be removed.
  pub readonly is_released: List<Bool>,
}

pub fn Progress.new(take collection: Collection, repeats: Repeats) -> Progress {
  count = collection.packages.size
  Progress {
    collection,
    trials: List.filled(count, Trial.new(repeats)),
    is_released: List.filled(count, false),
  }
}

// Whether the package is unfinished, and all its dependencies have built with both compilers.
pub fn Progress.is_ready(self, id: Id) -> Bool {
  // The last dependency is the likeliest to be unbuilt, so the search begins there.
  dependencies = @collection.packages[id].dependencies
  not @trials[id].is_finished()
    and dependencies.find_last_where(dependency => not @trials[dependency].is_built()) is none
}

// Records a run, and returns the packages that this releases.
pub fn Progress.record(edit self, id: Id, compiler: Compiler, run: Result) -> List<Id> {
  require @is_ready(id) and @trials[id].needs_run(compiler)

  @trials[id].record(compiler, run)
  @release_from(@block_dependents(id))
}

// Ends a trial for lack of room, and returns the packages that this releases.
pub fn Progress.give_up(edit self, id: Id) -> List<Id> {
  require @is_ready(id)

  @trials[id].interrupt(:out_of_room)
  @release_from(@block_dependents(id))
}

// If the package has finished without building, ends the trial of everything that depends on it,
// directly or not. Returns the package and those that it blocked.
fn Progress.block_dependents(edit self, origin: Id) -> List<Id> {
  var reached: List<Id> = [origin], next = 0
  while next < reached.size {
    id = reached[next]
    next += 1
    if not @trials[id].is_finished() or @trials[id].is_built() { continue }
    for dependent in @collection.dependents[id] {
      if @trials[dependent].is_finished() { continue }
      @trials[dependent].interrupt(:blocked)
      reached.push(dependent)
    }
  }

  reached
}

// Releases those of the candidates that nothing needs any more, and then likewise their
// dependencies. A package stays until its dependents are released, and not just finished, since a
// build also needs the products of its dependencies' dependencies.
fn Progress.release_from(edit self, take candidates: List<Id>) -> List<Id> {
  var pending = candidates, released = List<Id>()
  while pending.pop() is some(id) {
    if @is_released[id] or not @trials[id].is_finished() { continue }
    dependents = @collection.dependents[id]
    if dependents.find_last_where(dependent => not @is_released[dependent]) is not none { continue }
    @is_released[id] = true
    released.push(id)
    pending.extend(@collection.packages[id].dependencies)
  }

  released
}
