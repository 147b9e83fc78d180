// Decides whether a command starts a survey or carries one on, and readies the workspace for that.
import io
import json
import ./allowance { Lane }
import ./collection { Collection, Id }
import ./history { History, has_needed_products }
import ./record { Contents, Damaged, Record, Terms }
import ./trial { Compiler }
import ./workspace { Area, Place, Workspace, products_of, scratch_of }

// What to do if the workspace has an unfinished survey.
pub type Mode = refuse | resume | restart

pub type Refusal =
  | unfinished
  | name_clash(package: Text)
  | option_differs(option: Text, was: Text)
  | packages_differ
  | moved(from: Text)
  | over_allowance(kept_bytes: Int)
  | products_lost(package: Text)
  | skip_unlisted(name: Text)
  | skip_too_late(package: Text)

pub Refusal is Shown {
  fn text(self) -> Text {
    match self {
      :unfinished => "the work folder has an unfinished survey: give --resume or --restart"
      :name_clash(package) =>
        "the work folder's disk can't tell {package} from another package's name"
      :option_differs(option, was) => "can't resume: {option} was {was}"
      :packages_differ => "can't resume: the packages or their dependencies differ"
      :moved(from) => "can't resume: the work folder has moved, and the survey was in {from}"
      :over_allowance(bytes) =>
        "can't resume: the kept products take {bytes} bytes, which is more than --disk"
      :products_lost(package) =>
        "can't resume: the products of {package} are gone, or smaller than its build left them"
      :skip_unlisted(name) => "can't skip \"{name}\": it isn't listed"
      :skip_too_late(package) => "can't skip {package}: it already has a verdict"
    }
  }
}

// Why a command is looking for a survey in the work folder.
type Purpose = to_start | to_resume(Terms) | to_clean_up

// Returns the work folder's survey, unless that counts as none. Nothing else decides this.
fn find_survey(workspace: Workspace, purpose: Purpose) -> Contents? {
  contents = try record.read(workspace.record_file())
  counts = match (contents.extent(), purpose) {
    (:nothing, _) => false
    // A resume has to keep skips, which may have been reported. But they cost no runs, so they're
    // no reason to refuse another survey.
    (:only_skips, :to_start) => false
    (:only_skips, :to_resume(terms)) => terms == contents.terms
    (:only_skips, :to_clean_up) => true
    (:work, _) => true
  }

  if counts { contents } else { none }
}

// Whether the record was found to be missing, or to have no event, not even a skip.
pub spec fn found_nothing_recorded() -> Bool {
  record.read returned none or any record.read returned some(contents) { not contents.has_events() }
}

// Returns where the survey stands, and its record. Only the products that it keeps are on the disk.
pub fn begin(
  mode: Mode,
  workspace: Workspace,
  terms: Terms,
  collection: Collection,
  disk: Size,
  skips: [Id],
) -> (History, Record) {
  claim if succeeds {
    result.0.is_of(collection, terms.repeats) and result.0.kept.values().sum() <= disk
  }

  claim if succeeds { can_honor(result.0, skips) }

  // An unfinished survey is only discarded, or carried on, if that was asked for.
  claim before start_afresh(_, _, _) {
    mode is :restart or found_nothing_recorded() or any record.read returned some(contents) {
      not contents.has_work() and (mode is :refuse or contents.terms != terms)
    }
  }

  claim before carry_on(_, _, _, _, _, _) { mode is :resume }
  claim never uses files except [files.read, start_afresh, carry_on]

  if mode is :restart { return start_afresh(workspace, terms, collection) }

  purpose: Purpose = if mode is :resume { :to_resume(terms) } else { :to_start }
  found = find_survey(workspace, purpose) catch Damaged(damage) {
    if mode is :resume { fail damage } else { fail Refusal.unfinished }
  }

  contents = found else return start_afresh(workspace, terms, collection)
  if mode is :refuse { fail Refusal.unfinished }
  carry_on(contents, workspace, terms, collection, disk, skips)
}

// Whether none of the packages to skip has a verdict of its own, which would have to stand.
pub spec fn can_honor(history: History, skips: [Id]) -> Bool {
  every id, trial in history.progress.trials {
    if skips.has(id) { trial.verdict() is :unfinished | :blocked | :skipped(_) }
  }
}

fn start_afresh(workspace: Workspace, terms: Terms, collection: Collection) -> (History, Record) {
  claim if succeeds {
    result.0.is_of(collection, terms.repeats) and result.0.kept.is_empty()
  }

  // The names are tried first, so that a refusal discards nothing, unless the disk has no space.
  names = collection.packages.map(package => package.name)
  clash = workspace.first_clash(names) catch io.Error { reason: :full, .. } {
    workspace.clear()
    workspace.first_clash(names)
  }

  if clash is some(name) { fail Refusal.name_clash(name) }

  workspace.clear()
  (History.new(collection, terms.repeats), Record.create(workspace.record_file(), terms))
}

fn carry_on(
  contents: Contents,
  workspace: Workspace,
  terms: Terms,
  collection: Collection,
  disk: Size,
  skips: [Id],
) -> (History, Record) {
  claim if succeeds {
    contents.terms == terms
      and result.0.is_of(collection, terms.repeats)
      and result.0.kept.values().sum() <= disk
      and any tidy(_, tidied) returned _ { identical(tidied, result.0) }
  }

  claim if succeeds { can_honor(result.0, skips) }

  // Nothing is removed, and the record isn't touched, until nothing can be refused.
  claim if fails Refusal(_) { tidy never called and Record.reopen never called }
  claim never uses files except [Workspace.measure_kept, tidy, Record.reopen]

  if difference(contents.terms, terms) is some(refusal) { fail refusal }

  history = contents.replay(collection)
  for id in skips {
    if history.progress.trials[id].verdict() is not :unfinished | :blocked | :skipped(_) {
      fail Refusal.skip_too_late(collection.packages[id].name)
    }
  }

  if history.kept_bytes() > disk { fail Refusal.over_allowance(history.kept_bytes()) }
  for lane, built in history.kept {
    products = products_of(collection, lane)
    is_whole = workspace.measure_kept(products) is some(bytes) and bytes >= built
    if not is_whole { fail Refusal.products_lost(products.package) }
  }

  tidy(workspace, history)
  (history, Record.reopen(workspace.record_file(), contents))
}

fn difference(was: Terms, now: Terms) -> Refusal? {
  claim (result is none) == (was == now)

  if was.old_compiler != now.old_compiler {
    :option_differs("--old", json.quote(was.old_compiler))
  } else if was.new_compiler != now.new_compiler {
    :option_differs("--new", json.quote(was.new_compiler))
  } else if was.builder != now.builder {
    :option_differs("--builder", json.quote(was.builder))
  } else if was.repeats != now.repeats {
    :option_differs("--repeats", "{was.repeats}")
  } else if was.timeout_micros != now.timeout_micros {
    :option_differs("--timeout", "{was.timeout_micros * 1us}")
  } else if was.packages != now.packages {
    :packages_differ
  } else if was.folder != now.folder {
    :moved(was.folder)
  } else {
    none
  }
}

// Removes all that runs have left but the products that are still needed, and recovers those.
fn tidy(workspace: Workspace, history: History) {
  claim if succeeds {
    every lane: Lane {
      if lane.package < history.progress.trials.size { tidy_lane(lane: lane) returned _ }
    }
  }

  collection = history.progress.collection
  for package in 0..collection.packages.size {
    for compiler in Compiler.all { tidy_lane(workspace, history, Lane { package, compiler }) }
  }
}

fn tidy_lane(workspace: Workspace, history: History, lane: Lane) {
  // Apart from the test's copy that a recovery replaces, no needed products are removed.
  claim before Workspace.remove(_, place) {
    (place.compiler, place.package)
        == (lane.compiler, history.progress.collection.packages[lane.package].name)
      and (place.area is :scratch
        or not has_needed_products(history.progress, lane)
        or Workspace.is_set_aside(place: place) returned true)
  }

  claim if succeeds {
    any Workspace.remove(_, place) returned _ { place.area is :scratch }
  }

  claim if succeeds {
    if has_needed_products(history.progress, lane) {
      any Workspace.recover(_, place) returned _ {
        place == products_of(history.progress.collection, lane)
      }
    } else {
      // With no build to keep, nothing of the lane's is left in any area.
      every area: Area {
        any Workspace.remove(_, place) returned _ { place.area == area }
      }
    }
  }

  products = products_of(history.progress.collection, lane)
  if history.kept.has(lane) {
    workspace.remove(scratch_of(products))
    workspace.recover(products)
  } else {
    // The record may have lost the build, and so any run after it.
    for area in Area.all { workspace.remove(Place { ..products, area }) }
  }
}

// Frees what a stop has left that no resume will need. The record alone says what that is.
pub fn tidy_after_stop(workspace: Workspace, collection: Collection) {
  contents = find_survey(workspace, :to_clean_up) else return
  tidy(workspace, contents.replay(collection))
}

// Removes the survey's folder if it has nothing that a resume would keep.
pub fn remove_unless_resumable(workspace: Workspace) {
  claim before Workspace.destroy(_) { found_nothing_recorded() }

  if find_survey(workspace, :to_clean_up) is none { workspace.destroy() }
}
