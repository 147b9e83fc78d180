// The folders that runs write in. Everything is below one subfolder of the user's work folder, so
// that nothing of theirs is measured or removed.
import io
import json { Json }
import ./allowance { Lane }
import ./checked_lines { Mark }
import ./collection { Collection }
import ./record { Damaged }
import ./trees { Stamp }
import ./trial { Compiler }

// `absolute_top` is how builders are told of `top`, since they may change their working folder.
pub type Workspace { top: Path, pub readonly absolute_top: Text }

// Products outlast their run, and scratch doesn't. Builders aren't told of `saved`, which has a
// build's own products while its tests use a copy, or of `stamps`, whose places are files.
pub type Area = products | scratch | saved | stamps

// One package's folder or file in one area, for one compiler.
pub data Place { area: Area, compiler: Compiler, package: Text }

pub fn products_of(collection: Collection, lane: Lane) -> Place {
  package = collection.packages[lane.package].name
  Place { area: :products, compiler: lane.compiler, package }
}

pub fn scratch_of(place: Place) -> Place { Place { ..place, area: :scratch } }
pub fn stamps_of(place: Place) -> Place { Place { ..place, area: :stamps } }
fn aside(place: Place) -> Place { Place { ..place, area: :saved } }

// The layout: the names that lead from the top to a place, as in products/new/zlib.
fn Place.names(self) -> List<Text> { [@area.name, @compiler.name, @package] }

// Makes the survey's folder, unless it's there already.
pub fn Workspace.open(work: Path) -> Workspace {
  top: Path = "{work}/impact-survey.tmp"
  if io.stat_no_follow(top) is some(found) and found.kind is not :folder { trees.remove(top) }
  io.make_folders(top, durable: false)
  Workspace { top, absolute_top: io.real_path(top) }
}

pub fn Workspace.record_file(self) -> Path { "{@top}/record" }

// The record goes first, so that a stop partway leaves no survey, and not one that lacks products.
pub fn Workspace.destroy(self) {
  trees.with_access(@top, () => io.remove_tree(@record_file(), durable: false))
  trees.remove(@top)
}

// Removes all that an earlier survey left behind, which would take up the allowance unseen.
pub fn Workspace.clear(self) {
  @destroy()
  io.make_folders(@top, durable: false)
}

// Returns the first of these names that the disk takes for an earlier one, as some do with Foo and
// foo. Disks differ in which those are, so it tries making an empty file of each name.
pub fn Workspace.first_clash(self, names: [Text]) -> Text? {
  folder: Path = "{@top}/names"
  trees.remove(folder)
  io.make_folders(folder, durable: false)
  for name in names {
    _ = io.create_new("{folder}/{name}", replacing: none) catch io.Error { reason: :exists, .. } {
      return name
    }
  }

  trees.remove(folder)
  none
}

// Each name is added by itself, so that a link can't lead out of the folder that it's in.
fn Workspace.below(self, names: [Text]) -> Path {
  var path = @top
  for name in names { path = "{path}/{name}" }
  path
}

fn Workspace.path(self, place: Place) -> Path { @below(place.names()) }

pub fn Workspace.absolute_path(self, place: Place) -> Text {
  "{@absolute_top}/{place.names().join("/")}"
}

pub fn Workspace.make(self, place: Place) { io.make_folders(@path(place), durable: false) }

fn Workspace.make_parent(self, place: Place) {
  names = place.names()
  io.make_folders(@below(names[..names.size - 1]), durable: false)
}

pub fn Workspace.remove(self, place: Place) {
  // It removes that one folder, and fails unless the removal succeeded.
  claim before io.remove_tree(path, _) { path == @path(place) }
  claim if succeeds { io.remove_tree returned _ }
  claim never uses files except [io.remove_tree, trees.unlock_and_stamp]

  trees.remove(@path(place))
}

// Whether a builder has put something else, such as a file or a link, where the folder was.
pub fn Workspace.is_replaced(self, place: Place) -> Bool {
  io.stat_no_follow(@path(place)) is some(found) and found.kind is not :folder
}

// Returns the total size of the files in a place that no builder is writing in.
pub fn Workspace.measure(self, place: Place) -> Int { trees.measure(@path(place)) }

// The same, for a place that's in use. It may leave some files out.
pub fn Workspace.peek(self, place: Place) -> Int { trees.peek(@path(place)) }

// A folder that has been set aside, and the place that it's to go back to.
pub type Saved { pub readonly place: Place, stamps: List<Stamp> }

// Moves a place's folder out of a builder's way. It's the original that's saved, so that what goes
// back is exact, and a file that's linked to from elsewhere can't be changed through the copy.
pub fn Workspace.set_aside(self, place: Place) -> Saved {
  claim if succeeds { result.place == place and io.rename returned _ }
  claim before io.rename(from, to, _) { from == @path(place) and to == @path(aside(place)) }
  claim never uses files except [trees.unlock_and_stamp, Workspace.make_parent, io.rename]

  stamps = trees.unlock_and_stamp(@path(place))
  @move(place, aside(place))
  Saved { place, stamps }
}

// Fills the place with a copy of what was set aside from it. Returns false if the disk is full.
pub fn Workspace.lend_copy(self, saved: Saved) -> Bool {
  claim before trees.copy_into(from, to) {
    from == @path(aside(saved.place)) and to == @path(saved.place)
  }

  claim if succeeds and result { trees.copy_into returned _ and trees.apply_stamps returned _ }
  claim never uses files except [Workspace.make, trees.copy_into, trees.apply_stamps]

  folder = @path(saved.place)
  original = @path(aside(saved.place))
  @make(saved.place)
  trees.copy_into(original, folder) catch io.Error { reason: :full, .. } { return false }
  trees.apply_stamps(folder, saved.stamps)
  true
}

// Undoes `set_aside`, and all that was done to a copy.
pub fn Workspace.put_back(self, saved: Saved) {
  claim before Workspace.move_back(_, place) {
    place == saved.place and not Workspace.move_back called
  }

  claim if succeeds { Workspace.move_back returned _ }
  claim never uses files except [Workspace.move_back, trees.apply_stamps]

  @move_back(saved.place)
  trees.apply_stamps(@path(saved.place), saved.stamps)
}

// Removes whatever has the place now, and returns the saved folder to it, still unlocked.
fn Workspace.move_back(self, place: Place) {
  // It removes only that place, and fails unless the saved folder has then taken it.
  claim before Workspace.remove(_, removed) { removed == place and not io.rename called }
  claim before io.rename(from, to, _) {
    Workspace.remove returned _ and from == @path(aside(place)) and to == @path(place)
  }

  claim if succeeds { io.rename returned _ }
  claim never uses files except [Workspace.remove, Workspace.make_parent, io.rename]

  @remove(place)
  @move(aside(place), place)
}

// Only the rename may make the new folder, or a stop could leave an empty one to be taken for it.
fn Workspace.move(self, from: Place, to: Place) {
  @make_parent(to)
  io.rename(@path(from), @path(to), durable: false)
}

// What a file in the `stamps` area holds.
data Stamps { stamps: List<Stamp> }

Stamps is Json { is_saved = true }

// Readies the products of a build that passed to outlast a stop. Measuring and testing them changes
// some modes and times for a while, so this saves what those were.
pub fn Workspace.keep(self, place: Place) {
  @make(place)  // The build may have removed it, and later it would seem to be lost.
  stamps = trees.unlock_and_stamp(@path(place)).filter(stamp => stamp.is_at_risk)
  if stamps.is_empty() { return }

  trees.apply_stamps(@path(place), stamps)
  @make_parent(stamps_of(place))

  // A kill could leave a save's temporary file for good, whereas a resume removes this one, since
  // the build isn't in the record yet.
  file = io.create_new(@path(stamps_of(place)), replacing: none)
  var start = Mark {}
  file.add(start.add(json.encode(Stamps { stamps })))
  file.close()
}

pub fn Workspace.is_set_aside(self, place: Place) -> Bool {
  io.stat_no_follow(@path(aside(place))) is not none
}

// After a stop, returns the size of the build's own folder, wherever it is, or none if it's gone.
pub fn Workspace.measure_kept(self, place: Place) -> Int? {
  original = if @is_set_aside(place) { aside(place) } else { place }
  if io.stat_no_follow(@path(original))?.kind == :folder { @measure(original) } else { none }
}

// After a stop, makes kept products as their build left them. It can be stopped and done again.
pub fn Workspace.recover(self, place: Place) {
  // What's in the place is only removed if the build's own folder is there to take it.
  claim before Workspace.move_back(_, moved) {
    moved == place and Workspace.is_set_aside(place: place) returned true
  }

  claim never uses files except [
    files.read,
    Workspace.move_back,
    trees.unlock_and_stamp,
    io.Folder.open_to_edit,
    trees.apply_stamps,
  ]

  if @is_set_aside(place) { @move_back(place) }

  // The stamps that `set_aside` took were lost in the stop, so this uses those that `keep` saved.
  bytes = io.read(@path(stamps_of(place))) catch io.Error { reason: :missing, .. } { return }
  ([text], _) = checked_lines.parse(bytes) else fail Damaged {}
  Stamps { stamps } = json.decode_saved<Stamps>(text) catch _ { fail Damaged {} }
  trees.apply_old_stamps(@path(place), stamps)
}
