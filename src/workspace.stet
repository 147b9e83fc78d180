// The folders that runs write in. Everything is below one subfolder of the user's work folder, so
// that nothing of theirs is measured or removed.
import file_details
import file_trees
import io
import system
import unix { Metadata }
import ./trial { Compiler }

// `absolute_top` is how builders are told of `top`, since they may change their working folder.
pub type Workspace { top: Path, absolute_top: Text }

// Products outlast their run, and scratch doesn't.
pub type Area = products | scratch

// One package's folder in one area, for one compiler.
pub data Place { area: Area, compiler: Compiler, package: Text }

// Removes anything that a killed survey left behind, which would take up the allowance unseen.
pub fn Workspace.create(work: Path) -> Workspace {
  top: Path = "{work}/impact-survey.tmp"
  remove_tree(top)
  io.make_folders(top, durable: false)
  Workspace { top, absolute_top: io.real_path(top) }
}

pub fn Workspace.destroy(self) { remove_tree(@top) }

// Returns the first of these names that the disk takes for an earlier one, as some do with Foo and
// foo. Disks differ in which those are, so it tries making an empty file of each name.
pub fn Workspace.first_clash(self, names: [Text]) -> Text? {
  folder: Path = "{@top}/names"
  io.make_folders(folder, durable: false)
  for name in names {
    _ = io.create_new("{folder}/{name}", replacing: none) catch io.Error { reason: :exists, .. } {
      return name
    }
  }

  remove_tree(folder)
  none
}

fn Workspace.folder(self, place: Place) -> Path {
  "{@top}/{place.area.name}/{place.compiler.name}/{place.package}"
}

pub fn Workspace.absolute_path(self, place: Place) -> Text {
  "{@absolute_top}/{place.area}/{place.compiler}/{place.package}"
}

pub fn Workspace.make(self, place: Place) { io.make_folders(@folder(place), durable: false) }

pub fn Workspace.remove(self, place: Place) {
  // It removes that one folder, and fails unless the removal succeeded.
  claim before io.remove_tree(path, _) { path == @folder(place) }
  claim if succeeds { io.remove_tree returned _ }
  claim never uses files except [io.remove_tree, regain_access]

  remove_tree(@folder(place))
}

// Whether a builder has put something else, such as a file or a link, where the folder was.
pub fn Workspace.is_replaced(self, place: Place) -> Bool {
  io.stat_no_follow(@folder(place)) is some(found) and found.kind is not :folder
}

// Returns the total size of the files in a place that no builder is writing in.
pub fn Workspace.measure(self, place: Place) -> Int {
  folder = @folder(place)
  bytes_below(folder, on_failure: e => fail e) catch io.Error { reason: :denied, .. } {
    stamps = regain_access(folder)
    bytes = bytes_below(folder, on_failure: e => fail e)
    apply_stamps(folder, stamps)
    bytes
  }
}

// The same, for a place that's in use. It changes nothing, and so leaves out whatever the builder
// has locked or is changing.
pub fn Workspace.peek(self, place: Place) -> Int {
  bytes_below(@folder(place), on_failure: _ => {}) catch _ { 0 }
}

// Returns the path of everything in a place, relative to it.
pub fn Workspace.contents(self, place: Place) -> Set<Text> {
  folder = @folder(place)
  var paths = Set<Text>()
  if not is_folder(folder) { return paths }
  for_each_entry(folder, on_failure: e => fail e, visit: entry => {
    paths.add(system.decode_file_name(entry.relative_path))
  })

  paths
}

pub fn Workspace.remove_all_but(self, place: Place, kept: Set<Text>) {
  folder = @folder(place)

  // What's inside an added folder goes with it.
  added = @contents(place).difference(kept)
  for path in added {
    if path.cut_last('/') is (parent, some(_)) and added.has(parent) { continue }
    with_access(folder, () => io.Folder.open_to_edit(folder).remove_tree(path, durable: false))
  }
}

fn is_folder(path: Path) -> Bool { io.stat_no_follow(path)?.kind == :folder }

// Unlike io.walk, this reaches entries whose paths are too long for the system to look up.
// It goes on past an entry that can't be read, unless `on_failure` fails.
fn for_each_entry(
  folder: Path,
  on_failure: fn(io.Error) fails io.Error,
  visit: fn(file_trees.WalkEntry) fails io.Error,
) {
  file_trees.walk(folder, entry => {
    if entry.event is :failed(reason) { on_failure(file_trees.error_at(entry, reason)) }
    if entry.event is :found(_) and not entry.relative_path.is_empty() {
      visit(entry) catch e { on_failure(e) }
    }

    :enter
  })
}

fn bytes_below(folder: Path, on_failure: fn(io.Error) fails io.Error) -> Int {
  // A builder may have removed the folder, or put a file or a link in its place.
  top = io.stat_no_follow(folder) else return 0
  if top.kind is not :folder { return top.size }

  // Sparse files can claim sizes whose sum is too large for an Int, and no room is that large.
  var total = 0
  for_each_entry(folder, on_failure, entry => {
    if entry.event is not :found(:folder) and file_trees.metadata_of(entry) is some(file) {
      total = total.saturating_add(file.size)
    }
  })

  total
}

fn remove_tree(folder: Path) {
  with_access(folder, () => io.remove_tree(folder, durable: false))
}

// Some builds leave folders that their own user may not change or read, as Go's module cache does.
fn with_access<R: Owned>(folder: Path, action: fn() -> R fails io.Error) -> R {
  action() catch io.Error { reason: :denied, .. } {
    _ = regain_access(folder)
    action()
  }
}

const owner_rights = 0o700

// What an entry of a tree was like. `path` is relative to the top, and a tree's stamps list each
// folder before what's in it.
data Stamp { path: Text, was: Metadata }

// Gives the owner every right to each folder in a tree, and changes nothing else. Returns the
// stamps that undo that.
fn regain_access(folder: Path) -> List<Stamp> {
  claim never uses files except [
    files.read,
    file_details.chmod,
    io.Folder.open_to_edit,
    file_details.set_metadata,
  ]

  top = file_details.metadata(folder, false) else return []
  if top.kind is not :folder { return [] }
  file_details.chmod(folder, top.mode | owner_rights)
  tree = io.Folder.open_to_edit(folder)
  var stamps: List<Stamp> = [Stamp { path: "", was: top }]
  for_each_entry(folder, on_failure: e => fail e, visit: entry => {
    if entry.event is :found(:folder) and file_trees.metadata_of(entry) is some(found) {
      path = system.decode_file_name(entry.relative_path)
      file_details.set_metadata(tree, path, mode: found.mode | owner_rights)
      stamps.push(Stamp { path, was: found })
    }
  })

  stamps
}

// A folder is done after what's in it, since its mode may lock that away.
fn apply_stamps(folder: Path, stamps: [Stamp]) {
  tree = io.Folder.open_to_edit(folder)
  for stamp in reverse stamps {
    file_details.set_metadata(tree, stamp.path, mode: stamp.was.mode)
  }
}
