// The folders that runs write in. Everything is below one subfolder of the user's work folder, so
// that nothing of theirs is measured or removed.
import file_details
import file_trees
import io
import json { Json }
import system
import tasks
import unix { FileControl, Metadata }
import ./checked_lines { Mark }
import ./record { Damaged }
import ./trail { Trail }
import ./trial { Compiler }

// `absolute_top` is how builders are told of `top`, since they may change their working folder.
pub type Workspace { top: Path, pub readonly absolute_top: Text }

// Products outlast their run, and scratch doesn't. Builders aren't told of `saved`, which has a
// build's own products while its tests use a copy, or of `stamps`, whose places are files.
pub type Area = products | scratch | saved | stamps

// One package's folder in one area, for one compiler.
pub data Place { area: Area, compiler: Compiler, package: Text }

// Makes the survey's folder, unless it's there already.
pub fn Workspace.open(work: Path) -> Workspace {
  top: Path = "{work}/impact-survey.tmp"
  if io.stat_no_follow(top) is some(found) and found.kind is not :folder { remove_tree(top) }
  io.make_folders(top, durable: false)
  Workspace { top, absolute_top: io.real_path(top) }
}

pub fn Workspace.record_file(self) -> Path { "{@top}/record" }

// The record goes first, so that a stop partway leaves no survey, and not one that lacks products.
pub fn Workspace.destroy(self) {
  with_access(@top, () => io.remove_tree(@record_file(), durable: false))
  remove_tree(@top)
}

// Removes all that an earlier survey left behind, which would take up the allowance unseen.
pub fn Workspace.clear(self) {
  @destroy()
  io.make_folders(@top, durable: false)
}

// Returns the first of these names that the disk takes for an earlier one, as some do with Foo and
// foo. Disks differ in which those are, so it tries making an empty file of each name.
pub fn Workspace.first_clash(self, names: [Text]) -> Text? {
  folder: Path = "{@top}/names"
  remove_tree(folder)
  io.make_folders(folder, durable: false)
  for name in names {
    _ = io.create_new("{folder}/{name}", replacing: none) catch io.Error { reason: :exists, .. } {
      return name
    }
  }

  remove_tree(folder)
  none
}

fn Workspace.folder(self, place: Place) -> Path {
  "{@top}/{place.area.name}/{place.compiler.name}/{place.package}"
}

pub fn Workspace.absolute_path(self, place: Place) -> Text {
  "{@absolute_top}/{place.area}/{place.compiler}/{place.package}"
}

pub fn Workspace.make(self, place: Place) { io.make_folders(@folder(place), durable: false) }

fn Workspace.make_parent(self, place: Place) {
  io.make_folders("{@top}/{place.area.name}/{place.compiler.name}", durable: false)
}

pub fn Workspace.remove(self, place: Place) {
  // It removes that one folder, and fails unless the removal succeeded.
  claim before io.remove_tree(path, _) { path == @folder(place) }
  claim if succeeds { io.remove_tree returned _ }
  claim never uses files except [io.remove_tree, regain_access]

  remove_tree(@folder(place))
}

// Whether a builder has put something else, such as a file or a link, where the folder was.
pub fn Workspace.is_replaced(self, place: Place) -> Bool {
  io.stat_no_follow(@folder(place)) is some(found) and found.kind is not :folder
}

// Returns the total size of the files in a place that no builder is writing in.
pub fn Workspace.measure(self, place: Place) -> Int {
  folder = @folder(place)
  bytes_below(folder, on_failure: e => fail e) catch io.Error { reason: :denied, .. } {
    stamps = regain_access(folder)
    bytes = bytes_below(folder, on_failure: e => fail e)
    apply_stamps(folder, stamps)
    bytes
  }
}

// The same, for a place that's in use. It changes nothing, and so leaves out whatever the builder
// has locked or is changing.
pub fn Workspace.peek(self, place: Place) -> Int {
  bytes_below(@folder(place), on_failure: _ => {}) catch _ { 0 }
}

// A folder that has been set aside, and the place that it's to go back to.
pub type Saved { pub readonly place: Place, stamps: List<Stamp> }

fn aside(place: Place) -> Place { Place { ..place, area: :saved } }

// Moves a place's folder out of a builder's way. It's the original that's saved, so that what goes
// back is exact, and a file that's linked to from elsewhere can't be changed through the copy.
pub fn Workspace.set_aside(self, place: Place) -> Saved {
  claim if succeeds { result.place == place and io.rename returned _ }
  claim before io.rename(from, to, _) { from == @folder(place) and to == @folder(aside(place)) }
  claim never uses files except [regain_access, Workspace.make_parent, io.rename]

  stamps = regain_access(@folder(place))
  @move(place, aside(place))
  Saved { place, stamps }
}

// Fills the place with a copy of what was set aside from it. Returns false if the disk is full.
pub fn Workspace.lend_copy(self, saved: Saved) -> Bool {
  claim before copy_tree(from, to) {
    from == @folder(aside(saved.place)) and to == @folder(saved.place)
  }

  claim if succeeds and result { copy_tree returned _ and apply_stamps returned _ }
  claim never uses files except [Workspace.make, copy_tree, apply_stamps]

  folder = @folder(saved.place)
  original = @folder(aside(saved.place))
  @make(saved.place)
  copy_tree(original, folder) catch io.Error { reason: :full, .. } { return false }
  apply_stamps(folder, saved.stamps)
  true
}

// Removes whatever has the place now, and returns the saved folder to it.
pub fn Workspace.put_back(self, saved: Saved) {
  // It removes only that place, and fails unless the saved folder has then taken it.
  claim before Workspace.remove(_, place) { place == saved.place and not io.rename called }
  claim before io.rename(from, to, _) {
    Workspace.remove returned _
      and from == @folder(aside(saved.place))
      and to == @folder(saved.place)
  }

  claim if succeeds { io.rename returned _ }
  claim never uses files except [Workspace.remove, Workspace.make_parent, io.rename, apply_stamps]

  @remove(saved.place)
  @move(aside(saved.place), saved.place)
  apply_stamps(@folder(saved.place), saved.stamps)
}

// Only the rename may make the new folder, or a stop could leave an empty one to be taken for it.
fn Workspace.move(self, from: Place, to: Place) {
  @make_parent(to)
  io.rename(@folder(from), @folder(to), durable: false)
}

// Readies the products of a build that passed to outlast a stop. Measuring and testing them changes
// some modes and times for a while, so this saves what those were.
pub fn Workspace.keep(self, place: Place) {
  @make(place)  // The build may have removed it, and later it would seem to be lost.
  stamps = regain_access(@folder(place)).filter(stamp => stamp.is_at_risk)
  if stamps.is_empty() { return }

  apply_stamps(@folder(place), stamps)
  @make_parent(stamps_of(place))

  // A kill could leave a save's temporary file for good, whereas a resume removes this one, since
  // the build isn't in the record yet.
  file = io.create_new(@folder(stamps_of(place)), replacing: none)
  var start = Mark {}
  file.add(start.add(json.encode(Stamps { stamps })))
  file.close()
}

pub fn stamps_of(place: Place) -> Place { Place { ..place, area: :stamps } }

pub fn Workspace.is_set_aside(self, place: Place) -> Bool {
  io.stat_no_follow(@folder(aside(place))) is not none
}

// After a stop, returns the size of the build's own folder, wherever it is, or none if it's gone.
pub fn Workspace.measure_kept(self, place: Place) -> Int? {
  original = if @is_set_aside(place) { aside(place) } else { place }
  if io.stat_no_follow(@folder(original))?.kind == :folder { @measure(original) } else { none }
}

// After a stop, makes kept products as their build left them. It can be stopped and done again.
pub fn Workspace.recover(self, place: Place) {
  // What's in the place is only removed if the build's own folder is there to take it.
  claim before Workspace.put_back(_, saved) {
    saved.place == place and Workspace.is_set_aside(place: place) returned true
  }

  claim never uses files except [
    files.read,
    Workspace.put_back,
    regain_access,
    io.Folder.open_to_edit,
    apply_stamps,
  ]

  if @is_set_aside(place) { @put_back(Saved { place, stamps: [] }) }

  bytes = io.read(@folder(stamps_of(place))) catch io.Error { reason: :missing, .. } { return }
  ([text], _) = checked_lines.parse(bytes) else fail Damaged {}
  Stamps { stamps } = json.decode_saved<Stamps>(text) catch _ { fail Damaged {} }

  folder = @folder(place)
  _ = regain_access(folder)
  var tree = Trail.open(folder)
  apply_stamps(folder, stamps.filter(stamp => is_there(edit tree, stamp.path)))
}

fn is_there(edit tree: Trail, path: Str) -> Bool {
  tree.with_parent(path, (parent, name) => {
    file_details.metadata_in(parent, name) is not none
  }) catch io.Error { reason: :missing | :not_folder, .. } {
    false
  }
}

// Other runs' output still has to be read while a large tree is worked on.
fn let_others_run(folder: Path) {
  if not tasks.yield_now() { fail io.error(folder, :canceled) }
}

// Unlike io.walk, this reaches entries whose paths are too long for the system to look up.
// It goes on past an entry that can't be read, unless `on_failure` fails.
fn for_each_entry(
  folder: Path,
  on_failure: fn(io.Error) fails io.Error,
  visit: fn(file_trees.WalkEntry) fails io.Error,
) {
  file_trees.walk(folder, entry => {
    let_others_run(folder)
    if entry.event is :failed(reason) { on_failure(file_trees.error_at(entry, reason)) }
    if entry.event is :found(_) and not entry.relative_path.is_empty() {
      visit(entry) catch e { on_failure(e) }
    }

    :enter
  })
}

fn bytes_below(folder: Path, on_failure: fn(io.Error) fails io.Error) -> Int {
  // A builder may have removed the folder, or put a file or a link in its place.
  top = io.stat_no_follow(folder) else return 0
  if top.kind is not :folder { return top.size }

  // Sparse files can claim sizes whose sum is too large for an Int, and no room is that large.
  var total = 0
  for_each_entry(folder, on_failure, entry => {
    if entry.event is not :found(:folder) and file_trees.metadata_of(entry) is some(file) {
      total = total.saturating_add(file.size)
    }
  })

  total
}

fn remove_tree(folder: Path) {
  with_access(folder, () => io.remove_tree(folder, durable: false))
}

// Some builds leave folders that their own user may not change or read, as Go's module cache does.
fn with_access<R: Owned>(folder: Path, action: fn() -> R fails io.Error) -> R {
  action() catch io.Error { reason: :denied, .. } {
    _ = regain_access(folder)
    action()
  }
}

const owner_rights = 0o700
const owner_may_read = 0o400

// What an entry of a tree was like. `path` is relative to the top, and a tree's stamps list each
// folder before what's in it.
data Stamp {
  path: Text,
  mode: Int,
  user: Int,
  group: Int,
  modified: system.FileTime,
  is_at_risk: Bool,
}

data Stamps { stamps: List<Stamp> }

Stamps is Json { is_saved = true }

// An entry is at risk if it has to be unlocked to be copied, or if a test's copy shares it.
fn Stamp.new(path: Str, was: Metadata) -> Stamp {
  is_at_risk = match was.kind {
    :folder => (was.mode & owner_rights) != owner_rights
    :file => (was.mode & owner_may_read) == 0
    :link => false
    else => true
  }

  Stamp {
    path,
    mode: was.mode,
    user: was.user,
    group: was.group,
    modified: was.modified,
    is_at_risk,
  }
}

// Gives the owner every right to each folder in a tree, and changes nothing else. Returns a
// stamp of all but the readable regular files, as they were.
fn regain_access(folder: Path) -> List<Stamp> {
  claim never uses files except [
    files.read,
    file_details.chmod,
    io.Folder.open_to_edit,
    file_details.set_metadata,
  ]

  top = file_details.metadata(folder, false) else return []
  if top.kind is not :folder { return [] }
  file_details.chmod(folder, top.mode | owner_rights)
  var tree = Trail.open(folder)
  var stamps: List<Stamp> = [Stamp("", top)]
  for_each_entry(folder, on_failure: e => fail e, visit: entry => {
    if file_trees.metadata_of(entry) is some(found) {
      stamp = Stamp(system.decode_file_name(entry.relative_path), found)
      if found.kind is :folder and stamp.is_at_risk {
        tree.with_parent(stamp.path, (parent, name) => {
          file_details.set_metadata(parent, name, mode: found.mode | owner_rights)
        })
      }

      if found.kind is not :file or stamp.is_at_risk { stamps.push(stamp) }
    }
  })

  stamps
}

// A folder is done after what's in it, since its mode may lock that away.
fn apply_stamps(folder: Path, stamps: [Stamp]) {
  var tree = Trail.open(folder)
  for stamp in reverse stamps {
    let_others_run(folder)
    tree.with_parent(stamp.path, (parent, name) => stamp.apply(parent, name))
  }
}

// It leaves alone what's right already, which may belong to another user.
fn Stamp.apply(self, parent: io.Folder, name: Str) {
  now = file_details.metadata_in(parent, name) else fail parent.error(name, :missing)
  if (now.user, now.group) != (@user, @group) {
    // Only root may give a file away, and not in every container.
    file_details.set_metadata(parent, name, user: @user, group: @group) catch e {
      if e.reason is not :denied | :invalid { fail e }
    }
  }

  if now.mode != @mode and now.kind is not :link {
    file_details.set_metadata(parent, name, mode: @mode)
  }

  if now.modified != @modified { file_details.set_metadata(parent, name, modified: @modified) }
}

// Copies a tree whose folders are unlocked into an empty folder. It only stamps the regular files.
fn copy_tree(from: Path, to: Path) {
  var sources = Trail.open(from), targets = Trail.open(to), copies = Trail.open(to)

  // For each file with several names, the last one that it was copied under.
  var copied_as = Map<(Int, Int), Text>()
  for_each_entry(from, on_failure: e => fail e, visit: entry => {
    path = system.decode_file_name(entry.relative_path)
    was = file_trees.metadata_of(entry) else fail file_trees.error_at(entry, :missing)
    targets.with_parent(path, (target, name) => match was.kind {
      :folder => target.make_folders(name, durable: false)
      _ if copied_as.get((was.device, was.inode)) is some(earlier) => {
        copies.with_parent(earlier, (parent, old_name) => hard_link(parent, old_name, target, name))
      }
      :file => sources.with_parent(path, (source, _) => {
        copy_file(source, target, name, Stamp(path, was))
      })
      :link => copy_link(entry, target, name)
      // A pipe, a socket or a device has no contents to change, so the two trees share it.
      else => sources.with_parent(path, (source, _) => hard_link(source, name, target, name))
    })

    if was.kind is not :folder and was.links > 1 { copied_as[(was.device, was.inode)] = path }
  })
}

// The new link has the same text, wherever that leads. Neither is followed.
fn copy_link(link: file_trees.WalkEntry, target: io.Folder, name: Str) {
  text = file_trees.link_target_of(link)
  if FileControl.any_link_in(text, target.handle, link.name) is :failed(reason) {
    fail target.error(name, reason)
  }
}

fn hard_link(source: io.Folder, name: Str, target: io.Folder, new_name: Str) {
  (from, to) = (system.raw_name_bytes(name), system.raw_name_bytes(new_name))
  if FileControl.link_in(source.handle, from, target.handle, to) is :failed(reason) {
    fail target.error(new_name, reason)
  }
}

fn copy_file(source: io.Folder, target: io.Folder, name: Str, stamp: Stamp) {
  original = source.open(name) catch io.Error { reason: :denied, .. } {
    file_details.set_metadata(source, name, mode: stamp.mode | owner_rights)
    opened = source.open(name)
    file_details.set_metadata(opened, mode: stamp.mode)
    opened
  }

  duplicate = target.create_new(name, replacing: none, mode: 0o600)
  original.read_with(chunk => {
    // Other runs' output still has to be read while large products are copied.
    if not tasks.yield_now() { fail duplicate.error(:canceled) }
    duplicate.add(chunk)
  })

  duplicate.close()
  stamp.apply(target, name)
}
