// Walks, measures, unlocks, stamps, copies and removes any tree, whatever a builder has left in it.
// No link is followed.
import file_details
import file_trees
import io
import system
import tasks
import unix { FileControl, Metadata }
import ./trail { Trail }

// Other runs' output still has to be read while a large tree is worked on.
fn let_others_run(folder: Path) {
  if not tasks.yield_now() { fail io.error(folder, :canceled) }
}

// Unlike io.walk, this reaches entries whose paths are too long for the system to look up.
// It goes on past an entry that can't be read, unless `on_failure` fails.
pub fn for_each_entry(
  folder: Path,
  on_failure: fn(io.Error) fails io.Error,
  visit: fn(file_trees.WalkEntry) fails io.Error,
) {
  file_trees.walk(folder, entry => {
    let_others_run(folder)
    if entry.event is :failed(reason) { on_failure(file_trees.error_at(entry, reason)) }
    if entry.event is :found(_) and not entry.relative_path.is_empty() {
      visit(entry) catch e { on_failure(e) }
    }

    :enter
  })
}

// Returns the total size of the files in a tree that nobody is writing in.
pub fn measure(folder: Path) -> Int {
  bytes_below(folder, on_failure: e => fail e) catch io.Error { reason: :denied, .. } {
    stamps = unlock_and_stamp(folder)
    bytes = bytes_below(folder, on_failure: e => fail e)
    apply_stamps(folder, stamps)
    bytes
  }
}

// The same, for a tree that's in use. It changes nothing, and so leaves out whatever is locked or
// changing.
pub fn peek(folder: Path) -> Int {
  bytes_below(folder, on_failure: _ => {}) catch _ { 0 }
}

fn bytes_below(folder: Path, on_failure: fn(io.Error) fails io.Error) -> Int {
  // A builder may have removed the folder, or put a file or a link in its place.
  top = io.stat_no_follow(folder) else return 0
  if top.kind is not :folder { return top.size }

  // Sparse files can claim sizes whose sum is too large for an Int, and no room is that large.
  var total = 0
  for_each_entry(folder, on_failure, entry => {
    if entry.event is not :found(:folder) and file_trees.metadata_of(entry) is some(file) {
      total = total.saturating_add(file.size)
    }
  })

  total
}

pub fn remove(folder: Path) {
  with_access(folder, () => io.remove_tree(folder, durable: false))
}

// Some builds leave folders that their own user may not change or read, as Go's module cache does.
pub fn with_access<R: Owned>(folder: Path, action: fn() -> R fails io.Error) -> R {
  action() catch io.Error { reason: :denied, .. } {
    _ = unlock_and_stamp(folder)
    action()
  }
}

const owner_rights = 0o700
const owner_may_read = 0o400

// What an entry of a tree was like. `path` is relative to the top, and a tree's stamps list each
// folder before what's in it.
pub data Stamp {
  path: Text,
  mode: Int,
  user: Int,
  group: Int,
  modified: system.FileTime,
  is_at_risk: Bool,
}

// An entry is at risk if it has to be unlocked to be copied, or if a test's copy shares it.
fn Stamp.new(path: Str, was: Metadata) -> Stamp {
  is_at_risk = match was.kind {
    :folder => (was.mode & owner_rights) != owner_rights
    :file => (was.mode & owner_may_read) == 0
    :link => false
    else => true
  }

  Stamp {
    path,
    mode: was.mode,
    user: was.user,
    group: was.group,
    modified: was.modified,
    is_at_risk,
  }
}

// Gives the owner every right to each folder in a tree, and changes nothing else. Returns a
// stamp of all but the readable regular files, as they were.
pub fn unlock_and_stamp(folder: Path) -> List<Stamp> {
  claim never uses files except [
    files.read,
    file_details.chmod,
    io.Folder.open_to_edit,
    file_details.set_metadata,
  ]

  top = file_details.metadata(folder, false) else return []
  if top.kind is not :folder { return [] }
  file_details.chmod(folder, top.mode | owner_rights)
  var tree = Trail.open(folder)
  var stamps: List<Stamp> = [Stamp("", top)]
  for_each_entry(folder, on_failure: e => fail e, visit: entry => {
    if file_trees.metadata_of(entry) is some(found) {
      stamp = Stamp(system.decode_file_name(entry.relative_path), found)
      if found.kind is :folder and stamp.is_at_risk {
        tree.with_parent(stamp.path, (parent, name) => {
          file_details.set_metadata(parent, name, mode: found.mode | owner_rights)
        })
      }

      if found.kind is not :file or stamp.is_at_risk { stamps.push(stamp) }
    }
  })

  stamps
}

// A folder is done after what's in it, since its mode may lock that away.
pub fn apply_stamps(folder: Path, stamps: [Stamp]) {
  var tree = Trail.open(folder)
  for stamp in reverse stamps {
    let_others_run(folder)
    tree.with_parent(stamp.path, (parent, name) => stamp.apply(parent, name))
  }
}

// The same, for a tree that may be locked, or have lost some of the entries since they were
// stamped.
pub fn apply_old_stamps(folder: Path, stamps: [Stamp]) {
  _ = unlock_and_stamp(folder)
  var tree = Trail.open(folder)
  apply_stamps(folder, stamps.filter(stamp => is_there(edit tree, stamp.path)))
}

fn is_there(edit tree: Trail, path: Str) -> Bool {
  tree.with_parent(path, (parent, name) => {
    file_details.metadata_in(parent, name) is not none
  }) catch io.Error { reason: :missing | :not_folder, .. } {
    false
  }
}

// It leaves alone what's right already, which may belong to another user.
fn Stamp.apply(self, parent: io.Folder, name: Str) {
  now = file_details.metadata_in(parent, name) else fail parent.error(name, :missing)
  if (now.user, now.group) != (@user, @group) {
    // Only root may give a file away, and not in every container.
    file_details.set_metadata(parent, name, user: @user, group: @group) catch e {
      if e.reason is not :denied | :invalid { fail e }
    }
  }

  if now.mode != @mode and now.kind is not :link {
    file_details.set_metadata(parent, name, mode: @mode)
  }

  if now.modified != @modified { file_details.set_metadata(parent, name, modified: @modified) }
}

// Copies a tree whose folders are unlocked into an empty folder. It only stamps the regular files.
pub fn copy_into(from: Path, to: Path) {
  var sources = Trail.open(from)
  var targets = Trail.open(to)
  var copies = Trail.open(to)

  // For each file with several names, the last one that it was copied under.
  var copied_as = Map<(Int, Int), Text>()
  for_each_entry(from, on_failure: e => fail e, visit: entry => {
    path = system.decode_file_name(entry.relative_path)
    was = file_trees.metadata_of(entry) else fail file_trees.error_at(entry, :missing)
    targets.with_parent(path, (target, name) => match was.kind {
      :folder => target.make_folders(name, durable: false)
      _ if copied_as.get((was.device, was.inode)) is some(earlier) => {
        copies.with_parent(earlier, (parent, old_name) => hard_link(parent, old_name, target, name))
      }
      :file => sources.with_parent(path, (source, _) => {
        copy_file(to, source, target, name, Stamp(path, was))
      })
      :link => copy_link(entry, target, name)
      // A pipe, a socket or a device has no contents to change, so the two trees share it.
      else => sources.with_parent(path, (source, _) => hard_link(source, name, target, name))
    })

    if was.kind is not :folder and was.links > 1 { copied_as[(was.device, was.inode)] = path }
  })
}

// The new link has the same text, wherever that leads. Neither is followed.
fn copy_link(link: file_trees.WalkEntry, target: io.Folder, name: Str) {
  text = file_trees.link_target_of(link)
  if FileControl.any_link_in(text, target.handle, link.name) is :failed(reason) {
    fail target.error(name, reason)
  }
}

fn hard_link(source: io.Folder, name: Str, target: io.Folder, new_name: Str) {
  (from, to) = (system.raw_name_bytes(name), system.raw_name_bytes(new_name))
  if FileControl.link_in(source.handle, from, target.handle, to) is :failed(reason) {
    fail target.error(new_name, reason)
  }
}

// `top` is the tree that the copy is in.
fn copy_file(top: Path, source: io.Folder, target: io.Folder, name: Str, stamp: Stamp) {
  original = source.open(name) catch io.Error { reason: :denied, .. } {
    file_details.set_metadata(source, name, mode: stamp.mode | owner_rights)
    opened = source.open(name)
    file_details.set_metadata(opened, mode: stamp.mode)
    opened
  }

  duplicate = target.create_new(name, replacing: none, mode: 0o600)
  original.read_with(chunk => {
    let_others_run(top)
    duplicate.add(chunk)
  })

  duplicate.close()
  stamp.apply(target, name)
}
