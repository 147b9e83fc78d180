import file_details
import file_trees
import sim
import system { Disks, FakeDisk }
import tasks
import unix { FileControl, Metadata }
import ./as_builder { write }

with Fs, Disk, Disks, FileInfo, FileControl = FakeDisk.new()

fn products() -> Place { Place { area: :products, compiler: :new, package: "lib" } }

const lib_folder: Path = "work/impact-survey.tmp/products/new/lib"

test "leftovers are removed, and the user's own files aren't" {
  for path in ["work/notes", "{lib_folder.display()}/stale"] { Fs.files[path] = [1] }
  workspace = Workspace.open("work")
  workspace.clear()
  expect workspace.measure(products()) == 0
  workspace.destroy()
  expect io.list_names("work") == ["notes"]
}

test "a place's size is that of its own files, at any depth" {
  workspace = Workspace.open("work")
  for path in ["/a", "/deep/er/b", "2/c"] { Fs.files["{lib_folder.display()}{path}"] = [1, 2, 3] }

  expect workspace.measure(products()) == 6
  expect workspace.absolute_path(products()) == io.real_path(lib_folder)
  workspace.remove(products())
  expect workspace.measure(products()) == 0 and Fs.files.has("{lib_folder.display()}2/c")
}

test "what was added to a copy goes with it" {
  workspace = Workspace.open("work")
  for path in ["a", "deep/b"] { Fs.files["{lib_folder.display()}/{path}"] = [1] }
  saved = workspace.set_aside(products())
  expect workspace.lend_copy(saved)
  for path in ["c", "deep/d", "new/er/e"] { Fs.files["{lib_folder.display()}/{path}"] = [1] }
  workspace.put_back(saved)
  expect io.list_names(lib_folder) == ["a", "deep"] and io.list_names("{lib_folder}/deep") == ["b"]
}

test "a link that a builder leaves isn't followed" {
  Fs.files["work/mine/large"] = List.filled(5000, u8(0))
  workspace = Workspace.open("work")
  workspace.make(products())
  if each(true, false) {
    file_details.make_symlink("../../../../mine", "{lib_folder}/link")
  } else {
    workspace.remove(products())
    file_details.make_symlink("../../../mine", lib_folder)
  }

  expect workspace.measure(products()) < 5000
  workspace.remove(products())
  expect Fs.files.has("work/mine/large")
}

// Each of these begins like the next, or is also a word in a place's path.
const lookalikes: List<Text> = ["a", "a.b", "ab", "old", "products"]

fn all_places() -> List<Place> {
  Area.all.flat_map(area => Compiler.all.flat_map(compiler => {
    lookalikes.map(package => Place { area, compiler, package })
  }))
}

fn bytes_on_disk() -> Int { Fs.files.values().sum(bytes => bytes.size) }

test "removing a place frees just what it measured, and leaves every other place alone" {
  workspace = Workspace.open("work")
  places = all_places()
  for at, place in places { write(workspace.absolute_path(place), "deep/out", at + 1) }

  before = bytes_on_disk()
  removed = each(0..places.size)
  workspace.remove(places[removed])
  expect bytes_on_disk() == before - (removed + 1)
  for at, place in places {
    expect workspace.measure(place) == if at == removed { 0 } else { at + 1 }
  }
}

type Folder = top | d | dd | d_in_d | e_in_d
type Name = x | xx | y

table folder_path(folder: Folder) -> Str {
  :top    => ""
  :d      => "d/"
  :dd     => "dd/"
  :d_in_d => "d/d/"
  :e_in_d => "d/e/"
}

test "whatever a test adds to the products, just the build's own files are left" (
  built: List<(Folder, Name)>,
  added: List<(Folder, Name)>,
) {
  workspace = Workspace.open("work")
  workspace.make(products())
  write(workspace.absolute_path(Place { ..products(), compiler: :old }), "d/x", 5)
  for (folder, name) in built {
    write(workspace.absolute_path(products()), "{folder_path(folder)}{name}", 1)
  }

  files = Fs.files.keys().sorted()
  saved = workspace.set_aside(products())
  expect workspace.lend_copy(saved)
  for (folder, name) in added {
    write(workspace.absolute_path(products()), "{folder_path(folder)}{name}", 1)
  }

  workspace.put_back(saved)
  expect Fs.files.keys().sorted() == files
  expect workspace.measure(products()) == Set.of(built).size
}

test "whatever fails, a removal that succeeds has freed the room, and a measurement is never low" {
  workspace = Workspace.open("work")
  for name in ["a", "deep/b", "deep/er/c"] { write(workspace.absolute_path(products()), name, 2) }

  simulate(() => {
    expect (workspace.measure(products()) catch _ { return }) == 6
    workspace.remove(products()) catch _ { return }
    expect bytes_on_disk() == 0
  })
}

table Lock   | mode: Int {
  closed     | 0o000
  unlistable | 0o300
  list_only  | 0o644
  read_only  | 0o555
}

// Writes a byte in each file, and then locks the folders, from the deepest up.
fn Workspace.fill_and_lock(self, files: [(Folder, Name)], locks: Map<Folder, Lock>) {
  for folder in Folder.all { io.make_folders(path_of(folder)) }
  for (folder, name) in files {
    write(@absolute_path(products()), "{folder_path(folder)}{name}", 1)
  }

  for folder in reverse Folder.all {
    if locks.get(folder) is some(lock) { file_details.chmod(path_of(folder), lock.mode) }
  }
}

fn path_of(folder: Folder) -> Path {
  lib_folder.inside(folder_path(folder).trim_suffix("/")) else lib_folder
}

test "a look at a place in use counts every file that isn't in a locked folder" (
  files: List<(Folder, Name)>,
  locks: Map<Folder, Lock>,
) {
  workspace = Workspace.open("work")
  workspace.fill_and_lock(files, locks)
  visible = Set.of(files).count(((folder, _)) => {
    locks.all((locked, lock) => {
      lock is :read_only or not folder_path(folder).starts_with(folder_path(locked))
    })
  })

  expect workspace.peek(products()) == visible
}

// Adds a folder with one byte in it, whose path is over 6,000 bytes long.
fn lock_a_deep_folder(lock: Lock) {
  var folder = io.Folder.open_to_edit(lib_folder)
  for _ in 0..30 {
    folder.make_folders("x".repeat(200))
    folder = folder.subfolder("x".repeat(200))
  }

  folder.save("out", "x")
  file_details.set_metadata(folder, mode: lock.mode)
}

test "a locked folder is removed, even if its path is too long for the system to look up" {
  workspace = Workspace.open("work")
  workspace.make(products())
  lock_a_deep_folder(:read_only)
  workspace.remove(products())
  expect not io.exists(lib_folder)
}

test "opening a locked folder leaves the modes of the build's other folders alone" {
  workspace = Workspace.open("work")
  workspace.fill_and_lock([], Map.of_pairs([(Folder.dd, Lock.closed)]))
  expect workspace.measure(products()) == 0
  expect file_details.metadata(path_of(:d), false)?.mode == 0o755
}

fn mode_of(folder: Folder) -> Int {
  file_details.metadata(path_of(folder), false)?.mode else panic("it was made")
}

fn expect_modes(locks: Map<Folder, Lock>) {
  Fs.ignores_modes = true
  for folder in Folder.all {
    expect mode_of(folder) == (locks.get(folder)?.mode else 0o755)
  }

  Fs.ignores_modes = false
}

test "whatever is locked and however deep, a place is measured with its modes kept, and removed" (
  files: List<(Folder, Name)>,
  locks: Map<Folder, Lock>,
  deep_lock: Lock?,
) {
  workspace = Workspace.open("work")
  workspace.make(products())
  if deep_lock is some(lock) { lock_a_deep_folder(lock) }
  workspace.fill_and_lock(files, locks)

  expect workspace.measure(products()) == Set.of(files).size + if deep_lock is none { 0 } else { 1 }
  expect_modes(locks)
  workspace.remove(products())
  expect not io.exists(lib_folder)
}

fn metadata_at(path: Str) -> Metadata {
  file_details.metadata_in(io.Folder.open_to_read(lib_folder), path) else panic("it was made")
}

test "a copy is like the original, and nothing that's done to it lasts" {
  workspace = Workspace.open("work")
  write(workspace.absolute_path(products()), "d/x", 3)
  tree = io.Folder.open_to_edit(lib_folder)
  file_details.make_hard_link_in(tree, "d/x", "y")
  file_details.make_symlink("/here/elsewhere", "{lib_folder}/link")
  file_details.make_pipe("{lib_folder}/pipe", 0o640)
  file_details.set_metadata(tree, "y", mode: 0o200)
  file_details.set_metadata(tree, "d", mode: 0o500, user: 7)
  paths: List<Text> = ["", "d", "d/x", "y", "link", "pipe"]
  before = paths.map(path => looks(metadata_at(path)))

  Fs.time += 1
  saved = workspace.set_aside(products())
  expect workspace.lend_copy(saved)
  expect paths.map(path => looks(metadata_at(path))) == before
  expect metadata_at("y").inode == metadata_at("d/x").inode

  lent = io.Folder.open_to_edit(lib_folder)
  file_details.append_in(lent, "y", "more")
  file_details.set_metadata(lent, "pipe", mode: 0o777)
  file_details.set_metadata(lent, "link", modified: system.FileTime.from_seconds(1))
  workspace.put_back(saved)
  expect paths.map(path => looks(metadata_at(path))) == before
  expect workspace.measure(aside(products())) == 0
}

fn looks(found: Metadata) -> Text {
  "{found.kind} {found.size} {found.mode} {found.user} {found.modified}"
}

test "whatever is locked and however deep, a place is copied and put back with its modes" (
  files: List<(Folder, Name)>,
  locks: Map<Folder, Lock>,
  deep_lock: Lock?,
) {
  workspace = Workspace.open("work")
  workspace.make(products())
  if deep_lock is some(lock) { lock_a_deep_folder(lock) }
  workspace.fill_and_lock(files, locks)
  bytes = workspace.measure(products())

  saved = workspace.set_aside(products())
  expect workspace.lend_copy(saved)
  expect workspace.measure(products()) == bytes
  expect_modes(locks)
  workspace.put_back(saved)
  expect workspace.measure(products()) == bytes
  expect_modes(locks)
}

test "whatever fails, a copy that succeeds is whole, and so is what's put back" {
  workspace = Workspace.open("work")
  for name in ["a", "deep/b"] { write(workspace.absolute_path(products()), name, 2) }

  simulate(() => {
    saved = workspace.set_aside(products()) catch _ { return }
    is_whole = workspace.lend_copy(saved) catch _ { return }
    if is_whole { expect bytes_on_disk() == 8 }
    write(workspace.absolute_path(products()), "a", 5)
    workspace.put_back(saved) catch _ { return }
    expect bytes_on_disk() == 4 and Fs.files["{lib_folder.display()}/a"].size == 2
  })
}

test "wherever tests or a recovery are killed, the products end up as their build left them" {
  set_time_limit(120s)
  workspace = Workspace.open("work")
  write(workspace.absolute_path(products()), "d/x", 3)
  file_details.make_pipe("{lib_folder}/pipe", 0o640)
  tree = io.Folder.open_to_edit(lib_folder)
  file_details.set_metadata(tree, "d/x", mode: 0o200)
  file_details.set_metadata(tree, "d", mode: 0o100)
  file_details.set_metadata(tree, mode: each(0o755, 0o500))
  paths: List<Text> = ["", "d", "d/x", "pipe"]
  before = paths.map(path => looks(metadata_at(path)))
  workspace.keep(products())

  simulate(only: [:crash], () => sim.with_crashes(() => {
    {
      Fs.time += 1
      expect workspace.measure_kept(products()) == 3
      workspace.recover(products())
      expect paths.map(path => looks(metadata_at(path))) == before

      saved = workspace.set_aside(products())
      expect workspace.lend_copy(saved)
      write(workspace.absolute_path(products()), "junk", 5)
      file_details.set_metadata(io.Folder.open_to_edit(lib_folder), "pipe", mode: 0o777)
      workspace.put_back(saved)
    } catch e {
      panic("{e}")
    }
  }))

  expect paths.map(path => looks(metadata_at(path))) == before
  expect workspace.measure(products()) == 3 and not workspace.is_set_aside(products())
}

test "kept products are gone if their folder is, though their build had removed it" {
  workspace = Workspace.open("work")
  workspace.keep(products())
  expect workspace.measure_kept(products()) == 0
  workspace.remove(products())
  if each(true, false) { io.save(lib_folder, "a file") }
  expect workspace.measure_kept(products()) is none
}

test "damaged stamps aren't used" {
  workspace = Workspace.open("work")
  workspace.fill_and_lock([], Map.of_pairs([(Folder.d, Lock.read_only)]))
  workspace.keep(products())
  _ = Fs.files["work/impact-survey.tmp/stamps/new/lib"].pop()
  expect workspace.recover(products()) fails Damaged {}
}

// What each folder of a deep tree has in it, beside the next.
type Content = file | locked_file | link | pipe | side_folder | link_to_first | link_to_last

// Nests folders whose path soon gets too long for the system to look up.
fn nest(depth: Int, contents: Set<Content>, lock: Lock?) {
  name = "m".repeat(250)
  top = io.Folder.open_to_edit(lib_folder)
  paths = List<Text>.filled_by(depth, level => "{name}/".repeat(level) + name)
  first = "first"
  last = "{paths[depth - 1]}/last"
  top.make_folders(paths[depth - 1], durable: false)
  for path in [first, last] { top.save(path, "x", durable: false) }

  // A walk finds some of these before the next folder, and some after it.
  for path in paths {
    folder = top.subfolder(path)
    for content in contents {
      match content {
        :file => folder.save("z-file", "x", durable: false)
        :locked_file => folder.save("a-locked", "x", mode: 0o200, durable: false)
        :link => file_details.make_symlink_below(folder, "z-link", "nowhere")
        :pipe => expect FileControl.make_pipe_in(folder.handle, "a-pipe", 0o640) is :done
        :side_folder => folder.make_folders("z-side/d", durable: false)
        :link_to_first => file_details.make_hard_link_in(top, first, "{path}/z-first")
        :link_to_last => file_details.make_hard_link_in(top, last, "{path}/a-last")
      }
    }
  }

  if lock is some(locked) {
    for path in reverse paths { file_details.set_metadata(top, path, mode: locked.mode) }
  }
}

// Returns how each entry of the products looks.
fn all_looks() -> List<Text> {
  Fs.ignores_modes = true
  var found = List<Text>()
  trees.for_each_entry(lib_folder, on_failure: e => fail e, visit: entry => {
    metadata = file_trees.metadata_of(entry) else panic("it was just found")
    found.push("{entry.depth} {entry.name.utf8_lossy()} {looks(metadata)}")
  })

  Fs.ignores_modes = false
  found
}

// Does all that a survey does to products, and returns how many opens that took for each entry.
fn opens_per_entry(depth: Int, contents: Set<Content>, lock: Lock?) -> Int {
  workspace = Workspace.open("work")
  workspace.make(products())
  nest(depth, contents, lock)
  built = all_looks()
  opens_before = Disk.open.calls.size

  Fs.time += 1
  _ = workspace.measure(products())
  workspace.keep(products())
  saved = workspace.set_aside(products())
  expect workspace.lend_copy(saved) and all_looks() == built
  workspace.put_back(saved)
  workspace.recover(products())
  expect all_looks() == built
  workspace.destroy()
  (Disk.open.calls.size - opens_before) / built.size
}

test "whatever deep products have in them, they're kept exactly, at much the same cost per entry" (
  contents: Set<Content>,
  lock: Lock?,
) {
  set_time_limit(120s)
  expect opens_per_entry(40, contents, lock) < 2 * opens_per_entry(10, contents, lock)
}

test "other tasks run while a large tree is measured, kept or put back" {
  workspace = Workspace.open("work")
  workspace.make(products())
  nest(3, Set(), :read_only)
  saved = workspace.set_aside(products())
  expect workspace.lend_copy(saved)

  // A cancel only reaches work that gives the others a turn.
  work = each(0..4)
  expect tasks.cancel_when(
    () => match work {
      0 => _ = workspace.measure(products())
      1 => _ = trees.unlock_and_stamp(lib_folder)
      2 => trees.apply_stamps(lib_folder, saved.stamps)
      else => workspace.keep(products())
    },
    () => {},
  ) fails io.Error { reason: :canceled, .. }
}
