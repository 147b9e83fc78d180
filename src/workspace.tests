import system { Disks, FakeDisk }

with Fs, Disk, Disks, FileInfo, FileControl = FakeDisk.new()

fn products() -> Place { Place { area: :products, compiler: :new, package: "lib" } }

const lib_folder: Path = "work/impact-survey.tmp/products/new/lib"

test "leftovers are removed, and the user's own files aren't" {
  for path in ["work/notes", "{lib_folder.display()}/stale"] { Fs.files[path] = [1] }
  workspace = Workspace.create("work")
  expect workspace.measure(products()) == 0
  workspace.destroy()
  expect io.list_names("work") == ["notes"]
}

test "a place's size is that of its own files, at any depth" {
  workspace = Workspace.create("work")
  for path in ["/a", "/deep/er/b", "2/c"] { Fs.files["{lib_folder.display()}{path}"] = [1, 2, 3] }

  expect workspace.measure(products()) == 6
  expect workspace.absolute_path(products()) == io.real_path(lib_folder)
  workspace.remove(products())
  expect workspace.measure(products()) == 0 and Fs.files.has("{lib_folder.display()}2/c")
}

test "what was added to a place can be removed again" {
  workspace = Workspace.create("work")
  for path in ["a", "deep/b"] { Fs.files["{lib_folder.display()}/{path}"] = [1] }
  before = workspace.contents(products())
  for path in ["c", "deep/d", "new/er/e"] { Fs.files["{lib_folder.display()}/{path}"] = [1] }
  workspace.remove_all_but(products(), before)
  expect workspace.contents(products()).keys().sorted() == ["a", "deep", "deep/b"]
}

test "a link that a builder leaves isn't followed" {
  Fs.files["work/mine/large"] = List.filled(5000, u8(0))
  workspace = Workspace.create("work")
  workspace.make(products())
  if each(true, false) {
    file_details.make_symlink("../../../../mine", "{lib_folder}/link")
  } else {
    workspace.remove(products())
    file_details.make_symlink("../../../mine", lib_folder)
  }

  expect workspace.measure(products()) < 5000
  workspace.remove(products())
  expect Fs.files.has("work/mine/large")
}

test "folders that a builder has locked are opened again" {
  workspace = Workspace.create("work")
  io.make_folders("{lib_folder}/cache/module")
  file_details.chmod("{lib_folder}/cache/module", 0o500)
  file_details.chmod("{lib_folder}/cache", 0o100)

  // The fake disk denies its user nothing, so the first try is made to fail.
  var tries = 0
  with_access(lib_folder, () => {
    tries += 1
    if tries == 1 { fail io.error(lib_folder, :denied) }
  })

  expect tries == 2
  expect file_details.metadata("{lib_folder}/cache/module", false)?.mode == 0o700
  expect file_details.metadata("{lib_folder}/cache", false)?.mode == 0o700
}
