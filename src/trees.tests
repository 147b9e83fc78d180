// The rest of this module is tested through the workspace's calls, in workspace.tests.
import system { Disks, FakeDisk }

with Fs, Disk, Disks, FileInfo, FileControl = FakeDisk.new()

test "folders that a builder has locked are opened again" {
  top: Path = "top"
  io.make_folders("{top}/cache/module")
  file_details.chmod("{top}/cache/module", 0o500)
  file_details.chmod("{top}/cache", 0o100)

  // The disk denies the first try.
  var tries = 0
  with_access(top, () => {
    tries += 1
    _ = io.list_names("{top}/cache")
  })

  expect tries == 2
  expect file_details.metadata("{top}/cache/module", false)?.mode == 0o700
  expect file_details.metadata("{top}/cache", false)?.mode == 0o700
}
