import system { FakeDisk }

with Fs, Disk, FileInfo, FileControl = FakeDisk.new()

// A place in a tree with two long branches, whose names begin alike.
type Depth = Int where 0 <= it <= 40
data Spot { trunk: Depth, is_other: Bool, branch: Depth }

fn Spot.path(self) -> Text {
  "a/".repeat(@trunk) + (if @is_other { "ab/" } else { "a/" }).repeat(@branch) + "file"
}

test "each path leads to its own folder, whatever came before" (spots: List<(Spot, Bool)>) {
  io.make_folders("top")
  for (spot, _) in spots { Fs.files["top/{spot.path()}"] = spot.path().into_bytes() }

  var trail = Trail.open("top")
  for (spot, strays_first) in spots {
    path = spot.path()
    if strays_first {
      expect trail.with_parent("{path}-not/a/a/file", (_, _) => {}) fails io.Error {
        reason: :missing,
        ..,
      }
    }

    expect trail.with_parent(path, (folder, name) => folder.read_text(name)) == path
  }
}

test "few folders are opened, and few stay open, on the way down a deep tree and back" {
  depth = 300
  Fs.files["top/{"a/".repeat(depth)}file"] = []
  var trail = Trail.open("top")
  for step in 0..=2 * depth {
    trail.with_parent("a/".repeat(min(step, 2 * depth - step)) + "file", (_, _) => {})
    expect trail.stops.size <= 10
  }

  expect Disk.open.calls.size < 6 * depth
}
