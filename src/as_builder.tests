// Reaches the fake disk as a builder would, by the absolute path that it's told for a folder.
import system { Disks, FakeDisk }

with Fs, Disk, Disks, FileInfo, FileControl = FakeDisk.new()

// The fake disk's files go by their paths from the current folder.
fn relative(folder: Str) -> Str {
  folder[folder.find_bytes("work/") else panic("a folder is below work/")..]
}

pub fn path_of(folder: Str) -> Path {
  here: Path = "."
  here.inside(relative(folder)) else panic("it's a plain path")
}

// Leaves a file of this size. It never waits, and no simulated fault can stop it.
pub fn write(folder: Str, name: Str, bytes: Int) {
  Fs.files["{relative(folder)}/{name}"] = List.filled(bytes, u8(0))
}
