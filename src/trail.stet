// Reaches entries of a tree by their paths, without starting from the top each time. In a deep tree
// that would take far longer than the work itself.
import io

// The way from a tree's top to the folder that was last asked for. It's quickest if each path is
// near the one before, as in a walk or its reverse. The tree's folders mustn't be moved meanwhile.
pub type Trail { top: io.Folder, path: Text = "", stops: List<Stop> = [] }

// An open folder on the way. Its own path, with the slash after it, ends at `end` in the trail's.
type Stop { folder: io.Folder, depth: Int, end: Size }

pub fn Trail.open(top: Path) -> Trail { Trail { top: io.Folder.open_to_edit(top) } }

// Calls `f` with the folder that holds the path's last name, and that name. "" is the top itself.
pub fn Trail.with_parent<R: Owned>(
  edit self,
  path: Str,
  f: fn(io.Folder, Str) -> R fails io.Error,
) -> R {
  name_at = if path.find_last('/') is some(slash) { slash + 1 } else { 0 }
  @move_to(path[..name_at])
  f(@folder(), path[name_at..])
}

fn Trail.folder(self) -> read io.Folder {
  if @stops.last() is some(stop) { stop.folder } else { @top }
}

// Each name in the path has a slash after it.
fn Trail.move_to(edit self, path: Str) {
  while @stops.last() is some(stop) and not path.starts_with(@path[..stop.end]) { _ = @stops.pop() }
  @path = path

  var start = @stops.last()?.end else 0, depth = @stops.last()?.depth else 0
  goal = depth + path[start..].count("/")
  for at in start..path.size {
    if path[at] != '/' { continue }
    depth += 1
    if stays_open(depth, goal) {
      folder = @folder().subfolder(path[start..at])
      @stops.push(Stop { folder, depth, end: at + 1 })
      start = at + 1
    }
  }

  @stops.retain(stop => stays_open(stop.depth, goal))
}

// A process may only have so many files open. So the further a folder is above the goal, the
// rounder its depth has to be in binary, which leaves about one for each doubling of the distance.
fn stays_open(depth: Int, goal: Int) -> Bool { goal - depth < 2 * (depth & -depth) }
