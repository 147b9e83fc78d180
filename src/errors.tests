fn error_in(output: Str) -> Text? {
  var finder = Finder.new()
  for line in output.lines() { finder.add(line) }
  finder.error()
}

test "the first diagnostic is the error" {
  output = """
    Compiling quick-error v1.2.3
    test failed to start, retrying
    a.c:1:1: warning: this will be an error: beware
    use std::error::Error;
    error[E0308]: mismatched types
    error: could not compile `app`
    """
  expect error_in(output) == "error[E0308]: mismatched types"
}

expect error_in("test parse ... ok\ntest print ... FAILED\n1 failed\n") == "test print ... FAILED"
expect error_in("Compiling quick-error\n./a.go:3:2: undefined: x\n\n") == "undefined: x"
expect error_in("\u{1b}[1;31merror\u{1b}[0m\u{1b}[K: no\n") == "error: no"
expect error_in(each("", " \n\n")) is none

test "a location at the start of the line is dropped" {
  location = each(
    "/home/ann/pkg-1.2/src/a.c:3:14",
    "../größe/b.h:120",
    "main.rs:7:1-9",
    "build.ninja:4",
    `C:\work\a.cs(3,14)`,
    "src/Makefile",
  )
  expect normalize("{location}: error: expected ';'") == "error: expected ';'"
}

expect normalize("panicked at src/lib.rs:10:5: overflow") == "panicked at <path>: overflow"
expect normalize(`File "/my files/a.py", line 12, in f`) == `File "<path>", line <n>, in f`
expect normalize("error at Line 3, column 14 of a.zig") == "error at Line <n>, column <n> of <path>"
expect normalize("can't open '/tmp/x1' or util.h") == "can't open '<path>' or <path>"
expect normalize("  error:\ttoo   wide \u{7}") == "error: too wide \u{fffd}"

test "what tells two errors apart is kept" {
  line = each(
    "error[E0308]: expected 2 arguments, found 3",
    "error: no field config.size in std::io",
    "I/O error: 1/2 of a / b",
    "error: list.get(3) is out of range",
    `error: unknown escape '\q' in "one\ntwo"`,
  )
  expect normalize(line) == line
}

type Folder = src | tests | vendor

test "an error reads the same wherever it is" (folders: List<Folder>, line: u32, column: u16?) {
  path = folders.map(folder => "/{folder}").join("") + "/file{line}.x"
  location = "{path}:{line}" + if column is some(number) { ":{number}" } else { "" }
  expect normalize("{location}: error: see {location} and line {line}")
    == "error: see <path> and line <n>"
}

const awkward_pieces: List<Text> = [
  "a",
  "1",
  "é",
  "/",
  "\\",
  ":",
  ".",
  "(",
  ")",
  "'",
  " ",
  "\u{1b}[",
]

test "any output gives one line that's safe to print" (text: Text, pieces: List<u8>) {
  awkward = pieces.map(piece => awkward_pieces[Int(piece) % awkward_pieces.size]).join("")
  for output in [text, awkward] {
    if error_in(output) is some(error) { expect not error.chars.any(c => c.is_unsafe_to_print()) }
  }
}
