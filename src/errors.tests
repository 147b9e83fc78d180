fn error_in(output: Str) -> Text? {
  var finder = Finder.new()
  for line in output.lines() { finder.add(line) }
  finder.error()
}

test "the first diagnostic is the error" {
  output = """
    Compiling quick-error v1.2.3
    test failed to start, retrying
    a.c:1:1: warning: this will be an error: beware
    use std::error::Error;
    error[E0308]: mismatched types
    error: could not compile `app`
    """
  expect error_in(output) == "error[E0308]: mismatched types"
}

expect error_in("test parse ... ok\ntest print ... FAILED\n1 failed\n") == "test print ... FAILED"
expect error_in("Compiling quick-error\n./a.go:3:2: undefined: x\n\n") == "undefined: x"
expect error_in("\u{1b}[1;31merror\u{1b}[0m\u{1b}[K: no\n") == "error: no"
expect error_in(each("", " \n\n")) is none

test "a location at the start of the line is dropped" {
  location = each(
    "/home/ann/pkg-1.2/src/a.c:3:14",
    "../größe/b.h:120",
    "main.rs:7:1-9",
    "build.ninja:4",
    `C:\work\a.cs(3,14)`,
    "src/Makefile",
    "head.o:(.text+0xffffffff81000000)",
  )
  expect normalize("{location}: error: expected ';'") == "error: expected ';'"
}

expect normalize("panicked at src/lib.rs:10:5: overflow") == "panicked at <path>: overflow"
expect normalize(`File "/my files/a.py", line 12, in f`) == `File "<path>", line <n>, in f`
expect normalize("error at Line 3, column 14 of a.zig") == "error at Line <n>, column <n> of <path>"
expect normalize("can't open '/tmp/x1' or util.h") == "can't open '<path>' or <path>"
expect normalize("  error:\ttoo   wide \u{7}") == "error: too wide \u{fffd}"

test "what tells two errors apart is kept" {
  line = each(
    "error[E0308]: expected 2 arguments, found 3",
    "error: no field config.size in std::io",
    "I/O error: 1/2 of a / b",
    "error: list.get(3) is out of range",
    `error: unknown escape '\q' in "one\ntwo"`,
  )
  expect normalize(line) == line
}

type Folder = src | tests | vendor

test "an error reads the same wherever it is" (folders: List<Folder>, line: u32, column: u16?) {
  path = folders.map(folder => "/{folder}").join("") + "/file{line}.x"
  location = "{path}:{line}" + if column is some(number) { ":{number}" } else { "" }
  expect normalize("{location}: error: see {location} and line {line}")
    == "error: see <path> and line <n>"
}

const awkward_pieces: List<Text> = [
  "a",
  "1",
  "é",
  "/",
  "\\",
  ":",
  ".",
  "(",
  ")",
  "'",
  " ",
  "\u{1b}[",
  "\u{1b}]",
  "\u{1b}",
  "\u{7}",
]

test "any output gives one line that's safe to print" (text: Text, pieces: List<u8>) {
  awkward = pieces.map(piece => awkward_pieces[Int(piece) % awkward_pieces.size]).join("")
  for output in [text, awkward] {
    if error_in(output) is some(error) { expect not error.chars.any(c => c.is_unsafe_to_print()) }
  }
}

// Names that can only be files, once a position follows them.
table File  | text: Str {
  source    | "a.c"
  absolute  | "/src/größe-1.2/A.java"
  relative  | "tests/Makefile"
  windows   | `C:\work\a.cs`
  unknown   | "B.scala"
  stdin     | "<stdin>"
  options   | "<command line>"
  bracketed | "<gen/a.h>"
}

// Names that could just as well be words.
table BareName | text: Str {
  makefile     | "Makefile"
  configure    | "configure"
  one_letter   | "a"
  script       | "2to3-run_all"
  not_ascii    | "тест"
}

table Section | text: Str {
  code        | ".text"
  data_part   | ".data.rel.ro._ZTV3Foo[_ZTV3Foo]"
  no_dot      | "__ex_table"
}

data Point { line: u32, column: u16 }

type Position =
  | line(u32, column: u16?)
  | columns(Point, last_column: u16)
  | parentheses(Point)
  | brackets(Point)
  | span(Point, Point)
  | offset(line: u32?, Section, u32)

fn Point.pair(self) -> Text { "{@line},{@column}" }

fn after_colon(number: Int?) -> Text {
  if number is some(n) { ":{n}" } else { "" }
}

fn Position.written(self) -> Text {
  match self {
    :line(line, column) => ":{line}" + after_colon(column.map(n => Int(n)))
    :columns(point, last) => ":{point.line}:{point.column}-{last}"
    :parentheses(point) => "({point.pair()})"
    :brackets(point) => ":[{point.pair()}]"
    :span(first, last) => ":({first.pair()})-({last.pair()})"
    :offset(line, section, offset) => {
      after_colon(line.map(n => Int(n))) + ":({section.text}+0x{Int(offset).hex(1)})"
    }
  }
}

type Location = in_file(File, Position) | in_bare_name(BareName, line: u32, column: u16?)

fn Location.written(self) -> Text {
  match self {
    :in_file(file, position) => file.text + position.written()
    :in_bare_name(name, line, column) => name.text + Position.line(line, column).written()
  }
}

test "no form of path or position shows in an error" (first: Location, second: Location) {
  (a, b) = (first.written(), second.written())
  expect error_in("{a}: error: expected ';'") == "error: expected ';'"
  expect error_in("make: *** [{a}: check] Error 1") == "make: *** [<path>: check] Error 1"
  expect error_in("{a}: error: twice; {b}: first here") == "error: twice; <path>: first here"
}

test "a number that isn't a position is kept" (point: Point) {
  (a, b) = (point.line, point.column)
  line = each(
    "error: no answer from localhost:{a}",
    "error: due at {a}:{b}: too late",
    "error:{a}:SSL routines",
    "error: ratio:{a}.{b}: too high",
    "error: key:{a}:{b}:{a}: unknown",
    "error: range:[{a},{b}]: too wide",
    "error: f({a},{b}): undefined",
    "error: Array<int>:{a}: too long",
    "error: <{b}>:{a}: unknown",
    "error: 1 < size and size >:{a}: false",
    "error: <input>:{a} is empty",
    "error: list.items:[{a}] is unset",
    "error: map.entry:({a},{b}) is unset",
  )
  expect error_in(line) == line
}

// Lines that aren't diagnostics.
table Chatter | text: Str {
  blank       | " "
  progress    | "cc -o app main.o"
  context     | "/usr/bin/ld: main.o: in function `main':"
  mention     | "test parse ... FAILED"
  warning     | "ld: warning: undefined reference to `weak'"
}

// Lines that come too late to be the error.
table Aftermath | text: Str {
  summary       | "collect2: error: ld returned 1 exit status"
  second_symbol | "b.c:(.text+0x9): undefined reference to `other'"
  make          | "make: *** [Makefile:3: all] Error 1"
}

fn error_between(before: [Chatter], lines: Str, after: [Aftermath]) -> Text? {
  error_in(
    before.map(line => "{line.text}\n").join("")
      + "{lines}\n"
      + after.map(line => "{line.text}\n").join("")
  )
}

// The last three would be taken for paths anywhere else.
table Symbol | text: Str {
  plain      | "gets"
  versioned  | "memcpy@GLIBC_2.14"
  scoped     | "warning::error::what() const"
  division   | "Vec::operator/(int)"
  in_module  | "example.com/pkg.Open"
  like_file  | "main.c"
}

test "a link failure's error is its problem and its symbol" (
  before: List<Chatter>,
  location: Location,
  symbol: Symbol,
  after: List<Aftermath>,
) {
  place = location.written()
  prefix = each("", "{place}: ", "/usr/bin/ld: {place}: ", "ld.gold: error: {place}: ")
  problem = each(
    "undefined reference to `{symbol.text}'",
    "undefined reference to symbol '{symbol.text}'",
    "multiple definition of `{symbol.text}'; PLACE: first defined here",
  )
  expect error_between(before, prefix + problem.replace("PLACE", place), after)
    == problem.replace("PLACE", "<path>")
}

expect error_in("undefined reference to f in a.o, needed by 'g'")
  == "undefined reference to f in <path>, needed by 'g'"

table Message | text: Str {
  overflow    | "attempt to add with overflow"
  unfinished  | "Could not load module:"
  diagnostic  | "error: undefined reference to `gets'"
  warning     | "warning: treated as an error"
}

table Padding | text: Str {
  nothing     | ""
  spaces      | "  \t"
  color       | " \u{1b}[0m"
}

test "a diagnostic that ends with a colon gets the next line that isn't blank, and no more" (
  before: List<Chatter>,
  location: Location,
  thread: u32,
  padding: Padding,
  blank_lines: List<Padding>,
  message: Message,
  after: List<Aftermath>,
) {
  place = location.written()
  (heading, error) = each(
    ("{place}: error:", "error:"),
    ("thread 'tests::t{thread}' ({thread}) panicked at {place}:", "panicked at <path>:"),
  )
  gap = padding.text + "\n" + blank_lines.map(line => "{line.text}\n").join("") + padding.text
  expect error_between(before, heading + gap + message.text, after) == "{error} {message.text}"
}

test "a panic reads the same in every thread" (location: Location, thread: u32) {
  message = each("attempt to divide by zero", "error: undefined reference to `gets'")
  expect error_in("thread 'a::t{thread}' ({thread}) panicked at {location.written()}: {message}")
    == "panicked at <path>: {message}"
}

test "only a diagnostic that ends with a colon is continued" {
  expect error_in("a.c:1: error: no\n  int x:\n  more") == "error: no"
  expect error_in("tests failed:\n  parse") == "tests failed:"
  expect error_in("a.c:1: warning: panicked at start:\n  done") == "done"
  expect error_in("a.c:1: error: \n \n") == "error:"
}

test "a quoted path doesn't take the message with it" {
  expect error_in("make: *** No rule to make target `/usr/lib/a.o', needed by `all'.")
    == "make: *** No rule to make target `<path>', needed by `all'."
  expect error_in("thread 'main' panicked at '/tmp/a: permission denied', src/a.rs:1:1")
    == "panicked at '<path>: permission denied', <path>"
}

test "the text around a quoted path is kept" (location: Location, message: Message) {
  (open, close) = each(("'", "'"), ("\"", "\""), ("`", "`"), ("`", "'"))
  template = "error: {open}PATH{close} {message.text} for {open}all{close}"
  path = each("/usr/lib/a.o", "lib/a.o", "/my files/a b")
  expect normalize(template.replace("PATH", path)) == template.replace("PATH", "<path>")
  expect normalize("error: {open}{location.written()}: {message.text}{close}")
    == "error: {open}<path>: {message.text}{close}"
}

expect normalize("can't open `/home/o'brien/a b` here") == "can't open `<path>` here"

test "source that a warning quotes isn't the error" {
  output = """
    a.c:2:48: warning: format '%d' expects argument of type 'int' [-Wformat=]
        2 | void g(long n) \{ fprintf(stderr, "error: bad size %d", n); }
          |                                                   ~^   ~
    a.c:3:21: error: 'foo' undeclared (first use in this function)
    """
  expect error_in(output) == "error: 'foo' undeclared (first use in this function)"
}

test "whatever a quoted line of source says, it doesn't hide the error" (
  line: u32,
  indent: u8,
  code: Text,
) {
  words = each(diagnostic_marks + failure_words)
  source = "{" ".repeat(Int(indent) % 5)}{line} | {code.lines().join(" ")} {words}"
  for error in ["error: no", "test parse ... FAILED", "undefined: x"] {
    expect error_in("a.c:1: warning: unused\n{source}\n{error}") == error
  }
}

// Some tools put a bar before each line of a build's output.
expect error_in(each("| error: no\nbye", "job 2 | error: no\nbye"))?.ends_with("error: no") == true

test "the colors of tput and the links of gcc are removed" {
  expect error_in("a.c:1: \u{1b}[31merror\u{1b}(B\u{1b}[m: no\nbye") == "error: no"
  expect error_in("error: no [\u{1b}]8;;https://example.org/a#b\u{7}-Werror=x\u{1b}]8;;\u{7}]")
    == "error: no [-Werror=x]"
}

table Code     | text: Str {
  bold_red     | "\u{1b}[1;31m"
  true_color   | "\u{1b}[38:2::255:0:0m"
  erase_line   | "\u{1b}[K"
  hide_cursor  | "\u{1b}[?25l"
  xterm_reset  | "\u{1b}(B\u{1b}[m"
  screen_reset | "\u{1b}[m\u{f}"
  link_to_bell | "\u{1b}]8;;file:///src/größe.c\u{7}"
  link_to_end  | "\u{1b}]8;;https://example.org/error:1\u{1b}\\"
}

test "a terminal's codes don't change an error, wherever they are" (codes: List<(u8, Code)>) {
  var output = "", plain = "src/ä.c:12:5: error: 'x' is [unset]\nbye".char_list()
  for at, c in plain {
    for (place, code) in codes {
      if Int(place) % plain.size == at { output.add(code.text) }
    }

    output.push_char(c)
  }

  expect error_in(output) == "error: 'x' is [unset]"
}

expect error_in("/work/impact-survey.tmp/scratch/new/Foo::Bar/a.c:1:9: error: no") == "error: no"

table Joint | text: Str {
  dash      | "-"
  colon     | ":"
  colons    | "::"
  equals    | "="
  bang      | "!"
  dollar    | "$"
  hash      | "#"
  ampersand | "&"
  star      | "*"
  caret     | "^"
}

test "the punctuation in a folder's name doesn't show in an error" (
  folders: List<List<(Joint, u8)>>,
  position: Position,
) {
  names = folders.map(parts => "/a" + parts.map(((joint, n)) => "{joint.text}{n}b").join(""))
  location = "/work{names.join("")}/a.c{position.written()}"
  expect error_in("{location}: error: twice; {location}: first here")
    == "error: twice; <path>: first here"
}

test "what follows a path isn't taken for a folder's name" {
  expect normalize("/a/b.c:12:error:/tmp/c") == "<path>:error:<path>"
  expect normalize("/t/a.py::test_x[in/out] FAILED") == "<path>::test_x[<path>] FAILED"
  expect normalize("/a/b: I/O error") == "I/O error"
}

test "the error that a builder names is taken ahead of make's" {
  output = """
    ./n.go:3:11: undefined: bar
    make: *** [Makefile:2: all] Error 1
    survey-error: ./n.go:3:11: undefined: bar
    """
  expect error_in(output) == "undefined: bar"
  expect error_in(output.replace("bar", "baz")) == "undefined: baz"
}

// Lines that would be the error, or part of it, if the builder named none.
table Rival | text: Str {
  chatter   | "cc -o app main.o"
  mention   | "make: *** [Makefile:2: all] Error 1"
  error     | "A.java:3: error: cannot find symbol"
  heading   | "A.hs:1:1: error:"
  indented  | " survey-error: only quoted"
  capitals  | "SURVEY-ERROR: shouted"
}

// What a builder may name, with PLACE for a path and its position.
table Named  | text: Str                                   | error: Str {
  symbol     | "PLACE: undefined: bar"                     | "undefined: bar"
  library    | "cannot  find\t-lfoo "                      | "cannot find -lfoo"
  unfinished | "warning: Foo is gone:"                     | "warning: Foo is gone:"
  source     | "12 | int x"                                | "12 | int x"
  nested     | "survey-error: twice"                       | "survey-error: twice"
  in_thread  | "thread 'a' panicked at PLACE: no"          | "thread 'a' panicked at <path>: no"
  link       | "undefined reference to `a/b.F'"            | "undefined reference to `a/b.F'"
  late_link  | "ld: PLACE: multiple definition of `a/b.F'" | "ld: <path>: multiple definition of `a/b.F'"
}

type Line = rival(Rival) | named(Named, Location, Padding, Code?) | unnamed(Padding)

fn Line.written(self) -> Text {
  match self {
    :rival(rival) => "{rival.text}\n"
    :named(named, location, padding, code) => {
      rest = padding.text + named.text.replace("PLACE", location.written())
      "{code?.text else ""}survey-error:{rest}\n"
    }
    :unnamed(padding) => "survey-error:{padding.text}\n"
  }
}

test "the last error that's named is the error, and a line that names none changes nothing" (
  lines: List<Line>,
) {
  var expected =
    error_in(lines.filter(line => line is :rival(_)).map(line => line.written()).join(""))
  for line in lines {
    if line is :named(named, _, _, _) { expected = named.error }
  }

  expect error_in(lines.map(line => line.written()).join("")) == expected
}
