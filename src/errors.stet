// Reduces a failed run's output to one line, worded so that the same error reads the same in every
// package.
import printf

// How strongly a line suggests that it's the reason for the failure.
type Evidence = none_at_all | other_text | mention | diagnostic

// Picks the line that best explains a failure, from output that arrives a line at a time.
pub type Finder {
  best: Text = "",
  evidence: Evidence = :none_at_all,
  // Whether `best` is a diagnostic whose message is on a line that's still to come.
  awaits_message: Bool = false,
  // The latest error that the builder has named itself.
  named: Text? = none,
}

pub fn Finder.new() -> Finder { Finder {} }

const naming_mark = "survey-error:"

// The last error that the builder names wins. Otherwise the first diagnostic does, since later ones
// often follow from it. Failing that, the first mention of a failure does, and then the last line.
pub fn Finder.add(edit self, raw_line: Str) {
  is_settled = @evidence is :diagnostic and not @awaits_message
  if is_settled and not raw_line.starts_with(naming_mark) and not has_codes(raw_line) { return }
  line = without_codes(raw_line)
  if line.strip_prefix(naming_mark) is some(rest) {
    if not rest.is_blank() { @named = rest }
    return
  }

  if is_settled or line.is_blank() { return }
  if @awaits_message {
    @best.add(" {line}")
    @awaits_message = false
    return
  }

  evidence = weigh(line)
  if Int(evidence) > Int(@evidence) or (evidence is :other_text and @evidence is :other_text) {
    @best = if evidence is :diagnostic { without_preamble(line) } else { line }
    @evidence = evidence
    @awaits_message = evidence is :diagnostic and line.trim_end().ends_with(":")
  }
}

// Returns none if there was no output.
pub fn Finder.error(self) -> Text? {
  if @named_error() is some(error) { return error }
  if @evidence is :none_at_all { none } else { normalize(@best) }
}

pub fn Finder.named_error(self) -> Text? {
  @named.map(line => normalize(line, link_at: find_first(line, link_problems) else 0))
}

const link_problems: List<Text> = ["undefined reference to", "multiple definition of"]

// An error begins at these words. What comes before them only says where it was found, or in which
// thread.
const opening_words: List<Text> = link_problems + ["panicked at"]
const diagnostic_marks: List<Text> = opening_words + ["error:", "error[", "exception:", "panic:"]
const failure_words: List<Text> = ["error", "fail", "failed", "failure", "fatal"]

fn weigh(line: Str) -> Evidence {
  lower = line.lower_ascii().replace("::", " ")  // `std::error::Error` isn't a diagnostic.
  if lower.contains("warning:") or is_quoted_source(line) { return :other_text }
  if diagnostic_marks.any(mark => lower.contains(mark)) { return :diagnostic }
  is_mention = line.lower_ascii().words().any(word => failure_words.has(word.trim_chars(":")))
  if is_mention { :mention } else { :other_text }
}

// Compilers quote the source that they warn of after its line number and a bar, as in "12 | int x".
fn is_quoted_source(line: Str) -> Bool { skip_shape(line.trim_start(), 0, "# |") is not none }

fn without_preamble(diagnostic: Str) -> Str {
  diagnostic[(find_first(diagnostic, opening_words) else 0)..]
}

// Returns where the first of these phrases is in the line, in either case.
fn find_first(line: Str, phrases: [Text]) -> Size? {
  lower = line.lower_ascii()
  phrases.filter_map(phrase => lower.bytes.find_bytes(phrase)).min()
}

const code_parameters = ascii_set("0123456789;:?")
const link_ends = ascii_set("\u{7}\u{1b}")

fn has_codes(line: Str) -> Bool { line.has('\u{1b}') or line.has('\u{f}') }

// Removes colors, links and the other codes that are meant for a terminal.
fn without_codes(line: Str) -> Text {
  var plain = "", rest = line
  while rest.cut('\u{1b}') is (before, some(code)) {
    plain.add(before)
    rest = code[code_size(code)..]
  }

  // Under screen and tmux, a color ends with this character too.
  (plain + rest).replace("\u{f}", "")
}

// Returns how much of the text after an escape character belongs to its code.
fn code_size(code: Str) -> Size {
  final = match code.get(0) else 0 {
    '[' => code.skip(1, code_parameters)
    '(' => 1
    // A link ends with a bell, or with another code: an escape and a backslash.
    ']' => {
      end = code.find_in(link_ends) else return 1
      return if code[end] == '\u{7}' { end + 1 } else { end }
    }
    '\\' => return 1
    else => return 0
  }

  if code.get(final) is some(last) and last.is_letter() { final + 1 } else { final }
}

const digits = ascii_set("0123456789")
const angle_brackets = ascii_set("<>")
const section_ends = ascii_set("() ")
const symbol_quotes = ascii_set("`'")
const position_words: List<Text> = ["line", "lines", "column", "col"]

const source_extensions: List<Text> = [
  "c", "cc", "cpp", "cs", "cxx", "go", "h", "hpp", "hs", "java", "js", "kt", "ml", "o", "py", "rb",
  "rs", "stet", "swift", "ts", "zig",
]

// Writes <path> for each path and <n> for each line or column number, and drops the numbers that
// are joined to a path, as in a.c:3:14. A location that begins the line is dropped altogether.
// If a link problem begins at `link_at`, its symbol is kept as it is.
pub fn normalize(line: Str, link_at: Size = 0) -> Text {
  var at: Size = 0, previous_word = "", out = ""
  while at < line.size {
    if at == link_at and skip_link_problem(line[at..]) is some(size) {
      out.add(line[at..at + size])
      at += size
      previous_word = ""
      continue
    }

    if skip_pseudo_file(line, at) is some(end) {
      out.add("<path>")
      at = end
      previous_word = ""
      continue
    }

    if not is_word_byte(line[at]) {
      out.push(line[at])
      at += 1
      continue
    }

    end = word_end(line, at)
    word = line[at..end]
    is_position = word[0].is_digit() and position_words.has(previous_word)

    // Looking after every number would take quadratic time on 1:2:3:...
    location_end = if has_letter(word) or is_position { skip_location(line, end) } else { end }
    if is_path(word, has_location: location_end > end) or is_bare_file(word, line[end..]) {
      out.add("<path>")
      at = location_end
    } else if is_position {
      out.add("<n>")
      at = location_end
    } else {
      out.add(word)
      at = end
    }

    previous_word = word.lower_ascii()
  }

  message = out.words().list().join(" ")
  printf.replace_control_chars(message.strip_prefix("<path>: ") else message)
}

// Skips a link problem and its quoted symbol, if the line begins with them. The symbol isn't a
// path, even if it looks like one, as Go's example.com/pkg.Open does.
fn skip_link_problem(line: Str) -> Size? {
  symbol = (try line.find_in(symbol_quotes)) + 1
  words = line[..symbol - 1].lower_ascii()
  if not link_problems.has(words.trim_end().trim_suffix(" symbol")) { return none }
  symbol + (try line[symbol..].find('\'')) + 1
}

const path_punctuation = ascii_set("/\\._-+~@%")

fn is_word_byte(byte: u8) -> Bool {
  byte >= 0x80 or byte.is_letter() or byte.is_digit() or path_punctuation.has(byte)
}

fn word_end(line: Str, start: Size) -> Size {
  // An absolute path in quotes may have spaces in it, but a colon and a space begin a message.
  if start > 0 and line[start] == '/' and line[start - 1] is '"' | '\'' | '`' {
    if find_closing_quote(line, start, line[start - 1]) is some(close) {
      return start + line[start..close].cut_text(": ").0.size
    }
  }

  has_drive = line[start].is_letter() and line[start + 1..].starts_with(":\\")
  var end = start + if has_drive { 3 } else { 1 }
  while end < line.size and is_word_byte(line[end]) { end += 1 }
  if line[start] == '/' { skip_odd_folders(line, end) } else { end }
}

const folder_punctuation = ascii_set(":=!$#&*^")

// A folder in an absolute path may be named after a package, such as Foo::Bar. Only the slash after
// such a name tells it from a position or a message.
fn skip_odd_folders(line: Str, start: Size) -> Size {
  var end = start
  for at in start..line.size {
    if line[at] == '/' and line[at - 1] is ':' | '=' { break }  // Another path begins here.
    if not is_word_byte(line[at]) and not folder_punctuation.has(line[at]) { break }
    if line[at] == '/' or (at == end and is_word_byte(line[at])) { end = at + 1 }
  }

  end
}

// GNU tools close a backquote with an apostrophe, which isn't in the middle of a word as in
// o'brien.
fn find_closing_quote(line: Str, start: Size, opening: u8) -> Size? {
  for at in start..line.size {
    is_before_letter = line.get(at + 1) is some(next) and next.is_letter()
    if line[at] == opening or (opening == '`' and line[at] == '\'' and not is_before_letter) {
      return at
    }
  }

  none
}

// Skips a name in angle brackets and its location, such as <stdin>:3:5, if a colon and a space come
// next. Brackets that are joined to a word, as in List<int>, hold a type.
fn skip_pseudo_file(line: Str, start: Size) -> Size? {
  if line[start] != '<' or (start > 0 and is_word_byte(line[start - 1])) { return none }
  close = start + 1 + (try line[start + 1..].find_in(angle_brackets))
  name = line[start + 1..close]
  if line[close] != '>' or not has_letter(name) or name.starts_with(" ") { return none }
  end = skip_location(line, close + 1)
  if end > close + 1 and skip_shape(line, end, ": ") is not none { end } else { none }
}

// Returns where a location ends, or `start` if there's none. It may be :3, :3:14, :3-5, (3,14),
// :[3,14], :(3,1)-(5,20) or :(.text+0x5).
fn skip_location(line: Str, start: Size) -> Size {
  if line.get(start) == '(' {
    end = skip_numbers(line, start, "(,")

    // Only the colon tells this from a call, such as list.get(3).
    return if end > start and line[end..].starts_with("):") { end + 1 } else { start }
  }

  end = skip_numbers(line, start, ":-.")
  skip_shape(line, end, ":[#,#]")
    else skip_shape(line, end, ":(#,#)-(#,#)")
    else skip_section_offset(line, end)
    else end
}

// Returns where text of this shape ends, if it's at `start`. In a shape, # stands for a number, and
// a space for a tab too.
fn skip_shape(line: Str, start: Size, shape: Str) -> Size? {
  var end = start
  for wanted in shape.bytes {
    found = try line.get(end)
    is_match = match wanted {
      '#' => found.is_digit()
      ' ' => found.is_space()
      else => found == wanted
    }

    if not is_match { return none }
    end = if wanted == '#' { line.skip(end, digits) } else { end + 1 }
  }

  end
}

// Skips a linker's position, such as :(.text+0x5).
fn skip_section_offset(line: Str, start: Size) -> Size? {
  inside = try skip_shape(line, start, ":(")
  close = inside + (try line[inside..].find_in(section_ends))
  (_, some(number)) = line[inside..close].cut_last('+') else return none
  offset = try number.strip_prefix("0x")
  is_hex = not offset.is_empty() and offset.bytes.all(byte => byte.to_digit(16) is not none)
  if is_hex and line[close] == ')' { close + 1 } else { none }
}

// Skips numbers that each come after one of the separators.
fn skip_numbers(line: Str, start: Size, separators: Str) -> Size {
  var end = start
  while end + 1 < line.size and separators.bytes.has(line[end]) and line[end + 1].is_digit() {
    end = line.skip(end + 1, digits)
  }

  end
}

// A word with a slash is a path, unless it's as short as I/O or only has numbers, as 1/2 does. A
// bare name such as config.size is only taken for a file if a location or its extension says so.
fn is_path(word: Str, has_location: Bool) -> Bool {
  if not has_letter(word) { return false }
  if word.contains(":\\") { return true }
  if word.has('/') { return word.size > 3 or word[0] is '/' | '.' }
  (_, some(extension)) = word.trim_suffix(".").cut_last('.') else return false
  has_location or source_extensions.has(extension)
}

// Any name is a file if it's followed as in "Makefile:12: ". It takes all of that to tell it from
// localhost:8080 or ratio:1.5.
fn is_bare_file(word: Str, after: Str) -> Bool {
  has_letter(word)
    and (skip_shape(after, 0, ":#: ") else skip_shape(after, 0, ":#:#: ")) is not none
}

fn has_letter(name: Str) -> Bool { name.bytes.any(byte => byte.is_letter() or byte >= 0x80) }
