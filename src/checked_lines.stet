// Lines that show whether they've been damaged. Each has its text's size, a checksum of all the
// texts so far, and its text.
import crc { crc32 }

// Where a file's whole lines end, and their checksum.
pub data Mark { size: Size = 0, checksum: u32 = 0 }

const checksum_digits = 8

// Returns the line to write at this mark, and moves the mark past it.
pub fn Mark.add(edit self, text: Str) -> Text {
  require not text.has('\n')

  @checksum = crc32(@checksum, "{text}\n")
  line = "{text.size} {Int(@checksum).hex(checksum_digits)} {text}\n"
  @size += line.size
  line
}

// Returns the texts of the whole lines, or none if anything is wrong that a kill can't explain.
pub fn parse(contents: [u8]) -> (List<Text>, Mark)? {
  var texts = List<Text>(), mark = Mark {}
  loop {
    (line, after) = contents[mark.size..].cut('\n')
    if after is none {
      return if is_unfinished(line) { (texts, mark) } else { none }
    }

    rest = try line.cut(' ').1
    text = try (try rest.cut(' ').1).utf8()
    written = mark.add(text)
    if written.bytes[..written.size - 1] != line { return none }
    texts.push(text)
  }
}

// Whether this could be the start of a line, which is all that a kill can leave of one.
fn is_unfinished(start: [u8]) -> Bool {
  if start.is_empty() { return true }
  (digits, rest) = start.cut(' ')
  size = digits.parse_digits(10) else return false
  (rest?.size else 0) - checksum_digits - 1 <= size
}
