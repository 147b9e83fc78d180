// Amounts of disk space, as people write them.
import printf
import settings

// An amount such as 512K, 64M or 2G, in which K is 1,024 bytes.
pub data Space { bytes: Size } where bytes > 0

pub Space is Shown {
  fn text(self) -> Text { "{@bytes}" }
}

pub Space is FromText {
  misfit = "must be a size above zero, such as 512K, 64M or 2G"

  fn read(text: Str) -> Space? {
    bytes = try Size.of(try settings.SizeBase.binary.parse_size(text))
    if bytes > 0 { Space { bytes } } else { none }
  }
}

pub fn describe(bytes: Int) -> Text { printf.format_size(bytes, :binary) }

expect Space.read("64M") == Space { bytes: 64 << 20 }
expect Space.read("100") == Space { bytes: 100 }
expect Space.read(each("0", "-1K", "", "big", "9999999P")) is none
