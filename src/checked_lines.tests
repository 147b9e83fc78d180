const texts: List<Text> = ["first", "", "caf\u{e9} 12 au lait"]

fn lines() -> List<Text> {
  var mark = Mark {}
  texts.map(text => mark.add(text))
}

fn file() -> List<u8> { lines().join("").into_bytes() }

test "a file that's cut anywhere gives its whole lines, and can be added to from there" {
  kept = copy file()[..each(0..=file().size)]
  (found, end) = parse(kept) else panic("a kill isn't damage")
  expect found == texts[..kept.count(byte => byte == '\n')]

  var mark = end
  longer = concat([kept[..end.size], mark.add("more")])
  expect parse(longer) == (found + ["more"], mark)
}

test "a change to any one byte is damage" {
  for at in 0..file().size {
    for flip in 1..=255 {
      var changed = file()
      changed[at] ^= u8(flip)
      expect parse(changed) is none
    }
  }
}

test "so is a line that's lost, repeated or moved" {
  order: List<Int> = each([1, 2], [0, 2], [0, 0, 1, 2], [0, 1, 2, 2], [0, 2, 1])
  expect parse(order.map(at => lines()[at]).join("")) is none
}

expect parse(concat([file(), each("junk", "junk\n", "\n", "\u{0}\u{0}")])) is none
