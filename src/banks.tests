fn contents(layout: Layout) -> List<Text> { layout.banks.map(bank => bank.utf8_lossy()) }

// Texts that take these numbers of bytes with their zero byte, and share nothing.
fn taking(sizes: [Int]) -> List<Text> {
  List.filled_by(sizes.size, at => "{Char(u8('a' + at))}".repeat(sizes[at] - 1))
}

fn packed(texts: [Text], bank_size: BankSize) -> Layout {
  pack(texts.map(text => text[..]), bank_size)
}

test "an ending is in the same bank as its host" {
  layout = pack(["open", "Stop", "Lid open", ""], 10)
  expect contents(layout) == ["Lid open\0", "Stop\0"]
  expect layout.places.map(place => (place.bank, place.offset)) == [(0, 4), (1, 0), (0, 0), (0, 8)]
}

test "a string goes in a new bank if only its zero byte wouldn't fit" {
  expect contents(pack(["abc", "def"], 8)) == ["abc\0def\0"]
  expect contents(pack(["abc", "def"], 7)) == ["abc\0", "def\0"]
}

test "short strings fill the room that long ones leave" {
  expect packed(taking([3, 3, 3, 7, 7, 7]), 10).banks.size == 3
}

test "the given order is used when longest first would take more banks" {
  expect contents(packed(taking([4, 3, 3, 4, 3, 3]), 10)) == ["aaa\0bb\0cc\0", "ddd\0ee\0ff\0"]
}

test "no texts take no banks" { expect pack([], 1) == Layout { banks: [], places: [] } }

test "256 banks can be filled, and no more" {
  texts = List.filled_by(257, at => at.zero_pad(3))
  expect packed(texts[..256], 4).banks.size == 256
  expect packed(texts, 4) fails OutOfBanks { needed_bytes: 1028 }
}
