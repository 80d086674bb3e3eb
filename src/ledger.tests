fn ledger_of(pairs: [(Text, Number)]) -> Ledger { Ledger.of(Map.of_pairs(pairs)) }

test "numbers start at 1, and a message keeps its own" {
  var ledger = Ledger.empty()
  expect ledger.number_for("on") == 1
  expect ledger.number_for("off") == 2
  expect ledger.number_for("on") == 1
}

test "a new message goes above the highest number, and not in a gap" {
  var ledger = ledger_of([("off", 90), ("on", 3)])
  expect ledger.number_for("wait") == 91
}

test "a ledger that gives one number to two messages is refused" {
  expect ledger_of([("on", 3), ("wait", 4), ("off", 3)]) fails SharedNumber {
    number: 3,
    first_key: "on",
    second_key: "off",
  }
}

test "the last number can be given out, and then only new messages are refused" {
  var ledger = ledger_of([("on", 65_534)])
  expect ledger.number_for("off") == 65_535
  expect ledger.number_for("wait") fails OutOfNumbers { key: "wait" }
  expect ledger.number_for("on") == 65_534
}

test "a ledger reads back from its file" (keys: List<Text>) {
  var ledger = Ledger.empty()
  for key in keys { _ = ledger.number_for(key) }
  expect Ledger.parse(ledger.file_contents()) == ledger
}

test "a damaged file is refused, and not taken for an empty ledger" {
  contents = each("", `{"on": 1`, `{"on": 1, "on": 2}`, `{"on": -1}`, `{"on": 65536}`, "null", "[]")
  expect Ledger.parse(contents) fails Unreadable { .. }
}

test "the lowest number that's lost or moved is found, wherever its line is" {
  earlier = ledger_of([("wait", 9), ("off", 4), ("on", 0), ("go", 7)])
  expect earlier.lowest_lost_line(earlier) is none
  expect earlier.lowest_lost_line(Ledger.empty()) is none
  expect Ledger.empty().lowest_lost_line(earlier) == LostLine { key: "on", number: 0 }
  expect ledger_of([("on", 0), ("go", 4), ("off", 7)]).lowest_lost_line(earlier)
    == LostLine { key: "off", number: 4 }
}

// Ways to write part of a key. They can add up to a whole pair, half of one, or a mere backslash.
table Piece   | written: Str {
  high_half   | `\ud83d`
  low_half    | `\uDE00`
  replacement | `\ufffd`
  backslash   | `\\`
  letters     | "udcfc"
  emoji       | "😀"
}

type Pieces = List<Piece> where it.size <= 5

test "a ledger reads a key exactly as a language's file does, or refuses it too" (pieces: Pieces) {
  contents = `{"` + pieces.map(piece => piece.written).join("") + `": 1}`
  strictly = json.decode_strict<Map<Text, Number>>(contents) catch _ {
    expect Ledger.parse(contents) fails Unreadable { .. }
    return
  }

  expect Ledger.parse(contents).numbers == strictly
}

// Parts of a key as it's held. Some are escaped when it's saved, and some only look like escapes.
table Awkward | text: Str {
  backslash   | `\`
  high_half   | "ud83d"
  low_half    | "uDE00"
  quote       | `"`
  control     | "\u{1}"
  replacement | "\u{fffd}"
  emoji       | "😀"
  punctuation | `: {,`
}

type AwkwardKey = List<Awkward> where it.size <= 6

// So every file that has such a half is refused.
test "a saved ledger never has half a surrogate pair" (keys: List<AwkwardKey>) {
  var ledger = Ledger.empty()
  for key in keys { _ = ledger.number_for(key.map(part => part.text).join("")) }
  expect not json.has_lone_surrogate(ledger.file_contents())
  expect Ledger.parse(ledger.file_contents()) == ledger
}

test "half a surrogate pair is refused in a file that's laid out as ours are" {
  contents = ledger_of([("t\u{fffd}r", 1)]).file_contents().replace("\u{fffd}", `\udcfc`)
  expect Ledger.parse(contents) fails Unreadable { reason: "has half of a surrogate pair" }
}
