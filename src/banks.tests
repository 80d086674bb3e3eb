import server/scenarios { CommandResult, run_command }
import ./catalog { BankSize }
import ./main { with_product }
import ./samples { english }
import ./tool { Sample, SampleEdition }

fn contents(layout: Layout) -> List<Text> { layout.banks.map(bank => bank.utf8_lossy()) }

// Texts that take these numbers of bytes with their zero byte, and share nothing.
fn taking(sizes: [Int]) -> List<Text> {
  List.filled_by(sizes.size, at => "{Char(u8('a' + at))}".repeat(sizes[at] - 1))
}

fn packed(texts: [Text], bank_size: BankSize) -> Layout {
  pack(texts.map(text => text[..]), Edition.whole(bank_size, english()))
}

test "an ending is in the same bank as its host" {
  layout = packed(["open", "Stop", "Lid open", ""], 10)
  expect contents(layout) == ["Lid open\0", "Stop\0"]
  expect layout.places.map(place => (place.bank, place.offset)) == [(0, 4), (1, 0), (0, 0), (0, 8)]
}

test "a string goes in a new bank if only its zero byte wouldn't fit" {
  expect contents(packed(["abc", "def"], 8)) == ["abc\0def\0"]
  expect contents(packed(["abc", "def"], 7)) == ["abc\0", "def\0"]
}

test "short strings fill the room that long ones leave" {
  expect packed(taking([3, 3, 3, 7, 7, 7]), 10).banks.size == 3
}

test "the given order is used when longest first would take more banks" {
  expect contents(packed(taking([4, 3, 3, 4, 3, 3]), 10)) == ["aaa\0bb\0cc\0", "ddd\0ee\0ff\0"]
}

test "longest first is used when both orders take as many banks" {
  expect contents(packed(taking([2, 3, 4]), 10)) == ["ccc\0bb\0a\0"]
}

test "no texts take no banks" { expect packed([], 1) == Layout { banks: [], places: [] } }

test "256 banks can be filled, and no more" {
  texts = List.filled_by(257, at => at.zero_pad(3))
  expect packed(texts[..256], 4).banks.size == 256
  expect packed(texts, 4) fails TooManyBanks { edition: none, needed_bytes: 1028, max_banks: 256 }
}

test "a build keeps the given order if that saves a bank" with scenarios {
  en = `{"a": "Off", "b": "On", "c": "Go", "d": "Low", "e": "Up", "f": "OK"}`
  with_product(Sample { bank_size: 10, en }, () => {
    expect run_command("ui") == CommandResult {
      exit_code: 0,
      stdout: """
        Language  Translated  From fallback
        en                 6              0

        Bank  Used  Free
        0       10     0
        1       10     0

        Space                     Bytes
        Strings, without sharing     20
        Shared as equal strings       0
        Shared as endings             0
        Free in banks                 0
        Header and index             59
        Table                        79

        Checked 6 messages in 1 language: both writers' tables return the same bytes.
        The old writer's table takes 79 bytes, with 2 banks.

        """,
    }
  })
}

test "an edition fits if only longest first is within its limit" with scenarios {
  en = `{"a": "On", "b": "Go", "c": "Up", "d": "Cancel", "e": "Return", "f": "Filter"}`
  mini = SampleEdition { name: "mini", languages: ["en"], max_banks: 3 }
  with_product(Sample { bank_size: 10, editions: [mini], en }, () => {
    expect run_command("ui") == CommandResult {
      exit_code: 0,
      stdout: """
        Edition mini (banks: 3 of 3)

        Language  Translated  From fallback
        en                 6              0

        Bank  Used  Free
        0       10     0
        1       10     0
        2       10     0

        Space                     Bytes
        Strings, without sharing     30
        Shared as equal strings       0
        Shared as endings             0
        Free in banks                 0
        Header and index             59
        Table                        89

        Checked 6 messages in 1 language: both writers' tables return the same bytes.
        The old writer's table takes 99 bytes, with 4 banks.

        """,
    }
  })
}
