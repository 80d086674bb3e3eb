// Catalogs that the tests share.

import ./catalog { BankLimit, BankSize, Catalog, Edition, Language, Message, Number, Wording }
import ./legacy { Device, Legacy, OldTable }
import ./string_table { StringTable }

pub fn english() -> List<Language> { [Language { tag: "en", position: 0, fallback: none }] }

pub fn english_and_german() -> List<Language> {
  english() + [Language { tag: "de", position: 1, fallback: 0 }]
}

// French falls back to English, and Austrian German to German.
pub fn four_languages() -> List<Language> {
  english_and_german() + [
    Language { tag: "fr", position: 2, fallback: 0 },
    Language { tag: "de-AT", position: 3, fallback: 1 },
  ]
}

pub fn message(number: Number, translations: List<Wording?>) -> Message {
  Message { number, key: "m{number}", translations }
}

// Messages in one language, numbered from 1.
pub fn numbered(texts: [Text]) -> List<Message> {
  List.filled_by(texts.size, at => message(at + 1, [texts[at]]))
}

pub fn whole_edition(catalog: Catalog) -> Edition {
  Edition.whole(catalog.bank_size, catalog.languages)
}

// The new writer's table of all the catalog's languages.
pub fn write_new(catalog: Catalog) -> StringTable {
  string_table.write(catalog, whole_edition(catalog))
}

// The old writer's table of all these languages.
pub fn write_old(bank_size: BankSize, languages: [Language], messages: [Message]) -> OldTable {
  Legacy.write(bank_size, languages, languages, messages)
}

// What the old lookup finds for a number in each language, as text that's easy to compare.
pub fn shown(table_bytes: [u8], languages: [Language], number: Number) -> List<Text> {
  Device.load(table_bytes, languages).look_up(number).map(found => {
    if found is some(bytes) { bytes.utf8_lossy() } else { "(nothing)" }
  })
}

// Generated texts have few letters, so that they often end alike. The longest has 8 bytes.
pub table Letter | text: Str {
  a              | "a"
  b              | "b"
  accented       | "é"
}

pub type Word = List<Letter> where it.size <= 4

pub fn spelled(word: Word) -> Text { word.map(letter => letter.text).join("") }

// A generated message in `four_languages`. `gap` is how many numbers are skipped before it.
pub data Row { gap: u8, en: Word, de: Word?, fr: Word?, de_at: Word? }
pub type Rows = List<Row> where it.size <= 60
pub type SmallBank = Int where 9 <= it <= 40

pub fn catalog_of(rows: Rows, bank_size: SmallBank) -> Catalog {
  var messages = List<Message>(), number = 0
  for row in rows {
    number += Int(row.gap) + 1
    words: List<Word?> = [row.en, row.de, row.fr, row.de_at]
    messages.push(message(number, words.map(word => word.map(letters => spelled(letters)))))
  }

  Catalog { bank_size, languages: four_languages(), messages }
}

// An edition with those of `four_languages` that are at these positions.
pub fn edition_of(positions: [Int], bank_size: BankSize, max_banks: BankLimit = 256) -> Edition {
  languages = positions.map(at => copy four_languages()[at])
  Edition { name: "alps", languages, bank_size, max_banks }
}

// Some of `four_languages`, generated in any order.
pub type Position = Int where 0 <= it < 4
pub type Choice = List<Position> where 1 <= it.size <= 6

pub fn positions_in(choice: Choice) -> List<Int> { Set.of(choice.map(at => Int(at))).keys() }
