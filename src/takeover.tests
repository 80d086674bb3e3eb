import server/scenarios { CommandResult, check_concurrent, run_command, write_file }
import ./catalog { Catalog }
import ./main { with_product }
import ./samples {
  Rows, SmallBank, catalog_of, english, four_languages, message, numbered, shown, whole_edition,
  write_new, write_old,
}
import ./settings { Settings, parse_settings }
import ./tool { expect_refusal, kettle, old_product, on_device, saved_state, takeover_command }
import ./table_outline

fn old_table_for(catalog: Catalog) -> List<u8> {
  write_old(catalog.bank_size, catalog.languages, catalog.messages).bytes
}

fn take_over(last_table: [u8], catalog: Catalog) {
  check_texts(last_table, write_new(catalog).bytes, whole_edition(catalog))
}

test "the same messages pass, wherever their strings are" (rows: Rows, bank_size: SmallBank) {
  catalog = catalog_of(rows, bank_size)
  expect take_over(old_table_for(catalog), catalog) succeeds
}

// With so few numbers and texts, two products often differ late, or only in where a text comes
// from.
const numbers = [0, 1, 255, 256, 65_535]

table Phrase | text: Str {
  blank      | ""
  open       | "open"
  lid_open   | "Lid open"
}

data Texts { en: Phrase, de: Phrase?, fr: Phrase?, de_at: Phrase? }

// The message that has each of `numbers`, if any does.
type Product = [Texts?; 5]
type Position = Int where 0 <= it < 5
type Slip = swap(Position, Position) | set(Position, Texts?) | set_german(Position, Phrase?)
type Slips = List<Slip> where it.size <= 3

fn with_slips(take product: Product, slips: Slips) -> Product {
  for slip in slips {
    match slip {
      :swap(first, second) => product.swap(first, second)
      :set(at, texts) => product[at] = texts
      :set_german(at, phrase) => if edit product[at] is some(texts) { texts.de = phrase }
    }
  }

  product
}

fn catalog_for(product: Product) -> Catalog {
  var catalog = Catalog { bank_size: 12, languages: four_languages(), messages: [] }
  for at, number in numbers {
    texts = product[at] else continue
    phrases: List<Phrase?> = [texts.en, texts.de, texts.fr, texts.de_at]
    catalog.messages.push(message(number, phrases.map(phrase => phrase.map(each => "{each.text}"))))
  }

  catalog
}

// What the device should show in a language, worked out without a table.
fn plain_text(listed: Texts?, language: Int) -> List<u8>? {
  Texts { en, de, fr, de_at } = try listed
  copy [en, de else en, fr else en, de_at else de else en][language].text.bytes
}

test "whatever the slips, just the first difference is found" (shipped: Product, slips: Slips) {
  last_table = old_table_for(catalog_for(shipped))
  typed = with_slips(shipped, slips)
  for at, number in numbers {
    for position, language in four_languages() {
      was = plain_text(shipped[at], position)
      now = plain_text(typed[at], position)
      if was == now { continue }
      expect take_over(last_table, catalog_for(typed)) fails OtherText(found)
        and found == OtherText { edition: none, number, tag: language.tag, was, now }
      return
    }
  }

  expect take_over(last_table, catalog_for(typed)) succeeds
}

test "texts are compared as bytes, even if they'd be printed alike" {
  catalog = Catalog { bank_size: 8, languages: english(), messages: numbered(["\u{fffd}"]) }
  not_utf8 = old_table_for(catalog).replace("\u{fffd}", [0xe9, 0, 0xff])
  expect take_over(not_utf8, catalog) fails OtherText { number: 1, .. }
}

test "with any byte of the last table damaged, a takeover passes just if the device can't tell" {
  settings = parse_settings(`{"bank_size": 4, "languages": [{"tag": "en"}, {"tag": "de"}]}`)
  messages = [message(2, ["Off", "Aus"]), message(300, ["", none])]
  catalog = Catalog { bank_size: 4, languages: settings.languages, messages }
  whole = old_table_for(catalog)
  for at in 0..whole.size {
    for byte in [u8(0), 3, 'f', 0xff] {
      var bytes = copy whole
      bytes[at] = byte
      is_alike = shown(bytes, catalog.languages, 2) == ["Off", "Aus"]
        and shown(bytes, catalog.languages, 300) == ["", ""]
      expect passes(bytes, settings, catalog) == is_alike
    }
  }
}

fn passes(last_table: [u8], settings: Settings, catalog: Catalog) -> Bool {
  outline = table_outline.outline_of(last_table) else return false
  check_settings(outline, settings.editions[0]) catch _ { return false }
  take_over(last_table, catalog) catch OtherText(_) { return false }
  true
}

// The rest are whole runs. editions.tests has the takeovers of several tables.

test "a takeover with a slip in it is refused, with both sides of the difference" with scenarios {
  (name, contents, message) = each(
    (
      "numbers.json",
      `{"go": 2, "stop": 1}`,
      `message 1 in en is "Go" in strings.bin, but would be "Stop"`,
    ),
    (
      "numbers.json",
      `{"go": 1, "stpo": 2}`,
      `message 2 in en is "Stop" in strings.bin, but would be nothing`,
    ),
    (
      "strtab.json",
      `{"bank_size": 17, "languages": [{"tag": "en"}]}`,
      `the languages are ["en", "de"] in strings.bin, but ["en"] in strtab.json`,
    ),
    ("strtab.json", kettle.settings(), "the bank size is 17 in strings.bin, but 16 in strtab.json"),
    (
      "strtab.json",
      `{"bank_size": 2, "languages": [{"tag": "en"}]}`,
      "the bank size is 17 in strings.bin, but 2 in strtab.json",
    ),
    (
      "strtab.json",
      `{"bank_size": 17, "languages": [{"tag": "de"}, {"tag": "en"}]}`,
      `the languages are ["en", "de"] in strings.bin, but ["de", "en"] in strtab.json`,
    ),
    ("languages/de.json", "\{}", `message 1 in de is "Los" in strings.bin, but would be "Go"`),
    (
      "languages/en.json",
      `{"go": "Go", "stop": "Stop", "blank": ""}`,
      `message 3 in en is nothing in strings.bin, but would be ""`,
    ),
    ("numbers.json", `{"stop": 2}`, `message 1 in en is "Go" in strings.bin, but would be nothing`),
  )
  with_product(old_product(), () => {
    write_file("ui/{name}", contents)
    expect_refusal(message, takeover_command)
  })
}

test "a takeover with no difference goes on as any other build" with scenarios {
  with_product(old_product(), () => {
    run = run_command(takeover_command)
    expect run == CommandResult {
      exit_code: 0,
      stdout: """
        Language  Translated  From fallback
        en                 2              0
        de                 1              1

        Bank  Used  Free
        0       12     5

        Space                     Bytes
        Strings, without sharing     17
        Shared as equal strings      -5
        Shared as endings             0
        Free in banks                 5
        Header and index             61
        Table                        78

        Checked 2 messages in 2 languages: both writers' tables return the same bytes.
        The old writer's table takes 78 bytes, with 1 bank.

        """,
    }

    expect on_device(1) == ["Go", "Los"] and on_device(2) == ["Stop", "Stop"]

    taken_over = saved_state()
    old_product().write()
    expect run_command("ui") == run and saved_state() == taken_over
  })
}

test "a takeover needs a table" with scenarios {
  with_product(kettle, () => {
    expect_refusal("strings.bin is missing, so there's nothing to take over", takeover_command)
    write_file("ui/strings.bin", "some other firmware image")
    expect_refusal("strings.bin isn't a string table, so it wasn't replaced", takeover_command)
  })
}

test "a takeover with no difference still needs every shipped number in the ledger" with scenarios {
  with_product(old_product(), () => {
    write_file("ui/numbers.json", `{"go": 1}`)
    expect_refusal(
      "strings.bin has message 2, which has to be added to numbers.json",
      takeover_command,
    )
    write_file("ui/numbers.json", `{"go": 1, "stop": 2}`)
    write_file("ui/shipped.json", `{"go": 1, "stop": 2, "erase": 3}`)
    expect_refusal(
      `shipped.json has "erase" as number 3, but numbers.json doesn't`,
      takeover_command,
    )
  })
}

test "a takeover isn't misled by a build that changes the table meanwhile" with scenarios {
  with_product(old_product(), () => {
    write_file("ui/languages/de.json", `{"go": "Start"}`)
    check_concurrent(takeover_command, "ui")
  })
}
