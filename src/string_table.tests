import ./legacy { Device, Legacy }
import ./samples {
  Choice, Rows, SmallBank, catalog_of, edition_of, english, english_and_german, four_languages,
  message, numbered, positions_in, shown, spelled, write_new, write_old,
}
import ./table_outline { Outline, outline_of }

test "where nothing can be shared or moved, the table is the old writer's, byte for byte" {
  messages = [message(2, ["Start", "Los"]), message(300, ["On", "An"])]
  catalog = Catalog { bank_size: 16, languages: english_and_german(), messages }
  expect write_new(catalog).bytes == write_old(16, catalog.languages, messages).bytes
}

test "fallbacks, equal strings and endings take no space" {
  messages = [message(1, ["Lid open", none]), message(2, ["open", "Lid open"])]
  written = write_new(Catalog { bank_size: 10, languages: english_and_german(), messages })
  expect written.bytes.ends_with(concat([
    [0, 0, 0, 0, 0, 0, 0, 4, 0, 0, 0, 0],
    "Lid open\0",
    [0xff],
  ]))
  expect (written.unshared_bytes, written.distinct_bytes, written.used_by_bank) == (32, 14, [9])
}

test "the last offset of the largest bank can be reached" {
  long = "a".repeat(65_535)
  written =
    write_new(Catalog { bank_size: 65_536, languages: english(), messages: numbered([long, ""]) })
  expect written.used_by_bank == [65_536]
  expect shown(written.bytes, english(), 1) == [long] and shown(written.bytes, english(), 2) == [""]
}

test "the old lookup finds the same texts in both tables" (rows: Rows, bank_size: SmallBank) {
  catalog = catalog_of(rows, bank_size)
  written = write_new(catalog)
  old_table = write_old(bank_size, catalog.languages, catalog.messages)
  for at, row in rows {
    expected = [row.en, row.de else row.en, row.fr else row.en, row.de_at else row.de else row.en]
    number = catalog.messages[at].number
    expect shown(written.bytes, catalog.languages, number) == expected.map(word => spelled(word))
    expect shown(old_table.bytes, catalog.languages, number) == expected.map(word => spelled(word))
    if row.gap > 0 {
      expect shown(written.bytes, english(), number - 1) == ["(nothing)"]
    }
  }
}

test "both tables have the messages' numbers, and no others" (rows: Rows, bank_size: SmallBank) {
  catalog = catalog_of(rows, bank_size)
  numbers = catalog.messages.map(each => u16(each.number))
  old_table = write_old(bank_size, catalog.languages, catalog.messages)
  expect Device.load(write_new(catalog).bytes, catalog.languages).numbers_in_use() == numbers
  expect Device.load(old_table.bytes, catalog.languages).numbers_in_use() == numbers
}

test "the table never has more banks than the old writer's" (rows: Rows, bank_size: SmallBank) {
  catalog = catalog_of(rows, bank_size)
  old_table = write_old(bank_size, catalog.languages, catalog.messages)
  expect write_new(catalog).used_by_bank.size <= old_table.bank_count
}

test "an edition shows what the whole table does" (
  rows: Rows,
  bank_size: SmallBank,
  choice: Choice,
) {
  catalog = catalog_of(rows, 20)
  edition = edition_of(positions_in(choice), bank_size)
  bytes = write(catalog, edition).bytes
  whole_table = write_new(catalog).bytes
  expect outline_of(bytes) == Outline {
    bank_size,
    tags: edition.languages.map(language => copy language.tag.bytes),
    numbers: catalog.messages.map(each => Int(each.number)),
  }

  for number in catalog.messages.map(each => each.number) {
    expect shown(bytes, edition.languages, number) == shown(whole_table, edition.languages, number)
  }
}

fn pump_messages() -> Catalog {
  messages = [
    message(1, ["Start the pump", "Lauf", "Démarrer", none]),
    message(2, ["Stop", none, none, none]),
    message(5, ["pieces", none, "", "Stk"]),
  ]
  Catalog { bank_size: 32, languages: four_languages(), messages }
}

test "a text that an edition doesn't show takes no space in it, and needn't fit its banks" {
  expect write(pump_messages(), edition_of([3], 5)).used_by_bank == [5, 5, 4]
}

test "the lowest-numbered message that's too long for an edition is named" {
  expect write(pump_messages(), edition_of([3, 1], 6)) fails TextTooLong {
    edition: some("alps"),
    key: "m5",
    tag: "de",
    needed_bytes: 7,
    bank_size: 6,
  }

  expect write(pump_messages(), edition_of([1, 2], 6)) fails TextTooLong {
    key: "m1",
    tag: "fr",
    ..,
  }
}

test "an edition may fill its banks, and no more" {
  expect write(pump_messages(), edition_of([3], 9, max_banks: 2)).used_by_bank == [9, 5]
  expect write(pump_messages(), edition_of([3], 8, max_banks: 2)) fails banks.TooManyBanks {
    edition: some("alps"),
    needed_bytes: 14,
    max_banks: 2,
  }
}

type TinyBank = Int where 1 <= it <= 12

test "an edition fits wherever the old writer's table of it does" (
  rows: Rows,
  bank_size: TinyBank,
  choice: Choice,
) {
  catalog = catalog_of(rows, 10)
  edition = edition_of(positions_in(choice), bank_size)
  old_table = Legacy.write(
    bank_size, edition.languages, catalog.languages, catalog.messages,
  ) catch :text_too_long {
    expect write(catalog, edition) fails TextTooLong { .. }
    return
  }

  expect write(catalog, Edition { ..edition, max_banks: max(old_table.bank_count, 1) }) succeeds
}
