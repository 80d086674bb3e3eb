import ./legacy { Device }
import ./samples {
  Rows, SmallBank, catalog_of, english, english_and_german, message, numbered, shown, spelled,
  write_old,
}

test "where nothing can be shared or moved, the table is the old writer's, byte for byte" {
  messages = [message(2, ["Start", "Los"]), message(300, ["On", "An"])]
  catalog = Catalog { bank_size: 16, languages: english_and_german(), messages }
  expect write(catalog).bytes == write_old(16, catalog.languages, messages).bytes
}

test "fallbacks, equal strings and endings take no space" {
  messages = [message(1, ["Lid open", none]), message(2, ["open", "Lid open"])]
  written = write(Catalog { bank_size: 10, languages: english_and_german(), messages })
  expect written.bytes.ends_with(concat([
    [0, 0, 0, 0, 0, 0, 0, 4, 0, 0, 0, 0],
    "Lid open\0",
    [0xff],
  ]))
  expect (written.unshared_bytes, written.distinct_bytes, written.used_by_bank) == (32, 14, [9])
}

test "the last offset of the largest bank can be reached" {
  long = "a".repeat(65_535)
  written =
    write(Catalog { bank_size: 65_536, languages: english(), messages: numbered([long, ""]) })
  expect written.used_by_bank == [65_536]
  expect shown(written.bytes, english(), 1) == [long] and shown(written.bytes, english(), 2) == [""]
}

test "the old lookup finds the same texts in both tables" (rows: Rows, bank_size: SmallBank) {
  catalog = catalog_of(rows, bank_size)
  written = write(catalog)
  old_table = write_old(bank_size, catalog.languages, catalog.messages)
  for at, row in rows {
    expected = [row.en, row.de else row.en, row.fr else row.en, row.de_at else row.de else row.en]
    number = catalog.messages[at].number
    expect shown(written.bytes, catalog.languages, number) == expected.map(word => spelled(word))
    expect shown(old_table.bytes, catalog.languages, number) == expected.map(word => spelled(word))
    if row.gap > 0 {
      expect shown(written.bytes, english(), number - 1) == ["(nothing)"]
    }
  }
}

test "both tables have the messages' numbers, and no others" (rows: Rows, bank_size: SmallBank) {
  catalog = catalog_of(rows, bank_size)
  numbers = catalog.messages.map(each => u16(each.number))
  old_table = write_old(bank_size, catalog.languages, catalog.messages)
  expect Device.load(write(catalog).bytes, catalog.languages).numbers_in_use() == numbers
  expect Device.load(old_table.bytes, catalog.languages).numbers_in_use() == numbers
}

test "the table never has more banks than the old writer's" (rows: Rows, bank_size: SmallBank) {
  catalog = catalog_of(rows, bank_size)
  old_table = write_old(bank_size, catalog.languages, catalog.messages)
  expect write(catalog).used_by_bank.size <= old_table.bank_count
}

test "the outline is read back from either writer's table" (rows: Rows, bank_size: SmallBank) {
  catalog = catalog_of(rows, bank_size)
  outline = Outline {
    bank_size,
    tags: catalog.languages.map(language => copy language.tag.bytes),
    numbers: catalog.messages.map(each => Int(each.number)),
  }

  expect outline_of(write(catalog).bytes) == outline
  expect outline_of(write_old(bank_size, catalog.languages, catalog.messages).bytes) == outline
}

test "no numbers are read from a file that ends before they do" {
  bytes = write_old(8, english(), numbered(["a", "b"])).bytes
  expect outline_of(bytes[..each(0..33)]) is none
}
