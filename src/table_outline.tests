import ./samples { Rows, SmallBank, catalog_of, english, numbered, write_new, write_old }

test "the outline is read back from either writer's table" (rows: Rows, bank_size: SmallBank) {
  catalog = catalog_of(rows, bank_size)
  outline = Outline {
    bank_size,
    tags: catalog.languages.map(language => copy language.tag.bytes),
    numbers: catalog.messages.map(each => Int(each.number)),
  }

  expect outline_of(write_new(catalog).bytes) == outline
  expect outline_of(write_old(bank_size, catalog.languages, catalog.messages).bytes) == outline
}

test "no numbers are read from a file that ends before they do" {
  bytes = write_old(8, english(), numbered(["a", "b"])).bytes
  expect outline_of(bytes[..each(0..33)]) is none
}
