import ./samples { Rows, SmallBank, catalog_of, write_old }

test "the old writer takes as many banks as the proofs suppose" (rows: Rows, bank_size: SmallBank) {
  catalog = catalog_of(rows, bank_size)
  old_table = write_old(bank_size, catalog.languages, catalog.messages)
  claim old_bank_count(catalog) == old_table.bank_count
}
