import ./legacy { Legacy }
import ./samples { Choice, Rows, SmallBank, catalog_of, edition_of, positions_in, whole_edition }

test "the old writer takes as many banks as the proofs suppose" (
  rows: Rows,
  bank_size: SmallBank,
  choice: Choice,
) {
  catalog = catalog_of(rows, bank_size)
  edition = each(whole_edition(catalog), edition_of(positions_in(choice), bank_size))
  old_table = Legacy.write(bank_size, edition.languages, catalog.languages, catalog.messages)
  claim old_bank_count(catalog, edition) == old_table.bank_count
}
