// The proofs are only as good as this description of the format, so these tests hold it against
// the old C code.

import ./legacy { Legacy }
import ./samples {
  Choice, Rows, SmallBank, catalog_of, edition_of, english, english_and_german, message, numbered,
  positions_in, shown, whole_edition, write_old,
}

test "the old writer's tables fit the description" (
  rows: Rows,
  bank_size: SmallBank,
  choice: Choice,
) {
  catalog = catalog_of(rows, bank_size)
  edition = each(whole_edition(catalog), edition_of(positions_in(choice), bank_size))
  old_table = Legacy.write(bank_size, edition.languages, catalog.languages, catalog.messages)
  claim is_table_for(old_table.bytes, catalog, edition)
}

test "a damaged table fits the description just when the old lookup still finds every text" {
  messages = [message(2, ["Off", "Aus"]), message(300, ["", none])]
  catalog = Catalog { bank_size: 4, languages: english_and_german(), messages }
  whole = write_old(4, catalog.languages, messages).bytes
  for at in 0..whole.size {
    for byte in [u8(0), 1, 2, 3, 4, 'f', 0xff] {
      var bytes = copy whole
      bytes[at] = byte
      is_right = shown(bytes, catalog.languages, 2) == ["Off", "Aus"]
        and shown(bytes, catalog.languages, 300) == ["", ""]
      claim is_table_for(bytes, catalog, whole_edition(catalog)) == is_right
    }
  }
}

test "a string whose letters or zero byte run into the next bank doesn't fit the description" {
  offset = each(0, 1, 2, 3)
  catalog = Catalog { bank_size: 4, languages: english(), messages: numbered(["abc", "abc"]) }
  var bytes = write_old(4, catalog.languages, catalog.messages).bytes

  // This replaces the two places and the two banks.
  bytes.truncate(bytes.size - 14)
  bytes.extend([0, u8(offset), 0, 0, u8(offset), 0])
  bytes.extend(("-".repeat(offset) + "abc\0").pad_end(8, '-'))
  expect shown(bytes, english(), 1) == [if offset == 0 { "abc" } else { "(nothing)" }]
  claim is_table_for(bytes, catalog, whole_edition(catalog)) == (offset == 0)
}
