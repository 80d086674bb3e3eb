// Makes each edition's new table, and puts it in the place of the last once they've all passed the
// comparison.

import io
import ./catalog { Catalog, Edition, is_edition_of, is_valid }
import ./comparison
import ./product_folder { ProductFolder, was_just_read }
import ./report
import ./string_table { StringTable }
import ./table_format { header_of, is_table_for }

// Whether each edition has the table for this catalog, and it's within the edition's limit.
pub spec fn are_tables_for(tables: [StringTable], catalog: Catalog, editions: [Edition]) -> Bool {
  tables.size == editions.size and every at, edition in editions {
    is_table_for(tables[at].bytes, catalog, edition)
      and header_of(tables[at].bytes).banks <= edition.max_banks
  }
}

pub fn make_tables(catalog: Catalog, editions: [Edition]) -> List<StringTable> {
  proved require is_valid(catalog)
  proved require every edition in editions { is_edition_of(edition, catalog.languages) }
  claim if succeeds { are_tables_for(result, catalog, editions) }

  var tables = List<StringTable>()
  for edition in editions { tables.push(string_table.write(catalog, edition)) }
  tables
}

// Saves each table as its unchecked file, reports on it and compares it, and then publishes them.
pub fn publish_tables(
  folder: ProductFolder,
  catalog: Catalog,
  editions: [Edition],
  tables: [StringTable],
) {
  proved require every at, edition in editions {
    every earlier in 0..at { editions[earlier].name != edition.name }
  }

  // Each edition's file gets that edition's table.
  claim before ProductFolder.save_unchecked(_, edition, bytes) {
    any at in 0..editions.size { edition == editions[at] and bytes == tables.get(at)?.bytes }
  }

  // Nothing is saved twice, or once the comparisons have begun.
  claim before ProductFolder.save_unchecked(_, edition, _) {
    comparison.compare never called
      and ProductFolder.save_unchecked never failed
      and every ProductFolder.save_unchecked(_, earlier, _) returned _ {
        earlier.name != edition.name
      }
  }

  // The comparison is given the catalog, and the table that was saved, as it's read back.
  claim before comparison.compare(compared, edition, bytes) {
    compared == catalog
      and was_just_read(:unchecked(edition.name), bytes)
      and ProductFolder.save_unchecked(_, edition, _) returned _
      and after ProductFolder.save_unchecked(_, _, _) returned _ { ProductFolder.read returned _ }
  }

  // No edition's last good table is replaced until every edition has passed the comparison.
  claim before ProductFolder.publish(_, edition) {
    editions.has(edition)
      and every listed in editions { comparison.compare(_, listed, _) returned _ }
  }

  // If it succeeds, it has published every table, and if it fails, it hasn't finished doing so.
  claim succeeds == every edition in editions { ProductFolder.publish(_, edition) returned _ }
  claim never uses files except [files.read, ProductFolder.save_unchecked, ProductFolder.publish]

  for at, edition in editions {
    invariant every done in 0..at {
      ProductFolder.save_unchecked(_, editions[done], _) returned _
    }

    folder.save_unchecked(edition, tables[at].bytes)
  }

  for at, edition in editions {
    invariant every done in 0..at { comparison.compare(_, editions[done], _) returned _ }

    if at > 0 { io.write_stdout("\n") }
    io.write_stdout(report.space(catalog, edition, tables[at]))
    old_size = comparison.compare(catalog, edition, folder.read(:unchecked(edition.name)))
    io.write_stdout(report.agreement(catalog, edition, old_size))
  }

  for at, edition in editions {
    invariant every done in 0..at { ProductFolder.publish(_, editions[done]) returned _ }
    invariant every later in at..editions.size {
      ProductFolder.publish(_, editions[later]) never returned _
    }

    folder.publish(edition)
  }
}
