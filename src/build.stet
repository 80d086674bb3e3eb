// One build of a folder: what's read, what's saved, and in which order.

import io
import ./catalog { Catalog, Edition, is_edition_of, is_valid }
import ./comparison { OldSize }
import ./defines
import ./last_tables { check_against_last_tables, load_tables_to_take_over, refuse_linked_tables }
import ./ledger { are_recorded, keeps_numbers }
import ./ledger_file { load_ledger, record_numbers }
import ./product_folder { ChangedLedger, ProductFolder, was_just_read }
import ./report
import ./settings { parse_settings }
import ./shipped { check_against_shipped, has_shipped_numbers }
import ./string_table { StringTable }
import ./table_format { header_of, is_table_for }
import ./takeover { were_found_alike }
import ./translations

// `defines` is a build that ends once the messages have their numbers, and prints those.
pub type Job = build | takeover | defines

fn write_tables(catalog: Catalog, editions: [Edition]) -> List<StringTable> {
  proved require is_valid(catalog)
  proved require every edition in editions { is_edition_of(edition, catalog.languages) }
  claim if succeeds {
    result.size == editions.size and every at, edition in editions {
      is_table_for(result[at].bytes, catalog, edition)
        and header_of(result[at].bytes).banks <= edition.max_banks
    }
  }

  var tables = List<StringTable>()
  for edition in editions { tables.push(string_table.write(catalog, edition)) }
  tables
}

fn check_saved_table(folder: ProductFolder, catalog: Catalog, edition: Edition) -> OldSize {
  comparison.compare(catalog, edition, folder.read(:unchecked(edition.name)))
}

spec fn is_listed(edition: Edition) -> Bool {
  last parse_settings returned settings and settings.editions.has(edition)
}

// Does all of a job that needs the folder's lock. For `defines`, it returns the header to print.
fn run_locked(path: Path, job: Job) -> Text? {
  // Nothing is read until the folder has been locked, and each parser is given its own file.
  claim before ProductFolder.read(_, _) { io.Folder.lock returned _ }
  claim before parse_settings(contents) { was_just_read(:settings, contents) }
  claim before translations.parse_translations(tag, contents, _) {
    was_just_read(:language(tag), contents)
  }

  claim before translations.read_catalog(settings, _, _) {
    last parse_settings returned parsed and parsed == settings
  }

  // No number is recorded until the ledger that was read has been found to have all of the last
  // tables'.
  claim before record_numbers(_, _, _) {
    last parse_settings returned settings
      and last check_against_last_tables(_, editions, checked) returned _
      and editions == settings.editions
      and last load_ledger returned was
      and identical(checked, was.ledger)
  }

  // A run keeps every number that the ledger on disk had, for the same message.
  claim before record_numbers(_, loaded, now) {
    last load_ledger returned was and identical(was, loaded) and keeps_numbers(was.ledger, now)
  }

  // No build goes on to save anything unless every shipped number still belongs to the same key.
  claim before record_numbers(_, _, now) {
    has_shipped_numbers(now) and last load_ledger returned was and has_shipped_numbers(was.ledger)
  }

  // No table is written until its numbers are safely recorded. It's the table for what was read,
  // and is within its edition's limit.
  claim before ProductFolder.save_unchecked(_, edition, bytes) {
    is_listed(edition)
      and last translations.read_catalog returned catalog
      and is_table_for(bytes, catalog, edition)
      and header_of(bytes).banks <= edition.max_banks
      and last record_numbers(_, _, recorded) returned _
      and are_recorded(catalog.messages, recorded)
  }

  // A takeover only writes a table that the device can't tell from its edition's last one.
  claim before ProductFolder.save_unchecked(_, edition, bytes) {
    if job is :takeover {
      any ProductFolder.read(_, file) returned last_table {
        file == :table(edition.name) and were_found_alike(last_table, bytes, edition)
      }
    }
  }

  // The comparison is given what was read, and the table that was saved, as it's read back.
  claim before comparison.compare(compared, edition, bytes) {
    last translations.read_catalog returned catalog
      and compared == catalog
      and was_just_read(:unchecked(edition.name), bytes)
      and ProductFolder.save_unchecked(_, edition, _) returned _
      and after ProductFolder.save_unchecked(_, _, _) returned _ { ProductFolder.read returned _ }
  }

  // No edition's last good table is replaced until every edition has passed the comparison.
  claim before ProductFolder.publish(_, edition) {
    is_listed(edition)
      and last parse_settings returned settings
      and every listed in settings.editions { comparison.compare(_, listed, _) returned _ }
  }

  // Nothing is saved twice, so no file changes after the steps above.
  claim record_numbers.calls.size <= 1
  claim before ProductFolder.save_unchecked(_, edition, _) {
    comparison.compare never called
      and ProductFolder.save_unchecked never failed
      and every ProductFolder.save_unchecked(_, earlier, _) returned _ {
        earlier.name != edition.name
      }
  }

  // A build that succeeds has published every table, and one that fails hasn't finished doing so.
  claim if job is not :defines {
    succeeds
      == (last parse_settings returned settings
        and every edition in settings.editions { ProductFolder.publish(_, edition) returned _ })
  }

  // Printing the numbers never writes or replaces a table.
  claim if job is :defines {
    ProductFolder.save_unchecked never called and ProductFolder.publish never called
  }

  // The folder is locked until this returns, so it never waits for a header to be read.
  claim if job is :defines { io.write_stdout never called }
  claim never uses Stdout except [io.write_stdout]

  // The header is for the messages that were read, and their numbers are safely in a ledger that
  // has passed a build's checks.
  claim if succeeds { (result is not none) == (job is :defines) }
  claim if succeeds and result is some(header) {
    last translations.read_catalog returned catalog
      and last defines.header(messages) returned lines
      and lines == header
      and messages == catalog.messages
      and last record_numbers(_, _, recorded) returned _
      and are_recorded(messages, recorded)
  }

  // A refused build changes no file. Once anything has been saved, a build can only fail for a file
  // that can't be read or written, or because the two writers' tables differ.
  claim succeeds
    or (fails io.Error(_))
    or (fails comparison.Mismatch(_))
    or (fails comparison.StrayNumber(_))
    or ((record_numbers never called or record_numbers failed ChangedLedger {})
      and ProductFolder.save_unchecked never called
      and ProductFolder.publish never called)

  // A path may lead elsewhere at any moment, so files are only changed in the one folder that was
  // opened.
  claim io.Folder.open_to_edit.calls.size <= 1
  claim never uses files except [
    files.read,
    ProductFolder.open,
    ProductFolder.sync_file,
    ProductFolder.sync_names,
    ProductFolder.replace_ledger,
    ProductFolder.save_unchecked,
    ProductFolder.publish,
  ]
  claim never uses ProductFolder.replace_ledger except [record_numbers]

  folder = ProductFolder.open(path)
  settings = parse_settings(folder.read(:settings))
  editions = settings.editions
  loaded = load_ledger(folder)
  last_ledger = loaded.ledger
  check_against_shipped(folder, last_ledger)
  refuse_linked_tables(folder, editions)
  taken_over = if job is :takeover { load_tables_to_take_over(folder, settings) } else { none }
  if job is not :takeover { check_against_last_tables(folder, editions, last_ledger) }

  var ledger = copy last_ledger
  catalog = translations.read_catalog(settings, edit ledger, tag => folder.read(:language(tag)))
  if job is :defines {
    header = defines.header(catalog.messages)

    // A printed number may end up in the firmware, so no later edit may give it to another message.
    record_numbers(folder, loaded, ledger)
    return header
  }

  written = write_tables(catalog, editions)

  // A takeover has to name its first difference, so it only looks for a missing line after that.
  if taken_over is some(last_tables) {
    for at, edition in editions {
      invariant every done in 0..at {
        were_found_alike(last_tables[done], written[done].bytes, editions[done])
      }

      takeover.check_texts(last_tables[at], written[at].bytes, edition)
    }

    check_against_last_tables(folder, editions, last_ledger)
  }

  record_numbers(folder, loaded, ledger)
  for at, edition in editions {
    invariant every done in 0..at {
      ProductFolder.save_unchecked(_, editions[done], _) returned _
    }

    invariant every ProductFolder.save_unchecked(_, earlier, _) returned _ {
      every later in at..editions.size { earlier.name != editions[later].name }
    }

    folder.save_unchecked(edition, written[at].bytes)
  }

  for at, edition in editions {
    invariant every done in 0..at { comparison.compare(_, editions[done], _) returned _ }

    if at > 0 { io.write_stdout("\n") }
    io.write_stdout(report.space(catalog, edition, written[at]))
    io.write_stdout(report.agreement(catalog, edition, check_saved_table(folder, catalog, edition)))
  }

  for at, edition in editions {
    invariant every done in 0..at { ProductFolder.publish(_, editions[done]) returned _ }
    invariant every later in at..editions.size {
      ProductFolder.publish(_, editions[later]) never returned _
    }

    folder.publish(edition)
  }

  none
}

pub fn run(path: Path, job: Job) {
  claim never uses files except [run_locked]
  claim run_locked.calls.size <= 1
  claim before run_locked(folder, asked) { folder == path and asked == job }

  // All that `defines` prints is its header, and only once the lock has been let go.
  claim if job is :defines {
    if succeeds {
      last defines.header returned header and io.printed() == header.bytes
    }
  }

  claim before io.write_stdout(printed) {
    if job is :defines {
      last run_locked returned some(header) and printed == header.bytes
    }
  }

  if run_locked(path, job) is some(header) { io.write_stdout(header) }
}
