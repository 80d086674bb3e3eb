// The command's three jobs, each from start to end. A rule for one job is claimed on that job, and
// the rules for all of them are claimed on `run`, at the end.

import io
import ./catalog { Catalog }
import ./comparison
import ./defines
import ./last_tables { check_against_last_tables, load_tables_to_take_over, refuse_linked_tables }
import ./ledger { Ledger, are_recorded, keeps_numbers }
import ./ledger_file { LoadedLedger, load_ledger, record_numbers }
import ./product_folder { ChangedLedger, ProductFolder, was_just_read }
import ./publishing { are_tables_for, make_tables, publish_tables }
import ./settings { Settings, parse_settings }
import ./shipped { check_against_shipped, has_shipped_numbers }
import ./takeover { were_found_alike }
import ./translations { read_catalog }

pub type Job = build | takeover | defines

// What every job starts with. Its turn lasts for as long as it keeps the folder.
data Product { folder: ProductFolder, settings: Settings, loaded: LoadedLedger }

fn open_product(path: Path) -> Product {
  folder = ProductFolder.open(path)
  settings = parse_settings(folder.read(:settings))
  loaded = load_ledger(folder)
  check_against_shipped(folder, loaded.ledger)
  refuse_linked_tables(folder, settings.editions)
  Product { folder, settings, loaded }
}

// Returns the messages, and a ledger that has a number for each. It isn't recorded yet.
fn read_messages(
  folder: ProductFolder,
  settings: Settings,
  take ledger: Ledger,
) -> (Catalog, Ledger) {
  catalog = read_catalog(settings, edit ledger, tag => folder.read(:language(tag)))
  (catalog, ledger)
}

spec fn has_published_every_table() -> Bool {
  last parse_settings returned settings
    and every edition in settings.editions { ProductFolder.publish(_, edition) returned _ }
}

fn build(path: Path) {
  claim succeeds == has_published_every_table()

  Product { folder, settings, loaded } = open_product(path)
  check_against_last_tables(folder, settings.editions, loaded.ledger)
  (catalog, ledger) = read_messages(folder, settings, loaded.ledger)
  tables = make_tables(catalog, settings.editions)
  record_numbers(folder, loaded, ledger)
  publish_tables(folder, catalog, settings.editions, tables)
}

fn take_over(path: Path) {
  claim succeeds == has_published_every_table()

  // It only saves a table that the device can't tell from its edition's last one.
  claim before ProductFolder.save_unchecked(_, edition, bytes) {
    any ProductFolder.read(_, file) returned last_table {
      file == :table(edition.name) and were_found_alike(last_table, bytes, edition)
    }
  }

  Product { folder, settings, loaded } = open_product(path)
  last_tables = load_tables_to_take_over(folder, settings)
  (catalog, ledger) = read_messages(folder, settings, loaded.ledger)
  tables = make_tables(catalog, settings.editions)
  for at, edition in settings.editions {
    invariant every done in 0..at {
      were_found_alike(last_tables[done], tables[done].bytes, settings.editions[done])
    }

    takeover.check_texts(last_tables[at], tables[at].bytes, edition)
  }

  // A takeover has to name its first difference, so it only looks for a missing line after that.
  check_against_last_tables(folder, settings.editions, loaded.ledger)
  record_numbers(folder, loaded, ledger)
  publish_tables(folder, catalog, settings.editions, tables)
}

// This is the part of `--defines` that needs the folder's lock.
fn make_header(path: Path) -> Text {
  // It never writes or replaces a table, and never waits for a reader while it has the lock.
  claim never uses publish_tables
  claim never uses Stdout

  // The header is for the messages that were read, and their numbers are safely recorded.
  claim if succeeds {
    last read_catalog returned catalog
      and last defines.header(messages) returned lines
      and lines == result
      and messages == catalog.messages
      and last record_numbers(_, _, recorded) returned _
      and are_recorded(messages, recorded)
  }

  Product { folder, settings, loaded } = open_product(path)
  check_against_last_tables(folder, settings.editions, loaded.ledger)
  (catalog, ledger) = read_messages(folder, settings, loaded.ledger)
  header = defines.header(catalog.messages)

  // A printed number may end up in the firmware, so no later edit may give it to another message.
  record_numbers(folder, loaded, ledger)
  header
}

fn print_header(path: Path) {
  // All that it prints is the header, and only once the lock has been let go.
  claim if succeeds {
    last defines.header returned header and io.printed() == header.bytes
  }

  claim before io.write_stdout(printed) {
    last make_header returned header and printed == header.bytes
  }

  claim never uses files except [make_header]

  io.write_stdout(make_header(path))
}

pub fn run(path: Path, job: Job) {
  // It does the job that was asked for, and only succeeds if that does.
  claim before build(_) { job is :build }
  claim before take_over(_) { job is :takeover }
  claim before print_header(_) { job is :defines }
  claim succeeds == (build returned _ or take_over returned _ or print_header returned _)
  claim never uses files except [build, take_over, print_header]
  claim never uses io.write_stdout except [publish_tables, print_header]
  claim never uses Stdout except [io.write_stdout]

  // A path may lead elsewhere at any moment, so it's only opened once, and that folder is locked
  // before anything is read.
  claim before ProductFolder.open(opened) { opened == path }
  claim io.Folder.open_to_edit.calls.size <= 1
  claim before ProductFolder.read(_, _) { io.Folder.lock returned _ }

  // Each parser is given its own file.
  claim before parse_settings(contents) { was_just_read(:settings, contents) }
  claim before read_catalog(given, _, _) {
    last parse_settings returned settings and given == settings
  }

  claim before translations.parse_translations(tag, contents, _) {
    was_just_read(:language(tag), contents)
  }

  // No number is recorded unless the ledger that was read has all of the last tables' numbers and
  // every shipped one, and the new ledger keeps each of its numbers for the same message.
  claim before record_numbers(_, loaded, ledger) {
    last parse_settings returned settings
      and last load_ledger returned was
      and identical(was, loaded)
      and last check_against_last_tables(_, editions, checked) returned _
      and editions == settings.editions
      and identical(checked, loaded.ledger)
      and has_shipped_numbers(loaded.ledger)
      and keeps_numbers(loaded.ledger, ledger)
      and has_shipped_numbers(ledger)
  }

  // No table is saved until its numbers are safely recorded, and it's the table for what was read.
  claim before publish_tables(_, catalog, editions, tables) {
    last parse_settings returned settings
      and editions == settings.editions
      and last read_catalog returned read
      and catalog == read
      and are_tables_for(tables, catalog, editions)
      and last record_numbers(_, _, recorded) returned _
      and are_recorded(catalog.messages, recorded)
  }

  // Only those two steps change a file, and neither is taken twice.
  claim record_numbers.calls.size <= 1 and publish_tables.calls.size <= 1
  claim never uses files except [files.read, ProductFolder.open, record_numbers, publish_tables]

  // A refused run changes no file. Once anything has been saved, a run can only fail for a file
  // that can't be read or written, or because the two writers' tables differ.
  claim succeeds
    or (fails io.Error(_))
    or (fails comparison.Mismatch(_))
    or (fails comparison.StrayNumber(_))
    or ((record_numbers never called or record_numbers failed ChangedLedger {})
      and publish_tables never called)

  match job {
    :build => build(path)
    :takeover => take_over(path)
    :defines => print_header(path)
  }
}
