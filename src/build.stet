// One build of a folder: what's read, what's saved, and in which order.

import io
import ./comparison
import ./defines
import ./last_tables { check_against_last_tables, load_tables_to_take_over, refuse_linked_tables }
import ./ledger { are_recorded, keeps_numbers }
import ./ledger_file { load_ledger, record_numbers }
import ./product_folder { ChangedLedger, ProductFolder, was_just_read }
import ./publishing { are_tables_for, make_tables, publish_tables }
import ./settings { parse_settings }
import ./shipped { check_against_shipped, has_shipped_numbers }
import ./takeover { were_found_alike }
import ./translations

// `defines` is a build that ends once the messages have their numbers, and prints those.
pub type Job = build | takeover | defines

// Does all of a job that needs the folder's lock. For `defines`, it returns the header to print.
fn run_locked(path: Path, job: Job) -> Text? {
  // Nothing is read until the folder has been locked, and each parser is given its own file.
  claim before ProductFolder.read(_, _) { io.Folder.lock returned _ }
  claim before parse_settings(contents) { was_just_read(:settings, contents) }
  claim before translations.parse_translations(tag, contents, _) {
    was_just_read(:language(tag), contents)
  }

  claim before translations.read_catalog(settings, _, _) {
    last parse_settings returned parsed and parsed == settings
  }

  // No number is recorded until the ledger that was read has been found to have all of the last
  // tables'.
  claim before record_numbers(_, _, _) {
    last parse_settings returned settings
      and last check_against_last_tables(_, editions, checked) returned _
      and editions == settings.editions
      and last load_ledger returned was
      and identical(checked, was.ledger)
  }

  // A run keeps every number that the ledger on disk had, for the same message.
  claim before record_numbers(_, loaded, now) {
    last load_ledger returned was and identical(was, loaded) and keeps_numbers(was.ledger, now)
  }

  // No build goes on to save anything unless every shipped number still belongs to the same key.
  claim before record_numbers(_, _, now) {
    has_shipped_numbers(now) and last load_ledger returned was and has_shipped_numbers(was.ledger)
  }

  // No table is saved until its numbers are safely recorded, and it's the table for what was read.
  claim before publish_tables(_, catalog, editions, tables) {
    last parse_settings returned settings
      and editions == settings.editions
      and last translations.read_catalog returned read
      and catalog == read
      and are_tables_for(tables, catalog, editions)
      and last record_numbers(_, _, recorded) returned _
      and are_recorded(catalog.messages, recorded)
  }

  claim record_numbers.calls.size <= 1 and publish_tables.calls.size <= 1

  // A takeover only writes a table that the device can't tell from its edition's last one.
  claim before ProductFolder.save_unchecked(_, edition, bytes) {
    if job is :takeover {
      any ProductFolder.read(_, file) returned last_table {
        file == :table(edition.name) and were_found_alike(last_table, bytes, edition)
      }
    }
  }

  // A build that succeeds has published every table, and one that fails hasn't finished doing so.
  claim if job is not :defines {
    succeeds
      == (last parse_settings returned settings
        and every edition in settings.editions { ProductFolder.publish(_, edition) returned _ })
  }

  // Printing the numbers never writes or replaces a table.
  claim if job is :defines {
    ProductFolder.save_unchecked never called and ProductFolder.publish never called
  }

  // The folder is locked until this returns, so it never waits for a header to be read.
  claim if job is :defines { io.write_stdout never called }
  claim never uses Stdout except [io.write_stdout]

  // The header is for the messages that were read, and their numbers are safely in a ledger that
  // has passed a build's checks.
  claim if succeeds { (result is not none) == (job is :defines) }
  claim if succeeds and result is some(header) {
    last translations.read_catalog returned catalog
      and last defines.header(messages) returned lines
      and lines == header
      and messages == catalog.messages
      and last record_numbers(_, _, recorded) returned _
      and are_recorded(messages, recorded)
  }

  // A refused build changes no file. Once anything has been saved, a build can only fail for a file
  // that can't be read or written, or because the two writers' tables differ.
  claim succeeds
    or (fails io.Error(_))
    or (fails comparison.Mismatch(_))
    or (fails comparison.StrayNumber(_))
    or ((record_numbers never called or record_numbers failed ChangedLedger {})
      and ProductFolder.save_unchecked never called
      and ProductFolder.publish never called)

  // A path may lead elsewhere at any moment, so files are only changed in the one folder that was
  // opened.
  claim io.Folder.open_to_edit.calls.size <= 1
  claim never uses files except [
    files.read,
    ProductFolder.open,
    ProductFolder.sync_file,
    ProductFolder.sync_names,
    ProductFolder.replace_ledger,
    ProductFolder.save_unchecked,
    ProductFolder.publish,
  ]
  claim never uses ProductFolder.replace_ledger except [record_numbers]
  claim never uses ProductFolder.save_unchecked except [publish_tables]
  claim never uses ProductFolder.publish except [publish_tables]

  folder = ProductFolder.open(path)
  settings = parse_settings(folder.read(:settings))
  editions = settings.editions
  loaded = load_ledger(folder)
  last_ledger = loaded.ledger
  check_against_shipped(folder, last_ledger)
  refuse_linked_tables(folder, editions)
  taken_over = if job is :takeover { load_tables_to_take_over(folder, settings) } else { none }
  if job is not :takeover { check_against_last_tables(folder, editions, last_ledger) }

  var ledger = copy last_ledger
  catalog = translations.read_catalog(settings, edit ledger, tag => folder.read(:language(tag)))
  if job is :defines {
    header = defines.header(catalog.messages)

    // A printed number may end up in the firmware, so no later edit may give it to another message.
    record_numbers(folder, loaded, ledger)
    return header
  }

  written = make_tables(catalog, editions)

  // A takeover has to name its first difference, so it only looks for a missing line after that.
  if taken_over is some(last_tables) {
    for at, edition in editions {
      invariant every done in 0..at {
        were_found_alike(last_tables[done], written[done].bytes, editions[done])
      }

      takeover.check_texts(last_tables[at], written[at].bytes, edition)
    }

    check_against_last_tables(folder, editions, last_ledger)
  }

  record_numbers(folder, loaded, ledger)
  publish_tables(folder, catalog, editions, written)
  none
}

pub fn run(path: Path, job: Job) {
  claim never uses files except [run_locked]
  claim run_locked.calls.size <= 1
  claim before run_locked(folder, asked) { folder == path and asked == job }

  // All that `defines` prints is its header, and only once the lock has been let go.
  claim if job is :defines {
    if succeeds {
      last defines.header returned header and io.printed() == header.bytes
    }
  }

  claim before io.write_stdout(printed) {
    if job is :defines {
      last run_locked returned some(header) and printed == header.bytes
    }
  }

  if run_locked(path, job) is some(header) { io.write_stdout(header) }
}
