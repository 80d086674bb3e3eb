// One build of a folder: what's read, what's saved, and in which order.

import file_changes { PendingFile }
import io
import ./catalog { Catalog, Edition, is_edition_of, is_valid }
import ./comparison { OldSize }
import ./defines
import ./ledger { Ledger, SharedNumber, Unreadable, are_recorded, keeps_numbers }
import ./product_file { ProductFile }
import ./product_folder { ChangedLedger, ProductFolder, was_just_read }
import ./report
import ./settings { Settings, parse_settings }
import ./string_table { StringTable }
import ./table_format { has_languages, header_of, is_table, is_table_for, number_at }
import ./takeover { were_found_alike }
import ./translations
import ./table_outline

// `defines` is a build that ends once the messages have their numbers, and prints those.
pub type Job = build | takeover | defines

pub data NoLedger {}
pub data BadShippedFile { reason: Text }
pub data NothingToTakeOver { edition: Text? }
pub data NotATable { edition: Text? }
pub data LinkedTable { edition: Text? }
pub data UnrecordedNumber { edition: Text?, number: Int }

// The ledger as a run first read it, and the bytes of its file.
data LoadedLedger { ledger: Ledger, contents: List<u8> }

// A missing ledger isn't an empty one, since starting again would give out shipped numbers.
fn load_ledger(folder: ProductFolder) -> LoadedLedger {
  claim if succeeds {
    last Ledger.parse(result.contents) returned parsed
      and identical(parsed, result.ledger)
      and was_just_read(:ledger, result.contents)
  }

  contents = folder.read(:ledger) catch io.Error { reason: :missing, .. } { fail NoLedger {} }
  LoadedLedger { ledger: Ledger.parse(contents), contents }
}

// Whether the ledger has every number in shipped.json under the same key, or there's no such file.
spec fn has_shipped_numbers(ledger: Ledger) -> Bool {
  (any Ledger.parse(contents) returned shipped {
    keeps_numbers(shipped, ledger)
      and any ProductFolder.read(_, file) returned got { file == :shipped and got == contents }
  })
    or any io.Folder.stat(_, name) returned found {
      name == ProductFile.shipped.name() and found is none
    }
}

// A table has no keys, so only the last release's ledger can show that a number has changed hands.
fn check_against_shipped(folder: ProductFolder, ledger: Ledger) {
  claim if succeeds { has_shipped_numbers(ledger) }

  // A link to a file that's gone also reads as missing, and mustn't turn the check off.
  if not folder.has(:shipped) { return }
  contents = folder.read(:shipped)
  shipped = Ledger.parse(contents) catch problem {
    fail BadShippedFile {
      reason: match problem {
        Unreadable(e) => e.reason
        SharedNumber(e) => e.reason()
      },
    }
  }

  if ledger.lowest_lost_line(shipped) is some(lost) { fail lost }
}

// The editions whose last tables are checked. A strings.bin from before there were any has shipped
// too.
fn names_to_check(editions: [Edition]) -> List<Text?> {
  claim result.has(none) and every edition in editions { result.has(edition.name) }

  var names = editions.map(edition => copy edition.name)
  names.push_unique(none)
  names
}

// Saving refuses a link, but renaming would replace it, and leave its target with the old texts.
fn refuse_linked_table(folder: ProductFolder, edition: Text?) {
  if folder.is_link(:table(edition)) { fail LinkedTable { edition } }
}

// Whether every number in a table belongs to some key in the ledger.
spec fn has_numbers_of(ledger: Ledger, bytes: [u8]) -> Bool {
  every at in 0..header_of(bytes).messages {
    any _, number in ledger.numbers { number == number_at(bytes, at) }
  }
}

// The table that's about to be replaced shows which numbers are in use. If the ledger lacks one,
// as after a bad merge or a takeover from the old writer, a new message might be given it.
fn check_against_last_table(folder: ProductFolder, edition: Text?, ledger: Ledger) {
  claim if succeeds {
    (last ProductFolder.read(_, file) returned bytes
        and file == :table(edition)
        and is_table(bytes)
        and has_numbers_of(ledger, bytes))
      or any ProductFolder.read(_, file) failed problem {
        file == :table(edition) and problem.reason is :missing
      }
  }

  bytes = folder.read(:table(edition)) catch io.Error { reason: :missing, .. } { return }
  outline = table_outline.outline_of(bytes) else fail NotATable { edition }
  recorded = Set.of(ledger.numbers.values().map(number => Int(number)))
  for number in outline.numbers {
    if not recorded.has(number) { fail UnrecordedNumber { edition, number } }
  }
}

// Whether this ledger has passed the check against an edition's last table.
spec fn was_checked(edition: Text?, ledger: Ledger) -> Bool {
  any check_against_last_table(_, name, checked) returned _ {
    name == edition and identical(checked, ledger)
  }
}

fn check_against_last_tables(folder: ProductFolder, editions: [Edition], ledger: Ledger) {
  claim if succeeds {
    was_checked(none, ledger) and every edition in editions { was_checked(edition.name, ledger) }
  }

  for name in names_to_check(editions) { check_against_last_table(folder, name, ledger) }
}

// Whether these bytes were read from the edition's last table, and have its bank size and tags.
spec fn is_last_table(edition: Edition, bytes: [u8]) -> Bool {
  header_of(bytes).bank_size == edition.bank_size
    and has_languages(bytes, edition.languages)
    and any ProductFolder.read(_, file) returned got {
      file == :table(edition.name) and got == bytes
    }
}

// The settings are checked before any text is read, or a bank size that's too small would be
// reported as a text that's too long.
fn load_table_to_take_over(folder: ProductFolder, edition: Edition) -> List<u8> {
  proved require every language in edition.languages { language.tag.size < 16 }
  claim if succeeds { is_last_table(edition, result) }

  bytes = folder.read(:table(edition.name)) catch io.Error { reason: :missing, .. } {
    fail NothingToTakeOver { edition: edition.name }
  }

  outline = table_outline.outline_of(bytes) else fail NotATable { edition: edition.name }
  takeover.check_settings(outline, edition)
  bytes
}

fn load_tables_to_take_over(folder: ProductFolder, settings: Settings) -> List<List<u8>> {
  claim if succeeds {
    result.size == settings.editions.size
      and every at, edition in settings.editions { is_last_table(edition, result[at]) }
  }

  var tables = List<List<u8>>()
  for edition in settings.editions { tables.push(load_table_to_take_over(folder, edition)) }
  tables
}

fn write_tables(catalog: Catalog, editions: [Edition]) -> List<StringTable> {
  proved require is_valid(catalog)
  proved require every edition in editions { is_edition_of(edition, catalog.languages) }
  claim if succeeds {
    result.size == editions.size and every at, edition in editions {
      is_table_for(result[at].bytes, catalog, edition)
        and header_of(result[at].bytes).banks <= edition.max_banks
    }
  }

  var tables = List<StringTable>()
  for edition in editions { tables.push(string_table.write(catalog, edition)) }
  tables
}

// If no number is new, the file is left alone, but whoever wrote it may not have synced it.
fn record_numbers(folder: ProductFolder, loaded: LoadedLedger, ledger: Ledger) {
  claim if succeeds {
    io.Folder.sync(_, "") returned _
      and (ledger.numbers == loaded.ledger.numbers or ProductFolder.replace_ledger returned _)
  }

  // It's only replaced to add a number, and only if it still has the bytes that were loaded.
  claim before ProductFolder.replace_ledger(_, was, now) {
    ledger.numbers != loaded.ledger.numbers
      and was == loaded.contents
      and now == ledger.file_contents().bytes
      and io.Folder.sync never called
  }

  claim ProductFolder.replace_ledger.calls.size <= 1
  claim if fails ChangedLedger(_) { PendingFile.commit_unsynced never called }

  if ledger.numbers == loaded.ledger.numbers {
    folder.sync_file(:ledger)
  } else {
    folder.replace_ledger(loaded.contents, ledger.file_contents())
  }

  folder.sync_names()
}

fn check_saved_table(folder: ProductFolder, catalog: Catalog, edition: Edition) -> OldSize {
  comparison.compare(catalog, edition, folder.read(:unchecked(edition.name)))
}

spec fn is_listed(edition: Edition) -> Bool {
  last parse_settings returned settings and settings.editions.has(edition)
}

// Does all of a job that needs the folder's lock. For `defines`, it returns the header to print.
fn run_locked(path: Path, job: Job) -> Text? {
  // Nothing is read until the folder has been locked, and each parser is given its own file.
  claim before ProductFolder.read(_, _) { io.Folder.lock returned _ }
  claim before parse_settings(contents) { was_just_read(:settings, contents) }
  claim before translations.parse_translations(tag, contents, _) {
    was_just_read(:language(tag), contents)
  }

  claim before translations.read_catalog(settings, _, _) {
    last parse_settings returned parsed and parsed == settings
  }

  // No number is recorded until the ledger that was read has been found to have all of the last
  // tables'.
  claim before record_numbers(_, _, _) {
    last parse_settings returned settings
      and last check_against_last_tables(_, editions, checked) returned _
      and editions == settings.editions
      and last load_ledger returned was
      and identical(checked, was.ledger)
  }

  // A run keeps every number that the ledger on disk had, for the same message.
  claim before record_numbers(_, loaded, now) {
    last load_ledger returned was and identical(was, loaded) and keeps_numbers(was.ledger, now)
  }

  // No build goes on to save anything unless every shipped number still belongs to the same key.
  claim before record_numbers(_, _, now) {
    has_shipped_numbers(now) and last load_ledger returned was and has_shipped_numbers(was.ledger)
  }

  // No table is written until its numbers are safely recorded. It's the table for what was read,
  // and is within its edition's limit.
  claim before ProductFolder.save_unchecked(_, edition, bytes) {
    is_listed(edition)
      and last translations.read_catalog returned catalog
      and is_table_for(bytes, catalog, edition)
      and header_of(bytes).banks <= edition.max_banks
      and last record_numbers(_, _, recorded) returned _
      and are_recorded(catalog.messages, recorded)
  }

  // A takeover only writes a table that the device can't tell from its edition's last one.
  claim before ProductFolder.save_unchecked(_, edition, bytes) {
    if job is :takeover {
      any ProductFolder.read(_, file) returned last_table {
        file == :table(edition.name) and were_found_alike(last_table, bytes, edition)
      }
    }
  }

  // The comparison is given what was read, and the table that was saved, as it's read back.
  claim before comparison.compare(compared, edition, bytes) {
    last translations.read_catalog returned catalog
      and compared == catalog
      and was_just_read(:unchecked(edition.name), bytes)
      and ProductFolder.save_unchecked(_, edition, _) returned _
      and after ProductFolder.save_unchecked(_, _, _) returned _ { ProductFolder.read returned _ }
  }

  // No edition's last good table is replaced until every edition has passed the comparison.
  claim before ProductFolder.publish(_, edition) {
    is_listed(edition)
      and last parse_settings returned settings
      and every listed in settings.editions { comparison.compare(_, listed, _) returned _ }
  }

  // Nothing is saved twice, so no file changes after the steps above.
  claim record_numbers.calls.size <= 1
  claim before ProductFolder.save_unchecked(_, edition, _) {
    comparison.compare never called
      and ProductFolder.save_unchecked never failed
      and every ProductFolder.save_unchecked(_, earlier, _) returned _ {
        earlier.name != edition.name
      }
  }

  // A build that succeeds has published every table, and one that fails hasn't finished doing so.
  claim if job is not :defines {
    succeeds
      == (last parse_settings returned settings
        and every edition in settings.editions { ProductFolder.publish(_, edition) returned _ })
  }

  // Printing the numbers never writes or replaces a table.
  claim if job is :defines {
    ProductFolder.save_unchecked never called and ProductFolder.publish never called
  }

  // The folder is locked until this returns, so it never waits for a header to be read.
  claim if job is :defines { io.write_stdout never called }
  claim never uses Stdout except [io.write_stdout]

  // The header is for the messages that were read, and their numbers are safely in a ledger that
  // has passed a build's checks.
  claim if succeeds { (result is not none) == (job is :defines) }
  claim if succeeds and result is some(header) {
    last translations.read_catalog returned catalog
      and last defines.header(messages) returned lines
      and lines == header
      and messages == catalog.messages
      and last record_numbers(_, _, recorded) returned _
      and are_recorded(messages, recorded)
  }

  // A refused build changes no file. Once anything has been saved, a build can only fail for a file
  // that can't be read or written, or because the two writers' tables differ.
  claim succeeds
    or (fails io.Error(_))
    or (fails comparison.Mismatch(_))
    or (fails comparison.StrayNumber(_))
    or ((record_numbers never called or record_numbers failed ChangedLedger {})
      and ProductFolder.save_unchecked never called
      and ProductFolder.publish never called)

  // A path may lead elsewhere at any moment, so files are only changed in the one folder that was
  // opened.
  claim io.Folder.open_to_edit.calls.size <= 1
  claim never uses files except [
    files.read,
    ProductFolder.open,
    ProductFolder.sync_file,
    ProductFolder.sync_names,
    ProductFolder.replace_ledger,
    ProductFolder.save_unchecked,
    ProductFolder.publish,
  ]
  claim never uses ProductFolder.replace_ledger except [record_numbers]

  folder = ProductFolder.open(path)
  settings = parse_settings(folder.read(:settings))
  editions = settings.editions
  loaded = load_ledger(folder)
  last_ledger = loaded.ledger
  check_against_shipped(folder, last_ledger)
  for name in names_to_check(editions) { refuse_linked_table(folder, name) }
  taken_over = if job is :takeover { load_tables_to_take_over(folder, settings) } else { none }
  if job is not :takeover { check_against_last_tables(folder, editions, last_ledger) }

  var ledger = copy last_ledger
  catalog = translations.read_catalog(settings, edit ledger, tag => folder.read(:language(tag)))
  if job is :defines {
    header = defines.header(catalog.messages)

    // A printed number may end up in the firmware, so no later edit may give it to another message.
    record_numbers(folder, loaded, ledger)
    return header
  }

  written = write_tables(catalog, editions)

  // A takeover has to name its first difference, so it only looks for a missing line after that.
  if taken_over is some(last_tables) {
    for at, edition in editions {
      invariant every done in 0..at {
        were_found_alike(last_tables[done], written[done].bytes, editions[done])
      }

      takeover.check_texts(last_tables[at], written[at].bytes, edition)
    }

    check_against_last_tables(folder, editions, last_ledger)
  }

  record_numbers(folder, loaded, ledger)
  for at, edition in editions {
    invariant every done in 0..at {
      ProductFolder.save_unchecked(_, editions[done], _) returned _
    }

    invariant every ProductFolder.save_unchecked(_, earlier, _) returned _ {
      every later in at..editions.size { earlier.name != editions[later].name }
    }

    folder.save_unchecked(edition, written[at].bytes)
  }

  for at, edition in editions {
    invariant every done in 0..at { comparison.compare(_, editions[done], _) returned _ }

    if at > 0 { io.write_stdout("\n") }
    io.write_stdout(report.space(catalog, edition, written[at]))
    io.write_stdout(report.agreement(catalog, edition, check_saved_table(folder, catalog, edition)))
  }

  for at, edition in editions {
    invariant every done in 0..at { ProductFolder.publish(_, editions[done]) returned _ }
    invariant every later in at..editions.size {
      ProductFolder.publish(_, editions[later]) never returned _
    }

    folder.publish(edition)
  }

  none
}

pub fn run(path: Path, job: Job) {
  claim never uses files except [run_locked]
  claim run_locked.calls.size <= 1
  claim before run_locked(folder, asked) { folder == path and asked == job }

  // All that `defines` prints is its header, and only once the lock has been let go.
  claim if job is :defines {
    if succeeds {
      last defines.header returned header and io.printed() == header.bytes
    }
  }

  claim before io.write_stdout(printed) {
    if job is :defines {
      last run_locked returned some(header) and printed == header.bytes
    }
  }

  if run_locked(path, job) is some(header) { io.write_stdout(header) }
}
