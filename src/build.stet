// One build of a folder: what's read, what's saved, and in which order.

import io
import ./catalog { Catalog }
import ./comparison { OldSize }
import ./ledger { Ledger, keeps_numbers }
import ./report
import ./sources
import ./string_table

pub const settings_name = "strtab.json"
pub const ledger_name = "numbers.json"
pub const table_name = "strings.bin"
pub const unchecked_name = "strings.bin.unchecked"

pub data NoLedger {}
pub data NotATable {}
pub data UnrecordedNumber { number: Int }

// A missing ledger isn't an empty one, since starting again would give out shipped numbers.
fn load_ledger(folder: Path) -> Ledger {
  contents = io.read("{folder}/{ledger_name}") catch io.Error { reason: :missing, .. } {
    fail NoLedger {}
  }

  Ledger.parse(contents)
}

// The table that's about to be replaced shows which numbers are in use. If the ledger lacks one,
// as after a bad merge or a takeover from the old writer, a new message might be given it.
fn check_against_last_table(folder: Path, ledger: Ledger) {
  bytes = io.read("{folder}/{table_name}") catch io.Error { reason: :missing, .. } { return }
  in_use = string_table.numbers_in(bytes) else fail NotATable {}
  recorded = Set.of(ledger.numbers.values().map(number => Int(number)))
  for number in in_use {
    if not recorded.has(number) { fail UnrecordedNumber { number } }
  }
}

fn save_ledger(folder: Path, ledger: Ledger) {
  io.save("{folder}/{ledger_name}", ledger.file_contents())
}

fn save_unchecked(folder: Path, bytes: [u8]) { io.save("{folder}/{unchecked_name}", bytes) }

fn check_saved_table(folder: Path, catalog: Catalog) -> OldSize {
  comparison.compare(catalog, io.read("{folder}/{unchecked_name}"))
}

fn publish(folder: Path) {
  io.rename("{folder}/{unchecked_name}", "{folder}/{table_name}")
}

pub fn run(folder: Path) {
  // The ledger that's saved has every number that the one on disk had, for the same message.
  claim before save_ledger(_, now) { last load_ledger returned was and keeps_numbers(was, now) }

  // No table is written until its numbers are safely recorded.
  claim before save_unchecked(_, _) { save_ledger returned _ }

  // The last good table is only replaced by one that has passed the comparison.
  claim before publish(_) { last comparison.compare returned _ }
  claim never uses files except [files.read, io.lock, save_ledger, save_unchecked, publish]

  // Two builds at once could each give the next number to a different message.
  _lock = io.lock("{folder}/")
  settings = sources.parse_settings(io.read("{folder}/{settings_name}"))
  var ledger = load_ledger(folder)
  check_against_last_table(folder, ledger)
  catalog =
    sources.read_catalog(settings, edit ledger, tag => io.read("{folder}/languages/{tag}.json"))
  written = string_table.write(catalog)

  save_ledger(folder, ledger)
  save_unchecked(folder, written.bytes)
  io.write_stdout(report.space(catalog, written))
  io.write_stdout(report.agreement(catalog, check_saved_table(folder, catalog)))
  publish(folder)
}
