// Reads and checks the tables that are already in the folder.

import io
import ./catalog { Edition }
import ./ledger { Ledger }
import ./product_folder { ProductFolder }
import ./settings { Settings }
import ./table_format { has_languages, header_of, is_table, number_at }
import ./table_outline { outline_of }
import ./takeover

pub data NothingToTakeOver { edition: Text? }
pub data NotATable { edition: Text? }
pub data LinkedTable { edition: Text? }
pub data UnrecordedNumber { edition: Text?, number: Int }

// The editions whose last tables are checked. A strings.bin from before there were any has shipped
// too.
fn names_to_check(editions: [Edition]) -> List<Text?> {
  claim result.has(none) and every edition in editions { result.has(edition.name) }

  var names = editions.map(edition => copy edition.name)
  names.push_unique(none)
  names
}

// Saving refuses a link, but renaming would replace it, and leave its target with the old texts.
pub fn refuse_linked_tables(folder: ProductFolder, editions: [Edition]) {
  for edition in names_to_check(editions) {
    if folder.is_link(:table(edition)) { fail LinkedTable { edition } }
  }
}

// Whether every number in a table belongs to some key in the ledger.
spec fn has_numbers_of(ledger: Ledger, bytes: [u8]) -> Bool {
  every at in 0..header_of(bytes).messages {
    any _, number in ledger.numbers { number == number_at(bytes, at) }
  }
}

// The table that's about to be replaced shows which numbers are in use. If the ledger lacks one,
// as after a bad merge or a takeover from the old writer, a new message might be given it.
fn check_against_last_table(folder: ProductFolder, edition: Text?, ledger: Ledger) {
  claim if succeeds {
    (last ProductFolder.read(_, file) returned bytes
        and file == :table(edition)
        and is_table(bytes)
        and has_numbers_of(ledger, bytes))
      or any ProductFolder.read(_, file) failed problem {
        file == :table(edition) and problem.reason is :missing
      }
  }

  bytes = folder.read(:table(edition)) catch io.Error { reason: :missing, .. } { return }
  outline = outline_of(bytes) else fail NotATable { edition }
  recorded = Set.of(ledger.numbers.values().map(number => Int(number)))
  for number in outline.numbers {
    if not recorded.has(number) { fail UnrecordedNumber { edition, number } }
  }
}

// Whether this ledger has passed the check against an edition's last table.
spec fn was_checked(edition: Text?, ledger: Ledger) -> Bool {
  any check_against_last_table(_, name, checked) returned _ {
    name == edition and identical(checked, ledger)
  }
}

pub fn check_against_last_tables(folder: ProductFolder, editions: [Edition], ledger: Ledger) {
  claim if succeeds {
    was_checked(none, ledger) and every edition in editions { was_checked(edition.name, ledger) }
  }

  for name in names_to_check(editions) { check_against_last_table(folder, name, ledger) }
}

// Whether these bytes were read from the edition's last table, and have its bank size and tags.
spec fn is_last_table(edition: Edition, bytes: [u8]) -> Bool {
  header_of(bytes).bank_size == edition.bank_size
    and has_languages(bytes, edition.languages)
    and any ProductFolder.read(_, file) returned got {
      file == :table(edition.name) and got == bytes
    }
}

// The settings are checked before any text is read, or a bank size that's too small would be
// reported as a text that's too long.
fn load_table_to_take_over(folder: ProductFolder, edition: Edition) -> List<u8> {
  proved require every language in edition.languages { language.tag.size < 16 }
  claim if succeeds { is_last_table(edition, result) }

  bytes = folder.read(:table(edition.name)) catch io.Error { reason: :missing, .. } {
    fail NothingToTakeOver { edition: edition.name }
  }

  outline = outline_of(bytes) else fail NotATable { edition: edition.name }
  takeover.check_settings(outline, edition)
  bytes
}

pub fn load_tables_to_take_over(folder: ProductFolder, settings: Settings) -> List<List<u8>> {
  claim if succeeds {
    result.size == settings.editions.size
      and every at, edition in settings.editions { is_last_table(edition, result[at]) }
  }

  var tables = List<List<u8>>()
  for edition in settings.editions { tables.push(load_table_to_take_over(folder, edition)) }
  tables
}
