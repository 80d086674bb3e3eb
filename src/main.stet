// strtab [--takeover | --defines] FOLDER
//
// Builds a device's string table from the translations in a folder.
import cli
import io
import json { quote }
import system
import ./banks
import ./catalog { max_number }
import ./comparison
import ./defines
import ./jobs
import ./last_tables
import ./ledger
import ./ledger_file
import ./product_file { ProductFile }
import ./product_folder
import ./settings
import ./shipped
import ./string_table
import ./takeover
import ./translations

// With this, the claims on `jobs.run` cover every file that's changed.
claim never uses files except [jobs.run]

// Writes FOLDER/strings.bin, or strings-NAME.bin for each edition, prints a space report, and
// checks each table with the old C code.
data Options {
  folder: cli.File,  // has strtab.json, numbers.json and languages/
  takeover: Bool,    // refuse unless each new table shows just what its last one does
  defines: Bool,     // write no table, but record new numbers and print a #define for each message
} where not (takeover and defines), "--takeover and --defines can't be given together"

Options is cli.Cli { folder as "FOLDER" }

table Exit      | code: u8 {
  refused       | 1
  file_error    | 2
  tables_differ | 3
}

fn stop(exit: Exit, message: Str) -> u8 {
  io.report(exit.code, "strtab: {system.unquoted_line(message)}")
}

fn describe(found: List<u8>?) -> Text {
  if found is some(bytes) { quote(bytes.utf8_lossy()) } else { "nothing" }
}

fn describe_mismatch(mismatch: comparison.Mismatch) -> Text {
  "message {mismatch.number} ({quote(mismatch.key)}) in {mismatch.tag} "
    + "is {describe(mismatch.expected)} in the old writer's table, "
    + "but {describe(mismatch.found)} in {ProductFile.unchecked(mismatch.edition)}"
}

fn describe_stray(stray: comparison.StrayNumber) -> Text {
  "{ProductFile.unchecked(stray.edition)} has a message {stray.number}, "
    + "but the old writer's table doesn't"
}

fn describe_tags(tags: [List<u8>]) -> Text {
  "[{tags.map(tag => quote(tag.utf8_lossy())).join(", ")}]"
}

fn in_edition(edition: Text?, problem: Str) -> Text {
  if edition is some(name) { "edition {name}: {problem}" } else { problem }
}

const no_ledger_advice = "Restore it, or if nothing has ever shipped, create it with \{} in it"

fn main() -> u8 {
  options = cli.read<Options>("strtab") catch e { return cli.report(e) }
  job: jobs.Job = if options.defines {
    :defines
  } else if options.takeover {
    :takeover
  } else {
    :build
  }

  jobs.run(options.folder.path(), job) catch failure {
    message = match failure {
      io.Error(e) => return stop(:file_error, e.unquoted())
      comparison.Mismatch(e) => return stop(:tables_differ, describe_mismatch(e))
      comparison.StrayNumber(e) => return stop(:tables_differ, describe_stray(e))
      settings.BadSettings(e) => "{ProductFile.settings}: {e.reason}"
      translations.BadTranslations(e) => "{ProductFile.language(e.tag)}: {e.reason}"
      ledger_file.NoLedger(_) => "{ProductFile.ledger} is missing. {no_ledger_advice}"
      product_folder.ChangedLedger(_) =>
        "{ProductFile.ledger} has changed or gone since it was read, so run again"
      shipped.BadShippedFile(e) => "{ProductFile.shipped}: {e.reason}"
      last_tables.NothingToTakeOver(e) =>
        "{ProductFile.table(e.edition)} is missing, so there's nothing to take over"
      last_tables.NotATable(e) =>
        "{ProductFile.table(e.edition)} isn't a string table, so it wasn't replaced"
      last_tables.LinkedTable(e) =>
        "{ProductFile.table(e.edition)} is a link, so it wasn't replaced"
      last_tables.UnrecordedNumber(e) => "{ProductFile.table(e.edition)} has message {e.number}, "
        + "which has to be added to {ProductFile.ledger}"
      defines.SharedName(e) =>
        "{quote(e.first_key)} and {quote(e.second_key)} would both be named {e.name}"
      ledger.Unreadable(e) => "{ProductFile.ledger}: {e.reason}"
      ledger.SharedNumber(e) => "{ProductFile.ledger}: {e.reason()}"
      ledger.LostLine(e) => "{ProductFile.shipped} has {quote(e.key)} as number {e.number}, "
        + "but {ProductFile.ledger} doesn't"
      ledger.OutOfNumbers(e) =>
        "{quote(e.key)} can't have a number, since {max_number} has been given out"
      takeover.OtherBankSize(e) => "the bank size is {e.was} in {ProductFile.table(e.edition)}, "
        + "but {e.now} in {ProductFile.settings}"
      takeover.OtherLanguages(e) =>
        "the languages are {describe_tags(e.was)} in {ProductFile.table(e.edition)}, "
          + "but {describe_tags(e.now)} in {ProductFile.settings}"
      takeover.OtherText(e) =>
        "message {e.number} in {e.tag} is {describe(e.was)} in {ProductFile.table(e.edition)}, "
          + "but would be {describe(e.now)}"
      string_table.TextTooLong(e) => in_edition(
        e.edition,
        "{quote(e.key)} takes {e.needed_bytes} bytes in {e.tag}, and a bank holds {e.bank_size}",
      )
      banks.TooManyBanks(e) => in_edition(
        e.edition,
        "the strings take {e.needed_bytes} bytes, "
          + "and couldn't be packed into {e.max_banks.with_noun("bank", "banks")}",
      )
    }

    return stop(:refused, message)
  }

  0
}
