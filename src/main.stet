// strtab [--takeover | --defines] FOLDER
//
// Builds a device's string table from the translations in a folder.
import cli
import io
import json { quote }
import system
import ./banks
import ./build { ledger_name, settings_name, shipped_name, table_name, unchecked_name }
import ./catalog { max_number }
import ./comparison
import ./defines
import ./ledger
import ./settings
import ./string_table
import ./takeover
import ./translations

// With this, the claims on `build.run` cover every file that's changed.
claim never uses files except [build.run]

// Writes FOLDER/strings.bin, or strings-NAME.bin for each edition, prints a space report, and
// checks each table with the old C code.
data Options {
  folder: cli.File,  // has strtab.json, numbers.json and languages/
  takeover: Bool,    // refuse unless each new table shows just what its last one does
  defines: Bool,     // write no table, but record new numbers and print a #define for each message
} where not (takeover and defines), "--takeover and --defines can't be given together"

Options is cli.Cli { folder as "FOLDER" }

table Exit      | code: u8 {
  refused       | 1
  file_error    | 2
  tables_differ | 3
}

fn stop(exit: Exit, message: Str) -> u8 {
  io.report(exit.code, "strtab: {system.unquoted_line(message)}")
}

fn describe(found: List<u8>?) -> Text {
  if found is some(bytes) { quote(bytes.utf8_lossy()) } else { "nothing" }
}

fn describe_mismatch(mismatch: comparison.Mismatch) -> Text {
  "message {mismatch.number} ({quote(mismatch.key)}) in {mismatch.tag} "
    + "is {describe(mismatch.expected)} in the old writer's table, "
    + "but {describe(mismatch.found)} in {unchecked_name(mismatch.edition)}"
}

fn describe_stray(stray: comparison.StrayNumber) -> Text {
  "{unchecked_name(stray.edition)} has a message {stray.number}, "
    + "but the old writer's table doesn't"
}

fn describe_tags(tags: [List<u8>]) -> Text {
  "[{tags.map(tag => quote(tag.utf8_lossy())).join(", ")}]"
}

fn in_edition(edition: Text?, problem: Str) -> Text {
  if edition is some(name) { "edition {name}: {problem}" } else { problem }
}

const no_ledger_advice = "Restore it, or if nothing has ever shipped, create it with \{} in it"

fn main() -> u8 {
  options = cli.read<Options>("strtab") catch e { return cli.report(e) }
  job: build.Job = if options.defines {
    :defines
  } else if options.takeover {
    :takeover
  } else {
    :build
  }

  build.run(options.folder.path(), job) catch failure {
    message = match failure {
      io.Error(e) => return stop(:file_error, e.unquoted())
      comparison.Mismatch(e) => return stop(:tables_differ, describe_mismatch(e))
      comparison.StrayNumber(e) => return stop(:tables_differ, describe_stray(e))
      settings.BadSettings(e) => "{settings_name}: {e.reason}"
      translations.BadTranslations(e) => "languages/{e.tag}.json: {e.reason}"
      build.NoLedger(_) => "{ledger_name} is missing. {no_ledger_advice}"
      build.ChangedLedger(_) => "{ledger_name} has changed or gone since it was read, so run again"
      build.BadShippedFile(e) => "{shipped_name}: {e.reason}"
      build.NothingToTakeOver(e) =>
        "{table_name(e.edition)} is missing, so there's nothing to take over"
      build.NotATable(e) => "{table_name(e.edition)} isn't a string table, so it wasn't replaced"
      build.LinkedTable(e) => "{table_name(e.edition)} is a link, so it wasn't replaced"
      build.UnrecordedNumber(e) =>
        "{table_name(e.edition)} has message {e.number}, which has to be added to {ledger_name}"
      defines.SharedName(e) =>
        "{quote(e.first_key)} and {quote(e.second_key)} would both be named {e.name}"
      ledger.Unreadable(e) => "{ledger_name}: {e.reason}"
      ledger.SharedNumber(e) => "{ledger_name}: {e.reason()}"
      ledger.LostLine(e) =>
        "{shipped_name} has {quote(e.key)} as number {e.number}, but {ledger_name} doesn't"
      ledger.OutOfNumbers(e) =>
        "{quote(e.key)} can't have a number, since {max_number} has been given out"
      takeover.OtherBankSize(e) =>
        "the bank size is {e.was} in {table_name(e.edition)}, but {e.now} in {settings_name}"
      takeover.OtherLanguages(e) =>
        "the languages are {describe_tags(e.was)} in {table_name(e.edition)}, "
          + "but {describe_tags(e.now)} in {settings_name}"
      takeover.OtherText(e) =>
        "message {e.number} in {e.tag} is {describe(e.was)} in {table_name(e.edition)}, "
          + "but would be {describe(e.now)}"
      string_table.TextTooLong(e) => in_edition(
        e.edition,
        "{quote(e.key)} takes {e.needed_bytes} bytes in {e.tag}, and a bank holds {e.bank_size}",
      )
      banks.TooManyBanks(e) => in_edition(
        e.edition,
        "the strings take {e.needed_bytes} bytes, "
          + "and couldn't be packed into {e.max_banks.with_noun("bank", "banks")}",
      )
    }

    return stop(:refused, message)
  }

  0
}
