// What the command prints about a table.

import unicode
import ./catalog { Catalog, Edition }
import ./comparison { OldSize }
import ./string_table { StringTable }

fn columns(rows: [List<Text>]) -> Text { unicode.format_table(rows, [:left, :right, :right]) }

fn heading(edition: Edition, written: StringTable) -> Text {
  name = edition.name else return ""
  "Edition {name} (banks: {written.used_by_bank.size} of {edition.max_banks})\n\n"
}

fn by_language(catalog: Catalog, edition: Edition) -> Text {
  var rows: List<List<Text>> = [["Language", "Translated", "From fallback"]]
  for language in edition.languages {
    missing = catalog.messages.count(message => message.translations[language.position] is none)
    rows.push([language.tag, "{catalog.messages.size - missing}", "{missing}"])
  }

  columns(rows)
}

fn by_bank(bank_size: Int, written: StringTable) -> Text {
  var rows: List<List<Text>> = [["Bank", "Used", "Free"]]
  for bank, used in written.used_by_bank { rows.push(["{bank}", "{used}", "{bank_size - used}"]) }
  columns(rows)
}

fn totals(bank_size: Int, written: StringTable) -> Text {
  stored = written.used_by_bank.sum()
  all_banks = written.used_by_bank.size * bank_size
  columns([
    ["Space", "Bytes"],
    ["Strings, without sharing", "{written.unshared_bytes}"],
    ["Shared as equal strings", "{written.distinct_bytes - written.unshared_bytes}"],
    ["Shared as endings", "{stored - written.distinct_bytes}"],
    ["Free in banks", "{all_banks - stored}"],
    ["Header and index", "{written.bytes.size - all_banks}"],
    ["Table", "{written.bytes.size}"],
  ])
}

pub fn space(catalog: Catalog, edition: Edition, written: StringTable) -> Text {
  heading(edition, written)
    + [
      by_language(catalog, edition),
      by_bank(edition.bank_size, written),
      totals(edition.bank_size, written),
    ].join("\n")
}

pub fn agreement(catalog: Catalog, edition: Edition, old_size: OldSize) -> Text {
  messages = catalog.messages.size.with_noun("message", "messages")
  languages = edition.languages.size.with_noun("language", "languages")
  old_writer = match old_size {
    :one_table(bytes, banks) => "table takes {bytes} bytes, with {banks.with_noun("bank", "banks")}"
    :several_tables(parts) => "table would have too many banks, so it was written in {parts} parts"
  }

  "\nChecked {messages} in {languages}: both writers' tables return the same bytes.\n"
    + "The old writer's {old_writer}.\n"
}
