import json
import server/scenarios { CommandResult, run_command }
import ./catalog { Language, Wording }
import ./main { with_product }
import ./samples {
  edition_of, english, english_and_german, four_languages, message, numbered, whole_edition,
  write_new,
}
import ./string_table
import ./tool { Sample }

fn lid_and_door() -> Catalog {
  messages = [message(1, ["Lid", "Deckel"]), message(7, ["Door", none])]
  Catalog { bank_size: 12, languages: english_and_german(), messages }
}

// The old writer needs a bank for each of these 601 messages.
fn too_much_for_the_old_writer() -> Catalog {
  Catalog {
    bank_size: 4,
    languages: english(),
    messages: numbered(List.filled(600, "abc") + ["xyz"]),
  }
}

fn table_for(catalog: Catalog) -> List<u8> { write_new(catalog).bytes }

fn check(catalog: Catalog, bytes: [u8]) -> OldSize {
  compare(catalog, whole_edition(catalog), bytes)
}

test "tables that agree pass" {
  expect check(lid_and_door(), table_for(lid_and_door())) == :one_table(bytes: 85, banks: 2)
  empty = Catalog { ..lid_and_door(), messages: [] }
  expect check(empty, table_for(empty)) == :one_table(bytes: 45, banks: 0)
}

test "a wrong byte is found, in any language" {
  expect check(
    lid_and_door(),
    table_for(lid_and_door()).replace("Deckel", "Dackel"),
  ) fails Mismatch { number: 1, tag: "de", .. }
  expect check(lid_and_door(), table_for(lid_and_door()).replace("Door", "Moor")) fails Mismatch {
    number: 7,
    tag: "en",
    ..,
  }
}

test "a message that's missing from the new table is found" {
  var shorter = lid_and_door()
  _ = shorter.messages.pop()
  expect check(lid_and_door(), table_for(shorter)) fails Mismatch { number: 7, found: none, .. }
}

test "a number that no message has is found, wherever it is" {
  stray = each(0, 2, 6, 8, 65_535)
  var longer = lid_and_door()
  longer.messages.push(message(stray, ["", none]))
  longer.messages.sort_by(each => each.number)
  expect check(lid_and_door(), table_for(longer)) fails StrayNumber { edition: none, number }
    and number == stray
}

test "a stray number is found when there are no messages, or they're compared in parts" {
  empty = Catalog { ..lid_and_door(), messages: [] }
  expect check(empty, table_for(lid_and_door())) fails StrayNumber { edition: none, number: 1 }
  var shorter = too_much_for_the_old_writer()
  _ = shorter.messages.pop()
  expect check(shorter, table_for(too_much_for_the_old_writer())) fails StrayNumber {
    edition: none,
    number: 601,
  }
}

test "a fallback in place of a translation is found" {
  var untranslated = lid_and_door()
  untranslated.messages[0].translations[1] = none
  expect check(lid_and_door(), table_for(untranslated)) fails Mismatch { number: 1, tag: "de", .. }
}

test "messages that only fit when shared are compared in parts" {
  catalog = too_much_for_the_old_writer()
  expect check(catalog, table_for(catalog)) == :several_tables(5)
}

test "no message is skipped between the parts" {
  number = each(1, 150, 151, 300, 301, 600, 601)
  var changed = too_much_for_the_old_writer()
  changed.messages[number - 1].translations[0] = "no"
  expect check(too_much_for_the_old_writer(), table_for(changed)) fails Mismatch {
    number: found_at,
    ..,
  } and found_at == number
}

test "tables that fill all 256 banks are compared whole" {
  messages = numbered(List.filled_by(256, at => at.zero_pad(3)))
  catalog = Catalog { bank_size: 4, languages: english(), messages }
  expect check(catalog, table_for(catalog)) == :one_table(bytes: 2333, banks: 256)
}

test "with 255 languages, the old writer may only fit one message at a time" {
  languages =
    english() + List.filled_by(254, at => Language { tag: "l{at}", position: at + 1, fallback: at })
  translations: List<Wording?> = List.filled_by(255, at => if at == 0 { "abc" } else { none })
  messages = List.filled_by(3, at => message(at + 1, translations))
  catalog = Catalog { bank_size: 4, languages, messages }
  expect check(catalog, table_for(catalog)) == :several_tables(3)
}

test "an edition that skips a fallback in a language that it leaves out is found" {
  alps = edition_of([3], 4)
  catalog = Catalog {
    bank_size: 12,
    languages: four_languages(),
    messages: [message(1, ["Go", "Los", "Démarrer", none])],
  }

  expect compare(catalog, alps, string_table.write(catalog, alps).bytes)
    == :one_table(bytes: 38, banks: 1)

  without_german = Catalog { ..catalog, messages: [message(1, ["Go", none, none, none])] }
  expect compare(catalog, alps, string_table.write(without_german, alps).bytes) fails Mismatch {
    edition: some("alps"),
    tag: "de-AT",
    ..,
  }
}

test "an edition's parts go by its own banks and texts" {
  messages = List.filled_by(300, at => message(at + 1, ["Start", "Los", "", none]))
  catalog = Catalog { bank_size: 4096, languages: four_languages(), messages }
  (edition, old_size) = each(
    (edition_of([3], 4), OldSize.several_tables(2)),
    (edition_of([2], 4), OldSize.one_table(bytes: 1829, banks: 75)),
  )
  expect compare(catalog, edition, string_table.write(catalog, edition).bytes) == old_size
}

test "a build says so if the old writer needed several parts" with scenarios {
  en = json.encode(Map.of_pairs(List.filled_by(257, at => ("m{at}", "Off"))))
  with_product(Sample { bank_size: 4, en }, () => {
    expect run_command("ui") == CommandResult {
      exit_code: 0,
      stdout: """
        Language  Translated  From fallback
        en               257              0

        Bank  Used  Free
        0        4     0

        Space                     Bytes
        Strings, without sharing   1028
        Shared as equal strings   -1024
        Shared as endings             0
        Free in banks                 0
        Header and index           1314
        Table                      1318

        Checked 257 messages in 1 language: both writers' tables return the same bytes.
        The old writer's table would have too many banks, so it was written in 3 parts.

        """,
    }
  })
}
