import ./catalog { Wording }
import ./samples { english, english_and_german, message, numbered, write_new }

fn lid_and_door() -> Catalog {
  messages = [message(1, ["Lid", "Deckel"]), message(7, ["Door", none])]
  Catalog { bank_size: 12, languages: english_and_german(), messages }
}

// The old writer needs a bank for each of these 601 messages.
fn too_much_for_the_old_writer() -> Catalog {
  Catalog {
    bank_size: 4,
    languages: english(),
    messages: numbered(List.filled(600, "abc") + ["xyz"]),
  }
}

fn table_for(catalog: Catalog) -> List<u8> { write_new(catalog).bytes }

test "tables that agree pass" {
  expect compare(lid_and_door(), table_for(lid_and_door())) == :one_table(bytes: 85, banks: 2)
  empty = Catalog { ..lid_and_door(), messages: [] }
  expect compare(empty, table_for(empty)) == :one_table(bytes: 45, banks: 0)
}

test "a wrong byte is found, in any language" {
  expect compare(
    lid_and_door(),
    table_for(lid_and_door()).replace("Deckel", "Dackel"),
  ) fails Mismatch { number: 1, tag: "de", .. }
  expect compare(lid_and_door(), table_for(lid_and_door()).replace("Door", "Moor")) fails Mismatch {
    number: 7,
    tag: "en",
    ..,
  }
}

test "a message that's missing from the new table is found" {
  var shorter = lid_and_door()
  _ = shorter.messages.pop()
  expect compare(lid_and_door(), table_for(shorter)) fails Mismatch { number: 7, found: none, .. }
}

test "a number that no message has is found, wherever it is" {
  stray = each(0, 2, 6, 8, 65_535)
  var longer = lid_and_door()
  longer.messages.push(message(stray, ["", none]))
  longer.messages.sort_by(each => each.number)
  expect compare(lid_and_door(), table_for(longer)) fails StrayNumber { number } and number == stray
}

test "a stray number is found when there are no messages, or they're compared in parts" {
  empty = Catalog { ..lid_and_door(), messages: [] }
  expect compare(empty, table_for(lid_and_door())) fails StrayNumber { number: 1 }
  var shorter = too_much_for_the_old_writer()
  _ = shorter.messages.pop()
  expect compare(shorter, table_for(too_much_for_the_old_writer())) fails StrayNumber {
    number: 601,
  }
}

test "a fallback in place of a translation is found" {
  var untranslated = lid_and_door()
  untranslated.messages[0].translations[1] = none
  expect compare(lid_and_door(), table_for(untranslated)) fails Mismatch {
    number: 1,
    tag: "de",
    ..,
  }
}

test "messages that only fit when shared are compared in parts" {
  catalog = too_much_for_the_old_writer()
  expect compare(catalog, table_for(catalog)) == :several_tables(5)
}

test "no message is skipped between the parts" {
  number = each(1, 150, 151, 300, 301, 600, 601)
  var changed = too_much_for_the_old_writer()
  changed.messages[number - 1].translations[0] = "no"
  expect compare(too_much_for_the_old_writer(), table_for(changed)) fails Mismatch {
    number: found_at,
    ..,
  } and found_at == number
}

test "tables that fill all 256 banks are compared whole" {
  messages = numbered(List.filled_by(256, at => at.zero_pad(3)))
  catalog = Catalog { bank_size: 4, languages: english(), messages }
  expect compare(catalog, table_for(catalog)) == :one_table(bytes: 2333, banks: 256)
}

test "with 255 languages, the old writer may only fit one message at a time" {
  languages =
    english() + List.filled_by(254, at => Language { tag: "l{at}", position: at + 1, fallback: at })
  translations: List<Wording?> = List.filled_by(255, at => if at == 0 { "abc" } else { none })
  messages = List.filled_by(3, at => message(at + 1, translations))
  catalog = Catalog { bank_size: 4, languages, messages }
  expect compare(catalog, table_for(catalog)) == :several_tables(3)
}
