// Checks a new table against the old writer's, by looking up every message in both with the old
// code. The old writer gets the translations with their gaps, and follows the fallbacks by itself.

import ./catalog { Catalog, Edition, Message, Number }
import ./legacy { Device, Legacy }

// The old writer shares nothing, so it may need several tables for what fits in one of ours.
pub type OldSize = one_table(bytes: Size, banks: Size) | several_tables(Size)

// `expected` is from the old writer's table, and `found` is from the new one.
pub data Mismatch {
  edition: Text?,
  number: Number,
  key: Text,
  tag: Text,
  expected: List<u8>?,
  found: List<u8>?,
}

// The new table shows something for a number that no message has, such as a removed message's.
pub data StrayNumber { edition: Text?, number: Int }

// Whether every number was tried on this device, and only these messages' numbers were found.
spec fn showed_only(device: Device, messages: [Message]) -> Bool {
  any Device.numbers_in_use(asked) returned numbers {
    identical(asked, device) and every number in numbers {
      any message in messages { message.number == number }
    }
  }
}

// Whether both devices were asked for this number, and found the same string in every language.
spec fn agreed(old_device: Device, new_device: Device, language_count: Int, number: Int) -> Bool {
  any Device.look_up(first, first_number) returned expected {
    any Device.look_up(second, second_number) returned found {
      identical(first, old_device)
        and identical(second, new_device)
        and first_number == number
        and second_number == number
        and every at in 0..language_count {
          found.get(at) is some(some(_)) and found.get(at) == expected.get(at)
        }
    }
  }
}

// Whether the old writer put this message in a table, which agreed with the new one about it.
spec fn was_compared(
  catalog: Catalog,
  edition: Edition,
  new_device: Device,
  message: Message,
) -> Bool {
  any Legacy.write(bank_size, shown, languages, messages) returned old_table {
    bank_size == edition.bank_size
      and shown == edition.languages
      and languages == catalog.languages
      and messages.has(message)
      and any Device.load(bytes, asked) returned old_device {
        bytes == old_table.bytes
          and asked == edition.languages
          and agreed(old_device, new_device, edition.languages.size, message.number)
      }
  }
}

// The old writer's table has only the numbers that it's given, so the new one can't have others.
fn check_unused_numbers(new_device: Device, edition: Edition, messages: [Message]) {
  claim if succeeds { showed_only(new_device, messages) }

  expected = Set.of(messages.map(message => Int(message.number)))
  for number in new_device.numbers_in_use() {
    if not expected.has(number) { fail StrayNumber { edition: edition.name, number } }
  }
}

fn compare_messages(old_device: Device, new_device: Device, edition: Edition, messages: [Message]) {
  claim if succeeds {
    every message in messages {
      agreed(old_device, new_device, edition.languages.size, message.number)
    }
  }

  for message in messages {
    expected = old_device.look_up(message.number)
    found = new_device.look_up(message.number)
    for at, language in edition.languages {
      if found[at] is none or found[at] != expected[at] {
        fail Mismatch {
          edition: edition.name,
          number: message.number,
          key: message.key,
          tag: language.tag,
          expected: expected[at],
          found: found[at],
        }
      }
    }
  }
}

// Every text that the edition shows has to be shorter than one of its banks.
pub fn compare(catalog: Catalog, edition: Edition, new_table: [u8]) -> OldSize {
  // A table only passes once every message has been compared in every language, and every other
  // number has been found to return nothing.
  claim if succeeds {
    any Device.load(bytes, languages) returned new_device {
      bytes == new_table
        and languages == edition.languages
        and showed_only(new_device, catalog.messages)
        and every message in catalog.messages {
          was_compared(catalog, edition, new_device, message)
        }
    }
  }

  new_device = Device.load(new_table, edition.languages)
  check_unused_numbers(new_device, edition, catalog.messages)
  var done = 0, part_size = catalog.messages.size, parts = 0
  loop {
    invariant every at in 0..done {
      was_compared(catalog, edition, new_device, catalog.messages[at])
    }

    messages = catalog.messages[done..].first_items(part_size)
    old_table = Legacy.write(
      edition.bank_size, edition.languages, catalog.languages, messages,
    ) catch refusal {
      // One message always fits, since there are more banks than languages.
      if refusal is not :out_of_banks or messages.size <= 1 {
        panic("the old writer refused a valid catalog: {refusal.name}")
      }

      part_size = messages.size / 2
      continue
    }

    old_device = Device.load(old_table.bytes, edition.languages)
    compare_messages(old_device, new_device, edition, messages)
    done += messages.size
    parts += 1
    if done < catalog.messages.size { continue }
    if parts > 1 { return :several_tables(parts) }
    return :one_table(bytes: old_table.bytes.size, banks: old_table.bank_count)
  }
}
