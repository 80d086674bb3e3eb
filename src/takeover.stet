// Checks that a new table shows just what the last one did. The comparison can't show that, since
// the old writer makes its table from the same files, with any slip that's in them.

import ./catalog { Edition, Language }
import ./legacy { Device }
import ./table_format { has_languages, header_of }
import ./table_outline { Outline }

// In each of these, `was` is from the last table, and `now` is what would replace it.
pub data OtherBankSize { edition: Text?, was: Int, now: Int }
pub data OtherLanguages { edition: Text?, was: List<List<u8>>, now: List<List<u8>> }
pub data OtherText { edition: Text?, number: Int, tag: Text, was: List<u8>?, now: List<u8>? }

// Whether both devices were asked for this number, and gave the same answer in every language.
spec fn answered_alike(last_device: Device, new_device: Device, count: Int, number: Int) -> Bool {
  any Device.look_up(first, first_number) returned was {
    any Device.look_up(second, second_number) returned now {
      identical(first, last_device)
        and identical(second, new_device)
        and first_number == number
        and second_number == number
        and every at in 0..count { was.get(at) == now.get(at) }
    }
  }
}

// Whether every number was tried on both devices, and they answered alike for all that either has.
spec fn showed_alike(last_device: Device, new_device: Device, count: Int) -> Bool {
  any Device.numbers_in_use(first) returned in_last {
    any Device.numbers_in_use(second) returned in_new {
      identical(first, last_device)
        and identical(second, new_device)
        and (every number in in_last { answered_alike(last_device, new_device, count, number) })
        and every number in in_new { answered_alike(last_device, new_device, count, number) }
    }
  }
}

// Whether the old lookup found the same in both tables, for every number in these languages.
spec fn had_same_texts(last_table: [u8], new_table: [u8], languages: [Language]) -> Bool {
  any Device.load(first, first_languages) returned last_device {
    any Device.load(second, second_languages) returned new_device {
      first == last_table
        and second == new_table
        and first_languages == languages
        and second_languages == languages
        and showed_alike(last_device, new_device, languages.size)
    }
  }
}

// Whether a device can't tell the two tables apart. The claim on `check_texts` says what it found.
pub spec fn were_found_alike(last_table: [u8], new_table: [u8], edition: Edition) -> Bool {
  header_of(last_table).bank_size == header_of(new_table).bank_size
    and has_languages(last_table, edition.languages)
    and has_languages(new_table, edition.languages)
    and check_texts(last_table, new_table, edition) returned _
}

pub fn check_settings(last_table: Outline, edition: Edition) {
  if last_table.bank_size != edition.bank_size {
    fail OtherBankSize { edition: edition.name, was: last_table.bank_size, now: edition.bank_size }
  }

  tags = edition.languages.map(language => copy language.tag.bytes)
  if last_table.tags != tags {
    fail OtherLanguages { edition: edition.name, was: last_table.tags, now: tags }
  }
}

fn check_number(last_device: Device, new_device: Device, edition: Edition, number: u16) {
  claim if succeeds {
    answered_alike(last_device, new_device, edition.languages.size, number)
  }

  was = last_device.look_up(number)
  now = new_device.look_up(number)
  for at, language in edition.languages {
    if was[at] != now[at] {
      fail OtherText {
        edition: edition.name,
        number,
        tag: language.tag,
        was: was[at],
        now: now[at],
      }
    }
  }
}

// Fails for the lowest number that differs, in the first language in which it does.
pub fn check_texts(last_table: [u8], new_table: [u8], edition: Edition) {
  claim if succeeds { had_same_texts(last_table, new_table, edition.languages) }

  last_device = Device.load(last_table, edition.languages)
  new_device = Device.load(new_table, edition.languages)

  // Any other number returns nothing from both.
  var numbers = last_device.numbers_in_use() + new_device.numbers_in_use()
  numbers.sort()
  numbers.dedup()
  for done, number in numbers {
    invariant every at in 0..done {
      answered_alike(last_device, new_device, edition.languages.size, numbers[at])
    }

    check_number(last_device, new_device, edition, number)
  }
}
