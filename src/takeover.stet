// Checks that a new table shows just what the last one did. The comparison can't show that, since
// the old writer makes its table from the same files, with any slip that's in them.

import ./catalog { Language }
import ./legacy { Device }
import ./table_format { has_languages, header_of }

// Whether both devices were asked for this number, and gave the same answer in every language.
spec fn answered_alike(last_device: Device, new_device: Device, count: Int, number: Int) -> Bool {
  any Device.look_up(first, first_number) returned was {
    any Device.look_up(second, second_number) returned now {
      identical(first, last_device)
        and identical(second, new_device)
        and first_number == number
        and second_number == number
        and every at in 0..count { was.get(at) == now.get(at) }
    }
  }
}

// Whether every number was tried on both devices, and they answered alike for all that either has.
spec fn showed_alike(last_device: Device, new_device: Device, count: Int) -> Bool {
  any Device.numbers_in_use(first) returned in_last {
    any Device.numbers_in_use(second) returned in_new {
      identical(first, last_device)
        and identical(second, new_device)
        and (every number in in_last { answered_alike(last_device, new_device, count, number) })
        and every number in in_new { answered_alike(last_device, new_device, count, number) }
    }
  }
}

// Whether the old lookup found the same in both tables, for every number in these languages.
spec fn had_same_texts(last_table: [u8], new_table: [u8], languages: [Language]) -> Bool {
  any Device.load(first, first_languages) returned last_device {
    any Device.load(second, second_languages) returned new_device {
      first == last_table
        and second == new_table
        and first_languages == languages
        and second_languages == languages
        and showed_alike(last_device, new_device, languages.size)
    }
  }
}

// Whether a device can't tell the two tables apart.
pub spec fn were_found_alike(last_table: [u8], new_table: [u8], languages: [Language]) -> Bool {
  header_of(last_table).bank_size == header_of(new_table).bank_size
    and has_languages(last_table, languages)
    and has_languages(new_table, languages)
    and had_same_texts(last_table, new_table, languages)
}
