// Calls the old C code in legacy/. legacy.c answers the port.

import ./catalog { BankSize, Language, Message, Number }

pub data OldTable { bytes: List<u8>, bank_count: Size }
pub type Refusal = bad_source | text_too_long | out_of_banks

// A table as a device holds it, with the languages that it will be asked for.
pub foreign type Device

pub port Legacy {
  // Writes a table of just the `shown` languages. Their fallbacks go through all the `languages`.
  write(bank_size: BankSize, shown: [Language], languages: [Language], messages: [Message]) readonly
    -> OldTable fails Refusal

  Device.load(table_bytes: [u8], languages: [Language]) readonly -> Device

  // What the old lookup returns for each of those languages, or none where it finds nothing.
  Device.look_up(self, number: Number) readonly -> List<List<u8>?>

  // Tries the old lookup with every number from 0 to 65,535, and returns those for which it finds
  // a string in any of those languages.
  Device.numbers_in_use(self) readonly -> List<u16>
}
