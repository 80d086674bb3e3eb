// Calls the old C code in legacy/. legacy.c answers the port.

import ./catalog { BankSize, Language, Message }

pub data OldTable { bytes: List<u8>, bank_count: Size }
pub type Refusal = bad_source | text_too_long | out_of_banks

pub port Legacy {
  write(bank_size: BankSize, languages: [Language], messages: [Message]) readonly -> OldTable
    fails Refusal
}
