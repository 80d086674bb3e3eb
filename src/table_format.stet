// What a table's bytes mean to a device. This is only for claims. It's written from
// legacy/strtab.h, and shares no code or constant with the writer, so that one slip can't change
// both.

import ./catalog { Catalog, Edition, Language }
import ./fallback { shown_text }

// This is 0 past the end, but `is_table` puts every section within the bytes.
pub spec fn byte_at(bytes: [u8], at: Int) -> Int { Int(bytes.get(at) else 0) }

// Two bytes, as a little-endian number.
pub spec fn pair_at(bytes: [u8], at: Int) -> Int {
  byte_at(bytes, at) + 256 * byte_at(bytes, at + 1)
}

pub spec data Header { bank_size: Int, banks: Int, messages: Int, languages: Int }

pub spec fn header_of(bytes: [u8]) -> Header {
  Header {
    bank_size: pair_at(bytes, 4) + 65_536 * pair_at(bytes, 6),
    banks: pair_at(bytes, 8),
    messages: pair_at(bytes, 10),
    languages: byte_at(bytes, 12),
  }
}

// Where each section starts.
pub spec fn numbers_at(header: Header) -> Int { 13 + 16 * header.languages }
pub spec fn places_at(header: Header) -> Int { numbers_at(header) + 2 * header.messages }

pub spec fn banks_at(header: Header) -> Int {
  places_at(header) + 3 * (header.messages * header.languages)
}

// Whether the device can hold the table, and it's exactly as large as its header says.
pub spec fn is_table(bytes: [u8]) -> Bool {
  header = header_of(bytes)
  bytes.starts_with("STRT")
    and header.bank_size <= 65_536
    and header.banks <= 256
    and bytes.size == banks_at(header) + header.banks * header.bank_size
}

// Whether a string is at this position: the text, and then its only zero byte.
pub spec fn is_string_at(bytes: [u8], at: Int, text: [u8]) -> Bool {
  appears_at(bytes, text, at) and not text.has(0) and bytes.get(at + text.size) == 0
}

pub spec fn has_tag(bytes: [u8], language: Int, tag: [u8]) -> Bool {
  tag.size < 16 and is_string_at(bytes, 13 + 16 * language, tag)
}

// Whether the table has just these languages, in this order.
pub spec fn has_languages(bytes: [u8], languages: [Language]) -> Bool {
  header_of(bytes).languages == languages.size
    and every at, language in languages { has_tag(bytes, at, language.tag.bytes) }
}

pub spec fn number_at(bytes: [u8], message: Int) -> Int {
  pair_at(bytes, numbers_at(header_of(bytes)) + 2 * message)
}

// Whether an entry leads to this text, which ends in the bank where it starts.
pub spec fn leads_to(bytes: [u8], message: Int, language: Int, text: [u8]) -> Bool {
  header = header_of(bytes)
  place = places_at(header) + 3 * (message * header.languages + language)
  bank = byte_at(bytes, place)
  offset = pair_at(bytes, place + 1)
  bank < header.banks
    and offset + text.size < header.bank_size
    and is_string_at(bytes, banks_at(header) + bank * header.bank_size + offset, text)
}

// Whether these bytes are a table with just the catalog's numbers and the edition's languages, in
// which every entry leads to its own text.
pub spec fn is_table_for(bytes: [u8], catalog: Catalog, edition: Edition) -> Bool {
  header = header_of(bytes)
  is_table(bytes)
    and header.bank_size == edition.bank_size
    and header.messages == catalog.messages.size
    and has_languages(bytes, edition.languages)
    and (every at, message in catalog.messages { number_at(bytes, at) == message.number })
    and every at, message in catalog.messages {
      every column, language in edition.languages {
        leads_to(bytes, at, column, shown_text(catalog, message, language))
      }
    }
}
