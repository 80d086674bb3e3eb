// The new writer. legacy/strtab.h describes the format.

import ./banks
import ./catalog { Catalog }
import ./fallback

const magic = "STRT"
const header_size = 13
const tag_size = 16
const padding: u8 = 0xff

pub data StringTable {
  bytes: List<u8>,
  used_by_bank: List<Size>,
  // What the strings would take if every message in every language had a copy.
  unshared_bytes: Int,
  distinct_bytes: Int,  // What they'd take if only equal strings were shared.
}

// Each text once, in the order that it first appears, and which of them each of the table's entries
// shows. There's an entry for each message, and within it for each language.
type Entries { texts: List<Str>, text_of_entry: List<Size> }

fn list_entries(catalog: Catalog) -> Entries {
  var texts = List<Str>(), text_of_entry = List<Size>(), positions = Map<Text, Size>()
  for message in catalog.messages {
    for text in fallback.fill(catalog.languages, message.translations) {
      position = positions.get_or_insert(text, texts.size)
      if position == texts.size { texts.push(text) }
      text_of_entry.push(position)
    }
  }

  Entries { texts, text_of_entry }
}

pub fn write(catalog: Catalog) -> StringTable {
  entries = list_entries(catalog)
  layout = banks.pack(entries.texts, catalog.bank_size)

  var bytes = copy magic.bytes
  bytes.put_le32(u32(catalog.bank_size))
  bytes.put_le16(u16(layout.banks.size))
  bytes.put_le16(u16(catalog.messages.size))
  bytes.push(u8(catalog.languages.size))
  for language in catalog.languages {
    bytes.extend(language.tag)
    bytes.grow_by(tag_size - language.tag.size, 0)
  }

  for message in catalog.messages { bytes.put_le16(u16(message.number)) }
  for text in entries.text_of_entry {
    bytes.push(u8(layout.places[text].bank))
    bytes.put_le16(u16(layout.places[text].offset))
  }

  for bank in layout.banks {
    bytes.extend(bank)
    bytes.grow_by(catalog.bank_size - bank.size, padding)
  }

  StringTable {
    bytes,
    used_by_bank: layout.banks.map(bank => bank.size),
    unshared_bytes: entries.text_of_entry.sum(text => entries.texts[text].size + 1),
    distinct_bytes: entries.texts.sum(text => text.size + 1),
  }
}

// Returns the message numbers in a table from either writer, or none if it isn't a table.
pub fn numbers_in(bytes: [u8]) -> List<Int>? {
  if not bytes.starts_with(magic) { return none }
  message_count = Int(try bytes.le16(10))
  language_count = Int(try bytes.get(12))
  numbers_at = header_size + language_count * tag_size
  var numbers = List<Int>()
  for at in 0..message_count { numbers.push(try bytes.le16(numbers_at + 2 * at)) }
  numbers
}
