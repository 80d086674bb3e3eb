// The new writer. legacy/strtab.h describes the format.

import ./banks { Place }
import ./catalog { BankSize, Catalog, Edition, Language, Message, is_edition_of, is_valid }
import ./fallback { shown_text, text_for }
import ./old_packing { after_entries, after_texts, is_no_further, old_bank_count }
import ./table_format {
  Header, byte_at, header_of, is_string_at, is_table_for, leads_to, number_at, pair_at,
}

pub const magic = "STRT"
pub const tag_size = 16
const padding: u8 = 0xff

pub data StringTable {
  bytes: List<u8>,
  used_by_bank: List<Size>,
  // What the strings would take if every message in every language had a copy.
  unshared_bytes: Int,
  distinct_bytes: Int,  // What they'd take if only equal strings were shared.
}

pub data TextTooLong {
  edition: Text?,
  key: Text,
  tag: Text,
  needed_bytes: Int,
  bank_size: BankSize,
}

// Whether every text that the edition shows for a message fits in one of its banks.
spec fn fits(catalog: Catalog, edition: Edition, message: Message) -> Bool {
  every language in edition.languages {
    shown_text(catalog, message, language).size < edition.bank_size
  }
}

spec fn has_room_for_each_text(catalog: Catalog, edition: Edition) -> Bool {
  every message in catalog.messages { fits(catalog, edition, message) }
}

// Fails for the lowest-numbered message that doesn't fit.
fn check_text_sizes(catalog: Catalog, edition: Edition) {
  proved require is_valid(catalog) and is_edition_of(edition, catalog.languages)
  claim succeeds
    == (edition.bank_size >= catalog.bank_size or has_room_for_each_text(catalog, edition))

  // Every text was checked against the product's banks as it was read.
  if edition.bank_size >= catalog.bank_size { return }
  for message in catalog.messages {
    filled = fallback.fill(catalog.languages, message.translations)
    for language in edition.languages {
      needed_bytes = filled[language.position].size + 1
      if needed_bytes > edition.bank_size {
        fail TextTooLong {
          edition: edition.name,
          key: message.key,
          tag: language.tag,
          needed_bytes,
          bank_size: edition.bank_size,
        }
      }
    }
  }
}

// Each text once, in the order that it first appears, and which of them each of the table's entries
// shows. There's an entry for each message, and within it for each language.
type Entries { texts: List<Str>, text_of_entry: List<Size> }

// Whether one message's entries have its texts, in its first `count` languages.
spec fn has_entries(
  texts: [Str],
  text_of_entry: [Size],
  catalog: Catalog,
  edition: Edition,
  message: Int,
  count: Int,
) -> Bool {
  0 <= message < catalog.messages.size
    and count <= edition.languages.size
    and every language in 0..count {
      text_of_entry.get(message * edition.languages.size + language) is some(text)
        and text < texts.size
        and texts[text].bytes
          == shown_text(catalog, catalog.messages[message], edition.languages[language])
    }
}

fn list_entries(catalog: Catalog, edition: Edition) -> Entries {
  proved require is_valid(catalog) and is_edition_of(edition, catalog.languages)
  claim result.text_of_entry.size == catalog.messages.size * edition.languages.size
  claim every text in result.text_of_entry { text < result.texts.size }
  claim every at in 0..catalog.messages.size {
    has_entries(result.texts, result.text_of_entry, catalog, edition, at, edition.languages.size)
  }

  claim after_texts(result.texts, edition.bank_size).banks <= old_bank_count(catalog, edition)

  var texts = List<Str>(), text_of_entry = List<Size>(), positions = Map<Text, Size>()
  for done, message in catalog.messages {
    invariant text_of_entry.size == done * edition.languages.size
    invariant every text, at in positions { at < texts.size and texts[at] == text }

    filled = fallback.fill(catalog.languages, message.translations)
    for column, language in edition.languages {
      invariant is_no_further(
        after_texts(texts, edition.bank_size),
        after_entries(catalog, edition, done, column),
      )

      // Adding a text leaves the earlier messages' entries right.
      invariant every at in 0..done {
        has_entries(texts, text_of_entry, catalog, edition, at, edition.languages.size)
      }

      invariant has_entries(texts, text_of_entry, catalog, edition, done, column)

      text = filled[language.position]
      position = positions.get_or_insert(text, texts.size)
      if position == texts.size { texts.push(text) }
      text_of_entry.push(position)
    }
  }

  Entries { texts, text_of_entry }
}

fn header_bytes(catalog: Catalog, edition: Edition, bank_count: Size) -> List<u8> {
  claim result.size == 13 and result.starts_with("STRT")
  claim header_of(result) == Header {
    bank_size: edition.bank_size,
    banks: bank_count,
    messages: catalog.messages.size,
    languages: edition.languages.size,
  }

  var bytes = copy magic.bytes
  bytes.put_le32(u32(edition.bank_size))
  bytes.put_le16(u16(bank_count))
  bytes.put_le16(u16(catalog.messages.size))
  bytes.push(u8(edition.languages.size))
  bytes
}

fn add_tags(edit bytes: List<u8>, languages: [Language]) {
  proved require every language in languages {
    language.tag.size < 16 and not language.tag.bytes.has(0)
  }

  spec start = (old bytes).size
  claim bytes.starts_with(old bytes) and bytes.size == start + 16 * languages.size
  claim every at, language in languages { is_string_at(bytes, start + 16 * at, language.tag.bytes) }

  for language in languages {
    bytes.extend(language.tag)
    bytes.grow_by(tag_size - language.tag.size, 0)
  }
}

fn add_numbers(edit bytes: List<u8>, messages: [Message]) {
  spec start = (old bytes).size
  claim bytes.starts_with(old bytes) and bytes.size == start + 2 * messages.size
  claim every at, message in messages { pair_at(bytes, start + 2 * at) == message.number }

  for message in messages { bytes.put_le16(u16(message.number)) }
}

spec fn is_place_at(bytes: [u8], at: Int, place: Place) -> Bool {
  byte_at(bytes, at) == place.bank and pair_at(bytes, at + 1) == place.offset
}

fn add_places(edit bytes: List<u8>, text_of_entry: [Size], places: [Place]) {
  proved require every text in text_of_entry { text < places.size }
  spec start = (old bytes).size
  claim bytes.starts_with(old bytes) and bytes.size == start + 3 * text_of_entry.size
  claim every at, text in text_of_entry { is_place_at(bytes, start + 3 * at, places[text]) }

  for text in text_of_entry {
    bytes.push(u8(places[text].bank))
    bytes.put_le16(u16(places[text].offset))
  }
}

fn add_banks(edit bytes: List<u8>, contents: [List<u8>], bank_size: BankSize) {
  proved require every bank in contents { bank.size <= bank_size }
  spec start = (old bytes).size
  claim bytes.starts_with(old bytes) and bytes.size == start + contents.size * bank_size
  claim every at, bank in contents { appears_at(bytes, bank, start + at * bank_size) }

  for bank in contents {
    bytes.extend(bank)
    bytes.grow_by(bank_size - bank.size, padding)
  }
}

pub fn write(catalog: Catalog, edition: Edition) -> StringTable {
  proved require is_valid(catalog) and is_edition_of(edition, catalog.languages)

  // Every entry leads to its own text, whole within one bank, and there are no other entries.
  claim if succeeds { is_table_for(result.bytes, catalog, edition) }

  // The table never outgrows its device.
  claim if succeeds { header_of(result.bytes).banks <= edition.max_banks }

  // Messages that fitted with the old writer still fit, in no more banks than it used.
  claim if old_bank_count(catalog, edition) <= edition.max_banks
      and (edition.bank_size >= catalog.bank_size or has_room_for_each_text(catalog, edition)) {
    succeeds
  }

  claim if succeeds {
    header_of(result.bytes).banks <= old_bank_count(catalog, edition)
  }

  check_text_sizes(catalog, edition)
  entries = list_entries(catalog, edition)
  layout = banks.pack(entries.texts, edition)

  var bytes = header_bytes(catalog, edition, layout.banks.size)
  add_tags(edit bytes, edition.languages)
  add_numbers(edit bytes, catalog.messages)
  add_places(edit bytes, entries.text_of_entry, layout.places)
  add_banks(edit bytes, layout.banks, edition.bank_size)

  StringTable {
    bytes,
    used_by_bank: layout.banks.map(bank => bank.size),
    unshared_bytes: entries.text_of_entry.sum(text => entries.texts[text].size + 1),
    distinct_bytes: entries.texts.sum(text => text.size + 1),
  }
}

// An edition never shows anything but what a build without editions does, for that number and tag.
pub proof fn shows_the_same(
  catalog: Catalog,
  edition: Edition,
  at: Size,
  column: Size,
  other: Size,
) {
  require is_valid(catalog) and is_edition_of(edition, catalog.languages)
  require at < catalog.messages.size and column < edition.languages.size
  require other < catalog.languages.size
    and catalog.languages[other].tag == edition.languages[column].tag

  spec text = text_for(catalog.languages, catalog.messages[at].translations, other)
  claim if write(catalog, edition) returns regional
      and write(catalog, Edition.whole(catalog.bank_size, catalog.languages)) returns whole {
    number_at(regional.bytes, at) == number_at(whole.bytes, at)
      and leads_to(regional.bytes, at, column, text)
      and leads_to(whole.bytes, at, other, text)
  }
}
