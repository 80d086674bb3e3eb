// Reads what the checks need from a table that's already there. legacy/strtab.h describes the
// format.

import ./catalog { max_bank_size, max_banks }
import ./string_table { magic, tag_size }
import ./table_format { has_tag, header_of, is_table, number_at }

const header_size = 13

// What a table says about itself, apart from its strings. The old writer's tags needn't be UTF-8.
pub data Outline { bank_size: Int, tags: List<List<u8>>, numbers: List<Int> }

// Reads a table from either writer, or returns none if it isn't a table.
pub fn outline_of(bytes: [u8]) -> Outline? {
  claim is_table(bytes) == (result is not none)
  claim if result is some(outline) {
    outline.numbers.size == header_of(bytes).messages
      and every at, number in outline.numbers { number == number_at(bytes, at) }
  }

  claim if result is some(outline) {
    outline.bank_size == header_of(bytes).bank_size
      and outline.tags.size == header_of(bytes).languages
      and every at, tag in outline.tags { tag.size == 16 or has_tag(bytes, at, tag) }
  }

  if not bytes.starts_with(magic) { return none }
  bank_size = Int(try bytes.le32(4))
  bank_count = Int(try bytes.le16(8))
  message_count = Int(try bytes.le16(10))
  language_count = Int(try bytes.get(12))
  if bank_size > max_bank_size or bank_count > max_banks { return none }

  // The size is all that shows whether the header is right, and so where the numbers are.
  numbers_at = header_size + language_count * tag_size
  banks_at = numbers_at + 2 * message_count + 3 * (message_count * language_count)
  if bytes.size != banks_at + bank_count * bank_size { return none }

  var tags = List<List<u8>>(), numbers = List<Int>()
  for at in 0..language_count {
    padded = bytes[header_size + at * tag_size..][..tag_size]
    tags.push(padded[..padded.find_or_end(0)])
  }

  for at in 0..message_count { numbers.push(try bytes.le16(numbers_at + 2 * at)) }
  Outline { bank_size, tags, numbers }
}
