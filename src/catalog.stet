// What goes into a table: its languages, and its messages with their translations.

// These limits come from the widths of the table's fields, in legacy/strtab.h.
pub const max_languages = 255
pub const max_number = 65_535
pub const max_messages = 65_535
pub const max_bank_size = 65_536
pub const max_banks = 256
pub const max_tag_size = 15

pub type Number = Int where 0 <= it <= max_number
pub type BankSize = Int where 1 <= it <= max_bank_size
pub type BankLimit = Int where 1 <= it <= max_banks

// A zero byte ends a string in the table, so a text can't have one.
pub type Wording = Text where not it.has(0), "can't have a zero byte"

// `position` is where the product lists the language, and `fallback` is the position of an earlier
// one. Only the first language has none.
pub data Language { tag: Text, position: Size, fallback: Size? }

// There's one translation for each language, which is none if it's missing. The first never is.
pub data Message { number: Number, key: Text, translations: List<Wording?> }

// The messages are in order of their numbers.
pub data Catalog { bank_size: BankSize, languages: List<Language>, messages: List<Message> }

// One table's limits, and the languages that it has, in its own order.
pub data Edition {
  name: Text?,
  languages: List<Language>,
  bank_size: BankSize,
  max_banks: BankLimit,
}

// A product that lists no editions has just this one, which has no name.
pub fn Edition.whole(bank_size: BankSize, languages: [Language]) -> Edition {
  Edition { name: none, languages, bank_size, max_banks }
}

// Whether a table can hold these languages and tell them apart, and every chain of fallbacks ends
// at the first.
pub spec fn are_valid_languages(languages: [Language]) -> Bool {
  1 <= languages.size <= max_languages and every at, language in languages {
    language.position == at
      and language.tag.size <= max_tag_size
      and not language.tag.bytes.has(0)
      and (every earlier in 0..at { languages[earlier].tag != language.tag })
      and if language.fallback is some(earlier) { earlier < at } else { at == 0 }
  }
}

// Whether a message has a text in the first language, and each of its texts fits in a bank.
pub spec fn is_valid_message(message: Message, language_count: Int, bank_size: Int) -> Bool {
  message.translations.size == language_count
    and message.translations.first() is some(some(_))
    and every translation in message.translations {
      if translation is some(text) { text.size < bank_size }
    }
}

// The lookup is a binary search, so it needs this order.
pub spec fn are_in_order(messages: [Message]) -> Bool {
  every later in 0..messages.size {
    every earlier in 0..later { messages[earlier].number < messages[later].number }
  }
}

pub spec fn is_valid(catalog: Catalog) -> Bool {
  are_valid_languages(catalog.languages)
    and catalog.messages.size <= max_messages
    and are_in_order(catalog.messages)
    and every message in catalog.messages {
      is_valid_message(message, catalog.languages.size, catalog.bank_size)
    }
}

// Whether each of the edition's languages is one of the product's.
pub spec fn is_edition_of(edition: Edition, languages: [Language]) -> Bool {
  1 <= edition.languages.size <= max_languages and every language in edition.languages {
    language.position < languages.size and languages[language.position] == language
  }
}
