// Catalogs that the tests share.

import ./catalog { Language, Message, Number, Wording }

pub fn english() -> List<Language> { [Language { tag: "en", fallback: none }] }

pub fn english_and_german() -> List<Language> { english() + [Language { tag: "de", fallback: 0 }] }

pub fn message(number: Number, translations: List<Wording?>) -> Message {
  Message { number, key: "m{number}", translations }
}

// Messages in one language, numbered from 1.
pub fn numbered(texts: [Text]) -> List<Message> {
  List.filled_by(texts.size, at => message(at + 1, [texts[at]]))
}
