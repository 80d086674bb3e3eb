// Fills the gaps in a message's translations.

import ./catalog { Catalog, Language, Message, Wording }

// A language's own translation if it has one, or else what its fallback shows.
pub spec fn text_for(languages: [Language], translations: [Wording?], language: Int) -> [u8] {
  decreases language
  claim not result.has(0)

  if translations.get(language) is some(some(own)) { return own.bytes }
  if languages.get(language) is some(listed)
      and listed.fallback is some(earlier)
      and earlier < language {
    return text_for(languages, translations, earlier)
  }

  []
}

// What a language shows for a message. It follows the product's whole chain, in any edition.
pub spec fn shown_text(catalog: Catalog, message: Message, language: Language) -> [u8] {
  text_for(catalog.languages, message.translations, language.position)
}

// Returns the text that each language shows for a message.
pub fn fill(languages: [Language], translations: [Wording?]) -> List<Str> {
  require translations.size == languages.size
  require every at in 0..languages.size {
    if translations[at] is none { languages[at].fallback is some(earlier) and earlier < at }
  }

  claim result.size == languages.size

  // A translator's work is never hidden by a fallback.
  claim every at in 0..languages.size {
    if translations[at] is some(own) { result[at] == own }
  }

  // A gap shows whatever the language's fallback shows, which may be its own fallback's text.
  claim every at in 0..languages.size {
    if translations[at] is none and languages[at].fallback is some(earlier) {
      result[at] == result[earlier]
    }
  }

  claim every at in 0..languages.size { result[at].bytes == text_for(languages, translations, at) }

  var texts = List<Str>()
  for at, language in languages {
    if translations[at] is some(own) {
      texts.push(own)
    } else {
      texts.push(texts[language.fallback else panic("a language with a gap has a fallback")])
    }
  }

  texts
}
