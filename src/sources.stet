// Turns the settings and the translators' files into a catalog, and refuses what a table can't
// hold.

import json { Json }
import ./catalog {
  BankSize, Catalog, Language, Message, Wording, are_valid_languages, max_languages, max_tag_size,
}
import ./json_errors
import ./ledger { Ledger, keeps_numbers }

const tag_letters = ascii_set_where(c => c is 'a'..='z' | 'A'..='Z' | '0'..='9' | '-' | '_')

type Tag = Text
  where 1 <= it.size <= max_tag_size and it.bytes.all(c => tag_letters.has(c)),
    "must be 1 to 15 letters, digits, hyphens or underscores"

data ListedLanguage { tag: Tag, fallback: Tag? }

type ListedLanguages = List<ListedLanguage>
  where 1 <= it.size <= max_languages, "must list 1 to 255 languages"

data SettingsFile { bank_size: BankSize, languages: ListedLanguages }

SettingsFile is Json

pub type Settings { bank_size: BankSize, languages: List<Language> }
  claim are_valid_languages(@languages)

pub data BadSettings { reason: Text }
pub data BadTranslations { tag: Text, reason: Text }

// Whether no tag is listed twice, and each fallback is listed before the language that names it.
spec fn is_in_order(listed: [ListedLanguage]) -> Bool {
  every at, language in listed {
    (every earlier in 0..at { listed[earlier].tag != language.tag })
      and if language.fallback is some(named) {
        any earlier in 0..at { listed[earlier].tag == named }
      }
  }
}

// Whether a language has the fallback that the file names, or else the first language.
spec fn is_as_listed(languages: [Language], at: Int, listed: ListedLanguage) -> Bool {
  0 <= at < languages.size
    and languages[at].tag == listed.tag
    and if listed.fallback is some(named) {
      languages[at].fallback is some(earlier) and earlier < at and languages[earlier].tag == named
    } else {
      at == 0 or languages[at].fallback == 0
    }
}

// A fallback has to be listed earlier, so every chain of them ends at the first language.
fn find_fallback(listed: ListedLanguage, earlier: [Language]) -> Size? {
  wanted = listed.fallback else return if earlier.is_empty() { none } else { 0 }
  position = earlier.find_where(language => language.tag == wanted) else fail BadSettings {
    reason: "{listed.tag} falls back to {wanted}, which isn't listed before it",
  }

  position
}

pub fn parse_settings(contents: [u8]) -> Settings {
  claim if json.decode_strict<SettingsFile>(contents) returns file {
    succeeds == is_in_order(file.languages)
  } else {
    fails
  }

  // The bank size and the languages are the file's, and each has the fallback that it names.
  claim if succeeds and json.decode_strict<SettingsFile>(contents) returns file {
    result.bank_size == file.bank_size
      and result.languages.size == file.languages.size
      and every at, listed in file.languages { is_as_listed(result.languages, at, listed) }
  }

  file = json.decode_strict<SettingsFile>(contents) catch e {
    fail BadSettings { reason: json_errors.describe(e) }
  }

  var languages = List<Language>()
  for done, listed in file.languages {
    // The prover can find these by itself, but takes half a minute.
    invariant languages.size == done and (done == 0 or are_valid_languages(languages))
    invariant every at in 0..done { is_as_listed(languages, at, file.languages[at]) }

    if languages.any(language => language.tag == listed.tag) {
      fail BadSettings { reason: "{listed.tag} is listed twice" }
    }

    languages.push(Language { tag: listed.tag, fallback: find_fallback(listed, languages) })
  }

  Settings { bank_size: file.bank_size, languages }
}

fn parse_translations(tag: Str, contents: [u8], bank_size: BankSize) -> Map<Text, Wording> {
  texts = json.decode_strict<Map<Text, Wording>>(contents) catch e {
    fail BadTranslations { tag, reason: json_errors.describe(e) }
  }

  for key, text in texts {
    if text.size >= bank_size {
      fail BadTranslations {
        tag,
        reason: "{json.quote(key)} takes {text.size + 1} bytes, and a bank holds {bank_size}",
      }
    }
  }

  texts
}

// The first language says which messages there are. New ones get their numbers from the ledger, in
// the order of its file. `read` returns the file for a language's tag.
pub fn read_catalog<E>(
  settings: Settings,
  edit ledger: Ledger,
  read: fn(Str) -> List<u8> fails E,
) -> Catalog {
  claim keeps_numbers(old ledger, ledger)
  claim if succeeds {
    every message in result.messages { ledger.numbers.get(message.key) == message.number }
  }

  first_tag = settings.languages[0].tag
  originals = parse_translations(first_tag, read(first_tag), settings.bank_size)
  var messages = List<Message>()
  for key, text in originals {
    messages.push(Message { number: ledger.number_for(key), key, translations: [text] })
  }

  messages.sort_by(message => message.number)
  for language in settings.languages[1..] {
    texts = parse_translations(language.tag, read(language.tag), settings.bank_size)

    // Skipping a misspelled key would show a fallback in place of its translation.
    for key, _ in texts {
      if not originals.has(key) {
        reason = "{json.quote(key)} isn't a message, since {first_tag} doesn't have it"
        fail BadTranslations { tag: language.tag, reason }
      }
    }

    for edit message in messages { message.translations.push(texts.get(message.key)) }
  }

  Catalog { bank_size: settings.bank_size, languages: settings.languages, messages }
}
