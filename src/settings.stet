// Parses strtab.json, and refuses settings that a table can't hold.

import json { Json }
import ./catalog {
  BankLimit, BankSize, Edition, Language, are_valid_languages, is_edition_of, max_banks,
  max_languages, max_tag_size,
}
import ./json_errors

const max_editions = 16
const tag_letters = ascii_set_where(c => c is 'a'..='z' | 'A'..='Z' | '0'..='9' | '-' | '_')

type Tag = Text
  where 1 <= it.size <= max_tag_size and it.bytes.all(c => tag_letters.has(c)),
    "must be 1 to 15 letters, digits, hyphens or underscores"

data ListedLanguage { tag: Tag, fallback: Tag? }

type ListedLanguages = List<ListedLanguage>
  where 1 <= it.size <= max_languages, "must list 1 to 255 languages"

type EditionTags = List<Tag> where 1 <= it.size <= max_languages, "must list 1 to 255 languages"

data ListedEdition {
  name: Tag,
  languages: EditionTags,
  bank_size: BankSize?,
  max_banks: BankLimit = max_banks,
}

type ListedEditions = List<ListedEdition>
  where 1 <= it.size <= max_editions, "must list 1 to 16 editions"

data SettingsFile { bank_size: BankSize, languages: ListedLanguages, editions: ListedEditions? }

ListedLanguage is Json { null_is_none = false }
ListedEdition is Json { null_is_none = false }
SettingsFile is Json { null_is_none = false }

pub type Settings {
  pub readonly bank_size: BankSize,
  pub readonly languages: List<Language>,
  pub readonly editions: List<Edition>,
}
  claim are_valid_languages(@languages)
  claim @editions.size >= 1 and every edition in @editions { is_edition_of(edition, @languages) }
  claim every at, edition in @editions {
    every earlier in 0..at { @editions[earlier].name != edition.name }
  }

pub data BadSettings { reason: Text }

// Whether no tag is listed twice, and each fallback is listed before the language that names it.
spec fn is_in_order(listed: [ListedLanguage]) -> Bool {
  every at, language in listed {
    (every earlier in 0..at { listed[earlier].tag != language.tag })
      and if language.fallback is some(named) {
        any earlier in 0..at { listed[earlier].tag == named }
      }
  }
}

// Whether a language has the fallback that the file names, or else the first language.
spec fn is_as_listed(languages: [Language], at: Int, listed: ListedLanguage) -> Bool {
  0 <= at < languages.size
    and languages[at].tag == listed.tag
    and if listed.fallback is some(named) {
      languages[at].fallback is some(earlier) and earlier < at and languages[earlier].tag == named
    } else {
      at == 0 or languages[at].fallback == 0
    }
}

// A fallback has to be listed earlier, so every chain of them ends at the first language.
fn find_fallback(listed: ListedLanguage, earlier: [Language]) -> Size? {
  wanted = listed.fallback else return if earlier.is_empty() { none } else { 0 }
  position = earlier.find_where(language => language.tag == wanted) else fail BadSettings {
    reason: "{listed.tag} falls back to {wanted}, which isn't listed before it",
  }

  position
}

// Whether each tag is one of the product's, and none is repeated.
spec fn are_known_once(tags: [Tag], known: [Text]) -> Bool {
  every at, tag in tags {
    known.has(tag) and every earlier in 0..at { tags[earlier] != tag }
  }
}

spec fn are_valid_editions(listed: [ListedEdition], known: [Text]) -> Bool {
  every at, edition in listed {
    are_known_once(edition.languages, known)
      and every earlier in 0..at { not listed[earlier].name.equals_no_case_ascii(edition.name) }
  }
}

// Whether an edition has the file's name, limits and tags, in the file's order.
spec fn is_edition_as_listed(edition: Edition, listed: ListedEdition, bank_size: Int) -> Bool {
  edition.name == listed.name
    and edition.bank_size == (listed.bank_size else bank_size)
    and edition.max_banks == listed.max_banks
    and edition.languages.size == listed.languages.size
    and every at, tag in listed.languages { edition.languages[at].tag == tag }
}

fn resolve_edition(listed: ListedEdition, bank_size: BankSize, known: [Language]) -> Edition {
  proved require are_valid_languages(known)
  claim succeeds == are_known_once(listed.languages, known.map(each => each.tag))
  claim if succeeds {
    is_edition_of(result, known) and is_edition_as_listed(result, listed, bank_size)
  }

  var languages = List<Language>()
  for tag in listed.languages {
    if languages.any(language => language.tag == tag) {
      fail BadSettings { reason: "edition {listed.name} has {tag} twice" }
    }

    position = known.find_where(language => language.tag == tag) else fail BadSettings {
      reason: "edition {listed.name} has {tag}, which isn't one of the languages",
    }

    languages.push(known[position])
  }

  Edition {
    name: listed.name,
    languages,
    bank_size: listed.bank_size else bank_size,
    max_banks: listed.max_banks,
  }
}

fn resolve_editions(
  listed: [ListedEdition],
  bank_size: BankSize,
  known: [Language],
) -> List<Edition> {
  proved require are_valid_languages(known)
  claim succeeds == are_valid_editions(listed, known.map(each => each.tag))
  claim if succeeds {
    result.size == listed.size and every at, edition in result {
      is_edition_of(edition, known) and is_edition_as_listed(edition, listed[at], bank_size)
    }
  }

  var editions = List<Edition>()
  for done, edition in listed {
    // Some file systems would give two such editions the same file.
    if listed[..done].any(earlier => earlier.name.equals_no_case_ascii(edition.name)) {
      fail BadSettings { reason: "edition {edition.name} is listed twice, ignoring case" }
    }

    editions.push(resolve_edition(edition, bank_size, known))
  }

  editions
}

pub fn parse_settings(contents: [u8]) -> Settings {
  claim if json.decode_strict<SettingsFile>(contents) returns file {
    succeeds
      == (is_in_order(file.languages)
        and if file.editions is some(listed) {
          are_valid_editions(listed, file.languages.map(each => each.tag))
        })
  } else {
    fails
  }

  // The bank size and the languages are the file's, and each has the fallback that it names.
  claim if succeeds and json.decode_strict<SettingsFile>(contents) returns file {
    result.bank_size == file.bank_size
      and result.languages.size == file.languages.size
      and every at, listed in file.languages { is_as_listed(result.languages, at, listed) }
  }

  // So are the editions. If it lists none, there's one table, with every language.
  claim if succeeds and json.decode_strict<SettingsFile>(contents) returns file {
    if file.editions is some(listed) {
      result.editions.size == listed.size and every at, edition in result.editions {
        is_edition_as_listed(edition, listed[at], file.bank_size)
      }
    } else {
      result.editions is [only]
        and only.name is none
        and only.languages == result.languages
        and only.bank_size == file.bank_size
        and only.max_banks == 256
    }
  }

  file = json.decode_strict<SettingsFile>(contents) catch e {
    fail BadSettings { reason: json_errors.describe(e) }
  }

  var languages = List<Language>()
  for done, listed in file.languages {
    // The prover can find these by itself, but takes half a minute.
    invariant languages.size == done and (done == 0 or are_valid_languages(languages))
    invariant every at in 0..done { is_as_listed(languages, at, file.languages[at]) }

    if languages.any(language => language.tag == listed.tag) {
      fail BadSettings { reason: "{listed.tag} is listed twice" }
    }

    fallback = find_fallback(listed, languages)
    languages.push(Language { tag: listed.tag, position: done, fallback })
  }

  editions: List<Edition> = if file.editions is some(listed) {
    resolve_editions(listed, file.bank_size, languages)
  } else {
    [Edition.whole(file.bank_size, languages)]
  }

  Settings { bank_size: file.bank_size, languages, editions }
}
