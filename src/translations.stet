// Turns the translators' files into a catalog, and refuses texts that a table can't hold.

import json
import ./catalog {
  BankSize, Catalog, Message, Wording, are_in_order, is_valid, is_valid_message, max_messages,
}
import ./json_errors
import ./ledger { Ledger, are_recorded, keeps_numbers }
import ./settings { Settings }

pub data BadTranslations { tag: Text, reason: Text }

spec fn are_shorter_than(texts: Map<Text, Wording>, bank_size: Int) -> Bool {
  every _, text in texts { text.size < bank_size }
}

fn parse_translations(tag: Str, contents: [u8], bank_size: BankSize) -> Map<Text, Wording> {
  claim if json.decode_strict<Map<Text, Wording>>(contents) returns file {
    succeeds == are_shorter_than(file, bank_size) and if succeeds { result == file }
  } else {
    fails
  }

  claim if succeeds { are_shorter_than(result, bank_size) }

  texts = json.decode_strict<Map<Text, Wording>>(contents) catch e {
    fail BadTranslations { tag, reason: json_errors.describe(e) }
  }

  for key, text in texts {
    if text.size >= bank_size {
      fail BadTranslations {
        tag,
        reason: "{json.quote(key)} takes {text.size + 1} bytes, and a bank holds {bank_size}",
      }
    }
  }

  texts
}

// Whether the messages have just this file's texts in one language. Each text is under its own key,
// none is left out, and there's a gap only where the file has nothing.
spec fn have_texts(messages: [Message], language: Int, texts: Map<Text, Wording>) -> Bool {
  (every message in messages {
    0 <= language < message.translations.size
      and message.translations[language] == texts.get(message.key)
  })
    and every key, _ in texts {
      any message in messages { message.key == key }
    }
}

// Whether a language's translations are those that were read from its own file.
spec fn was_read(messages: [Message], language: Int, own_tag: Str) -> Bool {
  any parse_translations(tag, _, _) returned texts {
    tag == own_tag and have_texts(messages, language, texts)
  }
}

spec fn has_unknown_key(first_tag: Str) -> Bool {
  any parse_translations(tag, _, _) returned originals {
    tag == first_tag and any parse_translations(_, _, _) returned texts {
      any key, _ in texts { not originals.has(key) }
    }
  }
}

spec fn has_too_many_keys(first_tag: Str) -> Bool {
  any parse_translations(tag, _, _) returned originals {
    tag == first_tag and originals.size > max_messages
  }
}

// Makes a message for each of the first language's texts.
fn number_messages(originals: Map<Text, Wording>, edit ledger: Ledger) -> List<Message> {
  claim keeps_numbers(old ledger, ledger)
  claim if succeeds { are_recorded(result, ledger) }
  claim if succeeds { result.size == originals.size and are_in_order(result) }
  claim if succeeds { have_texts(result, 0, originals) }
  claim if succeeds {
    every message in result {
      message.translations.size == 1 and originals.has(message.key)
    }
  }

  var messages = List<Message>()
  for key, text in originals {
    messages.push(Message { number: ledger.number_for(key), key, translations: [text] })
  }

  messages.sort_by(message => message.number)
  messages
}

// The first language says which messages there are. New ones get their numbers from the ledger, in
// the order of its file. `read` returns the file for a language's tag.
pub fn read_catalog<E>(
  settings: Settings,
  edit ledger: Ledger,
  read: fn(Str) -> List<u8> fails E,
) -> Catalog {
  claim keeps_numbers(old ledger, ledger)
  claim if succeeds { are_recorded(result.messages, ledger) }
  claim if succeeds { is_valid(result) }
  claim if succeeds {
    result.bank_size == settings.bank_size and result.languages == settings.languages
  }

  // The first language has no gaps, so this also says that the messages are exactly its keys.
  claim if succeeds {
    every at, language in result.languages { was_read(result.messages, at, language.tag) }
  }

  // Files that can each be read are only refused for a key that the first language doesn't have, or
  // for more messages than a table can count.
  claim if fails BadTranslations(_) {
    parse_translations failed _
      or has_unknown_key(settings.languages[0].tag)
      or has_too_many_keys(settings.languages[0].tag)
  }

  first_tag = settings.languages[0].tag
  originals = parse_translations(first_tag, read(first_tag), settings.bank_size)
  if originals.size > max_messages {
    reason = "has {originals.size} messages, and a table holds {max_messages}"
    fail BadTranslations { tag: first_tag, reason }
  }

  var messages = number_messages(originals, edit ledger)
  for position in 1..settings.languages.size {
    invariant are_recorded(messages, ledger) and are_in_order(messages)
    invariant every message in messages { is_valid_message(message, position, settings.bank_size) }
    invariant every key, _ in originals {
      any message in messages { message.key == key }
    }

    invariant every at in 0..position { was_read(messages, at, settings.languages[at].tag) }

    tag = settings.languages[position].tag
    texts = parse_translations(tag, read(tag), settings.bank_size)

    // Skipping a misspelled key would show a fallback in place of its translation.
    for key, _ in texts {
      if not originals.has(key) {
        reason = "{json.quote(key)} isn't a message, since {first_tag} doesn't have it"
        fail BadTranslations { tag, reason }
      }
    }

    spec before = messages
    for edit message in messages { message.translations.push(texts.get(message.key)) }

    // Without these, the prover's search sometimes runs out.
    prove have_texts(messages, position, texts)
    prove every at in 0..position {
      every earlier: Map<Text, Wording> {
        if have_texts(before, at, earlier) { have_texts(messages, at, earlier) }
      }
    }
  }

  Catalog { bank_size: settings.bank_size, languages: settings.languages, messages }
}
