// A plain model of a product's files as they're edited between builds. It's written from SPEC.md
// and NOTES.md, and shares no code with the command.

import json
import ./samples { Word, spelled }

// With so few keys, a drawn history often comes back to one that it has removed.
pub type Key = lid | door | stop | wait

// The tags of `samples.four_languages`, after the first.
pub type Translated = de | fr | de_at

pub type Edit =
  | write(Key, Word)  // Adds a message, rewords it or brings it back.
  | remove(Key)
  | move_to_top(Key)
  | translate(Key, Translated, Word)
  | untranslate(Key, Translated)

// An English text starts with its key, so a table shows which message has a number.
data Entry { key: Key, en: Text, others: [Text?; 3] = [none, none, none] }

// `entries` are in the order of the English file. A key's number is its position in `numbered`,
// counted from 1.
pub type Product { entries: List<Entry> = [], numbered: List<Key> = [] }

pub fn Product.new() -> Product { Product {} }

pub fn Product.apply(edit self, change: Edit) {
  match change {
    :write(key, word) => {
      if not @entries.any(entry => entry.key == key) { @entries.push(Entry { key, en: "" }) }
      for edit entry in @entries {
        if entry.key == key { entry.en = "{key.name} {spelled(word)}" }
      }
    }
    :remove(key) => @entries.retain(entry => entry.key != key)
    :move_to_top(key) => @entries.sort_by(entry => entry.key != key)
    :translate(key, language, word) => @set_translation(key, language, spelled(word))
    :untranslate(key, language) => @set_translation(key, language, none)
  }
}

fn Product.set_translation(edit self, key: Key, language: Translated, text: Text?) {
  for edit entry in @entries {
    if entry.key == key { entry.others[Int(language)] = text }
  }
}

// Each language's tag and file. The translators list the keys in the opposite order.
pub fn Product.files(self) -> List<(Text, Text)> {
  english = Map.of(@entries, entry => ("{entry.key.name}", copy entry.en))
  var files: List<(Text, Text)> = [("en", json.encode(english))]
  for at, tag in ["de", "fr", "de-AT"] {
    var texts = Map<Text, Text>()
    for entry in reverse @entries {
      if entry.others[at] is some(text) { texts[entry.key.name] = text }
    }

    files.push((tag, json.encode(texts)))
  }

  files
}

pub fn Product.number_new_messages(edit self) {
  for entry in @entries { @numbered.push_unique(entry.key) }
}

// What numbers.json should hold.
pub fn Product.ledger(self) -> Map<Text, Int> {
  Map.of_pairs(List.filled_by(@numbered.size, at => ("{@numbered[at].name}", at + 1)))
}

// What --defines should print.
pub fn Product.header(self) -> Text {
  var lines = ""
  for at, key in @numbered {
    if @entries.any(entry => entry.key == key) {
      lines.add("#define MSG_{key.name.upper_ascii()} {at + 1}\n")
    }
  }

  lines
}

// What a device should show for a number in each language, in the form of `samples.shown`.
pub fn Product.shows(self, number: Int) -> List<Text> {
  for entry in @entries {
    if @numbered.get(number - 1) == entry.key {
      [de, fr, de_at] = entry.others
      return [entry.en, de else entry.en, fr else entry.en, de_at else de else entry.en]
    }
  }

  List.filled(4, "(nothing)")
}
