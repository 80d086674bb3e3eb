// How many banks the old writer takes. This is only for claims, and follows `lay_out` in
// legacy/strtab_write.c.

import ./catalog { Catalog, Edition }
import ./fallback { shown_text }

// How far a writer has got: its number of banks, and the bytes that it has used in the last one.
pub spec data Progress { banks: Int, used: Int }

pub spec fn is_no_further(a: Progress, b: Progress) -> Bool {
  a.banks < b.banks or (a.banks == b.banks and a.used <= b.used)
}

// The old writer only tries its last bank.
pub spec fn after_text(progress: Progress, text_size: Int, bank_size: Int) -> Progress {
  if progress.banks > 0 and progress.used + text_size < bank_size {
    Progress { banks: progress.banks, used: progress.used + text_size + 1 }
  } else {
    Progress { banks: progress.banks + 1, used: text_size + 1 }
  }
}

pub spec fn after_texts(texts: [Str], bank_size: Int) -> Progress {
  claim result.banks >= 0 and result.used >= 0

  last = texts.last() else return Progress { banks: 0, used: 0 }
  after_text(after_texts(texts[..texts.size - 1], bank_size), last.size, bank_size)
}

// The progress after the first `messages` messages, and the first `languages` texts of the next.
pub spec fn after_entries(
  catalog: Catalog,
  edition: Edition,
  messages: Int,
  languages: Int,
) -> Progress {
  decreases (max(messages, 0), max(languages, 0))
  claim result.banks >= 0 and result.used >= 0

  if edition.languages.get(languages - 1) is some(language)
      and catalog.messages.get(messages) is some(message) {
    text = shown_text(catalog, message, language)
    after_text(
      after_entries(catalog, edition, messages, languages - 1),
      text.size,
      edition.bank_size,
    )
  } else if messages > 0 {
    after_entries(catalog, edition, messages - 1, edition.languages.size)
  } else {
    Progress { banks: 0, used: 0 }
  }
}

// The old writer refuses the catalog if this is over 256.
pub spec fn old_bank_count(catalog: Catalog, edition: Edition) -> Int {
  after_entries(catalog, edition, catalog.messages.size, 0).banks
}

pub proof fn more_texts_go_further(texts: [Str], fewer: Int, more: Int, bank_size: Int) {
  require 0 <= fewer <= more <= texts.size
  claim is_no_further(after_texts(texts[..fewer], bank_size), after_texts(texts[..more], bank_size))

  if fewer < more { more_texts_go_further(texts, fewer, more - 1, bank_size) }
}
