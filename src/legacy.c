// The glue between legacy.stet and the old code in legacy/.
// files: legacy
// cc: -Ilegacy legacy/strtab_lookup.c
#include <stdlib.h>
#include <string.h>
#include "stet.h"
#include "strtab.h"

// strtab_write can only fall back to a language that's in its table. The writer is included, and
// not linked, so that its own static text_of can follow a chain through those that are left out.
#include "strtab_write.c"

static StetOutcome legacy_write(int64_t bank_size, LanguageList shown, LanguageList languages,
                                MessageList messages, StetOutcome ok(OldTable result)) {
  struct strtab_language *old_languages = stet_allocate(languages.size * sizeof *old_languages);
  for (size_t i = 0; i < languages.size; i++) {
    Language language = languages.data[i];
    old_languages[i].tag = language.tag.data;
    old_languages[i].fallback = language.fallback.is_some ? (int)language.fallback.value : -1;
  }

  // This holds one message at a time, in all of the product's languages.
  const char **translations = stet_allocate(languages.size * sizeof *translations);
  struct strtab_source product = {
      .bank_size = (size_t)bank_size,
      .language_count = languages.size,
      .languages = old_languages,
      .texts = translations,
  };
  if (!is_valid(&product)) return fail_with_Refusal(Refusal_bad_source);

  struct strtab_language *old_shown = stet_allocate(shown.size * sizeof *old_shown);
  for (size_t i = 0; i < shown.size; i++) {
    Language language = shown.data[i];
    if ((size_t)language.position >= languages.size) return fail_with_Refusal(Refusal_bad_source);
    old_shown[i] = (struct strtab_language){.tag = language.tag.data, .fallback = -1};
  }

  uint16_t *numbers = stet_allocate(messages.size * sizeof *numbers);
  const char **texts = stet_allocate(messages.size * shown.size * sizeof *texts);
  for (size_t i = 0; i < messages.size; i++) {
    Message message = messages.data[i];
    if (message.translations.size != languages.size) return fail_with_Refusal(Refusal_bad_source);
    numbers[i] = (uint16_t)message.number;
    for (size_t j = 0; j < languages.size; j++) {
      TextOrNone text = message.translations.data[j];
      translations[j] = text.is_some ? text.value.data : NULL;
    }
    for (size_t j = 0; j < shown.size; j++) {
      texts[i * shown.size + j] = text_of(&product, 0, (int)shown.data[j].position);
    }
  }

  struct strtab_source source = {
      .bank_size = (size_t)bank_size,
      .language_count = shown.size,
      .languages = old_shown,
      .message_count = messages.size,
      .numbers = numbers,
      .texts = texts,
  };
  struct strtab_output output;
  switch (strtab_write(&source, &output)) {
    case STRTAB_OK: break;
    case STRTAB_BAD_SOURCE: return fail_with_Refusal(Refusal_bad_source);
    case STRTAB_TEXT_TOO_LONG: return fail_with_Refusal(Refusal_text_too_long);
    case STRTAB_OUT_OF_BANKS: return fail_with_Refusal(Refusal_out_of_banks);
    case STRTAB_OUT_OF_MEMORY: return stet_fail("the old writer ran out of memory");
  }

  Bytes bytes = stet_bytes(output.bytes, output.size);
  free(output.bytes);
  return ok((OldTable){.bytes = bytes, .bank_count = (int64_t)output.bank_count});
}

struct Device {
  uint8_t *table;
  size_t size;
  size_t language_count;
  int languages[];  // What strtab_language returned for each tag.
};

static Device *legacy_Device_load(Bytes table_bytes, LanguageList languages) {
  Device *device = malloc(sizeof *device + languages.size * sizeof device->languages[0]);
  uint8_t *table = malloc(table_bytes.size + 1);  // malloc(0) may return NULL.
  if (!device || !table) abort();
  if (table_bytes.size > 0) memcpy(table, table_bytes.data, table_bytes.size);
  device->table = table;
  device->size = table_bytes.size;
  device->language_count = languages.size;
  for (size_t i = 0; i < languages.size; i++) {
    device->languages[i] = strtab_language(table, table_bytes.size, languages.data[i].tag.data);
  }
  return device;
}

static BytesOrNoneList legacy_Device_look_up(Device *self, int64_t number) {
  BytesOrNone *found = stet_allocate(self->language_count * sizeof *found);
  for (size_t i = 0; i < self->language_count; i++) {
    const char *text = strtab_lookup(self->table, self->size, self->languages[i], (uint16_t)number);
    if (text) found[i] = (BytesOrNone){true, {(const uint8_t *)text, strlen(text)}};
  }
  return (BytesOrNoneList){found, self->language_count};
}

static U16List legacy_Device_numbers_in_use(Device *self) {
  uint16_t *numbers = stet_allocate((UINT16_MAX + 1) * sizeof *numbers);
  size_t count = 0;
  for (uint32_t number = 0; number <= UINT16_MAX; number++) {
    for (size_t i = 0; i < self->language_count; i++) {
      if (strtab_lookup(self->table, self->size, self->languages[i], (uint16_t)number)) {
        numbers[count++] = (uint16_t)number;
        break;
      }
    }
  }
  return (U16List){numbers, count};
}

static void legacy_free_Device(Device *self) {
  free(self->table);
  free(self);
}
