/* The original writer. It's kept as the reference that each new table is compared with. */
#include "strtab.h"

#include <stdlib.h>
#include <string.h>

static void put_number(uint8_t *at, size_t value, int width) {
  for (int i = 0; i < width; i++) at[i] = (uint8_t)(value >> (8 * i));
}

static int is_valid(const struct strtab_source *source) {
  if (source->bank_size < 1 || source->bank_size > STRTAB_MAX_BANK_SIZE) return 0;
  if (source->language_count > STRTAB_MAX_LANGUAGES) return 0;
  if (source->message_count > STRTAB_MAX_MESSAGES) return 0;
  for (int i = 0; i < (int)source->language_count; i++) {
    if (strlen(source->languages[i].tag) >= STRTAB_TAG_SIZE) return 0;
    if (source->languages[i].fallback < -1 || source->languages[i].fallback >= i) return 0;
  }
  for (size_t i = 1; i < source->message_count; i++) {
    if (source->numbers[i - 1] >= source->numbers[i]) return 0;
  }
  return 1;
}

/* Returns NULL if neither the language nor any of its fallbacks has the message. */
static const char *text_of(const struct strtab_source *source, size_t message, int language) {
  const char *const *texts = source->texts + message * source->language_count;
  while (language >= 0 && !texts[language]) language = source->languages[language].fallback;
  return language >= 0 ? texts[language] : NULL;
}

/* Gives each string its place, and counts the banks. With NULL for `places`, it only counts. */
static enum strtab_status lay_out(const struct strtab_source *source, uint8_t *places,
                                  uint8_t *banks, size_t *bank_count) {
  size_t count = 0, used = 0;
  for (size_t message = 0; message < source->message_count; message++) {
    for (int language = 0; language < (int)source->language_count; language++) {
      const char *text = text_of(source, message, language);
      if (!text) return STRTAB_BAD_SOURCE;
      size_t size = strlen(text) + 1;
      if (size > source->bank_size) return STRTAB_TEXT_TOO_LONG;
      if (count == 0 || size > source->bank_size - used) {
        if (count == STRTAB_MAX_BANKS) return STRTAB_OUT_OF_BANKS;
        count++;
        used = 0;
      }
      if (places) {
        put_number(places, count - 1, 1);
        put_number(places + 1, used, 2);
        places += STRTAB_PLACE_SIZE;
        memcpy(banks + (count - 1) * source->bank_size + used, text, size);
      }
      used += size;
    }
  }
  *bank_count = count;
  return STRTAB_OK;
}

enum strtab_status strtab_write(const struct strtab_source *source, struct strtab_output *output) {
  if (!is_valid(source)) return STRTAB_BAD_SOURCE;
  size_t bank_count;
  enum strtab_status status = lay_out(source, NULL, NULL, &bank_count);
  if (status != STRTAB_OK) return status;

  size_t numbers_at = STRTAB_HEADER_SIZE + source->language_count * STRTAB_TAG_SIZE;
  size_t places_at = numbers_at + source->message_count * STRTAB_NUMBER_SIZE;
  size_t banks_at = places_at + source->message_count * source->language_count * STRTAB_PLACE_SIZE;
  size_t size = banks_at + bank_count * source->bank_size;
  uint8_t *bytes = calloc(size, 1);
  if (!bytes) return STRTAB_OUT_OF_MEMORY;

  memcpy(bytes, STRTAB_MAGIC, 4);
  put_number(bytes + 4, source->bank_size, 4);
  put_number(bytes + 8, bank_count, 2);
  put_number(bytes + 10, source->message_count, 2);
  put_number(bytes + 12, source->language_count, 1);
  for (size_t i = 0; i < source->language_count; i++) {
    strcpy((char *)bytes + STRTAB_HEADER_SIZE + i * STRTAB_TAG_SIZE, source->languages[i].tag);
  }
  for (size_t i = 0; i < source->message_count; i++) {
    put_number(bytes + numbers_at + i * STRTAB_NUMBER_SIZE, source->numbers[i], 2);
  }
  memset(bytes + banks_at, STRTAB_PADDING, size - banks_at);
  lay_out(source, bytes + places_at, bytes + banks_at, &bank_count);

  *output = (struct strtab_output){bytes, size, bank_count};
  return STRTAB_OK;
}
