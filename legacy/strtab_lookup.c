/* The lookup that runs on the device. It allocates nothing, and never reads outside the table. */
#include "strtab.h"

#include <string.h>

struct sections {
  uint32_t bank_size, bank_count, message_count, language_count;
  const uint8_t *tags, *numbers, *places, *banks;
};

static uint32_t get_number(const uint8_t *at, int width) {
  uint32_t value = 0;
  for (int i = 0; i < width; i++) value |= (uint32_t)at[i] << (8 * i);
  return value;
}

/* Returns 0 unless the table is exactly as large as its header says. */
static int find_sections(const uint8_t *table, size_t size, struct sections *s) {
  if (size < STRTAB_HEADER_SIZE || memcmp(table, STRTAB_MAGIC, 4) != 0) return 0;
  s->bank_size = get_number(table + 4, 4);
  s->bank_count = get_number(table + 8, 2);
  s->message_count = get_number(table + 10, 2);
  s->language_count = get_number(table + 12, 1);
  if (s->bank_size > STRTAB_MAX_BANK_SIZE || s->bank_count > STRTAB_MAX_BANKS) return 0;

  uint32_t numbers_at = STRTAB_HEADER_SIZE + s->language_count * STRTAB_TAG_SIZE;
  uint32_t places_at = numbers_at + s->message_count * STRTAB_NUMBER_SIZE;
  uint32_t banks_at = places_at + s->message_count * s->language_count * STRTAB_PLACE_SIZE;
  if (size != banks_at + s->bank_count * s->bank_size) return 0;

  s->tags = table + STRTAB_HEADER_SIZE;
  s->numbers = table + numbers_at;
  s->places = table + places_at;
  s->banks = table + banks_at;
  return 1;
}

/* Returns the position of the message with this number, or -1. */
static int32_t find_message(const struct sections *s, uint16_t number) {
  uint32_t low = 0, high = s->message_count;
  while (low < high) {
    uint32_t middle = (low + high) / 2;
    uint32_t found = get_number(s->numbers + middle * STRTAB_NUMBER_SIZE, 2);
    if (found == number) return (int32_t)middle;
    if (found < number) low = middle + 1;
    else high = middle;
  }
  return -1;
}

int strtab_language(const uint8_t *table, size_t size, const char *tag) {
  struct sections s;
  if (!find_sections(table, size, &s)) return -1;
  for (uint32_t i = 0; i < s.language_count; i++) {
    const char *stored = (const char *)s.tags + i * STRTAB_TAG_SIZE;
    if (strncmp(stored, tag, STRTAB_TAG_SIZE) == 0) return (int)i;
  }
  return -1;
}

const char *strtab_lookup(const uint8_t *table, size_t size, int language, uint16_t number) {
  struct sections s;
  if (!find_sections(table, size, &s)) return NULL;
  if (language < 0 || (uint32_t)language >= s.language_count) return NULL;
  int32_t message = find_message(&s, number);
  if (message < 0) return NULL;

  uint32_t entry = (uint32_t)message * s.language_count + (uint32_t)language;
  const uint8_t *place = s.places + entry * STRTAB_PLACE_SIZE;
  uint32_t bank = get_number(place, 1), offset = get_number(place + 1, 2);
  if (bank >= s.bank_count || offset >= s.bank_size) return NULL;

  const uint8_t *text = s.banks + bank * s.bank_size + offset;
  return memchr(text, 0, s.bank_size - offset) ? (const char *)text : NULL;
}
