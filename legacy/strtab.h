/* The string table that the device reads, with its original writer and its lookup function.
 *
 * Numbers are little-endian, and nothing is aligned.
 *
 *   header     "STRT", u32 bank size, u16 banks, u16 messages, u8 languages
 *   tags       for each language, its tag, padded with zeros to 16 bytes
 *   numbers    for each message, its u16 number, in rising order
 *   places     for each message, and within it for each language: u8 bank, u16 offset
 *   banks      each exactly the bank size: strings that end in a zero byte, and then 0xff
 *
 * The device sees one bank at a time, so a string and its zero byte have to be in the same bank.
 */
#ifndef STRTAB_H
#define STRTAB_H

#include <stddef.h>
#include <stdint.h>

#define STRTAB_MAGIC "STRT"
#define STRTAB_HEADER_SIZE 13
#define STRTAB_TAG_SIZE 16
#define STRTAB_NUMBER_SIZE 2
#define STRTAB_PLACE_SIZE 3
#define STRTAB_MAX_BANKS 256
#define STRTAB_MAX_BANK_SIZE 65536
#define STRTAB_MAX_MESSAGES 65535
#define STRTAB_MAX_LANGUAGES 255
#define STRTAB_PADDING 0xff

struct strtab_language {
  const char *tag;
  int fallback; /* The position of an earlier language, or -1 for none. */
};

struct strtab_source {
  size_t bank_size;
  size_t language_count;
  const struct strtab_language *languages;
  size_t message_count;
  const uint16_t *numbers;  /* These must be rising. */
  const char *const *texts; /* texts[message * language_count + language], NULL if missing. */
};

struct strtab_output {
  uint8_t *bytes; /* The caller frees this. */
  size_t size;
  size_t bank_count;
};

enum strtab_status {
  STRTAB_OK,
  STRTAB_BAD_SOURCE,
  STRTAB_TEXT_TOO_LONG,
  STRTAB_OUT_OF_BANKS,
  STRTAB_OUT_OF_MEMORY
};

/* Writes a table with a copy of every string, in order, starting a new bank whenever the next
 * string doesn't fit. It sets `output` only if it returns STRTAB_OK. */
enum strtab_status strtab_write(const struct strtab_source *source, struct strtab_output *output);

/* Returns the position of the language with this tag, or -1 if there's none or the table is bad. */
int strtab_language(const uint8_t *table, size_t size, const char *tag);

/* Returns a message's string, which points into the table. Returns NULL if there's no such message
 * or language, if the table is bad, or if the string doesn't end in the bank where it starts. */
const char *strtab_lookup(const uint8_t *table, size_t size, int language, uint16_t number);

#endif
