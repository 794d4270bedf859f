// A host's descriptor parser, to try the fuzzer on. Built with -DBUGGY, it has three typical bugs.
#include <assert.h>
#include <stdbool.h>
#include <stdint.h>
#include <stdio.h>

#ifndef BUGGY
#define BUGGY 0
#endif

enum { CONFIGURED = 0, REJECTED = 65 };
enum { TOP, DEVICE, FUNCTION, ENDPOINT, STRING };
enum { HEADER = 4, MAX_DEPTH = 8 };

static size_t length_of(const uint8_t *record) { return record[0] | record[1] << 8; }

static bool parse_string(const uint8_t *text, size_t size, size_t count) {
  static const uint32_t least[] = {1, 0x80, 0x800, 0x10000};
  size_t characters = 0;
  for (size_t at = 0; at < size; characters++) {
    uint32_t code = text[at++];
    if ((code >= 0x80 && code < 0xc0) || code >= 0xf8) return false;
    size_t more = code < 0x80 ? 0 : code < 0xe0 ? 1 : code < 0xf0 ? 2 : 3;
    if (more > size - at) return false;
    if (more > 0) code &= 0x3f >> more;
    for (size_t i = 0; i < more; i++, at++) {
      if ((text[at] & 0xc0) != 0x80) return false;
      code = code << 6 | (text[at] & 0x3f);
    }
    if (code < least[more] || code > 0x10ffff || (code >= 0xd800 && code < 0xe000)) return false;
  }
  if (characters != count) return false;
  if (BUGGY) assert(characters <= 32);  // Bug: it takes for granted that names are short.
  return true;
}

static bool parse_record(const uint8_t *record, size_t size, int parent, int depth) {
  static const size_t field_bytes[] = {[DEVICE] = 4, [FUNCTION] = 1, [ENDPOINT] = 3, [STRING] = 0};
  int kind = record[2];
  bool is_in_place = kind == DEVICE     ? parent == TOP
                     : kind == ENDPOINT ? parent == FUNCTION
                                        : (kind == FUNCTION || kind == STRING) &&
                                              (parent == DEVICE || parent == FUNCTION);
  if (!is_in_place || depth > MAX_DEPTH || size < HEADER + field_bytes[kind]) return false;

  size_t at = HEADER + field_bytes[kind], children = 0;
  if (kind == STRING) return parse_string(record + at, size - at, record[3]);
  while (at < size) {
    if (size - at < HEADER) return false;
    volatile size_t length = length_of(record + at);
    if (BUGGY && length == 0) continue;  // Bug: it skips an empty record, and never moves on.
    if (length < HEADER || length > size - at) return false;
    if (!parse_record(record + at, length, kind, depth + 1)) return false;
    at += length;
    children++;
  }
  return children == record[3];
}

int main(void) {
  static uint8_t bytes[1 << 16];  // This is one more than a length can say.
  size_t size = fread(bytes, 1, sizeof bytes, stdin);
  if (size < HEADER) return REJECTED;
  if (BUGGY && length_of(bytes) < size) size = length_of(bytes);  // Bug: it ignores trailing bytes.
  if (length_of(bytes) != size) return REJECTED;
  return parse_record(bytes, size, TOP, 1) ? CONFIGURED : REJECTED;
}
