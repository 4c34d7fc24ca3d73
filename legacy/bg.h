/* The community's tools for background files. FORMAT.md describes the file. */
#ifndef BG_H
#define BG_H

#include <stddef.h>
#include <stdint.h>

enum {
  BG_SIDE = 8, /* pixels along a tile's edge */
  BG_SLOTS = 4,
  BG_MAX_PALETTES = 8,
  BG_MAX_TILES = 1024,

  BG_HEADER_BYTES = 12,
  BG_TILE_BYTES = 16,
  BG_ENTRY_BYTES = 2,

  /* The fields of a map entry. */
  BG_TILE_MASK = 0x3ff,
  BG_FLIP_X = 0x400,
  BG_FLIP_Y = 0x800,
  BG_PALETTE_SHIFT = 12
};

enum bg_status {
  BG_OK,
  BG_NO_MEMORY,

  /* from bg_unpack */
  BG_NOT_A_BACKGROUND,
  BG_BAD_COUNT,
  BG_BAD_SIZE,
  BG_SLOT_0_TAKEN,
  BG_BAD_ENTRY,

  /* from bg_pack */
  BG_TOO_MANY_COLORS,
  BG_OUT_OF_PALETTES,
  BG_OUT_OF_TILES,
  BG_PINS_DIFFER
};

struct bg_header {
  uint16_t columns, rows, tile_count, palette_count;
};

/* On success, *pixels holds the color numbers row by row, and the caller frees it. */
enum bg_status bg_unpack(const uint8_t *file, size_t size, struct bg_header *header,
                         uint8_t **pixels);

enum { BG_NOT_PINNED = -1 };

struct bg_drawing {
  uint16_t columns, rows; /* in squares, and at least 1 */
  const uint8_t *pixels;  /* color numbers, row by row */
  const int16_t *pins;    /* for each square, a tile number or BG_NOT_PINNED */
};

/* palette_limit is from 1 to BG_MAX_PALETTES. On success the caller frees *file. Otherwise *square
   is the one at which packing stopped, counting row by row. */
enum bg_status bg_pack(const struct bg_drawing *drawing, int palette_limit, uint8_t **file,
                       size_t *size, size_t *square);

#endif
