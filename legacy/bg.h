/* The community's tools for background files. FORMAT.md describes the file. */
#ifndef BG_H
#define BG_H

#include <stddef.h>
#include <stdint.h>

enum {
  BG_SIDE = 8, /* pixels along a tile's edge */
  BG_SLOTS = 4,
  BG_MAX_PALETTES = 8,
  BG_MAX_TILES = 1024,

  BG_HEADER_BYTES = 12,
  BG_TILE_BYTES = 16,
  BG_ENTRY_BYTES = 2,

  /* The fields of a map entry. */
  BG_TILE_MASK = 0x3ff,
  BG_FLIP_X = 0x400,
  BG_FLIP_Y = 0x800,
  BG_PALETTE_SHIFT = 12
};

enum bg_status {
  BG_OK,
  BG_NO_MEMORY,
  BG_NOT_A_BACKGROUND,
  BG_BAD_COUNT,
  BG_BAD_SIZE,
  BG_SLOT_0_TAKEN,
  BG_BAD_ENTRY
};

struct bg_header {
  uint16_t columns, rows, tile_count, palette_count;
};

/* On success, *pixels holds the color numbers row by row, and the caller frees it. */
enum bg_status bg_unpack(const uint8_t *file, size_t size, struct bg_header *header,
                         uint8_t **pixels);

#endif
