/* Draws a background file the way the handheld does. */
#include "bg.h"

#include <stdlib.h>
#include <string.h>

static uint16_t get16(const uint8_t *at) { return (uint16_t)(at[0] | at[1] << 8); }

static enum bg_status read_header(const uint8_t *file, size_t size, struct bg_header *header) {
  if (size < BG_HEADER_BYTES || memcmp(file, "HBG1", 4) != 0) return BG_NOT_A_BACKGROUND;

  header->columns = get16(file + 4);
  header->rows = get16(file + 6);
  header->tile_count = get16(file + 8);
  header->palette_count = get16(file + 10);
  if (header->columns < 1 || header->rows < 1) return BG_BAD_COUNT;
  if (header->tile_count < 1 || header->tile_count > BG_MAX_TILES) return BG_BAD_COUNT;
  if (header->palette_count < 1 || header->palette_count > BG_MAX_PALETTES) return BG_BAD_COUNT;

  uint64_t expected = BG_HEADER_BYTES + header->palette_count * BG_SLOTS +
                      header->tile_count * BG_TILE_BYTES +
                      (uint64_t)header->columns * header->rows * BG_ENTRY_BYTES;
  return size == expected ? BG_OK : BG_BAD_SIZE;
}

static void draw_square(uint8_t *corner, size_t width, const uint8_t *tile, const uint8_t *palette,
                        unsigned entry) {
  for (int y = 0; y < BG_SIDE; y++) {
    unsigned row = get16(tile + 2 * (entry & BG_FLIP_Y ? BG_SIDE - 1 - y : y));
    for (int x = 0; x < BG_SIDE; x++) {
      unsigned slot = row >> 2 * (entry & BG_FLIP_X ? BG_SIDE - 1 - x : x) & 3;
      corner[y * width + x] = palette[slot];
    }
  }
}

enum bg_status bg_unpack(const uint8_t *file, size_t size, struct bg_header *header,
                         uint8_t **pixels) {
  enum bg_status status = read_header(file, size, header);
  if (status != BG_OK) return status;

  const uint8_t *palettes = file + BG_HEADER_BYTES;
  const uint8_t *tiles = palettes + header->palette_count * BG_SLOTS;
  const uint8_t *map = tiles + header->tile_count * BG_TILE_BYTES;
  for (int palette = 0; palette < header->palette_count; palette++) {
    if (palettes[palette * BG_SLOTS] != 0) return BG_SLOT_0_TAKEN;
  }

  size_t width = (size_t)header->columns * BG_SIDE;
  uint8_t *picture = calloc(width, (size_t)header->rows * BG_SIDE);
  if (!picture) return BG_NO_MEMORY;

  for (size_t row = 0; row < header->rows; row++) {
    for (size_t column = 0; column < header->columns; column++, map += BG_ENTRY_BYTES) {
      unsigned entry = get16(map);
      unsigned tile = entry & BG_TILE_MASK, palette = entry >> BG_PALETTE_SHIFT;
      if (tile >= header->tile_count || palette >= header->palette_count) {
        free(picture);
        return BG_BAD_ENTRY;
      }
      draw_square(picture + (row * width + column) * BG_SIDE, width, tiles + tile * BG_TILE_BYTES,
                  palettes + palette * BG_SLOTS, entry);
    }
  }

  *pixels = picture;
  return BG_OK;
}
