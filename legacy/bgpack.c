/* Packs a drawing in one pass. Each square takes the first palette that has room for its colors,
   and reuses a tile only if their bytes are the same. It never flips one. */
#include "bg.h"

#include <stdbool.h>
#include <stdlib.h>
#include <string.h>

enum { AREA = BG_SIDE * BG_SIDE };
enum tile_use { UNUSED, SHARED, RESERVED, PINNED };

struct packer {
  uint8_t palettes[BG_MAX_PALETTES][BG_SLOTS];
  uint8_t tiles[BG_MAX_TILES][BG_TILE_BYTES];
  enum tile_use uses[BG_MAX_TILES];
  uint8_t pinned_pixels[BG_MAX_TILES][AREA];
  int palette_limit, palette_count, tile_count;
};

static uint8_t *put16(uint8_t *at, unsigned number) {
  at[0] = number & 0xff;
  at[1] = number >> 8;
  return at + 2;
}

static void cut_square(const struct bg_drawing *drawing, size_t square, uint8_t *pixels) {
  size_t width = (size_t)drawing->columns * BG_SIDE;
  size_t left = square % drawing->columns * BG_SIDE, top = square / drawing->columns * BG_SIDE;
  for (int y = 0; y < BG_SIDE; y++) {
    memcpy(pixels + y * BG_SIDE, drawing->pixels + (top + y) * width + left, BG_SIDE);
  }
}

/* Adds the square's colors to the palette and writes its tile, or leaves the palette alone. */
static bool try_palette(uint8_t *palette, const uint8_t *pixels, uint8_t *tile) {
  uint8_t grown[BG_SLOTS];
  memcpy(grown, palette, BG_SLOTS);
  memset(tile, 0, BG_TILE_BYTES);
  for (int at = 0; at < AREA; at++) {
    if (pixels[at] == 0) continue;

    int slot = 1;
    while (slot < BG_SLOTS && grown[slot] != 0 && grown[slot] != pixels[at]) slot++;
    if (slot == BG_SLOTS) return false;
    grown[slot] = pixels[at];
    tile[at / 4] |= slot << at % 4 * 2;
  }

  memcpy(palette, grown, BG_SLOTS);
  return true;
}

/* Returns the number for a tile that isn't pinned, or BG_MAX_TILES if none is left. Numbers are
   given out in order, so no match can come after an unused one. */
static int shared_number(const struct packer *packer, const uint8_t *tile) {
  int number = 0;
  for (; number < BG_MAX_TILES && packer->uses[number] != UNUSED; number++) {
    if (packer->uses[number] == SHARED && !memcmp(packer->tiles[number], tile, BG_TILE_BYTES)) break;
  }
  return number;
}

static enum bg_status add_square(struct packer *packer, const uint8_t *pixels, int pin,
                                 uint8_t *entry) {
  uint8_t tile[BG_TILE_BYTES], empty[BG_SLOTS] = {0};
  if (!try_palette(empty, pixels, tile)) return BG_TOO_MANY_COLORS;

  int palette = 0;
  while (!try_palette(packer->palettes[palette], pixels, tile)) {
    if (++palette == packer->palette_limit) return BG_OUT_OF_PALETTES;
  }

  int number = pin;
  if (pin == BG_NOT_PINNED) {
    number = shared_number(packer, tile);
    if (number == BG_MAX_TILES) return BG_OUT_OF_TILES;
    packer->uses[number] = SHARED;
  } else {
    if (packer->uses[pin] == PINNED && memcmp(packer->pinned_pixels[pin], pixels, AREA)) {
      return BG_PINS_DIFFER;
    }
    memcpy(packer->pinned_pixels[pin], pixels, AREA);
    packer->uses[pin] = PINNED;
  }

  memcpy(packer->tiles[number], tile, BG_TILE_BYTES);
  if (number >= packer->tile_count) packer->tile_count = number + 1;
  if (palette >= packer->palette_count) packer->palette_count = palette + 1;
  put16(entry, number | palette << BG_PALETTE_SHIFT);
  return BG_OK;
}

static enum bg_status write_file(const struct packer *packer, const struct bg_drawing *drawing,
                                 const uint8_t *map, uint8_t **file, size_t *size) {
  size_t palette_bytes = packer->palette_count * BG_SLOTS;
  size_t tile_bytes = packer->tile_count * BG_TILE_BYTES;
  size_t map_bytes = (size_t)drawing->columns * drawing->rows * BG_ENTRY_BYTES;
  *size = BG_HEADER_BYTES + palette_bytes + tile_bytes + map_bytes;
  uint8_t *at = *file = malloc(*size);
  if (!at) return BG_NO_MEMORY;

  memcpy(at, "HBG1", 4);
  at = put16(at + 4, drawing->columns);
  at = put16(at, drawing->rows);
  at = put16(at, packer->tile_count);
  at = put16(at, packer->palette_count);
  memcpy(at, packer->palettes, palette_bytes);
  memcpy(at + palette_bytes, packer->tiles, tile_bytes);
  memcpy(at + palette_bytes + tile_bytes, map, map_bytes);
  return BG_OK;
}

static enum bg_status add_squares(struct packer *packer, const struct bg_drawing *drawing,
                                  uint8_t *map, size_t *square) {
  size_t count = (size_t)drawing->columns * drawing->rows;
  for (size_t at = 0; at < count; at++) {
    if (drawing->pins[at] != BG_NOT_PINNED) packer->uses[drawing->pins[at]] = RESERVED;
  }

  for (*square = 0; *square < count; ++*square) {
    uint8_t pixels[AREA];
    cut_square(drawing, *square, pixels);
    enum bg_status status =
        add_square(packer, pixels, drawing->pins[*square], map + *square * BG_ENTRY_BYTES);
    if (status != BG_OK) return status;
  }
  return BG_OK;
}

enum bg_status bg_pack(const struct bg_drawing *drawing, int palette_limit, uint8_t **file,
                       size_t *size, size_t *square) {
  struct packer *packer = calloc(1, sizeof *packer);
  uint8_t *map = calloc((size_t)drawing->columns * drawing->rows, BG_ENTRY_BYTES);
  enum bg_status status = BG_NO_MEMORY;
  *square = 0;
  if (packer && map) {
    packer->palette_limit = palette_limit;
    status = add_squares(packer, drawing, map, square);
    if (status == BG_OK) status = write_file(packer, drawing, map, file, size);
  }

  free(packer);
  free(map);
  return status;
}
