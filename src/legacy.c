// Answers the port in legacy.stet by calling the old tools.
// files: legacy
// cc: -Ilegacy legacy/bgpack.c legacy/bgunpack.c
#include <stdlib.h>
#include "bg.h"
#include "stet.h"

static Text reason_for(enum bg_status status) {
  switch (status) {
    case BG_NOT_A_BACKGROUND: return stet_string("it isn't a background file");
    case BG_BAD_COUNT: return stet_string("its header has a count that's out of range");
    case BG_BAD_SIZE: return stet_string("its size doesn't match its header");
    case BG_SLOT_0_TAKEN: return stet_string("a palette has a color in the transparent slot");
    case BG_BAD_ENTRY: return stet_string("its map names a tile or a palette that it lacks");
    case BG_TOO_MANY_COLORS: return stet_string("too many colors");
    case BG_OUT_OF_PALETTES: return stet_string("out of palettes");
    case BG_OUT_OF_TILES: return stet_string("out of tiles");
    case BG_PINS_DIFFER: return stet_string("pinned squares differ");
    case BG_OK:
    case BG_NO_MEMORY: break;
  }
  abort();  // Running out of memory is no fault of the input, so it isn't reported as one.
}

static StetOutcome legacy_unpack(Bytes file, StetOutcome ok(Unpacked result)) {
  struct bg_header header;
  uint8_t *pixels;
  enum bg_status status = bg_unpack(file.data, file.size, &header, &pixels);
  if (status != BG_OK) return fail_with_BadFile((BadFile){.reason = reason_for(status)});

  Unpacked unpacked = {
    .columns = header.columns,
    .rows = header.rows,
    .tile_count = header.tile_count,
    .palette_count = header.palette_count,
    .pixels = stet_bytes(pixels, (size_t)header.columns * header.rows * BG_SIDE * BG_SIDE),
  };
  free(pixels);
  return ok(unpacked);
}

static StetOutcome legacy_pack(uint16_t columns, uint16_t rows, Bytes pixels, I16List pins,
                               int64_t palette_limit, StetOutcome ok(Bytes result)) {
  struct bg_drawing drawing = {columns, rows, pixels.data, pins.data};
  uint8_t *file;
  size_t size, square;
  enum bg_status status = bg_pack(&drawing, (int)palette_limit, &file, &size, &square);
  if (status != BG_OK) {
    return fail_with_GaveUp((GaveUp){.square = square, .reason = reason_for(status)});
  }

  Bytes packed = stet_bytes(file, size);
  free(file);
  return ok(packed);
}
