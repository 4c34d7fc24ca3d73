# The background file

The handheld builds a background from squares of 8 by 8 pixels. Each square shows one *tile* through
one *palette*, and may flip it. A tile's pixels are slot numbers from 0 to 3, and the palette says
which color each slot stands for. Colors are numbers from 1 to 255, and 0 means transparent.

Numbers of two bytes are little-endian. The four parts follow each other with nothing between them.

| Part | Bytes | Contents |
|-|-|-|
| Header | 4 | `HBG1` |
| | 2 | the number of columns of squares, at least 1 |
| | 2 | the number of rows of squares, at least 1 |
| | 2 | the number of tiles, from 1 to 1,024 |
| | 2 | the number of palettes, from 1 to 8 |
| Palettes | 4 each | The color in each slot. Slot 0 is reserved for transparency, and holds 0. So does an unused slot. |
| Tiles | 16 each | The pixels row by row, four to a byte, with the leftmost in the lowest two bits. |
| Map | 2 for each square | The squares row by row. Bits 0 to 9 are the tile's number, bit 10 flips it left to right, bit 11 flips it top to bottom, and bits 12 to 15 are the palette's number. |

Tiles and palettes are numbered from 0, in the order that they're stored.

# The frames file

A game animates a pinned tile by overwriting its 16 bytes with each of its frames in turn. At step N,
a tile shows frame N modulo its count. Frames are drawn through the palette of the tile's squares, so
they only suit the background that they were packed with.

Numbers are little-endian, and nothing comes between the parts or after them.

| Part | Bytes | Contents |
|-|-|-|
| Header | 4 | `HFR1` |
| | 4 | the CRC-32 of the whole background file, as in gzip |
| | 2 | the number of tiles that have added frames, which may be 0 |
| Each of those tiles, in rising order | 2 | its number |
| | 1 | its count of frames, from 2 to 255, counting frame 0 |
| | 16 each | Its frames from 0, stored as tiles are. Frame 0 is the tile in the background file. |
