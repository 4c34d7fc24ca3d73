import ./legacy { Legacy }
import ./sketches { drawing_of, marks }

type FewColors = u8 where it <= 12
type Squares = List<[FewColors; 3]> where it.size > 0

// The claim that `arrange` does no worse than the old packer rests on this.
test "first_fit makes the old packer's palettes" (colors: Squares, limit: PaletteCount) {
  squares = colors.map(own => marks(own.map(color => u8(color))))
  needs = Set.of(squares.map(square => Colors(handheld.colors_in(square)))).keys()
  groups = first_fit(needs, limit)
  file = legacy.pack(drawing_of(squares), limit) catch legacy.GaveUp(_) {
    expect groups is none
    return
  }

  var palettes = file[12..12 + 4 * Int(Legacy.unpack(file).palette_count)].list()
  palettes.grow_to(4 * limit, 0)
  expect palettes_for(groups else [], limit).flat_map(palette => palette.list()) == palettes
}
