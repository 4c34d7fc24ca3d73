import ./handheld { PaletteCount, colors_in }
import ./sketches { FrameSketches, Sketches, art_from }

test "a misfit's colors are the square's own, or are said to be with its frames'" (
  sketches: Sketches,
  frames: FrameSketches,
  blank_zero: Bool,
) {
  art = art_from(sketches, 1).with_frames(frames.first_items(each(1, 3)))
  drawing = art.drawing()
  _ = packer.pack(drawing, PaletteCount(each(1, 2)), blank_zero) catch packer.DoesNotFit(why) {
    for misfit in why.misfits {
      (words, some(rest)) = misfit_line("art", drawing, misfit).cut('(') else continue
      pictures = art.frames_of(misfit.square)
      expect words.ends_with("with its frames ") == (pictures.size > 1)

      colors = colors_in(pictures.flat_map(pixels => pixels.list())).sorted()
      expect rest.cut(')').0 == colors.map(color => "{color}").join(" ")
    }

    return
  }
}
