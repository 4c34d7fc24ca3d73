// What `compare` prints, and how it exits.

import server/scenarios { CommandResult, run_command, write_file }
import ./handheld { Pixels }
import ./legacy { Legacy }
import ./main { picture, torch_by_a_wall, wall, with_tool }
import ./sketches { Art, marks, mirrored, text_of, upside_down }

test "compare sets the two packers side by side" with scenarios {
  with_tool(() => {
    expect run_command("compare art") == CommandResult {
      stdout: """
        packer  tiles  palettes  bytes  result
        old         4         2     92  matches the drawing
        new         3         2     76  matches the drawing

        """,
    }
  })
}

test "compare only fails for want of room if the new packer does" with scenarios {
  with_tool(() => {
    dots = text_of([marks([1]), marks([2]), marks([1, 3, 4]), marks([2, 5, 6])])
    bars = text_of([[1; 64], [2; 64], picture("13413413".repeat(8)), picture("25625625".repeat(8))])
    write_file("art", each(dots, bars))
    expect run_command("compare art -p 2") == CommandResult {
      stdout: """
        packer  tiles  palettes  bytes  result
        old         -         -      -  stopped at square 3,0: out of palettes
        new         2         2     60  matches the drawing

        """,
    }

    write_file("art", text_of([marks([1, 2, 3, 4])]))
    expect run_command("compare art") == CommandResult {
      exit_code: 1,
      stdout: """
        packer  tiles  palettes  bytes  result
        old         -         -      -  stopped at square 0,0: too many colors
        new         -         -      -  doesn't fit

        """,
      stderr: """
        art:1: square 0,0 has 4 colors (1 2 3 4), but a palette holds 3
        art: 1 square doesn't fit

        """,
    }
  })
}

test "compare exits with 3 if a file isn't the drawing" with scenarios {
  with_tool(() => {
    Legacy.pack.answer_next(copy "junk".bytes)
    ran = run_command("compare art")
    expect ran.exit_code == 3 and ran.stderr == "art: a packer's file isn't the drawing\n"
    expect ran.stdout.contains("can't be unpacked: it isn't a background file")
  })
}

test "compare says where a file differs, in the row of the packer that made it" with scenarios {
  with_tool(() => {
    write_file("art", text_of([marks([0, 0, 5])]))
    Legacy.pack.answer_next(legacy.pack(sketches.drawing_of([marks([0, 0, 6])]), 8))
    expect run_command("compare art") == CommandResult {
      exit_code: 3,
      stdout: """
        packer  tiles  palettes  bytes  result
        old         1         1     34  differs at pixel 2,0
        new         1         1     34  matches the drawing

        """,
      stderr: "art: a packer's file isn't the drawing\n",
    }
  })
}

test "compare makes room for the frames' colors, and gives the old packer none" with scenarios {
  with_tool(() => {
    write_file("art", torch_by_a_wall())
    expect run_command("compare art") == CommandResult {
      stdout: """
        packer  tiles  palettes  bytes  result
        old         2         1     52  matches the drawing
        new         2         2     56  matches the drawing

        """,
    }
  })
}

test "compare gives --blank-zero to the new packer alone" with scenarios {
  with_tool(() => {
    write_file("art", text_of([wall, wall]))
    expect run_command("compare art --blank-zero") == CommandResult {
      stdout: """
        packer  tiles  palettes  bytes  result
        old         1         1     36  matches the drawing
        new         2         1     52  matches the drawing

        """,
    }

    write_file("art", text_of([wall, wall], [(1, 0)]))
    expect run_command("compare art --blank-zero") == CommandResult {
      exit_code: 1,
      stdout: """
        packer  tiles  palettes  bytes  result
        old         2         1     52  matches the drawing
        new         -         -      -  doesn't fit

        """,
      stderr: """
        art:1: square 1,0 has colors (4), so it can't be pinned to tile 0 with --blank-zero
        art: 1 square doesn't fit

        """,
    }
  })
}

test "a square that's turned round, with its colors swapped, costs a palette" with scenarios {
  with_tool(() => {
    corner = picture("11122222 12222222" + "2".repeat(48))
    swapped = handheld.pixels_by(at => 3 - corner[at])
    write_file("art", text_of([corner, mirrored(upside_down(swapped))]))
    expect run_command("compare art") == CommandResult {
      stdout: """
        packer  tiles  palettes  bytes  result
        old         2         1     52  matches the drawing
        new         1         2     40  matches the drawing

        """,
    }
  })
}

fn box(outline: u8, fill: u8) -> Pixels {
  handheld.pixels_by(at => if at % 8 is 0 | 7 or at / 8 is 0 | 7 { outline } else { fill })
}

fn wedge(outline: u8, fill: u8) -> Pixels {
  handheld.pixels_by(at => {
    (x, y) = (at % 8, at / 8)
    if x > y { 0 } else if x == 0 or x == y or y == 7 { outline } else { fill }
  })
}

test "two outlined shapes take two tiles, with a palette for each fill color" with scenarios {
  with_tool(() => {
    var fills = List.filled_by(8, at => u8(3 + at))
    var squares = fills.map(fill => box(1, fill)) + fills.map(fill => wedge(2, fill))
    write_file("art", Art { columns: 8, squares, pins: [] }.text())
    expect run_command("compare art") == CommandResult {
      stdout: """
        packer  tiles  palettes  bytes  result
        old         4         8    140  matches the drawing
        new         2         8    108  matches the drawing

        """,
    }

    fills = [5, 90, 33, 12, 250, 61]
    squares = fills.map(fill => box(200, fill)) + fills.reversed().map(fill => wedge(17, fill))
    write_file("art", Art { columns: 4, squares, pins: [] }.text())
    expect run_command("compare art -p 6") == CommandResult {
      stdout: """
        packer  tiles  palettes  bytes  result
        old         4         6    124  matches the drawing
        new         2         6     92  matches the drawing

        """,
    }
  })
}

test "below a pin, a palette is only spent if the total of tiles falls" with scenarios {
  with_tool(() => {
    squares: List<Pixels> = [[1; 64], [2; 64], [3; 64], [1; 64]]
    write_file("art", text_of(squares, [(3, 100)]))
    for options in ["", " --palettes 1", " --blank-zero"] {
      expect run_command("compare art{options}") == CommandResult {
        stdout: """
          packer  tiles  palettes  bytes  result
          old       101         1  1,640  matches the drawing
          new       101         1  1,640  matches the drawing

          """,
      }
    }

    write_file("art", text_of(squares, [(3, 2)]))
    expect run_command("compare art") == CommandResult {
      stdout: """
        packer  tiles  palettes  bytes  result
        old         4         1     88  matches the drawing
        new         3         2     76  matches the drawing

        """,
    }

    // The blank tile takes one of the two numbers below the pin.
    expect run_command("compare art --blank-zero").stdout
      .ends_with("new         3         3     80  matches the drawing\n")
  })
}
