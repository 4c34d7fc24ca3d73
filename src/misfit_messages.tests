// How the commands name the squares that don't fit.

import server/scenarios { CommandResult, read_file, run_command, write_file }
import ./handheld
import ./main { ember, flame, flare, refused, slope, torch_by_a_wall, wall, with_tool }
import ./sketches { Art, blank_square, marks, mirrored, numbered_shape, strip_of, text_of }

test "pack points to the squares that don't fit, and leaves the file alone" with scenarios {
  with_tool(() => {
    squares = [marks([1, 2]), marks([3, 4]), marks([1, 2, 3, 4])]
    write_file("art", "# a comment\n" + text_of(squares, [(0, 6), (2, 6)]))
    expect run_command("pack art -o art.bg --palettes 1") == CommandResult {
      exit_code: 1,
      stderr: """
        art:2: square 1,0 has colors (3 4) that no palette has room for
        art:2: square 2,0 has 4 colors (1 2 3 4), but a palette holds 3
        art:2: square 2,0 isn't like square 0,0, but both are pinned to tile 6
        art: 2 squares don't fit

        """,
    }

    write_file("art", text_of(List.filled_by(1025, numbered_shape)))
    expect run_command("pack art -o art.bg") == CommandResult {
      exit_code: 1,
      stderr: "art:1: square 1024,0 needs a tile, but all 1,024 are taken\nart: 1 square doesn't fit\n",
    }

    expect read_file("art.bg") == "earlier"
  })
}

test "a misfit is named by its column and row, and the line where it begins" with scenarios {
  with_tool(() => {
    var squares = List.filled(6, marks([1]))
    squares[2] = marks([2])
    squares[5] = marks([1, 2, 3, 4])
    write_file("art", "\n" + Art { columns: 2, squares, pins: [(1, 7), (2, 7)] }.text())
    expect run_command("pack art -o art.bg") == CommandResult {
      exit_code: 1,
      stderr: """
        art:10: square 0,1 isn't like square 1,0, but both are pinned to tile 7
        art:18: square 1,2 has 4 colors (1 2 3 4), but a palette holds 3
        art: 2 squares don't fit

        """,
    }
  })
}

test "a square can't share a pin with a flip of itself" with scenarios {
  with_tool(() => {
    art = Art { columns: 1, squares: [slope, mirrored(slope)], pins: [(0, 6), (1, 6)] }
    write_file("art", art.text())
    expect run_command("pack art -o a.bg") == CommandResult {
      exit_code: 1,
      stderr: """
        art:9: square 0,1 isn't like square 0,0, but both are pinned to tile 6
        art: 1 square doesn't fit

        """,
    }
  })
}

test "only an animated square is said to have too many colors with its frames" with scenarios {
  with_tool(() => {
    gaudy = marks([1, 2, 3, 4])
    squares = [gaudy, flame, gaudy, gaudy]
    frames = strip_of([(7, ember), (7, wall), (9, flame)])
    write_file("art", text_of(squares, [(1, 7), (2, 8), (3, 9)]) + frames)
    ran = run_command("compare art")
    expect ran.exit_code == 1 and ran.stderr == """
      art:1: square 0,0 has 4 colors (1 2 3 4), but a palette holds 3
      art:1: square 1,0 has 4 colors with its frames (1 2 3 4), but a palette holds 3
      art:1: square 2,0 has 4 colors (1 2 3 4), but a palette holds 3
      art:1: square 3,0 has 4 colors with its frames (1 2 3 4), but a palette holds 3
      art: 4 squares don't fit

      """
  })
}

test "a square that lacks a palette isn't said to have its frames' colors" with scenarios {
  with_tool(() => {
    bars = handheld.pixels_by(at => u8(at % 8 % 3 + 1))
    write_file("art", text_of([bars, bars, blank_square], [(2, 5)]) + strip_of([(5, [9; 64])]))
    expect run_command("pack art -o a.bg --frames a.fr -p 1") == CommandResult {
      exit_code: 1,
      stderr: """
        art:1: square 2,0 has colors with its frames (9) that no palette has room for
        art: 1 square doesn't fit

        """,
    }
  })
}

test "both files are left alone if the frames don't fit, or have a mistake" with scenarios {
  with_tool(() => {
    write_file("art.fr", "earlier")
    write_file("art", torch_by_a_wall())
    expect run_command("pack art -o art.bg --frames art.fr -p 1") == CommandResult {
      exit_code: 1,
      stderr: """
        art:10: square 1,0 has colors (4) that no palette has room for
        art: 1 square doesn't fit

        """,
    }

    write_file("art", text_of([wall, flame], [(1, 7)]) + strip_of([(7, ember), (7, marks([4, 1]))]))
    expect run_command("pack art -o art.bg --frames art.fr") == CommandResult {
      exit_code: 1,
      stderr: """
        art:1: square 1,0 has 4 colors with its frames (1 2 3 4), but a palette holds 3
        art: 1 square doesn't fit

        """,
    }

    write_file("art", text_of([flame, flame], [(0, 0)]) + strip_of([(1, flare)]))
    expect run_command("pack art -o art.bg --frames art.fr")
      == refused("art:10: tile 1 isn't pinned, so it can't have frames")
    expect read_file("art.bg") == "earlier" and read_file("art.fr") == "earlier"
  })
}

test "what doesn't fit with --blank-zero is named, and the files are left alone" with scenarios {
  with_tool(() => {
    write_file("art.fr", "earlier")
    cases: List<(Text, Text)> = [
      (
        text_of([blank_square, marks([1, 2, 3, 4])]),
        "1,0 has 4 colors (1 2 3 4), but a palette holds 3",
      ),
      (
        text_of(List.filled_by(1024, numbered_shape) + [blank_square]),
        "1023,0 needs a tile, but all 1,024 are taken",
      ),
      (
        text_of([blank_square, wall], [(1, 0)]),
        "1,0 has colors (4), so it can't be pinned to tile 0 with --blank-zero",
      ),
      (
        text_of([wall, blank_square], [(1, 0)]) + strip_of([(0, flare)]),
        "1,0 has colors with its frames (1 2), so it can't be pinned to tile 0 with --blank-zero",
      ),
    ]

    for (art, problem) in cases {
      write_file("art", art)
      expect run_command("pack art -o art.bg --frames art.fr --blank-zero") == CommandResult {
        exit_code: 1,
        stderr: "art:1: square {problem}\nart: 1 square doesn't fit\n",
      }
    }

    expect read_file("art.bg") == "earlier" and read_file("art.fr") == "earlier"
  })
}
