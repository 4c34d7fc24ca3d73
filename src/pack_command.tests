// What `pack` writes and prints when a drawing fits.

import crc
import server/scenarios { CommandResult, read_file, read_file_bytes, run_command, write_file }
import ./drawing
import ./legacy { Legacy }
import ./main { shown, slope, tides, torches, wall, with_tool }
import ./sketches { Art, blank_square, marks, mirrored, text_of }

test "pack writes the file and says what's in it" with scenarios {
  with_tool(() => {
    expect run_command("pack art -o art.bg") == CommandResult {
      stdout: """
        4 squares in 3 tiles and 2 palettes, 76 bytes
        palette 0: . 1 2 .
        palette 1: . 3 4 5
        tile 0 is pinned, with palette 0

        """,
    }

    expect Legacy.unpack(read_file_bytes("art.bg") else [])
      .matches(drawing.parse(read_file("art") else ""))
  })
}

test "pack lists each pinned tile once, with the palette that the file gives it" with scenarios {
  with_tool(() => {
    (flag, wave) = (marks([1, 2, 3]), marks([4, 5, 6]))
    art = Art { columns: 2, squares: [flag, wave, wave, flag], pins: [(0, 9), (1, 2), (2, 2)] }
    write_file("art", art.text())
    expect run_command("pack art -o art.bg") == CommandResult {
      stdout: """
        4 squares in 10 tiles and 2 palettes, 188 bytes
        palette 0: . 1 2 3
        palette 1: . 4 5 6
        tile 2 is pinned, with palette 1
        tile 9 is pinned, with palette 0

        """,
    }

    expect sketches.map_entries(read_file_bytes("art.bg") else [], art)[..3]
      == [0x0009, 0x1002, 0x1002]
  })
}

const pond: [u8] = embed "../examples/pond.txt"

test "the README's drawing shares tiles between flipped and recolored trees" with scenarios {
  with_tool(() => {
    write_file("pond", pond)
    expect run_command("pack pond -o pond.bg") == CommandResult {
      stdout: """
        18 squares in 5 tiles and 3 palettes, 140 bytes
        palette 0: . 3 1 2
        palette 1: . 3 4 5
        palette 2: . 6 7 .
        tile 0 is pinned, with palette 2

        """,
    }
  })
}

test "pack writes the frames too, and counts them" with scenarios {
  with_tool(() => {
    write_file("torch", torches)
    expect run_command("pack torch -o a.bg --frames a.fr") == CommandResult {
      stdout: """
        2 squares in 2 tiles and 1 palette, 52 bytes
        palette 0: . 1 2 3
        tile 0 is pinned, with palette 0 and 3 frames

        """,
    }

    expect read_file_bytes("a.fr")?.size == 10 + 3 + 3 * 16
  })
}

test "pack counts each animated tile's own frames" with scenarios {
  with_tool(() => {
    write_file("art", tides())
    expect run_command("pack art -o a.bg --frames a.fr") == CommandResult {
      stdout: """
        2 squares in 2 tiles and 1 palette, 52 bytes
        palette 0: . 1 . .
        tile 0 is pinned, with palette 0 and 2 frames
        tile 1 is pinned, with palette 0 and 3 frames

        """,
    }
  })
}

test "a drawing without frames packs alike with --frames, whose file lists no tile" with scenarios {
  with_tool(() => {
    expect run_command("pack art -o a.bg --frames a.fr") == run_command("pack art -o art.bg")
    file = read_file_bytes("art.bg") else []
    expect read_file_bytes("a.bg") == file
    expect read_file_bytes("a.fr") == concat(["HFR1", crc.crc32(0, file).le_bytes(), [0, 0]])
  })
}

test "--blank-zero puts the blank tile first, and stores its squares as zeros" with scenarios {
  with_tool(() => {
    write_file("art", text_of([wall, blank_square]))
    header = concat(["HBG1", [2, 0, 1, 0, 2, 0, 1, 0], [0, 4, 0, 0]])
    (blank, solid) = (List.filled(16, u8(0)), List.filled(16, u8(0x55)))
    packed = CommandResult {
      stdout: "2 squares in 2 tiles and 1 palette, 52 bytes\npalette 0: . 4 . .\n",
    }

    expect run_command("pack art -o a.bg --blank-zero") == packed
    expect read_file_bytes("a.bg") == concat([header, blank, solid, [1, 0, 0, 0]])
    expect run_command("pack art -o a.bg") == packed
    expect read_file_bytes("a.bg") == concat([header, solid, blank, [0, 0, 1, 0]])
  })
}

test "--blank-zero shares flipped tiles, and show prints what was drawn" with scenarios {
  with_tool(() => {
    squares = [slope, blank_square, mirrored(slope), wall, blank_square, wall]
    write_file("art", Art { columns: 3, squares, pins: [] }.text())
    expect run_command("pack art -o a.bg --blank-zero") == CommandResult {
      stdout: "6 squares in 3 tiles and 1 palette, 76 bytes\npalette 0: . 4 . .\n",
    }

    expect run_command("show a.bg")
      == CommandResult { stdout: shown(squares[..3]).stdout + shown(squares[3..]).stdout }
  })
}

test "if tile 0 is pinned, another transparent square takes a tile of its own" with scenarios {
  with_tool(() => {
    write_file("art", text_of([wall, blank_square, blank_square], [(1, 0)]))
    expect run_command("pack art -o a.bg --blank-zero") == CommandResult {
      stdout: """
        3 squares in 3 tiles and 1 palette, 70 bytes
        palette 0: . 4 . .
        tile 0 is pinned, with palette 0

        """,
    }
  })
}

test "the blank tile is counted once, with no transparent square or nothing else" with scenarios {
  with_tool(() => {
    write_file("art", text_of([wall, wall]))
    expect run_command("pack art -o a.bg --blank-zero") == CommandResult {
      stdout: "2 squares in 2 tiles and 1 palette, 52 bytes\npalette 0: . 4 . .\n",
    }

    write_file("art", text_of([blank_square, blank_square]))
    expect run_command("pack art -o a.bg --blank-zero") == CommandResult {
      stdout: "2 squares in 1 tile and 1 palette, 36 bytes\npalette 0: . . . .\n",
    }
  })
}
