// These tests run the real main on a simulated machine, with the real C code.

import crc
import server/scenarios { CommandResult, read_file, read_file_bytes, run_command, write_file }
import ./handheld { Pixels }
import ./legacy { Legacy }
import ./sketches { Art, blank_square, marks, mirrored, strip_of, text_of }

// Runs a test's commands on a machine that has a drawing, and a file from an earlier run.
pub fn with_tool(scene: fn()) {
  flag = marks([1, 2])
  art = text_of([flag, mirrored(flag), marks([3, 4, 5]), flag], [(3, 0)])
  scenarios.run(main, autostart: false, files: [("art", art), ("art.bg", "earlier")], scene)
}

pub fn refused(message: Str) -> CommandResult {
  CommandResult { exit_code: 2, stderr: "{message}\n" }
}

pub fn shown(squares: [Pixels]) -> CommandResult {
  CommandResult { stdout: text_of(squares).replace("0", ".").replace(" \n", "\n") }
}

// A square that's drawn as rows of digits and dots.
fn picture(rows: Str) -> Pixels {
  marks(rows.bytes.filter(c => c != ' ').map(c => if c == '.' { 0 } else { c - '0' }))
}

pub const wall: Pixels = [4; 64]
pub const flame = picture("........ ...1.... ...11... ..111... ..1111.. .111111. .111111. ..1111..")
pub const flare = picture("....1... ....1... ...11... ...111.. ..1121.. .112211. .112211. ..1111..")
pub const ember = picture("........ ........ ..2..... ..22.... ..232... .22332.. .233332. ..2222..")

pub fn torch_by_a_wall() -> Text {
  strip_of([(0, flare)]) + text_of([flame, wall], [(0, 0)]) + strip_of([(0, ember)])
}

// It has two flames, and the first is pinned to tile 0, with `flare` and `ember` as its frames.
pub const torches: [u8] = embed "../examples/torch.txt"

test "pack writes the file and says what's in it" with scenarios {
  with_tool(() => {
    expect run_command("pack art -o art.bg") == CommandResult {
      stdout: """
        4 squares in 3 tiles and 2 palettes, 76 bytes
        palette 0: . 1 2 .
        palette 1: . 3 4 5
        tile 0 is pinned, with palette 0

        """,
    }

    expect Legacy.unpack(read_file_bytes("art.bg") else [])
      .matches(drawing.parse(read_file("art") else ""))
  })
}

test "pack lists each pinned tile once, with the palette that the file gives it" with scenarios {
  with_tool(() => {
    (flag, wave) = (marks([1, 2, 3]), marks([4, 5, 6]))
    art = Art { columns: 2, squares: [flag, wave, wave, flag], pins: [(0, 9), (1, 2), (2, 2)] }
    write_file("art", art.text())
    expect run_command("pack art -o art.bg") == CommandResult {
      stdout: """
        4 squares in 10 tiles and 2 palettes, 188 bytes
        palette 0: . 1 2 3
        palette 1: . 4 5 6
        tile 2 is pinned, with palette 1
        tile 9 is pinned, with palette 0

        """,
    }

    expect sketches.map_entries(read_file_bytes("art.bg") else [], art)[..3]
      == [0x0009, 0x1002, 0x1002]
  })
}

test "bad input exits with 2" with scenarios {
  with_tool(() => {
    expect run_command("pack lost -o art.bg") == refused("lost: no such file or folder")
    expect run_command("pack art -o ./art") == refused("art: --out would overwrite the drawing")
    expect run_command("pack art -o art.bg -p 0").exit_code == 2
    expect run_command("pack art -o art.bg -p 9").exit_code == 2

    write_file("art", "1 2\n3")
    expect run_command("pack art -o art.bg")
      == refused("art:2: this row has 1 pixel, but the first has 2")
    write_file("art", "")
    expect run_command("pack art -o art.bg") == refused("art: there are no pixels")
    expect read_file("art.bg") == "earlier"
  })
}

const pond: [u8] = embed "../examples/pond.txt"

test "the README's drawing shares tiles between flipped and recolored trees" with scenarios {
  with_tool(() => {
    write_file("pond", pond)
    expect run_command("pack pond -o pond.bg") == CommandResult {
      stdout: """
        18 squares in 5 tiles and 3 palettes, 140 bytes
        palette 0: . 3 1 2
        palette 1: . 3 4 5
        palette 2: . 6 7 .
        tile 0 is pinned, with palette 2

        """,
    }
  })
}

test "pack writes the frames too, and counts them" with scenarios {
  with_tool(() => {
    write_file("torch", torches)
    expect run_command("pack torch -o a.bg --frames a.fr") == CommandResult {
      stdout: """
        2 squares in 2 tiles and 1 palette, 52 bytes
        palette 0: . 1 2 3
        tile 0 is pinned, with palette 0 and 3 frames

        """,
    }

    expect read_file_bytes("a.fr")?.size == 10 + 3 + 3 * 16
  })
}

test "a drawing without frames packs alike with --frames, whose file lists no tile" with scenarios {
  with_tool(() => {
    expect run_command("pack art -o a.bg --frames a.fr") == run_command("pack art -o art.bg")
    file = read_file_bytes("art.bg") else []
    expect read_file_bytes("a.bg") == file
    expect read_file_bytes("a.fr") == concat(["HFR1", crc.crc32(0, file).le_bytes(), [0, 0]])
  })
}

test "frames need a file of their own" with scenarios {
  with_tool(() => {
    write_file("torch", torches)
    expect run_command("pack torch -o art.bg")
      == refused("torch: it has frames, so --frames has to name a file for them")
    expect run_command("pack torch -o art.bg --frames ./torch")
      == refused("torch: --frames would overwrite the drawing")
    for names in ["art.bg --frames ./art.bg", "new --frames new", "./new --frames new"] {
      expect run_command("pack torch -o {names}")
        == refused("torch: --frames and --out name the same file")
    }

    expect read_file("art.bg") == "earlier" and read_file_bytes("torch") == torches
    expect read_file("new") is none
  })
}

test "--blank-zero puts the blank tile first, and stores its squares as zeros" with scenarios {
  with_tool(() => {
    write_file("art", text_of([wall, blank_square]))
    header = concat(["HBG1", [2, 0, 1, 0, 2, 0, 1, 0], [0, 4, 0, 0]])
    (blank, solid) = (List.filled(16, u8(0)), List.filled(16, u8(0x55)))
    packed = CommandResult {
      stdout: "2 squares in 2 tiles and 1 palette, 52 bytes\npalette 0: . 4 . .\n",
    }

    expect run_command("pack art -o a.bg --blank-zero") == packed
    expect read_file_bytes("a.bg") == concat([header, blank, solid, [1, 0, 0, 0]])
    expect run_command("pack art -o a.bg") == packed
    expect read_file_bytes("a.bg") == concat([header, solid, blank, [0, 0, 1, 0]])
  })
}

test "--blank-zero shares flipped tiles, and show prints what was drawn" with scenarios {
  with_tool(() => {
    slope = handheld.pixels_by(at => if at % 8 <= at / 8 { 4 } else { 0 })
    squares = [slope, blank_square, mirrored(slope), wall, blank_square, wall]
    write_file("art", Art { columns: 3, squares, pins: [] }.text())
    expect run_command("pack art -o a.bg --blank-zero") == CommandResult {
      stdout: "6 squares in 3 tiles and 1 palette, 76 bytes\npalette 0: . 4 . .\n",
    }

    expect run_command("show a.bg")
      == CommandResult { stdout: shown(squares[..3]).stdout + shown(squares[3..]).stdout }
  })
}

test "the blank tile is counted once, with no transparent square or nothing else" with scenarios {
  with_tool(() => {
    write_file("art", text_of([wall, wall]))
    expect run_command("pack art -o a.bg --blank-zero") == CommandResult {
      stdout: "2 squares in 2 tiles and 1 palette, 52 bytes\npalette 0: . 4 . .\n",
    }

    write_file("art", text_of([blank_square, blank_square]))
    expect run_command("pack art -o a.bg --blank-zero") == CommandResult {
      stdout: "2 squares in 1 tile and 1 palette, 36 bytes\npalette 0: . . . .\n",
    }
  })
}
