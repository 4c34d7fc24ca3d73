// These tests run the real main on a simulated machine, with the real C code.

import crc
import server/scenarios {
  CommandResult, check_all_or_nothing, main_host, read_file, read_file_bytes, run_command,
  set_disk_fault, start_command, write_file,
}
import ./handheld { Pixels }
import ./legacy { Legacy }
import ./sketches { Art, blank_square, marks, mirrored, numbered_shape, strip_of, text_of }

// Runs a test's commands on a machine that has a drawing, and a file from an earlier run.
pub fn with_tool(scene: fn()) {
  flag = marks([1, 2])
  art = text_of([flag, mirrored(flag), marks([3, 4, 5]), flag], [(3, 0)])
  scenarios.run(main, autostart: false, files: [("art", art), ("art.bg", "earlier")], scene)
}

pub fn refused(message: Str) -> CommandResult {
  CommandResult { exit_code: 2, stderr: "{message}\n" }
}

pub fn shown(squares: [Pixels]) -> CommandResult {
  CommandResult { stdout: text_of(squares).replace("0", ".").replace(" \n", "\n") }
}

// A square that's drawn as rows of digits and dots.
fn picture(rows: Str) -> Pixels {
  marks(rows.bytes.filter(c => c != ' ').map(c => if c == '.' { 0 } else { c - '0' }))
}

pub const wall: Pixels = [4; 64]
pub const flame = picture("........ ...1.... ...11... ..111... ..1111.. .111111. .111111. ..1111..")
pub const flare = picture("....1... ....1... ...11... ...111.. ..1121.. .112211. .112211. ..1111..")
pub const ember = picture("........ ........ ..2..... ..22.... ..232... .22332.. .233332. ..2222..")

pub fn torch_by_a_wall() -> Text {
  strip_of([(0, flare)]) + text_of([flame, wall], [(0, 0)]) + strip_of([(0, ember)])
}

// It has two flames, and the first is pinned to tile 0, with `flare` and `ember` as its frames.
pub const torches: [u8] = embed "../examples/torch.txt"

test "pack writes the file and says what's in it" with scenarios {
  with_tool(() => {
    expect run_command("pack art -o art.bg") == CommandResult {
      stdout: """
        4 squares in 3 tiles and 2 palettes, 76 bytes
        palette 0: . 1 2 .
        palette 1: . 3 4 5
        tile 0 is pinned, with palette 0

        """,
    }

    expect Legacy.unpack(read_file_bytes("art.bg") else [])
      .matches(drawing.parse(read_file("art") else ""))
  })
}

test "pack lists each pinned tile once, with the palette that the file gives it" with scenarios {
  with_tool(() => {
    (flag, wave) = (marks([1, 2, 3]), marks([4, 5, 6]))
    art = Art { columns: 2, squares: [flag, wave, wave, flag], pins: [(0, 9), (1, 2), (2, 2)] }
    write_file("art", art.text())
    expect run_command("pack art -o art.bg") == CommandResult {
      stdout: """
        4 squares in 10 tiles and 2 palettes, 188 bytes
        palette 0: . 1 2 3
        palette 1: . 4 5 6
        tile 2 is pinned, with palette 1
        tile 9 is pinned, with palette 0

        """,
    }

    expect sketches.map_entries(read_file_bytes("art.bg") else [], art)[..3]
      == [0x0009, 0x1002, 0x1002]
  })
}

test "pack points to the squares that don't fit, and leaves the file alone" with scenarios {
  with_tool(() => {
    squares = [marks([1, 2]), marks([3, 4]), marks([1, 2, 3, 4])]
    write_file("art", "# a comment\n" + text_of(squares, [(0, 6), (2, 6)]))
    expect run_command("pack art -o art.bg --palettes 1") == CommandResult {
      exit_code: 1,
      stderr: """
        art:2: square 1,0 has colors (3 4) that no palette has room for
        art:2: square 2,0 has 4 colors (1 2 3 4), but a palette holds 3
        art:2: square 2,0 isn't like square 0,0, but both are pinned to tile 6
        art: 2 squares don't fit

        """,
    }

    write_file("art", text_of(List.filled_by(1025, numbered_shape)))
    expect run_command("pack art -o art.bg") == CommandResult {
      exit_code: 1,
      stderr: "art:1: square 1024,0 needs a tile, but all 1,024 are taken\nart: 1 square doesn't fit\n",
    }

    expect read_file("art.bg") == "earlier"
  })
}

test "a misfit is named by its column and row, and the line where it begins" with scenarios {
  with_tool(() => {
    var squares = List.filled(6, marks([1]))
    squares[2] = marks([2])
    squares[5] = marks([1, 2, 3, 4])
    write_file("art", "\n" + Art { columns: 2, squares, pins: [(1, 7), (2, 7)] }.text())
    expect run_command("pack art -o art.bg") == CommandResult {
      exit_code: 1,
      stderr: """
        art:10: square 0,1 isn't like square 1,0, but both are pinned to tile 7
        art:18: square 1,2 has 4 colors (1 2 3 4), but a palette holds 3
        art: 2 squares don't fit

        """,
    }
  })
}

test "bad input exits with 2" with scenarios {
  with_tool(() => {
    expect run_command("pack lost -o art.bg") == refused("lost: no such file or folder")
    expect run_command("pack art -o ./art") == refused("art: --out would overwrite the drawing")
    expect run_command("pack art -o art.bg -p 0").exit_code == 2
    expect run_command("pack art -o art.bg -p 9").exit_code == 2

    write_file("art", "1 2\n3")
    expect run_command("pack art -o art.bg")
      == refused("art:2: this row has 1 pixel, but the first has 2")
    write_file("art", "")
    expect run_command("pack art -o art.bg") == refused("art: there are no pixels")
    expect read_file("art.bg") == "earlier"
  })
}

test "whatever fails, the file is the old one or the new one" with scenarios {
  with_tool(() => check_all_or_nothing("pack art -o art.bg"))
}

test "pack writes nothing if the old unpacker doesn't show the drawing" with scenarios {
  with_tool(() => {
    Legacy.unpack.answer_next(one_unpacked_square())
    expect run_command("pack art -o art.bg") == CommandResult {
      exit_code: 3,
      stderr: "art: nothing was written, since the packed file has the wrong size. This is a bug\n",
    }

    expect read_file("art.bg") == "earlier"
  })
}

fn one_unpacked_square() -> legacy.Unpacked {
  legacy.Unpacked {
    columns: 1,
    rows: 1,
    tile_count: 1,
    palette_count: 1,
    pixels: List.filled(64, 0),
  }
}

const pond: [u8] = embed "../examples/pond.txt"

test "the README's drawing shares tiles between flipped and recolored trees" with scenarios {
  with_tool(() => {
    write_file("pond", pond)
    expect run_command("pack pond -o pond.bg") == CommandResult {
      stdout: """
        18 squares in 5 tiles and 3 palettes, 140 bytes
        palette 0: . 3 1 2
        palette 1: . 3 4 5
        palette 2: . 6 7 .
        tile 0 is pinned, with palette 2

        """,
    }
  })
}

test "only an animated square is said to have too many colors with its frames" with scenarios {
  with_tool(() => {
    gaudy = marks([1, 2, 3, 4])
    squares = [gaudy, flame, gaudy, gaudy]
    frames = strip_of([(7, ember), (7, wall), (9, flame)])
    write_file("art", text_of(squares, [(1, 7), (2, 8), (3, 9)]) + frames)
    ran = run_command("compare art")
    expect ran.exit_code == 1 and ran.stderr == """
      art:1: square 0,0 has 4 colors (1 2 3 4), but a palette holds 3
      art:1: square 1,0 has 4 colors with its frames (1 2 3 4), but a palette holds 3
      art:1: square 2,0 has 4 colors (1 2 3 4), but a palette holds 3
      art:1: square 3,0 has 4 colors with its frames (1 2 3 4), but a palette holds 3
      art: 4 squares don't fit

      """
  })
}

test "a square that lacks a palette isn't said to have its frames' colors" with scenarios {
  with_tool(() => {
    bars = handheld.pixels_by(at => u8(at % 8 % 3 + 1))
    write_file("art", text_of([bars, bars, blank_square], [(2, 5)]) + strip_of([(5, [9; 64])]))
    expect run_command("pack art -o a.bg --frames a.fr -p 1") == CommandResult {
      exit_code: 1,
      stderr: """
        art:1: square 2,0 has colors with its frames (9) that no palette has room for
        art: 1 square doesn't fit

        """,
    }
  })
}

test "pack writes the frames too, and counts them" with scenarios {
  with_tool(() => {
    write_file("torch", torches)
    expect run_command("pack torch -o a.bg --frames a.fr") == CommandResult {
      stdout: """
        2 squares in 2 tiles and 1 palette, 52 bytes
        palette 0: . 1 2 3
        tile 0 is pinned, with palette 0 and 3 frames

        """,
    }

    expect read_file_bytes("a.fr")?.size == 10 + 3 + 3 * 16
  })
}

test "a drawing without frames packs alike with --frames, whose file lists no tile" with scenarios {
  with_tool(() => {
    expect run_command("pack art -o a.bg --frames a.fr") == run_command("pack art -o art.bg")
    file = read_file_bytes("art.bg") else []
    expect read_file_bytes("a.bg") == file
    expect read_file_bytes("a.fr") == concat(["HFR1", crc.crc32(0, file).le_bytes(), [0, 0]])
  })
}

test "frames need a file of their own" with scenarios {
  with_tool(() => {
    write_file("torch", torches)
    expect run_command("pack torch -o art.bg")
      == refused("torch: it has frames, so --frames has to name a file for them")
    expect run_command("pack torch -o art.bg --frames ./torch")
      == refused("torch: --frames would overwrite the drawing")
    for names in ["art.bg --frames ./art.bg", "new --frames new", "./new --frames new"] {
      expect run_command("pack torch -o {names}")
        == refused("torch: --frames and --out name the same file")
    }

    expect read_file("art.bg") == "earlier" and read_file_bytes("torch") == torches
    expect read_file("new") is none
  })
}

test "both files are left alone if the frames don't fit, or have a mistake" with scenarios {
  with_tool(() => {
    write_file("art.fr", "earlier")
    write_file("art", torch_by_a_wall())
    expect run_command("pack art -o art.bg --frames art.fr -p 1") == CommandResult {
      exit_code: 1,
      stderr: """
        art:10: square 1,0 has colors (4) that no palette has room for
        art: 1 square doesn't fit

        """,
    }

    write_file("art", text_of([wall, flame], [(1, 7)]) + strip_of([(7, ember), (7, marks([4, 1]))]))
    expect run_command("pack art -o art.bg --frames art.fr") == CommandResult {
      exit_code: 1,
      stderr: """
        art:1: square 1,0 has 4 colors with its frames (1 2 3 4), but a palette holds 3
        art: 1 square doesn't fit

        """,
    }

    write_file("art", text_of([flame, flame], [(0, 0)]) + strip_of([(1, flare)]))
    expect run_command("pack art -o art.bg --frames art.fr")
      == refused("art:10: tile 1 isn't pinned, so it can't have frames")
    expect read_file("art.bg") == "earlier" and read_file("art.fr") == "earlier"
  })
}

test "the background is left alone if the frames can't be saved" with scenarios {
  with_tool(() => {
    write_file("torch", torches)
    expect run_command("pack torch -o art.bg --frames lost/a.fr")
      == refused("lost/a.fr: no such file or folder")
    expect read_file("art.bg") == "earlier"
  })
}

test "nothing is written if --out is a folder, or is in a missing one" with scenarios {
  with_tool(() => {
    write_file("torch", torches)
    write_file("folder/other", "")
    expect run_command("pack torch -o a.bg --frames a.fr").exit_code == 0

    repainted = handheld.pixels_by(at => 9 * flame[at])
    write_file("new", text_of([repainted], [(0, 0)]) + strip_of([(0, mirrored(repainted))]))
    cases: List<(Text, Text)> = [
      ("nofolder/a.bg", "no such file or folder"),
      ("folder/lost/a.bg", "no such file or folder"),
      ("nofolder/", "the path or the operation is invalid"),
      ("torch/a.bg", "it isn't a folder"),
      ("folder", "it's a folder"),
      ("folder/", "the path or the operation is invalid"),
      (".", "the path or the operation is invalid"),
    ]

    for (out, problem) in cases {
      expect run_command("pack new -o {out} --frames a.fr") == refused("{out}: {problem}")
      expect run_command("show a.bg --frames a.fr --step 1") == shown([flare, flame])
    }
  })
}

test "if only the frames could be saved, pack says so and their checksum shows it" with scenarios {
  with_tool(() => {
    expect run_command("pack art -o a.bg --frames a.fr").exit_code == 0
    write_file("art", torches)

    // A save syncs twice, so the frames' is the last to succeed.
    set_disk_fault(:error_after(2))
    expect run_command("pack art -o a.bg --frames a.fr")
      == refused("a.bg: the system reported an error\na.fr: the frames file was replaced")
    set_disk_fault(:ok)
    expect run_command("show a.bg --frames a.fr")
      == refused("a.fr: these frames are for another background")
  })
}

type Fault = disk_call(Int) | disk_sync(Int) | closed_output

test "whatever fails, pack says which files it has replaced" with scenarios {
  with_tool(() => {
    write_file("torch", torches)
    write_file("art.fr", "earlier")
    fault = each(
      List.filled_by(80, at => Fault.disk_call(at))
        + List.filled_by(4, at => Fault.disk_sync(at))
        + [Fault.closed_output]
    )

    if fault is :disk_call(at) {
      main_host().edit_disk(disk => { disk.failing_calls = [at] })
    }

    if fault is :disk_sync(at) { set_disk_fault(:error_after(at)) }
    process = start_command("pack torch -o art.bg --frames art.fr")
    if fault is :closed_output { process.close_output() }
    exit_code = process.wait_for_exit(10s)
    main_host().edit_disk(disk => { disk.failing_calls = [] })
    set_disk_fault(:ok)

    // This one comes too late, which shows that every call has been tried.
    if fault is :disk_call(79) { expect exit_code == 0 }

    for name in ["art.bg", "art.fr"] {
      is_new = read_file(name) != "earlier"
      told = process.stderr()
        .lines()
        .filter(line => line.starts_with(name) and line.ends_with("replaced"))
      if exit_code == 0 {
        expect is_new and told.is_empty()
      } else if is_new {
        expect exit_code == 2 and told.size == 1
      } else {
        expect exit_code == 2 and told.all(line => line.contains("may have been"))
      }
    }
  })
}

test "--blank-zero puts the blank tile first, and stores its squares as zeros" with scenarios {
  with_tool(() => {
    write_file("art", text_of([wall, blank_square]))
    header = concat(["HBG1", [2, 0, 1, 0, 2, 0, 1, 0], [0, 4, 0, 0]])
    (blank, solid) = (List.filled(16, u8(0)), List.filled(16, u8(0x55)))
    packed = CommandResult {
      stdout: "2 squares in 2 tiles and 1 palette, 52 bytes\npalette 0: . 4 . .\n",
    }

    expect run_command("pack art -o a.bg --blank-zero") == packed
    expect read_file_bytes("a.bg") == concat([header, blank, solid, [1, 0, 0, 0]])
    expect run_command("pack art -o a.bg") == packed
    expect read_file_bytes("a.bg") == concat([header, solid, blank, [0, 0, 1, 0]])
  })
}

test "--blank-zero shares flipped tiles, and show prints what was drawn" with scenarios {
  with_tool(() => {
    slope = handheld.pixels_by(at => if at % 8 <= at / 8 { 4 } else { 0 })
    squares = [slope, blank_square, mirrored(slope), wall, blank_square, wall]
    write_file("art", Art { columns: 3, squares, pins: [] }.text())
    expect run_command("pack art -o a.bg --blank-zero") == CommandResult {
      stdout: "6 squares in 3 tiles and 1 palette, 76 bytes\npalette 0: . 4 . .\n",
    }

    expect run_command("show a.bg")
      == CommandResult { stdout: shown(squares[..3]).stdout + shown(squares[3..]).stdout }
  })
}

test "the blank tile is counted once, with no transparent square or nothing else" with scenarios {
  with_tool(() => {
    write_file("art", text_of([wall, wall]))
    expect run_command("pack art -o a.bg --blank-zero") == CommandResult {
      stdout: "2 squares in 2 tiles and 1 palette, 52 bytes\npalette 0: . 4 . .\n",
    }

    write_file("art", text_of([blank_square, blank_square]))
    expect run_command("pack art -o a.bg --blank-zero") == CommandResult {
      stdout: "2 squares in 1 tile and 1 palette, 36 bytes\npalette 0: . . . .\n",
    }
  })
}

test "what doesn't fit with --blank-zero is named, and the files are left alone" with scenarios {
  with_tool(() => {
    write_file("art.fr", "earlier")
    cases: List<(Text, Text)> = [
      (
        text_of([blank_square, marks([1, 2, 3, 4])]),
        "1,0 has 4 colors (1 2 3 4), but a palette holds 3",
      ),
      (
        text_of(List.filled_by(1024, numbered_shape) + [blank_square]),
        "1023,0 needs a tile, but all 1,024 are taken",
      ),
      (
        text_of([wall, blank_square], [(1, 0)]) + strip_of([(0, flare)]),
        "1,0 has colors with its frames (1 2), so it can't be pinned to tile 0 with --blank-zero",
      ),
    ]

    for (art, problem) in cases {
      write_file("art", art)
      expect run_command("pack art -o art.bg --frames art.fr --blank-zero") == CommandResult {
        exit_code: 1,
        stderr: "art:1: square {problem}\nart: 1 square doesn't fit\n",
      }
    }

    expect read_file("art.bg") == "earlier" and read_file("art.fr") == "earlier"
  })
}
