// What `show` prints, and the files that it refuses.

import server/scenarios { CommandResult, read_file_bytes, run_command, write_file }
import ./legacy
import ./main { ember, flame, flare, refused, shown, tides, torches, wall, water, with_tool }
import ./sketches { Art, marks, mirrored, text_of }

test "show prints either packer's background, row by row" with scenarios {
  with_tool(() => {
    art = Art { columns: 1, squares: [marks([255, 0, 10]), mirrored(marks([7]))], pins: [] }
    write_file("art", art.text())
    write_file("old.bg", legacy.pack(art.drawing(), 8))
    expect run_command("pack art -o new.bg").exit_code == 0

    blank_rows = ". . . . . . . .\n".repeat(7)
    for name in ["old.bg", "new.bg"] {
      expect run_command("show {name}")
        == CommandResult { stdout: "255 . 10 . . . . .\n{blank_rows}. . . . . . . 7\n{blank_rows}" }
    }
  })
}

test "show prints nothing of a background that the old unpacker refuses" with scenarios {
  with_tool(() => {
    expect run_command("show art.bg") == refused("art.bg: it isn't a background file")
    expect run_command("show lost") == refused("lost: no such file or folder")
  })
}

test "show plays a step of the frames, and leaves a square like the pinned one" with scenarios {
  with_tool(() => {
    write_file("torch", torches)
    expect run_command("pack torch -o a.bg --frames a.fr").exit_code == 0
    expect run_command("show a.bg") == shown([flame, flame])
    expect run_command("show a.bg --frames a.fr") == shown([flame, flame])
    expect run_command("show a.bg --frames a.fr --step 1") == shown([flare, flame])
    expect run_command("show a.bg --frames a.fr --step 5") == shown([ember, flame])
    expect run_command("show a.bg --frames a.fr --step -1") == shown([ember, flame])
  })
}

test "step -1 shows each tile's last frame, which a refused pack leaves alone" with scenarios {
  with_tool(() => {
    write_file("art", tides())
    expect run_command("pack art -o a.bg --frames a.fr").exit_code == 0
    expect run_command("pack art -o a.bg --frames ./a.bg")
      == refused("art: --frames and --out name the same file")
    expect run_command("show a.bg --frames a.fr --step -1") == shown([water(2), water(6)])
  })
}

test "show prints nothing if the frames can't be played" with scenarios {
  with_tool(() => {
    write_file("torch", torches)
    expect run_command("pack torch -o a.bg --frames a.fr").exit_code == 0
    ran = run_command("show a.bg --step 0")
    expect ran.exit_code == 2 and ran.stdout == "" and ran.stderr.contains("--step needs --frames")
    expect run_command("show art.bg --frames a.fr") == refused("art.bg: it isn't a background file")
    expect run_command("show a.bg --frames a.bg")
      == refused("a.bg: it isn't laid out as a frames file")

    var frames = read_file_bytes("a.fr") else []
    frames[10] = 2
    write_file("b.fr", frames)
    expect run_command("show a.bg --frames b.fr")
      == refused("b.fr: it has frames for tile 2, which the background lacks")

    write_file("wall", text_of([wall, wall]))
    expect run_command("pack wall -o a.bg") == CommandResult {
      stdout: "2 squares in 1 tile and 1 palette, 36 bytes\npalette 0: . 4 . .\n",
    }

    expect run_command("show a.bg --frames a.fr")
      == refused("a.fr: these frames are for another background")
  })
}
