// Runs the real main on a simulated machine, with the real C code. The tests here are of mistakes
// in the input and the options. The helpers are also for pack_command.tests, compare_command.tests,
// show_command.tests, misfit_messages.tests and failed_saves.tests.

import server/scenarios { CommandResult, read_file, read_file_bytes, run_command, write_file }
import ./handheld { Pixels }
import ./sketches { marks, mirrored, strip_of, text_of }

// Runs a test's commands on a machine that has a drawing, and a file from an earlier run.
pub fn with_tool(scene: fn()) {
  flag = marks([1, 2])
  art = text_of([flag, mirrored(flag), marks([3, 4, 5]), flag], [(3, 0)])
  scenarios.run(main, autostart: false, files: [("art", art), ("art.bg", "earlier")], scene)
}

pub fn refused(message: Str) -> CommandResult {
  CommandResult { exit_code: 2, stderr: "{message}\n" }
}

pub fn shown(squares: [Pixels]) -> CommandResult {
  CommandResult { stdout: text_of(squares).replace("0", ".").replace(" \n", "\n") }
}

// A square that's drawn as rows of digits and dots.
pub fn picture(rows: Str) -> Pixels {
  marks(rows.bytes.filter(c => c != ' ').map(c => if c == '.' { 0 } else { c - '0' }))
}

pub const wall: Pixels = [4; 64]
pub const slope = handheld.pixels_by(at => if at % 8 <= at / 8 { 4 } else { 0 })
pub const flame = picture("........ ...1.... ...11... ..111... ..1111.. .111111. .111111. ..1111..")
pub const flare = picture("....1... ....1... ...11... ...111.. ..1121.. .112211. .112211. ..1111..")
pub const ember = picture("........ ........ ..2..... ..22.... ..232... .22332.. .233332. ..2222..")

pub fn torch_by_a_wall() -> Text {
  strip_of([(0, flare)]) + text_of([flame, wall], [(0, 0)]) + strip_of([(0, ember)])
}

// A square whose lowest rows are filled.
pub fn water(depth: Int) -> Pixels {
  handheld.pixels_by(at => if at / 8 >= 8 - depth { 1 } else { 0 })
}

// Two animated tiles, with two frames and with three.
pub fn tides() -> Text {
  text_of([water(1), water(4)], [(0, 0), (1, 1)])
    + strip_of([(1, water(5)), (0, water(2)), (1, water(6))])
}

// It has two flames, and the first is pinned to tile 0, with `flare` and `ember` as its frames.
pub const torches: [u8] = embed "../examples/torch.txt"

test "bad input exits with 2" with scenarios {
  with_tool(() => {
    expect run_command("pack lost -o art.bg") == refused("lost: no such file or folder")
    expect run_command("pack art -o ./art") == refused("art: --out would overwrite the drawing")
    expect run_command("pack art -o art.bg -p 0").exit_code == 2
    expect run_command("pack art -o art.bg -p 9").exit_code == 2

    write_file("art", "1 2\n3")
    expect run_command("pack art -o art.bg")
      == refused("art:2: this row has 1 pixel, but the first has 2")
    write_file("art", "")
    expect run_command("pack art -o art.bg") == refused("art: there are no pixels")
    expect read_file("art.bg") == "earlier"
  })
}

test "frames need a file of their own" with scenarios {
  with_tool(() => {
    write_file("torch", torches)
    expect run_command("pack torch -o art.bg")
      == refused("torch: it has frames, so --frames has to name a file for them")
    expect run_command("pack torch -o art.bg --frames ./torch")
      == refused("torch: --frames would overwrite the drawing")
    for names in ["art.bg --frames ./art.bg", "new --frames new", "./new --frames new"] {
      expect run_command("pack torch -o {names}")
        == refused("torch: --frames and --out name the same file")
    }

    expect read_file("art.bg") == "earlier" and read_file_bytes("torch") == torches
    expect read_file("new") is none
  })
}
