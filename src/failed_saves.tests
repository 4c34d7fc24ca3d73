// What becomes of the artist's files when `pack` can't save, or mustn't.

import server/scenarios {
  CommandResult, check_all_or_nothing, main_host, read_file, run_command, set_disk_fault,
  start_command, write_file,
}
import ./handheld
import ./legacy { Legacy }
import ./main { flame, flare, refused, shown, torches, with_tool }
import ./sketches { mirrored, strip_of, text_of }

fn one_unpacked_square() -> legacy.Unpacked {
  legacy.Unpacked {
    columns: 1,
    rows: 1,
    tile_count: 1,
    palette_count: 1,
    pixels: List.filled(64, 0),
  }
}

test "pack writes nothing if the old unpacker doesn't show the drawing" with scenarios {
  with_tool(() => {
    Legacy.unpack.answer_next(one_unpacked_square())
    expect run_command("pack art -o art.bg") == CommandResult {
      exit_code: 3,
      stderr: "art: nothing was written, since the packed file has the wrong size. This is a bug\n",
    }

    expect read_file("art.bg") == "earlier"
  })
}

test "nothing is written if --out is a folder, or is in a missing one" with scenarios {
  with_tool(() => {
    write_file("torch", torches)
    write_file("folder/other", "")
    expect run_command("pack torch -o a.bg --frames a.fr").exit_code == 0

    repainted = handheld.pixels_by(at => 9 * flame[at])
    write_file("new", text_of([repainted], [(0, 0)]) + strip_of([(0, mirrored(repainted))]))
    cases: List<(Text, Text)> = [
      ("nofolder/a.bg", "no such file or folder"),
      ("folder/lost/a.bg", "no such file or folder"),
      ("nofolder/", "the path or the operation is invalid"),
      ("torch/a.bg", "it isn't a folder"),
      ("folder", "it's a folder"),
      ("folder/", "the path or the operation is invalid"),
      (".", "the path or the operation is invalid"),
    ]

    for (out, problem) in cases {
      expect run_command("pack new -o {out} --frames a.fr") == refused("{out}: {problem}")
      expect run_command("show a.bg --frames a.fr --step 1") == shown([flare, flame])
    }
  })
}

test "the background is left alone if the frames can't be saved" with scenarios {
  with_tool(() => {
    write_file("torch", torches)
    expect run_command("pack torch -o art.bg --frames lost/a.fr")
      == refused("lost/a.fr: no such file or folder")
    expect read_file("art.bg") == "earlier"
  })
}

test "whatever fails, the file is the old one or the new one" with scenarios {
  with_tool(() => check_all_or_nothing("pack art -o art.bg"))
}

test "if only the frames could be saved, pack says so and their checksum shows it" with scenarios {
  with_tool(() => {
    expect run_command("pack art -o a.bg --frames a.fr").exit_code == 0
    write_file("art", torches)

    // A save syncs twice, so the frames' is the last to succeed.
    set_disk_fault(:error_after(2))
    expect run_command("pack art -o a.bg --frames a.fr")
      == refused("a.bg: the system reported an error\na.fr: the frames file was replaced")
    set_disk_fault(:ok)
    expect run_command("show a.bg --frames a.fr")
      == refused("a.fr: these frames are for another background")
  })
}

type Fault = disk_call(Int) | disk_sync(Int) | closed_output

test "whatever fails, pack says which files it has replaced" with scenarios {
  with_tool(() => {
    write_file("torch", torches)
    write_file("art.fr", "earlier")
    fault = each(
      List.filled_by(80, at => Fault.disk_call(at))
        + List.filled_by(4, at => Fault.disk_sync(at))
        + [Fault.closed_output]
    )

    if fault is :disk_call(at) {
      main_host().edit_disk(disk => { disk.failing_calls = [at] })
    }

    if fault is :disk_sync(at) { set_disk_fault(:error_after(at)) }
    process = start_command("pack torch -o art.bg --frames art.fr")
    if fault is :closed_output { process.close_output() }
    exit_code = process.wait_for_exit(10s)
    main_host().edit_disk(disk => { disk.failing_calls = [] })
    set_disk_fault(:ok)

    // This one comes too late, which shows that every call has been tried.
    if fault is :disk_call(79) { expect exit_code == 0 }

    for name in ["art.bg", "art.fr"] {
      is_new = read_file(name) != "earlier"
      told = process.stderr()
        .lines()
        .filter(line => line.starts_with(name) and line.ends_with("replaced"))
      if exit_code == 0 {
        expect is_new and told.is_empty()
      } else if is_new {
        expect exit_code == 2 and told.size == 1
      } else {
        expect exit_code == 2 and told.all(line => line.contains("may have been"))
      }
    }
  })
}
