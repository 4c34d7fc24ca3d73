// tilepack pack DRAWING --out FILE
//
// This module reads and writes the files. README.md describes the commands.
import cli
import io
import ./drawing { Drawing }
import ./handheld { PaletteCount, max_palettes }
import ./legacy { Legacy }
import ./packer
import ./report

// Packs drawings into background files for the handheld.
data Options { command: Command }

type Command =
  | pack(drawing: cli.File, Pack)  // write a background file, or list the squares that don't fit

data Pack {
  out: cli.File,                          // the file to write
  palettes: PaletteCount = max_palettes,  // use at most N palettes
}

Options is cli.Cli { command as "COMMAND" }
Pack is cli.Cli { out as "-o --out FILE", palettes as "-p --palettes N" }

table Trouble  | exit_code: u8 {
  does_not_fit | 1
  bad_input    | 2
}

type Failure { trouble: Trouble, message: Text }

fn read_drawing(source: cli.File) -> Drawing {
  drawing.parse(io.read(source.path())) catch drawing.BadDrawing(bad) {
    fail Failure { trouble: :bad_input, message: report.mistake("{source}", bad) }
  }
}

fn does_not_fit(source: cli.File, drawing: Drawing, why: packer.DoesNotFit) -> Failure {
  Failure { trouble: :does_not_fit, message: report.misfits("{source}", drawing, why.misfits) }
}

fn pack(source: cli.File, options: Pack) {
  drawing = read_drawing(source)
  if io.is_same_file(source.path(), options.out.path()) {
    fail Failure { trouble: :bad_input, message: "{source}: --out would overwrite the drawing" }
  }

  background = packer.pack(drawing, options.palettes) catch e {
    fail does_not_fit(source, drawing, e)
  }

  file = background.encode()
  unpacked = Legacy.unpack(file) catch e { panic("the old unpacker refused our file: {e.reason}") }
  if not unpacked.matches(drawing) { panic("our file doesn't unpack to the drawing") }

  io.save(options.out.path(), file)
  io.write_stdout(report.summary(drawing, background, file.size))
}

fn run(command: Command) {
  match command {
    :pack(source, options) => pack(source, options)
  }
}

fn main() -> u8 {
  options = cli.read<Options>("tilepack") catch e { return cli.report(e) }
  run(options.command) catch e {
    failure = match e {
      Failure(own) => own
      io.Error(error) => Failure { trouble: :bad_input, message: "{error.unquoted()}" }
    }

    io.print_error(failure.message)
    return failure.trouble.exit_code
  }

  0
}
