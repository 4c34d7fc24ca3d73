// tilepack pack DRAWING --out FILE
// tilepack compare DRAWING
//
// This module reads and writes the files. README.md describes the commands.
import cli
import io
import unicode
import ./comparison { Outcome, says_it_matches, was_shown }
import ./drawing { Drawing }
import ./handheld { PaletteCount, max_palettes }
import ./legacy { Legacy }
import ./packer
import ./refusals
import ./report
import ./rules
import ./text_spec

// Nothing is written but by `pack`, whose claims say what it saves.
claim never uses files except [files.read, io.save]
claim never uses io.save except [pack]

// Packs drawings into background files for the handheld.
data Options { command: Command }

type Command =
  // write a background file, or list the squares that don't fit
  | pack(drawing: cli.File, Pack)
  // run both packers, and check their files with the old unpacker
  | compare(drawing: cli.File, Compare)

data Pack {
  out: cli.File,                          // the file to write
  palettes: PaletteCount = max_palettes,  // use at most N palettes
}

data Compare {
  palettes: PaletteCount = max_palettes,  // use at most N palettes
}

Options is cli.Cli { command as "COMMAND" }
Pack is cli.Cli { out as "-o --out FILE", palettes as "-p --palettes N" }
Compare is cli.Cli { palettes as "-p --palettes N" }

table Trouble  | exit_code: u8 {
  does_not_fit | 1
  bad_input    | 2
  wrong_file   | 3
}

type Failure { trouble: Trouble, message: Text }

fn read_drawing(source: cli.File) -> Drawing {
  claim if succeeds {
    any io.read(path, _) returned text {
      path == source.path() and text_spec.describes(text, result)
    }
  }

  drawing.parse(io.read(source.path())) catch drawing.BadDrawing(bad) {
    fail Failure { trouble: :bad_input, message: report.mistake("{source}", bad) }
  }
}

fn does_not_fit(source: cli.File, drawing: Drawing, why: packer.DoesNotFit) -> Failure {
  proved require every misfit in why.misfits { misfit.square < drawing.square_count() }

  Failure { trouble: :does_not_fit, message: report.misfits("{source}", drawing, why.misfits) }
}

fn standard_output() -> Path { "/dev/stdout" }

fn pack(source: cli.File, options: Pack) {
  // It only saves a file that keeps the rules for what the drawing's text says.
  claim before io.save(_, saved) {
    any read_drawing(from) returned art {
      from == source and rules.all_hold(saved, art, options.palettes)
    }
  }

  // The old unpacker has shown that drawing too.
  claim before io.save(_, saved) {
    any read_drawing(_) returned art {
      any Legacy.unpack(checked) returned shown { checked == saved and shown.pixels == art.pixels }
    }
  }

  // It only succeeds once it has saved, and saves only where it was told to.
  claim if succeeds { io.save returned _ }
  claim before io.save(path, _) { path == options.out.path() }

  // Nothing that it prints can end up in the file.
  claim never uses Stdout except [io.write_stdout]
  claim before io.write_stdout(_) {
    any io.is_same_file(first, second) returned false {
      first == options.out.path() and second == standard_output()
    }
  }

  // If it says that the drawing doesn't fit, it has ground to, and has left the file alone.
  claim if fails Failure { trouble: :does_not_fit, .. } {
    io.save never called
      and any read_drawing(_) returned art { not refusals.has_to_pack(art, options.palettes) }
  }

  drawing = read_drawing(source)
  if io.is_same_file(source.path(), options.out.path()) {
    fail Failure { trouble: :bad_input, message: "{source}: --out would overwrite the drawing" }
  }

  background = packer.pack(drawing, options.palettes) catch e {
    fail does_not_fit(source, drawing, e)
  }

  file = packer.file_for(background, drawing)
  outcome = comparison.inspect(drawing, file)
  if outcome.is_wrong() {
    message =
      "{source}: nothing was written, since the packed file {outcome.verdict()}. This is a bug"
    fail Failure { trouble: :wrong_file, message }
  }

  is_streamed = io.is_same_file(options.out.path(), standard_output())
  io.save(options.out.path(), file)
  summary = report.summary(drawing, background, file.size)
  if is_streamed { io.print_error(summary.trim_end()) } else { io.write_stdout(summary) }
}

spec fn old_file_was_shown(drawing: Drawing) -> Bool {
  any Legacy.pack returned file { was_shown(file, drawing) }
}

spec fn new_file_was_shown(drawing: Drawing) -> Bool {
  any packer.file_for returned file { was_shown(file, drawing) }
}

// It's no failure if the old packer gives up, since the new one is meant to fit more.
fn compare(source: cli.File, options: Compare) {
  // A packer's row only says "matches the drawing" if the old unpacker showed that from its file.
  claim before unicode.format_table(rows, _) {
    rows.size == 3
      and rows[1].first() == "old"
      and rows[2].first() == "new"
      and any read_drawing(from) returned art {
        from == source
          and (old_file_was_shown(art) or not says_it_matches(rows[1]))
          and (new_file_was_shown(art) or not says_it_matches(rows[2]))
      }
  }

  // That table is all that it prints.
  claim before io.write_stdout(printed) {
    any unicode.format_table returned table_text { printed == table_text }
  }

  claim never uses Stdout except [io.write_stdout]

  // It only exits with 0 if each file that was made matches.
  claim if succeeds {
    any read_drawing(_) returned art {
      new_file_was_shown(art) and (old_file_was_shown(art) or Legacy.pack failed _)
    }
  }

  drawing = read_drawing(source)
  old_outcome = comparison.inspect(drawing, legacy.pack(drawing, options.palettes)) catch e {
    Outcome.stopped(drawing.name_of(e.square), e.reason)
  }

  background = packer.pack(drawing, options.palettes) catch e {
    io.write_stdout(comparison.side_by_side(old_outcome, :does_not_fit))
    fail does_not_fit(source, drawing, e)
  }

  new_outcome = comparison.inspect(drawing, packer.file_for(background, drawing))
  io.write_stdout(comparison.side_by_side(old_outcome, new_outcome))
  if old_outcome.is_wrong() or new_outcome.is_wrong() {
    fail Failure { trouble: :wrong_file, message: "{source}: a packer's file isn't the drawing" }
  }
}

fn run(command: Command) {
  match command {
    :pack(source, options) => pack(source, options)
    :compare(source, options) => compare(source, options)
  }
}

fn main() -> u8 {
  options = cli.read<Options>("tilepack") catch e { return cli.report(e) }
  run(options.command) catch e {
    failure = match e {
      Failure(own) => own
      io.Error(error) => Failure { trouble: :bad_input, message: "{error.unquoted()}" }
    }

    io.print_error(failure.message)
    return failure.trouble.exit_code
  }

  0
}
