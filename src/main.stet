// tilepack pack DRAWING --out FILE [--frames FILE] [--palettes N] [--blank-zero]
// tilepack compare DRAWING [--palettes N] [--blank-zero]
// tilepack show BACKGROUND [--frames FILE [--step N]]
//
// This module reads and writes the files. README.md describes the commands.
part proofs/main

import cli
import file_details
import io
import unicode
import unix { FileInfo }
import ./animation
import ./background { Background }
import ./comparison { Outcome, says_it_matches, was_shown }
import ./drawing { Drawing }
import ./frames_spec
import ./handheld { PaletteCount, max_palettes }
import ./legacy { Legacy }
import ./packer
import ./refusals
import ./report
import ./rules
import ./text_spec
import ./tileset

// Nothing is written but by `pack`, whose claims say what it saves.
claim never uses files except [files.read, io.save]
claim never uses io.save except [pack]

// Packs drawings into background files for the handheld.
data Options { command: Command }

type Command =
  // write a background file, or list the squares that don't fit
  | pack(drawing: cli.File, Pack)
  // run both packers, and check their files with the old unpacker
  | compare(drawing: cli.File, Compare)
  // print the pixels that the old unpacker shows for a background file
  | show(background: cli.File, Show)

data Pack {
  out: cli.File,                          // the file to write
  frames: cli.File?,                      // the file to write the animated tiles' frames to
  palettes: PaletteCount = max_palettes,  // use at most N palettes
  blank_zero: Bool,                       // keep tile 0 transparent, so that zeros clear the map
}

data Compare {
  palettes: PaletteCount = max_palettes,  // use at most N palettes
  blank_zero: Bool,                       // keep tile 0 transparent, in the new packer alone
}

data Show {
  frames: cli.File?,  // the frames that were packed with it
  step: Int?,         // show each animated tile's frame N, modulo its count (default: 0)
} where step is none or frames is not none, "--step needs --frames"

Options is cli.Cli { command as "COMMAND" }

Pack is cli.Cli {
  out as "-o --out FILE", frames as "--frames FILE", palettes as "-p --palettes N"
}

Compare is cli.Cli { palettes as "-p --palettes N" }
Show is cli.Cli { frames as "--frames FILE", step as "--step N" }

table Trouble  | exit_code: u8 {
  does_not_fit | 1
  bad_input    | 2
  wrong_file   | 3
}

type Failure { trouble: Trouble, message: Text }

fn bad_input(message: Str) -> Failure { Failure { trouble: :bad_input, message } }

// `replaced` has a line for each file that was replaced before the error.
fn io_failure(error: io.Error, replaced: [Text]) -> Failure {
  bad_input((["{error.unquoted()}"] + replaced).join("\n"))
}

fn read_drawing(source: cli.File) -> Drawing {
  claim if succeeds {
    any io.read(path, _) returned text {
      path == source.path() and text_spec.describes(text, result)
    }
  }

  drawing.parse(io.read(source.path())) catch drawing.BadDrawing(bad) {
    fail bad_input(report.mistake("{source}", bad))
  }
}

fn does_not_fit(source: cli.File, drawing: Drawing, why: packer.DoesNotFit) -> Failure {
  proved require every misfit in why.misfits { misfit.square < drawing.square_count() }

  Failure { trouble: :does_not_fit, message: report.misfits("{source}", drawing, why.misfits) }
}

// The file needn't exist yet, and a link may lead to where it will be.
fn name_one_file(first: Path, second: Path) -> Bool {
  if io.is_same_file(first, second) { return true }
  (one, other) = (file_details.resolve_link(first), file_details.resolve_link(second))
  io.is_within(one, other) and io.is_within(other, one)
}

// Fails as a save would, if the path names a folder or is in one that's missing.
fn check_place(path: Path) {
  if path.name() is none or path.display().ends_with("/") { fail io.error(path, :invalid) }
  if io.stat(path) is some(found) and found.kind is :folder { fail io.error(path, :is_folder) }

  // The limits don't let the folder be looked up by its own name.
  if FileInfo.open_parent(path, :read) is :failed(reason) and reason is :missing | :not_folder {
    fail io.error(path, reason)
  }
}

// Refuses options with which the drawing, its frames or its background would be lost.
fn check_outputs(source: cli.File, drawing: Drawing, options: Pack) {
  claim if succeeds { options.frames is not none or drawing.frames.is_empty() }

  if io.is_same_file(source.path(), options.out.path()) {
    fail bad_input("{source}: --out would overwrite the drawing")
  }

  if options.frames is some(frames) {
    if io.is_same_file(source.path(), frames.path()) {
      fail bad_input("{source}: --frames would overwrite the drawing")
    }

    if name_one_file(options.out.path(), frames.path()) {
      fail bad_input("{source}: --frames and --out name the same file")
    }
  } else if not drawing.frames.is_empty() {
    fail bad_input("{source}: it has frames, so --frames has to name a file for them")
  }

  // The background is saved last, so its own save would find this out too late.
  check_place(options.out.path())
}

// Refuses a file in which the old unpacker doesn't see the drawing.
fn check_file(source: cli.File, drawing: Drawing, file: [u8]) {
  outcome = comparison.inspect(drawing, file)
  if outcome.is_wrong() {
    message =
      "{source}: nothing was written, since the packed file {outcome.verdict()}. This is a bug"
    fail Failure { trouble: :wrong_file, message }
  }
}

// Adds a line to `replaced` unless the file was left alone. A save can fail once the new file is in
// place, as when its folder can't be synced.
fn save(path: Path, contents: [u8], role: Str, edit replaced: List<Text>) {
  earlier = io.stat(path) catch e { fail io_failure(e, replaced) }
  io.save(path, contents) catch e {
    is_as_it_was = (io.stat(path) == earlier) catch _ { false }
    if not is_as_it_was {
      replaced.push("{path}: the {role} file may have been replaced")
    }

    fail io_failure(e, replaced)
  }

  replaced.push("{path}: the {role} file was replaced")
}

// Returns a line for each file that it replaced, which any later failure has to report.
fn save_files(options: Pack, drawing: Drawing, background: Background, file: [u8]) -> List<Text> {
  proved require tileset.is_faithful(background, drawing) and file == background.encode()

  var replaced = List<Text>()

  // The frames are saved first, since only they have a checksum to show if the other save failed.
  if options.frames is some(frames) {
    save(frames.path(), animation.file_for(background, drawing, file), "frames", edit replaced)
  }

  save(options.out.path(), file, "background", edit replaced)
  replaced
}

type SummaryPlace = stdout | stderr | nowhere

fn standard_output() -> Path { "/dev/stdout" }

fn standard_error() -> Path { "/dev/stderr" }

fn leads_to_a_file(stream: Path, options: Pack) -> Bool {
  claim if succeeds and not result { leads_to_neither_file(stream, options) }

  if io.is_same_file(options.out.path(), stream) { return true }
  frames = options.frames else return false
  io.is_same_file(frames.path(), stream)
}

// The summary goes to the first stream that can't put it in the background or the frames.
fn place_for_summary(options: Pack) -> SummaryPlace {
  if not leads_to_a_file(standard_output(), options) { return :stdout }
  if not leads_to_a_file(standard_error(), options) { return :stderr }
  :nowhere
}

fn print_summary(summary: Str, place: SummaryPlace) {
  match place {
    :stdout => io.write_stdout(summary)
    :stderr => io.print_error(summary.trim_end())
    :nowhere => {}
  }
}

fn pack(source: cli.File, options: Pack) {
  // It only saves a background that keeps the rules for what the drawing's text says, and that the
  // old unpacker has shown too, or else the frames for one. Each goes only where it was told to.
  claim before io.save(path, saved) {
    any read_drawing(from) returned art {
      from == source
        and any Legacy.unpack(file) returned shown {
          is_background_for(file, art, options)
            and shown.pixels == art.pixels
            and ((path == options.out.path() and saved == file)
              or are_frames_for(file, art, options, path, saved))
        }
    }
  }

  // It only succeeds once it has saved the background, and the frames if there are any or they were
  // asked for.
  claim if succeeds {
    any read_drawing(_) returned art {
      any io.save(out, file) returned _ {
        out == options.out.path()
          and is_background_for(file, art, options)
          and ((options.frames is none and art.frames.is_empty())
            or any io.save(path, saved) returned _ {
              are_frames_for(file, art, options, path, saved)
            })
      }
    }
  }

  // Nothing that it prints can end up in either file.
  claim never uses Stdout except [io.write_stdout]
  claim never uses Stderr except [io.print_error]
  claim before io.write_stdout(_) { leads_to_neither_file(standard_output(), options) }
  claim before io.print_error(_) { leads_to_neither_file(standard_error(), options) }

  // If it says that the drawing doesn't fit, it has ground to, and has left the files alone.
  claim if fails Failure { trouble: :does_not_fit, .. } {
    io.save never called and any read_drawing(_) returned art {
      not refusals.has_to_pack(art, options.palettes, options.blank_zero)
    }
  }

  drawing = read_drawing(source)
  check_outputs(source, drawing, options)
  background = packer.pack(drawing, options.palettes, options.blank_zero) catch e {
    fail does_not_fit(source, drawing, e)
  }

  file = packer.file_for(background, drawing)
  check_file(source, drawing, file)

  // This is asked before the saves, which put other files under those names.
  place = place_for_summary(options)
  replaced = save_files(options, drawing, background, file)
  print_summary(report.summary(drawing, background, file.size), place) catch e {
    fail io_failure(e, replaced)
  }
}

// It's no failure if the old packer gives up, since the new one is meant to fit more.
fn compare(source: cli.File, options: Compare) {
  // A packer's row only says "matches the drawing" if the old unpacker showed that from its file.
  claim before unicode.format_table(rows, _) {
    rows.size == 3
      and rows[1].first() == "old"
      and rows[2].first() == "new"
      and any read_drawing(from) returned art {
        from == source
          and (old_file_was_shown(art) or not says_it_matches(rows[1]))
          and (new_file_was_shown(art) or not says_it_matches(rows[2]))
      }
  }

  // That table is all that it prints.
  claim before io.write_stdout(printed) {
    any unicode.format_table returned table_text { printed == table_text }
  }

  claim never uses Stdout except [io.write_stdout]

  // It only exits with 0 if each file that was made matches.
  claim if succeeds {
    any read_drawing(_) returned art {
      new_file_was_shown(art) and (old_file_was_shown(art) or Legacy.pack failed _)
    }
  }

  drawing = read_drawing(source)
  old_outcome = comparison.inspect(drawing, legacy.pack(drawing, options.palettes)) catch e {
    Outcome.stopped(drawing.name_of(e.square), e.reason)
  }

  background = packer.pack(drawing, options.palettes, options.blank_zero) catch e {
    io.write_stdout(comparison.side_by_side(old_outcome, :does_not_fit))
    fail does_not_fit(source, drawing, e)
  }

  new_outcome = comparison.inspect(drawing, packer.file_for(background, drawing))
  io.write_stdout(comparison.side_by_side(old_outcome, new_outcome))
  if old_outcome.is_wrong() or new_outcome.is_wrong() {
    fail Failure { trouble: :wrong_file, message: "{source}: a packer's file isn't the drawing" }
  }
}

fn unpack(source: cli.File, file: [u8]) -> legacy.Unpacked {
  Legacy.unpack(file) catch e { fail bad_input("{source}: {e.reason}") }
}

fn show(source: cli.File, options: Show) {
  // It only prints what the old unpacker made of that.
  claim never uses Stdout except [io.write_stdout]
  claim before io.write_stdout(printed) {
    any Legacy.unpack(played) returned shown {
      is_asked_for(played, source, options)
        and any report.picture(pictured) returned text { pictured == shown and printed == text }
    }
  }

  file = io.read(source.path())
  var shown = unpack(source, file)
  if options.frames is some(named) {
    frames = io.read(named.path())
    played = animation.play(file, frames, options.step else 0) catch e {
      fail bad_input("{named}: {e.message()}")
    }

    shown = unpack(source, played)
  }

  io.write_stdout(report.picture(shown))
}

fn run(command: Command) {
  match command {
    :pack(source, options) => pack(source, options)
    :compare(source, options) => compare(source, options)
    :show(source, options) => show(source, options)
  }
}

fn main() -> u8 {
  options = cli.read<Options>("tilepack") catch e { return cli.report(e) }
  run(options.command) catch e {
    failure = match e {
      Failure(own) => own
      io.Error(error) => io_failure(error, replaced: [])
    }

    io.print_error(failure.message)
    return failure.trouble.exit_code
  }

  0
}
