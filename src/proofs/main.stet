// The terms that the commands' claims are worded in.
part of main

spec fn was_found_apart(path: Path, stream: Path) -> Bool {
  any io.is_same_file(first, second) returned false { first == path and second == stream }
}

spec fn leads_to_neither_file(stream: Path, options: Pack) -> Bool {
  was_found_apart(options.out.path(), stream)
    and if options.frames is some(frames) { was_found_apart(frames.path(), stream) }
}

spec fn are_frames_for(file: [u8], art: Drawing, options: Pack, path: Path, saved: [u8]) -> Bool {
  options.frames is some(frames)
    and path == frames.path()
    and rules.plays_every_step(saved, file, art)
    and if options.blank_zero { rules.zeros_show_nothing_at_any_step(saved, file) }
}

spec fn is_background_for(file: [u8], art: Drawing, options: Pack) -> Bool {
  rules.all_hold(file, art, options.palettes)
    and if options.blank_zero { rules.keeps_zero_blank(file, art) }
}

spec fn old_file_was_shown(drawing: Drawing) -> Bool {
  any Legacy.pack returned file { was_shown(file, drawing) }
}

spec fn new_file_was_shown(drawing: Drawing) -> Bool {
  any packer.file_for returned file { was_shown(file, drawing) }
}

// These are the background's bytes, with the frames for the step in place if there's a frames file.
spec fn is_asked_for(played: [u8], source: cli.File, options: Show) -> Bool {
  any io.read(path, _) returned file {
    path == source.path()
      and if options.frames is some(named) {
        any io.read(other_path, _) returned frames {
          other_path == named.path()
            and frames_spec.belong_to(frames, file)
            and frames_spec.is_at_step(played, file, frames, options.step else 0)
        }
      } else {
        played == file
      }
  }
}
