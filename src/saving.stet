// Opens and saves the slide's own file, and never overwrites what another program has put there.
import file_changes { Snapshot }
import io
import json
import system
import ./failure { Failure }
import ./slide { Refusal, Slide }
import ./slide_file

// Unless another program has touched the file, it has one of these contents, where none stands for
// no file. There are two after a save that was stopped, and then no slide counts as saved.
pub type SaveRecord { contents: List<List<u8>?>, saved: Slide? }

// A panic puts the screen's state back, but not the file, so this has to be kept apart from it.
pub shared port Saves = SaveRecord {
  is_saved,
  expects,
  may_have_no_file,
  begin,
  will_write,
  finish,
}

fn SaveRecord.is_saved(self, design: Slide) -> Bool { @saved == design }

fn SaveRecord.expects(self, found: Snapshot) -> Bool { @contents.has(found.bytes) }

fn SaveRecord.may_have_no_file(self) -> Bool { @contents.has(none) }

// These are the three stages of a save, which may be stopped after any of them.
fn SaveRecord.begin(edit self) { @saved = none }

fn SaveRecord.will_write(edit self, found: Snapshot, bytes: [u8]) {
  @contents = [found.bytes, copy bytes]
}

fn SaveRecord.finish(edit self, design: Slide, bytes: [u8]) {
  @contents = [copy bytes]
  @saved = design
}

// Returns the slide in the file, if there is one, and the record that `Saves` has to start from.
// With no file, a bare slide counts as saved, so that opening one and quitting leaves no file.
pub fn open(path: Path) -> (Slide?, SaveRecord) {
  on_disk = file_changes.snapshot(path) catch e {
    fail Failure { message: "can't read the slide: {e}" }
  }

  found: Slide? = if on_disk.bytes is some(bytes) { parse(bytes) } else { none }
  (found, SaveRecord { contents: [on_disk.bytes], saved: found else Slide() })
}

fn parse(bytes: [u8]) -> Slide {
  slide_file.decode(bytes) catch e {
    reason: LogLine = match e {
      json.Error(problem) => "{problem}"
      Refusal(refusal) => "{system.unquoted_line(refusal.message)}"
    }

    fail Failure { message: "that file doesn't hold a valid slide: {reason}" }
  }
}

// Fails if another program has changed, made or deleted the file.
fn read_untouched(path: Path) -> Snapshot {
  // Reading a pipe or a device might never end.
  if io.stat(path) is some(stat) and stat.kind is not :file { fail io.error(path, :changed) }
  found = file_changes.snapshot(path)
  if not Saves.expects(found) { fail io.error(path, :changed) }
  found
}

// Writes the file, even if the slide hasn't changed.
pub fn save(path: Path, design: Slide) {
  Saves.begin()
  found = read_untouched(path)
  bytes = slide_file.encode(design).into_bytes()
  Saves.will_write(found, bytes)
  found.replace_if_unchanged(path, bytes)
  Saves.finish(design, bytes)
}

pub fn save_changes(path: Path, design: Slide) {
  if not Saves.is_saved(design) { save(path, design) }
}

// Like `save_changes`, but with nothing to save it still fails if the file has been touched.
pub fn save_or_check(path: Path, design: Slide) {
  if Saves.is_saved(design) { _ = read_untouched(path) } else { save(path, design) }
}
