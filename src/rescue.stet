// The last save. If that fails, the slide goes to a copy, or failing that, to the terminal.
import io
import ./failure { Failure }
import ./saving
import ./slide { Slide }
import ./slide_file

// Writes a copy under the first name that's free, and returns that. The slide's own name isn't
// free, even if its file has been deleted.
fn write_copy(own: Path, text: Str) -> Path {
  var number = 0
  loop {
    number += 1
    path: Path = "rescued-{number}.json"

    // The slide's own path may lead nowhere by now, which mustn't cost it the copy.
    is_own = io.is_within(own, path) catch _ { false }
    if is_own { continue }
    io.save_new(path, text) catch io.Error { reason: :exists, .. } { continue }
    return path
  }
}

// Fails unless the slide ends up in its own file, and then says where it is instead.
pub fn save_or_rescue(path: Path, design: Slide) {
  saving.save_or_check(path, design) catch problem {
    text = slide_file.encode(design)
    rescued = write_copy(path, text) catch e {
      Console.print(text.trim_end())
      fail Failure {
        message: "can't save the slide or a copy, so it's printed above: {problem}; {e}",
      }
    }

    fail Failure { message: "can't save the slide, so it's in {rescued.display()}: {problem}" }
  }
}
