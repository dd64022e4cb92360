// Writes the drawing to its file, for `e`.
import io
import ./app { Message }
import ./export
import ./reach
import ./version { Version }

// Returns what to tell the user. `own` is the slide's own file, which can be recognized under
// another name, such as a link's, only if it exists.
pub fn write(path: Path, own: Path, version: Version) -> Message {
  if io.is_within(path, own) or io.is_same_file(path, own) {
    return :warning("Not exported, since that would overwrite the slide.")
  }

  io.save(path, export.svg(version))
  if reach.first_overreaching_well(version.design) is some(well) {
    return :warning("Exported, but the well at {well.x},{well.y} reaches another channel or well.")
  }

  :notice("Exported to {path.display()}.")
}
