import ./fixtures { Stroke, long_tee, scribble, tee, uneven_tee }
import ./screens { open }
import ./slide { Slide }

test "v goes through the figures that label the channels" {
  var terminal = open(tee(), (100, 40))
  expect terminal.press("").count("50.0%") == 2  // The other is in the outlet's summary.
  expect terminal.press("v").contains("102.090")
  expect terminal.press("v").contains("0.24 s")
  expect terminal.press("vv").count("50.0%") == 1
}

test "v has a view of the spreads, but only while there's a diffusivity" {
  var terminal = open(long_tee(), (200, 60))
  text = terminal.press("vvvv")
  expect text.contains("spreads at far ends") and text.count("±0.0") == 2
  expect text.lines()[25].char_list()[170..].has('±') and text.lines()[25].contains("±25.4")
  hidden = terminal.press("dnone\r")
  expect not hidden.contains("±") and not hidden.contains("spread") and hidden.contains("blends")
  expect not terminal.press("t").contains("Spread") and terminal.press("tu") == text
  expect terminal.press("rvvvv").contains("no labels")
}

test "each channel is labeled with its own figure" {
  // The sample's arm is on row 10, and the outlet's on row 22.
  var terminal = open(uneven_tee(), (100, 40))
  for (key, sample, mixed) in [
    ("", "100.0%", "25.0%"),
    ("v", "35.732", "142.926"),
    ("v", "2.52 s", "0.63 s"),
  ] {
    lines = terminal.press(key).lines().map(line => Text(line))
    expect lines[10..13].any(line => line.contains(sample))
    expect lines[19..25].any(line => line.contains(mixed))
  }
}

test "a width's label gives the range, if the channel has several" {
  var terminal = open(Slide())
  text = terminal.press(" LLw250\rLL Jw30\r HH vvv")
  expect text.lines()[2..5].any(line => line.contains("100–250"))
  expect text.lines()[7..10].any(line => line.contains("30"))
}

test "a label never hides a channel or a well" (strokes: List<Stroke>) {
  var terminal = open(scribble(strokes, scale: 2))
  labeled = terminal.press("").lines().map(line => line.char_list())
  for row, line in terminal.press("vvvv").lines() {
    if row == 0 { continue }  // The title names the figure.
    for column, glyph in line.char_list() {
      expect glyph is ' ' | '·' or labeled[row][column] == glyph
    }
  }
}
