import ./screens { open }

test "the example takes two presses of z, with the keys that README.md gives" {
  var terminal = open(two_blends())
  _ = terminal.press("KmLLLLLLJJjjz")
  expect terminal.design().zigzags.size == 1
  text = terminal.press("z")
  expect terminal.design().zigzags.size == 2
  expect text.contains("out1  40.0%") and text.contains("out2  68.0%")
  expect text.count("on target") == 2
}

test "the example meets both of its targets with wells for tubing" {
  var terminal = open(two_blends())
  expect terminal.press("p1.6\rKmLLLLLLJJjjzz").count("on target") == 2
}
