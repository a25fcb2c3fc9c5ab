fn unwrap(typed: Str) -> Text {
  unwrapped(lines.read_all(typed.lines().map(line => "{line}")))
}

test "wrapped lines are joined, and paragraphs are kept" {
  expect unwrap("\nA seed is\n   planted.  It\ngrows.\n\n\nWhy?\n")
    == "A seed is planted. It grows.\n\nWhy?"
  expect unwrap("A student warms a flask of salt water to\n100. Then it boils.")
    == "A student warms a flask of salt water to 100. Then it boils."
  expect unwrap("a red-\neyed fly") == "a red-eyed fly"
}

test "list items keep their own lines" {
  expect unwrap("Steps:\n  I. heat the\n     flask\n  II. cool\nWhich is first?")
    == "Steps:\nI. heat the flask\nII. cool\nWhich is first?"
  expect unwrap("Steps:\n1.      heat\n2.      cool") == "Steps:\n1. heat\n2. cool"
}

test "a table keeps its columns" {
  expect unwrap(
    "Results:\n        Wet   Dry\n  ---------------\n  zinc  12    10\n  copper 140 99\nWhy?"
  ) == "Results:\n      Wet   Dry\n---------------\nzinc  12    10\ncopper 140 99\nWhy?"
}

test "a verbatim line is never joined" {
  expect unwrap("Steps:\n\\ heat  it\nand wait") == "Steps:\nheat  it\nand wait"
}
