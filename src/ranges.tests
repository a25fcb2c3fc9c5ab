// A range of letters, closed or open, is printed as typed and still has the same choices in it.
import ./samples { dealt, is_never_changed }

const metals: List<Text> = ["tin", "iron", "zinc", "lead", "gold"]

test "\"A...C\" still has B in it" {
  expect dealt("tin|iron|zinc|lead|A...C")
    .all(printed => printed[1] == "iron" and printed[4] == "A...C")
}

test "a choice that names others in loose words is printed as typed, and so are they" {
  link = each("-", "‑", " − ", "—", "--", "...", " … ", " until ", " through ")
  (last, named) = each(
    ("A{link}C", "ABC"),
    ("C{link}A", "ABC"),
    ("anything between A and C", "ABC"),
    ("choice A through choice C", "ABC"),
    ("A applies", "A"),
    ("same as a above", "A"),
    ("A correct", "A"),
  )
  for printed in dealt("{metals.join("|")}|{last}") {
    expect printed.has(last)
    for name in named.bytes { expect printed[name - 'A'] == metals[name - 'A'] }
  }
}

test "\"B and up\" and \"B onward\" keep their meaning" {
  expect is_never_changed("neon|zinc|iron|{each("choices B and up", "B onward")}")
}

test "a range that's open at one end is printed as typed, among choices that never move" {
  letter = each("A", "a", "B", "(c)", "choice A", "answer b")
  range = each("@ and up", "@ onward", "@ onwards", "after @", "Before @").replace("@", letter)
  wording = each("@", "all of those @", "@ are metals", "any choice but @").replace("@", range)
  expect is_never_changed(each("tin|iron|zinc|lead|{wording}", "tin|iron|zinc|{wording}|lead|gold"))
}

test "the same words about science don't stop the shuffle" {
  other = each("after a storm", "Before a meal", "5 V and up", "10 °C and up", "from 1950 onward")
  expect Set.of(dealt("{other}|tin|iron").map(printed => printed[0])).size == 3
}
