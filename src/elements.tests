// Letters that may be chemical symbols aren't relettered, and others still are.
import ./samples { dealt, is_never_changed, spelled_out }

test "boron and carbon aren't relettered" {
  expect is_never_changed("Na and Mg|K and Ca|Fe and Co|B and C")
}

test "beside any symbols, letters that could be symbols stay as typed and keep their choices" {
  symbols = each("Li", "Og", "Na or K", "Na, Mg, and Al.", "Si & Ge", "neither He nor Ne")

  // The clean copy would put the last two in capitals, where they could be symbols.
  unsure = each("B and C", "C and B", "Both B and C", "C, but not B", "b and c", "(B) or (C)")
  typed: List<Text> = each([symbols, "tin", "iron", "zinc"], ["zinc", symbols, "tin", "iron"])
  versions = dealt("{typed.join("|")}|{unsure}")
  expect versions.all(printed => printed[1..3] == typed[1..3] and printed[4] == unsure)
  expect versions.any(printed => printed[0] != typed[0])
}

test "other letters, and letters beside other words, still follow their choices" {
  (first, named) = each(
    ("Na", "A and C"),
    ("K and Ca", "A and C"),
    ("Na", "B and D"),
    ("Na", "choices B and C"),
    ("NaCl", "B and C"),
    ("Na metal", "B and C"),
    ("Aa and Bb", "B and C"),
    ("NO", "B and C"),
  )
  typed = "{first}|tin|iron|zinc|{named}"
  versions = dealt(typed)
  expect versions.any(printed => printed[4] != named)
  for printed in versions {
    expect spelled_out(printed[4], printed).sorted()
      == spelled_out(named, typed.split('|').map(text => "{text}")).sorted()
  }
}

test "letters that become symbols when a \"none\" is moved keep their meaning, and read back" {
  for printed in dealt("None of the above|Li|Na|Mg|Al|C and D") {
    expect spelled_out(printed[4], printed).sorted() == ["Mg", "Na", "and"]
      and printed[5] == "None of the above"
  }
}
