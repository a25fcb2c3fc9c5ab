// However a file is numbered, no question vanishes into another without a word.
import ./samples { read_checked, stems }

const no_choices = "is set aside: it doesn't have two or more lettered choices"

test "a written-answer question below the choices is set aside, whatever its number" {
  (prefix, number) = each(("3.", 3), ("1.", 1), ("2)", 2), ("40.", 40))
  ending = each("*a. iron\nb. tin", "a. iron\nb. tin*", "*a. iron\nb. tin\nAnswer: A")
  below = each("", "\n{number + 1}. Which?\n*a. x\nb. y", "\n2. Which?\n*a. x\nb. y")
  found = read_checked("1. Which rusts?\n{ending}\n{prefix} Explain why ice floats.{below}")

  first = found.groups[0].questions[0]
  expect first.choices.map(choice => choice.wording()) == ["iron", "tin"] and first.notes.is_empty()
  expect stems(found)[1..] == if below.is_empty() { [] } else { ["Which?"] }
  expect found.warnings == ["file1:{ending.count("\n") + 3}: question {number} {no_choices}"]
  expect found.flawed == 1 and found.comments.has("// {prefix} Explain why ice floats.")
}

test "a wrapped line or a list below the choices stays in its question" {
  rest = each(
    "tin with a pH of\n7. It's neutral",
    "tin with a pH near\n7.",
    "tin with a pH near\n   7. It's neutral",
    "tin, made in two steps:\n1. mix\n2. heat",
    "tin\nExplanation: It takes two steps.\n1. Mix.\n2. Heat.",
  )
  found = read_checked("4. Which rusts?\n*a. iron\nb. {rest}\n5. Which?\n*a. x\nb. y")
  expect stems(found) == ["Which rusts?", "Which?"] and found.flawed == 0
}
