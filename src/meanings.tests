// A choice means on every version, and in the clean copy, what it meant in the bank.
import ./samples { dealt, listed, read_checked }

test "an answer's own words aren't relettered" {
  last = each(
    "the response a plant makes to light",
    "A.C.",
    "C and B₁₂",
    "In the secondary response, B cells make antibodies sooner.",
  )
  found = read_checked("1. Which?\na. heat\nb. light\nc. sound\n*d. {last}")
  expect listed(found) == ["heat", "light", "sound", "*{last}"] and found.warnings.is_empty()
}

const metals: List<Text> = ["tin", "iron", "zinc", "lead"]

// Whether it's always printed as typed, and the choices that `letters` might name never move.
fn is_left_alone(last: Str, letters: Str) -> Bool {
  dealt("{metals.join("|")}|{last}").all(printed => {
    printed[4] == last and letters.bytes.all(name => printed[name - 'A'] == metals[name - 'A'])
  })
}

test "a letter that may belong to the words after it is left alone, and so is its choice" {
  noun = each("response", "answer", "choice", "option")
  lead = each("the {noun}", "{noun}s", "In the secondary {noun},", "It is the only {noun}.")
  (rest, letters) = each(
    ("a plant makes", "A"),
    ("a correct guess brings", "A"),
    ("a 5 year old gives", "A"),
    ("a (green) plant makes", "A"),
    ("B cells make", "B"),
    ("B-cells make", "B"),
    ("C. elegans makes", "C"),
  )
  typed = "{lead} {rest}"
  expect is_left_alone(each(typed, typed.upper_ascii().replace(". E", ". e")), letters)
}

test "so is one after a word for a choice that's plainly meant otherwise" {
  (last, letters) = each(
    ("answer a question with data", "A"),
    ("Answer A Question", "A"),
    ("the immune response B and C cells make", "BC"),
    ("In the secondary response B is made sooner", "B"),
    ("After the response, B is used up", "B"),
    ("choice A, but not the response B cells make", "AB"),
  )
  expect is_left_alone(last, letters)
}

test "and so is one that's part of an abbreviation or a symbol" {
  list = each("C and @", "Both @ and C", "C, but not @", "choice @", "choices C or @")
  symbol = each("B₁₂", "B²", "B+", "B-", "B⁻", "B′", "B'", "¹⁰B", "-B", "√b", "b\u{20d7}")
  short = each("B.C.", "b.c.", "C. B.", "B.C. only", "both B.C. and A.D.", "b(c)")
  expect is_left_alone(list.replace("@", symbol), "B") and is_left_alone(short, "BC")
}

test "a letter that surely names a choice still follows it" {
  wording = each(
    "Choice @ is right",
    "Choice @ explains it best",
    "Answer @ explains it best",
    "Response @ is right",
    "the answer @ is right",
    "repeat option @, but stir it",
    "as in choice @ (heated)",
    "Same as answer @. Then stir it.",
    "choice @ only",
  )
  versions = dealt("{metals.join("|")}|{wording.replace("@", each("B", "b", "(b)"))}")
  expect versions.any(printed => printed[1] != "iron")
  for printed in versions {
    place = printed.find("iron") else panic("no choice is lost")
    expect printed[4] == wording.replace("@", "ABCD"[place..place + 1])
  }
}

test "two orders of the same choices stay different" {
  found = read_checked("1. Order:\na. organ\nb. cell\nc. tissue\n*d. B, C, A\ne. A, C, B")
  expect listed(found) == ["organ", "cell", "tissue", "*B, C, A", "A, C, B"]
}

test "they stay so when a \"none\" is moved, while \"both c and a\" isn't an order" {
  typed = "a. steam\nb. none of the above\nc. ice\nd. water\ne. A, D, C\n*f. C, D, A"
  expect listed(read_checked("1. Order:\n{typed}"))
    == ["steam", "ice", "water", "A, C, B", "*B, C, A", "none of the above"]
  expect listed(read_checked("1. Metals?\na. iron\nb. neon\nc. zinc\n*d. both c and a"))
    == ["iron", "neon", "zinc", "*both A and C"]
}
