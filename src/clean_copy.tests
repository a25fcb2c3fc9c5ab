import ./samples { bank_of, biology, chemistry, read_checked }

test "the clean copy has one style" {
  typed = """
    # Ice
    Passage: Ice is
    warmed.

    Q7) Order:
    1. melt
    2. boil
    (a) up    (b) down    (c) both (b) and (a)*
    Note: hard
    END
    Q9) Explain.
    """
  expected = """
    Topic: Ice

    Use the following to answer question 1.

    Ice is warmed.

    1. Order:
       \\ 1. melt
       \\ 2. boil
       A. up
       B. down
      *C. both A and B
       Note: hard

    End of passage

    //
    // file1:11: question 9 is set aside: it doesn't have two or more lettered choices
    // Q9) Explain.

    """
  expect write(bank_of([typed])) == expected
}

test "the clean copy reads back as the same bank" {
  _ = read_checked(each(biology, chemistry, "", "1.\n    A    B\n  1    2\nWhy?\n*a. x\nb. y"))
}

// Each line is lost, doubled or left without its indent, in turn.
test "so does that of a bank with a slip in it" {
  var typed = each(biology, chemistry).lines().map(line => "{line}")
  at = each(0..typed.size)
  match each(0..3) {
    0 => _ = typed.remove(at)
    1 => typed.insert(at, typed[at])
    else => typed[at] = "{typed[at].trim()}"
  }

  _ = read_checked(typed.join("\n"))
}

// These are meant to confuse the reader, in any order.
const odd_lines: List<Text> = [
  "",
  "",
  "1. Why?",
  "2) How does the water in the flask get to",
  "3.",
  "a. x",
  "*b. y",
  "c. z *",
  "A. None of the above",
  "d. Both a and b",
  "(a) p  (b) q*",
  "  1. mix",
  "E. coli",
  "Answer: a",
  "Topic: Ice",
  "END",
  "Passage: Ice melts.",
  "Questions 1-2 refer to ice.",
  "Note: hard",
  "-----",
  "tin    12",
  "and so on",
  "Some text.",
  "// mine",
  "\\ a. kept",
  "For #2-3, 3 beans are planted.",
  "1. Use this for questions 1-2.",
  "Use the same data for the following questions.",
  "Use this for questions 1-2.",
  "Use the same data.",
  "Use the same experiment for questions 2-3.",
  "2. In this experiment, why?",
  "1. Beans grow in the dark, so use this for",
  "questions 2-3.",
  "Questions 2-3 refer to the reaction above.",
  "____",
  "c none",
  "Chapter 3",
  "3. Which?\n*a. Na\nb. Mg\nc. Al\nd. b and c",
  "Liquid\tMass",
  "\tvinegar\t\t10 g",
  "\\ oil\t5 g",
  "Day  Height",
  "a. x\t* b. y",
  "c. oval\tgreen",
  "Use the circuit for questions 1-2.",
  "3. Order:\na. tin\nb. None of the above\nc. iron\n*d. C, A\ne. A, C",
  "d. the response a plant makes",
  "d. choices 1 and 2",
  "1. What?\n*a. x\nb. y",
  "2. Who?\na. x\nb. y*\nc. all of the above",
]

test "and that of any jumble of lines" (picks: List<u8>) {
  _ = read_checked(picks.map(pick => odd_lines[Int(pick) % odd_lines.size]).join("\n"))
}

test "and that of a bank with any byte changed" (position: u16, byte: u8) {
  var bytes = copy (biology + chemistry).bytes
  bytes[Int(position) % bytes.size] = max(byte, 1)  // A file with a zero in it is refused.
  _ = read_checked(bytes.utf8_lossy())
}

test "a note that mentions questions stays a note" {
  _ = read_checked("1. Why?\n*a. x\nb. y\nNote = hard,\nlike the next\nquestion")
}

test "a number after a passage's new numbers isn't taken for one of them" {
  _ = read_checked("For #6-7, 3 beans are planted.\n6. Why?\n*a. x\nb. y\n7. How?\n*a. x\nb. y")
}

test "a passage reads back the same, whatever follows its numbers" {
  heading = each("For #26-27", "Questions 26-27", "For the next two questions")
  link = each(", ", " - ", " and ", " & ", ": ")
  second = each("*a. x\nb. y", "a. x\nb. y")  // With no answer, only one question is left.
  questions = "26. Why?\n*a. x\nb. y\n27. How?\n{second}\n28. Who?\n*a. x\nb. y"
  _ = read_checked("{heading}{link}{each(1, 2, 3, 20)} beans are planted.\n{questions}")
}

test "a choice with a column, a stray bracket or two stars reads back the same" {
  last = each(
    "round    S. aureus",
    "round   * S. aureus",
    "round     ** S. aureus",
    "Both (A) and  B)",
    "zinc * *",
  )
  _ = read_checked("1. Why?\na. tin\nb. iron\n*c. {last}")
}

const odd_words: List<Text> = ["tin", "   ", "D.", "S. aureus", "*", "(A) and", "B)", "(B))", "("]

test "so does a choice that's any jumble of words" {
  last = "{each(odd_words)} {each(odd_words)} {each(odd_words)}"
  _ = read_checked("1. Why?\n*a. tin\nb. iron\nc) {each("", "both ", "\n   ")}{last}")
}

const talk: List<Text> = [
  "choice", "the response", "both", "and", "a", "B", "(c)", "C,", "A.", "cells", "is", "₂", "2",
]

test "and one that's any jumble of talk about choices" (picks: [u8; 5], has_none: Bool) {
  last = picks.map(pick => talk[Int(pick) % talk.size]).join(" ")
  second = if has_none { "None of the above" } else { "iron" }
  _ = read_checked("1. Why?\n*a. tin\nb. {second}\nc. zinc\nd. {last}")
}
