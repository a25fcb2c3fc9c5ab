test "stems are numbered in many ways" {
  (typed, style) = each(
    ("12. Why?", "1."),
    ("12.Why?", "1."),
    ("12) Why?", "1)"),
    ("12.) Why?", "1.)"),
    ("(12) Why?", "(1)"),
    ("12 - Why?", "1 - "),
    ("Q12 Why?", "Q1"),
    ("#12. Why?", "#1."),
    ("Question 12: Why?", "Question 1:"),
    ("____ 12. Why?", "1."),
  )
  expect kind_of(typed) == :numbered(Numbered { number: 12, style, rest: "Why?" })
}

test "choices are lettered in many ways" {
  (typed, style) = each(("c. ice", "a."), ("C)ice", "A)"), ("(c) ice", "(a)"), ("C: ice", "A:"))
  expect kind_of(typed) == :lettered(Label { place: 2, style, has_front_star: false, rest: "ice" })
}

test "a star may be on either side of the letter" {
  expect kind_of(each("*c. ice", "** c. ice", "c*. ice", "c.* ice", "c. *ice"))
    == :lettered(Label { place: 2, style: "a.", has_front_star: true, rest: "ice" })
  expect label("c. *Homo sapiens*")?.has_front_star == false
}

test "topics are headed in many ways" {
  expect kind_of(each("Topic: Cells", "TOPIC:Cells", "## Cells", "== Cells ==", "Unit 3: Cells"))
    == :topic("Cells")
  expect kind_of("Chapter 4") == :topic("Chapter 4")
}

test "the other prefixes" {
  expect kind_of(each("Answer: B", "ANS:B", "Correct answer = B")) == :answer("B")
  expect kind_of("Explanation: it melts") == :note("Explanation: it melts")
  expect kind_of(each("END", "End of passage.", "[end passage]")) == :passage_end
  expect kind_of("- - -") == :divider
  expect kind_of("// later") == :comment
  expect kind_of("\\  1. stir") == :verbatim(" 1. stir")
}

test "science that resembles a prefix is plain" {
  typed = each(
    "2.5 g of salt",
    "3:1 ratio",
    "2-propanol",
    "99999999999999999999. is large",
    "E. coli in a dish",
    "e.g. a frog",
    "A:T pairs",
    "A cell",
    "# of seeds",
    "Question 4 refers to this table.",
    "Chapter 2 describes it",
    "end.",
  )
  expect kind_of(typed) == :plain
}
