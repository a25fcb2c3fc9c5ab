// A passage or a mistyped label is never joined to the last choice without a warning.
import ./bank { Bank }
import ./samples { gases, listed, read_checked }

const second = "\n2. How?\n*a. x\nb. y"

fn joined_warning(line: Int) -> Text {
  "file1:1: question 1: line {line} is read as part of the last choice, "
    + "and a blank line above it would make it a passage"
}

test "an experiment isn't printed as the end of a choice without a warning" {
  found = read_checked("""
    1. Which gas do plants take in?
    *a. carbon dioxide
    b. a mixture of nitrogen, argon and other noble gases
    A student grew beans under red, blue and green light for two weeks.
    2. What was the independent variable?
    *a. the color of the light
    b. the height of the plants
    """)
  expect found.warnings == [joined_warning(4)] and found.flawed == 0
  expect found.groups.size == 2 and found.groups.all(group => group.passage is none)
  expect found.groups[0].questions[0].choices[1].wording().ends_with("light for two weeks.")
}

fn has_experiment(found: Bank) -> Bool {
  found.groups.last()?.passage is some(text) and text.after.contains("grew beans")
}

test "an experiment below the choices is a passage, or a warning says how to make it one" {
  choices = each(
    "*a. air\nb. tin",
    "*a. air\nb. {gases}",
    "*a. air\nb. {gases}\nthat are all found in the air around us",
    "*a. air\nb. tin, iron,",
    "  a. air\n *b. {gases}",
    "(a) air\n*(b) {gases}",
    "*a. air    b. {gases}",
    "a. air\nb. {gases}",    // This question and the next are set aside.
    "a. air\nb. {gases} *",  // Once the experiment is joined on, the star is no longer last.
  )
  experiment = each(
    "Ana grew beans in sand.",
    "Émile grew beans in sand for a week or two.\nThen he measured all of them.",
  )
  letter_column = choices.lines().filter_map(line => line.find('b'))[0]
  margin = " ".repeat(each(0, letter_column))
  above = "1. Which gas?\n{choices}\n"
  below = "{margin}{experiment}\n2. What grew?\n*a. beans\nb. peas"

  expect has_experiment(read_checked("{above}\n{below}"))

  found = read_checked(above + below)
  told = found.warnings.filter(warning => warning.contains("blank line"))
  expect told == if has_experiment(found) { [] } else { [joined_warning(above.count("\n") + 1)] }
}

test "that warning is given even if the question is set aside with its own passage" {
  found = read_checked(
    "Question 1 is about air.\n*a. x\n1. Which gas?\n*a. air\nb. {gases}\nAna grew beans in sand."
  )
  expect found.groups.is_empty() and found.warnings.any(warning => warning.contains("line 6 is"))
}

test "a line that's plainly wrapped, or isn't in the last choice, has no warning" {
  choices = each(
    "*a. air\nb. {gases}\nthat Ana found in the air",
    "*a. air\nb. {gases}\nAna's 2.5 g sample",
    "*a. air\nb. {gases}\n   Ana found in the air",
    "a. air\n*b. {gases}\n  Ana found in the air",
    "*a. {gases}\nAna found in the air\nb. tin",
    "*a. air\nb. tin\nExplanation: {gases}\nAna found in the air",
  )
  expect read_checked("1. Which gas?\n{choices}").warnings.is_empty()
}

fn label_warning(line: Int) -> Text {
  "file1:1: question 1: line {line} is read as part of the choice above it, and not as a new one"
}

test "a mistyped last label doesn't join the choice above without a warning" {
  (typed, joined, line) = each(
    ("a. neon\n*b. zinc\nc. sulfur\nd none of the above", "sulfur d none of the above", 5),
    ("*a. yeast\nb. moss\nc.E. coli", "moss c.E. coli", 4),
  )
  found = read_checked("1. Which?\n{typed}\n{second}")
  expect listed(found).last() == joined and found.flawed == 0
  expect found.warnings == [label_warning(line)]
}

const long = "it is much like the one that we all saw"

test "however the last label is mistyped, it's a choice or its line has one warning" {
  (choices, letter) = each(
    ("a. tin\nb. iron", "c"),
    ("a. tin\nb. {long}\nin the lab", "c"),
    ("A. tin\nB. {long}", "C"),
    ("(a) tin\n(b) {long}", "c"),
    ("  a) tin\n  b) iron\n  c) {long}", "d"),
    ("a. tin    b. iron", "c"),
  )
  margin = " ".repeat(each(0, choices.bytes.skip(0, ascii_set(" ("))))
  label = margin + letter + each(" ", ", ", ",", ".", ". ", " . ")
  last = label + each("4", "E. coli", "none of the five above")
  above = "1. Why?\n{choices}\n"

  // With the second answer, or none, the question may be set aside.
  answer = each("\nAnswer: A", "\nAnswer: {letter}", "")
  found = read_checked("{above}{last}{answer}")
  is_choice = read_checked("{above}{last}\nAnswer: {letter}").flawed == 0
  told =
    found.warnings.filter(warning => warning.contains(" line ") and not warning.contains("aside"))
  expect told == if is_choice { [] } else { [label_warning(above.count("\n") + 1)] }
  expect found.flawed == 0 or answer != "\nAnswer: A"
}

test "a wrapped line that isn't like the next label has no warning" {
  below = each(
    "b. {long}\n c orbitals",
    "b. {long}\nC atoms",
    "b. {long}\nd orbitals",
    "b. {long}\nc-shaped",
    "b. {long}\n\\ c orbitals",
    "b. {long}\nc orbitals\nc. iron",
    "b. iron\nNote: {long}\nc orbitals",
  )
  expect read_checked("1. Why?\n*a. tin\n{below}").warnings.is_empty()
}

test "a whole label that's joined to an earlier choice still has that warning" {
  found = read_checked("1. Why?\n*(a) tin\n(b) {long}\nc. Then\n(c) iron")
  expect listed(found).size == 3 and found.warnings == [label_warning(4)]
}

test "a label that's only joined for being far out of sequence has it just beside another odd line" {
  (odd_line, expected) = each(("", 0), ("Ana grew beans in sand.\n", 1))
  found = read_checked("1. Why?\n{odd_line}a. tin\n*e. iron\nf. zinc")
  expect found.flawed == 1 and found.warnings.size == 1 + expected
  expect found.warnings.count(warning => warning == label_warning(5)) == expected
}
