// However a file is numbered, no question vanishes into another without a word.
import ./samples { read_checked, stems }

const no_choices = "is set aside: it doesn't have two or more lettered choices"

test "a written-answer question below the choices is set aside, whatever its number" {
  (prefix, number) = each(("3.", 3), ("1.", 1), ("2)", 2), ("40.", 40))
  ending = each("*a. iron\nb. tin", "a. iron\nb. tin*", "*a. iron\nb. tin\nAnswer: A")
  below = each("", "\n{number + 1}. Which?\n*a. x\nb. y", "\n2. Which?\n*a. x\nb. y")
  found = read_checked("1. Which rusts?\n{ending}\n{prefix} Explain why ice floats.{below}")

  first = found.groups[0].questions[0]
  expect first.choices.map(choice => choice.wording()) == ["iron", "tin"] and first.notes.is_empty()
  expect stems(found)[1..] == if below.is_empty() { [] } else { ["Which?"] }
  expect found.warnings == ["file1:{ending.count("\n") + 3}: question {number} {no_choices}"]
  expect found.flawed == 1 and found.comments.has("// {prefix} Explain why ice floats.")
}

test "a wrapped line or a list below the choices stays in its question" {
  rest = each(
    "tin with a pH of\n7. It's neutral",
    "tin with a pH near\n7.",
    "tin with a pH near\n   7. It's neutral",
    "tin, made in two steps:\n1. mix\n2. heat",
    "tin\nExplanation: It takes two steps.\n1. Mix.\n2. Heat.",
  )
  found = read_checked("4. Which rusts?\n*a. iron\nb. {rest}\n5. Which?\n*a. x\nb. y")
  expect stems(found) == ["Which rusts?", "Which?"] and found.flawed == 0
}

const long = "the water in the flask is slowly heated up to"
const choices = "\n*a. x\nb. y"

test "a written-answer question 1 isn't a list in the passage that names it" {
  second = each("Why?{choices}", "Define.")
  found = read_checked("Questions 1-2 are about ice.\n1. Explain.\n2. {second}\n3. How?{choices}")
  expect found.warnings[0] == "file1:2: question 1 {no_choices}"
  expect stems(found).last() == "How?" and found.groups.last()?.passage is none
  expect stems(found).size + found.flawed == 3
}

test "steps in that passage are still a list" {
  steps = "Use this for question 1.\n1. Mix.\n2. Heat."
  found = read_checked("{steps}\n{each(1, 7)}. Why?{choices}")
  expect found.flawed == 0 and found.groups[0].passage?.for_questions(1, 1) == steps
}

test "a question that could be a wrapped line or a list item has a warning" {
  (typed, line, owner) = each(
    ("1. Why?\n*a. x\nb. {long}\n3. Explain.", 4, "question 1"),
    ("1. Why?\n*a. x\nb. {long}\n1. Explain.", 4, "question 1"),
    ("1. Why?{choices}\nNote: {long}\n1. Explain.\n1. How?{choices}", 5, "question 1"),
    ("1. Why?\n   a. x\n  *b. y\n   3. Explain.", 4, "question 1"),
    ("1. Why?{choices}\n2. Explain the work of\nJ. Dalton.", 4, "question 1"),
    ("1. Why?{choices}\nNote: {long}\n3. Explain.", 5, "question 1"),
    ("1. Explain why {long} 50 °C\n3. Why?{choices}", 2, "question 1"),
    ("1. Explain why {long} 50 °C\n2. Why?{choices}\n2. How?{choices}", 2, "question 1"),
    ("1. Explain.\n2) Why?{choices}", 2, "question 1"),
    ("Passage: Ice melts.\n1. Explain.\n2. Why?{choices}\nEND", 2, "the text above it"),
  )
  found = read_checked(typed)
  expect found.flawed == 0
    and found.warnings == [
      "file1:{line}: line {line} is numbered like a question, but is read as part of {owner}. "
        + "If it isn't a question, indent it",
    ]

  var advised = typed.lines().map(text => "{text}")
  advised[line - 1] = "   " + advised[line - 1]
  expect read_checked(advised.join("\n")).warnings.is_empty()
}

test "a list has one only if it asks something, or ends at a number that the file skips" {
  (last, next, is_doubtful) = each(
    ("stir", 3, false),
    ("stir\nWhich is first?", 3, false),
    ("stir", 4, true),
    ("Why?", 3, true),
    ("Why is\nthat?", 3, true),
  )
  found = read_checked("2. Order:\n1. mix\n2. heat\n3. {last}{choices}\n{next}. How?{choices}")
  warning = "file1:2: line 2 is numbered like a question, but is read as part of question 2, "
    + "along with line 3, line 4. If it isn't a question, indent it"
  expect found.warnings == if is_doubtful { [warning] } else { [] }
}

test "beside a stray line, a list's lines are in the warning too" {
  found = read_checked("1. Explain.\n1. Define.\n2. Describe.\n1) Why?{choices}")
  expect found.warnings.size == 1 and found.warnings[0].contains("along with line 3, line 4.")
}

// With so few numbers, they're often in order, repeated or started again.
type Number = Int where 1 <= it <= 5

table Style | lead: Str | trail: Str {
  dot       | ""        | "."
  bracket   | ""        | ")"
  q_colon   | "Q"       | ":"
}

table Wording | written: Str                           | asked: Str {
  short       | "Define @"                             | "Is it @?"
  sentence    | "Explain @."                           | "It's @. Why?"
  unfinished  | "Explain @, and why {long} 50 °C"      | "For @, say why {long} what?"
  wrapped     | "Explain @, and why {long}\nthe boil." | "For @, say why {long}\nwhat?"
}

table Ending  | typed: Str {
  written     | ""
  short       | choices
  unfinished  | "\n*a. x\nb. {long}"
  indented    | "\n  *a. x\n   b. y"
  answer_line | "\na. x\nb. y\nAnswer: B"
  note        | "{choices}\nNote: {long}"
}

data Typed { number: Number, style: Style, wording: Wording, ending: Ending, has_gap: Bool }
type Quiz = List<Typed> where it.size <= 6

fn mentions_line(warning: Str, line: Int) -> Bool {
  warning.starts_with("file1:{line}:")
    or [" ", ",", "."].any(end => warning.contains("line {line}{end}"))
}

test "each question is its own in the bank, is set aside, or has its line in a warning" (
  quiz: Quiz,
) {
  var typed = "", starts = List<Int>()
  for id, item in quiz {
    starts.push(typed.count("\n") + 1)
    stem = if item.ending is :written { item.wording.written } else { item.wording.asked }
    typed.add("{item.style.lead}{item.number}{item.style.trail} {stem.replace("@", "<{id}>")}")
    typed.add(item.ending.typed + if item.has_gap { "\n\n" } else { "\n" })
  }

  found = read_checked(typed)
  for id, line in starts {
    is_own = stems(found).any(stem => stem.cut('<').1?.starts_with("{id}>") == true)
    is_set_aside = found.comments.any(comment => comment.contains("<{id}>"))
    expect is_own or is_set_aside or found.warnings.any(warning => mentions_line(warning, line))
    expect not is_set_aside or not found.warnings.is_empty()
  }
}

test "written-answer questions don't pass for steps without a warning" {
  found =
    read_checked("Passage: Ice melts.\n1. Explain why.\n2. Define heat.\n1. Who?{choices}\nEND")
  expect found.warnings.any(warning => mentions_line(warning, 2))
}

test "nor for a list in anything else, however they begin" {
  above = each("Passage: Ice melts.", "7. Explain ice.", "7. Who?{choices}\nNote: see these:")
  verb = each(
    "Explain",
    "Define",
    "describe",
    "Name",
    "List",
    "Compare",
    "Calculate",
    "Why is",
    "What is",
  )
  below = each("", "\n3. Tin is a{choices}", "\n1. Tin is a{choices}")
  found = read_checked("{above}\n1. {verb} <heat>.\n2. {verb} mass.{below}")
  expect found.comments.any(comment => comment.contains("<heat>"))
    or found.warnings.any(warning => mentions_line(warning, above.count("\n") + 2))
}
