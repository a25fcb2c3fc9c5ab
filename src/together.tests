// The questions that a passage is for stay beneath it, or else the teacher is told.
import ./bank { Bank }
import ./samples { read_checked }

const choices = "\n*a. x\nb. y\n"

// The stems beneath the passage that has these words.
fn stems_under(found: Bank, said: Str) -> List<Text> {
  found.groups
    .filter(group => group.passage?.for_questions(1, 2).contains(said) == true)
    .flat_map(group => group.questions.map(asked => asked.stem))
}

test "a unit at the start of a line doesn't hide a passage" {
  text = "Use this for questions 5-6. A ball is dropped from a height of 25\nm. Then it's timed."
  found = read_checked("4. Who?{choices}\n{text}\n\n5. Why?{choices}6. How?{choices}")
  expect stems_under(found, "25 m. Then") == ["Why?", "How?"] and found.warnings.is_empty()
}

test "a passage keeps its questions, whatever is above it and whatever its lines begin with" {
  above = each(
    "4. Who?{choices}",
    "4. Who?\na. x\nb. y\n",
    "4. Who?\nA. w\nB. x\nC. y\nD. z\nAnswer: B\n",
    "4. Who?\n*a. x   b. y\n",
    "4. Explain.\n",
  )
  first = each(5, 1)
  heading =
    each("Use this for questions {first}-{first + 1}.", "For the next two questions, read this.")
  body = each(
    "Ana drops a ball, and it falls from a height of 25\nm. Then it's timed.",
    "Ana heats some water until it is at 25 degrees\nC. Then it's timed.",
    "Ana grows a culture of the yeast that's known as\nS. pombe. Then it's timed.",
    "X: salt water\nY: pure water\nEach is timed.",
    "A. salt water\nB. pure water\nEach is timed.",
    "1. Mix.\n2. Heat.\nEach is timed.",
  )
  questions = "{first}. Why?{choices}{first + 1}. How?{choices}{first + 2}. What?{choices}"
  found = read_checked("{above}{each("\n", "")}{heading}\n{body}\n\n{questions}")
  expect stems_under(found, "timed") == ["Why?", "How?"]
  expect found.flawed == read_checked(above).flawed
}

test "so does one that has only a blank line for a heading" {
  found =
    read_checked("4. Who?{choices}\nAna fills two jars.\nX: salt\nY: sand\n\n5. Why?{choices}END")
  expect stems_under(found, "sand") == ["Why?"] and found.warnings.is_empty()
}

const three_questions = "\n1. Why?{choices}2. How?{choices}3. Who?{choices}End of passage"

test "a student's own question isn't one of the test's" {
  text = "A student asked the following question: does salt melt ice?"
  expect stems_under(read_checked("Passage: {text}{three_questions}"), text).size == 3
}

test "an experiment that has a research question keeps its words and its questions" {
  lead = each(
    "Ana asked the following question.",
    "Ana investigates the question below.",
    "Ana plans a lab to answer the following question:",
    "Her lab was meant to answer the following two questions:",
  )
  text = "{lead}{each(" ", "\n", "\n\n")}Does 2.5 g of salt melt ice? She tries it."
  typed = each(
    text,
    "Passage: {text}",
    "Use this for questions 1-3. {text}",
    "{text} Use this for questions 1-3.",
  )
  found = read_checked(typed + three_questions)
  expect stems_under(found, lead) == ["Why?", "How?", "Who?"] and found.warnings.is_empty()
}

test "a heading may still end in a colon" {
  found = read_checked(
    "Use this for the following two questions:\nIce melts. Or does it?{three_questions}"
  )
  expect stems_under(found, "Use this for questions 1-2:") == ["Why?", "How?"]
}

test "a word processor's hyphen makes a range too" {
  found = read_checked("Use this for questions 1\u{2011}3. Ice melts.{three_questions}")
  expect stems_under(found, "questions 1-2. Ice melts.").size == 3 and found.warnings.is_empty()
}

test "a passage has every question that it names and no old number, or else a warning" {
  named = each(
    "questions 11{each("‐", "‒", " − ", "~", "/", " or ", "...")}14",
    "questions 11-12 and 14",
    "questions 11, 13 and 14",
    "questions 11-12, 14",
    "questions 11-4",
    "the next four questions (11-14)",
    "the following questions, #11-14",
  )
  heading = each("Use this for {named}.", "For {named}, read on.", "Here {named} refer to ice.")
  questions = List.filled_by(4, at => "{11 + at}. Is it {"so ".repeat(at)}cold?{choices}")
  found = read_checked("{heading} Ice melts.\n{questions.join("")}END")
  expect stems_under(found, "Ice").size == 4 and stems_under(found, "4").is_empty()
    or found.warnings.any(warning => warning.starts_with("file1:1: "))
}

test "an amount after a passage's numbers has no warning" {
  amount =
    each(", 20 seeds", " - 20 seeds", ", 2.5 g of seeds", ", 10-15 seeds", ", 20% of seeds", ". 20")
  expect read_checked("For questions 1-3{amount} grow.{three_questions}").warnings.is_empty()
}

test "an indented heading in lower case isn't a wrapped line if it names several questions" {
  above = "4. Who?\n*a. x\nb. it is much like the one that we all saw"
  found = read_checked("{above}\n   use this for questions 1-3. Ice melts.{three_questions}")
  expect stems_under(found, "Ice").size == 3 and found.flawed == 0
}
