// A heading that only points back at a passage is never printed in its place.
import ./bank { Bank }
import ./samples { read_checked, stems }

const choices = "\n*a. x\nb. y\n"

test "\"the same experiment\" isn't a passage when there's none before it" {
  found = read_checked(
    "2. One?{choices}\nUse the same experiment for questions 3-4.\n3. Two?{choices}4. Three?{choices}5. Four?{choices}"
  )
  expect stems(found) == ["One?", "Four?"] and found.flawed == 2
  expect found.groups.all(group => group.passage is none)
  expect found.warnings == [
    "file1:6: question 3 is set aside: line 5 refers to an earlier passage, which is missing",
    "file1:9: question 4 is set aside: line 5 refers to an earlier passage, which is missing",
  ]
  expect found.comments.has("// Use the same experiment for questions 3-4.")
}

// What may be above the heading, and whether it's an experiment that can be printed again.
table Above    | is_printable: Bool | typed: Str {
  nothing      | false              | ""
  passage      | true               | "Question 1 is about beans.\n1. Why?{choices}"
  unanswered   | true               | "Question 1 is about beans.\n1. Why?\na. x\nb. y\n"
  pointed_at   | true               | "Question 1 is about beans.\n1. Why?{choices}Use the same data for question 2.\n2. How?{choices}"
  only_pointer | false              | "Use the same data for question 1.\n1. Why?{choices}"
  in_stem      | false              | "1. Use this for questions 1-2. Peas grow. Why?{choices}2. How?{choices}"
  with_answer  | false              | "Question 1 is about peas.\n\nWho?{choices}1. Why?{choices}"
  never_used   | false              | "Passage: Peas grow.\nEND\n"
}

test "a question below such a heading has the latest experiment, or is set aside" {
  heading = each(
    "Use the same experiment for questions 8-9.",
    "For #8-9, use the same experiment.",
    "Use the experiment above to answer the following questions.",
    "Questions 8 and 9 are based on the investigation described above.",
    "The next two questions also refer to the previous passage.",
    "Use the same data as before.",
    "Passage: see above",
  )
  older = each("", Above.passage.typed.replace("beans", "ice"))
  latest = each(Above.all)
  above = "{older}END\n{latest.typed}END\n"
  found = read_checked("{above}{heading}\n8. Eight?{choices}9. Nine?{choices}")

  home = found.groups.first_where(group => group.questions.any(asked => asked.stem == "Eight?"))
  expected = if latest is :nothing | :only_pointer and not older.is_empty() {
    "Questions 1-2 are about ice."
  } else if latest.is_printable {
    "Questions 1-2 are about beans."
  } else {
    ""
  }

  expect (home?.passage?.for_questions(1, 2) else "") == expected
  expect stems(found).has("Eight?") == not expected.is_empty()
  expect stems(found).has("Nine?") == not expected.is_empty()
  for number in 8..=9 {
    expect found.warnings.any(warning => warning.contains("question {number} is set aside"))
      == expected.is_empty()
  }
}

test "a bare heading and a line that points back aren't a passage either" {
  found = read_checked(
    "Use this for questions 1-2.\n1. Why?{choices}\nUse the same data.\n2. How?{choices}"
  )
  expect found.groups.is_empty() and found.flawed == 2
}

test "a passage that points back and then says more is used, with a warning" {
  found = read_checked("Use the same experiment for question 1. Now it's dark.\n1. Why?{choices}")
  expect stems(found) == ["Why?"] and found.flawed == 0
  expect found.warnings
    == ["file1:1: this seems to build on an earlier passage, but is printed without it"]
}

test "a passage may point at its own words" {
  text = each(
    "Beans grow in the dark.\n\nUse the experiment above for question 1.",
    "Use the following for question 1. The same beans grow in the dark.",
  )
  found = read_checked("{text}\n1. Why?{choices}")
  expect stems(found) == ["Why?"] and found.warnings.is_empty()
}

test "\"the experiment described above\" doesn't go on the test alone" {
  found =
    read_checked("1. Ice melts. Why?{choices}2. In the experiment described above, how?{choices}")
  expect stems(found) == ["Ice melts. Why?"] and found.flawed == 1
}

test "a stem that points at something above it is usable just when it has a passage" {
  owner = each("the", "Dr. Lee's")
  thing = each("experiment", "investigation", "graph", "chart", "data table")
  how = each("", "described ", "shown ", "that is given ")
  asked = "1. In {owner} {thing} {how}above, what melts?{choices}"
  expect read_checked(asked).groups.is_empty() and read_checked(asked).flawed == 1
  expect stems(read_checked("Question 1 is about ice.\n{asked}")).size == 1
}

test "questions that lean on each other's stems are never left to a shuffle" {
  (first, second, kept) = each(
    ("Ice melts. Why?", "In the previous problem, how?", 3),
    ("Use this for the next two questions. Ice melts. Why?", "How?", 1),
    ("For this and the next 2 questions, ice melts. Why?", "How?", 1),
    (
      "Which of the following two questions can be tested?",
      "Who solved the problem 50 years ago?",
      4,
    ),
  )
  found = read_checked("1. {first}{choices}2. {second}{choices}3. Who?{choices}4. Last?{choices}")
  expect stems(found).size == kept and stems(found).last() == "Last?"
  expect found.flawed == 4 - kept and found.warnings.size == found.flawed
}

test "a thing that just is above another needs no passage" {
  expect read_checked("1. Why does it flood if the water table is above the road?{choices}").flawed
    == 0
}

// Two topics, each with one question below this heading.
fn under_twice(heading: Str) -> Bank {
  read_checked("# Cells\n{heading}\n1. Why?{choices}END\n# Rocks\n{heading}\n1. How?{choices}END")
}

test "questions about two diagrams aren't put beneath one" {
  expect under_twice("Use the diagram for question 1.").groups.size == 2
}

test "passages are only merged if they say something, and have a warning if they don't" {
  heading = each(
    "Use the following for question 1.",
    "Question 1 refers to the graph shown below.",
    "Base your answers to the following questions on this picture.",
    "For the next question, see the map.",
  )
  bare = under_twice(heading)
  expect bare.groups.map(group => group.topic) == ["Cells", "Rocks"] and bare.flawed == 0
  expect bare.warnings == [2, 8].map(
    line => "file1:{line}: this passage is only a heading, so a picture may be missing"
  )

  full = under_twice("{heading}\n{each("Ice melts.", "1    2\n2    4")}")
  expect full.groups.size == 1 and full.warnings.is_empty()
}

test "\"the reaction above\" doesn't go on the test alone" {
  asked: List<Text> = [
    "In the reaction above, what is oxidized?",
    "Which gas is most common in the air above the ocean?",
    "Iron rusts in damp air. In the reaction above, what is oxidized?",
    "What is the above-ground part of a carrot?",
  ]
  found = read_checked(List.filled_by(4, at => "{at + 1}. {asked[at]}{choices}").join("\n"))
  expect stems(found) == asked[1..] and found.flawed == 1
  expect found.warnings
    == ["file1:1: question 1 is set aside: it refers to something above it, but has no passage"]
}

test "nor does it once its passage has ended" {
  asked: List<Text> = [
    "In the reaction above, what is oxidized?",
    "Which gas comes from the above reaction?",
    "Which bulb is lit in the circuit shown above?",
    "In the above equation, what does m stand for?",
    "Zn + 2HCl -> ZnCl2 + H2\nIn the equation above, which is a salt?",
  ]
  found = read_checked(
    "Use this for questions 1-2. Zinc is dropped in acid, and a gas forms.\n\n"
      + List.filled_by(5, at => "{at + 1}. {asked[at]}{choices}").join("\n")
  )
  expect stems(found) == [asked[0], asked[1], asked[4]] and found.flawed == 2
  expect found.warnings.map(warning => warning.cut(' ').0) == ["file1:11:", "file1:15:"]
}

fn any_pointer() -> Text {
  each("the @ above", "the @ shown above", "the above @", "THE @ ABOVE", "the @\nabove")
}

fn any_thing() -> Text { each("reaction", "Pedigree", "half-cell", "équation") }

test "anything that's said to be above is read as an experiment would be" {
  typed = each(
    "1. In #, what melts?",
    "1. What melts in #?",
    "1. Look at #. What melts?",
    "1. If m = 2.5 g in #, what melts?",
    "1. As Dr. Lee says (in #, at least), what melts?",
    "1. Ice is warmed. In #, what melts?",
    "Question 1 is about ice.\n1. In #, what melts?",
    "Question 1 refers to #.\n1. What melts?",
    "For question 1, use #. Now it's dark.\n1. What melts?",
    "Question 7 is about ice.\n7. Why?{choices}For question 8, see #.\n8. What melts?",
    "Ice is warmed.\n\nQuestion 1 refers to #.\n1. What melts?",
  ).replace("#", any_pointer())
  thing = any_thing()
  found = read_checked(typed.replace("@", thing) + choices)
  model = read_checked(typed.replace("@", "experiment") + choices)
  expect found.warnings == model.warnings and found.flawed == model.flawed
  expect stems(found).map(stem => stem.replace(thing, "experiment").replace("\n", " "))
    == stems(model).map(stem => stem.replace("\n", " "))
  expect found.groups.size == model.groups.size
}

test "a stem that has its own sentence or equation first needs no passage" {
  own = each(
    "Iron rusts.",
    "Have you seen iron rust?",
    "F = ma",
    "2H2 + O2 → 2H2O",
    "N2 + 3H2 ⇌ 2NH3",
    "6CO2 + 6H2O + light energy -> C6H12O6 + 6O2",
    "kinetic energy = 1/2 × mass × speed × speed",
  )
  pointer = any_pointer().replace("@", "equation")
  found = read_checked("1. {own}{each(" ", "\n", "\n\n")}In {pointer}, what changes?{choices}")
  expect stems(found).size == 1 and found.warnings.is_empty()
}

test "nor does one in which \"above\" is about science" {
  stem = each(
    "What is in the air above the ocean?",
    "What is in the air above 2,000 m?",
    "Which is the above-ground part?",
    "Which part is the above-ground?",
    "Why is the above average rainfall good?",
    "If the oil floats above, which is denser?",
    "Which is seen from above?",
  )
  found = read_checked("1. {stem}{choices}")
  expect stems(found) == [stem] and found.warnings.is_empty()
}

test "questions about two circuits aren't put beneath one" {
  found = read_checked("""
    Topic: Series
    Use the circuit below to answer questions 1-2.

    1. What is the total resistance?
    *a. 6 ohms
    b. 2 ohms

    2. What is the current?
    *a. 2 amps
    b. 6 amps

    Topic: Parallel
    Use the circuit below to answer questions 3-4.

    3. What is the total resistance?
    *a. 1.5 ohms
    b. 6 ohms

    4. What is the current?
    *a. 8 amps
    b. 2 amps
    """)
  expect found.groups.map(group => (group.topic, Int(group.questions.size)))
    == [("Series", 2), ("Parallel", 2)]
  expect found.warnings == [2, 13].map(
    line => "file1:{line}: this passage is only a heading, so a picture may be missing"
  )
}

test "a heading that only says to use something is read as a diagram's is, whatever it names" {
  heading = each(
    "Use the @ for question 1.",
    "Use this @ to answer the next question:",
    "USE THE @ SHOWN BELOW TO ANSWER QUESTION 1",
    "For question 1, see the following @.",
    "Question 1: Use the @.",
    "Question 1 refers to the @.",
    "Question 1 is about the @ below.",
    "Base your answer to question 1 on the @ below.",
    "Answer question 1 using the @.",
    "The @ below is for question 1.",
    "Passage: Use the @ below.",
    "Use the @ below\nto answer question 1.",
  )
  thing = each(
    "circuit",
    "food web",
    "Punnett square",
    "cross-section of a leaf",
    "graph of speed vs. time",
    "12 V circuit",
    "E. coli growth curve",
    "two photographs",
  )
  found = under_twice(heading.replace("@", thing))
  expect found.groups.map(group => group.topic) == ["Cells", "Rocks"]
  expect found.warnings == under_twice(heading.replace("@", "diagram")).warnings
  expect found.warnings.size == 2
}

test "and however it puts that" {
  found = under_twice(
    each(
      "Use Figure 3.2 for question 1.",
      "Use pedigrees 1 and 2 for question 1.",
      "Use a food web for question 1.",
      "Use Mendel's cross for question 1.",
      "Question 1 refers to Circuit B.",
      "Food web for question 1:",
      "Look at the pedigree. Then use it to answer question 1.",
      "Use the pedigree below and your knowledge of biology to answer question 1.",
      "Use the pedigree below, which shows a family, to answer question 1.",
      "Use the circuit above for question 1.",
    )
  )
  expect found.groups.size == 2 and found.warnings.size == 2
  expect found.warnings.all(warning => warning.ends_with("a picture may be missing"))
}

test "one that tells something of its own is still a passage" {
  found = under_twice(
    each(
      "Use the circuit for question 1. It has two bulbs.",
      "Use the circuit below for question 1.\n\n--[bulb]--",
      "Use the circuit below for question 1.\n\n--/\\/\\/--|",
      "Use this for question 1. A study of beans found faster growth.",
      "Use this equation for question 1: F = ma",
      "Use the equation F = ma for question 1.",
      "Use the reaction Zn + S → ZnS for question 1.",
      "Use a mass of 5 kg for question 1.",
      "Use the fact that ice floats for question 1.",
      "Use the words cell, tissue and organ for question 1.",
      "Use this for question 1 (ice melts).",
      "For question 1, the cart rolls down a ramp.",
      "Question 1 refers to a cart on a ramp.",
      "Question 1 is about the water cycle.",
      "Ignore friction for question 1.",
    )
  )
  expect found.groups.size == 1 and found.warnings.is_empty()
}

test "a heading that points back has no warning about a picture of its own" {
  heading = each("Use the same experiment for question 1.", "Use the graph above for question 1.")
  found = read_checked("{heading}\n1. Why?{choices}")
  expect found.flawed == 1 and found.warnings.size == 1
}
