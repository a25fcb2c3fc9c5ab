// A stem or a heading that points back at a passage never goes on a test without it.
import ./bank { Bank }
import ./samples { read_checked, stems }

const choices = "\n*a. x\nb. y\n"

test "\"the same experiment\" isn't a passage when there's none before it" {
  found = read_checked(
    "2. One?{choices}\nUse the same experiment for questions 3-4.\n3. Two?{choices}4. Three?{choices}5. Four?{choices}"
  )
  expect stems(found) == ["One?", "Four?"] and found.flawed == 2
  expect found.groups.all(group => group.passage is none)
  expect found.warnings == [
    "file1:6: question 3 is set aside: line 5 refers to an earlier passage, which is missing",
    "file1:9: question 4 is set aside: line 5 refers to an earlier passage, which is missing",
  ]
  expect found.comments.has("// Use the same experiment for questions 3-4.")
}

// What may be above the heading, and whether it's an experiment that can be printed again.
table Above    | is_printable: Bool | typed: Str {
  nothing      | false              | ""
  passage      | true               | "Question 1 is about beans.\n1. Why?{choices}"
  unanswered   | true               | "Question 1 is about beans.\n1. Why?\na. x\nb. y\n"
  pointed_at   | true               | "Question 1 is about beans.\n1. Why?{choices}Use the same data for question 2.\n2. How?{choices}"
  only_pointer | false              | "Use the same data for question 1.\n1. Why?{choices}"
  in_stem      | false              | "1. Use this for questions 1-2. Peas grow. Why?{choices}2. How?{choices}"
  with_answer  | false              | "Question 1 is about peas.\n\nWho?{choices}1. Why?{choices}"
  never_used   | false              | "Passage: Peas grow.\nEND\n"
}

test "a question below such a heading has the latest experiment, or is set aside" {
  heading = each(
    "Use the same experiment for questions 8-9.",
    "For #8-9, use the same experiment.",
    "Use the experiment above to answer the following questions.",
    "Questions 8 and 9 are based on the investigation described above.",
    "The next two questions also refer to the previous passage.",
    "Use the same data as before.",
    "Passage: see above",
  )
  older = each("", Above.passage.typed.replace("beans", "ice"))
  latest = each(Above.all)
  above = "{older}END\n{latest.typed}END\n"
  found = read_checked("{above}{heading}\n8. Eight?{choices}9. Nine?{choices}")

  home = found.groups.first_where(group => group.questions.any(asked => asked.stem == "Eight?"))
  expected = if latest is :nothing | :only_pointer and not older.is_empty() {
    "Questions 1-2 are about ice."
  } else if latest.is_printable {
    "Questions 1-2 are about beans."
  } else {
    ""
  }

  expect (home?.passage?.for_questions(1, 2) else "") == expected
  expect stems(found).has("Eight?") == not expected.is_empty()
  expect stems(found).has("Nine?") == not expected.is_empty()
  for number in 8..=9 {
    expect found.warnings.any(warning => warning.contains("question {number} is set aside"))
      == expected.is_empty()
  }
}

test "a bare heading and a line that points back aren't a passage either" {
  found = read_checked(
    "Use this for questions 1-2.\n1. Why?{choices}\nUse the same data.\n2. How?{choices}"
  )
  expect found.groups.is_empty() and found.flawed == 2
}

test "a passage that points back and then says more is used, with a warning" {
  found = read_checked("Use the same experiment for question 1. Now it's dark.\n1. Why?{choices}")
  expect stems(found) == ["Why?"] and found.flawed == 0
  expect found.warnings
    == ["file1:1: this seems to build on an earlier passage, but is printed without it"]
}

test "a passage may point at its own words" {
  text = each(
    "Beans grow in the dark.\n\nUse the experiment above for question 1.",
    "Use the following for question 1. The same beans grow in the dark.",
  )
  found = read_checked("{text}\n1. Why?{choices}")
  expect stems(found) == ["Why?"] and found.warnings.is_empty()
}

const lost_passage = "is set aside: it refers to something above it, but has no passage"

test "\"In this experiment\" doesn't go on the test alone" {
  found = read_checked("""
    1. Maria drops a ball from three heights and times each fall. What does she change?
    *a. the height
    b. the time

    2. In this experiment, what does she measure?
    a. the height
    *b. the time

    3. Why should a scientist repeat the same experiment?
    *a. to check the result
    b. to use up supplies

    4. In this experiment, a cart rolls down a ramp. What pulls it?
    *a. gravity
    b. friction
    """)
  expect stems(found) == [
    "Maria drops a ball from three heights and times each fall. What does she change?",
    "Why should a scientist repeat the same experiment?",
    "In this experiment, a cart rolls down a ramp. What pulls it?",
  ]
  expect found.warnings == ["file1:5: question 2 {lost_passage}"] and found.flawed == 1
}

const pointing_openings: List<Text> = [
  "In this experiment",
  "In the same experiment",
  "IN THIS EXPERIMENT",
  "In this\nexperiment",
]

// Reads a question by itself, or below a passage.
fn read_stem(stem: Str, has_passage: Bool) -> Bank {
  heading = if has_passage { "Question 1 is about a ball.\n" } else { "" }
  read_checked("{heading}1. {stem}\n*a. mass\nb. time")
}

test "a stem that only points at an experiment is usable just when it has a passage" {
  opening = each(each(pointing_openings), "In the experiment above")
  rest = each(
    ", what is measured?",
    " the ball is pulled by ____.",
    ", the variable is:",
    ", what does\nMaria measure?",
    ", why are 2.5 g or .5 g used?",
    ", why does Dr. Lee plot mass vs. time?",
    ", why is E. coli kept for 5 min. in the dark?",
    ", what is measured? (2 points)",
  )
  has_passage = each(false, true)
  found = read_stem(opening + rest, has_passage)
  expect stems(found).size == if has_passage { 1 } else { 0 }
  expect found.warnings.all(warning => warning == "file1:1: question 1 {lost_passage}")
  expect found.warnings.size == found.flawed and found.flawed == 1 - stems(found).size
}

test "a stem that could describe its own experiment is usable" {
  opening = each(pointing_openings)
  stem = each(
    "{opening}, a cart rolls. What pulls it?",
    "{opening}, a cart rolls. what pulls it?",
    "{opening}, a cart rolls.What pulls it?",
    "{opening}, a cart is at point A. What pulls it?",
    "{opening}, a cart rolls for 5 ms.\nWhat pulls it?",
    "{opening}, a cart is \"free.\" What pulls it?",
    "{opening}, what pulls the cart? (It rolls down a ramp.)",
    "{opening}:\n- a cart rolls\n- what pulls it?",
    "{opening}, given\n  mass   5 g\n  time   2 s\n\nwhat changes?",
    "{opening}al design, what is a control?",
    "What is a control {opening}?",
  )
  found = read_stem(stem, has_passage: each(false, true))
  expect stems(found).size == 1 and found.warnings.is_empty()
}

test "\"the experiment described above\" doesn't go on the test alone" {
  found =
    read_checked("1. Ice melts. Why?{choices}2. In the experiment described above, how?{choices}")
  expect stems(found) == ["Ice melts. Why?"] and found.flawed == 1
}

test "a stem that points at something above it is usable just when it has a passage" {
  owner = each("the", "Dr. Lee's")
  thing = each("experiment", "investigation", "graph", "chart", "data table")
  how = each("", "described ", "shown ", "that is given ")
  asked = "1. In {owner} {thing} {how}above, what melts?{choices}"
  expect read_checked(asked).groups.is_empty() and read_checked(asked).flawed == 1
  expect stems(read_checked("Question 1 is about ice.\n{asked}")).size == 1
}

test "questions that lean on each other's stems are never left to a shuffle" {
  (first, second, kept) = each(
    ("Ice melts. Why?", "In the previous problem, how?", 3),
    ("Use this for the next two questions. Ice melts. Why?", "How?", 1),
    ("For this and the next 2 questions, ice melts. Why?", "How?", 1),
    (
      "Which of the following two questions can be tested?",
      "Who solved the problem 50 years ago?",
      4,
    ),
  )
  found = read_checked("1. {first}{choices}2. {second}{choices}3. Who?{choices}4. Last?{choices}")
  expect stems(found).size == kept and stems(found).last() == "Last?"
  expect found.flawed == 4 - kept and found.warnings.size == found.flawed
}

test "a thing that just is above another needs no passage" {
  expect read_checked("1. Why does it flood if the water table is above the road?{choices}").flawed
    == 0
}

test "\"the reaction above\" doesn't go on the test alone" {
  asked: List<Text> = [
    "In the reaction above, what is oxidized?",
    "Which gas is most common in the air above the ocean?",
    "Iron rusts in damp air. In the reaction above, what is oxidized?",
    "What is the above-ground part of a carrot?",
  ]
  found = read_checked(List.filled_by(4, at => "{at + 1}. {asked[at]}{choices}").join("\n"))
  expect stems(found) == asked[1..] and found.flawed == 1
  expect found.warnings
    == ["file1:1: question 1 is set aside: it refers to something above it, but has no passage"]
}

test "nor does it once its passage has ended" {
  asked: List<Text> = [
    "In the reaction above, what is oxidized?",
    "Which gas comes from the above reaction?",
    "Which bulb is lit in the circuit shown above?",
    "In the above equation, what does m stand for?",
    "Zn + 2HCl -> ZnCl2 + H2\nIn the equation above, which is a salt?",
  ]
  found = read_checked(
    "Use this for questions 1-2. Zinc is dropped in acid, and a gas forms.\n\n"
      + List.filled_by(5, at => "{at + 1}. {asked[at]}{choices}").join("\n")
  )
  expect stems(found) == [asked[0], asked[1], asked[4]] and found.flawed == 2
  expect found.warnings.map(warning => warning.cut(' ').0) == ["file1:11:", "file1:15:"]
}

fn any_pointer() -> Text {
  each("the @ above", "the @ shown above", "the above @", "THE @ ABOVE", "the @\nabove")
}

fn any_thing() -> Text { each("reaction", "Pedigree", "half-cell", "équation") }

test "anything that's said to be above is read as an experiment would be" {
  typed = each(
    "1. In #, what melts?",
    "1. What melts in #?",
    "1. Look at #. What melts?",
    "1. If m = 2.5 g in #, what melts?",
    "1. As Dr. Lee says (in #, at least), what melts?",
    "1. Ice is warmed. In #, what melts?",
    "Question 1 is about ice.\n1. In #, what melts?",
    "Question 1 refers to #.\n1. What melts?",
    "For question 1, use #. Now it's dark.\n1. What melts?",
    "Question 7 is about ice.\n7. Why?{choices}For question 8, see #.\n8. What melts?",
    "Ice is warmed.\n\nQuestion 1 refers to #.\n1. What melts?",
  ).replace("#", any_pointer())
  thing = any_thing()
  found = read_checked(typed.replace("@", thing) + choices)
  model = read_checked(typed.replace("@", "experiment") + choices)
  expect found.warnings == model.warnings and found.flawed == model.flawed
  expect stems(found).map(stem => stem.replace(thing, "experiment").replace("\n", " "))
    == stems(model).map(stem => stem.replace("\n", " "))
  expect found.groups.size == model.groups.size
}

test "a stem that has its own sentence or equation first needs no passage" {
  own = each(
    "Iron rusts.",
    "Have you seen iron rust?",
    "F = ma",
    "2H2 + O2 → 2H2O",
    "N2 + 3H2 ⇌ 2NH3",
    "6CO2 + 6H2O + light energy -> C6H12O6 + 6O2",
    "kinetic energy = 1/2 × mass × speed × speed",
  )
  pointer = any_pointer().replace("@", "equation")
  found = read_checked("1. {own}{each(" ", "\n", "\n\n")}In {pointer}, what changes?{choices}")
  expect stems(found).size == 1 and found.warnings.is_empty()
}

test "nor does one in which \"above\" is about science" {
  stem = each(
    "What is in the air above the ocean?",
    "What is in the air above 2,000 m?",
    "Which is the above-ground part?",
    "Which part is the above-ground?",
    "Why is the above average rainfall good?",
    "If the oil floats above, which is denser?",
    "Which is seen from above?",
  )
  found = read_checked("1. {stem}{choices}")
  expect stems(found) == [stem] and found.warnings.is_empty()
}
