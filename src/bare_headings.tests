// A heading that only names a picture has a warning, and is never merged with another.
import ./bank { Bank }
import ./samples { read_checked }

const choices = "\n*a. x\nb. y\n"

// Two topics, each with one question below this heading.
fn under_twice(heading: Str) -> Bank {
  read_checked("# Cells\n{heading}\n1. Why?{choices}END\n# Rocks\n{heading}\n1. How?{choices}END")
}

test "questions about two diagrams aren't put beneath one" {
  expect under_twice("Use the diagram for question 1.").groups.size == 2
}

test "passages are only merged if they say something, and have a warning if they don't" {
  heading = each(
    "Use the following for question 1.",
    "Question 1 refers to the graph shown below.",
    "Base your answers to the following questions on this picture.",
    "For the next question, see the map.",
  )
  bare = under_twice(heading)
  expect bare.groups.map(group => group.topic) == ["Cells", "Rocks"] and bare.flawed == 0
  expect bare.warnings == [2, 8].map(
    line => "file1:{line}: this passage is only a heading, so a picture may be missing"
  )

  full = under_twice("{heading}\n{each("Ice melts.", "1    2\n2    4")}")
  expect full.groups.size == 1 and full.warnings.is_empty()
}

test "questions about two circuits aren't put beneath one" {
  found = read_checked("""
    Topic: Series
    Use the circuit below to answer questions 1-2.

    1. What is the total resistance?
    *a. 6 ohms
    b. 2 ohms

    2. What is the current?
    *a. 2 amps
    b. 6 amps

    Topic: Parallel
    Use the circuit below to answer questions 3-4.

    3. What is the total resistance?
    *a. 1.5 ohms
    b. 6 ohms

    4. What is the current?
    *a. 8 amps
    b. 2 amps
    """)
  expect found.groups.map(group => (group.topic, Int(group.questions.size)))
    == [("Series", 2), ("Parallel", 2)]
  expect found.warnings == [2, 13].map(
    line => "file1:{line}: this passage is only a heading, so a picture may be missing"
  )
}

test "a heading that only says to use something is read as a diagram's is, whatever it names" {
  heading = each(
    "Use the @ for question 1.",
    "Use this @ to answer the next question:",
    "USE THE @ SHOWN BELOW TO ANSWER QUESTION 1",
    "For question 1, see the following @.",
    "Question 1: Use the @.",
    "Question 1 refers to the @.",
    "Question 1 is about the @ below.",
    "Base your answer to question 1 on the @ below.",
    "Answer question 1 using the @.",
    "The @ below is for question 1.",
    "Passage: Use the @ below.",
    "Use the @ below\nto answer question 1.",
  )
  thing = each(
    "circuit",
    "food web",
    "Punnett square",
    "cross-section of a leaf",
    "graph of speed vs. time",
    "12 V circuit",
    "E. coli growth curve",
    "two photographs",
  )
  found = under_twice(heading.replace("@", thing))
  expect found.groups.map(group => group.topic) == ["Cells", "Rocks"]
  expect found.warnings == under_twice(heading.replace("@", "diagram")).warnings
  expect found.warnings.size == 2
}

test "and however it puts that" {
  found = under_twice(
    each(
      "Use Figure 3.2 for question 1.",
      "Use pedigrees 1 and 2 for question 1.",
      "Use a food web for question 1.",
      "Use Mendel's cross for question 1.",
      "Question 1 refers to Circuit B.",
      "Food web for question 1:",
      "Look at the pedigree. Then use it to answer question 1.",
      "Use the pedigree below and your knowledge of biology to answer question 1.",
      "Use the pedigree below, which shows a family, to answer question 1.",
      "Use the circuit above for question 1.",
    )
  )
  expect found.groups.size == 2 and found.warnings.size == 2
  expect found.warnings.all(warning => warning.ends_with("a picture may be missing"))
}

test "one that tells something of its own is still a passage" {
  found = under_twice(
    each(
      "Use the circuit for question 1. It has two bulbs.",
      "Use the circuit below for question 1.\n\n--[bulb]--",
      "Use the circuit below for question 1.\n\n--/\\/\\/--|",
      "Use this for question 1. A study of beans found faster growth.",
      "Use this equation for question 1: F = ma",
      "Use the equation F = ma for question 1.",
      "Use the reaction Zn + S → ZnS for question 1.",
      "Use a mass of 5 kg for question 1.",
      "Use the fact that ice floats for question 1.",
      "Use the words cell, tissue and organ for question 1.",
      "Use this for question 1 (ice melts).",
      "For question 1, the cart rolls down a ramp.",
      "Question 1 refers to a cart on a ramp.",
      "Question 1 is about the water cycle.",
      "Ignore friction for question 1.",
    )
  )
  expect found.groups.size == 1 and found.warnings.is_empty()
}

test "a heading that points back has no warning about a picture of its own" {
  heading = each("Use the same experiment for question 1.", "Use the graph above for question 1.")
  found = read_checked("{heading}\n1. Why?{choices}")
  expect found.flawed == 1 and found.warnings.size == 1
}
