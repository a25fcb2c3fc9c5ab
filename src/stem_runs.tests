// When a stem holds the experiment for a run of questions, none goes on a test without it.
import ./samples { gases, passages, read_checked, stems, two_choices }

test "a question isn't printed without the experiment in a stem that's set aside" {
  found = read_checked("""
    1. Use the following to answer questions 1-3. A bean is planted in the dark. What does it need?
    *a. water
    b. salt

    2. What grows first?
    *a. the root
    b. a leaf

    3. What color is the shoot?
    a. green
    *b. pale yellow

    4. Which is a vector?
    a. speed
    *b. velocity

    5. Which is a unit?
    a. speed
    *b. joule
    """)
  expect stems(found) == ["Which is a vector?", "Which is a unit?"] and found.flawed == 3
  expect found.warnings == [
    "file1:1: question 1 is set aside: it refers to another question, which a shuffle would move",
    "file1:5: question 2 is set aside: its passage is in question 1, which is set aside",
    "file1:9: question 3 is set aside: its passage is in question 1, which is set aside",
  ]
  expect found.comments.has("// 2. What grows first?") and found.comments.has("// *b. pale yellow")
}

// Where an experiment is typed. A stem that has it may have another flaw as well.
type Telling = no_experiment | passage | stem | wrapped_stem | written_stem | unanswered_stem
type RunSize = Int where 1 <= it <= 4
type Run { telling: Telling, size: RunSize, restarts_numbers: Bool }
type Runs = List<Run> where it.size <= 6

test "a question is in the bank with its experiment, or is set aside by name" (runs: Runs) {
  var typed = "", number = 0, usable = List<Text>(), lost = List<(Text, Text)>()
  for id, run in runs {
    if run.restarts_numbers {
      number = 0

      // With no heading, a "1." and a "2." below a written-answer stem are a list in it.
      if not typed.ends_with("salt\n\n") { typed.add("Topic: file1\n") }
    }

    heading = "Use this for questions {number + 1}-{number + run.size}. Bean {id} is planted."
    if run.telling is :passage { typed.add("{heading}\n") }

    for at in 0..run.size {
      number += 1
      stem = "What is step {at} for bean {id}?"
      choices = "\n*a. water\nb. salt"
      question = match if at == 0 { run.telling } else { Telling.no_experiment } {
        :no_experiment | :passage => "{number}. {stem}{choices}"
        :stem => "{number}. {heading} {stem}{choices}"
        :wrapped_stem =>
          "{number}. Answer the questions below. {heading.replace(" q", "\nq")}\n{stem}{choices}"
        :written_stem => "{number}. {heading} {stem}"
        :unanswered_stem => "{number}. {heading} {stem}{choices.replace("*", "")}"
      }

      if run.telling is :no_experiment | :passage {
        usable.push(stem)
      } else {
        lost.push(("file1:{typed.count("\n") + 1}: question {number} is set aside: ", question))
      }

      typed.add("{question}\n\n")
    }
  }

  found = read_checked(typed)
  expect stems(found) == usable
  expect found.flawed == lost.size and found.warnings.size == lost.size
  for at, (warning, question) in lost {
    expect found.warnings[at].starts_with(warning)
    expect found.comments.join("\n").contains("// " + question.replace("\n", "\n// "))
  }
}

test "a run that's read as a list in the stem above it is set aside with that stem" {
  found = read_checked("1. Explain.\n\n1. Use this for questions 1-2.\n\n2. Why?\n*a. x\nb. y")
  expect found.groups.is_empty() and found.flawed == 1 and found.comments.has("// 2. Why?")
}

test "a stem that names the questions after it takes them with it" {
  found = read_checked("""
    1. Which is a gas?
    a. iron
    *b. neon

    2. A bean is grown in the dark. Use this for questions 3-4.

    3. What is the variable?
    *a. light
    b. water

    4. What is the control?
    *a. a lit bean
    b. a dry bean

    5. Which is a metal?
    *a. iron
    b. neon
    """)
  expect stems(found) == ["Which is a gas?", "Which is a metal?"] and found.flawed == 3
  expect found.warnings == [
    "file1:5: question 2 is set aside: it doesn't have two or more lettered choices",
    "file1:7: question 3 is set aside: its passage is in question 2, which is set aside",
    "file1:11: question 4 is set aside: its passage is in question 2, which is set aside",
  ]
}

test "no question that a stem is for goes on the test, however that stem is wrapped" {
  (named, last) = each(
    ("questions 2-4", 4),
    ("questions 3-4", 4),
    ("questions 3, 4 and 5", 5),
    ("question 3", 3),
    ("the next two questions", 4),
  )
  said = "the dark. Use this for {named}. It turns pale.".words().list()
  at = each(0..said.size)
  (above, below) = (said[..at].join(" "), said[at..].join(" "))

  // With no indent, only an unfinished sentence shows that the line isn't a passage.
  link = each(" ", "\n   ", if above.ends_with(".") { "\n  " } else { "\n" })
  stem = "A bean is put in a pot of soil and grown in {above}".trim_end() + link + below
  ending = each(two_choices, "\na. tin\nb. iron\n", "\n", "\n\n")
  later = List.filled_by(4, index => "{index + 3}. Is it {index + 3}?{two_choices}")
  found = read_checked("1. Is it 1?{two_choices}2. {stem}{ending}{later.join("")}")

  kept = [1, 3, 4, 5, 6].filter(number => number == 1 or number > last)
  expect stems(found) == kept.map(number => "Is it {number}?") and found.flawed == last - 1
  for number in 2..=last {
    expect found.warnings.any(warning => warning.contains("question {number} is set aside"))
  }
}

test "a passage of its own below a written-answer question is still a passage" {
  above = each("Explain.\n", "Explain.\n\n   ", "Name {gases} (5 points)\n", "Name {gases}\n\n")
  heading = each("For questions 3-4, think of ice.", "for questions 3-4, think of ice.")
  found = read_checked("2. {above}{heading}\n3. Why?{two_choices}4. How?{two_choices}")
  expect passages(found).map(((_, size)) => size) == [2] and found.flawed == 1
}
