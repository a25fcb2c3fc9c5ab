// A question reaches the test whole, with all that it needs, or else the teacher is told.
import ./bank { Bank }
import ./clean_copy
import ./samples { read_checked, stems }

test "a written-answer question doesn't swallow the next" {
  found = read_checked("""
    1. Which is a scalar?
    *a. speed
    b. velocity
    2. Explain how a plant gets its energy from the sun. (5 points)
    3. Which is a vector?
    a. speed
    *b. velocity
    """)
  expect stems(found) == ["Which is a scalar?", "Which is a vector?"] and found.flawed == 1
  expect found.warnings
    == ["file1:4: question 2 is set aside: it doesn't have two or more lettered choices"]
}

test "the next number stays in a stem if the question after it has that number" {
  found = read_checked("""
    1. A student tests some vinegar and finds that it has a pH of
    2. What kind of substance is it?
    *a. an acid
    b. a base
    2. Name the part of the cell that releases energy from glucose
    3. Which is a vector?
    a. speed
    *b. velocity
    4. Which is a unit?
    a. speed
    *b. joule
    """)
  expect stems(found) == [
    "A student tests some vinegar and finds that it has a pH of 2. What kind of substance is it?",
    "Which is a vector?",
    "Which is a unit?",
  ]
  expect found.flawed == 1
  expect found.warnings
    == ["file1:5: question 2 is set aside: it doesn't have two or more lettered choices"]
}

type Numbering = dot | bracket | q_colon

fn Numbering.prefix(self, number: Int) -> Text {
  match self {
    :dot => "{number}."
    :bracket => "{number})"
    :q_colon => "Q{number}:"
  }
}

type Ending = short | period | points | no_stop | wrapped | wrapped_at_next_number | list
type Asked { ending: Ending, has_choices: Bool, has_gap: Bool }
type Quiz = List<Asked> where it.size <= 8

// The stem as it's typed, and as it should be read.
fn Asked.stem(self, number: Int, numbering: Numbering) -> (Text, Text) {
  long = "Say what a student finds in sample {number} at a pH of"
  typed = match @ending {
    :short => "Sample {number}"
    :period => "{long} seven."
    :points => "{long} seven. (5 points)"
    :no_stop => "{long} seven"
    :wrapped => "{long}\nseven, and why it is so different from the others"
    :wrapped_at_next_number => "{long}\n{numbering.prefix(number + 1)} Why is it so?"
    :list => {
      // With no choices, only an indent shows that the last item isn't the next question.
      margin = if @has_choices { "" } else { "   " }
      listed = "{long}:\n1. one\n2. two\n3. three"
      return (listed.replace("\n", "\n{margin}"), listed)
    }
  }

  (typed, typed.replace("\n", " "))
}

test "each question is whole in the bank, or has a warning of its own" (
  quiz: Quiz,
  numbering: Numbering,
  first: u8,
  last_has_choices: Bool,
) {
  var typed = "", expected = List<Text>(), warnings = List<Text>()
  last = Asked { ending: :no_stop, has_choices: last_has_choices, has_gap: false }
  for at, asked in quiz.list() + [last] {
    number = Int(first) + 1 + at
    (stem, unwrapped) = asked.stem(number, numbering)
    if asked.has_choices {
      expected.push(unwrapped)
    } else {
      warnings.push(
        "file1:{typed.count("\n") + 1}: question {number} is set aside: it doesn't have two or more lettered choices"
      )
    }

    typed.add("{numbering.prefix(number)} {stem}\n")
    if asked.has_choices { typed.add("*a. tin\nb. iron\n") }
    if asked.has_gap { typed.add("\n") }
  }

  found = read_checked(typed)
  expect stems(found) == expected
  expect found.warnings == warnings and found.flawed == warnings.size
}

test "a question isn't printed without the experiment in a stem that's set aside" {
  found = read_checked("""
    1. Use the following to answer questions 1-3. A bean is planted in the dark. What does it need?
    *a. water
    b. salt

    2. What grows first?
    *a. the root
    b. a leaf

    3. What color is the shoot?
    a. green
    *b. pale yellow

    4. Which is a vector?
    a. speed
    *b. velocity

    5. Which is a unit?
    a. speed
    *b. joule
    """)
  expect stems(found) == ["Which is a vector?", "Which is a unit?"] and found.flawed == 3
  expect found.warnings == [
    "file1:1: question 1 is set aside: it refers to another question, which a shuffle would move",
    "file1:5: question 2 is set aside: its passage is in question 1, which is set aside",
    "file1:9: question 3 is set aside: its passage is in question 1, which is set aside",
  ]
  expect found.comments.has("// 2. What grows first?") and found.comments.has("// *b. pale yellow")
}

// Where an experiment is typed. A stem that has it may have another flaw as well.
type Telling = no_experiment | passage | stem | wrapped_stem | written_stem | unanswered_stem
type RunSize = Int where 1 <= it <= 4
type Run { telling: Telling, size: RunSize, restarts_numbers: Bool }
type Runs = List<Run> where it.size <= 6

test "a question is in the bank with its experiment, or is set aside by name" (runs: Runs) {
  var typed = "", number = 0, usable = List<Text>(), lost = List<(Text, Text)>()
  for id, run in runs {
    if run.restarts_numbers {
      number = 0

      // With no heading, a "1." and a "2." below a written-answer stem are a list in it.
      if not typed.ends_with("salt\n\n") { typed.add("Topic: file1\n") }
    }

    heading = "Use this for questions {number + 1}-{number + run.size}. Bean {id} is planted."
    if run.telling is :passage { typed.add("{heading}\n") }

    for at in 0..run.size {
      number += 1
      stem = "What is step {at} for bean {id}?"
      choices = "\n*a. water\nb. salt"
      question = match if at == 0 { run.telling } else { Telling.no_experiment } {
        :no_experiment | :passage => "{number}. {stem}{choices}"
        :stem => "{number}. {heading} {stem}{choices}"
        :wrapped_stem =>
          "{number}. Answer the questions below. {heading.replace(" q", "\nq")}\n{stem}{choices}"
        :written_stem => "{number}. {heading} {stem}"
        :unanswered_stem => "{number}. {heading} {stem}{choices.replace("*", "")}"
      }

      if run.telling is :no_experiment | :passage {
        usable.push(stem)
      } else {
        lost.push(("file1:{typed.count("\n") + 1}: question {number} is set aside: ", question))
      }

      typed.add("{question}\n\n")
    }
  }

  found = read_checked(typed)
  expect stems(found) == usable
  expect found.flawed == lost.size and found.warnings.size == lost.size
  for at, (warning, question) in lost {
    expect found.warnings[at].starts_with(warning)
    expect found.comments.join("\n").contains("// " + question.replace("\n", "\n// "))
  }
}

test "a run that's read as a list in the stem above it is set aside with that stem" {
  found = read_checked("1. Explain.\n\n1. Use this for questions 1-2.\n\n2. Why?\n*a. x\nb. y")
  expect found.groups.is_empty() and found.flawed == 1 and found.comments.has("// 2. Why?")
}

const lost_passage = "is set aside: it refers to something above it, but has no passage"

test "\"In this experiment\" doesn't go on the test alone" {
  found = read_checked("""
    1. Maria drops a ball from three heights and times each fall. What does she change?
    *a. the height
    b. the time

    2. In this experiment, what does she measure?
    a. the height
    *b. the time

    3. Why should a scientist repeat the same experiment?
    *a. to check the result
    b. to use up supplies

    4. In this experiment, a cart rolls down a ramp. What pulls it?
    *a. gravity
    b. friction
    """)
  expect stems(found) == [
    "Maria drops a ball from three heights and times each fall. What does she change?",
    "Why should a scientist repeat the same experiment?",
    "In this experiment, a cart rolls down a ramp. What pulls it?",
  ]
  expect found.warnings == ["file1:5: question 2 {lost_passage}"] and found.flawed == 1
}

const pointing_openings: List<Text> = [
  "In this experiment",
  "In the same experiment",
  "IN THIS EXPERIMENT",
  "In this\nexperiment",
]

// Reads a question by itself, or below a passage.
fn read_stem(stem: Str, has_passage: Bool) -> Bank {
  heading = if has_passage { "Question 1 is about a ball.\n" } else { "" }
  read_checked("{heading}1. {stem}\n*a. mass\nb. time")
}

test "a stem that only points at an experiment is usable just when it has a passage" {
  opening = each(each(pointing_openings), "In the experiment above")
  rest = each(
    ", what is measured?",
    " the ball is pulled by ____.",
    ", the variable is:",
    ", what does\nMaria measure?",
    ", why are 2.5 g or .5 g used?",
    ", why does Dr. Lee plot mass vs. time?",
    ", why is E. coli kept for 5 min. in the dark?",
    ", what is measured? (2 points)",
  )
  has_passage = each(false, true)
  found = read_stem(opening + rest, has_passage)
  expect stems(found).size == if has_passage { 1 } else { 0 }
  expect found.warnings.all(warning => warning == "file1:1: question 1 {lost_passage}")
  expect found.warnings.size == found.flawed and found.flawed == 1 - stems(found).size
}

test "a stem that could describe its own experiment is usable" {
  opening = each(pointing_openings)
  stem = each(
    "{opening}, a cart rolls. What pulls it?",
    "{opening}, a cart rolls. what pulls it?",
    "{opening}, a cart rolls.What pulls it?",
    "{opening}, a cart is at point A. What pulls it?",
    "{opening}, a cart rolls for 5 ms.\nWhat pulls it?",
    "{opening}, a cart is \"free.\" What pulls it?",
    "{opening}, what pulls the cart? (It rolls down a ramp.)",
    "{opening}:\n- a cart rolls\n- what pulls it?",
    "{opening}, given\n  mass   5 g\n  time   2 s\n\nwhat changes?",
    "{opening}al design, what is a control?",
    "What is a control {opening}?",
  )
  found = read_stem(stem, has_passage: each(false, true))
  expect stems(found).size == 1 and found.warnings.is_empty()
}

fn joined_warning(line: Int) -> Text {
  "file1:1: question 1: line {line} is read as part of the last choice, "
    + "and a blank line above it would make it a passage"
}

test "an experiment isn't printed as the end of a choice without a warning" {
  found = read_checked("""
    1. Which gas do plants take in?
    *a. carbon dioxide
    b. a mixture of nitrogen, argon and other noble gases
    A student grew beans under red, blue and green light for two weeks.
    2. What was the independent variable?
    *a. the color of the light
    b. the height of the plants
    """)
  expect found.warnings == [joined_warning(4)] and found.flawed == 0
  expect found.groups.size == 2 and found.groups.all(group => group.passage is none)
  expect found.groups[0].questions[0].choices[1].wording().ends_with("light for two weeks.")
}

const gases = "a mixture of nitrogen, argon and other noble gases"

fn has_experiment(found: Bank) -> Bool {
  found.groups.last()?.passage is some(text) and text.after.contains("grew beans")
}

test "an experiment below the choices is a passage, or a warning says how to make it one" {
  choices = each(
    "*a. air\nb. tin",
    "*a. air\nb. {gases}",
    "*a. air\nb. {gases}\nthat are all found in the air around us",
    "*a. air\nb. tin, iron,",
    "  a. air\n *b. {gases}",
    "(a) air\n*(b) {gases}",
    "*a. air    b. {gases}",
    "a. air\nb. {gases}",    // This question and the next are set aside.
    "a. air\nb. {gases} *",  // Once the experiment is joined on, the star is no longer last.
  )
  experiment = each(
    "Ana grew beans in sand.",
    "Émile grew beans in sand for a week or two.\nThen he measured all of them.",
  )
  letter_column = choices.lines().filter_map(line => line.find('b'))[0]
  margin = " ".repeat(each(0, letter_column))
  above = "1. Which gas?\n{choices}\n"
  below = "{margin}{experiment}\n2. What grew?\n*a. beans\nb. peas"

  expect has_experiment(read_checked("{above}\n{below}"))

  found = read_checked(above + below)
  told = found.warnings.filter(warning => warning.contains("blank line"))
  expect told == if has_experiment(found) { [] } else { [joined_warning(above.count("\n") + 1)] }
}

test "that warning is given even if the question is set aside with its own passage" {
  found = read_checked(
    "Question 1 is about air.\n*a. x\n1. Which gas?\n*a. air\nb. {gases}\nAna grew beans in sand."
  )
  expect found.groups.is_empty() and found.warnings.any(warning => warning.contains("line 6 is"))
}

test "a line that's plainly wrapped, or isn't in the last choice, has no warning" {
  choices = each(
    "*a. air\nb. {gases}\nthat Ana found in the air",
    "*a. air\nb. {gases}\nAna's 2.5 g sample",
    "*a. air\nb. {gases}\n   Ana found in the air",
    "a. air\n*b. {gases}\n  Ana found in the air",
    "*a. {gases}\nAna found in the air\nb. tin",
    "*a. air\nb. tin\nExplanation: {gases}\nAna found in the air",
  )
  expect read_checked("1. Which gas?\n{choices}").warnings.is_empty()
}

// Each passage as the clean copy words it, with the number of questions that it has.
fn passages(found: Bank) -> List<(Text, Int)> {
  found.groups.filter_map(group => {
    (first, size) = (group.questions[0].number, Int(group.questions.size))
    ((try group.passage).for_questions(first, first + size - 1), size)
  })
}

test "\"For #6-7\" gets its new numbers" {
  found = read_checked("""
    5. What does a newton measure?
    *a. force
    b. time

    For #6-7, use this experiment. Maria drops a ball from three heights.

    6. What does she change?
    *a. the height
    b. the ball

    7. What pulls the ball?
    a. friction
    *b. gravity

    8. What does a joule measure?
    *a. energy
    b. time
    """)
  expect passages(found)
    == [("For questions 2-3, use this experiment. Maria drops a ball from three heights.", 2)]
  expect stems(found).size == 4 and found.warnings.is_empty()
}

test "so does \"for #11 and #12\", while the beakers keep theirs" {
  found = read_checked("""
    Use this for #11 and #12. Beaker #1 holds salt water, and beaker #2 holds pure water.

    11. In this experiment, which beaker freezes first?
    a. beaker #1
    *b. beaker #2

    12. Which beaker conducts better?
    *a. beaker #1
    b. beaker #2

    13. What does a joule measure?
    *a. energy
    b. time
    """)
  expect passages(found) == [
    ("Use this for questions 1-2. Beaker #1 holds salt water, and beaker #2 holds pure water.", 2),
  ]
  expect found.groups[0].questions[0].choices[1].wording() == "beaker #2"
  expect stems(found).size == 3 and found.warnings.is_empty()
}

const two_choices = "\n*a. tin\nb. iron\n"

test "a passage that says \"for #6-7\" is read as if it said \"for questions 6-7\"" {
  above = each(
    "",
    "5. Why?{two_choices}\n",
    "5. Which gas?\n*a. air\nb. {gases}\n",
    "2. Which gas?\n*a. air\nb. {gases}\n",
    "5. Explain how a plant gets its energy from the sun. (5 points)\n",
    "Question 5 is about air.\n5. Why?{two_choices}",
  )
  heading = each(
    "For @, use this experiment. Ice melts.",
    "FOR @:\nIce melts",
    "for @, think of ice.",
    "Use Dr. Lee's 2.5 g of ice for @.",
    "Passage:\nUse this for\n@. Ice melts.",
    "Note: for @, think of ice.",
    "For @, answer the questions below. Ice melts.",
    "For @, use the same experiment.",
    "For @, use the ice from questions 1-2.",
    "For @, choose the best answer.",
  )
  below = "\n6. One?{two_choices}7. Two?{two_choices}8. Three?{two_choices}"
  hashed = read_checked(above + heading.replace("@", each("#6-7", "#6 and #7", "#6–#7")) + below)
  worded = read_checked(above + heading.replace("@", "questions 6-7") + below)
  expect hashed.groups == worded.groups
  expect hashed.warnings == worded.warnings and hashed.flawed == worded.flawed
}

test "a \"#\" anywhere else is only part of the words" {
  typed = each(
    "Ice is put in beakers #2 and #3.\n\n2. Why?{two_choices}",
    "Ice melts. The times for #2 and #3 are short.\n\n2. Why?{two_choices}",
    "Ice melts:\n- slowly for #2 and #3.\n\n2. Why?{two_choices}",
    "The time for #2 is short.\n\n2. Why?{two_choices}",
    "Use this for question 2. The times for #2 and #3 are short.\n2. Why?{two_choices}",
    "1. For #1-2, why is the time short?{two_choices}2. Why?{two_choices}",
    "1. Which gas?\n*a. air\nb. {gases}\nfor #2 and #3\n2. Why?{two_choices}",
    "4. Which gas?\n*a. air\nb. {gases}\nfor #2 and #3.\n5. Why?{two_choices}",
    "4. Which gas?{two_choices}Note: it's the same for #2 and #3.\n5. Why?{two_choices}",
  )
  found = read_checked(typed)
  unhashed = read_checked(typed.replace("#", "@"))
  expect clean_copy.write(found) == clean_copy.write(unhashed).replace("@", "#")
  expect found.warnings == unhashed.warnings and found.flawed == 0
}

test "a stem that names the questions after it takes them with it" {
  found = read_checked("""
    1. Which is a gas?
    a. iron
    *b. neon

    2. A bean is grown in the dark. Use this for questions 3-4.

    3. What is the variable?
    *a. light
    b. water

    4. What is the control?
    *a. a lit bean
    b. a dry bean

    5. Which is a metal?
    *a. iron
    b. neon
    """)
  expect stems(found) == ["Which is a gas?", "Which is a metal?"] and found.flawed == 3
  expect found.warnings == [
    "file1:5: question 2 is set aside: it doesn't have two or more lettered choices",
    "file1:7: question 3 is set aside: its passage is in question 2, which is set aside",
    "file1:11: question 4 is set aside: its passage is in question 2, which is set aside",
  ]
}

test "no question that a stem is for goes on the test, however that stem is wrapped" {
  (named, last) = each(
    ("questions 2-4", 4),
    ("questions 3-4", 4),
    ("questions 3, 4 and 5", 5),
    ("question 3", 3),
    ("the next two questions", 4),
  )
  said = "the dark. Use this for {named}. It turns pale.".words().list()
  at = each(0..said.size)
  (above, below) = (said[..at].join(" "), said[at..].join(" "))

  // With no indent, only an unfinished sentence shows that the line isn't a passage.
  link = each(" ", "\n   ", if above.ends_with(".") { "\n  " } else { "\n" })
  stem = "A bean is put in a pot of soil and grown in {above}".trim_end() + link + below
  ending = each(two_choices, "\na. tin\nb. iron\n", "\n", "\n\n")
  later = List.filled_by(4, index => "{index + 3}. Is it {index + 3}?{two_choices}")
  found = read_checked("1. Is it 1?{two_choices}2. {stem}{ending}{later.join("")}")

  kept = [1, 3, 4, 5, 6].filter(number => number == 1 or number > last)
  expect stems(found) == kept.map(number => "Is it {number}?") and found.flawed == last - 1
  for number in 2..=last {
    expect found.warnings.any(warning => warning.contains("question {number} is set aside"))
  }
}

test "a passage of its own below a written-answer question is still a passage" {
  above = each("Explain.\n", "Explain.\n\n   ", "Name {gases} (5 points)\n", "Name {gases}\n\n")
  heading = each("For questions 3-4, think of ice.", "for questions 3-4, think of ice.")
  found = read_checked("2. {above}{heading}\n3. Why?{two_choices}4. How?{two_choices}")
  expect passages(found).map(((_, size)) => size) == [2] and found.flawed == 1
}
