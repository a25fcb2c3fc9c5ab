// "For #6-7" names a passage's questions, and any other "#" is only part of the words.
import ./clean_copy
import ./samples { gases, passages, read_checked, stems, two_choices }

test "\"For #6-7\" gets its new numbers" {
  found = read_checked("""
    5. What does a newton measure?
    *a. force
    b. time

    For #6-7, use this experiment. Maria drops a ball from three heights.

    6. What does she change?
    *a. the height
    b. the ball

    7. What pulls the ball?
    a. friction
    *b. gravity

    8. What does a joule measure?
    *a. energy
    b. time
    """)
  expect passages(found)
    == [("For questions 2-3, use this experiment. Maria drops a ball from three heights.", 2)]
  expect stems(found).size == 4 and found.warnings.is_empty()
}

test "so does \"for #11 and #12\", while the beakers keep theirs" {
  found = read_checked("""
    Use this for #11 and #12. Beaker #1 holds salt water, and beaker #2 holds pure water.

    11. In this experiment, which beaker freezes first?
    a. beaker #1
    *b. beaker #2

    12. Which beaker conducts better?
    *a. beaker #1
    b. beaker #2

    13. What does a joule measure?
    *a. energy
    b. time
    """)
  expect passages(found) == [
    ("Use this for questions 1-2. Beaker #1 holds salt water, and beaker #2 holds pure water.", 2),
  ]
  expect found.groups[0].questions[0].choices[1].wording() == "beaker #2"
  expect stems(found).size == 3 and found.warnings.is_empty()
}

test "a passage that says \"for #6-7\" is read as if it said \"for questions 6-7\"" {
  above = each(
    "",
    "5. Why?{two_choices}\n",
    "5. Which gas?\n*a. air\nb. {gases}\n",
    "2. Which gas?\n*a. air\nb. {gases}\n",
    "5. Explain how a plant gets its energy from the sun. (5 points)\n",
    "Question 5 is about air.\n5. Why?{two_choices}",
  )
  heading = each(
    "For @, use this experiment. Ice melts.",
    "FOR @:\nIce melts",
    "for @, think of ice.",
    "Use Dr. Lee's 2.5 g of ice for @.",
    "Passage:\nUse this for\n@. Ice melts.",
    "Note: for @, think of ice.",
    "For @, answer the questions below. Ice melts.",
    "For @, use the same experiment.",
    "For @, use the ice from questions 1-2.",
    "For @, choose the best answer.",
  )
  below = "\n6. One?{two_choices}7. Two?{two_choices}8. Three?{two_choices}"
  hashed = read_checked(above + heading.replace("@", each("#6-7", "#6 and #7", "#6–#7")) + below)
  worded = read_checked(above + heading.replace("@", "questions 6-7") + below)
  expect hashed.groups == worded.groups
  expect hashed.warnings == worded.warnings and hashed.flawed == worded.flawed
}

test "a \"#\" anywhere else is only part of the words" {
  typed = each(
    "Ice is put in beakers #2 and #3.\n\n2. Why?{two_choices}",
    "Ice melts. The times for #2 and #3 are short.\n\n2. Why?{two_choices}",
    "Ice melts:\n- slowly for #2 and #3.\n\n2. Why?{two_choices}",
    "The time for #2 is short.\n\n2. Why?{two_choices}",
    "Use this for question 2. The times for #2 and #3 are short.\n2. Why?{two_choices}",
    "1. For #1-2, why is the time short?{two_choices}2. Why?{two_choices}",
    "1. Which gas?\n*a. air\nb. {gases}\nfor #2 and #3\n2. Why?{two_choices}",
    "4. Which gas?\n*a. air\nb. {gases}\nfor #2 and #3.\n5. Why?{two_choices}",
    "4. Which gas?{two_choices}Note: it's the same for #2 and #3.\n5. Why?{two_choices}",
  )
  found = read_checked(typed)
  unhashed = read_checked(typed.replace("#", "@"))
  expect clean_copy.write(found) == clean_copy.write(unhashed).replace("@", "#")
  expect found.warnings == unhashed.warnings and found.flawed == 0
}
