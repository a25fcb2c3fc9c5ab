fn scope_of(text: Str) -> Scope? { find_phrase(text)?.scope }

fn renumbered(text: Str, first: Int, last: Int) -> Text {
  Passage.around(text, find_phrase(text) else panic("it has a phrase")).for_questions(first, last)
}

test "numbered questions are found" {
  phrase = each("4-6", "4 – 6", "#4-#6", "4 through 6", "4 to 6", "4, 5, and 6", "4, 5 & 6")
  expect scope_of("For questions {phrase}, 20 seeds were planted.") == :numbers(4, 6)
  expect scope_of("Question 7 refers to this.") == :numbers(7, 7)
}

test "questions that are counted or only pointed at are found" {
  expect scope_of(each("For the next three questions:", "Do the 3 questions below.")) == :next(3)
  expect scope_of("Use this for the next question.") == :next(1)
  expect scope_of(each("Use it for the following questions.", "See the questions that follow."))
    == :unstated
  expect scope_of("A student asked a question. 4 plants were used.") is none
}

test "a passage keeps its own wording, with new numbers" {
  expect renumbered("Base your answers to questions 5 and 6 on it.", 11, 12)
    == "Base your answers to questions 11-12 on it."
  expect renumbered("The next two questions refer to ice.", 3, 3) == "Question 3 refers to ice."
  expect renumbered("Question 9 is about ice.", 1, 2) == "Questions 1-2 are about ice."
  expect renumbered("Use ice for questions 1-1.", 2, 2) == "Use ice for question 2."
  expect Passage.introduced("Ice melts.").for_questions(1, 2)
    == "Use the following to answer questions 1-2.\n\nIce melts."
}

test "labels are told from sentences" {
  expect has_label(each("Passage:", "PASSAGE II", "Experiment 2: Ice was warmed."))
  expect not has_label(each("experiment.", "Experiment with ice: what happens?", "passage of air"))
}
