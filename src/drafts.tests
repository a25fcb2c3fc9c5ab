import ./samples

fn draft_of(typed: Str) -> Draft {
  found = lines.read_all(typed.split(';').map(line => "{line}"))
  :numbered(prefix) = found[0].kind else panic("the first line is a stem")
  habits = conventions.recognize(found)
  read(prefix, found, choice_lines.sort_out(found, habits).tail, "", habits)
}

// The stem and the choices, with a star before each answer.
fn summary(typed: Str) -> Text {
  found = draft_of(typed).question
  "{found.stem} {samples.starred(found).join("|")}"
}

test "an answer may be marked in many ways" {
  ending = each(
    "*b. Ice",
    "b. Ice *",
    "b. Ice*",
    "b. Ice;Answer: B",
    "b. Ice;;ANS: (b)",
    "b. Ice;ANS:    B    PTS: 1",
    "b. Ice;Answer: ice",
    "b. Ice;Answer: B. Ice",
    "*b. Ice;Answer: b",
    "*b. Ice;Answer: ____",
  )
  expect summary("1. Which is;cold?;a. Tea;{ending}") == "Which is cold? Tea|*Ice"
}

test "a star may be at the end of a wrapped line" {
  expect summary("1. Why?;a. x;b. it is;  cold *") == "Why? x|*it is cold"
}

test "a star that's part of a choice is kept" {
  expect summary("1. Which?;a. π*;*b. σ*") == "Which? π*|*σ*"
  expect summary("1. Which?;a. *E. coli*;b. yeast*") == "Which? *E. coli*|*yeast"
}

test "a last star that goes against the file's habit is a doubt" {
  found = lines.read_all(["1. Which?", "a. salt", "b. tin*"])
  habits = Conventions { ..conventions.recognize(found), marking: :leading_star }
  tail = choice_lines.sort_out(found, habits).tail
  draft = read(Numbered { number: 1, style: "1.", rest: "Which?" }, found, tail, "", habits)
  expect question.answers(draft.question.choices) == [1] and draft.doubts.size == 1
}

test "an answer in words is matched with care" {
  expect summary("1. Which?;a. TT;b. Tt;Answer: Tt") == "Which? TT|*Tt"
  expect draft_of("1. Which?;a. TT;b. Tt;Answer: tt") fails :unknown_answer
  expect summary("1. Which?;a. x1;b. y1;c. A and B;Answer: A and B") == "Which? x1|y1|*A and B"
}

test "guesses are reported" {
  expect summary("1. Which?;a. x;b. y;c. z;Answer: A, C") == "Which? *x|y|*z"
  expect draft_of("1. Which?;*a. x;b. y;*c. z").doubts.size == 1
  expect draft_of("1. Mark all that apply.;*a. x;b. y;*c. z").doubts.is_empty()
  expect summary("1. Which?;*a. None of the above;b. ice") == "Which? ice|*None of the above"
  expect draft_of("1. Which?;*a. None of the above;b. ice").doubts.size == 1
}

test "a flawed question is refused" {
  (typed, flaw) = each(
    ("1.;a. x;*b. y", Flaw.no_stem),
    ("1. Explain.", :no_choices),
    ("1. Why?;*a. x", :no_choices),
    ("1. Why?;a. x;b. y;*d. z", :out_of_sequence),
    ("1. Why?;a. x;*b. y;a. x;b. y", :out_of_sequence),
    ("1. Why?;*b. y;a. x;b. y", :out_of_sequence),
    ("1. Why?;a.;*b. y", :empty_choice),
    ("1. Why?;a. w    c. y;more;*b. x    d. z", :tangled),
    ("1. Why?;a. x;b. y", :no_answer),
    ("1. Why?;* a. x;* b. y", :all_starred),
    ("1. Why?;a. x;b. y;Answer: C", :unknown_answer),
    ("1. Why?;a. x;b. y;Answer: a. y", :unknown_answer),
    ("1. Why?;*a. x;b. y;Answer: B", :answers_differ),
    ("1. Why?;a. None of the above;b. tin;*c. B rusts", :none_is_stuck),
    ("2. Why did the ice in question 1 melt?;a. x;*b. y", :cites_question),
    ("2. Why?;a. x;*b. as in the previous question", :cites_question),
    ("2. Why is that so in the question above?;a. x;*b. y", :cites_question),
    ("2. In the experiment above, why?;a. x;*b. y", :lost_passage),
  )
  expect draft_of(typed) fails flaw
}
