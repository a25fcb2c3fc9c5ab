// Lists each section as a letter for its role, and the numbers of its first and last lines.
fn outline(typed: Str) -> Text {
  found = lines.read_all(typed.split(';').map(line => "{line}"))
  parts = split(found, conventions.recognize(found)).map(section => {
    role = match section.role {
      :topic(_) => "T"
      :passage_end => "E"
      :loose_text => "L"
      :question(_) => "Q"
    }

    "{role}{section.lines[0].number}-{section.lines[section.lines.size - 1].number}"
  })

  parts.join(" ")
}

const long = "the water in the flask is slowly heated up to"

test "headings, loose text and questions are told apart" {
  expect outline("Topic: Ice;;Some text.;1. Why?;a. x;*b. y;;---;2) How?;a. x;b. y;Answer: a;END")
    == "T1-1 L3-3 Q4-6 Q9-12 E13-13"
  expect outline("") == ""
}

test "numbers may skip, restart or change style" {
  expect outline("4. Why?;a. x;*b. y;9) How?;a. x;*b. y;1. Who?;a. x;*b. y") == "Q1-3 Q4-6 Q7-9"
}

test "a wrapped line that begins with a number isn't a stem" {
  expect outline("4. {long};100. Why?;a. x;*b. y") == "Q1-4"
  expect outline("4. {long};{each("5) Why?", "   5. Why?")};a. x;*b. y") == "Q1-4"
  expect outline("4. Why?;a. {long};5. Then it boils;*b. y") == "Q1-4"
  expect outline("4. Why?;*a. x;b. {long};100. Then it boils;;5. How?;a. x;*b. y") == "Q1-4 Q6-8"
}

test "the next number below a stem is a stem, even at the end of the file" {
  expect outline("4. {long};5. Why?;a. x;*b. y") == "Q1-1 Q2-4"
  expect outline("4. {long};5. {long};6. Explain") == "Q1-1 Q2-2 Q3-3"
  expect outline("1. {long};2. Order these:;1. p;2. q;a. x;*b. y;3. How?") == "Q1-1 Q2-6 Q7-7"
  expect outline("1. {long};2. Why?;a. x;b. {long};2. Then it boils;*c. y") == "Q1-1 Q2-6"
  expect outline("1. {long};2. {long};3. Why?;a. x;*b. y;;2. How?") == "Q1-1 Q2-2 Q3-5 Q7-7"
}

test "but it's a wrapped line if the question after it has that number" {
  expect outline("4. {long};5. Why?;a. x;*b. y;5. How?") == "Q1-4 Q5-5"
  expect outline("4. {long};5. {long};5. How?;a. x;*b. y") == "Q1-2 Q3-5"
  expect outline("4. {long};5. Why?;a. x;*b. y;;Steps:;1. mix;2. heat;;5. How?;a. x;*b. y")
    == "Q1-4 L6-8 Q10-12"

  // A line below a finished sentence isn't wrapped, so this is only a number that's typed twice.
  expect outline("4. Explain.;5. Why?;a. x;*b. y;5. How?;a. x;*b. y") == "Q1-1 Q2-4 Q5-7"
}

test "a numbered list in a stem belongs to it" {
  expect outline("2. Order these:;1. p;2. q;3. r;a. x;*b. y") == "Q1-6"
  expect outline("2. Order these:;;1. p;;2. q;;3. r;;a. x;*b. y") == "Q1-10"
  expect outline("1. Why?;a. x;*b. y;7. Order these:;1. p;2. q;a. x;*b. y") == "Q1-3 Q4-8"
}

test "numbered steps in loose text belong to it" {
  expect outline("Steps:;1. mix;2. heat;3. Why?;a. x;*b. y") == "L1-3 Q4-6"
  expect outline("Steps:;1. mix;2. heat;;3. Order these:;1. p;2. q;a. x;*b. y") == "L1-3 Q5-9"
  expect outline("Some text.;1. Order these:;1. p;2. q;a. x;*b. y") == "L1-1 Q2-6"
}

test "a question with no choices doesn't swallow what follows" {
  expect outline("4. Explain.;{each(1, 5, 9)}. Why?;a. x;*b. y") == "Q1-1 Q2-4"
  expect outline("2. Define:;1. p;2. q;;3. Why?;a. x;*b. y") == "Q1-3 Q5-7"
  expect outline("4. Explain.;;Some text.;5. Why?;a. x;*b. y") == "Q1-1 L3-3 Q4-6"
}

test "text after the choices is loose, unless it's wrapped from the last" {
  expect outline("1. Why?;*a. x;b. y;{each("and z", "   Zinc")}") == "Q1-4"
  expect outline("1. Why?;*a. x;b. y;c. {each("Both A and", "A,")};B") == "Q1-5"
  expect outline("1. Why?;*a. x;b. {long};Monday") == "Q1-4"
  expect outline("1. Why?;*a. x;b. y;Some text.") == "Q1-3 L4-4"
  expect outline("1. Why?;*a. x;b. y;;some text.") == "Q1-3 L5-5"
  expect outline("1. Why?;;*a. x;;more;;b. y") == "Q1-7"
}

test "a passage that announces itself needs no gap" {
  heading = each("Use this for questions 2-3.", "Passage:", "Note: the next question is about ice.")
  expect outline("1. Why?;*a. x;b. {long};{heading};2. How?;*a. x;b. y") == "Q1-3 L4-4 Q5-7"
  expect outline("1. Explain.;{heading};2. How?;*a. x;b. y") == "Q1-1 L2-2 Q3-5"
  expect outline("1. Read this.;{heading};How?;*a. x;b. y") == "Q1-5"
}

test "a passage's opening may be wrapped" {
  expect outline("1. Why?;*a. x;b. {long};Use the following for;questions 2-3.") == "Q1-3 L4-5"
}

test "an explanation isn't a passage" {
  expect outline("1. Why?;*a. x;b. y;Explanation: as in question 4;2. How?") == "Q1-4 Q5-5"
}
