// A question reaches the test whole, with all that it needs, or else the teacher is told.
import ./bank { Bank }
import ./clean_copy
import ./samples { bank_of }

// Reads a file, and checks that its clean copy reads back as the same bank.
fn read_checked(typed: Str) -> Bank {
  found = bank_of([typed])
  again = bank_of([clean_copy.write(found)])
  expect again.groups == found.groups and again.comments == found.comments and again.flawed == 0
  found
}

fn stems(found: Bank) -> List<Text> {
  found.groups.flat_map(group => group.questions.map(question => question.stem))
}

test "a written-answer question doesn't swallow the next" {
  found = read_checked("""
    1. Which is a scalar?
    *a. speed
    b. velocity
    2. Explain how a plant gets its energy from the sun. (5 points)
    3. Which is a vector?
    a. speed
    *b. velocity
    """)
  expect stems(found) == ["Which is a scalar?", "Which is a vector?"] and found.flawed == 1
  expect found.warnings
    == ["file1:4: question 2 is set aside: it doesn't have two or more lettered choices"]
}

test "the next number stays in a stem if the question after it has that number" {
  found = read_checked("""
    1. A student tests some vinegar and finds that it has a pH of
    2. What kind of substance is it?
    *a. an acid
    b. a base
    2. Name the part of the cell that releases energy from glucose
    3. Which is a vector?
    a. speed
    *b. velocity
    4. Which is a unit?
    a. speed
    *b. joule
    """)
  expect stems(found) == [
    "A student tests some vinegar and finds that it has a pH of 2. What kind of substance is it?",
    "Which is a vector?",
    "Which is a unit?",
  ]
  expect found.flawed == 1
  expect found.warnings
    == ["file1:5: question 2 is set aside: it doesn't have two or more lettered choices"]
}
