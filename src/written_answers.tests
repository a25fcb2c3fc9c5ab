// A question with no choices is set aside by itself, and never swallows the next.
import ./samples { read_checked, stems }

test "a written-answer question doesn't swallow the next" {
  found = read_checked("""
    1. Which is a scalar?
    *a. speed
    b. velocity
    2. Explain how a plant gets its energy from the sun. (5 points)
    3. Which is a vector?
    a. speed
    *b. velocity
    """)
  expect stems(found) == ["Which is a scalar?", "Which is a vector?"] and found.flawed == 1
  expect found.warnings
    == ["file1:4: question 2 is set aside: it doesn't have two or more lettered choices"]
}

test "the next number stays in a stem if the question after it has that number" {
  found = read_checked("""
    1. A student tests some vinegar and finds that it has a pH of
    2. What kind of substance is it?
    *a. an acid
    b. a base
    2. Name the part of the cell that releases energy from glucose
    3. Which is a vector?
    a. speed
    *b. velocity
    4. Which is a unit?
    a. speed
    *b. joule
    """)
  expect stems(found) == [
    "A student tests some vinegar and finds that it has a pH of 2. What kind of substance is it?",
    "Which is a vector?",
    "Which is a unit?",
  ]
  expect found.flawed == 1
  expect found.warnings
    == ["file1:5: question 2 is set aside: it doesn't have two or more lettered choices"]
}

type Numbering = dot | bracket | q_colon

fn Numbering.prefix(self, number: Int) -> Text {
  match self {
    :dot => "{number}."
    :bracket => "{number})"
    :q_colon => "Q{number}:"
  }
}

type Ending = short | period | points | no_stop | wrapped | wrapped_at_next_number | list
type Asked { ending: Ending, has_choices: Bool, has_gap: Bool }
type Quiz = List<Asked> where it.size <= 8

// The stem as it's typed, and as it should be read.
fn Asked.stem(self, number: Int, numbering: Numbering) -> (Text, Text) {
  long = "Say what a student finds in sample {number} at a pH of"
  typed = match @ending {
    :short => "Sample {number}"
    :period => "{long} seven."
    :points => "{long} seven. (5 points)"
    :no_stop => "{long} seven"
    :wrapped => "{long}\nseven, and why it is so different from the others"
    :wrapped_at_next_number => "{long}\n{numbering.prefix(number + 1)} Why is it so?"
    :list => {
      // With no choices, only an indent shows that the last item isn't the next question.
      margin = if @has_choices { "" } else { "   " }
      listed = "{long}:\n1. one\n2. two\n3. three"
      return (listed.replace("\n", "\n{margin}"), listed)
    }
  }

  (typed, typed.replace("\n", " "))
}

test "each question is whole in the bank, or has a warning of its own" (
  quiz: Quiz,
  numbering: Numbering,
  first: u8,
  last_has_choices: Bool,
) {
  var typed = "", expected = List<Text>(), warnings = List<Text>()
  last = Asked { ending: :no_stop, has_choices: last_has_choices, has_gap: false }
  for at, asked in quiz.list() + [last] {
    number = Int(first) + 1 + at
    (stem, unwrapped) = asked.stem(number, numbering)
    if asked.has_choices {
      expected.push(unwrapped)
    } else {
      warnings.push(
        "file1:{typed.count("\n") + 1}: question {number} is set aside: it doesn't have two or more lettered choices"
      )
    }

    typed.add("{numbering.prefix(number)} {stem}\n")
    if asked.has_choices { typed.add("*a. tin\nb. iron\n") }
    if asked.has_gap { typed.add("\n") }
  }

  found = read_checked(typed)
  expect stems(found) == expected
  expect found.warnings == warnings and found.flawed == warnings.size
}
