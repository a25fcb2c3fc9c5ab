// A choice is printed with all of its own words and nothing else, or else the teacher is told.
import ./bank { Bank }
import ./samples { read_checked }

// The first question's choices, with a star before each answer.
fn listed(found: Bank) -> List<Text> {
  found.groups[0].questions[0].choices.map(
    choice => (if choice.is_correct { "*" } else { "" }) + choice.wording()
  )
}

const second = "\n2. How?\n*a. x\nb. y"

test "a choice that's wrapped before \"experiment\" keeps that word" {
  start = "to be sure that there is only one variable in the"
  found = read_checked("1. Why?\n*a. tin\nb. {start}\n   experiment{second}")
  expect listed(found) == ["*tin", "{start} experiment"] and found.warnings.is_empty()
}

test "a choice that's wrapped before \"source:\" doesn't lose its end without a word" {
  found =
    read_checked("1. Why?\na. the plant gets all of its energy from one\nsource: the sun\n*b. soil")
  expect found.warnings.size == 1 and found.warnings[0].starts_with("file1:3: ")
}
