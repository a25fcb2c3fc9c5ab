// The questions that a passage is for stay beneath it, or else the teacher is told.
import ./bank { Bank }
import ./samples { read_checked }

const choices = "\n*a. x\nb. y\n"

// The stems beneath the passage that has these words.
fn stems_under(found: Bank, said: Str) -> List<Text> {
  found.groups
    .filter(group => group.passage?.for_questions(1, 2).contains(said) == true)
    .flat_map(group => group.questions.map(asked => asked.stem))
}

test "a unit at the start of a line doesn't hide a passage" {
  text = "Use this for questions 5-6. A ball is dropped from a height of 25\nm. Then it's timed."
  found = read_checked("4. Who?{choices}\n{text}\n\n5. Why?{choices}6. How?{choices}")
  expect stems_under(found, "25 m. Then") == ["Why?", "How?"] and found.warnings.is_empty()
}
