fn possible(text: Str) -> Text {
  places = Set.of(find(text).possible_places()).keys().sorted()
  places.map(place => "{question.letter(place)}").join("")
}

fn reworded(text: Str) -> Text? { find(text).as_mentions().map(choice => choice.wording()) }

test "articles and units aren't letters" {
  expect possible(each("A cell wall", "It has a nucleus", "25 °C", "2 A", "DNA", "C3 plants")) == ""
}

test "anything else that stands alone may be" {
  expect possible("Vitamin C") == "C"
  expect possible("Plant A grew") == "A"
  expect possible("A is larger") == "A"
  expect possible("A causes B") == "AB"
  expect possible("same as a") == "A"
  expect possible(each("A through C", "a-c", "(a) to (c)")) == "ABC"
}

test "lists of letters are read as mentions" {
  expect reworded(each("Both A and C", "Both c and a", "Both (a) and (c)", "Both a) and c)"))
    == "Both A and C"
  expect reworded("A, B and D are correct.") == "A, B, and D are correct."
  expect reworded("neither b nor a") == "neither A nor B"
  expect reworded("A&B") == "A & B"
  expect reworded("A and C, but not B") == "A and C, but not B"
  expect reworded("Same as choice b, with a lid") == "Same as choice B, with a lid"
}

test "wording that may not be about choices, or can't be reordered, isn't" {
  expect reworded(each("A", "B only", "Vitamins A and C", "A and C increase", "salt")) is none
  expect reworded(each("A and B or C", "A through C", "A + B", "Choice A, in beaker B")) is none
}
