// A key gives just the choices that the answer line meant.
import ./question
import ./samples { read_checked }

// The letters on the key of a file's one question, or none if it's set aside.
fn key_of(typed: Str) -> Text? {
  found = read_checked(typed)
  places = question.answers((try found.groups.first()).questions[0].choices)
  places.map(place => "{question.letter(place)}").join("")
}

test "an answer line is read whole" {
  (answer, key) = each(("A-C", "ABC"), ("A,\nC", "AC"), ("it gets hot\nand boils", "B"))
  expect key_of("1. Why?\na. it gets hot\nb. it gets hot and boils\nc. it melts\nAnswer: {answer}")
    == key
}
