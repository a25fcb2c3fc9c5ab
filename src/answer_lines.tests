// A key gives just the choices that the answer line meant.
import ./question
import ./samples { read_checked }

// The letters on the key of a file's one question, or none if it's set aside.
fn key_of(typed: Str) -> Text? {
  found = read_checked(typed)
  places = question.answers((try found.groups.first()).questions[0].choices)
  places.map(place => "{question.letter(place)}").join("")
}

test "an answer line is read whole" {
  (answer, key) = each(("A-C", "ABC"), ("A,\nC", "AC"), ("it gets hot\nand boils", "B"))
  expect key_of(
    "1. Why?\na. it gets hot\nb. it gets hot and boils\nc. it melts\nd. it cools\nAnswer: {answer}"
  ) == key
}

// Some of these begin as another does, and some could be taken for letters.
const wordings: List<Text> = ["it gets hot", "it gets hot and boils", "A", "A and B", "it melts"]

fn with_answer(answer: Str) -> Text {
  choices = List.filled_by(5, place => "{question.letter(place)}. {wordings[place]}\n")
  "1. Mark all that apply.\n{choices.join("")}Answer: {answer}"
}

test "however an answer is worded and wrapped, the key has it or there's a warning" {
  (answer, key) = each(
    ("it gets hot", "A"),
    ("it gets hot and boils", "B"),
    ("B. it gets hot and boils", "B"),
    ("C. A", "C"),
    ("D. A and B", "D"),
    ("A and B", "D"),
    ("b and e", "BE"),
    ("A, C, and E", "ACE"),
    ("B-D", "BCD"),
    ("a – c", "ABC"),
    ("A-C, E", "ABCE"),
  )
  said = answer.words().list()
  at = each(1..=said.size)
  typed = with_answer("{said[..at].join(" ")}\n{each("", "   ")}{said[at..].join(" ")}")
  expect key_of(typed) == key or at < said.size and not read_checked(typed).warnings.is_empty()
}

test "a remark below an answer is still a note" {
  typed = with_answer("{each("B", "it gets hot and boils")}\nas we saw in lab C")
  expect key_of(typed) == "B"
  expect read_checked(typed).groups[0].questions[0].notes == ["Note: as we saw in lab C"]
}

test "a letter that's also another choice's wording has a warning" {
  expect key_of(with_answer("A")) == "A"
  expect read_checked(with_answer("A")).warnings == [
    "file1:1: question 1: the answer \"A\" is taken for a letter, though it's what choice C says",
  ]
  expect read_checked("1. Which point?\na. A\nb. B\nAnswer: B").warnings.is_empty()
}

test "a chain of hyphens is a list, and not two ranges" {
  expect key_of(with_answer("A-B-E")) == "ABE"
}
