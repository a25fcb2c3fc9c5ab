import ./references { TypedChoice }
import ./samples { bank_of, starred }

// `texts` has bars between its choices, and a star before each that's right.
fn question_of(texts: Str, stem: Str = "Which?") -> Question {
  typed = texts.split('|')
    .map(text => TypedChoice { text: text.trim_prefix("*"), is_correct: text.starts_with("*") })

  Question { stem, choices: references.choices(typed, stem) }
}

// Everything that 200 tries leave of a question.
fn outcomes(texts: Str, limit: Limit, stem: Str = "Which?") -> List<Text> {
  asked = question_of(texts, stem)
  var rng = random.new(1)
  Set.of(List.filled_by(200, _ => starred(from_question(asked, "", limit, edit rng)).join("|")))
    .keys()
    .sorted()
}

test "any of the wrong choices may go, and the rest keep their order" {
  expect outcomes("tin|*ice|air|oil", 3) == ["*ice|air|oil", "tin|*ice|air", "tin|*ice|oil"]
  expect outcomes("tin|*ice|air|oil", 2) == ["*ice|air", "*ice|oil", "tin|*ice"]
  expect outcomes("tin|*ice|air", each(3, 4, 27)) == ["tin|*ice|air"]
}

test "every right answer stays, and one wrong choice" {
  expect outcomes("*tin|ice|*iron|air|*zinc", each(2, 3, 4))
    == ["*tin|*iron|air|*zinc", "*tin|ice|*iron|*zinc"]
}

test "a right choice keeps those that it names, under their new letters" {
  expect outcomes("ice|tin|air|iron|*Both B and D", each(2, 3)) == ["tin|iron|*Both A and B"]
}

test "a wrong one only stays if there's room for them" {
  expect outcomes("*ice|tin|air|Both A and C", 2) == ["*ice|air", "*ice|tin"]
  expect outcomes("*ice|tin|air|Both A and C", 3) == ["*ice|air|Both A and B", "*ice|tin|air"]
}

test "\"all of the above\" has the same choices above it, or is dropped" {
  expect outcomes("tin|ice|air|*All of the above|None of the above", each(2, 3, 4))
    == ["tin|ice|air|*All of the above"]
  expect outcomes("tin|*ice|air|All of the above", 3) == ["tin|*ice|air"]
}

test "\"none of the above\" is like any other choice, and stays last" {
  expect outcomes("tin|ice|*None of the above", 2)
    == ["ice|*None of the above", "tin|*None of the above"]
  expect outcomes("tin|*ice|None of the above", 2) == ["*ice|None of the above", "tin|*ice"]
}

test "a letter that isn't rewritten has the same choice behind it" {
  expect outcomes("tin|ice|air|oil|*A and C melt", 3) == ["tin|ice|air|*A and C melt"]
  expect outcomes("tin|ice|air|*oil", 2, "Why is choice B wrong?") == ["tin|ice|*oil"]
}

test "so has one in a passage" {
  typed = "In question 1, choice B is frozen.\n1. Which?\na. tin\nb. ice\nc. air\n*d. oil"
  var rng = random.new(1)
  expect starred(from_groups(bank_of([typed]).groups, 2, edit rng)[0].questions[0]).join("|")
    == "tin|ice|*oil"
}

test "choices that need each other stay or go together" {
  expect outcomes("B melts|A is cold|tin|*ice", 3) == ["B melts|A is cold|*ice"]
  expect outcomes("*ice|tin|the first two|the last two", 3) == ["*ice|tin"]
}

table Wording | text: Str {
  plain       | "tin"
  both        | "Both A and C"
  later       | "Neither D nor E"
  unsure      | "B melts"
  unsure_late | "D melts"
  all_above   | "All of the above"
  all_these   | "All of these"
  pair        | "Both"
  position    | "The first two"
  none_above  | "None of the above"
}

// Half of them are ordinary, and about a quarter are right.
type Sample { wording: Wording?, stars: [Bool; 2] }

// The size of every set of choices that could stay, found by trying them all.
fn possible_sizes(choices: Choices) -> List<Int> {
  needed = needs.of_choices(choices)
  all = question.first_places(choices.size)
  subsets = List.filled_by(1 << choices.size, bits => all.filter(at => ((bits >> at) & 1) == 1))
  allowed = subsets.filter(kept => {
    all.all(at => kept.has(at) or not choices[at].is_correct)
      and kept.any(at => not choices[at].is_correct)
      and kept.all(at => needed[at].all(other => kept.has(other)))
  })

  allowed.map(kept => Int(kept.size))
}

test "a question has as many choices as fit, or else as few as it can" (
  samples: [Sample; 7],
  extra: u8,
  seed: u32,
) {
  texts = samples.map(sample => {
    "{if sample.stars == [true, true] { "*" } else { "" }}{sample.wording?.text else "ice"}"
  })

  asked = question_of(texts.join("|") + "|oil")
  limit = 2 + Int(extra) % 7
  sizes = possible_sizes(asked.choices)
  var rng = random.new(seed)
  expect from_question(asked, "", limit, edit rng).choices.size
    == (sizes.filter(size => size <= limit).max() else sizes.min())
}
