import ./samples { bank_of }

fn outline(found: Bank) -> List<Text> {
  found.groups.map(group => {
    stems = group.questions.map(question => "{question.number} {question.stem}")
    "{group.topic}: {stems.join(" ")}"
  })
}

const choices = "\n*a. x\nb. y\n"

test "topics are merged across files, whatever their case" {
  found = bank_of([
    "7. One?{choices}Topic: Ice\n8. Two?{choices}# Air\n9. Three?{choices}",
    "TOPIC: ICE\nQ1) Four?\n(A) x\n(B) y\nANS: A",
  ])
  expect outline(found) == ["file1: 1 One?", "Ice: 2 Two?", "Ice: 3 Four?", "Air: 4 Three?"]
  expect found.files.map(file => file.questions) == [3, 1]
  expect found.warnings.is_empty() and found.flawed == 0
}

test "a flawed question is reported, and kept as a comment" {
  found = bank_of(["// Mine\n1. One?\n  a. x\n  b. y\n2. Two?{choices}"])
  expect outline(found) == ["file1: 1 Two?"] and found.flawed == 1
  expect found.warnings == ["file1:2: question 1 is set aside: no answer is marked"]
  expect found.comments
    == ["// Mine", "//", "// {found.warnings[0]}", "// 1. One?", "//   a. x", "//   b. y"]
}

test "a repeated question is used once" {
  found = bank_of(["1. One?{choices}", "5. One?\na. y\n*b. x\n6. One?\n*a. y\nb. x"])
  expect outline(found) == ["file1: 1 One?"] and found.flawed == 1
  expect found.warnings == [
    "file2:1: question 5 is set aside: it repeats file1:1",
    "file2:4: question 6 is set aside: it repeats file1:1, with a different answer",
  ]
}

test "a repeat is known by the choices that its letters name" {
  first = "1. Metals?\na. tin\nb. air\nc. iron\n*d. Both A and C"
  shuffled = bank_of([first, "1. Metals?\na. air\nb. iron\nc. tin\n*d. Both B and C"])
  expect shuffled.warnings == ["file2:1: question 1 is set aside: it repeats file1:1"]
  expect outline(shuffled) == ["file1: 1 Metals?"] and shuffled.flawed == 0

  different = bank_of([first, "1. Metals?\na. air\nb. iron\nc. tin\n*d. Both A and C"])
  expect different.groups.size == 2 and different.warnings.is_empty()
}

test "a repeated passage has all its questions, and another passage may ask the same" {
  found = bank_of([
    "Question 1 is about ice.\n1. One?{choices}\nQuestion 2 is about air.\n2. One?{choices}",
    "Questions 4-5 are about ice.\n4. One?{choices}5. Two?{choices}",
  ])
  expect outline(found) == ["file1: 1 One? 2 Two?", "file1: 3 One?"]
}

test "a question that has lost its number never shows its answer in a passage" {
  found = bank_of(["Questions 1-2 are about ice.\n\nOne?{choices}2. Two?{choices}"])
  expect found.groups.is_empty() and found.flawed > 0
  expect bank_of(["1. One?{choices}\nTwo?{choices}3. Three?{choices}"]).flawed == 1
}
