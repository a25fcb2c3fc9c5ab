import ./conventions

// In `typed`, a number by itself stands for a whole question.
fn gathered(typed: Str) -> Clustered {
  texts = typed.split(';').list().flat_map(line => {
    if line.to_int() is some(number) { ["{number}. Why?", "*a. x", "b. y", ""] } else { ["{line}"] }
  })

  found = lines.read_all(texts)
  gather(sections.split(found, conventions.recognize(found)), "file")
}

// The questions' numbers, with brackets around those that share a passage and "?" for each doubt.
fn outline(typed: Str) -> Text {
  found = gathered(typed)
  parts = found.clusters.map(cluster => {
    numbers = cluster.entries.map(entry => "{entry.prefix.number}").join(" ")
    if cluster.passage is none { numbers } else { "[{numbers}]" }
  })

  parts.join(" ") + "?".repeat(found.doubts.size)
}

fn passages(typed: Str) -> List<Text> {
  gathered(typed).clusters.filter_map(cluster => cluster.passage?.for_questions(7, 8))
}

test "a passage has the questions that it names" {
  heading = each("Questions 2-3 refer to ice.", "For the next two questions, think of ice.")
  expect outline("1;{heading};2;3;4") == "1 [2 3] 4"
  expect outline("Passage: Ice melts.;1;2;End of passage;3") == "[1 2] 3"
  expect outline("Questions 1-3 refer to ice.;1;3;4") == "[1 3] 4"
}

test "one that names none runs to the next heading or passage, with a doubt" {
  expect outline("1;Ice is left in the sun.;2;3;Topic: Air;4") == "1 [2 3] 4?"
  expect outline("Passage: Ice melts.;1;2;Experiment: Air rises.;3") == "[1 2] [3]??"
}

test "wrong numbers are a doubt" {
  expect outline("Questions 1-2 refer to ice.;2;3;4") == "[2 3] 4?"
  expect outline("Questions 1-3 refer to ice.;1;2;9") == "[1 2] 9?"
  expect outline("Questions 4-6 refer to ice.;4;5;1") == "[4 5] 1?"
}

test "text among a passage's questions is added to it" {
  typed = "Questions 1-2 refer to ice.;1;Then salt is added.;2;3"
  expect outline(typed) == "[1 2] 3?"
  expect passages(typed) == ["Questions 7-8 refer to ice.\n\nThen salt is added."]
}

test "a passage may be used again" {
  expect passages("Question 1 refers to ice.;1;2;Use the same data for question 3.;3")
    == ["Questions 7-8 refer to ice.", "Questions 7-8 refer to ice."]
}

test "titles, directions and unnumbered questions aren't passages" {
  text = each("Quiz 4", "Name: ____", "Choose the best answer.", "Why?;*a. x;b. y")
  expect outline("{text};1;2") == "1 2"
  expect gathered("{text};1;2").unused.size == 1
  expect passages("Quiz 4;;Passage:;Ice melts.;1")
    == ["Use the following to answer questions 7-8.\n\nIce melts."]
}

test "a passage and its questions have the topic of the first" {
  found = gathered("1;Questions 2-3 refer to ice.;Topic: Ice;2;Topic: Air;3;4")
  expect found.clusters.map(cluster => cluster.topic) == ["file", "Ice", "Air"]
}

test "a short passage that only has the word \"same\" is a new one" {
  expect passages("Question 1 refers to ice.;1;Question 2 refers to cubes of the same mass.;2")
    == ["Questions 7-8 refer to ice.", "Questions 7-8 refer to cubes of the same mass."]
}

// For each question, the number of the one whose stem has its passage, or else 0.
fn dependencies(typed: Str) -> List<Int> {
  entries = gathered(typed).clusters.flat_map(cluster => cluster.entries)
  entries.map(entry => entry.depends_on else 0)
}

fn naming(number: Int, run: Str) -> Text { "{number}. See questions {run}.;*a. x;b. y;" }

test "a stem's run lasts while the numbers are in it" {
  expect dependencies("{naming(4, "4-6")};5;Topic: Air;Salt is added.;6;7") == [0, 4, 4, 0]
  expect dependencies("{naming(4, "4-6")};6;6;7;5") == [0, 4, 4, 0, 0]
  expect dependencies("{naming(1, "1-3")};2;1;2;3") == [0, 1, 0, 0, 0]
  expect dependencies("Passage: Ice melts.;{naming(1, "1 and 2")};2;3") == [0, 1, 0]
}

test "one run may begin in another" {
  expect dependencies("{naming(1, "1-2")};{naming(2, "2-3")};3;4") == [0, 1, 2, 0]
  expect dependencies("{naming(1, "1-4")};{naming(2, "2-3")};3;4;5") == [0, 1, 1, 1, 0]
}

test "only a stem that names its own number or the next one first begins a run" {
  expect dependencies("{naming(2, "3-4")};3;4") == [0, 2, 2]
  expect dependencies("{naming(2, each("1-3", "4-5"))};3;4") == [0, 0, 0]
  expect dependencies("2. Why?;*a. x;b. y;Explanation: as in questions 2-3;;3") == [0, 0]
}
