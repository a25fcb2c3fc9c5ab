import ./clean_copy
import ./layout
import ./paper
import ./samples { bank_of, biology, chemistry }
import ./sheets { Heading }
import ./versions { Version }

fn lines_of(text: Str) -> List<Text> { text.lines().map(line => "{line}") }

const header = "Question  Answer  In bank.txt  Topic\n"

fn key_with(rows: Str) -> List<Int>? {
  numbers_on_key(lines_of("Test\nAnswer key for version 1 (seed 5)\n\n{header}{rows}"))
}

test "a key gives its numbers, whatever its title, answers and topics are" {
  rows = "       1  A, C             12  Unit 3\n       2  B                 7  2026\n"
  expect key_with(rows) == [7, 12]
  expect key_with("{rows}\n5 points each\n") == [7, 12]
  expect numbers_on_key(lines_of("{header}1  A  9  Ice\n\n{header}{rows}")) == [7, 12]
}

test "a key with a damaged table gives none" {
  rows = each("", "1  A", "1  A  x  Ice", "2  A  7  Ice", "1  A  7  Ice\n2  B  7  Ice")
  expect key_with(rows) is none
  expect numbers_on_key(["1  A  7  Ice"]) is none
}

fn stems_of(numbers: List<Int>, clean: Str) -> List<Text> {
  read([numbers], lines_of(clean)).map(printed => printed.fingerprint?.stem else "unfit")
}

const choices = "\n  *A. x\n   B. y\n\n"

test "a question is found by the number that's typed, whatever became of those above it" {
  first = each(
    "",
    "1. One?\n   A. x\n   B. y\n\n",
    "1. Two?{choices}",
    "1. New?{choices}1. One?{choices}",
  )
  expect stems_of([2, 3], "{first}2. Two?{choices}3. Three?{choices}") == ["Two?", "Three?"]
}

test "a question that only an older program would have used is no damage" {
  stem = each("What is made in the reaction above?", "Why is question 2 hard?")
  expect stems_of([1, 2], "1. {stem}{choices}2. Two?{choices}") == ["unfit", "Two?"]
}

test "a question that's missing, damaged or repeated can't be told" {
  second = each("", "2. Two?\n   A. x\n   B. y\n\n", "2. Two?{choices}2. New?{choices}")
  expect stems_of([1, 2], "1. One?{choices}{second}3. Three?{choices}") fails :lost_question(2)
}

test "there has to be a key, and all have to agree" {
  expect read([], []) fails :no_key
  expect read([[1, 2], [1]], []) fails :keys_differ
}

fn expect_all_known(files: [Text]) {
  found = bank_of(files)
  numbers = found.numbers_by_fingerprint()
  all = read([numbers.values()], lines_of(clean_copy.write(found)))
  expect numbers.size == samples.stems(found).size
  for printed in all {
    expect printed.fingerprint is some(known) and numbers.get(known) == printed.number
  }
}

test "each question of the examples is known from its clean copy" {
  expect_all_known([biology, chemistry])
}

test "and so is each of any bank" (typed: paper.Bank) { expect_all_known(typed.typed()) }

test "a sheet that's as it was printed always agrees with its folder" {
  stem = each(
    "Which one is rich in vitamin A.",
    "A. thaliana is what?",
    "Why is {"a very ".repeat(20)}long stem about A. thaliana wrapped?",
    "Why?\n\n   Say it in a word.",
    "Why?\n   1. Boil it.\n   2. Stir it.\n",
    "Salt    Mass\n   2%    10 g\n   Why?",
  )
  lead = each("", "Use these steps for question 1.\n\n  1. Heat it.\n  2. Cool it.\n\n")
  found = bank_of(["{lead}1. {stem}{choices}2. Which?{choices}"])
  expect samples.stems(found).size == 2

  blocks = layout.lay_out(Version { groups: [found.groups[0]] })
  sheet = sheets.test_sheet(blocks, Heading { title: "1. Which?", version: 1 })
  expect read([[1]], lines_of(clean_copy.write(found)), lines_of(sheet)).size == 1
}
