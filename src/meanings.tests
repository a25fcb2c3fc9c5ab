// A choice means on every version, and in the clean copy, what it meant in the bank.
import random
import ./bank { Bank }
import ./dropping
import ./samples { dealt, is_never_changed, listed, read_checked, spelled_out }

test "an answer's own words aren't relettered" {
  last = each(
    "the response a plant makes to light",
    "A.C.",
    "C and B₁₂",
    "In the secondary response, B cells make antibodies sooner.",
  )
  found = read_checked("1. Which?\na. heat\nb. light\nc. sound\n*d. {last}")
  expect listed(found) == ["heat", "light", "sound", "*{last}"] and found.warnings.is_empty()
}

const metals: List<Text> = ["tin", "iron", "zinc", "lead"]

// Whether it's always printed as typed, and the choices that `letters` might name never move.
fn is_left_alone(last: Str, letters: Str) -> Bool {
  dealt("{metals.join("|")}|{last}").all(printed => {
    printed[4] == last and letters.bytes.all(name => printed[name - 'A'] == metals[name - 'A'])
  })
}

test "a letter that may belong to the words after it is left alone, and so is its choice" {
  noun = each("response", "answer", "choice", "option")
  lead = each("the {noun}", "{noun}s", "In the secondary {noun},", "It is the only {noun}.")
  (rest, letters) = each(
    ("a plant makes", "A"),
    ("a correct guess brings", "A"),
    ("a 5 year old gives", "A"),
    ("a (green) plant makes", "A"),
    ("B cells make", "B"),
    ("B-cells make", "B"),
    ("C. elegans makes", "C"),
  )
  typed = "{lead} {rest}"
  expect is_left_alone(each(typed, typed.upper_ascii().replace(". E", ". e")), letters)
}

test "so is one after a word for a choice that's plainly meant otherwise" {
  (last, letters) = each(
    ("answer a question with data", "A"),
    ("Answer A Question", "A"),
    ("the immune response B and C cells make", "BC"),
    ("In the secondary response B is made sooner", "B"),
    ("After the response, B is used up", "B"),
    ("choice A, but not the response B cells make", "AB"),
  )
  expect is_left_alone(last, letters)
}

test "and so is one that's part of an abbreviation or a symbol" {
  list = each("C and @", "Both @ and C", "C, but not @", "choice @", "choices C or @")
  symbol = each("B₁₂", "B²", "B+", "B-", "B⁻", "B′", "B'", "¹⁰B", "-B", "√b", "b\u{20d7}")
  short = each("B.C.", "b.c.", "C. B.", "B.C. only", "both B.C. and A.D.", "b(c)")
  expect is_left_alone(list.replace("@", symbol), "B") and is_left_alone(short, "BC")
}

test "a letter that surely names a choice still follows it" {
  wording = each(
    "Choice @ is right",
    "Choice @ explains it best",
    "Answer @ explains it best",
    "Response @ is right",
    "the answer @ is right",
    "repeat option @, but stir it",
    "as in choice @ (heated)",
    "Same as answer @. Then stir it.",
    "choice @ only",
  )
  versions = dealt("{metals.join("|")}|{wording.replace("@", each("B", "b", "(b)"))}")
  expect versions.any(printed => printed[1] != "iron")
  for printed in versions {
    place = printed.find("iron") else panic("no choice is lost")
    expect printed[4] == wording.replace("@", "ABCD"[place..place + 1])
  }
}

test "two orders of the same choices stay different" {
  found = read_checked("1. Order:\na. organ\nb. cell\nc. tissue\n*d. B, C, A\ne. A, C, B")
  expect listed(found) == ["organ", "cell", "tissue", "*B, C, A", "A, C, B"]
}

test "they stay so when a \"none\" is moved, while \"both c and a\" isn't an order" {
  typed = "a. steam\nb. none of the above\nc. ice\nd. water\ne. A, D, C\n*f. C, D, A"
  expect listed(read_checked("1. Order:\n{typed}"))
    == ["steam", "ice", "water", "A, C, B", "*B, C, A", "none of the above"]
  expect listed(read_checked("1. Metals?\na. iron\nb. neon\nc. zinc\n*d. both c and a"))
    == ["iron", "neon", "zinc", "*both A and C"]
}

test "a question's lists keep their order on every version, if any isn't alphabetical" {
  (first, second, third) = each(("A", "C", "B"), ("B", "A", "D"), ("C", "D", "A"), ("D", "B", "A"))
  order = each(
    "{first}, {second}, {third}",
    "{first}, {second} and {third}",
    "choices {first}, {second}, {third}, in turn",
    "D, but not C, A",
    "Choices D and A, respectively",
  )
  other = each("A, B, C", "B and D", "D, C, B, A")
  typed: List<Text> = metals + [order, "{other}"]
  moved = "None of the above|{metals.join("|")}|{moved_down(order)}|{moved_down(other)}"
  for printed in dealt(each(typed.join("|"), moved)) {
    for at in 4..6 {
      expect spelled_out(printed[at], printed) == spelled_out(typed[at], typed)
    }
  }
}

// The same list, in a question that has one more choice at its top.
fn moved_down(wording: Str) -> Text {
  var moved = " {wording} "
  for (from, to) in [("D", "E"), ("C", "D"), ("B", "C"), ("A", "B")] {
    moved = moved.replace(" {from} ", " {to} ").replace(" {from},", " {to},")
  }

  moved.trim()
}

test "so does one that says that it's an order" {
  last = each("Choices A and D, respectively", "choices A, B, D, in that order")
  for printed in dealt("{metals.join("|")}|{last}") {
    expect spelled_out(printed[4], printed) == spelled_out(last, metals)
  }
}

test "an order is kept when choices are dropped" {
  found = read_checked("1. Order:\na. tin\nb. iron\nc. zinc\nd. lead\n*e. D, A, C\nf. A, C, D")
  var rng = random.new(each(1..=8))
  groups = dropping.from_groups(found.groups, 4, edit rng)
  expect listed(Bank { groups }) == ["tin", "zinc", "lead", "*C, A, B"]
}

test "other lists are printed alphabetically" {
  lists = each(
    "A and C|B, C, D",
    "Both C and A|A, B",
    "neither D nor A|either C or B",
    "both choices C and A|C and A are both correct",
    "B, C, A|Both C and A",
  )
  for printed in dealt("{metals.join("|")}|{lists}") {
    for wording in printed[if lists.starts_with("B, C, A") { 5 } else { 4 }..] {
      expect wording.replace(",", "").words().filter(word => word.size == 1).is_sorted()
    }
  }
}

test "a question is only a repeat if its orders are of the same choices" {
  first = "1. Order:\na. organ\nb. cell\nc. tissue\n*d. B, C, A\ne. A, C, B\n"
  (lists, size) = each(("*d. A, B, C\ne. C, B, A", 1), ("*d. A, B, C\ne. B, A, C", 2))
  found = read_checked("{first}2. Order:\na. cell\nb. tissue\nc. organ\n{lists}")
  expect found.groups.size == size and found.flawed == 0
}

test "an order that has a misplaced \"none\" in it is set aside" {
  expect read_checked("1. Order:\na. None of the above\nb. tin\nc. iron\n*d. B, C, A").flawed == 1
}

test "\"choices 1 and 2\" stays below the two that it names" {
  expect is_never_changed("iron|copper|sulfur|neon|choices 1 and 2")
}

test "and --choices doesn't drop them" {
  found = read_checked("1. Metals?\na. iron\nb. copper\nc. sulfur\nd. neon\n*e. choices 1 and 2")
  var rng = random.new(1)
  expect dropping.from_groups(found.groups, 3, edit rng) == found.groups
}

// The choices that are left with --choices 3, if the last is right.
fn left_of(last: Str) -> List<Text> {
  found = read_checked("1. Which?\na. tin\nb. iron\nc. zinc\nd. lead\n*e. {last}")
  var rng = random.new(1)
  listed(Bank { groups: dropping.from_groups(found.groups, 3, edit rng) })
}

test "however choices are named by number or by place, none moves and none is dropped" {
  noun = each("choice", "Answer", "option", "response")
  named = each(
    "{noun}s 1 and 2",
    "{noun} 2",
    "{noun}s #1, #3",
    "{noun}s (1) or (4)",
    "{noun}s 1-3",
    "{noun} number 3",
    "{noun}s one and two",
    "the 1st and 3rd {noun}s",
    "the top {noun}",
    "the {noun} at the bottom",
    "the top two",
    "the bottom 3",
    "the two in the middle",
    "the first 2",
    "the 1st two",
    "1 and 3",
    "the 2nd or the 4th",
  )
  last = each(named, "both {named}", "{named} only", "all but {named}.")
  expect is_never_changed("{metals.join("|")}|{last}") and left_of(last).size == 5
}

test "that goes for one that says more about them too" {
  last = each("Choice 2 explains it", "as in answer two, but hot", "the top two choices are metals")
  expect is_never_changed("{metals.join("|")}|{last}") and left_of(last).size == 5
}

test "numbers and places that are about science don't stop the shuffle" {
  typed = each(
    "1 only|2 only|both 1 and 2",
    "1, 2, 3|2, 3, 1|3, 2, 1",
    "1st|2nd|1st and 2nd",
    "Option 1|Option 2|Option 3",
    "the top|the middle|the bottom one",
    "tin|iron|the top two layers",
    "tin|iron|the best option for the middle of a lake",
    "tin|iron|1 second",
    "tin|iron|17 and 18",
    "tin|iron|a response 2 hours later",
    "tin|iron|the 2nd response is faster",
    "tin|iron|answer two questions",
  )
  expect Set.of(dealt(typed).map(printed => printed[2])).size == 3
}
