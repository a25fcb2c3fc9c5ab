// "None of the above" is last on every version, and moving it there changes no other choice.
import random
import ./question { Choices }
import ./samples { dealt, is_never_changed, read_checked, spelled_out }
import ./versions { Dealer }

const metals: List<Text> = ["tin", "iron", "zinc", "lead", "gold"]

table Kind   | wording: Str {
  metal      | ""
  none_above | "None of the above"
  none_these | "none of these."
  all_above  | "All of the above"
  none_below | "None of the following"
  both       | "Both A and B"
  unsure     | "B rusts"
}

fn is_none(wording: Str) -> Bool { wording is "None of the above" | "none of these." }

fn wordings(choices: Choices) -> List<Text> { choices.map(choice => choice.wording()) }

// What a choice says of the metals, by their names.
fn meaning(all: [Text], at: Int) -> Text {
  named: List<Text> = match all[at] {
    "All of the above" => copy all[..at]
    "None of the following" => copy all[at + 1..]
    else => all[at].words().filter(word => word.size == 1).map(word => all[word[0] - 'A'])
  }

  "{all[at].cut(' ').0} {named.filter(name => metals.has(name)).sorted()}"
}

fn meanings(all: [Text]) -> List<Text> { List.filled_by(all.size, at => meaning(all, at)).sorted() }

test "any four choices are set aside, or keep their meaning with nothing below a \"none\"" {
  kinds = [each(Kind.all), each(Kind.all), each(Kind.all), each(Kind.all)]
  typed =
    List.filled_by(4, at => "{if kinds[at] is :metal { metals[at] } else { kinds[at].wording }}")
  found = read_checked("1. Which?\n*a. {typed[0]}\nb. {typed[1]}\nc. {typed[2]}\nd. {typed[3]}")
  if found.groups.is_empty() {
    // Only a "none" with a choice below it is a reason, and only if another choice is in its way.
    expect typed[..3].any(wording => is_none(wording)) and found.flawed == 1
    expect typed.count(wording => not metals.has(wording) and wording != "All of the above") > 1
    return
  }

  var rng = random.new(1), dealer = Dealer()
  for _ in 0..3 {
    printed = wordings(dealer.deal(found.groups, edit rng).groups[0].questions[0].choices)
    expect meanings(printed) == meanings(typed)
    for at in 1..4 { expect is_none(printed[at]) or not is_none(printed[at - 1]) }
  }
}

test "a second \"none\" that would stay above a choice sets its question aside" {
  found = read_checked("1. Which?\na. None of the above\n*b. tin\nc. None of these")
  expect found.groups.is_empty()
    and found.warnings == [
      "file1:1: question 1 is set aside: it has \"none of the above\" twice, and only one can be last",
    ]
}

test "\"none of the following\" stays above the choices that it means" {
  found = read_checked("1. Which?\na. None of the following\n*b. tin\nc. iron")
  expect wordings(found.groups[0].questions[0].choices) == ["None of the following", "tin", "iron"]
  expect found.warnings.is_empty()
}

test "\"none of the statements above\" stays last" {
  last = "None of the statements above"
  expect dealt("tin|iron|{last}").all(printed => printed[2] == last)
}

test "a choice about all those above it stays below them, whatever it calls them" {
  how_many = each("None of the", "all of the", "All", "all the", "Any of the", "Every one of the")
  them = each(
    "statements above",
    "metals above will rust",
    "reasons given above are true",
    "metals listed",
    "things mentioned",
    "statements are true",
    "aforementioned",
    "three metals",
  )
  last = each("{how_many} {them}", "Everything above", "Nothing above")
  expect dealt("tin|iron|zinc|{last}").all(printed => printed[3] == last)
}

test "and such a \"none\" is moved there, while one about science isn't" {
  first = each("None of the reasons above", "None of the aforementioned")
  expect dealt("{first}|tin|iron").all(printed => printed[2] == first)

  other = each("None of the ice is above 0 °C", "all life above the clouds")
  expect Set.of(dealt("{other}|tin|iron").map(printed => printed[0])).size == 3
}

test "\"A...C\" still has B in it" {
  expect dealt("tin|iron|zinc|lead|A...C")
    .all(printed => printed[1] == "iron" and printed[4] == "A...C")
}

test "a choice that names others in loose words is printed as typed, and so are they" {
  link = each("-", "‑", " − ", "—", "--", "...", " … ", " until ", " through ")
  (last, named) = each(
    ("A{link}C", "ABC"),
    ("C{link}A", "ABC"),
    ("anything between A and C", "ABC"),
    ("choice A through choice C", "ABC"),
    ("A applies", "A"),
    ("same as a above", "A"),
    ("A correct", "A"),
  )
  for printed in dealt("{metals.join("|")}|{last}") {
    expect printed.has(last)
    for name in named.bytes { expect printed[name - 'A'] == metals[name - 'A'] }
  }
}

test "\"B and up\" and \"B onward\" keep their meaning" {
  expect is_never_changed("neon|zinc|iron|{each("choices B and up", "B onward")}")
}

test "a range that's open at one end is printed as typed, among choices that never move" {
  letter = each("A", "a", "B", "(c)", "choice A", "answer b")
  range = each("@ and up", "@ onward", "@ onwards", "after @", "Before @").replace("@", letter)
  wording = each("@", "all of those @", "@ are metals", "any choice but @").replace("@", range)
  expect is_never_changed(each("tin|iron|zinc|lead|{wording}", "tin|iron|zinc|{wording}|lead|gold"))
}

test "the same words about science don't stop the shuffle" {
  other = each("after a storm", "Before a meal", "5 V and up", "10 °C and up", "from 1950 onward")
  expect Set.of(dealt("{other}|tin|iron").map(printed => printed[0])).size == 3
}

test "boron and carbon aren't relettered" {
  expect is_never_changed("Na and Mg|K and Ca|Fe and Co|B and C")
}

test "beside any symbols, letters that could be symbols stay as typed and keep their choices" {
  symbols = each("Li", "Og", "Na or K", "Na, Mg, and Al.", "Si & Ge", "neither He nor Ne")

  // The clean copy would put the last two in capitals, where they could be symbols.
  unsure = each("B and C", "C and B", "Both B and C", "C, but not B", "b and c", "(B) or (C)")
  typed: List<Text> = each([symbols, "tin", "iron", "zinc"], ["zinc", symbols, "tin", "iron"])
  versions = dealt("{typed.join("|")}|{unsure}")
  expect versions.all(printed => printed[1..3] == typed[1..3] and printed[4] == unsure)
  expect versions.any(printed => printed[0] != typed[0])
}

test "other letters, and letters beside other words, still follow their choices" {
  (first, named) = each(
    ("Na", "A and C"),
    ("K and Ca", "A and C"),
    ("Na", "B and D"),
    ("Na", "choices B and C"),
    ("NaCl", "B and C"),
    ("Na metal", "B and C"),
    ("Aa and Bb", "B and C"),
    ("NO", "B and C"),
  )
  typed = "{first}|tin|iron|zinc|{named}"
  versions = dealt(typed)
  expect versions.any(printed => printed[4] != named)
  for printed in versions {
    expect spelled_out(printed[4], printed).sorted()
      == spelled_out(named, typed.split('|').map(text => "{text}")).sorted()
  }
}

test "letters that become symbols when a \"none\" is moved keep their meaning, and read back" {
  for printed in dealt("None of the above|Li|Na|Mg|Al|C and D") {
    expect spelled_out(printed[4], printed).sorted() == ["Mg", "Na", "and"]
      and printed[5] == "None of the above"
  }
}
