// "None of the above" is last on every version, and moving it there changes no other choice.
import random
import ./samples { dealt, read_checked, read_choices }
import ./versions { Dealer }

const metals: List<Text> = ["tin", "iron", "zinc", "lead", "gold"]

table Kind   | wording: Str {
  metal      | ""
  none_above | "None of the above"
  none_these | "none of these."
  all_above  | "All of the above"
  none_below | "None of the following"
  both       | "Both A and B"
  unsure     | "B rusts"
}

fn is_none(wording: Str) -> Bool { wording is "None of the above" | "none of these." }

fn wordings(choices: Choices) -> List<Text> { choices.map(choice => choice.wording()) }

// What a choice says of the metals, by their names.
fn meaning(all: [Text], at: Int) -> Text {
  named: List<Text> = match all[at] {
    "All of the above" => copy all[..at]
    "None of the following" => copy all[at + 1..]
    else => all[at].words().filter(word => word.size == 1).map(word => all[word[0] - 'A'])
  }

  "{all[at].cut(' ').0} {named.filter(name => metals.has(name)).sorted()}"
}

fn meanings(all: [Text]) -> List<Text> { List.filled_by(all.size, at => meaning(all, at)).sorted() }

test "any four choices are set aside, or keep their meaning with nothing below a \"none\"" {
  kinds = [each(Kind.all), each(Kind.all), each(Kind.all), each(Kind.all)]
  typed =
    List.filled_by(4, at => "{if kinds[at] is :metal { metals[at] } else { kinds[at].wording }}")
  found = read_checked("1. Which?\n*a. {typed[0]}\nb. {typed[1]}\nc. {typed[2]}\nd. {typed[3]}")
  if found.groups.is_empty() {
    // Only a "none" with a choice below it is a reason, and only if another choice is in its way.
    expect typed[..3].any(wording => is_none(wording)) and found.flawed == 1
    expect typed.count(wording => not metals.has(wording) and wording != "All of the above") > 1
    return
  }

  var rng = random.new(1), dealer = Dealer()
  for _ in 0..3 {
    printed = wordings(dealer.deal(found.groups, edit rng).groups[0].questions[0].choices)
    expect meanings(printed) == meanings(typed)
    for at in 1..4 { expect is_none(printed[at]) or not is_none(printed[at - 1]) }
  }
}

test "a second \"none\" that would stay above a choice sets its question aside" {
  found = read_checked("1. Which?\na. None of the above\n*b. tin\nc. None of these")
  expect found.groups.is_empty()
    and found.warnings == [
      "file1:1: question 1 is set aside: it has \"none of the above\" twice, and only one can be last",
    ]
}

test "\"none of the following\" stays above the choices that it means" {
  found = read_checked("1. Which?\na. None of the following\n*b. tin\nc. iron")
  expect wordings(found.groups[0].questions[0].choices) == ["None of the following", "tin", "iron"]
  expect found.warnings.is_empty()
}

test "\"none of the statements above\" stays last" {
  last = "None of the statements above"
  expect dealt("tin|iron|{last}").all(printed => printed[2] == last)
}

test "a choice about all those above it stays below them, whatever it calls them" {
  how_many = each("None of the", "all of the", "All", "all the", "Any of the", "Every one of the")
  them = each(
    "statements above",
    "metals above will rust",
    "reasons given above are true",
    "metals listed",
    "things mentioned",
    "statements are true",
    "aforementioned",
    "three metals",
  )
  last = each("{how_many} {them}", "Everything above", "Nothing above")
  expect dealt("tin|iron|zinc|{last}").all(printed => printed[3] == last)
}

test "and such a \"none\" is moved there, while one about science isn't" {
  first = each("None of the reasons above", "None of the aforementioned")
  expect dealt("{first}|tin|iron").all(printed => printed[2] == first)

  other = each("None of the ice is above 0 °C", "all life above the clouds")
  expect Set.of(dealt("{other}|tin|iron").map(printed => printed[0])).size == 3
}

test "none of the above is moved to the end" {
  typed = read_choices("None of the above|salt|iron|Both B and C")
  expect misplaced_none(typed) == 0
  moved = moved_to_end(typed, 0, "") else panic("it can be moved")
  expect moved.map(choice => choice.wording())
    == ["salt", "iron", "Both A and B", "None of the above"]
  expect misplaced_none(moved) is none
  expect misplaced_none(read_choices("None|One|Two")) is none
}

test "it isn't moved if that could change what a letter means" {
  expect moved_to_end(read_choices("salt|None of these|iron|A and C rust"), 1, "") is none
  expect moved_to_end(read_choices("salt|iron|None of these|The first two"), 2, "") is none
  expect moved_to_end(read_choices("None of these|iron"), 0, "Is choice A right?") is none
}
