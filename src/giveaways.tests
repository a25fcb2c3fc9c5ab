// What's meant for the teacher stays off the test, or else there's a warning.
import ./bank { Bank }
import ./layout
import ./samples { read_checked }
import ./sheets { Heading }
import ./versions { Version }

fn sheet_of(found: Bank) -> Text {
  sheets.test_sheet(layout.lay_out(Version { groups: found.groups }), Heading {
    title: "",
    version: 1,
  })
}

test "a star isn't silently printed because there's an answer line too" {
  found = read_checked("1. Why?\na. x\nb. y\nAnswer: A\n2. How?\na. tin*\nb. iron\nAnswer: A")
  expect not sheet_of(found).has('*') or not found.warnings.is_empty()
}

test "however often an answer is marked, a mark on the test has a warning" {
  front = each("b. ", "*b. ", "**b. ", "*b. *", "b. *")
  middle = each(" ", "\n", " *\n", "*\n")
  back = each("", "*", " *", "**", "*.", "   Answer: B")
  below = each("", "\nAnswer: B")
  found = read_checked("1. Why?\na. tin\n{front}hot{middle}iron{back}{below}")
  sheet = sheet_of(found)
  is_italic = sheet.count("*") == 2 and ["*hot*", "*hot iron*"].any(text => sheet.contains(text))
  expect not (sheet.has('*') and not is_italic or sheet.contains("Answer"))
    or not found.warnings.is_empty()
}

test "stars that set no choice apart have no warning" {
  choices = each(
    "*a. *E. coli*\nb. yeast",
    "*a. π*\nb. σ*",
    "*a. m * v\nb. m * g\nc. m / v",
    "*a. m*v\nb. m/v",
  )
  expect read_checked("1. Why?\n{choices}").warnings.is_empty()
}

test "a note that mentions a question stays off the test, or has a warning that it doesn't" {
  label = each("Note", "Explanation")
  (named, is_ahead) = each(
    ("question 2", false),
    ("question 4", false),
    ("question 5", true),
    ("the next question", true),
  )
  found = read_checked(
    "4. Why?\n*a. x\nb. y\n{label}: {named} has the same answer.\n5. How?\n*a. x\nb. y"
  )
  is_printed = sheet_of(found).contains("same answer")
  expect is_printed == found.warnings.any(warning => warning.contains("printed on the tests"))
  expect is_ahead or not is_printed
}
