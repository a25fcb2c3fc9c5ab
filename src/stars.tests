// The key gives the choice that was starred, and no star is printed in a passage.
import ./samples { listed, read_checked }

const first = "1. Which is a gas?\n  a. iron\n* b. neon\n\n"

test "a spaced star in front of a later choice on a line is that choice's" {
  (typed, expected) = each(
    ("a. neon    * b. chlorine    c. argon    d. helium", "neon|*chlorine|argon|helium"),
    ("a. neon\tb. sulfur\t* c. zinc", "neon|sulfur|*zinc"),
    ("a. mercury *    b. iron    c. neon", "*mercury|iron|neon"),
  )
  expect listed(read_checked("1. Which?\n  {typed}")).join("|") == expected
}

test "one that's as near to both sets its question aside" {
  found = read_checked("{first}2. Which?\n  a. neon   *   b. chlorine    c. argon")
  expect found.groups.size == 1 and found.flawed == 1
  expect found.warnings
    == ["file1:5: question 2 is set aside: a star is as near to one choice as to the next"]
}
