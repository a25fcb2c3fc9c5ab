// The key gives the choice that was starred, and no star is printed in a passage.
import ./bank { Bank }
import ./samples { listed, read_checked, stems }

const first = "1. Which is a gas?\n  a. iron\n* b. neon\n\n"

test "a spaced star in front of a later choice on a line is that choice's" {
  (typed, expected) = each(
    ("a. neon    * b. chlorine    c. argon    d. helium", "neon|*chlorine|argon|helium"),
    ("a. neon\tb. sulfur\t* c. zinc", "neon|sulfur|*zinc"),
    ("a. mercury *    b. iron    c. neon", "*mercury|iron|neon"),
  )
  expect listed(read_checked("1. Which?\n  {typed}")).join("|") == expected
}

test "one that's as near to both sets its question aside" {
  found = read_checked("{first}2. Which?\n  a. neon   *   b. chlorine    c. argon")
  expect found.groups.size == 1 and found.flawed == 1
  expect found.warnings
    == ["file1:5: question 2 is set aside: a star is as near to one choice as to the next"]
}

// From nearest to farthest.
const gaps: List<Text> = [" ", "  ", "     ", "          ", "\t", "\t ", "\t\t"]

test "a star between two choices is the nearer one's, or else the question is set aside" {
  (before, after) = (each(0..gaps.size), each(0..gaps.size))
  between = gaps[before] + each("*", "**") + gaps[after]

  // These lengths make a tab as narrow and as wide as it can be.
  metal = each("zinc", "mercury", "steel")
  (typed, left, right) = each(
    ("a. {metal}{between}b. tin    c. iron    d. lead", 0, 1),
    ("a. {metal}    b. tin\nc. iron{between}d. lead", 2, 3),
    ("(a) {metal}{between}(c) iron\n(b) tin    (d) lead", 0, 2),
  )
  found = read_checked("1. Which?\n{typed}")
  if before == after {
    expect found.groups.is_empty() and found.flawed == 1
    return
  }

  var expected: List<Text> = [metal, "tin", "iron", "lead"]
  expected[if before < after { left } else { right }].insert(0, "*")
  expect listed(found) == expected and found.warnings.is_empty()
}

test "each of two stars has its own choice, and one that touches a word is that word's" {
  (between, expected) = each(
    (" *    * ", "*tin|*iron|lead"),
    (" *    *", "*tin|*iron|lead"),
    ("* ", "*tin|iron|lead"),
    (" *", "tin|*iron|lead"),
  )
  found = read_checked("1. Mark all that apply.\na. tin{between}b. iron    c. lead")
  expect listed(found).join("|") == expected
}

// Question 2's second line names the two after it.
fn with_run_in_stem(choices: Str) -> Bank {
  read_checked("""
    1. Which is a gas?
    a. neon*
    b. iron

    2. A bean is planted in a pot and kept in a dark closet for two weeks.
    Use this for questions 3-4. What does it need to sprout?
    {choices}

    3. What color are its leaves?
    a. pale*
    b. dark green

    4. What is its stem like?
    a. long and thin*
    b. short and thick
    """)
}

test "a stem's second line and its starred choices aren't a passage for the next questions" {
  found = with_run_in_stem("a. water*\nb. salt")
  expect stems(found) == ["Which is a gas?"] and found.flawed == 3
  expect found.warnings == with_run_in_stem("*a. water\nb. salt").warnings
}

// Every way in which a question's own choices may be starred.
fn any_starred_choices() -> Text {
  each(
    "a. water*\nb. salt",
    "a. water\nb. salt *",
    "a. water\nb. salt **",
    "a. water\nb. *E. coli* in salt*",
    "a. water*    b. salt",
    "a. water *    b. salt",
    "a. water    *b. salt",
    "a. water\t* b. salt",
    "a. water b. *salt",
    "(a) water\t(c) sand*\n(b) salt\t(d) oil",
    "a. water and\nlight*\nb. salt",
    "a. water\nb. salt\n   Lake brine *",
    "a.\n*water\nb. salt",
  )
}

test "wherever choices are typed, it makes no difference how they're starred" {
  choices = any_starred_choices()
  expect read_checked("1. Why?\n{choices}").flawed == 0

  typed = each(
    "2. A bean is planted.\nUse this for questions 3-4. What does it need?\n@",
    "Use this for questions 3-4. What does a bean need?\n@",
    "Passage: A bean is planted.\n\nWhat does it need?\n@",
    "1. Which?\n*a. tin\nb. iron\n\nWhat does a bean need?\n@",
    "Use this for questions 1-4. Beans grow.\n1. Which?\n*a. tin\nb. iron\n\nWhat do they need?\n@",
    "What does a bean need?\n@",
  ) + "\n\n3. How?\na. pale*\nb. green\n4. Where?\na. pot*\nb. jar\n5. When?\na. now*\nb. later"
  found = read_checked(typed.replace("@", choices))
  model = read_checked(typed.replace("@", "*a. water\nb. salt"))
  expect found.groups == model.groups and found.flawed == model.flawed and found.flawed > 0
  expect found.groups.all(group => group.passage?.after.has('*') != true)
}

test "nor are starred choices printed in a stem, as a list above the real ones" {
  found = read_checked("1. Why?\nA. water*\nB. salt\na) pale*\nb) green")
  expect found.groups.is_empty() and found.flawed == 1
}

test "a list in a passage may have stars that mark nothing" {
  list = each(
    "a. *E. coli*\nb. yeast",
    "a. a π* orbital\nb. m * v",
    "a. sand\nb. clay\nBoth were dry.*",
    "\\ a. control*\nb. salt",
  )
  found = read_checked("Use this for question 1. Ice melts.\n{list}\n\n1. Why?\n*a. x\nb. y")
  expect stems(found) == ["Why?"] and found.warnings.is_empty()
  expect read_checked("1. Which?\nA. π*\nB. σ\n*a) the one\nb) the other").flawed == 0
}

test "a choice with a spaced star is spaced alike, whether or not another follows it on its line" {
  (typed, expected) = each(("mother   O-", "*mother O-"), ("mother   O+", "*mother   O+"))
  found = read_checked("1. Which?\na. {typed} *{each("\n", "     ")}b. father")
  expect listed(found) == [expected, "father"]
}
