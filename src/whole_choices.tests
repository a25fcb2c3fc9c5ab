// A choice is printed with all of its own words and nothing else, or else the teacher is told.
import ./samples { listed, read_checked }

const second = "\n2. How?\n*a. x\nb. y"

test "a choice that's wrapped before \"experiment\" keeps that word" {
  start = "to be sure that there is only one variable in the"
  found = read_checked("1. Why?\n*a. tin\nb. {start}\n   experiment{second}")
  expect listed(found) == ["*tin", "{start} experiment"] and found.warnings.is_empty()
}

test "a choice that's wrapped before \"source:\" doesn't lose its end without a word" {
  found =
    read_checked("1. Why?\na. the plant gets all of its energy from one\nsource: the sun\n*b. soil")
  expect found.warnings.size == 1 and found.warnings[0].starts_with("file1:3: ")
}

test "wherever a choice or a note is wrapped, it's read the same or that line has a warning" {
  start = each("b.", "b. iron\nExplanation:") + " it is much like the one that we all saw"
  said = each(
    "in the experiment",
    "against a dark background",
    "at the end of passage",
    "in chapter 3",
    "in Unit 3: Cells",
    "with one source: the sun",
    "in this solution: 5% salt",
    "but has another atomic # and mass",
    "as we went on to the next question",
  )
    .words()
    .list()
  at = each(0..said.size)
  above = "1. Why?\n*a. tin\n{start} {said[..at].join(" ")}"
  rest = said[at..].join(" ") + second
  found = read_checked("{above}\n{each("", "   ")}{rest}")
  expect found.groups == read_checked("{above} {rest}").groups
    or found.warnings.any(
      warning => warning.contains("line {above.count("\n") + 2} may be wrapped")
    )
}

test "a heading or a note that plainly begins afresh has no warning" {
  below = each(
    "Topic: Ice",
    "## Ice",
    "Note: hard",
    "END",
    "Use this for question 2. Ice melts.",
    "\ntopic: ice",
  )
  typed = "1. Why?\n*a. tin\nb. it is much like the one that we all saw\n{below}{second}"
  expect read_checked(typed).warnings.is_empty()
}

test "the last two choices may share a line" {
  expect listed(read_checked("1. Why?\n*a. tin\nb. iron\nc. zinc d. none of the above"))
    == ["*tin", "iron", "zinc", "none of the above"]
}

test "however choices are spread over lines, they're read the same or there's a warning" {
  labels = each("a. b. c. d.", "A. B. C. D.", "a) b) c) d)", "(a) (b) (c) (d)").words().list()
  var typed = "1. Why?\n*{labels[0]} tin"
  for at, metal in ["iron", "zinc", "lead"] {
    typed.add("{each("\n", " ", "   ")}{labels[at + 1]} {metal}")
  }

  found = read_checked(typed)
  expect (listed(found) == ["*tin", "iron", "zinc", "lead"]) == found.warnings.is_empty()
}

test "a wide gap shows which of two like letters begins a choice" {
  (typed, expected) = each(
    ("*A. vitamin B.  B. vitamin C.  C. iron", "*vitamin B.|vitamin C.|iron"),
    ("*(a) tin  (b) either (a) or (c)  (c) zinc", "*tin|either A or C|zinc"),
  )
  expect listed(read_checked("1. Why?\n{typed}")).join("|") == expected
}

test "a blank that's wrapped from a choice is printed" {
  found = read_checked("""
    1. Which frame is for a hypothesis?
    *a. If I add light, then the height of the plant will
    ____
    b. My favorite plant is
       ____
       because it is green
    c. Plants are alive
    ____________
    2. Which is a gas?
    a. iron
    *b. neon
    """)
  expect listed(found) == [
    "*If I add light, then the height of the plant will ____",
    "My favorite plant is ____ because it is green",
    "Plants are alive",
  ]
  expect found.groups.size == 2 and found.warnings.is_empty()
}

test "wherever a choice above the last is wrapped, it keeps its blanks" {
  blank = each("__", "___", "_ _ _", "_".repeat(45))
  wording = each("@", "the plant will @", "@ grows", "it is @ because it is @")
  wrapped = wording.replace("@", "{each(" ", "\n", "\n   ")}{blank}{each(" ", "\n")}")
  at = each(0, 1)
  var typed: List<Text> = ["tin", "iron"]
  var expected = copy typed
  typed[at] = wrapped.trim_end()
  expected[at] = wording.replace("@", blank)

  found = read_checked("1. Why?\na. {typed[0]}\nb. {typed[1]}\n*c. zinc{second}")
  expect listed(found) == expected + ["*zinc"] and found.warnings.is_empty()
}

test "any other divider is still left out" {
  above = "1. Why?\n*a. tin\n{each("", "-----\n", "====\n")}b. iron\n"
  below = each("", "\nExplanation: since\na. is soft", "\nJ. Dalton", "\nAnswer: A") + second
  expect read_checked("{above}____{below}").groups
    == read_checked("1. Why?\n*a. tin\nb. iron{below}").groups
}

fn topic_warning(line: Int) -> Text {
  "file1:{line}: line {line} may be wrapped from the one above, but is read as a topic. "
    + "Join the two, or put a blank line between them"
}

const long = "it is much like the one that we all saw"

test "a wrapped \"Chapter 3\" doesn't start a topic without a warning" {
  last = "c. the yellow element that we studied in the lab, see textbook\nChapter 3"
  found = read_checked("1. Which is a metal?\na. neon\n*b. zinc\n{last}\n{second}")
  expect found.groups.map(group => group.topic) == ["file1", "Chapter 3"] and found.flawed == 0
  expect found.warnings == [topic_warning(5)]
}

test "a heading with no title has a warning just where it may be wrapped, whatever its case" {
  heading = each("chapter 3", "Chapter 3", "CHAPTER 12", "Chapter 3:", "Unit 3", "UNIT  3 :")
  (above, may_be_wrapped) = each(
    ("b. {long}", true),
    ("b. iron\nExplanation: {long}", true),
    ("b. iron\n7. Explain why {long}", true),
    ("b. iron\n\nPassage: {long}", true),
    ("b. see the", true),
    ("b. {long}.", false),
    ("b. {long}\n", false),
    ("b. iron", false),
  )
  found = read_checked("1. Why?\n*a. tin\n{above}\n{each("", "   ")}{heading}{second}")
  expect found.warnings.has(topic_warning(above.count("\n") + 4)) == may_be_wrapped
  expect found.groups.map(group => group.topic == "file1") == [true, false]
}

test "one with a title or a mark of its own has none" {
  heading = each("Chapter 3: Cells", "UNIT 3: Chapter 4", "Topic: Chapter 3", "## Chapter 3")
  expect read_checked("1. Why?\n*a. tin\nb. {long}\n{heading}{second}").warnings.is_empty()
}
