// Finds the numbered lines that were read as part of something else, but may be questions.
//
// The sections module has to guess, and a wrong guess hides one question inside another. So this
// doesn't ask why a line was kept there, but only whether it's plainly not a question.
import ./lines { Line, Numbered }
import ./prose
import ./sections { Section }
import ./words

// `lines` has the numbers of one section's stray lines, and is never empty.
pub data Strays { owner: Text, lines: List<Int> }

pub fn Strays.message(self) -> Text {
  others = @lines[1..].map(line => "line {line}").join(", ")
  also = if others.is_empty() { "" } else { ", along with {others}" }
  "line {@lines[0]} is numbered like a question, but is read as part of {@owner}{also}. "
    + "If it isn't a question, indent it"
}

// The numbers of the questions on each side of a line.
data Neighbors { above: Int?, below: Int? }

// Whether the file's numbering would be short of this number if it weren't a question's.
fn Neighbors.skip(self, number: Int) -> Bool { @below == number + 1 and @above != number }

pub fn find(all: [Section]) -> List<Strays> {
  numbers = all.filter_map(section => {
    if section.role is :question(own) { own.number } else { none }
  })

  var found = List<Strays>(), passed = 0
  for section in all {
    var owner = "the text above it"
    if section.role is :question(own) {
      owner = "question {own.number}"
      passed += 1
    }

    neighbors = Neighbors { above: numbers.get(passed - 1), below: numbers.get(passed) }
    runs = runs_in(section.lines, neighbors)

    // Beside one stray line, what looks like a list may be questions too.
    if not runs.all(run => run.is_list(neighbors)) {
      found.push(Strays { owner, lines: runs.flat_map(run => run.lines) })
    }
  }

  found
}

// Lines that are numbered one after another, in one style.
data Run { could_be_list: Bool, lines: List<Int>, last: Numbered }

fn Run.is_list(self, neighbors: Neighbors) -> Bool {
  @could_be_list and @lines.size > 1 and not neighbors.skip(@last.number)
}

// A written-answer question often has no question mark, but begins with one of these.
const question_openers = "explain define describe discuss name list state identify compare "
  + "calculate predict why what how which"

// Has every numbered line after the first, unless it's indented or plainly wrapped.
fn runs_in(typed: [Line], neighbors: Neighbors) -> List<Run> {
  var runs = List<Run>(), parent = 0
  for at in 1..typed.size {
    line = typed[at]
    if line.kind is :lettered(_) | :answer(_) | :note(_) { parent = at }
    :numbered(prefix) = line.kind else continue
    above = typed[at - 1].text
    if line.is_deeper_than(typed[parent]) { continue }
    if parent == 0 and is_wrapped(above, prefix, neighbors) { continue }

    if not (runs.last() is some(run) and is_item_after(run.last, prefix)) {
      // Below the choices, only a colon shows that a list is coming.
      is_expected = parent == 0 or above.ends_with(":")
      runs.push(Run { could_be_list: prefix.number == 1 and is_expected, lines: [], last: prefix })
    }

    edit run = runs[runs.size - 1]
    run.lines.push(line.number)
    run.last = prefix
    if asks_something(typed[at..])
        or words.is_among(words.split(prefix.rest), 0, question_openers) {
      run.could_be_list = false
    }
  }

  runs
}

// As in "a pH of" and "2. Why?" just before the real question 2, or "Use this for" and "#6 and #7".
fn is_wrapped(above: Str, prefix: Numbered, neighbors: Neighbors) -> Bool {
  neighbors.below == prefix.number
    and (prose.ends_midway(above) or prefix.style == "#1" and above.ends_with(" for"))
}

// Whether the first line ends in a question mark, once its sentence's other lines are added.
fn asks_something(typed: [Line]) -> Bool {
  wrapped = typed[1..].find_where(line => {
    line.kind is not :plain or prose.begins_with_capital(line.text)
  })

  typed[wrapped else typed.size - 1].text.ends_with("?")
}

fn is_item_after(earlier: Numbered, later: Numbered) -> Bool {
  later.number == earlier.number + 1 and later.style == earlier.style
}
