fn read_lines(typed: Str) -> List<Line> { lines.read_all(typed.split(';').map(line => "{line}")) }

fn sorted_out(typed: Str) -> Sorted {
  found = read_lines("1. Why?;{typed}")
  sort_out(found, conventions.recognize(found))
}

fn tail_of(typed: Str) -> Tail { sorted_out(typed).tail }

fn listed(typed: Str) -> Text {
  tail_of(typed).choices
    .map(
      choice => "{choice.place}{if choice.star == :in_front { "*" } else { "" }} {choice.typed()}"
    )
    .join("|")
}

const long = "the water in the flask is slowly heated by"

test "the choices begin at the A that's a choice" {
  expect start(read_lines("1. Why?;a. x;b. y")) == 1
  expect start(read_lines("1. {long} burner;A. Why?;A. x;B. y")) == 2
  expect start(read_lines("1. Why?;A. p;B. q;Which?;a) x;*b) y")) == 4
  expect start(read_lines("1. Why?;*A. p;B. q;Which?;a) x;*b) y")) == 1
  expect start(read_lines("1. Why?;b. y")) is none
}

test "wrapped lines are added to their choices" {
  expect listed("a. red;   hot;;*b) blue") == "0 red hot|1* blue"
  expect listed("A. x;B. y;C. z;D. a dish of;E. coli") == "0 x|1 y|2 z|3 a dish of E. coli"
  expect listed("a. x;b. said by;J. Dalton") == "0 x|1 said by J. Dalton"
}

test "a wrapped line that looks like the next choice is a doubt" {
  typed = each("a. x;b. {long};C. Darwin", "A. x;B. {long};   C. Darwin")
  expect listed(typed) == "0 x|1 {long} C. Darwin"
  expect tail_of(typed).doubts.size == 1
  expect sorted_out(typed + " and his three friends").last_choice_doubts.is_empty()
}

test "several choices may share a line" {
  expect listed(each("a. x *b. y c. z", "a. x    *b. y;c. z", "a. x *b. y;c. z")) == "0 x|1* y|2 z"
  expect listed("a. w    c. y;b. x    d. z") == "0 w|2 y|1 x|3 z"
  expect listed("(a) like (b) but hot;(b) y") == "0 like (b) but hot|1 y"
  expect tail_of("a. w    c. y;more;b. x    d. z").is_tangled
}

test "answers and notes are never part of a choice" {
  tail = tail_of("a. x;b. y;Answer: b;Explanation: since;a. is wrong")
  expect tail.choices.map(choice => choice.typed()) == ["x", "y"]
  expect tail.answers == ["b"] and tail.notes == ["Explanation: since a. is wrong"]
}
