// Finds where a question's choices begin, and sorts the lines from there on.
import ./choice_rows { Row, Spread }
import ./conventions { Conventions }
import ./last_choice { LastChoice }
import ./letters
import ./lines { Label, Line }
import ./prose
import ./question { Place }
import ./stars { Starred, marks_answer }

// All that's below a stem.
pub data Tail {
  start: Int,                   // The index of its first line among the question's.
  choices: List<Starred> = [],  // These are in the order typed.
  answers: List<Text> = [],
  notes: List<Text> = [],
  doubts: List<Text> = [],
  is_tangled: Bool = false,        // A wrapped line is below columns, so it could belong to any.
  has_unclear_star: Bool = false,  // A star is as near to one choice as to the next.
}

// The tail's own doubts only matter if its question is used. Those about the last choice always do,
// since the next question loses its passage either way, and a lost choice may be why there's no
// answer.
pub data Sorted { tail: Tail, last_choice_doubts: List<Text> = [] }

// Returns the index of choice A. An earlier "A." may be a wrapped line, or a list in the stem.
pub fn start(typed: [Line]) -> Int? {
  labels = List
    .filled_by(typed.size, at => (at, typed[at].label()))
    .filter_map(((at, label)) => label.map(found => (at, found)))
  var first = try labels.find_where(((_, label)) => label.place == 0)
  for next in first + 1..labels.size {
    (at, chosen) = labels[first]
    if typed[labels[next - 1].0..labels[next].0].any(line => marks_answer(line)) { break }

    label = labels[next].1
    has_second = labels.get(next + 1) is some((_, second))
      and second.place == 1
      and second.style == label.style
    was_wrapped = next == first + 1 and typed[at - 1].is_full()
    if label.place == 0 and has_second and (label.style != chosen.style or was_wrapped) {
      first = next
    }
  }

  labels[first].0
}

// `typed` is a whole question, from its numbered line on.
pub fn sort_out(typed: [Line], conventions: Conventions) -> Sorted {
  first = start(typed) else return Sorted { tail: Tail { start: typed.size } }

  // Until the last choice is found, a "____" could be a divider below it.
  var sorter = sort_lines(typed, first, conventions, blanks_end: 0)
  if typed[first..].any(line => is_blank_to_fill(line)) {
    sorter = sort_lines(typed, first, conventions, blanks_end: sorter.last.first_line)
  }

  // In a tangle, a label may be joined just for being out of sequence, which is a flaw already.
  is_quiet = sorter.tail.is_tangled and not last_choice.has_odd_line(typed)
  last_choice_doubts: List<Text> = if is_quiet { [] } else { sorter.last.doubts() }
  Sorted { tail: sorter.finish(), last_choice_doubts }
}

const underscores = ascii_set("_ ")

fn is_blank_to_fill(line: Line) -> Bool {
  line.kind is :divider and line.text.trim_chars(underscores).is_empty()
}

type Part = choice | answer | note

// A tail that's being gathered.
data Sorter {
  tail: Tail,  // This doesn't have the last choice until it's finished.
  last: LastChoice,
  places: List<Place>,     // The letters of all the choices so far, in the order typed.
  latest: Part = :choice,  // What a wrapped line would belong to.
}

// How choices are labeled in this question and in its file, and where their text begins.
data Habits { styles: [Text; 2], text_column: Int }

// Choice A is at `first`. A "____" is wrapped from its choice if it's above the line numbered
// `blanks_end`.
fn sort_lines(typed: [Line], first: Int, conventions: Conventions, blanks_end: Int) -> Sorter {
  top = typed[first]
  top_label = top.label() else panic("the first line is a choice")
  habits = Habits {
    styles: [top_label.style, conventions.choice_style else top_label.style],
    text_column: top.indent + top.text.size - top_label.rest.size,
  }

  spread = Spread.of(typed[first..])
  var sorter = Sorter(first, top, spread.row(top, top_label, [])), previous = first
  for at in first + 1..typed.size {
    line = typed[at]
    match line.kind {
      :blank => continue
      :divider => {
        if line.number < blanks_end and sorter.latest is :choice and is_blank_to_fill(line) {
          sorter.add_wrapped(line)
        }

        continue
      }
      :lettered(label) if sorter.is_choice(label, line, typed[previous], habits) =>
        sorter.add_row(line, spread.row(line, label, sorter.places))
      :answer(value) => {
        if marks_answer(line) { sorter.tail.answers.push(value) }
        sorter.latest = if marks_answer(line) { :answer } else { :note }
      }
      :note(text) => {
        sorter.tail.notes.push(prose.single_spaced(text))
        sorter.latest = :note
      }
      else => sorter.add_wrapped(line)
    }

    previous = at
  }

  sorter
}

fn Sorter.new(first: Int, line: Line, take row: Row) -> Sorter {
  Sorter {
    places: row.places(),
    tail: Tail { start: first, choices: row.earlier, has_unclear_star: row.has_unclear_star },
    last: LastChoice(line, row.last),
  }
}

fn Sorter.is_choice(self, label: Label, line: Line, previous: Line, habits: Habits) -> Bool {
  if label.has_front_star { return true }

  is_usual = habits.styles.has(label.style)
  if @latest is not :choice { return is_usual and label.place == @places.size }

  may_be_wrapped = previous.is_full() and line.number == previous.number + 1
  is_outdented = line.indent < habits.text_column

  // One that's a little out of sequence counts, so that the slip is reported and not hidden.
  if label.place > @places.size + 2 or label.place < @places.size and not is_outdented {
    return false
  }

  not may_be_wrapped or is_outdented and is_usual
}

fn Sorter.add_row(edit self, line: Line, take row: Row) {
  @places.append(row.places())
  above = replace(edit @last, LastChoice(line, row.last))
  @tail.doubts.append(above.doubts_above_another())
  @tail.choices.push(Starred(above.label))
  @tail.choices.append(row.earlier)
  if row.has_unclear_star { @tail.has_unclear_star = true }
  @latest = :choice
}

fn Sorter.add_wrapped(edit self, line: Line) {
  text = if line.kind is :verbatim(kept) { kept[..] } else { line.text[..] }
  if @latest is :choice {
    @add_to_choice(line, text)
  } else if @latest is :answer and @is_rest_of_answer(text) {
    prose.add_wrapped(edit @tail.answers[@tail.answers.size - 1], text)
  } else {
    @latest = :note
    if @tail.notes.is_empty() { @tail.notes.push("Note:") }
    prose.add_wrapped(edit @tail.notes[@tail.notes.size - 1], text)
  }
}

fn Sorter.add_to_choice(edit self, line: Line, text: Str) {
  for at, place in @places {
    if place != at { @tail.is_tangled = true }
  }

  has_doubt = line.kind is :lettered(label)
    and label.place == @places.size
    and not @last.may_be_next_label(line)
  if has_doubt { @tail.doubts.push(last_choice.joined_label_doubt(line)) }
  @last.join(line, text, has_doubt)
}

// Whether the text has more of the answer's letters or words, and isn't a remark on it.
fn Sorter.is_rest_of_answer(self, text: Str) -> Bool {
  if letters.find(text).is_list() { return true }

  var joined = copy @tail.answers[@tail.answers.size - 1]
  prose.add_wrapped(edit joined, text)
  wording = (lines.label(joined)?.rest else joined).lower_ascii()
  beginning = wording.trim_suffix(".")
  @last.label.rest.lower_ascii().starts_with(beginning)
    or @tail.choices.any(choice => choice.typed().lower_ascii().starts_with(beginning))
}

fn Sorter.finish(take self) -> Tail {
  if @tail.doubts.is_empty()
      and not @last.may_hide_label()
      and @last.label.place + 1 == @places.size
      and choice_rows.may_hold_another(@last.label) {
    @tail.doubts.push("its last choice may have another in it, which would need a line of its own")
  }

  @tail.choices.push(Starred(@last.label))
  @tail
}
