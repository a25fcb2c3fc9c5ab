// Finds where a question's choices begin, and sorts the lines from there on.
import ./choice_rows { Spread }
import ./conventions { Conventions }
import ./letters
import ./lines { Label, Line }
import ./prose
import ./stars { marks_answer }

pub type Part = choice | answer | note

pub data Tail {
  choices: List<Label> = [],  // These are in the order typed, with their wrapped lines added.
  answers: List<Text> = [],
  notes: List<Text> = [],
  doubts: List<Text> = [],
  is_tangled: Bool = false,  // There's a wrapped line below columns, so it could belong to any.
  has_unclear_star: Bool = false,  // A star is as near to one choice as to the next.
  latest: Part = :choice,  // What a wrapped line would belong to.
  choice_line: Int = 0,  // The number of the latest choice's first line.
  letter_column: Int = 0,  // Where the latest choice's letter is.
  possible_passage: Int? = none,  // The first line joined to that choice that may not belong to it.
  // The lines joined to it that may be the next choice, mistyped.
  possible_labels: List<Line> = [],
}

// How choices are labeled in this question and in its file, and where their text begins.
data Habits { styles: [Text; 2], text_column: Int }

// Returns the index of choice A. An earlier "A." may be a wrapped line, or a list in the stem.
pub fn start(typed: [Line]) -> Int? {
  labels = List
    .filled_by(typed.size, at => (at, typed[at].label()))
    .filter_map(((at, label)) => label.map(found => (at, found)))
  var first = try labels.find_where(((_, label)) => label.place == 0)
  for next in first + 1..labels.size {
    (at, chosen) = labels[first]
    if typed[labels[next - 1].0..labels[next].0].any(line => marks_answer(line)) { break }

    label = labels[next].1
    has_second = labels.get(next + 1) is some((_, second))
      and second.place == 1
      and second.style == label.style
    was_wrapped = next == first + 1 and typed[at - 1].is_full()
    if label.place == 0 and has_second and (label.style != chosen.style or was_wrapped) {
      first = next
    }
  }

  labels[first].0
}

// The doubts about lines that are joined to the question's last choice, but may not belong to it.
pub fn last_choice_doubts(typed: [Line], conventions: Conventions) -> List<Text> {
  // This is only for speed.
  if not has_doubtful_line(typed) { return [] }

  first = start(typed) else return []
  tail = sort_out(typed[first..], conventions)
  var doubts = tail.possible_labels.map(line => joined_label_doubt(line))
  if tail.possible_passage is some(number) {
    doubts.push(
      "line {number} is read as part of the last choice, and a blank line above it would make it a passage"
    )
  }

  doubts
}

// A whole label is only joined to the line above it if that one is full.
fn has_doubtful_line(typed: [Line]) -> Bool {
  for at in 1..typed.size {
    may_be_joined = typed[at].kind is not :lettered(_) or typed[at - 1].is_full()
    if reads_like_passage(typed[at]) or may_be_joined and reads_like_label(typed[at]) {
      return true
    }
  }

  false
}

fn reads_like_label(line: Line) -> Bool { line.text.get(1) is some(' ' | ',' | '.') }

fn joined_label_doubt(line: Line) -> Text {
  "line {line.number} is read as part of the choice above it, and not as a new one"
}

fn reads_like_passage(line: Line) -> Bool {
  prose.begins_with_capital(line.text) and line.text.words().count() >= 5
}

// `typed` begins with choice A.
pub fn sort_out(typed: [Line], conventions: Conventions) -> Tail {
  // Until the last choice is found, a "____" could be a divider below it.
  tail = sort_lines(typed, conventions, blanks_end: 0)
  if not typed.any(line => is_blank_to_fill(line)) { return tail }
  sort_lines(typed, conventions, blanks_end: tail.choice_line)
}

const underscores = ascii_set("_ ")

fn is_blank_to_fill(line: Line) -> Bool {
  line.kind is :divider and line.text.trim_chars(underscores).is_empty()
}

// A "____" is wrapped from its choice if it's above the line numbered `blanks_end`.
fn sort_lines(typed: [Line], conventions: Conventions, blanks_end: Int) -> Tail {
  first = typed[0].label() else panic("the first line is a choice")
  habits = Habits {
    styles: [first.style, conventions.choice_style else first.style],
    text_column: typed[0].indent + typed[0].text.size - first.rest.size,
  }

  spread = Spread.of(typed)
  var tail = Tail {}, previous = 0
  for at, line in typed {
    match line.kind {
      :blank => continue
      :divider => {
        if line.number < blanks_end and tail.latest is :choice and is_blank_to_fill(line) {
          tail.add_wrapped(line)
        }

        continue
      }
      :lettered(label) if at == 0 or tail.is_choice(label, line, typed[previous], habits) => {
        row = spread.row(line, label, tail.choices.map(choice => choice.place))
        if row.has_unclear_star { tail.has_unclear_star = true }
        tail.add_choices(line, row.labels)
      }
      :answer(value) => {
        if marks_answer(line) { tail.answers.push(value) }
        tail.latest = if marks_answer(line) { :answer } else { :note }
      }
      :note(text) => {
        tail.notes.push(prose.single_spaced(text))
        tail.latest = :note
      }
      else => tail.add_wrapped(line)
    }

    previous = at
  }

  if tail.doubts.is_empty()
      and tail.possible_labels.is_empty()
      and tail.choices.last() is some(last)
      and last.place + 1 == tail.choices.size
      and choice_rows.may_hold_another(last) {
    tail.doubts.push("its last choice may have another in it, which would need a line of its own")
  }

  tail
}

fn Tail.is_choice(self, label: Label, line: Line, previous: Line, habits: Habits) -> Bool {
  if label.is_starred { return true }

  is_usual = habits.styles.has(label.style)
  if @latest is not :choice { return is_usual and label.place == @choices.size }

  may_be_wrapped = previous.is_full() and line.number == previous.number + 1
  is_outdented = line.indent < habits.text_column

  // One that's a little out of sequence counts, so that the slip is reported and not hidden.
  if label.place > @choices.size + 2 or label.place < @choices.size and not is_outdented {
    return false
  }

  not may_be_wrapped or is_outdented and is_usual
}

fn Tail.add_choices(edit self, line: Line, take labels: List<Label>) {
  prefix = line.text.trim_suffix(labels[labels.size - 1].rest)
  letter = prefix.bytes.find_last_where(byte => byte.is_letter()) else panic("it has a label")
  @choice_line = line.number
  @letter_column = line.indent + prefix[..letter].char_count()
  @possible_passage = none

  // Above another choice, only a whole label is a doubt.
  for joined in @possible_labels {
    if joined.kind is :lettered(_) { @doubts.push(joined_label_doubt(joined)) }
  }

  @possible_labels.clear()
  @latest = :choice
  @choices.append(labels)
}

fn Tail.add_wrapped(edit self, line: Line) {
  text = if line.kind is :verbatim(kept) { kept[..] } else { line.text[..] }
  if @latest is :answer and @is_rest_of_answer(text) {
    prose.add_wrapped(edit @answers[@answers.size - 1], text)
    return
  }

  if @latest is not :choice {
    @latest = :note
    if @notes.is_empty() { @notes.push("Note:") }
    prose.add_wrapped(edit @notes[@notes.size - 1], text)
    return
  }

  if @may_be_next_label(line) {
    @possible_labels.push(line)
  } else if line.kind is :lettered(label) and label.place == @choices.size {
    @doubts.push(joined_label_doubt(line))
  } else if @possible_passage is none
      and line.indent <= @letter_column
      and reads_like_passage(line) {
    @possible_passage = line.number
  }

  for at, choice in @choices {
    if choice.place != at { @is_tangled = true }
  }

  @choices[@choices.size - 1].add_wrapped(text)
}

// Whether it's like "d none of the above" or "d, sulfur" below choice c.
fn Tail.may_be_next_label(self, line: Line) -> Bool {
  last = @choices[@choices.size - 1]
  first_letter = if last.style.has('a') { 'a' } else { 'A' }
  reads_like_label(line)
    and line.text[0].is_letter()
    and Int(line.text[0]) == Int(first_letter) + last.place + 1
    and line.indent <= @letter_column
}

// Whether the text has more of the answer's letters or words, and isn't a remark on it.
fn Tail.is_rest_of_answer(self, text: Str) -> Bool {
  if letters.find(text).is_list() { return true }

  var joined = copy @answers[@answers.size - 1]
  prose.add_wrapped(edit joined, text)
  wording = (lines.label(joined)?.rest else joined).lower_ascii()
  @choices.any(choice => choice.rest.lower_ascii().starts_with(wording.trim_suffix(".")))
}
