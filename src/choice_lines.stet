// Finds where a question's choices begin, and sorts the lines from there on.
import ./columns
import ./conventions { Conventions }
import ./letters
import ./lines { Label, Line }
import ./prose

pub type Part = choice | answer | note

pub data Tail {
  choices: List<Label> = [],  // These are in the order typed, with their wrapped lines added.
  answers: List<Text> = [],
  notes: List<Text> = [],
  doubts: List<Text> = [],
  is_tangled: Bool = false,  // There's a wrapped line below columns, so it could belong to any.
  has_unclear_star: Bool = false,  // A star is as near to one choice as to the next.
  latest: Part = :choice,  // What a wrapped line would belong to.
  choice_line: Int = 0,  // The number of the latest choice's first line.
  letter_column: Int = 0,  // Where the latest choice's letter is.
  possible_passage: Int? = none,  // The first line joined to that choice that may not belong to it.
  // The lines joined to it that may be the next choice, mistyped.
  possible_labels: List<Line> = [],
}

// How choices are labeled in this question and in its file, and where their text begins.
data Habits { styles: [Text; 2], text_column: Int }

// Returns the index of choice A. An earlier "A." may be a wrapped line, or a list in the stem.
pub fn start(typed: [Line]) -> Int? {
  labels = List
    .filled_by(typed.size, at => (at, label_of(typed[at])))
    .filter_map(((at, label)) => label.map(found => (at, found)))
  var first = try labels.find_where(((_, label)) => label.place == 0)
  for next in first + 1..labels.size {
    (at, chosen) = labels[first]
    if typed[labels[next - 1].0..labels[next].0].any(line => marks_answer(line)) { break }

    label = labels[next].1
    has_second = labels.get(next + 1) is some((_, second))
      and second.place == 1
      and second.style == label.style
    was_wrapped = next == first + 1 and typed[at - 1].is_full()
    if label.place == 0 and has_second and (label.style != chosen.style or was_wrapped) {
      first = next
    }
  }

  labels[first].0
}

fn label_of(line: Line) -> Label? {
  if line.kind is :lettered(label) { label } else { none }
}

// Whether the line marks an answer by itself, and beyond doubt.
pub fn marks_answer(line: Line) -> Bool {
  match line.kind {
    :lettered(label) => label.is_starred or label.rest.ends_with(" *")
    :answer(value) => not value.trim_chars("_").is_empty()
    else => false
  }
}

// Whether these lines would have an answer if they were a question's, so that they can't be
// printed.
pub fn shows_answer(typed: [Line], reads_last_stars: Bool = true) -> Bool {
  if typed.any(line => marks_answer(line)) { return true }

  // This is only for speed.
  if not typed.any(line => line.text.has('*')) { return false }

  var labels = List<Label>(), is_open = false
  for at, line in typed {
    if line.kind is :lettered(label) {
      row = split_line(line, label, [])
      if row.has_unclear_star { return true }

      // The last is tried both as it stands, and with any lines that are wrapped from it.
      labels.append(row.labels + [row.labels[row.labels.size - 1]])
      is_open = true
    } else if is_open and line.kind is :plain and may_go_on(typed[at - 1], line) {
      add_words(edit labels[labels.size - 1], line.text)
    } else {
      is_open = false
    }
  }

  labels.any(label => label.is_starred or ends_in_mark(label.rest, reads_last_stars))
}

fn may_go_on(previous: Line, line: Line) -> Bool {
  prose.looks_wrapped(previous, line) or line.is_deeper_than(previous) or line.text.starts_with("*")
}

// A star that touches the last word may be part of it, as in "π*" or "*E. coli*".
pub fn ends_in_mark(text: Str, reads_last_stars: Bool) -> Bool {
  bare = text.trim_end_chars("*")
  bare.size < text.size and (bare.ends_with(" ") or reads_last_stars and text.count("*") % 2 == 1)
}

// The doubts about lines that are joined to the question's last choice, but may not belong to it.
pub fn last_choice_doubts(typed: [Line], conventions: Conventions) -> List<Text> {
  // This is only for speed.
  if not has_doubtful_line(typed) { return [] }

  first = start(typed) else return []
  tail = sort_out(typed[first..], conventions)
  var doubts = tail.possible_labels.map(line => joined_label_doubt(line))
  if tail.possible_passage is some(number) {
    doubts.push(
      "line {number} is read as part of the last choice, and a blank line above it would make it a passage"
    )
  }

  doubts
}

// A whole label is only joined to the line above it if that one is full.
fn has_doubtful_line(typed: [Line]) -> Bool {
  for at in 1..typed.size {
    may_be_joined = typed[at].kind is not :lettered(_) or typed[at - 1].is_full()
    if reads_like_passage(typed[at]) or may_be_joined and reads_like_label(typed[at]) {
      return true
    }
  }

  false
}

fn reads_like_label(line: Line) -> Bool { line.text.get(1) is some(' ' | ',' | '.') }

fn joined_label_doubt(line: Line) -> Text {
  "line {line.number} is read as part of the choice above it, and not as a new one"
}

fn reads_like_passage(line: Line) -> Bool {
  prose.begins_with_capital(line.text) and line.text.words().count() >= 5
}

// `typed` begins with choice A.
pub fn sort_out(typed: [Line], conventions: Conventions) -> Tail {
  // Until the last choice is found, a "____" could be a divider below it.
  tail = sort_lines(typed, conventions, blanks_end: 0)
  if not typed.any(line => is_blank_to_fill(line)) { return tail }
  sort_lines(typed, conventions, blanks_end: tail.choice_line)
}

const underscores = ascii_set("_ ")

fn is_blank_to_fill(line: Line) -> Bool {
  line.kind is :divider and line.text.trim_chars(underscores).is_empty()
}

// A "____" is wrapped from its choice if it's above the line numbered `blanks_end`.
fn sort_lines(typed: [Line], conventions: Conventions, blanks_end: Int) -> Tail {
  first = label_of(typed[0]) else panic("the first line is a choice")
  habits = Habits {
    styles: [first.style, conventions.choice_style else first.style],
    text_column: typed[0].indent + typed[0].text.size - first.rest.size,
  }

  is_crowded = has_several_on_a_line(typed)
  last_labeled = typed.find_last_where(line => line.kind is :lettered(_))
  var tail = Tail {}, previous = 0
  for at, line in typed {
    match line.kind {
      :blank => continue
      :divider => {
        if line.number < blanks_end and tail.latest is :choice and is_blank_to_fill(line) {
          tail.add_wrapped(line)
        }

        continue
      }
      :lettered(label) if at == 0 or tail.is_choice(label, line, typed[previous], habits) => {
        // In other styles, the next letter may be the "C." of "vitamin C." or a symbol in brackets.
        is_split = is_crowded
          or at == last_labeled and label.style is "a." | "a)" and may_hold_another(label)
        row = if is_split { split_line(line, label, tail.choices) } else { Row { labels: [label] } }
        if row.has_unclear_star { tail.has_unclear_star = true }
        tail.add_choices(line, row.labels)
      }
      :answer(value) => {
        if marks_answer(line) { tail.answers.push(value) }
        tail.latest = if marks_answer(line) { :answer } else { :note }
      }
      :note(text) => {
        tail.notes.push(prose.single_spaced(text))
        tail.latest = :note
      }
      else => tail.add_wrapped(line)
    }

    previous = at
  }

  if tail.doubts.is_empty()
      and tail.possible_labels.is_empty()
      and tail.choices.last() is some(last)
      and last.place + 1 == tail.choices.size
      and may_hold_another(last) {
    tail.doubts.push("its last choice may have another in it, which would need a line of its own")
  }

  tail
}

fn Tail.is_choice(self, label: Label, line: Line, previous: Line, habits: Habits) -> Bool {
  if label.is_starred { return true }

  is_usual = habits.styles.has(label.style)
  if @latest is not :choice { return is_usual and label.place == @choices.size }

  may_be_wrapped = previous.is_full() and line.number == previous.number + 1
  is_outdented = line.indent < habits.text_column

  // One that's a little out of sequence counts, so that the slip is reported and not hidden.
  if label.place > @choices.size + 2 or label.place < @choices.size and not is_outdented {
    return false
  }

  not may_be_wrapped or is_outdented and is_usual
}

fn Tail.add_choices(edit self, line: Line, take labels: List<Label>) {
  prefix = line.text.trim_suffix(labels[labels.size - 1].rest)
  letter = prefix.bytes.find_last_where(byte => byte.is_letter()) else panic("it has a label")
  @choice_line = line.number
  @letter_column = line.indent + prefix[..letter].char_count()
  @possible_passage = none

  // Above another choice, only a whole label is a doubt.
  for joined in @possible_labels {
    if joined.kind is :lettered(_) { @doubts.push(joined_label_doubt(joined)) }
  }

  @possible_labels.clear()
  @latest = :choice
  @choices.append(labels)
}

fn Tail.add_wrapped(edit self, line: Line) {
  text = if line.kind is :verbatim(kept) { kept[..] } else { line.text[..] }
  if @latest is :answer and @is_rest_of_answer(text) {
    prose.add_wrapped(edit @answers[@answers.size - 1], text)
    return
  }

  if @latest is not :choice {
    @latest = :note
    if @notes.is_empty() { @notes.push("Note:") }
    prose.add_wrapped(edit @notes[@notes.size - 1], text)
    return
  }

  if @may_be_next_label(line) {
    @possible_labels.push(line)
  } else if line.kind is :lettered(label) and label.place == @choices.size {
    @doubts.push(joined_label_doubt(line))
  } else if @possible_passage is none
      and line.indent <= @letter_column
      and reads_like_passage(line) {
    @possible_passage = line.number
  }

  for at, choice in @choices {
    if choice.place != at { @is_tangled = true }
  }

  add_words(edit @choices[@choices.size - 1], text)
}

fn add_words(edit label: Label, wrapped: Str) {
  if label.rest.is_empty() and not label.is_starred {
    label = label.with_words(prose.single_spaced(wrapped))
  } else {
    prose.add_wrapped(edit label.rest, wrapped)
  }
}

// Whether it's like "d none of the above" or "d, sulfur" below choice c.
fn Tail.may_be_next_label(self, line: Line) -> Bool {
  last = @choices[@choices.size - 1]
  first_letter = if last.style.has('a') { 'a' } else { 'A' }
  reads_like_label(line)
    and line.text[0].is_letter()
    and Int(line.text[0]) == Int(first_letter) + last.place + 1
    and line.indent <= @letter_column
}

// Whether the text has more of the answer's letters or words, and isn't a remark on it.
fn Tail.is_rest_of_answer(self, text: Str) -> Bool {
  if letters.find(text).is_list() { return true }

  var joined = copy @answers[@answers.size - 1]
  prose.add_wrapped(edit joined, text)
  wording = (lines.label(joined)?.rest else joined).lower_ascii()
  @choices.any(choice => choice.rest.lower_ascii().starts_with(wording.trim_suffix(".")))
}

// A line such as "a. like b. but hot" is only split if the question would be short of letters.
fn has_several_on_a_line(typed: [Line]) -> Bool {
  labels = typed.filter_map(line => label_of(line))
  for at in 1..labels.size {
    if labels[at].place > labels[at - 1].place + 1 and may_hold_another(labels[at - 1]) {
      return true
    }
  }

  labels.size < 2
    or labels[1].place > 1
    or labels.any(
      label => next_on_line(label, []) is some((at, _)) and ends_in_wide_gap(label.rest[..at])
    )
}

fn may_hold_another(label: Label) -> Bool {
  next_on_line(label, []) is some((_, next)) and not next.rest.is_empty()
}

// The choices on one line.
data Row { labels: List<Label>, has_unclear_star: Bool = false }

fn split_line(line: Line, label: Label, earlier: [Label]) -> Row {
  var row = Row { labels: [label] }
  while next_on_line(row.labels[row.labels.size - 1], earlier) is some((at, next)) {
    edit last = row.labels[row.labels.size - 1]
    end = words_end(last.rest[..at])
    stars = last.rest[end..at].words().count()
    gaps = columns.gaps(line.typed, last.rest[end..])[..stars + 1]

    // Each spaced star belongs to the nearer choice, so only the outer two can tell anything new.
    var is_last_starred = false, is_next_starred = next.is_starred
    for star in [1, stars].filter(_ => stars > 0) {
      (back, ahead) = (columns.distance(gaps[..star]), columns.distance(gaps[star..]))
      if back < ahead { is_last_starred = true }
      if back > ahead { is_next_starred = true }
      if back == ahead { row.has_unclear_star = true }
    }

    last.rest = "{last.rest[..end]}{if is_last_starred { " *" } else { "" }}"
    row.labels.push(Label { ..next, is_starred: is_next_starred })
  }

  row
}

const star_or_space = ascii_set("* ")

// Where the text would end without the spaces, and the stars that stand by themselves, at its end.
pub fn words_end(text: Str) -> Size {
  text.bytes.skip(text.trim_end_chars(star_or_space).size, "*")
}

fn ends_in_wide_gap(text: Str) -> Bool { text[words_end(text)..].contains("  ") }

// Finds a later label in the same style, and where it begins in this one's text.
fn next_on_line(label: Label, earlier: [Label]) -> (Int, Label)? {
  text = label.rest
  var found: (Int, Int)? = none
  for at in 1..text.size {
    // A spaced star isn't taken for part of the label, since it may be the earlier choice's.
    if text[at - 1] != ' ' or text.get(text.bytes.skip(at, "*")) == ' ' { continue }

    // The first few bytes show whether it's a label, without copying the rest of a long line.
    next = lines.label(text[at..].first_bytes(24)) else continue
    is_spaced = ends_in_wide_gap(text[..at])
    if next.style == label.style
        and (next.place == label.place + 1 or is_spaced and next.place > label.place)
        and not earlier.any(other => other.place == next.place) {
      // Of two with the same letter, the first may be a mention, as in "(a) or (c)  (c) zinc".
      if found is none or is_spaced and found?.1 == next.place { found = (at, next.place) }
      if is_spaced { break }
    }
  }

  (begin, _) = try found
  (begin, try lines.label(text[begin..]))
}
