// Says which choices are starred, and which stars are only part of a choice's words.
import ./choice_rows
import ./columns { Gap }
import ./conventions { Conventions }
import ./lines { Label, Line }
import ./prose
import ./question { Place }

// Where a choice's star is. One that isn't sure may be a slip, or part of a word.
pub table Star | is_sure: Bool {
  in_front     | true   // "*b. ice" or "b. *ice"
  apart        | true   // "b. ice *"
  doubled      | false  // "b. ice **"
  touching     | false  // "b. ice*", but also "b. π*"
}

// Of several stars, the first in the table counts. Those of "*E. coli*" are italics.
fn star_of(label: Label) -> Star? {
  if label.has_front_star { return :in_front }
  if not label.rest.ends_with("*") { return none }
  if label.rest.ends_with(" *") { return :apart }
  if words_end(label.rest) < label.rest.size { return :doubled }
  if label.rest.count("*") % 2 == 1 { :touching } else { none }
}

// A choice that has all of its lines, and its star.
pub type Starred {
  pub readonly place: Place,
  pub readonly star: Star?,
  words: Text,   // A touching star is still in these.
  ending: Text,  // The spaces and stars that were cut off them.
}

pub fn Starred.new(take label: Label) -> Starred {
  star = star_of(label)
  end = words_end(label.rest)
  ending: Text = label.rest[end..]
  label.rest.truncate(end)
  Starred { place: label.place, star, words: label.rest, ending }
}

// Gives it a star from between it and the next choice on its line. It then reads just as it would
// on a line of its own.
pub fn Starred.add_star(edit self) {
  if @star != :in_front { @star = :apart }
  @ending = " *"
}

// All that follows its letter.
pub fn Starred.typed(self) -> Text { @words + @ending }

// `counts_touching` is what `Marks` says for its question.
pub fn Starred.is_marked(self, counts_touching: Bool) -> Bool {
  @star is some(star) and (star is not :touching or counts_touching)
}

// What a test shows of it.
pub fn Starred.wording(self, counts_touching: Bool) -> Text {
  text = if @words.contains("  ") and keeps_columns(@typed()) {
    @words
  } else {
    prose.single_spaced(@words)
  }

  if @star == :touching and counts_touching { text.trim_end_chars("*") } else { text }
}

// In the clean copy, a column such as "S. aureus" would be taken for another choice.
fn keeps_columns(text: Str) -> Bool {
  prose.has_columns(text)
    and text.split_text("  ")[1..].all(cell => lines.label(cell.trim()) is none)
}

// How one question's stars are read.
pub data Marks {
  counts_touching: Bool,  // A star that touches a choice's last word marks that choice.
  is_guess: Bool,         // Neither a sure mark nor the file's habit says so.
}

pub fn Marks.new(choices: [Starred], has_answer_line: Bool, conventions: Conventions) -> Marks {
  has_sure_mark = has_answer_line or choices.any(choice => choice.star?.is_sure == true)
  is_habit = conventions.marking == :trailing_star
  has_front_star = choices.any(choice => choice.star == :in_front)
  Marks {
    counts_touching: not has_sure_mark or is_habit and not has_front_star,
    is_guess: not has_sure_mark and not is_habit,
  }
}

// Whose the spaced stars between two choices on a line are.
pub data Owners { is_left: Bool = false, is_right: Bool = false, is_unclear: Bool = false }

// `gaps` has the one before each star, and then the one before the second choice.
pub fn owners(gaps: [Gap]) -> Owners {
  var found = Owners {}
  if gaps.size < 2 { return found }

  // Each belongs to the nearer choice, so only the outer two can tell anything new.
  for star in [1, gaps.size - 1] {
    (back, ahead) = (columns.distance(gaps[..star]), columns.distance(gaps[star..]))
    if back < ahead { found.is_left = true }
    if back > ahead { found.is_right = true }
    if back == ahead { found.is_unclear = true }
  }

  found
}

// Whether the line marks an answer by itself, and beyond doubt.
pub fn marks_answer(line: Line) -> Bool {
  match line.kind {
    :lettered(label) => star_of(label)?.is_sure == true
    :answer(value) => not value.trim_chars("_").is_empty()
    else => false
  }
}

// Whether these lines would have an answer if they were a question's, so that they can't be
// printed.
pub fn shows_answer(typed: [Line], counts_touching: Bool = true) -> Bool {
  if typed.any(line => marks_answer(line)) { return true }

  // This is only for speed.
  if not typed.any(line => line.text.has('*')) { return false }

  var choices = List<Starred>(), wrapped = List<Label>(), is_open = false
  for at, line in typed {
    if line.kind is :lettered(label) {
      row = choice_rows.split(line, label, [])
      if row.has_unclear_star { return true }

      // The last is tried both as it stands, and with any lines that are wrapped from it.
      choices.append(row.earlier)
      choices.push(Starred(row.last))
      wrapped.push(row.last)
      is_open = true
    } else if is_open and line.kind is :plain and may_go_on(typed[at - 1], line) {
      wrapped[wrapped.size - 1].add_wrapped(line.text)
    } else {
      is_open = false
    }
  }

  for label in take wrapped { choices.push(Starred(label)) }
  choices.any(choice => choice.is_marked(counts_touching))
}

fn may_go_on(previous: Line, line: Line) -> Bool {
  prose.looks_wrapped(previous, line) or line.is_deeper_than(previous) or line.text.starts_with("*")
}

const star_or_space = ascii_set("* ")

// Where the text would end without the spaces, and the stars that stand by themselves, at its end.
pub fn words_end(text: Str) -> Size {
  text.bytes.skip(text.trim_end_chars(star_or_space).size, "*")
}

const punctuation = ascii_set(".,;()")

// Whether it has a star that isn't inside a word, as in "m*v", or one of a pair around italics.
pub fn has_loose_star(text: Str) -> Bool {
  if not text.has('*') { return false }

  parts = text.words().map(word => word.trim_chars(punctuation))
  parts.any(part => part == "*" or part.contains("**"))
    or parts.count(part => part.starts_with("*")) != parts.count(part => part.ends_with("*"))
}
