// The latest of a question's choices, and the lines that are joined to it but may not belong to it.
import ./lines { Label, Line }
import ./prose

pub type LastChoice {
  pub readonly label: Label,  // This has its wrapped lines added.
  pub readonly first_line: Int,
  letter_column: Int,
  possible_labels: List<Line> = [],  // Each may be the next choice, mistyped.
  possible_passage: Int? = none,     // The number of the first line that may begin one.
}

// `label` is the last on the line.
pub fn LastChoice.new(line: Line, take label: Label) -> LastChoice {
  prefix = line.text.trim_suffix(label.rest)
  letter = prefix.bytes.find_last_where(byte => byte.is_letter()) else panic("it has a label")
  letter_column = line.indent + prefix[..letter].char_count()
  LastChoice { label, first_line: line.number, letter_column }
}

// `text` is what the line says. `has_doubt` is true if the teacher is already told about it.
pub fn LastChoice.join(edit self, line: Line, text: Str, has_doubt: Bool) {
  if @may_be_next_label(line) {
    @possible_labels.push(line)
  } else if @possible_passage is none
      and not has_doubt
      and line.indent <= @letter_column
      and reads_like_passage(line) {
    @possible_passage = line.number
  }

  @label.add_wrapped(text)
}

// Whether it's like "d none of the above" or "d, sulfur" below choice c.
pub fn LastChoice.may_be_next_label(self, line: Line) -> Bool {
  first_letter = if @label.style.has('a') { 'a' } else { 'A' }
  reads_like_label(line)
    and line.text[0].is_letter()
    and Int(line.text[0]) == Int(first_letter) + @label.place + 1
    and line.indent <= @letter_column
}

fn reads_like_label(line: Line) -> Bool { line.text.get(1) is some(' ' | ',' | '.') }

fn reads_like_passage(line: Line) -> Bool {
  prose.begins_with_capital(line.text) and line.text.words().count() >= 5
}

pub fn LastChoice.may_hide_label(self) -> Bool { not @possible_labels.is_empty() }

pub fn joined_label_doubt(line: Line) -> Text {
  "line {line.number} is read as part of the choice above it, and not as a new one"
}

// These are for a choice that turns out to be the question's last.
pub fn LastChoice.doubts(self) -> List<Text> {
  var doubts = @possible_labels.map(line => joined_label_doubt(line))
  if @possible_passage is some(number) {
    doubts.push(
      "line {number} is read as part of the last choice, and a blank line above it would make it a passage"
    )
  }

  doubts
}

// Above another choice, only a whole label is a doubt.
pub fn LastChoice.doubts_above_another(self) -> List<Text> {
  @possible_labels.filter(line => line.kind is :lettered(_)).map(line => joined_label_doubt(line))
}

// Whether any line after a question's first looks like a passage or a label that's out of place.
pub fn has_odd_line(typed: [Line]) -> Bool {
  for at in 1..typed.size {
    may_be_wrapped = typed[at].kind is not :lettered(_) or typed[at - 1].is_full()
    if reads_like_passage(typed[at]) or may_be_wrapped and reads_like_label(typed[at]) {
      return true
    }
  }

  false
}
