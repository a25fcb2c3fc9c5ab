// Says which choices are starred, and which stars are only part of a choice's words.
import ./choice_rows
import ./lines { Label, Line }
import ./prose

// Whether the line marks an answer by itself, and beyond doubt.
pub fn marks_answer(line: Line) -> Bool {
  match line.kind {
    :lettered(label) => label.is_starred or label.rest.ends_with(" *")
    :answer(value) => not value.trim_chars("_").is_empty()
    else => false
  }
}

// Whether these lines would have an answer if they were a question's, so that they can't be
// printed.
pub fn shows_answer(typed: [Line], reads_last_stars: Bool = true) -> Bool {
  if typed.any(line => marks_answer(line)) { return true }

  // This is only for speed.
  if not typed.any(line => line.text.has('*')) { return false }

  var labels = List<Label>(), is_open = false
  for at, line in typed {
    if line.kind is :lettered(label) {
      row = choice_rows.split(line, label, [])
      if row.has_unclear_star { return true }

      // The last is tried both as it stands, and with any lines that are wrapped from it.
      labels.append(row.earlier + [row.last, row.last])
      is_open = true
    } else if is_open and line.kind is :plain and may_go_on(typed[at - 1], line) {
      labels[labels.size - 1].add_wrapped(line.text)
    } else {
      is_open = false
    }
  }

  labels.any(label => label.is_starred or ends_in_mark(label.rest, reads_last_stars))
}

fn may_go_on(previous: Line, line: Line) -> Bool {
  prose.looks_wrapped(previous, line) or line.is_deeper_than(previous) or line.text.starts_with("*")
}

// A star that touches the last word may be part of it, as in "π*" or "*E. coli*".
pub fn ends_in_mark(text: Str, reads_last_stars: Bool) -> Bool {
  bare = text.trim_end_chars("*")
  bare.size < text.size and (bare.ends_with(" ") or reads_last_stars and text.count("*") % 2 == 1)
}

const star_or_space = ascii_set("* ")

// Where the text would end without the spaces, and the stars that stand by themselves, at its end.
pub fn words_end(text: Str) -> Size {
  text.bytes.skip(text.trim_end_chars(star_or_space).size, "*")
}

const punctuation = ascii_set(".,;()")

// Whether it has a star that isn't inside a word, as in "m*v", or one of a pair around italics.
pub fn has_loose_star(text: Str) -> Bool {
  if not text.has('*') { return false }

  parts = text.words().map(word => word.trim_chars(punctuation))
  parts.any(part => part == "*" or part.contains("**"))
    or parts.count(part => part.starts_with("*")) != parts.count(part => part.ends_with("*"))
}
