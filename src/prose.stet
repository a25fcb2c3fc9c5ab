// Undoes the wrapping of a stem or a passage, while keeping its paragraphs, lists and tables.
import unicode
import ./lines { Line }
import ./tables
import ./words { Word }

// Returns text with a line for each paragraph, list item and table row.
pub fn unwrapped(typed: [Line]) -> Text {
  rows = tables.rows(typed)
  aligned = tables.with_tabs_resolved(typed, rows)
  var margin = Int.max_value()
  for at, line in aligned {
    if rows[at] { margin = min(margin, line.indent) }
  }

  var text = "", paragraph: Line? = none, has_gap = false
  for at, line in aligned {
    if line.text.is_empty() {
      has_gap = true
      paragraph = none
      continue
    }

    is_kept = rows[at] or line.kind is :verbatim(_)
    if not is_kept and paragraph is some(first) and continues(first, aligned[at - 1], line) {
      add_wrapped(edit text, line.text)
      continue
    }

    if not text.is_empty() {
      text.add(if has_gap { "\n\n" } else { "\n" })
    }

    has_gap = false
    paragraph = if is_kept { none } else { line }
    text.add(match line.kind {
      :verbatim(kept) => kept
      else => if rows[at] {
        " ".repeat(line.indent - margin) + line.text
      } else {
        single_spaced(line.text)
      }
    })
  }

  text
}

// Adds a line to the one that it was wrapped from.
pub fn add_wrapped(edit text: Text, line: Str) {
  is_hyphenated = text.ends_with("-") and text.get(text.size - 2) is some(byte) and byte.is_letter()
  if not text.is_empty() and not is_hyphenated { text.push(' ') }
  text.add(single_spaced(line))
}

pub fn single_spaced(text: Str) -> Text { text.words().list().join(" ") }

pub fn has_columns(text: Str) -> Bool {
  cells = text.trim().split_text("   ")
  text.starts_with("|")
    or text.contains(" | ")
    or cells[..cells.size - 1].any(cell => not cell.is_blank() and not ends_sentence(cell))
}

pub fn ends_sentence(text: Str) -> Bool {
  end = text.trim_suffix(")").trim_suffix("\"").trim_suffix("”")
  end.get(end.size - 1) is some('.' | '?' | '!' | ':' | '_')
}

// `text` is unwrapped. Its first sentence lasts until a second one, a list or a table begins.
pub fn first_sentence(text: Str) -> Str {
  found = words.split(text)
  for at in 1..found.size {
    start = found[at].start
    if is_sentence_break(text, found[at - 1], found[at]) { return text[..start] }

    (_, some(lead)) = words.gap_before(text, found, at).cut_last('\n') else continue
    (row, _) = text[start - lead.size..].cut('\n')
    if has_columns(row) or is_list_item(lines.read_all([row])[0]) { return text[..start] }
  }

  text
}

// Case matters in these, since "5 ms." may end a sentence.
const titles = "Dr Mr Mrs Ms Prof Fig vs approx"

pub fn is_title(text: Str, word: Word) -> Bool { titles.words().has(text[word.start..word.end]) }

pub fn is_sentence_break(text: Str, before: Word, after: Word) -> Bool {
  gap = text[before.end..after.start]
  if gap.has('?') or gap.has('!') { return true }
  if not gap.has('.') or is_title(text, before) { return false }

  is_capital = begins_with_capital(text[after.start..])
  is_initial = before.text.size == 1 and before.text[0].is_letter()

  // "2.5" and "U.S." aren't breaks, but "rolls.What" is.
  if gap.ends_with(".") { return is_capital and not is_initial }
  is_capital or not (is_initial or before.is_among("min sec hr etc"))
}

// Whether `line` is wrapped from `previous`, in the paragraph that began with `first`.
fn continues(first: Line, previous: Line, line: Line) -> Bool {
  if is_list_item(line) {
    return not is_list_item(first) and previous.is_full() and not ends_sentence(previous.text)
  }

  if is_list_item(first) and begins_with_capital(line.text) { return line.is_deeper_than(first) }
  looks_wrapped(previous, line)
}

// A line after a short one was begun on purpose, unless it's plainly the middle of a sentence.
pub fn looks_wrapped(previous: Line, line: Line) -> Bool {
  previous.is_full()
    or ends_midway(previous.text)
    or line.text.chars.first() is some(char) and unicode.is_lower(char)
}

// Whether `line` reads as the rest of an unfinished sentence, whatever its prefix looks like.
pub fn is_mid_sentence(previous: Line, line: Line) -> Bool {
  if line.number != previous.number + 1 or ends_sentence(previous.text) { return false }

  initial = line.text.bytes.first_where(byte => byte.is_letter())
  ends_midway(previous.text) or previous.is_full() and initial is some('a'..='z')
}

// Whether it ends as a sentence hardly ever does.
pub fn ends_midway(text: Str) -> Bool {
  (_, last_word) = text.cut_last(' ')
  text.ends_with(",")
    or last_word is some("and" | "or" | "nor" | "not" | "of" | "the" | "to" | "in" | "by" | "with")
}

pub fn begins_with_capital(text: Str) -> Bool {
  text.chars.first() is some(char) and unicode.is_upper(char)
}

const roman_digits = ascii_set("IVXivx")

pub fn is_list_item(line: Line) -> Bool {
  (marker, _) = line.text.cut(' ')
  line.kind is :numbered(_) | :lettered(_)
    or marker is "-" | "*" | "•"
    or marker.size > 1 and marker.trim_prefix("(").trim_start_chars(roman_digits) is "." | ")"
}
