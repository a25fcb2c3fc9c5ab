// Splits a line that has several choices.
import ./columns
import ./lines { Label, Line }
import ./question { Place }
import ./stars { Starred, words_end }

// How a question's choices are spread over its lines.
pub type Spread { is_crowded: Bool, last_line: Int? }

pub fn Spread.of(typed: [Line]) -> Spread {
  Spread {
    is_crowded: has_several_on_a_line(typed),
    last_line: typed.last_where(line => line.kind is :lettered(_))?.number,
  }
}

// `label` is the one that the line begins with. `taken` has the letters of the choices above it.
pub fn Spread.row(self, line: Line, label: Label, taken: [Place]) -> Row {
  // In other styles, the next letter may be the "C." of "vitamin C." or a symbol in brackets.
  is_split = @is_crowded
    or line.number == @last_line and label.style is "a." | "a)" and may_hold_another(label)
  if is_split { split(line, label, taken) } else { Row { last: label } }
}

// A line such as "a. like b. but hot" is only split if the question would be short of letters.
fn has_several_on_a_line(typed: [Line]) -> Bool {
  labels = typed.filter_map(line => line.label())
  for at in 1..labels.size {
    if labels[at].place > labels[at - 1].place + 1 and may_hold_another(labels[at - 1]) {
      return true
    }
  }

  labels.size < 2
    or labels[1].place > 1
    or labels.any(
      label => next_on_line(label, []) is some((at, _)) and ends_in_wide_gap(label.rest[..at])
    )
}

pub fn may_hold_another(label: Label) -> Bool {
  next_on_line(label, []) is some((_, next)) and not next.rest.is_empty()
}

// The choices on one line. Only the last can have more words on the next.
pub data Row { earlier: List<Starred> = [], last: Label, has_unclear_star: Bool = false }

pub fn Row.places(self) -> List<Place> { @earlier.map(choice => choice.place) + [@last.place] }

pub fn split(line: Line, label: Label, taken: [Place]) -> Row {
  var row = Row { last: label }
  while next_on_line(row.last, taken) is some((at, next)) {
    rest = row.last.rest
    end = words_end(rest[..at])
    count = rest[end..at].words().count()
    owners = stars.owners(columns.gaps(line.with_tabs, rest[end..])[..count + 1])
    if owners.is_unclear { row.has_unclear_star = true }

    var left = Starred(Label { ..row.last, rest: rest[..end] })
    if owners.is_left { left.add_star() }
    row.earlier.push(left)
    row.last = Label { ..next, has_front_star: next.has_front_star or owners.is_right }
  }

  row
}

fn ends_in_wide_gap(text: Str) -> Bool { text[words_end(text)..].contains("  ") }

// Finds a later label in the same style, and where it begins in this one's text.
fn next_on_line(label: Label, taken: [Place]) -> (Int, Label)? {
  text = label.rest
  var found: (Int, Int)? = none
  for at in 1..text.size {
    // A spaced star isn't taken for part of the label, since it may be the earlier choice's.
    if text[at - 1] != ' ' or text.get(text.bytes.skip(at, "*")) == ' ' { continue }

    // The first few bytes show whether it's a label, without copying the rest of a long line.
    next = lines.label(text[at..].first_bytes(24)) else continue
    is_spaced = ends_in_wide_gap(text[..at])
    if next.style == label.style
        and (next.place == label.place + 1 or is_spaced and next.place > label.place)
        and not taken.has(next.place) {
      // Of two with the same letter, the first may be a mention, as in "(a) or (c)  (c) zinc".
      if found is none or is_spaced and found?.1 == next.place { found = (at, next.place) }
      if is_spaced { break }
    }
  }

  (begin, _) = try found
  (begin, try lines.label(text[begin..]))
}
