// Finds the lines that were read as the start of something, but may be the end of the line above.
import ./clusters { Doubt }
import ./lines { Line }
import ./prose
import ./sections { Section }

pub fn find(all: [Section]) -> List<Doubt> {
  var found = List<Doubt>()
  for at, section in all {
    if section.role is :topic(_) | :passage_end { continue }

    typed = section.lines
    var has_choices = false
    for index, line in typed {
      if line.kind is :lettered(_) and section.role is :question(_) { has_choices = true }
      if has_choices and line.kind is :note(_) and prose.is_mid_sentence(typed[index - 1], line) {
        found.push(doubt(line, "a note"))
      }
    }

    next = all.get(at + 1) else continue
    if not may_be_wrapped(typed[typed.size - 1], next.lines[0]) { continue }
    match next.role {
      :topic(_) => found.push(doubt(next.lines[0], "a topic"))
      :passage_end => found.push(doubt(next.lines[0], "the end of a passage"))
      :loose_text => found.push(doubt(next.lines[0], "text between questions"))
      :question(_) => {}
    }
  }

  found
}

// "Chapter 3" has its capital even in the middle of a sentence.
fn may_be_wrapped(previous: Line, line: Line) -> Bool {
  text = if line.is_untitled_heading() { line.text.lower_ascii() } else { line.text }
  prose.is_mid_sentence(previous, Line { ..line, text })
}

fn doubt(line: Line, reading: Str) -> Doubt {
  message = "line {line.number} may be wrapped from the one above, but is read as {reading}. "
    + "Join the two, or put a blank line between them"
  Doubt { line: line.number, message }
}
