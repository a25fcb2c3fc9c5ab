// Writes a bank in one style, which reads back as the same bank.
import ./bank { Bank }
import ./lines
import ./passage
import ./prose
import ./question { Group, Question }

const indent = "   "

pub fn write(found: Bank) -> Text {
  var blocks = List<Text>()
  for topic, groups in found.groups.group_by(group => group.topic) {
    blocks.push("Topic: {topic}\n")
    for group in groups { blocks.append(group_blocks(group)) }
  }

  if not found.comments.is_empty() { blocks.push(found.comments.join("\n") + "\n") }
  blocks.join("\n")
}

fn group_blocks(group: Group) -> List<Text> {
  questions = group.questions.map(each_question => question_block(each_question))
  shared_text = group.passage else return questions
  text =
    shared_text.for_rereading(group.questions[0].number, group.questions[questions.size - 1].number)
  var blocks: List<Text> = [protected(text, "")]
  blocks.append(questions)
  blocks.push("End of passage\n")
  blocks
}

fn question_block(asked: Question) -> Text {
  (first, rest) = asked.stem.cut('\n')
  var block = "{asked.number}."
  if is_ordinary(first) {
    block.add(" {first}\n")
    if rest is some(more) { block.add(protected(more, indent, follows_text: true)) }
  } else {
    block.add("\n" + protected(asked.stem, indent, follows_text: true))
  }

  for place, choice in asked.choices {
    star = if choice.is_correct { "*" } else { "" }
    block.add("{star.pad_start(indent.size)}{question.letter(place)}. {choice.wording()}\n")
  }

  for note in asked.notes { block.add(note_block(note)) }
  block
}

// A note that mentions questions could be taken for the start of a passage.
fn note_block(note: Str) -> Text {
  if passage.is_announced_by(note) and note.cut_text(": ") is (label, some(rest)) {
    "{indent}{label}:\n{indent}{indent}{lines.verbatim_mark}{rest}\n"
  } else {
    "{indent}{note}\n"
  }
}

// Whether reading it would leave its spaces as they are.
fn is_ordinary(line: Str) -> Bool { prose.single_spaced(line) == line }

// Marks each line that would otherwise be taken for a prefix, or joined to the line above it.
fn protected(text: Str, margin: Str, follows_text: Bool = false) -> Text {
  var block = "", could_join = follows_text
  for line in text.split('\n') {
    if not line.is_empty() {
      is_safe = not could_join and is_ordinary(line) and lines.kind_of(line) is :plain
      block.add("{margin}{if is_safe { "" } else { lines.verbatim_mark }}{line}")
    }

    block.push('\n')
    could_join = not line.is_empty()
  }

  block
}
