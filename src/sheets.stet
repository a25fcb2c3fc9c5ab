// Lays out a version's test and its answer key, as plain text for printing.
import unicode
import unicode/wrapping
import ./prose
import ./question { Question }
import ./versions { Version }

const page_width = 76

pub data Heading { title: Text, version: Int }

pub fn test_sheet(version: Version, heading: Heading) -> Text {
  rule = "-".repeat(page_width)
  var sheet = "{heading.title}\nVersion {heading.version}\n\n", number = 0
  sheet.add("Name: {"_".repeat(40)}   Date: {"_".repeat(21)}\n")

  width = number_width(version)
  for group in version.groups {
    if group.passage is some(passage) {
      text = passage.for_questions(number + 1, number + group.questions.size)
      sheet.add("\n{rule}\n{hanging("", text)}{rule}\n")
    }

    for asked in group.questions {
      number += 1
      sheet.add("\n" + question_block(asked, "{number}. ".pad_start(width + 2)))
    }
  }

  sheet
}

fn number_width(version: Version) -> Int { "{question.total(version.groups)}".size }

fn question_block(asked: Question, label: Str) -> Text {
  var block = hanging(label, asked.stem)
  if asked.stem.has('\n') { block.push('\n') }
  for place, choice in asked.choices {
    block.add(hanging("{" ".repeat(label.size)}{question.letter(place)}. ", choice.wording()))
  }

  block
}

// Puts `label` before the first line, and indents the rest to match. Table rows aren't wrapped.
fn hanging(label: Str, text: Str) -> Text {
  room = page_width - label.size
  var block = ""
  for line in text.split('\n') {
    is_kept = unicode.display_width(line) <= room or prose.has_columns(line)
    rows: List<Text> = if is_kept {
      [line]
    } else {
      wrapping.at_spaces(line, F64(room), word => F64(unicode.display_width(word)))
    }

    for row in rows {
      if block.is_empty() {
        block.add(label)
      } else if not row.is_empty() {
        block.add(" ".repeat(label.size))
      }

      block.add("{row}\n")
    }
  }

  block
}

pub fn key_sheet(version: Version, heading: Heading, seed: Int) -> Text {
  var rows: List<List<Text>> = [["Question", "Answer", "In bank.txt", "Topic"]]
  for group in version.groups {
    for asked in group.questions {
      letters = question.answers(asked.choices).map(place => "{question.letter(place)}")
      rows.push(["{rows.size}", letters.join(", "), "{asked.number}", group.topic])
    }
  }

  table_text = unicode.format_table(rows, [:right, :left, :right, :left])
  "{heading.title}\nAnswer key for version {heading.version} (seed {seed})\n\n{table_text}"
}
