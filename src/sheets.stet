// Writes a version's test and its answer key as plain text. Their numbers and letters are the
// layout's, so nothing here counts questions or choices.
import unicode
import unicode/wrapping
import ./layout { Block, Item }
import ./tables { UnwrappedRows }

const page_width = 76

pub data Heading { title: Text, version: Int }

pub fn test_sheet(blocks: [Block], heading: Heading) -> Text {
  rule = "-".repeat(page_width)
  var sheet = "{heading.title}\nVersion {heading.version}\n\n"
  sheet.add("Name: {"_".repeat(40)}   Date: {"_".repeat(21)}\n")

  width = number_width(blocks)
  for block in blocks {
    if block.passage is some(text) { sheet.add("\n{rule}\n{hanging("", text)}{rule}\n") }
    for item in block.items { sheet.add("\n" + question_text(item, width)) }
  }

  sheet
}

fn number_width(blocks: [Block]) -> Int { "{blocks.sum(block => Int(block.items.size))}".size }

fn question_text(item: Item, width: Int) -> Text {
  label = "{item.number}. ".pad_start(width + 2)
  var text = hanging(label, item.stem)
  if item.stem.has('\n') { text.push('\n') }
  for option in item.options {
    text.add(hanging("{" ".repeat(label.size)}{option.letter}. ", option.wording))
  }

  text
}

// Puts `label` before the first line, and indents the rest to match. Table rows aren't wrapped.
fn hanging(label: Str, text: Str) -> Text {
  room = page_width - label.size
  table_rows = UnwrappedRows(text)
  var block = ""
  for line in text.split('\n') {
    is_kept = unicode.display_width(line) <= room or table_rows.has(line)
    rows: List<Text> = if is_kept {
      [line]
    } else {
      wrapping.at_spaces(line, F64(room), word => F64(unicode.display_width(word)))
    }

    for row in rows {
      if block.is_empty() {
        block.add(label)
      } else if not row.is_empty() {
        block.add(" ".repeat(label.size))
      }

      block.add("{row}\n")
    }
  }

  block
}

fn key_row(item: Item, topic: Str) -> List<Text> {
  letters = item.answers.map(letter => "{letter}")
  ["{item.number}", letters.join(", "), "{item.number_in_bank}", topic]
}

pub fn key_sheet(blocks: [Block], heading: Heading, seed: Int) -> Text {
  var rows: List<List<Text>> = [["Question", "Answer", "In bank.txt", "Topic"]]
  for block in blocks {
    for item in block.items { rows.push(key_row(item, block.topic)) }
  }

  table_text = unicode.format_table(rows, [:right, :left, :right, :left])
  "{heading.title}\nAnswer key for version {heading.version} (seed {seed})\n\n{table_text}"
}
