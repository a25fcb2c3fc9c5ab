// What the check command prints: how each file was read, and what each topic has to offer.
import unicode
import ./bank { Bank, FileSummary }
import ./question
import ./wishes { Wishes }

// With wishes, the table also says how many questions they leave.
pub fn describe(found: Bank, wished: Wishes?) -> Text {
  var rows: List<List<Text>> = [["Topic", "Questions", "Passages"]]
  if wished is not none { rows[0].push("Left") }
  for topic, groups in found.groups.group_by(group => group.topic) {
    passages = groups.count(group => group.passage is not none)
    var row: List<Text> = [topic, "{question.total(groups)}", "{passages}"]
    if wished?.left(groups) is some(left) { row.push("{left}") }
    rows.push(row)
  }

  files = found.files.map(file => describe_file(file)).join("")
  "{files}\n{unicode.format_table(rows, [:left, :right, :right, :right])}"
}

fn describe_file(file: FileSummary) -> Text {
  var facts: List<Text> = [file.questions.with_noun("question", "questions")]
  if file.conventions.stem_style is some(style) { facts.push("numbered \"{style.trim()}\"") }
  if file.conventions.choice_style is some(style) { facts.push("lettered \"{style.trim()}\"") }
  if file.conventions.marking is some(marking) { facts.push("answers {marking.description}") }
  if file.encoding is not :utf8 { facts.push("read as {file.encoding.label}") }
  "{file.name}: {facts.join(", ")}\n"
}
