// Columns stay apart, however they're spaced.
import ./samples { listed, read_checked }

test "two columns of choices that are typed with tabs are four choices" {
  expect listed(read_checked("1. Which is a liquid?\na. gold\tc. lead\nb. iron\td. mercury*"))
    == ["gold", "iron", "lead", "*mercury"]
  expect listed(read_checked("1. Which is a gas?\na. oxygen*\tc. copper\nb. iron\td. zinc"))
    == ["*oxygen", "iron", "copper", "zinc"]
}

// A word that's this long. Eight lengths in a row end at every distance from a tab stop.
fn word(letter: Str, size: Int) -> Text { letter.repeat(size) }

test "a tab parts choices, whatever their lengths and their order" {
  labels = each("a. b. c. d.", "(A) (B) (C) (D)", "a: b: c: d:").words().list()
  (first, second) = (word("w", each(2..10)), word("é", each(2..10)))
  (margin, gap) = each(("", " "), ("    ", "\t"))
  wordings: List<Text> = [first, second, "yy", "zz"]
  [a, b, c, d] = List.filled_by(4, at => labels[at] + gap + wordings[at]) else panic("four")
  rows = each("{a}\t{c}\n{b}\t*{d}", "{a}\t{b}\n{c}\t*{d}", "{a}\n{b}\t{c}\n*{d}")
  found = read_checked("1. Why?\n{margin}{rows.replace("\n", "\n{margin}")}")
  expect listed(found) == [first, second, "yy", "*zz"] and found.warnings.is_empty()
}

// Where each cell of a row begins, taking two spaces to part them.
fn cells(row: Str) -> List<(Int, Text)> {
  var found = List<(Int, Text)>(), column = 0
  for part in row.split_text("  ") {
    text = part.trim_start()
    if not text.is_empty() { found.push((column + part.size - text.size, text)) }
    column += part.char_count() + 2
  }

  found
}

test "it parts the cells of one choice too, and they're lined up if they would have touched" {
  (first, second) = (word("w", each(2..12)), word("x", each(2..12)))
  found = read_checked("1. Which row?\n*a. {first}\t10 g\nb. {second}\t20 g")
  rows = listed(found).map(row => cells(row.trim_prefix("*")))
  expect rows.map(row => row.map(cell => cell.1)) == [[first, "10 g"], [second, "20 g"]]
  is_cramped = "*a. {first}".size % 8 > 5 or "b. {second}".size % 8 > 5
  expect rows[0][1].0 == rows[1][1].0 or not is_cramped
}

test "and the fields of an answer line" {
  found = read_checked("1. Why?\na. tin\nb. iron\nANS:{word(" ", each(1..9))}B\tPTS: 1")
  expect listed(found) == ["tin", "*iron"]
}

test "a tab after a number or a label is only a space" {
  margin = word(" ", each(0..8))
  typed = "{margin}1.\tWhich is a\n\t\tmetal?\n{margin}*a.\ttin\n{margin}b.\tneon"
  expect read_checked(typed).groups == read_checked("1. Which is a metal?\n*a. tin\nb. neon").groups
}

// What's printed of a passage that has this table below its heading.
fn passage_table(typed: Str) -> Text {
  found = read_checked("Use the table for question 1.\n\n{typed}\n\n1. Why?\n*a. x\nb. y")
  expect found.warnings.is_empty()
  found.groups[0].passage?.after.trim_prefix(".\n\n") else panic("it has a passage")
}

test "a table that's typed with tabs keeps its rows" {
  expect passage_table("Liquid\tMass\nvinegar\t10 g\nalcohol\t8 g")
    == "Liquid    Mass\nvinegar   10 g\nalcohol   8 g"
}

test "a header with just two spaces keeps them" {
  expect passage_table("Day  Height\n1    2 cm") == "Day  Height\n1    2 cm"
}
