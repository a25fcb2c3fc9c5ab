// Columns stay apart, however they're spaced.
import ./columns
import ./layout
import ./samples { listed, read_checked }
import ./sheets { Heading }
import ./versions { Version }

test "two columns of choices that are typed with tabs are four choices" {
  expect listed(read_checked("1. Which is a liquid?\na. gold\tc. lead\nb. iron\td. mercury*"))
    == ["gold", "iron", "lead", "*mercury"]
  expect listed(read_checked("1. Which is a gas?\na. oxygen*\tc. copper\nb. iron\td. zinc"))
    == ["*oxygen", "iron", "copper", "zinc"]
}

// A word that's this long. Eight lengths in a row end at every distance from a tab stop.
fn word(letter: Str, size: Int) -> Text { letter.repeat(size) }

test "a tab parts choices, whatever their lengths and their order" {
  labels = each("a. b. c. d.", "(A) (B) (C) (D)", "a: b: c: d:").words().list()
  (first, second) = (word("w", each(2..10)), word("é", each(2..10)))
  (margin, gap) = each(("", " "), ("    ", "\t"))
  wordings: List<Text> = [first, second, "yy", "zz"]
  [a, b, c, d] = List.filled_by(4, at => labels[at] + gap + wordings[at]) else panic("four")
  rows = each("{a}\t{c}\n{b}\t*{d}", "{a}\t{b}\n{c}\t*{d}", "{a}\n{b}\t{c}\n*{d}")
  found = read_checked("1. Why?\n{margin}{rows.replace("\n", "\n{margin}")}")
  expect listed(found) == [first, second, "yy", "*zz"] and found.warnings.is_empty()
}

// Where each cell of a row begins, taking two spaces to part them.
fn cells(row: Str) -> List<(Int, Text)> {
  var found = List<(Int, Text)>(), column = 0
  for part in row.split_text("  ") {
    text = part.trim_start()
    if not text.is_empty() { found.push((column + part.size - text.size, text)) }
    column += part.char_count() + 2
  }

  found
}

test "it parts the cells of one choice too, and they're lined up if they would have touched" {
  (first, second) = (word("w", each(2..12)), word("x", each(2..12)))
  found = read_checked("1. Which row?\n*a. {first}\t10 g\nb. {second}\t20 g")
  rows = listed(found).map(row => cells(row.trim_prefix("*")))
  expect rows.map(row => row.map(cell => cell.1)) == [[first, "10 g"], [second, "20 g"]]
  is_cramped = "*a. {first}".size % 8 > 5 or "b. {second}".size % 8 > 5
  expect rows[0][1].0 == rows[1][1].0 or not is_cramped
}

test "and the fields of an answer line" {
  found = read_checked("1. Why?\na. tin\nb. iron\nANS:{word(" ", each(1..9))}B\tPTS: 1")
  expect listed(found) == ["tin", "*iron"]
}

test "a tab after a number or a label is only a space" {
  margin = word(" ", each(0..8))
  typed = "{margin}1.\tWhich is a\n\t\tmetal?\n{margin}*a.\ttin\n{margin}b.\tneon"
  expect read_checked(typed).groups == read_checked("1. Which is a metal?\n*a. tin\nb. neon").groups
}

// What's printed of a passage that has this table below its heading.
fn passage_table(typed: Str) -> Text {
  found = read_checked("Use the table for question 1.\n\n{typed}\n\n1. Why?\n*a. x\nb. y")
  expect found.warnings.is_empty()
  found.groups[0].passage?.after.trim_prefix(".\n\n") else panic("it has a passage")
}

test "a table that's typed with tabs keeps its rows" {
  expect passage_table("Liquid\tMass\nvinegar\t10 g\nalcohol\t8 g")
    == "Liquid    Mass\nvinegar   10 g\nalcohol   8 g"
}

test "a header with just two spaces keeps them" {
  expect passage_table("Day  Height\n1    2 cm") == "Day  Height\n1    2 cm"
}

// Checks that each cell is printed, in its row and at the same place as the rest of its column.
fn expect_lined_up(printed: Str, rows: [List<Text>]) {
  expect printed.lines().size == rows.size
  var starts = Map<Int, Int>()
  for at, line in printed.lines() {
    filled =
      List.filled_by(rows[at].size, column => column).filter(column => rows[at][column] != "")
    expect cells(line).map(cell => cell.1) == filled.map(column => rows[at][column])
    for index, (start, _) in cells(line) {
      expect starts.get_or_insert(filled[index], start) == start
    }
  }
}

// What's printed on a test of a table that's typed in a passage, or else in a stem.
fn on_sheet(table_text: Str, is_in_stem: Bool) -> Text {
  lead = if is_in_stem { "1. Look:" } else { "Use this for question 1." }
  asked = if is_in_stem { "Why is that?" } else { "\n1. Why is that?" }
  found = read_checked("{lead}\n{table_text}\n{asked}\n*a. x\nb. y")
  expect found.warnings.is_empty()

  blocks = layout.lay_out(Version { groups: found.groups })
  lines = sheets.test_sheet(blocks, Heading { title: "", version: 1 }).lines()
  top = lines.find(lead) else panic("the lead is printed")
  lines[top + 1..]
    .split_where(line => line.starts_with("---") or line.contains("Why"))[0]
    .join("\n")
}

type Length = Int where 2 <= it <= 26
type Ending = nothing | period | colon | unit
type Entry { length: Length, ending: Ending }
type Rows = List<[Entry; 3]> where 1 <= it.size <= 4

fn Entry.text(self, letter: Str) -> Text {
  word(letter, @length) + match @ending {
    :nothing => ""
    :period => "."
    :colon => ":"
    :unit => " °C"
  }
}

test "any table that's typed with tabs is printed with its rows, and its columns lined up" (
  header: [Entry; 3],
  body: Rows,
  has_two_columns: Bool,
  has_corner: Bool,
  has_hole: Bool,
  is_indented: Bool,
  is_in_stem: Bool,
) {
  width = if has_two_columns { 2 } else { 3 }
  var rows = ([header].list() + body).map(row => {
    List.filled_by(width, at => row[at].text("wyz"[at..at + 1]))
  })

  // Two columns that begin "Student 1:" are a script, and not a table.
  if has_two_columns { rows[0][0] = rows[0][0].trim_suffix(":") }
  if not has_two_columns and not has_corner { rows[0][0] = "" }
  if not has_two_columns and has_hole and rows.size > 2 { rows[2][1] = "" }
  typed = rows.map(row => (if is_indented { "\t" } else { "" }) + row.join("\t"))

  // If the table looks lined up in an editor, a cell beside an empty one stays where it's seen.
  starts = typed.map(row => starts_in_editor(row))
  fullest = starts.max_by(row => row.size) else panic("it has rows")
  if rows.get(2)?.has("") == true
      and starts.all(row => row.all(start => fullest.has(start)))
      and starts[2][1] == fullest[1] {
    rows[2].swap(1, 2)
  }

  expect_lined_up(on_sheet(typed.join("\n"), is_in_stem), rows)
}

fn starts_in_editor(row: Str) -> List<Int> {
  var starts = List<Int>(), column = 0
  for cell in row.split('\t') {
    if not cell.is_empty() { starts.push(column) }
    column += cell.char_count() / 8 * 8 + 8
  }

  starts
}

test "so is one that's spaced by eye, or in more ways than one" {
  (typed, expected) = each(
    ("Liquid\t\tMass\nrubbing alcohol\t8 g", "Liquid|Mass;rubbing alcohol|8 g"),
    (
      "Gas\t\tMass\tRank\nwet water vapor\t8 g\t1\nair\t\t5 g",
      "Gas|Mass|Rank;wet water vapor|8 g|1;air|5 g",
    ),
    ("Name\tYes\tNo\nelephants\tX\nant\tX", "Name|Yes|No;elephants||X;ant|X"),
    ("\tWet\tDry\nmagnesium\t1\t2", "|Wet|Dry;magnesium|1|2"),
    ("\tT\tt\nT\t\tTt\nt\tTt", "|T|t;T||Tt;t|Tt"),
    ("Liquid  Mass\nvinegar\t10 g\noil     5 g", "Liquid|Mass;vinegar|10 g;oil|5 g"),
    ("Attempt\tMass\n1.\t10 g\n2.\t12 g", "Attempt|Mass;1.|10 g;2.|12 g"),
    ("# seeds\tMass\n12\t10 g", "# seeds|Mass;12|10 g"),
    ("mass:\t10 g\nvolume:\t5 mL", "mass:|10 g;volume:|5 mL"),
    ("\\ Gas\tMass\n\\ argon\t8 g", "Gas|Mass;argon|8 g"),
    (
      "The ice melts.\tIt's wet.\nIt is dry.\tIt's hot.",
      "The ice melts.|It's wet.;It is dry.|It's hot.",
    ),
    ("Liquid:\tMass (g):\nvinegar\t10", "Liquid:|Mass (g):;vinegar|10"),
    ("vinegar\talcohol", "vinegar|alcohol"),
    ("Liquid\tMass\n\nrubbing alcohol\t8 g\n\noil\t5 g", "Liquid|Mass;rubbing alcohol|8 g;oil|5 g"),
  )
  rows = expected.split(';').map(row => row.split('|').map(cell => "{cell}"))
  expect_lined_up(passage_table(typed).replace("\n\n", "\n"), rows)
}

test "a table that's lined up with spaces is printed as typed, however narrow its gaps are" {
  first =
    each("Day", "No.", "Time since the seeds were first planted, in the cold room by the stairs")
  header = "{first}  {each("Height", "Temp.")}"
  rule = each("", "=======\n")
  rows = each(["1", "22"], ["333", "1"], ["333", "444"]).map(cell => {
    cell.pad_start(first.size - 3 + cell.size, '9').pad_end(first.size) + "  2 cm"
  })

  typed = "{header}\n{rule}{rows.join("\n")}"
  expect on_sheet(typed, is_in_stem: false) == typed
}

test "a table that was wide enough isn't moved, and nor is the one below it" {
  typed = "Day\tHeight\nMonday\t2 cm\n\nSubstance\tMass\tRank\nice\t\t5 g\t1"
  expect passage_table(typed) == typed.lines().map(line => columns.expanded(line)).join("\n")
}

test "a paragraph with a gap between its sentences isn't the header of the table below it" {
  expect passage_table(
    "Ana grew peas.{each("\t", "  ")}She weighed them.\nTime passed\tMass\n1\t\t2 g"
  ) == "Ana grew peas. She weighed them.\nTime passed     Mass\n1               2 g"
}

test "a tab or a double space in a sentence or a list is still only a space" {
  typed = each(
    "Ana put\tthe ice in a pot by the window, and\nthen she left.",
    "It melts.\tThen it boils.",
    "It melts.  It boils.\nIt cools.  It froze.",
    "1)  melt it\n2)  boil it",
    "I.\tmelt it\nII.\tboil it",
    "Student 1:\tIt melts.\nStudent 2:\tIt boils.",
  )
  expect passage_table(typed) == passage_table(typed.replace("\t", " ").replace("  ", " "))
}
