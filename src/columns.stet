// Turns tabs into spaces, in such a way that the columns which they part stay apart.
import ./prose

// A gap of this many spaces parts two columns wherever it is.
pub const wide_gap = 3

// One of this many only does in a line that's known to be a table's row.
pub const narrow_gap = 2

// The line as an editor shows it, where a tab may be as narrow as a space.
pub fn expanded(typed: Str) -> Text {
  // This is only for speed.
  if not typed.has('\t') { return typed }

  var text = "", column = 0
  for char in typed.chars {
    width = if char == '\t' { 8 - column % 8 } else { 1 }
    if char == '\t' { text.add(" ".repeat(width)) } else { text.push_char(char) }
    column += width
  }

  text
}

// What was typed before a word.
pub data Gap { tabs: Int = 0, spaces: Int = 0 }

// A tab is farther than any number of spaces, since no two editors agree on its width.
pub fn distance(across: [Gap]) -> (Int, Int) {
  (across.sum(gap => gap.tabs), across.sum(gap => gap.spaces))
}

// The gap before each word of `ending`, which is how the line ends, but may be spaced otherwise.
pub fn gaps(typed: Str, ending: Str) -> List<Gap> {
  var found = List<Gap>(), gap: Gap? = Gap {}
  for byte in typed.bytes {
    if byte is ' ' | '\t' {
      so_far = gap else Gap {}
      gap = if byte == '\t' {
        Gap { ..so_far, tabs: so_far.tabs + 1 }
      } else {
        Gap { ..so_far, spaces: so_far.spaces + 1 }
      }
    } else if gap.take() is some(before) {
      found.push(before)
    }
  }

  found.last_items(ending.words().count())
}

// Where a word begins after two spaces or more.
pub data Edge { column: Int, follows_sentence: Bool }

pub fn edges(row: Str) -> List<Edge> {
  var found = List<Edge>(), column = 0, previous = ""
  for part in row.split_text("  ") {
    text = part.trim_start()
    if not text.is_empty() {
      follows_sentence = prose.ends_sentence(previous)
      if not previous.is_empty() {
        found.push(Edge { column: column + part.size - text.size, follows_sentence })
      }

      previous = text
    }

    column += part.char_count() + 2
  }

  found
}

// `start` is its column in the editor, and `tabs` counts those just before it.
pub data Cell { text: Text, start: Int, tabs: Int }

fn Cell.end(self) -> Int { @start + @text.char_count() }

// Cuts `ending` at each tab, and at each run of `spaces` or more that doesn't follow a sentence.
pub fn cells(typed: Str, ending: Str, spaces: Int = wide_gap) -> List<Cell> {
  var found = List<Cell>(), at = 0, column = 0
  for gap in gaps(typed, ending) {
    start = ending.bytes.skip(at, " ")
    end = start + ending.bytes[start..].find_or_end(' ')
    if edit found.last() is some(last)
        and gap.tabs == 0
        and (start - at < spaces or prose.ends_sentence(last.text)) {
      last.text.add(ending[at..end])
    } else {
      found.push(Cell { text: ending[start..end], start: column + start - at, tabs: gap.tabs })
    }

    column += ending[at..end].char_count()
    at = end
  }

  found
}

// Whether one of its tabs is too narrow to look like a gap between columns.
pub fn is_cramped(row: [Cell]) -> Bool {
  for at in 1..row.size {
    if row[at].start - row[at - 1].end() < wide_gap { return true }
  }

  false
}

// Moves cells to the right, just until each column's begin together and `gap` spaces part them.
pub fn aligned_rows(rows: [List<Cell>], gap: Int = wide_gap) -> List<Text> {
  require every row in rows { not row.is_empty() }

  var by_column = List<List<(Int, Cell)>>()
  for at, places in columns_of(rows) {
    for index, column in places {
      by_column.grow_to(column + 1, [])
      by_column[column].push((at, rows[at][index]))
    }
  }

  var texts = List.filled(rows.size, Text("")), ends = List.filled(rows.size, 0), start = 0
  for column, members in by_column {
    if column > 0 {
      for (at, cell) in members { start = max(start, max(cell.start, ends[at] + gap)) }
    }

    for (at, cell) in members {
      own = if column == 0 { cell.start } else { start }
      texts[at].add(" ".repeat(own - ends[at]) + cell.text)
      ends[at] = own + cell.text.char_count()
    }
  }

  texts
}

// For each cell, the index of its column. It only takes a guess in a row that has empty cells.
fn columns_of(rows: [List<Cell>]) -> List<List<Int>> {
  leftmost = rows.min_by(row => row[0].start) else return []
  insets = insets_of(rows, margin: leftmost[0])
  grid = Grid(rows, insets, margin: leftmost[0])
  List.filled_by(rows.size, at => grid.columns_for(rows[at], insets[at]))
}

// For each row, 1 if it begins past the first column, as a header may, and otherwise 0.
fn insets_of(rows: [List<Cell>], margin: Cell) -> List<Int> {
  first_end = rows.map(row => row[0].end()).min() else return []
  rows.map(row => {
    is_tabbed_in = row[0].tabs > margin.tabs and row[0].start > margin.start
    if is_tabbed_in or row[0].start >= first_end { 1 } else { 0 }
  })
}

// A table's columns, as its fullest row shows them.
data Grid {
  width: Int,
  starts: List<Int>,  // Where that row's cells begin in the editor.
  inset: Int,         // The column of the first of those.
  margin_tabs: Int,   // The tabs that only indent the table.
  is_by_eye: Bool,
}

fn Grid.new(rows: [List<Cell>], insets: [Int], margin: Cell) -> Grid {
  widths = List.filled_by(rows.size, at => insets[at] + rows[at].size)
  width = widths.max() else panic("there's a row")
  fullest = widths.find(width) else panic("it's one of them")
  starts = rows[fullest].map(cell => cell.start)

  // A spreadsheet has one tab for each column, while a typist adds them until it looks right.
  looks_lined_up = rows.all(row => row[1..].all(cell => starts.has(cell.start)))
  has_padding = List
    .filled_by(rows.size, at => at)
    .any(at => widths[at] == width and rows[at][1..].any(cell => cell.tabs != 1))
  is_by_eye = looks_lined_up or has_padding
  Grid { width, starts, inset: insets[fullest], margin_tabs: margin.tabs, is_by_eye }
}

// The column that the cell is under in the editor.
fn Grid.column_seen(self, cell: Cell) -> Int {
  @inset + @starts.partition_point(start => start <= cell.start) - 1
}

fn Grid.columns_for(self, row: [Cell], inset: Int) -> List<Int> {
  var found = List<Int>(), previous = inset - 1
  for index, cell in row {
    guess = if index == 0 and inset == 0 {
      0
    } else if @is_by_eye or cell.tabs == 0 {
      @column_seen(cell)
    } else if index == 0 {
      cell.tabs - @margin_tabs
    } else {
      previous + cell.tabs
    }

    // Each cell has a column of its own, and leaves one for each that follows it.
    previous = guess.clamp(previous + 1, @width - (row.size - index))
    found.push(previous)
  }

  found
}

test "a tab reaches the next of every eight columns" {
  expect expanded("a.\t5 °C\t\tx") == "a.      5 °C            x"
}
