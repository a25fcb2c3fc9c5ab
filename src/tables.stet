// Finds the tables in a stem or a passage, and lines up those that were typed with tabs.
import ./columns { Cell, Edge, narrow_gap, wide_gap }
import ./lines { Line }
import ./prose { ends_sentence, has_columns }

// What a line's tabs part, leaving out those of its indent.
type Tabbing =
  | nothing
  | marker     // Only a list's number or letter, from its item.
  | speaker    // Only words like "Student 1:", from a sentence.
  | paragraph  // Only whole sentences.
  | unsure     // They're cells if there's another row, and otherwise the tab is a slip.
  | cells

fn reads_as_sentence(line: Line) -> Bool { line.is_full() or ends_sentence(line.text) }

fn tabbing_of(line: Line) -> Tabbing {
  if not line.with_tabs.has('\t') or line.kind is :blank { return :nothing }

  cells = columns.cells(line.with_tabs, line.text)
  var parted = List<Text>()
  for at in 1..cells.size {
    is_marker = at == 1 and prose.is_list_item(line) and not cells[0].text.has(' ')
    if cells[at].tabs > 0 and not is_marker { parted.push(cells[at - 1].text) }
  }

  if parted.is_empty() {
    return if cells.get(1)?.tabs is some(1..) { :marker } else { :nothing }
  }

  if not reads_as_sentence(line) {
    return if parted.all(text => ends_sentence(text)) { :unsure } else { :cells }
  }

  said = cells[cells.size - 1].text
  is_speech = line.is_full() or said.has(' ') and not said.ends_with(":")
  if parted.size == 1 and cells[0].text.ends_with(":") and is_speech { return :speaker }
  if parted.all(text => ends_sentence(text) and text.count(" ") > 1) { return :paragraph }
  if parted.count(text => not ends_sentence(text)) > 1 { :cells } else { :unsure }
}

fn edges_of(line: Line) -> List<Edge> {
  if line.kind is :verbatim(_) or not line.text.contains("  ") { return [] }

  marker_size = if prose.is_list_item(line) { line.text.cut(' ').0.size } else { 0 }
  item = line.text[marker_size..].trim_start()
  found = columns.edges(" ".repeat(line.indent + line.text.char_count() - item.char_count()) + item)

  // Two spaces may be typed after each sentence, but "No.  Temp." has too few words for that.
  is_prose = found.all(edge => edge.follows_sentence) and item.words().count() > 2 * found.size + 2
  if is_prose { [] } else { found }
}

// A line, and what its spacing shows.
data Spacing { line: read Line, tabbing: Tabbing, edges: List<Edge> }

fn Spacing.has_plain_edge(self) -> Bool { @edges.any(edge => not edge.follows_sentence) }

// Whether it's a row whatever is around it.
fn Spacing.is_row(self) -> Bool {
  match @line.kind {
    :blank | :verbatim(_) => false
    :divider => true
    :numbered(item) => has_columns(item.rest) or @tabbing is :cells
    :lettered(item) => has_columns(item.rest) or @tabbing is :cells
    else => has_columns(@line.text) or @tabbing is :cells
  }
}

// Whether the two are rows just because they're spaced alike.
fn Spacing.matches(self, below: Spacing) -> Bool {
  @tabbing is :unsure | :cells and below.tabbing is :unsure | :cells
    or @tabbing is :paragraph
      and below.tabbing is :paragraph
      and @line.number + 1 == below.line.number
    or @edges.map(edge => edge.column) == below.edges.map(edge => edge.column)
      and (@has_plain_edge() or below.has_plain_edge())
}

// Whether it belongs with the row that's just above or below it, as "Day  Height" may.
fn Spacing.joins(self, row: Spacing) -> Bool {
  shared_columns = Set.of(row.edges.map(edge => edge.column))
  is_lined_up = @edges.any(edge => shared_columns.has(edge.column))
  @has_plain_edge() and (is_lined_up or not reads_as_sentence(@line))
}

// Whether its tabs make it a header for the line just below, though it has a sentence's marks.
fn Spacing.heads(self, below: Spacing) -> Bool {
  match @tabbing {
    :unsure => below.tabbing is not :nothing or not below.edges.is_empty() and below.is_row()
    :speaker => below.tabbing is not :nothing and @line.is_deeper_than(below.line)
    else => false
  }
}

// A row that has no wide gap still counts if it's under one that does, and isn't a sentence.
fn Spacing.goes_under(self, row: Spacing) -> Bool {
  is_tabbed_alike = @tabbing is not :nothing and row.tabbing is not :nothing
  match @line.kind {
    :blank | :verbatim(_) => false
    :numbered(_) | :lettered(_) => is_tabbed_alike and not reads_as_sentence(@line) or @joins(row)
    :note(_) => not reads_as_sentence(@line)
    else => not reads_as_sentence(@line)
      or is_tabbed_alike and @tabbing is not :marker
      or @tabbing is :unsure and not row.edges.is_empty()
      or @joins(row)
  }
}

// Whether each line is a row of a table.
pub fn rows(typed: [Line]) -> List<Bool> {
  spacings = typed.map(line => Spacing { line, tabbing: tabbing_of(line), edges: edges_of(line) })
  var found = spacings.map(spacing => spacing.is_row())
  add_pairs_and_headers(edit found, spacings)
  add_rows_below(edit found, spacings)
  found
}

// Works upward, so that a header can join a row that was just found.
fn add_pairs_and_headers(edit found: [Bool], spacings: [Spacing]) {
  // A rule or a blank line may be between two rows.
  var below: Int? = none, has_gap = false
  for at, spacing in reverse spacings {
    if spacing.line.kind is :blank { has_gap = true }
    if spacing.line.kind is :blank | :divider { continue }
    if spacing.line.kind is :verbatim(_) {
      below = none
      continue
    }

    if below is some(next) {
      if spacing.matches(spacings[next]) {
        found[at] = true
        found[next] = true
      } else if not has_gap
          and (spacing.heads(spacings[next]) or found[next] and spacing.joins(spacings[next])) {
        found[at] = true
      }
    }

    below = at
    has_gap = false
  }
}

// Works downward, so that a table goes on for as long as each line goes under the last.
fn add_rows_below(edit found: [Bool], spacings: [Spacing]) {
  var above = 0
  for at in 1..spacings.size {
    if spacings[at - 1].line.kind is not :divider { above = at - 1 }
    if found[at - 1] and spacings[at].goes_under(spacings[above]) { found[at] = true }
  }
}

// Spaces each table that has tabs so that its columns line up. `is_row` is what `rows` found.
pub fn with_tabs_resolved(typed: [Line], is_row: [Bool]) -> List<Line> {
  var result = copy typed
  if not typed.any(line => line.with_tabs.has('\t')) { return result }

  for members in tables_in(typed, is_row) {
    if members.any(at => tabbing_of(typed[at]) is :paragraph | :unsure | :cells) {
      respace_table(edit result, members)
    }
  }

  result
}

// The indexes of each table's lines. Blank lines only part tables that have several rows each.
fn tables_in(typed: [Line], is_row: [Bool]) -> List<List<Int>> {
  kept = List.filled_by(typed.size, at => is_row[at] or typed[at].kind is :verbatim(_))
  var found = List<List<Int>>(), previous: Int? = none
  for at, line in typed {
    if line.kind is :blank { continue }
    if not kept[at] {
      previous = none
      continue
    }

    goes_on = previous is some(last)
      and is_row[last] == is_row[at]
      and (last + 1 == at or kept.get(last - 1) != true or kept.get(at + 1) != true)
    if not goes_on { found.push([]) }
    found[found.size - 1].push(at)
    previous = at
  }

  found
}

// In a row that has tabs to part its cells, a narrow gap may be inside one.
fn cells_of(line: Line) -> List<Cell> {
  gap = if tabbing_of(line) is :nothing { narrow_gap } else { wide_gap }
  columns.cells(line.with_tabs, line.indented(), gap)
}

fn respace_table(edit typed: List<Line>, table_lines: [Int]) {
  members = table_lines.filter(at => cells_of(typed[at]).size > 1)
  cells = members.map(at => cells_of(typed[at]))

  // Under a header that plainly has columns, two spaces are enough to part them.
  if has_columns(typed[table_lines[0]].text)
      and columns.aligned_rows(cells, gap: narrow_gap) == members.map(at => typed[at].indented()) {
    return
  }

  for index, spaced in columns.aligned_rows(cells) {
    edit line = typed[members[index]]
    line.text = spaced.trim_start()
    line.indent = spaced.size - line.text.size
    if line.kind is :verbatim(_) { line.kind = lines.kind_of(line.text) }
  }
}

// Tells the table rows in a stem or a passage that's already unwrapped. It goes by spacing alone,
// since the clean copy keeps nothing else of what `rows` found, and has to give the same sheets.
pub type UnwrappedRows { lines_by_edge: Map<Int, Int> }

pub fn UnwrappedRows.new(text: Str) -> UnwrappedRows {
  var lines_by_edge = Map<Int, Int>()
  if text.contains("  ") {
    for line in text.split('\n') {
      for edge in columns.edges(line) { lines_by_edge.increment(edge.column) }
    }
  }

  UnwrappedRows { lines_by_edge }
}

// `line` is one of the text's. A narrow gap counts if another line has one at the same place.
pub fn UnwrappedRows.has(self, line: Str) -> Bool {
  has_columns(line) or columns.edges(line).any(edge => @lines_by_edge.get(edge.column) != 1)
}
