// Says what each line looks like, going only by its prefix. A wrapped line can look like anything,
// so it's for the sections module to say what a line really is.
import ./columns { Cell }
import ./prose
import ./question { Place }
import ./words

pub data Line {
  number: Int,
  indent: Size,
  text: Text,       // This has the prefix, but not the indent, and has spaces in place of tabs.
  with_tabs: Text,  // This is the whole line, just as it was typed.
  kind: Kind,
}

pub type Kind =
  | blank
  | comment
  | divider  // A row of dashes or the like.
  | topic(Text)
  | passage_end
  | numbered(Numbered)
  | lettered(Label)
  | answer(Text)
  | note(Text)
  | verbatim(Text)
  | plain

// A style is a prefix as it would be typed for the first item, such as "(1)", "Q1:" or "a)".
pub data Numbered { number: Int, style: Text, rest: Text }

// `rest` is as it's typed. Until a choice has all of its lines, a star at the end of that may yet
// turn out to be in the middle, so it's left for the stars module.
pub data Label { place: Place, style: Text, has_front_star: Bool, rest: Text }

pub const comment_mark = "//"

// A line that begins with this is kept as it's typed, whatever it looks like.
pub const verbatim_mark = "\\ "

pub fn read_all(texts: [Text]) -> List<Line> {
  var found = List.filled_by(texts.size, at => {
    spaced = columns.expanded(texts[at])
    text = spaced.trim_start()
    Line {
      number: at + 1,
      indent: spaced.size - text.size,
      text,
      with_tabs: texts[at],
      kind: kind_of(text),
    }
  })

  var first = 0
  for at in 1..=found.size {
    if at < found.size and found[at - 1].is_choice_row() and found[at].is_choice_row() { continue }
    part_columns(edit found[first..at])
    first = at
  }

  found
}

// The words in which a narrow tab would change how the line is read. A table's are left to the
// tables module, which knows where it begins and ends.
fn Line.fields(self) -> Str {
  match @kind {
    :lettered(found) => @text[@text.size - found.rest.size..]
    :answer(_) => @text
    :topic(_) if @text.starts_with("# ") => @text
    else => ""
  }
}

fn Line.field_cells(self) -> List<Cell> {
  if @with_tabs.has('\t') { columns.cells(@with_tabs, @fields()) } else { [] }
}

// Whether it's one choice with several cells, as in a question that asks which row is right.
fn Line.is_choice_row(self) -> Bool {
  cells = @field_cells()
  @kind is :lettered(_) and cells.size > 1 and cells[1..].all(cell => label(cell.text) is none)
}

// `run` is one line, or else choices whose cells belong under each other.
fn part_columns(edit run: [Line]) {
  rows = run.map(line => line.field_cells())
  if not rows.any(row => columns.is_cramped(row)) { return }

  for at, fields in columns.aligned_rows(rows) {
    edit line = run[at]
    line.text = line.text.trim_suffix(line.fields()) + fields
    line.kind = kind_of(line.text)
  }
}

const divider_marks = ascii_set("-=_*~+| ")
const stars = ascii_set("*")
const digits = ascii_set("0123456789")

pub fn kind_of(text: Str) -> Kind {
  if text.is_empty() { return :blank }
  if text.starts_with(comment_mark) { return :comment }
  if text.strip_prefix(verbatim_mark) is some(rest) { return :verbatim(rest) }
  if text.size >= 3 and text.trim_chars(divider_marks).is_empty() { return :divider }
  if topic_name(text) is some(name) { return :topic(name) }
  if is_passage_end(text) { return :passage_end }
  if numbered(text) is some(found) { return :numbered(found) }
  if label(text) is some(found) { return :lettered(found) }

  (before, after) = text.cut_in(heading_ends)
  value = after else return :plain
  match before.trim().lower_ascii() {
    "answer" | "answers" | "ans" | "correct" | "correct answer" =>
      :answer(first_field(value.trim()))
    "note" | "explanation" | "rationale" | "solution" | "feedback" | "source" =>
      :note("{before.trim()}: {value.trim()}".trim_end())
    else => :plain
  }
}

// A bank that was exported from other software may have lines such as "ANS: B    PTS: 1".
fn first_field(text: Str) -> Str {
  if text.cut_text("  ") is (first, some(rest)) and rest.has(':') { first } else { text }
}

const heading_ends = ascii_set(":=")
const topic_borders = ascii_set("#= ")

fn topic_name(text: Str) -> Text? {
  name = try heading(text)
  spaced = name.words().list().join(" ")
  if spaced.is_empty() { none } else { spaced }
}

fn heading(text: Str) -> Str? {
  (before, after) = text.cut(':')
  match before.lower_ascii().words().list() {
    ["topic"] if after is not none => return after
    ["unit" | "chapter", number] if number.to_u64() is not none => {
      return if after is some(name) and not name.is_blank() { name } else { before }
    }
    else => {}
  }

  // A table may have a row such as "# of seeds   12".
  is_hashed = text.starts_with("##") or (text.starts_with("# ") and not text.starts_with("# of "))
  if is_hashed and not text.contains("   ") or text.starts_with("==") {
    return text.trim_chars(topic_borders)
  }

  none
}

fn is_passage_end(text: Str) -> Bool {
  found = words.split(text)
  text.starts_with("END") and found.size == 1 and found[0].text == "end"
    or found.size > 1
      and found[0].text == "end"
      and found[1..].all(word => word.is_among("of passage group"))
      and found[found.size - 1].text != "of"
}

const answer_blank = ascii_set("_ ")
const number_leads: List<Text> = ["Question ", "question ", "QUESTION ", "Q", "#", "(", "["]

fn numbered(text: Str) -> Numbered? {
  unblanked = text.trim_start_chars(answer_blank)
  lead = number_leads.first_where(each_lead => unblanked.starts_with(each_lead)) else ""
  tail = unblanked[lead.size..]
  size = tail.bytes.skip(0, digits)
  number = try u32.of(try tail[..size].to_int())
  after = tail[size..]

  // "Q4" is clear without punctuation, but "Question 4 refers to this table" isn't a question.
  is_clear = lead is "Q" | "#" and after.starts_with(" ") or lead.size > 1 and after.is_empty()
  trail = punctuation(lead, after) else if is_clear { "" } else { return none }
  rest = after[trail.size..]

  // These are numbers such as 2.5 and 3:1.
  if trail is "." | ":" and rest.get(0) is some('0'..='9') { return none }
  Numbered { number, style: "{lead}1{trail}", rest: rest.trim() }
}

// Returns the punctuation that ends a prefix, given what began it.
fn punctuation(lead: Str, after: Str) -> Text? {
  match lead {
    "(" => if after.starts_with(")") { ")" } else { none }
    "[" => if after.starts_with("]") { "]" } else { none }
    else => trails.first_where(trail => after.starts_with(trail))
  }
}

const trails: List<Text> = [".)", ".", ")", ":", " - ", " – ", "- "]

// A wrapped line that begins with "E. coli" isn't choice E.
const species =
  "coli elegans melanogaster thaliana subtilis difficile albicans botulinum anthracis "
    + "cereus afarensis erectus"

pub fn label(text: Str) -> Label? {
  unstarred = text.trim_start_chars(stars).trim_start()
  lead = if unstarred.get(0) is some('(' | '[') { unstarred[..1] } else { "" }
  letter = try unstarred.get(lead.size)
  place = try Place.of(Int(letter.lower_ascii()) - Int('a'))
  after = unstarred[lead.size + 1..].trim_prefix("*")
  trail = try punctuation(lead, after)
  rest = after[trail.size..]

  if trail == "." and letter is 'A'..='Z' and words.is_among(words.split(rest), 0, species) {
    return none
  }

  // These are abbreviations and ratios, such as "e.g." and "A:T".
  if trail == "." and rest.get(1) == '.' and rest[0].is_letter() { return none }
  if trail == ":" and not rest.starts_with(" ") { return none }

  style = "{lead}{if letter is 'a'..='z' { "a" } else { "A" }}{trail}"
  if lead.size + 1 + after.size < text.size {
    return Label { place, style, has_front_star: true, rest: rest.trim() }
  }

  Label { place, style, has_front_star: false, rest: "" }.with_words(rest.trim())
}

// The words may begin with the answer's star, but the stars of "*Homo sapiens*" are italics.
pub fn Label.with_words(self, text: Str) -> Label {
  bare = text.trim_start_chars(stars)
  has_front_star = text.starts_with("*") and (bare.starts_with(" ") or not bare.has('*'))
  Label { ..self, has_front_star, rest: if has_front_star { bare.trim() } else { text } }
}

// Whether it's a heading such as "Chapter 3", whose topic is the whole line.
pub fn Line.is_untitled_heading(self) -> Bool {
  @kind is :topic(name) and name.words().list() == @text.trim_suffix(":").words().list()
}

// Whether it's long enough that its typist may have wrapped it.
pub fn Line.is_full(self) -> Bool { @indent + @text.char_count() >= 40 }

// A difference of one column is only a star, a wider number or a slip.
pub fn Line.is_deeper_than(self, other: Line) -> Bool { @indent >= other.indent + 2 }

// Its text behind its indent, with spaces in place of tabs.
pub fn Line.indented(self) -> Text { " ".repeat(@indent) + @text }

pub fn Label.add_wrapped(edit self, wrapped: Str) {
  if @rest.is_empty() and not @has_front_star {
    self = @with_words(prose.single_spaced(wrapped))
  } else {
    prose.add_wrapped(edit @rest, wrapped)
  }
}

pub fn Line.label(self) -> Label? {
  if @kind is :lettered(found) { found } else { none }
}
