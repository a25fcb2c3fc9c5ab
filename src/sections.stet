// Cuts a file into questions, headings and the loose text between them.
import ./choice_lines
import ./conventions { Conventions }
import ./drafts
import ./lines { Kind, Label, Line, Numbered }
import ./passage
import ./prose
import ./stars

pub type Role = topic(Text) | passage_end | loose_text | question(Numbered)

pub data Section {
  role: Role,
  lines: List<Line>,             // The first and last are never blank.
  may_be_wrapped: Bool = false,  // Only its number sets it apart from the stem just above it.
}

// A line, with what's around it.
data Surroundings {
  line: read Line,
  previous: read Line,   // The last line above that wasn't blank.
  upcoming: read Line?,  // The next line below that has a prefix.
  counts_up: Bool,       // From here to the next choice or heading, the numbers go up by one.
}

fn Surroundings.follows_gap(self) -> Bool {
  @line.number > @previous.number + 1 or @previous.kind is :divider
}

// Whether the line above is complete, so that this one isn't wrapped from it.
fn Surroundings.follows_break(self) -> Bool {
  @follows_gap() or not @previous.is_full() or prose.ends_sentence(@previous.text)
}

fn Surroundings.is_plainly_wrapped(self) -> Bool {
  prose.is_mid_sentence(@previous, @line)
    and not prose.begins_with_capital(@line.text)
    and not passage.names_several(@line.text)
    and (@line.is_deeper_than(@previous) or @line.text.bytes.all(byte => byte.is_letter()))
}

fn Surroundings.leads_to_first_choice(self) -> Bool {
  @upcoming?.kind is some(:lettered(label)) and label.place == 0
}

fn Surroundings.leads_to_later_choice(self) -> Bool {
  @upcoming?.kind is some(:lettered(label)) and label.place > 0
}

fn Surroundings.leads_to_number(self, number: Int) -> Bool {
  @upcoming?.kind is some(:numbered(next)) and next.number == number
}

// Whether the line names a question that has already been asked.
fn Surroundings.looks_back(self, own: Numbered) -> Bool {
  passage.find_phrase(@line.text)?.scope is some(:numbers(first, last))
    and first == last
    and first <= own.number
    and not @leads_to_number(first)
}

// The latest item of a numbered list inside a stem or a passage.
data ListItem { prefix: Numbered, indent: Int, follows_gap: Bool }

// The section that's being gathered.
data Open {
  section: Section,
  has_choices: Bool = false,
  is_marked: Bool = false,    // It has a star or an answer line.
  last_label: Label? = none,  // The latest of the labels that run in order from A.
  list: ListItem? = none,
}

// `lines` has no comments.
pub fn split(lines: [Line], conventions: Conventions) -> List<Section> {
  upcoming = next_prefixed(lines)
  counts_up = counting_up(lines, upcoming)
  var sections = List<Section>(), open: Open? = none, previous = 0
  for at, line in lines {
    around = Surroundings {
      line,
      previous: lines[previous],
      upcoming: lines.get(upcoming[at]),
      counts_up: counts_up[at],
    }

    if line.kind is not :blank { previous = at }

    is_ended = open is some(current) and current.ends_before(around, conventions)
    may_be_wrapped =
      not is_ended and open is some(current) and current.may_end_before(around, conventions)
    if (is_ended or may_be_wrapped) and open is some(current) {
      sections.push(trimmed(current.section))
      open = none
    }

    if edit open is some(current) {
      current.add(around)
    } else if role_begun_by(line.kind) is some(role) {
      open = Open { section: Section { role, lines: [line], may_be_wrapped } }
    }
  }

  if open is some(current) { sections.push(trimmed(current.section)) }
  with_stems_whole(with_passages_freed(rejoined(sections)))
}

// A stem that's wrapped just before the questions that it names hasn't ended in a passage.
fn with_stems_whole(take sections: List<Section>) -> List<Section> {
  var kept = List<Section>()
  for section in take sections {
    if kept.last()?.names_run_in(section) == true {
      kept[kept.size - 1].lines.append(section.lines)
    } else {
      kept.push(section)
    }
  }

  kept
}

// Whether the text below is plainly wrapped from this stem, which then names a run.
fn Section.names_run_in(self, below: Section) -> Bool {
  :question(own) = @role else return false
  if below.role is not :loose_text or choice_lines.start(@lines) is not none { return false }

  (last, next) = (@lines[@lines.size - 1], below.lines[0])
  is_indented = next.number == last.number + 1 and next.is_deeper_than(@lines[0])

  // A tag such as "(2 points)" ends a stem.
  is_unfinished = prose.is_mid_sentence(last, next) and not last.text.ends_with(")")
  paragraph_size = below.lines.find_where(line => line.kind is :blank) else below.lines.size
  (is_indented or is_unfinished)
    and drafts.end_of_own_run(own, @lines + below.lines[..paragraph_size]) is not none
}

// Until a question has ended with no answer, a passage below it could have been part of its stem.
fn with_passages_freed(take sections: List<Section>) -> List<Section> {
  var kept = List<Section>()
  for section in take sections {
    if kept.last()?.start_of_passage() is some(at) {
      above = kept.remove(kept.size - 1)
      kept.push(trimmed(Section { ..above, lines: above.lines[..at] }))
      kept.push(Section { role: :loose_text, lines: above.lines[at..] })
    }

    kept.push(section)
  }

  kept
}

fn Section.start_of_passage(self) -> Int? {
  if @role is not :question(_) or @lines.any(line => stars.marks_answer(line)) { return none }

  // "Experiment 1:" above some choices is the stem's own.
  first_choice = choice_lines.start(@lines) else 0
  for at, line in @lines {
    if line.kind is not :plain or not prose.begins_with_capital(line.text) { continue }

    if passage.names_several(line.text) or at > first_choice and passage.has_label(line.text) {
      return if stars.shows_answer(@lines[at..]) { none } else { at }
    }
  }

  none
}

// What may be a wrapped line is one if the question after it has the same number.
fn rejoined(take sections: List<Section>) -> List<Section> {
  var kept = List<Section>()
  for section in take sections {
    if section.role is :question(own)
        and kept.find_last_where(other => other.role is :question(_)) is some(at)
        and kept[at].may_be_wrapped
        and kept[at].role is :question(earlier)
        and earlier.number == own.number {
      wrapped = kept.remove(at)
      kept[at - 1].lines.append(wrapped.lines)
    }

    kept.push(section)
  }

  kept
}

// For each line, the index of the next one that has a prefix, or the number of lines if none has.
fn next_prefixed(lines: [Line]) -> List<Int> {
  var indexes = List.filled(lines.size, Int(lines.size)), next = Int(lines.size)
  for at, line in reverse lines {
    indexes[at] = next
    if line.kind is :numbered(_) | :lettered(_) | :topic(_) | :passage_end { next = at }
  }

  indexes
}

fn counting_up(lines: [Line], upcoming: [Int]) -> List<Bool> {
  var counts_up = List.filled(lines.size, true)
  for at, line in reverse lines {
    if line.kind is :numbered(own) and lines.get(upcoming[at])?.kind is some(:numbered(next)) {
      counts_up[at] = next.number == own.number + 1 and counts_up[upcoming[at]]
    }
  }

  counts_up
}

fn role_begun_by(kind: Kind) -> Role? {
  match kind {
    :blank | :divider | :comment => none
    :topic(name) => :topic(name)
    :passage_end => :passage_end
    :numbered(prefix) => :question(prefix)
    :lettered(_) | :answer(_) | :note(_) | :verbatim(_) | :plain => :loose_text
  }
}

fn trimmed(take section: Section) -> Section {
  while section.lines.last()?.kind is some(:blank | :divider) { _ = section.lines.pop() }
  section
}

fn Open.add(edit self, around: Surroundings) {
  line = around.line
  match line.kind {
    :lettered(label) => {
      if label.place == 0 or @last_label?.place == label.place - 1 { @last_label = label }
      @has_choices = true
      @is_marked = @is_marked or line.text.has('*')
    }
    :answer(_) => @is_marked = true
    :numbered(prefix) if prefix.number == 1 or @continues_list(prefix, around) => {
      @list = ListItem { prefix, indent: line.indent, follows_gap: around.follows_gap() }
    }
    else => {}
  }

  @section.lines.push(line)
}

fn Open.ends_before(self, around: Surroundings, conventions: Conventions) -> Bool {
  kind = around.line.kind
  if kind is :topic(_) | :passage_end { return true }

  match @section.role {
    :topic(_) | :passage_end => true
    :loose_text => kind is :numbered(prefix) and @is_stem_after_text(prefix, around, conventions)
    :question(own) => match kind {
      :numbered(prefix) if @has_choices => @is_stem_after_choices(own, prefix, around, conventions)
      :numbered(prefix) => @is_stem_after_stem(own, prefix, around, conventions)
      :note(text) =>
        text.starts_with("Note") and not around.looks_back(own) and @announces_passage(own, around)
      :plain if @announces_passage(own, around) => true
      :plain | :verbatim(_) => @is_loose_text(own, around)
      else => false
    }
  }
}

// Whether the line is the next question's by its number, though it looks wrapped from this stem.
fn Open.may_end_before(self, around: Surroundings, conventions: Conventions) -> Bool {
  @section.role is :question(own)
    and not @has_choices
    and around.line.kind is :numbered(prefix)
    and @is_next(own, prefix)
    and prefix.style == conventions.stem_style
    and not around.line.is_deeper_than(@section.lines[0])
    and not @is_list_item(prefix, around)
}

// If this section turns out to be a wrapped line, its own number is still to come.
fn Open.is_next(self, own: Numbered, prefix: Numbered) -> Bool {
  prefix.number == own.number + 1 or @section.may_be_wrapped and prefix.number == own.number
}

fn Open.is_list_item(self, prefix: Numbered, around: Surroundings) -> Bool {
  @continues_list(prefix, around) or prefix.number == 1 and around.leads_to_number(2)
}

fn Open.continues_list(self, prefix: Numbered, around: Surroundings) -> Bool {
  last = @list else return false
  if prefix.number != last.prefix.number + 1 or prefix.style != last.prefix.style { return false }

  // After a gap, the next number may as well be a stem, unless the whole list is spaced out.
  around.line.indent + 2 > last.indent and (not around.follows_gap() or last.follows_gap)
}

fn Open.is_stem_after_text(
  self,
  prefix: Numbered,
  around: Surroundings,
  conventions: Conventions,
) -> Bool {
  if around.leads_to_first_choice() { return true }
  if prefix.number == 1 {
    return around.leads_to_number(1) or @awaits_question_one(around)
  }

  not @continues_list(prefix, around)
    and prefix.style == conventions.stem_style
    and around.follows_break()
}

// Whether this text names question 1, and the numbers don't start again below this "1.".
fn Open.awaits_question_one(self, around: Surroundings) -> Bool {
  @list is none
    and around.counts_up
    and not around.line.is_deeper_than(@section.lines[0])
    and passage.find_phrase(prose.unwrapped(@section.lines))?.scope is some(:numbers(1, _))
}

fn Open.is_stem_after_choices(
  self,
  own: Numbered,
  prefix: Numbered,
  around: Surroundings,
  conventions: Conventions,
) -> Bool {
  if around.leads_to_first_choice() { return true }

  is_usual = prefix.style == conventions.stem_style
  is_next = @is_next(own, prefix)
  if around.follows_gap() { return is_usual or is_next }
  if around.leads_to_later_choice() { return false }
  is_usual and (is_next or around.leads_to_number(1) and around.follows_break())
    or (is_usual or is_next) and @stands_alone(prefix, around)
}

// Whether a numbered line below the choices is plainly not wrapped, and not an item of a list.
fn Open.stands_alone(self, prefix: Numbered, around: Surroundings) -> Bool {
  above = around.previous
  could_introduce = above.kind is not :lettered(_) | :answer(_) or above.text.ends_with(":")
  if could_introduce and @is_list_item(prefix, around) { return false }

  not prefix.rest.is_empty()
    and not around.line.is_deeper_than(@section.lines[0])
    and (prose.ends_sentence(above.text) or not prose.looks_wrapped(above, around.line))
}

// This is for a question that has no choices yet, and may have none at all.
fn Open.is_stem_after_stem(
  self,
  own: Numbered,
  prefix: Numbered,
  around: Surroundings,
  conventions: Conventions,
) -> Bool {
  if @is_list_item(prefix, around) or not around.follows_break() { return false }

  is_usual = prefix.style == conventions.stem_style
  is_next = @is_next(own, prefix)
  is_level = not around.line.is_deeper_than(@section.lines[0])
  is_usual and is_level and (is_next or prose.ends_sentence(around.previous.text))
    or around.follows_gap() and (is_next or is_usual)
}

// Whether the next label is this question's, and not a passage's "S. pombe" or wrapped "m.".
fn Open.has_choice_below(self, around: Surroundings) -> Bool {
  some(:lettered(next)) = around.upcoming?.kind else return false
  last = @last_label else return next.place > 0
  next.place > 0 and next.has_front_star
    or next.place == last.place + 1 and next.style == last.style
}

// A stem may have its own "Experiment 1:", so only one that another stem follows begins a passage.
fn Open.announces_passage(self, own: Numbered, around: Surroundings) -> Bool {
  could_begin = if @has_choices {
    not @has_choice_below(around)
  } else {
    around.upcoming?.kind is some(:numbered(next)) and next.number != 1
  }

  could_begin
    and not around.is_plainly_wrapped()
    and (passage.is_announced_by(around.line.text) or @is_hashed_heading(own, around))
}

// A choice or a note may say "for #2 and #3" of beakers. So the line also has to name the question
// that's next, and look like a sentence of its own.
fn Open.is_hashed_heading(self, own: Numbered, around: Surroundings) -> Bool {
  text = around.line.text
  passage.hashed_phrase(text)?.scope is some(:numbers(first, _))
    and (first == own.number + 1 or around.leads_to_number(first))
    and not around.line.is_deeper_than(@section.lines[0])
    and (prose.begins_with_capital(text) or text.has('.') or text.has(':'))
}

// Whether a line with no prefix is about something other than this question.
fn Open.is_loose_text(self, own: Numbered, around: Surroundings) -> Bool {
  if not @has_choices {
    return around.follows_gap() and @list is none and around.leads_to_number(own.number + 1)
  }

  // The lettered lines so far may be a list in the stem, with the real choices still to come.
  if around.leads_to_first_choice() and not @is_marked { return false }
  if around.follows_gap() { return not @has_choice_below(around) }

  not around.leads_to_later_choice()
    and not prose.looks_wrapped(around.previous, around.line)
    and not around.line.is_deeper_than(around.previous)
}
