// Finds the stems and headings that point at a passage or a picture which they don't hold.
//
// Each list of words below takes in the one before it. The more a wrong guess costs, the shorter
// the list that it goes by.
import ./passage { Passage }
import ./prose
import ./vocabulary
import ./words { Word, gap_before, has_any, is_among }

// "Above" beside one of these sets a stem's question aside, whatever follows.
const stem_things = "experiment investigation setup scenario passage data table chart diagram "
  + "graph figure information results"

// A heading with only these says nothing of its own. If it points back too, it's replaced by the
// passage before it, or else its questions are set aside.
const heading_words = stem_things
  + " lab picture drawing map "
  + "use using see read refer refers relate relates base based is are about your also again as "
  + "before the this these for to on in of from and through answer answers question questions "
  + "next following below that follow described shown given"

// These may surround the name of a picture, where a wrong guess only costs a warning.
const filler_words =
  heading_words + " a an it them then you help look at study examine consider used pictured"

pub fn is_heading_word(word: Word) -> Bool { word.is_among(heading_words) }

fn is_filler(word: Word) -> Bool { word.is_among(filler_words) }

// Finds the thing in each "the reaction above", "the reaction shown above" and "the above
// reaction", whatever its name. The phrase has to end a clause, since "the air above the ocean"
// points at nothing. After an equation, it's taken to mean that.
fn things_above(text: Str) -> List<Word> {
  // This is only for speed.
  if not text.lower_ascii().contains("above") { return [] }

  var things = List<Word>(), start = 0
  for at, byte in text.bytes {
    if byte is not ',' | '.' | '?' { continue }

    clause = text[start..at]
    if has_equation(clause) { break }
    if thing_in(clause, clause_end: at) is some(thing) { things.push(thing) }
    start = at + 1
  }

  things
}

fn thing_in(clause: Str, clause_end: Size) -> Word? {
  parts = clause.split(' ').list().last_items(4).map(part => part.lower_ascii())
  for size in 3..=parts.size {
    phrase = parts.last_items(size)
    if words.split(phrase[0]).last()?.text != "the" { continue }

    (name, end) = match phrase[1..] {
      [thing, "above"] => (thing, clause_end - " above".size)
      [thing, "shown", "above"] => (thing, clause_end - " shown above".size)
      ["above", thing] => (thing, clause_end)
      else => continue
    }

    if is_one_word(name) { return Word { text: name, start: end - name.size, end } }
  }

  none
}

// It may have a hyphen, as "half-cell" does.
fn is_one_word(text: Str) -> Bool {
  not text.has('\n') and words.split(text).last()?.end == text.size
}

// The "=" of "If m = 2 kg" only gives a value.
fn has_equation(text: Str) -> Bool {
  text.contains("->")
    or text.chars.any(char => char is '\u{2190}'..='\u{21FF}' | '\u{27F5}'..='\u{27FF}')
    or text.split_text("=")[1..].any(side => side.words().first()?.to_float() is none)
}

// Whether a stem makes no sense without a passage above it.
pub fn needs_passage(stem: Str) -> Bool {
  (first_line, _) = stem.cut('\n')
  has_listed_thing_above(first_line)
    or has_any_thing_above(first_line)
    or only_points_at_experiment(stem)
}

// Whether the word at this index comes after a full stop, other than that of "Dr." or the like.
fn follows_full_stop(text: Str, found: [Word], at: Int) -> Bool {
  at > 0 and gap_before(text, found, at).contains(". ") and not prose.is_title(text, found[at - 1])
}

// Whether it has words such as "the experiment described above" before its first full stop.
fn has_listed_thing_above(line: Str) -> Bool {
  found = words.split(line)
  for at, word in found {
    if follows_full_stop(line, found, at) { break }
    if not word.is_among(stem_things) { continue }

    var next = at + 1
    while is_among(found, next, "that is was described shown given pictured") { next += 1 }
    is_verb = is_among(found, next - 1, "is was")
    if is_among(found, at - 1, "above previous preceding")
        or is_among(found, next, "above") and not is_verb {
      return true
    }
  }

  false
}

// A stem that begins with any sentence of its own may mean that by "the reaction above".
fn has_any_thing_above(line: Str) -> Bool {
  thing = things_above(line).first() else return false
  found = words.split(line[..thing.start]) + [thing]
  for at in 1..found.size {
    if follows_full_stop(line, found, at) { return false }
    if prose.is_sentence_break(line, found[at - 1], found[at]) { return false }
  }

  true
}

// Whether it's one sentence that opens with words such as "In this experiment". A longer stem may
// describe the experiment itself.
fn only_points_at_experiment(stem: Str) -> Bool {
  if not stem.first_bytes(2).equals_no_case_ascii("in") { return false }

  opening = words.split(stem).first_items(4).map(word => word.text)
  is_pointing = opening.first_items(3).join(" ") == "in this experiment"
    or opening.join(" ") == "in the same experiment"

  // A tag such as "(2 points)" isn't a second sentence.
  has_tag = stem.ends_with(")") and not prose.ends_sentence(stem)
  asked = if has_tag { stem.cut_last('(').0 } else { stem }
  is_pointing and prose.first_sentence(asked) == asked
}

// The numbers of its questions are left out, since the clean copy words them differently.
pub fn only_points_back(heading: Passage) -> Bool {
  points_back("{heading.before} {heading.after}")
}

pub fn begins_by_pointing_back(text: Str) -> Bool { points_back(prose.first_sentence(text)) }

const backward_words = "above same previous preceding earlier"

// Whether it's only something like "Use the same experiment for questions 9-10".
fn points_back(text: Str) -> Bool {
  found = words.split(text)
  if not has_any(found, backward_words) { return false }

  things = things_above(text)
  found.all(word => {
    word.is_among(backward_words)
      or is_heading_word(word)
      or vocabulary.spelled_number(word, :questions) is not none
      or word.text.to_u64() is not none
      or is_inside(word, things)
  })
}

// `things` are in order.
fn is_inside(word: Word, things: [Word]) -> Bool {
  things.get(things.partition_point(thing => thing.end < word.end)) is some(thing)
    and thing.start <= word.start
}

// Tells a heading that only names something, as "Use the food web for questions 1-2" does, from a
// passage that says something about it. What may be only a name is taken for one.
pub fn is_bare_heading(heading: Passage) -> Bool {
  text = "{heading.before}questions{heading.after}"
  found = words.split(text)

  // Marks that come with no words of their own may only hold a picture's place.
  if text.lines().any(line => is_drawing_or_equation(line)) {
    return found.all(word => is_heading_word(word))
  }

  only_names_one(text, found) and not only_points_back(heading)
}

fn only_names_one(text: Str, found: [Word]) -> Bool {
  // The name is all from the first word that isn't filler, to the last.
  first = found.find_where(word => not is_filler(word)) else return true
  last = found.find_last_where(word => not is_filler(word)) else return true
  for at in first + 1..=last {
    if found[at].text == "questions" or is_break(text, found, at) { return false }
  }

  var start = first
  while start > 0 and gap_before(text, found, start).trim_chars(name_openers).is_empty() {
    start -= 1
  }

  lead = found[start..first]
  says_to_use = has_verb(lead, "use using see read look study examine")
  refers = has_verb(lead, "refer refers relate relates base based consider")
  is_below = points_below(text, found, first)
  if says_more(text, found, first, last) { return is_below and (says_to_use or refers) }

  // "Questions 1-2 refer to a falling ball" and "are about the water cycle" need no picture.
  is_labeled = last <= first + 1 and (found[last].text.size == 1 or is_number(found, last))
  is_near = has_any(lead, "this these")
  says_to_use
    or is_below
    or has_any(lead, "following")
    or refers and (is_near or is_labeled or has_any(lead, "the"))
    or is_near and has_any(lead, "about")
    or is_caption(lead, found[first..=last], found[last + 1..])
}

const name_openers = ascii_set(" #\"")

fn is_drawing_or_equation(line: Str) -> Bool {
  not line.is_blank() and words.split(line).is_empty()
    or line.chars.any(
      char => char is '=' | '<' | '>' | '+' | '\u{2190}'..='\u{21FF}' | '\u{27F5}'..='\u{27FF}'
    )
}

fn is_break(text: Str, found: [Word], at: Int) -> Bool {
  gap_before(text, found, at).bytes.any(byte => byte is ':' | ';' | '\n')
    or prose.is_sentence_break(text, found[at - 1], found[at])
}

fn is_number(found: [Word], at: Int) -> Bool { found.get(at)?.text.to_u64() is not none }

// The words of "the use of" and "a study" aren't verbs.
fn has_verb(lead: [Word], verbs: Str) -> Bool {
  at = lead.find_where(word => word.is_among(verbs)) else return false
  not is_among(lead, at - 1, "the a an this") and not is_among(lead, at + 1, "of")
}

// Whether it has "the circuit below" or "the circuit shown", and not "water below 0 °C".
fn points_below(text: Str, found: [Word], first: Int) -> Bool {
  offset =
    found[first..].find_where(word => word.is_among("below shown pictured")) else return false
  at = first + offset
  at + 1 == found.size
    or gap_before(text, found, at + 1) != " "
    or is_among(found, at + 1, "below to for and is are that which")
}

const clause_words = "to that which who is are was were has have if when"

// Whether what would be the name has a clause, a list or an amount, such as "a mass of 5 kg".
fn says_more(text: Str, found: [Word], first: Int, last: Int) -> Bool {
  var is_numbered_thing = false
  for at in first..=last {
    if found[at].is_among(clause_words) { return true }
    if at > first and gap_before(text, found, at).has(',') { return true }
    if not is_number(found, at) { continue }

    if not is_number(found, at - 1) {
      is_numbered_thing = is_among(found, at - 1, "the this following figure table diagram graph")
    }

    has_unit = at < last and not is_number(found, at + 1) and not is_filler(found[at + 1])
    if has_unit and not is_numbered_thing { return true }
  }

  false
}

// Whether it's like "Food web for questions 1-2" or "This circuit is for questions 1-2".
fn is_caption(lead: [Word], name: [Word], rest: [Word]) -> Bool {
  if lead.is_empty() {
    is_among(rest, 0, "for")
      and name.size <= 2
      and not name[0].is_among("assume ignore neglect suppose")
  } else {
    lead.size == 1 and is_among(rest, 0, "is are") and has_any(rest, "questions")
  }
}
