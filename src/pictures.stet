// Tells a heading that only names something, as "Use the food web for questions 1-2" does, from a
// passage that says something about it.
//
// A wrong guess must only cost a warning. So what may be only a name is taken for one.
import ./passage { pointing_words }
import ./prose
import ./words { Word, gap_before, is_among }

const more_pointing_words =
  "a an it them then you help look at study examine consider used pictured"

fn is_pointing(word: Word) -> Bool {
  word.is_among(pointing_words) or word.is_among(more_pointing_words)
}

// `text` has the word "questions" in place of the phrase that says which they are.
pub fn only_names_one(text: Str) -> Bool {
  if text.lines().any(line => is_drawing_or_equation(line)) { return false }

  // The name is all from the first word that doesn't just point, to the last.
  found = words.split(text)
  first = found.find_where(word => not is_pointing(word)) else return true
  last = found.find_last_where(word => not is_pointing(word)) else return true
  for at in first + 1..=last {
    if found[at].text == "questions" or is_break(text, found, at) { return false }
  }

  var start = first
  while start > 0 and gap_before(text, found, start).trim_chars(name_openers).is_empty() {
    start -= 1
  }

  lead = found[start..first]
  says_to_use = has_verb(lead, "use using see read look study examine")
  refers = has_verb(lead, "refer refers relate relates base based consider")
  is_below = points_below(text, found, first)
  if says_more(text, found, first, last) { return is_below and (says_to_use or refers) }

  // "Questions 1-2 refer to a falling ball" and "are about the water cycle" need no picture.
  is_labeled = last <= first + 1 and (found[last].text.size == 1 or is_number(found, last))
  is_near = has_any(lead, "this these")
  says_to_use
    or is_below
    or has_any(lead, "following")
    or refers and (is_near or is_labeled or has_any(lead, "the"))
    or is_near and has_any(lead, "about")
    or is_caption(lead, found[first..=last], found[last + 1..])
}

const name_openers = ascii_set(" #\"")

fn is_drawing_or_equation(line: Str) -> Bool {
  not line.is_blank() and words.split(line).is_empty()
    or line.chars.any(
      char => char is '=' | '<' | '>' | '+' | '\u{2190}'..='\u{21FF}' | '\u{27F5}'..='\u{27FF}'
    )
}

fn is_break(text: Str, found: [Word], at: Int) -> Bool {
  gap_before(text, found, at).bytes.any(byte => byte is ':' | ';' | '\n')
    or prose.is_sentence_break(text, found[at - 1], found[at])
}

fn has_any(found: [Word], list: Str) -> Bool { found.any(word => word.is_among(list)) }

fn is_number(found: [Word], at: Int) -> Bool { found.get(at)?.text.to_u64() is not none }

// The words of "the use of" and "a study" aren't verbs.
fn has_verb(lead: [Word], verbs: Str) -> Bool {
  at = lead.find_where(word => word.is_among(verbs)) else return false
  not is_among(lead, at - 1, "the a an this") and not is_among(lead, at + 1, "of")
}

// Whether it has "the circuit below" or "the circuit shown", and not "water below 0 °C".
fn points_below(text: Str, found: [Word], first: Int) -> Bool {
  offset =
    found[first..].find_where(word => word.is_among("below shown pictured")) else return false
  at = first + offset
  at + 1 == found.size
    or gap_before(text, found, at + 1) != " "
    or is_among(found, at + 1, "below to for and is are that which")
}

const clause_words = "to that which who is are was were has have if when"

// Whether what would be the name has a clause, a list or an amount, such as "a mass of 5 kg".
fn says_more(text: Str, found: [Word], first: Int, last: Int) -> Bool {
  var is_numbered_thing = false
  for at in first..=last {
    if found[at].is_among(clause_words) { return true }
    if at > first and gap_before(text, found, at).has(',') { return true }
    if not is_number(found, at) { continue }

    if not is_number(found, at - 1) {
      is_numbered_thing = is_among(found, at - 1, "the this following figure table diagram graph")
    }

    has_unit = at < last and not is_number(found, at + 1) and not is_pointing(found[at + 1])
    if has_unit and not is_numbered_thing { return true }
  }

  false
}

// Whether it's like "Food web for questions 1-2" or "This circuit is for questions 1-2".
fn is_caption(lead: [Word], name: [Word], rest: [Word]) -> Bool {
  if lead.is_empty() {
    is_among(rest, 0, "for")
      and name.size <= 2
      and not name[0].is_among("assume ignore neglect suppose")
  } else {
    lead.size == 1 and is_among(rest, 0, "is are") and has_any(rest, "questions")
  }
}
