// Text that several questions share, and the phrase in it that says which they are.
import ./pointing
import ./prose
import ./vocabulary
import ./words { Word, gap_before, is_among }

// The text on each side of a phrase such as "questions 4-6", which differs from test to test.
pub data Passage { before: Text, after: Text }

// The questions that a passage is for, as its file gives them.
pub type Scope = numbers(first: Int, last: Int) | next(Int) | unstated

// A phrase that gives a scope, and where it is in the text.
pub data Phrase { start: Size, end: Size, scope: Scope }

// Verbs that have to agree with the phrase. A Passage holds the plural.
const verbs: List<(Text, Text)> = [
  (" refer ", " refers "),
  (" are ", " is "),
  (" relate ", " relates "),
]

pub fn Passage.around(text: Str, phrase: Phrase) -> Passage {
  var after = "{text[phrase.end..]}"
  for (plural, singular) in verbs {
    if after.starts_with(singular) { after = plural + after[singular.size..] }
  }

  // The word "questions" would have been joined to the line above it, though a "#" wasn't.
  before = text[..phrase.start]
  Passage { before: if text[phrase.start] == '#' { "{before.trim_end()} " } else { before }, after }
}

// For text that doesn't say which questions it's for.
pub fn Passage.introduced(text: Str) -> Passage {
  Passage { before: "Use the following to answer ", after: ".\n\n{text}" }
}

pub fn Passage.for_questions(self, first: Int, last: Int) -> Text {
  phrase = if first < last { "questions {first}-{last}" } else { "question {first}" }
  @with_phrase(phrase, is_plural: first < last)
}

// This counts the questions if their numbers would be misread, as in "For questions 1-2, 3 beans".
pub fn Passage.for_rereading(self, first: Int, last: Int) -> Text {
  text = @for_questions(first, last)
  if find_phrase(text) is some(found) and Passage.around(text, found) == self { return text }

  phrase = if first < last { "the next {last - first + 1} questions" } else { "the next question" }
  @with_phrase(phrase, is_plural: first < last)
}

fn Passage.with_phrase(self, phrase: Str, is_plural: Bool) -> Text {
  lead = @before.trim_end_chars(" ")
  begins_sentence = lead.get(lead.size - 1) is none | some('.' | '\n')
  cased = if begins_sentence { phrase[..1].upper_ascii() + phrase[1..] } else { "{phrase}" }
  if is_plural { return "{@before}{cased}{@after}" }

  var after = @after
  for (plural, singular) in verbs {
    if after.starts_with(plural) { after = singular + after[plural.size..] }
  }

  "{@before}{cased}{after}"
}

// Whether numbers go on after the phrase, as in "questions 1-2 and 4", and aren't an amount.
pub fn Passage.has_more_numbers(self) -> Bool {
  found = words.split(@after)
  var has_number = false
  for at, word in found {
    gap = gap_before(@after, found, at)
    if gap.contains(". ") or gap.has(':') or gap.has('\n') { break }

    if number_at(found, at) is not none {
      has_number = true
    } else if not word.is_among("and or to through thru") {
      is_amount =
        gap is " " | "% " | " °" | "°" and not pointing.is_heading_word(word) or word.text == "of"
      return has_number and not is_amount
    }
  }

  has_number
}

pub fn find_phrase(text: Str) -> Phrase? { phrases(text).first() }

pub fn names_several(text: Str) -> Bool {
  match find_phrase(text)?.scope {
    some(:numbers(first, last)) => first < last
    some(:next(count)) => count > 1
    else => false
  }
}

// Finds a passage's phrases of both kinds, in order.
pub fn phrases(text: Str) -> List<Phrase> {
  var found = worded_phrases(text)
  if hashed_phrase(text) is some(phrase) { found.push(phrase) }
  found.sorted_by(phrase => phrase.start)
}

// Finds the "#6-7" of "for #6-7" or "for #6 and #7" in the first sentence. Anywhere else, or with
// just one number, a "#" is as likely to be a beaker's.
pub fn hashed_phrase(text: Str) -> Phrase? {
  if not text.has('#') { return none }

  found = words.split(text)
  sentence_end = prose.first_sentence(text).size
  for at, word in found {
    if word.start >= sentence_end { break }
    if word.text == "for"
        and gap_before(text, found, at + 1) is " #" | "\n#"
        and numbers_at(text, found, at + 1, start: word.end + 1) is some(phrase)
        and phrase.scope is :numbers(first, last)
        and first < last {
      return phrase
    }
  }

  none
}

// Finds each phrase such as "questions 4-6", "the next three questions" or "the questions below".
pub fn worded_phrases(text: Str) -> List<Phrase> {
  found = words.split(text)
  var worded = List<Phrase>()
  for at, word in found {
    if not word.is_among("question questions") { continue }
    worded.push(
      numbered_phrase(text, found, at) else relative_phrase(text, found, at) else continue
    )
  }

  worded
}

fn number_at(found: [Word], at: Int) -> Int? {
  Int(try u32.of(try (try found.get(at)).text.to_int()))
}

fn numbered_phrase(text: Str, found: [Word], noun: Int) -> Phrase? {
  if gap_before(text, found, noun + 1) is not " " | " #" { return none }
  numbers_at(text, found, noun + 1, start: found[noun].start)
}

// Reads the numbers from this word on, as the end of a phrase that begins at `start`.
fn numbers_at(text: Str, found: [Word], first_at: Int, start: Size) -> Phrase? {
  first = try number_at(found, first_at)
  var at = first_at, last = first
  loop {
    link = gap_before(text, found, at + 1).trim_chars(link_padding)
    is_worded = is_among(found, at + 1, "and to through thru")
    next_at = if is_worded { at + 2 } else { at + 1 }
    next = number_at(found, next_at) else break

    // The 20 of "For questions 4-6, 20 seeds were planted" isn't a question.
    is_range = last == first and (is_worded or words.is_dash(link) or link == "&")
    is_listed = next == last + 1 and (is_worded or link is "," | "&")
    if next < last or not (is_range or is_listed) { break }
    last = next
    at = next_at
  }

  Phrase { start, end: found[at].end, scope: :numbers(first, last) }
}

const link_padding = ascii_set(" #")

fn spelled_number_at(found: [Word], at: Int) -> Int? {
  vocabulary.spelled_number(try found.get(at), :questions)
}

fn relative_phrase(text: Str, found: [Word], noun: Int) -> Phrase? {
  stated = number_at(found, noun - 1) else spelled_number_at(found, noun - 1)
  var first = if stated is none { noun } else { noun - 1 }, last = noun
  if is_among(found, first - 1, "next following") {
    first -= 1
  } else if is_among(found, noun + 1, "below") {
    last += 1
  } else if is_among(found, noun + 1, "that which")
      and is_among(found, noun + 2, "follow follows") {
    last += 2
  } else {
    return none
  }

  if is_among(found, first - 1, "the") { first -= 1 }
  is_researched =
    is_among(found, first - 1, asking_words) or quotes_question(text[found[last].end..])
  if is_researched and not found[first..noun].any(word => word.text == "next") { return none }

  count = if found[noun].text == "question" { 1 } else { stated else 0 }
  Phrase {
    start: found[first].start,
    end: found[last].end,
    scope: if count > 0 { :next(count) } else { :unstated },
  }
}

// After one of these, "the following question" is an experiment's, and not one of the test's.
const asking_words = "ask asks asked pose poses posed investigate investigates investigated"

// Whether it's a colon and then a question.
fn quotes_question(rest: Str) -> Bool {
  quoted = rest.strip_prefix(":") else return false
  quoted.trim_start().cut('?') is (asked, some(_))
    and not asked.has('\n')
    and not asked.contains(". ")
}

// Whether the line is like "Passage:" or "Experiment 2".
pub fn has_label(line: Str) -> Bool {
  (label, _) = line.cut(':')
  found = words.split(label)
  is_among(found, 0, "passage experiment scenario background")
    and not label.ends_with(".")
    and (found.size == 1 or found.size == 2 and found[1].text.size <= 3)
}

// Whether the line shows by itself that it's the start of a passage.
pub fn is_announced_by(line: Str) -> Bool {
  has_label(line)
    or not worded_phrases(line).is_empty()
    or openings.any(opening => line.starts_with(opening))
}

// After one of these, the phrase may be wrapped onto the next line.
const openings: List<Text> = ["Use the following", "Base your answer", "Refer to the", "Read the"]
