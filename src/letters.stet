// Finds the letters in a text that could stand for choices, such as the A and C of "Both A and C".
import ./question { Choice, Mention, Place }
import ./vocabulary { linking_words, words_after_a_letter, words_for_choice }
import ./words { Word, gap_before, is_among }

// A letter that stands alone. Its span includes any brackets of its own, as in "(a)".
pub data Letter { place: Place, word: Size, start: Size, end: Size }

// A text, and the letters in it.
pub data Lettered { text: Str, words: List<Word>, letters: List<Letter> }

pub fn find(text: Str) -> Lettered {
  claim result.text == text and result.words == words.split(text)

  found = words.split(text)
  var letters = List<Letter>(), depth = 0
  for at, word in found {
    for byte in gap_before(text, found, at).bytes {
      if byte == '(' { depth += 1 }
      if byte == ')' and depth > 0 { depth -= 1 }
    }

    if word.text.size != 1 or is_article(text, found, at) or is_unit(text, found, at) { continue }
    place = Place.of(Int(word.text[0]) - Int('a')) else continue

    is_bracketed = text.get(word.start - 1) == '(' and text.get(word.end) == ')'
    start = if is_bracketed { word.start - 1 } else { word.start }

    // A bracket that closes nothing is the letter's own, as in "a) and c)".
    is_outermost = depth == if is_bracketed { 1 } else { 0 }
    end = if is_outermost {
      text.bytes.skip(word.end, ")")
    } else if is_bracketed {
      word.end + 1
    } else {
      word.end
    }

    letters.push(Letter { place, word: at, start, end })
  }

  Lettered { text, words: found, letters }
}

fn is_article(text: Str, found: [Word], at: Int) -> Bool {
  if found[at].text != "a" or at + 1 == found.size { return false }

  before = gap_before(text, found, at)
  begins_sentence = at == 0 or before.bytes.any(byte => byte is '.' | '?' | '!' | ':' | '\n')
  (text[found[at].start] == 'a' or begins_sentence)
    and gap_before(text, found, at + 1) == " "
    and not is_among(found, at + 1, words_after_a_letter)
    and not is_among(found, at - 1, words_for_choice)
    and not (at + 2 == found.size and is_among(found, at + 1, "correct incorrect true false wrong"))
}

// As in "25 °C" or "2 A".
fn is_unit(text: Str, found: [Word], at: Int) -> Bool {
  before = gap_before(text, found, at)
  before.contains("°") or (before == " " and at > 0 and found[at - 1].text.to_u64() is not none)
}

// Whether it has letters and only linking words besides, as "A and B, but not C" does.
pub fn Lettered.is_bare(self) -> Bool {
  not @letters.is_empty()
    and @words.count(word => word.is_among(linking_words)) + @letters.size == @words.size
}

// Whether it has no words but letters and "and", as "A, B and D" has.
pub fn Lettered.is_list(self) -> Bool {
  not @words.is_empty() and @letters.size + @words.count(word => word.text == "and") == @words.size
}

pub fn Lettered.follows_word_for_choice(self, letter: Letter) -> Bool {
  is_among(@words, letter.word - 1, words_for_choice)
}

// What's between this letter and the one before it, without spaces, commas or periods around it.
fn Lettered.link_before(self, at: Int) -> Text {
  @text[@letters[at - 1].end..@letters[at].start].trim_chars(link_padding).lower_ascii()
}

const link_padding = ascii_set(" ,.")

// Whether this letter and the one before it stand for those between them too.
fn Lettered.ends_range(self, at: Int) -> Bool {
  (first, last) = (@letters[at - 1], @letters[at])
  between = @text[first.end..last.start]
  words.is_dash(@link_before(at))
    or between.contains("..")
    or between.contains("…")
    or is_among(@words, first.word + 1, "to through thru until")
    or is_among(@words, first.word - 1, "between")
}

// Whether it has a range with only one end, such as "B and up" or "after choice B".
pub fn Lettered.has_open_range(self) -> Bool {
  @letters.any(letter => {
    first = if @follows_word_for_choice(letter) { letter.word - 1 } else { letter.word }
    is_among(@words, first - 1, "after before")
      or is_among(@words, letter.word + 1, "onward onwards")
      or is_among(@words, letter.word + 1, "and") and is_among(@words, letter.word + 2, "up")
  })
}

// Every choice that the text could mean, including those inside a range such as "A through C".
pub fn Lettered.possible_places(self) -> List<Place> {
  var places = @letters.map(letter => letter.place)
  for at in 1..@letters.size {
    if @ends_range(at) {
      (from, to) = (@letters[at - 1].place, @letters[at].place)
      for place in min(from, to)..max(from, to) { places.push(place) }
    }
  }

  for word in @words {
    typed = @text[word.start..word.end].bytes
    if is_run_of_letters(typed) {
      places.append(typed.map(byte => Place(Int(byte) - Int('A'))))
    }
  }

  // Beside another letter, the "A" of "A causes B" may not be an article after all.
  if not places.is_empty() and @words.any(word => word.text == "a") { places.push(0) }
  places
}

// "AC" may be short for "A and C".
fn is_run_of_letters(word: [u8]) -> Bool {
  word.size > 1 and word.is_sorted() and word.all(byte => byte is 'A'..='F')
}

const plain_marks = " ,.;:!?()&*\"“”—…"

// Whether no letter is part of a symbol or an abbreviation, as in "B₁₂", "A+" and "A.C.".
fn Lettered.has_letters_apart(self) -> Bool {
  for at in 1..@letters.size {
    if @text[@letters[at - 1].end..@letters[at].start] is "" | "." | ". " { return false }
  }

  @letters.all(letter => {
    before = @text[(@words.get(letter.word - 1)?.end else 0)..letter.start].char_list().last()
    after = @text[letter.end..].chars.first()
    [before, after].all(mark => plain_marks.chars.has(mark else ' '))
  })
}

// Whether each letter that comes after a word for a choice is a name, as in "choice B is right",
// and doesn't begin something else, as in "the response B cells make".
fn Lettered.has_only_names(self) -> Bool {
  var noun = 0
  for letter in @letters {
    if @follows_word_for_choice(letter) {
      noun = letter.word - 1
      if not @text[@words[noun].end..letter.start].trim_chars(name_openers).is_empty() {
        return false
      }

      // Science has many kinds of response.
      is_qualified = noun > 0 and not is_among(@words, noun - 1, words_before_a_name)
      if is_among(@words, noun, "response responses") and is_qualified { return false }
    }

    if not @ends_name(letter) and not @is_plain_name(noun, letter) { return false }
  }

  true
}

const name_openers = ascii_set(" (\"")
const words_before_a_name = "as in like than from with and or nor but not only both either neither"

// Whether the letter can't belong to the word after it.
fn Lettered.ends_name(self, letter: Letter) -> Bool {
  next = @words.get(letter.word + 1) else return true
  gap = @text[letter.end..next.start]
  next.is_among(words_after_a_letter)
    or next.text.size == 1 and next.text[0].is_letter()
    or gap.chars.any(char => char is ',' | ';' | ':' | ')' | '!' | '?' | '—')
    or gap.has('.') and @text[next.start] is 'A'..='Z'
}

// Whether it's like "choice B explains it" or "answers A and C agree", and not "the choice B cells
// make", "choices B cells make" or "answer a question". `noun` is the index of "choice".
fn Lettered.is_plain_name(self, noun: Int, letter: Letter) -> Bool {
  next = @words[letter.word + 1]
  is_list = letter.word > noun + 1
  (is_among(@words, noun, "choice answer option")
      or is_list and is_among(@words, noun, "choices answers options"))
    and not [noun - 2, noun - 1].any(at => is_among(@words, at, determiners))
    and @text[letter.start] != 'a'
    and not @text[letter.end..next.start].has('.')
    and @text[next.start] is not 'A'..='Z'
}

const determiners = "the a an each every any this that one its their no"

// Reads every letter as the name of a choice. Returns none unless the wording says that they are,
// and would mean the same with other letters. Each list that could be an order is taken for one.
pub fn Lettered.as_mentions(self) -> Choice? {
  first = try @letters.first()
  is_bare = @is_bare() and @letters.size > 1
  if @words.any(word => is_run_of_letters(@text[word.start..word.end].bytes)) { return none }
  if not is_bare and not @follows_word_for_choice(first) or @has_open_range() { return none }
  if not @has_letters_apart() or not @is_bare() and not @has_only_names() { return none }

  var mentions: List<Mention> = [Mention { places: [first.place], conjunction: "", following: "" }]
  for at in 1..@letters.size {
    if @ends_range(at) { return none }

    letter = @letters[at]
    link = @link_before(at)
    edit last = mentions[mentions.size - 1]
    if link is "" | "and" | "or" | "nor" | "&" {
      if not last.conjunction.is_empty() and link != last.conjunction { return none }
      last.conjunction = link
      last.places.push(letter.place)
    } else if is_contrast(link) and (is_bare or @follows_word_for_choice(letter)) {
      last.following = @text[@letters[at - 1].end..letter.start]
      mentions.push(Mention { places: [letter.place], conjunction: "", following: "" })
    } else {
      return none
    }
  }

  mentions[mentions.size - 1].following = @text[@letters[@letters.size - 1].end..]

  // A word such as "both" makes a list a pair, in no order.
  opening = @text[..first.start]
  is_pair = words.split(if is_bare { @text } else { opening })
    .any(word => word.is_among("both either neither"))
  for edit mention in mentions { mention.is_ordered = not is_pair }
  Choice { opening, mentions }
}

fn is_contrast(link: Str) -> Bool {
  words.split(link).any(word => word.is_among("but not except"))
}
