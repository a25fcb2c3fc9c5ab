// The words in which choices talk about each other, and the numbers that are spelled out.
import ./words { Word, is_among }

pub const words_for_choice = "choice choices answer answers option options response responses"

// The words that a choice can use to talk about other choices, without saying anything about
// science.
pub const linking_words = "and or nor but not except both either neither only alone together all "
  + "none any each of the these those them above below preceding foregoing following other others "
  + "listed given is are be would correct incorrect true false right wrong apply aforementioned "
  + words_for_choice

// The article "a" is never followed by one of these.
pub const words_after_a_letter =
  "and or nor but except only alone is are was has with without plus "
    + "because if then to through thru until above applies does too also onward onwards"

// What a choice may call several others, and how many of them it may mean.
pub const groups =
  "above these those them preceding foregoing following below others aforementioned statements "
    + words_for_choice

pub const quantifiers = "all none any each every both neither either everything nothing"

// How it may single some out, by their order or by where they are on the page.
pub const positions = "first second third fourth fifth last previous preceding next former latter"
pub const edges = "top bottom middle"

// After one of these, "above" or "below" means other choices, as in "the two above".
pub const words_before_above = "the as one ones two three listed " + words_for_choice

// These go with a count, as in "at least two".
pub const count_qualifiers = "more than at least only exactly"

// Whether the words after this one are like "of the above" or "of these".
pub fn is_of_group(found: [Word], at: Int) -> Bool {
  var next = at + 1
  while is_among(found, next, "one of the") { next += 1 }
  is_among(found, next, groups)
}

const number_words: List<Text> = [
  "one", "two", "three", "four", "five", "six", "seven", "eight", "nine", "ten",
]

// Each use of a spelled number stops where larger ones get rare. The limits can't be made alike,
// since that would change how some banks are read or shuffled, and so what an old seed gives.
pub table NumberUse | largest: Int {
  questions         | 10  // "the next ten questions"
  choice_number     | 8   // "choice eight"
  choice_count      | 5   // "all five metals"
}

pub fn spelled_number(word: Word, purpose: NumberUse) -> Int? {
  1 + try number_words[..purpose.largest].find(word.text)
}

// Whether it's a word such as "one" or "three" that could count choices.
pub fn is_count(word: Word) -> Bool { spelled_number(word, :choice_count) is not none }

pub fn is_plural_count(word: Word) -> Bool { spelled_number(word, :choice_count) is some(2..) }
