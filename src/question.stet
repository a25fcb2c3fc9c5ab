// What a bank holds once it has been read, with nothing left of how it was typed.
import ./passage { Passage }

// A choice's position in its question. There's one for each letter, and A is 0.
pub type Place = Int where 0 <= it < 26

pub fn letter(place: Place) -> Char { Char(u8(Int('A') + place)) }

// The places of a question that has this many choices.
pub fn first_places(size: Int) -> List<Place> {
  require 0 <= size <= 26

  List.filled_by(size, at => Place(at))
}

// Other choices that a choice names, such as the "A and C" of "Both A and C are true".
pub data Mention {
  places: List<Place>,
  conjunction: Text,         // It's empty if there are only commas.
  following: Text,           // The words up to the next mention, or to the end of the choice.
  is_ordered: Bool = false,  // The order of `places` is part of what it says, as in "B, C, A".
}

// How far a shuffle may move a choice.
pub type Freedom =
  | free
  | pinned  // It keeps its letter.
  | fence   // It keeps its letter, and the choices above it stay above it.

pub data Choice {
  opening: Text,  // The words before the first mention, which for most choices is all of them.
  mentions: List<Mention> = [],
  is_correct: Bool = false,
  freedom: Freedom = :free,
}

pub type Choices = List<Choice>
  where it.size <= 26,
    every choice in it {
      every mention in choice.mentions {
        every place in mention.places { place < it.size }
      }
    }

pub data Question {
  number: Int = 0,  // This is its number in the clean copy, once the whole bank has been read.
  stem: Text,       // This has a line for each paragraph, list item and table row.
  choices: Choices,
  notes: List<Text> = [],  // These are the teacher's own, and never go on a test.
}

// What a shuffle moves as one: a passage with its questions, or a question by itself.
pub data Group { topic: Text, passage: Passage?, questions: List<Question> }

pub fn total(groups: [Group]) -> Int { groups.sum(group => Int(group.questions.size)) }

pub spec fn count_in(groups: [Group], topic: Text) -> Int {
  groups.sum(group => if group.topic == topic { Int(group.questions.size) } else { 0 })
}

// How many times the question with this number in the clean copy is there.
pub spec fn uses(groups: [Group], number: Int) -> Int {
  groups.sum(group => uses_in(group, number))
}

pub spec fn uses_in(group: Group, number: Int) -> Int {
  group.questions.count(asked => asked.number == number)
}

// How many times this passage would be printed.
pub spec fn copies(groups: [Group], shared_text: Passage) -> Int {
  groups.sum(group => copies_in(group, shared_text))
}

pub spec fn copies_in(group: Group, shared_text: Passage) -> Int {
  if group.passage == shared_text { 1 } else { 0 }
}

pub spec fn has_no_repeats(groups: [Group]) -> Bool {
  every number: Int { uses(groups, number) <= 1 }
}

// Any list that isn't an order is alphabetical, since "Both D and A" would look like a misprint.
fn Mention.printed_places(self) -> List<Place> {
  claim is_permutation(result, @places)
  claim if @is_ordered { result == @places }

  if @is_ordered { @places } else { @places.sorted() }
}

pub fn Mention.letters(self) -> Text {
  names = @printed_places().map(place => "{letter(place)}")
  if @conjunction.is_empty() or names.size < 2 { return names.join(", ") }

  comma = if names.size > 2 { "," } else { "" }
  "{names[..names.size - 1].join(", ")}{comma} {@conjunction} {names[names.size - 1]}"
}

pub fn Choice.wording(self) -> Text {
  @opening + @mentions.map(mention => mention.letters() + mention.following).join("")
}

// Its wording with the choices that it names in place of their letters, so no shuffle changes it.
pub fn Choice.meaning(self, all: Choices) -> Text {
  spelled = @mentions.map(mention => {
    var named = mention.places.map(place => all[place].opening)
    if not mention.is_ordered { named.sort() }
    "{named} {mention.conjunction}{mention.following}"
  })

  @opening + spelled.join("")
}

// It prints the same, and is as its printed wording would be read back.
pub fn Choice.with_letters_sorted(self) -> Choice {
  claim result == Choice { ..self, mentions: result.mentions }
  claim result.mentions.size == @mentions.size and every at, mention in result.mentions {
    is_permutation(mention.places, @mentions[at].places)
      and mention == Mention { ..@mentions[at], places: mention.places }
      and if mention.is_ordered { mention.places == @mentions[at].places }
  }

  mentions = @mentions.map(mention => Mention { ..mention, places: mention.printed_places() })
  Choice { ..self, mentions }
}

// The places that an answer key gives.
pub fn answers(choices: Choices) -> List<Place> {
  claim every place in 0..choices.size { result.has(place) == choices[place].is_correct }
  claim every place in result { place < choices.size }

  var places = List<Place>()
  for place, choice in choices {
    if choice.is_correct { places.push(place) }
  }

  places
}

test "a mention's letters are written in order" {
  expect Mention { places: [3, 0], conjunction: "and", following: "" }.letters() == "A and D"
  expect Mention { places: [2, 0, 1], conjunction: "or", following: "" }.letters() == "A, B, or C"
  expect Mention { places: [1, 0], conjunction: "", following: "" }.letters() == "A, B"
  expect Mention { places: [25], conjunction: "", following: "" }.letters() == "Z"
}
