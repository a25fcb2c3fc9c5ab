// Helpers that several modules' tests share.
import random
import ./bank { Bank, Source }
import ./clean_copy
import ./decoding
import ./question { Choices, Question }
import ./references { TypedChoice }
import ./versions { Dealer }

// The files are named file1, file2 and so on, and so are their first topics.
pub fn bank_of(files: [Text]) -> Bank {
  bank.read(List.filled_by(files.size, at => Source {
    name: "file{at + 1}",
    topic: "file{at + 1}",
    decoded: decoding.decode(files[at]) else panic("a sample is text"),
  }))
}

// Reads a file, and checks that its clean copy reads back as the same bank.
pub fn read_checked(typed: Str) -> Bank {
  found = bank_of([typed])
  again = bank_of([clean_copy.write(found)])
  expect again.groups == found.groups and again.comments == found.comments and again.flawed == 0
  found
}

pub fn stems(found: Bank) -> List<Text> {
  found.groups.flat_map(group => group.questions.map(question => question.stem))
}

// Each passage as the clean copy words it, with the number of questions that it has.
pub fn passages(found: Bank) -> List<(Text, Int)> {
  found.groups.filter_map(group => {
    (first, size) = (group.questions[0].number, Int(group.questions.size))
    ((try group.passage).for_questions(first, first + size - 1), size)
  })
}

// `texts` has a bar between its choices.
pub fn read_choices(texts: Str, stem: Str = "Which?") -> Choices {
  references.choices(texts.split('|').map(text => TypedChoice { text }), stem)
}

// The choices of a dozen versions. `typed` has a bar between its choices.
pub fn dealt(typed: Str) -> List<List<Text>> {
  var file = "1. Which?\n*"
  for place, wording in typed.split('|').list() {
    file.add("{question.letter(place)}. {wording}\n")
  }

  found = read_checked(file)
  var rng = random.new(1), dealer = Dealer()
  List.filled_by(12, _ => {
    asked = dealer.deal(found.groups, edit rng).groups[0].questions[0]
    asked.choices.map(choice => choice.wording())
  })
}

// Whether a dozen versions all have the choices just as they're typed.
pub fn is_never_changed(typed: Str) -> Bool {
  dealt(typed).all(printed => printed.join("|") == typed)
}

// The choices as they're printed, with a star before each answer.
pub fn starred(asked: Question) -> List<Text> {
  asked.choices.map(choice => (if choice.is_correct { "*" } else { "" }) + choice.wording())
}

// The same, for a bank's first question.
pub fn listed(found: Bank) -> List<Text> { starred(found.groups[0].questions[0]) }

// What a choice says, with each letter replaced by the choice that it names.
pub fn spelled_out(wording: Str, all: [Text]) -> List<Text> {
  wording.replace(",", "").words().map(word => {
    if word.size == 1 { copy all[word[0] - 'A'] } else { "{word}" }
  })
}

pub const biology: Str = embed "../examples/biology.txt"
pub const chemistry: Str = embed "../examples/chemistry.txt"

// A choice that's long enough to have been wrapped.
pub const gases = "a mixture of nitrogen, argon and other noble gases"

pub const two_choices = "\n*a. tin\nb. iron\n"
