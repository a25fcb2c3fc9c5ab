// Makes a question from its lines, or says why it isn't fit for a test.
import ./choice_lines { Tail }
import ./conventions { Conventions }
import ./elements
import ./letters
import ./lines { Line, Numbered }
import ./none_above
import ./passage { worded_phrases }
import ./pointing
import ./prose
import ./question { Choices, Place, Question }
import ./references { TypedChoice }
import ./stars { Marks, Starred }
import ./words

// `was_allowed` says that an older program put such questions on tests, so that one in an earlier
// test's bank.txt isn't damage. The last flaw is a passage's, and so that of all its questions.
pub table Flaw    | was_allowed: Bool | message: Str {
  no_stem         | false             | "it has no words"
  no_choices      | false             | "it doesn't have two or more lettered choices"
  out_of_sequence | false             | "its choices skip or repeat a letter"
  empty_choice    | false             | "one of its choices is empty"
  tangled         | false             | "its choices are in columns, and it isn't clear which a wrapped line belongs to"
  unclear_star    | false             | "a star is as near to one choice as to the next"
  no_answer       | false             | "no answer is marked"
  all_starred     | false             | "every choice is marked as the answer"
  unknown_answer  | false             | "its answer line doesn't name one of its choices"
  answers_differ  | false             | "it's given two different answers"
  none_is_stuck   | false             | "\"none of the above\" isn't last, and moving it would change letters that are mentioned"
  two_nones       | true              | "it has \"none of the above\" twice, and only one can be last"
  cites_question  | true              | "it refers to another question, which a shuffle would move"
  lost_passage    | true              | "it refers to something above it, but has no passage"
  shown_answer    | false             | "it has an answer in it, as if a question had lost its number"
}

// `doubts` are the guesses that the teacher should look over.
pub data Draft { question: Question, doubts: List<Text> }

// `typed` begins with the line that has `prefix`. `passage` is empty if the question has none.
pub fn read(
  prefix: Numbered,
  typed: [Line],
  tail: Tail,
  passage: Str,
  conventions: Conventions,
) -> Draft {
  claim if succeeds { none_above.has_none_last(result.question.choices) }
  claim if succeeds { none_above.is_none_held(result.question.choices) }

  // A key is never blank.
  claim if succeeds { result.question.choices.any(choice => choice.is_correct) }

  starred = checked_choices(tail)
  marks = Marks(starred, has_answer_line: not tail.answers.is_empty(), conventions)
  stem = checked_stem(prefix, typed[..tail.start], passage, marks)
  marked = marked_choices(starred, marks, tail.answers)

  var doubts = tail.doubts + marking_doubts(marked, marks, tail.answers)
  choices = settled_choices(marked, context: "{passage}\n{stem}", edit doubts)
  if marked.count(choice => choice.is_correct) > 1
      and not stem.lower_ascii().contains("that apply") {
    doubts.push("it has more than one answer, and its key gives them all")
  }

  Draft { question: Question { stem, choices, notes: tail.notes }, doubts }
}

fn checked_stem(prefix: Numbered, typed: [Line], passage: Str, marks: Marks) -> Text {
  // An answer above the choices would be printed on the test.
  if stars.shows_answer(typed, marks.counts_touching) { fail Flaw.out_of_sequence }

  stem = stem_of(prefix, typed)
  if stem.is_empty() { fail Flaw.no_stem }
  if cites_question(stem) { fail Flaw.cites_question }
  if passage.is_empty() and pointing.needs_passage(stem) { fail Flaw.lost_passage }
  stem
}

// Each choice's words, and whether a star or an answer line makes it right.
fn marked_choices(starred: [Starred], marks: Marks, answer_lines: [Text]) -> List<TypedChoice> {
  claim if succeeds { result.any(choice => choice.is_correct) }

  worded = starred.map(choice => TypedChoice {
    text: choice.wording(marks.counts_touching),
    is_correct: choice.is_marked(marks.counts_touching),
  })

  marked = with_answers(worded, answer_lines)
  if marked.any(choice => choice.text.is_empty()) { fail Flaw.empty_choice }
  if marked.any(choice => cites_question(choice.text)) { fail Flaw.cites_question }
  marked
}

// Reads what the choices say of each other, with any "none of the above" last.
fn settled_choices(marked: [TypedChoice], context: Str, edit doubts: List<Text>) -> Choices {
  claim if succeeds {
    none_above.has_none_last(result) and none_above.is_none_held(result)
  }

  claim if succeeds and marked.any(choice => choice.is_correct) {
    result.any(choice => choice.is_correct)
  }

  var choices = references.choices(marked, context)
  if none_above.misplaced_none(choices) is some(place) {
    moved = none_above.moved_to_end(choices, place, context) else fail Flaw.none_is_stuck
    choices = as_read_back(moved, context)
    doubts.push("\"none of the above\" is moved to the end")
  }

  if not none_above.is_none_last(choices) { fail Flaw.two_nones }
  choices
}

// Choices that were moved, as they'll be read from the clean copy. That matters if "C and D" has
// become "B and C" beside chemical symbols.
fn as_read_back(moved: Choices, context: Str) -> Choices {
  claim if none_above.is_none_held(moved) { none_above.is_none_held(result) }
  claim if moved.any(choice => choice.is_correct) { result.any(choice => choice.is_correct) }

  sorted = moved.map(choice => choice.with_letters_sorted())
  retyped =
    sorted.map(choice => TypedChoice { text: choice.wording(), is_correct: choice.is_correct })
  if elements.may_be_named(retyped.map(choice => letters.find(choice.text))) {
    references.choices(retyped, context)
  } else {
    sorted
  }
}

// Returns the choices in alphabetical order, which isn't the order typed if they're in columns.
fn checked_choices(tail: Tail) -> List<Starred> {
  choices = tail.choices.sorted_by(choice => choice.place)
  if choices.size < 2 { fail Flaw.no_choices }
  for at, choice in choices {
    if choice.place != at { fail Flaw.out_of_sequence }
  }

  if tail.is_tangled { fail Flaw.tangled }
  if tail.has_unclear_star { fail Flaw.unclear_star }
  choices
}

fn stem_of(prefix: Numbered, typed: [Line]) -> Text {
  var body = copy typed
  body[0].indent += typed[0].text.size - prefix.rest.size
  body[0].text = prefix.rest
  body[0].kind = :plain
  prose.unwrapped(body)
}

// If the stem names a run that begins with its own number or the next, as in "1. Use this for
// questions 2-3", returns the run's last number. `read` refuses any such question.
pub fn end_of_own_run(prefix: Numbered, typed: [Line]) -> Int? {
  // This is only for speed.
  if not typed.any(line => line.text.lower_ascii().contains("question")) { return none }

  stem = stem_of(prefix, typed[..choice_lines.start(typed) else typed.size])
  ends = worded_phrases(stem).filter_map(phrase => {
    match phrase.scope {
      :numbers(first, last) if prefix.number <= first <= prefix.number + 1 => last

      // "The next two questions" may or may not count this one, so the longer run is taken.
      :next(count) if cites_question(stem[phrase.start..phrase.end]) => prefix.number + count
      else => none
    }
  })

  ends.max()
}

// Whether it has words such as "question 4" or "the previous question".
fn cites_question(text: Str) -> Bool {
  found = words.split(text)
  for at, word in found {
    if word.text is "problem" | "item" and words.is_among(found, at - 1, "previous preceding") {
      return true
    }

    if not word.is_among("question questions") { continue }
    if word.text == "questions" and words.is_among(found, at - 2, "next") { return true }
    if words.is_among(found, at - 1, "previous preceding prior last") { return true }
    if words.is_among(found, at + 1, "above") { return true }
    if found.get(at + 1) is some(next)
        and next.text.to_u64() is not none
        and words.gap_before(text, found, at + 1) is " " | " #" {
      return true
    }
  }

  false
}

fn with_answers(take choices: List<TypedChoice>, answer_lines: [Text]) -> List<TypedChoice> {
  claim if succeeds { result.any(choice => choice.is_correct) }

  for value in answer_lines {
    named = named_places(value, choices) else fail Flaw.unknown_answer
    was_marked = choices.any(choice => choice.is_correct)
    for place, edit choice in choices {
      if was_marked and choice.is_correct != named.has(Place(place)) { fail Flaw.answers_differ }
      choice.is_correct = named.has(Place(place))
    }
  }

  if not choices.any(choice => choice.is_correct) { fail Flaw.no_answer }
  if choices.all(choice => choice.is_correct) { fail Flaw.all_starred }
  choices
}

fn marking_doubts(choices: [TypedChoice], marks: Marks, answer_lines: [Text]) -> List<Text> {
  var doubts = List<Text>()
  if marks.is_guess {
    doubts.push("the star at the end of a choice is taken to mark the answer")
  }

  for value in answer_lines {
    if find_wording(choices, value) is some(place) and not choices[place].is_correct {
      doubts.push(
        "the answer \"{value}\" is taken for a letter, though it's what choice {question.letter(place)} says"
      )
    }
  }

  with_stars = choices.filter(choice => stars.has_loose_star(choice.text))
  if with_stars.size == 1 or with_stars.size > 1 and with_stars.all(choice => choice.is_correct) {
    doubts.push("a star is read as part of a choice, and is printed on the tests")
  }

  if choices.any(
    choice => choice.text.lower_ascii().words().any(word => word is "answer:" | "ans:")
  ) {
    doubts.push(
      "what may be an answer line is read as part of a choice, and is printed on the tests"
    )
  }

  doubts
}

// An answer line may give letters, a choice's words, or a letter and then its words.
fn named_places(value: Str, choices: [TypedChoice]) -> List<Place>? {
  if lines.label(value) is some(label) and find_wording(choices, label.rest) == label.place {
    return [label.place]
  }

  found = letters.find(value)

  // "A-B-D" is a list, and not two ranges.
  is_chain = found.letters.size > 2 and value.count("-") + 1 == found.letters.size
  places = if is_chain {
    found.letters.map(letter => letter.place)
  } else {
    found.possible_places()
  }

  is_only_letters =
    found.is_list() and places.size > 0 and places.all(place => place < choices.size)
  spelled = find_wording(choices, value)

  // "Answer: A and C" means the choice that says so, if there is one.
  if is_only_letters and (found.letters.size == 1 or spelled is none) { return places }
  [try spelled]
}

// Case can be all that tells two choices apart, as with "Tt" and "TT", so an exact match comes
// first.
fn find_wording(choices: [TypedChoice], value: Str) -> Int? {
  wanted = value.trim_suffix(".")
  exact = choices.find_where(choice => choice.text.trim_suffix(".") == wanted)
  alike = choices.filter(choice => choice.text.trim_suffix(".").equals_no_case_ascii(wanted))
  exact else if alike.size == 1 { choices.find(alike[0]) } else { none }
}
