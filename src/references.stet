// Works out what a question's choices say about each other, and so how far each may be moved.
//
// A wrong guess must only cost some shuffling. So letters are rewritten only when they surely name
// choices, and otherwise the choices that they might name stay where they are.
import ./choice_order { Order, is_rearranged }
import ./elements
import ./letters { Lettered }
import ./positional
import ./question { Choice, Choices, Freedom, Mention, Place }
import ./vocabulary {
  count_qualifiers, groups, is_count, is_of_group, is_plural_count, linking_words, positions,
  quantifiers, words_before_above, words_for_choice,
}
import ./words { Word, has_any, is_among }

pub data TypedChoice { text: Text, is_correct: Bool = false }

// Letters in a question about one of these are likely to be its subject.
const lettered_subjects = "vitamin vitamins blood hepatitis influenza base bases nucleotide "
  + "nucleotides allele alleles letter letters lettered labeled labelled marked diagram figure graph "
  + "drawing picture map"

// `context` is the stem, along with any passage.
pub fn choices(typed: [TypedChoice], context: Str) -> Choices {
  require typed.size <= 26
  claim result.size == typed.size
  claim every place, choice in result { choice.is_correct == typed[place].is_correct }
  claim is_none_held(result)

  texts = typed.map(choice => letters.find(choice.text))
  around = letters.find(context)
  var found = sure_mentions(texts, around) else pinned_by_letters(texts, around)

  reaches = List.filled_by(texts.size, place => reach_of(texts, place))
  keeps_order = reaches.has(:particular)
    or typed.all(
      choice => choice.text.lower_ascii().trim_suffix(".") is "true" | "false" | "yes" | "no"
    )
  for place, edit choice in found {
    choice.is_correct = typed[place].is_correct
    if reaches[place] is :sweeping {
      choice.freedom = :fence
    } else if keeps_order and choice.freedom is :free {
      choice.freedom = :pinned
    }
  }

  found
}

// Returns none if any letter in the question might mean something other than a choice.
fn sure_mentions(texts: [Lettered], context: Lettered) -> List<Choice>? {
  claim if result is some(found) {
    found.size == texts.size and every place, choice in found {
      choice.freedom is :fence or choice.opening == texts[place].text
    }
  }

  if context.words.any(word => word.is_among(lettered_subjects)) { return none }
  if context.letters.any(letter => letter.place < texts.size) { return none }
  if elements.may_be_named(texts) { return none }

  has_letters = texts.map(text => {
    text.is_bare() or text.possible_places().any(place => place < texts.size)
  })

  var found = List<Choice>()
  for place, text in texts {
    if not has_letters[place] {
      found.push(Choice { opening: text.text })
      continue
    }

    // This also rules out a choice that names itself, as "A and C" does when it's choice A.
    if text.letters.any(letter => has_letters.get(letter.place) != false) { return none }

    // It's a fence so that it stays below the choices that it names.
    found.push(Choice { ..try text.as_mentions(), freedom: :fence })
  }

  has_order = found.any(choice => choice.mentions.any(mention => shows_order(mention)))
  for edit choice in found {
    for edit mention in choice.mentions { mention.is_ordered = mention.is_ordered and has_order }
    choice = choice.with_letters_sorted()
  }

  found
}

// If one of a question's lists is plainly an order, so is an "A, B, C" beside it.
fn shows_order(mention: Mention) -> Bool {
  following = mention.following.lower_ascii()
  is_said = following.contains("respectively") or following.contains("in that order")
  mention.is_ordered and (is_said or not mention.places.is_sorted())
}

// The choices that some letter might name.
fn possibly_named(texts: [Lettered], context: Lettered) -> List<Place> {
  named = texts.flat_map(text => text.possible_places()) + named_by_context(context)
  named.filter(place => place < texts.size)
}

// The letters of a stem or a passage that has words such as "choice B".
pub fn named_by_context(context: Lettered) -> List<Place> {
  names_choice = context.letters.any(letter => context.follows_word_for_choice(letter))
  if names_choice { context.possible_places() } else { [] }
}

fn pinned_by_letters(texts: [Lettered], context: Lettered) -> List<Choice> {
  claim result.size == texts.size
  claim every place, choice in result { choice.opening == texts[place].text }

  named = possibly_named(texts, context)
  List.filled_by(texts.size, place => {
    is_pinned =
      named.has(Place(place)) or texts[place].possible_places().any(other => other < texts.size)
    Choice { opening: texts[place].text, freedom: if is_pinned { :pinned } else { :free } }
  })
}

// How a choice refers to others that it doesn't name by their letters.
pub type Reach =
  | nothing
  | sweeping    // "All of the above" means the same however those above are arranged.
  | particular  // "The first two answers" doesn't, and nor does "B onward".

pub fn reach_of(texts: [Lettered], place: Int) -> Reach {
  if texts[place].has_open_range() or positional.names_others(texts, place) { return :particular }
  reach(texts[place].words, place)
}

fn reach(found: [Word], place: Int) -> Reach {
  claim if opens_with_none_of(found) { result is not :nothing }

  is_plain = found.all(word => {
    word.is_among(linking_words)
      or is_count(word)
      or word.text == "some"
      or word.is_among(count_qualifiers)
      or word.is_among(positions)
  })

  if has_any(found, positions) and (is_plain or has_any(found, words_for_choice)) {
    return :particular
  }

  // Unless just two are above it, "both of the above" means the nearest two.
  if place > 2 and has_any(found, "above preceding") and has_any(found, "both neither either") {
    return :particular
  }

  if is_plain and (has_any(found, groups) or has_any(found, "all none both neither either")) {
    return :sweeping
  }

  for at, word in found {
    if word.is_among(quantifiers) and is_of_group(found, at) { return :sweeping }
  }

  if opens_with_none_of(found) or sweeps_by_name(found) { return :sweeping }

  for at, word in found {
    if word.is_among("above below") and points_at_choices(found, at) { return :particular }
  }

  :nothing
}

// Whether it's like "all the metals above" or "all three metals", and not "all life above the sea".
fn sweeps_by_name(found: [Word]) -> Bool {
  first = found.find_where(word => word.is_among(quantifiers)) else return false
  rest = found[first + 1..]
  for at, word in rest {
    has_object = is_among(rest, at + 1, "the a an") or rest.get(at + 1)?.text.to_u64() is not none
    if word.is_among("above listed mentioned") and not has_object { return true }
  }

  rest.first_where(word => not word.is_among("one of the")) is some(word) and is_plural_count(word)
}

// Tells "same as above" from "above the water table" and "100 °C or above".
fn points_at_choices(found: [Word], at: Int) -> Bool {
  is_among(found, at - 1, words_before_above) or is_among(found, at + 1, words_for_choice)
}

pub fn is_none_of_the_above(text: Str) -> Bool {
  // This is only for speed.
  if not text.lower_ascii().contains("none") { return false }

  found = words.split(text)
  if not opens_with_none_of(found) { return false }
  has_any(found, "above")
    or found.all(word => word.is_among(linking_words)) and not has_any(found, "following below")
}

fn opens_with_none_of(found: [Word]) -> Bool {
  found.first() is some(word)
    and word.text == "none"
    and (is_of_group(found, 0) or found[found.size - 1].text == "above")
}

// Whether each "none of the above" has only others like it below it.
pub spec fn has_none_last(choices: [Choice]) -> Bool {
  every at, choice in choices {
    if is_none_of_the_above(choice.opening) {
      every below in at..choices.size { is_none_of_the_above(choices[below].opening) }
    }
  }
}

// Whether no shuffle may move a "none of the above".
pub spec fn is_none_held(choices: [Choice]) -> Bool {
  every choice in choices {
    if is_none_of_the_above(choice.opening) { choice.freedom is not :free }
  }
}

// So a "none of the above" that's last in the bank is last on every version.
pub proof fn none_stays_last(before: Choices, after: Choices, order: Order) {
  require has_none_last(before), is_none_held(before)
  require choice_order.respects(order, before), is_rearranged(before, after, order)
  claim has_none_last(after)
}

pub fn is_none_last(choices: [Choice]) -> Bool {
  claim result == has_none_last(choices)

  first = choices.find_where(choice => is_none_of_the_above(choice.opening)) else return true
  choices[first..].all(choice => is_none_of_the_above(choice.opening))
}

// Returns the place of a "none of the above" that ought to be last, and isn't.
pub fn misplaced_none(choices: Choices) -> Place? {
  claim if result is some(place) {
    place + 1 < choices.size and is_none_of_the_above(choices[place].opening)
  }

  // None is overlooked.
  claim if result is none and choices.any(choice => is_none_of_the_above(choice.opening)) {
    is_none_of_the_above(choices[choices.size - 1].opening)
  }

  place = try choices.find_last_where(choice => is_none_of_the_above(choice.opening))
  if place + 1 < choices.size { place } else { none }
}

// Whether the order puts the choice at `place` last, and leaves the others in their order.
spec fn moves_to_end(order: Order, place: Int) -> Bool {
  every to, from in order.sources {
    from == if to + 1 == order.sources.size { place } else if to < place { to } else { to + 1 }
  }
}

// Returns none if the move would change the letter of a choice that has to keep it.
pub fn moved_to_end(choices: Choices, place: Place, context: Str) -> Choices? {
  require place < choices.size

  // It ends up last, and each choice keeps its words and its star, and names the same choices.
  claim if result is some(moved) {
    any order: Order {
      moves_to_end(order, place) and is_rearranged(choices, moved, order)
    }
  }

  // A choice that's pinned keeps its letter.
  claim if result is some(moved) {
    every at, choice in choices {
      if choice.freedom is :pinned { moved[at].opening == choice.opening }
    }
  }

  // An opening has none of the letters that get rewritten.
  openings = choices.map(choice => letters.find(choice.opening))
  if possibly_named(openings, letters.find(context)).any(named => named >= place) { return none }
  if choices[place..].any(choice => choice.freedom is :pinned) { return none }

  // An order that has this choice in it could become alphabetical, and pass for a plain list.
  mentions = choices.flat_map(choice => choice.mentions)
  if mentions.any(mention => mention.is_ordered and mention.places.has(place)) { return none }

  var order = Order.unchanged(choices.size)
  for next in place + 1..choices.size { order.swap(next - 1, next) }
  choice_order.rearranged(choices, order)
}
