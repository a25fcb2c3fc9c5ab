// Knows a "none of the above", and puts it last.
import ./choice_order { Order, is_rearranged }
import ./letters
import ./question { Choice, Choices, Place }
import ./references
import ./vocabulary { is_of_group, linking_words }
import ./words { Word, has_any }

pub fn is_none_of_the_above(text: Str) -> Bool {
  // This is only for speed.
  if not text.lower_ascii().contains("none") { return false }

  found = words.split(text)
  if not opens_with_none_of(found) { return false }
  has_any(found, "above")
    or found.all(word => word.is_among(linking_words)) and not has_any(found, "following below")
}

pub fn opens_with_none_of(found: [Word]) -> Bool {
  found.first() is some(word)
    and word.text == "none"
    and (is_of_group(found, 0) or found[found.size - 1].text == "above")
}

// Whether each "none of the above" has only others like it below it.
pub spec fn has_none_last(choices: [Choice]) -> Bool {
  every at, choice in choices {
    if is_none_of_the_above(choice.opening) {
      every below in at..choices.size { is_none_of_the_above(choices[below].opening) }
    }
  }
}

// Whether no shuffle may move a "none of the above".
pub spec fn is_none_held(choices: [Choice]) -> Bool {
  every choice in choices {
    if is_none_of_the_above(choice.opening) { choice.freedom is not :free }
  }
}

// So a "none of the above" that's last in the bank is last on every version.
pub proof fn none_stays_last(before: Choices, after: Choices, order: Order) {
  require has_none_last(before), is_none_held(before)
  require choice_order.respects(order, before), is_rearranged(before, after, order)
  claim has_none_last(after)
}

pub fn is_none_last(choices: [Choice]) -> Bool {
  claim result == has_none_last(choices)

  first = choices.find_where(choice => is_none_of_the_above(choice.opening)) else return true
  choices[first..].all(choice => is_none_of_the_above(choice.opening))
}

// Returns the place of a "none of the above" that ought to be last, and isn't.
pub fn misplaced_none(choices: Choices) -> Place? {
  claim if result is some(place) {
    place + 1 < choices.size and is_none_of_the_above(choices[place].opening)
  }

  // None is overlooked.
  claim if result is none and choices.any(choice => is_none_of_the_above(choice.opening)) {
    is_none_of_the_above(choices[choices.size - 1].opening)
  }

  place = try choices.find_last_where(choice => is_none_of_the_above(choice.opening))
  if place + 1 < choices.size { place } else { none }
}

// Whether the order puts the choice at `place` last, and leaves the others in their order.
spec fn moves_to_end(order: Order, place: Int) -> Bool {
  every to, from in order.sources {
    from == if to + 1 == order.sources.size { place } else if to < place { to } else { to + 1 }
  }
}

// Returns none if the move would change the letter of a choice that has to keep it.
pub fn moved_to_end(choices: Choices, place: Place, context: Str) -> Choices? {
  require place < choices.size

  // It ends up last, and each choice keeps its words and its star, and names the same choices.
  claim if result is some(moved) {
    any order: Order {
      moves_to_end(order, place) and is_rearranged(choices, moved, order)
    }
  }

  // A choice that's pinned keeps its letter.
  claim if result is some(moved) {
    every at, choice in choices {
      if choice.freedom is :pinned { moved[at].opening == choice.opening }
    }
  }

  // An opening has none of the letters that get rewritten.
  openings = choices.map(choice => letters.find(choice.opening))
  if references.possibly_named(openings, letters.find(context)).any(named => named >= place) {
    return none
  }

  if choices[place..].any(choice => choice.freedom is :pinned) { return none }

  // An order that has this choice in it could become alphabetical, and pass for a plain list.
  mentions = choices.flat_map(choice => choice.mentions)
  if mentions.any(mention => mention.is_ordered and mention.places.has(place)) { return none }

  var order = Order.unchanged(choices.size)
  for next in place + 1..choices.size { order.swap(next - 1, next) }
  choice_order.rearranged(choices, order)
}
