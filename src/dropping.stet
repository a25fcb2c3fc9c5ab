// Drops wrong choices, for students who are entitled to fewer.
import random
import ./needs
import ./none_above { has_none_last, is_none_held }
import ./question { Choice, Choices, Group, Mention, Place, Question, count_in, uses, uses_in }

pub type Limit = Int where it >= 2, "must be at least 2"

// Whether `after` is the choices of `before` that are at `sources`, in their order.
spec fn is_selection(before: [Choice], after: [Choice], sources: [Place]) -> Bool {
  after.size == sources.size
    and (every to, from in sources {
      from < before.size and is_same_choice(before[from], after[to], sources)
    })
    and every to, from in sources {
      every earlier in 0..to { sources[earlier] < from }
    }
}

// Whether it has the same words and the same star, and names the same choices.
spec fn is_same_choice(before: Choice, after: Choice, sources: [Place]) -> Bool {
  after.opening == before.opening
    and after.is_correct == before.is_correct
    and after.freedom == before.freedom
    and after.mentions.size == before.mentions.size
    and every at, mention in after.mentions {
      is_same_mention(before.mentions[at], mention, sources)
    }
}

spec fn is_same_mention(before: Mention, after: Mention, sources: [Place]) -> Bool {
  after.conjunction == before.conjunction
    and after.following == before.following
    and after.is_ordered == before.is_ordered
    and after.places.size == before.places.size
    and every at, place in after.places { sources.get(place) == before.places[at] }
}

// Whether `after` is `before` with only wrong choices dropped, and not all of those.
spec fn is_same_question(before: Question, after: Question) -> Bool {
  after.number == before.number
    and after.stem == before.stem
    and (any sources: List<Place> {
      is_selection(before.choices, after.choices, sources)
        and every place, choice in before.choices {
          if choice.is_correct { sources.has(place) }
        }
    })
    and after.choices.any(choice => not choice.is_correct)
      == before.choices.any(choice => not choice.is_correct)
}

spec fn is_same_group(before: Group, after: Group) -> Bool {
  after.topic == before.topic
    and after.passage == before.passage
    and after.questions.size == before.questions.size
    and every at, asked in after.questions { is_same_question(before.questions[at], asked) }
}

pub fn from_groups(groups: [Group], limit: Limit, edit rng: random.Rng) -> List<Group> {
  claim result.size == groups.size
  claim every at, group in result { is_same_group(groups[at], group) }
  claim every number: Int { uses(result, number) == uses(groups, number) }
  claim every topic: Text { count_in(result, topic) == count_in(groups, topic) }

  groups.map(group => from_group(group, limit, edit rng))
}

fn from_group(group: Group, limit: Limit, edit rng: random.Rng) -> Group {
  claim is_same_group(group, result)
  claim every number: Int { uses_in(result, number) == uses_in(group, number) }

  passage = group.passage?.for_questions(1, 2) else ""
  questions = group.questions.map(asked => from_question(asked, passage, limit, edit rng))
  Group { ..group, questions }
}

// `passage` is empty if the question has none.
fn from_question(asked: Question, passage: Str, limit: Limit, edit rng: random.Rng) -> Question {
  claim is_same_question(asked, result)
  claim if asked.choices.size <= limit { result == asked }
  claim if has_none_last(asked.choices) { has_none_last(result.choices) }
  claim if is_none_held(asked.choices) { is_none_held(result.choices) }

  if asked.choices.size <= limit {
    prove is_selection(asked.choices, asked.choices, question.first_places(asked.choices.size))
    return asked
  }

  named = needs.of_context("{passage}\n{asked.stem}", asked.choices.size)
  kept = choose(asked.choices, named, needs.of_choices(asked.choices), limit, edit rng)
  Question { ..asked, choices: only(asked.choices, kept) }
}

// Whether these may be all the choices that stay. `named` are those that the stem needs.
spec fn may_stay(kept: [Bool], choices: [Choice], named: [Place], needed: [List<Place>]) -> Bool {
  kept.size == choices.size
    and is_complete(kept, needed)
    and (every place in named { kept.get(place) == true })
    and (every place, choice in choices {
      if choice.is_correct { kept[place] }
    })
    and if choices.any(choice => not choice.is_correct) {
      any place, choice in choices { kept[place] and not choice.is_correct }
    }
}

// Returns whether each choice stays.
fn choose(
  choices: Choices,
  named: [Place],
  needed: [List<Place>],
  limit: Limit,
  edit rng: random.Rng,
) -> List<Bool> {
  proved require needed.size == choices.size
  proved require every others in needed {
    every other in others { other < needed.size }
  }

  claim may_stay(result, choices, named, needed)

  // It's only over the limit if no fewer may stay.
  claim if size_of(result) > limit {
    every other: List<Bool> {
      if may_stay(other, choices, named, needed) { size_of(result) <= size_of(other) }
    }
  }

  var required = List.filled(choices.size, false)
  starts = question.answers(choices) + named
  for turn, place in starts {
    invariant every done in starts[..turn] { required.get(done) == true }
    invariant every other: List<Bool> {
      if may_stay(other, choices, named, needed) { includes(other, required) }
    }

    keep(edit required, place, needed)
  }

  var wrong = question.first_places(choices.size).filter(place => not choices[place].is_correct)
  rng.shuffle(edit wrong)
  best_fit(required, wrong, needed, limit)
}

// Whether each choice that's kept has all that it needs.
spec fn is_complete(kept: [Bool], needed: [List<Place>]) -> Bool {
  kept.size == needed.size and every place, others in needed {
    if kept[place] {
      every other in others { kept.get(other) == true }
    }
  }
}

spec fn includes(more: [Bool], fewer: [Bool]) -> Bool {
  more.size == fewer.size and every place, is_kept in fewer {
    if is_kept { more[place] }
  }
}

// Marks a choice as kept, along with all that it needs, and all that those need.
fn keep(edit kept: List<Bool>, place: Place, needed: [List<Place>]) {
  proved require is_complete(kept, needed)
  claim is_complete(kept, needed) and includes(kept, old kept) and kept[place]

  // Nothing is kept without cause.
  claim every other: List<Bool> {
    if is_complete(other, needed) and includes(other, old kept) and other[place] {
      includes(other, kept)
    }
  }

  var waiting: List<Place> = [place]
  while waiting.pop() is some(next) {
    invariant includes(kept, old kept) and (kept.get(place) == true or waiting.has(place))
    invariant every at, others in needed {
      if kept[at] {
        every other in others { kept.get(other) == true or waiting.has(other) }
      }
    }

    invariant every other: List<Bool> {
      if is_complete(other, needed) and includes(other, old kept) and other.get(place) == true {
        includes(other, kept) and every at in waiting { other.get(at) == true }
      }
    }

    if kept[next] { continue }
    kept[next] = true
    waiting.extend(needed[next])
  }
}

fn size_of(kept: [Bool]) -> Int { kept.count(is_kept => is_kept) }

// Adds one or more of the `wrong` choices to those that are `required`, earlier ones first. The
// first may need too many others, or leave a gap that none can fill, so each gets a turn at it.
fn best_fit(required: [Bool], wrong: [Place], needed: [List<Place>], limit: Limit) -> List<Bool> {
  proved require is_complete(required, needed)
  proved require every others in needed {
    every other in others { other < needed.size }
  }

  proved require every place in wrong { place < needed.size }
  claim is_complete(result, needed) and includes(result, required)
  claim wrong.is_empty() or any place in wrong { result[place] }

  // If it's over the limit, no smaller set would do.
  claim if size_of(result) > limit {
    every other: List<Bool> {
      if is_complete(other, needed)
          and includes(other, required)
          and wrong.any(place => other[place]) {
        size_of(result) <= size_of(other)
      }
    }
  }

  var best = List.filled(required.size, true)
  for turn, first in wrong {
    invariant if size_of(best) > limit {
      every other: List<Bool> {
        if is_complete(other, needed)
            and includes(other, required)
            and wrong[..turn].any(place => other[place]) {
          size_of(best) <= size_of(other)
        }
      }
    }

    var kept = copy required
    keep(edit kept, first, needed)
    spec fewest = kept
    for place in wrong {
      invariant kept == fewest or size_of(kept) <= limit

      var more = kept
      keep(edit more, place, needed)
      if size_of(more) <= limit { kept = more }
    }

    if is_better(size_of(kept), size_of(best), limit) { best = kept }
    if size_of(best) == limit { break }
  }

  best
}

// The best size is the largest within the limit, or else the smallest.
fn is_better(size: Int, other: Int, limit: Limit) -> Bool {
  if other > limit { size < other } else { other < size <= limit }
}

// Closes the gaps, and rewrites the letters by which the kept choices name each other.
fn only(choices: Choices, kept: [Bool]) -> Choices {
  proved require kept.size == choices.size
  proved require every at, choice in choices {
    if kept[at] {
      every mention in choice.mentions {
        every place in mention.places { kept[place] }
      }
    }
  }

  claim result.size == size_of(kept)
  claim any sources: List<Place> {
    is_selection(choices, result, sources)
      and every place, is_kept in kept { sources.has(place) == is_kept }
  }

  sources = question.first_places(choices.size).filter(place => kept[place])
  sources.map(from => relettered(choices[from], sources))
}

fn relettered(choice: Choice, sources: [Place]) -> Choice {
  claim is_same_choice(choice, result, sources)

  mentions = choice.mentions.map(mention => Mention {
    ..mention,
    places: mention.places.map(place => Place(sources.find(place) else panic("it's needed"))),
  })

  Choice { ..choice, mentions }
}

pub data Tally {
  choices: Int = 0,    // How many were dropped.
  questions: Int = 0,  // How many lost any.
  // The number and the count of choices of each question that still has too many, in order.
  over_limit: List<(Int, Int)> = [],
}

// `after` is what from_groups made of `before`.
pub fn tally(before: [Group], after: [Group], limit: Limit) -> Tally {
  var found = Tally {}
  for group_at, group in after {
    for at, asked in group.questions {
      dropped = before[group_at].questions[at].choices.size - asked.choices.size
      found.choices += dropped
      if dropped > 0 { found.questions += 1 }
      if asked.choices.size > limit { found.over_limit.push((asked.number, asked.choices.size)) }
    }
  }

  found.over_limit.sort()
  found
}
