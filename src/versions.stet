// Shuffles the picked questions into versions.
import random
import ./choice_order { Order, is_rearranged, respects }
import ./question { Group, Place, Question, count_in, uses, uses_in }

pub data Version { groups: List<Group> }

// Whether `after` is `before` with its choices moved only as they may be.
spec fn is_same_question(before: Question, after: Question) -> Bool {
  after.number == before.number and after.stem == before.stem and any order: Order {
    respects(order, before.choices) and is_rearranged(before.choices, after.choices, order)
  }
}

spec fn is_same_group(before: Group, after: Group) -> Bool {
  after.topic == before.topic
    and after.passage == before.passage
    and after.questions.size == before.questions.size
    and every at, asked in after.questions { is_same_question(before.questions[at], asked) }
}

fn shuffled_question(asked: Question, edit rng: random.Rng) -> Question {
  claim is_same_question(asked, result)

  order = choice_order.random_order(asked.choices, edit rng)
  Question { ..asked, choices: choice_order.rearranged(asked.choices, order) }
}

// A passage's questions keep their order, since one often builds on another.
fn shuffled_group(group: Group, edit rng: random.Rng) -> Group {
  claim is_same_group(group, result)
  claim every number: Int { uses_in(result, number) == uses_in(group, number) }

  var questions = List<Question>()
  for asked in group.questions { questions.push(shuffled_question(asked, edit rng)) }
  Group { ..group, questions }
}

pub spec fn is_version_of(picked: [Group], version: Version) -> Bool {
  any reordered: List<Group> {
    is_permutation(reordered, picked)
      and version.groups.size == reordered.size
      and every at, group in version.groups { is_same_group(reordered[at], group) }
  }
}

// Whether it has each picked question as often, and as many from each topic.
pub spec fn has_same_counts(picked: [Group], version: Version) -> Bool {
  (every number: Int { uses(version.groups, number) == uses(picked, number) })
    and every topic: Text { count_in(version.groups, topic) == count_in(picked, topic) }
}

fn shuffled(picked: [Group], edit rng: random.Rng) -> Version {
  claim is_version_of(picked, result)
  claim has_same_counts(picked, result)

  var reordered = copy picked, groups = List<Group>()
  rng.shuffle(edit reordered)
  for at, group in reordered {
    invariant groups.size == at
    invariant every done in 0..at { is_same_group(reordered[done], groups[done]) }
    invariant every done in 0..at {
      every number: Int {
        uses_in(groups[done], number) == uses_in(reordered[done], number)
      }
    }

    groups.push(shuffled_group(group, edit rng))
  }

  prove every number: Int { uses(groups, number) == uses(picked, number) } by {
    prove uses(groups, number) == uses(reordered, number)
    permutation_sum(reordered, picked, group => uses_in(group, number))
  }

  prove every topic: Text { count_in(groups, topic) == count_in(picked, topic) } by {
    prove count_in(groups, topic) == count_in(reordered, topic)
    prove count_in(reordered, topic) == count_in(picked, topic)
  }

  Version { groups }
}

// The answers to each question, in the order that they're asked.
pub fn Version.key(self) -> List<List<Place>> {
  @groups.flat_map(group => group.questions.map(asked => question.answers(asked.choices)))
}

// A short test may have fewer possible keys than versions, so the search for a new one has to end.
const tries_for_a_new_key = 50

// Deals versions, each with a key that no earlier one has if it can.
pub type Dealer { keys: Set<List<List<Place>>>, pub readonly repeated_keys: Int }

pub fn Dealer.new() -> Dealer { Dealer { keys: Set(), repeated_keys: 0 } }

pub fn Dealer.deal(edit self, picked: [Group], edit rng: random.Rng) -> Version {
  claim is_version_of(picked, result)
  claim has_same_counts(picked, result)

  var version = shuffled(picked, edit rng)
  for _ in 1..tries_for_a_new_key {
    if not @keys.has(version.key()) { break }
    version = shuffled(picked, edit rng)
  }

  if @keys.has(version.key()) { @repeated_keys += 1 }
  _ = @keys.add(version.key())
  version
}
