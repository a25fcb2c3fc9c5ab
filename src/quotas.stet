// Picks the questions for a test.
import random
import ./bank
import ./question { Group, count_in, total, uses, uses_in }

pub type Count = Int where it >= 1, "must be at least 1"

pub data Quota { topic: Text, count: Count }

pub type Problem =
  | unknown_topic(Text)
  | repeated_topic(Text)
  | too_few(quota: Quota, available: Int)

pub fn Problem.message(self, groups: [Group]) -> Text {
  match self {
    :unknown_topic(name) => {
      topics = Set.of(groups.map(group => group.topic)).keys()
      "there's no topic \"{name}\". The topics are: {topics.join(", ")}"
    }
    :repeated_topic(name) => "{name} is given two quotas"
    :too_few(quota, available) => "{quota.topic} has {available.with_noun("usable question", "usable questions")}, and its quota is {quota.count}"
  }
}

// Returns the quotas with each topic spelled as the bank spells it.
pub fn respelled(quotas: [Quota], groups: [Group]) -> List<Quota> {
  claim if succeeds {
    result.size == quotas.size and every at, quota in result {
      quota.count == quotas[at].count
        and bank.topic_key(quota.topic) == bank.topic_key(quotas[at].topic)
    }
  }

  topics = Map.of(groups, group => (bank.topic_key(group.topic), group.topic))
  quotas.map(quota => {
    topic = topics.get(bank.topic_key(quota.topic)) else fail Problem.unknown_topic(quota.topic)
    Quota { topic, count: quota.count }
  })
}

// Whether `part` has the passage, the topic and the first few questions of `whole`.
spec fn is_part_of(part: Group, whole: Group) -> Bool {
  part.topic == whole.topic
    and part.passage == whole.passage
    and part.questions.size <= whole.questions.size
    and part.questions == whole.questions[..part.questions.size]
}

pub fn pick(groups: [Group], quotas: [Quota], edit rng: random.Rng) -> List<Group> {
  // Each quota is met exactly, and nothing else is added.
  claim if succeeds {
    every quota in quotas { count_in(result, quota.topic) == quota.count }
  }

  claim if succeeds {
    every part in result {
      any quota in quotas { quota.topic == part.topic }
    }
  }

  // A question never comes without its passage.
  claim if succeeds {
    every part in result {
      any whole in groups { is_part_of(part, whole) }
    }
  }

  // No question is picked more often than the bank has it.
  claim if succeeds {
    every number: Int { uses(result, number) <= uses(groups, number) }
  }

  // Quotas that can be met are never refused.
  claim fails == any at, quota in quotas {
    count_in(groups, quota.topic) < quota.count
      or quotas[..at].any(other => other.topic == quota.topic)
  }

  var picked = List<Group>()
  for at, quota in quotas {
    invariant every part in picked {
      any done in quotas[..at] { done.topic == part.topic }
    }

    invariant every number: Int {
      uses(picked, number) <= uses_under(groups, quotas[..at], number)
    }

    if quotas[..at].any(other => other.topic == quota.topic) {
      fail Problem.repeated_topic(quota.topic)
    }

    picked.append(pick_from_topic(groups, quota, edit rng))
  }

  // A group is in just one topic, so it's counted under at most one quota.
  prove every number: Int { uses_under(groups, quotas, number) <= uses(groups, number) }

  picked
}

// The uses of a question in the topics that have these quotas.
spec fn uses_under(groups: [Group], quotas: [Quota], number: Int) -> Int {
  groups.sum(group => if quotas.any(quota => quota.topic == group.topic) {
    uses_in(group, number)
  } else {
    0
  })
}

spec fn uses_in_topic(groups: [Group], topic: Text, number: Int) -> Int {
  groups.sum(group => if group.topic == topic { uses_in(group, number) } else { 0 })
}

// The topics in which a passage was picked without all of its questions.
pub fn topics_cut_short(picked: [Group], groups: [Group]) -> List<Text> {
  sizes = Map.of(groups, group => (group.questions[0].number, group.questions.size))
  picked
    .filter(part => sizes.get(part.questions[0].number) != part.questions.size)
    .map(part => part.topic)
}

fn pick_from_topic(groups: [Group], quota: Quota, edit rng: random.Rng) -> List<Group> {
  claim fails == (count_in(groups, quota.topic) < quota.count)
  claim if succeeds { count_in(result, quota.topic) == quota.count }
  claim if succeeds {
    every part in result { part.topic == quota.topic }
  }

  claim if succeeds {
    every part in result {
      any whole in groups { is_part_of(part, whole) }
    }
  }

  claim if succeeds {
    every number: Int {
      uses(result, number) <= uses_in_topic(groups, quota.topic, number)
    }
  }

  var candidates = groups.filter(group => group.topic == quota.topic)
  available = total(candidates)
  if available < quota.count { fail Problem.too_few(quota, available) }

  rng.shuffle(edit candidates)
  for front, index in best_fit(candidates.map(group => group.questions.size), quota.count) {
    invariant candidates.sum(group => Int(group.questions.size)) == available
    invariant every number: Int {
      uses(candidates, number) == uses_in_topic(groups, quota.topic, number)
    }

    invariant every group in candidates {
      group.topic == quota.topic and any whole in groups { identical(whole, group) }
    }

    candidates.swap(front, index)
  }

  first_questions(candidates, quota.count)
}

// Takes whole groups from the front, and then as much of the next as is still needed.
fn first_questions(groups: [Group], count: Count) -> List<Group> {
  claim result.sum(group => Int(group.questions.size))
    == min(count, groups.sum(group => Int(group.questions.size)))
  claim result.size <= groups.size and every at, part in result { is_part_of(part, groups[at]) }
  claim every number: Int { uses(result, number) <= uses(groups, number) }

  var taken = List<Group>(), needed = Int(count)
  for group in groups {
    if needed == 0 { break }
    size = min(needed, group.questions.size)
    taken.push(Group { ..group, questions: copy group.questions[..size] })
    needed -= size
  }

  taken
}

// Returns the indexes, in order, of sizes whose sum is as near to `limit` as it can be without
// passing it. It favors early ones, so that a shuffle decides which they are.
fn best_fit(sizes: [Size], limit: Size) -> List<Int> {
  // For each sum that can be made, this has the index of the size that first completed it.
  var completed_by: List<Int?> = List.filled(limit + 1, none), highest = 0
  for index, size in sizes {
    if highest == limit { break }
    for sum in reverse size..min(highest + size, limit) + 1 {
      if completed_by[sum] is none and (sum == size or completed_by[sum - size] is not none) {
        completed_by[sum] = index
        highest = max(highest, sum)
      }
    }
  }

  var indexes = List<Int>(), left = highest
  while left > 0 {
    index = completed_by[left] else panic("each sum was completed from one that could be made")
    indexes.push(index)
    left -= sizes[index]
  }

  indexes.reversed()
}
