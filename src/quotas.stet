// Picks the questions for a test.
import random
import ./bank
import ./passage { Passage }
import ./question { Group, Question, copies, copies_in, count_in, total, uses, uses_in }
import ./wishes { Wish, Wishes }

pub type Count = Int where it >= 1, "must be at least 1"

pub data Quota { topic: Text, count: Count }

pub type Problem =
  | unknown_topic(Text)
  | repeated_topic(Text)
  | too_few(quota: Quota, available: Int)
  | too_many(quota: Quota, asked_for: Int)
  | no_quota(Text)

pub fn Problem.message(self, groups: [Group]) -> Text {
  match self {
    :unknown_topic(name) => {
      topics = Set.of(groups.map(group => group.topic)).keys()
      "there's no topic \"{name}\". The topics are: {topics.join(", ")}"
    }
    :repeated_topic(name) => "{name} is given two quotas"
    :too_few(quota, available) => {
      questions = available.with_noun("usable question", "usable questions")
      is_all = available == total(groups.filter(group => group.topic == quota.topic))
      "{quota.topic} has {questions}{if is_all { "" } else { " left" }}, and its quota is {quota.count}"
    }
    :too_many(quota, asked_for) =>
      "{asked_for} questions are asked for from {quota.topic}, and its quota is {quota.count}"
    :no_quota(topic) => "a question is asked for from {topic}, which has no quota"
  }
}

// Returns the quotas with each topic spelled as the bank spells it.
pub fn respelled(quotas: [Quota], groups: [Group]) -> List<Quota> {
  claim if succeeds {
    result.size == quotas.size and every at, quota in result {
      quota.count == quotas[at].count
        and bank.topic_key(quota.topic) == bank.topic_key(quotas[at].topic)
    }
  }

  topics = Map.of(groups, group => (bank.topic_key(group.topic), group.topic))
  quotas.map(quota => {
    topic = topics.get(bank.topic_key(quota.topic)) else fail Problem.unknown_topic(quota.topic)
    Quota { topic, count: quota.count }
  })
}

// Whether `part` has the passage and the topic of `whole`, and in their order, its questions that
// are asked for and the first few of its open ones.
spec fn is_part_of(part: Group, whole: Group, wishes: Wishes) -> Bool {
  part.topic == whole.topic
    and part.passage == whole.passage
    and any end in 0..=whole.questions.size {
      part.questions
        == whole.questions[..end].filter(asked => wishes.about(asked.number) is not :left_out)
          + whole.questions[end..].filter(asked => wishes.about(asked.number) is :asked_for)
    }
}

// A question never comes without its passage, or a passage without a question.
spec fn are_parts_of(parts: [Group], groups: [Group], wishes: Wishes) -> Bool {
  every part in parts {
    not part.questions.is_empty() and any whole in groups { is_part_of(part, whole, wishes) }
  }
}

// Whether a question that's there `offered` times may be picked `picked` times.
pub spec fn grants(wish: Wish, picked: Int, offered: Int) -> Bool {
  match wish {
    :asked_for => picked == offered
    :left_out => picked == 0
    :open => picked <= offered
  }
}

spec fn wished(questions: [Question], wishes: Wishes, wish: Wish) -> Int {
  questions.count(asked => wishes.about(asked.number) == wish)
}

spec fn wished_among(groups: [Group], wishes: Wishes, wish: Wish) -> Int {
  groups.sum(group => wished(group.questions, wishes, wish))
}

spec fn wished_in(groups: [Group], topic: Text, wishes: Wishes, wish: Wish) -> Int {
  groups.sum(group => if group.topic == topic { wished(group.questions, wishes, wish) } else { 0 })
}

spec fn can_meet(quota: Quota, groups: [Group], wishes: Wishes) -> Bool {
  asked_for = wished_in(groups, quota.topic, wishes, :asked_for)
  asked_for <= quota.count <= asked_for + wished_in(groups, quota.topic, wishes, :open)
}

// Whether no wish is about these groups, none of which is empty.
spec fn are_all_open(groups: [Group], wishes: Wishes) -> Bool {
  every group in groups {
    group.questions.size > 0 and group.questions.size == wished(group.questions, wishes, :open)
  }
}

// Picks a test that has no quotas: just what's asked for, or else all that isn't left out.
pub fn pick_all(groups: [Group], wishes: Wishes) -> List<Group> {
  claim every number: Int {
    uses(result, number) == match wishes.about(number) {
      :asked_for => uses(groups, number)
      :left_out => 0
      :open => if wishes.is_asking { 0 } else { uses(groups, number) }
    }
  }

  claim are_parts_of(result, groups, wishes)
  claim every text: Passage { copies(result, text) <= copies(groups, text) }
  claim if are_all_open(groups, wishes) and not wishes.is_asking { result == groups }

  first_questions(groups, wishes, if wishes.is_asking { 0 } else { wishes.total(groups, :open) })
}

pub fn pick(groups: [Group], quotas: [Quota], wishes: Wishes, edit rng: random.Rng) -> List<Group> {
  // Each quota is met exactly, and nothing else is added.
  claim if succeeds {
    every quota in quotas { count_in(result, quota.topic) == quota.count }
  }

  claim if succeeds {
    every part in result {
      any quota in quotas { quota.topic == part.topic }
    }
  }

  claim if succeeds { are_parts_of(result, groups, wishes) }

  // Each wish is granted, and no question or passage is picked more often than the bank has it.
  claim if succeeds {
    every number: Int {
      grants(wishes.about(number), uses(result, number), uses(groups, number))
    }
  }

  claim if succeeds {
    every text: Passage { copies(result, text) <= copies(groups, text) }
  }

  // Quotas and wishes that can be met are never refused.
  claim fails
    == ((any at, quota in quotas {
      not can_meet(quota, groups, wishes) or quotas[..at].any(other => other.topic == quota.topic)
    })
      or any group in groups {
        wished(group.questions, wishes, :asked_for) > 0
          and not quotas.any(quota => quota.topic == group.topic)
      })

  for group in groups {
    if wishes.count(group, :asked_for) > 0 and not quotas.any(quota => quota.topic == group.topic) {
      fail Problem.no_quota(group.topic)
    }
  }

  var picked = List<Group>()
  for at, quota in quotas {
    invariant every part in picked {
      any done in quotas[..at] { done.topic == part.topic }
    }

    invariant every number: Int {
      grants(wishes.about(number), uses(picked, number), uses_under(groups, quotas[..at], number))
    }

    invariant every text: Passage {
      copies(picked, text) <= copies_under(groups, quotas[..at], text)
    }

    if quotas[..at].any(other => other.topic == quota.topic) {
      fail Problem.repeated_topic(quota.topic)
    }

    picked.append(pick_from_topic(groups, quota, wishes, edit rng))
  }

  // A group is in just one topic, so it's counted under at most one quota.
  prove every number: Int { uses_under(groups, quotas, number) <= uses(groups, number) }
  prove every text: Passage { copies_under(groups, quotas, text) <= copies(groups, text) }

  picked
}

// The uses of a question in the topics that have these quotas.
spec fn uses_under(groups: [Group], quotas: [Quota], number: Int) -> Int {
  groups.sum(group => if quotas.any(quota => quota.topic == group.topic) {
    uses_in(group, number)
  } else {
    0
  })
}

spec fn uses_in_topic(groups: [Group], topic: Text, number: Int) -> Int {
  groups.sum(group => if group.topic == topic { uses_in(group, number) } else { 0 })
}

spec fn copies_under(groups: [Group], quotas: [Quota], text: Passage) -> Int {
  groups.sum(group => if quotas.any(quota => quota.topic == group.topic) {
    copies_in(group, text)
  } else {
    0
  })
}

spec fn copies_in_topic(groups: [Group], topic: Text, text: Passage) -> Int {
  groups.sum(group => if group.topic == topic { copies_in(group, text) } else { 0 })
}

// The topics in which only some of a passage's open questions were picked.
pub fn topics_cut_short(picked: [Group], groups: [Group], wishes: Wishes) -> List<Text> {
  wholes = Set.of(groups.map(group => open_numbers(group, wishes)))
  picked
    .filter(part => wishes.count(part, :open) > 0 and not wholes.has(open_numbers(part, wishes)))
    .map(part => part.topic)
}

fn open_numbers(group: Group, wishes: Wishes) -> List<Int> {
  group.questions.map(asked => asked.number).filter(number => wishes.about(number) is :open)
}

fn pick_from_topic(
  groups: [Group],
  quota: Quota,
  wishes: Wishes,
  edit rng: random.Rng,
) -> List<Group> {
  claim fails == not can_meet(quota, groups, wishes)
  claim if succeeds { count_in(result, quota.topic) == quota.count }
  claim if succeeds {
    every part in result { part.topic == quota.topic }
  }

  claim if succeeds { are_parts_of(result, groups, wishes) }
  claim if succeeds {
    every number: Int {
      grants(wishes.about(number), uses(result, number), uses_in_topic(groups, quota.topic, number))
    }
  }

  claim if succeeds {
    every text: Passage {
      copies(result, text) <= copies_in_topic(groups, quota.topic, text)
    }
  }

  var candidates = groups.filter(group => group.topic == quota.topic)
  asked_for = wishes.total(candidates, :asked_for)
  available = wishes.left(candidates)
  if asked_for > quota.count { fail Problem.too_many(quota, asked_for) }
  if available < quota.count { fail Problem.too_few(quota, available) }

  needed = quota.count - asked_for
  rng.shuffle(edit candidates)
  for front, index in best_fit(candidates.map(group => wishes.count(group, :open)), needed) {
    invariant wished_among(candidates, wishes, :asked_for) == asked_for
    invariant wished_among(candidates, wishes, :open) == available - asked_for
    invariant every text: Passage {
      copies(candidates, text) == copies_in_topic(groups, quota.topic, text)
    }

    invariant every number: Int {
      uses(candidates, number) == uses_in_topic(groups, quota.topic, number)
    }

    invariant every group in candidates {
      group.topic == quota.topic and any whole in groups { identical(whole, group) }
    }

    candidates.swap(front, index)
  }

  first_questions(candidates, wishes, needed)
}

// Takes every question that's asked for, and the first `count` open ones.
fn first_questions(groups: [Group], wishes: Wishes, count: Size) -> List<Group> {
  spec open = wished_among(groups, wishes, :open)
  claim result.sum(group => Int(group.questions.size))
    == wished_among(groups, wishes, :asked_for) + min(count, open)
  claim are_parts_of(result, groups, wishes)
  claim every text: Passage { copies(result, text) <= copies(groups, text) }
  claim every number: Int {
    is_taken(wishes.about(number), uses(result, number), uses(groups, number), count, open)
  }

  claim if are_all_open(groups, wishes) and count >= open { result == groups }

  var taken = List<Group>(), needed = count
  for at, group in groups {
    invariant if are_all_open(groups, wishes) and count >= open { taken == groups[..at] }
    invariant needed == count - min(count, wished_among(groups[..at], wishes, :open))
    invariant taken.sum(part => Int(part.questions.size))
      == wished_among(groups[..at], wishes, :asked_for) + count - needed
    invariant every text: Passage { copies(taken, text) <= copies(groups[..at], text) }
    invariant every number: Int {
      is_taken(
        wishes.about(number),
        uses(taken, number),
        uses(groups[..at], number),
        count,
        wished_among(groups[..at], wishes, :open),
      )
    }

    part = part_of(group, wishes, needed)
    needed -= min(needed, wishes.count(group, :open))
    if not part.questions.is_empty() { taken.push(part) }
  }

  taken
}

// As `grants`, when `count` of the `open` questions are taken, which may be none or all of them.
spec fn is_taken(wish: Wish, picked: Int, offered: Int, count: Int, open: Int) -> Bool {
  grants(wish, picked, offered)
    and (if wish is :open and count == 0 { picked == 0 })
    and (if wish is :open and count >= open { picked == offered })
}

// The same for one group, whose questions keep their order.
fn part_of(group: Group, wishes: Wishes, count: Size) -> Group {
  spec open = wished(group.questions, wishes, :open)
  claim is_part_of(result, group, wishes)
  claim if count >= open and open == group.questions.size { result == group }
  claim result.questions.size == wished(group.questions, wishes, :asked_for) + min(count, open)
  claim every number: Int {
    is_taken(wishes.about(number), uses_in(result, number), uses_in(group, number), count, open)
  }

  var end = 0, needed = count
  while needed > 0 and end < group.questions.size {
    invariant needed == count - wished(group.questions[..end], wishes, :open)
    invariant if count == 0 { end == 0 }

    if wishes.about(group.questions[end].number) is :open { needed -= 1 }
    end += 1
  }

  front = group.questions[..end]
  back = group.questions[end..]
  from_front = front.filter(asked => wishes.about(asked.number) is not :left_out)
  from_back = back.filter(asked => wishes.about(asked.number) is :asked_for)
  prove from_front.size == wished(front, wishes, :asked_for) + wished(front, wishes, :open)
  prove from_back.size == wished(back, wishes, :asked_for)
  prove every wish: Wish {
    wished(group.questions, wishes, wish)
      == wished(front, wishes, wish) + wished(back, wishes, wish)
  }

  prove every number: Int {
    uses_in(group, number) == times(front, number) + times(back, number)
  }

  prove every number: Int {
    times(from_front, number)
      == if wishes.about(number) is :left_out { 0 } else { times(front, number) }
  }

  prove every number: Int {
    times(from_back, number)
      == if wishes.about(number) is :asked_for { times(back, number) } else { 0 }
  }

  prove every number: Int {
    if wishes.about(number) is :open { times(back, number) <= wished(back, wishes, :open) }
  }

  Group { topic: group.topic, passage: group.passage, questions: from_front + from_back }
}

spec fn times(questions: [Question], number: Int) -> Int {
  questions.count(asked => asked.number == number)
}

// Returns the indexes, in order, of sizes whose sum is as near to `limit` as it can be without
// passing it. It favors early ones, so that a shuffle decides which they are.
fn best_fit(sizes: [Size], limit: Size) -> List<Int> {
  // For each sum that can be made, this has the index of the size that first completed it.
  var completed_by: List<Int?> = List.filled(limit + 1, none), highest = 0
  for index, size in sizes {
    if highest == limit { break }
    for sum in reverse size..min(highest + size, limit) + 1 {
      if completed_by[sum] is none and (sum == size or completed_by[sum - size] is not none) {
        completed_by[sum] = index
        highest = max(highest, sum)
      }
    }
  }

  var indexes = List<Int>(), left = highest
  while left > 0 {
    index = completed_by[left] else panic("each sum was completed from one that could be made")
    indexes.push(index)
    left -= sizes[index]
  }

  indexes.reversed()
}
