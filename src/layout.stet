// Gives a version its numbers and letters, once, for both its test and its key.
import ./question { Group, Question }
import ./versions { Version }

pub data Option { letter: Char, wording: Text }

pub data Item {
  number: Int,
  stem: Text,
  options: List<Option>,
  answers: List<Char>,
  number_in_bank: Int,
}

pub data Block { topic: Text, passage: Text?, items: List<Item> }

// Whether the item is this question, and its answers are the letters beside the starred choices.
spec fn is_item_for(asked: Question, item: Item) -> Bool {
  item.stem == asked.stem
    and item.number_in_bank == asked.number
    and item.options.size == asked.choices.size
    and (every at, option in item.options {
      Int(option.letter) == Int('A') + at
        and option.wording == asked.choices[at].wording()
        and item.answers.has(option.letter) == asked.choices[at].is_correct
    })
    and every answer in item.answers {
      any option in item.options { option.letter == answer }
    }
}

spec fn size_of(groups: [Group]) -> Int { groups.sum(group => Int(group.questions.size)) }

// Whether the block is this group, numbered on from the `earlier` questions above it.
spec fn is_block_for(group: Group, earlier: Int, block: Block) -> Bool {
  block.topic == group.topic
    and block.items.size == group.questions.size
    and every at, item in block.items {
      item.number == earlier + at + 1 and is_item_for(group.questions[at], item)
    }
}

pub fn lay_out(version: Version) -> List<Block> {
  // Both sheets come from here, so no test has a question twice.
  proved require question.has_no_repeats(version.groups)

  claim result.size == version.groups.size
  claim every at, block in result {
    is_block_for(version.groups[at], size_of(version.groups[..at]), block)
  }

  // A passage names the numbers that the questions beneath it have.
  claim every at, block in result { has_passage_of(version.groups[at], block) }

  var blocks = List<Block>(), earlier = 0
  for group in version.groups {
    blocks.push(block_for(group, earlier))
    earlier += group.questions.size
  }

  blocks
}

spec fn has_passage_of(group: Group, block: Block) -> Bool {
  passage = group.passage else return block.passage is none
  if block.items.first() is some(first) and block.items.last() is some(last) {
    block.passage == passage.for_questions(first.number, last.number)
  }
}

fn block_for(group: Group, earlier: Int) -> Block {
  claim is_block_for(group, earlier, result) and has_passage_of(group, result)

  size = group.questions.size
  Block {
    topic: group.topic,
    passage: group.passage?.for_questions(earlier + 1, earlier + size),
    items: List.filled_by(size, at => item_for(group.questions[at], earlier + at + 1)),
  }
}

fn item_for(asked: Question, number: Int) -> Item {
  claim result.number == number and is_item_for(asked, result)

  options = List.filled_by(asked.choices.size, place => Option {
    letter: question.letter(place),
    wording: asked.choices[place].wording(),
  })

  answers = question.answers(asked.choices).map(place => options[place].letter)
  Item { number, stem: asked.stem, options, answers, number_in_bank: asked.number }
}
