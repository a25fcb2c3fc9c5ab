// Types up a generated bank, and marks the tests that are made from it as a teacher would: from
// the printed sheets alone. None of the program's own code is used here.

type Number = plain | bracket | q_colon
type Lettering = lower_dot | upper_bracket | parentheses
type Marking = in_front | at_end | answer_line
type Habits { number: Number, lettering: Lettering, marking: Marking, has_gaps: Bool, wraps: Bool }

// Every question begins with three ordinary choices.
type Extra = nothing | both | neither | unsure | all_above
type Item { extra: Extra, has_none: Bool, answer: u8 }
type Items = List<Item> where 1 <= it.size <= 3
type Block { items: Items, has_passage: Bool }
type Blocks = List<Block> where 1 <= it.size <= 6
pub type Bank { habits: Habits, blocks: Blocks }

const alphabet = "ABCDE"
const metals: List<Text> = ["tin", "iron", "zinc"]

fn Item.choices(self) -> List<Text> {
  var choices = copy metals
  match @extra {
    :nothing => {}
    :both => choices.push("Both A and C")
    :neither => choices.push("Neither B nor C")
    :unsure => choices.push("A and B melt")
    :all_above => choices.push("All of the above")
  }

  if @has_none { choices.push("None of the above") }
  choices
}

fn Item.correct(self) -> Int { Int(@answer) % @choices().size }

fn stem(id: Int) -> Text { "Which metal is in sample {id}?" }

fn Habits.type_up(self, item: Item, id: Int) -> Text {
  var text = match @number {
    :plain => "{id}. "
    :bracket => "{id}) "
    :q_colon => "Q{id}: "
  }

  text.add(if @wraps { stem(id).replace(" in ", "\nin ") } else { stem(id) })
  for at, choice in item.choices() {
    letter = alphabet[at..at + 1]
    label = match @lettering {
      :lower_dot => "{letter.lower_ascii()}."
      :upper_bracket => "{letter})"
      :parentheses => "({letter.lower_ascii()})"
    }

    front = if at == item.correct() and @marking is :in_front { "*" } else { "" }
    back = if at == item.correct() and @marking is :at_end { "*" } else { "" }
    wording = if @wraps {
      choice.replace(" the ", "\nthe ").replace(" and ", "\nand ")
    } else {
      choice
    }

    text.add("\n{front}{label} {wording}{back}")
  }

  if @marking is :answer_line {
    text.add("\nAnswer: {alphabet[item.correct()..item.correct() + 1]}")
  }

  text + if @has_gaps { "\n\n" } else { "\n" }
}

pub fn Bank.typed(self) -> Text {
  var text = "Topic: Metals\n", id = 0
  for at, block in @blocks {
    if block.has_passage {
      text.add("Use ore {at} for questions {id + 1}-{id + block.items.size}.\n")
    }

    for item in block.items {
      id += 1
      text.add(@habits.type_up(item, id))
    }
  }

  text
}

pub fn Bank.size(self) -> Int { @blocks.sum(block => Int(block.items.size)) }

// What a choice says, with each letter replaced by the choice that it names.
fn meaning(choices: [Text], at: Int) -> List<Text> {
  if choices[at] == "All of the above" or choices[at] == "None of the above" {
    return ["{choices[at]}: {choices[..at].filter(choice => metals.has(choice)).sorted()} of {at}"]
  }

  spelled = choices[at].words().map(word => {
    if word.size == 1 {
      "{choices[alphabet.bytes.find(word[0]) else panic("a letter")]}"
    } else {
      "{word}"
    }
  })

  spelled.sorted()
}

fn meanings(choices: [Text]) -> List<List<Text>> {
  List.filled_by(choices.size, at => meaning(choices, at)).sorted()
}

// Checks one version, and returns the ids of its questions.
pub fn Bank.mark(self, sheet: Str, key: Str) -> List<Int> {
  var items = List<(Item, Int?)>()
  for at, block in @blocks {
    for item in block.items {
      items.push((item, if block.has_passage { at } else { none }))
    }
  }

  key_rows = key.lines()[4..].map(row => row.words().list())
  var ids = List<Int>(), ores_seen = Set<Int>(), ore: Int? = none, ore_ends = 0
  for paragraph in sheet.split_text("\n\n")[2..] {
    lines = paragraph.lines().map(line => line.trim())
    number = ids.size + 1
    if lines[0].starts_with("---") {
      ["Use", "ore", name, "for", _, numbers] = lines[1].words().list() else panic("a passage")
      (first, last) = numbers.trim_suffix(".").cut('-')
      ore = name.to_int()
      expect ore_ends < number and first == "{number}" and not ores_seen.has(ore else -1)
      _ = ores_seen.add(ore else -1)
      ore_ends = (last else first).to_int() else panic("a number")
      continue
    }

    id = lines[0].trim_suffix("?").cut_last(' ').1?.to_int() else panic("a stem")
    (item, own_ore) = items[id - 1]
    expect lines[0] == "{number}. {stem(id)}"
    expect own_ore == if number <= ore_ends { ore } else { none }

    for at, line in lines[1..] { expect line[0] == alphabet[at] }
    choices = lines[1..].map(line => "{line[3..]}")
    expect meanings(choices) == meanings(item.choices())
    expect not item.has_none or choices.last() == "None of the above"

    row = key_rows[number - 1]
    expect row[0] == "{number}" and row[1].size == 1 and row[2] == "{id}"
    answer = alphabet.bytes.find(row[1][0]) else panic("a letter")
    expect meaning(choices, answer) == meaning(item.choices(), item.correct())
    ids.push(id)
  }

  expect key_rows.size == ids.size and ore_ends <= ids.size
  ids
}
