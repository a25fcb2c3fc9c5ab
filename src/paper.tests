// Types up a generated bank, and marks the tests that are made from it as a teacher would: from
// the printed sheets alone. None of the program's own code is used here.

type Number = plain | bracket | q_colon
type Lettering = lower_dot | upper_bracket | parentheses
type Marking = in_front | at_end | answer_line
type Habits { number: Number, lettering: Lettering, marking: Marking, has_gaps: Bool, wraps: Bool }

// Every question begins with three ordinary choices.
type Extra = nothing | both | neither | unsure | all_above
type Flaw = no_answer | no_choices | skipped_letter
type Item { extra: Extra, has_none: Bool, answer: u8, has_two_answers: Bool, flaw: Flaw? }
type Items = List<Item> where 1 <= it.size <= 3

pub type Topic = metals | ores | alloys
type Block { items: Items, has_passage: Bool, topic: Topic }
type Blocks = List<Block> where 1 <= it.size <= 6

// A file may end by repeating the bank's first block, under any topic.
type File { habits: Habits, blocks: Blocks, repeats_under: Topic? }
type Files = List<File> where 1 <= it.size <= 3
pub type Bank { files: Files }

// A question as it should be read. Its id is in its stem, and its passage names an ore.
data Known { id: Int, item: Item, ore: Int?, topic: Topic }

const alphabet = "ABCDEF"
const metals: List<Text> = ["tin", "iron", "zinc"]

fn Item.choices(self) -> List<Text> {
  var choices = copy metals
  match @extra {
    :nothing => {}
    :both => choices.push("Both A and C")
    :neither => choices.push("Neither B nor C")
    :unsure => choices.push("A and B melt")
    :all_above => choices.push("All of the above")
  }

  if @has_none { choices.push("None of the above") }
  choices
}

fn Item.correct(self) -> List<Int> {
  size = if @has_two_answers { 2 } else { 1 }
  List.filled_by(size, at => (Int(@answer) + at) % @choices().size).sorted()
}

// How many choices it should have with --choices.
fn Item.size_within(self, limit: Int) -> Int {
  var kept = Set.of(@correct())
  if kept.has(3) {
    spoken_of: List<Int> = match @extra {
      :nothing => []
      :both => [0, 2]
      :neither => [1, 2]
      :unsure => [0, 1]
      :all_above => [0, 1, 2]
    }

    kept.extend(spoken_of)
  }

  fewest = max(kept.size, @correct().size + 1)
  max(fewest, min(limit, @choices().size))
}

fn stem(id: Int) -> Text { "Which metal is in sample {id}?" }

fn Habits.type_up(self, item: Item, id: Int, number: Int) -> Text {
  var text = match @number {
    :plain => "{number}. "
    :bracket => "{number}) "
    :q_colon => "Q{number}: "
  }

  text.add(if @wraps { stem(id).replace(" in ", "\nin ") } else { stem(id) })
  end = if @has_gaps { "\n\n" } else { "\n" }
  if item.flaw is some(:no_choices) { return text + end }

  marked: List<Int> = if item.flaw is some(:no_answer) { [] } else { item.correct() }
  for at, choice in item.choices() {
    place = if at > 0 and item.flaw is some(:skipped_letter) { at + 1 } else { at }
    letter = alphabet[place..place + 1]
    label = match @lettering {
      :lower_dot => "{letter.lower_ascii()}."
      :upper_bracket => "{letter})"
      :parentheses => "({letter.lower_ascii()})"
    }

    front = if marked.has(at) and @marking is :in_front { "*" } else { "" }
    back = if marked.has(at) and @marking is :at_end { "*" } else { "" }
    wording = if @wraps {
      choice.replace(" the ", "\nthe ").replace(" and ", "\nand ")
    } else {
      choice
    }

    text.add("\n{front}{label} {wording}{back}")
  }

  if @marking is :answer_line and not marked.is_empty() {
    text.add("\nAnswer: {marked.map(at => "{alphabet[at..at + 1]}").join(", ")}")
  }

  text + end
}

// For each file, the questions of each of its blocks.
fn Bank.known(self) -> List<List<List<Known>>> {
  var id = 0
  @files.map(file => file.blocks.map(block => {
    ore: Int? = if block.has_passage { id } else { none }
    block.items.map(item => {
      id += 1
      Known { id, item, ore, topic: block.topic }
    })
  }))
}

fn Bank.usable(self) -> List<Known> {
  @known().flatten().flatten().filter(known => known.item.flaw is none)
}

pub fn Bank.has_flaws(self) -> Bool { @usable().size < @known().flatten().flatten().size }

pub fn Bank.ids_in(self, topic: Topic) -> List<Int> {
  @usable().filter(known => known.topic == topic).map(known => known.id)
}

// Each file is numbered from 1, and those after the first have their topics in capitals.
pub fn Bank.typed(self) -> List<Text> {
  all = @known()
  List.filled_by(@files.size, at => {
    var blocks = copy all[at]
    if @files[at].repeats_under is some(topic) {
      blocks.push(all[0][0].map(known => Known { ..known, topic }))
    }

    @files[at].habits.type_file(blocks, shouts: at > 0)
  })
}

fn Habits.type_file(self, blocks: [List<Known>], shouts: Bool) -> Text {
  var text = "", number = 0, topic: Topic? = none
  for block in blocks {
    name = block[0].topic.name
    if topic != block[0].topic {
      text.add("Topic: {if shouts { name.upper_ascii() } else { name }}\n")
    }

    topic = block[0].topic
    if block[0].ore is some(ore) {
      text.add("Use ore {ore} for questions {number + 1}-{number + block.size}.\n")
    }

    for known in block {
      number += 1
      text.add(@type_up(known.item, known.id, number))
    }
  }

  text
}

// What a choice says, with each letter replaced by the choice that it names.
fn meaning(choices: [Text], at: Int) -> List<Text> {
  if choices[at] == "All of the above" or choices[at] == "None of the above" {
    return ["{choices[at]}: {choices[..at].filter(choice => metals.has(choice)).sorted()} of {at}"]
  }

  spelled = choices[at].words().map(word => {
    if word.size == 1 {
      "{choices[alphabet.bytes.find(word[0]) else panic("a letter")]}"
    } else {
      "{word}"
    }
  })

  spelled.sorted()
}

fn meanings(choices: [Text]) -> List<List<Text>> {
  List.filled_by(choices.size, at => meaning(choices, at)).sorted()
}

// Once choices are dropped, "none of the above" has fewer above it.
fn loosely(take said: List<List<Text>>) -> List<List<Text>> {
  for edit meant in said {
    if meant[0].starts_with("None of the above") { meant = ["None of the above"] }
  }

  said.sorted()
}

// Each question's stem and what its choices say, in an order that no shuffle changes.
pub fn contents_of(sheet: Str) -> List<(Text, List<List<Text>>)> {
  questions = sheet.split_text("\n\n")[2..].filter_map(paragraph => {
    lines = paragraph.lines().map(line => line.trim())
    ("{try lines[0].cut_text(". ").1}", meanings(lines[1..].map(line => "{line[3..]}")))
  })

  questions.sorted()
}

// What --choices should do to the questions with these ids.
pub data Drops { choices: Int = 0, questions: Int = 0, over_limit: List<Int> = [] }

pub fn Bank.drops(self, ids: [Int], limit: Int) -> Drops {
  var drops = Drops {}
  for known in @usable().filter(known => ids.has(known.id)) {
    size = known.item.size_within(limit)
    drops.choices += known.item.choices().size - size
    if size < known.item.choices().size { drops.questions += 1 }
    if size > limit { drops.over_limit.push(known.id) }
  }

  drops
}

// Checks one version, and returns the ids of its questions. `limit` is that of any --choices.
pub fn Bank.mark(self, sheet: Str, key: Str, clean_copy: Str, limit: Int? = none) -> List<Int> {
  usable = Map.of(@usable(), known => (known.id, known))
  key_rows = key.lines()[4..].map(row => row.words().list())
  var ids = List<Int>(), ores_seen = Set<Int>(), ore: Int? = none, ore_ends = 0
  for paragraph in sheet.split_text("\n\n")[2..] {
    lines = paragraph.lines().map(line => line.trim())
    number = ids.size + 1
    if lines[0].starts_with("---") {
      ["Use", "ore", name, "for", _, numbers] = lines[1].words().list() else panic("a passage")
      (first, last) = numbers.trim_suffix(".").cut('-')
      ore = name.to_int()
      expect ore_ends < number and first == "{number}" and not ores_seen.has(ore else -1)
      _ = ores_seen.add(ore else -1)
      ore_ends = (last else first).to_int() else panic("a number")
      continue
    }

    id = lines[0].trim_suffix("?").cut_last(' ').1?.to_int() else panic("a stem")
    known = usable.get(id) else panic("a flawed question is on the test")
    item = known.item
    expect lines[0] == "{number}. {stem(id)}"
    expect known.ore == if number <= ore_ends { ore } else { none }

    for at, line in lines[1..] { expect line[0] == alphabet[at] }
    choices = lines[1..].map(line => "{line[3..]}")
    if limit is some(most) {
      kept = loosely(meanings(choices))
      expect kept == loosely(meanings(item.choices())).filter(meant => kept.has(meant))
      expect choices.size == item.size_within(most)
      expect not choices[..choices.size - 1].has("None of the above")
    } else {
      expect meanings(choices) == meanings(item.choices())
      expect not item.has_none or choices.last() == "None of the above"
    }

    row = key_rows[number - 1]
    expect row[0] == "{number}" and row[row.size - 1].lower_ascii() == known.topic.name
    expect clean_copy.contains("\n{row[row.size - 2]}. {stem(id)}\n")

    answers = row[1..row.size - 2].map(word => {
      [letter] = word.trim_suffix(",").bytes else panic("one letter")
      meaning(choices, alphabet.bytes.find(letter) else panic("a letter"))
    })

    right = item.correct().map(at => meaning(item.choices(), at))
    if limit is none {
      expect answers.sorted() == right.sorted()
    } else {
      expect loosely(answers) == loosely(right)
    }

    ids.push(id)
  }

  expect key_rows.size == ids.size and ore_ends <= ids.size
  ids
}
