// Finds out which questions were on an earlier test, from the files that make wrote for it.
import ./bank { Fingerprint }
import ./columns
import ./prose
import ./reading { File }

// `number` is the one in that test's bank.txt. A question has no fingerprint if its words wouldn't
// be allowed on a test today, though an older program allowed them.
pub data Printed { number: Int, fingerprint: Fingerprint? }

pub type Damage = no_key | keys_differ | lost_question(Int) | other_questions

pub fn Damage.message(self) -> Text {
  match self {
    :no_key => "it has no answer key that can be read"
    :keys_differ => "its keys give different questions"
    :lost_question(number) => "question {number} is missing, damaged or repeated in its bank.txt"
    :other_questions => "its test doesn't have the questions that its keys and bank.txt give"
  }
}

// Whether the name is like key-2.txt, for the kind "key".
pub fn is_sheet(kind: Str, name: Str) -> Bool {
  name.strip_prefix("{kind}-")?.strip_suffix(".txt")?.parse_digits(10) is not none
}

// Returns a key's numbers in bank.txt, sorted, or none if its table is damaged.
pub fn numbers_on_key(key: [Text]) -> List<Int>? {
  // The title is above the table, and may say anything.
  header = try key.find_last_where(
    line => prose.single_spaced(line) == "Question Answer In bank.txt Topic"
  )

  var numbers = Set<Int>()
  for line in key[header + 1..] {
    cells = columns.expanded(line)
      .split_text("  ")
      .map(cell => cell.trim())
      .filter(cell => not cell.is_empty())
    position = cells.first()?.to_int() else continue
    _ = numbers.add(try (try cells.get(2)).to_int())
    if position != numbers.size { return none }
  }

  if numbers.is_empty() { none } else { numbers.keys().sorted() }
}

// `keys` has the numbers on each key that could be read. `sheet` is one of the tests, if any is
// left.
pub fn read(keys: [List<Int>], clean_copy: [Text], sheet: [Text] = []) -> List<Printed> {
  numbers = keys.first() else fail Damage.no_key
  if keys.any(other => other != numbers) { fail Damage.keys_differ }

  all = as_numbered(clean_copy)
  by_number = all.group_by(printed => printed.number)
  on_test = numbers.map(number => {
    some([printed]) = by_number.get(number) else fail Damage.lost_question(number)
    printed
  })

  if has_other_questions(sheet, on_test, all) { fail Damage.other_questions }
  on_test
}

// This notices a bank.txt that was replaced or renumbered. A sheet may well have been touched up
// for printing, so it only counts if it has another of the questions, or none of the test's.
fn has_other_questions(sheet: [Text], on_test: [Printed], all: [Printed]) -> Bool {
  shown = Set.of(
    sheet
      .map(line => columns.expanded(line))
      .join("\n")
      .split_text("\n\n")
      .filter_map(paragraph => {
        (label, rest) = paragraph.trim().cut_text(". ")
        _ = try label.to_int()
        opening(try rest)
      })
  )

  expected = openings(on_test)
  shown.difference(expected).has_any(openings(all))
    or not (shown.is_empty() or expected.is_empty() or shown.has_any(expected))
}

fn openings(questions: [Printed]) -> Set<Text> {
  Set.of(questions.filter_map(printed => opening(try printed.fingerprint?.stem)))
}

// A question's first paragraph up to its first choice, however it's wrapped.
fn opening(text: Str) -> Text {
  "{prose.single_spaced(text.cut_text("\n\n").0)} ".cut_text(" A. ").0.trim()
}

// bank.read would number these afresh, and then one that had been deleted or set aside would put
// the wrong question behind each later number on the keys.
fn as_numbered(clean_copy: [Text]) -> List<Printed> {
  File { conventions, clustered, .. } = take reading.read(clean_copy, first_topic: "")
  var found = List<Printed>()
  for cluster in clustered.clusters {
    for at, each_reading in reading.questions_in(cluster, conventions) {
      fingerprint: Fingerprint? = match each_reading.outcome {
        :fit(draft) => bank.fingerprint_of(draft.question, cluster.passage)
        :unfit(flaw) if flaw.was_allowed => none
        :unfit(_) => continue
      }

      found.push(Printed { number: cluster.entries[at].prefix.number, fingerprint })
    }
  }

  found
}
