// Finds out which questions were on an earlier test, from the files that make wrote for it.
import ./bank { Fingerprint }
import ./clusters
import ./conventions
import ./drafts
import ./lines
import ./prose
import ./sections

// `number` is the one in that test's bank.txt. A question has no fingerprint if its words wouldn't
// be allowed on a test today, though an older program allowed them.
pub data Printed { number: Int, fingerprint: Fingerprint? }

pub type Damage = no_key | keys_differ | lost_question(Int)

pub fn Damage.message(self) -> Text {
  match self {
    :no_key => "it has no answer key that can be read"
    :keys_differ => "its keys give different questions"
    :lost_question(number) => "question {number} is missing, damaged or repeated in its bank.txt"
  }
}

// Whether the name is like key-2.txt, for the kind "key".
pub fn is_sheet(kind: Str, name: Str) -> Bool {
  name.strip_prefix("{kind}-")?.strip_suffix(".txt")?.parse_digits(10) is not none
}

// Returns a key's numbers in bank.txt, sorted, or none if its table is damaged.
pub fn numbers_on_key(key: [Text]) -> List<Int>? {
  // The title is above the table, and may say anything.
  header = try key.find_last_where(
    line => prose.single_spaced(line) == "Question Answer In bank.txt Topic"
  )

  var numbers = Set<Int>()
  for line in key[header + 1..] {
    cells = line.split_text("  ").map(cell => cell.trim()).filter(cell => not cell.is_empty())
    position = cells.first()?.to_int() else continue
    _ = numbers.add(try (try cells.get(2)).to_int())
    if position != numbers.size { return none }
  }

  if numbers.is_empty() { none } else { numbers.keys().sorted() }
}

// `keys` has the numbers on each key that could be read.
pub fn read(keys: [List<Int>], clean_copy: [Text]) -> List<Printed> {
  numbers = keys.first() else fail Damage.no_key
  if keys.any(other => other != numbers) { fail Damage.keys_differ }

  by_number = as_numbered(clean_copy).group_by(printed => printed.number)
  numbers.map(number => {
    some([printed]) = by_number.get(number) else fail Damage.lost_question(number)
    printed
  })
}

// bank.read would number these afresh, and then one that had been deleted or set aside would put
// the wrong question behind each later number on the keys.
fn as_numbered(clean_copy: [Text]) -> List<Printed> {
  typed = lines.read_all(clean_copy).filter(line => line.kind is not :comment)
  habits = conventions.recognize(typed)

  var found = List<Printed>()
  for cluster in clusters.gather(sections.split(typed, habits), "").clusters {
    if cluster.shows_answer() { continue }

    for entry in cluster.entries {
      number = entry.prefix.number
      draft = drafts.read(entry.prefix, entry.lines, cluster.context(), habits) catch flaw {
        if flaw is :cites_question | :lost_passage | :two_nones {
          found.push(Printed { number, fingerprint: none })
        }

        continue
      }

      found.push(Printed {
        number,
        fingerprint: bank.fingerprint_of(draft.question, cluster.passage),
      })
    }
  }

  found
}
