// Recognizes the habits of whoever typed a file. They settle the lines that could be read two ways.
import ./lines { Line }

pub table Marking | description: Str {
  leading_star    | "starred in front"
  trailing_star   | "starred at the end"
  answer_line     | "on a line of their own"
}

// Each is none if the file has no example of it.
pub data Conventions { stem_style: Text?, choice_style: Text?, marking: Marking? }

pub fn recognize(lines: [Line]) -> Conventions {
  var stems = List<Text>(), choices = List<Text>(), markings = List<Marking>()

  // Only the first number after some choices votes, since later ones may be a list in its stem.
  var awaits_stem = true
  for line in lines {
    match line.kind {
      :numbered(found) => {
        if awaits_stem { stems.push(found.style) }
        awaits_stem = false
      }
      :lettered(label) => {
        awaits_stem = true
        choices.push(label.style)
        if label.has_front_star {
          markings.push(:leading_star)
        } else if label.rest.ends_with("*") {
          markings.push(:trailing_star)
        }
      }
      :answer(_) => markings.push(:answer_line)
      else => {}
    }
  }

  Conventions {
    stem_style: commonest(stems),
    choice_style: commonest(choices),
    marking: commonest(markings),
  }
}

fn commonest<T: Key + Copy>(votes: [T]) -> T? {
  var counts = Map<T, Int>()
  for vote in votes { counts.increment(vote) }
  counts.entry_list().max_by(entry => entry.value)?.key
}

test "the commonest habits win, and a list in a stem has no vote" {
  typed = "1) Order:\n1. x\n2. y\n3. z\n(a) p*\n(b) q\n2) Why?\n(a) p *\nb. q\n3. How?\n*(a) p"
  expect recognize(lines.read_all(typed.lines().map(line => "{line}")))
    == Conventions { stem_style: "1)", choice_style: "(a)", marking: :trailing_star }
  expect recognize([]) == Conventions { stem_style: none, choice_style: none, marking: none }
}
