// Finds the words that point back at something which may have any name, as "the reaction above"
// does.
import ./words

// Puts "experiment" for the thing in "the reaction above", "the reaction shown above" and "the
// above reaction", so that they can be read alike. The phrase has to end a clause, since "the air
// above the ocean" points at nothing. After an equation, it's taken to mean that.
pub fn as_experiments(text: Str) -> Text {
  // This is only for speed.
  if not text.lower_ascii().contains("above") { return text }

  var reworded = "", start = 0
  for at, byte in text.bytes {
    if byte is not ',' | '.' | '?' { continue }

    clause = text[start..at]
    if has_equation(clause) { break }
    reworded.add(reworded_clause(clause))
    reworded.push(byte)
    start = at + 1
  }

  reworded + text[start..]
}

fn reworded_clause(clause: Str) -> Text {
  var parts = clause.split(' ').map(part => "{part}")
  if find_thing(parts) is some(at) { parts[at] = "experiment" }
  parts.join(" ")
}

// `parts` is a clause, cut at its spaces.
fn find_thing(parts: [Text]) -> Int? {
  for size in 3..=min(4, parts.size) {
    first = parts.size - size
    if words.split(parts[first]).last()?.text != "the" { continue }

    match parts[first + 1..].map(part => part.lower_ascii()) {
      [thing, "above"] | [thing, "shown", "above"] if is_one_word(thing) => return first + 1
      ["above", thing] if is_one_word(thing) => return first + 2
      else => {}
    }
  }

  none
}

// It may have a hyphen, as "half-cell" does.
fn is_one_word(text: Str) -> Bool {
  not text.has('\n') and words.split(text).last()?.end == text.size
}

// The "=" of "If m = 2 kg" only gives a value.
fn has_equation(text: Str) -> Bool {
  text.contains("->")
    or text.chars.any(char => char is '\u{2190}'..='\u{21FF}' | '\u{27F5}'..='\u{27FF}')
    or text.split_text("=")[1..].any(side => side.words().first()?.to_float() is none)
}
