// Turns a file's bytes into lines of text, whichever editor saved it.

pub table Encoding | label: Str {
  utf8             | "UTF-8"
  utf16            | "UTF-16"
  windows_1252     | "Windows-1252"
}

pub data Decoded { lines: List<Text>, encoding: Encoding }

// They're replaced in this order. A page break at the start of a line doesn't add another.
const line_endings: List<Text> = [
  "\r\n",
  "\r",
  "\n\u{c}",
  "\u{c}",
  "\u{b}",
  "\u{85}",
  "\u{2028}",
  "\u{2029}",
]

// Returns none for a file that isn't text, such as a word processor's.
pub fn decode(bytes: [u8]) -> Decoded? {
  (text, encoding) = try to_text(bytes)
  if text.has(0) or text.starts_with("\{\\rtf") or text.starts_with("%PDF") { return none }

  var unix = copy text
  for ending in line_endings { unix = unix.replace(ending, "\n") }
  Decoded { lines: unix.lines().map(line => tidied(line)), encoding }
}

fn to_text(bytes: [u8]) -> (Text, Encoding)? {
  if bytes.be16(0) is some(0xfffe | 0xfeff) {
    if bytes.size % 2 != 0 { return none }
    units = List.filled_by(bytes.size / 2, at => {
      (high, low) = if bytes[0] == 0xfe { (2 * at, 2 * at + 1) } else { (2 * at + 1, 2 * at) }
      u16(bytes[high]) << 8 | u16(bytes[low])
    })

    return (Text.from_utf16(units), :utf16)
  }

  // Text that's pasted from one file to another leaves some with lines in each encoding.
  var text = "", encoding = Encoding.utf8
  for line in bytes.split('\n') {
    if line.utf8() is some(valid) {
      text.add(valid)
    } else {
      encoding = :windows_1252
      for byte in line { text.push_char(windows_char(byte)) }
    }

    text.push('\n')
  }

  _ = text.pop()
  (text, encoding)
}

// What Windows-1252 has for the bytes 0x80 to 0x9f. The rest are as in Unicode.
const windows_extras: List<Char> =
  "€\u{fffd}‚ƒ„…†‡ˆ‰Š‹Œ\u{fffd}Ž\u{fffd}\u{fffd}‘’“”•–—˜™š›œ\u{fffd}žŸ".char_list()

fn windows_char(byte: u8) -> Char {
  if 0x80 <= byte <= 0x9f { windows_extras[byte - 0x80] } else { Char(byte) }
}

// Leaves plain spaces and tabs as the only kinds of blank, with none at the end.
fn tidied(line: Str) -> Text {
  var text = ""
  for char in line.chars {
    if char is '\u{feff}' | '\u{200b}' | '\u{ad}' { continue }

    is_odd = char != '\t' and (char.is_space() or char.is_unsafe_to_print())
    text.push_char(if is_odd { ' ' } else { char })
  }

  text.trim_end()
}
