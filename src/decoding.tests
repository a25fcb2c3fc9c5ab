fn lines_of(bytes: [u8]) -> List<Text> { (decode(bytes) else panic("it's text")).lines }

test "every kind of line ending is read" {
  expect lines_of(each("a\n\nb\n", "a\r\n\r\nb\r\n", "a\r\rb", "\u{feff}a\n\u{c}\nb"))
    == ["a", "", "b"]
}

test "hard spaces and control characters become spaces, and tabs stay" {
  expect lines_of("a.\t5\u{a0}g\u{1b}x  ") == ["a.\t5 g x"]
}

test "older encodings are read" {
  expect decode([0x93, '5', 0xb0, 0x94, 0x9f])
    == Decoded { lines: ["“5°”Ÿ"], encoding: :windows_1252 }
  expect lines_of([0xb0, '\n', 0xc2, 0xb0]) == ["°", "°"]
  expect decode([0xff, 0xfe, 'a', 0, 0xb0, 0]) == Decoded { lines: ["a°"], encoding: :utf16 }
  expect decode([0xfe, 0xff, 0, 'a', 0, 0xb0]) == Decoded { lines: ["a°"], encoding: :utf16 }
}

test "documents that aren't plain text are refused" {
  expect decode(each("PK\u{3}\u{4}\u{0}", "\{\\rtf1 hello}", "%PDF-1.4")) is none
  expect decode([0xff, 0xfe, 'a']) is none
}

test "a word processor's soft return ends a line" {
  expect lines_of("b. tin\u{b}c. iron") == ["b. tin", "c. iron"]
}

test "so does each of Unicode's line breaks" {
  ending = each("\n", "\r", "\r\n", "\u{b}", "\u{c}", "\u{85}", "\u{2028}", "\u{2029}")
  expect lines_of("b. tin{ending}2. Explain.") == ["b. tin", "2. Explain."]
}
