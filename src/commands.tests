// Helpers for the tests that run the real main on a simulated machine.
import server/scenarios { read_file, write_file }
import ./main

// Each file is a name and its text.
pub fn with_files(files: [(Text, Text)], scene: fn()) {
  scenarios.run(main.main, autostart: false, () => {
    for (name, text) in files { write_file(name, text) }
    scene()
  })
}

pub fn with_bank(typed: Str, scene: fn()) { with_files([("bank.txt", typed)], scene) }

pub fn contents(path: Str) -> Text { read_file(path) else panic("{path} is missing") }

// The numbers in bank.txt of a test's questions, which have to be the same on both versions.
pub fn numbers_on(folder: Str) -> List<Int> {
  keys = [1, 2].map(version => {
    rows = contents("{folder}/key-{version}.txt").lines()[4..]
    rows.map(row => row.words().get(2)?.to_int() else panic("a number")).sorted()
  })

  expect keys[0] == keys[1]
  keys[0]
}
