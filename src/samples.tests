// Helpers that several modules' tests share.
import ./bank { Bank, Source }
import ./clean_copy
import ./decoding

// The files are named file1, file2 and so on, and so are their first topics.
pub fn bank_of(files: [Text]) -> Bank {
  bank.read(List.filled_by(files.size, at => Source {
    name: "file{at + 1}",
    topic: "file{at + 1}",
    decoded: decoding.decode(files[at]) else panic("a sample is text"),
  }))
}

// Reads a file, and checks that its clean copy reads back as the same bank.
pub fn read_checked(typed: Str) -> Bank {
  found = bank_of([typed])
  again = bank_of([clean_copy.write(found)])
  expect again.groups == found.groups and again.comments == found.comments and again.flawed == 0
  found
}

pub fn stems(found: Bank) -> List<Text> {
  found.groups.flat_map(group => group.questions.map(question => question.stem))
}

pub const biology: Str = embed "../examples/biology.txt"
pub const chemistry: Str = embed "../examples/chemistry.txt"
