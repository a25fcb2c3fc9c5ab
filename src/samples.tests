// Helpers that several modules' tests share.
import ./bank { Bank, Source }
import ./decoding

// The files are named file1, file2 and so on, and so are their first topics.
pub fn bank_of(files: [Text]) -> Bank {
  bank.read(List.filled_by(files.size, at => Source {
    name: "file{at + 1}",
    topic: "file{at + 1}",
    decoded: decoding.decode(files[at]) else panic("a sample is text"),
  }))
}

pub const biology: Str = embed "../examples/biology.txt"
pub const chemistry: Str = embed "../examples/chemistry.txt"
