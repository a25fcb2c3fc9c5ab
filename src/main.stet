// The command line, and all reading and writing of files.
import cli
import io
import printf
import ./bank { Bank, Source }
import ./clean_copy
import ./decoding
import ./prose
import ./summary

// Makes shuffled test versions from loosely typed question banks.
type Command =
  | check(files: Files)  // show how the banks are read, and what their topics are
  | clean(files: Files)  // print a clean copy of the banks

Command is cli.Cli

type Files = List<cli.File> where it.size > 0

// Why a command couldn't do its job.
data Refusal { message: Text }

fn read_source(file: cli.File) -> Source {
  name = printf.replace_control_chars(file.text())
  bytes = io.read(file.path()) catch e { fail Refusal { message: e.unquoted() } }
  decoded = decoding.decode(bytes)
    else fail Refusal { message: "{name} isn't plain text, so save it as a .txt file first" }

  (_, last_part) = "/{name}".cut_last('/')
  (stem, _) = (last_part else "").cut_last('.')
  Source {
    name,
    topic: if stem.is_blank() { "General" } else { prose.single_spaced(stem) },
    decoded,
  }
}

fn read_bank(files: Files) -> Bank {
  found = bank.read(files.map(file => read_source(file)))
  for warning in found.warnings { io.print_error(warning) }
  found
}

fn print(text: Str) {
  io.write_stdout(text) catch e {
    fail Refusal { message: "the output is incomplete: {e.unquoted()}" }
  }
}

fn run(command: Command) -> Bank {
  :check(files) | :clean(files) = command
  found = read_bank(files)
  match command {
    :check(_) => print(summary.describe(found))
    :clean(_) => print(clean_copy.write(found))
  }

  found
}

fn main() -> u8 {
  command = cli.read<Command>("quizbank") catch e { return cli.report(e) }
  found = run(command) catch refusal {
    io.print_error("quizbank: {refusal.message}")
    return 2
  }

  if found.flawed == 0 { return 0 }
  io.print_error(
    "quizbank: {found.flawed.with_noun("flawed question was", "flawed questions were")} set aside"
  )
  1
}
