// The command line, and all reading and writing of files.
import cli
import file_trees { TreeWriter }
import io
import printf
import random
import system
import ./bank { Bank, Source }
import ./clean_copy
import ./decoding
import ./dropping { Limit, Tally }
import ./earlier { Printed }
import ./layout
import ./prose
import ./question { Group, has_no_repeats, uses }
import ./quotas { Count, Quota }
import ./sheets { Heading }
import ./summary
import ./versions { Dealer }
import ./wishes { Named, Wishes }

// Files are only read, or written as a new folder, so nothing is overwritten.
claim never uses files except [
  io.read,
  io.list_names,
  file_trees.save_tree_with,
  TreeWriter.add_file,
]

claim before file_trees.save_tree_with(_, options, _) { not options.replace_target }

// Makes shuffled test versions from loosely typed question banks.
type Command =
  | make(files: Files, Make)    // write tests, their keys and a clean copy of the banks
  | check(files: Files, Check)  // show how the banks are read, and what their topics are
  | clean(files: Files)         // print a clean copy of the banks

data Make {
  out: cli.File,  // the new folder to write
  // pick this many questions from a topic (with none, all are used, or just those asked for)
  topics: List<Text>,
  use: List<Text>,  // ask for these questions, as in 3,7-9, by their numbers in the clean copy
  skip: List<Text>,  // leave these questions out
  keep: List<cli.File>,  // ask for the questions of the earlier test in this folder
  avoid: List<cli.File>,  // leave out the questions of the earlier test in this folder
  choices: Limit?,  // drop wrong choices from each question that has more than this many
  versions: Count = 2,  // how many versions to write
  title: Text = "Test",  // what to print at the top of each sheet
  seed: u32?,  // repeat an earlier run, whose seed is on its keys
}

data Check {
  skip: List<Text>,       // show how many questions are left without these, as in 3,7-9
  avoid: List<cli.File>,  // or without those of the earlier test in this folder
}

Command is cli.Cli
Check is cli.Cli { skip as "--skip LIST", avoid as "--avoid FOLDER" }

Make is cli.Cli {
  out as "-o --out FOLDER",
  topics as "-t --topic NAME=COUNT",
  use as "--use LIST",
  skip as "--skip LIST",
  keep as "--keep FOLDER",
  avoid as "--avoid FOLDER",
  choices as "--choices N",
  versions as "-n --versions"
}

type Files = List<cli.File> where it.size > 0

// Why a command couldn't do its job.
data Refusal { message: Text }

fn read_source(file: cli.File) -> Source {
  name = printf.replace_control_chars(file.text())
  bytes = io.read(file.path()) catch e { fail Refusal { message: e.unquoted() } }
  decoded = decoding.decode(bytes)
    else fail Refusal { message: "{name} isn't plain text, so save it as a .txt file first" }

  (_, last_part) = "/{name}".cut_last('/')
  (stem, _) = (last_part else "").cut_last('.')
  Source {
    name,
    topic: if stem.is_blank() { "General" } else { prose.single_spaced(stem) },
    decoded,
  }
}

fn read_bank(files: Files) -> Bank {
  claim if succeeds { has_no_repeats(result.groups) }

  found = bank.read(files.map(file => read_source(file)))
  for warning in found.warnings { io.print_error(warning) }
  found
}

fn print(text: Str) {
  io.write_stdout(text) catch e {
    fail Refusal { message: "the output is incomplete: {e.unquoted()}" }
  }
}

// A topic's name may have an equals sign of its own.
fn read_quota(typed: Str) -> (Text, Count) {
  if typed.cut_last('=') is (name, some(digits))
      and digits.trim().to_int() is some(count)
      and count >= 1 {
    return (name, count)
  }

  fail Refusal { message: "--topic takes NAME=COUNT, with a count of at least 1" }
}

fn read_lists(option: Str, lists: [Text], found: Bank) -> Set<Int> {
  size = question.total(found.groups)
  var numbers = Set<Int>()
  for list in lists {
    numbers.add_all(wishes.read_list(list, size) catch problem {
      fail Refusal { message: "{option} \"{list}\": {problem.message()}" }
    })
  }

  numbers
}

// A file that isn't text has no lines.
fn read_lines(folder: cli.File, name: Str) -> List<Text> {
  decoding.decode(io.read("{folder.path()}/{name}"))?.lines else []
}

fn read_earlier_test(folder: cli.File) -> List<Printed> {
  names = io.list_names(folder.path())
  keys = names
    .filter(name => earlier.is_sheet("key", name))
    .filter_map(name => earlier.numbers_on_key(read_lines(folder, name)))
  sheet = names.first_where(name => earlier.is_sheet("test", name))
  earlier.read(
    keys,
    read_lines(folder, "bank.txt"),
    sheet.map(name => read_lines(folder, name)) else [],
  )
}

// Returns the numbers that the questions of these tests have now, and warns of any that are gone.
fn read_folders(folders: [cli.File], found: Bank) -> Set<Int> {
  var numbers = Set<Int>()
  if folders.is_empty() { return numbers }

  known = found.numbers_by_fingerprint()
  for folder in folders {
    name = printf.replace_control_chars(folder.text())
    questions = read_earlier_test(folder) catch problem {
      reason = match problem {
        io.Error(e) => e.unquoted()
        earlier.Damage(damage) => damage.message()
      }

      fail Refusal { message: "can't tell which questions were on the test in {name}: {reason}" }
    }

    for printed in questions {
      if printed.fingerprint is some(fingerprint) and known.get(fingerprint) is some(number) {
        _ = numbers.add(number)
      } else {
        io.print_error(
          "quizbank: {name}: question {printed.number} of its bank.txt is no longer a usable one in your banks"
        )
      }
    }
  }

  numbers
}

fn read_wishes(
  found: Bank,
  use: [Text] = [],
  skip: [Text],
  keep: [cli.File] = [],
  avoid: [cli.File],
) -> Wishes {
  named = Named {
    used: read_lists("--use", use, found),
    skipped: read_lists("--skip", skip, found),
    kept: read_folders(keep, found),
    avoided: read_folders(avoid, found),
  }

  is_asking = not (use.is_empty() and keep.is_empty())
  wishes.settle(named, is_asking) catch clash { fail Refusal { message: clash.message() } }
}

fn pick_questions(
  found: Bank,
  topics: [(Text, Count)],
  wished: Wishes,
  edit rng: random.Rng,
) -> List<Group> {
  claim if succeeds and has_no_repeats(found.groups) { has_no_repeats(result) }

  // A question that's left out isn't on the test, and one that's asked for is.
  claim if succeeds {
    every number: Int {
      match wished.about(number) {
        :left_out => uses(result, number) == 0
        :asked_for => uses(result, number) == uses(found.groups, number)
        :open => true
      }
    }
  }

  // With no --topic, the rest are all used unless some are asked for. Only an empty test is
  // refused.
  claim if topics.is_empty() and quotas.pick_all(found.groups, wished) returns all {
    if all.is_empty() { fails } else { succeeds and result == all }
  }

  // Each --topic gets its count, under the bank's spelling of its name.
  claim if succeeds {
    every (name, count) in topics {
      if bank.topic_key(name) returns key {
        any topic: Text {
          bank.topic_key(topic) == key and question.count_in(result, topic) == count
        }
      }
    }
  }

  if found.groups.is_empty() { fail Refusal { message: "there are no usable questions" } }
  if topics.is_empty() {
    all = quotas.pick_all(found.groups, wished)
    if all.is_empty() { fail Refusal { message: "the test would have no questions" } }
    return all
  }

  wanted = topics.map(((topic, count)) => Quota { topic, count })
  picked = quotas.pick(
    found.groups,
    quotas.respelled(wanted, found.groups),
    wished,
    edit rng,
  ) catch problem {
    fail Refusal { message: problem.message(found.groups) }
  }

  for topic in quotas.topics_cut_short(picked, found.groups, wished) {
    io.print_error(
      "quizbank: to meet the quota for {topic}, a passage has only some of its questions"
    )
  }

  picked
}

fn add_file(edit folder: TreeWriter, name: Str, text: Str) {
  folder.add_file(name, fill: add => add(text))
}

// The folder appears whole or not at all, so a key can never be beside another run's test.
fn make(found: Bank, options: Make) {
  proved require has_no_repeats(found.groups)

  seed = Int(options.seed else u32(Random.below(1_000_000_000)))
  var rng = random.new(seed), dealer = Dealer()
  topics = options.topics.map(typed => read_quota(typed))
  wished = read_wishes(found, options.use, options.skip, options.keep, options.avoid)
  var picked = pick_questions(found, topics, wished, edit rng), tally: Tally? = none

  // This follows picking, so that a seed picks the same questions, and it's done once for all
  // versions.
  if options.choices is some(limit) {
    fewer = dropping.from_groups(picked, limit, edit rng)
    tally = dropping.tally(picked, fewer, limit)
    picked = fewer
  }

  new_folder = system.TreeOptions {
    max_total_bytes: Size.largest(),
    max_entries: Size.largest(),
    mode: 0o666,
    allow_empty_target: true,
  }

  file_trees.save_tree_with(options.out.path(), new_folder, (edit folder) => {
    add_file(edit folder, "bank.txt", clean_copy.write(found))
    for number in 1..=options.versions {
      blocks = layout.lay_out(dealer.deal(picked, edit rng))
      heading = Heading { title: options.title, version: number }
      add_file(edit folder, "test-{number}.txt", sheets.test_sheet(blocks, heading))
      add_file(edit folder, "key-{number}.txt", sheets.key_sheet(blocks, heading, seed))
    }
  }) catch e {
    reason = if e.code == "exists" {
      "it's already there, so choose a new name"
    } else {
      "{e.reason}"
    }

    fail Refusal { message: "can't write {options.out.text()}: {reason}" }
  }

  if dealer.repeated_keys > 0 {
    io.print_error("quizbank: there's so little to shuffle that some versions have the same key")
  }

  count = Int(options.versions).with_noun("version", "versions")
  size = question.total(picked).with_noun("question", "questions")
  print("Wrote {count} of {size} to {options.out.text()} (seed {seed}).\n")
  if tally is some(dropped) { report_drops(dropped) }
}

fn report_drops(tally: Tally) {
  for (number, size) in tally.over_limit {
    io.print_error("quizbank: question {number} of the clean copy has to keep {size} choices")
  }

  choices = tally.choices.with_noun("choice", "choices")
  print("Dropped {choices} from {tally.questions.with_noun("question", "questions")}.\n")
}

fn check(found: Bank, options: Check) {
  wished: Wishes? = if options.skip.is_empty() and options.avoid.is_empty() {
    none
  } else {
    read_wishes(found, skip: options.skip, avoid: options.avoid)
  }

  print(summary.describe(found, wished))
}

fn run(command: Command) -> Bank {
  :make(files, _) | :check(files, _) | :clean(files) = command
  found = read_bank(files)
  match command {
    :make(_, options) => make(found, options)
    :check(_, options) => check(found, options)
    :clean(_) => print(clean_copy.write(found))
  }

  found
}

fn main() -> u8 {
  command = cli.read<Command>("quizbank") catch e { return cli.report(e) }
  found = run(command) catch refusal {
    io.print_error("quizbank: {refusal.message}")
    return 2
  }

  if found.flawed == 0 { return 0 }
  io.print_error(
    "quizbank: {found.flawed.with_noun("flawed question was", "flawed questions were")} set aside"
  )
  1
}
