// Runs the real main with the options that choose what goes on a test.
import server/scenarios { CommandResult, read_file, remove_file, run_command, write_file }
import ./commands { contents, numbers_on, with_bank, with_files }
import ./paper { Topic }

const bank = """
  Topic: Cells

  1. Which organelle makes proteins?
  a. nucleus
  *b. ribosome

  2. Which does a plant cell have?
  a. a wall
  b. centrioles
  c. chloroplasts
  *d. both a and c

  Use this for questions 3-5. Potato cubes are left in salt water for an hour.

  3. What happens to the cubes?
  *a. They shrink
  b. They swell

  4. What is measured?
  *a. mass
  b. color

  5. What leaves the cells?
  a. salt
  *b. water

  Topic: Forces

  6. What does a newton measure?
  *a. force
  b. time

  7. Which is a vector?
  a. speed
  *b. velocity

  8. What slows a sliding box?
  *a. friction
  b. inertia

  """

// Makes a test from bank.txt in a new folder, with no warning but that its keys may be alike.
fn made(folder: Str, options: Str) -> List<Int> {
  result = run_command("make bank.txt --out {folder} {options}")
  expect result.exit_code == 0 and result.stderr.lines().all(line => line.ends_with("the same key"))
  numbers_on(folder)
}

fn expect_refusal(options: Str, message: Str) {
  expect run_command("make bank.txt --out refused {options}")
    == CommandResult { exit_code: 2, stderr: "quizbank: {message}\n" }
  expect read_file("refused/bank.txt") is none
}

test "with no quotas, a test is just what's asked for, and bank.txt is still whole" with scenarios {
  with_bank(bank, () => {
    expect run_command("make bank.txt --out quiz --use 2,4-5 --use 6 --seed 1")
      == CommandResult { stdout: "Wrote 2 versions of 4 questions to quiz (seed 1).\n" }
    expect numbers_on("quiz") == [2, 4, 5, 6]
    expect contents("quiz/bank.txt") == run_command("clean bank.txt").stdout

    expect made("again", "--use 6,5,4 --use 2,4 --skip 1 --skip 1 --seed 1") == [2, 4, 5, 6]
    expect contents("again/test-2.txt") == contents("quiz/test-2.txt")
  })
}

test "a passage is printed once above the questions that it has, or not at all" with scenarios {
  with_bank(bank, () => {
    expect made("ends", "--use 5,3") == [3, 5]
    sheet = contents("ends/test-1.txt")
    expect sheet.count("Potato") == 1 and sheet.contains("Use this for questions 1-2.")
    expect sheet.contains("\n1. What happens") and sheet.contains("\n2. What leaves")

    expect made("rest", "--skip 3-5") == [1, 2, 6, 7, 8]
    expect not contents("rest/test-1.txt").contains("Potato")
  })
}

test "what's asked for counts toward its quota, and only a quota's cut has a warning"
    with scenarios {
  with_bank(bank, () => {
    expect made("one", "--use 4 -t Cells=1") == [4]
    expect made("two", "--use 7 --skip 1-2,4,6 -t Cells=2 -t Forces=2") == [3, 5, 7, 8]
    expect run_command("make bank.txt -o cut --use 4 --skip 1-2 -t Cells=2").stderr
      == "quizbank: to meet the quota for Cells, a passage has only some of its questions\n"
    expect numbers_on("cut") == [3, 4]
  })
}

test "numbers that can't be granted are refused" with scenarios {
  with_bank(bank, () => {
    how = "a list is like 3,7-9, and its ranges go from low to high"
    expect_refusal("--use x", "--use \"x\": {how}")
    expect_refusal("--skip 1 --skip 8-7", "--skip \"8-7\": {how}")
    expect_refusal("--use 2,9", "--use \"2,9\": the clean copy has no question 9")
    expect_refusal("--use 1-3 --skip 3", "--use and --skip both name question 3")
    expect_refusal("--skip 1-8", "the test would have no questions")
    expect_refusal(
      "--use 1-3 -t cells=2",
      "3 questions are asked for from Cells, and its quota is 2",
    )
    expect_refusal("--use 7 -t Cells=2", "a question is asked for from Forces, which has no quota")
    expect_refusal(
      "--use 1 --skip 3-5 -t Cells=3",
      "Cells has 2 usable questions left, and its quota is 3",
    )
  })
}

const bank_line =
  "bank.txt: 8 questions, numbered \"1.\", lettered \"a.\", answers starred in front\n\n"

test "check says how many of each topic are left" with scenarios {
  rows = """
    Topic   Questions  Passages  Left
    Cells           5         1     2
    Forces          3         0     0

    """
  with_bank(bank, () => {
    expect run_command("check bank.txt --skip 3-7 --skip 7-8")
      == CommandResult { stdout: bank_line + rows }
    expect run_command("check bank.txt --skip 9") == CommandResult {
      exit_code: 2,
      stderr: "quizbank: --skip \"9\": the clean copy has no question 9\n",
    }
  })
}

// The same questions in other places, with one reworded, one relettered and one star moved.
const later = """
  Topic: Forces

  1. Which is a vector?
  a. speed
  *b. velocity

  2. What is measured in newtons?
  *a. force
  b. time

  3. What slows a sliding box?
  *a. friction
  b. inertia

  Topic: Plants

  4. Which does a plant cell have?
  a. centrioles
  b. chloroplasts
  c. a wall
  *d. both b and c

  Topic: Cells

  5. Which organelle makes proteins?
  a. nucleus
  *b. ribosome

  Use this for questions 6-8. Potato cubes are left in salt water for an hour.

  6. What happens to the cubes?
  *a. They shrink
  b. They swell

  7. What is measured?
  a. mass
  *b. color

  8. What leaves the cells?
  a. salt
  *b. water

  """

fn with_quiz(scene: fn()) {
  with_bank(bank, () => {
    expect made("quiz", "--use 2,4-6 --seed 1") == [2, 4, 5, 6]
    scene()
  })
}

fn gone(folder: Str, number: Int) -> Text {
  "quizbank: {folder}: question {number} of its bank.txt is no longer a usable one in your banks\n"
}

test "an earlier test's questions are known in a bank that has changed" with scenarios {
  expected = """
    later.txt: 8 questions, numbered "1.", lettered "a.", answers starred in front

    Topic   Questions  Passages  Left
    Forces          3         0     3
    Plants          1         0     0
    Cells           4         1     2

    """
  with_quiz(() => {
    write_file("later.txt", later)
    expect run_command("check later.txt --avoid quiz")
      == CommandResult { stdout: expected, stderr: gone("quiz", 6) }
    expect run_command("make later.txt -o again --keep quiz --seed 1") == CommandResult {
      stdout: "Wrote 2 versions of 3 questions to again (seed 1).\n",
      stderr: gone("quiz", 6),
    }

    expect numbers_on("again") == [4, 7, 8]
  })
}

test "a swap keeps a test but for what's skipped" with scenarios {
  rows = """
    Topic   Questions  Passages  Left
    Cells           5         1     1
    Forces          3         0     0

    """
  with_quiz(() => {
    expect made("swap", "--keep quiz --skip 6 -t Cells=4 -t Forces=2 --skip 1 --seed 2")
      == [2, 3, 4, 5, 7, 8]
    expect run_command("check bank.txt --avoid swap --skip 6")
      == CommandResult { stdout: bank_line + rows }
  })
}

test "a retake has none of a test's questions, unless a number asks for one" with scenarios {
  with_quiz(() => {
    expect made("rest", "--avoid quiz --avoid quiz/") == [1, 3, 7, 8]
    expect_refusal(
      "--avoid quiz -t Cells=3",
      "Cells has 2 usable questions left, and its quota is 3",
    )
    expect_refusal("--avoid quiz --avoid rest", "the test would have no questions")
    expect made("retake", "--avoid quiz --use 5 -t Cells=3 --seed 3") == [1, 3, 5]

    expect_refusal(
      "--keep retake --avoid quiz",
      "--keep and --avoid both name question 5, so settle it with --use or --skip",
    )
    expect made("with", "--keep retake --avoid quiz --use 5") == [1, 3, 5]
    expect made("without", "--keep retake --avoid quiz --skip 5") == [1, 3]
  })
}

test "keeping a test of which nothing is left never gives the rest of the bank" with scenarios {
  with_quiz(() => {
    expect_refusal("--keep quiz --skip 2,4-6", "the test would have no questions")

    write_file("bank.txt", "1. Why?\n*a. x\nb. y\n")
    warnings = [2, 4, 5, 6].map(number => gone("quiz", number)).join("")
    expect run_command("make bank.txt -o again --keep quiz") == CommandResult {
      exit_code: 2,
      stderr: warnings + "quizbank: the test would have no questions\n",
    }
  })
}

test "a folder from before these options can be avoided" with scenarios {
  elements = """
    1. Which is a noble gas?
    *a. argon
    b. oxygen

    2. Which is a halogen?
    a. sodium
    *b. iodine

    3. Which is a gas?
    a. iron
    *b. neon

    4. Which is a metal?
    *a. tin
    b. sulfur

    5. Which is a liquid?
    *a. mercury
    b. zinc

    """
  clean_copy = """
    Topic: elements

    1. Which is a gas?
       A. iron
      *B. neon

    2. Which is a metal?
      *A. tin
       B. sulfur

    3. Which is a liquid?
      *A. mercury
       B. zinc

    """
  key = """
    Test
    Answer key for version 1 (seed 5)

    Question  Answer  In bank.txt  Topic
           1  A                 3  elements
           2  A                 2  elements

    """
  sheet = """
    Test
    Version 1

    Name: ________________________________________   Date: _____________________

    1. Which is a liquid?
       A. mercury
       B. zinc

    2. Which is a metal?
       A. tin
       B. sulfur

    """
  with_bank(bank, () => {
    write_file("elements.txt", elements)
    write_file("old/bank.txt", clean_copy)
    write_file("old/key-1.txt", key)
    write_file("old/test-1.txt", sheet)
    expect run_command("make elements.txt --out retake --avoid old --skip 2 --seed 4")
      == CommandResult { stdout: "Wrote 2 versions of 2 questions to retake (seed 4).\n" }
    expect numbers_on("retake") == [1, 3]
  })
}

fn expect_unreadable(folder: Str, reason: Str) {
  message = "can't tell which questions were on the test in {folder}: {reason}"
  expect_refusal("--keep {folder}", message)
  expect_refusal("--avoid {folder}", message)
  expect run_command("check bank.txt --avoid {folder}")
    == CommandResult { exit_code: 2, stderr: "quizbank: {message}\n" }
}

test "one key and bank.txt are enough, and a folder with less is refused" with scenarios {
  with_quiz(() => {
    expect_unreadable("gone", "gone: no such file or folder")

    for name in ["test-1", "test-2"] { remove_file("quiz/{name}.txt") }
    write_file("quiz/key-1.txt", "PK\u{0}")
    write_file("quiz/key-2.txt", contents("quiz/key-2.txt").replace("\n", "\r\n"))
    expect made("again", "--keep quiz") == [2, 4, 5, 6]

    remove_file("quiz/key-2.txt")
    expect_unreadable("quiz", "it has no answer key that can be read")
    remove_file("again/bank.txt")
    expect_unreadable("again", "again/bank.txt: no such file or folder")
  })
}

test "a folder whose keys no longer lead to its test's questions is refused" with scenarios {
  reason = "its test doesn't have the questions that its keys and bank.txt give"
  with_quiz(() => {
    expect made("cut", "--keep quiz") == [2, 4, 5, 6]
    write_file("cut/key-1.txt", contents("cut/key-1.txt").lines()[..7].join("\n"))
    expect_unreadable("cut", "its keys give different questions")
    remove_file("cut/key-2.txt")
    expect_unreadable("cut", reason)

    write_file("later.txt", later)
    write_file("quiz/bank.txt", run_command("clean later.txt").stdout)
    expect_unreadable("quiz", reason)

    write_file(
      "quiz/bank.txt",
      List.filled_by(8, at => "{at + 1}. Is {at} odd?\n*a. x\nb. y\n").join(""),
    )
    expect_unreadable("quiz", reason)
  })
}

test "a test that was touched up for printing can still be kept" with scenarios {
  with_quiz(() => {
    sheet = contents("quiz/test-1.txt").replace("What is measured?", "What is weighed?")
    write_file("quiz/test-1.txt", "No calculators.\n\n{sheet}\n5. Bonus: explain osmosis.\n")
    expect made("again", "--keep quiz") == [2, 4, 5, 6]
  })
}

// Which options name a question. The tests that are kept and avoided have just those so marked.
type Naming = nothing | use | skip | keep | avoid | keep_but_skip | avoid_but_use | both_but_use

// The ids of a generated bank's questions, each with the number that it has in this text.
fn numbers_by_id(text: Str) -> Map<Int, Int> {
  Map.of_pairs(text.lines().filter_map(line => {
    (number, id) = line.cut_text(". Which metal is in sample ")
    (try (try id).trim_suffix("?").to_int(), try number.to_int())
  }))
}

fn list_of(ids: [Int], clean_copy: Str) -> Text {
  numbers = numbers_by_id(clean_copy)
  ids.map(id => "{numbers.get(id) else panic("it's in the clean copy")}").join(",")
}

test "whatever is chosen, the printed sheets keep every rule" (
  typed: paper.Bank,
  namings: [Naming; 7],
  extras: [u8; 3]?,
  seed: u32,
) with scenarios {
  topics = Topic.all.map(topic => typed.ids_in(topic))
  ids = topics.flatten()
  used = ids.filter(id => namings[id % 7] is :use | :avoid_but_use | :both_but_use)
  skipped = ids.filter(id => namings[id % 7] is :skip | :keep_but_skip)
  kept = ids.filter(id => namings[id % 7] is :keep | :keep_but_skip | :both_but_use)
  avoided = ids.filter(id => namings[id % 7] is :avoid | :avoid_but_use | :both_but_use)
  wanted = used + ids.filter(id => namings[id % 7] is :keep)
  open = ids.filter(id => namings[id % 7] is :nothing)

  // Each quota can be met, and there are none if they'd all be 0.
  counts = List.filled_by(3, at => {
    room = topics[at].count(id => open.has(id))
    extras.map(extra => topics[at].count(id => wanted.has(id)) + Int(extra[at]) % (room + 1)) else 0
  })

  with_files([], () => {
    var files = List<Text>(), options = "--seed {seed}"
    for at, text in typed.typed() {
      write_file("bank{at}.txt", text)
      files.push("bank{at}.txt")
    }

    clean = run_command("clean {files.join(" ")}").stdout
    if not used.is_empty() { options.add(" --use {list_of(used, clean)}") }
    if not skipped.is_empty() { options.add(" --skip {list_of(skipped, clean)}") }

    // The earlier tests had the files in another order, and so other numbers.
    reversed = files.reversed().join(" ")
    for (option, named) in [("keep", kept), ("avoid", avoided)] {
      if named.is_empty() { continue }
      list = list_of(named, run_command("clean {reversed}").stdout)
      expect run_command("make {reversed} -n 1 -o {option} --use {list}").exit_code < 2
      options.add(" --{option} {option}")
    }

    for at, topic in Topic.all {
      if counts[at] > 0 { options.add(" -t {topic.name}={counts[at]}") }
    }

    result = run_command("make {files.join(" ")} -o quiz {options}")
    without_quotas = if used.is_empty() and kept.is_empty() { open } else { wanted }
    if counts.sum() == 0 and without_quotas.is_empty() {
      expect result.exit_code == 2 and read_file("quiz/bank.txt") is none
      return
    }

    expect result.exit_code == if typed.has_flaws() { 1 } else { 0 }
    expect not result.stderr.contains("no longer") and contents("quiz/bank.txt") == clean
    for version in 1..=2 {
      sheet = contents("quiz/test-{version}.txt")
      printed = typed.mark(sheet, contents("quiz/key-{version}.txt"), clean)
      expect Set.of(printed).size == printed.size and wanted.all(id => printed.has(id))
      expect printed.all(id => wanted.has(id) or open.has(id))
      if counts.sum() == 0 {
        expect printed.sorted() == without_quotas.sorted()
      } else {
        expect topics.map(in_topic => Int(printed.count(id => in_topic.has(id)))) == counts
      }
    }
  })
}
