// Runs the real main with --choices.
import server/scenarios { CommandResult, read_file, run_command, write_file }
import ./commands { contents, numbers_on, with_bank, with_files }
import ./paper { Topic }
import ./samples { biology, chemistry }

const bank = """
  Topic: Cells

  1. Which organelle makes proteins?
  a. nucleus
  *b. ribosome
  c. vacuole
  d. lysosome

  2. Cells come from other cells.
  *a. True
  b. False

  Topic: Forces

  3. What does a newton measure?
  a. time
  b. mass
  c. length
  d. energy
  *e. force

  4. Which is a vector?
  a. speed
  *b. velocity
  c. distance

  """

fn make(options: Str) -> CommandResult { run_command("make bank.txt --out {options}") }

fn success(wrote: Str, dropped: Str) -> CommandResult {
  CommandResult { stdout: "Wrote {wrote}.\nDropped {dropped}.\n" }
}

test "make says what it dropped, and the folder is like any other" with scenarios {
  with_bank(bank, () => {
    expect make("quiz --choices 3 --versions 3 --seed 1")
      == success("3 versions of 4 questions to quiz (seed 1)", "3 choices from 2 questions")
    expect run_command("clean quiz/bank.txt") == run_command("clean bank.txt")
    expect contents("quiz/bank.txt") == run_command("clean bank.txt").stdout

    expect make("two --keep quiz --skip 1 --choices 2 --seed 2")
      == success("2 versions of 3 questions to two (seed 2)", "4 choices from 2 questions")
    expect make("forces --topic Forces=2 --choices 4 --seed 3")
      == success("2 versions of 2 questions to forces (seed 3)", "1 choice from 1 question")
    expect make("five --avoid forces --choices 5 --seed 4")
      == success("2 versions of 2 questions to five (seed 4)", "0 choices from 0 questions")

    expect make("whole --keep forces --seed 5")
      == CommandResult { stdout: "Wrote 2 versions of 2 questions to whole (seed 5).\n" }
    expect contents("whole/test-1.txt").contains("\n   E. ")
  })
}

test "anything but a whole number of at least 2 is refused" with scenarios {
  with_bank(bank, () => {
    for value in ["1", "0", "-3", "2.5", "three", "3,4", "''", ""] {
      result = make("quiz --choices {value}")
      expect result.exit_code == 2 and result.stdout == "" and result.stderr.contains("--choices")
      expect read_file("quiz/bank.txt") is none
    }
  })
}

test "a question that has to keep more gets one warning, by its number in the clean copy"
    with scenarios {
  metals = """
    11. Which is a noble gas?
    *a. argon
    b. oxygen
    c. nitrogen
    d. chlorine

    12. Which are metals? Choose all that apply.
    *a. iron
    b. sulfur
    *c. tin
    d. neon
    *e. zinc
    f. iodine

    """
  with_bank(metals, () => {
    expect make("quiz --choices 3 --seed 5") == CommandResult {
      stdout: "Wrote 2 versions of 2 questions to quiz (seed 5).\nDropped 3 choices from 2 questions.\n",
      stderr: "quizbank: question 2 of the clean copy has to keep 4 choices\n",
    }
  })
}

test "one that can lose none has the warning, and isn't counted" with scenarios {
  with_bank(biology, () => {
    expect make("quiz --use 3,6 --choices 3 --seed 1") == CommandResult {
      stdout: "Wrote 2 versions of 2 questions to quiz (seed 1).\nDropped 0 choices from 0 questions.\n",
      stderr: "quizbank: question 6 of the clean copy has to keep 4 choices\n",
    }
  })
}

test "a passage's questions lose choices too, and a flawed question's aren't counted"
    with scenarios {
  lab = """
    Use this for questions 1-2. Potato cubes are left in salt water for an hour.

    1. What happens to the cubes?
    *a. They shrink
    b. They swell
    c. They sprout
    d. They dissolve

    2. What leaves the cells?
    a. salt
    *b. water
    c. starch

    3. Which has no nucleus?
    a. yeast
    b. an amoeba
    c. a bacterium
    d. moss

    """
  with_bank(lab, () => {
    result = make("quiz --choices 2 --seed 6")
    expect result.exit_code == 1 and result.stderr.contains("set aside")
    expect result.stdout
      == "Wrote 2 versions of 2 questions to quiz (seed 6).\nDropped 3 choices from 2 questions.\n"
    expect contents("quiz/test-1.txt").contains("Use this for questions 1-2. Potato")
  })
}

test "a seed picks the same questions as without it, and repeats the same sheets" with scenarios {
  options = "-t Cells=2 -t chemistry=3 --seed {each(1..=5)}"
  with_bank(biology, () => {
    write_file("chemistry.txt", chemistry)
    expect make("class chemistry.txt {options}").exit_code == 0
    expect make("fewer chemistry.txt {options} --choices 2").exit_code == 0
    expect numbers_on("fewer") == numbers_on("class")

    expect run_command("make fewer/bank.txt --out again {options} --choices 2").exit_code == 0
    for name in ["test-1", "test-2", "key-1", "key-2", "bank"] {
      expect contents("again/{name}.txt") == contents("fewer/{name}.txt")
    }
  })
}

test "the printed sheets keep every rule, and every version loses the same choices" (
  typed: paper.Bank,
  extra: u8,
  seed: u32,
) with scenarios {
  limit = 2 + Int(extra) % 4
  ids = Topic.all.flat_map(topic => typed.ids_in(topic))
  with_files([], () => {
    var command = "make -o quiz --seed {seed} --choices {limit}"
    for at, text in typed.typed() {
      write_file("bank{at}.txt", text)
      command.add(" bank{at}.txt")
    }

    result = run_command(command)
    if ids.is_empty() {
      expect result.exit_code == 2
      return
    }

    expect result.exit_code == if typed.has_flaws() { 1 } else { 0 }
    clean = contents("quiz/bank.txt")
    sheets = [1, 2].map(version => contents("quiz/test-{version}.txt"))
    for at, sheet in sheets {
      expect typed.mark(sheet, contents("quiz/key-{at + 1}.txt"), clean, limit).sorted()
        == ids.sorted()
    }

    expect paper.contents_of(sheets[0]) == paper.contents_of(sheets[1])

    drops = typed.drops(ids, limit)
    ["Dropped", choices, _, "from", questions, _] =
      result.stdout.lines()[1].words().list() else panic("a count of what was dropped")
    expect choices == "{drops.choices}" and questions == "{drops.questions}"

    warned = result.stderr.lines().filter(line => line.contains("has to keep"))
    expect warned.size == drops.over_limit.size
    for id in drops.over_limit {
      number = clean.cut_text(". Which metal is in sample {id}?").0.cut_last('\n').1 else ""
      expect warned.any(line => line.contains(" question {number} "))
    }
  })
}
