// These tests run the real main on a simulated machine.
import server/scenarios {
  CommandResult, check_all_or_nothing, check_concurrent, read_file, run_command, write_file,
}
import ./commands { contents, with_files }
import ./paper { Topic }
import ./samples { biology, chemistry }

const banks: List<(Text, Text)> = [
  ("biology.txt", biology),
  ("chemistry.txt", chemistry),
  ("flawed.txt", "1. Why?\na. x\nb. y\n2. How?\n*a. x\nb. y\n"),
]

test "check shows each file's conventions, and the topics" with scenarios {
  expected = """
    biology.txt: 8 questions, numbered "1.", lettered "a.", answers starred in front
    chemistry.txt: 5 questions, numbered "Q1:", lettered "(A)", answers starred at the end

    Topic      Questions  Passages
    Cells              6         1
    Nutrition          2         0
    chemistry          5         1

    """
  with_files(banks, () => {
    expect run_command("check biology.txt chemistry.txt") == CommandResult { stdout: expected }
  })
}

test "a flawed question is reported, and the exit code is 1" with scenarios {
  with_files(banks, () => {
    result = run_command("check flawed.txt")
    expect result.exit_code == 1 and result.stdout.starts_with("flawed.txt: 1 question,")
    expect result.stderr.lines() == [
      "flawed.txt:1: question 1 is set aside: no answer is marked",
      "quizbank: 1 flawed question was set aside",
    ]
  })
}

fn refusal(message: Str) -> CommandResult {
  CommandResult { exit_code: 2, stderr: "quizbank: {message}\n" }
}

test "a file that can't be read stops the command" with scenarios {
  with_files(banks, () => {
    write_file("bank.docx", "PK\u{0}")
    expect run_command("check biology.txt gone.txt") == refusal("gone.txt: no such file or folder")
    expect run_command("check bank.docx")
      == refusal("bank.docx isn't plain text, so save it as a .txt file first")
    expect run_command("check").exit_code == 2
  })
}

test "cleaning a clean copy changes nothing" with scenarios {
  with_files(banks, () => {
    first = run_command("clean biology.txt chemistry.txt flawed.txt")
    expect first.exit_code == 1 and first.stdout.contains("\n// 1. Why?\n")
    write_file("clean.txt", first.stdout)
    expect run_command("clean clean.txt") == CommandResult { stdout: first.stdout }
  })
}

test "make writes each version's test and key, and the clean copy" with scenarios {
  with_files(banks, () => {
    expect run_command(
      "make biology.txt chemistry.txt -o quiz -t cells=4 -t chemistry=3 -n 3 --seed 7 --title 'Unit 1'"
    ) == CommandResult { stdout: "Wrote 3 versions of 7 questions to quiz (seed 7).\n" }
    for number in 1..=3 {
      expect contents("quiz/test-{number}.txt").starts_with("Unit 1\nVersion {number}\n")
      key = contents("quiz/key-{number}.txt")
      expect key.count("Cells") == 4 and key.count("chemistry") == 3 and key.count("Nutrition") == 0
    }

    expect read_file("quiz/test-4.txt") is none
    expect contents("quiz/bank.txt") == run_command("clean biology.txt chemistry.txt").stdout
  })
}

test "the seed on a key repeats its run, even from the clean copy" with scenarios {
  with_files(banks, () => {
    expect run_command("make biology.txt -o first -t Cells=3").exit_code == 0
    (_, some(after)) = contents("first/key-1.txt").cut_text("(seed ") else panic("it has a seed")
    expect run_command(
      "make first/bank.txt -o again -t Cells=3 --seed {after.cut(')').0}"
    ).exit_code == 0
    for name in ["test-1", "test-2", "key-1", "key-2", "bank"] {
      expect contents("again/{name}.txt") == contents("first/{name}.txt")
    }
  })
}

// Each question's number in bank.txt, and then its answer, as in "2D 11C".
fn key_in_brief(path: Str) -> Text {
  rows = contents(path).lines()[4..].map(row => row.words().map(word => "{word}"))
  rows.map(row => row[2] + row[1]).join(" ")
}

test "a seed on an old key still gives the same versions" with scenarios {
  (options, first, second) = each(
    (
      "--seed 7",
      "2D 11C 12B 4B 5A 6D 1C 7B 8A 13C 9D 3C 10B",
      "10C 9D 13B 3C 4D 5B 6D 7B 11B 12A 1A 8A 2D",
    ),
    ("--seed 7 -t chemistry=3 -t Cells=4", "9D 1A 10C 4A 5C 6D 13C", "13C 9D 1B 10C 4A 5B 6D"),
    ("--seed 8 -t Cells=5 -t Nutrition=1", "7B 4A 5A 6D 1A 3C", "7B 3C 4D 5A 6D 1A"),
  )
  with_files(banks, () => {
    expect run_command("make biology.txt chemistry.txt -o quiz {options}").exit_code == 0
    expect key_in_brief("quiz/key-1.txt") == first and key_in_brief("quiz/key-2.txt") == second
  })
}

test "make says when it has had to compromise" with scenarios {
  with_files(banks, () => {
    write_file(
      "ice.txt",
      "Questions 1-2 refer to ice.\n1. Cold?\n*a. Yes\nb. No\n2. Wet?\n*a. Yes\nb. No",
    )
    expect run_command("make ice.txt -o quiz -t ice=1").stderr.lines() == [
      "quizbank: to meet the quota for ice, a passage has only some of its questions",
      "quizbank: there's so little to shuffle that some versions have the same key",
    ]
    expect contents("quiz/test-1.txt").contains("Question 1 refers to ice.")

    expect run_command("make flawed.txt -o other").exit_code == 1
    expect not contents("other/test-1.txt").contains("Why?")
  })
}

test "make writes nothing if it can't do what's asked" with scenarios {
  with_files(banks, () => {
    write_file("empty.txt", "")
    expect run_command("make empty.txt -o quiz") == refusal("there are no usable questions")
    expect run_command("make biology.txt -o quiz -t Cells=7")
      == refusal("Cells has 6 usable questions, and its quota is 7")
    expect run_command("make biology.txt -o quiz -t Sells=1")
      == refusal("there's no topic \"Sells\". The topics are: Cells, Nutrition")
    expect run_command("make biology.txt -o quiz -t Cells=1 -t cells=2")
      == refusal("Cells is given two quotas")
    for options in ["-t Cells=0", "-t Cells", "-n 0", "--seed -1"] {
      expect run_command("make biology.txt -o quiz {options}").exit_code == 2
    }

    expect read_file("quiz/bank.txt") is none
  })
}

test "nothing is ever overwritten" with scenarios {
  with_files(banks, () => {
    expect run_command("make biology.txt -o quiz").exit_code == 0
    key = contents("quiz/key-1.txt")
    for out in ["quiz", "biology.txt"] {
      expect run_command("make biology.txt -o {out}")
        == refusal("can't write {out}: it's already there, so choose a new name")
    }

    expect contents("quiz/key-1.txt") == key and contents("biology.txt") == biology
  })
}

test "a crash or a failing disk leaves the whole folder or none of it" with scenarios {
  with_files(banks, () => check_all_or_nothing("make biology.txt -o quiz -n 1 --seed 1"))
}

test "two runs at once never mix their tests and keys" with scenarios {
  with_files(
    banks,
    () => check_concurrent(
      "make biology.txt -o quiz -n 1 --seed 1",
      "make biology.txt -o quiz -n 1 --seed 2",
      busy: ["busy"],
    ),
  )
}

test "the printed sheets keep every rule, however the banks were typed" (
  typed: paper.Bank,
  wanted: [u8; 3],
  seed: u32,
) with scenarios {
  available = Topic.all.map(topic => typed.ids_in(topic))
  quotas = List.filled_by(3, at => Int(wanted[at]) % (available[at].size + 1))
  with_files([], () => {
    var command = "make -o quiz --seed {seed}"
    for at, text in typed.typed() {
      write_file("bank{at}.txt", text)
      command.add(" bank{at}.txt")
    }

    for at, topic in Topic.all {
      if quotas[at] > 0 { command.add(" -t {topic.name}={quotas[at]}") }
    }

    exit_code = run_command(command).exit_code
    if available.flatten().is_empty() {
      expect exit_code == 2
      return
    }

    expect exit_code == if typed.has_flaws() { 1 } else { 0 }
    clean = contents("quiz/bank.txt")
    first = typed.mark(contents("quiz/test-1.txt"), contents("quiz/key-1.txt"), clean)
    second = typed.mark(contents("quiz/test-2.txt"), contents("quiz/key-2.txt"), clean)
    expect Set.of(first).size == first.size and first.sorted() == second.sorted()
    for at, ids in available {
      expect first.count(id => ids.has(id)) == if quotas.sum() == 0 { ids.size } else { quotas[at] }
    }
  })
}

fn expect_quota_for(topic: Str) {
  with_files(banks, () => {
    write_file("laws.txt", "Topic: {topic}\n1. Why?\n*a. x\nb. y\n")
    expect run_command("make laws.txt biology.txt -o quiz --seed 1 '--topic={topic}=1'")
      == CommandResult { stdout: "Wrote 2 versions of 1 question to quiz (seed 1).\n" }
  })
}

test "a topic with an equals sign can have a quota" with scenarios { expect_quota_for("F = ma") }

test "and so can one with any other punctuation" with scenarios {
  expect_quota_for("pH{each("=", "==", ",", ":", " - ", "/", "#", "é")}7")
}
