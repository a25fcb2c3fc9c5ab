// These tests run the real main on a simulated machine.
import server/scenarios { CommandResult, run_command, write_file }
import ./samples { biology, chemistry }

fn with_banks(scene: fn()) {
  scenarios.run(main, autostart: false, () => {
    write_file("biology.txt", biology)
    write_file("chemistry.txt", chemistry)
    write_file("flawed.txt", "1. Why?\na. x\nb. y\n2. How?\n*a. x\nb. y\n")
    scene()
  })
}

test "check shows each file's conventions, and the topics" with scenarios {
  expected = """
    biology.txt: 8 questions, numbered "1.", lettered "a.", answers starred in front
    chemistry.txt: 5 questions, numbered "Q1:", lettered "(A)", answers starred at the end

    Topic      Questions  Passages
    Cells              6         1
    Nutrition          2         0
    chemistry          5         1

    """
  with_banks(() => {
    expect run_command("check biology.txt chemistry.txt") == CommandResult { stdout: expected }
  })
}

test "a flawed question is reported, and the exit code is 1" with scenarios {
  with_banks(() => {
    result = run_command("check flawed.txt")
    expect result.exit_code == 1 and result.stdout.starts_with("flawed.txt: 1 question,")
    expect result.stderr.lines() == [
      "flawed.txt:1: question 1 is set aside: no answer is marked",
      "quizbank: 1 flawed question was set aside",
    ]
  })
}

fn refusal(message: Str) -> CommandResult {
  CommandResult { exit_code: 2, stderr: "quizbank: {message}\n" }
}

test "a file that can't be read stops the command" with scenarios {
  with_banks(() => {
    write_file("bank.docx", "PK\u{0}")
    expect run_command("check biology.txt gone.txt") == refusal("gone.txt: no such file or folder")
    expect run_command("check bank.docx")
      == refusal("bank.docx isn't plain text, so save it as a .txt file first")
    expect run_command("check").exit_code == 2
  })
}

test "cleaning a clean copy changes nothing" with scenarios {
  with_banks(() => {
    first = run_command("clean biology.txt chemistry.txt flawed.txt")
    expect first.exit_code == 1 and first.stdout.contains("\n// 1. Why?\n")
    write_file("clean.txt", first.stdout)
    expect run_command("clean clean.txt") == CommandResult { stdout: first.stdout }
  })
}
