// The example in README.md runs as it's shown.
import server/scenarios { run_command }
import ./commands { contents, with_files }

const readme: Str = embed "../README.md"

test "the bank in the README makes the test and the key that are shown" with scenarios {
  [_, bank, _, commands, _, sheet, _, key, _] = readme.split_text("```\n") else panic("four blocks")
  arguments = commands.cut_text("tmp/main ").1 else panic("it runs the program")
  with_files([("science.txt", bank)], () => {
    result = run_command(arguments.trim())
    expect result.exit_code == 0 and result.stderr == ""
    expect contents("quiz/test-1.txt") == sheet and contents("quiz/key-1.txt") == key
  })
}
