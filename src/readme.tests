// Runs README.md's examples as they're shown there, from the project's top.
import server/scenarios { run_command, write_file }
import ./main { text_of, with_tool }

const readme: Str = embed "../README.md"
const examples = embed "../examples/"

test "each command in README.md prints the file that's linked next" with scenarios {
  with_tool(() => {
    for (name, bytes) in examples { write_file("examples/{name}", bytes) }
    shown = readme.split_text("\n    tmp/main ").list()[1..]
    expect shown.size == 5
    for example in shown {
      (arguments, some(prose)) = example.cut('\n') else panic("a command has its own line")
      (_, some(link)) = prose.cut_text("](examples/") else panic("its output is linked")
      expect run_command(arguments).stdout == text_of(examples, link.cut(')').0)
    }
  })
}
