// No message passes a control character to the terminal.
import shlex
import sim
import server/scenarios { CommandResult, run_command }
import /src/main { stopped, with_tool }
import ./books { header }

// An argument can't hold a zero byte.
const controls = List
  .filled_by(0xffff, code => u32(code + 1))
  .filter_map(code => Char.of(code))
  .filter(character => character.is_unsafe_to_print())

// Returns a word with control characters in it, and what a message should show for it.
fn any_odd_word() -> (Text, Text) {
  var word = "x", shown = "x"
  for _ in 0..1 + Sim.below(4) {
    control = "{sim.one_of(['\n', '\t', '\u{1b}', sim.one_of(controls)])}"
    plain: Text = sim.one_of(["[31m", "[0m", "[2J", "ò\u{a0}ò", `\n`, `"a" {b}`, "z".repeat(1200)])
    word.add(control + plain)
    shown.add(control.bytes.map(byte => `\x` + Int(byte).hex(2)).join("") + plain)
  }

  (word, shown)
}

fn quoted(cell: Str) -> Text { "\"{cell.replace("\"", "\"\"")}\"" }

fn expect_one_safe_line(result: CommandResult) {
  expect result.exit_code != 0 and result.stdout.is_empty()
  expect result.stderr.char_list().filter(character => character.is_unsafe_to_print()) == ['\n']
}

test "a line break, a tab or a color code is escaped in an error" with scenarios {
  with_tool(() => {
    expect run_command("inbreeding -", input: "{header}Angus,,,\"ra\nm\u{1b}[31m\",yes\n")
      == stopped(1, `line 2: the sex should be ram or ewe, not ra\x0am\x1b[31m`)
    expect run_command("inbreeding -", input: "{header}Angus,,,ram,y\tes\n")
      == stopped(1, `line 2: available should be yes or no, not y\x09es`)
    expect run_command("kinship croft.csv Angus 'Fl\u{1b}[31mora'")
      == stopped(1, `the pedigree has no animal Fl\x1b[31mora`)
  })
}

test "an error shows a word's control characters escaped, and the rest as it is" (_run: u8)
    with scenarios {
  (word, shown) = any_odd_word()
  with_tool(() => {
    expect run_command("inbreeding -", input: "{header}a,,,{quoted(word)},\n")
      == stopped(1, "line 2: the sex should be ram or ewe, not {shown}")
    expect run_command("inbreeding -", input: "{header}a,,,M,{quoted(word)}\n")
      == stopped(1, "line 2: available should be yes or no, not {shown}")
    expect run_command(
      "plan - --limit 1 --capacity 1",
      input: "capacity,{header}{quoted(word)},a,,,M,yes\n",
    ) == stopped(1, "line 2: the capacity should be a whole number from 0 to 1000000, not {shown}")
    expect run_command(
      "plan - --limit 1 --capacity 1",
      input: "chosen_ram,{header}{quoted(word)},a,,,F,yes\n",
    ) == stopped(1, "line 2: {shown} is chosen for a, but isn't in the pedigree")
    expect run_command(shlex.join(["kinship", "croft.csv", word, "Isla"]))
      == stopped(1, "the pedigree has no animal {shown}")
  })
}

test "no cell and no argument gets a control character to the terminal" (_run: u8) with scenarios {
  (word, _) = any_odd_word()
  cells = "id,sire,dam,sex,available,a,,,M,yes".split(',').map(cell => copy cell)
  commands = [
    "inbreeding croft.csv --places 3 --threads 1",
    "kinship croft.csv Isla Angus --depth 2",
    "matings croft.csv --limit 1 --top 2",
    "plan croft.csv --limit 1 --capacity 2",
  ]

  with_tool(() => {
    for at in 0..cells.size {
      var damaged = copy cells
      damaged[at] = quoted(cells[at] + word)
      book = damaged.chunks(5).map(row => row.join(",")).join("\n")
      expect_one_safe_line(run_command("matings - --limit 1", input: book))
    }

    for command in commands {
      for at in 0..command.words().count() {
        var arguments = command.words().map(argument => copy argument)
        arguments[at].add(word)
        expect_one_safe_line(run_command(shlex.join(arguments.map(argument => argument[..]))))
      }
    }
  })
}
