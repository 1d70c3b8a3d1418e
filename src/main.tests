// Runs the real main on a simulated machine. The tests here are of its files and streams, and each
// rule has its own file in tests/.
import server/scenarios { CommandResult, run_command, start_command, write_file }
import ./tests/books { croft }

pub fn with_tool(scene: fn()) {
  scenarios.run(main, autostart: false, files: [("croft.csv", croft)], scene)
}

pub fn printed(lines: Str) -> CommandResult { CommandResult { stdout: "{lines}\n" } }

pub fn stopped(exit_code: u8, message: Str) -> CommandResult {
  CommandResult { exit_code, stderr: "flock: {message}\n" }
}

// Each ewe whose choice can't be kept comes with the reason.
pub fn warned(lines: Str, unmet: [(Text, Text)]) -> CommandResult {
  warnings = unmet.map(((ewe, reason)) => "flock: warning: {ewe} gets no ram, since her {reason}\n")
  CommandResult { ..printed(lines), stderr: warnings.join("") }
}

test "a file that can't be read, and a wrong option" with scenarios {
  with_tool(() => {
    write_file("latin1.csv", [0x4d, 0xf2, 0x72])
    expect run_command("inbreeding latin1.csv") == stopped(1, "the pedigree isn't UTF-8 text")
    expect run_command("inbreeding x") == stopped(2, "\"x\": no such file or folder")
    expect run_command("inbreeding croft.csv --threads 0").exit_code == 2
    expect run_command("inbreeding croft.csv --places 19").exit_code == 2
  })
}

test "a reader that goes away ends the tool with 141" with scenarios {
  with_tool(() => {
    process = start_command("inbreeding croft.csv")
    process.close_output()
    expect process.wait_for_exit(1m) == 141
  })
}

test "a long answer is printed whole and in order" with scenarios {
  var book = "id,sire,dam,sex,available\nram,,,M,yes\n", expected = "ewe,rank,ram,kinship,note"
  for number in 0..1100 {
    book.add("e{number},ram,,F,\n")
    expected.add("\ne{number},,,,no ram is within the limit; e{number} is missing dam")
  }

  with_tool(() => {
    expect run_command("matings - --limit 0.1", input: book) == printed(expected)
  })
}
