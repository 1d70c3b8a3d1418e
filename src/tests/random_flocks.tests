// Each command's whole output is compared with the models, on random flocks.
import sim
import server/scenarios { run_command, write_file }
import /src/fraction { one }
import /src/main { printed, stopped, warned, with_tool }
import /src/pedigree { Entry }
import /src/sample_flocks { Shape, id }
import /src/textbook
import ./books { with_capacities, with_choices }
import ./model { Eighths, Few, Model }
import ./season_model { Season }

test "every command prints just what the textbook gives" (
  shape: Shape,
  depth: Few,
  limit: Eighths,
  top: Few,
  picks: (u8, u8),
) with scenarios {
  // A book this small has at most 30 generations, so nothing is rounded.
  size = 10 + shape.size % 24
  book = sample_flocks.in_birth_order(Shape { ..shape, size, reach: 8 + shape.reach % 8 })
  model = Model { book, pairs: textbook.kinship_table(book), depth }
  (first, second) = (Int(picks.0) % book.size, Int(picks.1) % book.size)
  options = "--places 18 --depth {depth}"
  with_tool(() => {
    write_file("book.csv", sample_flocks.as_csv(book))
    expect run_command("inbreeding book.csv {options}") == printed(model.inbreeding())
    expect run_command("kinship book.csv {id(first)} {id(second)} {options}")
      == printed(model.kinship(first, second))

    command = "matings book.csv --limit {F64(limit) / 8.0} --top {top} {options}"
    expect run_command(command) == printed(model.matings(Int(one / 8) * limit, top))
    expect run_command("{command} --skip-flagged")
      == if model.rams(true).is_empty() {
        stopped(1, "no ram is left: every available ram is flagged for missing ancestry")
      } else {
        printed(model.matings(Int(one / 8) * limit, top, skip_flagged: true))
      }
  })
}

test "a plan is the best by the textbook's kinships, and --by-ram sums up the same one" (
  shape: Shape,
  depth: Few,
  limit: Eighths,
  skip_flagged: Bool,
) with scenarios {
  expect_textbook_plan(shape, depth, limit, skip_flagged, has_choices: false)
}

test "so is a plan with chosen rams, whether or not the choices can be kept" (
  shape: Shape,
  depth: Few,
  limit: Eighths,
  skip_flagged: Bool,
) with scenarios {
  expect_textbook_plan(shape, depth, limit, skip_flagged, has_choices: true)
}

fn expect_textbook_plan(
  shape: Shape,
  depth: Int,
  limit: Int,
  skip_flagged: Bool,
  has_choices: Bool,
) {
  size = 10 + shape.size % 16
  book = sample_flocks.in_birth_order(Shape { ..shape, size, reach: 8 + shape.reach % 8 })
  model = Model { book, pairs: textbook.kinship_table(book), depth }
  usual = Sim.below(3)
  var capacities = Map<Entry, Int>(), cells = List<(Text, Text)>()
  for ram in model.rams(false) {
    own = sim.one_of([none, some(Sim.below(3))])
    if own is some(number) { cells.push((id(ram), "{number}")) }
    if (own else usual) > 0 and model.rams(skip_flagged).has(ram) {
      capacities[ram] = own else usual
    }
  }

  var text = with_capacities(sample_flocks.as_csv(book), cells), choices = Map<Entry, Entry>()
  if has_choices {
    // The fewer rams there are to choose from, the likelier it is that one is overbooked.
    rams = List<Entry>.filled_by(1 + Sim.below(book.size / 2), _ => 2 * Sim.below(book.size / 2))
    for ewe in model.ewes() {
      if Sim.below(2) == 0 { choices[ewe] = sim.one_of(rams) }
    }

    text = with_choices(text, choices.map((ewe, ram) => (id(ewe), id(ram))))
  }

  expected = Season { model, capacities, limit: Int(one / 32) * limit, choices }
  command = "plan book.csv --limit {F64(limit) / 32.0} --capacity {usual} --places 18 --depth {depth}"
    + if skip_flagged { " --skip-flagged" } else { "" }
  with_tool(() => {
    write_file("book.csv", text)
    result = run_command(command)
    if capacities.is_empty() {
      expect result.exit_code == 1 and result.stdout.is_empty()
      expect result.stderr.starts_with("flock: no ram is left: ")
      return
    }

    plan = expected.read_plan(result.stdout)
    unmet =
      choices.keys().filter(ewe => not plan.has(ewe)).map(ewe => (id(ewe), expected.why_none(ewe)))
    expect result == warned(expected.by_ewe(plan), unmet)
    expected.expect_best(plan)
    expect run_command("{command} --by-ram") == warned(expected.by_ram(plan), unmet)
  })
}
