// Generates books with odd spellings and mistakes, to compare the reader with the plain one.
import sim

// How often a generated book has something unusual, and how often something wrong.
type Rarity { unusual: Int, wrong: Int }

fn Rarity.choose(self, usual: Text, unusual: [Text], wrong: [Text]) -> Text {
  if Sim.below(@wrong) == 0 { return sim.one_of(wrong) }
  if Sim.below(@unusual) == 0 { sim.one_of(unusual) } else { usual }
}

fn Rarity.spell(self, cell: Text) -> Text {
  ending = if cell.is_empty() { "" } else { "\r\n" }
  unusual = [" {cell}", "{cell}\t", "\"{cell}\"", "\" {cell}{ending}\""]
  @choose(cell, unusual, [
    "\" \r\n{cell}\"",
    "{cell}\"",
    "\"{cell}",
    "\"{cell}\"x",
    "{cell}\r",
    "{cell},",
    "x\u{7f}{cell}",
    "\"{cell}\"\"\"",
  ])
}

fn any_id(number: Int) -> Text {
  stems = ["", "n", "UK0123", "UK012345678901", "UK0123456789012", "Mòr ", "a very long name "]
  "{stems[number % stems.size]}{number + 1}"
}

// Even numbers are rams, and parents have lower numbers than their lambs.
fn Rarity.cell(self, column: Str, animal: Int) -> Text {
  if column == "note" {
    return @choose("x", ["", "\"a, b\"", "\"\"\"a\"\"\"", "\"a\nb\"", "\u{feff}é"], ["\""])
  }

  is_ram = animal % 2 == 0
  parent = 2 * Sim.below(animal / 2 + 1) - 2 + Int(column == "dam")
  placeholders: List<Text> = ["", "0", "?", "-", "NA", "n/a", "unKnown"]
  @spell(match column {
    "id" =>
      @choose(any_id(animal), ["other{animal}", "\u{feff}{animal}"], placeholders + [any_id(0)])
    "sex" => @choose(
      if is_ram { "M" } else { "f" },
      if is_ram { ["Ram", "male"] } else { ["EWE", "female"] },
      ["", "na", "m", "mal", "femalefemale"],
    )
    "available" => @choose(sim.one_of(["yes", "no", ""]), ["Y", "n", "NO"], ["0", "yess"])
    "capacity" => @choose(sim.one_of(["", "{animal}"]), ["1000000", "+05"], ["2.5", "-1", "n/a"])
    "chosen_ram" => @choose(sim.one_of(["", any_id(2 * Sim.below(animal / 2 + 1))]), placeholders, [
      any_id(animal),
      any_id(animal + 1),
      "sold",
    ])
    else => @choose(if parent < 0 { "" } else { any_id(parent) }, placeholders, [
      any_id(animal),
      any_id(animal + 2),
    ])
  })
}

pub fn any_book(row_count: Int) -> Text {
  rarity = Rarity { unusual: sim.one_of([3, 40, 1000]), wrong: sim.one_of([30, 300, 100_000]) }
  var columns: List<Text> = ["id", "sire", "dam", "sex"], animals = List<Int>()
  for extra in ["available", "note", "capacity", "chosen_ram"] {
    if Sim.below(4) != 0 { columns.push(extra) }
  }

  columns.rotate_left(Sim.below(columns.size))
  is_shuffled = Sim.below(2) == 0
  for animal in 0..row_count {
    animals.insert(if is_shuffled { Sim.below(animal + 1) } else { animal }, animal)
  }

  ending = sim.one_of(["\n", "\r\n"])
  var text = rarity.choose("", ["\u{feff}", "\n\r\n", "\u{feff}\n", " \n", ",\"\"\n"], ["1\n"])
  chosen_name: Text = sim.one_of(["chosen_ram", "Chosen Ram", "CHOSEN-RAM"])
  text.add(columns.map(column => rarity.spell(column.replace("chosen_ram", chosen_name))).join(","))
  for animal in animals {
    blank_row = ",".repeat(columns.size - 1)
    text.add(
      rarity.choose(
        ending,
        [
          "\n\n",
          "\r\n",
          "\n,\n",
          "\n {blank_row}\n",
          "\n{columns.map(column => if column == "id" { "\u{a0}" } else { "" }).join(",")}\n",
        ],
        ["\r", "", "\nx,\n"],
      )
    )
    text.add(columns.map(column => rarity.cell(column, animal)).join(","))
  }

  text + sim.one_of([ending, ending, ""])
}
