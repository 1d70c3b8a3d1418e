// The plain way to format the answers: a Text for each cell, and the csv library for each row.
import csv
import ./fraction { Fraction, Places, binary_places, one }
import ./kinship { Kinship }
import ./matings { Advice }
import ./pedigree { Entry, animal_at }
import ./report { Report }

pub fn number(value: Fraction, places: Places) -> Text {
  scale = 10.pow(places)
  rounded = Int((i128(value) * scale + i128(one / 2)) >> binary_places)
  "{rounded / scale}.{(rounded % scale).zero_pad(places)}"
}

// This has room for a total of up to 64.
pub fn mean(total: i128, count: Size, places: Places) -> Text {
  (scale, divisor) = (10.pow(places), i128(one) * count)
  rounded = Int((total * scale + divisor / 2) / divisor)
  "{rounded / scale}.{(rounded % scale).zero_pad(places)}"
}

pub fn inbreeding_rows(report: Report, kinship: Kinship) -> Text {
  List
    .filled_by(report.flock.sheep.size, entry => row([
      report.flock.id(entry),
      number(kinship.inbreeding_of(animal_at(entry)), report.places),
      "{report.gaps.complete_generations_of(animal_at(entry))}",
      gap(report, entry) else "",
    ]))
    .join("")
}

pub fn kinship_table(report: Report, first: Entry, second: Entry, value: Fraction) -> Text {
  note = joined(gap_note(report, first), gap_note(report, second))
  "first,second,kinship,note\n"
    + row([report.flock.id(first), report.flock.id(second), number(value, report.places), note])
}

pub fn mating_rows(report: Report, advice: [Advice]) -> Text {
  var out = ""
  for Advice { ewe, shortlist } in advice {
    (id, ewe_gap) = (report.flock.id(ewe), gap_note(report, ewe))
    if shortlist.matings.is_empty() {
      out.add(row([id, "", "", "", joined("no ram is within the limit", ewe_gap)]))
    }

    for position, mating in shortlist.matings {
      (ram, value) = (report.flock.id(mating.ram), number(mating.kinship, report.places))
      out.add(row([
        id,
        "{position + 1}",
        ram,
        value,
        joined(ewe_gap, gap_note(report, mating.ram)),
      ]))
    }
  }

  out
}

fn joined(first: Str?, second: Str?) -> Text { [first, second].filter_map(note => note).join("; ") }

fn gap(report: Report, entry: Entry) -> Text? {
  var out = List<u8>()
  (try report.gaps.flagged(animal_at(entry))).add_note(edit out)
  out.utf8_lossy()
}

fn gap_note(report: Report, entry: Entry) -> Text? {
  "{report.flock.id(entry)} is {try gap(report, entry)}"
}

fn row(cells: [Text]) -> Text {
  var out = ""
  csv.add_exact_row(edit out, cells, ',', :lf)
  out
}
