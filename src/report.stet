// Writes the answers as CSV.
import csv
import io
import parallel
import ./flock { Flock }
import ./fraction { Fraction, Places }
import ./gaps { Gaps }
import ./kinship { Kinship }
import ./matings { Advice }
import ./pedigree { Entry, animal_at }

pub data Report { flock: read Flock, gaps: Gaps, places: Places }

pub fn Report.write_inbreeding(self, kinship: Kinship, write: fn([u8]) fails io.Error) {
  write("id,inbreeding,complete_generations,note\n")
  write_in_order(@flock.sheep.size, write, (entry, edit out) => {
    animal = animal_at(entry)
    add_row(edit out, [
      @id(entry),
      @number(kinship.inbreeding_of(animal)),
      "{@gaps.complete_generations_of(animal)}",
      @gaps.flagged(animal).map(gap => gap.note()) else "",
    ])
  })
}

pub fn Report.write_kinship(
  self,
  first: Entry,
  second: Entry,
  value: Fraction,
  write: fn([u8]) fails io.Error,
) {
  note = joined(@gap_note(first), @gap_note(second))
  var out = "first,second,kinship,note\n"
  add_row(edit out, [@id(first), @id(second), @number(value), note])
  write(out)
}

pub fn Report.write_matings(self, advice: [Advice], write: fn([u8]) fails io.Error) {
  write("ewe,rank,ram,kinship,note\n")
  write_in_order(advice.size, write, (index, edit out) => {
    Advice { ewe, shortlist } = advice[index]
    ewe_gap = @gap_note(ewe)
    if shortlist.matings.is_empty() {
      add_row(edit out, [@id(ewe), "", "", "", joined("no ram is within the limit", ewe_gap)])
    }

    for position, mating in shortlist.matings {
      note = joined(ewe_gap, @gap_note(mating.ram))
      add_row(edit out, [
        @id(ewe),
        "{position + 1}",
        @id(mating.ram),
        @number(mating.kinship),
        note,
      ])
    }
  })
}

fn joined(first: Str?, second: Str?) -> Text { [first, second].filter_map(note => note).join("; ") }

fn Report.gap_note(self, entry: Entry) -> Text? {
  gap = try @gaps.flagged(animal_at(entry))
  "{@flock.id(entry)} is {gap.note()}"
}

fn Report.id(self, entry: Entry) -> Text { @flock.id(entry) }

fn Report.number(self, value: Fraction) -> Text { fraction.to_text(value, @places) }

fn add_row(edit out: Text, cells: [Text]) { csv.add_exact_row(edit out, cells, ',', :lf) }

const piece_size = 1024
const round_size = 64 * piece_size

// Formats the items on all threads, a round at a time, so that the whole output is never in memory.
fn write_in_order(count: Size, write: fn([u8]) fails io.Error, format: pure fn(Size, edit Text)) {
  for start in 0..count by round_size {
    end = min(start + round_size, count)
    pieces = parallel.filled_by((end - start).ceil_div(piece_size), piece => {
      first = start + piece * piece_size
      var out = ""
      for item in first..min(first + piece_size, end) { format(item, edit out) }
      out
    })

    for piece in pieces { write(piece) }
  }
}
