// What the commands should print for a book, by the textbook's table and README.md's rules.
import /src/pedigree { Entry }
import /src/plain_report
import /src/sample_flocks { Recorded, id, is_available, is_ram }
import /src/textbook

pub data Model { book: [Recorded], pairs: List<List<Int>>, depth: Int }

pub fn Model.number(self, first: Entry?, second: Entry?) -> Text {
  plain_report.number(u64(textbook.look_up(@pairs, first, second) else 0), 18)
}

fn Model.gap(self, entry: Entry) -> Text? {
  match (@book[entry].sire, @book[entry].dam, textbook.nearest_gap(@book, entry)) {
    (_, _, back) if back > @depth => none
    (none, none, _) => "missing both parents"
    (none, _, _) => "missing sire"
    (_, none, _) => "missing dam"
    (_, _, 2) => "missing a grandparent"
    (_, _, 3) => "missing a great-grandparent"
    (_, _, back) => "missing an ancestor {back} generations back"
  }
}

pub fn Model.notes(self, entries: [Entry]) -> List<Text> {
  entries.filter_map(entry => @gap(entry).map(gap => "{id(entry)} is {gap}"))
}

pub fn Model.inbreeding(self) -> Text {
  var lines = "id,inbreeding,complete_generations,note"
  for entry, Recorded { sire, dam } in @book {
    complete = textbook.nearest_gap(@book, entry) - 1
    lines.add("\n{id(entry)},{@number(sire, dam)},{complete},{@gap(entry) else ""}")
  }

  lines
}

pub fn Model.kinship(self, first: Entry, second: Entry) -> Text {
  notes = @notes([first, second]).join("; ")
  "first,second,kinship,note\n{id(first)},{id(second)},{@number(first, second)},{notes}"
}

fn Model.available(self) -> List<Entry> {
  List<Entry>.filled_by(@book.size, entry => entry).filter(is_available)
}

pub fn Model.ewes(self) -> List<Entry> { @available().filter(entry => not is_ram(entry)) }

pub fn Model.rams(self, skip_flagged: Bool) -> List<Entry> {
  @available().filter(ram => is_ram(ram) and not (skip_flagged and @gap(ram) is not none))
}

pub fn Model.ranking(self, ewe: Entry, rams: [Entry], limit: Int) -> List<Entry> {
  rams
    .filter(ram => @pairs[ewe][ram] <= limit)
    .sorted_by(ram => (@pairs[ewe][ram], -textbook.nearest_gap(@book, ram), id(ram)))
}

pub fn Model.matings(self, limit: Int, top: Size, skip_flagged: Bool = false) -> Text {
  var lines = "ewe,rank,ram,kinship,note"
  for ewe in @ewes() {
    rams = @ranking(ewe, @rams(skip_flagged), limit)
    if rams.is_empty() {
      remark: List<Text> = ["no ram is within the limit"]
      lines.add("\n{id(ewe)},,,,{(remark + @notes([ewe])).join("; ")}")
    }

    for at, ram in rams.first_items(top) {
      lines.add(
        "\n{id(ewe)},{at + 1},{id(ram)},{@number(ewe, ram)},{@notes([ewe, ram]).join("; ")}"
      )
    }
  }

  lines
}

// These are for generated options.
pub type Few = Int where 1 <= it <= 5
pub type Eighths = Int where 0 <= it <= 8
