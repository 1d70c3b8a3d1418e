// What `plan` should print for a book, by the textbook's table and README.md's rules.
import /src/pedigree { Entry }
import /src/plain_report
import /src/plain_sharing { Score, best_score }
import /src/sample_flocks { id, is_available }
import ./model { Model }

// The rams on offer have their capacities here, in the order of the file.
pub data Season {
  model: Model,
  capacities: Map<Entry, Int>,
  limit: Int,
  choices: Map<Entry, Entry>,
}

fn Season.ranking(self, ewe: Entry) -> List<Entry> {
  @model.ranking(ewe, @capacities.keys(), @limit).filter(ram => (@choices.get(ewe) else ram) == ram)
}

// Several plans may be equally good, so the model starts from the ram that's printed for each ewe.
pub fn Season.read_plan(self, printed: Str) -> Map<Entry, Entry> {
  var plan = Map<Entry, Entry>()
  for ewe in @model.ewes() {
    for ram in @ranking(ewe) {
      if printed.contains("\n{id(ewe)},{id(ram)},") { plan[ewe] = ram }
    }
  }

  plan
}

// The ewes with a chosen ram come first, and the others have the places that remain.
pub fn Season.expect_best(self, plan: Map<Entry, Entry>) {
  var rest = copy self
  for is_chosen in [true, false] {
    ewes = @model.ewes().filter(ewe => @choices.has(ewe) == is_chosen)
    theirs = Map.of_pairs(ewes.filter_map(ewe => (ewe, try plan.get(ewe))))
    rest.expect_best_for(ewes, theirs)
    for _, ram in theirs { rest.capacities.get_or_insert(ram, 0) -= 1 }
  }
}

fn Season.expect_best_for(self, ewes: [Entry], plan: Map<Entry, Entry>) {
  kinships = ewes.map(ewe => @capacities.keys().map(ram => {
    if @ranking(ewe).has(ram) { some(@model.pairs[ewe][ram]) } else { none }
  }))

  total = plan.map((ewe, ram) => i128(@model.pairs[ewe][ram])).sum()
  expect Score { served: plan.size, total } == best_score(kinships, @capacities.values())
  for ram, capacity in @capacities { expect plan.values().count(his => his == ram) <= capacity }
  for ewe in ewes {
    for ram in @ranking(ewe) {
      if plan.get(ewe) == ram { break }
      expect plan.values().count(his => his == ram) == @capacities.get(ram)
    }
  }
}

pub fn Season.by_ewe(self, plan: Map<Entry, Entry>) -> Text {
  var lines = "ewe,ram,kinship,note"
  for ewe in @model.ewes() {
    if plan.get(ewe) is some(ram) {
      remarks: List<Text> = if @choices.has(ewe) { ["chosen"] } else { [] }
      notes = remarks + @model.notes([ewe, ram])
      lines.add("\n{id(ewe)},{id(ram)},{@model.number(ewe, ram)},{notes.join("; ")}")
    } else {
      lines.add("\n{id(ewe)},,,{([@why_none(ewe)] + @model.notes([ewe])).join("; ")}")
    }
  }

  lines
}

pub fn Season.why_none(self, ewe: Entry) -> Text {
  match (@choices.get(ewe), @ranking(ewe).is_empty()) {
    (none, true) => "no ram is within the limit"
    (none, false) => "every ram within the limit is full"
    (some(ram), _) if not is_available(ram) => "chosen ram {id(ram)} isn't available"
    (some(ram), _) if not @capacities.has(ram) => "chosen ram {id(ram)} is left out"
    (some(ram), true) => "chosen ram {id(ram)} is above the limit"
    (some(ram), false) => "chosen ram {id(ram)} is full"
  }
}

pub fn Season.by_ram(self, plan: Map<Entry, Entry>) -> Text {
  var lines = "ram,ewes,capacity,mean_kinship,flagged_ewes,note"
  for ram, capacity in @capacities {
    ewes = plan.keys().filter(ewe => plan.get(ewe) == ram)
    total = ewes.map(ewe => i128(@model.pairs[ewe][ram])).sum()
    mean = if ewes.is_empty() { "" } else { plain_report.mean(total, ewes.size, 18) }
    (flagged, note) = (@model.notes(ewes).size, @model.notes([ram]).join(""))
    lines.add("\n{id(ram)},{ewes.size},{capacity},{mean},{flagged},{note}")
  }

  lines
}
