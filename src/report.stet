// Formats the answers as CSV. A long answer is made in pieces, so that threads can share the work.
import csv
import ./flock { Flock }
import ./fraction { Fraction, Places }
import ./gaps { Gaps }
import ./ids { may_need_quotes }
import ./kinship { Kinship }
import ./matings { Advice }
import ./pedigree { Entry, animal_at }
import ./plan { Placing }
import ./workloads { Workload }

pub data Report { flock: read Flock, gaps: Gaps, places: Places }

pub const inbreeding_header = "id,inbreeding,complete_generations,note\n"
pub const matings_header = "ewe,rank,ram,kinship,note\n"
pub const plan_header = "ewe,ram,kinship,note\n"
pub const by_ram_header = "ram,ewes,capacity,mean_kinship,flagged_ewes,note\n"

const none_within_limit = "no ram is within the limit"
const all_full = "every ram within the limit is full"

// Returns the rows for the entries from `start` up to `end`.
pub simd fn Report.inbreeding_rows(self, kinship: Kinship, start: Entry, end: Entry) -> List<u8> {
  values = List.filled_by(end - start, index => kinship.inbreeding_of(animal_at(start + index)))
  var out = List<u8>()
  out.reserve(64 * values.size)
  for entry in start..end {
    @add_id(edit out, entry)
    out.push(',')
    fraction.add_digits(edit out, values[entry - start], @places)
    out.push(',')
    add_count(edit out, @gaps.complete_generations_of(animal_at(entry)))
    out.push(',')
    if @gaps.flagged(animal_at(entry)) is some(gap) { gap.add_note(edit out) }
    out.push('\n')
  }

  out
}

pub fn Report.kinship_table(self, first: Entry, second: Entry, value: Fraction) -> List<u8> {
  var out = copy "first,second,kinship,note\n".bytes
  for entry in [first, second] {
    @add_id(edit out, entry)
    out.push(',')
  }

  fraction.add_digits(edit out, value, @places)
  @end_with_note(edit out, "", [first, second])
  out
}

pub simd fn Report.mating_rows(self, advice: [Advice]) -> List<u8> {
  var out = List<u8>()
  for Advice { ewe, shortlist } in advice {
    if shortlist.matings.is_empty() {
      @add_id(edit out, ewe)
      out.extend(",,,")
      @end_with_note(edit out, none_within_limit, [ewe])
    }

    for position, mating in shortlist.matings {
      @add_id(edit out, ewe)
      out.push(',')
      add_count(edit out, position + 1)
      out.push(',')
      @add_id(edit out, mating.ram)
      out.push(',')
      fraction.add_digits(edit out, mating.kinship, @places)
      @end_with_note(edit out, "", [ewe, mating.ram])
    }
  }

  out
}

pub fn Report.plan_rows(self, placings: [Placing]) -> List<u8> {
  var out = List<u8>()
  for placing in placings {
    ewe = placing.ewe
    @add_id(edit out, ewe)
    out.push(',')
    if placing.outcome is :mated(mating) {
      @add_id(edit out, mating.ram)
      out.push(',')
      fraction.add_digits(edit out, mating.kinship, @places)
      remark = if @flock.has_chosen_ram(ewe) { "chosen" } else { "" }
      @end_with_note(edit out, remark, [ewe, mating.ram])
    } else if @unmet_choice(placing) is some(reason) {
      out.push(',')
      @end_with_note(edit out, reason, [ewe])
    } else {
      out.push(',')
      reason = if placing.outcome is :all_full { all_full } else { none_within_limit }
      @end_with_note(edit out, reason, [ewe])
    }
  }

  out
}

// If a ram is chosen for the ewe and she doesn't get him, this says why.
pub fn Report.unmet_choice(self, placing: Placing) -> Text? {
  ram = try @flock.chosen_rams.get(placing.ewe)
  reason = match placing.outcome {
    :mated(_) => return none
    :chosen_not_on_offer if @flock.sheep[ram].is_available_ram() => "is left out"
    :chosen_not_on_offer => "isn't available"
    :none_within_limit => "is above the limit"
    :all_full => "is full"
  }

  "chosen ram {@flock.id(ram)} {reason}"
}

pub fn Report.workload_rows(self, workloads: [Workload]) -> List<u8> {
  var out = List<u8>()
  for Workload { ram, capacity, ewes, flagged_ewes, total_kinship } in workloads {
    @add_id(edit out, ram)
    out.extend(",{ewes},{capacity},")
    if ewes > 0 {
      fraction.add_digits_of_mean(edit out, total_kinship, ewes, @places)
    }

    out.extend(",{flagged_ewes}")
    @end_with_note(edit out, "", [ram])
  }

  out
}

// Adds the last cell of a row, with the remark and then the gaps of the animals that have one.
fn Report.end_with_note(self, edit out: List<u8>, remark: Str, animals: [Entry]) {
  out.push(',')
  start = out.size
  out.extend(remark)
  var is_plain = not remark.bytes.any(may_need_quotes)
  for entry in animals {
    gap = @gaps.flagged(animal_at(entry)) else continue
    if out.size > start { out.extend("; ") }
    @flock.ids.write(entry, edit out)
    out.extend(" is ")
    gap.add_note(edit out)
    is_plain = is_plain and @flock.ids.is_plain(entry)
  }

  if not is_plain { quote_if_needed(edit out, start) }
  out.push('\n')
}

inline fn Report.add_id(self, edit out: List<u8>, entry: Entry) {
  start = out.size
  @flock.ids.write(entry, edit out)
  if not @flock.ids.is_plain(entry) { quote_if_needed(edit out, start) }
}

// Rewrites the cell that begins at `start` as the csv library would write it.
fn quote_if_needed(edit out: List<u8>, start: Size) {
  cell = out.split_off(start).into_text() else panic("a cell is made of text")
  var row = ""
  csv.add_exact_row(edit row, [cell, ""], ',', :lf)
  out.extend(row.trim_suffix(",\n"))
}

inline fn add_count(edit out: List<u8>, count: Size) {
  if count < 10 { out.push(u8('0' + count)) } else { out.extend_number(count, 10) }
}
