// The command line. Everything that reads or prints is here.
import cli
import cores
import io
import system
import ./flock { Draft, Flock, RamCapacity }
import ./fraction { Fraction, Places }
import ./gaps { Depth, Gaps }
import ./kinship { Kinship }
import ./matings { Request }
import ./pairs
import ./pedigree { Entry }
import ./pieces { Cutter }
import ./plan { Placing, Terms }
import ./rejection { MissingRows, Rejected }
import ./report { Report, by_ram_header, inbreeding_header, matings_header, plan_header }
import ./roster { Exclusions }
import ./rows { ColumnSet }
import ./shortlist { TopCount }
import ./workloads

// Computes inbreeding and kinship from a pedigree in CSV, with the columns id, sire, dam, sex and
// available.
data Options {
  command: Command,
  depth: Depth = 3,    // flag missing ancestry within N generations
  places: Places = 6,  // print N decimal places
  threads: Positive?,  // use at most N threads, and not one for each core
  add_founders: Bool,  // take a parent that has no row as a founder
}

type Command =
  | inbreeding(pedigree: cli.FileOrDash)  // list each animal's inbreeding
  | kinship(pedigree: cli.FileOrDash, first: Text, second: Text)  // print two animals' kinship
  | matings(pedigree: cli.FileOrDash, MatingOptions)  // rank the available rams for every ewe
  | plan(pedigree: cli.FileOrDash, PlanOptions)  // share out the ewes among the available rams

data MatingOptions {
  limit: Limit,        // suggest no pair whose kinship is above this, such as 0.0625 or 6.25%
  top: TopCount = 3,   // list at most N rams for each ewe
  skip_flagged: Bool,  // leave out every ram who's flagged for missing ancestry
}

data PlanOptions {
  limit: Limit,  // plan no pair whose kinship is above this, such as 0.0625 or 6.25%
  // give a ram at most N ewes, unless the column capacity has his own number
  capacity: RamCapacity,
  skip_flagged: Bool,  // leave out every ram who's flagged for missing ancestry
  by_ram: Bool,        // print a summary for each ram instead
}

type Limit { value: Fraction, written: Text }

Limit is Shown {
  fn text(self) -> Text { @written }
}

Limit is FromText {
  misfit = "must be a decimal from 0 to 1 or a percentage up to 100%, such as 0.0625 or 6.25%, "
    + "with at most 18 decimal places, or 16 in a percentage"

  fn read(text: Str) -> Limit? { Limit { value: try fraction.parse(text), written: text } }
}

type Positive = Int where it >= 1

Options is cli.Cli { command as "COMMAND" }
MatingOptions is cli.Cli { limit as "--limit KINSHIP" }
PlanOptions is cli.Cli { limit as "--limit KINSHIP" }

data Unreadable { cause: io.Error }

const exit_rejected = 1
const exit_unreadable = 2
const exit_output_lost = 3
const exit_reader_gone = 141  // This is what a shell shows for a closed pipe, as after `| head`.

// Unless the user asks for founders, no answer is printed from a book with an animal that has no
// row.
claim before io.write_stdout(_) {
  (any cli.read<Options>(_, _, _, _, _) returned options { options.add_founders })
    or (last load returned flock and flock.sheep.size == flock.row_count)
}

claim never uses Stdout except [io.write_stdout, cli.read, cli.report]

fn main() -> u8 {
  options = cli.read<Options>("flock") catch e { return cli.report(e) }
  if options.threads is some(threads) { cores.at_most(threads) }
  cores.use_huge_pages()  // A trace jumps about in megabytes of rows.

  run(options) catch failure {
    return match failure {
      Rejected(rejected) => stop(exit_rejected, rejected.message, rejected.details)
      MissingRows(missing) => ask_for_rows(missing)
      Unreadable(unreadable) => stop(exit_unreadable, "{unreadable.cause}")
      io.Error(error) if error.reason is :closed => exit_reader_gone
      io.Error(error) => stop(exit_output_lost, "the output is incomplete: {error}")
    }
  }

  0
}

fn run(options: Options) {
  flock = load(options.command.pedigree(), options.command.columns(), options.add_founders)
  warn_of_parents_without_rows(flock)
  match options.command {
    :inbreeding(_) => {
      kinship = Kinship.new(flock.pedigree, cores.count())
      report = report_on(flock, options)  // This comes second, to reuse the traces' memory.
      write_in_order(inbreeding_header, flock.sheep.size, 4096, (start, end) => {
        report.inbreeding_rows(kinship, start, end)
      })
    }
    :kinship(_, first_id, second_id) => {
      (first, second) = (find(flock, first_id), find(flock, second_id))
      value = pairs.kinship_between(flock, first, second, cores.count())
      io.write_stdout(report_on(flock, options).kinship_table(first, second, value))
    }
    :matings(_, MatingOptions { limit, top, skip_flagged }) => {
      report = report_on(flock, options)
      rams = roster.rams_on_offer(flock, report.gaps, Exclusions { skip_flagged })
      advice = matings.rank(flock, rams, Request { limit: limit.value, top }, cores.count())
      write_in_order(matings_header, advice.size, 512, (start, end) => {
        report.mating_rows(advice[start..end])
      })
    }
    :plan(_, plan_options) => print_plan(flock, report_on(flock, options), plan_options)
  }
}

fn print_plan(flock: Flock, report: Report, options: PlanOptions) {
  PlanOptions { limit, capacity, skip_flagged, by_ram } = options
  terms = Terms { limit: limit.value, capacity }
  rams = roster.rams_on_offer(flock, report.gaps, Exclusions { skip_flagged, capacity })
  placings = plan.place_ewes(flock, rams, terms, cores.count())
  warn_of_unmet_choices(report, placings)
  if by_ram {
    summary = workloads.by_ram(flock, report.gaps, rams, terms, placings)
    return write_in_order(by_ram_header, summary.size, 2048, (start, end) => {
      report.workload_rows(summary[start..end])
    })
  }

  write_in_order(plan_header, placings.size, 2048, (start, end) => {
    report.plan_rows(placings[start..end])
  })
}

fn report_on(flock: Flock, options: Options) -> Report {
  from flock

  Report { flock, gaps: Gaps.new(flock.pedigree, options.depth), places: options.places }
}

// Formats a few pieces ahead on all threads, so that the whole output is never in memory.
fn write_in_order(
  header: Str,
  count: Size,
  per_piece: Size,
  format: concurrent fn(Size, Size) -> List<u8>,
) {
  io.write_stdout(header)
  if count <= per_piece { return io.write_stdout(format(0, count)) }
  _ = cores.fold(
    List.filled_by(count.ceil_div(per_piece), piece => piece * per_piece),
    :in_order,
    0,
    start => format(start, min(start + per_piece, count)),
    (edit _, take piece) => io.write_stdout(piece),
  )
}

fn Command.pedigree(self) -> read cli.FileOrDash {
  match self {
    :inbreeding(pedigree) | :kinship(pedigree, _, _) | :matings(pedigree, _) | :plan(pedigree, _) =>
      pedigree
  }
}

fn Command.columns(self) -> ColumnSet {
  match self {
    :inbreeding(_) | :kinship(_, _, _) | :matings(_, _) => :basic
    :plan(_, _) => :for_plan
  }
}

// One thread reads the next piece while others parse theirs, and another adds the rows to the
// draft.
fn load(file: cli.FileOrDash, wanted: ColumnSet, add_founders: Bool) -> Flock {
  reader = io.reader_or_stdin(file.path()) catch cause { fail Unreadable { cause } }
  var input = Input { reader, cutter: Cutter.new() }
  draft = Draft.new(input.next_piece(first_piece_size) else [], wanted)
  if input.is_finished { return draft.finish(add_founders) }

  columns = draft.columns
  (whole, _) = cores.fold_stream(
    input,
    (edit source) => source.next_piece(piece_size),
    :in_order,
    draft,
    piece => rows.read_later_piece(piece, columns),
    (edit so_far, take more) => so_far.add(more),
  )

  whole.finish(add_founders)
}

// A piece and its rows fit in one core's cache.
const piece_size = 256 * 1024

// A file that's smaller than this is read without starting any threads.
const first_piece_size = 16 * 1024

type Input { reader: io.Reader, cutter: Cutter, is_finished: Bool = false }

fn Input.next_piece(edit self, least_size: Size) -> List<u8>? {
  if @is_finished { return none }
  while (@reader.next() catch cause { fail Unreadable { cause } }) is some(chunk) {
    if @cutter.add(chunk, least_size) is some(piece) { return piece }
  }

  @is_finished = true
  @cutter.finish()
}

fn ask_for_rows(missing: MissingRows) -> u8 {
  for parent in missing.parents {
    print_message("line {parent.line}: {parent.id} is a parent, but has no row")
  }

  stop(exit_rejected, "correct the id, add a row, or use --add-founders")
}

// Such a parent is often a mistyped id, which cuts a lamb off from its real ancestors.
fn warn_of_parents_without_rows(flock: Flock) {
  for entry in flock.row_count..flock.sheep.size {
    print_message("warning: {flock.id(entry)} is a parent, but has no row")
  }
}

// Her note says so too, but that's easy to miss in a long plan, and `--by-ram` doesn't show it.
fn warn_of_unmet_choices(report: Report, placings: [Placing]) {
  for placing in placings {
    reason = report.unmet_choice(placing) else continue
    print_message("warning: {report.flock.id(placing.ewe)} gets no ram, since her {reason}")
  }
}

fn find(flock: Flock, id: Str) -> Entry {
  flock.find(id) else fail Rejected { message: "the pedigree has no animal {id}" }
}

fn stop(exit_code: u8, message: Str, details: [Text] = []) -> u8 {
  print_message(message, details)
  exit_code
}

// Every message is escaped on its way out, either here or by the cli library.
claim never uses Log except [print_message, cli.report]

// A message may hold any text from the book or the command line, and `print_error` alone would let
// its line breaks, tabs and color codes through.
fn print_message(message: Str, details: [Text] = []) {
  var text = "flock: "
  add_escaped(edit text, message)
  for detail in details {
    text.add("\n  ")
    add_escaped(edit text, detail)
  }

  io.print_error(text)
}

fn add_escaped(edit out: Text, text: Str) {
  // This is just for speed, since a loop's chain may have a million lines.
  if text.bytes.all(byte => byte is ' '..='~') { return out.add(text) }

  // `unquoted_line` escapes every control character except a tab.
  out.add("{system.unquoted_line(text)}".replace("\t", `\x09`))
}
