// The command line. Everything that reads or prints is here.
import cli
import cores
import io
import ./flock { Flock, Rejected }
import ./fraction { Places }
import ./gaps { Depth, Gaps }
import ./kinship { Kinship }
import ./report { Report }

// Computes inbreeding and kinship from a pedigree in CSV, with the columns id, sire, dam, sex and
// available.
data Options {
  command: Command,
  depth: Depth = 3,    // flag missing ancestry within N generations
  places: Places = 6,  // print N decimal places
  threads: Positive?,  // use at most N threads, and not one for each core
}

type Command =
  | inbreeding(pedigree: cli.FileOrDash)  // list each animal's inbreeding

type Positive = Int where it >= 1

Options is cli.Cli { command as "COMMAND" }

const exit_rejected = 1
const exit_unreadable = 2
const exit_output_lost = 3

fn main() -> u8 {
  options = cli.read<Options>("flock") catch e { return cli.report(e) }
  if options.threads is some(threads) { cores.at_most(threads) }
  cores.use_huge_pages()  // A trace jumps about in megabytes of rows.

  flock = load(options.command.pedigree()) catch e {
    return match e {
      Rejected(rejected) => stop(exit_rejected, rejected.message)
      io.Error(error) => stop(exit_unreadable, "{error}")
    }
  }

  warn_of_parents_without_rows(flock)
  io.with_stdout(write => answer(options, flock, write)) catch e {
    return stop(exit_output_lost, "the output is incomplete: {e}")
  }

  0
}

fn Command.pedigree(self) -> read cli.FileOrDash {
  match self {
    :inbreeding(pedigree) => pedigree
  }
}

fn load(file: cli.FileOrDash) -> Flock {
  bytes = io.reader_or_stdin(file.path()).read_all()
  Flock.read(bytes.utf8() else fail Rejected { message: "the pedigree isn't UTF-8 text" })
}

// Such a parent is often a mistyped id, which cuts a lamb off from its real ancestors.
fn warn_of_parents_without_rows(flock: Flock) {
  for entry, sheep in flock.sheep {
    if sheep.line is none {
      io.print_error("flock: warning: {flock.id(entry)} is a parent, but has no row")
    }
  }
}

fn answer(options: Options, flock: Flock, write: fn([u8]) fails io.Error) {
  report = Report { flock, gaps: Gaps.new(flock.pedigree, options.depth), places: options.places }
  match options.command {
    :inbreeding(_) => report.write_inbreeding(Kinship.new(flock.pedigree), write)
  }
}

fn stop(exit_code: u8, message: Str) -> u8 {
  io.print_error("flock: {message}")
  exit_code
}
