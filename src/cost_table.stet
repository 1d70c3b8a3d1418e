// Finds every ewe's kinship with every ram on offer, for a plan.
//
// Shortlists of all the rams would take four times the memory. The traces take little time beside
// the plan itself, so they run on one thread, and always find the upper bounds too.
part of matings

// Returns a row for each ewe, with a cost for each ram.
pub fn cost_table(
  whole: Pedigree,
  rams: [Entry],
  ewes: [Entry],
  limit: Fraction,
  threads: Threads,
) -> List<List<Cost>> {
  paths = Paths.new(whole, rams, ewes, threads)
  var costs = List.filled(ewes.size, List<Cost>())
  for edit row in costs { row.reserve(rams.size) }

  var trace = Trace.new(paths.ancestry)
  for batch in 0..rams.size.ceil_div(lanes) {
    start = batch * lanes
    values = paths.kinships(edit trace, start, :down)
    bounds = paths.kinships(edit trace, start, :up)
    for ewe, edit row in costs {
      for lane in 0..min(lanes, rams.size - start) {
        is_allowed = at_most_one(bounds[ewe][lane]) <= limit
        row.push(if is_allowed { Int(at_most_one(values[ewe][lane])) } else { barred })
      }
    }
  }

  costs
}

// Returns each ewe's kinships with the batch of rams from `start` on.
fn Paths.kinships(self, edit trace: Trace, start: Size, rounding: method.Rounding) -> List<Row> {
  sources = @sources[start..min(start + lanes, @sources.size)]
  routes = Routes.new(@ancestry, [Ends { sources, targets: @targets }])
  trace.run(@ancestry, @variances, routes.route(0), rounding)

  var rows = List<Row>()
  for lines in @groups { rows.append(trace.kinships(lines)) }
  rows
}
