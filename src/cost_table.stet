// Finds every ewe's kinship with every ram on offer, for a plan.
//
// Shortlists of all the rams would take three times the memory. The traces take little time beside
// the plan itself, so they run on one thread, and always find the upper bounds too.
part of matings

// Returns a row for each ewe, with a cost for each ram.
pub fn cost_table(
  whole: Pedigree,
  rams: [Entry],
  ewes: [Entry],
  limit: Fraction,
  threads: Threads,
) -> List<List<Cost>> {
  claim result.size == ewes.size and every row in result { row.size == rams.size }
  claim if own_results_come_back() {
    every ewe, row in result {
      every ram, cost in row { cost == cost_of(whole, ewes[ewe], rams[ram], limit) }
    }
  }

  paths = Paths.new(whole, rams, ewes, threads)
  spec is_sound = paths.are_between(whole, rams, ewes)
  var costs = List.filled_by(ewes.size, _ => {
    var row = List<Cost>()
    row.reserve(rams.size)
    row
  })

  var trace = Trace.new(paths.ancestry), start: Size = 0
  while start < rams.size {
    invariant costs.size == ewes.size and start <= rams.size
    invariant every ewe, row in costs {
      row.size == start and (not is_sound or paths.are_costs(row, ewe, limit))
    }

    values = paths.kinships(edit trace, start, :down)
    bounds = paths.kinships(edit trace, start, :up)
    count = min(lanes, rams.size - start)
    for ewe in 0..costs.size {
      invariant every at, row in costs {
        row.size == start + (if at < ewe { count } else { 0 })
          and (not is_sound or paths.are_costs(row, at, limit))
      }

      add_costs(edit costs[ewe], values[ewe][..count], bounds[ewe][..count], limit)
    }

    start += count
  }

  costs
}

fn add_costs(edit row: List<Cost>, values: [u64], bounds: [u64], limit: Fraction) {
  for lane, value in values {
    row.push(if at_most_one(bounds[lane]) <= limit { Int(at_most_one(value)) } else { barred })
  }
}

// Returns each ewe's kinships with the batch of rams from `start` on.
fn Paths.kinships(self, edit trace: Trace, start: Size, rounding: method.Rounding) -> List<Row> {
  claim every ewe, row in result { @are_kinships(row, ewe, start, rounding) }

  sources = @sources[start..min(start + lanes, @sources.size)]
  routes = Routes.new(@ancestry, [Ends { sources, targets: @targets }])
  trace.run(@ancestry, @variances, routes.route(0), rounding)
  prove @are_traced(trace, start, rounding)

  var rows = List<Row>()
  for group, lines in @groups {
    invariant rows.size == min(group * group_size, @ewes.size)
    invariant every ewe, row in rows { @task(start, rounding).has_values(row, @ewe(ewe)) }

    proof lines.needs_are_enough(trace.down)
    rows.append(trace.kinships(lines))
  }

  prove every ewe, row in rows { @are_kinships(row, ewe, start, rounding) } by {
    values_are_kinships(self, row, ewe, start, rounding)
  }

  rows
}
