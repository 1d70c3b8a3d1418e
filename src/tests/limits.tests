// How `--limit` may be written.
import server/scenarios { run_command }
import /src/main { stopped, with_tool }

pub const limit_refused = stopped(
  2,
  "--limit must be a decimal from 0 to 1 or a percentage up to 100%, such as 0.0625 or 6.25%, "
    + "with at most 18 decimal places, or 16 in a percentage (see --help)",
)

test "a refused limit is told how to write one" with scenarios {
  limit = each("1/16", "0.0000000000000000001", "6.25000000000000001%", "101%", "-0.1", "''")
  with_tool(() => {
    expect run_command("matings croft.csv --limit {limit}") == limit_refused
  })
}

test "a limit that's too fine to hold is refused, and not rounded up" with scenarios {
  limit = each("0.12499999999999999999", "12.49999999999999999%")
  with_tool(() => {
    refused = run_command("matings croft.csv --limit {limit}")
    expect refused.exit_code == 2 and refused.stdout.is_empty()
  })
}

test "a decimal or a percentage is refused only if it breaks a rule in the message" with scenarios {
  (unit, highest, most_places) = each(("", 1, 18), ("%", 100, 16))
  whole = each(0, highest - 1, highest, highest + 1)
  places = each(0, 1, 16, 17, 18, 19)
  limit = if places == 0 { "{whole}{unit}" } else { "{whole}.{1.zero_pad(places)}{unit}" }
  is_in_range = whole < highest or (whole == highest and places == 0)
  with_tool(() => {
    result = run_command("matings croft.csv --limit {limit}")
    if is_in_range and places <= most_places {
      expect result.exit_code == 0
    } else {
      expect result == limit_refused
    }
  })
}
