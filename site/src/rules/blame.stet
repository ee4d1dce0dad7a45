// Which failures are to blame for an untested check.
import ./check { Check }
import ./graded { Graded, is_blocking }
import ./grading { is_explained }
import ./routes { can_reach, has_route, reaches_its_start, reaches_one_further }

// The failures that stand between the start and an untested check. Each has no workaround, and
// would have led to it by way of checks that are untested too.
pub fn causes_of(rows: [Graded], check: Check) -> List<Check> {
  claim every cause in result {
    any row in rows { row.check == cause and is_cause(rows, row, check) }
  }

  claim every row in rows {
    if is_cause(rows, row, check) { result.has(row.check) }
  }

  cut_off = rows.filter(row => row.standing == :untested).map(row => row.check)
  prove cut_off == untested_checks(rows)
  rows
    .filter(row => row.has_failed() and row.own_workaround is none)
    .map(row => row.check)
    .filter(failure => has_route(cut_off, failure.to, check.from))
}

// The untested checks that this failure is a cause of.
pub fn blocked_by(rows: [Graded], failure: Check) -> List<Graded> {
  rows.filter(row => row.standing == :untested and causes_of(rows, row.check).has(failure))
}

pub spec fn is_cause(rows: [Graded], row: Graded, check: Check) -> Bool {
  is_blocking(row) and can_reach(untested_checks(rows), row.check.to, check.from)
}

spec fn untested_checks(rows: [Graded]) -> [Check] {
  rows.filter(row => row.standing == :untested).map(row => row.check)
}

// The report never says that a check couldn't be reached without having a cause to name.
pub proof fn has_an_earlier_cause(rows: [Graded], at: Size) {
  require is_explained(rows) and at < rows.size and rows[at].standing == :untested
  claim any earlier in 0..at { is_cause(rows, rows[earlier], rows[at].check) }
  decreases at

  spec cut_off = untested_checks(rows)
  prove every before in 0..at {
    if rows[before].check.to == rows[at].check.from
        and (is_blocking(rows[before]) or rows[before].standing == :untested) {
      any earlier in 0..at { is_cause(rows, rows[earlier], rows[at].check) }
    }
  } by {
    if is_blocking(rows[before]) {
      reaches_its_start(cut_off, rows[before].check.to)
    } else {
      has_an_earlier_cause(rows, before)
      prove every earlier in 0..before {
        if is_cause(rows, rows[earlier], rows[before].check) {
          is_cause(rows, rows[earlier], rows[at].check)
        }
      } by {
        reaches_one_further(cut_off, rows[earlier].check.to, rows[before].check)
      }
    }
  }
}
