// The rules about a report, proved of the whole way from the auditor's answers to it.
import ./control { Control }
import ./grading { Graded, Seen, grade, has_an_earlier_cause, is_cause }
import ./report { Report }
import ./routes { replayed }

pub proof fn findings_are_reproducible(control: Control, seen: Seen) {
  spec report = Report(control, grade(control, seen))
  claim every finding in report.findings {
    finding.steps.last() == finding.check and replayed(control, finding.steps) == finding.check.to
  }

  // The client is never told of a fault that the auditor didn't see.
  claim every finding in report.findings {
    seen.get(finding.check.id()) is some(observation) and observation.outcome != :same
  }
}

pub proof fn untested_checks_name_a_finding(control: Control, seen: Seen) {
  spec rows = grade(control, seen)
  spec report = Report(control, rows)
  claim every entry in report.untested { not entry.causes.is_empty() }

  prove every entry in report.untested { not entry.causes.is_empty() } by {
    if rows.find_where(row => row.standing == :untested and row.check == entry.check) is some(at) {
      has_an_earlier_cause(rows, at)
      prove every row in rows {
        if is_cause(rows, row, entry.check) { not entry.causes.is_empty() }
      } by {
        prove report.findings.any(finding => finding.check == row.check)
      }
    }
  }
}

// The check's key was tried in the client's version, and opened its list.
spec fn has_opened(row: Graded) -> Bool {
  not row.check.from.is_open
    and row.check.to.is_open
    and row.observation()?.outcome is some(:same | :also_scrolls)
}

// The client is never left to think that a list which no key opens can wait.
pub proof fn a_shut_list_is_essential(control: Control, seen: Seen) {
  require control.pattern.has_popup() and control.items.any(label => not label.is_empty())
  spec rows = grade(control, seen)
  claim if rows.all(row => row.status() != :unanswered and not has_opened(row)) {
    any finding in Report(control, rows).findings { finding.check.need == :essential }
  }
}
