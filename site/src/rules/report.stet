// The report, as plain data that the page draws and that can be written as Markdown.
import ./blame { blocked_by, causes_of, is_cause }
import ./check { Check }
import ./control { Control }
import ./graded { Graded, Status, Step }
import ./observation { Observation }
import ./typed_text { single_line }
import ./wording
import ./workarounds { Workaround }

// What the client's version did on a check, in the report's words.
pub data Account {
  actual: Text,
  note: Text,
  // The way past this check itself.
  workaround: Workaround?,
}

pub data Finding {
  number: Int,
  row: Graded,
  account: Account,
  // What the difference means for the rest of the audit, in sentences.
  consequences: List<Text>,
}

pub data Accepted { row: Graded, account: Account }

pub fn Accepted.title(self) -> Text { wording.marked(@row.check.title(), @row) }

// `causes` are the numbers of the findings that kept the check out of reach. An accepted failure
// can do that too, but has no number.
pub data Untested { check: Check, causes: List<Int>, accepted_causes: List<Check> }

pub fn Untested.reason(self) -> Text {
  phrases: List<Text?> = [
    named("difference", @causes.map(number => "{number}")),
    named("the accepted check", @accepted_causes.map(cause => "“{cause.title()}”")),
  ]

  "Couldn't be reached, because of {phrases.filter_map(phrase => phrase).join(", and ")}."
}

// As in "difference 1" or "differences 1 and 2".
fn named(noun: Str, names: [Text]) -> Text? {
  if names.is_empty() { return none }
  "{noun}{if names.size == 1 { "" } else { "s" }} {wording.listed(names)}"
}

pub data Report {
  control: Control,
  rows: List<Graded>,
  findings: List<Finding>,
  accepted: List<Accepted>,
  untested: List<Untested>,
}

// promises.stet joins these claims to those of `grade`, to prove the rules that README.md gives.
pub fn Report.new(control: Control, rows: [Graded]) -> Report {
  claim result.control == control and result.rows == rows

  // Nothing that the auditor saw go wrong is kept from the client.
  claim every row in rows {
    match row.status() {
      :different => any finding in result.findings { finding.row == row }
      :accepted => any entry in result.accepted { entry.row == row }
      else => true
    }
  }

  // Each list has just the checks of its own status. The differences are numbered from the most
  // serious, and the rest keep the checks' order.
  claim result.findings.map(finding => finding.row) == ranked_differences(rows)
  claim every i, finding in result.findings { finding.number == i + 1 }
  claim result.accepted.map(entry => entry.row) == with_status(rows, :accepted)
  claim result.untested.map(entry => entry.check)
    == with_status(rows, :untested).map(row => row.check)

  // The client is told the auditor's own result, note and workaround.
  claim every finding in result.findings { is_account_of(control, finding.row, finding.account) }
  claim every entry in result.accepted { is_account_of(control, entry.row, entry.account) }

  // An untested check blames just the failures that kept it out of reach.
  claim every entry in result.untested { names_its_causes(rows, result.findings, entry) }

  different = ranked_differences(rows)
  findings = List.filled_by(different.size, i => Finding {
    number: i + 1,
    row: different[i],
    account: account_of(control, different[i]),
    consequences: consequences(rows, different[i]),
  })

  accepted =
    with_status(rows, :accepted).map(row => Accepted { row, account: account_of(control, row) })
  untested = with_status(rows, :untested).map(row => untested_entry(rows, findings, row.check))

  Report { control, rows, findings, accepted, untested }
}

// The statuses that the report gives a count of.
pub fn Report.statuses(self) -> List<Status> {
  Status.all.filter(status => status != :accepted or not @accepted.is_empty())
}

pub fn Report.count(self, status: Status) -> Int { @rows.count(row => row.status() == status) }

pub fn Report.titles_of(self, status: Status) -> List<Text> {
  with_status(@rows, status).map(row => wording.marked(row.check.title(), row))
}

// What goes beside the counts, if any result needed a workaround.
pub fn Report.workaround_notice(self) -> Text? {
  count = @rows.count(row => row.is_after_workaround())
  if count == 0 {
    none
  } else {
    "{count.with_noun("result", "results")} needed a workaround."
  }
}

// Whether the pattern has a check of jumping by letter, and the labels ruled it out.
pub fn Report.leaves_out_jumping(self) -> Bool {
  @control.pattern.family is :menu | :select | :listbox
    and not @rows.any(row => row.check.goal == :jumps)
}

fn with_status(rows: [Graded], status: Status) -> List<Graded> {
  claim every row in result { rows.has(row) and row.status() == status }
  claim every row in rows {
    if row.status() == status { result.has(row) }
  }

  rows.filter(row => row.status() == status)
}

// Every difference, with the most serious first.
fn ranked_differences(rows: [Graded]) -> List<Graded> {
  claim is_permutation(result, with_status(rows, :different))
  claim every i in 1..result.size {
    Int(result[i - 1].reported_need()) <= Int(result[i].reported_need())
  }

  with_status(rows, :different).sorted_by(row => Int(row.reported_need()))
}

// The account has the result that the auditor chose and the note that they wrote. Only "Something
// else happens" gives way to its note.
pub spec fn tells_of(
  control: Control,
  check: Check,
  account: Account,
  observation: Observation,
) -> Bool {
  written = single_line(observation.note)
  if observation.outcome == :other and not written.is_empty() {
    account.actual == written and account.note.is_empty()
  } else {
    account.actual == wording.actual(control, check, observation.outcome)
      and account.note == written
  }
}

// The account tells of the row's answer, and has its workaround.
spec fn is_account_of(control: Control, row: Graded, account: Account) -> Bool {
  row.standing is :answered(observation)
    and tells_of(control, row.check, account, observation)
    and account.workaround == row.own_workaround
}

fn account_of(control: Control, row: Graded) -> Account {
  proved require row.standing is :answered(_)
  claim is_account_of(control, row, result)

  observation = row.observation() else panic("only an answered check has an account")
  note = single_line(observation.note)

  // "Something else happens" tells a developer nothing, if there's a note that says what.
  is_told_by_note = observation.outcome == :other and not note.is_empty()
  Account {
    actual: if is_told_by_note {
      note
    } else {
      wording.actual(control, row.check, observation.outcome)
    },
    note: if is_told_by_note { "" } else { note },
    workaround: row.own_workaround,
  }
}

// The line that goes under a step, if a workaround gets past it. A step that failed was reached, so
// in a report it has a number unless it's accepted. promises.stet proves that.
pub fn aside_for(step: Step, findings: [Finding]) -> Text? {
  claim is_aside_for(step, findings, result)

  given = try step.workaround
  number = findings.first_where(finding => finding.row.check == step.check)?.number
  wording.aside(given, difference: number)
}

// The line has the workaround, and the step's number if it's among the findings.
spec fn is_aside_for(step: Step, findings: [Finding], line: Text?) -> Bool {
  given = step.workaround else return line is none
  if findings.all(finding => finding.row.check != step.check) {
    return line == wording.aside(given)
  }

  any finding in findings {
    finding.row.check == step.check and line == wording.aside(given, difference: finding.number)
  }
}

fn consequences(rows: [Graded], failure: Graded) -> List<Text> {
  var sentences = List<Text>()
  if failure.keeps_list_shut {
    sentences.push("Enter, Space and Down Arrow all fail here, so this is Essential.")
  }

  other_keys = with_status(rows, :same)
    .filter(row => row.check.from == failure.check.from and row.check.goal == failure.check.goal)
    .map(row => row.check.key.label())

  if not other_keys.is_empty() {
    verb = if other_keys.size == 1 { "does" } else { "do" }
    sentences.push("{wording.listed(other_keys)} {verb} work here.")
  }

  blocked = blocked_by(rows, failure.check).size
  if blocked > 0 {
    sentences.push("It left {blocked.with_noun("check", "checks")} untested.")
  }

  sentences
}

// The entry has the number of each finding that's a cause of it, each accepted check that is, and
// no others.
pub spec fn names_its_causes(rows: [Graded], findings: [Finding], entry: Untested) -> Bool {
  entry.causes
      == findings
        .filter(
          finding => rows.any(
            row => row.check == finding.row.check and is_cause(rows, row, entry.check)
          )
        )
        .map(finding => finding.number)
    and entry.accepted_causes == with_status(rows, :accepted)
      .map(row => row.check)
      .filter(other => rows.any(row => row.check == other and is_cause(rows, row, entry.check)))
}

fn untested_entry(rows: [Graded], findings: [Finding], check: Check) -> Untested {
  claim result.check == check and names_its_causes(rows, findings, result)

  causes = causes_of(rows, check)
  blamed = findings.filter(finding => causes.has(finding.row.check))
  Untested {
    check,
    causes: blamed.map(finding => finding.number),
    accepted_causes: with_status(rows, :accepted)
      .map(row => row.check)
      .filter(other => causes.has(other)),
  }
}
