// The report as Markdown, to paste into a ticket or a document.
import ./audit { Audit }
import ./check { Check }
import ./control { Control }
import ./graded { Graded, Status, Step }
import ./notices { example_notice, labels_notice, no_jump_notice }
import ./pattern { reason_for }
import ./report { Accepted, Account, Finding, Report, aside_for }
import ./typed_text { single_line }
import ./wording
import ./workarounds { Workaround }

pub fn markdown_of(audit: Audit, report: Report) -> Text {
  blocks_of(audit, report).join("\n\n") + "\n"
}

// The headings, paragraphs and lists, in order.
fn blocks_of(audit: Audit, report: Report) -> List<Text> {
  claim every finding in report.findings { has_sequence(result, report, finding) }
  claim every entry in report.accepted { has_entry(result, entry) }
  claim if audit.began_as_example { result.has(example_notice) }
  claim result.has(facts_of(audit, report).join("\n"))

  var blocks = introduction(audit, report)
  if not report.findings.is_empty() { blocks.push("## Differences") }
  for i, finding in report.findings {
    invariant every done in report.findings[..i] { has_sequence(blocks, report, done) }

    blocks.append(finding_blocks(report, finding))
  }

  if not report.accepted.is_empty() { blocks.push("## Accepted") }
  for i, entry in report.accepted {
    invariant every done in report.accepted[..i] { has_entry(blocks, done) }

    blocks.append(accepted_blocks(entry))
  }

  untested = report.untested.map(entry => "{entry.check.title()}. {entry.reason()}")
  blocks.append(list_blocks("Untested", untested))
  for status in [Status.unanswered, Status.same] {
    blocks.append(list_blocks(status.label, report.titles_of(status)))
  }

  blocks
}

// Whether one block has all of the finding's steps, the next has what they should lead to, and the
// next ones have what they did lead to, any note and any workaround.
spec fn has_sequence(blocks: [Text], report: Report, finding: Finding) -> Bool {
  any at in 1..blocks.size - 1 {
    blocks[at - 1].bytes == written_steps(report, finding.row)
      and blocks[at] == expected_block(report.control, finding.row.check)
      and has_account(blocks, at + 1, finding.account)
  }
}

spec fn has_entry(blocks: [Text], entry: Accepted) -> Bool {
  any at in 0..blocks.size {
    blocks[at] == "### {escaped(entry.title())}" and has_account(blocks, at + 1, entry.account)
  }
}

spec fn has_account(blocks: [Text], at: Int, account: Account) -> Bool {
  blocks.get(at) == "**Actual:** {escaped(account.actual)}"
    and (account.note.is_empty() or blocks.get(at + 1) == "**Note:** {escaped(account.note)}")
    and if account.workaround is some(workaround) {
      blocks.get(if account.note.is_empty() { at + 1 } else { at + 2 })
        == workaround_block(workaround)
    }
}

fn introduction(audit: Audit, report: Report) -> List<Text> {
  var blocks: List<Text> = ["# Keyboard report: {escaped(report.control.name)}"]
  if audit.began_as_example { blocks.push(example_notice) }
  blocks + [facts_of(audit, report).join("\n")]
}

// The lines of the list under the heading.
fn facts_of(audit: Audit, report: Report) -> List<Text> {
  claim if audit.samples() is some(samples) { result.has("- **Labels:** {labels_notice(samples)}") }

  pattern = report.control.pattern
  var facts: List<Text> = [
    "- **The client calls it:** {escaped(audit.clients_word())}",
    "- **What it is:** {pattern.title}. {reason_for(pattern)}",
  ]

  if audit.answers.caveat() is some(caveat) { facts.push("- **Warning:** {caveat}") }
  place = single_line(audit.place)
  if not place.is_empty() { facts.push("- **Where:** {escaped(place)}") }
  if audit.samples() is some(samples) { facts.push("- **Labels:** {labels_notice(samples)}") }

  counts = report.statuses().map(status => "{report.count(status)} {status.label.lower_ascii()}")
  notice = report.workaround_notice().map(sentence => ". {sentence}") else ""
  facts.push("- **{report.rows.size} checks:** {counts.join(", ")}{notice}")
  if report.leaves_out_jumping() { facts.push("- **Left out:** {no_jump_notice}") }
  facts
}

// The way to the check, and then its own step, which has no line under it.
spec fn written_steps(report: Report, row: Graded) -> [u8] {
  written_way(report, row.way, row.way.size)
    + "\n{row.way.size + 2}. {escaped(wording.instruction(row.check))}".bytes
}

// The setup and the first `count` steps, each with any line that goes under it.
spec fn written_way(report: Report, way: [Step], count: Int) -> [u8] {
  require count <= way.size
  decreases count

  if count <= 0 { return "1. {escaped(wording.setup(report.control))}".bytes }
  numbered = written_way(report, way, count - 1)
    + "\n{count + 1}. {escaped(wording.instruction(way[count - 1].check))}".bytes
  aside = aside_for(way[count - 1], report.findings) else return numbered
  numbered + "\n    - {escaped(aside)}".bytes
}

fn steps_block(report: Report, row: Graded) -> Text {
  claim result.bytes == written_steps(report, row)

  var steps = "1. {escaped(wording.setup(report.control))}"
  for i, step in row.way {
    invariant steps.bytes == written_way(report, row.way, i)

    steps += "\n{i + 2}. {escaped(wording.instruction(step.check))}"

    // The indent keeps the line inside its step, so the numbered list goes on after it.
    if aside_for(step, report.findings) is some(aside) { steps += "\n    - {escaped(aside)}" }
  }

  steps + "\n{row.way.size + 2}. {escaped(wording.instruction(row.check))}"
}

fn finding_blocks(report: Report, finding: Finding) -> List<Text> {
  claim has_sequence(result, report, finding)

  row = finding.row
  heading =
    "### {finding.number}. Fails: {escaped(row.check.title())} ({row.reported_need().label})"
  var blocks: List<Text> = [
    wording.marked(heading, row),
    steps_block(report, row),
    expected_block(report.control, row.check),
  ]

  blocks.append(account_blocks(finding.account))
  if not finding.consequences.is_empty() { blocks.push(finding.consequences.join(" ")) }
  blocks
}

fn accepted_blocks(entry: Accepted) -> List<Text> {
  claim has_entry(result, entry)

  ["### {escaped(entry.title())}"] + account_blocks(entry.account)
}

fn expected_block(control: Control, check: Check) -> Text {
  "**Expected:** {escaped(wording.expected(control, check).join(" "))}"
}

fn account_blocks(account: Account) -> List<Text> {
  var blocks: List<Text> = ["**Actual:** {escaped(account.actual)}"]
  if not account.note.is_empty() { blocks.push("**Note:** {escaped(account.note)}") }
  if account.workaround is some(workaround) { blocks.push(workaround_block(workaround)) }
  blocks
}

fn workaround_block(workaround: Workaround) -> Text {
  claim result.ends_with(escaped(workaround.text))

  "**{wording.workaround_label(workaround)}:** {escaped(workaround.text)}"
}

fn list_blocks(heading: Str, entries: [Text]) -> List<Text> {
  if entries.is_empty() { return [] }
  ["## {heading}", entries.map(entry => "- {escaped(entry)}").join("\n")]
}

// An auditor's note is likely to mention a <div>, which a Markdown reader would otherwise swallow.
fn escaped(text: Str) -> Text {
  var safe = ""
  for character in text.chars {
    if character is '\\' | '`' | '*' | '_' | '[' | ']' | '<' | '>' | '&' | '#' | '~' {
      safe.push('\\')
    }

    safe.push_char(character)
  }

  safe
}
