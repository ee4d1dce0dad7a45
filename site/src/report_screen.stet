// The last screen, which sets out the differences for the client.
import browser
import icons { Icon }
import widgets/toasts
import ./app { Layout, NotIdentified }
import ./bench
import ./notices { Caveat, NoJumpNotice, SampleNotice }
import ./parts { Expected, NeedBadge, StatusIcon, Steps }
import ./results_table { ResultsTable }
import ./rules/markdown { markdown_of }
import ./rules/pattern { reason_for }
import ./rules/report { Account, Finding, Report }
import ./rules/typed_text { single_line }
import ./rules/wording
import ./saved
import ./stage { ReplayButton, Stage }

pub view ReportScreen() at "/report" in Layout {
  <title>"Report"</title>
  if saved.control is some(control) {
    <WholeReport report={Report(control, saved.rows)}/>
  } else {
    <NotIdentified/>
  }
}

view WholeReport(report: Report) {
  task start_fresh { bench.reset() }

  <header class="screen-header runs-on">
    <div>
      <p class="eyebrow">"Keyboard report"</p>
      <h1>{report.control.name}</h1>
    </div>
    <Exports markdown={markdown_of(saved.audit, report)}/>
  </header>
  <Summary report={report}/>
  <div class="two-up runs-on">
    <div class="sections">
      <Differences report={report}/>
      if not report.accepted.is_empty() { <AcceptedChecks report={report}/> }
      if not report.untested.is_empty() { <UntestedChecks report={report}/> }
    </div>
    <div class="follows on-screen"><Stage/></div>
  </div>
  <section class="boxed results" aria-labelledby="results-title">
    <h2 id="results-title">"All the checks"</h2>
    <ResultsTable rows={report.rows}/>
  </section>
}

view Exports(markdown: Str) {
  action copy_report() {
    skip if running

    if await Clipboard.write(markdown) {
      toasts.show("The report is on your clipboard, as Markdown.", kind: :success)
    } else {
      toasts.show("This browser wouldn't copy it. Download it instead.", kind: :error)
    }
  }

  <div class="row on-screen">
    <button class="primary" on.click={copy_report()}>
      <Icon name={icons.copy_icon}/>"Copy as Markdown"
    </button>
    <button on.click={Files.download(File([markdown], "keyboard-report.md"))}>
      <Icon name={icons.download}/>"Download"
    </button>
    <button on.click={Window.print()}><Icon name={icons.printer}/>"Print"</button>
  </div>
}

view Summary(report: Report) {
  live pattern = report.control.pattern
  live place = single_line(saved.audit.place)

  <div class="two-up runs-on">
    <div class="identity runs-on">
      <p>
        "This “{saved.audit.clients_word()}” is really: "
        <strong>{@pattern.title}</strong>
        ". {reason_for(@pattern)}"
      </p>
      <Caveat/>
      if not @place.is_empty() { <p class="muted">"Where: {@place}"</p> }
      <SampleNotice/>
      <NoJumpNotice report={report}/>
    </div>
    <div class="counts">
      <dl class="totals">
        for status in report.statuses() {
          <div>
            <dt><StatusIcon status={status}/>"{status.label} "</dt>
            <dd>"{report.count(status)}"</dd>
          </div>
        }
      </dl>
      if report.workaround_notice() is some(notice) { <p>{notice}</p> }
    </div>
  </div>
}

view Differences(report: Report) {
  live unanswered = report.count(:unanswered)

  <section aria-labelledby="differences-title">
    <h2 id="differences-title">"Differences"</h2>
    if @unanswered > 0 {
      <p class="alert warning unfinished">
        <span>
          "This report isn't finished, with {@unanswered.with_noun("check", "checks")} still to answer. "
          <a class="on-screen" href="/compare">"Go on comparing"</a>
        </span>
      </p>
    } else if report.findings.is_empty() {
      <p class="alert success">
        if report.accepted.is_empty() {
          "There are none. The client's version did the same as the specimen on all {report.rows.size} checks."
        } else {
          "There are none, apart from those accepted."
        }
      </p>
    }
    for finding in report.findings key finding.row.check.id() {
      <FindingCard report={report} finding={finding}/>
    }
  </section>
}

view FindingCard(report: Report, finding: Finding) {
  live title = wording.marked(finding.row.check.title(), finding.row)

  <article id="difference-{finding.number}" class="boxed finding">
    <header>
      <h3><span class="count">"{finding.number}"</span>" Fails: {@title}"</h3>
      <NeedBadge need={finding.row.reported_need()}/>
    </header>
    <Steps control={report.control} row={finding.row} findings={report.findings}/>
    <dl class="contrast runs-on">
      <dt>"Expected"</dt>
      <dd><Expected control={report.control} check={finding.row.check}/></dd>
      <AccountTerms account={finding.account}/>
    </dl>
    <footer class="runs-on">
      <p class="consequences muted">{finding.consequences.join(" ")}</p>
      <ReplayButton
        steps={finding.row.sequence()}
        class="small on-screen"
        aria-label="Replay difference {finding.number} in the specimen"
      >
        "Replay"
      </ReplayButton>
    </footer>
  </article>
}

view AcceptedChecks(report: Report) {
  <section aria-labelledby="accepted-title">
    <h2 id="accepted-title">"Accepted"</h2>
    <ul class="accepted">
      for entry in report.accepted key entry.row.check.id() {
        <li>
          <h3><StatusIcon status={:accepted}/>{entry.title()}</h3>
          <dl class="contrast runs-on"><AccountTerms account={entry.account}/></dl>
        </li>
      }
    </ul>
  </section>
}

view AccountTerms(account: Account) {
  <dt>"Actual"</dt>
  <dd class="actual">{account.actual}</dd>
  if not account.note.is_empty() {
    <dt>"Note"</dt>
    <dd class="note">{account.note}</dd>
  }
  if account.workaround is some(workaround) {
    <dt>{wording.workaround_label(workaround)}</dt>
    <dd>{workaround.text}</dd>
  }
}

view UntestedChecks(report: Report) {
  <section aria-labelledby="untested-title">
    <h2 id="untested-title">"Untested"</h2>
    <p class="muted">
      "These neither passed nor failed."
      if report.untested.any(entry => not entry.causes.is_empty()) {
        " Test them once the differences are mended."
      }
    </p>
    <ul class="untested">
      for entry in report.untested key entry.check.id() {
        <li>
          <StatusIcon status={:untested}/>
          <span>"{entry.check.title()}. "<small class="muted">{entry.reason()}</small></span>
        </li>
      }
    </ul>
  </section>
}
