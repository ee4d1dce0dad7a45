// The second screen, where the auditor gets to know how the control should behave.
import icons { Icon }
import extra/code_view
import widgets/tabs
import ./app { Layout, NotIdentified }
import ./bench
import ./labels_form { LabelsForm }
import ./rules/control { Control }
import ./rules/graded { Graded }
import ./rules/grading { faultless }
import ./rules/html { html_of }
import ./rules/wording
import ./saved
import ./stage { Keycap, ReplayButton, Stage }

pub table Tab | label: Str {
  checks      | "Keyboard checks"
  labels      | "The client's labels"
  html        | "HTML"
}

pub view SpecimenScreen(edit tab: Tab = :checks) at "/specimen" in Layout {
  <title>"Specimen"</title>
  if saved.control is some(control) {
    <Workshop control={control} tab={edit @tab}/>
  } else {
    <NotIdentified/>
  }
}

view Workshop(control: Control, edit tab: Tab) {
  task start_fresh { bench.reset() }

  <header class="screen-header">
    <div>
      <p class="eyebrow">"How it should behave"</p>
      <h1>{control.pattern.title}</h1>
      <p class="lede">
        "Try the specimen with your keyboard. From a fresh start, each check lights up as you do it."
      </p>
    </div>
    <a class="button primary" href="/compare">
      "Compare the client's version"<Icon name={icons.arrow_right}/>
    </a>
  </header>
  <div class="two-up">
    <div class="follows stack"><Stage/></div>
    <div>
      <tabs.Tabs
        id="details"
        aria-label="About the specimen"
        items={Tab.all}
        selected={@tab}
        on.select={@tab = value}
      >
        view label(item) { {item.label} }
      </tabs.Tabs>
      <tabs.Panel id="details" class="details">
        match @tab {
          :checks => <CheckList control={control}/>
          :labels => <LabelsForm control={control}/>
          :html => <LiveHtml/>
        }
      </tabs.Panel>
    </div>
  </div>
}

view CheckList(control: Control) {
  live rows = faultless(control)
  live situations = Set.of(@rows.map(row => row.check.from))

  <section class="checks" aria-labelledby="checks-title">
    <h2 id="checks-title">"{@rows.size} keyboard checks"</h2>
    for situation in @situations key situation {
      <div>
        <h3>{wording.situation(control, situation)}</h3>
        <ul>
          for row in @rows if row.check.from == situation key row.check.id() {
            <CheckRow control={control} row={row}/>
          }
        </ul>
      </div>
    }
  </section>
}

view CheckRow(control: Control, row: Graded) {
  <li class.lit={bench.has_just_shown(row.check)}>
    <span class="key">
      <Keycap pressed={row.check.key}/>
      if row.check.times > 1 { " ×{row.check.times}" }
    </span>
    <span>
      {wording.expected(control, row.check).join(" ")}
      if row.check.need == :optional { " " <span class="badge">"Optional"</span> }
    </span>
    <ReplayButton
      steps={row.sequence()}
      class="ghost icon small"
      aria-label="Replay: {row.check.title()}"
    ></ReplayButton>
  </li>
}

view LiveHtml() {
  <div class="html stack">
    <p>
      "The roles and states to build. They change here as you use the specimen, and a script has to keep them in step."
    </p>
    <code_view.Code
      text={html_of(bench.specimen.control, bench.specimen.state)}
      language="html"
      line_numbers={false}
      wrap={true}
    />
  </div>
}
