// The third screen, which asks what the client's version does for each key.
import icons { Icon }
import ./app { Layout, NotIdentified }
import ./bench
import ./notices { SampleNotice }
import ./parts { StatusIcon }
import ./question { Question }
import ./rules/blame { blocked_by }
import ./rules/check { CheckId }
import ./rules/control { Control }
import ./rules/graded { Graded }
import ./saved
import ./stage { Stage }

pub view CompareScreen() at "/compare" in Layout {
  <title>"Compare"</title>
  if saved.control is some(control) {
    <Comparison key={control.pattern} control={control}/>
  } else {
    <NotIdentified/>
  }
}

view Comparison(control: Control) {
  // The check that the auditor went back to, or is describing. Otherwise it's the next that's
  // ready.
  var held: CheckId? = none

  live position = saved.rows.find_where(row => row.is_reached() and row.check.id() == @held)
    else saved.rows.find_where(row => row.standing == :ready)
  live steps = @position.map(position => saved.rows[position].sequence())

  task demonstrate {
    restart on @steps

    if @steps is some(steps) { bench.replay(steps) }
  }

  // The focus goes to the heading, so it's read out and a second Enter can't answer for it.
  fn go_to(id: CheckId?) {
    @held = id
    Window.focus("question-title")
  }

  <header class="screen-header">
    <div>
      <h1>"What does the client's version do?"</h1>
      <SampleNotice/>
    </div>
    <Progress/>
  </header>
  <div class="two-up">
    if @position is some(position) {
      row = saved.rows[position]
      <Question
        key={row.check.id()}
        control={control}
        row={row}
        number={position + 1}
        on.hold={@held = row.check.id()}
        on.next={go_to(none)}
      />
    } else {
      <Finished/>
    }
    <div class="follows"><Stage/></div>
  </div>
  <section class="all-checks" aria-labelledby="all-checks-title">
    <h2 id="all-checks-title">"All the checks"</h2>
    <ol>
      for i, row in saved.rows key row.check.id() {
        <CheckLine row={row} is_current={@position == i} on.open={go_to(row.check.id())}/>
      }
    </ol>
  </section>
}

view Progress() {
  live left = saved.rows.count(row => row.status() == :unanswered)

  <div class="progress">
    <p>"{@left} of {saved.rows.size} left to answer"</p>
    <div class="cells" aria-hidden="true">
      for row in saved.rows key row.check.id() { <span class="cell-{row.status().name}"></span> }
    </div>
  </div>
}

view CheckLine(row: Graded, is_current: Bool, on.open) {
  <li>
    <button
      class="plain"
      type="button"
      disabled={not row.is_reached()}
      aria-current={if is_current { "step" }}
      on.click={on.open()}
    >
      <StatusIcon status={row.status()}/>
      <span class="title">"{row.check.title()} "</span>
      <small>
        match row.standing {
          :ready => "Ready"
          :waiting => "Later"
          else => "{row.status().label}"
        }
      </small>
    </button>
  </li>
}

view Finished() {
  live differences = saved.rows.count(row => row.status() == :different)
  live untested = saved.rows.count(row => row.status() == :untested)
  live is_accepted_to_blame =
    saved.rows.any(row => row.is_accepted() and not blocked_by(saved.rows, row.check).is_empty())

  <section class="panel finished" aria-labelledby="question-title">
    <h2 id="question-title" tabindex="-1">"That's every check that can be reached."</h2>
    <p>
      "You found {@differences.with_noun("difference", "differences")}"
      if @is_accepted_to_blame {
        ", and {@untested.with_noun("check is", "checks are")} untested"
      } else if @untested > 0 {
        ", which left {@untested.with_noun("check", "checks")} untested"
      }
      ". To change an answer, choose it from the list below."
    </p>
    <a class="button primary" href="/report">"Read the report"<Icon name={icons.arrow_right}/></a>
  </section>
}
