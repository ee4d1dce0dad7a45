// One check, and the auditor's answer to it. An answer is saved as soon as it's given.
import icons { Icon }
import ./parts { Expected, NeedBadge, Steps }
import ./rules/blame { blocked_by }
import ./rules/check { CheckId }
import ./rules/control { Control }
import ./rules/graded { Graded }
import ./rules/observation { Observation, Outcome }
import ./rules/wording
import ./saved
import ./stage { ReplayButton }

// `on.hold` asks to stay on this check though it's been answered, and `on.next` to move on.
pub view Question(control: Control, row: Graded, number: Int, on.hold, on.next) {
  live outcome = row.observation()?.outcome

  fn answer(given: Outcome) {
    earlier = row.observation() else Observation { outcome: given }
    saved.observe(row.check.id(), earlier.with_outcome(given))
  }

  <section class="panel" aria-labelledby="question-title">
    <div>
      <p class="eyebrow">
        "Check {number} of {saved.rows.size} "<NeedBadge need={row.check.need}/>
      </p>
      <h2 id="question-title" tabindex="-1">{row.check.title()}</h2>
    </div>
    <Steps control={control} row={row}/>
    <div class="should">
      <div>
        <h3 class="eyebrow">"The specimen does this"</h3>
        <Expected control={control} check={row.check}/>
      </div>
      <ReplayButton steps={row.sequence()} class="small">"Replay"</ReplayButton>
    </div>
    <button
      class="same"
      class.primary={@outcome is none | some(:same)}
      type="button"
      on.click={
        answer(:same)
        on.next()
      }
    >
      <Icon name={icons.check}/>
      "The client's does the same"
    </button>
    <fieldset>
      <legend>"Or what does it do instead?"</legend>
      for offered in wording.offered_outcomes(control, row.check) {
        <label class="tile">
          <input
            type="radio"
            name="difference"
            checked={@outcome == offered}
            on.change={
              on.hold()
              answer(offered)
            }
          />
          <span>{wording.actual(control, row.check, offered)}</span>
        </label>
      }
    </fieldset>
    if row.observation() is some(observation) {
      <Details row={row} observation={observation} on.next={on.next()}/>
    }
  </section>
}

view Details(row: Graded, observation: Observation, on.next) {
  live blocked = blocked_by(saved.rows, row.check).size

  <form on.submit={on.next()}>
    if observation.outcome != :same {
      <label>
        "A note for the report, if you like"
        <input
          value={observation.note}
          on.input={saved.observe(row.check.id(), Observation { ..observation, note: value })}
        />
      </label>
    }
    if row.can_be_ticked() {
      <AcceptableField row={row} observation={observation}/>
    }
    if row.has_failed() {
      <WorkaroundFields id={row.check.id()} observation={observation}/>
    }
    <p class="warning" role="status">
      if @blocked > 0 {
        "This leaves {@blocked.with_noun("check", "checks")} out of reach, to be listed as untested."
      }
    </p>
    <div class="row">
      <button class.primary={observation.outcome != :same}>
        "Next check"<Icon name={icons.arrow_right}/>
      </button>
      <button
        class="ghost"
        type="button"
        on.click={
          saved.observe(row.check.id(), none)
          Window.focus("question-title")
        }
      >
        "Clear this answer"
      </button>
    </div>
  </form>
}

view AcceptableField(row: Graded, observation: Observation) {
  <div class="acceptable-field">
    <label>
      <input
        type="checkbox"
        checked={observation.is_acceptable}
        aria-describedby={if row.keeps_list_shut { "acceptable-hint" }}
        on.change={saved.observe(row.check.id(), Observation {
          ..observation,
          is_acceptable: checked,
        })}
      />
      "This is acceptable"
    </label>
    if row.keeps_list_shut {
      <small id="acceptable-hint" class="muted">
        "While Enter, Space and Down Arrow all fail, the report gives this as Essential, so a tick counts for nothing."
      </small>
    }
  </div>
}

view WorkaroundFields(id: CheckId, observation: Observation) {
  <div class="workaround-fields">
    <label>
      "Workaround"
      <input
        value={observation.workaround}
        aria-describedby="workaround-hint"
        on.input={saved.observe(id, Observation { ..observation, workaround: value })}
      />
    </label>
    <small id="workaround-hint" class="muted">
      "What to do next, after the failed key, to bring the client's version to the expected result. With one, you can go on testing from there."
    </small>
    <label>
      <input
        type="checkbox"
        checked={observation.needs_mouse}
        on.change={saved.observe(id, Observation { ..observation, needs_mouse: checked })}
      />
      "It needs a mouse"
    </label>
  </div>
}
