// The pieces that several screens draw.
import icons { Icon }
import ./rules/check { Check, Need }
import ./rules/control { Control }
import ./rules/graded { Status }
import ./rules/wording
import ./saved
import ./stage { Keycap }

// `asides` has the line to go under each step, or none.
pub view Steps(control: Control, steps: [Check], asides: [Text?]) {
  <ol class="steps">
    <li>{wording.setup(control)}</li>
    for i, step in steps key i {
      <li>
        if step.key is :letter(_) {
          {wording.instruction(step)}
        } else {
          "Press "
          <Keycap pressed={step.key}/>
          if step.times > 1 { " {step.times} times" }
        }
        if asides[i] is some(aside) { <p class="aside">{aside}</p> }
      </li>
    }
  </ol>
}

pub view Expected(control: Control, check: Check) {
  <p class="expected">
    for i, sentence in wording.expected(control, check) key i { <span>"{sentence} "</span> }
  </p>
}

pub view NeedBadge(need: Need) {
  <span class="badge" class.primary={need == :essential}>{need.label}</span>
}

// Each status has its own shape as well as its own color.
pub view StatusIcon(status: Status) {
  <span class="status-icon is-{status.name}">
    <Icon
      name={match status {
        :same => icons.circle_check
        :different => icons.circle_x
        :accepted => icons.thumbs_up
        :untested => icons.ban
        :unanswered => icons.circle_dashed
      }}
    />
  </span>
}

pub view Caveat() {
  if saved.audit.answers.caveat() is some(caveat) {
    <p class="caveat"><Icon name={icons.triangle_alert}/>{caveat}</p>
  }
}

pub view SampleNotice() {
  if saved.audit.use_of_samples() is some(words) {
    <p class="sample-notice muted">
      "These steps {words}. "
      <a class="on-screen" href="/specimen?tab=labels">"Use the client's labels"</a>
    </p>
  }
}
