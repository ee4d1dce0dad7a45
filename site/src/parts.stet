// The pieces that several screens draw.
import icons { Icon }
import ./rules/check { Check, Need }
import ./rules/control { Control }
import ./rules/graded { Graded, Status }
import ./rules/report { Finding, aside_for }
import ./rules/wording
import ./stage { Keycap }

// The steps that try a check. With `findings`, a workaround's line has its difference's number.
pub view Steps(control: Control, row: Graded, findings: [Finding] = []) {
  <ol class="steps">
    <li>{wording.setup(control)}</li>
    for i, step in row.way key i {
      <li>
        <Instruction check={step.check}/>
        if aside_for(step, findings) is some(aside) { <p class="aside">{aside}</p> }
      </li>
    }
    <li><Instruction check={row.check}/></li>
  </ol>
}

view Instruction(check: Check) {
  if check.key is :letter(_) {
    {wording.instruction(check)}
  } else {
    "Press "
    <Keycap pressed={check.key}/>
    if check.times > 1 { " {check.times} times" }
  }
}

pub view Expected(control: Control, check: Check) {
  <p class="expected">
    for i, sentence in wording.expected(control, check) key i { <span>"{sentence} "</span> }
  </p>
}

pub view NeedBadge(need: Need) {
  <span class="badge" class.primary={need == :essential}>{need.label}</span>
}

// Each status has its own shape as well as its own color.
pub view StatusIcon(status: Status) {
  <span class="status-icon is-{status.name}">
    <Icon
      name={match status {
        :same => icons.circle_check
        :different => icons.circle_x
        :accepted => icons.thumbs_up
        :untested => icons.ban
        :unanswered => icons.circle_dashed
      }}
    />
  </span>
}
